// A slot holds only a handle, so a receiver can trust the number that it reads there.

import handles { Field, Kernel, Layout, Message, Process, anywhere }
import ./helpers { refusal_of }

// Returns a kernel, a client, and a server whose handle number 1 is a secret.
fn start() -> (Kernel<Text>, Process, Process) {
  var kernel = Kernel<Text>.new()
  (client, server) = (kernel.spawn(), kernel.spawn())
  expect kernel.open(server, "secret").number == 1
  (kernel, client, server)
}

test "plain data in a slot is refused" {
  var (kernel, client, server) = start()
  var message = Message { bytes: [1, 0, 0, 0] }
  expect refusal_of(edit kernel, client, edit message, server, Layout.of([Field.at(0)]))?.offset
    == 0
}

test "a handle that starts inside a slot is refused" {
  var (kernel, client, server) = start()
  var message = Message { bytes: [1] }
  message.add_handle(kernel.open(client, "pipe"), :move)
  expect refusal_of(edit kernel, client, edit message, server, Layout.of([Field.at(0)]))?.offset
    == 0
}

test "a proxy can't forward plain data into a slot" {
  var (kernel, client, server) = start()
  proxy = kernel.spawn()
  var message = Message { bytes: concat(["head", [1, 0, 0, 0]]) }
  kernel.consume(kernel.deliver(client, edit message, proxy, anywhere), (edit lent, edit whole) => {
    var slice = whole.slice(4, 8, :move)
    expect refusal_of(edit lent, proxy, edit slice, server, Layout.of([Field.at(0)]))?.offset == 0
  })
}
