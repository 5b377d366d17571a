// A client shows a server a file, in a message that also has a handle the server doesn't expect.

import handles { Field, Kernel, Layout, Message, may_read }

fn main() {
  var kernel = Kernel<Text>.new()  // A resource can be any type of yours. Here it's a Text.
  client = kernel.spawn()
  server = kernel.spawn(handle_limit: 64)

  var message = Message {}
  message.add_bytes("show")
  message.add_handle(kernel.open(client, "report.txt"), :duplicate, may_read)  // At offset 4.
  message.add_handle(kernel.open(client, "preview"), :move)                    // At offset 8.

  // The server only knows the slot at offset 4, so the preview is closed.
  arrived = kernel.deliver(client, edit message, server, Layout.of([Field.at(4)]))

  // consume discards the message afterward, even if the closure fails. `lent` is the kernel.
  kernel.consume(arrived, (edit lent, edit received) => {
    report = received.handle_at(4) else return
    Console.print("handle {report.number} is {lent.resource(server, report, may_read)}")
  })

  Console.print("{kernel.resource_count()} resource is open")
}
