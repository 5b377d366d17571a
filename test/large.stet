// Refuses, delivers, forwards and discards a message with a million handles. Any step that took
// quadratic time would keep this from finishing.

import handles { Field, Kernel, Layout, Message, anywhere, handle_size, no_rights }
import ./scene { check }

const count = 1_000_000

fn main() {
  var kernel = Kernel<Int>.new(), message = Message {}
  sender = kernel.spawn()
  proxy = kernel.spawn(count)
  server = kernel.spawn()
  for resource in 0..count { message.add_handle(kernel.open(sender, resource), :move) }

  blocker = kernel.open(proxy, -1)
  (sent, held) = (copy message, kernel.handles(sender))
  kernel.discard(kernel.deliver(sender, edit message, proxy, anywhere)) catch refusal {
    check(refusal.offset == (count - 1) * handle_size, "the last handle is refused")
  }

  check(message == sent and kernel.handles(sender) == held, "the sender keeps what it had")
  check(kernel.handles(proxy) == [blocker], "the proxy keeps what it had")
  kernel.close(proxy, blocker)

  // The proxy forwards the second half, and the server knows every other field of that.
  half = count / 2
  fields = List.filled_by(half / 2, index => Field.at(2 * index * handle_size))
  kernel.consume(kernel.deliver(sender, edit message, proxy, anywhere), (edit lent, edit whole) => {
    var slice = whole.slice(half * handle_size, count * handle_size, :move)
    arrived = lent.deliver(proxy, edit slice, server, Layout.of(fields))
    lent.consume(arrived, (edit inner, edit part) => {
      for index, field in fields {
        handle = part.take_handle(field.start) else panic("a known field has no handle")
        check(inner.resource(server, handle, no_rights) == half + 2 * index, "it's the right one")
      }
    })
  })

  check(kernel.resource_count() == fields.size, "only the handles that were taken are open")
  kernel.exit(server)
  check(kernel.resource_count() == 0, "nothing has leaked")
}
