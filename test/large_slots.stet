// Delivers messages to a layout of a million arrays. This wouldn't finish if a slot were checked
// once for each array that it's in, or if slots past the message's end took time.

import handles { Field, Kernel, Layout, Message, Refusal, handle_size }
import ./scene { check }

const count = 1_000_000

fn main() {
  var kernel = Kernel<Int>.new(), message = Message {}
  (client, server) = (kernel.spawn(), kernel.spawn())
  layout = Layout.of(List.filled_by(count, index => Field.array(index * handle_size, 1 << 40)))

  for resource in 0..count {
    message.add_handle(kernel.open(client, resource), :move)
    kernel.discard(kernel.deliver(client, edit message, server, layout))
  }

  for resource in 0..count { message.add_handle(kernel.open(client, resource), :move) }
  message.add_bytes([1])
  (sent, held) = (copy message, kernel.handles(client))
  kernel.discard(kernel.deliver(client, edit message, server, layout)) catch refusal {
    last = Refusal { reason: :bad_slot, offset: count * handle_size }
    check(refusal == last, "the last slot is refused")
  }

  check(message == sent and kernel.handles(client) == held, "the client keeps what it had")
  check(kernel.handles(server).is_empty(), "the server gets nothing")

  message.bytes[count * handle_size] = 0
  kernel.discard(kernel.deliver(client, edit message, server, layout))
  check(kernel.resource_count() == 0, "nothing has leaked")

  // Here the arrays start at every byte, so all four alignments overlap.
  message = Message { bytes: List.filled(count * handle_size, u8(0)) }
  staggered = Layout.of(List.filled_by(count, offset => Field.array(offset, count)))
  kernel.discard(kernel.deliver(client, edit message, server, staggered))
}
