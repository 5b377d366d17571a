// Lists a server's few handles again and again, after a message has brought it a million.

import handles { Message, anywhere, handle_size }
import ./scene { Scene, check, check_time }

const count = 1_000_000

fn list_after_flood(keeps_last: Bool, held: [u32], next_numbers: [u32]) {
  var Scene { kernel, process: server } = Scene(), message = Message {}
  _ = kernel.open(server, 0)
  client = kernel.spawn()
  own = kernel.open(client, 1)
  for _ in 0..count { message.add_handle(own, :duplicate) }

  var received = kernel.deliver(client, edit message, server, anywhere)
  if keeps_last { _ = received.take_handle((count - 1) * handle_size) }
  kernel.discard(received)

  for _ in 0..10_000 {
    check(kernel.handles(server).map(handle => handle.number) == held, "the list is right")
  }

  for number in next_numbers {
    check(kernel.open(server, 2).number == number, "the number that was freed last is reused")
  }
}

fn main() {
  check_time("listing one handle", 2s, () => {
    list_after_flood(keeps_last: false, [1], [1_000_001, 1_000_000, 999_999])
  })

  check_time("listing a low and a high handle", 2s, () => {
    list_after_flood(keeps_last: true, [1, 1_000_001], [1_000_000, 999_999, 999_998])
  })
}
