// Passes a backlog of a million messages along 20 channels, and checks the program's peak memory.
// Then it drains a queue of a million while it's still being sent to.

import handles { Handle, Message, anywhere }
import unix { Process }
import ./scene { Scene, check, check_time }

const count = 1_000_000
const channel_count = 20

// Each channel but the last keeps this many of the messages.
fn pass_backlog(left_behind: Int) {
  var Scene { kernel, process } = Scene()
  channels = List.filled_by(channel_count, _ => kernel.open_channel(process, count))
  for _ in 0..count {
    var message = Message {}
    kernel.send(process, channels[0].0, edit message)
  }

  var backlog = count
  for index in 1..channel_count {
    backlog -= left_behind
    for _ in 0..backlog {
      kernel.pass_on(process, channels[index - 1].1, channels[index].0)
    }
  }

  for _ in 0..backlog { kernel.skip(process, channels[channel_count - 1].1) }
  waiting_count = channels.sum(ends => kernel.status(process, ends.1).waiting_count)
  check(waiting_count == (channel_count - 1) * left_behind, "only those left behind wait")
  check(kernel.resource_count() == 2 * channel_count, "every end is open")

  :ok(_, _, peak) = Process.resource_usage() else panic("the system doesn't report memory")
  Console.print("the peak is {peak / 1_000_000} MB")
  check(peak <= 300_000_000, "the program never uses more than 300 MB")
}

// Two messages are received for each that's sent, so the queue shrinks as it goes around.
fn drain_while_sending() {
  var scene = Scene()
  (near, far) = scene.kernel.open_channel(scene.process, count)
  for number in 0..count { send_number(edit scene, near, number) }
  for round in 0..count - 1 {
    for number in 2 * round..2 * round + 2 {
      received = scene.kernel.receive(scene.process, far, anywhere)
      check(received.bytes.le32(0) == u32(number), "they're in order")
      scene.kernel.discard(received)
    }

    send_number(edit scene, near, count + round)
  }

  check(scene.kernel.status(scene.process, far).waiting_count == 1, "just one waits")
  check(scene.kernel.peek(scene.process, far).le32(0) == 1_999_998, "it's the last")
}

fn send_number(edit scene: Scene, end: Handle, number: Int) {
  var message = Message {}
  message.bytes.put_le32(u32(number))
  scene.send_message(end, message)
}

fn main() {
  pass_backlog(left_behind: 0)
  pass_backlog(left_behind: 1)
  check_time("draining a queue while sending", 4s, drain_while_sending)
}
