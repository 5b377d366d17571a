// Sends an end that has many ends inside it to one that waits inside many, again and again.

import handles { Handle, Refusal }
import ./scene { Scene, check, check_time }

const count = 16_000
const looped = Refusal { reason: :loop, offset: 0 }

// The workers' end, y, waits on many idle channels, and many reply ends wait at b.
data Server { x: Handle, y: Handle, b: Handle, last_idle: Handle, last_reply: Handle }

fn busy_server(edit scene: Scene) -> Server {
  (x, y) = scene.kernel.open_channel(scene.process, 2 * count)
  (a, b) = scene.kernel.open_channel(scene.process, 2 * count)
  idle = List.filled_by(count, _ => scene.kernel.open_channel(scene.process, 1))
  for (first, _) in idle { check(scene.send(first, y, :duplicate) is none, "y waits") }

  replies = List.filled_by(count, _ => scene.kernel.open_channel(scene.process, 1))
  for (_, second) in replies { check(scene.send(a, second) is none, "a request waits") }
  Server { x, y, b, last_idle: idle[count - 1].1, last_reply: replies[count - 1].0 }
}

fn send_and_pass_on() {
  var scene = Scene()
  Server { x, y, b, .. } = busy_server(edit scene)
  (near, far) = scene.kernel.open_channel(scene.process, count)
  for end in [x, near] {
    for _ in 0..count {
      check(scene.send(end, b, :duplicate) is none, "there's no loop")
    }
  }

  for _ in 0..count { scene.kernel.pass_on(scene.process, far, x) }
  check(scene.kernel.status(scene.process, y).waiting_count == 2 * count, "they all wait")
}

fn send_and_skip() {
  var scene = Scene()
  Server { x, y, b, last_idle, last_reply } = busy_server(edit scene)
  for _ in 0..count {
    check(scene.send(x, b, :duplicate) is none, "there's no loop")
    scene.kernel.skip(scene.process, y)
  }

  check(scene.send(x, b, :duplicate) is none, "one more stays")
  check(scene.send(last_reply, last_idle, :duplicate) == looped, "that would close a loop")
  scene.kernel.skip(scene.process, y)
  check(scene.send(last_reply, last_idle, :duplicate) is none, "it no longer would")
  check(scene.send(x, b, :duplicate) == looped, "the first send now would")

  scene.kernel.exit(scene.process)
  check(scene.kernel.resource_count() == 0, "nothing has leaked")
}

fn join_chains() {
  var scene = Scene()
  (upper, lower) = (scene.chain(count), scene.chain(count))
  for chain in [upper, lower] { scene.kernel.close(scene.process, chain.innermost) }
  for _ in 0..count {
    check(scene.send(upper.bottom, lower.top, :duplicate) is none, "there's no loop")
  }

  check(scene.send(lower.bottom, upper.top) == looped, "they can't be joined both ways")
}

fn join_and_part_chains() {
  var scene = Scene()
  (upper, lower) = (scene.chain(count), scene.chain(count))
  for _ in 0..count {
    check(scene.send(upper.bottom, lower.top, :duplicate) is none, "there's no loop")
    scene.kernel.skip(scene.process, upper.innermost)
  }

  check(scene.send(lower.bottom, upper.top) is none, "they can now be joined the other way")
}

fn main() {
  check_time("sending and passing on a busy end", 2s, send_and_pass_on)
  check_time("sending and skipping a busy end", 2s, send_and_skip)
  check_time("joining two chains", 2s, join_chains)
  check_time("joining and parting two chains", 2s, join_and_part_chains)
}
