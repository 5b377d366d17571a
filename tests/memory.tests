// Draws backlogs that come and go at one end after another, and measures the memory that's left.

import handles { Handle, Message, anywhere }
import runtime
import tasks
import /test/scene { Channel, Scene }
import ./helpers { message_of, saying }

const backlog = 2000
const end_count = 8

// What each message carries. Every end that waits somewhere is recorded at both of those ends.
type Cargo = nothing | bytes | resource | same_end | other_ends

type Drain = receive | skip | pass_on

// How many messages are left.
type Few = Int where 0 <= it <= 100

fn message_with(edit scene: Scene, cargo: Cargo, others: [Channel], index: Int) -> Message {
  match cargo {
    :nothing => Message {}
    :bytes => saying("hello")
    :resource => message_of([(scene.kernel.open(scene.process, index), :move)])
    :same_end => message_of([(others[0].far, :duplicate)])
    :other_ends => message_of([(others[index].far, :duplicate)])
  }
}

fn drain(edit scene: Scene, end: Handle, how: Drain) {
  match how {
    :receive => scene.kernel.discard(scene.kernel.receive(scene.process, end, anywhere))
    :skip => scene.kernel.skip(scene.process, end)
    :pass_on => {
      Channel { near, far } = scene.open_channel(backlog)
      scene.kernel.pass_on(scene.process, end, near)
      for bin in [near, far] { scene.kernel.close(scene.process, bin) }
    }
  }
}

fn memory_left() -> Int {
  runtime.read(:memory_left) else panic("the test has set a limit")
}

// Returns the bytes that each new channel keeps after its turn. The first turn isn't counted, since
// the kernel's own tables grow then.
fn kept_by_each(turn: concurrent fn(edit Scene, Channel, [Channel])) -> Int {
  tasks.isolated(limits: tasks.Limits { memory: 1 << 30 }, () => {
    var scene = Scene()
    others = List.filled_by(backlog, _ => scene.open_channel(backlog))
    channels = List.filled_by(1 + end_count, _ => scene.open_channel(backlog))

    turn(edit scene, channels[0], others)
    before = memory_left()
    for channel in channels[1..] { turn(edit scene, channel, others) }
    kept = before - memory_left()

    // This also keeps the kernel from being freed before it's measured.
    expect scene.kernel.resource_count() >= 2 * (others.size + channels.size)
    kept / end_count
  })
}

// An end may keep a small fixed amount, and some for each message that's left.
fn allowance(left: Int) -> Int { 8000 + 1000 * left }

test "an end's memory follows what waits there now" (cargo: Cargo, how: Drain, left: Few) {
  kept = kept_by_each((edit scene, channel, others) => {
    for index in 0..backlog {
      scene.send_message(channel.near, message_with(edit scene, cargo, others, index))
    }

    for _ in left..backlog { drain(edit scene, channel.far, how) }
  })

  expect kept <= allowance(left)
}

test "it also follows how many other ends it waits at now" (left: Few) {
  kept = kept_by_each((edit scene, channel, others) => {
    for other in others {
      expect scene.send(other.near, channel.far, :duplicate) is none
    }

    for other in others[left..] { scene.kernel.skip(scene.process, other.far) }
  })

  expect kept <= allowance(left)
}
