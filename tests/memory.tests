// Draws backlogs that come and go at one end after another, and measures the memory that's left.

import handles { Handle, Kernel, Message, Process, anywhere }
import runtime
import tasks
import ./helpers { message_of, saying }

const backlog = 2000
const end_count = 8

// What each message carries. Every end that waits somewhere is recorded at both of those ends.
type Cargo = nothing | bytes | resource | same_end | other_ends

type Drain = receive | skip | pass_on

// How many messages are left.
type Few = Int where 0 <= it <= 100

type Scene { kernel: Kernel<Text>, process: Process }

fn Scene.open(edit self) -> (Handle, Handle) { @kernel.open_channel(@process, backlog) }

fn Scene.send(edit self, end: Handle, take message: Message) {
  @kernel.send(@process, end, edit message)
}

fn Scene.message(edit self, cargo: Cargo, others: [(Handle, Handle)], index: Int) -> Message {
  match cargo {
    :nothing => Message {}
    :bytes => saying("hello")
    :resource => message_of([(@kernel.open(@process, "file"), :move)])
    :same_end => message_of([(others[0].1, :duplicate)])
    :other_ends => message_of([(others[index].1, :duplicate)])
  }
}

fn Scene.drain(edit self, end: Handle, how: Drain) {
  match how {
    :receive => @kernel.discard(@kernel.receive(@process, end, anywhere))
    :skip => @kernel.skip(@process, end)
    :pass_on => {
      (near, far) = @open()
      @kernel.pass_on(@process, end, near)
      for bin in [near, far] { @kernel.close(@process, bin) }
    }
  }
}

fn memory_left() -> Int {
  runtime.read(:memory_left) else panic("the test has set a limit")
}

// Returns the bytes that each new channel keeps after its turn. The first turn isn't counted, since
// the kernel's own tables grow then.
fn kept_by_each(turn: concurrent fn(edit Scene, (Handle, Handle), [(Handle, Handle)])) -> Int {
  tasks.isolated(limits: tasks.Limits { memory: 1 << 30 }, () => {
    var kernel = Kernel<Text>.new()
    process = kernel.spawn()
    var scene = Scene { kernel, process }
    others = List.filled_by(backlog, _ => scene.open())
    channels = List.filled_by(1 + end_count, _ => scene.open())

    turn(edit scene, channels[0], others)
    before = memory_left()
    for channel in channels[1..] { turn(edit scene, channel, others) }
    kept = before - memory_left()

    // This also keeps the kernel from being freed before it's measured.
    expect scene.kernel.resource_count() >= 2 * (others.size + channels.size)
    kept / end_count
  })
}

// An end may keep a small fixed amount, and some for each message that's left.
fn allowance(left: Int) -> Int { 8000 + 1000 * left }

test "an end's memory follows what waits there now" (cargo: Cargo, how: Drain, left: Few) {
  kept = kept_by_each((edit scene, (near, far), others) => {
    for index in 0..backlog { scene.send(near, scene.message(cargo, others, index)) }
    for _ in left..backlog { scene.drain(far, how) }
  })

  expect kept <= allowance(left)
}

test "it also follows how many other ends it waits at now" (left: Few) {
  kept = kept_by_each((edit scene, (_, far), others) => {
    for (near, _) in others { scene.send(near, message_of([(far, :duplicate)])) }
    for (_, other) in others[left..] { scene.kernel.skip(scene.process, other) }
  })

  expect kept <= allowance(left)
}
