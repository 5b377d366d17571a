// What the scripts in this folder share with bench/loops.stet, and with the tests of time and
// memory.

import handles { Capacity, Handle, Kernel, Message, Process, Refusal, Transfer }
import runtime

pub fn check(holds: Bool, what: Str) {
  if not holds { panic("expected that {what}") }
}

// A kernel with one process, which holds both ends of every channel.
pub data Scene { kernel: Kernel<Int>, process: Process }

pub fn Scene.new() -> Scene {
  var kernel = Kernel<Int>.new()
  process = kernel.spawn()
  Scene { kernel, process }
}

// What's sent on near waits at far.
pub data Channel { near: Handle, far: Handle }

pub fn Scene.open_channel(edit self, capacity: Capacity = Int.max_value()) -> Channel {
  (near, far) = @kernel.open_channel(@process, capacity)
  Channel { near, far }
}

pub fn Scene.send_message(edit self, end: Handle, take message: Message) {
  @kernel.send(@process, end, edit message)
}

// Sends one handle, and returns why that's refused.
pub fn Scene.send(edit self, end: Handle, handle: Handle, transfer: Transfer = :move) -> Refusal? {
  var message = Message {}
  message.add_handle(handle, transfer)
  @send_message(end, message) catch refusal { return refusal }
  none
}

// The top is the outermost end, and what's sent on the bottom waits at the innermost.
pub data Chain { top: Handle, bottom: Handle, innermost: Handle }

// Nests this many ends, each in the one before. They're moved there, but for the innermost, which
// is duplicated so that the process can still skip what's sent on the bottom.
pub fn Scene.chain(edit self, count: Int) -> Chain {
  channels = List.filled_by(count, _ => @open_channel(count))
  for index in 1..count {
    transfer: Transfer = if index < count - 1 { :move } else { :duplicate }
    check(@send(channels[index - 1].near, channels[index].far, transfer) is none, "the chain grows")
  }

  last = channels[count - 1]
  Chain { top: channels[0].far, bottom: last.near, innermost: last.far }
}

// Runs some work, which has to take less CPU time than this. Waiting for a busy machine is left
// out.
pub fn check_time<E>(what: Str, limit: Duration, work: fn() fails E) fails E {
  start = cpu_time()
  work()
  taken = cpu_time() - start
  Console.print("{what} took {taken}")
  check(taken < limit, "{what} would take under {limit}, and not {taken}")
}

fn cpu_time() -> Duration {
  1us * (runtime.read(:cpu_micros) else panic("a native build counts its CPU time"))
}
