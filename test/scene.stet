// What the scripts in this folder share, with bench/loops.stet.

import handles { Handle, Kernel, Message, Process, Refusal, Transfer }
import runtime

pub fn check(holds: Bool, what: Str) {
  if not holds { panic("expected that {what}") }
}

pub data Scene { kernel: Kernel<Int>, process: Process }

pub fn Scene.new() -> Scene {
  var kernel = Kernel<Int>.new()
  process = kernel.spawn()
  Scene { kernel, process }
}

// Sends one handle, and returns why that's refused.
pub fn Scene.send(edit self, end: Handle, handle: Handle, transfer: Transfer = :move) -> Refusal? {
  var message = Message {}
  message.add_handle(handle, transfer)
  @kernel.send(@process, end, edit message) catch refusal { return refusal }
  none
}

// The top is the outermost end, and what's sent on the bottom waits at the innermost.
pub data Chain { top: Handle, bottom: Handle, innermost: Handle }

pub fn Scene.chain(edit self, count: Int) -> Chain {
  channels = List.filled_by(count, _ => @kernel.open_channel(@process, count))
  for index in 1..count {
    transfer: Transfer = if index < count - 1 { :move } else { :duplicate }
    check(@send(channels[index - 1].0, channels[index].1, transfer) is none, "the chain grows")
  }

  (bottom, innermost) = channels[count - 1]
  Chain { top: channels[0].1, bottom, innermost }
}

// Runs some work, which has to take less CPU time than this. Waiting for a busy machine is left
// out.
pub fn check_time<E>(what: Str, limit: Duration, work: fn() fails E) fails E {
  start = cpu_time()
  work()
  taken = cpu_time() - start
  Console.print("{what} took {taken}")
  check(taken < limit, "{what} would take under {limit}, and not {taken}")
}

fn cpu_time() -> Duration {
  1us * (runtime.read(:cpu_micros) else panic("a native build counts its CPU time"))
}
