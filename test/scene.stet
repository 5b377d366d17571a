// What the scripts in this folder share.

import handles { Handle, Kernel, Message, Process, Refusal, Transfer }
import runtime

pub fn check(holds: Bool, what: Str) {
  if not holds { panic("expected that {what}") }
}

pub data Scene { kernel: Kernel<Int>, process: Process }

pub fn Scene.new() -> Scene {
  var kernel = Kernel<Int>.new()
  process = kernel.spawn()
  Scene { kernel, process }
}

// Sends one handle, and returns why that's refused.
pub fn Scene.send(edit self, end: Handle, handle: Handle, transfer: Transfer = :move) -> Refusal? {
  var message = Message {}
  message.add_handle(handle, transfer)
  @kernel.send(@process, end, edit message) catch refusal { return refusal }
  none
}

// Runs some work, which has to take less CPU time than this. Waiting for a busy machine is left out.
pub fn check_time<E>(what: Str, limit: Duration, work: fn() fails E) fails E {
  start = cpu_time()
  work()
  taken = cpu_time() - start
  Console.print("{what} took {taken}")
  check(taken < limit, "{what} would take under {limit}, and not {taken}")
}

fn cpu_time() -> Duration {
  1us * (runtime.read(:cpu_micros) else panic("a native build counts its CPU time"))
}
