// What the scripts in this folder share.

import handles { Handle, Kernel, Message, Process, Refusal, Transfer }

pub fn check(holds: Bool, what: Str) {
  if not holds { panic("expected that {what}") }
}

pub data Scene { kernel: Kernel<Int>, process: Process }

pub fn Scene.new() -> Scene {
  var kernel = Kernel<Int>.new()
  process = kernel.spawn()
  Scene { kernel, process }
}

// Sends one handle, and returns why that's refused.
pub fn Scene.send(edit self, end: Handle, handle: Handle, transfer: Transfer = :move) -> Refusal? {
  var message = Message {}
  message.add_handle(handle, transfer)
  @kernel.send(@process, end, edit message) catch refusal { return refusal }
  none
}
