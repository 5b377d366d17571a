// The simulated processes, each with its table of handles.

pub module

import ./handle_table { Handle, HandleTable, Serial }
import ./refusal { Refusal }
import ./rights { Rights }

// Names a process of the Kernel that spawned it. It's never reused.
pub type Process { kernel_id: Serial, index: Size }

Process is Equal

internal type Processes {
  kernel_id: Serial,
  tables: List<HandleTable?>,  // A process that has exited has none.
  internal readonly next_serial: Serial,
}

// The serials count up from the kernel's id, so a handle needs no other field to tell it from those
// of a kernel whose id is far away.
internal fn Processes.new(kernel_id: Serial) -> Processes {
  Processes { kernel_id, tables: [], next_serial: kernel_id }
}

internal fn Processes.spawn(edit self, handle_limit: u32) -> Process {
  process = Process { kernel_id: @kernel_id, index: @tables.size }
  @tables.push(HandleTable.new(handle_limit))
  process
}

// Ends a process that has no handles left.
internal fn Processes.end(edit self, process: Process) { @tables[process.index] = none }

internal fn Processes.has_spawned(self, process: Process) -> Bool {
  process.kernel_id == @kernel_id and process.index < @tables.size
}

internal fn Processes.is_running(self, process: Process) -> Bool {
  @has_spawned(process) and @tables[process.index] is not none
}

internal fn Processes.check_running(self, process: Process) fails Refusal {
  if not @is_running(process) { fail Refusal { reason: :no_such_process } }
}

// The methods from here on are for a process that's running, and act on its table.

internal fn Processes.get(self, process: Process, handle: Handle) -> u32? {
  @table_of(process).get(handle)
}

internal fn Processes.find(self, process: Process, number: u32) -> Handle? {
  @table_of(process).find(number)
}

internal fn Processes.handles(self, process: Process) -> List<Handle> {
  @table_of(process).handles()
}

internal fn Processes.slot_count(self, process: Process) -> Size { @table_of(process).slot_count() }

// Returns none if the table is full.
internal fn Processes.insert(edit self, process: Process, id: u32, rights: Rights) -> Handle? {
  serial = @next_serial
  handle = try @table_of(process).insert(id, rights, serial)
  @next_serial += 1
  handle
}

// Undoes the latest change, which has to be this handle's insert, and returns its resource's id.
// The table keeps the slot only if it's one of the first kept_slots.
internal fn Processes.retract(
  edit self,
  process: Process,
  handle: Handle,
  kept_slots: Size,
) -> u32 {
  @next_serial -= 1
  @table_of(process).retract(handle, kept_slots)
}

internal fn Processes.remove(edit self, process: Process, handle: Handle) -> u32 {
  @table_of(process).remove(handle)
}

// Undoes the latest change, which has to be this handle's removal.
internal fn Processes.restore(edit self, process: Process, handle: Handle, id: u32) {
  @table_of(process).restore(handle, id)
}

fn Processes.table_of(self, process: Process) -> edit HandleTable {
  @tables[process.index] else panic("the caller has checked that the process is running")
}

// Whether a process is running, and holds this handle with exactly these rights.
internal spec fn Processes.holds(self, process: Process, handle: Handle) -> Bool {
  @has_spawned(process)
    and @tables[process.index] is some(handles)
    and handles.get(handle) is not none
}
