// The simulated processes, each with its table of handles.

pub module

import ./handle_table { Handle, HandleTable, Serial }
import ./refusal { Refusal }
import ./rights { Rights }

// Names a process of the Kernel that spawned it. It's never reused.
pub type Process { kernel_id: Serial, index: Size }

Process is Equal

internal type Processes {
  kernel_id: Serial,
  tables: List<HandleTable?>,  // A process that has exited has none.
  internal readonly next_serial: Serial,
}

// The serials count up from the kernel's id, so a handle needs no other field to tell it from those
// of a kernel whose id is far away.
internal fn Processes.new(kernel_id: Serial) -> Processes {
  Processes { kernel_id, tables: [], next_serial: kernel_id }
}

internal fn Processes.spawn(edit self, handle_limit: u32) -> Process {
  process = Process { kernel_id: @kernel_id, index: @tables.size }
  @tables.push(HandleTable.new(handle_limit))
  process
}

// Ends a process that has no handles left.
internal fn Processes.end(edit self, process: Process) { @tables[process.index] = none }

internal fn Processes.has_spawned(self, process: Process) -> Bool {
  process.kernel_id == @kernel_id and process.index < @tables.size
}

internal fn Processes.is_running(self, process: Process) -> Bool {
  @has_spawned(process) and @tables[process.index] is not none
}

internal fn Processes.check_running(self, process: Process) fails Refusal {
  if not @is_running(process) { fail Refusal { reason: :no_such_process } }
}

// The methods from here on are for a process that's running, and act on its table.

internal fn Processes.get(self, process: Process, handle: Handle) -> u32? {
  proved require @is_running(process)
  claim result == @target(process, handle)

  @table_of(process).get(handle)
}

internal fn Processes.find(self, process: Process, number: u32) -> Handle? {
  proved require @is_running(process)

  @table_of(process).find(number)
}

internal fn Processes.handles(self, process: Process) -> List<Handle> {
  proved require @is_running(process)

  @table_of(process).handles()
}

internal fn Processes.slot_count(self, process: Process) -> Size { @table_of(process).slot_count() }

// Returns none if the table is full.
internal fn Processes.insert(edit self, process: Process, id: u32, rights: Rights) -> Handle? {
  proved require @is_running(process)
  claim (result is none) == ((old self).room(process) == 0)
  claim if result is none { identical(self, old self) }
  claim if result is some(handle) {
    @inserts(old self, process, handle, id) and handle.rights == rights
  }

  serial = @next_serial
  handle = try @table_of(process).insert(id, rights, serial)
  @next_serial += 1
  handle
}

// Undoes the latest change, which has to be this handle's insert, and returns its resource's id.
// The table keeps the slot only if it's one of the first kept_slots.
internal fn Processes.retract(
  edit self,
  process: Process,
  handle: Handle,
  kept_slots: Size,
) -> u32 {
  proved require any before: Processes { @can_retract(before, process, handle, kept_slots) }
  claim result == (old self).target(process, handle)
  claim every before: Processes {
    if (old self).can_retract(before, process, handle, kept_slots) { identical(self, before) }
  }

  @next_serial -= 1
  @table_of(process).retract(handle, kept_slots)
}

internal fn Processes.remove(edit self, process: Process, handle: Handle) -> u32 {
  proved require @holds(process, handle)
  claim @removes(old self, process, handle, result)

  @table_of(process).remove(handle)
}

// Undoes the latest change, which has to be this handle's removal.
internal fn Processes.restore(edit self, process: Process, handle: Handle, id: u32) {
  proved require any before: Processes { @removes(before, process, handle, id) }
  claim every before: Processes {
    if (old self).removes(before, process, handle, id) { identical(self, before) }
  }

  @table_of(process).restore(handle, id)
}

fn Processes.table_of(self, process: Process) -> edit HandleTable {
  @tables[process.index] else panic("the caller has checked that the process is running")
}

// The claims above are written in terms of these definitions, which are never compiled.

spec fn Processes.table(self, process: Process) -> HandleTable? {
  if @has_spawned(process) { @tables[process.index] } else { none }
}

// The id of the resource that a handle names, if the process is running and holds it.
internal spec fn Processes.target(self, process: Process, handle: Handle) -> u32? {
  if @table(process) is some(handles) { handles.get(handle) } else { none }
}

// Whether a process is running, and holds this handle with exactly these rights.
internal spec fn Processes.holds(self, process: Process, handle: Handle) -> Bool {
  @target(process, handle) is not none
}

// How many more handles a process could hold.
internal spec fn Processes.room(self, process: Process) -> Int {
  if @table(process) is some(handles) { handles.limit - handles.size() } else { 0 }
}

internal spec fn Processes.is_new_after(
  self,
  process: Process,
  slot_count: Int,
  serial: Int,
) -> Bool {
  @table(process) is some(handles) and handles.is_new_after(slot_count, serial)
}

// Whether these are the earlier processes, once one of them has been given a new handle.
internal spec fn Processes.inserts(
  self,
  before: Processes,
  process: Process,
  handle: Handle,
  id: u32,
) -> Bool {
  @changes_only(before, process)
    and @table(process) is some(now)
    and before.table(process) is some(was)
    and now.adds(was, handle, id)
    and handle.serial == before.next_serial
    and @next_serial == before.next_serial + 1
}

// Whether these are the earlier processes, once a handle has been taken from one of them.
internal spec fn Processes.removes(
  self,
  before: Processes,
  process: Process,
  handle: Handle,
  id: u32,
) -> Bool {
  @changes_only(before, process)
    and @table(process) is some(now)
    and before.table(process) is some(was)
    and was.adds(now, handle, id)
    and now.slot_count() == was.slot_count()
    and @next_serial == before.next_serial
}

spec fn Processes.can_retract(
  self,
  before: Processes,
  process: Process,
  handle: Handle,
  kept_slots: Int,
) -> Bool {
  @target(process, handle) is some(id)
    and @inserts(before, process, handle, id)
    and before.is_new_after(process, kept_slots, 1)
}

spec fn Processes.changes_only(self, before: Processes, process: Process) -> Bool {
  @kernel_id == before.kernel_id
    and before.has_spawned(process)
    and identical(@tables, before.tables.with_item_at(process.index, @table(process)))
}
