// The simulated processes, each with its table of handles.

pub module

import ./handle_table { Handle, HandleTable, Serial }
import ./refusal { Refusal }
import ./rights { Rights }

// Names a process of the Kernel that spawned it. It's never reused.
pub type Process { kernel_id: Serial, index: Size }

Process is Equal

internal type Processes {
  internal readonly kernel_id: Serial,
  tables: List<HandleTable?>,  // A process that has exited has none.
  internal readonly next_serial: Serial,
}
  claim @kernel_id <= @next_serial
  // Every handle that's held has a serial that this kernel has given out.
  claim every process: Process {
    every handle: Handle {
      if @holds(process, handle) { @kernel_id <= handle.serial < @next_serial }
    }
  }

// The serials count up from the kernel's id, so a handle needs no other field to tell it from those
// of a kernel whose id is far away.
internal fn Processes.new(kernel_id: Serial) -> Processes {
  claim every id: Int { result.count_of(id) == 0 }

  Processes { kernel_id, tables: [], next_serial: kernel_id }
}

internal fn Processes.spawn(edit self, handle_limit: u32) -> Process {
  claim @has_same_handles(old self)
  claim not (old self).has_spawned(result) and @room(result) == handle_limit
  claim every each: Process {
    @is_running(each) == (each == result or (old self).is_running(each))
  }

  process = Process { kernel_id: @kernel_id, index: @tables.size }
  @tables.push(HandleTable.new(handle_limit))
  process
}

// Ends a process that has no handles left.
internal fn Processes.exit(edit self, process: Process) {
  proved require @is_running(process) and every handle: Handle { not @holds(process, handle) }
  claim @has_same_handles(old self)
  claim every each: Process {
    @is_running(each) == (each != process and (old self).is_running(each))
  }

  proof if @table(process) is some(handles) { handles.counts_its_handles() }
  @tables[process.index] = none
}

internal fn Processes.has_spawned(self, process: Process) -> Bool {
  process.kernel_id == @kernel_id and process.index < @tables.size
}

internal fn Processes.is_running(self, process: Process) -> Bool {
  @has_spawned(process) and @tables[process.index] is not none
}

// The other claims are written in terms of is_running, so this says what it has to mean.
internal proof fn Processes.runs_only_its_own(self, process: Process) {
  claim @is_running(process)
    == (process.kernel_id == @kernel_id
      and any index, entry in @tables { index == process.index and entry is not none })
}

internal fn Processes.check_running(self, process: Process) fails Refusal {
  if not @is_running(process) { fail Refusal { reason: :no_such_process } }
}

// The methods from here on are for a process that's running, and act on its table.

internal fn Processes.get(self, process: Process, handle: Handle) -> u32? {
  proved require @is_running(process)
  claim result == @target(process, handle)
  claim if result is some(id) { @count_of(id) > 0 }

  @table_of(process).get(handle)
}

internal fn Processes.find(self, process: Process, number: u32) -> Handle? {
  proved require @is_running(process)
  claim every handle: Handle {
    (result == handle) == (handle.number == number and @holds(process, handle))
  }

  @table_of(process).find(number)
}

internal fn Processes.handles(self, process: Process) -> List<Handle> {
  proved require @is_running(process)
  claim every handle: Handle { result.has(handle) == @holds(process, handle) }
  claim every j in 0..result.size {
    every i in 0..j { result[i].number < result[j].number }
  }

  @table_of(process).handles()
}

internal fn Processes.row_count(self, process: Process) -> Size { @table_of(process).row_count() }

internal fn Processes.room_left(self, process: Process) -> Size {
  proved require @is_running(process)
  claim result == @room(process)

  @table_of(process).room_left()
}

// Returns none if the table is full.
internal fn Processes.insert(edit self, process: Process, id: u32, rights: Rights) -> Handle? {
  proved require @is_running(process)
  claim (result is none) == ((old self).room(process) == 0)
  claim if result is none { identical(self, old self) }
  claim if result is some(handle) {
    @inserts(old self, process, handle, id)
      and @adds(old self, process, handle, id)
      and handle.rights == rights
  }

  serial = @next_serial
  handle = try @table_of(process).insert(id, rights, serial)
  @next_serial += 1
  handle
}

// Undoes the latest change, which has to be this handle's insert, and returns its resource's id.
// The table keeps the row only if it's one of the first kept_rows.
internal fn Processes.retract(edit self, process: Process, handle: Handle, kept_rows: Size) -> u32 {
  proved require any before: Processes { @can_retract(before, process, handle, kept_rows) }
  claim result == (old self).target(process, handle)
  claim every before: Processes {
    if (old self).can_retract(before, process, handle, kept_rows) { identical(self, before) }
  }

  @next_serial -= 1
  @table_of(process).retract(handle, kept_rows)
}

internal fn Processes.remove(edit self, process: Process, handle: Handle) -> u32 {
  proved require @holds(process, handle)
  claim @removes(old self, process, handle, result)
  claim (old self).adds(self, process, handle, result)

  @table_of(process).remove(handle)
}

// Undoes the latest change, which has to be this handle's removal.
internal fn Processes.restore(edit self, process: Process, handle: Handle, id: u32) {
  proved require any before: Processes { @removes(before, process, handle, id) }
  claim every before: Processes {
    if (old self).removes(before, process, handle, id) { identical(self, before) }
  }

  @table_of(process).restore(handle, id)
}

fn Processes.table_of(self, process: Process) -> edit HandleTable {
  @tables[process.index] else panic("the caller has checked that the process is running")
}

// The claims above are written in terms of these definitions, which are never compiled.

spec fn Processes.table(self, process: Process) -> HandleTable? {
  if @has_spawned(process) { @tables[process.index] } else { none }
}

// The id of the resource that a handle names, if the process is running and holds it.
internal spec fn Processes.target(self, process: Process, handle: Handle) -> u32? {
  if @table(process) is some(handles) { handles.get(handle) } else { none }
}

// Whether a process is running, and holds this handle with exactly these rights.
internal spec fn Processes.holds(self, process: Process, handle: Handle) -> Bool {
  @target(process, handle) is not none
}

// How many handles name a resource, in all processes together.
internal spec fn Processes.count_of(self, id: Int) -> Int {
  @tables.sum(entry => if entry is some(handles) { handles.count_of(id) } else { 0 })
}

internal spec fn Processes.has_same_handles(self, other: Processes) -> Bool {
  (every process: Process {
    every handle: Handle { @target(process, handle) == other.target(process, handle) }
  }) and every id: Int { @count_of(id) == other.count_of(id) }
}

// Whether these processes hold what the others do, and one more handle, which names this resource.
internal spec fn Processes.adds(
  self,
  other: Processes,
  process: Process,
  handle: Handle,
  id: u32,
) -> Bool {
  @target(process, handle) == id
    and not other.holds(process, handle)
    and (every holder: Process {
      every each: Handle {
        (holder == process and each == handle)
          or @target(holder, each) == other.target(holder, each)
      }
    })
    and (every each: Int { @count_of(each) == other.count_of(each) + Int(each == id) })
    and every holder: Process {
      @is_running(holder) == other.is_running(holder)
        and @room(holder) == other.room(holder) - Int(holder == process)
    }
}

// Whether each handle either names what it did before, or has a serial that wasn't given out then.
internal spec fn Processes.follows(self, before: Processes) -> Bool {
  @kernel_id == before.kernel_id and @next_serial >= before.next_serial and every process: Process {
    every handle: Handle {
      if @holds(process, handle) and handle.serial < before.next_serial {
        @target(process, handle) == before.target(process, handle)
      }
    }
  }
}

// How many more handles a process could hold.
internal spec fn Processes.room(self, process: Process) -> Int {
  if @table(process) is some(handles) { handles.limit - handles.size() } else { 0 }
}

internal spec fn Processes.is_new_after(
  self,
  process: Process,
  row_count: Int,
  serial: Int,
) -> Bool {
  @table(process) is some(handles) and handles.is_new_after(row_count, serial)
}

// Whether these are the earlier processes, once one of them has been given a new handle.
internal spec fn Processes.inserts(
  self,
  before: Processes,
  process: Process,
  handle: Handle,
  id: u32,
) -> Bool {
  @changes_only(before, process)
    and @table(process) is some(now)
    and before.table(process) is some(was)
    and now.adds(was, handle, id)
    and handle.serial == before.next_serial
    and @next_serial == before.next_serial + 1
}

// Whether these are the earlier processes, once a handle has been taken from one of them.
internal spec fn Processes.removes(
  self,
  before: Processes,
  process: Process,
  handle: Handle,
  id: u32,
) -> Bool {
  @changes_only(before, process)
    and @table(process) is some(now)
    and before.table(process) is some(was)
    and was.adds(now, handle, id)
    and now.row_count() == was.row_count()
    and @next_serial == before.next_serial
}

spec fn Processes.can_retract(
  self,
  before: Processes,
  process: Process,
  handle: Handle,
  kept_rows: Int,
) -> Bool {
  @target(process, handle) is some(id)
    and @inserts(before, process, handle, id)
    and before.is_new_after(process, kept_rows, 1)
}

spec fn Processes.changes_only(self, before: Processes, process: Process) -> Bool {
  @kernel_id == before.kernel_id
    and before.has_spawned(process)
    and identical(@tables, before.tables.with_item_at(process.index, @table(process)))
}

// A resource's count is above 0 exactly when some process holds a handle to it.
internal proof fn Processes.counts_its_handles(self, id: Int) {
  claim @count_of(id) >= 0
  claim (@count_of(id) > 0) == any process: Process {
    any handle: Handle { @target(process, handle) is some(named) and named == id }
  }

  prove every index, entry in @tables {
    if entry is some(handles) and handles.count_of(id) > 0 {
      any handle: Handle {
        @target(Process { kernel_id: @kernel_id, index }, handle) is some(named) and named == id
      }
    }
  } by {
    if entry is some(handles) { handles.counts_its_handles() }
  }
}
