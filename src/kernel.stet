// The simulated processes, and the resources that their handles name.

part delivery

import ./handle_table { Handle, HandleTable, Serial }
import ./layout { Layout }
import ./message { Entry, Message, handle_size }
import ./pool { Pool }
import ./received { Arrival, Received }
import ./refusal { Reason, Refusal }
import ./rights { Rights, all_rights }

// Names a process of the Kernel that spawned it. It's never reused.
pub type Process { index: Size }

Process is Equal

// R is the caller's type of resource. A resource is dropped when its last handle is closed, so a
// real file is closed then, and a type's cleanup runs.
pub type Kernel<R: Owned> {
  tables: List<HandleTable?>,  // A process that has exited has none.
  pool: Pool<R>,
  next_serial: Serial,
}

pub fn Kernel.new() -> Kernel<R> { Kernel { tables: [], pool: Pool.new(), next_serial: 1 } }

// Starts a process that can hold at most handle_limit handles at once.
pub fn Kernel.spawn(edit self, handle_limit: u32 = 0xffff_ffff) -> Process {
  process = Process { index: @tables.size }
  @tables.push(HandleTable.new(handle_limit))
  process
}

// Ends a process, and closes all of its handles.
pub fn Kernel.exit(edit self, process: Process) fails Refusal {
  for handle in @handles(process) { @close(process, handle) }
  @tables[process.index] = none
}

// Gives a process the first handle to a new resource. If it's refused, the resource is dropped.
pub fn Kernel.open(
  edit self,
  process: Process,
  take resource: R,
  rights: Rights = all_rights,
) -> Handle fails Refusal {
  id = @pool.next_id() else fail Refusal { reason: :too_many_resources }
  serial = @next_serial
  handle = @table_of(process).insert(id, rights, serial) else fail Refusal { reason: :table_full }
  @next_serial += 1
  @pool.add(resource)
  handle
}

pub fn Kernel.close(edit self, process: Process, handle: Handle) fails Refusal {
  id = @resource_id(process, handle)
  _ = @table_of(process).remove(handle)
  @pool.release(id)
}

// Ends a message, and closes the handles that are still in it.
pub fn Kernel.discard(edit self, take received: Received) {
  receiver = received.receiver
  arrivals = received.into_arrivals()

  // A process that has exited has closed them already.
  edit entry = @tables.get(receiver.index) else return
  edit handles = entry else return
  for arrival in arrivals {
    // The receiver may have closed a handle, or moved it on, without taking it out.
    if not arrival.is_taken and handles.get(arrival.handle) is not none {
      @pool.release(handles.remove(arrival.handle))
    }
  }
}

// Lends a message to a function, and then discards it, even if that fails. The function is lent
// the kernel too, since it can't reach the caller's while this is running.
pub fn Kernel.consume<R: Owned, T, E>(
  edit self,
  take received: Received,
  use: fn(edit Kernel<R>, edit Received) -> T fails E,
) -> T fails E {
  outcome = use(edit self, edit received) catch failure {
    @discard(received)
    fail failure
  }

  @discard(received)
  outcome
}

// Returns the resource itself, which can be changed in place, if the process holds the handle and
// the handle has the rights that the caller's operation needs.
pub fn Kernel.resource(self, process: Process, handle: Handle, needs: Rights) -> edit R
    fails Refusal {
  id = @resource_id(process, handle)
  if not handle.rights.includes(needs) { fail Refusal { reason: :missing_rights } }
  @pool.get(id)
}

// Returns all of a process's handles, in order of number.
pub fn Kernel.handles(self, process: Process) -> List<Handle> fails Refusal {
  @table_of(process).handles()
}

// Returns the handle that a process holds under a number, as a simulated system call would need.
// Don't give it a number from a message's bytes, since only the message knows which are handles.
pub fn Kernel.find_handle(self, process: Process, number: u32) -> Handle fails Refusal {
  @table_of(process).find(number) else fail Refusal { reason: :bad_handle }
}

// Returns how many resources are open, in all processes together.
pub fn Kernel.resource_count(self) -> Int { @pool.size() }

fn Kernel.table_of(self, process: Process) -> edit HandleTable fails Refusal {
  edit entry = @tables.get(process.index) else fail Refusal { reason: :no_such_process }
  entry else fail Refusal { reason: :no_such_process }
}

fn Kernel.resource_id(self, process: Process, handle: Handle) -> u32 fails Refusal {
  @table_of(process).get(handle) else fail Refusal { reason: :bad_handle }
}

// Whether a process is running, and holds this handle with exactly these rights.
pub spec fn Kernel.holds(self, process: Process, handle: Handle) -> Bool {
  process.index < @tables.size
    and @tables[process.index] is some(handles)
    and handles.get(handle) is not none
}
