// Joins the simulated processes to the resources that their handles name.

// Only a public module's methods may use a port, as Kernel.new does, and so the modules of the
// types in their signatures are public too. Callers get the same names from handles.stet.
pub module

part channel_calls, channel_rules, delivery, delivery_steps, transfer_rules

import clock { random_id }
import ./channels { Capacity, Status, Waiting }
import ./handle_table { Handle, Serial }
import ./layout { Layout }
import ./message { Entry, Message, handle_size }
import ./pool { Pool }
import ./processes { Process, Processes }
import ./received { Arrival, Received, are_in_place }
import ./refusal { Reason, Refusal }
import ./slab { Slab }
import ./rights { Rights, all_rights, may_read, may_transfer, may_write }

// R is the caller's type of resource. A resource is dropped when its last handle is closed, so a
// real file is closed then, and a type's cleanup runs. A kernel can't be copied, since the copy
// would share its id and go on to make the same handles for other resources.
pub unique type Kernel<R: Owned> { processes: Processes, pool: Pool<R> }
  // Apart from those that wait at ends, a resource's count is the number of handles that name it.
  claim every id: Int { @pool.count_of(id) == @processes.count_of(id) }
  // What the caller does with a resource or a kernel that it's lent is up to the caller.
  claim every pub method except [resource, consume] { @follows(old self) }
  // No other call starts or ends a process.
  claim every pub method except [spawn, exit, resource, consume] {
    every each: Process { @is_running(each) == (old self).is_running(each) }
  }
  // No other call adds, removes or alters a message at an end that stays open.
  claim every pub method except [send, receive, skip, pass_on, resource, consume] {
    every id: u32 { not @is_end(id) or @queue(id) == (old self).queue(id) }
  }
  // An end keeps its capacity, and keeps its peer until that closes.
  claim every pub method except [resource, consume] {
    @pool.channels.keeps_ends(old @pool.channels)
  }

// A resource is open exactly as long as a process holds a handle to it, or one waits at an end.
pub proof fn Kernel.is_open_while_named(self, id: u32) {
  claim @is_open(id) == (@is_held(id) or any end: u32 { @waits_at(id, end) })

  @processes.counts_its_handles(id)
  @pool.channels.counts_its_handles(id)
}

// So it's open exactly while a process holds it, or it waits, however deeply, at an end that a
// process holds.
pub proof fn Kernel.is_open_while_reachable(self, id: u32) {
  claim @is_open(id) == (@is_held(id) or any end: u32 { @waits_at(id, end) and @is_anchored(end) })

  @is_open_while_named(id)
  prove every end: u32 {
    if @waits_at(id, end) { @is_anchored(end) }
  } by {
    @end_is_anchored(end)
  }
}

// No end waits in its own queue, directly or inside other ends.
pub proof fn Kernel.has_no_loop(self, outer: u32, inner: u32) {
  claim if @is_end(inner) and @waits_at(inner, outer) { not @pool.channels.encloses(inner, outer) }

  if @is_end(inner) and @waits_at(inner, outer) { @pool.channels.nests_deeper(outer, inner) }
}

// Once every process has exited, nothing is open.
pub proof fn Kernel.leaks_nothing(self) {
  claim (any process: Process { @is_running(process) }) or @resource_count() == 0

  if every process: Process { not @is_running(process) } {
    prove every id: u32 { not @is_open(id) } by { @is_open_while_reachable(id) }
  }
}

// Each kernel draws an id, by which it refuses another kernel's processes and handles. The id is at
// most 2^62, which leaves almost as many serials above it.
pub fn Kernel.new() -> Kernel<R> uses Random {
  claim every process: Process { not result.is_running(process) }

  // The chance that two kernels are confused depends on all 62 bits being drawn, and kept.
  claim any random_id(limit) returned drawn {
    limit == 1 << 62 and result.processes.kernel_id == 1 + drawn
  }

  // Random.below won't do, since its answers repeat in a test that has parameters.
  Kernel { processes: Processes.new(1 + random_id(1 << 62)), pool: Pool.new() }
}

// Unless one kernel's serials have run into the other's, they share no process and no handle.
pub proof fn Kernel.is_apart_from(self, other: Kernel<R>, here: Process, there: Process) {
  require @processes.next_serial < other.processes.kernel_id
  claim not (@is_running(here) and other.is_running(here))
  claim every handle: Handle { not (@holds(here, handle) and other.holds(there, handle)) }
}

// Starts a process that can hold at most handle_limit handles at once.
pub fn Kernel.spawn(edit self, handle_limit: u32 = 0xffff_ffff) -> Process {
  claim @room(result) == handle_limit and not (old self).is_running(result)
  claim every each: Process {
    @is_running(each) == (each == result or (old self).is_running(each))
  }

  claim @processes.has_same_handles(old @processes)

  @processes.spawn(handle_limit)
}

// Ends a process, and closes all of its handles.
pub fn Kernel.exit(edit self, process: Process) fails Refusal {
  claim never panics
  claim succeeds == (old self).is_running(process)
  claim if fails { identical(self, old self) }
  claim every each: Process {
    @is_running(each) == (each != process and (old self).is_running(each))
  }

  claim every holder: Process {
    every handle: Handle {
      holder == process or @target(holder, handle) == (old self).target(holder, handle)
    }
  }

  handles = @handles(process)
  for index, handle in handles {
    invariant @follows(old self) and @pool.remains_of(old @pool)
    invariant every each: Handle { @holds(process, each) == handles[index..].has(each) }

    @close(process, handle)
  }

  @processes.exit(process)
}

// Gives a process the first handle to a new resource. If it's refused, the resource is dropped.
pub fn Kernel.open(
  edit self,
  process: Process,
  take resource: R,
  rights: Rights = all_rights,
) -> Handle fails Refusal {
  claim if (old self).room(process) > 0 and old @pool.open_count() < 1 << 32 { succeeds }
  claim if fails { identical(self, old self) }
  claim if succeeds {
    result.rights == rights
      and @target(process, result) is some(id)
      and not (old self).is_open(id)
      and identical(@stored(id), some(resource))
      and @processes.adds(old @processes, process, result, id)
  }

  id = @pool.next_id() else fail Refusal { reason: :too_many_resources }
  @processes.check_running(process)
  handle = @processes.insert(process, id, rights) else fail Refusal { reason: :table_full }
  @pool.add(resource)
  handle
}

pub fn Kernel.close(edit self, process: Process, handle: Handle) fails Refusal {
  claim never panics
  claim if (old self).target(process, handle) is some(id) {
    succeeds and (old @processes).adds(@processes, process, handle, id)
  } else {
    fails and identical(self, old self)
  }

  id = @resource_id(process, handle)
  _ = @processes.remove(process, handle)
  @pool.release(id)
}

// A Received can't be dropped, and into_arrivals is the only way to end one. So this leaves no way
// to end a message without closing its handles.
claim never uses Received.into_arrivals except [Kernel.discard]

// Ends a message, and closes the handles that are still in it. It panics if another kernel
// delivered the message, since a refusal would leave those handles open for good.
pub fn Kernel.discard(edit self, take received: Received) {
  require @processes.has_spawned(received.receiver), "the message belongs to another kernel"
  claim never panics
  claim every holder: Process {
    every handle: Handle {
      is_in_message = holder == received.receiver and received.owns(handle)
      @target(holder, handle)
        == if is_in_message { none } else { (old self).target(holder, handle) }
    }
  }

  receiver = received.receiver
  arrivals = received.into_arrivals()

  // A process that has exited has closed them already.
  if not @processes.is_running(receiver) { return }
  for index, arrival in arrivals {
    invariant @pool.remains_of(old @pool)
    invariant every holder: Process {
      every handle: Handle {
        is_closed = holder == receiver
          and any done in arrivals[..index] { done.handle == handle and not done.is_taken }
        @target(holder, handle) == if is_closed { none } else { (old self).target(holder, handle) }
      }
    }

    // The receiver may have closed a handle, or moved it on, without taking it out.
    if not arrival.is_taken and @processes.get(receiver, arrival.handle) is not none {
      @pool.release(@processes.remove(receiver, arrival.handle))
    }
  }
}

// Lends a message to a function, and then discards it, even if that fails. The function is lent
// the kernel too, since it can't reach the caller's while this is running.
pub fn Kernel.consume<R: Owned, T, E>(
  edit self,
  take received: Received,
  use: fn(edit Kernel<R>, edit Received) -> T fails E,
) -> T fails E {
  require @processes.has_spawned(received.receiver), "the message belongs to another kernel"
  claim Kernel.discard called

  outcome = use(edit self, edit received) catch failure {
    @discard(received)
    fail failure
  }

  @discard(received)
  outcome
}

// Returns the resource itself, which can be changed in place, if the process holds the handle and
// the handle has the rights that the caller's operation needs. A channel's end is refused.
pub fn Kernel.resource(self, process: Process, handle: Handle, needs: Rights) -> edit R
    fails Refusal {
  id = @resource_id(process, handle)
  edit resource = @pool.get(id) else fail Refusal { reason: :wrong_kind }
  if not handle.rights.includes(needs) { fail Refusal { reason: :missing_rights } }
  resource
}

// A function that lends a place can't have claims, so these are resource's.
pub proof fn Kernel.lends_the_target(self, process: Process, handle: Handle, needs: Rights) {
  claim if @target(process, handle) is some(id)
      and not @is_end(id)
      and handle.rights.includes(needs) {
    identical(@stored(id), some(@resource(process, handle, needs)))
  } else {
    @resource(process, handle, needs) fails Refusal
  }
}

// Returns all of a process's handles, in order of number.
pub fn Kernel.handles(self, process: Process) -> List<Handle> fails Refusal {
  claim succeeds == @is_running(process)
  claim if succeeds {
    every handle: Handle { result.has(handle) == @holds(process, handle) }
  }

  @processes.check_running(process)
  @processes.handles(process)
}

// Returns the handle that a process holds under a number, as a simulated system call would need.
// Of the numbers in a message's bytes, give it only one from a slot. The sender chose the others.
pub fn Kernel.find_handle(self, process: Process, number: u32) -> Handle fails Refusal {
  claim if succeeds { result.number == number and @holds(process, result) }
  claim every handle: Handle {
    if handle.number == number and @holds(process, handle) { succeeds }
  }

  @processes.check_running(process)
  @processes.find(process, number) else fail Refusal { reason: :bad_handle }
}

// Returns how many resources are open, in all processes together. Each end counts as one.
pub fn Kernel.resource_count(self) -> Int {
  claim result == @pool.open_count()

  @pool.size()
}

fn Kernel.resource_id(self, process: Process, handle: Handle) -> u32 fails Refusal {
  @processes.check_running(process)
  @processes.get(process, handle) else fail Refusal { reason: :bad_handle }
}

// The claims above are written in terms of these definitions, which are never compiled.

pub spec fn Kernel.is_running(self, process: Process) -> Bool { @processes.is_running(process) }

// How many more handles a process could hold. It's 0 if the process isn't running.
pub spec fn Kernel.room(self, process: Process) -> Int { @processes.room(process) }

// The id of the resource that a handle names, if the process is running and holds that handle.
pub spec fn Kernel.target(self, process: Process, handle: Handle) -> u32? {
  @processes.target(process, handle)
}

// Whether a process is running, and holds this handle with exactly these rights.
pub spec fn Kernel.holds(self, process: Process, handle: Handle) -> Bool {
  @target(process, handle) is not none
}

// Whether some process holds a handle to this resource.
pub spec fn Kernel.is_held(self, id: u32) -> Bool {
  any process: Process {
    any handle: Handle { @target(process, handle) == id }
  }
}

pub spec fn Kernel.is_open(self, id: u32) -> Bool { @pool.is_open(id) }

// The resource with this id, if it's open and isn't an end.
pub spec fn Kernel.stored(self, id: u32) -> R? { @pool.stored(id) }

// Whether this is an end of a channel, and is open.
pub spec fn Kernel.is_end(self, id: u32) -> Bool { @pool.channels.has(id) }

// The messages that wait at an end, oldest first.
spec fn Kernel.queue(self, end: u32) -> [Waiting] { @pool.channels.queue(end) }

// Whether a message that waits at this end has a handle to the resource.
pub spec fn Kernel.waits_at(self, id: u32, end: u32) -> Bool { @pool.channels.waits_at(id, end) }

// Whether this kernel could come after the other. No resource that's still open has been changed.
// Each handle either names what it did before, or is new, so one that has gone never comes back.
spec fn Kernel.follows(self, before: Kernel<R>) -> Bool {
  @pool.keeps(before.pool) and @processes.follows(before.processes)
}
