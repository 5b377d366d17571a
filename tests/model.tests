// A plain model of the kernel, which says how each call should end. programs.tests draws the calls,
// and model_runs.tests makes them on the model and on the package, and compares the two.
//
// The model checks a whole message on a copy of its state, so it has nothing to undo. It counts no
// handles, and finds what's open by searching from those that the processes hold. Which number a
// new handle gets is the package's choice, so the model is told that afterward.

import handles { Entry, Field, Handle, Message, Process, Refusal, Rights }
import handles { may_duplicate, may_read, may_transfer, may_write }

pub type Right = transfer | duplicate | read | write

pub table real_right(right: Right) -> Rights {
  :transfer  => may_transfer
  :duplicate => may_duplicate
  :read      => may_read
  :write     => may_write
}

pub fn listed(rights: Rights) -> List<Right> {
  Right.all.filter(r => rights.includes(real_right(r)))
}

pub data Peer { process: Process, limit: u32 }
pub data Holding { holder: Process, handle: Handle, resource: Int, rights: List<Right> }

// A handle on its way to a receiver.
pub data Carried { offset: Int, resource: Int, rights: List<Right> }

// A message that has left its sender. Once it has arrived, its cargo is only the known handles.
pub data Letter { sent: Message, cargo: List<Carried> }

// One end of a channel. The model keeps ends that have closed.
pub data End { peer: Int, capacity: Int, queue: List<Letter> = [] }

// A layout, with each slot listed by itself. An array is among the ranges too, since a handle
// anywhere in it takes room.
pub data PlainLayout { ranges: List<Field> = [], slots: List<Int> = [] }

pub data Model {
  peers: List<Peer> = [],
  holdings: List<Holding> = [],
  ends: Map<Int, End> = Map(),
  ever_seen: List<Handle> = [],
}

pub fn Model.held_by(self, process: Process) -> List<Holding> {
  @holdings.filter(h => h.holder == process)
}

pub fn Model.room(self, process: Process) -> Int { @limit(process) - @held_by(process).size }

fn Model.limit(self, process: Process) -> Int {
  @peers.first_where(peer => peer.process == process)?.limit else panic("it isn't running")
}

// Returns these resources, and all that wait at them, however deeply.
fn Model.with_contents(self, resources: [Int]) -> Set<Int> {
  var found = Set.of(resources), searched = 0
  while searched < found.size {
    if @ends.get(found.key_at(searched)) is some(end) {
      for letter in end.queue { found.extend(letter.cargo.map(carried => carried.resource)) }
    }

    searched += 1
  }

  found
}

pub fn Model.open_resources(self) -> Set<Int> { @with_contents(@holdings.map(h => h.resource)) }

// No resource has had this number.
pub fn Model.next_resource(self) -> Int { @ever_seen.size }

pub fn Model.gain(edit self, holding: Holding) {
  expect not @ever_seen.has(holding.handle)
  @ever_seen.push(holding.handle)
  @holdings.push(holding)
}

pub fn Model.open(edit self, holder: Process, handle: Handle, rights: Rights) {
  @gain(Holding { holder, handle, resource: @next_resource(), rights: listed(rights) })
}

pub fn Model.close(edit self, holder: Process, handle: Handle) {
  @holdings.retain(h => h.holder != holder or h.handle != handle)
}

// A successor takes the place of the process, so that there are always as many.
pub fn Model.exit(edit self, process: Process, successor: Peer) {
  @holdings.retain(h => h.holder != process)
  @peers = @peers.map(peer => if peer.process == process { successor } else { peer })
}

pub fn Model.check_room_for_channel(self, process: Process) {
  if @room(process) < 2 { fail Refusal { reason: :table_full } }
}

pub fn Model.open_channel(edit self, holder: Process, ends: (Handle, Handle), capacity: Int) {
  id = @next_resource()
  for (handle, resource, peer) in [(ends.0, id, id + 1), (ends.1, id + 1, id)] {
    @ends[resource] = End { peer, capacity }
    @gain(Holding { holder, handle, resource, rights: Right.all.list() })
  }
}

// Returns what should arrive. The receiver gains it once the handles' numbers are known.
pub fn Model.deliver(
  edit self,
  sender: Process,
  message: Message,
  receiver: Process,
  layout: PlainLayout,
) -> Letter {
  var left = copy @holdings, cargo = List<Carried>()
  for index in 0..message.entries.size {
    carried = take_entry(edit left, sender, message, index)
    if not layout.knows(carried) { continue }
    cargo.push(carried)
    if left.count(h => h.holder == receiver) + cargo.size > @limit(receiver) {
      fail Refusal { reason: :table_full, offset: carried.offset }
    }
  }

  layout.check_slots(message)
  @holdings = left
  Letter { sent: message, cargo }
}

pub fn Model.send(edit self, via: Holding, message: Message) {
  @check_end(via, [:write])
  destination = @destination(via)
  var left = copy @holdings, cargo = List<Carried>()
  for index in 0..message.entries.size {
    cargo.push(take_entry(edit left, via.holder, message, index))
  }

  if @first_loop(cargo, destination) is some(refusal) { fail refusal }
  @holdings = left
  @ends[destination].queue.push(Letter { sent: message, cargo })
}

// Returns what should arrive, as deliver does.
pub fn Model.receive(edit self, via: Holding, layout: PlainLayout) -> Letter {
  Letter { sent, cargo } = @peek(via)
  known = cargo.filter(carried => layout.knows(carried))
  if known.get(@room(via.holder)) is some(extra) {
    fail Refusal { reason: :table_full, offset: extra.offset }
  }

  layout.check_slots(sent)
  @ends[via.resource].queue.remove(0)
  Letter { sent, cargo: known }
}

pub fn Model.peek(self, via: Holding) -> Letter {
  @check_end(via, [:read])
  End { peer, queue, .. } = @ends[via.resource]
  if queue.first() is some(letter) { return letter }
  fail Refusal { reason: if @open_resources().has(peer) { :empty } else { :closed } }
}

pub fn Model.skip(edit self, via: Holding) {
  _ = @peek(via)
  @ends[via.resource].queue.remove(0)
}

// The model moves the message first, and puts it back if its new end then waits inside it.
pub fn Model.pass_on(edit self, from: Holding, on: Holding) {
  @check_end(from, [:read, :transfer])
  @check_end(on, [:write])
  letter = @peek(from)
  is_own_queue = @ends[on.resource].peer == from.resource
  destination = if is_own_queue { from.resource } else { @destination(on) }

  ends_before = copy @ends
  @ends[from.resource].queue.remove(0)
  @ends[destination].queue.push(letter)
  if @first_loop(letter.cargo, destination) is some(refusal) {
    @ends = ends_before
    fail refusal
  }
}

fn Model.check_end(self, via: Holding, needs: [Right]) {
  if not @ends.has(via.resource) { fail Refusal { reason: :wrong_kind } }
  if not needs.all(right => via.rights.has(right)) { fail Refusal { reason: :missing_rights } }
}

// Returns the other end, if it can take a message.
fn Model.destination(self, via: Holding) -> Int {
  End { peer, capacity, .. } = @ends[via.resource]
  if not @open_resources().has(peer) { fail Refusal { reason: :closed } }
  if @ends[peer].queue.size == capacity { fail Refusal { reason: :queue_full } }
  peer
}

fn Model.first_loop(self, cargo: [Carried], destination: Int) -> Refusal? {
  looped = try cargo.first_where(carried => @with_contents([carried.resource]).has(destination))
  Refusal { reason: :loop, offset: looped.offset }
}

// Checks one entry of a side table, and removes its handle from the holdings if it's moved.
fn take_entry(
  edit holdings: List<Holding>,
  sender: Process,
  message: Message,
  index: Int,
) -> Carried {
  Entry { offset, handle, transfer, rights } = message.entries[index]
  number = message.bytes.le32(offset) else fail Refusal { reason: :out_of_bounds, offset }
  if message.entries[..index].any(earlier => earlier.offset + 4 > offset) {
    fail Refusal { reason: :out_of_order, offset }
  }

  if number != handle.number { fail Refusal { reason: :not_a_handle, offset } }

  var needed = listed(rights) + [Right.transfer]
  if transfer is :duplicate { needed.push(:duplicate) }
  if not needed.all(right => listed(handle.rights).has(right)) {
    fail Refusal { reason: :missing_rights, offset }
  }

  at = holdings.find_where(h => h.holder == sender and h.handle == handle)
    else fail Refusal { reason: :bad_handle, offset }
  resource = holdings[at].resource
  if transfer is :move { holdings.remove(at) }
  Carried { offset, resource, rights: listed(rights) }
}

fn PlainLayout.knows(self, carried: Carried) -> Bool {
  @ranges.any(range => range.start <= carried.offset and carried.offset + 4 <= range.end)
}

fn PlainLayout.check_slots(self, message: Message) {
  lowest = @slots.filter(slot => not is_good_slot(message, slot)).min()
  if lowest is some(offset) { fail Refusal { reason: :bad_slot, offset } }
}

fn is_good_slot(message: Message, slot: Int) -> Bool {
  if message.entries.any(entry => entry.offset == slot) { return true }
  for at in slot..slot + 4 {
    if message.bytes.get(at) is some(byte) and byte != 0 { return false }
    if message.entries.any(entry => entry.offset <= at < entry.offset + 4) { return false }
  }

  true
}

// The bytes that were sent, with zeros where the handles lie.
pub fn Letter.without_numbers(self) -> List<u8> {
  var bytes = copy @sent.bytes
  for entry in @sent.entries { bytes.store_le32(entry.offset, 0) }
  bytes
}
