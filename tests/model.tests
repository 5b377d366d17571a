// Runs random programs on the package and on a plain model, and compares them after every step.
// The model checks a whole delivery on a copy of its state, so it has nothing to undo. Which number
// a new handle gets is the package's choice, so the model learns that from the result.
// It counts no handles, and finds what's open by searching from those that the processes hold.

import handles { Entry, Field, Handle, Kernel, Layout, Message, Process, Received, Rights }
import handles {
  Refusal, Status, Transfer, may_duplicate, may_read, may_transfer, may_write, no_rights,
}
import random
import /src/kernel { snapshot }

type Right = transfer | duplicate | read | write

table real_right(right: Right) -> Rights {
  :transfer  => may_transfer
  :duplicate => may_duplicate
  :read      => may_read
  :write     => may_write
}

fn listed(rights: Rights) -> List<Right> { Right.all.filter(r => rights.includes(real_right(r))) }

data Holding { holder: Process, handle: Handle, resource: Int, rights: List<Right> }

// A handle that the model expects to arrive, and then one that has.
data Due { offset: Int, resource: Int, rights: List<Right> }
data Placed { offset: Int, handle: Handle }

data Peer { process: Process, limit: u32 }

// A message that waits, and one end of a channel. The model keeps ends that have closed.
data Letter { sent: Message, cargo: List<Due> }
data End { peer: Int, capacity: Int, queue: List<Letter> = [] }

// A layout as the package is given it, and as the model sees it, with each slot listed by itself.
// An array is among the ranges too, since a handle anywhere in it takes room.
data Wanted { fields: List<Field>, ranges: List<Field>, slots: List<Int> = [] }

// What a delivery should do: the holdings that are left and what arrives, or the offset of the
// entry or the slot that's refused.
type Verdict = accepted(List<Holding>, List<Due>) | refused(Int) | bad_slot(Int)

fn is_good_slot(message: Message, slot: Int) -> Bool {
  if message.entries.any(entry => entry.offset == slot) { return true }
  for at in slot..slot + 4 {
    if message.bytes.get(at) is some(byte) and byte != 0 { return false }
    if message.entries.any(entry => entry.offset <= at < entry.offset + 4) { return false }
  }

  true
}

fn without_numbers(message: Message) -> List<u8> {
  var bytes = copy message.bytes
  for entry in message.entries { bytes.store_le32(entry.offset, 0) }
  bytes
}

fn judge(
  holdings: [Holding],
  sender: Process,
  message: Message,
  to: Peer,
  wanted: Wanted,
) -> Verdict {
  var left = copy holdings, due = List<Due>()
  for index, Entry { offset, handle, transfer, rights } in message.entries {
    if message.bytes.le32(offset) != handle.number { return :refused(offset) }
    if message.entries[..index].any(earlier => earlier.offset + 4 > offset) {
      return :refused(offset)
    }

    at = left.find_where(h => h.holder == sender and h.handle == handle)
      else return :refused(offset)
    source = left[at]
    var needed = listed(rights) + [Right.transfer]
    if transfer is :duplicate { needed.push(:duplicate) } else { left.remove(at) }
    if not needed.all(right => source.rights.has(right)) { return :refused(offset) }

    if wanted.ranges.any(range => range.start <= offset and offset + 4 <= range.end) {
      due.push(Due { offset, resource: source.resource, rights: listed(rights) })
      if left.count(h => h.holder == to.process) + due.size > to.limit { return :refused(offset) }
    }
  }

  lowest = wanted.slots.filter(slot => not is_good_slot(message, slot)).min()
  if lowest is some(slot) { :bad_slot(slot) } else { :accepted(left, due) }
}

type World {
  rng: random.Rng,
  has_channels: Bool,
  has_passing: Bool,
  ends: Map<Int, End> = Map(),
  peers: List<Peer> = [],
  holdings: List<Holding> = [],
  ever_seen: List<Handle> = [],
  outcomes: Set<Text> = Set(),
}

fn World.one_in(edit self, n: Int) -> Bool { @rng.below(n) == 0 }

fn World.any_peer(edit self) -> Peer { @peers[@rng.below(@peers.size)] }

fn World.any_transfer(edit self) -> Transfer {
  if @one_in(3) { :duplicate } else { :move }
}

// Returns most of these rights.
fn World.most_of(edit self, rights: [Right]) -> Rights {
  var chosen = no_rights
  for right in rights {
    if not @one_in(8) { chosen = chosen.plus(real_right(right)) }
  }

  chosen
}

fn World.new_peer(edit self, edit kernel: Kernel<Int>) -> Peer {
  limit = u32(2 + @rng.below(8))
  Peer { process: kernel.spawn(limit), limit }
}

fn World.gain(edit self, holding: Holding) {
  expect not @ever_seen.has(holding.handle)
  @ever_seen.push(holding.handle)
  @holdings.push(holding)
}

fn World.lose(edit self, holder: Process, handle: Handle) {
  @holdings.retain(h => h.holder != holder or h.handle != handle)
}

// Returns these resources, and all that wait at them, however deeply.
fn World.with_contents(self, resources: [Int]) -> Set<Int> {
  var found = Set.of(resources), searched = 0
  while searched < found.size {
    if @ends.get(found.key_at(searched)) is some(end) {
      for letter in end.queue { found.extend(letter.cargo.map(due => due.resource)) }
    }

    searched += 1
  }

  found
}

fn World.open_resources(self) -> Set<Int> { @with_contents(@holdings.map(h => h.resource)) }

fn World.compare(self, kernel: Kernel<Int>) {
  open = @open_resources()
  expect kernel.resource_count() == open.size
  for Peer { process, .. } in @peers {
    own = @holdings.filter(h => h.holder == process).sorted_by(h => h.handle.number)
    expect kernel.handles(process) == own.map(h => h.handle)
    for holding in own {
      expect listed(holding.handle.rights) == holding.rights
      end = @ends.get(holding.resource) else {
        expect kernel.resource(process, holding.handle, no_rights) == holding.resource
        continue
      }

      expect kernel.resource(process, holding.handle, no_rights) fails Refusal {
        reason: :wrong_kind,
        ..,
      }

      if not holding.rights.has(:read) { continue }
      expect kernel.status(process, holding.handle)
        == Status { waiting_count: end.queue.size, is_peer_closed: not open.has(end.peer) }
      if end.queue.first() is some(letter) {
        expect kernel.peek(process, holding.handle) == without_numbers(letter.sent)
      }
    }
  }
}

// Builds a message that's usually right. Its data is made of numbers that handles have too.
fn World.any_message(edit self, sender: Process) -> Message {
  var message = Message {}
  own = @holdings.filter(h => h.holder == sender).map(h => h.handle)
  for _ in 0..@rng.below(6) {
    message.add_bytes(u32(@rng.below(4)).le_bytes()[..@rng.below(5)])
    choices = if @one_in(16) { copy @ever_seen } else { copy own }
    handle = @rng.choice(choices) else continue
    wanted = if @one_in(16) { Right.all.list() } else { listed(handle.rights) }
    message.add_handle(handle, @any_transfer(), @most_of(wanted))
  }

  if @one_in(6) and not message.entries.is_empty() {
    index = @rng.below(message.entries.size)
    message.entries[index].offset += @rng.below(17) - 8
  }

  message
}

fn World.any_ranges(edit self) -> List<Field> {
  if @one_in(2) { return [Field { start: 0, end: 1000 }] }
  List.filled_by(@rng.below(4), _ => {
    start = @rng.below(20)
    Field { start, end: start + @rng.below(16) }
  })
}

// Half of the layouts have arrays of slots too, which often start where the message has a handle.
fn World.any_layout(edit self, message: Message) -> Wanted {
  ranges = @any_ranges()
  var wanted = Wanted { fields: ranges, ranges }
  if @one_in(2) { return wanted }
  for _ in 0..=@rng.below(3) {
    entry = if @one_in(3) { none } else { @rng.choice(message.entries) }
    start = if entry is some(chosen) and chosen.offset >= 0 {
      chosen.offset
    } else {
      @rng.below(32)
    }

    count = @rng.below(4)
    wanted.fields.push(if count == 1 { Field.at(start) } else { Field.array(start, count) })
    wanted.ranges.push(Field { start, end: start + 4 * count })
    for index in 0..count { wanted.slots.push(start + 4 * index) }
  }

  @rng.shuffle(edit wanted.fields)
  wanted
}

fn World.send(edit self, edit kernel: Kernel<Int>, sender: Process, take message: Message) {
  if @has_channels and not @one_in(3) and @any_end(sender) is some(via) {
    return @post(edit kernel, via, message)
  }

  to = @any_peer()
  wanted = @any_layout(message)
  verdict = judge(@holdings, sender, message, to, wanted)
  (kernel_before, sent) = (snapshot(kernel), copy message)

  layout = Layout.of(wanted.fields)
  arrived = kernel.deliver(sender, edit message, to.process, layout) catch refusal {
    expect verdict is :refused(offset) | :bad_slot(offset) and refusal.offset == offset
    expect (refusal.reason is :bad_slot) == (verdict is :bad_slot(_))
    expect snapshot(kernel) == kernel_before and message == sent
    @outcomes.add(refusal.reason.name)
    return
  }

  :accepted(left, due) = verdict else panic("a delivery should have been refused")
  @holdings = left
  @read(edit kernel, arrived, sent, due, wanted.slots)
}

// The receiver uses a message that has arrived, and then discards it.
fn World.read(
  edit self,
  edit kernel: Kernel<Int>,
  take arrived: Received,
  sent: Message,
  due: [Due],
  slots: [Int],
) {
  receiver = arrived.receiver
  kept = kernel.consume(arrived, (edit lent, edit received) => {
    if due.size < sent.entries.size { @outcomes.add("unknown field") }
    var placed = @admit(received, sent, due)
    @compare(lent)
    @look_up_slots(lent, received, slots)
    for _ in 0..@rng.below(3) { @use(edit lent, edit received, edit placed) }
    placed
  })

  for Placed { handle, .. } in kept { @lose(receiver, handle) }
}

// Checks the bytes and the handles that arrived, and adds those to the model.
fn World.admit(edit self, received: Received, sent: Message, due: [Due]) -> List<Placed> {
  var expected = without_numbers(sent), placed = List<Placed>()
  for Due { offset, resource, rights } in due {
    handle = received.handle_at(offset) else panic("a handle didn't arrive")
    expected.store_le32(offset, handle.number)
    @gain(Holding { holder: received.receiver, handle, resource, rights })
    placed.push(Placed { offset, handle })
  }

  expect received.bytes == expected
  for offset in -1..=expected.size {
    expect (received.handle_at(offset) is not none) == due.any(d => d.offset == offset)
  }

  placed
}

// The receiver trusts the numbers in its slots, and has to find just what the message brought.
fn World.look_up_slots(edit self, kernel: Kernel<Int>, received: Received, slots: [Int]) {
  for slot in slots {
    number = received.bytes.le32(slot) else continue
    @outcomes.add(if number == 0 { "empty slot" } else { "filled slot" })
    if number == 0 { continue }
    expect kernel.find_handle(received.receiver, number) == received.handle_at(slot)
  }
}

// The receiver takes a handle out, or forwards a slice.
fn World.use(
  edit self,
  edit kernel: Kernel<Int>,
  edit received: Received,
  edit placed: List<Placed>,
) {
  if @one_in(2) {
    if placed.is_empty() { return }
    chosen = placed.remove(@rng.below(placed.size))
    expect received.take_handle(chosen.offset) == chosen.handle
    return
  }

  start = if @one_in(2) { 0 } else { @rng.below(received.bytes.size + 1) }
  end = received.bytes.size
    - if @one_in(2) { 0 } else { @rng.below(received.bytes.size - start + 1) }
  transfer = @any_transfer()
  splits = placed.any(p => p.offset < start < p.offset + 4 or p.offset < end < p.offset + 4)
  slice = received.slice(start, end, transfer) catch refusal {
    expect splits and refusal.reason is :splits_handle
    @outcomes.add(refusal.reason.name)
    return
  }

  expect not splits and slice.bytes == received.bytes[start..end]
  expect slice.entries == placed.filter(p => start <= p.offset < end).map(p => {
    Entry { offset: p.offset - start, handle: p.handle, transfer, rights: p.handle.rights }
  })

  @send(edit kernel, received.receiver, slice)
}

// Returns one of a process's handles, which is usually to an end.
fn World.any_end(edit self, process: Process) -> Holding? {
  is_any_kind = @one_in(16)
  own = @holdings.filter(h => h.holder == process and (is_any_kind or @ends.has(h.resource)))
  @rng.choice(own)
}

fn World.open_channel(edit self, edit kernel: Kernel<Int>, peer: Peer) {
  (holder, capacity) = (peer.process, @rng.below(4))
  if @holdings.count(h => h.holder == holder) + 2 > peer.limit {
    expect kernel.open_channel(holder, capacity) fails Refusal { reason: :table_full, .. }
    return
  }

  (first, second) = kernel.open_channel(holder, capacity)
  id = @ever_seen.size
  for (handle, resource, other) in [(first, id, id + 1), (second, id + 1, id)] {
    @ends[resource] = End { peer: other, capacity }
    @gain(Holding { holder, handle, resource, rights: Right.all.list() })
  }
}

// Returns why a send is refused before its message is looked at, or a read before its layout is.
fn World.end_refusal(self, via: Holding, right: Right) -> Refusal? {
  end = @ends.get(via.resource) else return Refusal { reason: :wrong_kind }
  if not via.rights.has(right) { return Refusal { reason: :missing_rights } }
  if right is :read and not end.queue.is_empty() { return none }
  if not @open_resources().has(end.peer) { return Refusal { reason: :closed } }
  if right is :read { return Refusal { reason: :empty } }
  if @ends[end.peer].queue.size == end.capacity { Refusal { reason: :queue_full } } else { none }
}

// A side table is judged as if it went to a receiver that has room for a handle anywhere.
fn World.post(edit self, edit kernel: Kernel<Int>, via: Holding, take message: Message) {
  everywhere = Wanted { fields: [], ranges: [Field { start: 0, end: message.bytes.size }] }
  roomy = Peer { process: via.holder, limit: 0xffff_ffff }
  verdict = judge(@holdings, via.holder, message, roomy, everywhere)
  var expected = @end_refusal(via, :write)
  if expected is none and verdict is :accepted(_, cargo) {
    destination = @ends[via.resource].peer
    if cargo.first_where(due => @with_contents([due.resource]).has(destination)) is some(due) {
      expected = Refusal { reason: :loop, offset: due.offset }
      if due.resource != destination { @outcomes.add("nested loop") }
    }
  }

  (kernel_before, sent) = (snapshot(kernel), copy message)
  kernel.send(via.holder, via.handle, edit message) catch refusal {
    if expected is none {
      expect verdict is :refused(offset) and refusal.offset == offset
    } else {
      expect refusal == expected
    }

    expect snapshot(kernel) == kernel_before and message == sent
    @outcomes.add("send: {refusal.reason.name}")
    return
  }

  :accepted(left, cargo) = verdict else panic("a side table should have been refused")
  expect expected is none and message == Message {}
  @holdings = left
  destination = @ends[via.resource].peer
  @ends[destination].queue.push(Letter { sent, cargo })
}

fn World.receive(edit self, edit kernel: Kernel<Int>, to: Peer, via: Holding) {
  if @end_refusal(via, :read) is some(expected) {
    expect kernel.skip(to.process, via.handle) fails Refusal(refusal) and refusal == expected
    return @expect_refused(edit kernel, via, Layout.of([]), expected)
  }

  Letter { sent, cargo } = copy @ends[via.resource].queue[0]
  if @one_in(8) {
    kernel.skip(to.process, via.handle)
    @ends[via.resource].queue.remove(0)
    return
  }

  wanted = @any_layout(sent)
  layout = Layout.of(wanted.fields)
  due = cargo.filter(d => wanted.ranges.any(r => r.start <= d.offset and d.offset + 4 <= r.end))
  if due.get(to.limit - @holdings.count(h => h.holder == to.process)) is some(extra) {
    @expect_refused(edit kernel, via, layout, Refusal { reason: :table_full, offset: extra.offset })
  } else if wanted.slots.filter(slot => not is_good_slot(sent, slot)).min() is some(offset) {
    @expect_refused(edit kernel, via, layout, Refusal { reason: :bad_slot, offset })
  } else {
    @ends[via.resource].queue.remove(0)
    if due.any(d => @ends.has(d.resource)) { @outcomes.add("end received") }
    @read(edit kernel, kernel.receive(to.process, via.handle, layout), sent, due, wanted.slots)
  }
}

fn World.expect_refused(
  edit self,
  edit kernel: Kernel<Int>,
  via: Holding,
  layout: Layout,
  expected: Refusal,
) {
  before = snapshot(kernel)
  received = kernel.receive(via.holder, via.handle, layout) catch refusal {
    expect refusal == expected and snapshot(kernel) == before
    @outcomes.add("receive: {refusal.reason.name}")
    return
  }

  panic("{received.bytes} should have been refused")
}

// Returns why a message can't be passed on, other than for a loop.
fn World.pass_refusal(self, from: Holding, on: Holding) -> Refusal? {
  for (via, needs) in [(from, [Right.read, Right.transfer].list()), (on, [Right.write].list())] {
    if not @ends.has(via.resource) { return Refusal { reason: :wrong_kind } }
    if not needs.all(right => via.rights.has(right)) { return Refusal { reason: :missing_rights } }
  }

  if @end_refusal(from, :read) is some(refusal) { return refusal }
  if @ends[on.resource].peer == from.resource { none } else { @end_refusal(on, :write) }
}

// The model moves the message first, and puts it back if its new end then waits inside it.
fn World.pass_on(edit self, edit kernel: Kernel<Int>, from: Holding, on: Holding) {
  var expected = @pass_refusal(from, on)
  if expected is none {
    (ends_before, destination) = (copy @ends, @ends[on.resource].peer)
    letter = @ends[from.resource].queue.remove(0)
    @ends[destination].queue.push(letter)
    looped = letter.cargo.first_where(due => @with_contents([due.resource]).has(destination))
    if looped is some(due) {
      expected = Refusal { reason: :loop, offset: due.offset }
      @ends = ends_before
    } else if destination == from.resource {
      is_full = @ends[destination].queue.size == @ends[destination].capacity
      @outcomes.add(if is_full { "passed to own full queue" } else { "passed to own queue" })
    } else if from.resource == on.resource {
      @outcomes.add("passed back")
    } else if letter.cargo.any(due => @ends.has(due.resource)) {
      @outcomes.add("end passed on")
    }
  }

  before = snapshot(kernel)
  kernel.pass_on(from.holder, from.handle, on.handle) catch refusal {
    expect refusal == expected and snapshot(kernel) == before
    @outcomes.add("pass: {refusal.reason.name}")
    return
  }

  expect expected is none
}

fn World.step(edit self, edit kernel: Kernel<Int>) {
  index = @rng.below(@peers.size)
  Peer { process, limit } = @peers[index]
  if @has_passing and @one_in(3) {
    from = @any_end(process) else return
    on = @any_end(process) else return
    return @pass_on(edit kernel, from, on)
  }

  if @has_channels and @one_in(2) {
    if @one_in(3) { return @open_channel(edit kernel, @peers[index]) }
    via = @any_end(process) else return
    return @receive(edit kernel, @peers[index], via)
  }

  match @rng.below(24) {
    0 => {
      kernel.exit(process)
      @holdings.retain(h => h.holder != process)
      @peers[index] = @new_peer(edit kernel)
    }
    1..=3 => if @rng.choice(@holdings) is some(holding) {
      kernel.close(holding.holder, holding.handle)
      @lose(holding.holder, holding.handle)
    }
    4..=11 => if @holdings.count(h => h.holder == process) < limit {
      (resource, rights) = (@ever_seen.size, @most_of(Right.all))
      handle = kernel.open(process, resource, rights)
      @gain(Holding { holder: process, handle, resource, rights: listed(rights) })
    }
    else => @send(edit kernel, process, @any_message(process))
  }
}

// Returns the kinds of outcome that came up.
fn run(seed: Int, steps: Int, has_channels: Bool = false, has_passing: Bool = false) -> Set<Text> {
  var kernel = Kernel<Int>.new(), world = World { rng: random.new(seed), has_channels, has_passing }
  for _ in 0..3 { world.peers.push(world.new_peer(edit kernel)) }
  for _ in 0..steps {
    world.step(edit kernel)
    world.compare(kernel)
  }

  for peer in world.peers { kernel.exit(peer.process) }
  expect kernel.resource_count() == 0
  world.outcomes
}

test "the package agrees with a plain model" (seed: Int) { _ = run(seed, 150) }

test "a long run meets every way that a delivery or a slice can go" {
  expect run(1, 3000) == Set.of([
    "bad_handle", "missing_rights", "table_full", "out_of_bounds", "out_of_order", "not_a_handle",
    "splits_handle", "bad_slot", "unknown field", "empty slot", "filled slot",
  ])
}

test "it agrees when three processes share channels too" (seed: Int) {
  _ = run(seed, 300, has_channels: true)
}

test "a long run meets every way that a send or a receive can go" {
  expect run(1, 10_000, has_channels: true).has_all(Set.of([
    "send: wrong_kind",
    "send: missing_rights",
    "send: closed",
    "send: queue_full",
    "send: bad_handle",
    "send: out_of_bounds",
    "send: out_of_order",
    "send: not_a_handle",
    "send: loop",
    "nested loop",
    "receive: wrong_kind",
    "receive: missing_rights",
    "receive: closed",
    "receive: empty",
    "receive: table_full",
    "receive: bad_slot",
    "end received",
  ]))
}

test "it agrees when they pass messages on too" (seed: Int) {
  _ = run(seed, 400, has_channels: true, has_passing: true)
}

test "a long run meets every way that passing a message on can go" {
  expect run(1, 15_000, has_channels: true, has_passing: true).has_all(Set.of([
    "pass: wrong_kind",
    "pass: missing_rights",
    "pass: closed",
    "pass: empty",
    "pass: queue_full",
    "pass: loop",
    "passed to own queue",
    "passed to own full queue",
    "passed back",
    "end passed on",
  ]))
}
