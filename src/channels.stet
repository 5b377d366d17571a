// The open ends of all channels. An end has the same id here as it has among the pool's resources.

pub module

import ./message { Entry, Message }
import ./nesting { Nesting }
import ./peak { Peak }
import ./refusal { Refusal }

// How many messages can wait at each end of a channel.
pub type Capacity = Int where it >= 0

// How things stand at one end of a channel.
pub data Status { waiting_count: Size, is_peer_closed: Bool }

// A message as it was sent, but with zeros where its handles lie. Its entries still give their
// offsets and rights, and it owns a handle to the resource at the same index in ids.
internal type Waiting { internal readonly message: Message, internal readonly ids: List<u32> }
  claim is_sealed(@message, @ids)

internal fn Waiting.new(take message: Message, take ids: List<u32>) -> Waiting {
  proved require is_sealed(message, ids)

  Waiting { message, ids }
}

internal fn Waiting.into_parts(take self) -> (Message, List<u32>) {
  Waiting { message, ids } = take self
  (message, ids)
}

// An end's peer is the other end of its channel, for as long as that's open.
type End {
  capacity: Capacity,
  peer: u32?,
  queue: Deque<Waiting> = Deque(),
  peak: Peak = Peak.new(),
}

internal type Channels { ends: Map<u32, End>, nesting: Nesting }
  claim @are_paired() and @nesting_agrees()

internal fn Channels.new() -> Channels {
  claim every id: Int { result.count_of(id) == 0 }
  claim every id: u32 { not result.has(id) }

  Channels { ends: Map(), nesting: Nesting.new() }
}

internal fn Channels.has(self, id: u32) -> Bool { @ends.has(id) }

// Adds a channel, whose ends have these ids.
internal fn Channels.add(edit self, first: u32, second: u32, capacity: Capacity) {
  proved require first != second and not @has(first) and not @has(second)
  proved require @count_of(first) == 0 and @count_of(second) == 0
  claim @has_same_messages(old self) and @joins(first, second, capacity)
  claim every id: u32 { id == first or id == second or @has_same_end(old self, id) }

  proof @counts_its_handles(first)
  proof @counts_its_handles(second)
  @ends[first] = End { capacity, peer: second }
  @ends[second] = End { capacity, peer: first }
  prove every id: u32 { @queue(id) == (old self).queue(id) }
}

// The methods from here on are for an end that's open.

internal fn Channels.status(self, end: u32) -> Status {
  proved require @has(end)
  claim result.waiting_count == @queue(end).size and result.is_peer_closed == (@peer(end) is none)

  End { peer, queue, .. } = @ends[end]
  Status { waiting_count: queue.size, is_peer_closed: peer is none }
}

// Returns the end where a message that's sent on this one would wait, if that can take one.
internal fn Channels.destination(self, end: u32) -> u32 fails Refusal {
  proved require @has(end)
  claim if succeeds { result == @peer(end) and @has(result) and @has_room(result) }
  claim if fails refusal {
    if @peer(end) is some(peer) {
      not @has_room(peer) and refusal == Refusal { reason: :queue_full }
    } else {
      refusal == Refusal { reason: :closed }
    }
  }

  peer = @ends[end].peer else fail Refusal { reason: :closed }
  End { capacity, queue, .. } = @ends[peer]
  if queue.size >= capacity { fail Refusal { reason: :queue_full } }
  peer
}

// Fails at the first entry whose resource would make a loop if it waited at end. If it succeeds, it
// may have recorded what it learned, so it has to be the last check that a call makes.
internal fn Channels.check_loop(edit self, end: u32, entries: [Entry], ids: [u32]) fails Refusal {
  proved require @has(end) and entries.size == ids.size
  claim succeeds == every id in ids { not (old self).encloses(id, end) }
  claim if fails refusal {
    identical(self, old self) and @is_first_loop(refusal, end, entries, ids)
  }

  claim @is_alike(old self)

  check_loop(edit @nesting, @ends, end, entries, ids)
}

// This takes the fields one by one, so that the message can be one that's still in a queue.
inline fn check_loop(
  edit nesting: Nesting,
  ends: Map<u32, End>,
  end: u32,
  entries: [Entry],
  ids: [u32],
) fails Refusal {
  if ids.any(id => ends.has(id)) and nesting.search_for_loop(end, ids) is some(index) {
    fail Refusal { reason: :loop, offset: entries[index].offset }
  }
}

// Puts a message last in an end's queue.
internal fn Channels.push(edit self, end: u32, take waiting: Waiting) {
  proved require @has(end) and every id in waiting.ids { not @encloses(id, end) }
  claim @pushes(old self, end, waiting)

  inner_ends = waiting.ids.filter(id => @ends.has(id))
  if not inner_ends.is_empty() { @nesting.order_levels(end, inner_ends) }
  for index, id in inner_ends {
    invariant every each in inner_ends {
      not @nesting.encloses(each, end) and @nesting.levels.are_in_order(end, each)
    }

    invariant links_more(@nesting, old @nesting, @ends, end, inner_ends[..index])

    @nesting.add(end, id)
  }

  spec pushed = waiting
  @ends[end].queue.push_back(waiting)
  prove @queue(end) == (old self).queue(end) + [pushed]
  proof counts_one_more((old self).queue(end), pushed)
  prove every id: u32 { id == end or @queue(id) == (old self).queue(id) }
}

internal fn Channels.oldest(self, end: u32) -> read Waiting fails Refusal {
  proved require @has(end)
  claim if succeeds { @queue(end).first() == result }
  claim if fails refusal { @queue(end).is_empty() and refusal == @nothing_waits(end) }

  @ends[end].oldest()
}

fn End.oldest(self) -> read Waiting fails Refusal {
  @queue.first() else fail Refusal { reason: if @peer is none { :closed } else { :empty } }
}

// Removes the oldest message, whose handles become the caller's.
internal fn Channels.pop(edit self, end: u32) -> Waiting? {
  proved require @has(end)
  claim never panics
  claim if result is some(waiting) {
    @pops(old self, end, waiting)
  } else {
    @queue(end).is_empty() and @has_same_messages(old self) and @has_same_ends(old self)
  }

  claim @nests_no_more_than(old self)

  waiting = try @ends[end].queue.pop_front()
  for index, id in waiting.ids {
    invariant links_more(old @nesting, @nesting, @ends, end, waiting.ids[..index])
    invariant @nesting.nests_no_more_than(old @nesting)

    if @ends.has(id) { @nesting.remove(end, id) }
  }

  @trim_queue(end)
  waiting
}

// Takes the oldest message that waits at source, and sends it on end.
internal fn Channels.pass_on(edit self, source: u32, end: u32) fails Refusal {
  proved require @has(source) and @has(end)
  claim succeeds == (old self).can_pass(source, end)
  claim if fails refusal {
    identical(self, old self) and @explains(refusal, source, end)
  }

  claim if succeeds {
    @peer(end) is some(peer) and @has_moved_oldest(old self, source, peer)
  }

  claim @has_same_ends(old self) and every id: Int { @count_of(id) == (old self).count_of(id) }

  Waiting { message, ids } = @ends[source].oldest()
  spec oldest = @queue(source)[0]

  // A message that goes back into its own queue takes no more room, and can't make a loop.
  prove every id in ids { not @encloses(id, source) } by { @never_encloses(source, id) }
  var destination = source
  if @ends[end].peer != source {
    destination = @destination(end)
    proof @only_ends_enclose(destination)
    check_loop(edit @nesting, @ends, destination, message.entries, ids)
  }

  prove every id in oldest.ids { not @encloses(id, destination) }
  prove @has_same_messages(old self) and @has_same_ends(old self)
  passed = @pop(source) else panic("a message waits")
  prove passed == oldest and @queue(source) == (old self).queue(source)[1..]
  @push(destination, passed)
}

// Gives back a queue's spare memory, if most of its messages have now gone.
fn Channels.trim_queue(edit self, end: u32) {
  proved require @has(end)
  claim never panics
  claim @has_same_messages(old self)
    and @has_same_ends(old self)
    and identical(@nesting, old @nesting)

  edit source = @ends[end]
  if source.peak.should_shrink(source.queue.size) { source.queue.shrink_to_fit() }
}

// Removes an end that waits nowhere, and has no messages. Its peer forgets it, since the id will be
// reused.
internal fn Channels.remove(edit self, end: u32) {
  proved require @has(end) and @queue(end).is_empty() and @count_of(end) == 0
  claim never panics
  claim @has_same_messages(old self) and @end_count() == (old self).end_count() - 1
  claim every id: u32 { @has(id) == (id != end and (old self).has(id)) }
  claim @remains_of(old self)

  proof @counts_its_handles(end)
  if @ends[end].peer is some(peer) { @ends[peer].peer = none }
  @ends.swap_remove(end)
}

// The claims above are written in terms of these definitions, which are never compiled.

// There's a resource for each entry, and the entries are in order and lie on zeros.
internal spec fn is_sealed(message: Message, ids: [u32]) -> Bool {
  ids.size == message.entries.size
    and message.is_in_order()
    and every entry in message.entries { message.bytes.le32(entry.offset) == 0 }
}

// The messages that wait at an end, oldest first. Any other resource has none.
internal spec fn Channels.queue(self, id: u32) -> [Waiting] {
  if @ends.get(id) is some(end) { end.queue.items() } else { [] }
}

internal spec fn Channels.peer(self, id: u32) -> u32? {
  if @ends.get(id) is some(end) { end.peer } else { none }
}

internal spec fn Channels.capacity(self, id: u32) -> Int {
  if @ends.get(id) is some(end) { end.capacity } else { 0 }
}

internal spec fn Channels.has_room(self, id: u32) -> Bool { @queue(id).size < @capacity(id) }

internal spec fn Channels.nothing_waits(self, id: u32) -> Refusal {
  Refusal { reason: if @peer(id) is none { :closed } else { :empty } }
}

internal spec fn Channels.end_count(self) -> Int { @ends.size }

// Whether inner is outer, or is an end that waits in it, however deeply.
internal spec fn Channels.encloses(self, outer: u32, inner: u32) -> Bool {
  @nesting.encloses(outer, inner)
}

internal spec fn Channels.nests_no_more_than(self, other: Channels) -> Bool {
  @nesting.nests_no_more_than(other.nesting)
}

internal spec fn Channels.depth(self, end: u32) -> Int { @nesting.depth(end) }

internal spec fn Waiting.count_of(self, id: Int) -> Int { @ids.count(each => each == id) }

spec fn count_in(queue: [Waiting], id: Int) -> Int { queue.sum(waiting => waiting.count_of(id)) }

// How many handles to a resource wait at one end.
spec fn Channels.count_at(self, end: u32, id: u32) -> Int {
  if @ends.get(end) is some(found) { count_in(found.queue.items(), id) } else { 0 }
}

// The same, at all ends together.
internal spec fn Channels.count_of(self, id: Int) -> Int {
  @ends.values().sum(end => count_in(end.queue.items(), id))
}

// Whether a message that waits at this end has a handle to the resource.
internal spec fn Channels.waits_at(self, id: u32, end: u32) -> Bool {
  any waiting in @queue(end) { waiting.ids.has(id) }
}

// Whether these are the two ends of one channel, with this capacity.
internal spec fn Channels.joins(self, first: u32, second: u32, capacity: Int) -> Bool {
  @peer(first) == second
    and @peer(second) == first
    and @capacity(first) == capacity
    and @capacity(second) == capacity
}

internal spec fn Channels.has_same_end(self, other: Channels, id: u32) -> Bool {
  @has(id) == other.has(id) and @peer(id) == other.peer(id) and @capacity(id) == other.capacity(id)
}

internal spec fn Channels.has_same_ends(self, other: Channels) -> Bool {
  @end_count() == other.end_count() and every id: u32 { @has_same_end(other, id) }
}

internal spec fn Channels.has_same_messages(self, other: Channels) -> Bool {
  (every id: u32 { @queue(id) == other.queue(id) })
    and every id: Int { @count_of(id) == other.count_of(id) }
}

// Whether these are the other channels in all but the levels of their ends.
internal spec fn Channels.is_alike(self, other: Channels) -> Bool {
  identical(@ends, other.ends) and @nesting.has_same_links(other.nesting)
}

// Whether the refusal names the first of these handles that would make a loop if it waited at end.
internal spec fn Channels.is_first_loop(
  self,
  refusal: Refusal,
  end: u32,
  entries: [Entry],
  ids: [u32],
) -> Bool {
  refusal.reason is :loop and any index, id in ids {
    refusal.offset == entries.get(index)?.offset
      and @encloses(id, end)
      and every earlier in ids[..index] { not @encloses(earlier, end) }
  }
}

// Whether these are the earlier channels, once a message has been put last at an end.
internal spec fn Channels.pushes(self, before: Channels, end: u32, waiting: Waiting) -> Bool {
  @has_same_ends(before)
    and @queue(end) == before.queue(end) + [waiting]
    and (every id: u32 { id == end or @queue(id) == before.queue(id) })
    and every id: Int { @count_of(id) == before.count_of(id) + waiting.count_of(id) }
}

// The same, once the first message has been taken from an end.
internal spec fn Channels.pops(self, before: Channels, end: u32, waiting: Waiting) -> Bool {
  @has_same_ends(before)
    and before.queue(end) == [waiting] + @queue(end)
    and (every id: u32 { id == end or @queue(id) == before.queue(id) })
    and every id: Int { @count_of(id) == before.count_of(id) - waiting.count_of(id) }
}

// Whether the oldest message at source should be passed on, if it's to be sent on end.
internal spec fn Channels.can_pass(self, source: u32, end: u32) -> Bool {
  @queue(source).first() is some(waiting)
    and @peer(end) is some(peer)
    and (peer == source or @has_room(peer))
    and every id in waiting.ids { not @encloses(id, peer) }
}

// Whether this is the first reason not to pass that message on.
internal spec fn Channels.explains(self, refusal: Refusal, source: u32, end: u32) -> Bool {
  waiting = @queue(source).first() else return refusal == @nothing_waits(source)
  peer = @peer(end) else return refusal == Refusal { reason: :closed }
  if peer != source and not @has_room(peer) { return refusal == Refusal { reason: :queue_full } }

  @is_first_loop(refusal, peer, waiting.message.entries, waiting.ids)
}

// Whether source's oldest message has left it and gone last at destination, just as it was, and no
// queue has changed otherwise. The two may be the same end.
internal spec fn Channels.has_moved_oldest(
  self,
  before: Channels,
  source: u32,
  destination: u32,
) -> Bool {
  before.queue(source).first() is some(waiting) and every id: u32 {
    left = if id == source { before.queue(id)[1..] } else { before.queue(id) }
    @queue(id) == if id == destination { left + [waiting] } else { left }
  }
}

// Whether these are the earlier channels, but for some ends that have closed.
internal spec fn Channels.remains_of(self, before: Channels) -> Bool {
  every id: u32 {
    if @has(id) {
      before.has(id)
        and @queue(id) == before.queue(id)
        and @capacity(id) == before.capacity(id)
        and @peer(id)
          == if before.peer(id) is some(peer) and @has(peer) { some(peer) } else { none }
    }
  }
}

// Whether each end that's open in both has the same capacity, and the same peer unless that has
// gone.
internal spec fn Channels.keeps_ends(self, before: Channels) -> Bool {
  every id: u32 {
    if @has(id) and before.has(id) {
      @capacity(id) == before.capacity(id)
        and @peer(id)
          == if before.peer(id) is some(peer) and @has(peer) { some(peer) } else { none }
    }
  }
}

// An end's peer is another open end, whose peer it is.
spec fn Channels.are_paired(self) -> Bool {
  every id: u32 {
    if @peer(id) is some(peer) { peer != id and @peer(peer) == id }
  }
}

// The nesting counts just the handles to ends that are in the queues.
spec fn Channels.nesting_agrees(self) -> Bool {
  opaque

  every outer: u32 {
    every inner: u32 {
      @nesting.count(outer, inner) == if @ends.has(inner) { @count_at(outer, inner) } else { 0 }
    }
  }
}

// Whether one nesting is the other, with a link from end to each of these ids that's an end.
spec fn links_more(
  more: Nesting,
  fewer: Nesting,
  ends: Map<u32, End>,
  end: u32,
  ids: [u32],
) -> Bool {
  every outer: u32 {
    every inner: u32 {
      added = if outer == end and ends.has(inner) { ids.count(each => each == inner) } else { 0 }
      more.count(outer, inner) == fewer.count(outer, inner) + added
    }
  }
}

// A resource's count is above 0 exactly when a handle to it waits at some end.
internal proof fn Channels.counts_its_handles(self, id: u32) {
  claim @count_of(id) >= 0
  claim (@count_of(id) > 0) == any end: u32 { @waits_at(id, end) }
  claim every end: u32 { 0 <= @count_at(end, id) <= @count_of(id) }
}

// The other claims are written in terms of encloses, so this says what it has to mean.
internal proof fn Channels.encloses_by_steps(self, outer: u32, inner: u32) {
  require @has(inner)
  claim @encloses(outer, inner)
    == (outer == inner or any next: u32 { @waits_at(next, outer) and @encloses(next, inner) })

  @nesting.encloses_by_steps(inner)
  @only_ends_enclose(inner)
  prove every next: u32 { @waits_at(next, outer) == (@count_at(outer, next) > 0) }
}

internal proof fn Channels.nests_deeper(self, outer: u32, inner: u32) {
  require @has(inner), @waits_at(inner, outer)
  claim @depth(outer) < @depth(inner) and not @encloses(inner, outer)
  claim every end: u32 {
    if @encloses(end, outer) { @encloses(end, inner) }
  }

  prove @count_at(outer, inner) > 0

  @nesting.nests_deeper(outer, inner)
}

// Nothing that waits at an end encloses it.
internal proof fn Channels.never_encloses(self, end: u32, id: u32) {
  require @has(end)
  claim if @waits_at(id, end) { not @encloses(id, end) }

  @only_ends_enclose(end)
  if @has(id) and @waits_at(id, end) { @nests_deeper(end, id) }
}

proof fn Channels.only_ends_enclose(self, inner: u32) {
  claim every outer: u32 { outer == inner or @has(outer) or not @encloses(outer, inner) }
}

proof fn counts_one_more(queue: [Waiting], last: Waiting) {
  claim every id: Int {
    count_in(queue + [last], id) == count_in(queue, id) + last.count_of(id)
  }
}
