// The open ends of all channels. An end has the same id here as it has among the pool's resources.

pub module

import ./message { Message }
import ./nesting { Nesting }
import ./refusal { Refusal }

// How many messages can wait at each end of a channel.
pub type Capacity = Int where it >= 0

// How things stand at one end of a channel.
pub data Status { waiting_count: Size, is_peer_closed: Bool }

// A message as it was sent, but with zeros where its handles lie. Its entries still give their
// offsets and rights, and it owns a handle to the resource at the same index in ids.
internal data Waiting { message: Message, ids: List<u32> }

// An end's peer is the other end of its channel, for as long as that's open.
type End { capacity: Capacity, peer: u32?, queue: Deque<Waiting> = Deque() }

internal type Channels { ends: Map<u32, End>, nesting: Nesting }

internal fn Channels.new() -> Channels { Channels { ends: Map(), nesting: Nesting.new() } }

internal fn Channels.has(self, id: u32) -> Bool { @ends.has(id) }

// Adds a channel, whose ends have these ids.
internal fn Channels.add(edit self, first: u32, second: u32, capacity: Capacity) {
  @ends[first] = End { capacity, peer: second }
  @ends[second] = End { capacity, peer: first }
}

// The methods from here on are for an end that's open.

internal fn Channels.status(self, end: u32) -> Status {
  End { peer, queue, .. } = @ends[end]
  Status { waiting_count: queue.size, is_peer_closed: peer is none }
}

// Returns the end where a message that's sent on this one would wait, if that can take one.
internal fn Channels.destination(self, end: u32) -> u32 fails Refusal {
  peer = @ends[end].peer else fail Refusal { reason: :closed }
  End { capacity, queue, .. } = @ends[peer]
  if queue.size >= capacity { fail Refusal { reason: :queue_full } }
  peer
}

// Returns the index of the first of these resources that would make a loop if it waited at end.
internal fn Channels.find_loop(self, end: u32, ids: [u32]) -> Size? {
  if ids.any(id => @has(id)) { @nesting.find_loop(end, ids) } else { none }
}

internal fn Channels.push(edit self, end: u32, take waiting: Waiting) {
  for id in waiting.ids {
    if @ends.has(id) { @nesting.add(end, id) }
  }

  @ends[end].queue.push_back(waiting)
}

internal fn Channels.oldest(self, end: u32) -> read Waiting fails Refusal {
  End { peer, queue, .. } = @ends[end]
  queue.first() else fail Refusal { reason: if peer is none { :closed } else { :empty } }
}

// Removes the oldest message, whose handles become the caller's.
internal fn Channels.pop(edit self, end: u32) -> Waiting? {
  waiting = try @ends[end].queue.pop_front()
  for id in waiting.ids {
    if @ends.has(id) { @nesting.remove(end, id) }
  }

  waiting
}

// Removes an end that waits nowhere, and has no messages. Its peer forgets it, since the id will be
// reused.
internal fn Channels.remove(edit self, end: u32) {
  if @ends[end].peer is some(peer) { @ends[peer].peer = none }
  @ends.swap_remove(end)
}
