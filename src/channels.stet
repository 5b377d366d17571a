// The open ends of all channels. An end has the same id here as it has among the pool's resources.

pub module

// How many messages can wait at each end of a channel.
pub type Capacity = Int where it >= 0

// How things stand at one end of a channel.
pub data Status { waiting_count: Size, is_peer_closed: Bool }

// An end's peer is the other end of its channel, for as long as that's open.
type End { capacity: Capacity, peer: u32? }

internal type Channels { ends: Map<u32, End> }

internal fn Channels.new() -> Channels { Channels { ends: Map() } }

internal fn Channels.has(self, id: u32) -> Bool { @ends.has(id) }

// Adds a channel, whose ends have these ids.
internal fn Channels.add(edit self, first: u32, second: u32, capacity: Capacity) {
  @ends[first] = End { capacity, peer: second }
  @ends[second] = End { capacity, peer: first }
}

// The methods from here on are for an end that's open.

internal fn Channels.status(self, end: u32) -> Status {
  Status { waiting_count: 0, is_peer_closed: @ends[end].peer is none }
}

// Removes an end. Its peer forgets it, since the id will be reused.
internal fn Channels.remove(edit self, end: u32) {
  if @ends[end].peer is some(peer) { @ends[peer].peer = none }
  @ends.swap_remove(end)
}
