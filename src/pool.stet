// The open resources, which are the caller's own and the ends of channels.

import ./channels { Capacity, Channels, Waiting }
import ./slab { Slab }

// What an end holds is in the pool's channels, so that it takes no room in an ordinary resource.
type Resource<R: Owned> = ordinary(R) | end

internal type Pool<R: Owned> { slab: Slab<Resource<R>>, internal readonly channels: Channels }

internal fn Pool.new() -> Pool<R> {
  claim every id: Int { result.count_of(id) == 0 }

  Pool { slab: Slab.new(), channels: Channels.new() }
}

internal fn Pool.size(self) -> Int {
  claim result == @open_count()

  @slab.size()
}

// Returns the id that the next resource will get, or none if they're all in use.
internal fn Pool.next_id(self) -> u32? { @slab.next_id() }

// Stores a resource under next_id(), with a count of 1.
internal fn Pool.add(edit self, take resource: R) { @slab.add(:ordinary(resource)) }

// Stores the two ends of a new channel, each with a count of 1, and returns their ids.
internal fn Pool.add_channel(edit self, capacity: Capacity) -> (u32, u32) {
  first = add_end(edit @slab)
  second = add_end(edit @slab)
  @channels.add(first, second, capacity)
  (first, second)
}

fn add_end<R: Owned>(edit slab: Slab<Resource<R>>) -> u32 {
  id = slab.next_id() else panic("the caller has checked that two ids are free")
  slab.add(:end)
  id
}

// Returns none for an end.
internal fn Pool.get(self, id: u32) -> edit R? {
  if edit @slab.get(id) is :ordinary(resource) { resource } else { none }
}

internal fn Pool.retain(edit self, id: u32) {
  proved require @count_of(id) > 0
  claim @retains(old self, id)

  @slab.retain(id)
}

// Counts one handle fewer, and closes the resource if that was its last. If that's an end, the
// handles that wait at it go the same way. They're listed, since ends can nest too deep to recurse.
internal fn Pool.release(edit self, id: u32) {
  proved require @count_of(id) > 0
  claim if @count_of(id) > 0 { (old self).retains(self, id) }

  if not (@slab.release(id) and @channels.has(id)) { return }
  var orphans = List<u32>()
  close_end(edit @channels, id, edit orphans)
  while orphans.pop() is some(orphan) {
    if @slab.release(orphan) and @channels.has(orphan) {
      close_end(edit @channels, orphan, edit orphans)
    }
  }
}

// Removes an end and its messages, and adds the resources that their handles named to orphans.
fn close_end(edit channels: Channels, end: u32, edit orphans: List<u32>) {
  while channels.pop(end) is some(waiting) { orphans.extend(waiting.ids) }
  channels.remove(end)
}

// Puts a message last in an end's queue. Its handles have to be counted already.
internal fn Pool.enqueue(edit self, end: u32, take waiting: Waiting) {
  @channels.push(end, waiting)
}

// Removes an end's oldest message. The caller has to give out or release each of its handles.
internal fn Pool.dequeue(edit self, end: u32) -> Waiting {
  @channels.pop(end) else panic("the caller has checked that a message waits")
}

// The claims above are written in terms of these definitions, which are never compiled.

internal spec fn Pool.count_of(self, id: Int) -> Int { @slab.count_of(id) }

// The resource itself, if it's open and isn't an end.
internal spec fn Pool.stored(self, id: Int) -> R? {
  if @slab.stored(id) is some(:ordinary(resource)) { resource } else { none }
}

internal spec fn Pool.open_count(self) -> Int { @slab.open_count() }

// Whether this pool is the other in every detail, but for one more handle to an open resource.
internal spec fn Pool.retains(self, other: Pool<R>, id: Int) -> Bool {
  @slab.retains(other.slab, id) and identical(@channels, other.channels)
}

// Whether each resource that's open in both pools is the same in both.
internal spec fn Pool.keeps(self, other: Pool<R>) -> Bool {
  every id: Int {
    @stored(id) is none or other.stored(id) is none or identical(@stored(id), other.stored(id))
  }
}
