// The open resources, which are the caller's own and the ends of channels.

import ./channels { Capacity, Channels, Waiting }
import ./message { Entry }
import ./refusal { Refusal }
import ./slab { Slab }

// What an end holds is in the pool's channels, so that it takes no room in an ordinary resource.
type Resource<R: Owned> = ordinary(R) | end

internal type Pool<R: Owned> { slab: Slab<Resource<R>>, internal readonly channels: Channels }
  claim counts_cover(@slab, @channels) and kinds_agree(@slab, @channels)

internal fn Pool.new() -> Pool<R> {
  claim every id: Int { result.count_of(id) == 0 }

  Pool { slab: Slab.new(), channels: Channels.new() }
}

internal fn Pool.size(self) -> Int {
  claim result == @open_count()

  @slab.size()
}

// Returns the id that the next resource will get, or none if they're all in use.
internal fn Pool.next_id(self) -> u32? {
  claim if result is some(id) { not @is_open(id) } else { @open_count() >= 1 << 32 }

  @slab.next_id()
}

// Stores a resource under next_id(), with a count of 1.
internal fn Pool.add(edit self, take resource: R) {
  proved require @next_id() is not none
  claim if (old self).next_id() is some(id) {
    @differs(old self, id, 1) and identical(@stored(id), some(resource))
  }

  claim @keeps(old self) and identical(@channels, old @channels)

  @slab.add(:ordinary(resource))
}

// Stores the two ends of a new channel, each with a count of 1, and returns their ids.
internal fn Pool.add_channel(edit self, capacity: Capacity) -> (u32, u32) {
  proved require @open_count() + 2 <= 1 << 32
  claim never panics
  claim not (old self).is_open(result.0) and not (old self).is_open(result.1)
  claim every id: Int {
    @count_of(id) == (old self).count_of(id) + Int(id == result.0) + Int(id == result.1)
  }

  claim @keeps(old self) and @channels.has_same_messages(old @channels)
  claim @channels.joins(result.0, result.1, capacity)
  claim every id: u32 {
    id == result.0 or id == result.1 or @channels.has_same_end(old @channels, id)
  }

  first = add_end(edit @slab)
  second = add_end(edit @slab)
  proof @channels.counts_its_handles(first)
  proof @channels.counts_its_handles(second)
  @channels.add(first, second, capacity)
  (first, second)
}

fn add_end<R: Owned>(edit slab: Slab<Resource<R>>) -> u32 {
  id = slab.next_id() else panic("the caller has checked that two ids are free")
  slab.add(:end)
  id
}

// Returns none for an end.
internal fn Pool.get(self, id: u32) -> edit R? {
  if edit @slab.get(id) is :ordinary(resource) { resource } else { none }
}

internal fn Pool.retain(edit self, id: u32) {
  proved require @count_of(id) > 0
  claim @retains(old self, id)

  proof @channels.counts_its_handles(id)
  @slab.retain(id)
}

// Counts one handle fewer, and closes the resource if that was its last. If that's an end, the
// handles that wait at it go the same way. They're listed, since ends can nest too deep to recurse.
internal fn Pool.release(edit self, id: u32) {
  proved require @count_of(id) > 0
  claim never panics
  claim terminates
  claim @differs(old self, id, -1) and @remains_of(old self)
  claim if @count_of(id) > 0 { (old self).retains(self, id) }
  claim every before: Pool<R> {
    if (old self).retains(before, id) { identical(self, before) }
  }

  proof @channels.counts_its_handles(id)
  if not (@slab.release(id) and @channels.has(id)) { return }
  var orphans = List<u32>()
  close_end(edit @channels, id, edit orphans)
  while orphans.pop() is some(orphan) {
    invariant every each: Int {
      @slab.count_of(each) - @channels.count_of(each) - orphans.count(other => other == each)
        == (old self).count_of(each) - Int(each == id)
    }

    invariant kinds_agree(@slab, @channels) and @slab.count_of(id) == 0
    invariant @slab.remains_of(old @slab) and @channels.remains_of(old @channels)
    decreases (@channels.end_count(), orphans.size)

    proof @channels.counts_its_handles(orphan)
    if @slab.release(orphan) and @channels.has(orphan) {
      close_end(edit @channels, orphan, edit orphans)
    }
  }
}

// Removes an end and its messages, and adds the resources that their handles named to orphans.
fn close_end(edit channels: Channels, end: u32, edit orphans: List<u32>) {
  proved require channels.has(end) and channels.count_of(end) == 0
  claim never panics
  claim terminates
  claim channels.remains_of(old channels) and channels.end_count() < (old channels).end_count()
  claim every id: u32 { channels.has(id) == (id != end and (old channels).has(id)) }
  claim every id: Int {
    channels.count_of(id) + orphans.count(each => each == id)
      == (old channels).count_of(id) + (old orphans).count(each => each == id)
  }

  while channels.pop(end) is some(waiting) {
    invariant channels.has_same_ends(old channels) and channels.count_of(end) <= 0
    invariant every id: u32 { id == end or channels.queue(id) == (old channels).queue(id) }
    invariant every id: Int {
      channels.count_of(id) + orphans.count(each => each == id)
        == (old channels).count_of(id) + (old orphans).count(each => each == id)
    }

    decreases channels.queue(end).size

    orphans.extend(waiting.ids)
  }

  proof channels.counts_its_handles(end)
  channels.remove(end)
}

// Only the pool may change its channels, so it makes this call and the next for the kernel.
internal fn Pool.check_loop(edit self, end: u32, entries: [Entry], ids: [u32]) fails Refusal {
  proved require @channels.has(end) and entries.size == ids.size

  @channels.check_loop(end, entries, ids)
}

internal fn Pool.pass_on(edit self, source: u32, end: u32) fails Refusal {
  proved require @channels.has(source) and @channels.has(end)

  @channels.pass_on(source, end)
}

// Puts a message last in an end's queue. Its handles have to be counted already.
internal fn Pool.enqueue(edit self, end: u32, take waiting: Waiting) {
  proved require @channels.has(end) and every id in waiting.ids { not @channels.encloses(id, end) }
  proved require every id: Int { @count_of(id) >= waiting.count_of(id) }
  claim @channels.pushes(old @channels, end, waiting) and identical(@slab, old @slab)

  @channels.push(end, waiting)
}

// Removes an end's oldest message. The caller has to give out or release each of its handles.
internal fn Pool.dequeue(edit self, end: u32) -> Waiting {
  proved require not @channels.queue(end).is_empty()
  claim @channels.pops(old @channels, end, result) and identical(@slab, old @slab)
  claim @channels.nests_no_more_than(old @channels)

  @channels.pop(end) else panic("the caller has checked that a message waits")
}

// The claims above are written in terms of these definitions, which are never compiled.

// How many handles to a resource are counted, apart from those that wait at an end.
internal spec fn Pool.count_of(self, id: Int) -> Int { @slab.count_of(id) - @channels.count_of(id) }

internal spec fn Pool.is_open(self, id: Int) -> Bool { @slab.stored(id) is not none }

// The resource itself, if it's open and isn't an end.
internal spec fn Pool.stored(self, id: Int) -> R? {
  if @slab.stored(id) is some(:ordinary(resource)) { resource } else { none }
}

internal spec fn Pool.open_count(self) -> Int { @slab.open_count() }

// Whether this pool counts so many more handles to one resource, and as many to each of the others.
internal spec fn Pool.differs(self, other: Pool<R>, id: Int, change: Int) -> Bool {
  every each: Int {
    @count_of(each) == other.count_of(each) + if each == id { change } else { 0 }
  }
}

// Whether this pool is the other in every detail, but for one more handle to an open resource.
internal spec fn Pool.retains(self, other: Pool<R>, id: Int) -> Bool {
  other.count_of(id) > 0 and @slab.retains(other.slab, id) and identical(@channels, other.channels)
}

// Whether each resource that's open in both pools is the same in both.
internal spec fn Pool.keeps(self, other: Pool<R>) -> Bool {
  every id: Int {
    not @is_open(id) or not other.is_open(id) or identical(@slab.stored(id), other.slab.stored(id))
  }
}

// Whether this is the earlier pool, but for its counts and for some resources that have closed.
internal spec fn Pool.remains_of(self, before: Pool<R>) -> Bool {
  @slab.remains_of(before.slab) and @channels.remains_of(before.channels)
}

// Each handle that waits is counted.
spec fn counts_cover<R: Owned>(slab: Slab<Resource<R>>, channels: Channels) -> Bool {
  every id: Int { slab.count_of(id) >= channels.count_of(id) }
}

spec fn kinds_agree<R: Owned>(slab: Slab<Resource<R>>, channels: Channels) -> Bool {
  every id: u32 { channels.has(id) == (slab.stored(id) is some(:end)) }
}

// An end stays open while a handle to it is counted.
internal proof fn Pool.keeps_open(self, before: Pool<R>, end: u32) {
  require @remains_of(before), before.channels.has(end), @count_of(end) > 0
  claim @channels.has(end)

  @channels.counts_its_handles(end)
}
