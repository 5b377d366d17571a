// Stores resources by id, each with a count of the handles that name it.

// The counts are kept apart from the resources, since a delivery seldom touches anything else.
internal type Slab<R: Owned> { resources: List<R?>, counts: List<Int>, vacant: List<u32> }
  // A resource is open exactly while its count is above 0.
  claim @counts.size == @resources.size
    and every id, count in @counts { count >= 0 and (count > 0) == (@resources[id] is not none) }
  // The vacant list has each closed resource's id, once.
  claim every id in @vacant { @counts.get(id) == 0 }
  claim every j in 0..@vacant.size {
    every i in 0..j { @vacant[i] != @vacant[j] }
  }
  claim @vacant.size + @open_count() == @counts.size
  claim @resources.size <= 1 << 32

internal fn Slab.new() -> Slab<R> {
  claim every id: Int { result.count_of(id) == 0 }

  Slab { resources: [], counts: [], vacant: [] }
}

internal fn Slab.size(self) -> Int {
  claim result == @open_count()

  @resources.size - @vacant.size
}

// Returns the id that the next resource will get, or none if they're all in use.
internal fn Slab.next_id(self) -> u32? {
  claim if result is some(id) { @count_of(id) == 0 } else { @open_count() >= 1 << 32 }

  @vacant.last() else u32.of(@resources.size)
}

// Stores a resource under next_id(), with a count of 1.
internal fn Slab.add(edit self, take resource: R) {
  proved require @next_id() is not none
  claim @open_count() == (old self).open_count() + 1
  claim if (old self).next_id() is some(id) {
    @differs(old self, id, 1) and identical(@stored(id), some(resource))
  }

  if @vacant.pop() is some(id) {
    @resources[id] = resource
    @counts[id] = 1
  } else {
    @resources.push(resource)
    @counts.push(1)
  }
}

internal fn Slab.get(self, id: u32) -> edit R {
  @resources[id] else panic("a resource stays open while a handle names it")
}

internal fn Slab.retain(edit self, id: u32) {
  proved require @count_of(id) > 0
  claim @retains(old self, id)

  @counts[id] += 1
}

// Counts one handle fewer. If that was its last, it drops the resource and returns true.
internal fn Slab.release(edit self, id: u32) -> Bool {
  proved require @count_of(id) > 0
  claim @differs(old self, id, -1) and result == (@count_of(id) == 0)
  claim if @count_of(id) > 0 { (old self).retains(self, id) }

  @counts[id] -= 1
  if @counts[id] > 0 { return false }
  @resources[id] = none
  @vacant.push(id)
  true
}

// The claims above are written in terms of these definitions, which are never compiled.

internal spec fn Slab.count_of(self, id: Int) -> Int { @counts.get(id) else 0 }

// The resource itself, if it's open.
internal spec fn Slab.stored(self, id: Int) -> R? {
  if 0 <= id < @resources.size { @resources[id] } else { none }
}

internal spec fn Slab.open_count(self) -> Int { @resources.count(resource => resource is not none) }

// Whether this slab counts so many more handles to one resource, and has the others as they were.
internal spec fn Slab.differs(self, other: Slab<R>, id: Int, change: Int) -> Bool {
  @count_of(id) == other.count_of(id) + change and every each: Int {
    each == id
      or (@count_of(each) == other.count_of(each) and identical(@stored(each), other.stored(each)))
  }
}

// Whether this slab is the other in every detail, but for one more handle to an open resource.
internal spec fn Slab.retains(self, other: Slab<R>, id: Int) -> Bool {
  other.count_of(id) > 0
    and @counts == other.counts.with_item_at(id, other.counts[id] + 1)
    and identical(@resources, other.resources)
    and @vacant == other.vacant
}

// Whether each resource that's open was open before, and is the same.
internal spec fn Slab.remains_of(self, before: Slab<R>) -> Bool {
  every id: Int {
    @stored(id) is none or identical(@stored(id), before.stored(id))
  }
}
