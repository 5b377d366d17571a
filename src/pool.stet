// The open resources, each with a count of the handles that name it.

// The counts are kept apart from the resources, since a delivery seldom touches anything else.
internal type Pool<R: Owned> { resources: List<R?>, counts: List<Int>, vacant: List<u32> }

internal fn Pool.new() -> Pool<R> { Pool { resources: [], counts: [], vacant: [] } }

internal fn Pool.size(self) -> Int { @resources.size - @vacant.size }

// Returns the id that the next resource will get, or none if they're all in use.
internal fn Pool.next_id(self) -> u32? { @vacant.last() else u32.of(@resources.size) }

// Stores a resource under next_id(), with a count of 1.
internal fn Pool.add(edit self, take resource: R) {
  if @vacant.pop() is some(id) {
    @resources[id] = resource
    @counts[id] = 1
  } else {
    @resources.push(resource)
    @counts.push(1)
  }
}

internal fn Pool.get(self, id: u32) -> edit R {
  @resources[id] else panic("a resource stays open while a handle names it")
}

internal fn Pool.retain(edit self, id: u32) { @counts[id] += 1 }

// Counts one handle fewer, and drops the resource if that was its last.
internal fn Pool.release(edit self, id: u32) {
  @counts[id] -= 1
  if @counts[id] == 0 {
    @resources[id] = none
    @vacant.push(id)
  }
}
