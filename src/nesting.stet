// Which ends wait in which ends' queues. It's kept apart from the queues, so that the search for a
// loop never reads a message.

// For each end, the ends that it's linked to, and by how many handles.
type Links { by_end: Map<u32, Map<u32, Size>> = Map() }

// A handle to an inner end that waits at an outer end is a link each way between them.
internal type Nesting { inward: Links, outward: Links }

internal fn Nesting.new() -> Nesting { Nesting { inward: Links {}, outward: Links {} } }

// Records that one more handle to inner waits at outer.
internal fn Nesting.add(edit self, outer: u32, inner: u32) {
  @inward.add(outer, inner)
  @outward.add(inner, outer)
}

internal fn Nesting.remove(edit self, outer: u32, inner: u32) {
  @inward.remove(outer, inner)
  @outward.remove(inner, outer)
}

// Returns the index of the first of these ids that would make a loop if it waited at outer.
//
// Either the ends that outer waits in, or those that wait in the ids, would give the answer, and
// either could be a long chain. So two walks take turns, and the one that ends first decides.
internal fn Nesting.find_loop(self, outer: u32, ids: [u32]) -> Size? {
  var up = Walk {}, down = Walk {}
  up.visit(outer)
  for index, id in ids {
    down.visit(id)
    while not up.is_done() and not down.is_done() {
      up.step(@outward)
      down.step(@inward)
    }

    is_loop = if up.is_done() { up.seen.has(id) } else { down.seen.has(outer) }
    if is_loop { return index }
  }

  none
}

fn Links.add(edit self, from: u32, to: u32) {
  @by_end.get_or_insert(from, Map()).get_or_insert(to, 0) += 1
}

fn Links.remove(edit self, from: u32, to: u32) {
  edit counts = @by_end[from]
  counts[to] -= 1
  if counts[to] == 0 { counts.swap_remove(to) }
  if counts.is_empty() { @by_end.swap_remove(from) }
}

// Returns the end that from's link at this position leads to, or none after its last link.
fn Links.target(self, from: u32, position: Size) -> u32? {
  counts = try @by_end.get(from)
  if position < counts.size { counts.key_at(position) } else { none }
}

// A breadth-first search that follows one link at a time. It has followed every link of the first
// `finished` ends that it has seen, and the first `followed` links of the next.
type Walk { seen: Set<u32> = Set(), finished: Size = 0, followed: Size = 0 }

fn Walk.visit(edit self, end: u32) { @seen.add(end) }

fn Walk.is_done(self) -> Bool { @finished == @seen.size }

fn Walk.step(edit self, links: Links) {
  if links.target(@seen.key_at(@finished), @followed) is some(end) {
    @visit(end)
    @followed += 1
  } else {
    @finished += 1
    @followed = 0
  }
}
