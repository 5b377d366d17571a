// Which ends wait in which ends' queues. It's kept apart from the queues, so that the search for a
// loop never reads a message.

part nesting_paths

// For each end, the ends that it's linked to, and by how many handles.
type Links { by_end: Map<u32, Map<u32, Size>> = Map() }
  claim every from: u32 {
    every to: u32 { @by_end.get(from) is none or @by_end[from].get(to) != 0 }
  }

// A handle to an inner end that waits at an outer end is a link each way between them.
internal type Nesting { inward: Links, outward: Links }
  claim are_mirrored(@inward, @outward) and @inward.has_no_loop()

internal fn Nesting.new() -> Nesting {
  claim every outer: u32 {
    every inner: u32 { result.count(outer, inner) == 0 }
  }

  Nesting { inward: Links {}, outward: Links {} }
}

// Records that one more handle to inner waits at outer.
internal fn Nesting.add(edit self, outer: u32, inner: u32) {
  proved require not @encloses(inner, outer)
  claim @adds(old self, outer, inner)
  claim every end: u32 { (old self).encloses(end, outer) or not @encloses(end, outer) }

  @inward.add(outer, inner)
  @outward.add(inner, outer)
  proof adding_a_link(old @inward, @inward, outer, inner)
}

internal fn Nesting.remove(edit self, outer: u32, inner: u32) {
  proved require @count(outer, inner) > 0
  claim (old self).adds(self, outer, inner) and @nests_no_more_than(old self)

  @inward.remove(outer, inner)
  @outward.remove(inner, outer)
  proof removing_a_link(old @inward, @inward, outer, inner)
}

// Returns the index of the first of these ids that would make a loop if it waited at outer.
//
// Either the ends that outer waits in, or those that wait in the ids, would give the answer, and
// either could be a long chain. So two walks take turns, and the one that ends first decides.
internal fn Nesting.find_loop(self, outer: u32, ids: [u32]) -> Size? {
  claim if result is some(index) { index < ids.size and @encloses(ids[index], outer) }
  claim every id in ids[..result else ids.size] { not @encloses(id, outer) }

  var up = Walk {}, down = Walk {}
  up.visit(outer)
  proof leads_to_itself(@inward, outer)
  for index, id in ids {
    invariant every earlier in ids[..index] { not @encloses(earlier, outer) }
    invariant up.has_followed(@outward) and down.has_followed(@inward)
    invariant up.seen.has(outer) and every end in up.seen { @encloses(end, outer) }
    invariant every end in down.seen { not @encloses(end, outer) }

    down.visit(id)
    while not up.is_done() and not down.is_done() {
      invariant up.has_followed(@outward) and down.has_followed(@inward)
      invariant up.seen.has(outer) and every end in up.seen { @encloses(end, outer) }
      invariant down.seen.has(id)
      invariant @encloses(id, outer) or every end in down.seen { not @encloses(end, outer) }

      up.step(@outward)
      down.step(@inward)
      proof leads_on(@inward, outer)
    }

    proof if up.is_done() {
      has_every_source(@inward, up.seen, id, outer)
    } else {
      has_every_target(@inward, down.seen, id, outer)
    }

    is_loop = if up.is_done() { up.seen.has(id) } else { down.seen.has(outer) }
    if is_loop { return index }
  }

  none
}

fn Links.add(edit self, from: u32, to: u32) {
  claim @adds(old self, from, to)

  @by_end.get_or_insert(from, Map()).get_or_insert(to, 0) += 1
}

fn Links.remove(edit self, from: u32, to: u32) {
  proved require @count(from, to) > 0
  claim (old self).adds(self, from, to)

  edit counts = @by_end[from]
  counts[to] -= 1
  if counts[to] == 0 { counts.swap_remove(to) }
  if counts.is_empty() { @by_end.swap_remove(from) }
}

// Returns the end that from's link at this position leads to, or none after its last link.
fn Links.target(self, from: u32, position: Size) -> u32? {
  counts = try @by_end.get(from)
  if position < counts.size { counts.key_at(position) } else { none }
}

// A breadth-first search that follows one link at a time. It has followed every link of the first
// `finished` ends that it has seen, and the first `followed` links of the next.
type Walk { seen: Set<u32> = Set(), finished: Size = 0, followed: Size = 0 }

fn Walk.visit(edit self, end: u32) { @seen.add(end) }

fn Walk.is_done(self) -> Bool { @finished == @seen.size }

fn Walk.step(edit self, links: Links) {
  proved require @has_followed(links) and not @is_done()
  claim @has_followed(links)
  claim every end in old @seen { @seen.has(end) }
  claim every end in @seen {
    (old @seen).has(end) or any from in old @seen { links.count(from, end) > 0 }
  }

  if links.target(@seen.key_at(@finished), @followed) is some(end) {
    @visit(end)
    @followed += 1
  } else {
    @finished += 1
    @followed = 0
  }
}

// The claims above are written in terms of these definitions, which are never compiled.

// How many handles to inner wait at outer.
internal spec fn Nesting.count(self, outer: u32, inner: u32) -> Int { @inward.count(outer, inner) }

// Whether inner is outer, or waits in it, however deeply.
internal spec fn Nesting.encloses(self, outer: u32, inner: u32) -> Bool {
  @inward.leads(outer, inner)
}

// Whether an end only encloses another here if it does in the other nesting too.
internal spec fn Nesting.nests_no_more_than(self, other: Nesting) -> Bool {
  every outer: u32 {
    every inner: u32 { other.encloses(outer, inner) or not @encloses(outer, inner) }
  }
}

// Whether this nesting is the other, with one more handle to inner waiting at outer.
internal spec fn Nesting.adds(self, other: Nesting, outer: u32, inner: u32) -> Bool {
  @inward.adds(other.inward, outer, inner)
}

spec fn Links.count(self, from: u32, to: u32) -> Int {
  if @by_end.get(from) is some(counts) { counts.get(to) else 0 } else { 0 }
}

spec fn Links.adds(self, other: Links, from: u32, to: u32) -> Bool {
  every a: u32 {
    every b: u32 {
      @count(a, b) == other.count(a, b) + Int(a == from and b == to)
    }
  }
}

spec fn are_mirrored(inward: Links, outward: Links) -> Bool {
  every a: u32 {
    every b: u32 { inward.count(a, b) == outward.count(b, a) }
  }
}

spec data Steps { count: Int }

// Whether some number of links, which may be 0, lead from one end to the other.
spec fn Links.leads(self, from: u32, to: u32) -> Bool {
  opaque

  any steps: Steps { @leads_in(from, to, steps.count) }
}

spec fn Links.leads_in(self, from: u32, to: u32, steps: Int) -> Bool {
  decreases max(steps, 0)

  if steps <= 0 { return from == to }
  any next: u32 { @count(from, next) > 0 and @leads_in(next, to, steps - 1) }
}

spec fn Links.has_no_loop(self) -> Bool {
  opaque

  every from: u32 {
    every to: u32 { @count(from, to) == 0 or not @leads(to, from) }
  }
}

// Whether the walk has seen the ends that all the links that it has followed lead to.
spec fn Walk.has_followed(self, links: Links) -> Bool {
  (@finished < @seen.size or (@finished == @seen.size and @followed == 0))
    and (every index in 0..@finished {
      every to: u32 { links.count(@seen.key_at(index), to) == 0 or @seen.has(to) }
    })
    and if @finished < @seen.size and links.by_end.get(@seen.key_at(@finished)) is some(counts) {
      every position in 0..min(@followed, counts.size) { @seen.has(counts.key_at(position)) }
    }
}
