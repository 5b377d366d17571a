// Which ends wait in which ends' queues. It's kept apart from the queues, so that the search for a
// loop never reads a message.
//
// Each end has a level, and never waits at an end whose level is higher. So an end that's sent to a
// lower level makes no loop, and any other search only has to visit the levels between the two
// ends. A long search leaves its two ends on different levels, so that it needn't be repeated.

part nesting_depth

import ./levels { Band, Levels, leads_no_lower, never_descend }
import ./links { Links, adding_a_link, holds_of_sources, leads_on, leads_through }
import ./links { leads_to_itself, removing_a_link }
import ./walk { Walk, has_every_source, has_every_target }

// A search that takes no more turns than this costs too little to be worth changing any levels.
const short_search = 16

// How many turns one walk gets to itself, if its ends are the better ones to move.
const head_start = 8

// A handle to an inner end that waits at an outer end is a link each way between them.
internal type Nesting { inward: Links, outward: Links, internal readonly levels: Levels }
  claim are_mirrored(@inward, @outward) and @inward.has_no_loop()
  claim never_descend(@inward, @levels)

// What a search for a loop found, and whether it took long enough that it shouldn't be repeated.
internal data Search { first_loop: Size? = none, was_long: Bool = false }

internal fn Nesting.new() -> Nesting {
  claim every outer: u32 {
    every inner: u32 { result.count(outer, inner) == 0 }
  }

  Nesting { inward: Links(), outward: Links(), levels: Levels.new() }
}

// Records that one more handle to inner waits at outer.
internal fn Nesting.add(edit self, outer: u32, inner: u32) {
  proved require not @encloses(inner, outer) and @levels.are_in_order(outer, inner)
  claim @adds(old self, outer, inner) and identical(@levels, old @levels)
  claim every end: u32 { (old self).encloses(end, outer) or not @encloses(end, outer) }

  @inward.add(outer, inner)
  @outward.add(inner, outer)
  proof adding_a_link(old @inward, @inward, outer, inner)
}

internal fn Nesting.remove(edit self, outer: u32, inner: u32) {
  proved require @count(outer, inner) > 0
  claim (old self).adds(self, outer, inner) and @nests_no_more_than(old self)

  @inward.remove(outer, inner)
  @outward.remove(inner, outer)
  proof removing_a_link(old @inward, @inward, outer, inner)
  @reset_if_unlinked(outer)
  @reset_if_unlinked(inner)
}

// An end that has no links may be about to close, and its id to be reused.
fn Nesting.reset_if_unlinked(edit self, end: u32) {
  claim @has_same_links(old self)

  if @levels.of(end) == 0 or @inward.has_any(end) or @outward.has_any(end) { return }
  @levels.set(end, 0)
}

// Readies these ends to wait at outer, on higher levels than it if their search was long. It lowers
// outer and the ends around it, or else raises those inside, whichever it finds first.
internal fn Nesting.order_levels(edit self, outer: u32, ends: [u32], was_long: Bool) {
  proved require every end in ends { not @encloses(end, outer) }
  claim @has_same_links(old self) and every end in ends { @levels.are_in_order(outer, end) }

  gap = Int(was_long)
  var up = Walk(), down = Walk(), band = Band.at(@levels.of(outer))
  for index, end in ends {
    invariant band.lowest <= band.highest == @levels.of(outer)
    invariant down.has_followed(@inward, @levels, band) and down.finished == down.followed == 0
    invariant every each in down.seen { not @encloses(each, outer) }
    invariant every each in ends[..index] {
      down.seen.has(each) or @levels.are_in_order(outer, each)
    }

    if @levels.of(end) >= band.highest + gap { continue }
    down.visit(end)
    band.lowest = min(band.lowest, @levels.of(end))
  }

  if down.is_done() { return }
  up.visit(outer)

  // It takes a long search to get far from level 0, which moving that end back would waste. So the
  // walk from the end that's nearer to 0 has a head start.
  var turns = 0
  while not up.is_done() and not down.is_done() {
    invariant up.has_followed(@outward, @levels, band) and up.seen.has(outer)
    invariant down.has_followed(@inward, @levels, band)
    invariant every each in down.seen { not @encloses(each, outer) }
    invariant every each in ends { down.seen.has(each) or @levels.are_in_order(outer, each) }

    turns += 1
    if turns > head_start or band.highest <= -band.lowest { up.step(@outward, @levels, band) }
    if turns > head_start or band.highest >= -band.lowest { down.step(@inward, @levels, band) }
    proof leads_on(@inward, outer)
  }

  proof leads_to_itself(@inward, outer)
  if down.is_done() {
    @levels.set_all(down.seen, band.highest + gap)
  } else {
    @levels.set_all(up.seen, band.lowest - gap)
  }
}

// Finds the index of the first of these ids that would make a loop if it waited at outer.
//
// Either the ends that outer waits in, or those that wait in the ids, would give the answer, and
// either could be a long chain. So two walks take turns, and the one that ends first decides.
internal fn Nesting.find_loop(self, outer: u32, ids: [u32]) -> Search {
  claim if result.first_loop is some(index) { index < ids.size and @encloses(ids[index], outer) }
  claim every id in ids[..result.first_loop else ids.size] { not @encloses(id, outer) }

  band = @band_to_search(outer, ids) else return Search {}
  var up = Walk(), down = Walk(), turns = 0
  up.visit(outer)
  proof leads_to_itself(@inward, outer)
  for index, id in ids {
    invariant every earlier in ids[..index] { not @encloses(earlier, outer) }
    invariant up.has_followed(@outward, @levels, band) and down.has_followed(@inward, @levels, band)
    invariant up.seen.has(outer) and every end in up.seen { @encloses(end, outer) }
    invariant every end in down.seen { not @encloses(end, outer) }

    if not @could_loop(outer, id) { continue }

    down.visit(id)
    while not up.is_done() and not down.is_done() {
      invariant up.has_followed(@outward, @levels, band)
        and down.has_followed(@inward, @levels, band)
      invariant up.seen.has(outer) and every end in up.seen { @encloses(end, outer) }
      invariant down.seen.has(id)
      invariant @encloses(id, outer) or every end in down.seen { not @encloses(end, outer) }

      turns += 1
      up.step(@outward, @levels, band)
      down.step(@inward, @levels, band)
      proof leads_on(@inward, outer)
    }

    proof if up.is_done() {
      has_every_source(@inward, @levels, band, up.seen, id, outer)
    } else {
      has_every_target(@inward, @levels, band, down.seen, outer)
    }

    is_loop = if up.is_done() { up.seen.has(id) } else { down.seen.has(outer) }
    if is_loop { return Search { first_loop: index } }
  }

  Search { was_long: turns > short_search }
}

// Returns false if it takes no search to see that inner could wait at outer without a loop.
fn Nesting.could_loop(self, outer: u32, inner: u32) -> Bool {
  claim if result { @levels.are_in_order(inner, outer) } else { not @encloses(inner, outer) }

  proof leads_no_lower(@inward, @levels, inner, outer)
  proof holds_of_sources(@inward, outer, end => {
    end == outer or (@inward.has_any(end) and @outward.has_any(outer))
  })

  if inner == outer { return true }
  @inward.has_any(inner)
    and @outward.has_any(outer)
    and @levels.are_in_order(inner, outer)
    and not @inward.has(outer, inner)
}

// Returns the levels that a loop could pass through if these ids waited at outer, if there are any.
fn Nesting.band_to_search(self, outer: u32, ids: [u32]) -> Band? {
  claim if result is some(band) { band.lowest <= band.highest == @levels.of(outer) }
  claim every id in ids {
    if @could_loop(outer, id) { result is some(band) and band.lowest <= @levels.of(id) }
  }

  var lowest: Int? = none
  for id in ids {
    if @could_loop(outer, id) { lowest = min(@levels.of(id), lowest else Int.max_value()) }
  }

  Band { lowest: try lowest, highest: @levels.of(outer) }
}

// The claims above are written in terms of these definitions, which are never compiled.

// How many handles to inner wait at outer.
internal spec fn Nesting.count(self, outer: u32, inner: u32) -> Int { @inward.count(outer, inner) }

// Whether inner is outer, or waits in it, however deeply.
internal spec fn Nesting.encloses(self, outer: u32, inner: u32) -> Bool {
  @inward.leads(outer, inner)
}

// Whether an end only encloses another here if it does in the other nesting too.
internal spec fn Nesting.nests_no_more_than(self, other: Nesting) -> Bool {
  every outer: u32 {
    every inner: u32 { other.encloses(outer, inner) or not @encloses(outer, inner) }
  }
}

internal spec fn Nesting.has_same_links(self, other: Nesting) -> Bool {
  identical(@inward, other.inward)
}

// Whether this nesting is the other, with one more handle to inner waiting at outer.
internal spec fn Nesting.adds(self, other: Nesting, outer: u32, inner: u32) -> Bool {
  @inward.adds(other.inward, outer, inner)
}

spec fn are_mirrored(inward: Links, outward: Links) -> Bool {
  every a: u32 {
    every b: u32 { inward.count(a, b) == outward.count(b, a) }
  }
}

// The other claims are written in terms of encloses, so this says what it has to mean.
internal proof fn Nesting.encloses_by_steps(self, inner: u32) {
  claim every outer: u32 {
    @encloses(outer, inner)
      == (outer == inner or any next: u32 { @count(outer, next) > 0 and @encloses(next, inner) })
  }

  leads_on(@inward, inner)
}
