// Which ends wait in which ends' queues. It's kept apart from the queues, so that the search for a
// loop never reads a message.
//
// Each end has a level, and never waits at an end whose level is higher. So an end that's sent to a
// lower level makes no loop, and any other search only has to visit the levels between the two
// ends. A long search leaves its two ends on different levels, so that it needn't be repeated.
//
// This file keeps the links and the levels. race.stet has the two walks that follow the links,
// which loop_search.stet uses to look for a loop, and reordering.stet to change levels.

part race, loop_search, reordering, nesting_depth

import ./levels { Band, Levels, leads_no_lower, never_descend }
import ./links { Links, adding_a_link, holds_of_sources, leads_on, leads_through }
import ./links { leads_to_itself, removing_a_link }
import ./walk { Walk, has_every_source, has_every_target }

// A handle to an inner end that waits at an outer end is a link each way between them.
internal type Nesting { inward: Links, outward: Links, internal readonly levels: Levels }
  claim are_mirrored(@inward, @outward) and @inward.has_no_loop()
  claim never_descend(@inward, @levels)

internal fn Nesting.new() -> Nesting {
  claim every outer: u32 {
    every inner: u32 { result.count(outer, inner) == 0 }
  }

  Nesting { inward: Links(), outward: Links(), levels: Levels.new() }
}

// Records that one more handle to inner waits at outer.
internal fn Nesting.add(edit self, outer: u32, inner: u32) {
  proved require not @encloses(inner, outer) and @levels.are_in_order(outer, inner)
  claim @adds(old self, outer, inner) and identical(@levels, old @levels)
  claim every end: u32 { (old self).encloses(end, outer) or not @encloses(end, outer) }

  @inward.add(outer, inner)
  @outward.add(inner, outer)
  proof adding_a_link(old @inward, @inward, outer, inner)
}

internal fn Nesting.remove(edit self, outer: u32, inner: u32) {
  proved require @count(outer, inner) > 0
  claim (old self).adds(self, outer, inner) and @nests_no_more_than(old self)

  @inward.remove(outer, inner)
  @outward.remove(inner, outer)
  proof removing_a_link(old @inward, @inward, outer, inner)
  @reset_if_unlinked(outer)
  @reset_if_unlinked(inner)
}

// An end that has no links may be about to close, and its id to be reused.
fn Nesting.reset_if_unlinked(edit self, end: u32) {
  claim @has_same_links(old self)

  if @levels.of(end) == 0 or @inward.has_any(end) or @outward.has_any(end) { return }
  @levels.set(end, 0)
}

// The claims above are written in terms of these definitions, which are never compiled.

// How many handles to inner wait at outer.
internal spec fn Nesting.count(self, outer: u32, inner: u32) -> Int { @inward.count(outer, inner) }

// Whether inner is outer, or waits in it, however deeply.
internal spec fn Nesting.encloses(self, outer: u32, inner: u32) -> Bool {
  @inward.leads(outer, inner)
}

// Whether an end only encloses another here if it does in the other nesting too.
internal spec fn Nesting.nests_no_more_than(self, other: Nesting) -> Bool {
  every outer: u32 {
    every inner: u32 { other.encloses(outer, inner) or not @encloses(outer, inner) }
  }
}

internal spec fn Nesting.has_same_links(self, other: Nesting) -> Bool {
  identical(@inward, other.inward)
}

// Whether this nesting is the other, with one more handle to inner waiting at outer.
internal spec fn Nesting.adds(self, other: Nesting, outer: u32, inner: u32) -> Bool {
  @inward.adds(other.inward, outer, inner)
}

spec fn are_mirrored(inward: Links, outward: Links) -> Bool {
  every a: u32 {
    every b: u32 { inward.count(a, b) == outward.count(b, a) }
  }
}

// The other claims are written in terms of encloses, so this says what it has to mean.
internal proof fn Nesting.encloses_by_steps(self, inner: u32) {
  claim every outer: u32 {
    @encloses(outer, inner)
      == (outer == inner or any next: u32 { @count(outer, next) > 0 and @encloses(next, inner) })
  }

  leads_on(@inward, inner)
}
