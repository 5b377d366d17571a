// Two walks that take turns, between an outer end and some inner ends that are to wait there.
//
// One goes outward, through the ends that the outer one waits in. The other goes inward, through
// those that wait in the inner ones. Either could be very long, but whichever finishes first is
// enough, both to find a loop and to put levels in order.

part of nesting

// How many turns a walk gets to itself, if it's favored.
const head_start = 8

type Direction = outward | inward

// Both walks stay within the band, whose highest level is the outer end's.
type Race { outer: u32, band: Band, outward: Walk = Walk(), inward: Walk = Walk(), turns: Int = 0 }

// The inward walk has nowhere to start until an inner end is entered.
fn Nesting.race_from(self, outer: u32, lowest_level: Int) -> Race {
  proved require lowest_level <= @levels.of(outer)
  claim result.is_sound(self) and result.outer == outer and result.band.lowest == lowest_level
  claim result.inward.seen.is_empty()

  var race = Race { outer, band: Band { lowest: lowest_level, highest: @levels.of(outer) } }
  race.outward.visit(outer)
  race
}

// Adds an inner end for the inward walk to start from.
fn Race.enter(edit self, inner: u32) { @inward.visit(inner) }

// Takes turns until one of the walks has finished.
inline fn Race.run(edit self, nesting: Nesting, favored: Direction? = none) {
  proved require @is_sound(nesting)
  claim @is_sound(nesting) and @is_over() and @continues(old self, nesting)

  while not @is_over() {
    invariant @is_sound(nesting) and @continues(old self, nesting)

    @turns += 1
    alone = if @turns <= head_start { favored } else { none }
    if alone != :inward { @outward.step(nesting.outward, nesting.levels, @band) }
    if alone != :outward { @inward.step(nesting.inward, nesting.levels, @band) }
    proof leads_on(nesting.inward, @outer)
  }
}

fn Race.is_over(self) -> Bool { @outward.is_done() or @inward.is_done() }

// The claims above are written in terms of these definitions, which are never compiled.

// Whether both walks have followed the nesting's links, and the outward one began at the outer end.
spec fn Race.is_sound(self, nesting: Nesting) -> Bool {
  @band.highest == nesting.levels.of(@outer)
    and @outward.has_followed(nesting.outward, nesting.levels, @band)
    and @inward.has_followed(nesting.inward, nesting.levels, @band)
    and @outward.seen.has(@outer)
    and every end in @outward.seen { nesting.encloses(end, @outer) }
}

// Whether each end that the inward walk has seen could wait at the outer end without a loop.
spec fn Race.is_clear(self, nesting: Nesting) -> Bool {
  every end in @inward.seen { not nesting.encloses(end, @outer) }
}

// Whether this is the earlier race, some turns later.
spec fn Race.continues(self, earlier: Race, nesting: Nesting) -> Bool {
  @outer == earlier.outer
    and @band == earlier.band
    and (every end in earlier.inward.seen { @inward.seen.has(end) })
    and if earlier.is_clear(nesting) { @is_clear(nesting) }
}
