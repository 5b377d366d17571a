// Finds out whether some ends would make a loop if they waited at another.

part of nesting

// A search that takes no more turns than this costs too little to be worth changing any levels.
const short_search = 16

// Finds the index of the first of these ids that would make a loop if it waited at outer. If it
// takes long to find that none would, it changes levels so that the search needn't be repeated.
internal fn Nesting.search_for_loop(edit self, outer: u32, ids: [u32]) -> Size? {
  claim if result is some(index) { index < ids.size and @encloses(ids[index], outer) }
  claim every id in ids[..result else ids.size] { not @encloses(id, outer) }
  claim if result is none { @has_same_links(old self) } else { identical(self, old self) }

  // The ids share one race, so that no end is visited twice.
  var race = @race_from(outer, try @lowest_to_search(outer, ids))
  for index, id in ids {
    // Nothing that the inward walk has seen makes a loop, so a loop that's found is this id's.
    invariant race.is_sound(self) and race.is_clear(self) and race.outer == outer
    invariant every earlier in ids[..index] { not @encloses(earlier, outer) }

    if @could_loop(outer, id) and race.finds_loop(self, id) { return index }
  }

  // An end that's on a higher level than outer needs no search.
  if race.turns > short_search {
    @order_levels(outer, ids.filter(id => @could_loop(outer, id)), gap: 1)
  }

  none
}

// Whether inner encloses the race's outer end. A walk that has finished has seen the other's end if
// so.
fn Race.finds_loop(edit self, nesting: Nesting, inner: u32) -> Bool {
  proved require @is_sound(nesting) and @is_clear(nesting) and nesting.levels.is_in(inner, @band)
  claim result == nesting.encloses(inner, @outer)
  claim @is_sound(nesting) and @outer == old @outer and @band == old @band
  claim result or @is_clear(nesting)

  @enter(inner)
  @run(nesting)
  proof leads_to_itself(nesting.inward, @outer)
  proof if @outward.is_done() {
    has_every_source(nesting.inward, nesting.levels, @band, @outward.seen, inner, @outer)
  } else {
    has_every_target(nesting.inward, nesting.levels, @band, @inward.seen, @outer)
  }

  if @outward.is_done() { @outward.seen.has(inner) } else { @inward.seen.has(@outer) }
}

// Returns false if it takes no search to see that inner could wait at outer without a loop.
fn Nesting.could_loop(self, outer: u32, inner: u32) -> Bool {
  claim if result { @levels.are_in_order(inner, outer) } else { not @encloses(inner, outer) }

  proof leads_no_lower(@inward, @levels, inner, outer)
  proof holds_of_sources(@inward, outer, end => {
    end == outer or (@inward.has_any(end) and @outward.has_any(outer))
  })

  if inner == outer { return true }

  // Otherwise outer would have to wait inside inner. It can't if no end waits at inner, or if outer
  // waits nowhere.
  if not @inward.has_any(inner) or not @outward.has_any(outer) { return false }

  // Nor if inner's level is higher, since the levels inside it are at least as high.
  if @levels.of(inner) > @levels.of(outer) { return false }

  // Nor if inner waits at outer already, since there's no loop now.
  not @inward.has(outer, inner)
}

// Returns the lowest level among the ids that need a search, or none if none does.
fn Nesting.lowest_to_search(self, outer: u32, ids: [u32]) -> Int? {
  claim if result is some(level) { level <= @levels.of(outer) }
  claim every id in ids {
    if @could_loop(outer, id) { result is some(level) and level <= @levels.of(id) }
  }

  var lowest: Int? = none
  for id in ids {
    if @could_loop(outer, id) { lowest = min(@levels.of(id), lowest else Int.max_value()) }
  }

  lowest
}
