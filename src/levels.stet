// A level for each end, which Nesting keeps in order so that it seldom has to search for a loop.

import ./links { Links, holds_of_sources }

// Nearly all ends stay at level 0, and those take no memory.
internal type Levels { by_end: Map<u32, Int> = Map() }

// A range of levels, which includes both of its limits.
internal data Band { lowest: Int, highest: Int }

internal fn Levels.new() -> Levels { Levels {} }

internal fn Levels.of(self, end: u32) -> Int { @by_end.get(end) else 0 }

// With no ends, it returns the highest level that there could be.
internal fn Levels.lowest_of(self, ends: [u32]) -> Int {
  claim every end in ends { result <= @of(end) }

  var lowest = Int.max_value()
  for end in ends { lowest = min(lowest, @of(end)) }
  lowest
}

internal fn Levels.are_in_order(self, first: u32, second: u32) -> Bool { @of(first) <= @of(second) }

internal fn Levels.is_in(self, end: u32, band: Band) -> Bool {
  band.lowest <= @of(end) <= band.highest
}

internal fn Levels.set(edit self, end: u32, level: Int) {
  claim every each: u32 {
    @of(each) == if each == end { level } else { (old self).of(each) }
  }

  if level == 0 { @by_end.swap_remove(end) } else { @by_end[end] = level }
}

internal fn Levels.set_all(edit self, ends: Set<u32>, level: Int) {
  claim every each: u32 {
    @of(each) == if ends.has(each) { level } else { (old self).of(each) }
  }

  for end in ends { @set(end, level) }
}

// Whether no link leads to a lower level. This and what follows are never compiled.
internal spec fn never_descend(links: Links, levels: Levels) -> Bool {
  every from: u32 {
    every to: u32 { links.count(from, to) == 0 or levels.are_in_order(from, to) }
  }
}

internal proof fn leads_no_lower(links: Links, levels: Levels, from: u32, to: u32) {
  require never_descend(links, levels)
  claim if links.leads(from, to) { levels.of(from) <= levels.of(to) }

  holds_of_sources(links, to, end => levels.of(end) <= levels.of(to))
}
