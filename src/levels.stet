// A level for each end, which Nesting keeps in order so that it seldom has to search for a loop.

// Nearly all ends stay at level 0, and those take no memory.
internal type Levels { by_end: Map<u32, Int> = Map() }

// A range of levels, which includes both of its limits.
internal data Band { lowest: Int, highest: Int }

internal fn Band.at(level: Int) -> Band { Band { lowest: level, highest: level } }

internal fn Levels.new() -> Levels { Levels {} }

internal fn Levels.of(self, end: u32) -> Int { @by_end.get(end) else 0 }

internal fn Levels.are_in_order(self, first: u32, second: u32) -> Bool { @of(first) <= @of(second) }

internal fn Levels.is_in(self, end: u32, band: Band) -> Bool {
  band.lowest <= @of(end) <= band.highest
}

internal fn Levels.set(edit self, end: u32, level: Int) {
  claim every each: u32 {
    @of(each) == if each == end { level } else { (old self).of(each) }
  }

  if level == 0 { @by_end.swap_remove(end) } else { @by_end[end] = level }
}

internal fn Levels.set_all(edit self, ends: Set<u32>, level: Int) {
  claim every each: u32 {
    @of(each) == if ends.has(each) { level } else { (old self).of(each) }
  }

  for end in ends { @set(end, level) }
}
