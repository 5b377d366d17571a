// Changes the levels of ends, so that some can wait at another.

part of nesting

// How far above an outer end's level the inner ones have to be.
type Gap = Int where 0 <= it <= 1

// Readies these ends to wait at outer, which needs their levels to be at least as high as its own.
// It lowers outer and the ends around it, or else raises those inside, whichever it finds first.
internal fn Nesting.order_levels(edit self, outer: u32, ends: [u32], gap: Gap = 0) {
  proved require every end in ends { not @encloses(end, outer) }
  claim @has_same_links(old self) and every end in ends { @levels.are_in_order(outer, end) }

  needed = @levels.of(outer) + gap
  lowest = @levels.lowest_of(ends)
  if lowest >= needed { return }

  var race = @race_from(outer, lowest)
  for index, end in ends {
    invariant race.is_sound(self) and race.is_clear(self)
    invariant every each in ends[..index] {
      race.inward.seen.has(each) or @levels.are_in_order(outer, each)
    }

    if @levels.of(end) < needed { race.enter(end) }
  }

  race.run(self, away_from_zero(race.band))

  if race.inward.is_done() {
    @levels.set_all(race.inward.seen, needed)
  } else {
    @levels.set_all(race.outward.seen, lowest - gap)
  }
}

// It takes a long search to get far from level 0, which moving that end back would waste. So if the
// band is mostly below 0 it's better to lower the outer side, and if above, to raise the inner one.
fn away_from_zero(band: Band) -> Direction? {
  middle = band.lowest + band.highest
  if middle < 0 { :outward } else if middle > 0 { :inward } else { none }
}
