// Facts about where links lead, for the proof that no end waits in itself. None of this is
// compiled.

part of nesting

proof fn leads_by(links: Links, from: u32, to: u32, steps: Steps) {
  require links.leads_in(from, to, steps.count)
  claim links.leads(from, to)
}

proof fn leads_to_itself(links: Links, end: u32) { claim links.leads(end, end) }

// An end that's linked to one that leads to `to` leads there too.
proof fn leads_on(links: Links, to: u32) {
  claim every from: u32 {
    every next: u32 {
      if links.count(from, next) > 0 and links.leads(next, to) { links.leads(from, to) }
    }
  }

  prove every from: u32 {
    every next: u32 {
      every steps: Steps {
        if links.count(from, next) > 0 and links.leads_in(next, to, steps.count) {
          links.leads(from, to)
        }
      }
    }
  } by {
    leads_by(links, from, to, Steps { count: max(steps.count, 0) + 1 })
  }
}

// The induction that the rest follow from. If a set has `to`, and each end that's linked to one of
// its own, then it has every end that leads there.
proof fn holds_of_sources(links: Links, to: u32, holds: fn(u32) -> Bool) {
  require holds(to)
  require every from: u32 {
    every next: u32 {
      if links.count(from, next) > 0 and holds(next) { holds(from) }
    }
  }

  claim every from: u32 {
    if links.leads(from, to) { holds(from) }
  }

  prove every steps: Steps {
    every from: u32 {
      if links.leads_in(from, to, steps.count) { holds(from) }
    }
  } by {
    holds_within(links, to, holds, steps.count)
  }
}

proof fn holds_within(links: Links, to: u32, holds: fn(u32) -> Bool, steps: Int) {
  require holds(to)
  require every from: u32 {
    every next: u32 {
      if links.count(from, next) > 0 and holds(next) { holds(from) }
    }
  }

  claim every from: u32 {
    if links.leads_in(from, to, steps) { holds(from) }
  }

  decreases max(steps, 0)

  if steps > 0 { holds_within(links, to, holds, steps - 1) }
}

proof fn leads_no_lower(links: Links, levels: Levels, from: u32, to: u32) {
  require links.never_descend(levels)
  claim if links.leads(from, to) { levels.of(from) <= levels.of(to) }

  holds_of_sources(links, to, end => levels.of(end) <= levels.of(to))
}

proof fn has_every_source(
  links: Links,
  levels: Levels,
  band: Band,
  seen: Set<u32>,
  from: u32,
  to: u32,
) {
  require links.never_descend(levels), levels.is_in(from, band), seen.has(to)
  require every next in seen {
    levels.is_in(next, band) and every each: u32 {
      links.count(each, next) == 0 or seen.has(each) or not levels.is_in(each, band)
    }
  }

  claim if links.leads(from, to) { seen.has(from) }

  holds_of_sources(links, to, end => seen.has(end) or levels.of(end) < band.lowest)
}

proof fn has_every_target(links: Links, levels: Levels, band: Band, seen: Set<u32>, to: u32) {
  require links.never_descend(levels), levels.is_in(to, band)
  require every each in seen {
    levels.is_in(each, band) and every next: u32 {
      links.count(each, next) == 0 or seen.has(next) or not levels.is_in(next, band)
    }
  }

  claim seen.has(to) or every end in seen { not links.leads(end, to) }

  if not seen.has(to) {
    holds_of_sources(links, to, end => not seen.has(end) and levels.of(end) <= band.highest)
  }
}

proof fn leads_through(links: Links, between: u32, to: u32) {
  require links.leads(between, to)
  claim every from: u32 {
    if links.leads(from, between) { links.leads(from, to) }
  }

  leads_on(links, to)
  holds_of_sources(links, between, end => links.leads(end, to))
}

// Any new way to an end goes by the new link.
proof fn new_ways(before: Links, after: Links, outer: u32, inner: u32, to: u32) {
  require after.adds(before, outer, inner)
  claim every from: u32 {
    if after.leads(from, to) {
      before.leads(from, to) or (before.leads(from, outer) and before.leads(inner, to))
    }
  }

  leads_to_itself(before, outer)
  leads_on(before, to)
  leads_on(before, outer)
  holds_of_sources(after, to, end => {
    before.leads(end, to) or (before.leads(end, outer) and before.leads(inner, to))
  })
}

proof fn adding_a_link(before: Links, after: Links, outer: u32, inner: u32) {
  require after.adds(before, outer, inner), before.has_no_loop(), not before.leads(inner, outer)
  claim after.has_no_loop()
  claim every end: u32 { before.leads(end, outer) or not after.leads(end, outer) }

  new_ways(before, after, outer, inner, outer)
  leads_on(before, outer)
  prove every from: u32 {
    every to: u32 { before.count(from, to) == 0 or not after.leads(to, from) }
  } by {
    new_ways(before, after, outer, inner, from)
    if before.leads(from, outer) { leads_through(before, from, outer) }
  }
}

proof fn removing_a_link(before: Links, after: Links, outer: u32, inner: u32) {
  require before.adds(after, outer, inner), before.has_no_loop()
  claim after.has_no_loop()
  claim every to: u32 {
    every from: u32 { before.leads(from, to) or not after.leads(from, to) }
  }

  prove every to: u32 {
    every from: u32 { before.leads(from, to) or not after.leads(from, to) }
  } by {
    leads_on(before, to)
    holds_of_sources(after, to, end => before.leads(end, to))
  }
}

// The other claims are written in terms of encloses, so this says what it has to mean.
internal proof fn Nesting.encloses_by_steps(self, inner: u32) {
  claim every outer: u32 {
    @encloses(outer, inner)
      == (outer == inner or any next: u32 { @count(outer, next) > 0 and @encloses(next, inner) })
  }

  leads_on(@inward, inner)
}

// How many ends enclose this one, counting itself.
internal spec fn Nesting.depth(self, inner: u32) -> Int {
  opaque

  claim result >= 0

  range_list(0, 1 << 32).count(outer => u32.of(outer) is some(end) and @encloses(end, inner))
}

// An end is deeper than one that it waits at, so following ends outward has to stop somewhere.
internal proof fn Nesting.nests_deeper(self, outer: u32, inner: u32) {
  require @count(outer, inner) > 0
  claim @depth(outer) < @depth(inner) and not @encloses(inner, outer)
  claim every end: u32 {
    if @encloses(end, outer) { @encloses(end, inner) }
  }

  @encloses_by_steps(inner)
  leads_through(@inward, outer, inner)
  counts_fewer(
    range_list(0, 1 << 32),
    each => u32.of(each) is some(end) and @encloses(end, outer),
    each => u32.of(each) is some(end) and @encloses(end, inner),
    inner,
  )
}

proof fn counts_fewer(items: [Int], few: fn(Int) -> Bool, many: fn(Int) -> Bool, at: Int) {
  require 0 <= at < items.size, many(items[at]), not few(items[at])
  require every item in items { many(item) or not few(item) }
  claim items.count(few) < items.count(many)
}
