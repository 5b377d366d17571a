// Facts about where links lead, for the proof that no end waits in itself. None of this is
// compiled.

part of links

proof fn leads_by(links: Links, from: u32, to: u32, steps: Steps) {
  require links.leads_in(from, to, steps.count)
  claim links.leads(from, to)
}

internal proof fn leads_to_itself(links: Links, end: u32) { claim links.leads(end, end) }

// An end that's linked to one that leads to `to` leads there too.
internal proof fn leads_on(links: Links, to: u32) {
  claim every from: u32 {
    every next: u32 {
      if links.count(from, next) > 0 and links.leads(next, to) { links.leads(from, to) }
    }
  }

  prove every from: u32 {
    every next: u32 {
      every steps: Steps {
        if links.count(from, next) > 0 and links.leads_in(next, to, steps.count) {
          links.leads(from, to)
        }
      }
    }
  } by {
    leads_by(links, from, to, Steps { count: max(steps.count, 0) + 1 })
  }
}

// The induction that the rest follow from. If a set has `to`, and each end that's linked to one of
// its own, then it has every end that leads there.
internal proof fn holds_of_sources(links: Links, to: u32, holds: fn(u32) -> Bool) {
  require holds(to)
  require every from: u32 {
    every next: u32 {
      if links.count(from, next) > 0 and holds(next) { holds(from) }
    }
  }

  claim every from: u32 {
    if links.leads(from, to) { holds(from) }
  }

  prove every steps: Steps {
    every from: u32 {
      if links.leads_in(from, to, steps.count) { holds(from) }
    }
  } by {
    holds_within(links, to, holds, steps.count)
  }
}

proof fn holds_within(links: Links, to: u32, holds: fn(u32) -> Bool, steps: Int) {
  require holds(to)
  require every from: u32 {
    every next: u32 {
      if links.count(from, next) > 0 and holds(next) { holds(from) }
    }
  }

  claim every from: u32 {
    if links.leads_in(from, to, steps) { holds(from) }
  }

  decreases max(steps, 0)

  if steps > 0 { holds_within(links, to, holds, steps - 1) }
}

internal proof fn leads_through(links: Links, between: u32, to: u32) {
  require links.leads(between, to)
  claim every from: u32 {
    if links.leads(from, between) { links.leads(from, to) }
  }

  leads_on(links, to)
  holds_of_sources(links, between, end => links.leads(end, to))
}

// Any new way to an end goes by the new link.
proof fn new_ways(before: Links, after: Links, outer: u32, inner: u32, to: u32) {
  require after.adds(before, outer, inner)
  claim every from: u32 {
    if after.leads(from, to) {
      before.leads(from, to) or (before.leads(from, outer) and before.leads(inner, to))
    }
  }

  leads_to_itself(before, outer)
  leads_on(before, to)
  leads_on(before, outer)
  holds_of_sources(after, to, end => {
    before.leads(end, to) or (before.leads(end, outer) and before.leads(inner, to))
  })
}

internal proof fn adding_a_link(before: Links, after: Links, outer: u32, inner: u32) {
  require after.adds(before, outer, inner), before.has_no_loop(), not before.leads(inner, outer)
  claim after.has_no_loop()
  claim every end: u32 { before.leads(end, outer) or not after.leads(end, outer) }

  new_ways(before, after, outer, inner, outer)
  leads_on(before, outer)
  prove every from: u32 {
    every to: u32 { before.count(from, to) == 0 or not after.leads(to, from) }
  } by {
    new_ways(before, after, outer, inner, from)
    if before.leads(from, outer) { leads_through(before, from, outer) }
  }
}

internal proof fn removing_a_link(before: Links, after: Links, outer: u32, inner: u32) {
  require before.adds(after, outer, inner), before.has_no_loop()
  claim after.has_no_loop()
  claim every to: u32 {
    every from: u32 { before.leads(from, to) or not after.leads(from, to) }
  }

  prove every to: u32 {
    every from: u32 { before.leads(from, to) or not after.leads(from, to) }
  } by {
    leads_on(before, to)
    holds_of_sources(after, to, end => before.leads(end, to))
  }
}
