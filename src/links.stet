// Links that lead one way from end to end, each of which can be made several times.

part link_paths

import ./peak { Peak }

// The ends that one end is linked to, and by how many handles.
type Targets { counts: Map<u32, Size> = Map(), peak: Peak = Peak.new() }

internal type Links { by_end: Map<u32, Targets> = Map() }
  claim every from: u32 {
    every to: u32 {
      @by_end.get(from) is none or @by_end[from].counts.get(to) != 0
    }
  }

internal fn Links.new() -> Links { Links {} }

internal fn Links.has_any(self, from: u32) -> Bool { @by_end.has(from) }

internal fn Links.has(self, from: u32, to: u32) -> Bool {
  @by_end.get(from) is some(targets) and targets.counts.has(to)
}

internal fn Links.add(edit self, from: u32, to: u32) {
  claim @adds(old self, from, to)

  @by_end.get_or_insert(from, Targets {}).counts.get_or_insert(to, 0) += 1
}

internal fn Links.remove(edit self, from: u32, to: u32) {
  proved require @count(from, to) > 0
  claim (old self).adds(self, from, to)

  edit targets = @by_end[from]
  targets.counts[to] -= 1
  if targets.counts[to] > 0 { return }

  targets.counts.swap_remove(to)
  if targets.counts.is_empty() {
    @by_end.swap_remove(from)
  } else if targets.peak.should_shrink(targets.counts.size) {
    targets.counts.shrink_to_fit()
  }
}

// Returns the end that from's link at this position leads to, or none after its last link.
internal fn Links.target(self, from: u32, position: Size) -> u32? {
  claim result == @targets(from).get(position)

  Targets { counts, .. } = try @by_end.get(from)
  if position < counts.size { counts.key_at(position) } else { none }
}

// The claims above are written in terms of these definitions, which are never compiled.

internal spec fn Links.count(self, from: u32, to: u32) -> Int {
  if @by_end.get(from) is some(targets) { targets.counts.get(to) else 0 } else { 0 }
}

// The ends that from's links lead to, by position.
internal spec fn Links.targets(self, from: u32) -> [u32] {
  claim every to: u32 { result.has(to) == (@count(from, to) > 0) }

  if @by_end.get(from) is some(targets) { targets.counts.keys() } else { [] }
}

internal spec fn Links.adds(self, other: Links, from: u32, to: u32) -> Bool {
  every a: u32 {
    every b: u32 {
      @count(a, b) == other.count(a, b) + Int(a == from and b == to)
    }
  }
}

spec data Steps { count: Int }

// Whether some number of links, which may be 0, lead from one end to the other.
internal spec fn Links.leads(self, from: u32, to: u32) -> Bool {
  opaque

  any steps: Steps { @leads_in(from, to, steps.count) }
}

spec fn Links.leads_in(self, from: u32, to: u32, steps: Int) -> Bool {
  decreases max(steps, 0)

  if steps <= 0 { return from == to }
  any next: u32 { @count(from, next) > 0 and @leads_in(next, to, steps - 1) }
}

internal spec fn Links.has_no_loop(self) -> Bool {
  opaque

  every from: u32 {
    every to: u32 { @count(from, to) == 0 or not @leads(to, from) }
  }
}
