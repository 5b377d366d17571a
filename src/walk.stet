// A breadth-first search that follows one link at a time, and stays within a band of levels.

import ./levels { Band, Levels, never_descend }
import ./links { Links, holds_of_sources }

// It has followed every link of the first `finished` ends that it has seen, and the first
// `followed` links of the next.
internal type Walk {
  internal readonly seen: Set<u32> = Set(),
  internal readonly finished: Size = 0,
  internal readonly followed: Size = 0,
}

internal fn Walk.new() -> Walk { Walk {} }

internal fn Walk.visit(edit self, end: u32) { @seen.add(end) }

internal fn Walk.is_done(self) -> Bool { @finished == @seen.size }

internal fn Walk.step(edit self, links: Links, levels: Levels, band: Band) {
  proved require @has_followed(links, levels, band) and not @is_done()
  claim @has_followed(links, levels, band)
  claim every end in old @seen { @seen.has(end) }
  claim every end in @seen {
    (old @seen).has(end) or any from in old @seen { links.count(from, end) > 0 }
  }

  if links.target(@seen.key_at(@finished), @followed) is some(end) {
    if levels.is_in(end, band) { @visit(end) }
    @followed += 1
  } else {
    @finished += 1
    @followed = 0
  }
}

// The claims above are written in terms of these definitions, which are never compiled.

// Whether the walk has stayed within the band, and has seen each end there that a link that it has
// followed leads to.
internal spec fn Walk.has_followed(self, links: Links, levels: Levels, band: Band) -> Bool {
  (@finished < @seen.size or (@finished == @seen.size and @followed == 0))
    and (every end in @seen { levels.is_in(end, band) })
    and (every index in 0..@finished {
      every to: u32 {
        links.count(@seen.key_at(index), to) == 0 or @seen.has(to) or not levels.is_in(to, band)
      }
    })
    and if @finished < @seen.size {
      every position, to in links.targets(@seen.key_at(@finished)) {
        position >= @followed or @seen.has(to) or not levels.is_in(to, band)
      }
    }
}

internal proof fn has_every_source(
  links: Links,
  levels: Levels,
  band: Band,
  seen: Set<u32>,
  from: u32,
  to: u32,
) {
  require never_descend(links, levels), levels.is_in(from, band), seen.has(to)
  require every next in seen {
    levels.is_in(next, band) and every each: u32 {
      links.count(each, next) == 0 or seen.has(each) or not levels.is_in(each, band)
    }
  }

  claim if links.leads(from, to) { seen.has(from) }

  holds_of_sources(links, to, end => seen.has(end) or levels.of(end) < band.lowest)
}

internal proof fn has_every_target(
  links: Links,
  levels: Levels,
  band: Band,
  seen: Set<u32>,
  to: u32,
) {
  require never_descend(links, levels), levels.is_in(to, band)
  require every each in seen {
    levels.is_in(each, band) and every next: u32 {
      links.count(each, next) == 0 or seen.has(next) or not levels.is_in(next, band)
    }
  }

  claim seen.has(to) or every end in seen { not links.leads(end, to) }

  if not seen.has(to) {
    holds_of_sources(links, to, end => not seen.has(end) and levels.of(end) <= band.highest)
  }
}
