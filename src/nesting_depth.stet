// How deeply an end is nested, for the proof that each open end waits in one that's held. None of
// this is compiled.

part of nesting

// How many ends enclose this one, counting itself.
internal spec fn Nesting.depth(self, inner: u32) -> Int {
  opaque

  claim result >= 0

  range_list(0, 1 << 32).count(outer => u32.of(outer) is some(end) and @encloses(end, inner))
}

// An end is deeper than one that it waits at, so following ends outward has to stop somewhere.
internal proof fn Nesting.nests_deeper(self, outer: u32, inner: u32) {
  require @count(outer, inner) > 0
  claim @depth(outer) < @depth(inner) and not @encloses(inner, outer)
  claim every end: u32 {
    if @encloses(end, outer) { @encloses(end, inner) }
  }

  @encloses_by_steps(inner)
  leads_through(@inward, outer, inner)
  counts_fewer(
    range_list(0, 1 << 32),
    each => u32.of(each) is some(end) and @encloses(end, outer),
    each => u32.of(each) is some(end) and @encloses(end, inner),
    inner,
  )
}

proof fn counts_fewer(items: [Int], few: fn(Int) -> Bool, many: fn(Int) -> Bool, at: Int) {
  require 0 <= at < items.size, many(items[at]), not few(items[at])
  require every item in items { many(item) or not few(item) }
  claim items.count(few) < items.count(many)
}
