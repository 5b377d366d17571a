// A run adds or removes this many items, one at a time.
type Run = add(u8) | remove(u8)

test "shrinking keeps the room near the size, and moves few items" (runs: List<Run>) {
  var peak = Peak.new(), size = 0, room = 0, removed = 0, moved = 0
  for run in runs {
    match run {
      :add(count) => size += count
      :remove(count) => for _ in 0..min(Int(count), size) {
        room = max(room, size)
        size -= 1
        removed += 1
        if peak.should_shrink(size) {
          room = size
          moved += size
        }

        expect room <= 1 + max(32, 4 * size) and 3 * moved <= removed
      }
    }
  }
}
