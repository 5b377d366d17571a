import random

test "a link lasts until its last handle has gone" {
  var nesting = Nesting.new()
  for _ in 0..2 { nesting.add(1, 2) }
  nesting.remove(1, 2)
  expect nesting.search_for_loop(2, [3, 1, 2]) == 1 and nesting.search_for_loop(1, [3, 2]) is none

  nesting.remove(1, 2)
  expect nesting.search_for_loop(2, [3, 1, 2]) == 2 and nesting == Nesting.new()
}

test "an end that's reached in 2^60 ways is searched once" {
  var nesting = Nesting.new()
  for outer in 0..240 {
    if outer / 2 == 59 { continue }  // This leaves two ladders, of 60 rungs each.
    for side in 0..2 { nesting.add(u32(outer), u32(outer / 2 * 2 + 2 + side)) }
  }

  expect nesting.search_for_loop(119, [120, 118, 0]) == 2
}

// Whether inner is outer, or waits in it at any depth.
fn is_within(links: [(u32, u32)], inner: u32, outer: u32) -> Bool {
  var found = [outer].list(), searched = 0
  while searched < found.size {
    for (from, to) in links {
      if from == found[searched] { found.push_unique(to) }
    }

    searched += 1
  }

  found.has(inner)
}

type Id = u32 where it < 12
type Step = send(Id, [Id; 3]) | remove(u8)

test "the two walks find the loop that a plain search does" (steps: List<Step>) {
  var nesting = Nesting.new(), links = List<(u32, u32)>()
  for step in steps {
    match step {
      :send(outer, chosen) => {
        ids = chosen.map(id => u32(id))
        first = ids.find_where(id => is_within(links, outer, id))
        expect nesting.search_for_loop(outer, ids) == first
        nesting.order_levels(outer, ids[..first else ids.size])
        for id in ids[..first else ids.size] {
          nesting.add(outer, id)
          links.push((outer, id))
        }
      }
      :remove(pick) => if not links.is_empty() {
        (outer, inner) = links.remove(pick % links.size)
        nesting.remove(outer, inner)
      }
    }
  }
}

// Most links here lead to a slightly higher id, so there are few loops and many long searches.
test "it's the same among ends whose levels have moved, and those end up at 0" (seed: Int) {
  var nesting = Nesting.new(), links = List<(u32, u32)>(), rng = random.new(seed)
  var has_moved = false
  for _ in 0..400 {
    if links.size > 120 {
      (outer, inner) = links.remove(rng.below(links.size))
      nesting.remove(outer, inner)
      continue
    }

    outer = u32(rng.below(40))
    ids = List.filled_by(2, _ => u32((outer + 38 + rng.below(12)) % 40))
    first = ids.find_where(id => is_within(links, outer, id))
    expect nesting.search_for_loop(outer, ids) == first
    nesting.order_levels(outer, ids[..first else ids.size])
    for id in ids[..first else ids.size] {
      nesting.add(outer, id)
      links.push((outer, id))
    }

    has_moved = has_moved or nesting.levels != Levels.new()
  }

  for (outer, inner) in links { nesting.remove(outer, inner) }
  expect has_moved and nesting == Nesting.new()
}
