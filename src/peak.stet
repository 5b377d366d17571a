// Says when a collection that's emptying should give back its spare memory.

// One that has never had more items than this keeps its memory, so a short queue needn't allocate.
const few_items = 32

// The most items that a collection has had since it was last shrunk.
internal type Peak { size: Size = 0 }

internal fn Peak.new() -> Peak { Peak {} }

// Whether to shrink, now that a removal has left so many items. Ask after every removal, and shrink
// if told to. It waits until three quarters have gone, so that only one item is moved for every
// three that are removed.
internal fn Peak.should_shrink(edit self, left: Size) -> Bool {
  claim never panics

  @size = max(@size, left)
  if @size <= few_items or left > @size / 4 { return false }
  @size = left
  true
}
