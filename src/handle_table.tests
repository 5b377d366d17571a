import ./rights { all_rights, may_read }

test "numbers start at 1, and stop at the limit" {
  var handles = HandleTable.new(2)
  first = try handles.insert(70, all_rights, 1)
  second = try handles.insert(80, may_read, 2)
  expect (first.number, second.number) == (1, 2)
  expect handles.insert(90, all_rights, 3) is none
  expect handles.get(first) == 70 and handles.get(second) == 80
  expect handles.find(2) == second and handles.find(0) is none and handles.find(3) is none
  expect HandleTable.new(0).handles().is_empty()
}

test "a stale handle doesn't find the one that took its number" {
  var handles = HandleTable.new(1)
  stale = try handles.insert(70, all_rights, 1)
  expect handles.remove(stale) == 70 and handles.find(1) is none

  fresh = try handles.insert(80, all_rights, 2)
  expect fresh.number == stale.number
  expect handles.get(stale) is none and handles.handles() == [fresh]
}

type Step = insert | remove(u8)
type Change = inserted(Handle, Size) | removed(Handle, u32)

// Takes the steps, and returns what they changed. The serials are numbered from `first`.
fn run(edit handles: HandleTable, steps: [Step], first: Serial) -> List<Change> {
  var changes = List<Change>()
  for index, step in steps {
    (held, row_count) = (handles.handles(), handles.row_count())
    match step {
      :insert => {
        inserted = handles.insert(u32(first + index), all_rights, first + index)
        expect (inserted is none) == (held.size == handles.limit)
        if inserted is some(handle) { changes.push(:inserted(handle, row_count)) }
      }
      :remove(pick) => if not held.is_empty() {
        handle = held[pick % held.size]
        changes.push(:removed(handle, handles.remove(handle)))
      }
    }
  }

  changes
}

test "undoing changes in reverse leaves the table as it was" (
  setup: List<Step>,
  steps: List<Step>,
) {
  var handles = HandleTable.new(4)
  _ = run(edit handles, setup, 1)
  before = handles

  changes = run(edit handles, steps, 1 + setup.size)
  for change in reverse changes {
    match change {
      :inserted(handle, row_count) => _ = handles.retract(handle, row_count)
      :removed(handle, resource) => handles.restore(handle, resource)
    }
  }

  expect handles == before
}

test "a listing has just the handles that are held, and the number freed last is reused first" (
  steps: List<Step>,
) {
  var handles = HandleTable.new(100), held = List<Handle>(), freed = List<u32>()

  // Each step is taken twice, so that runs of vacant rows get longer.
  for index, step in List.filled(12, Step.insert) + steps.flat_map(step => [step, step]) {
    match step {
      :insert => if handles.insert(0, all_rights, 1 + index) is some(handle) {
        expect handle.number == (freed.pop() else u32(held.size + 1))
        held.push(handle)
      }
      :remove(pick) => if not held.is_empty() {
        handle = held.remove(pick % held.size)
        _ = handles.remove(handle)
        freed.push(handle.number)
      }
    }

    expect handles.handles() == held.sorted_by(handle => handle.number)
    expect handles.room_left() == 100 - held.size
  }
}
