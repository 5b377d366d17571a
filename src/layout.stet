// The parts of a message in which a receiver expects handles.

pub module

import ./message { Message, handle_size }

// The bytes from start up to end. In a plain range, data and handles may mix. Otherwise they're
// slots, side by side, and a slot is four bytes that hold only a handle.
pub data Field { start: Size, end: Int, is_slots: Bool = false }
  where start <= end and (not is_slots or (end - start) % handle_size == 0)

// One slot.
pub fn Field.at(offset: Size) -> Field {
  claim result.start == offset and result.end == offset + 4
  claim every at: Int { result.has_slot(at) == (at == offset) }

  Field.array(offset, 1)
}

// This many slots, side by side. They may go on past the end of a message.
pub fn Field.array(offset: Size, count: Size) -> Field {
  claim never panics
  claim result.start == offset and result.end == offset + 4 * count
  claim every at: Int {
    result.has_slot(at) == ((at - offset) % 4 == 0 and 0 <= (at - offset) / 4 < count)
  }

  Field { start: offset, end: offset + count * handle_size, is_slots: true }
}

// `fields` leaves out those that are inside a wider one, so the slots need a list of their own.
pub type Layout { fields: List<Field>, arrays: List<Field> }
  claim are_in_order(@fields) and are_in_order(@arrays)
  claim every array in @arrays { array.is_slots }
  claim every offset: Int {
    if @has_slot(offset) { @covers(offset) }
  }

// For a receiver that accepts a handle anywhere, such as one that only forwards messages.
pub const anywhere: Layout = Layout { fields: [Field { start: 0, end: 1 << 56 }], arrays: [] }

// It covers every place where any message could have a handle, and has no slot.
pub proof fn anywhere_covers_all(message_size: Size, offset: Int) {
  claim if 0 <= offset and offset + 4 <= message_size { anywhere.covers(offset) }
  claim not anywhere.has_slot(offset)
}

// The fields may be in any order, and may overlap.
pub fn Layout.of(fields: [Field]) -> Layout {
  claim every field in result.fields { fields.has(field) }
  claim every offset: Int {
    result.covers(offset) == any field in fields { field.covers(offset) }
  }

  claim every offset: Int {
    result.has_slot(offset) == any field in fields { field.has_slot(offset) }
  }

  var kept = List<Field>()
  sorted = fields.sorted_by(field => field.start)
  for index, field in sorted {
    invariant every earlier in sorted[..index] {
      any wider in kept { wider.start <= earlier.start and earlier.end <= wider.end }
    }

    if kept.last() is some(last) and field.end <= last.end { continue }
    kept.push(field)
  }

  arrays = sorted.filter(field => field.is_slots)

  // Without this step, the claim about slots needs the prover's longer search.
  prove every array in arrays { fields.has(array) }
  Layout { fields: kept, arrays }
}

// Whether a handle at offset is wholly inside a field. The cursor starts at 0 and only moves
// forward, so the offsets have to be asked for in order.
internal fn Layout.knows(self, offset: Int, edit cursor: Size) -> Bool {
  claim if result { @covers(offset) }
  claim if @has_passed(old cursor, offset) {
    result == @covers(offset) and @has_passed(cursor, offset)
  }

  while cursor < @fields.size {
    field = @fields[cursor]
    if offset <= field.end - handle_size { return field.start <= offset }
    cursor += 1
  }

  false
}

// Returns the offset of the lowest slot that holds something other than a handle or zeros.
internal fn Layout.find_bad_slot(self, message: Message) -> Int? {
  proved require message.is_in_order()
  claim never panics
  claim terminates
  claim if result is some(offset) { @is_lowest_bad_slot(message, offset) }
  claim if result is none {
    every offset: Int { not @is_bad_slot(message, offset) }
  }

  // Arrays that overlap only share slots if they're aligned alike, so each alignment gets a pass.
  var lowest = message.bytes.size
  for alignment in 0..handle_size {
    invariant lowest == message.bytes.size or @is_bad_slot(message, lowest)
    invariant every offset: Int {
      if offset < lowest and offset % 4 < alignment { not @is_bad_slot(message, offset) }
    }

    if @find_aligned_bad_slot(message, alignment, lowest) is some(offset) { lowest = offset }
  }

  if lowest < message.bytes.size { lowest } else { none }
}

// The same, among the slots with one alignment that start before limit. Each is checked once,
// however many arrays it's in, and those from the limit on take no time.
fn Layout.find_aligned_bad_slot(self, message: Message, alignment: Int, limit: Size) -> Int? {
  proved require message.is_in_order() and limit <= message.bytes.size and 0 <= alignment < 4
  claim never panics
  claim terminates
  claim if result is some(offset) { offset < limit and @is_bad_slot(message, offset) }
  claim every offset: Int {
    if offset < (result else limit) and offset % 4 == alignment {
      not @is_bad_slot(message, offset)
    }
  }

  var next = alignment, cursor: Size = 0
  for index, array in @arrays {
    invariant 0 <= next <= limit + 3 and next % 4 == alignment and message.has_passed(cursor, next)
    invariant every offset: Int {
      if offset < next and offset % 4 == alignment { not @is_bad_slot(message, offset) }
    }

    invariant every done in @arrays[..index] {
      done.start % 4 != alignment or min(done.end, limit) <= next
    }

    if array.start >= limit { break }
    if array.start % handle_size != alignment { continue }
    next = max(next, array.start)
    while next < min(array.end, limit) {
      invariant array.start <= next <= limit + 3
        and next % 4 == alignment
        and message.has_passed(cursor, next)

      if not message.check_slot(next, edit cursor) { return next }
      next += handle_size
    }
  }

  none
}

// Whether a handle at offset is wholly inside a field, said plainly for claims.
pub spec fn Layout.covers(self, offset: Int) -> Bool {
  any field in @fields { field.covers(offset) }
}

pub spec fn Field.covers(self, offset: Int) -> Bool { @start <= offset and offset + 4 <= @end }

// Whether a slot starts at offset.
pub spec fn Layout.has_slot(self, offset: Int) -> Bool {
  any array in @arrays { array.has_slot(offset) }
}

pub spec fn Field.has_slot(self, offset: Int) -> Bool {
  @is_slots and @covers(offset) and (offset - @start) % 4 == 0
}

pub spec fn Layout.is_bad_slot(self, message: Message, offset: Int) -> Bool {
  @has_slot(offset) and not message.fits_slot(offset)
}

pub spec fn Layout.is_lowest_bad_slot(self, message: Message, offset: Int) -> Bool {
  @is_bad_slot(message, offset)
    and every lower: Int { lower >= offset or not @is_bad_slot(message, lower) }
}

// Whether the fields are in order of where they start.
spec fn are_in_order(fields: [Field]) -> Bool {
  every j in 0..fields.size {
    every i in 0..j { fields[i].start <= fields[j].start }
  }
}

// Whether the fields before the cursor all end too soon for a handle at offset.
internal spec fn Layout.has_passed(self, cursor: Int, offset: Int) -> Bool {
  every index, field in @fields { index >= cursor or field.end < offset + 4 }
}
