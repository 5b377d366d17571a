// The parts of a message in which a receiver expects handles.

pub module

import ./message { handle_size }

// The bytes from start up to end, which may hold one handle or a whole array of them.
pub data Field { start: Size, end: Size } where start <= end

// The field for a single handle.
pub fn Field.at(offset: Size) -> Field {
  claim result.start == offset and result.end == offset + 4

  Field { start: offset, end: offset + handle_size }
}

pub type Layout { fields: List<Field> }
  // The fields are in order of where they start.
  claim every j in 0..@fields.size {
    every i in 0..j { @fields[i].start <= @fields[j].start }
  }

// For a receiver that accepts a handle anywhere, such as one that only forwards messages.
pub const anywhere: Layout = Layout { fields: [Field { start: 0, end: 1 << 56 }] }

// It covers every place where any message could have a handle.
pub proof fn anywhere_covers_all(message_size: Size, offset: Int) {
  claim if 0 <= offset and offset + 4 <= message_size { anywhere.covers(offset) }
}

// The fields may be in any order, and may overlap.
pub fn Layout.of(fields: [Field]) -> Layout {
  claim every field in result.fields { fields.has(field) }
  claim every offset: Int {
    result.covers(offset) == any field in fields { field.covers(offset) }
  }

  var kept = List<Field>()
  sorted = fields.sorted_by(field => field.start)
  for index, field in sorted {
    invariant every earlier in sorted[..index] {
      any wider in kept { wider.start <= earlier.start and earlier.end <= wider.end }
    }

    if kept.last() is some(last) and field.end <= last.end { continue }
    kept.push(field)
  }

  Layout { fields: kept }
}

// Whether a handle at offset is wholly inside a field. The cursor starts at 0 and only moves
// forward, so the offsets have to be asked for in order.
internal fn Layout.knows(self, offset: Int, edit cursor: Size) -> Bool {
  claim if result { @covers(offset) }
  claim if @has_passed(old cursor, offset) {
    result == @covers(offset) and @has_passed(cursor, offset)
  }

  while cursor < @fields.size {
    field = @fields[cursor]
    if offset <= field.end - handle_size { return field.start <= offset }
    cursor += 1
  }

  false
}

// Whether a handle at offset is wholly inside a field, said plainly for claims.
pub spec fn Layout.covers(self, offset: Int) -> Bool {
  any field in @fields { field.covers(offset) }
}

pub spec fn Field.covers(self, offset: Int) -> Bool { @start <= offset and offset + 4 <= @end }

// Whether the fields before the cursor all end too soon for a handle at offset.
internal spec fn Layout.has_passed(self, cursor: Int, offset: Int) -> Bool {
  every index, field in @fields { index >= cursor or field.end < offset + 4 }
}
