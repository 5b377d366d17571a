// The parts of a message in which a receiver expects handles.

pub module

import ./message { handle_size }

// The bytes from start up to end, which may hold one handle or a whole array of them.
pub data Field { start: Size, end: Size } where start <= end

// The field for a single handle.
pub fn Field.at(offset: Size) -> Field { Field { start: offset, end: offset + handle_size } }

// No field is inside an earlier one, so both the starts and the ends are in order.
pub type Layout { fields: List<Field> }

// For a receiver that accepts a handle anywhere, such as one that only forwards messages.
pub const anywhere: Layout = Layout { fields: [Field { start: 0, end: 1 << 56 }] }

// The fields may be in any order, and may overlap.
pub fn Layout.of(fields: [Field]) -> Layout {
  claim every field in result.fields { fields.has(field) }

  var kept = List<Field>()
  for field in fields.sorted_by(field => field.start) {
    if kept.last() is some(last) and field.end <= last.end { continue }
    kept.push(field)
  }

  Layout { fields: kept }
}

// Whether a handle at offset is wholly inside a field. The cursor starts at 0 and only moves
// forward, so the offsets have to be asked for in order.
internal fn Layout.knows(self, offset: Int, edit cursor: Size) -> Bool {
  claim if result { @covers(offset) }

  while cursor < @fields.size {
    field = @fields[cursor]
    if offset <= field.end - handle_size { return field.start <= offset }
    cursor += 1
  }

  false
}

// Whether a handle at offset is wholly inside a field, said plainly for claims.
pub spec fn Layout.covers(self, offset: Int) -> Bool {
  any field in @fields { field.start <= offset and offset + 4 <= field.end }
}
