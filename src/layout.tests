type Place = Int where 0 <= it < 24

test "a layout knows the handles that are inside one field" (spans: List<(Place, Place)>) {
  fields = spans.map(((a, b)) => Field { start: min(a, b), end: max(a, b) })
  layout = Layout.of(fields)
  var cursor: Size = 0
  for offset in 0..28 {
    is_inside = fields.any(field => field.start <= offset and offset + 4 <= field.end)
    expect layout.knows(offset, edit cursor) == is_inside
  }
}

test "a handle that straddles two fields is in neither" {
  layout = Layout.of([Field.at(4), Field.at(0)])
  var cursor: Size = 0
  for offset in 0..10 {
    expect layout.knows(offset, edit cursor) == (offset is 0 | 4)
  }
}
