test "no right includes another" {
  var singles: List<Rights> = [may_transfer, may_duplicate, may_read, may_write]
  for number in 0..28 { singles.push(Rights.custom(number)) }

  for i, held in singles {
    expect all_rights.includes(held) and not no_rights.includes(held)
    for j, wanted in singles { expect held.includes(wanted) == (i == j) }
  }
}

test "a set includes what was added, and nothing that was removed" (start: Rights, change: Rights) {
  expect start.plus(change).includes(start) and start.plus(change).includes(change)
  expect start.includes(start.without(change))
  expect start.without(change).includes(change) == (change == no_rights)
  expect start.without(change).plus(change) == start.plus(change)
}
