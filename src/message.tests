import ./handle_table { HandleTable }
import ./rights { all_rights, may_read, may_write }

fn handle_with(rights: Rights) -> Handle {
  var handles = HandleTable.new(1)
  handles.insert(0, rights, 1) else panic("the table has room")
}

test "a handle's number goes in the bytes, and its offset in the side table" {
  handle = handle_with(all_rights)
  var message = Message {}
  message.add_bytes("abc")
  message.add_handle(handle, :move)
  message.add_handle(handle, :duplicate, may_read)

  expect message.bytes == ['a', 'b', 'c', 1, 0, 0, 0, 1, 0, 0, 0]
  expect message.entries == [
    Entry { offset: 3, handle, transfer: :move, rights: all_rights },
    Entry { offset: 7, handle, transfer: :duplicate, rights: may_read },
  ]
}

fn fault_at(offset: Int, previous_end: Size) -> Reason? {
  entry = Entry { offset, handle: handle_with(all_rights), transfer: :move, rights: may_read }
  entry.fault([9, 1, 0, 0, 0, 1, 0, 0, 0], previous_end)
}

test fault_at {
  1, 0               => none
  5, 5               => none
  0, 0               => :not_a_handle
  5, 6               => :out_of_order
  1, 9               => :out_of_order
  6, 0               => :out_of_bounds
  -1, 0              => :out_of_bounds
  Int.max_value(), 0 => :out_of_bounds
  Int.min_value(), 0 => :out_of_bounds
}

fn fault_with(held: Rights, transfer: Transfer, rights: Rights) -> Reason? {
  Entry { offset: 0, handle: handle_with(held), transfer, rights }.fault([1, 0, 0, 0], 0)
}

test fault_with {
  may_transfer.plus(may_read), :move, may_read            => none
  may_transfer.plus(may_read), :move, may_write           => :missing_rights
  all_rights.without(may_transfer), :move, may_read       => :missing_rights
  all_rights, :duplicate, all_rights                      => none
  all_rights.without(may_transfer), :duplicate, may_read  => :missing_rights
  all_rights.without(may_duplicate), :duplicate, may_read => :missing_rights
}
