// A message as its sender builds it, and the rules that each entry of its side table has to meet.

pub module

import ./handle_table { Handle }
import ./refusal { Reason }
import ./rights { Rights, may_duplicate, may_transfer }

// A handle's number takes this many bytes, little-endian, and needs no alignment.
pub const handle_size = 4

// Whether the sender gives its handle up, or keeps it.
pub type Transfer = move | duplicate

// Says that the bytes at offset hold this handle's number, and which rights the receiver gets.
pub data Entry { offset: Int, handle: Handle, transfer: Transfer, rights: Rights }

// A message owns none of the handles that it names, which stay the sender's until it's delivered.
// The sender may write anything in either field, since delivery trusts neither.
pub data Message { bytes: List<u8> = [], entries: List<Entry> = [] }

// Appends ordinary data.
pub fn Message.add_bytes(edit self, bytes: [u8]) {
  claim @bytes == old @bytes + bytes and @entries == old @entries

  @bytes.extend(bytes)
}

// Appends a handle. The receiver gets the rights that are given here, or else all that it has.
pub fn Message.add_handle(edit self, handle: Handle, transfer: Transfer, rights: Rights? = none) {
  spec granted = match rights {
    some(given) => given
    none => handle.rights
  }

  claim @entries
    == old @entries + [Entry { offset: old @bytes.size, handle, transfer, rights: granted }]
  claim @bytes.size == old @bytes.size + 4 and (old @bytes).is_prefix_of(@bytes)
  claim @bytes.le32(old @bytes.size) == handle.number

  @entries.push(Entry { offset: @bytes.size, handle, transfer, rights: rights else handle.rights })
  @bytes.put_le32(handle.number)
}

// Returns why this entry can't be delivered, apart from what the processes hold. The entry before
// it ends at previous_end.
internal fn Entry.fault(self, bytes: [u8], previous_end: Size) -> Reason? {
  claim never panics
  claim (result is none)
    == (@offset >= previous_end and bytes.le32(@offset) == @handle.number and @is_permitted())

  if not 0 <= @offset <= bytes.size - handle_size { return :out_of_bounds }
  if @offset < previous_end { return :out_of_order }
  if bytes.load_le32(@offset) != @handle.number { return :not_a_handle }

  needed = match @transfer {
    :move => may_transfer
    :duplicate => may_transfer.plus(may_duplicate)
  }

  if @handle.rights.includes(needed.plus(@rights)) { none } else { :missing_rights }
}

internal spec fn Entry.is_permitted(self) -> Bool {
  @handle.rights.includes(@rights)
    and @handle.rights.includes(may_transfer)
    and (@transfer is :move or @handle.rights.includes(may_duplicate))
}
