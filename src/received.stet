// A message that has been delivered.

pub module

import ./handle_table { Handle }
import ./message { Entry, Message, Transfer, handle_size }
import ./processes { Process }
import ./refusal { Refusal }

// A handle of the receiver's, and where its number lies in the bytes.
internal data Arrival { offset: Size, handle: Handle, is_taken: Bool = false }

// A message that owns the handles that came in it, until they're taken out. A program that could
// drop one doesn't compile: it has to be given to the Kernel's discard or consume.
pub unique type Received {
  pub readonly receiver: Process,
  pub readonly bytes: List<u8>,
  arrivals: List<Arrival>,
} must finish
  claim are_in_place(@arrivals, @bytes)

internal fn Received.new(
  receiver: Process,
  take bytes: List<u8>,
  take arrivals: List<Arrival>,
) -> Received {
  proved require are_in_place(arrivals, bytes)

  Received { receiver, bytes, arrivals }
}

// Returns the handle whose number starts at offset, and leaves it in the message. For any other
// offset it returns none, whatever the bytes there look like.
pub fn Received.handle_at(self, offset: Int) -> Handle? {
  claim if result is some(handle) {
    @carries(offset, handle) and @bytes.le32(offset) == handle.number
  }

  claim every handle: Handle {
    if @carries(offset, handle) { result == handle }
  }

  @arrivals[try @find(offset)].handle
}

// Like handle_at, but the handle becomes the caller's to close. Zeros are left in its place.
pub fn Received.take_handle(edit self, offset: Int) -> Handle? {
  claim result == (old self).handle_at(offset) and @receiver == old @receiver
  claim every at: Int {
    every handle: Handle {
      @carries(at, handle) == (at != offset and (old self).carries(at, handle))
    }
  }

  claim @bytes.size == old @bytes.size and every at, byte in old @bytes {
    @bytes[at] == if result is not none and offset <= at < offset + 4 { 0 } else { byte }
  }

  edit arrival = @arrivals[try @find(offset)]
  arrival.is_taken = true
  @bytes.store_le32(offset, 0)
  arrival.handle
}

// Returns the offsets of the handles that haven't been taken, in order.
pub fn Received.handle_offsets(self) -> List<Int> {
  claim every i in 1..result.size { result[i - 1] < result[i] }
  claim every offset: Int {
    result.has(offset) == any handle: Handle { @carries(offset, handle) }
  }

  @arrivals.filter_map(arrival => if arrival.is_taken { none } else { Int(arrival.offset) })
}

// Returns a new message with the bytes from start up to end, and the handles that are still among
// them. Those stay in this message too, until the new one is delivered and moves them, so a slice
// that's dropped or refused loses nothing. Deliver it before this message is discarded.
pub fn Received.slice(self, start: Int, end: Int, transfer: Transfer) -> Message fails Refusal {
  claim succeeds == @can_slice(start, end)
  claim if succeeds {
    result.bytes == @bytes[start..end] and @is_listed(start, end, transfer, result.entries, 0)
  }

  var message = Message {}
  @append_slice(start, end, transfer, edit message)
  message
}

// Like slice, but appends to a message, such as one that has a header already.
pub fn Received.append_slice(self, start: Int, end: Int, transfer: Transfer, edit message: Message)
    fails Refusal {
  spec kept = old message.entries.size

  claim succeeds == @can_slice(start, end)
  claim if fails { identical(message, old message) }
  claim if succeeds { message.bytes == old message.bytes + @bytes[start..end] }
  claim if succeeds {
    (old message.entries).is_prefix_of(message.entries)
      and @is_listed(start, end, transfer, message.entries[kept..], old message.bytes.size)
  }

  if not 0 <= start <= end <= @bytes.size { fail Refusal { reason: :out_of_bounds } }
  arrivals = @arrivals[@cut(start)..@cut(end)]

  shift = message.bytes.size - start
  message.entries.reserve(arrivals.size)
  for Arrival { offset, handle, is_taken } in arrivals {
    if is_taken { continue }
    message.entries.push(Entry { offset: offset + shift, handle, transfer, rights: handle.rights })
  }

  message.add_bytes(@bytes[start..end])
}

// Ends the message. The caller has to close the handles that weren't taken.
internal fn Received.into_arrivals(take self) -> List<Arrival> {
  Received { arrivals, .. } = take self
  arrivals
}

// Returns how many arrivals start before offset, and fails if it's in the middle of a handle.
fn Received.cut(self, offset: Int) -> Int fails Refusal {
  claim fails == @splits(offset)
  claim if succeeds { result == @count_before(offset) }

  count = @count_before(offset)
  if @arrivals.get(count - 1) is some(last) and not last.is_taken {
    if offset < last.offset + handle_size { fail Refusal { reason: :splits_handle, offset } }
  }

  count
}

fn Received.count_before(self, offset: Int) -> Int {
  claim 0 <= result <= @arrivals.size
  claim every index, arrival in @arrivals { (index < result) == (arrival.offset < offset) }

  @arrivals.partition_point(arrival => arrival.offset < offset)
}

fn Received.find(self, offset: Int) -> Int? {
  index = @count_before(offset)
  arrival = try @arrivals.get(index)
  if arrival.offset == offset and not arrival.is_taken { index } else { none }
}

// The claims above are written in terms of these definitions, which are never compiled.

// The arrivals are in order and don't overlap, and the bytes hold the number of each that's left.
internal spec fn are_in_place(arrivals: [Arrival], bytes: [u8]) -> Bool {
  (every j in 0..arrivals.size {
    every i in 0..j { arrivals[i].offset + 4 <= arrivals[j].offset }
  })
    and every arrival in arrivals {
      arrival.is_taken or bytes.le32(arrival.offset) == arrival.handle.number
    }
}

// Whether this handle arrived at this offset, and hasn't been taken out.
pub spec fn Received.carries(self, offset: Int, handle: Handle) -> Bool {
  any arrival in @arrivals {
    arrival.offset == offset and arrival.handle == handle and not arrival.is_taken
  }
}

// The same, at any offset.
pub spec fn Received.owns(self, handle: Handle) -> Bool {
  any arrival in @arrivals { arrival.handle == handle and not arrival.is_taken }
}

// Whether an offset is in the middle of a handle.
pub spec fn Received.splits(self, offset: Int) -> Bool {
  any arrival in @arrivals {
    not arrival.is_taken and arrival.offset < offset < arrival.offset + 4
  }
}

pub spec fn Received.can_slice(self, start: Int, end: Int) -> Bool {
  0 <= start <= end <= @bytes.size and not @splits(start) and not @splits(end)
}

// Whether these are the entries for the bytes from start up to end, once those are put at `to` in
// another message. There's one for each handle, in order, with its rights and with this transfer.
pub spec fn Received.is_listed(
  self,
  start: Int,
  end: Int,
  transfer: Transfer,
  entries: [Entry],
  to: Int,
) -> Bool {
  (every entry in entries {
    to <= entry.offset <= to + (end - start) - 4
      and @carries(entry.offset - to + start, entry.handle)
      and entry.transfer == transfer
      and entry.rights == entry.handle.rights
  })
    and (every arrival in @arrivals {
      if start <= arrival.offset < end and not arrival.is_taken {
        any entry in entries { entry.offset - to == arrival.offset - start }
      }
    })
    and every i in 1..entries.size { entries[i - 1].offset + 4 <= entries[i].offset }
}
