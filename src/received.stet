// A message that has been delivered.

pub module

import ./handle_table { Handle }
import ./message { Entry, Message, Transfer, handle_size }
import ./processes { Process }
import ./refusal { Refusal }

// A handle of the receiver's, and where its number lies in the bytes.
internal data Arrival { offset: Size, handle: Handle, is_taken: Bool = false }

// A message that owns the handles that came in it, until they're taken out. A program that could
// drop one doesn't compile: it has to be given to the Kernel's discard or consume.
pub unique type Received {
  pub readonly receiver: Process,
  pub readonly bytes: List<u8>,
  arrivals: List<Arrival>,  // These are in order of offset, and don't overlap.
} must finish

internal fn Received.new(
  receiver: Process,
  take bytes: List<u8>,
  take arrivals: List<Arrival>,
) -> Received {
  Received { receiver, bytes, arrivals }
}

// Returns the handle whose number starts at offset, and leaves it in the message. For any other
// offset it returns none, whatever the bytes there look like.
pub fn Received.handle_at(self, offset: Int) -> Handle? {
  claim if result is some(handle) {
    any arrival in @arrivals {
      arrival.offset == offset and arrival.handle == handle and not arrival.is_taken
    }
  }

  @arrivals[try @find(offset)].handle
}

// Like handle_at, but the handle becomes the caller's to close. Zeros are left in its place.
pub fn Received.take_handle(edit self, offset: Int) -> Handle? {
  claim result == (old self).handle_at(offset)

  edit arrival = @arrivals[try @find(offset)]
  arrival.is_taken = true
  @bytes.store_le32(offset, 0)
  arrival.handle
}

// Returns the offsets of the handles that haven't been taken, in order.
pub fn Received.handle_offsets(self) -> List<Int> {
  @arrivals.filter_map(arrival => if arrival.is_taken { none } else { Int(arrival.offset) })
}

// Returns a new message with the bytes from start up to end, and the handles that are still among
// them. Those stay in this message too, until the new one is delivered and moves them, so a slice
// that's dropped or refused loses nothing. Deliver it before this message is discarded.
pub fn Received.slice(self, start: Int, end: Int, transfer: Transfer) -> Message fails Refusal {
  var message = Message {}
  @append_slice(start, end, transfer, edit message)
  message
}

// Like slice, but appends to a message, such as one that has a header already.
pub fn Received.append_slice(self, start: Int, end: Int, transfer: Transfer, edit message: Message)
    fails Refusal {
  claim if fails { identical(message, old message) }
  claim if succeeds { message.bytes == old message.bytes + @bytes[start..end] }

  // Each new entry is for a handle that's in this message, and keeps its place and its rights.
  claim if succeeds {
    every entry in message.entries[old message.entries.size..] {
      any arrival in @arrivals {
        not arrival.is_taken
          and entry.offset - old message.bytes.size == arrival.offset - start
          and entry.handle == arrival.handle
          and entry.rights == arrival.handle.rights
      }
    }
  }

  if not 0 <= start <= end <= @bytes.size { fail Refusal { reason: :out_of_bounds } }
  arrivals = @arrivals[@cut(start)..@cut(end)]

  shift = message.bytes.size - start
  message.entries.reserve(arrivals.size)
  for Arrival { offset, handle, is_taken } in arrivals {
    if is_taken { continue }
    message.entries.push(Entry { offset: offset + shift, handle, transfer, rights: handle.rights })
  }

  message.add_bytes(@bytes[start..end])
}

// Ends the message. The caller has to close the handles that weren't taken.
internal fn Received.into_arrivals(take self) -> List<Arrival> {
  Received { arrivals, .. } = take self
  arrivals
}

// Returns how many arrivals start before offset, and fails if it's in the middle of a handle.
fn Received.cut(self, offset: Int) -> Int fails Refusal {
  count = @count_before(offset)
  if @arrivals.get(count - 1) is some(last) and not last.is_taken {
    if offset < last.offset + handle_size { fail Refusal { reason: :splits_handle, offset } }
  }

  count
}

fn Received.count_before(self, offset: Int) -> Int {
  @arrivals.partition_point(arrival => arrival.offset < offset)
}

fn Received.find(self, offset: Int) -> Int? {
  index = @count_before(offset)
  arrival = try @arrivals.get(index)
  if arrival.offset == offset and not arrival.is_taken { index } else { none }
}
