// A message that has been delivered.

import ./handle_table { Handle }
import ./kernel { Process }

// A handle of the receiver's, and where its number lies in the bytes.
internal data Arrival { offset: Size, handle: Handle, is_taken: Bool = false }

// A message that owns the handles that came in it, until they're taken out. A program that could
// drop one doesn't compile: it has to be given to the Kernel's discard or consume.
pub unique type Received {
  pub readonly receiver: Process,
  pub readonly bytes: List<u8>,
  arrivals: List<Arrival>,  // These are in order of offset, and don't overlap.
} must finish

internal fn Received.new(
  receiver: Process,
  take bytes: List<u8>,
  take arrivals: List<Arrival>,
) -> Received {
  Received { receiver, bytes, arrivals }
}

// Returns the handle whose number starts at offset, and leaves it in the message. For any other
// offset it returns none, whatever the bytes there look like.
pub fn Received.handle_at(self, offset: Int) -> Handle? {
  claim if result is some(handle) {
    any arrival in @arrivals {
      arrival.offset == offset and arrival.handle == handle and not arrival.is_taken
    }
  }

  @arrivals[try @find(offset)].handle
}

// Like handle_at, but the handle becomes the caller's to close. Zeros are left in its place.
pub fn Received.take_handle(edit self, offset: Int) -> Handle? {
  claim result == (old self).handle_at(offset)

  edit arrival = @arrivals[try @find(offset)]
  arrival.is_taken = true
  @bytes.store_le32(offset, 0)
  arrival.handle
}

// Returns the offsets of the handles that haven't been taken, in order.
pub fn Received.handle_offsets(self) -> List<Int> {
  @arrivals.filter_map(arrival => if arrival.is_taken { none } else { Int(arrival.offset) })
}

// Ends the message. The caller has to close the handles that weren't taken.
internal fn Received.into_arrivals(take self) -> List<Arrival> {
  Received { arrivals, .. } = take self
  arrivals
}

fn Received.find(self, offset: Int) -> Int? {
  index = @arrivals.partition_point(arrival => arrival.offset < offset)
  arrival = try @arrivals.get(index)
  if arrival.offset == offset and not arrival.is_taken { index } else { none }
}
