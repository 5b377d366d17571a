// Delivers a message in one pass over its side table, and walks back over it if an entry is
// refused.

part of kernel

// A delivery that's under way. With the message's entries, it says all that has to be undone.
type Delivery {
  sender: Process,
  receiver: Process,
  slots_before: Size,
  serial_before: Serial,
  arrivals: List<Arrival> = [],

  // The resources whose handles were moved into unknown fields. Closing one can't be undone, so it
  // waits until every entry has been accepted.
  unwanted: List<u32> = [],
}

// Moves or duplicates each handle of the message into the receiver, and rewrites its number where
// it lies. A handle outside the receiver's layout is closed instead, and its number becomes 0.
// The bytes go into the result without being copied, which leaves the message empty.
// If it's refused, the message and both processes are exactly as they were.
pub fn Kernel.deliver(
  edit self,
  sender: Process,
  edit message: Message,
  receiver: Process,
  layout: Layout,
) -> Received fails Refusal {
  tested claim if fails {
    identical(self, old self) and identical(message, old message)
  }

  // A handle arrives only where the side table has one and the receiver expects one. It has no
  // right that the sender's handle lacked.
  claim if succeeds {
    every offset: Int {
      if result.handle_at(offset) is some(handle) {
        layout.covers(offset) and any entry in old message.entries {
          entry.offset == offset and entry.handle.rights.includes(handle.rights)
        }
      }
    }
  }

  // The sender really held each handle that it named, with those rights.
  claim if succeeds and sender != receiver {
    every entry in old message.entries { (old self).holds(sender, entry.handle) }
  }

  // Ordinary data arrives as it was sent.
  claim if succeeds {
    result.bytes.size == old message.bytes.size and every at, byte in old message.bytes {
      result.bytes[at] == byte
        or any entry in old message.entries { entry.offset <= at < entry.offset + 4 }
    }
  }

  _ = @table_of(sender)
  slots_before = @table_of(receiver).slot_count()
  var delivery = Delivery { sender, receiver, slots_before, serial_before: @next_serial }
  delivery.arrivals.reserve(message.entries.size)

  var previous_end: Size = 0, cursor: Size = 0
  for index, entry in message.entries {
    invariant every arrival in delivery.arrivals {
      layout.covers(arrival.offset) and any earlier in message.entries {
        earlier.offset == arrival.offset and earlier.handle.rights.includes(arrival.handle.rights)
      }
    }

    invariant every handle: Handle {
      if sender != receiver and @holds(sender, handle) { (old self).holds(sender, handle) }
    }

    is_known = layout.knows(entry.offset, edit cursor)
    fault = entry.fault(message.bytes, previous_end)
      else @translate(edit delivery, entry, is_known, edit message.bytes)

    if fault is some(reason) {
      @undo(edit delivery, message.entries[..index], edit message.bytes)
      fail Refusal { reason, offset: entry.offset }
    }

    previous_end = entry.offset + handle_size
  }

  for id in delivery.unwanted { @pool.release(id) }
  message.entries.clear()
  Received.new(receiver, message.bytes.take(), take delivery.arrivals)
}

// Carries out an entry that has no fault of its own, or changes nothing and returns why it can't.
fn Kernel.translate(
  edit self,
  edit delivery: Delivery,
  entry: Entry,
  is_known: Bool,
  edit bytes: [u8],
) -> Reason? {
  id = @running(delivery.sender).get(entry.handle) else return :bad_handle

  // This comes first, so that a full process can still move a handle to itself.
  if entry.transfer is :move { _ = @running(delivery.sender).remove(entry.handle) }

  if not is_known {
    if entry.transfer is :move { delivery.unwanted.push(id) }
    bytes.store_le32(entry.offset, 0)
    return none
  }

  serial = @next_serial
  handle = @running(delivery.receiver).insert(id, entry.rights, serial) else {
    if entry.transfer is :move { @running(delivery.sender).restore(entry.handle, id) }
    return :table_full
  }

  @next_serial += 1
  if entry.transfer is :duplicate { @pool.retain(id) }
  bytes.store_le32(entry.offset, handle.number)
  delivery.arrivals.push(Arrival { offset: entry.offset, handle })
  none
}

// Reverses the entries that were carried out, newest first. It can't be refused, since each handle
// goes back into the slot that it left.
fn Kernel.undo(edit self, edit delivery: Delivery, done: [Entry], edit bytes: [u8]) {
  for entry in reverse done {
    if delivery.arrivals.last() is some(arrival) and arrival.offset == entry.offset {
      id = @running(delivery.receiver).remove(arrival.handle)
      delivery.arrivals.pop()
      match entry.transfer {
        :move => @running(delivery.sender).restore(entry.handle, id)
        :duplicate => @pool.release(id)
      }
    } else if entry.transfer is :move {
      id = delivery.unwanted.pop() else panic("a moved handle either arrived or is unwanted")
      @running(delivery.sender).restore(entry.handle, id)
    }

    bytes.store_le32(entry.offset, entry.handle.number)
  }

  @running(delivery.receiver).shrink_to(delivery.slots_before)
  @next_serial = delivery.serial_before
}

fn Kernel.running(self, process: Process) -> edit HandleTable {
  @tables[process.index] else panic("deliver has checked that both processes are running")
}
