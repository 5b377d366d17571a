// The definitions that the claims about deliveries and about channels share. None is compiled.

part of kernel

// Whether every entry of the side table is sound, whoever is to receive it.
pub spec fn Kernel.can_carry(self, sender: Process, message: Message) -> Bool {
  every index in 0..message.entries.size { @can_carry_entry(sender, message, index) }
}

spec fn Kernel.can_carry_entry(self, sender: Process, message: Message, index: Int) -> Bool {
  require 0 <= index < message.entries.size

  entries = message.entries
  entry = entries[index]
  message.bytes.le32(entry.offset) == entry.handle.number
    and (index == 0 or entries[index - 1].offset + 4 <= entry.offset)
    and @holds(sender, entry.handle)
    and not is_moved(entries[..index], entry.handle)
    and entry.is_permitted()
}

spec fn is_moved(entries: [Entry], handle: Handle) -> Bool {
  any entry in entries { entry.handle == handle and entry.transfer is :move }
}

// How many more handles the receiver holds after these entries.
spec fn room_taken(entries: [Entry], is_to_self: Bool, layout: Layout) -> Int {
  freed = if is_to_self { entries.count(entry => entry.transfer is :move) } else { 0 }
  entries.count(entry => layout.covers(entry.offset)) - freed
}

// Whether these entries are in order and don't overlap, and the last of them ends at previous_end.
spec fn lead_up_to(done: [Entry], previous_end: Int) -> Bool {
  previous_end == (if done.last() is some(last) { last.offset + 4 } else { 0 })
    and (every entry in done { 0 <= entry.offset and entry.offset + 4 <= previous_end })
    and every j in 0..done.size {
      every i in 0..j { done[i].offset + 4 <= done[j].offset }
    }
}

// Whether each resource's count is that of the handles that processes hold, plus its loose ones. A
// handle is loose while a call has it in hand, on its way into a process or a queue, or to be
// closed.
spec fn counts_agree<R: Owned>(processes: Processes, pool: Pool<R>, loose: [u32]) -> Bool {
  every id: Int {
    pool.count_of(id) == processes.count_of(id) + loose.count(each => each == id)
  }
}

// Whether, of the handles that there were before, just those that these entries moved have gone.
spec fn have_left(done: [Entry], sender: Process, before: Processes, now: Processes) -> Bool {
  every holder: Process {
    every handle: Handle {
      if handle.serial < before.next_serial {
        is_gone = holder == sender and is_moved(done, handle)
        now.target(holder, handle) == if is_gone { none } else { before.target(holder, handle) }
      }
    }
  }
}

// Whether each of these entries that's in a known field has brought a new handle, to the resource
// that `resource` gives for its index, and there's no other new handle.
spec fn have_arrived(
  arrivals: [Arrival],
  done: [Entry],
  resource: fn(Int) -> u32?,
  layout: Layout,
  receiver: Process,
  before: Processes,
  now: Processes,
) -> Bool {
  (every arrival in arrivals {
    layout.covers(arrival.offset)
      and not arrival.is_taken
      and now.holds(receiver, arrival.handle)
      and arrival.handle.serial >= before.next_serial
      and any entry in done { entry.offset == arrival.offset }
  })
    and (every index, entry in done {
      if layout.covers(entry.offset) {
        any arrival in arrivals {
          arrival.offset == entry.offset
            and arrival.handle.rights == entry.rights
            and now.target(receiver, arrival.handle) == resource(index)
        }
      }
    })
    and every holder: Process {
      every handle: Handle {
        if handle.serial >= before.next_serial and now.holds(holder, handle) {
          holder == receiver and any arrival in arrivals { arrival.handle == handle }
        }
      }
    }
}

// Whether the entries in unknown fields have left zeros, and only entries' bytes have changed.
spec fn has_written(done: [Entry], layout: Layout, before: [u8], now: [u8]) -> Bool {
  (every entry in done { layout.covers(entry.offset) or now.le32(entry.offset) == 0 })
    and now.size == before.size
    and every at, byte in before {
      now[at] == byte or any entry in done { entry.offset <= at < entry.offset + 4 }
    }
}

// Rewriting the handles' numbers doesn't change which slots are bad.
proof fn slots_fit_alike(layout: Layout, sent: Message, now: Message) {
  require now.entries == sent.entries and has_written(sent.entries, layout, sent.bytes, now.bytes)
  claim every offset: Int {
    layout.is_bad_slot(now, offset) == layout.is_bad_slot(sent, offset)
  }
}
