// One process's handles. Every operation takes constant time, and can be undone exactly.

pub module

import ./rights { Rights, no_rights }

// Names an open resource in one process. The number is what a message's bytes hold. It's never 0,
// and it's reused once the handle has gone. The serial isn't reused, in any process, so a handle
// that's stale or belongs elsewhere finds nothing, whatever has its number now.
pub type Handle {
  pub readonly number: u32,
  pub readonly rights: Rights,
  internal readonly serial: Serial,
}

Handle is Equal

internal type Serial = Int where it > 0

// In an open slot, link is the resource's id. A vacant one has the serial 0, and links to the next
// vacant slot. A variant would say the same, but this takes only 16 bytes.
type Slot { serial: Int, rights: Rights, link: u32 }

// The handle numbered n is in slots[n - 1]. The chain of vacant slots ends at slots.size, which is
// where the table grows.
internal type HandleTable { limit: u32, slots: List<Slot>, first_vacant: u32 }

internal fn HandleTable.new(limit: u32) -> HandleTable {
  HandleTable { limit, slots: [], first_vacant: 0 }
}

// Returns the id of the handle's resource, if this table holds the handle.
internal fn HandleTable.get(self, handle: Handle) -> u32? {
  slot = try @slots.get(Int(handle.number) - 1)
  if slot.serial == handle.serial and slot.rights == handle.rights { slot.link } else { none }
}

internal fn HandleTable.find(self, number: u32) -> Handle? {
  claim if result is some(handle) { handle.number == number and @get(handle) is not none }

  slot = try @slots.get(Int(number) - 1)
  Handle { number, rights: slot.rights, serial: try Serial.of(slot.serial) }
}

// Returns every handle, in order of number.
internal fn HandleTable.handles(self) -> List<Handle> {
  var handles = List<Handle>()
  for number in 1..=@slots.size {
    if @find(u32(number)) is some(handle) { handles.push(handle) }
  }

  handles
}

// Returns none if the table is full.
internal fn HandleTable.insert(
  edit self,
  resource: u32,
  rights: Rights,
  serial: Serial,
) -> Handle? {
  claim if result is some(handle) { handle.rights == rights and @get(handle) == resource }
  claim if result is none { identical(self, old self) }

  if @first_vacant == @limit { return none }
  handle = Handle { number: @first_vacant + 1, rights, serial }
  if @first_vacant == @slots.size { @slots.push(vacant_slot(handle.number)) }
  @restore(handle, resource)
  handle
}

// Undoes the latest change, which has to be this handle's insert, and returns its resource's id.
// The table keeps the slot only if it's one of the first kept_slots.
internal fn HandleTable.retract(edit self, handle: Handle, kept_slots: Size) -> u32 {
  resource = @remove(handle)
  if handle.number > kept_slots { _ = @slots.pop() }
  resource
}

// Removes a handle that this table holds, and returns the id of its resource.
internal fn HandleTable.remove(edit self, handle: Handle) -> u32 {
  claim @get(handle) is none

  index = handle.number - 1
  slot = replace(edit @slots[index], vacant_slot(@first_vacant))
  @first_vacant = index
  slot.link
}

// Undoes the latest change, which has to be this handle's removal.
internal fn HandleTable.restore(edit self, handle: Handle, resource: u32) {
  require handle.number - 1 == @first_vacant

  slot = Slot { serial: handle.serial, rights: handle.rights, link: resource }
  @first_vacant = replace(edit @slots[@first_vacant], slot).link
}

internal fn HandleTable.slot_count(self) -> Size { @slots.size }

fn vacant_slot(next: u32) -> Slot { Slot { serial: 0, rights: no_rights, link: next } }
