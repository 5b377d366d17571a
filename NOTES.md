# Notes

## Open questions about the spec
- **Does a handle that lies across two slots of one array take room in the receiver?** The message
  is refused either way. Here an array is one field, so a full receiver refuses it as `:table_full`,
  as it would with a plain range there. The other way would be for an array to act just like its
  slots listed one by one, which gives `:bad_slot`.

## Rules that must always hold
1. Either every handle is delivered, or both processes keep exactly what they had. A delivery that's
   refused, for an entry or a slot, leaves the message as it was too, and closes no resource.
2. Ordinary data is never read as a handle, in a whole message or in a slice of one. When a message
   arrives, every slot that's wholly inside it reads as 0, or as the number of the handle that this
   message brought there.
3. A receiver never gains a right that the sender didn't hold and grant.
4. A delivered handle names the resource that the sender meant, and no other byte changes.
5. A handle in a field that the receiver doesn't know never reaches it.
6. Nothing leaks: a resource is closed when its last handle goes, and never before. That includes
   the handles left in a message that's discarded, however it ends.
7. A process, a handle or a received message of one kernel never acts on another.

## Other rules
- An unsent or refused message owns no handles, so dropping it closes nothing, and the sender can
  try again. A slice can only be queued past the discard of its original if you make the slice and
  then take its handles out of the original.
- The fields that a receiver knows are those in its layout.
- Entries take effect in order, and have to be in order of offset without overlapping. A message may
  duplicate a handle and then move it, but can't name it after it has been moved.
- Slots are checked after all of the entries. So a fault in any entry, or a full receiver, is the
  reason for a refusal even if a lower slot is bad.
- Slots that overlap at different offsets can only hold zeros, since a handle in one would overlap
  the other.
- An array's offset and count are each a `Size`, from 0 to 2^56.
- Asking for a right that the sender's handle lacks refuses the delivery. It isn't silently dropped.
- A handle in an unknown field is checked like any other, but takes no room in the receiver. If it
  was to be duplicated, the sender's own handle stays open.
- A handle that's closed as unknown, or taken out, leaves zeros, which are ordinary data from then on.
- Numbers start at 1, and the one that was freed last is reused first. A `Handle` that was closed or
  moved is refused from then on, even if its number has been reused.
- After a handle in a message has been closed, or moved on by a slice, the message still returns the
  stale `Handle`, and discarding it skips that one. Another slice that has it is refused on delivery,
  unless `take_handle` has removed it first.
- A process may send to itself, and can move a handle that way even when it's full.
- Dropping a kernel closes the resources that are still open.
- A `Process` is never reused, so the kernel keeps a few dozen bytes for each one that has exited.
