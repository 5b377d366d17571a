# Notes

## Open questions about the spec
None.

## Rules that must always hold
1. Either every handle is delivered, or both processes keep exactly what they had. A delivery that's
   refused, for an entry or a slot, leaves the message as it was too, and closes no resource.
2. Ordinary data is never read as a handle, in a whole message or in a slice of one. When a message
   arrives, every slot that's wholly inside it reads as 0, or as the number of the handle that this
   message brought there.
3. A receiver never gains a right that the sender didn't hold and grant.
4. A delivered handle names the resource that the sender meant, and no other byte changes.
5. A handle in a field that the receiver doesn't know never reaches it.
6. Nothing leaks: a resource is open exactly while a process holds it, or it waits, however deeply,
   at an end that a process holds. Once every process has exited, nothing is open. The handles left
   in a message are closed when it's discarded, however it ends. A program that could drop a message
   without discarding it, other than by a panic, doesn't compile.
7. A process, a handle or a received message of one kernel never acts on another.
8. A channel's messages are received in the order sent, each once at most, with just the resources
   and rights that were sent. Rules 2 to 5 hold for them as they do for a direct delivery. A message
   that's passed on counts from then on as sent on the second end. It's still received once at most,
   with just the bytes, resources and rights that were first sent.
9. A refused call on a channel changes no process, queue or message, and closes nothing.
10. An end never waits in its own queue, directly or inside other ends that wait there.

## Other rules
- An unsent or refused message owns no handles, so dropping it closes nothing, and the sender can
  try again. A slice can only be queued past the discard of its original if you make the slice and
  then take its handles out of the original.
- The fields that a receiver knows are those in its layout.
- Entries take effect in order, and have to be in order of offset without overlapping. A message may
  duplicate a handle and then move it, but can't name it after it has been moved.
- Slots are checked after all of the entries. So a fault in any entry, or a full receiver, is the
  reason for a refusal even if a lower slot is bad.
- Slots that overlap at different offsets can only hold zeros, since a handle in one would overlap
  the other.
- An array is one field, so a handle that lies across two of its slots takes room. A full receiver
  refuses it as `:table_full`, and any other as `:bad_slot`.
- An array's offset and count are each a `Size`, from 0 to 2^56.
- Asking for a right that the sender's handle lacks refuses the delivery. It isn't silently dropped.
- A handle in an unknown field is checked like any other, but takes no room in the receiver. If it
  was to be duplicated, the sender's own handle stays open.
- A handle that's closed as unknown, or taken out, leaves zeros, which are ordinary data from then on.
- Numbers start at 1, and the one that was freed last is reused first. A `Handle` that was closed or
  moved is refused from then on, even if its number has been reused.
- After a handle in a message has been closed, or moved on by a slice, the message still returns the
  stale `Handle`, and discarding it skips that one. Another slice that has it is refused on delivery,
  unless `take_handle` has removed it first.
- A process may send to itself, and can move a handle that way even when it's full.
- A call on a channel checks the process, the handle, its kind and its rights, in that order.
- A send checks the whole side table before it looks for a loop, so a fault in a later entry is the
  reason even if an earlier one would make a loop. Room and slots are checked only on receiving.
- A pass that would make a loop is refused as `:loop`, after every other check, at the first such
  handle's offset. That also applies when one end is named twice, if the message carries the end
  that it was sent on.
- A handle that was granted without `may_transfer` can still wait, be passed on and be received.
- Passing a message on copies none of its bytes, and the length of neither queue makes it slower. If
  it carries an end, the check for a loop costs the same as in a send.
- When an end closes, the resources that only its messages held are closed before the call returns,
  in no promised order.
- Dropping a kernel closes the resources that are still open, including those that wait.
- A `Process` is never reused, so the kernel keeps a few dozen bytes for each one that has exited.
