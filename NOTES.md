# Notes

## Open questions about the spec
None.

## Rules that must always hold
These hold whether a message is delivered directly, sent on a channel or passed on.

1. Either every handle goes across, or none does. A refused delivery or call on a channel changes no
   process, queue or message, and closes nothing.
2. Ordinary data is never read as a handle, in a whole message or in a slice of one. When a message
   arrives, every slot that's wholly inside it reads as 0, or as the number of the handle that this
   message brought there.
3. A handle that arrives names the resource that the sender meant, with just the rights that the
   sender held and granted. No byte changes but those of the handles' numbers.
4. A handle in a field that the receiver doesn't know never reaches it.
5. Nothing leaks: a resource is open exactly while a process holds it, or it waits, however deeply,
   at an end that a process holds. Once every process has exited, nothing is open. The handles left
   in a message are closed when it's discarded, however it ends. A program that could drop a message
   without discarding it, other than by a panic, doesn't compile.
6. A process, a handle or a received message of one kernel never acts on another.
7. A channel's messages are received in the order sent, each once at most. A message that's passed
   on counts from then on as sent on the second end.
8. An end never waits in its own queue, directly or inside other ends that wait there.

## Other rules
- Entries take effect in order. A message may duplicate a handle and then move it, but can't name it
  after it has been moved.
- Asking for a right that the sender's handle lacks refuses the message. It isn't silently dropped.
- A process may deliver to itself, and can move a handle that way even when it's full.
- A handle in an unknown field is checked like any other, but takes no room in the receiver. If it
  was to be duplicated, the sender's own handle stays open.
- The zeros that a handle leaves, when it's closed as unknown or taken out, are ordinary data.
- Slots that overlap at different offsets can only hold zeros, since a handle in one would overlap
  the other.
- An array is one field, so a handle that lies across two of its slots takes room. A full receiver
  refuses it as `:table_full`, and any other as `:bad_slot`.
- An array's offset and count are each a `Size`, from 0 to 2^56.
- Numbers start at 1, and the one that was freed last is reused first. A `Handle` that was closed or
  moved is refused from then on, even if its number has been reused.
- After a handle in a message has been closed, or moved on by a slice, the message still returns the
  stale `Handle`, and discarding it skips that one. A later slice has it too, unless `take_handle`
  has removed it first.
- To keep a slice past the discard of its original, make the slice and then take its handles out of
  the original.
- A handle that was granted without `may_transfer` can still wait and be received.
- A message that carries the end that it was sent on can't be passed back there. That's refused as
  `:loop`.
- When an end closes, the resources that only its messages held are closed before the call returns,
  in no promised order.
- Dropping a kernel closes the resources that are still open, including those that wait.
- A `Process` is never reused, so the kernel keeps a few dozen bytes for each one that has exited.
