# Notes

## Open questions about the spec
- **Who holds a handle while its message is unsent?** Here the sender does, until delivery succeeds.
  So dropping an unsent or refused message closes nothing, and the sender can try again. Only a
  received message owns handles, and discarding it closes them.
- **What is a field that the receiver doesn't know?** The spec names no format. Here the receiver
  lists the byte ranges where it expects handles, and a handle that isn't wholly inside one of them
  is closed.
- **Can a program have several kernels?** The spec doesn't say. Here it can, and each draws a random
  id to tell its own handles from another's. So an importer has to grant `may use Random`, and a
  kernel can't be copied. The other way would be for the caller to pass in an id, and keep it unique.

## Rules that must always hold
1. Either every handle is delivered, or both processes keep exactly what they had.
2. Ordinary data is never read as a handle, in a whole message or in a slice of one.
3. A receiver never gains a right that the sender didn't hold and grant.
4. A delivered handle names the resource that the sender meant, and no other byte changes.
5. A handle in a field that the receiver doesn't know never reaches it.
6. Nothing leaks: a resource is closed when its last handle goes, and never before. That includes
   the handles left in a message that's discarded.
7. A process, a handle or a received message of one kernel never acts on another.

## Other rules
- Entries take effect in order, and have to be in order of offset without overlapping. A message may
  duplicate a handle and then move it, but can't name it after it has been moved.
- Asking for a right that the sender's handle lacks refuses the delivery. It isn't silently dropped.
- A handle in an unknown field is checked like any other, but takes no room in the receiver. If it
  was to be duplicated, the sender's own handle stays open.
- A handle that's closed as unknown, or taken out, leaves zeros, which are ordinary data from then on.
- Numbers start at 1, and the one that was freed last is reused first. A `Handle` that was closed or
  moved is refused from then on, even if its number has been reused.
- After a slice has moved a handle on, the original message still returns the stale `Handle`, and
  discarding it skips that one.
- A process may send to itself, and can move a handle that way even when it's full.
- If `open` is refused, the resource that it was given is dropped.
- A `Process` is never reused, so the kernel keeps a few dozen bytes for each one that has exited.
