# Notes

## Open questions about the spec
- **Who holds a handle while its message is unsent?** Here the sender does, until delivery succeeds.
  So dropping an unsent or refused message closes nothing, and the sender can try again. Only a
  received message owns handles, and discarding it closes them.
- **What is a field that the receiver doesn't know?** The spec names no format. Here the receiver
  lists the byte ranges where it expects handles, and a handle that isn't wholly inside one of them
  is closed.

## Rules that must always hold
1. Either every handle is delivered, or both processes keep exactly what they had.
2. Ordinary data is never read as a handle, in a whole message or in a slice of one.
3. A receiver never gains a right that the sender didn't hold.
4. A delivered handle names the resource that the sender meant, and no other byte changes.
5. A handle in a field that the receiver doesn't know never reaches it.
6. Nothing leaks: a resource is closed when its last handle goes, and never before. That includes
   the handles left in a message that's discarded.
