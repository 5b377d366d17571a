# Reviews

## 2027-01-09, at 045b74c

**No bug found.** All of this was tried from a separate program that imports the package.

- 10,000 random programs of 600 steps, which sent, passed on, received, skipped and delivered
  resources that have a cleanup. No message arrived twice, or with other resources or rights. Each
  of 424,332 resources was cleaned up once, by the time that its processes had exited.
- 20,000 real files, passed on and then skipped, received or closed inside a nested end, with only
  64 descriptors allowed. None leaked.
- Entries and slices at negative and extreme offsets, fields at the largest sizes, a slice sent
  after its original was discarded, and a discard after its receiver's exit.
- Twenty ways to drop or alter a `Received`, copy a `Kernel`, forge a `Handle` or reach inside the
  package. The compiler refused them all.
- A million each of appended slices, fields, processes, reply ends, ends passed around a queue,
  duplicates of one end, and refusals of a 100 MB message. Each took under 3 s.

### For the owner to decide

README.md or NOTES.md names each of these gaps. They could hurt a user, the worst first.

1. **The search for a loop can take minutes, even if ends are nested only one deep.** Make a channel
   with ends X and Y, and leave a duplicate of Y waiting on each of n other channels, as for n
   workers that haven't started. Make an end B, at which n messages wait, each with its own reply
   end. Queue n messages that each carry a duplicate of B, and pass them all on X. The passes took
   0.7 s for n = 4,000, 11 s for 16,000 and 139 s for 50,000. That's 2.8 ms each, where a plain pass
   takes about 35 ns. Sends are as slow: 16,000 that joined two chains of 16,000 ends took 19 s.
   README.md's Speed section allows this, but the tickets say that long queues make these calls no
   slower, and here B's queue does. Is that acceptable?
2. **`pass_on` has a refusal that its ticket doesn't list.** Send a duplicate of C on C, and pass
   from S on S, its other end. The ticket says that the message goes back where it came from, but
   it's refused as `:loop` at offset 0. So a client can send a request that its router can't send
   back, and that stays first until the router skips or receives it. Refusing looks right, since C
   would wait in its own queue. This is the open question in NOTES.md.
3. **A handle that may only read can change its resource.** A worker with such a duplicate ran
   `kernel.resource(worker, handle, may_read) = 99`, and the client then read 99. Also, **plain data
   outside a slot can name a receiver's own handle.** With `anywhere`, a client sent the number of
   the worker's secret as data, and `find_handle` returned the secret. `handle_at` rightly gave
   none. The ticket that added slots kept both, so they need no new decision.
