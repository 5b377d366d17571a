# Reviews

## 2027-01-09, at 045b74c

**No bug found.** All of this was tried from a separate program that imports the package.

- 10,000 random programs of 600 steps, which sent, passed on, received, skipped and delivered
  resources that have a cleanup. No message arrived twice, or with other resources or rights. Each
  of 424,332 resources was cleaned up once, by the time that its processes had exited.
- 20,000 real files, passed on and then skipped, received or closed inside a nested end, with only
  64 descriptors allowed. None leaked.
- Entries and slices at negative and extreme offsets, fields at the largest sizes, a slice sent
  after its original was discarded, and a discard after its receiver's exit.
- Twenty ways to drop or alter a `Received`, copy a `Kernel`, forge a `Handle` or reach inside the
  package. The compiler refused them all.
- A million each of appended slices, fields, processes, reply ends, ends passed around a queue,
  duplicates of one end, and refusals of a 100 MB message. Each took under 3 s.

### For the owner to decide

README.md or NOTES.md names each of these gaps. They could hurt a user, the worst first.

1. **The search for a loop can take minutes, even if ends are nested only one deep.** Make a channel
   with ends X and Y, and leave a duplicate of Y waiting on each of n other channels, as for n
   workers that haven't started. Make an end B, at which n messages wait, each with its own reply
   end. Queue n messages that each carry a duplicate of B, and pass them all on X. The passes took
   0.7 s for n = 4,000, 11 s for 16,000 and 139 s for 50,000. That's 2.8 ms each, where a plain pass
   takes about 35 ns. Sends are as slow: 16,000 that joined two chains of 16,000 ends took 19 s.
   README.md's Speed section allows this, but the tickets say that long queues make these calls no
   slower, and here B's queue does. Is that acceptable?
2. **`pass_on` has a refusal that its ticket doesn't list.** Send a duplicate of C on C, and pass
   from S on S, its other end. The ticket says that the message goes back where it came from, but
   it's refused as `:loop` at offset 0. So a client can send a request that its router can't send
   back, and that stays first until the router skips or receives it. Refusing looks right, since C
   would wait in its own queue. This is the open question in NOTES.md.
3. **A handle that may only read can change its resource.** A worker with such a duplicate ran
   `kernel.resource(worker, handle, may_read) = 99`, and the client then read 99. Also, **plain data
   outside a slot can name a receiver's own handle.** With `anywhere`, a client sent the number of
   the worker's secret as data, and `find_handle` returned the secret. `handle_at` rightly gave
   none. The ticket that added slots kept both, so they need no new decision.

## 2027-01-09, at 0095951

**No bug found.** This review looked where the one above didn't.

- 3,300 random programs, of 3.2 million steps in all, ran from an importing program and on a new
  model in Python. Every reason, offset, handle number, byte and right agreed, for deliveries,
  slots, slices, channels and `pass_on`.
- Thirteen types of resource, since the proofs use only Int. They included optionals that are none,
  an empty record and a 64 KB array. The compiler refused a `Received` as a resource, and six other
  ways to lose one in a container or a generic function.
- A handle at offset 4,500,000,000, a message of 20 million handles, a layout of a million slots,
  and 3 million channels opened and closed beside up to a million others. Each took under 8 s.
- 5,000 tasks that shared one kernel, and cleanups that wait while their task's deadline passes.
- The project's tests as JavaScript and as Wasm, and README.md's two examples in a new project.
- The benchmark before channels, before `pass_on` and now. The older calls are about as fast.

### For the owner to decide

The worst is first. README.md names the gaps in 1 and 4, and promises nothing about 2 and 3.

1. **A panic that the kernel outlives leaves a received message's handles open.** Keep a kernel in
   a `shared type`. In `tasks.isolated`, receive a request that brings a resource and a reply end,
   and panic before discarding it. Both stayed open until the receiver exited, and the client's end
   didn't see its peer close, so a client would wait in vain. README.md mentions this only as "other
   than by a panic". In a server, where a panic ends just one request, these would pile up.
2. **`handles` takes as long as the most handles that the process ever held, and a sender can set
   that.** A server has the default limit, and holds one handle. A client delivers a million
   duplicates in one 4 MB message, by `anywhere`, and the server discards it. 10,000 calls of
   `handles(server)` then took 25 s, each returning one handle, where they take 0.14 ms without that
   message. After a process had opened and closed a million itself, 100,000 requests with one such
   call each took 222 s, and 20 ms without the burst. This is the nearest thing to a bug. I didn't
   count it, since a table that never shrinks is a usual design, and `handle_limit` bounds it.
3. **A queue keeps the memory of its longest backlog while its end is open.** Pass a backlog of a
   million empty messages along 20 channels, one channel at a time, and skip them at the last. With
   nothing waiting, the program still used 1.5 GB. With one channel it used 76 MB.
4. **Two kernels that get the same bytes from `Random` accept each other's handles.** With a
   provider that always gives the same bytes, as a repeatable simulation might, one kernel's process
   and handle read the other's resource, with no refusal. The ticket that added slots kept random
   ids, so this needs no new decision.
