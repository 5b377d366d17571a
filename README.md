# handles

A Stet package that passes messages containing resource handles between simulated processes.

A message is bytes, with a side table that says where its handles lie. One pass over that table
checks it, moves or duplicates each resource, and rewrites the numbers for the receiver. Then
the receiver's slots are checked. If any entry or slot is refused, everything is undone. A message
can be delivered directly, or wait for its receiver in a channel.

Add it to a project with `stet add PATH/TO/THIS/FOLDER local/handles`, and put `may use Random`
below its entry in package.stet. Each kernel draws a random id, and nothing else is random.

```stet
import local/handles { Field, Kernel, Layout, Message, may_read }

fn main() {
  var kernel = Kernel<Text>.new()  // A resource can be any type of yours. Here it's a Text.
  client = kernel.spawn()
  server = kernel.spawn(handle_limit: 64)

  var message = Message {}
  message.add_bytes("show")
  message.add_handle(kernel.open(client, "report.txt"), :duplicate, may_read)  // At offset 4.
  message.add_handle(kernel.open(client, "preview"), :move)  // At offset 8.

  // The server only knows the slot at offset 4, so the preview is closed.
  arrived = kernel.deliver(client, edit message, server, Layout.of([Field.at(4)]))

  // consume discards the message afterward, even if the closure fails. `lent` is the kernel.
  kernel.consume(arrived, (edit lent, edit received) => {
    report = received.handle_at(4) else return
    Console.print("handle {report.number} is {lent.resource(server, report, may_read)}")
  })

  Console.print("{kernel.resource_count()} resource is open")
}
```
```text
handle 1 is report.txt
1 resource is open
```

demo/main.stet goes on to a refused delivery and a forwarded slice. Build and run it with
`stet build demo/main.stet -o tmp/demo && tmp/demo`.

## A request and its reply

A channel has two ends, and what's sent on one waits at the other, oldest first. An end is a
resource, so a request can carry the end that its reply should be sent on. This is demo/reply.stet.

```stet
import local/handles { Field, Handle, Kernel, Layout, Message, Process }
import local/handles { anywhere, may_read, may_write }

// A request is a slot for the end to reply on, and then a name. The reply is a slot for that file.
fn serve(edit kernel: Kernel<Text>, server: Process, requests: Handle) {
  arrived = kernel.receive(server, requests, Layout.of([Field.at(0)]))
  kernel.consume(arrived, (edit lent, edit request) => {
    reply_to = request.handle_at(0) else return
    var reply = Message {}
    reply.add_handle(lent.open(server, request.bytes[4..].utf8_lossy()), :move, may_read)
    lent.send(server, reply_to, edit reply)
  })
}

fn main() {
  var kernel = Kernel<Text>.new()
  (client, server) = (kernel.spawn(), kernel.spawn())

  // The server makes a channel, and gives the client one end by a direct delivery.
  (requests, far_end) = kernel.open_channel(server, capacity: 16)
  var greeting = Message {}
  greeting.add_handle(far_end, :move)
  greeted = kernel.deliver(server, edit greeting, client, anywhere)
  service = kernel.consume(greeted, (edit _, edit received) => received.take_handle(0)) else return

  // The client makes a channel for the reply, and sends one end with its request.
  (replies, reply_to) = kernel.open_channel(client, capacity: 1)
  var request = Message {}
  request.add_handle(reply_to, :move, may_write)
  request.add_bytes("report.txt")
  kernel.send(client, service, edit request)
  Console.print("{kernel.status(server, requests).waiting_count} request is waiting")

  // The reply outlives the server that sent it.
  serve(edit kernel, server, requests)
  kernel.exit(server)
  arrived = kernel.receive(client, replies, Layout.of([Field.at(0)]))
  kernel.consume(arrived, (edit lent, edit reply) => {
    file = reply.handle_at(0) else return
    Console.print("the reply brings {lent.resource(client, file, may_read)}")
  })
}
```
```text
1 request is waiting
the reply brings report.txt
```

## Serving requests that may panic

**A panic doesn't discard a message,** even inside `consume`. If the code that panics owns a
`Received`, and the kernel outlives it, that message's handles stay open in the receiver until you
close them or it exits. A client whose reply end is among them is never told that it's closed.

So receive and discard a request outside its isolation, and only lend it to the code that may panic.
Here `Host` holds the kernel that the tasks share. demo/isolated.stet has the whole program.

```stet
shared port Shared = Host { next_request, reply, discard }

fn Host.next_request(edit self) -> Received fails Refusal {
  @kernel.receive(@server, @requests, anywhere)
}

fn Host.reply(edit self, to: Handle, take reply: Message) fails Refusal {
  @kernel.send(@server, to, edit reply)
}

fn Host.discard(edit self, take request: Received) { @kernel.discard(request) }

// The isolated code only borrows the request, so a panic there can't lose it.
fn serve(answer: concurrent fn(Received) fails Refusal) {
  request = Shared.next_request()
  tasks.isolated(() => answer(request)) catch why { Log.line("a request failed: {why}") }
  Shared.discard(request)
}
```

- After a panic, the request's reply end closes, and the client's `receive` is refused as `:closed`.
  Leaving out the `discard` still doesn't compile.
- Only the message's own handles are closed. Any that `answer` has opened or received stay open.
- `answer` can read or slice the request, but can't take a handle out. To keep one, deliver a slice
  to the server itself.
- Keep a request's code out of `Host`'s methods, since a panic in one that edits ends the program.
  And don't put `serve` itself under a limit that can stop it, since it would lose the message too.

## The calls

| Call | What it does |
|-|-|
| `kernel.spawn(limit)`, `exit(process)` | Starts a process, or ends it and closes its handles. |
| `kernel.open(process, resource, rights)`, `close(process, handle)` | A resource is dropped with its last handle, which runs its cleanup if it has one. |
| `kernel.resource(process, handle, needs)` | Returns the resource to read or change, if the handle has those rights. |
| `kernel.handles(process)`, `find_handle(process, number)`, `resource_count()` | Say what's open. |
| `message.add_bytes(bytes)`, `add_handle(handle, transfer, rights)` | Build a message. Its `bytes` and `entries` can also be written directly. |
| `kernel.deliver(sender, edit message, receiver, layout)` | Returns a `Received` and leaves the message empty, or fails and changes nothing. |
| `Layout.of(fields)`, `anywhere` | Where the receiver expects handles. Fields may overlap, and come in any order. |
| `Field.at(offset)`, `Field.array(offset, count)` | One slot, or 0 or more side by side. A slot is four bytes that hold only a handle. |
| `Field { start, end }` | A plain range, in which data and handles may mix, as they may in `anywhere`. |
| `received.bytes`, `handle_at(offset)`, `handle_offsets()` | Read a message. Only the side table says what's a handle. |
| `received.take_handle(offset)` | Takes a handle out, so that it outlives the message. |
| `received.slice(start, end, transfer)`, `append_slice(…, edit message)` | Put part of it in a message to forward. A slice can't cut a handle in two. |
| `kernel.discard(received)`, `consume(received, closure)` | End it, and close the handles that are left in it. |
| `kernel.open_channel(process, capacity)` | Returns a handle with all rights to each end. Up to `capacity` messages can wait each way. |
| `kernel.send(sender, end, edit message)` | Needs `may_write`. Leaves the message empty, and moved handles leave the sender at once. |
| `kernel.receive(receiver, end, layout)` | Needs `may_read`, as the next three do. Returns the oldest message as `deliver` would. If it's refused, the message stays first. |
| `kernel.status(process, end)` | Returns a `Status`, with `waiting_count` and `is_peer_closed`. |
| `kernel.peek(process, end)` | Lends the oldest message's bytes, with zeros where its handles lie, so that you can choose a layout. |
| `kernel.skip(process, end)` | Throws the oldest message away and closes its handles, so that a bad one can't block the queue. |
| `kernel.pass_on(process, incoming, outgoing)` | Takes the oldest message at `incoming`, and sends it on `outgoing` just as it is. The process gains and loses no handle, so it needs no room and no layout. If it's refused, the message stays first. |

- Every call that fails does so with a `Refusal`, which has a reason and, if it applies, an offset.
- A handle's number is 4 bytes, little-endian, at any offset. 0 means no handle.
- A slot has to hold a handle that the side table lists at exactly that offset, or else four zeros
  that no listed handle overlaps. That goes for a slot inside a wider range too. Bytes past the
  message's end count as zeros, so an older sender's message may be shorter. Anything else is
  refused as `:bad_slot`, at the lowest such slot, unless there's another reason to refuse the
  message.
- **Only a number in a slot can be trusted,** and given to `find_handle`. In a plain range or
  `anywhere`, a sender can write plain data that names any of the receiver's own handles, so use
  `handle_at` or `take_handle` there. Once you close a slot's handle or move it on, its number may
  be reused like any other.
- Sending a handle needs `may_transfer`, and `:duplicate` also needs `may_duplicate`. `may_read`,
  `may_write` and 28 `Rights.custom(n)` mean what you ask of `resource`. It doesn't stop you from
  changing a resource when you only asked for `may_read`.
- A `Message` owns no handles: they're the sender's until it's delivered or sent. So deliver or send
  a slice before you discard the message that it came from. A message that waits owns what it
  carries.
- A call on a channel checks the process, the handle, its kind and its rights, in that order. It
  refuses an ordinary resource as `:wrong_kind`, and `resource` refuses an end so. Each end counts
  as one resource.
- `send` is refused, in this order: as `:closed` if the other end is, as `:queue_full`, for a fault
  in the side table, or as `:loop`. A loop is an end that would wait in its own queue, directly or
  inside other ends, and the offset is the first such handle's. A message may carry the end that
  it's sent on. Room and slots are checked only on receiving.
- With nothing waiting, `receive`, `peek` and `skip` are refused as `:empty`, or as `:closed` if the
  other end is. No call blocks.
- `pass_on` needs `may_read` and `may_transfer` at `incoming`, and then `may_write` at `outgoing`.
  The handles inside the message need no right to transfer, since whoever may transfer `incoming`
  could give away the whole queue. Next it's refused, in this order: as `receive` is if nothing
  waits, as `:closed` if `outgoing`'s other end is, as `:queue_full`, or as `:loop`, as a send would
  be. Only a loop has an offset.
- Naming one end twice in `pass_on` sends the message back where it came from. Naming the two ends
  of one channel puts it last in its own queue, even if that's full.
- An end closes with its last handle, and the messages that wait at it are thrown away, however
  deeply ends are nested. What was sent on it can still be received.
- A `Process` or a `Handle` of another `Kernel` is refused, and `discard` or `consume` panics if
  it's given another kernel's `Received`. Two kernels that have made n handles between them could
  only be confused by a chance of about n in 2^62. A `Kernel` can't be copied, since the two would
  share an id. If you provide your own `Random`, don't restart it from one seed for each kernel.

## Speed

Building, delivering and discarding a message took about 45 ns with one handle, and 20 ns for each
handle with 64 or 10,000. With a million it took 45 ns for each. Checking a slot added about
5 ns. Delivery never copies the bytes or reads data outside the slots, and slots past the message's
end take no time. A slice copies its own bytes once. bench/main.stet times this.

A message that goes through a channel took about twice as long as one that's delivered directly.
Sending, receiving and peeking don't copy the bytes, or read any other message in the queue, and
capacity takes no memory until it's used.

Passing a message on took about 40 ns with one handle, and 5 ns for each handle with 10,000 or more.
It doesn't copy the bytes or read any other message either.

When a message that carries an end is sent or passed on, it may be searched for a loop, both outward
from where it would wait and inward from what it carries. That takes as long as the smaller of the
two searches, and the kernel remembers which way round a long one found the ends. So sending ends
the same way again is quick, whether or not the earlier messages still wait. Joining two chains of
16,000 ends 16,000 times took 40 ms in all, with the setting up.

These can still be slow each time, but only if very many ends are nested both around the destination
and inside what's carried. bench/loops.stet times the first two with those chains.
- **A call that's refused as a loop** took 5 ms. A refusal changes nothing, so it isn't remembered.
- **Nesting two such ends each way by turns** took 5 ms for each send.
- **Another send can undo what was remembered,** and then the next one searches that far again. It
  may do so if it puts the destination inside another end, or another end inside what's carried,
  unless that other end is new and has little nested in or around it.

`handles` takes time for each handle that the process holds now, however high their numbers are.

## Memory

An end's memory follows what waits there now. A message takes about 80 bytes, beside its own bytes
and side table. A queue doubles as it grows, and gives back its spare room once three quarters of
its messages have gone. An empty one keeps about 5 KB at most.

Until it exits, a process keeps 24 bytes for each of the most handles that it has ever held at once,
counting those of a delivery that was refused. Its table doubles as it grows, so up to twice that
may be reserved. Only `handle_limit` bounds this, and by default that's 2^32 - 1. So give a limit to
a process whose senders you don't trust, or a message of a million handles leaves it with 24 MB.

A kernel keeps the room in its own tables for the most resources that have been open at once.

## What's proved

**A delivery,** of any message, however its side table was written, even from a process to itself:
- If it's refused, the message and the whole kernel are exactly as they were.
- It's accepted exactly when both processes are running, each entry of the side table is sound, the
  receiver has room for each handle as it arrives, and no slot is bad. An entry is sound if the
  bytes hold its handle's number, it starts after the one before ends, and the sender still holds
  the handle, with the rights to send it that way.
- It's refused as `:bad_slot` exactly when nothing but slots is wrong, and then the offset is the
  lowest bad slot's.
- When it arrives, each slot that's wholly inside it reads as 0, or as the number of the handle that
  it brought there. That's never the number of a handle that the receiver had before and still has.
- Each handle in a field of the `Layout` arrives as a new handle, with just the rights that were
  granted. It names the sender's resource, and its number is in the bytes.
- A handle in any other place leaves four zeros, and doesn't reach the receiver.
- The received message gives out no other handle, keeps its size, and has every other byte
  unchanged.
- The sender loses the handles that it moved, and the receiver gains those in the message. No
  process gains or loses any other, and nobody gains a right that the sender lacked.
- It always finishes.

**Channels:**
- A call that's refused leaves the whole kernel, and any message that it was given, exactly as they
  were.
- `open_channel` succeeds if there's room for both ends, and gives all rights to two new ones with
  the capacity that was asked for. An end keeps its capacity, and its other end until that closes.
- No end ever waits in its own queue, directly or inside other ends. That would be a loop.
- `send` is accepted exactly when the sender may write to the end, the other end is open and has
  room, each entry is sound, and none would make a loop. If a loop is all that's wrong, it's refused
  as `:loop`, at the first handle that would make one.
- What's sent goes last in the other end's queue, with just the message's resources, rights and
  data, and zeros where its handles lie. The sender loses the handles that it moved, and no process
  gains or loses any other.
- `receive`, `skip` and `pass_on` take just the oldest message. No other call removes or alters a
  message at an end that stays open. So messages are received in the order sent, each once at most.
  One that's passed on counts as sent at that point.
- `receive` is accepted exactly when the receiver may read at the end, a message waits, there's room
  for its handles in known fields, and no slot is bad. Each of those arrives as a new handle to the
  resource that was sent, with just the rights that were granted. The rest leave zeros, and every
  other byte is unchanged. No process gains or loses any other handle.
- In a message that's received, each slot that's wholly inside it reads as 0, or as the number of
  the handle that it brought there.
- `status` and `peek` say what's waiting, and `skip` changes no process's handles. All three need
  the right to read.
- `pass_on` is accepted exactly when the process may read and transfer `incoming` and write to
  `outgoing`, a message waits, `outgoing`'s other end is open and has room, and the message would
  make no loop there. A message that goes back into its own queue needs no room.
- If the process has those rights, a refused `pass_on` gives the first of the other reasons, in that
  order. Only a loop has an offset, which is that of the first handle that would make one.
- A message that's passed on leaves its queue and goes last at `outgoing`'s other end, with just the
  bytes, resources and rights that it had. No queue changes otherwise, no process gains or loses a
  handle, and no resource opens or closes.

**Resources and processes:**
- Between calls, a resource is open exactly while a process holds it, or it waits, however deeply,
  at an end that a process holds. `resource_count` is how many are open, and is 0 once every process
  has exited.
- No call changes an open ordinary resource, makes a handle name another resource, or revives a
  handle that has gone. Your own code can still change a resource that `resource` lends it.
- `open` adds one handle to the resource that it was given, and succeeds if there's room. `close`
  removes one. `exit` removes all of one process's, and `discard` those still in the message. None
  of them touches another handle that a process holds, and one that's refused leaves the kernel as
  it was. A refused `open` does drop the resource that it was given.
- `consume` calls `discard`, whether its closure returns or fails.
- `resource` returns the handle's own resource, exactly when the process holds the handle, it isn't
  an end, and it has the rights asked for. `handles` and `find_handle` give just what the process
  holds.
- Two kernels share no process or handle, unless their serial numbers overlap. Each kernel draws its
  id from 2^62 values, and gives its handles hidden serial numbers that count up from there.

**Messages and layouts:**
- `add_handle` records the handle, transfer and rights that it was given, at the right offset.
- A `Layout` covers just the handles that are wholly inside one of its fields, and `anywhere` covers
  all of any message.
- `Field.at` and `Field.array` have just the slots that were asked for, a `Layout` has just those of
  its fields, and `anywhere` has none.
- `take_handle` zeroes that handle's four bytes, and changes no other byte or handle.
- `slice` and `append_slice` give exactly the bytes that were asked for. They list each handle among
  those that hasn't been taken out, and no other, in place, with its rights and the transfer that
  was asked for. They're refused only if the range is outside the message or cuts a handle in two.
  They don't know if a handle has since been closed or moved, which delivery then refuses.

**Where the proofs stop:**
- They're checked with Int as the type of resource, and assume that memory doesn't run out.
- `consume` is proved only for the closures that this project gives it. The rules above on what "no
  call" or "no other call" does leave it out, so it's only tested that it does nothing but run your
  closure and discard the message.
- `deliver`, `close`, `exit`, `discard`, `open_channel`, `receive` and `skip` are proved not to
  panic, apart from overflowing a 63-bit count of handles, and the check at run time below. The
  rules about any other call hold if it doesn't panic.

The compiler refuses a program that copies a `Kernel`, or could drop a `Received` without discarding
it, other than by a panic (see Serving requests that may panic). Inside the package, it lets only
`discard` call the helper that ends one.

## What's checked at run time

`discard` and `consume` panic if the message came from a kernel with another id. Its handles then
stay open in their own kernel.

## What's only tested

- Each kernel gets a different id, among 2,000 kernels and in a test with generated inputs, and the
  panic above happens.
- A resource's cleanup runs when it's closed, even inside nested ends, and not during a refused
  delivery.
- The message that `consume` discards is the one that it was given, and its closure's failure
  reaches the caller.
- Which reason and offset a `Refusal` has, other than for a delivery's bad slot, a send's loop, or a
  `pass_on` whose two ends may be used.
- `send`, `pass_on` and their search for a loop end, and don't panic.
- The `serve` above discards each request, whether its code returns, fails, panics or is canceled,
  with several running at once.
- The 32 rights are all different.
- A million handles take linear time, and so do a million arrays that overlap. Slots past a
  message's end take none.
- Chains of 100,000 nested ends, and a queue of a million messages, are built and closed in a second
  or two. A message of 200 MB is passed on 200,000 times without being copied.
- `handles` does no more work for the handles that a process once held and has since lost.
- An end's memory follows what waits there, and where it waits. A backlog of a million that's passed
  along 20 channels takes about 170 MB.
- A send, a receive or a `pass_on` isn't slowed down by the length of the queues that the message
  leaves or joins. Ends that are sent one way, from one group of nested ends into another, take
  about as long each however large the groups are (see Speed).

Random programs, with and without channels, also run on the package and on a plain model, and are
compared after every step.
