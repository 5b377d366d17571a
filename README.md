# handles

This Stet package lets simulated processes send each other open resources, such as files, inside
their messages. It's for people who are writing an operating system's simulator, an emulator or a
sandbox for plug-ins, in which one party has to hand another a file without giving it access to
anything else. Either every resource in a message goes across or none does, and nothing leaks.

## The words that it uses

- A **kernel** is one value that holds all of the processes and all of the open resources. A
  **resource** is a value of any type that you choose.
- A **handle** is how a process names a resource. It has a small number, which means nothing in any
  other process, and some **rights**, such as to read the resource or to send it to others.
- A **message** is some bytes, among which are the numbers of the handles that it carries. Each
  number takes four bytes, and is rewritten for the receiver when the message arrives.
- A message's **side table** has an entry for each handle. The entry says at what offset the number
  lies, whether the sender **moves** the handle or keeps it and sends a **duplicate**, and which
  rights the receiver gets. Bytes that the side table doesn't list are ordinary data.
- A **layout** is the receiver's list of the **fields**, or ranges of bytes, in which it expects
  handles. A handle anywhere else is closed, and never reaches the receiver. The layout `anywhere`
  accepts a handle at any offset.
- A **slot** is a field of four bytes that may hold only a handle or zeros. A message with anything
  else there is refused, so the receiver can trust the number that it reads in a slot.

## Delivering a message

Add the package to your project with `stet add PATH/TO/THIS/FOLDER local/handles`, and put
`may use Random` below its entry in package.stet. Each kernel draws a random id, and nothing else is
random. Then put this in src/main.stet, and run it with `stet run src/main.stet`.

```stet
import local/handles { Field, Kernel, Layout, Message, may_read }

fn main() {
  var kernel = Kernel<Text>.new()  // A resource can be any type of yours. Here it's a Text.
  client = kernel.spawn()
  server = kernel.spawn(handle_limit: 64)

  var message = Message {}
  message.add_bytes("show")
  message.add_handle(kernel.open(client, "report.txt"), :duplicate, may_read)  // At offset 4.
  message.add_handle(kernel.open(client, "preview"), :move)                    // At offset 8.

  // The server only knows the slot at offset 4, so the preview is closed.
  arrived = kernel.deliver(client, edit message, server, Layout.of([Field.at(4)]))

  // consume discards the message afterward, even if the closure fails. `lent` is the kernel.
  kernel.consume(arrived, (edit lent, edit received) => {
    report = received.handle_at(4) else return
    Console.print("handle {report.number} is {lent.resource(server, report, may_read)}")
  })

  Console.print("{kernel.resource_count()} resource is open")
}
```
```text
handle 1 is report.txt
1 resource is open
```

`deliver` returns a `Received`, which owns the handles that came in it. You have to end it with
`discard` or `consume`, which close those that you haven't taken out with `take_handle`. A call that
can't be carried out fails with a `Refusal`, which has a reason and, if it applies, an offset.

Each example is also in this folder, where `stet run demo/deliver.stet` runs this one.
demo/main.stet goes on to a refused delivery and a forwarded slice.

## Sending a request on a channel

A **channel** lets a message wait until its receiver is ready. It has two **ends**, and what's sent
on one waits at the other, oldest first. An end is a resource, so a request can carry the end that
its reply should be sent on. This is demo/reply.stet.

```stet
import local/handles { Field, Handle, Kernel, Layout, Message, Process }
import local/handles { anywhere, may_read, may_write }

// A request is a slot for the end to reply on, and then a name. The reply is a slot for that file.
fn serve(edit kernel: Kernel<Text>, server: Process, requests: Handle) {
  arrived = kernel.receive(server, requests, Layout.of([Field.at(0)]))
  kernel.consume(arrived, (edit lent, edit request) => {
    reply_to = request.handle_at(0) else return
    var reply = Message {}
    reply.add_handle(lent.open(server, request.bytes[4..].utf8_lossy()), :move, may_read)
    lent.send(server, reply_to, edit reply)
  })
}

fn main() {
  var kernel = Kernel<Text>.new()
  (client, server) = (kernel.spawn(), kernel.spawn())

  // The server makes a channel, and gives the client one end by a direct delivery.
  (requests, far_end) = kernel.open_channel(server, capacity: 16)
  var greeting = Message {}
  greeting.add_handle(far_end, :move)
  greeted = kernel.deliver(server, edit greeting, client, anywhere)
  service = kernel.consume(greeted, (edit _, edit received) => received.take_handle(0)) else return

  // The client makes a channel for the reply, and sends one end with its request.
  (replies, reply_to) = kernel.open_channel(client, capacity: 1)
  var request = Message {}
  request.add_handle(reply_to, :move, may_write)
  request.add_bytes("report.txt")
  kernel.send(client, service, edit request)
  Console.print("{kernel.status(server, requests).waiting_count} request is waiting")

  // The reply outlives the server that sent it.
  serve(edit kernel, server, requests)
  kernel.exit(server)
  arrived = kernel.receive(client, replies, Layout.of([Field.at(0)]))
  kernel.consume(arrived, (edit lent, edit reply) => {
    file = reply.handle_at(0) else return
    Console.print("the reply brings {lent.resource(client, file, may_read)}")
  })
}
```
```text
1 request is waiting
the reply brings report.txt
```

## Passing a message on

`pass_on` takes the oldest message that waits at one end, and sends it on another just as it is. The
process that does so never holds the message's handles, so it needs no layout and no room for them.
This is demo/pass_on.stet.

```stet
import local/handles { Field, Handle, Kernel, Layout, Message, Process, anywhere, may_read }

// Makes a channel, and returns the end that each of the two processes holds.
fn connect(edit kernel: Kernel<Text>, first: Process, second: Process) -> (Handle, Handle) {
  (near, far) = kernel.open_channel(first, capacity: 16)
  var greeting = Message {}
  greeting.add_handle(far, :move)
  greeted = kernel.deliver(first, edit greeting, second, anywhere)
  given = kernel.consume(greeted, (edit _, edit received) => received.take_handle(0))
  (near, given else panic("the greeting has a handle"))
}

fn main() {
  var kernel = Kernel<Text>.new()
  (client, router, worker) = (kernel.spawn(), kernel.spawn(), kernel.spawn())
  (to_router, from_client) = connect(edit kernel, client, router)
  (to_worker, from_router) = connect(edit kernel, router, worker)

  var request = Message {}
  request.add_bytes("show")
  request.add_handle(kernel.open(client, "report.txt"), :move, may_read)
  kernel.send(client, to_router, edit request)

  // The router can read the bytes to choose a worker.
  if kernel.peek(router, from_client).starts_with("show") {
    kernel.pass_on(router, from_client, to_worker)
  }

  Console.print("the router holds only its {kernel.handles(router).size} ends")
  arrived = kernel.receive(worker, from_router, Layout.of([Field.at(4)]))
  kernel.consume(arrived, (edit lent, edit received) => {
    report = received.handle_at(4) else return
    Console.print("the worker shows {lent.resource(worker, report, may_read)}")
  })
}
```
```text
the router holds only its 2 ends
the worker shows report.txt
```

To forward just part of a message, receive it with `anywhere`, and call
`received.slice(start, end, :move)`. That gives a new message, which you deliver or send before you
discard the original.

## What's proved

These are the main promises. They're proved for any message, however its side table was written, and
whether it's delivered directly or goes through a channel.

- **It's all or nothing.** A refused message leaves both itself and the whole kernel as they were.
- **Data never becomes a handle.** A handle arrives only where the side table lists one and the
  layout expects one. A slot that's wholly inside the message reads as 0, or as the number of the
  handle that the message brought there.
- **Nobody gains a right.** A handle arrives as a new handle to the sender's resource, with just the
  rights that were granted, all of which the sender held.
- **Nothing else changes.** The sender loses the handles that it moved, and the receiver gains those
  that arrive. No process gains or loses any other. A handle outside the layout leaves four zeros,
  and the data arrives as it was sent.
- **Nothing leaks.** Between calls, a resource is open exactly while a process holds it, or it
  waits, however deeply, at an end that a process holds. Once every process has exited, none is
  open.
- **Channels keep their order.** Messages are received in the order sent, each once at most. One
  that's passed on counts as sent at that point, and keeps its bytes, resources and rights.
- **There are no loops.** No end ever waits in its own queue, directly or inside other ends.

It's also proved exactly when a message is accepted. An entry is sound if the bytes hold its
handle's number, it starts after the one before ends, and the sender still holds the handle, with
the rights to send it that way.

| Call | It's accepted exactly when |
|-|-|
| `deliver` | Both processes are running, each entry is sound, the receiver has room for each handle as it arrives, and no slot is bad. A process may deliver to itself. |
| `send` | The sender may write to the end, the other end is open and has room, each entry is sound, and none would make a loop. |
| `receive` | The receiver may read at the end, a message waits, there's room for its handles in known fields, and no slot is bad. |
| `pass_on` | The process has the rights to both ends, a message waits, the end that it would go to is open and has room, and it would make no loop there. A message that goes back into its own queue needs no room. |

The reason and offset of a refusal are proved for a delivery's bad slot, a send's loop, and a
`pass_on` whose two ends may be used. The smaller calls are proved too:
- `open`, `open_channel`, `close`, `exit` and `discard` add or remove just the handles that they
  should, and leave the kernel as it was if they're refused. `consume` calls `discard`, whether its
  closure returns or fails. `skip` takes just the oldest message, and changes no process's handles.
- `resource`, `handles`, `find_handle`, `resource_count`, `status` and `peek` report just what's
  there. `resource`, `status`, `peek` and `skip` refuse a handle that lacks the rights they need.
- No call changes an open ordinary resource, makes a handle name another resource, or revives a
  handle that has gone. An end keeps its capacity, and its other end until that closes.
- Two kernels share no process or handle, unless the hidden serial numbers of their handles overlap.
  Those count up from the kernel's id, which is drawn from 2^62 values.
- `add_handle` records what it was given. A `Layout` has just the ranges and slots of its fields.
  `take_handle` zeroes just that handle's bytes. A slice has just the bytes that were asked for and
  the handles left among them, and is refused only if it's outside the message or cuts a handle.

The proofs stop here:
- They're checked with Int as the type of resource, and assume that memory doesn't run out.
- Your own code can still change a resource that `resource` lends it. `consume` is proved only for
  the closures that this project gives it, and is left out of the rules about every call.
- `deliver`, `close`, `exit`, `discard`, `open_channel`, `receive` and `skip` are proved not to
  panic, apart from overflowing a 63-bit count of handles, or discarding in the wrong kernel. The
  rules about any other call hold if it doesn't panic. `deliver` is also proved to finish.

The compiler refuses a program that copies a `Kernel`, or could drop a `Received` without discarding
it, other than by a panic. Inside the package, it lets only `discard` call the helper that ends one.

## What's only tested

Random programs run on the package and on a plain model, and are compared after every call. These
rules have tests, but no proof:
- The other refusals have the reasons and offsets that are given below.
- `send`, `pass_on` and their search for a loop finish, and don't panic.
- A resource's cleanup runs when it's closed, even inside nested ends, and not during a refused
  delivery.
- `consume` does nothing but run your closure and discard the message that it was given, and the
  closure's failure reaches the caller.
- Each kernel gets a different id, and ending a message in the wrong kernel panics.
- The `serve` below discards each request, whether its code returns, fails, panics or is canceled,
  with several running at once.
- The 32 rights are all different.
- A million handles, overlapping arrays or waiting messages take linear time, and so do 100,000
  nested ends. A message of 200 MB is passed on without being copied.
- `handles` isn't slowed by handles that have gone, nor a call on a channel by long queues, nor ends
  that are sent one way by how many are nested. An end's memory follows what waits there.

## The calls

| Call | What it does |
|-|-|
| `kernel.spawn(handle_limit)`, `exit(process)` | Starts a process, or ends it and closes its handles. |
| `kernel.open(process, resource, rights)`, `close(process, handle)` | A resource is dropped with its last handle, which runs its cleanup if it has one. |
| `kernel.resource(process, handle, needs)` | Returns the resource to read or change, if the handle has those rights. |
| `kernel.handles(process)`, `find_handle(process, number)`, `resource_count()` | Say what's open. |
| `message.add_bytes(bytes)`, `add_handle(handle, transfer, rights)` | Build a message. Its `bytes` and `entries` can also be written directly. |
| `kernel.deliver(sender, edit message, receiver, layout)` | Returns a `Received`, and leaves the message empty. |
| `Layout.of(fields)`, `anywhere` | Make a layout. Fields may overlap, and come in any order. |
| `Field.at(offset)`, `Field.array(offset, count)` | Make one slot, or 0 or more side by side. |
| `Field { start, end }` | Makes a plain range, in which data and handles may mix, as they may in `anywhere`. |
| `received.bytes`, `handle_at(offset)`, `handle_offsets()` | Read a message. Only the side table says what's a handle. |
| `received.take_handle(offset)` | Takes a handle out, so that it outlives the message. |
| `received.slice(start, end, transfer)`, `append_slice(…, edit message)` | Put part of it in a message to forward. A slice can't cut a handle in two. |
| `kernel.discard(received)`, `consume(received, closure)` | End it, and close the handles that are left in it. |
| `kernel.open_channel(process, capacity)` | Returns a handle with all rights to each end. Up to `capacity` messages can wait each way. |
| `kernel.send(sender, end, edit message)` | Needs `may_write`. Leaves the message empty, and moved handles leave the sender at once. |
| `kernel.receive(receiver, end, layout)` | Needs `may_read`, as the next three do. Returns the oldest message as `deliver` would. If it's refused, the message stays first. |
| `kernel.status(process, end)` | Returns a `Status`, with `waiting_count` and `is_peer_closed`. |
| `kernel.peek(process, end)` | Lends the oldest message's bytes, with zeros where its handles lie, so that you can choose a layout. |
| `kernel.skip(process, end)` | Throws the oldest message away and closes its handles, so that a bad one can't block the queue. |
| `kernel.pass_on(process, incoming, outgoing)` | Needs `may_read` and `may_transfer` at `incoming`, and then `may_write` at `outgoing`. If it's refused, the message stays first. |

- A handle's number is little-endian, and can be at any offset. 0 means no handle.
- A slot has to hold a handle that the side table lists at exactly that offset, or else four zeros
  that no listed handle overlaps. That goes for a slot inside a wider range too. Bytes past the
  message's end count as zeros, so an older sender's message may be shorter.
- Sending a handle needs `may_transfer`, and `:duplicate` also needs `may_duplicate`. `may_read`,
  `may_write` and 28 `Rights.custom(n)` mean what you ask of `resource`.
- The handles inside a message that's passed on need no right to transfer, since whoever may
  transfer `incoming` could give away the whole queue.
- Naming one end twice in `pass_on` sends the message back where it came from. Naming the two ends
  of one channel puts it last in its own queue, even if that's full.
- Each end counts as one resource, and closes with its last handle. The messages that wait at it are
  then thrown away, however deeply ends are nested. What was sent on it can still be received.
- No call blocks.

## Warnings

- **Only a number in a slot can be trusted,** and given to `find_handle`. In a plain range or
  `anywhere`, a sender can write plain data that names any of the receiver's own handles, so use
  `handle_at` or `take_handle` there. Once you close a slot's handle or move it on, its number may
  be reused like any other.
- **`resource` checks only the rights that you ask for.** It doesn't stop you from changing a
  resource when you only asked for `may_read`.
- **A `Message` owns no handles.** They're the sender's until it's delivered or sent, so dropping it
  closes nothing. A slice is refused if its handles have since been closed or moved, as they are
  when its original is discarded. A message that waits in a channel does own what it carries.
- **A refused `open` drops the resource** that it was given.
- **Keep kernels apart.** A `Process` or a `Handle` of another `Kernel` is refused. `discard` and
  `consume` check at run time that a `Received` is their own kernel's, and otherwise panic, which
  leaves its handles open. Two kernels that have made n handles between them could only be confused
  by a chance of about n in 2^62. If you provide your own `Random`, don't restart it from one seed
  for each kernel.

### Serving requests that may panic

**A panic doesn't discard a message,** even inside `consume`. If the code that panics owns a
`Received`, and the kernel outlives it, that message's handles stay open in the receiver until you
close them or it exits. A client whose reply end is among them is never told that it's closed.

So receive and discard a request outside its isolation, and only lend it to the code that may panic.
Here `Host` holds the kernel that the tasks share. demo/isolated.stet has the whole program.

```stet
shared port Shared = Host { next_request, reply, discard }

fn Host.next_request(edit self) -> Received fails Refusal {
  @kernel.receive(@server, @requests, anywhere)
}

fn Host.reply(edit self, to: Handle, take reply: Message) fails Refusal {
  @kernel.send(@server, to, edit reply)
}

fn Host.discard(edit self, take request: Received) { @kernel.discard(request) }

// The isolated code only borrows the request, so a panic there can't lose it.
fn serve(answer: concurrent fn(Received) fails Refusal) {
  request = Shared.next_request()
  tasks.isolated(() => answer(request)) catch why { Log.line("a request failed: {why}") }
  Shared.discard(request)
}
```

- After a panic, the request's reply end closes, and the client's `receive` is refused as `:closed`.
  Leaving out the `discard` still doesn't compile.
- Only the message's own handles are closed. Any that `answer` has opened or received stay open.
- `answer` can read or slice the request, but can't take a handle out. To keep one, deliver a slice
  to the server itself.
- Keep a request's code out of `Host`'s methods, since a panic in one that edits ends the program.
  And don't put `serve` itself under a limit that can stop it, since it would lose the message too.

## The order of refusals

When several things are wrong, the first of these is the reason.

- **An entry of a side table** is refused at its offset, as `:out_of_bounds`, `:out_of_order`,
  `:not_a_handle`, `:missing_rights` or `:bad_handle`. Earlier entries are checked first.
- **`deliver`** checks that both processes are running. Then it checks each entry, and that the
  receiver has room for it (`:table_full`), before it goes on to the next. Last comes `:bad_slot`,
  at the lowest such slot.
- **A call on a channel** first checks the process, the handle, its kind and its rights. It refuses
  an ordinary resource as `:wrong_kind`, and `resource` refuses an end in the same way.
- **`send`** is then refused as `:closed` if the other end is, as `:queue_full`, for a fault in any
  entry, or as `:loop`, at the first handle that would make one. A message may carry the end that
  it's sent on. Room and slots are checked only on receiving.
- **`receive`, `peek` and `skip`** are refused as `:empty` if nothing waits, or as `:closed` if the
  other end is closed as well. `receive` then checks for `:table_full`, and then for `:bad_slot`.
- **`pass_on`** checks `incoming` and then `outgoing`. Next it's refused as `receive` is if nothing
  waits, as `:closed` if `outgoing`'s other end is, as `:queue_full`, or as `:loop`, as a send would
  be. Only a loop has an offset.

## Speed

Building, delivering and discarding a message took about 45 ns with one handle, and 20 ns for each
handle with 64 or 10,000. With a million it took 45 ns for each. Checking a slot added about
5 ns. Delivery never copies the bytes or reads data outside the slots. A slot is checked once,
however many arrays it's in, and those past the message's end take no time. A slice copies its own
bytes once. bench/main.stet times this.

A message that goes through a channel took about twice as long as one that's delivered directly.
Passing one on took about 40 ns with one handle, and 5 ns for each handle with 10,000 or more. No
call on a channel copies the bytes, or is slowed by the length of the queues that a message leaves
or joins.

When a message that carries an end is sent or passed on, it may be searched for a loop, both outward
from where it would wait and inward from what it carries. That takes as long as the smaller of the
two searches, and the kernel remembers which way round a long one found the ends. So sending ends
the same way again is quick, whether or not the earlier messages still wait. Joining two chains of
16,000 ends 16,000 times took 40 ms in all, with the setting up.

These can still be slow each time, but only if very many ends are nested both around the destination
and inside what's carried. bench/loops.stet times the first two with those chains.
- **A call that's refused as a loop** took 5 ms. A refusal changes nothing, so it isn't remembered.
- **Nesting two such ends each way by turns** took 5 ms for each send.
- **Another send can undo what was remembered,** and then the next one searches that far again. It
  may do so if it puts the destination inside another end, or another end inside what's carried,
  unless that other end is new and has little nested in or around it.

`handles` takes time for each handle that the process holds now, however high their numbers are.

## Memory

An end's memory follows what waits there now. A message takes about 80 bytes, beside its own bytes
and side table. A queue doubles as it grows, and gives back its spare room once three quarters of
its messages have gone. An empty one keeps about 5 KB at most, and capacity takes no memory until
it's used. A backlog of a million that's passed along 20 channels takes about 170 MB.

Until it exits, a process keeps 24 bytes for each of the most handles that it has ever held at once,
counting those of a delivery that was refused. Its table doubles as it grows, so up to twice that
may be reserved. Only `handle_limit` bounds this, and by default that's 2^32 - 1. So give a limit to
a process whose senders you don't trust, or a message of a million handles leaves it with 24 MB.

A kernel keeps the room in its own tables for the most resources that have been open at once.
