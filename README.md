# handles

A Stet package that passes messages containing resource handles between simulated processes.

A message is bytes, with a side table that says where its handles lie. One pass over that table
checks it, moves or duplicates each resource, and rewrites the numbers for the receiver. If any
entry is refused, everything is undone.

Add it to a project with `stet add PATH/TO/THIS/FOLDER local/handles`, and put `may use Random`
below its entry in package.stet. Each kernel draws a random id, and nothing else is random.

```stet
import local/handles { Field, Kernel, Layout, Message, may_read }

fn main() {
  var kernel = Kernel<Text>.new()  // A resource can be any type of yours. Here it's a Text.
  client = kernel.spawn()
  server = kernel.spawn(handle_limit: 64)

  var message = Message {}
  message.add_bytes("show")
  message.add_handle(kernel.open(client, "report.txt"), :duplicate, may_read)  // At offset 4.
  message.add_handle(kernel.open(client, "preview"), :move)  // At offset 8.

  // The server only knows the field at offset 4, so the preview is closed.
  arrived = kernel.deliver(client, edit message, server, Layout.of([Field.at(4)]))

  // consume discards the message afterward, even if the closure fails. `lent` is the kernel.
  kernel.consume(arrived, (edit lent, edit received) => {
    report = received.handle_at(4) else return
    Console.print("handle {report.number} is {lent.resource(server, report, may_read)}")
  })

  Console.print("{kernel.resource_count()} resource is open")
}
```
```text
handle 1 is report.txt
1 resource is open
```

demo/main.stet goes on to a refused delivery and a forwarded slice. Build and run it with
`stet build demo/main.stet -o tmp/demo && tmp/demo`.

## The calls

| Call | What it does |
|-|-|
| `kernel.spawn(limit)`, `exit(process)` | Starts a process, or ends it and closes its handles. |
| `kernel.open(process, resource, rights)`, `close(process, handle)` | A resource is dropped with its last handle, which runs its cleanup if it has one. |
| `kernel.resource(process, handle, needs)` | Returns the resource to read or change, if the handle has those rights. |
| `kernel.handles(process)`, `find_handle(process, number)`, `resource_count()` | Say what's open. |
| `message.add_bytes(bytes)`, `add_handle(handle, transfer, rights)` | Build a message. Its `bytes` and `entries` can also be written directly. |
| `kernel.deliver(sender, edit message, receiver, layout)` | Returns a `Received` and leaves the message empty, or fails and changes nothing. |
| `Layout.of(fields)`, `anywhere` | The byte ranges in which the receiver expects handles. |
| `received.bytes`, `handle_at(offset)`, `handle_offsets()` | Read a message. Only the side table says what's a handle. |
| `received.take_handle(offset)` | Takes a handle out, so that it outlives the message. |
| `received.slice(start, end, transfer)`, `append_slice(…, edit message)` | Put part of it in a message to forward. A slice can't cut a handle in two. |
| `kernel.discard(received)`, `consume(received, closure)` | End it, and close the handles that are left in it. |

- Every call that fails does so with a `Refusal`, which has a reason and, if it applies, an offset.
- A handle's number is 4 bytes, little-endian, at any offset. 0 means no handle.
- Sending a handle needs `may_transfer`, and `:duplicate` also needs `may_duplicate`. `may_read`,
  `may_write` and 28 `Rights.custom(n)` mean what you ask of `resource`.
- A `Message` owns no handles: they're the sender's until it's delivered. So deliver a slice before
  you discard the message that it came from.
- A `Process` or a `Handle` of another `Kernel` is refused, and `discard` or `consume` panics if it's
  given another kernel's `Received`. Two kernels that have made n handles between them could only be
  confused by a chance of about n in 2^62. A `Kernel` can't be copied, since the two would share an id.

## Speed

Building, delivering and discarding a message took about 45 ns with one handle, and 11 ns for each
handle with 64 or 10,000. With a million it took 23 ns for each. Delivery never copies the bytes or
reads the data between handles, and a slice copies its own bytes once. bench/main.stet times this.

## What's proved

For any message, however its side table was written, when a delivery succeeds:
- The received message gives out a handle only at an offset that's in the side table and inside a
  field of the `Layout`.
- That handle has no right that the handle in the side table lacked. If the sender and the receiver
  differ, the sender really held that handle, with those rights.
- The message keeps its size, and every byte outside the listed handles is unchanged.

Also, a slice has exactly the bytes that were asked for. Each handle that it lists was in the
original, at the same place and with the same rights. The proofs are checked with Int as the type of
resource.

The compiler refuses a program that could drop a `Received` without discarding it, other than by a
panic.

## What's only tested

Random programs run on the package and on a plain model, and are compared after every step. That's
what checks these:
- A refused delivery leaves the message and the whole kernel exactly as they were.
- A valid message is accepted, and each handle in a known field arrives and names the right resource.
- The processes gain and lose no handles but those, and unknown fields' handles are closed.
- A slice has all of its handles, and splits none.
- A resource is closed with its last handle, after a discard or an exit too, and never before.
