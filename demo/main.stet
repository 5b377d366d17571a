// An editor prints a document through a spooler. The printer is older than the editor, and doesn't
// know the field that the editor has added for a preview window.
//
// A job is an 8-byte queue name, and then a request: the document's handle and the preview's.

import handles { Field, Kernel, Layout, Message, Process, anywhere, may_read, may_transfer }
import handles { may_write }

const request_start = 8

data Peer { name: Text, process: Process }

fn show(kernel: Kernel<Text>, peers: [Peer]) {
  for Peer { name, process } in peers {
    held = kernel.handles(process).map(handle => {
      access = if handle.rights.includes(may_write) { "" } else { " (read-only)" }
      "{handle.number}={kernel.resource(process, handle, may_read)}{access}"
    })

    Console.print("  {name.pad_end(8)} {if held.is_empty() { "-" } else { held.join(", ") }}")
  }

  Console.print("  open resources: {kernel.resource_count()}")
}

// Tries a spooler that only has room for one handle.
fn try_busy_spooler(edit kernel: Kernel<Text>, editor: Process, edit job: Message) {
  busy = kernel.spawn(handle_limit: 1)
  received = kernel.deliver(editor, edit job, busy, anywhere) catch refusal {
    Console.print("A busy spooler refuses the job: {refusal}")
    return
  }

  kernel.discard(received)
}

// The printer keeps the document, which would otherwise be closed with the message.
fn print(edit kernel: Kernel<Text>, spooler: Process, take request: Message, printer: Process) {
  arrived = kernel.deliver(spooler, edit request, printer, Layout.of([Field.at(0)]))
  kernel.consume(arrived, (edit lent, edit received) => {
    document = received.take_handle(0) else return
    Console.print("The printer prints {lent.resource(printer, document, may_read)}")
  })
}

fn main() {
  var kernel = Kernel<Text>.new()
  editor = kernel.spawn()
  spooler = kernel.spawn()
  printer = kernel.spawn()
  peers = [
    Peer { name: "editor", process: editor },
    Peer { name: "spooler", process: spooler },
    Peer { name: "printer", process: printer },
  ]

  preview = kernel.open(editor, "preview")
  document = kernel.open(editor, "report.txt")
  var job = Message {}
  job.add_bytes("upstairs")
  job.add_handle(document, :duplicate, may_read.plus(may_transfer))
  job.add_handle(preview, :move)

  try_busy_spooler(edit kernel, editor, edit job)
  show(kernel, peers)

  kernel.consume(
    kernel.deliver(editor, edit job, spooler, anywhere),
    (edit lent, edit received) => {
      Console.print("Another spooler accepts it")
      show(lent, peers)
      print(edit lent, spooler, received.slice(request_start, received.bytes.size, :move), printer)
    },
  )

  show(kernel, peers)
}
