// A router passes a client's request on to a worker, and never holds the file that it carries.

import handles { Field, Handle, Kernel, Layout, Message, Process, anywhere, may_read }

// Makes a channel, and returns the end that each of the two processes holds.
fn connect(edit kernel: Kernel<Text>, first: Process, second: Process) -> (Handle, Handle) {
  (near, far) = kernel.open_channel(first, capacity: 16)
  var greeting = Message {}
  greeting.add_handle(far, :move)
  greeted = kernel.deliver(first, edit greeting, second, anywhere)
  given = kernel.consume(greeted, (edit _, edit received) => received.take_handle(0))
  (near, given else panic("the greeting has a handle"))
}

fn main() {
  var kernel = Kernel<Text>.new()
  (client, router, worker) = (kernel.spawn(), kernel.spawn(), kernel.spawn())
  (to_router, from_client) = connect(edit kernel, client, router)
  (to_worker, from_router) = connect(edit kernel, router, worker)

  var request = Message {}
  request.add_bytes("show")
  request.add_handle(kernel.open(client, "report.txt"), :move, may_read)
  kernel.send(client, to_router, edit request)

  // The router can read the bytes to choose a worker.
  if kernel.peek(router, from_client).starts_with("show") {
    kernel.pass_on(router, from_client, to_worker)
  }

  Console.print("the router holds only its {kernel.handles(router).size} ends")
  arrived = kernel.receive(worker, from_router, Layout.of([Field.at(4)]))
  kernel.consume(arrived, (edit lent, edit received) => {
    report = received.handle_at(4) else return
    Console.print("the worker shows {lent.resource(worker, report, may_read)}")
  })
}
