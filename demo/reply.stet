// A client posts a request that says where its reply should go, and a server answers it later.

import handles { Field, Handle, Kernel, Layout, Message, Process, anywhere, may_read, may_write }

// A request is a slot for the end to reply on, and then a name. The reply is a slot for that file.
fn serve(edit kernel: Kernel<Text>, server: Process, requests: Handle) {
  arrived = kernel.receive(server, requests, Layout.of([Field.at(0)]))
  kernel.consume(arrived, (edit lent, edit request) => {
    reply_to = request.handle_at(0) else return
    var reply = Message {}
    reply.add_handle(lent.open(server, request.bytes[4..].utf8_lossy()), :move, may_read)
    lent.send(server, reply_to, edit reply)
  })
}

fn main() {
  var kernel = Kernel<Text>.new()
  (client, server) = (kernel.spawn(), kernel.spawn())

  // The server makes a channel, and gives the client one end by a direct delivery.
  (requests, far_end) = kernel.open_channel(server, capacity: 16)
  var greeting = Message {}
  greeting.add_handle(far_end, :move)
  greeted = kernel.deliver(server, edit greeting, client, anywhere)
  service = kernel.consume(greeted, (edit _, edit received) => received.take_handle(0)) else return

  // The client makes a channel for the reply, and sends one end with its request.
  (replies, reply_to) = kernel.open_channel(client, capacity: 1)
  var request = Message {}
  request.add_handle(reply_to, :move, may_write)
  request.add_bytes("report.txt")
  kernel.send(client, service, edit request)
  Console.print("{kernel.status(server, requests).waiting_count} request is waiting")

  // The reply outlives the server that sent it.
  serve(edit kernel, server, requests)
  kernel.exit(server)
  arrived = kernel.receive(client, replies, Layout.of([Field.at(0)]))
  kernel.consume(arrived, (edit lent, edit reply) => {
    file = reply.handle_at(0) else return
    Console.print("the reply brings {lent.resource(client, file, may_read)}")
  })
}
