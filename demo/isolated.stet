// A server whose tasks share one kernel, and which runs each request in isolation, so that a panic
// ends only that request.

import handles { Handle, Kernel, Message, Process, Received, Refusal, anywhere }
import tasks

// The client holds one end of a channel, as its service, and the server holds the other.
type Host {
  kernel: Kernel<Text>,
  server: Process,
  requests: Handle,
  client: Process,
  service: Handle,
}

shared port Shared = Host { next_request, reply, discard, ask, read_reply, census }

fn Host.next_request(edit self) -> Received fails Refusal {
  @kernel.receive(@server, @requests, anywhere)
}

fn Host.reply(edit self, to: Handle, take reply: Message) fails Refusal {
  @kernel.send(@server, to, edit reply)
}

fn Host.discard(edit self, take request: Received) { @kernel.discard(request) }

// The isolated code only borrows the request, so a panic there can't lose it.
fn serve(answer: concurrent fn(Received) fails Refusal) {
  request = Shared.next_request()
  tasks.isolated(() => answer(request)) catch why { Log.line("a request failed: {why}") }
  Shared.discard(request)
}

// A request has the end to reply on, a file, and then a name. This has a bug if the name is empty.
fn reply_with_initial(request: Received) {
  reply_to = request.handle_at(0) else return
  Shared.reply(reply_to, Message { bytes: [request.bytes[8]] })
}

fn Host.new() -> Host {
  var kernel = Kernel<Text>.new(), greeting = Message {}
  (client, server) = (kernel.spawn(), kernel.spawn())
  (requests, far_end) = kernel.open_channel(server, capacity: 16)
  greeting.add_handle(far_end, :move)
  greeted = kernel.deliver(server, edit greeting, client, anywhere)
  service = kernel.consume(greeted, (edit _, edit received) => received.take_handle(0))
    else panic("the greeting has a handle")
  Host { kernel, server, requests, client, service }
}

// Sends the client's request, and returns the end where its reply will wait.
fn Host.ask(edit self, name: Str) -> Handle fails Refusal {
  (replies, reply_to) = @kernel.open_channel(@client, capacity: 1)
  var request = Message {}
  request.add_handle(reply_to, :move)
  request.add_handle(@kernel.open(@client, "report.txt"), :move)
  request.add_bytes(name)
  @kernel.send(@client, @service, edit request)
  replies
}

fn Host.read_reply(edit self, replies: Handle) -> Text fails Refusal {
  arrived = @kernel.receive(@client, replies, anywhere)
  @kernel.consume(arrived, (edit _, edit reply) => reply.bytes.utf8_lossy())
}

// What each process holds, and how many resources are open.
data Census { server: List<Handle>, client: List<Handle>, open_count: Int }

fn Host.census(self) -> Census fails Refusal {
  Census {
    server: @kernel.handles(@server),
    client: @kernel.handles(@client),
    open_count: @kernel.resource_count(),
  }
}

fn main() {
  with Shared = Host.new() {
    for name in ["", "Ann"] {
      replies = Shared.ask(name)
      serve(reply_with_initial)
      reply = Shared.read_reply(replies) catch refusal { "none, since {refusal}" }
      Console.print("the reply is {reply}")
    }

    Console.print("the server holds {Shared.census().server.size.with_noun("handle", "handles")}")
  }
}
