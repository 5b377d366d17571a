// A client and a server that talk over a channel.

import handles { Field, Handle, Kernel, Layout, Message, Process, Refusal, Status, anywhere }
import handles { may_read, may_write }
import /src/kernel { snapshot }
import ./helpers {
  connect, give, held, message_of, saying, slot_at, try_deliver, try_receive, try_send,
}

// The client holds end c of a channel, and the server holds end s, as its number 1.
type Connection { kernel: Kernel<Text>, client: Process, server: Process, c: Handle, s: Handle }

fn Connection.new(server_limit: u32 = 9) -> Connection {
  var kernel = Kernel<Text>.new()
  (client, server) = (kernel.spawn(), kernel.spawn(server_limit))
  (c, s) = connect(edit kernel, client, server)
  expect s.number == 1
  Connection { kernel, client, server, c, s }
}

// Checks that receiving, peeking and skipping are all refused alike.
fn expect_unreadable(edit kernel: Kernel<Text>, process: Process, end: Handle, why: Refusal) {
  before = snapshot(kernel)
  expect try_receive(edit kernel, process, end) == :refused(why)
  expect kernel.peek(process, end) fails Refusal(refusal) and refusal == why
  expect kernel.skip(process, end) fails Refusal(refusal) and refusal == why
  expect snapshot(kernel) == before
}

test "a client posts two requests and exits, and the server reads them afterward" {
  var Connection { kernel, client, server, c, s } = Connection()
  (a, b) = (kernel.open(client, "A"), kernel.open(client, "B"))
  var message = saying("show")
  message.add_handle(a, :duplicate, may_read)
  message.add_handle(b, :move)
  kernel.send(client, c, edit message)
  expect kernel.handles(client) == [c, a]

  message.add_bytes("bye")
  kernel.send(client, c, edit message)
  expect try_send(edit kernel, client, c, saying("more")) == Refusal { reason: :queue_full }
  kernel.exit(client)
  expect kernel.resource_count() == 3

  expect kernel.status(server, s) == Status { waiting_count: 2, is_peer_closed: true }
  expect kernel.peek(server, s) == concat(["show", [0; 8]])
  expect try_receive(edit kernel, server, s, slot_at(4))
    == :got(concat(["show", [2, 0, 0, 0], [0, 0, 0, 0]]))
  shown = kernel.find_handle(server, 2)
  expect kernel.resource(server, shown, may_read) == "A" and shown.rights == may_read
  expect kernel.resource_count() == 2

  expect try_receive(edit kernel, server, s) == :got(concat(["bye"]))
  expect_unreadable(edit kernel, server, s, Refusal { reason: :closed })
  expect try_send(edit kernel, server, s, Message {}) == Refusal { reason: :closed }
}

test "a server forwards a reply's end to a worker, which answers the client" {
  var Connection { kernel, client, server, c, s } = Connection()
  worker = kernel.spawn()
  (to_worker, jobs) = connect(edit kernel, server, worker)
  (r, q) = kernel.open_channel(client, 2)
  var request = saying("head")
  request.add_handle(q, :move)
  kernel.send(client, c, edit request)

  kernel.consume(kernel.receive(server, s, anywhere), (edit lent, edit whole) => {
    expect try_send(edit lent, server, to_worker, whole.slice(4, 8, :move)) is none
  })

  kernel.consume(kernel.receive(worker, jobs, slot_at(0)), (edit lent, edit job) => {
    expect_unreadable(edit lent, client, r, Refusal { reason: :empty })
    var reply = saying("ok")
    reply.add_handle(lent.open(worker, "answer"), :move)
    lent.send(worker, job.handle_at(0) else panic("the job has no end"), edit reply)
  })

  expect try_receive(edit kernel, client, r, slot_at(2)) == :got(concat(["ok", [3, 0, 0, 0]]))
  expect kernel.resource(client, kernel.find_handle(client, 3), may_read) == "answer"
  expect_unreadable(edit kernel, client, r, Refusal { reason: :closed })
}

test "a message that's refused stays first, until it fits or is skipped" {
  var Connection { kernel, client, server, c, s } = Connection(server_limit: 2)
  (a, b) = (kernel.open(client, "A"), kernel.open(client, "B"))
  expect try_send(edit kernel, client, c, message_of([(a, :move), (b, :move)])) is none
  expect try_send(edit kernel, client, c, saying([1, 0, 0, 0])) is none

  expect try_receive(edit kernel, server, s) == :refused(Refusal { reason: :table_full, offset: 4 })
  expect kernel.handles(server) == [s] and kernel.status(server, s).waiting_count == 2
  expect kernel.resource_count() == 4

  expect try_receive(edit kernel, server, s, slot_at(4)) == :got([0, 0, 0, 0, 2, 0, 0, 0])
  expect kernel.resource(server, kernel.find_handle(server, 2), may_read) == "B"
  expect kernel.resource_count() == 3

  for _ in 0..3 {
    expect try_receive(edit kernel, server, s, slot_at(0))
      == :refused(Refusal { reason: :bad_slot, offset: 0 })
  }

  kernel.skip(server, s)
  expect_unreadable(edit kernel, server, s, Refusal { reason: :empty })
}

test "a stale handle, the wrong kind, a full table and missing rights are refused" {
  var Connection { kernel, client, server, c, s } = Connection(server_limit: 2)
  (a, b) = (kernel.open(client, "A"), kernel.open(client, "B"))
  kernel.close(client, b)
  expect try_send(edit kernel, client, c, message_of([(a, :move), (b, :move)]))
    == Refusal { reason: :bad_handle, offset: 4 }
  expect kernel.handles(client) == [c, a] and kernel.status(server, s).waiting_count == 0

  expect try_send(edit kernel, client, a, Message {}) == Refusal { reason: :wrong_kind }
  expect_unreadable(edit kernel, client, a, Refusal { reason: :wrong_kind })
  expect kernel.resource(client, c, may_read) fails Refusal { reason: :wrong_kind, .. }
  expect kernel.open_channel(server, 2) fails Refusal { reason: :table_full, .. }
  expect kernel.resource_count() == 3

  writer = kernel.spawn()
  write_only = give(edit kernel, client, c, writer, :duplicate, may_write)
  expect try_send(edit kernel, writer, write_only, saying("hello")) is none
  expect try_send(edit kernel, server, s, saying("private")) is none
  expect_unreadable(edit kernel, writer, write_only, Refusal { reason: :missing_rights })

  read_only = give(edit kernel, client, c, writer, :duplicate, may_read)
  expect try_send(edit kernel, writer, read_only, Message {}) == Refusal { reason: :missing_rights }
}

test "an end outlives one of its holders, and closes in an unknown field" {
  var Connection { kernel, client, server, c, s } = Connection()
  worker = kernel.spawn()
  shared_end = give(edit kernel, server, s, worker, :duplicate)
  for name in ["A", "B"] {
    message = message_of([(kernel.open(client, name), :move)])
    expect try_send(edit kernel, client, c, message) is none
  }

  kernel.exit(server)
  expect kernel.resource_count() == 4
  expect try_receive(edit kernel, worker, shared_end) == :got([2, 0, 0, 0])

  var message = message_of([(shared_end, :move)])
  expect try_deliver(edit kernel, worker, edit message, client, Layout.of([])) is none
  expect kernel.resource_count() == 2
  expect kernel.handles(client) == [c] and held(kernel, worker) == ["A"]
  expect kernel.status(client, c).is_peer_closed
}

test "a full receiver is refused for room before a lower slot, even for a handle across two" {
  var Connection { kernel, client, server, c, s } = Connection(server_limit: 1)
  var message = saying([0, 0])
  message.add_handle(kernel.open(client, "pipe"), :move)
  kernel.send(client, c, edit message)
  expect try_receive(edit kernel, server, s, Layout.of([Field.array(0, 2)]))
    == :refused(Refusal { reason: :table_full, offset: 2 })
  expect try_receive(edit kernel, server, s, Layout.of([Field.at(0), Field.at(4)]))
    == :refused(Refusal { reason: :bad_slot, offset: 0 })
}

test "an end that has been taken from a queue no longer makes a loop there" {
  var Connection { kernel, client, server, c, s } = Connection()
  (near, far) = kernel.open_channel(server, 2)
  expect try_send(edit kernel, server, near, message_of([(s, :duplicate)])) is none
  copied = give(edit kernel, server, far, client, :duplicate)
  message = message_of([(copied, :move)])
  expect try_send(edit kernel, client, c, message) == Refusal { reason: :loop, offset: 0 }

  match each(0..3) {
    0 => kernel.skip(server, far)
    1 => expect try_receive(edit kernel, server, far) is :got(_)
    else => expect try_receive(edit kernel, server, far, Layout.of([])) is :got(_)
  }

  expect try_send(edit kernel, client, c, message) is none
}
