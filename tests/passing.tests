// A router that passes a client's messages on to a worker.

import handles { Field, Handle, Kernel, Layout, Message, Process, Refusal, Status }
import handles { all_rights, may_read, may_transfer, may_write }
import ./helpers {
  connect, give, held, message_of, saying, slot_at, try_pass, try_receive, try_send,
}

// One channel joins the client's c to the router's s, and another the router's x to the worker's y.
// The router has no room for a third handle.
type Route {
  kernel: Kernel<Text>,
  client: Process,
  router: Process,
  worker: Process,
  c: Handle,
  s: Handle,
  x: Handle,
  y: Handle,
}

fn Route.new() -> Route {
  var kernel = Kernel<Text>.new()
  (client, router, worker) = (kernel.spawn(), kernel.spawn(2), kernel.spawn())
  (x, y) = connect(edit kernel, router, worker)
  (c, s) = connect(edit kernel, client, router)
  expect y.number == 1
  Route { kernel, client, router, worker, c, s, x, y }
}

test "a full router passes on a request whose handle may only be read" {
  var Route { kernel, client, router, worker, c, s, x, y } = Route(), message = saying("show")
  message.add_handle(kernel.open(client, "A"), :duplicate, may_read)
  message.add_handle(kernel.open(client, "B"), :move)
  kernel.send(client, c, edit message)
  kernel.exit(client)

  expect try_pass(edit kernel, router, s, x) is none
  expect kernel.handles(router) == [x, s] and kernel.status(router, s).waiting_count == 0
  expect kernel.resource_count() == 5

  expect kernel.peek(worker, y) == concat(["show", [0; 8]])
  expect try_receive(edit kernel, worker, y, Layout.of([Field.array(4, 2)]))
    == :got(concat(["show", [2, 0, 0, 0], [3, 0, 0, 0]]))
  (a, b) = (kernel.find_handle(worker, 2), kernel.find_handle(worker, 3))
  expect kernel.resource(worker, a, may_read) == "A" and a.rights == may_read
  expect kernel.resource(worker, b, may_read) == "B" and b.rights == all_rights
  expect try_pass(edit kernel, router, s, x) == Refusal { reason: :closed }
}

test "a message goes last in the worker's queue, and stays first if that's full" {
  var Route { kernel, client, router, worker, c, s, x, y } = Route()
  for word in ["one", "two"] {
    expect try_send(edit kernel, client, c, saying(word)) is none
  }

  expect try_send(edit kernel, router, x, saying("own")) is none
  expect try_pass(edit kernel, router, s, x) is none
  expect try_pass(edit kernel, router, s, x) == Refusal { reason: :queue_full }
  expect kernel.peek(router, s) == "two".bytes

  expect try_receive(edit kernel, worker, y) == :got(concat(["own"]))
  expect try_pass(edit kernel, router, s, x) is none
  for word in ["one", "two"] {
    expect try_receive(edit kernel, worker, y) == :got(concat([word]))
  }

  expect try_pass(edit kernel, router, s, x) == Refusal { reason: :empty }
}

test "a worker answers the client on an end that was passed on" {
  var Route { kernel, client, router, worker, c, s, x, y } = Route(), request = saying("ask")
  (r, q) = kernel.open_channel(client, 2)
  request.add_handle(q, :move, may_write)
  kernel.send(client, c, edit request)
  expect try_pass(edit kernel, router, s, x) is none
  kernel.exit(router)
  expect kernel.resource_count() == 4

  expect try_receive(edit kernel, worker, y, slot_at(3)) == :got(concat(["ask", [2, 0, 0, 0]]))
  expect try_send(edit kernel, worker, kernel.find_handle(worker, 2), saying("ok")) is none
  expect try_receive(edit kernel, client, r) == :got(concat(["ok"]))
}

test "a closed worker is the reason only while a message waits" {
  var Route { kernel, client, router, worker, c, s, x, y } = Route()
  expect try_send(edit kernel, client, c, message_of([(kernel.open(client, "A"), :move)])) is none
  kernel.close(worker, y)
  expect try_pass(edit kernel, router, s, x) == Refusal { reason: :closed }
  expect kernel.status(router, s).waiting_count == 1 and kernel.resource_count() == 4

  kernel.skip(router, s)
  expect try_pass(edit kernel, router, s, x) == Refusal { reason: :empty }
}

test "the first end has to be one that may read and transfer, and then the second may write" {
  var Route { kernel, client, router, worker, c, s, x, y } = Route()
  expect try_send(edit kernel, client, c, saying("one")) is none
  helper = kernel.spawn()
  own = kernel.open(helper, "own")
  s_read = give(edit kernel, router, s, helper, :duplicate, may_read)
  s_transfer = give(edit kernel, router, s, helper, :duplicate, may_transfer)
  s_both = give(edit kernel, router, s, helper, :duplicate, may_read.plus(may_transfer))
  x_read = give(edit kernel, router, x, helper, :duplicate, may_read)
  x_write = give(edit kernel, router, x, helper, :duplicate, may_write)

  for (from, on) in [(s_read, x_write), (s_transfer, x_write), (s_both, x_read), (s_read, own)] {
    expect try_pass(edit kernel, helper, from, on) == Refusal { reason: :missing_rights }
  }

  for (from, on) in [(own, x_write), (own, x_read), (s_both, own)] {
    expect try_pass(edit kernel, helper, from, on) == Refusal { reason: :wrong_kind }
  }

  expect try_pass(edit kernel, helper, s_both, x_write) is none
  expect try_receive(edit kernel, worker, y) == :got(concat(["one"]))

  // Both ends are checked before the queue, which is empty now.
  expect try_pass(edit kernel, helper, s_both, x_read) == Refusal { reason: :missing_rights }
}

test "an end of another process or kernel is refused, and so is a router that has exited" {
  var Route { kernel, client, router, c, s, x, y, .. } = Route()
  other = Route()
  expect try_send(edit kernel, client, c, saying("one")) is none
  for (from, on) in [(y, x), (s, y), (other.s, x), (s, other.x)] {
    expect try_pass(edit kernel, router, from, on) == Refusal { reason: :bad_handle }
  }

  expect try_pass(edit kernel, other.router, s, x) == Refusal { reason: :no_such_process }
  kernel.exit(router)
  expect try_pass(edit kernel, router, s, x) == Refusal { reason: :no_such_process }
}

test "a message can go last in its own full queue, or back where it came from" {
  var kernel = Kernel<Text>.new(), message = saying("one")
  process = kernel.spawn()
  (p, q) = kernel.open_channel(process, 2)
  message.add_handle(kernel.open(process, "file"), :move)
  kernel.send(process, p, edit message)
  expect try_send(edit kernel, process, p, saying("two")) is none

  expect try_pass(edit kernel, process, q, p) is none
  expect kernel.peek(process, q) == "two".bytes
  expect try_pass(edit kernel, process, q, q) is none
  expect try_receive(edit kernel, process, p) == :got(concat(["two"]))
  expect try_receive(edit kernel, process, q, slot_at(3)) == :got(concat(["one", [3, 0, 0, 0]]))
  expect kernel.resource(process, kernel.find_handle(process, 3), may_read) == "file"
}

test "a message that's passed on closes with its new end, and not with its old one" {
  var Route { kernel, client, router, worker, c, s, x, y } = Route()
  for name in ["A", "B"] {
    message = message_of([(kernel.open(client, name), :move)])
    expect try_send(edit kernel, client, c, message) is none
  }

  expect try_pass(edit kernel, router, s, x) is none
  kernel.close(router, s)
  expect kernel.resource_count() == 4

  if each(false, true) {
    expect try_receive(edit kernel, worker, y) == :got([2, 0, 0, 0])
    kernel.close(worker, y)
    expect held(kernel, worker) == ["A"]
  } else {
    kernel.close(worker, y)
    expect kernel.resource_count() == 2
    expect kernel.handles(client) == [c] and kernel.handles(router) == [x]
  }
}

test "a message isn't passed on to an end that it carries, however deeply" {
  var Route { kernel, client, router, worker, c, s, x, y } = Route(), message = saying("head")
  var carried = give(edit kernel, worker, y, client)
  for _ in 0..each(0..3) {
    (near, far) = kernel.open_channel(client, 2)
    expect try_send(edit kernel, client, near, message_of([(carried, :move)])) is none
    carried = far
  }

  message.add_handle(kernel.open(client, "A"), :move)
  message.add_handle(carried, :duplicate)
  message.add_handle(carried, :move)
  kernel.send(client, c, edit message)
  expect try_pass(edit kernel, router, s, x) == Refusal { reason: :loop, offset: 8 }

  // A full queue comes first, as it does for a send.
  for _ in 0..2 { expect try_send(edit kernel, router, x, Message {}) is none }
  expect try_pass(edit kernel, router, s, x) == Refusal { reason: :queue_full }

  for process in [client, router, worker] { kernel.exit(process) }
  expect kernel.resource_count() == 0
}

test "a message that carries the end it was sent on can't go back there" {
  var Route { kernel, client, router, c, s, x, .. } = Route()
  expect try_send(edit kernel, client, c, message_of([(c, :move)])) is none
  expect try_pass(edit kernel, router, s, s) == Refusal { reason: :loop, offset: 0 }
  expect try_pass(edit kernel, router, s, x) is none
}

test "an end that's passed on makes a loop at its new place, and no longer at its old one" {
  var kernel = Kernel<Text>.new()
  process = kernel.spawn()
  (c, s) = kernel.open_channel(process, 2)
  (x, y) = kernel.open_channel(process, 2)
  (near, far) = kernel.open_channel(process, 2)
  expect try_send(edit kernel, process, c, message_of([(far, :move)])) is none
  expect try_pass(edit kernel, process, s, c) is none
  expect try_send(edit kernel, process, near, message_of([(s, :duplicate)]))?.reason == :loop

  expect try_pass(edit kernel, process, s, x) is none
  expect try_send(edit kernel, process, near, message_of([(y, :duplicate)]))?.reason == :loop
  expect try_send(edit kernel, process, near, message_of([(s, :duplicate)])) is none
}
