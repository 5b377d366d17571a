import handles {
  Kernel, Message, Reason, Refusal, Transfer, all_rights, anywhere, may_read, may_write,
}
import ./helpers { held, message_of, try_deliver }

test "handles are moved or duplicated, and only their numbers change" {
  var kernel = Kernel<Text>.new(), message = Message {}
  ann = kernel.spawn()
  bo = kernel.spawn()
  _ = kernel.open(bo, "own")
  message.add_bytes("a")
  message.add_handle(kernel.open(ann, "pipe"), :move)
  message.add_bytes("b")
  message.add_handle(kernel.open(ann, "log"), :duplicate, may_read)

  received = kernel.deliver(ann, edit message, bo, anywhere)
  expect received.bytes == ['a', 2, 0, 0, 0, 'b', 3, 0, 0, 0]
  expect received.handle_at(1)?.rights == all_rights and received.handle_at(6)?.rights == may_read
  expect held(kernel, ann) == ["log"] and held(kernel, bo) == ["own", "pipe", "log"]
  expect message == Message {}

  kernel.discard(received)
  expect held(kernel, bo) == ["own"] and kernel.resource_count() == 2
}

test "data that looks like a handle isn't one" {
  var kernel = Kernel<Text>.new(), message = Message {}
  ann = kernel.spawn()
  bo = kernel.spawn()
  secret = kernel.open(bo, "secret")
  message.bytes.put_le32(secret.number)
  message.add_handle(kernel.open(ann, "gift"), :move)
  message.bytes.put_le32(2)

  var received = kernel.deliver(ann, edit message, bo, anywhere)
  expect received.bytes == [1, 0, 0, 0, 2, 0, 0, 0, 2, 0, 0, 0]
  for offset in -4..16 {
    expect (received.take_handle(offset) is not none) == (offset == 4)
  }

  kernel.discard(received)
}

type Mistake = full | closed | foreign | moved_already | amplified | overlap | outside | overwritten

test "a mistake in the last entry undoes the ones before it" {
  var kernel = Kernel<Text>.new()
  mistake = each(Mistake.all)
  ann = kernel.spawn()
  bo = kernel.spawn(handle_limit: if mistake is :full { 3 } else { 4 })
  own = kernel.open(bo, "own")
  pipe = kernel.open(ann, "pipe")
  log = kernel.open(ann, "log")
  last = kernel.open(ann, "last", all_rights.without(may_write))
  var message = message_of([(pipe, :move), (log, :duplicate)])
  message.add_handle(
    match mistake {
      :foreign => own
      :moved_already => pipe
      else => last
    },
    :move,
  )

  var expected = Reason.bad_handle
  match mistake {
    :foreign | :moved_already => {}
    :closed => kernel.close(ann, last)
    :full => expected = :table_full
    :amplified => (message.entries[2].rights, expected) = (may_write, :missing_rights)
    :overlap => (message.entries[2].offset, expected) = (7, :out_of_order)
    :outside => (message.entries[2].offset, expected) = (9, :out_of_bounds)
    :overwritten => (message.bytes[8], expected) = (7, :not_a_handle)
  }

  refused = try_deliver(edit kernel, ann, edit message, bo)
  expect refused == Refusal { reason: expected, offset: message.entries[2].offset }
}

test "a full process can move a handle to itself" {
  var kernel = Kernel<Text>.new()
  ann = kernel.spawn(handle_limit: 1)
  var message = message_of([(kernel.open(ann, "pipe"), :move)])
  received = kernel.deliver(ann, edit message, ann, anywhere)
  expect held(kernel, ann) == ["pipe"]
  kernel.discard(received)
  expect kernel.resource_count() == 0
}

test "a discard spares a handle that was taken, and one that reused a number" {
  var kernel = Kernel<Text>.new(), message = Message {}
  ann = kernel.spawn()
  bo = kernel.spawn()
  for name in ["taken", "closed", "left"] { message.add_handle(kernel.open(ann, name), :move) }

  kernel.consume(kernel.deliver(ann, edit message, bo, anywhere), (edit lent, edit received) => {
    expect received.take_handle(0) is not none and received.take_handle(0) is none
    expect received.handle_offsets() == [4, 8] and received.bytes.le32(0) == 0
    lent.close(bo, received.handle_at(4) else panic("it's still in the message"))
    _ = lent.open(bo, "newer")
  })

  expect held(kernel, bo) == ["taken", "newer"] and kernel.resource_count() == 2
}

test "a message can be discarded after its receiver has exited" {
  var kernel = Kernel<Text>.new()
  ann = kernel.spawn()
  bo = kernel.spawn()
  var message = message_of([(kernel.open(ann, "pipe"), :move)])
  kernel.consume(
    kernel.deliver(ann, edit message, bo, anywhere),
    (edit lent, edit _) => lent.exit(bo),
  )

  expect kernel.resource_count() == 0
  (from, to) = each((ann, bo), (bo, ann))
  expect try_deliver(edit kernel, from, edit message, to) == Refusal { reason: :no_such_process }
}

type Unreadable {}

test "a message is discarded when the code that reads it fails" {
  var kernel = Kernel<Text>.new()
  ann = kernel.spawn()
  bo = kernel.spawn()
  var message = message_of([(kernel.open(ann, "pipe"), :move)])
  received = kernel.deliver(ann, edit message, bo, anywhere)
  expect kernel.consume(received, (edit _, edit _) => fail Unreadable {}) fails Unreadable {}
  expect kernel.resource_count() == 0
}

test "a reader that fails keeps the handle that it took, and the other 99 are closed" {
  var kernel = Kernel<Text>.new(), message = Message {}
  (client, server) = (kernel.spawn(), kernel.spawn())
  for index in 0..100 {
    message.add_handle(kernel.open(client, "file {index}"), :move)
  }

  arrived = kernel.deliver(client, edit message, server, anywhere)
  expect kernel.consume(arrived, (edit _, edit received) => {
    _ = received.take_handle(0)
    fail Unreadable {}
  }) fails Unreadable {}

  expect held(kernel, server) == ["file 0"] and kernel.resource_count() == 1
}
