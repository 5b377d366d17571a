// A slot holds only a handle, so a receiver can trust the number that it reads there.

import handles { Field, Kernel, Layout, Message, Process, Refusal, anywhere }
import ./helpers { held, message_of, try_deliver }

// A client, and a server whose handle number 1 is a secret.
type Pair { kernel: Kernel<Text>, client: Process, server: Process }

fn Pair.new(server_limit: u32 = 9) -> Pair {
  var kernel = Kernel<Text>.new()
  (client, server) = (kernel.spawn(), kernel.spawn(server_limit))
  expect kernel.open(server, "secret").number == 1
  Pair { kernel, client, server }
}

fn Pair.refusal(edit self, take message: Message, fields: [Field]) -> Refusal? {
  try_deliver(edit @kernel, @client, edit message, @server, Layout.of(fields))
}

// Returns the bytes that the server gets, and the offsets of their handles.
fn Pair.arrival(edit self, take message: Message, fields: [Field]) -> (List<u8>, List<Int>) {
  arrived = @kernel.deliver(@client, edit message, @server, Layout.of(fields))
  @kernel.consume(arrived, (edit _, edit received) => (received.bytes, received.handle_offsets()))
}

fn bad_slot(offset: Int) -> Refusal { Refusal { reason: :bad_slot, offset } }

test "plain data in a slot is refused, and in a plain range it's no handle" {
  var pair = Pair()
  message = Message { bytes: [1, 0, 0, 0] }
  expect pair.refusal(message, [Field.at(0)]) == bad_slot(0)
  expect pair.arrival(message, [Field { start: 0, end: 4 }]) == ([1, 0, 0, 0], [])
}

test "a handle that starts inside a slot is refused" {
  var pair = Pair(), message = Message { bytes: [each(1, 0)] }
  message.add_handle(pair.kernel.open(pair.client, "pipe"), :move)
  expect pair.refusal(message, [Field.at(0)]) == bad_slot(0)
  expect held(pair.kernel, pair.client) == ["pipe"]
}

test "a proxy can't forward plain data into a slot" {
  var Pair { kernel, client, server } = Pair()
  proxy = kernel.spawn()
  var message = Message { bytes: concat(["head", [1, 0, 0, 0]]) }
  kernel.consume(kernel.deliver(client, edit message, proxy, anywhere), (edit lent, edit whole) => {
    var slice = whole.slice(4, 8, :move)
    expect try_deliver(edit lent, proxy, edit slice, server, Layout.of([Field.at(0)]))
      == bad_slot(0)
  })
}

test "a handle that ends inside a slot is refused, though the slot's bytes are zeros" {
  var pair = Pair()
  message = message_of([(pair.kernel.open(pair.client, "pipe"), :move)])
  offset = each(1, 2, 3)
  expect pair.refusal(message, [Field.at(offset)]) == bad_slot(offset)
  expect pair.refusal(message, [Field.at(offset), Field.at(0)]) == bad_slot(offset)
}

test "a message that's refused for one slot of an array can be mended and sent again" {
  var pair = Pair(), message = Message {}
  fields = [Field.array(4, 3)]
  message.add_bytes("head")
  message.add_handle(pair.kernel.open(pair.client, "A"), :move)
  message.add_bytes([0, 0, 0, 1])
  message.add_handle(pair.kernel.open(pair.client, "B"), :duplicate)
  message.add_bytes("tail")
  message.add_handle(pair.kernel.open(pair.client, "C"), :move)

  expect pair.refusal(message, fields) == bad_slot(8)
  expect held(pair.kernel, pair.client) == ["A", "B", "C"] and pair.kernel.resource_count() == 4

  message.bytes[11] = 0
  received = pair.kernel.deliver(pair.client, edit message, pair.server, Layout.of(fields))
  expect received.bytes
    == concat(["head", [2, 0, 0, 0], [0, 0, 0, 0], [3, 0, 0, 0], "tail", [0, 0, 0, 0]])
  expect held(pair.kernel, pair.client) == ["B"] and pair.kernel.resource_count() == 3
  pair.kernel.discard(received)
}

fn head_and(bytes: [u8]) -> Message { Message { bytes: concat(["head", bytes]) } }

test "the bytes of a slot past the message's end count as zeros" {
  var pair = Pair()
  expect pair.refusal(head_and([]), [Field.at(4)]) is none
  expect pair.refusal(head_and([0, 0]), [Field.at(4)]) is none
  expect pair.refusal(head_and([7]), [Field.at(4)]) == bad_slot(4)
  expect pair.refusal(head_and([0; 8]), [Field.array(4, each(1 << 40, 1 << 56))]) is none
  expect pair.refusal(head_and([]), [Field.array(0, 0), Field.at(1 << 56)]) is none
}

test "a slot inside a wider range is still a slot" {
  var pair = Pair()
  fields = [Field.at(12), Field { start: 0, end: 16 }, Field.at(8)]
  expect pair.refusal(Message { bytes: List.filled(16, u8(1)) }, fields) == bad_slot(8)

  var message = Message { bytes: [9] }
  message.add_handle(pair.kernel.open(pair.client, "pipe"), :move)
  message.add_bytes([9, 9, 9, 0, 0, 0, 0, 0, 0, 0, 0])
  expect pair.arrival(message, fields) == ([9, 2, 0, 0, 0, 9, 9, 9, 0, 0, 0, 0, 0, 0, 0, 0], [1])
}

test "a refusal of an entry comes before one of a lower slot" {
  var pair = Pair(server_limit: 1), message = Message { bytes: [1, 0, 0, 0] }
  fields = [Field.at(0), Field.at(4)]
  pipe = pair.kernel.open(pair.client, "pipe")
  message.add_handle(pipe, :move)
  expect pair.refusal(message, fields) == Refusal { reason: :table_full, offset: 4 }

  pair.kernel.close(pair.client, pipe)
  expect pair.refusal(message, fields) == Refusal { reason: :bad_handle, offset: 4 }
}

test "a handle across two slots of one array takes room, as it does in a plain range" {
  var pair = Pair(server_limit: 1), message = Message { bytes: [0, 0] }
  message.add_handle(pair.kernel.open(pair.client, "pipe"), :move)
  field = each(Field.array(0, 2), Field { start: 0, end: 8 })
  expect pair.refusal(message, [field]) == Refusal { reason: :table_full, offset: 2 }
  expect pair.refusal(message, [Field.at(0), Field.at(4)]) == bad_slot(0)
}
