// The cases that the model's small, busy programs never reach: large numbers, long messages and
// each of the 32 rights.

import handles { Field, Handle, Kernel, Layout, Message, Process, Refusal, Rights, Transfer }
import handles { all_rights, anywhere, may_duplicate, may_read, may_transfer, may_write, no_rights }
import ./helpers { held, message_of, try_deliver }

// Returns a new process, and its handle numbered 0x010203.
fn spawn_crowded(edit kernel: Kernel<Text>) -> (Process, Handle) {
  process = kernel.spawn()
  for _ in 1..0x010203 { _ = kernel.open(process, "") }
  (process, kernel.open(process, "last"))
}

test "all of a large number is rewritten, zeroed or put back" {
  var kernel = Kernel<Text>.new()
  (ann, last) = spawn_crowded(edit kernel)
  bo = kernel.spawn(handle_limit: 1)
  var message = message_of([(last, :duplicate), (last, :duplicate)])

  expect try_deliver(edit kernel, ann, edit message, bo)?.reason == :table_full
  expect message.bytes == [3, 2, 1, 0, 3, 2, 1, 0]

  received = kernel.deliver(ann, edit message, bo, Layout.of([Field.at(0)]))
  expect received.bytes == [1, 0, 0, 0, 0, 0, 0, 0]
  kernel.discard(received)
}

test "a large number arrives whole, and taking it leaves only zeros" {
  var kernel = Kernel<Text>.new()
  ann = kernel.spawn()
  (bo, _) = spawn_crowded(edit kernel)
  var message = message_of([(kernel.open(ann, "pipe"), :move)])

  var received = kernel.deliver(ann, edit message, bo, anywhere)
  expect received.bytes == [4, 2, 1, 0]
  expect received.take_handle(0)?.number == 0x010204 and received.bytes == [0, 0, 0, 0]
  kernel.discard(received)
}

fn single_rights() -> List<Rights> {
  [may_transfer, may_duplicate, may_read, may_write] + List.filled_by(28, n => Rights.custom(n))
}

test "each right is needed by an operation that asks for it, and by no other" {
  var kernel = Kernel<Text>.new()
  ann = kernel.spawn()
  for right in single_rights() {
    with_it = kernel.open(ann, "with", right)
    without_it = kernel.open(ann, "without", all_rights.without(right))
    expect kernel.resource(ann, with_it, right) == "with"
    expect kernel.resource(ann, without_it, right) fails Refusal { reason: :missing_rights, .. }
  }
}

test "the receiver gets just the rights that were granted, even if that's none" {
  var kernel = Kernel<Text>.new()
  ann = kernel.spawn()
  receiver = each(ann, kernel.spawn())
  transfer = each(Transfer.all)
  for granted in single_rights() + [no_rights, all_rights] {
    var message = Message {}
    message.add_handle(kernel.open(ann, "pipe"), transfer, granted)
    arrived = kernel.deliver(ann, edit message, receiver, anywhere)
    kernel.consume(arrived, (edit lent, edit received) => {
      expect received.handle_at(0)?.rights == granted
      expect lent.find_handle(receiver, received.bytes.load_le32(0)).rights == granted
    })
  }
}

test "a handle far into a message arrives, and a slice moves or duplicates it as asked" {
  var kernel = Kernel<Text>.new()
  (ann, bo, cy) = (kernel.spawn(), kernel.spawn(), kernel.spawn())
  offset = each(1001, 1 << 16, 1 << 24)
  transfer = each(Transfer.all)
  var message = Message { bytes: List.filled(offset, u8(7)) }
  message.add_handle(kernel.open(ann, "pipe"), :move)

  kernel.consume(kernel.deliver(ann, edit message, bo, anywhere), (edit lent, edit received) => {
    expect received.handle_offsets() == [offset]
    var slice = received.slice(offset - 1, offset + 4, transfer)
    lent.consume(lent.deliver(bo, edit slice, cy, anywhere), (edit inner, edit _) => {
      expect held(inner, cy) == ["pipe"]
      expect held(inner, bo).size == if transfer is :duplicate { 1 } else { 0 }
    })
  })
}
