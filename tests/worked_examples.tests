// Longer stories, each of which pins down answers that several parts of the package give together.

import handles { Field, Handle, Kernel, Layout, Message, Process, Refusal, anywhere, may_read }
import ./helpers { held, message_of, slot_at, try_deliver, try_pass, try_receive, try_send }

fn numbers(kernel: Kernel<Text>, process: Process) -> List<u32> {
  kernel.handles(process).map(handle => handle.number) catch e { panic("{e}") }
}

test "a delivery finds a full receiver before a later stale handle, and a send needs no room" {
  var kernel = Kernel<Text>.new()
  (client, server) = (kernel.spawn(), kernel.spawn(handle_limit: 0))
  (near, far) = kernel.open_channel(client, 2)
  (a, b) = (kernel.open(client, "A"), kernel.open(client, "B"))
  kernel.close(client, b)
  var message = message_of([(a, :move), (b, :move)])

  stale = Refusal { reason: :bad_handle, offset: 4 }
  expect try_deliver(edit kernel, client, edit message, server)
    == Refusal { reason: :table_full, offset: 0 }
  expect try_deliver(edit kernel, client, edit message, server, Layout.of([])) == stale
  expect try_send(edit kernel, client, near, message) == stale
  expect kernel.handles(client) == [near, far, a]
}

test "an entry's bytes are checked before its rights, and those before its handle is looked up" {
  var kernel = Kernel<Text>.new()
  (client, server) = (kernel.spawn(), kernel.spawn())
  (near, _) = kernel.open_channel(client, 2)
  stale = kernel.open(client, "A", may_read)
  kernel.close(client, stale)
  var message = message_of([(stale, :move)])

  unpermitted = Refusal { reason: :missing_rights, offset: 0 }
  expect try_deliver(edit kernel, client, edit message, server) == unpermitted
  expect try_send(edit kernel, client, near, message) == unpermitted

  message.bytes[0] = 9
  overwritten = Refusal { reason: :not_a_handle, offset: 0 }
  expect try_deliver(edit kernel, client, edit message, server) == overwritten
  expect try_send(edit kernel, client, near, message) == overwritten
}

test "a full process that delivers to itself has only the room that earlier entries have freed" {
  var kernel = Kernel<Text>.new()
  process = kernel.spawn(handle_limit: 2)
  (a, b) = (kernel.open(process, "A"), kernel.open(process, "B"))
  var message = message_of([(a, :duplicate), (b, :move)])
  expect try_deliver(edit kernel, process, edit message, process, slot_at(0))
    == Refusal { reason: :table_full, offset: 0 }

  message = message_of([(b, :move), (a, :duplicate)])
  received = kernel.deliver(process, edit message, process, slot_at(4))
  expect received.bytes == [0, 0, 0, 0, 2, 0, 0, 0]
  expect numbers(kernel, process) == [1, 2] and held(kernel, process) == ["A", "A"]
  expect kernel.resource_count() == 1
  kernel.discard(received)
}

test "a refused delivery doesn't change the order in which numbers are reused" {
  var kernel = Kernel<Text>.new(), message = Message {}
  (client, server) = (kernel.spawn(), kernel.spawn())
  own = List.filled_by(3, _ => kernel.open(server, "own"))
  for handle in [own[0], own[2]] { kernel.close(server, handle) }
  for name in ["A", "B", "C"] { message.add_handle(kernel.open(client, name), :move) }
  message.add_bytes([1])

  expect try_deliver(edit kernel, client, edit message, server, Layout.of([Field.array(0, 4)]))
    == Refusal { reason: :bad_slot, offset: 12 }
  expect numbers(kernel, server) == [2]

  received = kernel.deliver(client, edit message, server, Layout.of([Field.array(0, 3)]))
  expect received.bytes == [3, 0, 0, 0, 1, 0, 0, 0, 4, 0, 0, 0, 1]
  expect numbers(kernel, server) == [1, 2, 3, 4] and held(kernel, server) == ["B", "own", "A", "C"]

  kernel.discard(received)
  expect List.filled_by(3, _ => kernel.open(server, "next").number) == [4, 1, 3]
}

test "a slice outlives its original once its handle has been taken out" {
  var kernel = Kernel<Text>.new(), message = Message {}
  (client, proxy, server) = (kernel.spawn(), kernel.spawn(), kernel.spawn())
  for name in ["A", "B"] { message.add_handle(kernel.open(client, name), :move) }

  arrived = kernel.deliver(client, edit message, proxy, anywhere)
  var slice = kernel.consume(arrived, (edit _, edit whole) => {
    part = whole.slice(4, 8, :move)
    _ = whole.take_handle(4)
    part
  })

  expect held(kernel, proxy) == ["B"] and kernel.resource_count() == 1

  received = kernel.deliver(proxy, edit slice, server, slot_at(0))
  expect received.handle_at(0)?.number == 1
  expect held(kernel, server) == ["B"] and held(kernel, proxy) == []
  kernel.discard(received)
}

test "an end in an unknown field closes as it's received, along with what waits there" {
  var kernel = Kernel<Text>.new()
  process = kernel.spawn()
  (c, s) = kernel.open_channel(process, 2)
  (r, q) = kernel.open_channel(process, 2)
  file = kernel.open(process, "file")
  expect try_send(edit kernel, process, r, message_of([(file, :move)])) is none
  expect try_send(edit kernel, process, c, message_of([(q, :move)])) is none
  expect kernel.resource_count() == 5

  received = kernel.receive(process, s, Layout.of([]))
  expect received.bytes == [0, 0, 0, 0] and received.handle_offsets() == []
  expect kernel.resource_count() == 3
  kernel.discard(received)
  expect try_receive(edit kernel, process, r) == :refused(Refusal { reason: :closed })
}

// Makes 40 channels, each of whose second ends waits at that of the one before, and is still held.
// Returns the first one's second end, and both ends of the last.
fn held_chain(edit kernel: Kernel<Text>, process: Process) -> (Handle, (Handle, Handle)) {
  channels = List.filled_by(40, _ => kernel.open_channel(process, 2))
  for index in 1..40 {
    message = message_of([(channels[index].1, :duplicate)])
    expect try_send(edit kernel, process, channels[index - 1].0, message) is none
  }

  (channels[0].1, channels[39])
}

test "two long chains can be joined one way at a time, by a send or by a pass" {
  var kernel = Kernel<Text>.new()
  process = kernel.spawn()
  (upper_top, (upper_bottom, upper_innermost)) = held_chain(edit kernel, process)
  (lower_top, (lower_bottom, _)) = held_chain(edit kernel, process)
  with_lower = message_of([(lower_top, :duplicate)])
  expect try_send(edit kernel, process, upper_bottom, with_lower) is none

  (near, far) = kernel.open_channel(process, 2)
  with_upper = message_of([(kernel.open(process, "file"), :move), (upper_top, :duplicate)])
  expect try_send(edit kernel, process, near, with_upper) is none
  expect try_pass(edit kernel, process, far, lower_bottom) == Refusal { reason: :loop, offset: 4 }

  kernel.skip(process, upper_innermost)
  expect try_pass(edit kernel, process, far, lower_bottom) is none
  expect try_send(edit kernel, process, upper_bottom, with_lower)
    == Refusal { reason: :loop, offset: 0 }

  kernel.exit(process)
  expect kernel.resource_count() == 0
}
