// What a send refuses, and what becomes of messages that nobody receives.

import handles { Handle, Kernel, Message, Process, Refusal, Transfer, all_rights, may_duplicate }
import handles { anywhere, may_transfer, may_write }
import ./helpers { File, Files, message_of, try_deliver, try_send }

fn loop_at(offset: Int) -> Refusal { Refusal { reason: :loop, offset } }

test "an end can't wait in its own queue, but can be sent on itself" {
  var kernel = Kernel<Text>.new()
  process = kernel.spawn()
  (x1, x2) = kernel.open_channel(process, 2)
  (y1, y2) = kernel.open_channel(process, 2)
  expect try_send(edit kernel, process, x1, message_of([(x2, each(Transfer.all))])) == loop_at(0)
  expect try_send(edit kernel, process, y1, message_of([(x2, :move)])) is none

  var message = Message { bytes: copy "head".bytes }
  message.add_handle(y2, each(Transfer.all))
  expect try_send(edit kernel, process, x1, message) == loop_at(4)

  expect try_send(edit kernel, process, x1, message_of([(x1, :move)])) is none
  expect kernel.resource_count() == 4
  kernel.close(process, y2)
  expect kernel.handles(process) == [y1] and kernel.resource_count() == 1
}

test "the two ends of a channel can't wait at each other" {
  var kernel = Kernel<Text>.new()
  process = kernel.spawn()
  (near, far) = kernel.open_channel(process, 2)
  file = kernel.open(process, "file")
  expect try_send(edit kernel, process, near, message_of([(near, :duplicate)])) is none

  message = message_of([(file, :move), (far, :move), (near, :move)])
  expect try_send(edit kernel, process, far, message) == loop_at(4)
}

test "a send is refused as closed, then as full, then for its side table, and then as a loop" {
  var kernel = Kernel<Text>.new()
  process = kernel.spawn()
  (near, far) = kernel.open_channel(process, 1)
  stale = kernel.open(process, "stale")
  kernel.close(process, stale)
  message = message_of([(far, :move), (stale, :move)])
  expect try_send(edit kernel, process, near, message) == Refusal { reason: :bad_handle, offset: 4 }

  expect try_send(edit kernel, process, near, Message {}) is none
  expect try_send(edit kernel, process, near, message) == Refusal { reason: :queue_full }
  expect try_send(edit kernel, process, far, Message {}) is none

  kernel.close(process, far)
  expect try_send(edit kernel, process, near, message) == Refusal { reason: :closed }
}

test "a channel with a capacity of 0 refuses even an empty message" {
  var kernel = Kernel<Text>.new()
  process = kernel.spawn()
  (near, far) = kernel.open_channel(process, 0)
  expect try_send(edit kernel, process, each(near, far), Message {})
    == Refusal { reason: :queue_full }
}

type Offset = Int where -2 <= it < 14
type Pick = Int where 0 <= it < 5
data Listed { offset: Offset?, pick: Pick, transfer: Transfer, is_narrowed: Bool }

// Returns handles with various rights, and one that's stale.
fn assorted_handles(edit kernel: Kernel<Text>, process: Process) -> List<Handle> {
  rights = [all_rights, may_transfer, may_duplicate, all_rights.without(may_write), all_rights]
  assorted = rights.map(each => kernel.open(process, "file", each))
  kernel.close(process, assorted[4])
  assorted
}

test "a send finds the fault in a side table that a delivery does" (listed: [Listed?; 3]) {
  var kernel = Kernel<Text>.new(), message = Message {}
  (ann, bo) = (kernel.spawn(), kernel.spawn())
  (near, _) = kernel.open_channel(ann, 1)
  assorted = assorted_handles(edit kernel, ann)
  for Listed { offset, pick, transfer, is_narrowed } in listed.filter_map(each => each) {
    message.add_handle(assorted[pick], transfer, if is_narrowed { may_write } else { none })
    if offset is some(moved) { message.entries[message.entries.size - 1].offset = moved }
  }

  // Bo has the same numbers and rights as Ann, and delivers the same table.
  _ = kernel.open_channel(bo, 1)
  twins = assorted_handles(edit kernel, bo)
  var twin = copy message
  for edit entry in twin.entries { entry.handle = twins[entry.handle.number - 3] }
  expect try_send(edit kernel, ann, near, message) == try_deliver(edit kernel, bo, edit twin, ann)
}

test "a cleanup runs when the outermost end closes, or the kernel is dropped" {
  var kernel = Kernel<File>.new()
  (ann, bo) = (kernel.spawn(), kernel.spawn())
  (inner_near, inner_far) = kernel.open_channel(ann, 2)
  (outer_near, outer_far) = kernel.open_channel(ann, 2)
  (first, second) = (kernel.open(ann, File(1)), kernel.open(ann, File(2)))
  var message = message_of([(first, :duplicate), (first, :move), (second, :duplicate)])
  kernel.send(ann, inner_near, edit message)
  message = message_of([(inner_far, :move)])
  kernel.send(ann, outer_near, edit message)
  expect Files.close never called

  match each(0..4) {
    0 => kernel.close(ann, outer_far)
    1 => {
      message = message_of([(outer_far, :move)])
      kernel.discard(kernel.deliver(ann, edit message, bo, anywhere))
    }
    2 => {
      kernel.exit(ann)
      expect Files.close.calls.size == 2 and kernel.resource_count() == 0
      return
    }
    else => {
      _ = take kernel
      expect Files.close.calls.size == 2
      return
    }
  }

  expect Files.close.calls.map(call => call.args.id) == [1] and kernel.resource_count() == 3
  expect kernel.status(ann, inner_near).is_peer_closed
}
