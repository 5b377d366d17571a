// A channel's ends are resources, whose handles are like any others.

import handles { Kernel, Layout, Refusal, Status, all_rights, anywhere, may_read, no_rights }
import handles { Message, Transfer }
import /src/kernel { snapshot }
import ./helpers { message_of, try_deliver }

test "a channel is two resources, and needs room for both" {
  var kernel = Kernel<Text>.new()
  process = kernel.spawn(handle_limit: 3)
  files = List.filled_by(3, _ => kernel.open(process, "file"))
  for file in files[..2] {
    before = snapshot(kernel)
    expect kernel.open_channel(process, 2) fails Refusal { reason: :table_full, offset: none }
    expect snapshot(kernel) == before
    kernel.close(process, file)
  }

  (first, second) = kernel.open_channel(process, each(0, 2, Int.max_value()))
  expect (first.number, second.number) == (2, 1) and kernel.resource_count() == 3
  expect first.rights == all_rights and second.rights == all_rights

  kernel.exit(process)
  expect kernel.resource_count() == 0
  expect kernel.open_channel(process, 2) fails Refusal { reason: :no_such_process, .. }
}

test "the wrong kind is refused before rights are checked" {
  var kernel = Kernel<Text>.new(), message = Message {}
  process = kernel.spawn()
  file = kernel.open(process, "file", no_rights)
  expect kernel.status(process, file) fails Refusal { reason: :wrong_kind, .. }

  message.add_handle(kernel.open_channel(process, 2).0, :move, no_rights)
  arrived = kernel.deliver(process, edit message, process, anywhere)
  kernel.consume(arrived, (edit lent, edit received) => {
    end = received.handle_at(0) else panic("the end didn't arrive")
    expect lent.resource(process, end, may_read) fails Refusal { reason: :wrong_kind, .. }
    expect lent.status(process, end) fails Refusal { reason: :missing_rights, .. }
  })
}

test "an end closes with its last handle, even in a direct delivery" {
  var kernel = Kernel<Text>.new()
  (ann, bo) = (kernel.spawn(), kernel.spawn())
  (near, far) = kernel.open_channel(ann, 2)
  transfer = each(Transfer.all)
  var message = message_of([(far, transfer)])

  expect try_deliver(edit kernel, ann, edit message, bo, each(anywhere, Layout.of([]))) is none
  expect kernel.status(ann, near) == Status { waiting_count: 0, is_peer_closed: transfer is :move }
}

test "a new channel isn't joined to an end whose peer has closed" {
  var kernel = Kernel<Text>.new()
  process = kernel.spawn()
  (near, far) = kernel.open_channel(process, 2)
  kernel.close(process, far)
  (first, second) = kernel.open_channel(process, 2)
  expect kernel.status(process, near).is_peer_closed

  kernel.close(process, near)
  expect not kernel.status(process, each(first, second)).is_peer_closed
}
