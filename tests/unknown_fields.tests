import handles { Field, Kernel, Layout, Refusal }
import ./helpers { held, message_of, try_deliver }

test "handles in unknown fields are closed, and take no room in the receiver" {
  var kernel = Kernel<Text>.new()
  ann = kernel.spawn()
  bo = kernel.spawn(handle_limit: 1)
  moved = kernel.open(ann, "moved")
  known = kernel.open(ann, "known")
  shared_log = kernel.open(ann, "log")
  var message = message_of([(moved, :move), (known, :move), (shared_log, :duplicate)])

  received = kernel.deliver(ann, edit message, bo, Layout.of([Field.at(4)]))
  expect received.bytes == [0, 0, 0, 0, 1, 0, 0, 0, 0, 0, 0, 0]
  expect received.handle_offsets() == [4] and received.handle_at(each(0, 8)) is none
  expect held(kernel, ann) == ["log"] and held(kernel, bo) == ["known"]
  expect kernel.resource_count() == 2
  kernel.discard(received)
}

test "a handle in an unknown field survives a refused delivery" {
  var kernel = Kernel<Text>.new()
  ann = kernel.spawn()
  bo = kernel.spawn(handle_limit: 0)
  var message = message_of([(kernel.open(ann, "unknown"), :move), (kernel.open(ann, "b"), :move)])

  refused = try_deliver(edit kernel, ann, edit message, bo, Layout.of([Field.at(4)]))
  expect refused == Refusal { reason: :table_full, offset: 4 }
  expect held(kernel, ann) == ["unknown", "b"]
}

test "an unknown field can't be used to close another process's handle" {
  var kernel = Kernel<Text>.new()
  ann = kernel.spawn()
  bo = kernel.spawn()
  _ = kernel.open(ann, "Ann's")
  var message = message_of([(kernel.open(bo, "Bo's"), :move)])

  refused = try_deliver(edit kernel, ann, edit message, bo, Layout.of([]))
  expect refused == Refusal { reason: :bad_handle, offset: 0 } and kernel.resource_count() == 2
}
