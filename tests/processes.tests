import handles { Field, Kernel, Layout, Refusal, may_read, may_write }
import ./helpers { File, Files, message_of }

test "a resource is reached only with the rights that its handle has" {
  var kernel = Kernel<Text>.new()
  process = kernel.spawn()
  log = kernel.open(process, "log")
  manual = kernel.open(process, "manual", may_read)

  kernel.resource(process, log, may_write).add(" of today")
  expect kernel.resource(process, log, may_read) == "log of today"
  expect kernel.resource(process, manual, may_read) == "manual"
  expect kernel.resource(process, manual, may_write) fails Refusal { reason: :missing_rights, .. }
}

test "a handle means nothing in another process, even one that has its number" {
  var kernel = Kernel<Text>.new()
  ann = kernel.spawn()
  bo = kernel.spawn()
  anns = kernel.open(ann, "Ann's")
  bos = kernel.open(bo, "Bo's")

  expect anns.number == bos.number and kernel.find_handle(bo, anns.number) == bos
  expect kernel.resource(bo, anns, may_read) fails Refusal { reason: :bad_handle, .. }
  expect kernel.close(bo, anns) fails Refusal { reason: :bad_handle, .. }
  expect kernel.find_handle(bo, each(0, 2, 0xffff_ffff)) fails Refusal { reason: :bad_handle, .. }
}

test "closing a handle twice doesn't close the one that took its number" {
  var kernel = Kernel<Text>.new()
  process = kernel.spawn(handle_limit: 1)
  first = kernel.open(process, "first")
  expect kernel.open(process, "extra") fails Refusal { reason: :table_full, .. }

  kernel.close(process, first)
  second = kernel.open(process, "second")
  expect kernel.close(process, first) fails Refusal { reason: :bad_handle, .. }
  expect kernel.resource(process, second, may_read) == "second" and kernel.resource_count() == 1
}

test "a resource's cleanup runs when it's closed, or when its process exits" {
  var kernel = Kernel<File>.new()
  process = kernel.spawn()
  first = kernel.open(process, File(1))
  _ = kernel.open(process, File(2))
  expect Files.close never called

  kernel.close(process, first)
  expect Files.close.calls.map(call => call.args.id) == [1]

  kernel.exit(process)
  expect Files.close.calls.map(call => call.args.id) == [1, 2]
  expect kernel.resource_count() == 0
  expect kernel.exit(process) fails Refusal { reason: :no_such_process, .. }
}

test "a refused open drops its resource, and a kernel that's dropped closes the rest" {
  var kernel = Kernel<File>.new()
  process = kernel.spawn(handle_limit: 1)
  _ = kernel.open(process, File(1))
  expect kernel.open(process, File(2)) fails Refusal { reason: :table_full, .. }
  expect Files.close.calls.map(call => call.args.id) == [2]

  _ = take kernel
  expect Files.close.calls.map(call => call.args.id) == [2, 1]
}

test "a delivery runs a cleanup only when it succeeds, and only for a last handle" {
  var kernel = Kernel<File>.new()
  (ann, bo) = (kernel.spawn(), kernel.spawn(handle_limit: 1))
  files = List.filled_by(3, id => kernel.open(ann, File(id)))
  var message = message_of([(files[0], :move), (files[1], :duplicate), (files[2], :move)])

  too_many = Layout.of([Field.at(4), Field.at(8)])
  kernel.discard(
    kernel.deliver(ann, edit message, bo, too_many)
  ) catch Refusal { reason: :table_full, .. } {}
  expect Files.close never called

  misaligned = Layout.of([Field.at(6)])
  kernel.discard(
    kernel.deliver(ann, edit message, bo, misaligned)
  ) catch Refusal { reason: :bad_slot, .. } {}
  expect Files.close never called

  received = kernel.deliver(ann, edit message, bo, Layout.of([Field.at(8)]))
  expect Files.close.calls.map(call => call.args.id) == [0]
  kernel.discard(received)
  expect Files.close.calls.map(call => call.args.id) == [0, 2]
}

expect "{Refusal { reason: :bad_handle }}" == "the process doesn't hold the handle"
