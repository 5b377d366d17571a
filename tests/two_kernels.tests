import handles { Handle, Kernel, Process, Refusal, anywhere, may_read }
import sim
import tasks
import ./helpers { held, message_of, try_deliver }

test "a handle or a process of another kernel is refused" {
  var here = Kernel<Text>.new(), there = Kernel<Text>.new()
  (ann, stranger) = (here.spawn(), there.spawn())
  (own, foreign) = (here.open(ann, "own"), there.open(stranger, "foreign"))
  expect own.number == foreign.number and ann != stranger

  expect here.resource(ann, foreign, may_read) fails Refusal { reason: :bad_handle, .. }
  expect here.close(ann, foreign) fails Refusal { reason: :bad_handle, .. }
  var message = message_of([(foreign, :move)])
  expect try_deliver(edit here, ann, edit message, ann)?.reason == :bad_handle

  expect here.resource(stranger, foreign, may_read) fails Refusal { reason: :no_such_process, .. }
  expect here.find_handle(stranger, 1) fails Refusal { reason: :no_such_process, .. }
  expect here.open(stranger, "more") fails Refusal { reason: :no_such_process, .. }
  expect here.exit(stranger) fails Refusal { reason: :no_such_process, .. }
  message = message_of([(own, :move)])
  expect try_deliver(edit here, ann, edit message, stranger)?.reason == :no_such_process

  expect held(here, ann) == ["own"] and held(there, stranger) == ["foreign"]
}

// A test that has parameters gets generated answers from Random, and so do an importer's tests.
// Ids that are merely close are no good either, so one kernel has used some handles already.
test "kernels are told apart in a generated run too" (used: u8) {
  var here = Kernel<Text>.new(), there = Kernel<Text>.new()
  (ann, stranger) = (here.spawn(), there.spawn())
  for _ in 0..used { here.close(ann, here.open(ann, "earlier")) }
  (own, foreign) = (here.open(ann, "own"), there.open(stranger, "foreign"))

  expect here.resource(ann, foreign, may_read) fails Refusal { reason: :bad_handle, .. }
  expect there.close(stranger, own) fails Refusal { reason: :bad_handle, .. }
  expect here.exit(stranger) fails Refusal { reason: :no_such_process, .. }
  expect held(here, ann) == ["own"] and held(there, stranger) == ["foreign"]
}

fn accepts_process(kernel: Kernel<Int>, process: Process) -> Bool {
  _ = kernel.find_handle(process, 1) catch Refusal { reason: :no_such_process, .. } { return false }
  true
}

fn accepts_handle(kernel: Kernel<Int>, process: Process, handle: Handle) -> Bool {
  _ = kernel.resource(process, handle, may_read) catch Refusal { reason: :bad_handle, .. } {
    return false
  }

  true
}

// With this many, ids that were drawn from only 2^16 values would meet some 30 times.
test "each of 2,000 kernels refuses the process and the handle of every other" {
  var kernels = List.filled_by(2000, _ => Kernel<Int>.new())
  var owners = List<(Process, Handle)>()
  for edit kernel in kernels {
    process = kernel.spawn()
    owners.push((process, kernel.open(process, 0)))
  }

  for here, kernel in kernels {
    (own, own_handle) = owners[here]
    expect accepts_process(kernel, own) and accepts_handle(kernel, own, own_handle)
    expect owners.count(((process, _)) => accepts_process(kernel, process)) == 1
    expect owners.count(((_, handle)) => accepts_handle(kernel, own, handle)) == 1
  }
}

fn end_in_wrong_kernel(is_consumed: Bool) {
  var here = Kernel<Text>.new(), there = Kernel<Text>.new()
  (ann, stranger) = (here.spawn(), there.spawn())
  _ = here.open(ann, "own")
  var message = message_of([(there.open(stranger, "foreign"), :move)])
  received = there.deliver(stranger, edit message, stranger, anywhere)
  if is_consumed {
    here.consume(received, (edit _, edit _) => {})
  } else {
    here.discard(received)
  }
}

test "ending a message in another kernel panics" {
  sim.allow_panics(1)
  is_consumed = each(false, true)
  expect tasks.isolated(() => end_in_wrong_kernel(is_consumed)) fails tasks.StopReport {
    reason: :panic,
    ..,
  }
}
