// Runs random programs on the package and on the model, and compares them after every call.

import handles { Entry, Handle, Kernel, Layout, Message, Process, Received, Refusal, Status }
import handles { Transfer, no_rights }
import /src/kernel { snapshot }
import ./model { Carried, Holding, Letter, Model, Peer, listed }
import ./programs { Call, DrawnLayout, Program, Way }

// The outcomes are the kinds of ending that the calls have had.
type Run { program: Program, model: Model = Model {}, outcomes: Set<Text> = Set() }

// A handle that has arrived, and is still in its message.
data Placed { offset: Int, handle: Handle }

// Each call asks the model first, and the package then has to succeed or be refused as that was.
fn Run.make(edit self, edit kernel: Kernel<Int>, call: Call) fails Refusal {
  match call {
    :open(process, rights) => {
      @model.open(process, kernel.open(process, @model.next_resource(), rights), rights)
    }
    :close(Holding { holder, handle, .. }) => {
      kernel.close(holder, handle)
      @model.close(holder, handle)
    }
    :exit(process, limit) => {
      kernel.exit(process)
      @model.exit(process, Peer { process: kernel.spawn(limit), limit })
    }
    :open_channel(process, capacity) => @open_channel(edit kernel, process, capacity)
    :deliver(from, message, to, layout) => @deliver(edit kernel, from, message, to, layout)
    :send(via, message) => @send(edit kernel, via, message)
    :receive(via, layout) => @receive(edit kernel, via, layout)
    :skip(via) => @skip(edit kernel, via)
    :pass_on(from, on) => @pass_on(edit kernel, from, on)
  }
}

// Checks that a call is refused just as the model's was, and leaves the kernel as it is.
fn Run.expect_refusal(
  edit self,
  edit kernel: Kernel<Int>,
  name: Str,
  expected: Refusal,
  call: fn(edit Kernel<Int>) fails Refusal,
) {
  before = snapshot(kernel)
  expect call(edit kernel) fails Refusal(refusal) and refusal == expected
  expect snapshot(kernel) == before
  @outcomes.add("{name}: {expected.reason.name}")
}

fn Run.open_channel(edit self, edit kernel: Kernel<Int>, process: Process, capacity: Int) {
  @model.check_room_for_channel(process) catch expected {
    return @expect_refusal(edit kernel, "open_channel", expected, (edit lent) => {
      _ = lent.open_channel(process, capacity)
    })
  }

  @model.open_channel(process, kernel.open_channel(process, capacity), capacity)
}

fn Run.deliver(
  edit self,
  edit kernel: Kernel<Int>,
  sender: Process,
  sent: Message,
  receiver: Process,
  drawn: DrawnLayout,
) {
  var message = copy sent
  layout = Layout.of(drawn.fields)
  letter = @model.deliver(sender, sent, receiver, drawn.plain) catch expected {
    @expect_refusal(edit kernel, "deliver", expected, (edit lent) => {
      lent.discard(lent.deliver(sender, edit message, receiver, layout))
    })

    expect message == sent
    return
  }

  arrived = kernel.deliver(sender, edit message, receiver, layout)
  @consume(edit kernel, arrived, letter, drawn.plain.slots)
}

fn Run.send(edit self, edit kernel: Kernel<Int>, via: Holding, sent: Message) {
  var message = copy sent
  @model.send(via, sent) catch expected {
    @expect_refusal(edit kernel, "send", expected, (edit lent) => {
      lent.send(via.holder, via.handle, edit message)
    })

    expect message == sent
    if is_nested_loop(@model, via, sent, expected) { @outcomes.add("nested loop") }
    return
  }

  kernel.send(via.holder, via.handle, edit message)
  expect message == Message {}
}

// Whether a send was refused as a loop for some other end than the one where it would wait.
fn is_nested_loop(model: Model, via: Holding, sent: Message, refusal: Refusal) -> Bool {
  refusal.reason is :loop
    and sent.entries.first_where(entry => entry.offset == refusal.offset) is some(looped)
    and model.holdings.any(h => {
      h.handle == looped.handle and h.resource != model.ends[via.resource].peer
    })
}

fn Run.receive(edit self, edit kernel: Kernel<Int>, via: Holding, drawn: DrawnLayout) {
  layout = Layout.of(drawn.fields)
  letter = @model.receive(via, drawn.plain) catch expected {
    return @expect_refusal(edit kernel, "receive", expected, (edit lent) => {
      lent.discard(lent.receive(via.holder, via.handle, layout))
    })
  }

  if carries_an_end(@model, letter) { @outcomes.add("end received") }
  @consume(edit kernel, kernel.receive(via.holder, via.handle, layout), letter, drawn.plain.slots)
}

fn carries_an_end(model: Model, letter: Letter) -> Bool {
  letter.cargo.any(carried => model.ends.has(carried.resource))
}

fn Run.skip(edit self, edit kernel: Kernel<Int>, via: Holding) {
  @model.skip(via) catch expected {
    return @expect_refusal(edit kernel, "skip", expected, (edit lent) => {
      lent.skip(via.holder, via.handle)
    })
  }

  kernel.skip(via.holder, via.handle)
}

fn Run.pass_on(edit self, edit kernel: Kernel<Int>, from: Holding, on: Holding) {
  @model.pass_on(from, on) catch expected {
    return @expect_refusal(edit kernel, "pass_on", expected, (edit lent) => {
      lent.pass_on(from.holder, from.handle, on.handle)
    })
  }

  kernel.pass_on(from.holder, from.handle, on.handle)
  @outcomes.add(kind_of_pass(@model, from, on))
}

// Names a pass that has just succeeded.
fn kind_of_pass(model: Model, from: Holding, on: Holding) -> Text {
  destination = model.ends[on.resource].peer
  queue = model.ends[destination].queue
  if destination == from.resource {
    is_full = queue.size == model.ends[destination].capacity
    return if is_full { "passed to own full queue" } else { "passed to own queue" }
  }

  if from.resource == on.resource { return "passed back" }
  if carries_an_end(model, queue[queue.size - 1]) { "end passed on" } else { "passed on" }
}

// The receiver uses a message that has arrived, and then discards it.
fn Run.consume(
  edit self,
  edit kernel: Kernel<Int>,
  take arrived: Received,
  letter: Letter,
  slots: [Int],
) {
  receiver = arrived.receiver
  if letter.cargo.size < letter.sent.entries.size { @outcomes.add("unknown field") }
  left = kernel.consume(arrived, (edit lent, edit received) => {
    var placed = @admit(received, letter)
    compare(lent, @model)
    @look_up_slots(lent, received, slots)
    for _ in 0..@program.use_count() {
      match @program.any_use(received.bytes.size, placed.size) else continue {
        :take_handle(index) => {
          Placed { offset, handle } = placed.remove(index)
          expect received.take_handle(offset) == handle
        }
        :slice(start, end, transfer) => @forward(edit lent, received, placed, start, end, transfer)
      }
    }

    placed
  })

  for Placed { handle, .. } in left { @model.close(receiver, handle) }
}

// Checks the bytes and the handles that arrived, and adds those to the model.
fn Run.admit(edit self, received: Received, letter: Letter) -> List<Placed> {
  var expected = letter.without_numbers(), placed = List<Placed>()
  for Carried { offset, resource, rights } in letter.cargo {
    handle = received.handle_at(offset) else panic("a handle didn't arrive")
    expected.store_le32(offset, handle.number)
    @model.gain(Holding { holder: received.receiver, handle, resource, rights })
    placed.push(Placed { offset, handle })
  }

  expect received.bytes == expected
  for offset in -1..=expected.size {
    expect (received.handle_at(offset) is not none) == placed.any(p => p.offset == offset)
  }

  placed
}

// The receiver trusts the numbers in its slots, and has to find just what the message brought.
fn Run.look_up_slots(edit self, kernel: Kernel<Int>, received: Received, slots: [Int]) {
  for slot in slots {
    number = received.bytes.le32(slot) else continue
    @outcomes.add(if number == 0 { "empty slot" } else { "filled slot" })
    if number == 0 { continue }
    expect kernel.find_handle(received.receiver, number) == received.handle_at(slot)
  }
}

// The receiver makes a slice, and delivers or sends it.
fn Run.forward(
  edit self,
  edit kernel: Kernel<Int>,
  received: Received,
  placed: [Placed],
  start: Int,
  end: Int,
  transfer: Transfer,
) {
  if placed.any(p => p.offset < start < p.offset + 4 or p.offset < end < p.offset + 4) {
    expect received.slice(start, end, transfer) fails Refusal { reason: :splits_handle, .. }
    @outcomes.add("slice: splits_handle")
    return
  }

  slice = received.slice(start, end, transfer)
  expect slice.bytes == received.bytes[start..end]
  expect slice.entries == placed.filter(p => start <= p.offset < end).map(p => {
    Entry { offset: p.offset - start, handle: p.handle, transfer, rights: p.handle.rights }
  })

  @make(edit kernel, @program.deliver_or_send(@model, received.receiver, slice))
}

// Checks all that the package's calls can show.
fn compare(kernel: Kernel<Int>, model: Model) {
  open = model.open_resources()
  expect kernel.resource_count() == open.size
  for Peer { process, .. } in model.peers {
    own = model.held_by(process).sorted_by(h => h.handle.number)
    expect kernel.handles(process) == own.map(h => h.handle)
    for Holding { handle, resource, rights, .. } in own {
      expect listed(handle.rights) == rights
      end = model.ends.get(resource) else {
        expect kernel.resource(process, handle, no_rights) == resource
        continue
      }

      expect kernel.resource(process, handle, no_rights) fails Refusal { reason: :wrong_kind, .. }
      if not rights.has(:read) { continue }
      expect kernel.status(process, handle)
        == Status { waiting_count: end.queue.size, is_peer_closed: not open.has(end.peer) }
      if end.queue.first() is some(letter) {
        expect kernel.peek(process, handle) == letter.without_numbers()
      }
    }
  }
}

// Runs a program of three processes, and returns the kinds of outcome that came up.
fn outcomes(seed: Int, steps: Int, ways: [Way]) -> Set<Text> {
  var kernel = Kernel<Int>.new(), run = Run { program: Program(seed, ways) }
  for _ in 0..3 {
    limit = run.program.any_limit()
    run.model.peers.push(Peer { process: kernel.spawn(limit), limit })
  }

  for _ in 0..steps {
    for call in run.program.next_calls(run.model) {
      run.make(edit kernel, call)
      compare(kernel, run.model)
    }
  }

  for peer in run.model.peers { kernel.exit(peer.process) }
  expect kernel.resource_count() == 0
  run.outcomes
}

test "the package agrees with a plain model" (seed: Int) { _ = outcomes(seed, 150, [:deliver]) }

test "a long run meets every way that a delivery or a slice can go" {
  expect outcomes(1, 3000, [:deliver]) == Set.of([
    "deliver: bad_handle",
    "deliver: missing_rights",
    "deliver: table_full",
    "deliver: out_of_bounds",
    "deliver: out_of_order",
    "deliver: not_a_handle",
    "deliver: bad_slot",
    "slice: splits_handle",
    "unknown field",
    "empty slot",
    "filled slot",
  ])
}

test "it agrees when three processes share channels too" (seed: Int) {
  _ = outcomes(seed, 300, [:deliver, :send])
}

test "a long run meets every way that a send or a receive can go" {
  expect outcomes(1, 10_000, [:deliver, :send]).has_all(Set.of([
    "send: wrong_kind",
    "send: missing_rights",
    "send: closed",
    "send: queue_full",
    "send: bad_handle",
    "send: out_of_bounds",
    "send: out_of_order",
    "send: not_a_handle",
    "send: loop",
    "nested loop",
    "receive: wrong_kind",
    "receive: missing_rights",
    "receive: closed",
    "receive: empty",
    "receive: table_full",
    "receive: bad_slot",
    "end received",
  ]))
}

test "it agrees when they pass messages on too" (seed: Int) { _ = outcomes(seed, 400, Way.all) }

test "a long run meets every way that passing a message on can go" {
  expect outcomes(1, 15_000, Way.all).has_all(Set.of([
    "pass_on: wrong_kind",
    "pass_on: missing_rights",
    "pass_on: closed",
    "pass_on: empty",
    "pass_on: queue_full",
    "pass_on: loop",
    "passed to own queue",
    "passed to own full queue",
    "passed back",
    "end passed on",
  ]))
}
