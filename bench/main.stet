// Times each kind of delivery, for messages of several sizes. Every time is for one handle.

import handles { Field, Handle, Kernel, Layout, Message, Process, Transfer, anywhere }

const handles_per_case = 20_000_000

// Two processes, the first of which holds some handles.
type Setup { kernel: Kernel<Int>, sender: Process, receiver: Process, held: List<Handle> }

fn Setup.new(count: Int, receiver_limit: Int) -> Setup {
  var kernel = Kernel<Int>.new()
  sender = kernel.spawn()
  receiver = kernel.spawn(u32(receiver_limit))
  held = List.filled_by(count, resource => kernel.open(sender, resource))
  Setup { kernel, sender, receiver, held }
}

// Each handle follows 12 bytes of data.
fn Setup.build(self, transfer: Transfer) -> Message {
  var message = Message {}
  for handle in @held {
    message.add_bytes("some payload")
    message.add_handle(handle, transfer)
  }

  message
}

fn time_case<E>(name: Str, count: Int, round: fn() fails E) fails E {
  start = Clock.monotonic()
  for _ in 0..handles_per_case / count { round() }
  nanoseconds = (Clock.monotonic() - start).float_seconds() * 1e9 / F64(handles_per_case)
  Console.print(
    "{name.pad_end(30)}{count.with_commas().pad_start(10)}  {nanoseconds.to_fixed(1)} ns"
  )
}

fn time_duplicates(count: Int) {
  var setup = Setup(count, count)
  time_case("build, duplicate and discard", count, () => {
    var message = setup.build(:duplicate)
    setup.kernel.discard(setup.kernel.deliver(setup.sender, edit message, setup.receiver, anywhere))
  })
}

// The same, with a slot for each handle.
fn time_slots(count: Int) {
  var setup = Setup(count, count)
  layout = Layout.of(List.filled_by(count, index => Field.at(16 * index + 12)))
  time_case("the same, into slots", count, () => {
    var message = setup.build(:duplicate)
    setup.kernel.discard(setup.kernel.deliver(setup.sender, edit message, setup.receiver, layout))
  })
}

// The same as time_duplicates, but the message waits in a channel.
fn time_channel(count: Int) {
  var setup = Setup(count, count)
  (near, far) = setup.kernel.open_channel(setup.sender, 1)
  time_case("the same, through a channel", count, () => {
    var message = setup.build(:duplicate)
    setup.kernel.send(setup.sender, near, edit message)
    setup.kernel.discard(setup.kernel.receive(setup.sender, far, anywhere))
  })
}

// A message that waits is passed on from one channel to the other, by turns.
fn time_passing(count: Int) {
  var setup = Setup(count, count), message = setup.build(:move)
  var here = setup.kernel.open_channel(setup.sender, 1)
  var there = setup.kernel.open_channel(setup.sender, 1)
  setup.kernel.send(setup.sender, here.0, edit message)
  time_case("pass on", count, () => {
    setup.kernel.pass_on(setup.sender, here.1, there.0)
    swap(edit here, edit there)
  })
}

// The two processes forward one message back and forth.
fn time_forwarding(count: Int) {
  var setup = Setup(count, count), message = setup.build(:move)
  time_case("move and slice", count, () => {
    var received = setup.kernel.deliver(setup.sender, edit message, setup.receiver, anywhere)
    message = received.slice(0, received.bytes.size, :move) catch refusal { panic("{refusal}") }
    for entry in message.entries { _ = received.take_handle(entry.offset) }
    setup.kernel.discard(received)
    swap(edit setup.sender, edit setup.receiver)
  })
}

// The receiver has room for all but the last handle.
fn time_refusals(count: Int) {
  var setup = Setup(count, count - 1), message = setup.build(:move)
  time_case("move and undo", count, () => {
    received = setup.kernel.deliver(setup.sender, edit message, setup.receiver, anywhere) catch _ {
      return
    }

    panic("the receiver had room for {received.handle_offsets().size} handles")
  })
}

fn main() {
  for count in [1, 4, 64, 10_000, 1_000_000] {
    time_duplicates(count)
    time_slots(count)
    time_channel(count)
    time_passing(count)
    time_forwarding(count)
    time_refusals(count)
  }
}
