import handles { Field, Handle, Kernel, Layout, Message, Process, Refusal, Rights, Transfer }
import handles { all_rights, anywhere, no_rights }
import runtime
import /src/kernel { snapshot }

// Returns the resources that a process holds, in order of their handles' numbers.
pub fn held(kernel: Kernel<Text>, process: Process) -> List<Text> {
  kernel.handles(process).map(handle => copy kernel.resource(process, handle, no_rights)) catch e {
    panic("{e}")
  }
}

// Returns a message that has just these handles, one after another.
pub fn message_of(parts: [(Handle, Transfer)]) -> Message {
  var message = Message {}
  for (handle, transfer) in parts { message.add_handle(handle, transfer) }
  message
}

// Returns why a delivery is refused, and checks that the refusal has changed nothing. If it isn't
// refused, the message is discarded on arrival.
pub fn try_deliver(
  edit kernel: Kernel<Text>,
  sender: Process,
  edit message: Message,
  receiver: Process,
  layout: Layout = anywhere,
) -> Refusal? {
  before = (snapshot(kernel), message)
  received = kernel.deliver(sender, edit message, receiver, layout) catch refusal {
    expect (snapshot(kernel), message) == before
    return refusal
  }

  kernel.discard(received)
  none
}

// Returns why a send is refused, and checks that the refusal has changed nothing. If it isn't
// refused, it checks that the message is left empty.
pub fn try_send(
  edit kernel: Kernel<Text>,
  sender: Process,
  end: Handle,
  take message: Message,
) -> Refusal? {
  before = (snapshot(kernel), message)
  kernel.send(sender, end, edit message) catch refusal {
    expect (snapshot(kernel), message) == before
    return refusal
  }

  expect message == Message {}
  none
}

// Returns why passing a message on is refused, and checks that the refusal has changed nothing. If
// it isn't refused, it checks that the process has the same handles, and that nothing has closed.
pub fn try_pass(
  edit kernel: Kernel<Text>,
  process: Process,
  incoming: Handle,
  outgoing: Handle,
) -> Refusal? {
  before = snapshot(kernel)
  (own, open_count) = (kernel.handles(process) catch _ { [] }, kernel.resource_count())
  kernel.pass_on(process, incoming, outgoing) catch refusal {
    expect snapshot(kernel) == before
    return refusal
  }

  expect kernel.handles(process) == own and kernel.resource_count() == open_count
  none
}

// Delivers a handle directly, and returns the one that the receiver takes out.
pub fn give(
  edit kernel: Kernel<Text>,
  sender: Process,
  handle: Handle,
  receiver: Process,
  transfer: Transfer = :move,
  rights: Rights = all_rights,
) -> Handle {
  var message = Message {}
  message.add_handle(handle, transfer, rights)
  arrived = kernel.deliver(sender, edit message, receiver, anywhere)
  kernel.consume(arrived, (edit _, edit received) => received.take_handle(0))
    else panic("the handle didn't arrive")
}

// Makes a channel with a capacity of 2, and gives its second end to another process.
pub fn connect(edit kernel: Kernel<Text>, maker: Process, other: Process) -> (Handle, Handle) {
  (near, far) = kernel.open_channel(maker, 2)
  (near, give(edit kernel, maker, far, other))
}

pub fn saying(bytes: [u8]) -> Message { Message { bytes } }

pub fn slot_at(offset: Size) -> Layout { Layout.of([Field.at(offset)]) }

// The bytes of a message that's received, whose handles are all taken out, or why it's refused.
pub type Outcome = got(List<u8>) | refused(Refusal)

pub fn try_receive(
  edit kernel: Kernel<Text>,
  receiver: Process,
  end: Handle,
  layout: Layout = anywhere,
) -> Outcome {
  before = snapshot(kernel)
  var received = kernel.receive(receiver, end, layout) catch refusal {
    expect snapshot(kernel) == before
    return :refused(refusal)
  }

  bytes = copy received.bytes
  for offset in received.handle_offsets() { _ = received.take_handle(offset) }
  kernel.discard(received)
  :got(bytes)
}

pub port Files {
  close(id: Int)
}

// A resource whose cleanup a test can see.
pub unique type File { id: Int } cleanup Files.close(id)

pub fn File.new(id: Int) -> File { File { id } }

// Measures work in the test runner's steps, which are the same on every machine.
pub fn steps_so_far() -> Int {
  runtime.read(:test_steps) else panic("a native test counts its steps")
}
