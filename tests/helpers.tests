import handles { Handle, Kernel, Layout, Message, Process, Refusal, Transfer, anywhere, no_rights }
import /src/kernel { snapshot }

// Returns the resources that a process holds, in order of their handles' numbers.
pub fn held(kernel: Kernel<Text>, process: Process) -> List<Text> {
  kernel.handles(process).map(handle => copy kernel.resource(process, handle, no_rights)) catch e {
    panic("{e}")
  }
}

// Returns a message that has just these handles, one after another.
pub fn message_of(parts: [(Handle, Transfer)]) -> Message {
  var message = Message {}
  for (handle, transfer) in parts { message.add_handle(handle, transfer) }
  message
}

// Returns why a delivery is refused. If it isn't, the message is discarded on arrival.
pub fn refusal_of(
  edit kernel: Kernel<Text>,
  sender: Process,
  edit message: Message,
  receiver: Process,
  layout: Layout = anywhere,
) -> Refusal? {
  received = kernel.deliver(sender, edit message, receiver, layout) catch refusal { return refusal }
  kernel.discard(received)
  none
}

// Returns why a send is refused, and checks that the refusal has changed nothing. If it isn't
// refused, it checks that the message is left empty.
pub fn try_send(
  edit kernel: Kernel<Text>,
  sender: Process,
  end: Handle,
  take message: Message,
) -> Refusal? {
  before = (snapshot(kernel), message)
  kernel.send(sender, end, edit message) catch refusal {
    expect (snapshot(kernel), message) == before
    return refusal
  }

  expect message == Message {}
  none
}
