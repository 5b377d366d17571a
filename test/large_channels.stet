// Nests 100,000 ends, and fills queues with a million messages. Any step that took quadratic time
// would keep this from finishing, and one that recursed would run out of stack.

import handles { Field, Handle, Layout, Message, Refusal, anywhere, no_rights }
import ./scene { Scene, check }

// Receives this many messages, which have to bring the resources from 0 upward.
fn receive_in_order(edit scene: Scene, end: Handle, count: Int) {
  for resource in 0..count {
    arrived = scene.kernel.receive(scene.process, end, anywhere)
    scene.kernel.consume(arrived, (edit lent, edit received) => {
      handle = received.handle_at(0) else panic("a handle didn't arrive")
      check(lent.resource(received.receiver, handle, no_rights) == resource, "they're in order")
    })
  }
}

// Has each channel's second end wait at that of the one before, with the sends in this order.
fn nest_ends(order: [Int]) {
  var scene = Scene()
  channels = List.filled_by(order.size + 1, _ => scene.kernel.open_channel(scene.process, 2))
  for index in order {
    check(scene.send(channels[index].0, channels[index + 1].1) is none, "the chain grows")
  }

  refusal = scene.send(channels[order.size].0, channels[0].1)
  check(refusal == Refusal { reason: :loop, offset: 0 }, "the chain can't be joined up")

  scene.kernel.close(scene.process, channels[0].1)
  check(scene.kernel.handles(scene.process) == channels.map(ends => ends.0), "the rest are held")
  check(scene.kernel.resource_count() == channels.size, "only the first ends are open")
}

fn fill_queue(count: Int) {
  var scene = Scene()
  (near, far) = scene.kernel.open_channel(scene.process, count)
  for resource in 0..count {
    check(scene.send(near, scene.kernel.open(scene.process, resource)) is none, "there's room")
  }

  check(scene.send(near, near) == Refusal { reason: :queue_full }, "the queue is full")
  receive_in_order(edit scene, far, count / 2)

  scene.kernel.close(scene.process, far)
  check(scene.kernel.handles(scene.process) == [near], "the client keeps its end")
  check(scene.kernel.resource_count() == 1, "nothing else is open")
}

// An end with a long queue of other ends is sent again and again, to one that waits in a third.
fn pass_busy_end(count: Int) {
  var scene = Scene()
  (near, busy) = scene.kernel.open_channel(scene.process, count)
  for _ in 0..count {
    (reply, _) = scene.kernel.open_channel(scene.process, Int.max_value())
    check(scene.send(near, reply) is none, "there's room")
  }

  (inner_near, inner_far) = scene.kernel.open_channel(scene.process, 1)
  (outer_near, _) = scene.kernel.open_channel(scene.process, count)
  for _ in 0..count {
    check(scene.send(outer_near, inner_far, :duplicate) is none, "there's room")
    check(scene.send(inner_near, busy, :duplicate) is none, "there's no loop")
    scene.kernel.skip(scene.process, inner_far)
  }

  scene.kernel.exit(scene.process)
  check(scene.kernel.resource_count() == 0, "nothing has leaked")
}

// One message has this many handles, and then an end that would make a loop.
fn send_many_handles(count: Int) {
  var scene = Scene(), message = Message {}
  (near, far) = scene.kernel.open_channel(scene.process, 1)
  for resource in 0..count {
    message.add_handle(scene.kernel.open(scene.process, resource), :move)
  }

  var looped = copy message
  looped.add_handle(far, :move)
  scene.kernel.send(scene.process, near, edit looped) catch refusal {
    check(refusal == Refusal { reason: :loop, offset: 4 * count }, "the last handle is refused")
  }

  scene.kernel.send(scene.process, near, edit message)
  scene.kernel.discard(scene.kernel.receive(scene.process, far, anywhere))
  check(scene.kernel.resource_count() == 2, "only the ends are open")
}

// A copy for each of these peeks and refusals would come to many terabytes.
fn retry_large_message(count: Int) {
  var scene = Scene(), message = Message { bytes: List.filled(64 << 20, u8(1)) }
  (near, far) = scene.kernel.open_channel(scene.process, 1)
  scene.kernel.send(scene.process, near, edit message)
  slot = Layout.of([Field.at(0)])
  for _ in 0..count {
    check(scene.kernel.peek(scene.process, far).size == 64 << 20, "the message waits")
    scene.kernel.discard(scene.kernel.receive(scene.process, far, slot)) catch refusal {
      check(refusal.reason is :bad_slot, "the slot is refused")
    }
  }
}

// A full queue goes once around itself, and then on to another channel. After that, a large message
// goes back and forth, for which a copy each time would come to 40 terabytes.
fn route_queue(count: Int) {
  var scene = Scene()
  (c, s) = scene.kernel.open_channel(scene.process, count)
  (x, y) = scene.kernel.open_channel(scene.process, count)
  for resource in 0..count {
    check(scene.send(c, scene.kernel.open(scene.process, resource)) is none, "there's room")
  }

  for outgoing in [c, x] {
    for _ in 0..count { scene.kernel.pass_on(scene.process, s, outgoing) }
  }

  receive_in_order(edit scene, y, count)
  check(scene.kernel.resource_count() == 4, "only the ends are open")

  var message = Message { bytes: List.filled(200_000_000, u8(1)) }
  scene.kernel.send(scene.process, c, edit message)
  for _ in 0..100_000 {
    scene.kernel.pass_on(scene.process, s, x)
    scene.kernel.pass_on(scene.process, y, c)
  }

  bytes = scene.kernel.peek(scene.process, s)
  check(bytes.size == 200_000_000 and bytes.all(byte => byte == 1), "the message is whole")
  check(scene.kernel.status(scene.process, y).waiting_count == 0, "it waits only once")
}

// Each message of a long queue carries an end that has a long queue of other ends, and each is
// searched for a loop as it's passed on.
fn route_busy_end(count: Int) {
  var scene = Scene()
  (near, busy) = scene.kernel.open_channel(scene.process, count)
  (c, s) = scene.kernel.open_channel(scene.process, count)
  (x, y) = scene.kernel.open_channel(scene.process, count)
  for _ in 0..count {
    (reply, _) = scene.kernel.open_channel(scene.process, 1)
    check(scene.send(near, reply) is none, "there's room")
  }

  for _ in 0..count {
    check(scene.send(c, busy, :duplicate) is none, "there's no loop")
  }

  for _ in 0..count { scene.kernel.pass_on(scene.process, s, x) }
  check(scene.kernel.status(scene.process, y).waiting_count == count, "they've all been passed on")

  scene.kernel.exit(scene.process)
  check(scene.kernel.resource_count() == 0, "nothing has leaked")
}

fn main() {
  forward = List.filled_by(99_999, index => index)
  nest_ends(forward)
  nest_ends(forward.reversed())

  // Here the chains that are joined are always about as long as each other.
  nest_ends(forward.sorted_by(index => (index + 1) & -(index + 1)))

  fill_queue(1_000_000)
  pass_busy_end(200_000)
  send_many_handles(1_000_000)
  retry_large_message(1_000_000)
  route_queue(1_000_000)
  route_busy_end(200_000)
}
