import handles { Kernel, Message, Process, Received, Refusal, anywhere, may_read, may_transfer }
import ./helpers { held, try_deliver }

// Gives a process the message "to:", a pipe, "+" and a log that it may only read and pass on.
fn receive_sample(edit kernel: Kernel<Text>, receiver: Process) -> Received {
  sender = kernel.spawn()
  var message = Message {}
  message.add_bytes("to:")
  message.add_handle(kernel.open(sender, "pipe"), :move)
  message.add_bytes("+")
  message.add_handle(kernel.open(sender, "log"), :move, may_read.plus(may_transfer))
  kernel.deliver(sender, edit message, receiver, anywhere)
}

test "a slice takes its handles along, and the rest are discarded with the original" {
  var kernel = Kernel<Text>.new()
  proxy = kernel.spawn()
  server = kernel.spawn()
  forwarded = kernel.consume(receive_sample(edit kernel, proxy), (edit lent, edit received) => {
    var message = Message {}
    message.add_bytes("v")
    received.append_slice(7, 12, :move, edit message)
    lent.consume(lent.deliver(proxy, edit message, server, anywhere), (edit _, edit arrived) => {
      expect arrived.bytes == ['v', '+', 1, 0, 0, 0] and arrived.handle_offsets() == [2]
      arrived.take_handle(2)
    })
  })

  expect forwarded?.rights == may_read.plus(may_transfer)
  expect held(kernel, proxy) == [] and held(kernel, server) == ["log"]
  expect kernel.resource_count() == 1
}

test "a slice that's refused leaves its handles in the original" {
  var kernel = Kernel<Text>.new()
  proxy = kernel.spawn()
  server = kernel.spawn()
  kernel.consume(receive_sample(edit kernel, proxy), (edit lent, edit received) => {
    var message = received.slice(0, 12, :duplicate)
    refused = try_deliver(edit lent, proxy, edit message, server)
    expect refused == Refusal { reason: :missing_rights, offset: 8 }
    expect held(lent, proxy) == ["pipe", "log"] and held(lent, server) == []
  })

  expect kernel.resource_count() == 0
}

test "a slice can't cut a handle in two, or leave the message" {
  var kernel = Kernel<Text>.new()
  proxy = kernel.spawn()
  kernel.consume(receive_sample(edit kernel, proxy), (edit _, edit received) => {
    for offset in [4, 5, 6, 9, 10, 11] {
      split = Refusal { reason: :splits_handle, offset }
      expect received.slice(0, offset, :move) fails refusal and refusal == split
      expect received.slice(offset, 12, :move) fails refusal and refusal == split
    }

    for (start, end) in [(-1, 3), (0, 13), (3, 2), (Int.min_value(), Int.max_value())] {
      expect received.slice(start, end, :move) fails Refusal { reason: :out_of_bounds, .. }
    }

    expect received.slice(12, 12, :move) == Message {}
  })
}

test "a handle that was taken out isn't forwarded" {
  var kernel = Kernel<Text>.new()
  proxy = kernel.spawn()
  kernel.consume(receive_sample(edit kernel, proxy), (edit _, edit received) => {
    _ = received.take_handle(3)
    expect received.slice(2, 5, :move) == Message { bytes: [':', 0, 0] }
  })
}

test "a slice that outlives its original is refused, and nothing leaks" {
  var kernel = Kernel<Text>.new()
  (proxy, server) = (kernel.spawn(), kernel.spawn())
  var late = kernel.consume(
    receive_sample(edit kernel, proxy),
    (edit _, edit received) => received.slice(0, 12, :move),
  )

  expect kernel.resource_count() == 0
  for name in ["reuses one number", "reuses the other"] { _ = kernel.open(proxy, name) }
  expect try_deliver(edit kernel, proxy, edit late, server)
    == Refusal { reason: :bad_handle, offset: 3 }
}

test "a slice with a handle that has gone is refused, until that one is taken out" {
  var kernel = Kernel<Text>.new()
  (proxy, server) = (kernel.spawn(), kernel.spawn())
  is_closed = each(false, true)
  kernel.consume(receive_sample(edit kernel, proxy), (edit lent, edit received) => {
    if is_closed {
      lent.close(proxy, received.handle_at(3) else panic("the pipe is in the message"))
    } else {
      var first = received.slice(3, 7, :move)
      expect try_deliver(edit lent, proxy, edit first, server) is none
    }

    _ = lent.open(proxy, "newer")
    var whole = received.slice(0, 12, :move)
    expect try_deliver(edit lent, proxy, edit whole, server)
      == Refusal { reason: :bad_handle, offset: 3 }

    _ = received.take_handle(3)
    whole = received.slice(0, 12, :move)
    expect try_deliver(edit lent, proxy, edit whole, server) is none
  })

  expect held(kernel, proxy) == ["newer"] and kernel.resource_count() == 1
}
