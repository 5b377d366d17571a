import sim
import system { FakeLog }

with Log = FakeLog.new()

test "a request that panics leaves nothing open, and its client is told" {
  sim.allow_panics(1)
  host = Host.new()
  (requests, service) = (host.requests, host.service)
  with Shared = take host {
    replies = Shared.ask("")
    serve(reply_with_initial)
    expect sim.panic_count() == 1
    expect Shared.census()
      == Census { server: [requests], client: [service, replies], open_count: 3 }
    expect Shared.read_reply(replies) fails Refusal { reason: :closed, offset: none }

    second = Shared.ask("Ann")
    serve(reply_with_initial)
    expect Shared.read_reply(second) == "A"
  }
}

test "a panic in code that owns a request leaves its handles open" with Shared = Host.new() {
  sim.allow_panics(1)
  replies = Shared.ask("")
  expect tasks.isolated(() => {
    request = Shared.next_request()
    reply_with_initial(request) catch _ {}
    Shared.discard(request)
  }) fails tasks.StopReport { reason: :panic, .. }

  expect Shared.census().server.size == 3
  expect Shared.read_reply(replies) fails Refusal { reason: :empty, offset: none }
}

type Ending = returns | is_refused | panics | is_canceled

// What the code for one request does. Other requests run while it pauses.
data Plan { pause: u8, replies: Bool, ending: Ending }

type Plans = List<Plan> where it.size <= 8

fn follow(plan: Plan, request: Received) fails Refusal {
  _ = tasks.sleep(1ms * plan.pause)
  if plan.replies { reply_with_initial(request) }
  match plan.ending {
    :returns => {}
    :is_refused => fail Refusal { reason: :bad_handle }
    :panics => panic("the request has a bug")
    :is_canceled => _ = tasks.sleep(forever)
  }
}

test "however requests end, each client gets its reply or is told that none will come" (
  plans: Plans,
) with Shared = Host.new() {
  sim.allow_panics(plans.count(plan => plan.ending is :panics))
  before = Shared.census()
  waiting = List.filled_by(plans.size, index => Shared.ask("{index}"))

  simulate(only: [], () => tasks.limit_waits(1h, () => {
    _ = tasks.map(plans, _ => serve(request => follow(plans[request.bytes[8] - '0'], request)))
  }))

  for index, replies in waiting {
    if plans[index].replies { expect Shared.read_reply(replies) == "{index}" }
    expect Shared.read_reply(replies) fails Refusal { reason: :closed, offset: none }
  }

  expect Shared.census()
    == Census { ..before, client: before.client + waiting, open_count: 2 + plans.size }
}
