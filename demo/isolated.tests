import sim
import system { FakeLog }

with Log = FakeLog.new()

test "a request that panics leaves nothing open, and its client is told" {
  sim.allow_panics(1)
  host = Host.new()
  (requests, service) = (host.requests, host.service)
  with Shared = take host {
    replies = Shared.ask("")
    serve(reply_with_initial)
    expect sim.panic_count() == 1
    expect Shared.census()
      == Census { server: [requests], client: [service, replies], open_count: 3 }
    expect Shared.read_reply(replies) fails Refusal { reason: :closed, offset: none }

    second = Shared.ask("Ann")
    serve(reply_with_initial)
    expect Shared.read_reply(second) == "A"
  }
}
