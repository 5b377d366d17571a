// Times the sends that still search a long way for a loop each time, with two chains of ends.

import /test/scene { Scene, check }

const depth = 16_000
const rounds = 1000

fn time_sends<E>(name: Str, send: fn() fails E) fails E {
  start = Clock.monotonic()
  for _ in 0..rounds { send() }
  Console.print("{name.pad_end(30)}{(Clock.monotonic() - start) / rounds}")
}

fn main() {
  var scene = Scene(), upper = scene.chain(depth), lower = scene.chain(depth)
  time_sends("nested each way by turns", () => {
    check(scene.send(upper.bottom, lower.top, :duplicate) is none, "there's no loop")
    scene.kernel.skip(scene.process, upper.innermost)
    swap(edit upper, edit lower)
  })

  check(scene.send(upper.bottom, lower.top) is none, "there's no loop")
  time_sends("refused as a loop", () => {
    check(scene.send(lower.bottom, upper.top) is not none, "there's a loop")
  })
}
