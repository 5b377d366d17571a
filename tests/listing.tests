import handles { Handle, Kernel, Process }
import random
import ./helpers { steps_so_far }

// A process opens so many resources, and then closes any of its handles until it has a few.
data Burst { opened: Int where 0 <= it <= 2000, kept: u8 }

fn listing_work(kernel: Kernel<Int>, process: Process) -> Int {
  start = steps_so_far()
  _ = kernel.handles(process)
  steps_so_far() - start
}

test "a listing takes no longer for the handles that a process once held" (
  bursts: List<Burst>,
  seed: Int,
) {
  var kernel = Kernel<Int>.new(), held = List<Handle>(), rng = random.new(seed)
  (busy, quiet) = (kernel.spawn(), kernel.spawn())
  for Burst { opened, kept } in bursts {
    for _ in 0..opened { held.push(kernel.open(busy, 0)) }
    while held.size > kept { kernel.close(busy, held.swap_remove(rng.below(held.size))) }
  }

  for _ in held { _ = kernel.open(quiet, 0) }
  expect kernel.handles(busy) == held.sorted_by(handle => handle.number)
  expect listing_work(kernel, busy) <= listing_work(kernel, quiet)
}
