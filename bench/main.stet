// Times each call on pools of several sizes.

import random
import twochoice { Balancer, Settings }

const jobs = 2_000_000

fn timed(name: Str, calls: Int, work: fn() fails twochoice.Problem) {
  began = Clock.monotonic()
  work()
  Console.print("  {name}: {(Clock.monotonic() - began).micros() * 1000 / calls} ns")
}

fn measure(size: Int) {
  Console.print("{size.with_commas()} endpoints")
  now = Clock.monotonic()
  var balancer = Balancer<Int>.new(Settings { failures_to_eject: 1 }), rng = random.new(1)
  timed("add", size, () => for id in 0..size { balancer.add(id, now, priority: id % 3) })

  timed(
    "pick and succeed",
    jobs,
    () => for _ in 0..jobs {
      job = balancer.pick(now + 1s, rng.next()) else panic("all are eligible")
      balancer.finish(job, :succeeded, now + 1s)
    },
  )

  // The clock runs fast enough for ejections to keep ending, and so to keep beginning.
  timed(
    "pick and fail",
    jobs,
    () => for n in 0..jobs {
      later = now + n * 1ms
      job = balancer.pick(later, rng.next()) else panic("half are eligible")
      balancer.finish(job, :failed, later)
    },
  )

  timed("remove", size, () => for id in 0..size { balancer.remove(id, now) })
}

fn main() {
  for size in [10, 1000, 1_000_000] { measure(size) }
}
