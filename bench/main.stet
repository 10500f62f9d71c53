// Times each call on pools of several sizes.

import random
import twochoice { Balancer, Job, Settings }

const jobs = 2_000_000

fn timed(name: Str, calls: Int, work: fn() fails twochoice.Problem) {
  began = Clock.monotonic()
  work()
  Console.print("  {name}: {(Clock.monotonic() - began).micros() * 1000 / calls} ns")
}

fn measure(size: Int) {
  Console.print("{size.with_commas()} endpoints")
  now = Clock.monotonic()
  var balancer = Balancer<Int>.new(Settings { failures_to_eject: 1 }), rng = random.new(1)
  timed("add", size, () => for id in 0..size { balancer.add(id, now, priority: id % 3) })

  timed(
    "pick and succeed",
    jobs,
    () => for _ in 0..jobs {
      job = balancer.pick(now + 1s, rng.next()) else panic("all are eligible")
      balancer.finish(job, :succeeded, now + 1s)
    },
  )

  // The clock runs fast enough for ejections to keep ending, and so to keep beginning.
  timed(
    "pick and fail",
    jobs,
    () => for n in 0..jobs {
      later = now + n * 1ms
      job = balancer.pick(later, rng.next()) else panic("half are eligible")
      balancer.finish(job, :failed, later)
    },
  )

  timed("remove", size, () => for id in 0..size { balancer.remove(id, now) })
}

fn measure_with_sizes(size: Int) {
  Console.print("{size.with_commas()} endpoints, with weights and limits")
  now = Clock.monotonic()
  var balancer = Balancer<Int>.new(), rng = random.new(1), running = List<Job<Int>>()
  timed(
    "add",
    size,
    () => for id in 0..size { balancer.add(id, now, id % 3, rng.between(1, 1000)) },
  )
  timed(
    "set a weight",
    jobs,
    () => for _ in 0..jobs { balancer.set_weight(rng.below(size), rng.between(1, 1000)) },
  )

  timed(
    "pick and succeed",
    jobs,
    () => for _ in 0..jobs {
      job = balancer.pick(now, rng.next()) else panic("all have room")
      balancer.finish(job, :succeeded, now)
    },
  )

  timed(
    "retry and succeed",
    jobs,
    () => for _ in 0..jobs {
      in_first_tier = rng.below(size) / 3 * 3
      job = balancer.pick_avoiding(in_first_tier, now, rng.next()) else panic("all have room")
      balancer.finish(job, :succeeded, now)
    },
  )

  timed("set a limit", size, () => for id in 0..size { balancer.set_limit(id, 1) })
  timed("fill", size, () => while balancer.pick(now, rng.next()) is some(job) { running.push(job) })

  timed(
    "succeed and pick, when full",
    jobs,
    () => for _ in 0..jobs {
      at = rng.below(size)
      balancer.finish(running[at], :succeeded, now)
      running[at] = balancer.pick(now, rng.next()) else panic("one has room")
    },
  )
}

fn main() {
  for size in [10, 1000, 1_000_000] {
    measure(size)
    measure_with_sizes(size)
  }
}
