test "with slots as weights, frames average under 70s, and with limits no worker queues one" {
  sizing = each(Sizing.weights, Sizing.weights_and_limits)
  tally = run_shift(sizing, each(1..=5))
  expect tally.finished == tally.arrived and 15_500 < tally.arrived < 16_700
  expect 58s < tally.mean_time() < 70s
  expect (tally.longest_queue == 0) == (sizing is :weights_and_limits)
  expect (tally.longest_line == 0) == (sizing is :weights)
}

test "without weights, frames pile up on the small workers" {
  expect run_shift(:unweighted, 1).mean_time() > 30m
}

// The percent of a full share that a 16-slot worker gets, if it stays at 10% warmth while the farm
// has limits and is this percent busy.
fn newcomers_share(load_percent: Int, seed: Int) -> Int {
  var farm = Farm.new(:weights_and_limits, seed, Clock.monotonic())
  usual = replace(edit farm.balancer, Balancer.new(twochoice.Settings { warm_up: 100_000h }))
  for id in 0..slots.size {
    worker = usual.status(id) else panic("it was added")
    since = if id == 0 { farm.now } else { farm.now - 100_000h }
    farm.balancer.add(id, since, weight: worker.weight, limit: worker.limit)
  }

  gap_seconds = mean_render_seconds / F64(slots.sum(count => Int(count)) * load_percent) * 100.0
  for _ in 0..15_000 {
    farm.arrive()
    gap = exponential(edit farm.rng, gap_seconds)
    farm.wait(gap)
  }

  newcomer = farm.balancer.status(0) else panic("it was added")
  newcomer.assigned * 100 / (15_000 / 3)  // It has a third of the slots.
}

test "with limits, a newcomer gets much more than its warmth, as README.md says" {
  (load_percent, expected) = each((70, 49), (90, 87))
  expect (newcomers_share(load_percent, each(1..=3)) - expected).abs() <= 3
}
