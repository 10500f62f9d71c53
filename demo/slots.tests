test "with slots as weights, frames average under 70s, and with limits no worker queues one" {
  sizing = each(Sizing.weights, Sizing.weights_and_limits)
  tally = run_shift(sizing, each(1..=5))
  expect tally.finished == tally.arrived and 15_500 < tally.arrived < 16_700
  expect 58s < tally.mean_time() < 70s
  expect (tally.longest_queue == 0) == (sizing is :weights_and_limits)
  expect (tally.longest_line == 0) == (sizing is :weights)
}

test "without weights, frames pile up on the small workers" {
  expect run_shift(:unweighted, 1).mean_time() > 30m
}
