import twochoice { Status, Weight }
import ./helpers { pool, start, status, weighted_pool }

test "a weight is from 1 to 1,000, and is 1 unless it's given" {
  expect Weight.of(each(-1, 0, 1001)) is none
  expect status(weighted_pool([1000]), 0).weight == 1000
  expect status(pool(1), 0).weight == 1
}

test "a status that's built with no weight is that of an endpoint that was given none" {
  expect status(pool(1), 0)
    == Status { priority: 0, state: :active(start - 1h), outstanding: 0, assigned: 0, completed: 0 }
}

test "of two endpoints, the one with more jobs for its weight never gets the work" (
  a: Weight,
  b: Weight,
  numbers: List<u64>,
) {
  var balancer = weighted_pool([a, b])
  now = each(start, start - 1h)  // Both are warm, or both are cold.
  for number in numbers {
    job = balancer.pick(now, number) else panic("both are eligible")
    (winner, loser) = (status(balancer, job.endpoint), status(balancer, 1 - job.endpoint))
    expect (winner.outstanding - 1) * loser.weight <= loser.outstanding * winner.weight
  }
}
