import twochoice { Status, Weight }
import ./helpers {
  fail_jobs, is_near, pool, run_on, shares, start, start_jobs, status, weighted_pool,
}

test "a weight is from 1 to 1,000, and is 1 unless it's given" {
  expect Weight.of(each(-1, 0, 1001)) is none
  expect status(weighted_pool([1000]), 0).weight == 1000
  expect status(pool(1), 0).weight == 1
}

test "a status that's built with no weight is that of an endpoint that was given none" {
  expect status(pool(1), 0)
    == Status { priority: 0, state: :active(start - 1h), outstanding: 0, assigned: 0, completed: 0 }
}

test "of two endpoints, the one with more jobs for its weight never gets the work" (
  a: Weight,
  b: Weight,
  numbers: List<u64>,
) {
  var balancer = weighted_pool([a, b])
  now = each(start, start - 1h)  // Both are warm, or both are cold.
  for number in numbers {
    job = balancer.pick(now, number) else panic("both are eligible")
    (winner, loser) = (status(balancer, job.endpoint), status(balancer, 1 - job.endpoint))
    expect (winner.outstanding - 1) * loser.weight <= loser.outstanding * winner.weight
  }
}

test "idle, warm endpoints share the work by weight" {
  counts = shares(weighted_pool(each([1, 3, 6], [100, 300, 600])))
  expect is_near(counts[0], 1000) and is_near(counts[1], 3000) and is_near(counts[2], 6000)
}

test "a newcomer's share is its part of the weight times its warmth" {
  (id, part) = each((0, 1000), (1, 3000), (2, 6000))
  (age, percent) = each((0s, 10), (15s, 55), (30s, 100))
  var balancer = weighted_pool([1, 3, 6])
  _ = balancer.drain(id, start)
  balancer.resume(id, start)
  expect is_near(shares(balancer, start + age)[id], part * percent / 100)
}

// The warm one ends up with about 100 jobs for each unit of its weight.
test "in a busy pool, a newcomer's load follows its weight times its warmth" {
  (warm, cold) = each((2, 16), (16, 2))
  (age, percent) = each((0s, 10), (15s, 55), (30s, 100))
  var balancer = weighted_pool([warm])
  balancer.add(1, start, weight: cold)
  _ = start_jobs(edit balancer, warm * 100 + cold * percent, start + age)
  expect (status(balancer, 1).outstanding - cold * percent).abs() <= 2
}

test "a tier's health is its healthy weight over its whole weight" {
  var balancer = weighted_pool([6, 1, 1, 1, 1])
  balancer.add(5, start - 1h, priority: 1)
  var without_small = copy balancer
  for id in 1..=3 { _ = without_small.drain(id, start) }
  expect shares(without_small)[5] == 0

  fail_jobs(edit balancer, [0])
  expect is_near(shares(balancer)[5], 10_000 * 3 / 7)

  // A new weight counts at once, and leaves the ejection and the run of failures alone.
  balancer.set_weight(0, 1)
  expect shares(balancer, start + 10s)[5] == 0
  expect status(balancer, 0).state == :ejected(start + 30s)
  expect shares(balancer, start + 29s)[0] == 0
  expect run_on(edit balancer, 0, :failed, start + 30s) == :ejected
}

test "a new weight takes effect at once, and keeps the warm-up" {
  var balancer = weighted_pool([1, 3, 6])
  _ = balancer.drain(2, start)
  balancer.resume(2, start)
  balancer.set_weight(2, 4)
  expect status(balancer, 2).weight == 4
  expect is_near(shares(balancer, start + 15s)[2], 2750)
  expect is_near(shares(balancer, start + 30s)[2], 5000)
}

test "jobs for their weight are compared exactly, and a tie goes to the first drawn" {
  var balancer = weighted_pool([8])
  _ = start_jobs(edit balancer, 7)
  balancer.add(1, start - 1h)
  expect balancer.pick(start, 1)?.endpoint == 1

  expect shares(balancer)[0] == 10_000
  expect balancer.pick(start, 2)?.endpoint == 0
  expect is_near(shares(balancer)[0], 10_000 * 8 / 9)
  balancer.set_weight(0, 7)
  expect shares(balancer)[1] == 10_000
}

test "a stranger's weight can't be changed" {
  var balancer = pool(1)
  expect balancer.set_weight(9, 2) fails :unknown_endpoint
}
