import twochoice { Balancer, Settings }
import ./helpers {
  add_drained, fail_jobs, is_near, is_split, job_for, no_ejections, pool, shares, shares_of_picks,
  start, tier_shares,
}

// Each tier has ten endpoints, and all but the given number of them are draining. The priorities
// are -5, 0 and so on. Endpoints 0 to 9 have the best, and are added last.
fn tiers(healthy: [Int], failover_percent: Int) -> Balancer<Int> {
  var balancer = pool(0, Settings { failover_percent })
  for id in reverse 0..healthy.size * 10 {
    balancer.add(id, start - 1h, priority: id / 10 * 5 - 5)
    if id % 10 >= healthy[id / 10] { _ = balancer.drain(id, start) }
  }

  balancer
}

test "a tier keeps all of the work down to the threshold" {
  expect is_split(tier_shares(tiers([each(10, 7), 10], 70)), [10_000, 0])
}

test "below the threshold, work spills over in step with the losses" {
  (healthy, kept) = each((7, 8750), (4, 5000), (1, 1250), (0, 0))
  expect is_split(tier_shares(tiers([healthy, 10, 10], 80)), [kept, 10_000 - kept, 0])
}

test "what the second tier can't carry goes to the third" {
  expect is_split(tier_shares(tiers([2, 4, 10], 80)), [2500, 5000, 2500])
}

test "when every tier is short, they share the work by what they can carry" {
  expect is_split(tier_shares(tiers([1, 0, 3], 80)), [2500, 0, 7500])
}

test "a dead standby gets just 1% beside a good primary whose tier is mostly drained" {
  (good, big, standby) = (0, 1, 2)
  var balancer = pool(0, no_ejections)
  balancer.add(standby, start - 1h, priority: 1)
  fail_jobs(edit balancer, [standby])
  balancer.add(good, start - 1h, limit: 1)
  add_drained(edit balancer, big, priority: 0, weight: 1000)
  expect is_near(shares(balancer)[standby], 100) and is_near(shares(balancer)[good], 9900)

  _ = job_for(edit balancer, good)
  counts = shares_of_picks(balancer)
  expect is_near(counts[standby], 100) and counts[good] == 0

  _ = balancer.drain(good, start)
  expect shares(balancer)[standby] == 10_000
}

test "short tiers with a healthy member divide what a failing one leaves" {
  (a, b, c) = (0, 1, 2)
  var balancer = pool(0, no_ejections)
  balancer.add(c, start - 1h, priority: 2)
  fail_jobs(edit balancer, [c])
  balancer.add(a, start - 1h)
  add_drained(edit balancer, 3, priority: 0, weight: 3)
  balancer.add(b, start - 1h, priority: 1)
  add_drained(edit balancer, 4, priority: 1, weight: 7)
  counts = shares(balancer)
  expect is_near(counts[a], 6600) and is_near(counts[b], 3300) and is_near(counts[c], 100)

  balancer.remove(c, start)
  expect is_near(shares(balancer)[a], 6667) and is_near(shares(balancer)[b], 3333)
}

test "a tier with one healthy member can get less than it does once that's failing" {
  (good, big, standby) = (0, 1, 2)
  var balancer = pool(1, no_ejections)
  add_drained(edit balancer, big, priority: 0, weight: 1000)
  balancer.add(standby, start - 1h, priority: 1)
  expect is_near(shares(balancer)[good], 14)
  fail_jobs(edit balancer, [good])
  expect is_near(shares(balancer)[good], 100)
}

test "a threshold of 0 fails over only from a tier with nobody left" {
  expect is_split(tier_shares(tiers([1, 10], 0)), [10_000, 0])
  expect is_split(tier_shares(tiers([0, 10], 0)), [0, 10_000])
}

test "a tier takes its work back when its members return" {
  var balancer = tiers([0, 10], 70)
  for id in 0..7 { balancer.resume(id, start) }
  expect is_split(tier_shares(balancer), [10_000, 0])
}

test "a removed endpoint no longer counts against its tier" {
  var balancer = tiers([2, 10], 70)
  for id in 2..10 { balancer.remove(id, start) }
  expect is_split(tier_shares(balancer), [10_000, 0])
  for id in 0..2 { balancer.remove(id, start) }
  expect tier_shares(balancer)[0] == 10_000
}
