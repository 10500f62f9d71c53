// Tiers that together can't carry all of the work.

import twochoice { Balancer, Settings, Weight }
import ./helpers { fail_jobs, is_near, job_for, pool, shares, shares_of_picks, start }

const no_ejections = Settings { max_ejected_percent: 0 }

fn add_drained(edit balancer: Balancer<Int>, id: Int, priority: Int, weight: Weight) {
  balancer.add(id, start - 1h, priority, weight)
  _ = balancer.drain(id, start)
}

test "a dead standby gets just 1% beside a good primary whose tier is mostly drained" {
  (good, big, standby) = (0, 1, 2)
  var balancer = pool(0, no_ejections)
  balancer.add(standby, start - 1h, priority: 1)
  fail_jobs(edit balancer, [standby])
  balancer.add(good, start - 1h, limit: 1)
  add_drained(edit balancer, big, priority: 0, weight: 1000)
  expect is_near(shares(balancer)[standby], 100) and is_near(shares(balancer)[good], 9900)

  _ = job_for(edit balancer, good)
  counts = shares_of_picks(balancer)
  expect is_near(counts[standby], 100) and counts[good] == 0

  _ = balancer.drain(good, start)
  expect shares(balancer)[standby] == 10_000
}

test "short tiers with a healthy member divide what a failing one leaves" {
  (a, b, c) = (0, 1, 2)
  var balancer = pool(0, no_ejections)
  balancer.add(c, start - 1h, priority: 2)
  fail_jobs(edit balancer, [c])
  balancer.add(a, start - 1h)
  add_drained(edit balancer, 3, priority: 0, weight: 3)
  balancer.add(b, start - 1h, priority: 1)
  add_drained(edit balancer, 4, priority: 1, weight: 7)
  counts = shares(balancer)
  expect is_near(counts[a], 6600) and is_near(counts[b], 3300) and is_near(counts[c], 100)

  balancer.remove(c, start)
  expect is_near(shares(balancer)[a], 6667) and is_near(shares(balancer)[b], 3333)
}
