// Endpoints that are in service, though they've earned an ejection and had no success since.

import twochoice { Balancer, Settings }
import ./helpers {
  fail_jobs, is_near, is_split, no_ejections, pool, run_on, set_loads, shares, start, status,
  tier_shares, with_standbys,
}

const web_1 = 0
const web_2 = 1
const standby = 2

// web-1 is ejected, and that leaves no room to eject web-2.
fn outage() -> Balancer<Int> {
  var balancer = with_standbys(2, 1)
  fail_jobs(edit balancer, [web_1, web_2])
  balancer
}

test "a primary that the cap spares stays active, but drops to 1% at its fifth failure" {
  var balancer = with_standbys(2, 1)
  fail_jobs(edit balancer, [web_1])
  expect status(balancer, web_1).state is :ejected(_)
  fail_jobs(edit balancer, [web_2], count: 4)
  expect is_split(shares(balancer), [0, 7143, 2857])

  expect run_on(edit balancer, web_2, :failed) == :recorded
  expect status(balancer, web_2).state == :active(start - 1h)
  expect is_split(shares(balancer), [0, 100, 9900])
}

test "one success makes a failing endpoint healthy and no colder, and a canceled job doesn't" {
  var balancer = outage()
  _ = run_on(edit balancer, web_2, :canceled)
  expect is_split(shares(balancer), [0, 100, 9900])
  _ = run_on(edit balancer, web_2, :succeeded)
  expect is_split(shares(balancer), [0, 7143, 2857])
  expect status(balancer, web_2).state == :active(start - 1h)
}

test "a failing endpoint gets nothing while it drains, and is still failing when it resumes" {
  var balancer = outage()
  _ = balancer.drain(web_2, start)
  expect is_split(shares(balancer), [0, 0, 10_000])
  balancer.resume(web_2, start)
  expect is_split(shares(balancer), [0, 100, 9900])
}

test "a failing endpoint gets every job when nothing else is eligible" {
  var balancer = outage()
  _ = balancer.drain(standby, start)
  expect status(balancer, web_1).state is :ejected(_)
  expect is_split(shares(balancer), [0, 10_000, 0])
}

test "a failing endpoint that's removed and added again is healthy" {
  var balancer = outage()
  balancer.remove(web_2, start)
  balancer.add(web_2, start)
  expect is_split(shares(balancer), [0, 7143, 2857])
}

test "failing members count as missing from their tier, but share its work equally" {
  var balancer = with_standbys(10, 10, no_ejections)
  fail_jobs(edit balancer, [0, 1, 2])
  expect is_split(shares(balancer), List.filled(10, 1000) + List.filled(10, 0))
  fail_jobs(edit balancer, [3])
  expect is_split(shares(balancer), List.filled(10, 857) + List.filled(10, 143))
}

test "a tier of failing members can carry 1%, even with a threshold of 0" {
  var balancer = with_standbys(2, 1, Settings { failover_percent: 0, max_ejected_percent: 0 })
  fail_jobs(edit balancer, [web_1])
  expect is_split(shares(balancer), [5000, 5000, 0])
  fail_jobs(edit balancer, [web_2])
  expect is_split(shares(balancer), [50, 50, 9900])
  fail_jobs(edit balancer, [standby])
  expect is_split(shares(balancer), [2500, 2500, 5000])
}

test "each tier of failing members takes its own 1% from a good tier below" {
  dead = each(10, 100)
  var balancer = pool(0, no_ejections)
  for id in 0..=dead { balancer.add(id, start, priority: id) }
  for id in 0..dead { fail_jobs(edit balancer, [id]) }
  expect is_near(shares(balancer)[dead], 10_000 - dead * 100)
}

// The share of two primaries, if just one is healthy.
const five_sevenths = 7143

test "an endpoint comes back from an ejection failing, until a job succeeds" {
  var balancer = with_standbys(2, 1)
  fail_jobs(edit balancer, [web_1])
  back = start + 30s
  expect status(balancer, web_1).state == :ejected(back)

  balancer.readmit_due(back)
  expect status(balancer, web_1).state == :active(back)
  expect is_near(tier_shares(balancer, back)[0], five_sevenths)
  _ = run_on(edit balancer, web_1, :canceled, back)
  expect is_near(tier_shares(balancer, back)[0], five_sevenths)
  _ = run_on(edit balancer, web_1, :succeeded, back)
  expect tier_shares(balancer, back)[0] == 10_000
}

test "an endpoint that comes back failing is ejected by its next failure" {
  var balancer = with_standbys(2, 1)
  fail_jobs(edit balancer, [web_1])
  expect run_on(edit balancer, web_1, :failed, start + 30s) == :ejected
  expect status(balancer, web_1).state == :ejected(start + 90s)
}

test "an ejected endpoint that's drained and resumed is failing, until it's removed and added" {
  var balancer = with_standbys(2, 1)
  fail_jobs(edit balancer, [web_1])
  now = start + 10s
  _ = balancer.drain(web_1, now)
  balancer.resume(web_1, now)
  expect status(balancer, web_1).state == :active(now)
  expect is_near(tier_shares(balancer, now)[0], five_sevenths)

  expect run_on(edit balancer, web_1, :failed, now) == :ejected
  expect status(balancer, web_1).state == :ejected(start + 70s)

  balancer.remove(web_1, now)
  balancer.add(web_1, now)
  expect tier_shares(balancer, now)[0] == 10_000
}

test "an endpoint that the cap brings back early is failing, but gets every job if it's alone" {
  var balancer = with_standbys(2, 1)
  fail_jobs(edit balancer, [web_1])
  now = start + 10s
  for id in [web_2, standby] { balancer.remove(id, now) }
  expect status(balancer, web_1).state == :active(now)
  expect shares(balancer, now)[web_1] == 10_000

  balancer.add(standby, now, priority: 1)
  expect is_near(shares(balancer, now)[web_1], 100)
}

test "failures aren't in a row if a drain full of successes comes between them" {
  var balancer = with_standbys(2, 1)
  jobs = set_loads(edit balancer, [100, 0])
  for job in jobs[..4] { balancer.finish(job, :failed, start) }
  _ = balancer.drain(web_1, start)
  for job in jobs[4..] { balancer.finish(job, :succeeded, start) }
  balancer.resume(web_1, start)
  expect run_on(edit balancer, web_1, :failed) == :recorded
}

test "the success that ends a drain ends a run too, and reporting it again doesn't" {
  var balancer = with_standbys(2, 1)
  jobs = set_loads(edit balancer, [5, 0])
  for job in jobs[..4] { balancer.finish(job, :failed, start) }
  _ = balancer.drain(web_1, start)
  expect balancer.finish(jobs[4], :succeeded, start) == :drained

  balancer.resume(web_1, start)
  for _ in 0..4 { expect run_on(edit balancer, web_1, :failed) == :recorded }
  expect balancer.finish(jobs[4], :succeeded, start) == :ignored
  expect run_on(edit balancer, web_1, :failed) == :ejected
}

test "a job from before an ejection can make its endpoint healthy, but can't eject it" {
  var balancer = with_standbys(2, 1)
  jobs = set_loads(edit balancer, [7, 0])
  for job in jobs[..5] { balancer.finish(job, :failed, start) }
  back = start + 30s
  balancer.readmit_due(back)

  expect balancer.finish(jobs[5], :failed, back) == :recorded
  expect status(balancer, web_1).state == :active(back)
  expect is_near(tier_shares(balancer, back)[0], five_sevenths)
  expect balancer.finish(jobs[6], :succeeded, back) == :recorded
  expect tier_shares(balancer, back)[0] == 10_000
}

test "a success during an ejection doesn't shorten it, but the endpoint comes back healthy" {
  var balancer = with_standbys(2, 1)
  jobs = set_loads(edit balancer, [6, 0])
  for job in jobs[..5] { balancer.finish(job, :failed, start) }
  back = start + 30s
  expect balancer.finish(jobs[5], :succeeded, start + 10s) == :recorded
  expect status(balancer, web_1).state == :ejected(back)
  expect tier_shares(balancer, back)[0] == 10_000

  for _ in 0..4 {
    expect run_on(edit balancer, web_1, :failed, back) == :recorded
  }

  expect run_on(edit balancer, web_1, :failed, back) == :ejected
  expect status(balancer, web_1).state == :ejected(start + 90s)
}
