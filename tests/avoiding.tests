import random
import twochoice { Balancer, Settings }
import ./helpers {
  fail_jobs, is_near, job_for, pool, run_on, set_loads, shares, start, status, weighted_pool,
}

test "the others share the work by weight" {
  balancer = weighted_pool([1, 3, 6])
  without_last = shares(balancer, avoid: 2)
  expect is_near(without_last[0], 2500) and is_near(without_last[1], 7500) and without_last[2] == 0
  without_first = shares(balancer, avoid: 0)
  expect without_first[0] == 0
    and is_near(without_first[1], 3333)
    and is_near(without_first[2], 6667)
  usual = shares(balancer)
  expect is_near(usual[0], 1000) and is_near(usual[1], 3000) and is_near(usual[2], 6000)
}

test "avoiding lasts for one pick, whose job is an ordinary one" {
  var balancer = pool(2)
  set_loads(edit balancer, [0, 5])
  number = u64(each(0..10))
  retry = balancer.pick_avoiding(0, start, number) else panic("both are eligible")
  expect retry.endpoint == 1 and status(balancer, 1).outstanding == 6
  expect balancer.pick(start, number + 10)?.endpoint == 0

  expect balancer.finish(retry, :succeeded, start) == :recorded
  expect balancer.finish(retry, :succeeded, start) == :ignored
  expect status(balancer, 1).outstanding == 5
}

test "both candidates come from the others, and are compared as usual" {
  var balancer = pool(4)
  set_loads(edit balancer, [0, 1, 2, 3])
  counts = shares(balancer, avoid: 0)
  expect counts[0] == 0 and is_near(counts[1], 6667) and is_near(counts[2], 3333) and counts[3] == 0
}

test "an endpoint that's avoided still counts toward its tier's health" {
  var balancer = pool(4)
  balancer.add(4, start - 1h, priority: 1)
  _ = balancer.drain(3, start)
  healthy = shares(balancer, avoid: 0)
  expect is_near(healthy[1], 5000) and healthy[1] + healthy[2] == 10_000

  _ = balancer.drain(2, start)
  short = shares(balancer, avoid: 0)
  expect is_near(short[1], 10_000 * 5 / 7) and short[1] + short[4] == 10_000
}

type Absence = draining | ejected | removed | full

test "naming an endpoint that couldn't get the job is the same as naming none" {
  var balancer = pool(3)
  match each(Absence.all) {
    :draining => _ = balancer.drain(2, start)
    :ejected => fail_jobs(edit balancer, [2])
    :removed => balancer.remove(2, start)
    :full => {
      balancer.set_limit(2, 1)
      _ = job_for(edit balancer, 2)
    }
  }

  counts = shares(balancer, avoid: each(2, 99))
  expect is_near(counts[0], 5000) and counts[0] + counts[1] == 10_000
  expect counts == shares(balancer)
}

test "a newcomer warms up as usual, whichever endpoint is avoided" {
  var balancer = pool(3)
  _ = balancer.drain(2, start)
  balancer.resume(2, start)
  expect is_near(shares(balancer, avoid: 0)[2], 500)
  expect is_near(shares(balancer, start + 15s, avoid: 0)[2], 2750)

  job = balancer.pick_avoiding(2, start + 15s, 1) else panic("all are eligible")
  balancer.finish(job, :canceled, start + 15s)
  expect is_near(shares(balancer, start + 30s)[2], 3333)
}

test "avoiding an endpoint neither adds to its run of failures nor ends it" {
  var balancer = pool(2)
  fail_jobs(edit balancer, [0], count: 4)
  before = status(balancer, 0)
  for n in 0..10 {
    job = balancer.pick_avoiding(0, start, u64(n)) else panic("both are eligible")
    expect job.endpoint == 1
    balancer.finish(job, :succeeded, start)
  }

  expect status(balancer, 0) == before
  expect run_on(edit balancer, 0, :failed) == :ejected
}

test "one retry saves every request that a flaky server fails" {
  var balancer = pool(3), rng = random.new(1), retries = 0
  interval = each(0s, 100ms)
  for n in 0..30_000 {
    now = start + n * interval
    job = balancer.pick(now, rng.next()) else panic("two never fail")
    has_failed = job.endpoint == 0 and rng.below(5) == 0
    balancer.finish(job, if has_failed { :failed } else { :succeeded }, now)
    if not has_failed { continue }

    retry = balancer.pick_avoiding(job.endpoint, now, rng.next()) else panic("two never fail")
    expect retry.endpoint != 0
    balancer.finish(retry, :succeeded, now)
    retries += 1
  }

  expect retries >= 100
}

test "an endpoint that's avoided gets the job if no other in its tier can take it" {
  var balancer = pool(2)
  balancer.set_limit(1, 1)
  if each(false, true) { balancer.add(2, start - 1h, priority: 1) }
  expect balancer.assign_avoiding(0, start, 1) is :assigned(job) and job.endpoint == 1
  expect shares(balancer, avoid: 0)[0] == 10_000
}

test "a pick that avoids an endpoint is refused for the usual reasons" {
  var balancer = pool(1)
  set_loads(edit balancer, [1])
  balancer.set_limit(0, 1)
  expect balancer.assign_avoiding(0, start, 1) is :busy
  _ = balancer.drain(0, start)
  expect balancer.assign_avoiding(0, start, 2) is :nothing_eligible
}

test "an endpoint is avoided in the tier that takes overflow, even for a failing one" {
  var balancer = pool(1, Settings { failures_to_eject: 1, max_ejected_percent: 0 })
  for (id, priority) in [(1, 1), (2, 1), (3, 2)] { balancer.add(id, start - 1h, priority) }
  balancer.set_limit(0, 1)
  _ = job_for(edit balancer, 0)
  expect shares(balancer, avoid: 1)[2] == 10_000
  _ = run_on(edit balancer, 2, :failed)
  expect shares(balancer, avoid: 1)[2] == 10_000
  _ = balancer.drain(2, start)
  expect shares(balancer, avoid: 1)[1] == 10_000
}

test "an ejection that has run out ends before an endpoint is passed over" {
  var balancer = pool(2)
  fail_jobs(edit balancer, [0])
  avoid = each(0, 1)
  expect balancer.pick_avoiding(avoid, start + 30s, u64(each(0..100)))?.endpoint == 1 - avoid
  expect status(balancer, 0).state == :active(start + 30s)
}

test "naming none isn't mistaken for naming an endpoint whose id is none" {
  var balancer = Balancer<Int?>.new()
  nameless: Int? = none
  balancer.add(1, start - 1h)
  expect balancer.pick(start, 1) is not none
  balancer.add(nameless, start - 1h)
  expect balancer.pick_avoiding(some(nameless), start, 2) is some(retry) and retry.endpoint == 1
  expect balancer.pick(start, 3) is some(job) and job.endpoint is none
}
