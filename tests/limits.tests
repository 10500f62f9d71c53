import twochoice { Balancer, Positive, Settings, Status }
import ./helpers {
  fail_jobs, is_near, job_for, pool, run_on, shares, shares_of_picks, start, start_jobs, status,
}

// Warm endpoints, numbered from 0, each with a priority and a limit.
fn limited(endpoints: [(Int, Positive?)], settings: Settings = Settings {}) -> Balancer<Int> {
  var balancer = pool(0, settings)
  for id, (priority, limit) in endpoints { balancer.add(id, start - 1h, priority, limit: limit) }
  balancer
}

// Every pick is refused as busy, and no count changes.
fn expect_busy(edit balancer: Balancer<Int>, now: MonotonicTime = start) {
  before = copy balancer
  for n in 0..1000 { expect balancer.assign(now, u64(n)) is :busy }
  expect balancer.pick(now, 1) is none
  for id in before.endpoints() { expect balancer.status(id) == before.status(id) }
}

test "a limit is 1 or more, and there's none unless it's given" {
  expect Positive.of(each(-1, 0)) is none
  expect status(limited([(0, 3)]), 0).limit == 3
  expect status(pool(1), 0).limit is none
}

test "full primaries overflow to the standby, and then picks are refused" {
  var balancer = limited([(0, 2), (0, 1), (1, 1)])
  jobs = start_jobs(edit balancer, 3).sorted_by(job => job.endpoint)
  expect jobs.map(job => job.endpoint) == [0, 0, 1]
  expect balancer.pick(start, 3)?.endpoint == 2
  expect_busy(edit balancer)

  expect balancer.finish(jobs[0], :canceled, start) == :recorded
  expect balancer.pick(start, 4)?.endpoint == 0
  expect balancer.finish(jobs[0], :canceled, start) == :ignored
  expect_busy(edit balancer)

  for id in 0..3 { _ = balancer.drain(id, start) }
  expect balancer.assign(start, 5) is :nothing_eligible
}

test "a lower limit takes no job away, and a limit can be lifted" {
  var balancer = pool(1)
  jobs = start_jobs(edit balancer, 5)
  balancer.set_limit(0, 2)
  expect status(balancer, 0) is Status { outstanding: 5, limit: some(2), .. }
  for job in jobs[..3] { expect balancer.finish(job, :succeeded, start) == :recorded }
  expect_busy(edit balancer)

  balancer.finish(jobs[3], :succeeded, start)
  expect balancer.pick(start, 5)?.endpoint == 0
  expect_busy(edit balancer)

  balancer.set_limit(0, none)
  expect balancer.pick(start, 6)?.endpoint == 0
  expect balancer.set_limit(9, 1) fails :unknown_endpoint
}

test "overflow never pours into a dead tier" {
  var balancer = limited([(0, none), (1, 1)])
  fail_jobs(edit balancer, [0])
  expect balancer.pick(start, 1)?.endpoint == 1
  expect_busy(edit balancer, start + 10s)

  counts = shares_of_picks(balancer, start + 30s)
  expect is_near(counts[0], 100) and counts[1] == 0
  _ = run_on(edit balancer, 0, :succeeded, start + 30s)
  expect shares(balancer, start + 30s)[0] == 10_000
}

test "a full standby's share overflows back to the primaries" {
  var balancer = limited([(0, none), (0, none), (1, 1)])
  _ = balancer.drain(1, start)
  expect is_near(shares(balancer)[0], 10_000 * 5 / 7)
  job = job_for(edit balancer, 2)
  expect shares(balancer)[0] == 10_000
  balancer.finish(job, :succeeded, start)
  expect is_near(shares(balancer)[0], 10_000 * 5 / 7)
}

test "failing endpoints get more than 1% of the overflow only beside a healthy one that has room" {
  settings = Settings { failures_to_eject: 1, max_ejected_percent: 0 }
  var balancer = limited([(0, 1), (1, none), (1, 1), (2, none), (3, none)], settings)
  _ = job_for(edit balancer, 0)
  _ = run_on(edit balancer, 1, :failed)
  counts = shares(balancer)
  expect is_near(counts[1], 5000) and counts[1] + counts[2] == 10_000

  _ = job_for(edit balancer, 2)
  probed = shares(balancer)
  expect is_near(probed[1], 100) and probed[1] + probed[3] == 10_000
}

test "a tier doesn't overflow while a failing member has room" {
  settings = Settings { failures_to_eject: 1, max_ejected_percent: 0, failover_percent: 50 }
  var balancer = limited([(0, 1), (0, none), (1, none)], settings)
  _ = run_on(edit balancer, 1, :failed)
  _ = job_for(edit balancer, 0)
  expect shares(balancer)[1] == 10_000
}

test "jobs from before an ejection or a drain count toward the limit" {
  var balancer = pool(1, Settings { failures_to_eject: 1, max_ejected_percent: 100 })
  jobs = start_jobs(edit balancer, 2)
  if each(false, true) { _ = balancer.drain(0, start) }
  balancer.finish(jobs[0], :failed, start)
  expect status(balancer, 0).state is not :active(_)
  balancer.set_limit(0, 1)
  expect balancer.assign(start, 2) is :nothing_eligible

  later = start + 30s
  balancer.resume(0, later)
  expect balancer.assign(later, 3) is :busy
  expect_busy(edit balancer, later)
  balancer.finish(jobs[1], :canceled, later)
  expect balancer.pick(later, 1)?.endpoint == 0
}
