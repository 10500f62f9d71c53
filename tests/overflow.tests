// Where a job goes when every eligible member of the tier that was drawn is full.

import random
import twochoice { Balancer, Job, Outcome, Settings }
import ./helpers {
  add_drained, expect_busy, fail_jobs, is_near, is_split, job_for, limited_pool, no_ejections, pool,
  run_on, shares, shares_of_picks, start, start_jobs,
}

// How many of 10,000 picks are refused as busy, if each is the next one.
fn count_busy(balancer: Balancer<Int>) -> Int {
  var busy = 0
  for n in 0..10_000 {
    var trial = copy balancer
    busy += Int(trial.assign(start, u64(n)) is :busy)
  }

  busy
}

test "full primaries overflow to the standby, and then picks are refused" {
  var balancer = limited_pool([(0, 2), (0, 1), (1, 1)])
  jobs = start_jobs(edit balancer, 3).sorted_by(job => job.endpoint)
  expect jobs.map(job => job.endpoint) == [0, 0, 1]
  expect balancer.pick(start, 3)?.endpoint == 2
  expect_busy(edit balancer)

  expect balancer.finish(jobs[0], :canceled, start) == :recorded
  expect balancer.pick(start, 4)?.endpoint == 0
  expect balancer.finish(jobs[0], :canceled, start) == :ignored
  expect_busy(edit balancer)

  for id in 0..3 { _ = balancer.drain(id, start) }
  expect balancer.assign(start, 5) is :nothing_eligible
}

test "overflow never pours into a dead tier" {
  var balancer = limited_pool([(0, none), (1, 1)])
  fail_jobs(edit balancer, [0])
  expect balancer.pick(start, 1)?.endpoint == 1
  expect_busy(edit balancer, start + 10s)

  counts = shares_of_picks(balancer, start + 30s)
  expect is_near(counts[0], 100) and counts[1] == 0
  _ = run_on(edit balancer, 0, :succeeded, start + 30s)
  expect shares(balancer, start + 30s)[0] == 10_000
}

test "a full standby's share overflows back to the primaries" {
  var balancer = limited_pool([(0, none), (0, none), (1, 1)])
  _ = balancer.drain(1, start)
  expect is_near(shares(balancer)[0], 10_000 * 5 / 7)
  job = job_for(edit balancer, 2)
  expect shares(balancer)[0] == 10_000
  balancer.finish(job, :succeeded, start)
  expect is_near(shares(balancer)[0], 10_000 * 5 / 7)
}

test "failing endpoints get more than 1% of the overflow only beside a healthy one that has room" {
  settings = Settings { failures_to_eject: 1, max_ejected_percent: 0 }
  var balancer = limited_pool([(0, 1), (1, none), (1, 1), (2, none), (3, none)], settings)
  _ = job_for(edit balancer, 0)
  _ = run_on(edit balancer, 1, :failed)
  counts = shares(balancer)
  expect is_near(counts[1], 5000) and counts[1] + counts[2] == 10_000

  _ = job_for(edit balancer, 2)
  probed = shares(balancer)
  expect is_near(probed[1], 100) and probed[1] + probed[3] == 10_000
}

test "a tier doesn't overflow while a failing member has room" {
  settings = Settings { failures_to_eject: 1, max_ejected_percent: 0, failover_percent: 50 }
  var balancer = limited_pool([(0, 1), (0, none), (1, none)], settings)
  _ = run_on(edit balancer, 1, :failed)
  _ = job_for(edit balancer, 0)
  expect shares(balancer)[1] == 10_000
}

const local = 0
const cloud = 1
const spare = 2

test "a standby that comes back failing gets 1% of the overflow, and all of it after a success" {
  var balancer = pool(0)
  balancer.add(local, start - 1h, limit: 1)
  balancer.add(cloud, start - 1h, priority: 1, limit: 100)
  job = job_for(edit balancer, local)
  fail_jobs(edit balancer, [cloud])
  for n in 0..1000 { expect balancer.assign(start + 10s, u64(n)) is :busy }

  now = start + 30s
  expect is_split(shares_of_picks(balancer, now), [0, 100])
  for n in 0..1000 {
    var trial = copy balancer
    expect trial.assign(now, u64(n)) is not :nothing_eligible
  }

  balancer.finish(job, :succeeded, now)
  expect shares(balancer, now)[local] == 10_000
  _ = job_for(edit balancer, local, now)
  _ = run_on(edit balancer, cloud, :succeeded, now)
  expect shares(balancer, now)[cloud] == 10_000
}

test "each failing standby with room takes 1% of the overflow, even if it's avoided" {
  var balancer = pool(0, no_ejections)
  balancer.add(local, start - 1h, limit: 1)
  balancer.add(cloud, start - 1h, priority: 1, limit: 1)
  balancer.add(spare, start - 1h, priority: 2)
  _ = job_for(edit balancer, local)
  fail_jobs(edit balancer, [cloud])
  expect is_split(shares_of_picks(balancer), [0, 100, 9900])
  expect shares(balancer, avoid: cloud) == shares(balancer)

  job = job_for(edit balancer, cloud)
  expect shares(balancer)[spare] == 10_000
  balancer.finish(job, :canceled, start)
  fail_jobs(edit balancer, [spare])
  expect is_split(shares_of_picks(balancer), [0, 100, 100])
}

test "a failing tier that can be drawn gets no overflow" {
  var balancer = pool(1, no_ejections)
  fail_jobs(edit balancer, [local])
  balancer.add(cloud, start - 1h, priority: 1, limit: 1)
  _ = job_for(edit balancer, cloud)
  expect is_split(shares_of_picks(balancer), [100, 0])
}

test "a failing standby with only a tiny chance of being drawn gets no overflow" {
  (a, x, standby) = (0, 1, 2)
  var balancer = pool(0, Settings { ..no_ejections, failover_percent: 100 })
  balancer.add(standby, start - 1h, priority: 1)
  fail_jobs(edit balancer, [standby])
  balancer.add(a, start - 1h, weight: 999, limit: 1)
  add_drained(edit balancer, x, priority: 0, weight: 1)
  _ = job_for(edit balancer, a)
  expect is_split(shares_of_picks(balancer), [0, 0, 10])
  expect is_near(count_busy(balancer), 9990)

  balancer.remove(x, start)
  expect is_split(shares_of_picks(balancer), [0, 100])
  expect is_near(count_busy(balancer), 9900)
}

test "when every tier is short, a failing one keeps just its 1% as the others overflow" {
  (a, b, c) = (0, 1, 2)
  var balancer = pool(0, no_ejections)
  balancer.add(c, start - 1h, priority: 2, limit: 1)
  fail_jobs(edit balancer, [c])
  balancer.add(a, start - 1h, limit: 1)
  add_drained(edit balancer, 3, priority: 0, weight: 3)
  balancer.add(b, start - 1h, priority: 1)
  add_drained(edit balancer, 4, priority: 1, weight: 7)
  _ = job_for(edit balancer, a)
  expect is_split(shares(balancer, avoid: each(none, some(b))), [0, 9900, 100, 0, 0])

  _ = job_for(edit balancer, c)
  expect shares(balancer)[b] == 10_000
}

test "a failing standby below one that's healthy and has room gets no overflow" {
  var balancer = pool(0, no_ejections)
  balancer.add(spare, start - 1h, priority: 2)
  fail_jobs(edit balancer, [spare])
  balancer.add(local, start - 1h, limit: 1)
  balancer.add(cloud, start - 1h, priority: 1)
  _ = job_for(edit balancer, local)
  expect shares(balancer)[cloud] == 10_000
}

test "the first hundred failing standbys take all of the overflow" {
  failing = each(99, 100, 150)
  var balancer = pool(0, Settings { failures_to_eject: 1, max_ejected_percent: 0 })
  for id in reverse 1..=failing {
    balancer.add(id, start - 1h, priority: id)
    _ = run_on(edit balancer, id, :failed)
  }

  balancer.add(local, start - 1h, limit: 1)
  _ = job_for(edit balancer, local)
  last = failing + 1
  has_last = each(false, true)
  if has_last { balancer.add(last, start - 1h, priority: last) }

  counts = shares_of_picks(balancer)
  for id in 1..counts.size {
    expect is_near(counts[id], if id <= 100 { 100 } else { 0 }, deviations: 4)
  }

  expect (counts.values().sum() == 10_000) == (has_last or failing >= 100)
}

type Request { job: Job<Int>, outcome: Outcome, done_at: MonotonicTime }

fn exponential(edit rng: random.Rng, mean: Duration) -> Duration {
  micros = -F64(mean.micros()) * (1.0 - rng.float()).ln()
  (micros.round().to_int() else panic("it's finite")) * 1us
}

test "a proxy's standbys take its overflow again after they've failed for two seconds" {
  var balancer = pool(0), rng = random.new(each(0..20)), running = List<Request>()
  for id in 0..4 { balancer.add(id, start - 1h, priority: id / 2, limit: 10) }

  var now = start, measured = 0, refused = 0
  while now < start + 240s {
    while running.find_min_by(request => request.done_at) is some(at)
        and running[at].done_at <= now {
      request = running.swap_remove(at)
      balancer.finish(request.job, request.outcome, request.done_at)
    }

    picked = balancer.pick(now, rng.next())
    if picked is some(job) {
      running.push(
        if job.endpoint >= 2 and start + 10s <= now < start + 12s {
          Request { job, outcome: :failed, done_at: now + 2ms }
        } else {
          Request { job, outcome: :succeeded, done_at: now + exponential(edit rng, 100ms) }
        }
      )
    }

    if now >= start + 120s {
      measured += 1
      refused += Int(picked is none)
    }

    now += exponential(edit rng, 4ms)
  }

  expect refused * 100 < measured
}
