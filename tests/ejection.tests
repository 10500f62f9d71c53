import twochoice { Balancer, Outcome, Settings }
import ./helpers { fail_jobs, is_near, job_for, pool, run_on, shares, start, start_jobs, status }

const strict = Settings { failures_to_eject: 1 }

fn ejected(balancer: Balancer<Int>) -> List<Int> {
  balancer.endpoints().filter(id => status(balancer, id).state is :ejected(_)).sorted()
}

test "five failures in a row earn an ejection, and only a success breaks the run" {
  var balancer = pool(2)
  outcomes: List<Outcome> = [:failed, :succeeded, :failed, :failed, :canceled, :failed, :failed]
  for outcome in outcomes { expect run_on(edit balancer, 0, outcome) == :recorded }
  expect run_on(edit balancer, 0, :failed) == :ejected
  expect status(balancer, 0).state == :ejected(start + 30s)
}

test "one failure that's reported again and again earns nothing" {
  var balancer = pool(2)
  job = job_for(edit balancer, 0)
  for _ in 0..10 { balancer.finish(job, :failed, start) }
  expect ejected(balancer).is_empty()
}

test "an ejected endpoint gets no work until its time is up, and then warms up" {
  var balancer = pool(4, strict)
  expect run_on(edit balancer, 3, :failed) == :ejected
  expect shares(balancer, start + 30s - 1us)[3] == 0
  expect is_near(shares(balancer, start + 30s)[3], 250)
}

test "with everything ejected, the balancer says when to try again" {
  var balancer = pool(1, Settings { ..strict, max_ejected_percent: 100 })
  expect balancer.next_readmission() is none
  expect run_on(edit balancer, 0, :failed) == :ejected
  expect balancer.pick(start, 1) is none
  expect balancer.next_readmission() == start + 30s
  balancer.readmit_due(start + 31s)
  expect status(balancer, 0).state == :active(start + 31s)
}

test "the cap is rounded down" {
  (size, percent, cap) = each((1, 50, 0), (3, 50, 1), (4, 50, 2), (10, 29, 2), (4, 0, 0))
  var balancer = pool(size, Settings { ..strict, max_ejected_percent: percent })
  fail_jobs(edit balancer, List.filled_by(size, id => id), count: 1)
  expect ejected(balancer).size == cap
}

test "an endpoint that the cap spared is ejected by its next failure, once there's room" {
  var balancer = pool(2, Settings { failures_to_eject: 2 })
  fail_jobs(edit balancer, [0, 1], count: 2)
  expect ejected(balancer) == [0]
  job = job_for(edit balancer, 1)
  expect balancer.finish(job, :failed, start + 30s) == :ejected
  expect ejected(balancer) == [1]
}

test "a smaller pool readmits the endpoint that's due back soonest" {
  var balancer = pool(4, strict)
  _ = run_on(edit balancer, 1, :failed)
  _ = run_on(edit balancer, 0, :failed, start + 1s)
  if each(true, false) { balancer.remove(3, start + 2s) } else { _ = balancer.drain(3, start + 2s) }
  expect ejected(balancer) == [0]
  expect status(balancer, 1).state == :active(start + 2s)
}

test "an ejected endpoint that's drained or removed doesn't come back" {
  var balancer = pool(2, strict)
  _ = run_on(edit balancer, 0, :failed)
  if each(true, false) { balancer.remove(0, start) } else { _ = balancer.drain(0, start) }
  expect balancer.next_readmission() is none
  expect shares(balancer, start + 1h)[1] == 10_000
}

test "jobs from before an ejection don't earn another" {
  var balancer = pool(2, strict)
  jobs = start_jobs(edit balancer, 6).filter(job => job.endpoint == 0)
  expect balancer.finish(jobs[0], :failed, start) == :ejected
  expect balancer.finish(jobs[1], :failed, start + 1s) == :recorded
  balancer.readmit_due(start + 30s)
  expect balancer.finish(jobs[2], :failed, start + 30s) == :recorded
  expect status(balancer, 0).outstanding == 0
}

test "a draining endpoint's failures don't eject it" {
  var balancer = pool(3, strict)
  job = job_for(edit balancer, 0)
  _ = balancer.drain(0, start)
  expect balancer.finish(job, :failed, start) == :drained
}

test "a backup takes over from an ejected tier, until that returns and has a success" {
  var balancer = pool(1, strict)
  balancer.add(1, start, priority: 1)
  expect run_on(edit balancer, 0, :failed) == :ejected
  expect shares(balancer)[1] == 10_000
  expect is_near(shares(balancer, start + 30s)[0], 100)
  _ = run_on(edit balancer, 0, :succeeded, start + 30s)
  expect shares(balancer, start + 30s)[0] == 10_000
}

test "ejections double up to the maximum, and start over after a good spell" {
  var balancer = pool(1, Settings { ..strict, max_ejected_percent: 100 }), now = start
  spells = [0s, 0s, 1s, 5m - 1us, 0s, 0s, 5m, 0s]
  periods = [30s, 1m, 2m, 4m, 5m, 5m, 30s, 1m]
  for at, spell in spells {
    now += spell
    expect run_on(edit balancer, 0, :failed, now) == :ejected
    expect balancer.next_readmission() == now + periods[at]
    now += periods[at]
    balancer.readmit_due(now)
  }
}

test "an endpoint that has served for a day is still forgiven after it's drained and resumed" {
  var balancer = pool(2, strict)
  expect run_on(edit balancer, 0, :failed) == :ejected
  balancer.readmit_due(start + 30s)

  deploy = start + 24h
  _ = balancer.drain(0, deploy)
  balancer.resume(0, deploy)
  expect run_on(edit balancer, 0, :failed, deploy) == :ejected
  expect balancer.next_readmission() == deploy + 30s
}

type Minutes = Int where 0 <= it <= 7

// What happens to an endpoint between two ejections.
type Spell = serves(Minutes) | drains(Minutes)

test "an endpoint is forgiven just when it has served for five minutes since its last ejection" (
  lives: List<List<Spell>>,
) {
  var balancer = pool(2, Settings { ..strict, max_ejection: 1h }), now = start, period = 0s
  for spells in lives {
    var served = 0s
    for spell in spells {
      match spell {
        :serves(minutes) => {
          now += minutes * 1m
          served += minutes * 1m
        }
        :drains(minutes) => {
          _ = balancer.drain(0, now)
          now += minutes * 1m
          _ = balancer.drain(0, now)  // A second drain changes nothing.
          balancer.resume(0, now)
        }
      }
    }

    period = if period == 0s or served >= 5m { 30s } else { min(period * 2, 1h) }
    expect run_on(edit balancer, 0, :failed, now) == :ejected
    expect balancer.next_readmission() == now + period
    now += period
    balancer.readmit_due(now)
  }
}

test "an ejection that's too long for the clock doesn't wrap around and end" {
  forever = MonotonicTime.distant_future() - MonotonicTime.distant_past()
  var balancer = pool(2, Settings { ..strict, first_ejection: forever })
  expect run_on(edit balancer, 0, :failed) == :ejected
  expect balancer.next_readmission() == MonotonicTime.distant_future()
  expect shares(balancer, MonotonicTime.distant_future() - 1us)[0] == 0
}
