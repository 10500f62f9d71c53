// How much work dead primaries get over an outage, and how soon they win it back.

import random
import twochoice { Balancer, Percent, Settings }
import ./helpers { is_near, no_ejections, pool, start, status, tier_shares, with_standbys }

// Runs one job, and returns its endpoint. It fails if that's one of the first `dead`.
fn send_request(
  edit balancer: Balancer<Int>,
  edit rng: random.Rng,
  now: MonotonicTime,
  dead: Int,
) -> ignorable Int {
  job = balancer.pick(now, rng.next()) else panic("nothing is eligible")
  balancer.finish(job, if job.endpoint < dead { :failed } else { :succeeded }, now)
  job.endpoint
}

// Sends requests at a steady rate from `start`, and returns how many went to dead endpoints.
fn run_outage(
  edit balancer: Balancer<Int>,
  edit rng: random.Rng,
  dead: Int,
  requests: Int,
  interval: Duration,
) -> ignorable Int {
  var lost = 0
  for n in 0..requests {
    lost += Int(send_request(edit balancer, edit rng, start + n * interval, dead) < dead)
  }

  lost
}

test "through a ten minute outage, dead primaries get under 2% of the requests" {
  (primaries, standbys) = each((2, 1), (6, 3))
  var balancer = with_standbys(primaries, standbys), rng = random.new(each(1, 2, 3))
  lost = run_outage(edit balancer, edit rng, dead: primaries, requests: 60_000, interval: 10ms)
  expect lost < 1200
}

type Few = Int where 1 <= it <= 8

test "dead primaries get at most 1% of the work while the standbys are good" (
  primaries: Few,
  standbys: Few,
  failures_to_eject: Few,
  failover_percent: Percent,
  max_ejected_percent: Percent,
) {
  settings = Settings { failures_to_eject, failover_percent, max_ejected_percent }
  var balancer = with_standbys(primaries, standbys, settings), rng = random.new(1)

  // Work flows until each primary has shown that it's dead.
  while any id in 0..primaries { status(balancer, id).completed < failures_to_eject } {
    send_request(edit balancer, edit rng, start, dead: primaries)
  }

  lost = tier_shares(balancer)[0]
  expect lost <= 100 or is_near(lost, 100)
}

test "at a request a second, dead primaries get under 3%, and win it all back once they recover" {
  var balancer = with_standbys(20, 5), rng = random.new(each(1, 2, 3))
  lost = run_outage(edit balancer, edit rng, dead: 20, requests: 8 * 3600, interval: 1s)
  expect lost < 8 * 3600 * 3 / 100

  recovered = start + 8h
  for n in 0..30 * 60 {
    send_request(edit balancer, edit rng, recovered + n * 1s, dead: 0)
  }

  expect tier_shares(balancer, recovered + 30m)[0] == 10_000
}

// How long 1,000 primaries that are all failing take to win their work back, at a request a second.
fn time_to_recover(seed: Int) -> Duration {
  var balancer = pool(1000, no_ejections), rng = random.new(seed)
  run_outage(edit balancer, edit rng, dead: 1000, requests: 30_000, interval: 0s)

  for id in 1000..1005 { balancer.add(id, start - 1h, priority: 1) }
  var now = start, healed = Set<Int>()
  while healed.size < 700 {
    id = send_request(edit balancer, edit rng, now, dead: 0)
    if id < 1000 { healed.add(id) }
    now += 1s
  }

  expect tier_shares(balancer, now)[0] == 10_000
  now - start
}

test "1,000 failing primaries typically need about 100 minutes, as README.md says" {
  times = List.filled_by(15, seed => time_to_recover(seed)).sorted()
  expect 90m <= times[7] <= 110m
}
