// Endpoints that have earned an ejection, but that the cap keeps in service.

import random
import twochoice { Balancer, Percent, Settings }
import ./helpers { is_near, pool, shares, start, status }

type Few = Int where 1 <= it <= 8

// The primaries are the endpoints from 0, and the standbys come after them. All are warm.
fn with_standbys(primaries: Int, standbys: Int, settings: Settings = Settings {}) -> Balancer<Int> {
  var balancer = pool(primaries, settings)
  for id in primaries..primaries + standbys { balancer.add(id, start - 1h, priority: 1) }
  balancer
}

test "through a ten minute outage, dead primaries get under 2% of the requests" {
  (primaries, standbys) = each((2, 1), (6, 3))
  var balancer = with_standbys(primaries, standbys), rng = random.new(each(1, 2, 3)), lost = 0
  for n in 0..60_000 {
    now = start + n * 10ms
    job = balancer.pick(now, rng.next()) else panic("nothing is eligible")
    is_dead = job.endpoint < primaries
    lost += Int(is_dead)
    balancer.finish(job, if is_dead { :failed } else { :succeeded }, now)
  }

  expect lost < 1200
}

test "dead primaries get at most 1% of the work while the standbys are good" (
  primaries: Few,
  standbys: Few,
  failures_to_eject: Few,
  failover_percent: Percent,
  max_ejected_percent: Percent,
) {
  settings = Settings { failures_to_eject, failover_percent, max_ejected_percent }
  var balancer = with_standbys(primaries, standbys, settings), rng = random.new(1)

  // Work flows until each primary has shown that it's dead.
  while any id in 0..primaries { status(balancer, id).completed < failures_to_eject } {
    job = balancer.pick(start, rng.next()) else panic("nothing is eligible")
    balancer.finish(job, if job.endpoint < primaries { :failed } else { :succeeded }, start)
  }

  lost =
    shares(balancer).entry_list().sum(share => if share.key < primaries { share.value } else { 0 })
  expect lost <= 100 or is_near(lost, 100)
}
