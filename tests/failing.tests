// Endpoints that have earned an ejection, but that the cap keeps in service.

import random
import twochoice { Balancer, Settings }
import ./helpers { pool, start }

// The primaries are the endpoints from 0, and the standbys come after them. All are warm.
fn with_standbys(primaries: Int, standbys: Int, settings: Settings = Settings {}) -> Balancer<Int> {
  var balancer = pool(primaries, settings)
  for id in primaries..primaries + standbys { balancer.add(id, start - 1h, priority: 1) }
  balancer
}

test "through a ten minute outage, dead primaries get under 2% of the requests" {
  (primaries, standbys) = each((2, 1), (6, 3))
  var balancer = with_standbys(primaries, standbys), rng = random.new(each(1, 2, 3)), lost = 0
  for n in 0..60_000 {
    now = start + n * 10ms
    job = balancer.pick(now, rng.next()) else panic("nothing is eligible")
    is_dead = job.endpoint < primaries
    lost += Int(is_dead)
    balancer.finish(job, if is_dead { :failed } else { :succeeded }, now)
  }

  expect lost < 1200
}
