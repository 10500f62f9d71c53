// What a program that never names an endpoint to avoid can rely on.

import random
import twochoice { Balancer, Job, Outcome, Positive, Settings }
import ./helpers { pool, start }

// An operation doesn't get its method's defaults, so any new parameter would break its callers.
shared port Servers = Balancer<Int> { pick, assign }

test "a port that's made from a balancer picks with just a time and a random number" {
  with Servers = pool(1) {
    expect Servers.pick(start, 1)?.endpoint == 0
    expect Servers.assign(start, 2) is :assigned(_)
  }
}

// Hashes 20,000 choices, among endpoints that keep filling up, failing, leaving and warming up.
fn hash_of_choices(size: Int, heaviest: Int) -> u64 {
  var balancer = Balancer<Int>.new(Settings { failures_to_eject: 3 }), rng = random.new(1)
  var running = List<Job<Int>>(), hash: u64 = 0
  for n in 0..20_000 {
    now = start + n * 1s
    id = rng.below(size)
    if balancer.status(id) is none {
      balancer.add(id, now, id % 2, rng.between(1, heaviest), Positive.of(rng.below(4)))
    } else if rng.below(20) == 0 {
      balancer.remove(id, now)
    }

    picked = balancer.pick(now, rng.next())
    hash = hash *% 1_000_003 +% u64(picked?.endpoint else size)
    if picked is some(job) { running.push(job) }
    if running.size > rng.below(size * 3) {
      balancer.finish(running.swap_remove(rng.below(running.size)), Outcome.all[rng.below(3)], now)
    }
  }

  hash
}

test "picks make the choices that were recorded before an endpoint could be avoided" {
  expect hash_of_choices(4, heaviest: 1) == 15586461415962881699
  expect hash_of_choices(4, heaviest: 1000) == 14124768975713026538
  expect hash_of_choices(50, heaviest: 1) == 10376278409127772805
  expect hash_of_choices(50, heaviest: 1000) == 8372193534225163615
}
