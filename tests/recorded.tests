// The same calls, times and random numbers give the choices that they gave when these were
// recorded. Only record them again for a change that's meant to alter choices.

import random
import twochoice { Balancer, Job, Outcome, Positive, Settings }
import ./helpers { start }

// Hashes the choices of 20,000 steps, among endpoints that keep filling up, failing, leaving and
// warming up. A retry avoids an endpoint that's drawn at random.
fn hash_of_choices(size: Int, heaviest: Int, tier_count: Int = 2, retries: Bool = false) -> u64 {
  var balancer = Balancer<Int>.new(Settings { failures_to_eject: 3 }), rng = random.new(1)
  var running = List<Job<Int>>(), hash: u64 = 0
  for n in 0..20_000 {
    now = start + n * 1s
    id = rng.below(size)
    if balancer.status(id) is none {
      balancer.add(id, now, id % tier_count, rng.between(1, heaviest), Positive.of(rng.below(4)))
    } else if rng.below(20) == 0 {
      balancer.remove(id, now)
    }

    picked = if retries {
      balancer.pick_avoiding(rng.below(size), now, rng.next())
    } else {
      balancer.pick(now, rng.next())
    }

    hash = hash *% 1_000_003 +% u64(picked?.endpoint else size)
    if picked is some(job) { running.push(job) }

    if running.size > rng.below(size * 3) {
      job = running.swap_remove(rng.below(running.size))
      balancer.finish(job, Outcome.all[rng.below(3)], now)
    }
  }

  hash
}

test "picks make the choices that were recorded" {
  expect hash_of_choices(4, heaviest: 1) == 12691756611289992760
  expect hash_of_choices(4, heaviest: 1000) == 144557907558930349
  expect hash_of_choices(50, heaviest: 1) == 10376278409127772805
  expect hash_of_choices(50, heaviest: 1000) == 8372193534225163615
}

// With many small tiers, more of them are short, failing or full.
test "picks and retries among many tiers make the choices that were recorded" {
  expect hash_of_choices(6, heaviest: 1, tier_count: 6) == 674128551230097909
  expect hash_of_choices(12, heaviest: 1000, tier_count: 4) == 824173527028202978
  expect hash_of_choices(12, heaviest: 1, tier_count: 4, retries: true) == 6246250018084488742
  expect hash_of_choices(50, heaviest: 1000, tier_count: 25, retries: true) == 16773067357324316837
}
