// What older programs can rely on.

import random
import twochoice { Balancer, Job, Outcome, Positive, Settings }
import ./helpers { pool, start }

// An operation doesn't get its method's defaults, so any new parameter would break its callers.
shared port Servers = Balancer<Int> {
  add,
  remove,
  drain,
  resume,
  set_weight,
  set_limit,
  pick,
  pick_avoiding,
  assign,
  assign_avoiding,
  finish,
  readmit_due,
  next_readmission,
  is_outstanding,
  status,
  endpoints,
}

test "a port that's made from a balancer picks with just a time and a random number" {
  with Servers = pool(1) {
    expect Servers.pick(start, 1)?.endpoint == 0
    expect Servers.assign(start, 2) is :assigned(_)
  }
}

test "a port's other calls take just these arguments" {
  with Servers = pool(0) {
    Servers.add(0, start - 1h, 0, 1, none)
    expect Servers.status(0) == pool(1).status(0) and Servers.endpoints() == [0]

    Servers.set_weight(0, 2)
    Servers.set_limit(0, 1)
    job = Servers.pick_avoiding(none, start, 1) else panic("it has room")
    expect Servers.is_outstanding(job) and Servers.assign_avoiding(0, start, 2) is :busy
    expect Servers.drain(0, start) == 1 and Servers.finish(job, :succeeded, start) == :drained
    Servers.resume(0, start)
    Servers.readmit_due(start)
    Servers.remove(0, start)
    expect Servers.next_readmission() is none
  }
}

// Hashes the choices of 20,000 steps, among endpoints that keep filling up, failing, leaving and
// warming up. A retry avoids an endpoint that's drawn at random.
fn hash_of_choices(size: Int, heaviest: Int, tier_count: Int = 2, retries: Bool = false) -> u64 {
  var balancer = Balancer<Int>.new(Settings { failures_to_eject: 3 }), rng = random.new(1)
  var running = List<Job<Int>>(), hash: u64 = 0
  for n in 0..20_000 {
    now = start + n * 1s
    id = rng.below(size)
    if balancer.status(id) is none {
      balancer.add(id, now, id % tier_count, rng.between(1, heaviest), Positive.of(rng.below(4)))
    } else if rng.below(20) == 0 {
      balancer.remove(id, now)
    }

    picked = if retries {
      balancer.pick_avoiding(rng.below(size), now, rng.next())
    } else {
      balancer.pick(now, rng.next())
    }

    hash = hash *% 1_000_003 +% u64(picked?.endpoint else size)
    if picked is some(job) { running.push(job) }

    if running.size > rng.below(size * 3) {
      job = running.swap_remove(rng.below(running.size))
      balancer.finish(job, Outcome.all[rng.below(3)], now)
    }
  }

  hash
}

test "picks make the choices that were recorded" {
  expect hash_of_choices(4, heaviest: 1) == 12691756611289992760
  expect hash_of_choices(4, heaviest: 1000) == 144557907558930349
  expect hash_of_choices(50, heaviest: 1) == 10376278409127772805
  expect hash_of_choices(50, heaviest: 1000) == 8372193534225163615
}

// With many small tiers, more of them are short, failing or full.
test "picks and retries among many tiers make the choices that were recorded" {
  expect hash_of_choices(6, heaviest: 1, tier_count: 6) == 674128551230097909
  expect hash_of_choices(12, heaviest: 1000, tier_count: 4) == 824173527028202978
  expect hash_of_choices(12, heaviest: 1, tier_count: 4, retries: true) == 6246250018084488742
  expect hash_of_choices(50, heaviest: 1000, tier_count: 25, retries: true) == 16773067357324316837
}
