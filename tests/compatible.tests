// What older programs can rely on.

import random
import twochoice { Balancer, Job, Outcome, Positive, Settings }
import ./helpers { pool, start, status }

// An operation doesn't get its method's defaults, so any new parameter would break its callers.
shared port Servers = Balancer<Int> {
  add,
  remove,
  drain,
  resume,
  set_weight,
  set_limit,
  pick,
  pick_avoiding,
  assign,
  assign_avoiding,
  finish,
  readmit_due,
  next_readmission,
  is_outstanding,
  status,
  endpoints,
}

test "a port that's made from a balancer picks with just a time and a random number" {
  with Servers = pool(1) {
    expect Servers.pick(start, 1)?.endpoint == 0
    expect Servers.assign(start, 2) is :assigned(_)
  }
}

test "a port's other calls take just these arguments" {
  with Servers = pool(0) {
    Servers.add(0, start - 1h, 0, 1, none)
    expect Servers.status(0) == pool(1).status(0) and Servers.endpoints() == [0]

    Servers.set_weight(0, 2)
    Servers.set_limit(0, 1)
    job = Servers.pick_avoiding(none, start, 1) else panic("it has room")
    expect Servers.is_outstanding(job) and Servers.assign_avoiding(0, start, 2) is :busy
    expect Servers.drain(0, start) == 1 and Servers.finish(job, :succeeded, start) == :drained
    Servers.resume(0, start)
    Servers.readmit_due(start)
    Servers.remove(0, start)
    expect Servers.next_readmission() is none
  }
}

// What a caller can tell of an endpoint. It may be failing once three of its jobs have failed.
data Seen { weight: Int, is_active: Bool, is_full: Bool, may_be_failing: Bool }

fn seen_in(balancer: Balancer<Int>, failures: Map<Int, Int>, priority: Int) -> List<Seen> {
  balancer.endpoints().filter(id => status(balancer, id).priority == priority).map(id => {
    endpoint = status(balancer, id)
    Seen {
      weight: endpoint.weight,
      is_active: endpoint.state is :active(_),
      is_full: endpoint.limit is some(limit) and endpoint.outstanding >= limit,
      may_be_failing: failures[id] >= 3,
    }
  })
}

fn healthy_weight(tier: [Seen]) -> Int {
  tier.sum(seen => if seen.is_active and not seen.may_be_failing { seen.weight } else { 0 })
}

// The rules have changed since the recording, where every tier is short and one is all failing, and
// where the primaries are full and only failing standbys have room.
fn may_have_new_rule(tiers: [List<Seen>]) -> Bool {
  are_short = tiers.all(tier => healthy_weight(tier) * 100 <= tier.sum(seen => seen.weight) * 70)
  has_failing = tiers.any(tier => healthy_weight(tier) == 0 and tier.any(seen => seen.is_active))
  open = tiers.map(tier => tier.filter(seen => seen.is_active and not seen.is_full))
  (are_short and has_failing)
    or (open[0].is_empty() and not open[1].is_empty() and healthy_weight(open[1]) == 0)
}

// Hashes the choices of 20,000 steps, among endpoints that keep filling up, failing, leaving and
// warming up.
fn hash_of_choices(size: Int, heaviest: Int) -> u64 {
  var balancer = Balancer<Int>.new(Settings { failures_to_eject: 3 }), rng = random.new(1)
  var running = List<Job<Int>>(), failures = Map<Int, Int>(), hash: u64 = 0
  for n in 0..20_000 {
    now = start + n * 1s
    id = rng.below(size)
    if balancer.status(id) is none {
      balancer.add(id, now, id % 2, rng.between(1, heaviest), Positive.of(rng.below(4)))
      failures[id] = 0
    } else if rng.below(20) == 0 {
      balancer.remove(id, now)
    }

    var ready = copy balancer
    ready.readmit_due(now)
    if not may_have_new_rule([0, 1].map(priority => seen_in(ready, failures, priority))) {
      picked = balancer.pick(now, rng.next())
      hash = hash *% 1_000_003 +% u64(picked?.endpoint else size)
      if picked is some(job) { running.push(job) }
    }

    if running.size > rng.below(size * 3) {
      job = running.swap_remove(rng.below(running.size))
      outcome = Outcome.all[rng.below(3)]
      if balancer.finish(job, outcome, now) is :ignored { continue }
      if outcome is :succeeded { failures[job.endpoint] = 0 }
      if outcome is :failed { failures.increment(job.endpoint) }
    }
  }

  hash
}

test "picks make the choices that were recorded before an endpoint could be avoided" {
  expect hash_of_choices(4, heaviest: 1) == 14662655389898792875
  expect hash_of_choices(4, heaviest: 1000) == 1201588832199956701
  expect hash_of_choices(50, heaviest: 1) == 10376278409127772805
  expect hash_of_choices(50, heaviest: 1000) == 8372193534225163615
}
