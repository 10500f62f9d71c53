// Runs the balancer beside the model, which checks each choice and then follows it.

import twochoice { Balancer, Job, Settings }
import ./helpers { by_tier, is_near, shares_of_picks }
import ./model { Endpoint, Entry, Model, tier_count }
import ./steps { Step, storm, trouble, with_retries }

fn take_step(edit balancer: Balancer<Int>, edit model: Model, step: Step) {
  now = model.now
  match step {
    :add(id, priority, weight, limit) => if model.endpoints.has(id) {
      expect balancer.add(id, now, priority, weight, limit) fails :already_added
    } else {
      balancer.add(id, now, priority, weight, limit)
      model.endpoints[id] = Endpoint { priority, weight, limit, state: :active(now) }
    }
    :remove(id) => if model.endpoints.swap_remove(id) is none {
      expect balancer.remove(id, now) fails :unknown_endpoint
    } else {
      balancer.remove(id, now)
      for edit entry in model.ledger {
        if entry.job.endpoint == id { entry.stage = :abandoned }
      }

      model.restore_cap()
    }
    :drain(id) => if model.endpoints.has(id) {
      expect balancer.drain(id, now) == model.count(id, :running)
      edit endpoint = model.endpoints[id]
      if endpoint.state is :active(since) { endpoint.spells.push(now - since) }
      endpoint.state = :draining
      model.restore_cap()
    }
    :resume(id) => if edit model.endpoints.get(id) is some(endpoint) {
      balancer.resume(id, now)
      if endpoint.state is :draining { endpoint.state = :active(now) }
    }
    :set_weight(id, weight) => if model.endpoints.has(id) {
      balancer.set_weight(id, weight)
      model.endpoints[id].weight = weight
    } else {
      expect balancer.set_weight(id, weight) fails :unknown_endpoint
    }
    :set_limit(id, limit) => if model.endpoints.has(id) {
      balancer.set_limit(id, limit)
      model.endpoints[id].limit = limit
    } else {
      expect balancer.set_limit(id, limit) fails :unknown_endpoint
    }
    :pick(number) => check_pick(edit balancer, edit model, none, number)
    :retry(avoid, number) => check_pick(edit balancer, edit model, avoid, number)
    :finish(back, outcome) => if not model.ledger.is_empty() {
      at = model.ledger.size - 1 - Int(back) % model.ledger.size
      expect balancer.finish(model.ledger[at].job, outcome, now) == model.finish(at, outcome)
    }
    :wait(seconds) => model.now += seconds * 1s
  }

  for id in 0..6 { expect balancer.status(id) == model.status(id) }
  expect balancer.next_readmission() == model.ejected().first()?.1
}

// Makes a pick or a retry, and compares it with the plain pick that could have been made instead.
fn check_pick(edit balancer: Balancer<Int>, edit model: Model, avoid: Int?, number: u64) {
  now = model.now
  model.readmit_due()
  var plain = copy balancer, twin = copy balancer
  usual = plain.pick(now, number)
  picked = twin.pick_avoiding(avoid, now, number)
  assignment = if avoid is none {
    balancer.assign(now, number)
  } else {
    balancer.assign_avoiding(avoid, now, number)
  }

  match assignment {
    :assigned(job) => {
      expect picked == job and model.may_choose(job.endpoint)
      expect avoid != job.endpoint or not model.has_stand_in(job.endpoint)
      priority = model.endpoints[job.endpoint].priority
      expect usual is some(other) and model.endpoints[other.endpoint].priority == priority

      // Avoiding an endpoint only matters if it's a candidate in the tier that gets the job.
      is_passed_over = avoid is some(id)
        and model.endpoints.get(id)?.priority == priority
        and model.is_candidate(id)
      expect is_passed_over or usual == job
      model.ledger.push(Entry { job })
    }
    :busy => expect picked is none and usual is none and model.may_be_busy()
    :nothing_eligible => expect picked is none and usual is none and not model.has_eligible()
  }
}

// Returns the endpoints that were chosen, in order.
fn run(settings: Settings, steps: [Step]) -> List<Int> {
  var balancer = Balancer<Int>.new(settings), model = Model { settings }
  for step in steps { take_step(edit balancer, edit model, step) }
  model.ledger.map(entry => entry.job.endpoint)
}

const brisk = Settings { warm_up: 8s, first_ejection: 4s, max_ejection: 20s, forgive_after: 10s }

test "the balancer agrees with the model" (steps: List<Step>) {
  _ = run(Settings { ..brisk, failures_to_eject: 1, max_ejected_percent: each(50, 100) }, steps)
}

test "the balancer agrees with the model through a storm" {
  settings = Settings {
    ..brisk,
    failures_to_eject: each(1, 2),
    max_ejected_percent: each(0, 34, 50, 100),
    failover_percent: each(0, 70, 100),
  }

  _ = run(settings, storm(u64(each(0..20)), has_sizes: each(false, true)))
}

test "the balancer agrees with the model through a storm of retries" {
  seed = u64(each(0..20))
  steps = with_retries(storm(seed, has_sizes: each(false, true)), seed)
  _ = run(Settings { ..brisk, failures_to_eject: 2, max_ejected_percent: each(0, 50, 100) }, steps)
}

test "at any point in a storm, each tier gets the share that the model gives it" {
  settings = Settings {
    ..brisk,
    failures_to_eject: each(1, 2),
    max_ejected_percent: each(0, 34, 100),
    failover_percent: each(0, 70),
  }

  var balancer = Balancer<Int>.new(settings), model = Model { settings }
  for at, step in storm(u64(each(0..3)), has_sizes: each(false, true)) {
    take_step(edit balancer, edit model, step)
    if at % 50 != 49 { continue }

    balancer.readmit_due(model.now)
    model.readmit_due()
    expect_shares(balancer, model)
  }
}

// How many of 10,000 picks each tier gets.
fn tier_counts(balancer: Balancer<Int>, model: Model) -> Map<Int, Int> {
  by_tier(balancer, shares_of_picks(balancer, model.now))
}

fn expect_shares(balancer: Balancer<Int>, model: Model) {
  expected = model.tier_shares() else return

  // Among this many comparisons, chance alone would put some three deviations out.
  for tier, count in tier_counts(balancer, model) {
    expect is_near(count, expected[tier], deviations: 4)
  }
}

fn troubled_pool(seed: Int) -> (Balancer<Int>, Model) {
  settings = Settings { failures_to_eject: 1, max_ejected_percent: 0 }
  var balancer = Balancer<Int>.new(settings), model = Model { settings }
  for step in trouble(seed) { take_step(edit balancer, edit model, step) }
  (balancer, model)
}

test "in a troubled pool, each tier gets the share that the model gives it" {
  (balancer, model) = troubled_pool(each(0..200))
  expect_shares(balancer, model)
}

test "while any endpoint is healthy, a tier with no healthy member gets at most 1%" {
  (balancer, model) = troubled_pool(each(0..200))
  if not any priority in 0..tier_count { model.has_healthy(priority) } { return }
  for priority, count in tier_counts(balancer, model) {
    expect model.has_healthy(priority) or count <= 100 or is_near(count, 100, deviations: 4)
  }
}

// With fewer refusals than this, a hundredth of them could be missed by chance.
test "while a tenth of the picks are refused, every tier that has room gets some" {
  (balancer, model) = troubled_pool(each(0..200))
  counts = tier_counts(balancer, model)
  if counts.values().sum() > 9000 { return }
  for priority, count in counts { expect count > 0 or model.candidates_in(priority).is_empty() }
}

test "the same inputs give the same choices" (seed: u64, has_sizes: Bool) {
  steps = storm(seed, has_sizes)
  expect run(brisk, steps) == run(brisk, steps)
}

test "no settings or times make it panic" (settings: Settings, steps: List<(Step, MonotonicTime)>) {
  var balancer = Balancer<Int>.new(settings), jobs = List<Job<Int>>()
  for (step, now) in steps {
    match step {
      :add(id, priority, weight, limit) => balancer.add(
        id, now, priority, weight, limit,
      ) catch :already_added {}
      :remove(id) => balancer.remove(id, now) catch :unknown_endpoint {}
      :drain(id) => _ = balancer.drain(id, now) catch :unknown_endpoint { continue }
      :resume(id) => balancer.resume(id, now) catch :unknown_endpoint {}
      :set_weight(id, weight) => balancer.set_weight(id, weight) catch :unknown_endpoint {}
      :set_limit(id, limit) => balancer.set_limit(id, limit) catch :unknown_endpoint {}
      :pick(number) => if balancer.pick(now, number) is some(job) { jobs.push(job) }
      :retry(id, number) => if balancer.pick_avoiding(id, now, number) is some(job) {
        jobs.push(job)
      }
      :finish(_, outcome) => if jobs.pop() is some(job) { balancer.finish(job, outcome, now) }
      :wait(_) => balancer.readmit_due(now)
    }
  }
}
