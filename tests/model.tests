// Runs the balancer beside a slow, plain model that has no indexes or running counts. The model
// doesn't draw candidates. It checks that each choice was allowed, and then follows it.

import random
import twochoice { Balancer, Job, Outcome, Positive, Report, Settings, State, Status, Weight }
import ./helpers { by_tier, is_near, shares_of_picks, start }

const tier_count = 4

type Id = Int where 0 <= it < 6
type Priority = Int where 0 <= it < tier_count
type Seconds = Int where -3 <= it <= 12  // The clock may step back.

type Step =
  | add(Id, Priority, Weight, Positive?)
  | remove(Id)
  | drain(Id)
  | resume(Id)
  | set_weight(Id, Weight)
  | set_limit(Id, Positive?)
  | pick(u64)
  | retry(Id, u64)
  | finish(u8, Outcome)  // This counts back from the latest job, whether or not it has ended.
  | wait(Seconds)

type Endpoint {
  priority: Int,
  weight: Weight,
  limit: Positive?,
  state: State,
  failures: Int = 0,
  period: Duration = 0s,
  spells: List<Duration> = [],  // Its spells in service since its latest ejection.
}

type Stage = running | reported | abandoned
type Entry { job: Job<Int>, stage: Stage = :running, is_judged: Bool = true }

type Model {
  settings: Settings,
  endpoints: Map<Int, Endpoint> = Map(),
  ledger: List<Entry> = [],
  ejection_order: List<Int> = [],
  now: MonotonicTime = start,
}

fn Model.count(self, id: Int, stage: Stage) -> Int {
  @ledger.count(entry => entry.job.endpoint == id and entry.stage == stage)
}

fn Model.status(self, id: Int) -> Status? {
  endpoint = try @endpoints.get(id)
  Status {
    priority: endpoint.priority,
    weight: endpoint.weight,
    limit: endpoint.limit,
    state: endpoint.state,
    outstanding: @count(id, :running),
    assigned: @count(id, :running) + @count(id, :reported),
    completed: @count(id, :reported),
  }
}

// The ejected endpoints, with the one that's due back soonest first.
fn Model.ejected(self) -> List<(Int, MonotonicTime)> {
  var found = List<(Int, MonotonicTime)>()
  for id in @ejection_order {
    if @endpoints.get(id)?.state is some(:ejected(until)) { found.push((id, until)) }
  }

  found.sorted_by(pair => pair.1)
}

fn Model.is_within_cap(self, ejected: Int) -> Bool {
  pool = @endpoints.count((_, endpoint) => endpoint.state is not :draining)
  ejected * 100 <= pool * @settings.max_ejected_percent
}

fn Model.readmit_due(edit self) {
  for (id, until) in @ejected() {
    if until <= @now { @endpoints[id].state = :active(@now) }
  }
}

fn Model.restore_cap(edit self) {
  while not @is_within_cap(@ejected().size) { @endpoints[@ejected()[0].0].state = :active(@now) }
}

fn Model.tier(self, priority: Int) -> List<Endpoint> {
  @endpoints.values().filter(endpoint => endpoint.priority == priority)
}

fn weight_of(endpoints: [Endpoint]) -> Int { endpoints.sum(endpoint => endpoint.weight) }

fn Model.is_healthy(self, endpoint: Endpoint) -> Bool {
  endpoint.state is :active(_) and endpoint.failures < @settings.failures_to_eject
}

fn Model.has_eligible(self) -> Bool {
  @endpoints.any((_, endpoint) => endpoint.state is :active(_))
}

fn Model.is_candidate(self, id: Int) -> Bool {
  is_full = @endpoints[id].limit is some(limit) and @count(id, :running) >= limit
  @endpoints[id].state is :active(_) and not is_full
}

fn Model.candidates_in(self, priority: Int) -> List<Endpoint> {
  @endpoints.filter((id, endpoint) => endpoint.priority == priority and @is_candidate(id)).values()
}

// The percent of the jobs that each tier gets when this one is drawn. The rest are refused.
fn Model.destinations(self, drawn: Int) -> List<Int> {
  var percents = List.filled(tier_count, 0)
  if not @candidates_in(drawn).is_empty() {
    percents[drawn] = 100
    return percents
  }

  for priority in 0..tier_count {
    candidates = @candidates_in(priority)
    left = 100 - percents.sum()
    if candidates.any(endpoint => @is_healthy(endpoint)) {
      percents[priority] = left
    } else if not candidates.is_empty() and not @may_draw(priority) {
      percents[priority] = min(1, left)
    }
  }

  percents
}

fn Model.may_choose(self, id: Int) -> Bool {
  @is_candidate(id) and any drawn in 0..tier_count {
    @may_draw(drawn) and @destinations(drawn)[@endpoints[id].priority] > 0
  }
}

// Whether another endpoint in this one's tier could take a job.
fn Model.has_stand_in(self, id: Int) -> Bool {
  @endpoints.any((other, endpoint) => {
    other != id and endpoint.priority == @endpoints[id].priority and @is_candidate(other)
  })
}

fn Model.may_be_busy(self) -> Bool {
  any drawn in 0..tier_count { @may_draw(drawn) and @destinations(drawn).sum() < 100 }
}

fn Model.may_draw(self, drawn: Int) -> Bool {
  var carried_above = 0.0
  for priority in 0..drawn { carried_above += @capacity(priority) }
  @capacity(drawn) > 0.0 and carried_above < 1.0
}

// The part of the work that a tier can carry, from 0 to 1.
fn Model.capacity(self, priority: Int) -> F64 {
  tier = @tier(priority)
  healthy = weight_of(tier.filter(endpoint => @is_healthy(endpoint)))
  if healthy == 0 {
    return if tier.any(endpoint => endpoint.state is :active(_)) { 0.01 } else { 0.0 }
  }

  needed = F64(weight_of(tier) * @settings.failover_percent) / 100.0
  if F64(healthy) >= needed { 1.0 } else { F64(healthy) / needed }
}

fn Model.has_healthy(self, priority: Int) -> Bool {
  @tier(priority).any(endpoint => @is_healthy(endpoint))
}

// Each tier's chance of being drawn, or none if no tier can carry any work.
fn Model.chances(self) -> List<F64>? {
  var parts = List<F64>(), healthy = 0.0, failing = 0.0
  for priority in 0..tier_count {
    part = min(@capacity(priority), 1.0 - parts.sum())
    parts.push(part)
    if @has_healthy(priority) { healthy += part } else { failing += part }
  }

  if healthy + failing == 0.0 { return none }
  if healthy == 0.0 { return parts.map(part => part / failing) }
  for priority in 0..tier_count {
    if @has_healthy(priority) { parts[priority] *= (1.0 - failing) / healthy }
  }

  parts
}

// How many of 10,000 picks each tier should get.
fn Model.tier_shares(self) -> List<Int>? {
  parts = try @chances()
  var received = [0.0; tier_count]
  for drawn, part in parts {
    for priority, percent in @destinations(drawn) { received[priority] += part * F64(percent) }
  }

  received.map(part => (part * 100.0).round().to_int() else panic("it's finite"))
}

fn Model.finish(edit self, at: Int, outcome: Outcome) -> Report {
  if @ledger[at].stage is not :running { return :ignored }
  @ledger[at].stage = :reported
  id = @ledger[at].job.endpoint
  if outcome is :succeeded { @endpoints[id].failures = 0 }
  if @endpoints[id].state is :draining and @count(id, :running) == 0 { return :drained }
  :active(since) = @endpoints[id].state else return :recorded
  if outcome is not :failed or not @ledger[at].is_judged { return :recorded }

  @endpoints[id].failures += 1
  if @endpoints[id].failures < @settings.failures_to_eject { return :recorded }
  @readmit_due()
  if not @is_within_cap(@ejected().size + 1) { return :recorded }

  edit endpoint = @endpoints[id]
  var served = max(@now - since, 0s)
  for spell in endpoint.spells { served += max(spell, 0s) }
  endpoint.period = if endpoint.period == 0s or served >= @settings.forgive_after {
    @settings.first_ejection
  } else {
    min(endpoint.period * 2, @settings.max_ejection)
  }

  endpoint.state = :ejected(@now + endpoint.period)
  endpoint.spells.clear()
  for edit entry in @ledger {
    if entry.job.endpoint == id { entry.is_judged = false }
  }

  @ejection_order.retain(other => other != id)
  @ejection_order.push(id)
  :ejected
}

fn take_step(edit balancer: Balancer<Int>, edit model: Model, step: Step) {
  now = model.now
  match step {
    :add(id, priority, weight, limit) => if model.endpoints.has(id) {
      expect balancer.add(id, now, priority, weight, limit) fails :already_added
    } else {
      balancer.add(id, now, priority, weight, limit)
      model.endpoints[id] = Endpoint { priority, weight, limit, state: :active(now) }
    }
    :remove(id) => if model.endpoints.swap_remove(id) is none {
      expect balancer.remove(id, now) fails :unknown_endpoint
    } else {
      balancer.remove(id, now)
      for edit entry in model.ledger {
        if entry.job.endpoint == id { entry.stage = :abandoned }
      }

      model.restore_cap()
    }
    :drain(id) => if model.endpoints.has(id) {
      expect balancer.drain(id, now) == model.count(id, :running)
      edit endpoint = model.endpoints[id]
      if endpoint.state is :active(since) { endpoint.spells.push(now - since) }
      endpoint.state = :draining
      model.restore_cap()
    }
    :resume(id) => if edit model.endpoints.get(id) is some(endpoint) {
      balancer.resume(id, now)
      if endpoint.state is :draining { endpoint.state = :active(now) }
    }
    :set_weight(id, weight) => if model.endpoints.has(id) {
      balancer.set_weight(id, weight)
      model.endpoints[id].weight = weight
    } else {
      expect balancer.set_weight(id, weight) fails :unknown_endpoint
    }
    :set_limit(id, limit) => if model.endpoints.has(id) {
      balancer.set_limit(id, limit)
      model.endpoints[id].limit = limit
    } else {
      expect balancer.set_limit(id, limit) fails :unknown_endpoint
    }
    :pick(number) => check_pick(edit balancer, edit model, none, number)
    :retry(avoid, number) => check_pick(edit balancer, edit model, avoid, number)
    :finish(back, outcome) => if not model.ledger.is_empty() {
      at = model.ledger.size - 1 - Int(back) % model.ledger.size
      expect balancer.finish(model.ledger[at].job, outcome, now) == model.finish(at, outcome)
    }
    :wait(seconds) => model.now += seconds * 1s
  }

  for id in 0..6 { expect balancer.status(id) == model.status(id) }
  expect balancer.next_readmission() == model.ejected().first()?.1
}

// Makes a pick or a retry, and compares it with the plain pick that could have been made instead.
fn check_pick(edit balancer: Balancer<Int>, edit model: Model, avoid: Int?, number: u64) {
  now = model.now
  model.readmit_due()
  var plain = copy balancer, twin = copy balancer
  usual = plain.pick(now, number)
  picked = twin.pick_avoiding(avoid, now, number)
  assignment = if avoid is none {
    balancer.assign(now, number)
  } else {
    balancer.assign_avoiding(avoid, now, number)
  }

  match assignment {
    :assigned(job) => {
      expect picked == job and model.may_choose(job.endpoint)
      expect avoid != job.endpoint or not model.has_stand_in(job.endpoint)
      priority = model.endpoints[job.endpoint].priority
      expect usual is some(other) and model.endpoints[other.endpoint].priority == priority

      // Avoiding an endpoint only matters if it's a candidate in the tier that gets the job.
      is_passed_over = avoid is some(id)
        and model.endpoints.get(id)?.priority == priority
        and model.is_candidate(id)
      expect is_passed_over or usual == job
      model.ledger.push(Entry { job })
    }
    :busy => expect picked is none and usual is none and model.may_be_busy()
    :nothing_eligible => expect picked is none and usual is none and not model.has_eligible()
  }
}

// Returns the endpoints that were chosen, in order.
fn run(settings: Settings, steps: [Step]) -> List<Int> {
  var balancer = Balancer<Int>.new(settings), model = Model { settings }
  for step in steps { take_step(edit balancer, edit model, step) }
  model.ledger.map(entry => entry.job.endpoint)
}

const brisk = Settings { warm_up: 8s, first_ejection: 4s, max_ejection: 20s, forgive_after: 10s }

test "the balancer agrees with the model" (steps: List<Step>) {
  _ = run(Settings { ..brisk, failures_to_eject: 1, max_ejected_percent: each(50, 100) }, steps)
}

// Generated lists are too short to get far, so these are mostly picks and failures.
fn stormy_steps(seed: u64) -> List<Step> {
  var rng = random.new(seed), steps = List<Step>()
  for _ in 0..400 {
    id = rng.below(6)
    steps.push(match rng.below(30) {
      0..=2 => :add(id, rng.below(3), 1, none)
      3 => :remove(id)
      4 => :drain(id)
      5..=6 => :resume(id)
      7..=8 => :wait(rng.between(-3, 12))
      9..=18 => :pick(rng.next())
      19..=26 => :finish(u8(rng.below(3)), :failed)
      else => :finish(u8(rng.below(20)), Outcome.all[rng.below(3)])
    })
  }

  steps
}

// The same storm, among endpoints whose sizes differ and keep changing.
fn with_sizes(steps: [Step], seed: u64) -> List<Step> {
  var rng = random.stream(seed, 1), sized = List<Step>()
  for step in steps {
    weight: Weight = [1, 2, 3, 16, 1000][rng.below(5)]
    limit = Positive.of(rng.below(5))
    sized.push(
      if step is :add(id, priority, _, _) { :add(id, priority, weight, limit) } else { step }
    )
    if rng.below(20) == 0 { sized.push(:set_weight(rng.below(6), weight)) }
    if rng.below(20) == 0 { sized.push(:set_limit(rng.below(6), limit)) }
  }

  sized
}

fn storm(seed: u64, has_sizes: Bool) -> List<Step> {
  if has_sizes { with_sizes(stormy_steps(seed), seed) } else { stormy_steps(seed) }
}

test "the balancer agrees with the model through a storm" {
  settings = Settings {
    ..brisk,
    failures_to_eject: each(1, 2),
    max_ejected_percent: each(0, 34, 50, 100),
    failover_percent: each(0, 70, 100),
  }

  _ = run(settings, storm(u64(each(0..20)), has_sizes: each(false, true)))
}

test "the balancer agrees with the model through a storm of retries" {
  seed = u64(each(0..20))
  var rng = random.stream(seed, 2), steps = storm(seed, has_sizes: each(false, true))
  for edit step in steps {
    if step is :pick(number) { step = :retry(rng.below(6), number) }
  }

  _ = run(Settings { ..brisk, failures_to_eject: 2, max_ejected_percent: each(0, 50, 100) }, steps)
}

test "at any point in a storm, each tier gets the share that the model gives it" {
  settings = Settings {
    ..brisk,
    failures_to_eject: each(1, 2),
    max_ejected_percent: each(0, 34, 100),
    failover_percent: each(0, 70),
  }

  var balancer = Balancer<Int>.new(settings), model = Model { settings }
  for at, step in storm(u64(each(0..3)), has_sizes: each(false, true)) {
    take_step(edit balancer, edit model, step)
    if at % 50 != 49 { continue }

    balancer.readmit_due(model.now)
    model.readmit_due()
    expect_shares(balancer, model)
  }
}

// How many of 10,000 picks each tier gets.
fn tier_counts(balancer: Balancer<Int>, model: Model) -> Map<Int, Int> {
  by_tier(balancer, shares_of_picks(balancer, model.now))
}

fn expect_shares(balancer: Balancer<Int>, model: Model) {
  expected = model.tier_shares() else return

  // Among this many comparisons, chance alone would put some three deviations out.
  for tier, count in tier_counts(balancer, model) {
    expect is_near(count, expected[tier], deviations: 4)
  }
}

// A pool with any mix of failing, full and drained endpoints, which a storm seldom leaves.
fn troubled_pool(seed: Int) -> (Balancer<Int>, Model) {
  var rng = random.new(seed), steps = List<Step>()
  for id in 0..6 {
    // It's the only one in service, so it gets these jobs.
    steps.push(:add(id, rng.below(tier_count), [1, 1, 3, 1000][rng.below(4)], 1))
    if rng.below(2) == 0 { steps.append([:pick(0), :finish(0, :failed)]) }
    if rng.below(2) == 0 { steps.push(:pick(0)) }
    steps.push(:drain(id))
  }

  for id in 0..6 {
    if rng.below(4) > 0 { steps.push(:resume(id)) }
  }

  settings = Settings { failures_to_eject: 1, max_ejected_percent: 0 }
  var balancer = Balancer<Int>.new(settings), model = Model { settings }
  for step in steps { take_step(edit balancer, edit model, step) }
  (balancer, model)
}

test "in a troubled pool, each tier gets the share that the model gives it" {
  (balancer, model) = troubled_pool(each(0..200))
  expect_shares(balancer, model)
}

test "while any endpoint is healthy, a tier with no healthy member gets at most 1%" {
  (balancer, model) = troubled_pool(each(0..200))
  if not any priority in 0..tier_count { model.has_healthy(priority) } { return }
  for priority, count in tier_counts(balancer, model) {
    expect model.has_healthy(priority) or count <= 100 or is_near(count, 100, deviations: 4)
  }
}

// With fewer refusals than this, a hundredth of them could be missed by chance.
test "while a tenth of the picks are refused, every tier that has room gets some" {
  (balancer, model) = troubled_pool(each(0..200))
  counts = tier_counts(balancer, model)
  if counts.values().sum() > 9000 { return }
  for priority, count in counts { expect count > 0 or model.candidates_in(priority).is_empty() }
}

test "the same inputs give the same choices" (seed: u64, has_sizes: Bool) {
  steps = storm(seed, has_sizes)
  expect run(brisk, steps) == run(brisk, steps)
}

test "no settings or times make it panic" (settings: Settings, steps: List<(Step, MonotonicTime)>) {
  var balancer = Balancer<Int>.new(settings), jobs = List<Job<Int>>()
  for (step, now) in steps {
    match step {
      :add(id, priority, weight, limit) => balancer.add(
        id, now, priority, weight, limit,
      ) catch :already_added {}
      :remove(id) => balancer.remove(id, now) catch :unknown_endpoint {}
      :drain(id) => _ = balancer.drain(id, now) catch :unknown_endpoint { continue }
      :resume(id) => balancer.resume(id, now) catch :unknown_endpoint {}
      :set_weight(id, weight) => balancer.set_weight(id, weight) catch :unknown_endpoint {}
      :set_limit(id, limit) => balancer.set_limit(id, limit) catch :unknown_endpoint {}
      :pick(number) => if balancer.pick(now, number) is some(job) { jobs.push(job) }
      :retry(id, number) => if balancer.pick_avoiding(id, now, number) is some(job) {
        jobs.push(job)
      }
      :finish(_, outcome) => if jobs.pop() is some(job) { balancer.finish(job, outcome, now) }
      :wait(_) => balancer.readmit_due(now)
    }
  }
}
