// A slow, plain model of a balancer, with no indexes or running counts. It doesn't draw candidates,
// but says which choices are allowed. agreement.tests runs it beside the real one.

import twochoice { Job, Outcome, Positive, Report, Settings, State, Status, Weight }
import ./helpers { start }

pub const tier_count = 4

pub data Endpoint {
  priority: Int,
  weight: Weight,
  limit: Positive?,
  state: State,
  failures: Int = 0,
  period: Duration = 0s,
  spells: List<Duration> = [],  // Its spells in service since its latest ejection.
}

pub type Stage = running | reported | abandoned
pub data Entry { job: Job<Int>, stage: Stage = :running, is_judged: Bool = true }

pub data Model {
  settings: Settings,
  endpoints: Map<Int, Endpoint> = Map(),
  ledger: List<Entry> = [],
  ejection_order: List<Int> = [],
  now: MonotonicTime = start,
}

pub fn Model.count(self, id: Int, stage: Stage) -> Int {
  @ledger.count(entry => entry.job.endpoint == id and entry.stage == stage)
}

pub fn Model.status(self, id: Int) -> Status? {
  endpoint = try @endpoints.get(id)
  Status {
    priority: endpoint.priority,
    weight: endpoint.weight,
    limit: endpoint.limit,
    state: endpoint.state,
    outstanding: @count(id, :running),
    assigned: @count(id, :running) + @count(id, :reported),
    completed: @count(id, :reported),
  }
}

// The ejected endpoints, with the one that's due back soonest first.
pub fn Model.ejected(self) -> List<(Int, MonotonicTime)> {
  var found = List<(Int, MonotonicTime)>()
  for id in @ejection_order {
    if @endpoints.get(id)?.state is some(:ejected(until)) { found.push((id, until)) }
  }

  found.sorted_by(pair => pair.1)
}

fn Model.is_within_cap(self, ejected: Int) -> Bool {
  pool = @endpoints.count((_, endpoint) => endpoint.state is not :draining)
  ejected * 100 <= pool * @settings.max_ejected_percent
}

pub fn Model.readmit_due(edit self) {
  for (id, until) in @ejected() {
    if until <= @now { @endpoints[id].state = :active(@now) }
  }
}

pub fn Model.restore_cap(edit self) {
  while not @is_within_cap(@ejected().size) { @endpoints[@ejected()[0].0].state = :active(@now) }
}

fn Model.tier(self, priority: Int) -> List<Endpoint> {
  @endpoints.values().filter(endpoint => endpoint.priority == priority)
}

fn weight_of(endpoints: [Endpoint]) -> Int { endpoints.sum(endpoint => endpoint.weight) }

fn Model.is_healthy(self, endpoint: Endpoint) -> Bool {
  endpoint.state is :active(_) and endpoint.failures < @settings.failures_to_eject
}

pub fn Model.has_eligible(self) -> Bool {
  @endpoints.any((_, endpoint) => endpoint.state is :active(_))
}

pub fn Model.is_candidate(self, id: Int) -> Bool {
  is_full = @endpoints[id].limit is some(limit) and @count(id, :running) >= limit
  @endpoints[id].state is :active(_) and not is_full
}

pub fn Model.candidates_in(self, priority: Int) -> List<Endpoint> {
  @endpoints.filter((id, endpoint) => endpoint.priority == priority and @is_candidate(id)).values()
}

// The percent of the jobs that each tier gets when this one is drawn. The rest are refused.
fn Model.destinations(self, drawn: Int) -> List<Int> {
  var percents = List.filled(tier_count, 0)
  if not @candidates_in(drawn).is_empty() {
    percents[drawn] = 100
    return percents
  }

  for priority in 0..tier_count {
    candidates = @candidates_in(priority)
    left = 100 - percents.sum()
    if candidates.any(endpoint => @is_healthy(endpoint)) {
      percents[priority] = left
    } else if not candidates.is_empty() and not @may_draw(priority) {
      percents[priority] = min(1, left)
    }
  }

  percents
}

pub fn Model.may_choose(self, id: Int) -> Bool {
  @is_candidate(id) and any drawn in 0..tier_count {
    @may_draw(drawn) and @destinations(drawn)[@endpoints[id].priority] > 0
  }
}

// Whether another endpoint in this one's tier could take a job.
pub fn Model.has_stand_in(self, id: Int) -> Bool {
  @endpoints.any((other, endpoint) => {
    other != id and endpoint.priority == @endpoints[id].priority and @is_candidate(other)
  })
}

pub fn Model.may_be_busy(self) -> Bool {
  any drawn in 0..tier_count { @may_draw(drawn) and @destinations(drawn).sum() < 100 }
}

fn Model.may_draw(self, drawn: Int) -> Bool {
  var carried_above = 0.0
  for priority in 0..drawn { carried_above += @capacity(priority) }
  @capacity(drawn) > 0.0 and carried_above < 1.0
}

// The part of the work that a tier can carry, from 0 to 1.
fn Model.capacity(self, priority: Int) -> F64 {
  tier = @tier(priority)
  healthy = weight_of(tier.filter(endpoint => @is_healthy(endpoint)))
  if healthy == 0 {
    return if tier.any(endpoint => endpoint.state is :active(_)) { 0.01 } else { 0.0 }
  }

  needed = F64(weight_of(tier) * @settings.failover_percent) / 100.0
  if F64(healthy) >= needed { 1.0 } else { F64(healthy) / needed }
}

pub fn Model.has_healthy(self, priority: Int) -> Bool {
  @tier(priority).any(endpoint => @is_healthy(endpoint))
}

// Each tier's chance of being drawn, or none if no tier can carry any work.
fn Model.chances(self) -> List<F64>? {
  var parts = List<F64>(), healthy = 0.0, failing = 0.0
  for priority in 0..tier_count {
    part = min(@capacity(priority), 1.0 - parts.sum())
    parts.push(part)
    if @has_healthy(priority) { healthy += part } else { failing += part }
  }

  if healthy + failing == 0.0 { return none }
  if healthy == 0.0 { return parts.map(part => part / failing) }
  for priority in 0..tier_count {
    if @has_healthy(priority) { parts[priority] *= (1.0 - failing) / healthy }
  }

  parts
}

// How many of 10,000 picks each tier should get.
pub fn Model.tier_shares(self) -> List<Int>? {
  parts = try @chances()
  var received = [0.0; tier_count]
  for drawn, part in parts {
    for priority, percent in @destinations(drawn) { received[priority] += part * F64(percent) }
  }

  received.map(part => (part * 100.0).round().to_int() else panic("it's finite"))
}

pub fn Model.finish(edit self, at: Int, outcome: Outcome) -> Report {
  if @ledger[at].stage is not :running { return :ignored }
  @ledger[at].stage = :reported
  id = @ledger[at].job.endpoint
  if outcome is :succeeded { @endpoints[id].failures = 0 }
  if @endpoints[id].state is :draining and @count(id, :running) == 0 { return :drained }
  :active(since) = @endpoints[id].state else return :recorded
  if outcome is not :failed or not @ledger[at].is_judged { return :recorded }

  @endpoints[id].failures += 1
  if @endpoints[id].failures < @settings.failures_to_eject { return :recorded }
  @readmit_due()
  if not @is_within_cap(@ejected().size + 1) { return :recorded }

  edit endpoint = @endpoints[id]
  var served = max(@now - since, 0s)
  for spell in endpoint.spells { served += max(spell, 0s) }
  endpoint.period = if endpoint.period == 0s or served >= @settings.forgive_after {
    @settings.first_ejection
  } else {
    min(endpoint.period * 2, @settings.max_ejection)
  }

  endpoint.state = :ejected(@now + endpoint.period)
  endpoint.spells.clear()
  for edit entry in @ledger {
    if entry.job.endpoint == id { entry.is_judged = false }
  }

  @ejection_order.retain(other => other != id)
  @ejection_order.push(id)
  :ejected
}
