// A load balancer that draws two endpoints at random and picks the less loaded one.
//
// It does no input or output. You pass in the time and random numbers, do the work, and report how
// it ended.

pub module

// The definitions that the claims are written in, and their lemmas.
part terms, older_terms, proofs/twochoice

import random
import ./choice
import ./member as membership { Stamp }
import ./roster { Roster }
import ./settings as config
import ./tiers
import ./urn { Urn }

pub type Settings = config.Settings
pub type Percent = config.Percent
pub type Period = config.Period
pub type Positive = config.Positive
pub type Weight = config.Weight
pub type Outcome = membership.Outcome
pub type State = membership.State

// An Id is whatever you call an endpoint by: a name, a number, an address or a record.
pub type Balancer<Id: Key + Copy + Owned> {
  pub readonly settings: Settings,
  roster: Roster<Id>,
  next_job: Int,
}
  // The ejected share never exceeds the configured fraction of the endpoints that aren't draining.
  claim @roster.members.values().count(member => member.state is :ejected(_)) * 100
    <= @roster.members.values().count(member => member.state is not :draining)
      * @settings.max_ejected_percent
  claim every pub method { @settings == old @settings }
  claim @roster.failures_to_eject == @settings.failures_to_eject
  // No job's number is used again.
  claim every id: Id {
    every number: Int {
      if @roster.stamp_of(id, number) is not none { number < @next_job }
    }
  }
  // Once a job has been reported, or its endpoint removed, it's never outstanding again.
  claim every pub method { @revives_no_job_of(old self) }
  // A job is only outstanding here if one of this balancer's picks returned it.
  claim every pub method except [pick, pick_avoiding, assign, assign_avoiding] {
    @gains_no_job_since(old self)
  }
  // An endpoint keeps draining until it's resumed or removed.
  claim every pub method except [resume, remove] { @ends_no_drain_of(old self) }
  // Only these calls change an endpoint's counts, its weight or its limit.
  claim every pub method except [
    add,
    remove,
    set_weight,
    set_limit,
    pick,
    pick_avoiding,
    assign,
    assign_avoiding,
    finish,
  ] { @keeps_all_counts_of(old self) }
  // Only a report begins an ejection, and only these calls can end one.
  claim every pub method except [finish] { (old self).has_every_ejection_of(self) }
  claim every pub method except [
    remove,
    drain,
    pick,
    pick_avoiding,
    assign,
    assign_avoiding,
    finish,
    readmit_due,
  ] { @has_every_ejection_of(old self) }
  // Only a report changes an endpoint's run of failures or its record of ejections. A drain adds to
  // its record of service, and claims to leave the rest.
  claim every pub method except [finish, drain] { @keeps_all_records_of(old self) }
  // No ejection excuses a job that's assigned after it.
  claim @next_job >= 0
  claim every id: Id {
    if @roster.members.get(id) is some(member) { member.first_judged_job <= @next_job }
  }

// A piece of work that was given to an endpoint. Hand it back to `finish`, on the balancer that it
// came from. Any other ignores it, unless it assigned a job just like it, with the same time and
// the same random number.
pub type Job<Id: Key + Copy + Owned> { pub readonly endpoint: Id, number: Int, stamp: Stamp }

// This lets a caller keep its own record of each job in a Map.
pub Job is Equal

// A job, or the reason that there's none.
pub type Assignment<Id: Key + Copy + Owned> =
  | assigned(Job<Id>)
  | busy              // Some eligible endpoint is full, and no healthy one has room.
  | nothing_eligible  // Every endpoint is draining or ejected, or there are none.

// What a report led to.
pub type Report =
  | recorded
  | ejected  // That failure got the endpoint ejected.
  | drained  // That was the last job of a draining endpoint, which is now safe to remove.
  // The job had been reported already, is another balancer's, or its endpoint was removed.
  | ignored

// An endpoint's state, and its counts since it was added.
pub data Status {
  priority: Int,
  state: State,
  outstanding: Size,
  assigned: Int,
  completed: Int,
  weight: Weight = 1,
  limit: Positive? = none,
}

pub type Problem = already_added | unknown_endpoint

Problem is Shown {
  fn text(self) -> Text {
    match self {
      :already_added => "the balancer already has that endpoint"
      :unknown_endpoint => "the balancer doesn't have that endpoint"
    }
  }
}

pub fn Balancer.new(settings: Settings = Settings {}) -> Balancer<Id> {
  claim result.settings == settings and every id: Id { result.status(id) is none }

  Balancer { settings, roster: Roster.new(settings.failures_to_eject), next_job: 0 }
}

// Adds an endpoint, which starts to warm up. Those of one priority form a tier, and the tier with
// the smallest number is preferred. It gets no work while it has `limit` jobs outstanding.
pub fn Balancer.add(
  edit self,
  id: Id,
  now: MonotonicTime,
  priority: Int = 0,
  weight: Weight = 1,
  limit: Positive? = none,
) fails Problem {
  claim fails == ((old self).status(id) is not none)
  claim if fails { identical(self, old self) }
  claim if succeeds {
    @status(id) == Status {
      priority,
      state: :active(now),
      outstanding: 0,
      assigned: 0,
      completed: 0,
      weight,
      limit,
    }
  }

  claim if succeeds { @run_of_failures(id) == 0 and @last_ejection(id) == 0s }
  claim every other: Id { other == id or @keeps_counts_of(other, old self) }
  claim every other: Id {
    other == id or @state_of(other) == (old self).state_of(other)
  }

  if @roster.members.has(id) { fail :already_added }
  @roster.add(id, priority, weight, limit, now)
}

// Forgets an endpoint at once. Later reports of its jobs are ignored, even if it's added again. To
// let them finish, drain it first. Ejected endpoints return early if the smaller pool needs them
// to.
pub fn Balancer.remove(edit self, id: Id, now: MonotonicTime) fails Problem {
  claim fails == ((old self).status(id) is none)
  claim @status(id) is none
  claim every other: Id { other == id or @keeps_counts_of(other, old self) }
  claim every other: Id {
    if other != id and (old self).is_draining(other) { @is_draining(other) }
  }

  claim if fails { identical(self, old self) }
  claim every other: Id {
    other == id or @keeps_state_unless_capped(other, old self, now)
  }

  if not @roster.members.has(id) { fail :unknown_endpoint }
  @roster.remove(id)
  @roster.enforce_cap(@settings, now)
}

// Stops giving an endpoint work, and returns how many jobs it still has. If that's 0, it's safe to
// remove now. Otherwise `finish` returns :drained for the last one. Like a removal, it can end
// other endpoints' ejections early.
pub fn Balancer.drain(edit self, id: Id, now: MonotonicTime) -> Size fails Problem {
  claim fails == ((old self).status(id) is none)
  claim if succeeds { @is_draining(id) and @status(id)?.outstanding == result }
  claim if succeeds { @keeps_service_of(id, old self, now) }
  claim every other: Id { other == id or @keeps_record_of(other, old self) }
  claim if fails { identical(self, old self) }
  claim every other: Id {
    other == id or @keeps_state_unless_capped(other, old self, now)
  }

  if not @roster.members.has(id) { fail :unknown_endpoint }
  @roster.drain(id, now)
  @roster.enforce_cap(@settings, now)
  @roster.members[id].jobs.size
}

// Puts a draining endpoint back in service, where it warms up again. Any other is left as it is.
pub fn Balancer.resume(edit self, id: Id, now: MonotonicTime) fails Problem {
  claim fails == ((old self).status(id) is none)
  claim if (old self).is_draining(id) {
    @state_of(id) == State.active(now)
  } else {
    identical(self, old self)
  }

  claim every other: Id {
    other == id or @state_of(other) == (old self).state_of(other)
  }

  member = @roster.members.get(id) else fail :unknown_endpoint
  if member.state is :draining { @roster.set_state(id, :active(now)) }
}

// Changes an endpoint's weight at once, whatever its state, and nothing else about it.
pub fn Balancer.set_weight(edit self, id: Id, weight: Weight) fails Problem {
  claim fails == ((old self).status(id) is none)
  claim if fails { identical(self, old self) }
  claim if succeeds {
    @status(id)?.weight == weight and @roster.only_resized_since(old @roster, id)
  }

  claim @status(id)?.limit == (old self).status(id)?.limit

  member = @roster.members.get(id) else fail :unknown_endpoint
  @roster.resize(id, weight, member.limit)
}

// Changes an endpoint's limit in the same way, or lifts it if that's none. A lower limit takes no
// job away.
pub fn Balancer.set_limit(edit self, id: Id, limit: Positive?) fails Problem {
  claim fails == ((old self).status(id) is none)
  claim if fails { identical(self, old self) }
  claim if succeeds {
    @status(id) is some(status)
      and status.limit == limit
      and @roster.only_resized_since(old @roster, id)
  }

  claim @status(id)?.weight == (old self).status(id)?.weight

  member = @roster.members.get(id) else fail :unknown_endpoint
  @roster.resize(id, member.weight, limit)
}

// Assigns one piece of work, or returns none if the pool is busy or no endpoint is eligible. Pass a
// new random number each time. All of the call's draws are made from it.
pub fn Balancer.pick(edit self, now: MonotonicTime, random_number: u64) -> Job<Id>? {
  spec picked = (old self).after_pick_avoiding(none, now, random_number)

  // So all of the claims of `pick_avoiding` hold here too.
  claim identical(self, picked.0) and result == picked.1

  @pick_avoiding(none, now, random_number)
}

// A pick for a retry. It draws a tier as usual, and then passes over `avoid`, unless no other
// endpoint there could take the job. It's no error to name one that's unknown or out of service.
pub fn Balancer.pick_avoiding(
  edit self,
  avoid: Id?,
  now: MonotonicTime,
  random_number: u64,
) -> Job<Id>? {
  spec ready = (old self).after_readmissions(now)

  // Work only goes to an eligible endpoint that has room.
  claim if result is some(job) {
    (old self).is_eligible(job.endpoint, now) and @roster.is_active(job.endpoint)
  }

  claim if result is some(job) { not (old self).is_full(job.endpoint) }

  // So its status never shows that a pick took it over its limit.
  claim if result is some(job) and @status(job.endpoint) is some(status) {
    if status.limit is some(limit) { status.outstanding <= limit }
  }

  // It's only refused if there's no eligible endpoint, or the pool is busy.
  claim if result is none {
    (every id: Id { not (old self).is_eligible(id, now) }) or @is_busy(random_number)
  }

  claim if result is none { identical(self, ready) }

  // While picks are refused, every tier that has room has some chance of the job.
  claim if result is none { ready.shuts_out_no_tier(random_number) }

  // While any endpoint is healthy, a tier with no healthy member gets at most 1% of all picks.
  claim if result is some(job) { ready.keeps_one_percent_rule(job.endpoint, random_number) }

  // The ejections that have run out end, and no other endpoint's state changes.
  claim every id: Id { @state_of(id) == (old self).state_at(id, now) }

  // Work goes to the tier that was drawn by health, unless it overflows from there.
  claim if result is some(job) {
    ready.draws_by_health(job.endpoint, random_number)
      or ready.overflows_to(job.endpoint, random_number)
  }

  // The work goes to the less loaded of the two endpoints that the random number drew.
  claim if result is some(job) {
    ready.won_its_draw_avoiding(avoid, job.endpoint, now, random_number)
  }

  // It never goes to the endpoint that's avoided while another in its tier could take it.
  claim if result is some(job) and avoid == job.endpoint { ready.is_only_candidate(job.endpoint) }

  // It's refused just when a pick that names none would be.
  claim (result is none) == ready.refuses(now, random_number)

  // The draw is from the tiers as they stood, so it can't be rigged by reordering their members.
  claim if not (old @roster).has_due_ejection(now) { identical(ready, old self) }

  // The chosen endpoint gets one new job, and no other count changes.
  claim if result is some(job) {
    @is_outstanding(job)
      and @is_judged(job)
      and not (old self).is_outstanding(job)
      and @counts_rose(job.endpoint, old self, assigned: 1, completed: 0)
  }

  claim every other: Job<Id> {
    result == other or @is_outstanding(other) == (old self).is_outstanding(other)
  }

  claim every id: Id { result?.endpoint == id or @keeps_counts_of(id, old self) }

  // Picks that differ in their time or their random number never return the same job.
  claim if result is some(job) { job.is_stamped(now, random_number) }

  @readmit_due(now)
  proof avoiding_causes_no_refusal(self, avoid, now, random_number)
  endpoint = try @choose(avoid, now, random_number)
  job = Job<Id> { endpoint, number: @next_job, stamp: Stamp { now, random_number } }

  // It had room, and gains one job. slow/any-id.sh needs these steps, even if `--prune` doesn't.
  spec before = @roster.members[job.endpoint]
  prove before.has_room() and before.has_work_of((old @roster.members)[job.endpoint])

  @roster.assign(job.endpoint, job.number, job.stamp)
  @next_job += 1

  spec after = @roster.members[job.endpoint]
  prove after.limit == before.limit and after.jobs.size == before.jobs.size + 1

  job
}

// The same as `pick`, but it says why when it refuses.
pub fn Balancer.assign(edit self, now: MonotonicTime, random_number: u64) -> Assignment<Id> {
  spec assigned = (old self).after_assign_avoiding(none, now, random_number)

  // So all of the claims of `assign_avoiding` hold here too.
  claim identical(self, assigned.0) and result == assigned.1

  @assign_avoiding(none, now, random_number)
}

// The same as `pick_avoiding`, but it says why when it refuses.
pub fn Balancer.assign_avoiding(
  edit self,
  avoid: Id?,
  now: MonotonicTime,
  random_number: u64,
) -> Assignment<Id> {
  spec picked = (old self).after_pick_avoiding(avoid, now, random_number)

  claim identical(self, picked.0)
  claim if result is :assigned(job) { picked.1 == job } else { picked.1 is none }
  claim (result is :nothing_eligible) == every id: Id { not (old self).is_eligible(id, now) }
  claim if result is :busy { @is_busy(random_number) }

  if @pick_avoiding(avoid, now, random_number) is some(job) { return :assigned(job) }
  if @roster.has_active() { :busy } else { :nothing_eligible }
}

fn Balancer.choose(self, avoid: Id?, now: MonotonicTime, random_number: u64) -> Id? {
  claim if result is some(id) { @roster.is_active(id) and not @is_full(id) }
  claim if result is some(id) {
    @draws_by_health(id, random_number) or @overflows_to(id, random_number)
  }

  claim if result is some(id) { @keeps_one_percent_rule(id, random_number) }
  claim if result is none { @shuts_out_no_tier(random_number) }
  claim if result is some(id) { @won_its_draw_avoiding(avoid, id, now, random_number) }
  claim if result is some(id) and avoid == id { @is_only_candidate(id) }
  claim if result is none {
    (every id: Id { not @roster.is_active(id) }) or @is_busy(random_number)
  }

  var rng = random.new(random_number)
  drawn = @roster.tiers.draw(@settings.failover_percent, edit rng) else {
    prove every id: Id { not @roster.is_active(id) } by { active_member_adds_weight(self, id) }
    return none
  }

  proof tier_agrees_with_members(self, drawn.key)
  if not drawn.value.candidates.weights.is_empty() {
    id = @choose_from(drawn.key, drawn.value.candidates, avoid, now, edit rng)
    proof rolls_spare_first_tier(self, id, random_number)
    return id
  }

  proof tier_with_no_candidate_is_full(self, drawn.key, random_number)
  (priority, overflow) = @roster.tiers.overflow(@settings.failover_percent, random_number) else {
    proof refusal_leaves_chances(self, random_number)
    return none
  }

  proof tier_takes_overflow(self, priority, random_number)
  @choose_from(priority, overflow.candidates, avoid, now, edit rng)
}

fn Balancer.choose_from(
  self,
  priority: Int,
  candidates: Urn<Id>,
  avoid: Id?,
  now: MonotonicTime,
  edit rng: random.Rng,
) -> Id {
  proved require @roster.tiers.tier(priority) is some(tier)
    and identical(tier.candidates, candidates)
  proved require not candidates.weights.is_empty()

  claim @roster.is_in_tier(result, priority) and @roster.is_active(result) and not @is_full(result)
  claim @wins_draw_avoiding(avoid, result, now, old rng)
  claim if avoid == result { @is_only_candidate(result) }

  (first_at, second_at) = candidates.draw_two(avoid, edit rng)
  first = candidates.weights.key_at(first_at)
  second = candidates.weights.key_at(second_at)

  // Both candidates are active members of that tier, with room.
  prove @roster.tiers.drawing_weight(priority, first) is not none
  prove @roster.tiers.drawing_weight(priority, second) is not none
  prove @draws_avoiding(avoid, priority, old rng, first, second)

  if @first_wins(first, second, now, edit rng) { first } else { second }
}

fn Balancer.first_wins(self, a: Id, b: Id, now: MonotonicTime, edit rng: random.Rng) -> Bool {
  proved require @roster.is_active(a) and @roster.is_active(b)
  proved require @roster.members[a].priority == @roster.members[b].priority

  claim if result { @may_beat(a, b, now, true) } else { @may_beat(b, a, now, false) }

  a_load = @roster.members[a].load(@settings, now)
  b_load = @roster.members[b].load(@settings, now)
  choice.first_wins(a_load, b_load, edit rng)
}

// Reports how a job ended. Only a job's first report counts.
pub fn Balancer.finish(
  edit self,
  job: Job<Id>,
  outcome: Outcome,
  now: MonotonicTime,
) -> ignorable Report {
  // A second report changes nothing, and a first one completes just its own job.
  claim (result is :ignored) == not (old self).is_outstanding(job)
  claim if result is :ignored {
    identical(self, old self)
  } else {
    @is_over(job) and @counts_rose(job.endpoint, old self, assigned: 0, completed: 1)
  }

  claim every other: Job<Id> {
    other == job or @is_outstanding(other) == (old self).is_outstanding(other)
  }

  claim every other: Id {
    other == job.endpoint
      or (@keeps_counts_of(other, old self) and @keeps_record_of(other, old self))
  }

  // Any success ends its endpoint's run of failures. A failure adds one if the job is judged.
  claim if result is not :ignored {
    @run_of_failures(job.endpoint) == (old self).run_after(job, outcome)
  }

  // An ejection excuses all of the jobs that were assigned before it.
  claim if result is :ejected { @was_just_sentenced(job.endpoint) }
  claim if result is :recorded | :drained { @keeps_ejections_of(job.endpoint, old self) }

  // An endpoint is ejected just when it has earned that and the cap has room, and then it's out for
  // its whole period.
  claim if result is :ejected {
    (old self).earns_ejection(job, outcome) and @was_just_ejected(job.endpoint, old self, now)
  } else {
    @state_of(job.endpoint) == (old self).state_of(job.endpoint)
      and if (old self).earns_ejection(job, outcome) { @is_at_cap() }
  }

  claim if result is :ejected {
    @state_of(job.endpoint) is some(:ejected(until)) and until >= now + @settings.first_ejection
  }

  // To make room, the ejections that have run out end. No other endpoint's state changes.
  claim every other: Id {
    other == job.endpoint
      or @state_of(other)
        == if (old self).earns_ejection(job, outcome) {
          (old self).state_at(other, now)
        } else {
          (old self).state_of(other)
        }
  }

  // A draining endpoint's last report says so, and no other does.
  claim (result is :drained)
    == ((old self).is_outstanding(job)
      and @is_draining(job.endpoint)
      and @status(job.endpoint)?.outstanding == 0)

  if not @is_outstanding(job) { return :ignored }
  is_failure = @roster.complete(job.endpoint, job.number, outcome)
  if is_failure and @eject_if_earned(job.endpoint, now) { return :ejected }

  member = @roster.members[job.endpoint]
  if member.state is :draining and member.jobs.is_empty() { :drained } else { :recorded }
}

// If the cap leaves no room, the endpoint stays in service as a failing one, and its next failure
// tries again.
fn Balancer.eject_if_earned(edit self, id: Id, now: MonotonicTime) -> Bool {
  require @roster.members.has(id)
  proved require @roster.is_active(id)

  spec is_earned = (old @roster.members)[id].failures_in_a_row >= (old @settings).failures_to_eject

  claim @next_job == old @next_job and @keeps_all_counts_of(old self)
  claim @run_of_failures(id) == (old self).run_of_failures(id)
  claim if result {
    is_earned and @was_just_sentenced(id) and @was_just_ejected(id, old self, now)
  }

  claim if is_earned and not result { @is_at_cap() }
  claim every other: Id {
    (result and other == id)
      or @state_of(other)
        == if is_earned { (old self).state_at(other, now) } else { (old self).state_of(other) }
  }

  claim every other: Id {
    (result and other == id) or @keeps_record_of(other, old self)
  }

  if @roster.members[id].failures_in_a_row < @settings.failures_to_eject { return false }

  // An ejection that has run out mustn't take up room.
  @roster.readmit_due(now)
  if @roster.ejected >= @roster.ejection_cap(@settings) { return false }
  spec pool_size = @roster.members.size - @roster.draining
  @roster.eject(id, @settings, now, @next_job)

  // Without this, the proof of the cap takes a long search, which fails for some types of id.
  proof counts_keep_cap(@roster, pool_size, @settings.max_ejected_percent)
  true
}

// Ends the ejections that have run out. `pick` does this itself, so it's only needed to bring
// `status` up to date while there's no work.
pub fn Balancer.readmit_due(edit self, now: MonotonicTime) {
  claim every id: Id { @state_of(id) == (old self).state_at(id, now) }

  @roster.readmit_due(now)
}

// When the next ejection runs out, which is a good time to try again if nothing was eligible.
pub fn Balancer.next_readmission(self) -> MonotonicTime? {
  claim if result is some(earliest) {
    any id: Id { @state_of(id) == State.ejected(earliest) }
  }

  claim every id: Id {
    if @state_of(id) is some(:ejected(until)) { result is some(earliest) and earliest <= until }
  }

  @roster.next_due()?.1
}

// Whether a job is still waiting for its report.
pub fn Balancer.is_outstanding(self, job: Job<Id>) -> Bool {
  claim result == (@roster.stamp_of(job.endpoint, job.number) == job.stamp)

  @roster.members.get(job.endpoint) is some(member) and member.jobs.get(job.number) == job.stamp
}

// Returns none if the endpoint was never added, or has been removed.
pub fn Balancer.status(self, id: Id) -> Status? {
  claim if result is some(status) { status.outstanding == status.assigned - status.completed }

  // It shows what the other claims are about.
  claim if @roster.members.get(id) is some(member) {
    result is some(status)
      and status.priority == member.priority
      and status.weight == member.weight
      and status.limit == member.limit
      and status.state == member.state
      and status.assigned == member.assigned
      and status.completed == member.completed
  } else {
    result is none
  }

  member = try @roster.members.get(id)
  Status {
    priority: member.priority,
    state: member.state,
    outstanding: member.jobs.size,
    assigned: member.assigned,
    completed: member.completed,
    weight: member.weight,
    limit: member.limit,
  }
}

// Lists every endpoint, in no particular order.
pub fn Balancer.endpoints(self) -> List<Id> {
  claim every id: Id { result.has(id) == (@state_of(id) is not none) }
  claim result.size == @roster.members.size

  @roster.members.keys()
}
