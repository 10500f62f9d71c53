// The definitions that the balancer's claims are written in. None of this is compiled. Callers' own
// claims may use those that are `pub`.
//
// Sections 1 to 4 are about endpoints and jobs, and 5 names the balancer that a call leaves. The
// rest follow a pick in order. Its first roll draws a tier (7), and a second places the job if that
// tier is full (8). So `draws_by_health` or `overflows_to` holds of each job's endpoint, and either
// way `keeps_one_percent_rule` does (9). Two candidates from that tier then compete for it (10).

part of twochoice

// ## 1. An endpoint's state

// Whether an endpoint is active, or has served its ejection.
pub spec fn Balancer.is_eligible(self, id: Id, now: MonotonicTime) -> Bool {
  @roster.is_active(id) or (@roster.ejected_until(id) is some(until) and until <= now)
}

pub spec fn Balancer.is_full(self, id: Id) -> Bool {
  @roster.members.get(id) is some(member) and not member.has_room()
}

pub spec fn Balancer.is_draining(self, id: Id) -> Bool {
  @roster.members.get(id) is some(member) and member.state is :draining
}

pub spec fn Balancer.state_of(self, id: Id) -> State? { @roster.members.get(id)?.state }

// An endpoint's state once the ejections that have run out by `now` have ended.
pub spec fn Balancer.state_at(self, id: Id, now: MonotonicTime) -> State? {
  if @state_of(id) is some(:ejected(until)) and until <= now {
    State.active(now)
  } else {
    @state_of(id)
  }
}

pub spec fn Balancer.ends_no_drain_of(self, before: Balancer<Id>) -> Bool {
  every id: Id {
    if before.is_draining(id) { @is_draining(id) }
  }
}

// ## 2. Jobs and counts

// Whether a job's number has been given out, and it's no longer outstanding.
pub spec fn Balancer.is_over(self, job: Job<Id>) -> Bool {
  job.number < @next_job and not @is_outstanding(job)
}

pub spec fn Job.is_stamped(self, now: MonotonicTime, random_number: u64) -> Bool {
  @stamp == Stamp { now, random_number }
}

pub spec fn Balancer.gains_no_job_since(self, before: Balancer<Id>) -> Bool {
  every job: Job<Id> {
    if @is_outstanding(job) { before.is_outstanding(job) }
  }
}

pub spec fn Balancer.revives_no_job_of(self, before: Balancer<Id>) -> Bool {
  every job: Job<Id> {
    if before.is_over(job) { @is_over(job) }
  }
}

pub spec fn Balancer.keeps_all_counts_of(self, before: Balancer<Id>) -> Bool {
  every id: Id { @keeps_counts_of(id, before) }
}

// Whether an endpoint has the jobs and counts that it had, or else is still absent.
pub spec fn Balancer.keeps_counts_of(self, id: Id, before: Balancer<Id>) -> Bool {
  if before.roster.members.get(id) is some(was) {
    @roster.members.get(id) is some(member) and member.has_work_of(was)
  } else {
    not @roster.members.has(id)
  }
}

// Whether an endpoint's counts rose by just this much, and it has the same tier, weight and limit.
pub spec fn Balancer.counts_rose(
  self,
  id: Id,
  before: Balancer<Id>,
  assigned: Int,
  completed: Int,
) -> Bool {
  before.roster.members.get(id) is some(was)
    and @roster.members.get(id) is some(member)
    and member.priority == was.priority
    and member.weight == was.weight
    and member.limit == was.limit
    and member.assigned == was.assigned + assigned
    and member.completed == was.completed + completed
}

// ## 3. Runs of failures, and records

pub spec fn Balancer.run_of_failures(self, id: Id) -> Int? {
  @roster.members.get(id)?.failures_in_a_row
}

// Whether an endpoint's tier counts it toward the share that it can carry.
pub spec fn Balancer.counts_as_healthy(self, id: Id) -> Bool {
  claim result
    == (@roster.is_active(id)
      and @run_of_failures(id) is some(run)
      and run < @settings.failures_to_eject)

  @roster.members.get(id) is some(member) and member.stands_as(:healthy, @roster.failures_to_eject)
}

pub spec fn Balancer.is_healthy_with_room(self, id: Id) -> Bool {
  @counts_as_healthy(id) and not @is_full(id)
}

// Whether a job's endpoint is active, and hasn't been ejected since it was given the job.
pub spec fn Balancer.is_judged(self, job: Job<Id>) -> Bool {
  @roster.members.get(job.endpoint) is some(member) and member.is_judged_by(job.number)
}

pub spec fn Balancer.run_after(self, job: Job<Id>, outcome: Outcome) -> Int? {
  @roster.members.get(job.endpoint)?.run_after(job.number, outcome)
}

// How long an endpoint's latest ejection was for, or 0s if it has had none.
pub spec fn Balancer.last_ejection(self, id: Id) -> Period? {
  @roster.members.get(id)?.last_ejection
}

pub spec fn Balancer.keeps_all_records_of(self, before: Balancer<Id>) -> Bool {
  every id: Id { @keeps_record_of(id, before) }
}

// Whether an endpoint has the run of failures and the record of ejections that it had. That's true
// of one that has just been added or removed.
pub spec fn Balancer.keeps_record_of(self, id: Id, before: Balancer<Id>) -> Bool {
  was = before.roster.members.get(id) else return true
  member = @roster.members.get(id) else return true
  member.has_record_of(was)
}

pub spec fn Balancer.keeps_ejections_of(self, id: Id, before: Balancer<Id>) -> Bool {
  before.roster.members.get(id) is some(was)
    and @roster.members.get(id) is some(member)
    and member.has_ejections_of(was)
}

// Whether an endpoint that was drained at `now` has kept its record, and all of its time in
// service.
pub spec fn Balancer.keeps_service_of(
  self,
  id: Id,
  before: Balancer<Id>,
  now: MonotonicTime,
) -> Bool {
  before.roster.members.get(id) is some(was)
    and @roster.members.get(id) is some(member)
    and member.has_drained_record_of(was, now)
}

// ## 4. Ejections

// Whether this report would count as a failure, and bring its endpoint's run to the limit or
// beyond.
pub spec fn Balancer.earns_ejection(self, job: Job<Id>, outcome: Outcome) -> Bool {
  outcome is :failed
    and @is_outstanding(job)
    and @is_judged(job)
    and @run_of_failures(job.endpoint) is some(run)
    and run + 1 >= @settings.failures_to_eject
}

// Whether one more ejection would exceed the configured fraction.
pub spec fn Balancer.is_at_cap(self) -> Bool {
  ejected = @roster.members.values().count(member => member.state is :ejected(_))
  pool = @roster.members.values().count(member => member.state is not :draining)
  (ejected + 1) * 100 > pool * @settings.max_ejected_percent
}

// Whether an endpoint is out from `now`, for the period that its record called for.
pub spec fn Balancer.was_just_ejected(
  self,
  id: Id,
  before: Balancer<Id>,
  now: MonotonicTime,
) -> Bool {
  was = before.roster.members.get(id) else return false
  period = was.next_ejection(@settings, now)
  @state_of(id) == State.ejected(now + period) and @last_ejection(id) == period
}

// Whether an endpoint has no time in service, and only jobs that are yet to come can be held
// against it.
pub spec fn Balancer.was_just_sentenced(self, id: Id) -> Bool {
  @roster.members.get(id) is some(member)
    and member.earlier_service == 0s
    and member.first_judged_job == @next_job
}

// Whether an endpoint isn't ejected, and an ejection at `now` would only be as long as a first one.
// That's true of one that has been removed.
pub spec fn Balancer.is_forgiven(self, id: Id, now: MonotonicTime) -> Bool {
  member = @roster.members.get(id) else return true
  member.state is not :ejected(_)
    and member.next_ejection(@settings, now) == @settings.first_ejection
}

// Whether each endpoint that's ejected in `other` is ejected here, until the same time.
pub spec fn Balancer.has_every_ejection_of(self, other: Balancer<Id>) -> Bool {
  every id: Id {
    if other.state_of(id) is some(:ejected(_)) { @state_of(id) == other.state_of(id) }
  }
}

// Whether an endpoint's state is as it was, or else it was readmitted early because the cap has no
// room for it, and none that's still ejected was due back sooner.
pub spec fn Balancer.keeps_state_unless_capped(
  self,
  id: Id,
  before: Balancer<Id>,
  now: MonotonicTime,
) -> Bool {
  @state_of(id) == before.state_of(id)
    or (before.state_of(id) is some(:ejected(due))
      and @state_of(id) == State.active(now)
      and @is_at_cap()
      and every other: Id {
        if @state_of(other) is some(:ejected(until)) { due <= until }
      })
}

// ## 5. What a call leaves

// The balancer that a pick at `now` chooses from.
pub spec fn Balancer.after_readmissions(self, now: MonotonicTime) -> Balancer<Id> {
  var ready = self
  ready.readmit_due(now)
  ready
}

// The balancer that a pick leaves, and what it returns.
pub spec fn Balancer.after_pick_avoiding(
  self,
  avoid: Id?,
  now: MonotonicTime,
  random_number: u64,
) -> (Balancer<Id>, Job<Id>?) {
  var after = self
  job = after.pick_avoiding(avoid, now, random_number)
  (after, job)
}

// The same, for a pick that avoids no endpoint.
pub spec fn Balancer.after_pick(
  self,
  now: MonotonicTime,
  random_number: u64,
) -> (Balancer<Id>, Job<Id>?) {
  @after_pick_avoiding(none, now, random_number)
}

// The balancer that `assign_avoiding` leaves, and what it returns.
pub spec fn Balancer.after_assign_avoiding(
  self,
  avoid: Id?,
  now: MonotonicTime,
  random_number: u64,
) -> (Balancer<Id>, Assignment<Id>) {
  var after = self
  assignment = after.assign_avoiding(avoid, now, random_number)
  (after, assignment)
}

// Whether a pick that names none finds no endpoint.
pub spec fn Balancer.refuses(self, now: MonotonicTime, random_number: u64) -> Bool {
  opaque
  @choose(none, now, random_number) is none
}

// ## 6. A tier's health

pub spec fn Balancer.healthy_in_tier(self, priority: Int) -> Int {
  @roster.weight(priority, :healthy)
}

pub spec fn Balancer.eligible_in_tier(self, priority: Int) -> Int {
  @healthy_in_tier(priority) + @roster.weight(priority, :failing)
}

pub spec fn Balancer.weight_of_tier(self, priority: Int) -> Int {
  @eligible_in_tier(priority) + @roster.weight(priority, :sidelined)
}

pub spec fn Balancer.is_short(self, priority: Int) -> Bool {
  healthy = @healthy_in_tier(priority)
  healthy == 0 or healthy * 100 < @weight_of_tier(priority) * @settings.failover_percent
}

// Whether every tier above an endpoint's has no healthy weight, or too little.
pub spec fn Balancer.is_short_above(self, id: Id) -> Bool {
  @roster.members.get(id) is some(member) and every priority: Int {
    if priority < member.priority { @is_short(priority) }
  }
}

// The millionths of the work that a tier can carry.
pub spec fn Balancer.share_of(self, priority: Int) -> Int {
  tiers.share_for(
    @eligible_in_tier(priority),
    @healthy_in_tier(priority),
    @weight_of_tier(priority),
    @settings.failover_percent,
  )
}

// ## 7. Drawing a tier

// Whether the tiers above this one leave it any chance of being drawn, whatever the random number.
pub spec fn Balancer.has_chance(self, priority: Int) -> Bool {
  @roster.tiers.can_be_drawn(priority, @settings.failover_percent)
}

// Whether this random number's first roll is one of those that a tier takes.
pub spec fn Balancer.rolls_tier(self, priority: Int, random_number: u64) -> Bool {
  opaque
  threshold = @settings.failover_percent
  roll = tiers.next_roll(random.new(random_number), @roster.tiers.roll_count(threshold))
  0
    <= roll - @roster.tiers.rolls_above(priority, threshold)
    < @roster.tiers.rolls_for(@share_of(priority), @healthy_in_tier(priority), threshold)
}

// While some tier could carry everything, the first tier's survivors mustn't be overloaded. So an
// endpoint that's in it is only chosen by the first 1% of the rolls, or by as many as leave each
// healthy member with the load that it would have at the threshold.
pub spec fn Balancer.spares_first_tier(self, id: Id, random_number: u64) -> Bool {
  opaque
  member = @roster.members.get(id) else return false
  is_first = every above: Int { above >= member.priority or @eligible_in_tier(above) == 0 }

  roll = tiers.next_roll(random.new(random_number), 1_000_000)
  if is_first and any priority: Int { not @is_short(priority) } {
    roll < 10_000
      or roll * @weight_of_tier(member.priority) * @settings.failover_percent
        < 1_000_000 * @healthy_in_tier(member.priority) * 100
  } else {
    true
  }
}

// Whether the random number draws an endpoint's tier, and that's as the tiers' health calls for.
pub spec fn Balancer.draws_by_health(self, id: Id, random_number: u64) -> Bool {
  opaque
  member = @roster.members.get(id) else return false

  // A lower tier is only drawn while all of those above it are short of healthy weight.
  @is_short_above(id)
    and @has_chance(member.priority)
    // Each tier gets exactly its share of the rolls, so a lower one does take over from one that's
    // short.
    and @rolls_tier(member.priority, random_number)
    and @spares_first_tier(id, random_number)
}

// ## 8. Overflow and refusal

// Whether the random number draws a tier that has eligible members, all of which are full.
pub spec fn Balancer.draws_full_tier(self, random_number: u64) -> Bool {
  opaque
  any drawn: Int {
    @rolls_tier(drawn, random_number) and every id: Id {
      if @roster.is_in_tier(id, drawn) and @roster.is_active(id) { @is_full(id) }
    }
  }
}

// How many of the tiers above this one take 1% of the overflow.
pub spec fn Balancer.probes_above(self, priority: Int) -> Int {
  @roster.tiers.probes_above(priority, @settings.failover_percent)
}

// Whether a full tier is drawn, and the job is offered to this endpoint's. No tier above has a
// healthy member with room. If this one has, it takes all the rolls that they leave. Otherwise it
// has no chance of being drawn, and takes the next one of the hundred.
pub spec fn Balancer.overflows_to(self, id: Id, random_number: u64) -> Bool {
  opaque
  member = @roster.members.get(id) else return false
  roll = tiers.overflow_roll(random_number)
  has_healthy_with_room = any other: Id {
    @roster.is_in_tier(other, member.priority) and @is_healthy_with_room(other)
  }

  @draws_full_tier(random_number)
    and (every other: Id {
      if @is_healthy_with_room(other) { @roster.members[other].priority >= member.priority }
    })
    and if has_healthy_with_room {
      roll >= @probes_above(member.priority)
    } else {
      not @has_chance(member.priority) and roll == @probes_above(member.priority)
    }
}

// Whether a full tier is drawn, so some eligible endpoint is full, and no healthy one has room.
pub spec fn Balancer.is_busy(self, random_number: u64) -> Bool {
  @draws_full_tier(random_number)
    and (any id: Id { @roster.is_active(id) and @is_full(id) })
    and every id: Id { not @is_healthy_with_room(id) }
}

// Whether each tier that has an eligible member with room can be drawn, or else takes one of the
// hundred rolls for overflow, which comes before this random number's.
pub spec fn Balancer.shuts_out_no_tier(self, random_number: u64) -> Bool {
  opaque
  every id: Id {
    if @roster.is_active(id) and not @is_full(id) {
      priority = @roster.members[id].priority
      @has_chance(priority) or @probes_above(priority) < tiers.overflow_roll(random_number)
    }
  }
}

// ## 9. The 1% rule

// Whether an endpoint's tier has a healthy member, or no tier has, or else the random number gave
// one of the 1% of rolls that are set aside for that tier. Those are in the draw if it has a chance
// there, and otherwise in overflow.
pub spec fn Balancer.keeps_one_percent_rule(self, id: Id, random_number: u64) -> Bool {
  opaque
  member = @roster.members.get(id) else return false
  if @has_chance(member.priority) {
    return @keeps_one_percent_of_draw(member.priority, random_number)
  }

  @healthy_in_tier(member.priority) > 0
    or tiers.overflow_roll(random_number) == @probes_above(member.priority)
}

// The rule's half for the draw: a tier has a healthy member, or no tier has, or else the first roll
// is among the 1% that are set aside for this one.
spec fn Balancer.keeps_one_percent_of_draw(self, priority: Int, random_number: u64) -> Bool {
  @healthy_in_tier(priority) > 0
    or (every other: Int { @healthy_in_tier(other) == 0 })
    or @roster.tiers.is_one_in_a_hundred(
      random.new(random_number),
      priority,
      @settings.failover_percent,
    )
}

// ## 10. The two candidates

// The generator that the candidates are drawn with, once the random number has drawn a tier.
pub spec fn Balancer.after_tier_roll(self, random_number: u64) -> random.Rng {
  tiers.after_roll(random.new(random_number), @roster.tiers.roll_count(@settings.failover_percent))
}

// Whether a generator draws these two from the members of a tier that are active and have room,
// passing over `avoid`. Their loads and warmth play no other part in it.
pub spec fn Balancer.draws_avoiding(
  self,
  avoid: Id?,
  priority: Int,
  rng: random.Rng,
  first: Id,
  second: Id,
) -> Bool {
  opaque
  @roster.tiers.tier(priority) is some(tier) and tier.candidates.draws(avoid, rng, first, second)
}

// The same, for a pick that avoids no endpoint.
pub spec fn Balancer.draws(self, priority: Int, rng: random.Rng, first: Id, second: Id) -> Bool {
  @draws_avoiding(none, priority, rng, first, second)
}

// Whether every other member of an endpoint's tier is out of service or full.
pub spec fn Balancer.is_only_candidate(self, id: Id) -> Bool {
  @roster.members.get(id) is some(member) and every other: Id {
    if other != id and @roster.is_in_tier(other, member.priority) {
      not @roster.is_active(other) or @is_full(other)
    }
  }
}

pub spec fn Balancer.won_its_draw_avoiding(
  self,
  avoid: Id?,
  id: Id,
  now: MonotonicTime,
  random_number: u64,
) -> Bool {
  @wins_draw_avoiding(avoid, id, now, @after_tier_roll(random_number))
}

// The same, for a pick that avoids no endpoint.
pub spec fn Balancer.won_its_draw(self, id: Id, now: MonotonicTime, random_number: u64) -> Bool {
  @won_its_draw_avoiding(none, id, now, random_number)
}

// Whether an endpoint is one of the two that a generator draws, and beats the other. They're the
// same only if it's its tier's one candidate, or the one besides `avoid`.
pub spec fn Balancer.wins_draw_avoiding(
  self,
  avoid: Id?,
  id: Id,
  now: MonotonicTime,
  rng: random.Rng,
) -> Bool {
  opaque
  member = @roster.members.get(id) else return false
  any rival: Id {
    (@draws_avoiding(avoid, member.priority, rng, id, rival) and @may_beat(id, rival, now, true))
      or (@draws_avoiding(avoid, member.priority, rng, rival, id)
        and @may_beat(id, rival, now, false))
  }
}

// The same, for a pick that avoids no endpoint.
pub spec fn Balancer.wins_draw(self, id: Id, now: MonotonicTime, rng: random.Rng) -> Bool {
  @wins_draw_avoiding(none, id, now, rng)
}

spec fn Balancer.may_beat(self, id: Id, rival: Id, now: MonotonicTime, was_first: Bool) -> Bool {
  opaque
  winner = @roster.members.get(id) else return false
  loser = @roster.members.get(rival) else return false
  :active(winner_since) = winner.state else return false
  :active(loser_since) = loser.state else return false
  winner.priority == loser.priority
    and choice.may_beat(
      choice.Load {
        outstanding: winner.jobs.size,
        weight: winner.weight,
        warmth: @settings.warmth(now - winner_since),
      },
      choice.Load {
        outstanding: loser.jobs.size,
        weight: loser.weight,
        warmth: @settings.warmth(now - loser_since),
      },
      was_first,
    )
}
