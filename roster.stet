// The endpoints, with the indexes and counts that save every call from searching them.

import ./member { Member, Outcome, Stamp, State }
import ./settings { Positive, Settings, Weight }
import ./tiers { Standing, Tiers }
import ./timers { Timers }

pub type Roster<Id: Key + Copy + Owned> {
  // The run of failures at which the tiers count a member as failing.
  pub readonly failures_to_eject: Positive,
  pub readonly members: Map<Id, Member> = Map(),
  pub readonly tiers: Tiers<Id>,
  ejections: Timers<Id>,
  pub readonly ejected: Size = 0,
  pub readonly draining: Size = 0,
}
  // The counts and the indexes agree with the members' own states.
  claim @ejected == @members.values().count(member => member.state is :ejected(_))
  claim @members.size - @draining
    == @members.values().count(member => member.state is not :draining)
  claim @draining <= @members.size
  claim every id: Id { @ejections.due(id) == @ejected_until(id) }
  claim every priority: Int {
    every id: Id {
      @tiers.drawing_weight(priority, id) == @drawing_weight(priority, id)
    }
  }
  claim every priority: Int {
    every standing: Standing {
      @tiers.weight(priority, standing) == @weight(priority, standing)
    }
  }
  claim every priority: Int {
    @tiers.healthy_with_room(priority) == @healthy_with_room(priority)
  }

pub fn Roster.new(failures_to_eject: Positive) -> Roster<Id> {
  Roster { failures_to_eject, tiers: Tiers.new(), ejections: Timers.new() }
}

pub fn Roster.add(
  edit self,
  id: Id,
  priority: Int,
  weight: Weight,
  limit: Positive?,
  now: MonotonicTime,
) {
  require not @members.has(id)

  member = Member.new(priority, weight, limit, now)
  @tiers.reseat(priority, id, none, member.seat(@failures_to_eject))
  @members[id] = member
}

pub fn Roster.remove(edit self, id: Id) {
  require @members.has(id)

  claim not @members.has(id)
  claim every other: Id {
    other == id or identical(@members.get(other), (old @members).get(other))
  }

  member = @members[id]
  @tiers.reseat(member.priority, id, member.seat(@failures_to_eject), none)
  @ejections.cancel(id)
  if member.state is :ejected(_) { @ejected -= 1 }
  if member.state is :draining { @draining -= 1 }
  @members.swap_remove(id)
}

// Every change of state goes through here, which keeps the indexes and counts up to date.
pub fn Roster.set_state(edit self, id: Id, state: State) {
  require @members.has(id)

  claim @members.size == old @members.size
  claim @members.has(id)
    and @members[id].state == state
    and @members[id].has_work_of((old @members)[id])
    and @members[id].has_record_of((old @members)[id])
  claim every other: Id {
    other == id or identical(@members.get(other), (old @members).get(other))
  }

  claim @ejected
    == old @ejected - Int((old @members)[id].state is :ejected(_)) + Int(state is :ejected(_))
  claim @draining
    == old @draining - Int((old @members)[id].state is :draining) + Int(state is :draining)

  edit member = @members[id]
  match member.state {
    :active(_) => {}
    :ejected(_) => {
      @ejections.cancel(id)
      @ejected -= 1
    }
    :draining => @draining -= 1
  }

  match state {
    :active(_) => {}
    :ejected(until) => {
      @ejections.set(id, until)
      @ejected += 1
    }
    :draining => @draining += 1
  }

  before = member.seat(@failures_to_eject)
  member.state = state
  @tiers.reseat(member.priority, id, before, member.seat(@failures_to_eject))
}

pub fn Roster.resize(edit self, id: Id, weight: Weight, limit: Positive?) {
  require @members.has(id)

  claim @only_resized_since(old self, id)
  claim @members[id].weight == weight and @members[id].limit == limit

  edit member = @members[id]
  before = member.seat(@failures_to_eject)
  member.weight = weight
  member.limit = limit
  @tiers.reseat(member.priority, id, before, member.seat(@failures_to_eject))
}

pub fn Roster.drain(edit self, id: Id, now: MonotonicTime) {
  require @members.has(id)

  claim @members.has(id)
    and @members[id].state is :draining
    and @members[id].has_work_of((old @members)[id])
    and @members[id].has_drained_record_of((old @members)[id], now)
  claim every other: Id {
    other == id or identical(@members.get(other), (old @members).get(other))
  }

  if @members[id].state is :active(_) { @members[id].end_spell(now) }
  @set_state(id, :draining)
}

internal fn Roster.assign(edit self, id: Id, job: Int, stamp: Stamp) {
  require @members.has(id)
  proved require not @members[id].jobs.has(job)

  claim @differs_only_in_work_of(old self, id)
  claim if @members[id].has_room() { identical(@tiers, old @tiers) }
  claim @members[id].has_record_of((old @members)[id])
  claim @members[id].assigned == (old @members)[id].assigned + 1
  claim @members[id].completed == (old @members)[id].completed
  claim every number: Int {
    @stamp_of(id, number)
      == if number == job { some(stamp) } else { (old self).stamp_of(id, number) }
  }

  edit member = @members[id]
  before = member.seat(@failures_to_eject)
  member.assign(job, stamp)
  after = member.seat(@failures_to_eject)
  if after != before { @tiers.reseat(member.priority, id, before, after) }
}

// Ends an outstanding job. Returns true if the outcome was counted as a failure.
pub fn Roster.complete(edit self, id: Id, job: Int, outcome: Outcome) -> Bool {
  require @members.get(id) is some(owner) and owner.jobs.has(job)

  claim @differs_only_in_work_of(old self, id)
  claim @members[id].assigned == (old @members)[id].assigned
  claim @members[id].completed == (old @members)[id].completed + 1
  claim every number: Int {
    @stamp_of(id, number) == if number == job { none } else { (old self).stamp_of(id, number) }
  }

  claim result == (outcome is :failed and (old @members)[id].is_judged_by(job))
  claim @members[id].failures_in_a_row == (old @members)[id].run_after(job, outcome)
  claim @members[id].has_ejections_of((old @members)[id])

  edit member = @members[id]
  before = member.seat(@failures_to_eject)
  is_failure = member.complete(job, outcome)
  after = member.seat(@failures_to_eject)
  if after != before { @tiers.reseat(member.priority, id, before, after) }
  is_failure
}

pub fn Roster.has_active(self) -> Bool {
  claim result == any id: Id { @is_active(id) }

  @members.size > @draining + @ejected
}

// Draining endpoints can't take work, so they mustn't make room for more ejections.
pub fn Roster.ejection_cap(self, settings: Settings) -> Size {
  claim result * 100
    <= (@members.size - @draining) * settings.max_ejected_percent
    < (result + 1) * 100

  settings.ejection_cap(@members.size - @draining)
}

internal fn Roster.eject(edit self, id: Id, settings: Settings, now: MonotonicTime, next_job: Int) {
  require @members.has(id)
  proved require @is_active(id)

  claim @members.size == old @members.size and @draining == old @draining
  claim @ejected == old @ejected + 1
  claim @members[id].failures_in_a_row == (old @members)[id].failures_in_a_row
  claim @members[id].earlier_service == 0s and @members[id].first_judged_job == next_job
  claim @members[id].last_ejection == (old @members)[id].next_ejection(settings, now)
  claim @ejected_until(id) == now + @members[id].last_ejection
  claim @members[id].has_work_of((old @members)[id])
  claim every other: Id {
    other == id or identical(@members.get(other), (old @members).get(other))
  }

  period = @members[id].ejection_period(settings, now)
  @set_state(id, :ejected(now + period))
  @members[id].sentence(period, next_job)
}

// The ejected endpoint that's due back soonest, and when.
pub fn Roster.next_due(self) -> (Id, MonotonicTime)? {
  claim if result is some((id, until)) { @ejected_until(id) == until }
  claim if result is none { @ejected == 0 }
  claim every id: Id {
    if @ejected_until(id) is some(until) { result is some((_, earliest)) and earliest <= until }
  }

  @ejections.first()
}

pub fn Roster.readmit_due(edit self, now: MonotonicTime) {
  claim terminates
  claim @only_readmitted_since(old self, now)
  claim every id: Id {
    if (old self).ejected_until(id) is some(until) { @is_active(id) == (until <= now) }
  }

  claim if not (old self).has_due_ejection(now) { identical(self, old self) }

  while @next_due() is some((id, until)) and until <= now {
    invariant @only_readmitted_since(old self, now)
    invariant every other: Id {
      if (old self).ejected_until(other) is some(due) and @is_active(other) { due <= now }
    }

    decreases @ejected

    @set_state(id, :active(now))
  }
}

// Readmits the endpoints that are due back soonest, until the rest fit under the cap.
pub fn Roster.enforce_cap(edit self, settings: Settings, now: MonotonicTime) {
  claim terminates
  claim @only_readmitted_since(old self, now)
  claim @ejected == min(old @ejected, (old self).ejection_cap(settings))
  claim @ejected * 100 <= (@members.size - @draining) * settings.max_ejected_percent
  claim @readmitted_in_order_since(old self)
  claim identical(@members, old @members)
    or (@ejected + 1) * 100 > (@members.size - @draining) * settings.max_ejected_percent

  cap = @ejection_cap(settings)
  while @ejected > cap and @next_due() is some((id, _)) {
    decreases @ejected

    @set_state(id, :active(now))
  }
}

// The claims above are written in terms of these definitions.

pub spec fn Roster.is_active(self, id: Id) -> Bool {
  @members.get(id) is some(member) and member.state is :active(_)
}

pub spec fn Roster.ejected_until(self, id: Id) -> MonotonicTime? {
  if @members.get(id) is some(member) and member.state is :ejected(until) { until } else { none }
}

pub spec fn Roster.has_due_ejection(self, now: MonotonicTime) -> Bool {
  any id: Id { @ejected_until(id) is some(until) and until <= now }
}

// This is none unless the endpoint has that job outstanding.
pub spec fn Roster.stamp_of(self, id: Id, number: Int) -> Stamp? {
  if @members.get(id) is some(member) { member.jobs.get(number) } else { none }
}

pub spec fn Roster.is_in_tier(self, id: Id, priority: Int) -> Bool {
  @members.get(id) is some(member) and member.priority == priority
}

// This is none unless the endpoint may be a candidate in that tier.
pub spec fn Roster.drawing_weight(self, priority: Int, id: Id) -> Weight? {
  member = @members.get(id) else return none
  if member.priority == priority and member.state is :active(_) and member.has_room() {
    member.weight
  } else {
    none
  }
}

// The weight of a tier's members of one standing.
pub spec fn Roster.weight(self, priority: Int, standing: Standing) -> Int {
  claim 0 <= result <= @members.size * 1000

  @members.values().sum(member => {
    if member.priority == priority and member.stands_as(standing, @failures_to_eject) {
      member.weight
    } else {
      0
    }
  })
}

pub spec fn Roster.healthy_with_room(self, priority: Int) -> Int {
  @members.values().count(member => {
    member.priority == priority
      and member.stands_as(:healthy, @failures_to_eject)
      and member.has_room()
  })
}

// Nothing has changed but one member's jobs, counts and record of failures.
pub spec fn Roster.differs_only_in_work_of(self, before: Roster<Id>, id: Id) -> Bool {
  @members.size == before.members.size
    and @draining == before.draining
    and @ejected == before.ejected
    and @members.get(id) is some(member)
    and before.members.get(id) is some(was)
    and member.state == was.state
    and member.priority == was.priority
    and member.weight == was.weight
    and member.limit == was.limit
    and every other: Id {
      other == id or identical(@members.get(other), before.members.get(other))
    }
}

// Nothing has changed but one member's weight and limit.
pub spec fn Roster.only_resized_since(self, before: Roster<Id>, id: Id) -> Bool {
  @members.size == before.members.size
    and @draining == before.draining
    and @ejected == before.ejected
    and @members.get(id) is some(member)
    and before.members.get(id) is some(was)
    and member.differs_only_in_size_from(was)
    and every other: Id {
      other == id or identical(@members.get(other), before.members.get(other))
    }
}

// The only change is that some endpoints that were ejected are active.
pub spec fn Roster.only_readmitted_since(self, before: Roster<Id>, now: MonotonicTime) -> Bool {
  @members.size == before.members.size
    and @draining == before.draining
    and @ejected <= before.ejected
    and every id: Id {
      if before.members.get(id) is some(was) {
        @members.get(id) is some(member)
          and member.has_work_of(was)
          and member.has_record_of(was)
          and (member.state == was.state
            or (was.state is :ejected(_) and member.state == :active(now)))
      } else {
        not @members.has(id)
      }
    }
}

// No endpoint that was readmitted was due back later than one that's still ejected.
pub spec fn Roster.readmitted_in_order_since(self, before: Roster<Id>) -> Bool {
  every back: Id {
    every out: Id {
      if before.ejected_until(back) is some(due)
          and @is_active(back)
          and @ejected_until(out) is some(until) {
        due <= until
      }
    }
  }
}
