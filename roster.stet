// The endpoints, with the indexes and counts that save every call from searching them.

import ./member { Member, Outcome, State }
import ./settings { Settings }
import ./tiers { Tiers }
import ./timers { Timers }

pub type Roster<Id: Key + Copy + Owned> {
  pub readonly members: Map<Id, Member> = Map(),
  pub readonly tiers: Tiers<Id>,
  pub readonly ejections: Timers<Id>,
  pub readonly ejected: Size = 0,
  pub readonly draining: Size = 0,
}

pub fn Roster.new() -> Roster<Id> { Roster { tiers: Tiers.new(), ejections: Timers.new() } }

pub fn Roster.add(edit self, id: Id, priority: Int, now: MonotonicTime) {
  require not @members.has(id)

  @members[id] = Member.new(priority, now)
  @tiers.put(priority, id, is_eligible: true)
}

pub fn Roster.remove(edit self, id: Id) {
  require @members.has(id)

  member = @members[id]
  @tiers.remove(member.priority, id)
  @ejections.cancel(id)
  if member.state is :ejected(_) { @ejected -= 1 }
  if member.state is :draining { @draining -= 1 }
  @members.swap_remove(id)
}

// Every change of state goes through here, which keeps the indexes and counts up to date.
pub fn Roster.set_state(edit self, id: Id, state: State) {
  require @members.has(id)

  edit member = @members[id]
  match member.state {
    :active(_) => {}
    :ejected(_) => {
      @ejections.cancel(id)
      @ejected -= 1
    }
    :draining => @draining -= 1
  }

  match state {
    :active(_) => {}
    :ejected(until) => {
      @ejections.set(id, until)
      @ejected += 1
    }
    :draining => @draining += 1
  }

  member.state = state
  @tiers.put(member.priority, id, is_eligible: state is :active(_))
}

pub fn Roster.assign(edit self, id: Id, job: Int) {
  require @members.has(id)

  @members[id].assign(job)
}

// Ends an outstanding job. Returns true if the outcome was counted as a failure.
pub fn Roster.complete(edit self, id: Id, job: Int, outcome: Outcome) -> Bool {
  require @members.has(id) and @members[id].jobs.has(job)

  @members[id].complete(job, outcome)
}

// The number of endpoints that aren't draining, which is what the ejected share is a share of.
pub fn Roster.pool_size(self) -> Size { @members.size - @draining }

pub fn Roster.eject(edit self, id: Id, settings: Settings, now: MonotonicTime, next_job: Int) {
  require @members.has(id)

  until = @members[id].sentence(settings, now, next_job)
  @set_state(id, :ejected(until))
}

pub fn Roster.readmit_due(edit self, now: MonotonicTime) {
  while @ejections.first() is some((id, until)) and until <= now { @set_state(id, :active(now)) }
}

// Readmits the endpoints that are due back soonest, until at most `cap` are ejected.
pub fn Roster.readmit_down_to(edit self, cap: Size, now: MonotonicTime) {
  while @ejected > cap and @ejections.first() is some((id, _)) { @set_state(id, :active(now)) }
}
