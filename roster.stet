// The endpoints, with an index that lets a pick find the eligible ones without a search.

import ./member { Member, State }
import ./tiers { Tiers }

pub type Roster<Id: Key + Copy + Owned> {
  pub readonly members: Map<Id, Member> = Map(),
  pub readonly tiers: Tiers<Id>,
}

pub fn Roster.new() -> Roster<Id> { Roster { tiers: Tiers.new() } }

pub fn Roster.add(edit self, id: Id, priority: Int, now: MonotonicTime) {
  require not @members.has(id)

  @members[id] = Member.new(priority, now)
  @tiers.put(priority, id, is_eligible: true)
}

pub fn Roster.remove(edit self, id: Id) {
  require @members.has(id)

  @tiers.remove(@members[id].priority, id)
  @members.swap_remove(id)
}

// Every change of state goes through here, which keeps the index up to date.
pub fn Roster.set_state(edit self, id: Id, state: State) {
  require @members.has(id)

  edit member = @members[id]
  member.state = state
  @tiers.put(member.priority, id, is_eligible: state is :active(_))
}

pub fn Roster.assign(edit self, id: Id, job: Int) {
  require @members.has(id)

  @members[id].assign(job)
}

// Returns false if the job isn't outstanding at that endpoint.
pub fn Roster.complete(edit self, id: Id, job: Int) -> Bool {
  edit member = @members.get(id) else return false
  member.complete(job)
}
