// The endpoints, with an index that lets a pick find the eligible ones without a search.

import ./member { Member, State }

pub type Roster<Id: Key + Copy + Owned> {
  pub readonly members: Map<Id, Member> = Map(),
  pub readonly eligible: Set<Id> = Set(),
}

pub fn Roster.new() -> Roster<Id> { Roster {} }

pub fn Roster.add(edit self, id: Id, now: MonotonicTime) {
  require not @members.has(id)

  @members[id] = Member.new(now)
  @eligible.add(id)
}

pub fn Roster.remove(edit self, id: Id) {
  require @members.has(id)

  @members.swap_remove(id)
  @eligible.swap_remove(id)
}

// Every change of state goes through here, which keeps the index up to date.
pub fn Roster.set_state(edit self, id: Id, state: State) {
  require @members.has(id)

  @members[id].state = state
  if state is :active(_) { @eligible.add(id) } else { @eligible.swap_remove(id) }
}

pub fn Roster.assign(edit self, id: Id, job: Int) {
  require @members.has(id)

  @members[id].assign(job)
}

// Returns false if the job isn't outstanding at that endpoint.
pub fn Roster.complete(edit self, id: Id, job: Int) -> Bool {
  edit member = @members.get(id) else return false
  member.complete(job)
}
