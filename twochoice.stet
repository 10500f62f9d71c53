// A load balancer that draws two endpoints at random and picks the less loaded one.
//
// It does no input or output. You pass in the time and random numbers, do the work, and report how
// it ended.

pub module

import random
import ./choice
import ./member { Member }
import ./settings as config

pub type Settings = config.Settings
pub type Percent = config.Percent
pub type Period = config.Period

// An Id is whatever you call an endpoint by: a name, a number, an address or a record.
pub type Balancer<Id: Key + Copy + Owned> {
  pub readonly settings: Settings,
  members: Map<Id, Member>,
  next_job: Int,
}

// A piece of work that was given to an endpoint. Hand it back to `finish`, on the balancer that it
// came from.
pub type Job<Id: Key + Copy + Owned> { pub readonly endpoint: Id, number: Int }

// What a report led to.
pub type Report =
  | recorded
  | ignored  // The job had been reported already, or its endpoint was removed.

// An endpoint's counts, since it was added.
pub data Status { outstanding: Size, assigned: Int, completed: Int }

pub type Problem = already_added | unknown_endpoint

Problem is Shown {
  fn text(self) -> Text {
    match self {
      :already_added => "the balancer already has that endpoint"
      :unknown_endpoint => "the balancer doesn't have that endpoint"
    }
  }
}

pub fn Balancer.new(settings: Settings = Settings {}) -> Balancer<Id> {
  Balancer { settings, members: Map(), next_job: 0 }
}

// Adds an endpoint, which starts to warm up.
pub fn Balancer.add(edit self, id: Id, now: MonotonicTime) fails Problem {
  if @members.has(id) { fail :already_added }
  @members[id] = Member.new(now)
}

// Forgets an endpoint at once. Later reports of its jobs are ignored, even if it's added again.
pub fn Balancer.remove(edit self, id: Id) fails Problem {
  if @members.swap_remove(id) is none { fail :unknown_endpoint }
}

// Assigns one piece of work, or returns none if no endpoint is eligible. Pass a new random number
// each time. All of the call's draws are made from it.
pub fn Balancer.pick(edit self, now: MonotonicTime, random_number: u64) -> Job<Id>? {
  if @members.is_empty() { return none }
  var rng = random.new(random_number)
  (first, second) = choice.draw_two(@members.size, edit rng)
  first_load = @members.value_at(first).load(@settings, now)
  second_load = @members.value_at(second).load(@settings, now)
  chosen = if choice.is_lighter(second_load, first_load, edit rng) { second } else { first }

  job = Job<Id> { endpoint: @members.key_at(chosen), number: @next_job }
  @members.value_at(chosen).assign(job.number)
  @next_job += 1
  job
}

// Reports that a job has ended. Only a job's first report counts.
pub fn Balancer.finish(edit self, job: Job<Id>) -> ignorable Report {
  edit member = @members.get(job.endpoint) else return :ignored
  if member.complete(job.number) { :recorded } else { :ignored }
}

// Returns none if the endpoint was never added, or has been removed.
pub fn Balancer.status(self, id: Id) -> Status? {
  member = try @members.get(id)
  Status { outstanding: member.jobs.size, assigned: member.assigned, completed: member.completed }
}

// Lists every endpoint, in no particular order.
pub fn Balancer.endpoints(self) -> List<Id> { @members.keys() }
