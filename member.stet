// What the balancer knows about one endpoint.

import ./choice { Load }
import ./settings { Period, Positive, Settings, Weight }
import ./tiers { Seat, Standing }

pub type State =
  | active(MonotonicTime)   // It has been eligible, and warming up, since this time.
  | ejected(MonotonicTime)  // It's out until this time, unless the cap brings it back sooner.
  | draining

// How a job ended. Use :canceled for an end that says nothing about the endpoint, such as a client
// that hung up.
pub type Outcome = succeeded | failed | canceled

// What `pick` was given when it assigned a job. Every balancer numbers its jobs from 0, and as a
// plain value it has no identity, so this is what tells its jobs from another's.
pub data Stamp { now: MonotonicTime, random_number: u64 }

pub type Member {
  pub readonly priority: Int,
  pub weight: Weight,
  pub limit: Positive?,
  pub state: State,
  // The jobs that it has been given and that haven't been reported, by their numbers.
  pub readonly jobs: Map<Int, Stamp> = Map(),
  pub readonly assigned: Int = 0,
  pub readonly completed: Int = 0,
  pub readonly failures_in_a_row: Int = 0,
  // Jobs before this one were assigned before its latest ejection. They aren't held against it, or
  // one bad spell could eject it twice.
  pub readonly first_judged_job: Int = 0,
  pub readonly last_ejection: Period = 0s,
  // Its time in service since that ejection, in the spells that have ended with a drain.
  pub readonly earlier_service: Period = 0s,
}
  claim @jobs.size == @assigned - @completed

pub fn Member.new(priority: Int, weight: Weight, limit: Positive?, now: MonotonicTime) -> Member {
  Member { priority, weight, limit, state: :active(now) }
}

pub fn Member.seat(self, failures_to_eject: Positive) -> Seat {
  is_full = @limit is some(limit) and @jobs.size >= limit
  Seat { standing: @standing(failures_to_eject), weight: @weight, has_room: not is_full }
}

fn Member.standing(self, failures_to_eject: Positive) -> Standing {
  if @state is not :active(_) { return :sidelined }
  if @failures_in_a_row >= failures_to_eject { :failing } else { :healthy }
}

internal fn Member.load(self, settings: Settings, now: MonotonicTime) -> Load {
  proved require @state is :active(_)

  Load { outstanding: @jobs.size, weight: @weight, warmth: settings.warmth(@current_spell(now)) }
}

// How long it has been in service without a break.
fn Member.current_spell(self, now: MonotonicTime) -> Duration {
  proved require @state is :active(_)

  :active(since) = @state else never
  now - since
}

// How long it has been in service since its latest ejection, over all of its spells.
fn Member.total_service(self, now: MonotonicTime) -> Period {
  proved require @state is :active(_)

  @earlier_service + max(@current_spell(now), 0s)
}

// Keeps the current spell on its record, so that it still counts toward being forgiven.
internal fn Member.end_spell(edit self, now: MonotonicTime) {
  proved require @state is :active(_)

  @earlier_service = @total_service(now)
}

internal fn Member.assign(edit self, job: Int, stamp: Stamp) {
  proved require not @jobs.has(job)

  @jobs[job] = stamp
  @assigned += 1
}

// Ends an outstanding job. Returns true if the outcome was counted as a failure.
pub fn Member.complete(edit self, job: Int, outcome: Outcome) -> Bool {
  require @jobs.has(job)

  @jobs.swap_remove(job)
  @completed += 1

  match outcome {
    :succeeded => @failures_in_a_row = 0
    :failed if @state is not :active(_) or job < @first_judged_job => return false
    :failed => @failures_in_a_row += 1
    :canceled => {}
  }

  outcome is :failed
}

// How long an ejection that began now would last.
internal fn Member.ejection_period(self, settings: Settings, now: MonotonicTime) -> Period {
  proved require @state is :active(_)

  settings.ejection_period(@last_ejection, @total_service(now))
}

// Puts an ejection on its record. Its run of failures stands, since time out of service doesn't
// show that it has recovered.
pub fn Member.sentence(edit self, period: Period, next_job: Int) {
  @last_ejection = period
  @earlier_service = 0s
  @first_judged_job = next_job
}

pub spec fn Member.stands_as(self, standing: Standing, failures_to_eject: Int) -> Bool {
  match standing {
    :healthy => @state is :active(_) and @failures_in_a_row < failures_to_eject
    :failing => @state is :active(_) and @failures_in_a_row >= failures_to_eject
    :sidelined => @state is not :active(_)
  }
}

// Whether one more job would leave it within its limit.
pub spec fn Member.has_room(self) -> Bool {
  if @limit is some(limit) { @jobs.size + 1 <= limit } else { true }
}

// Whether it has the same tier, size and work, whatever its state and its record of failures.
pub spec fn Member.has_work_of(self, other: Member) -> Bool {
  @priority == other.priority
    and @weight == other.weight
    and @limit == other.limit
    and identical(@jobs, other.jobs)
    and @assigned == other.assigned
    and @completed == other.completed
}

pub spec fn Member.differs_only_in_size_from(self, was: Member) -> Bool {
  identical(self, Member { ..was, weight: @weight, limit: @limit })
}

// Whether it has the same run of failures, and the same record of ejections and service.
pub spec fn Member.has_record_of(self, other: Member) -> Bool {
  @failures_in_a_row == other.failures_in_a_row and @has_ejections_of(other)
}

pub spec fn Member.has_ejections_of(self, other: Member) -> Bool {
  @first_judged_job == other.first_judged_job
    and @last_ejection == other.last_ejection
    and @earlier_service == other.earlier_service
}

// Whether it has the record that it had before a drain at `now`, with any spell that this ended.
pub spec fn Member.has_drained_record_of(self, was: Member, now: MonotonicTime) -> Bool {
  @failures_in_a_row == was.failures_in_a_row
    and @first_judged_job == was.first_judged_job
    and @last_ejection == was.last_ejection
    and @earlier_service == was.served_by(now)
}

// Its time in service since its latest ejection. Time that it spent draining doesn't count.
pub spec fn Member.served_by(self, now: MonotonicTime) -> Duration {
  if @state is :active(since) and since < now {
    @earlier_service + (now - since)
  } else {
    @earlier_service
  }
}

// Whether a failure of this job would count toward its run of failures.
pub spec fn Member.is_judged_by(self, job: Int) -> Bool {
  @state is :active(_) and job >= @first_judged_job
}

// Its run of failures once this job has been reported.
pub spec fn Member.run_after(self, job: Int, outcome: Outcome) -> Int {
  match outcome {
    :succeeded => 0
    :failed if @is_judged_by(job) => @failures_in_a_row + 1
    :failed | :canceled => @failures_in_a_row
  }
}

// How long a member would be ejected for: the first period if it's new or forgiven, and
// otherwise twice its last, within the limits.
pub spec fn Member.next_ejection(self, settings: Settings, now: MonotonicTime) -> Duration {
  is_forgiven = @served_by(now) >= settings.forgive_after
  if @last_ejection == 0s or is_forgiven or settings.max_ejection <= settings.first_ejection {
    return settings.first_ejection
  }

  min(max(@last_ejection * 2, settings.first_ejection), settings.max_ejection)
}
