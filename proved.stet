// Rules about several calls. Each is a function that makes the real calls, and is only here for its
// proof. Users can't import it.

// A panic in a balancer that tasks share would end the whole program. This line covers all of the
// package. In a file that users import, it would have their releases repeat our proofs.
must only panic explicitly

import ./twochoice { Balancer, Job, Outcome, Positive, Settings, State, Weight }

// The demo and the benchmark have the claims proved for Text and Int. This adds an id that's made
// of other types.
pub type Id = socket(Address) | path(List<u8>) | slot(Int, Bool?) | local
pub data Address { host: Text, port: u16 }

pub data Call { action: Action, now: MonotonicTime }

pub type Action =
  | add(Id, Int, Weight, Positive?)
  | remove(Id)
  | drain(Id)
  | resume(Id)
  | set_weight(Id, Weight)
  | set_limit(Id, Positive?)
  | pick(Id?, u64)
  | finish(Job<Id>, Outcome)
  | readmit_due

// Once a report returns :ejected, its endpoint gets no work until `first_ejection` has passed,
// whatever else happens short of a removal or a drain.
pub fn ejected_endpoint_rests(
  edit balancer: Balancer<Id>,
  job: Job<Id>,
  now: MonotonicTime,
  calls: [Call],
) -> Bool {
  claim result

  if balancer.finish(job, :failed, now) is not :ejected { return true }
  earliest = now + balancer.settings.first_ejection
  for call in calls {
    invariant balancer.state_of(job.endpoint) is some(:ejected(until)) and until >= earliest

    if call.now >= earliest or call.action is :remove(_) | :drain(_) { break }
    if make(edit balancer, call)?.endpoint == job.endpoint { return false }
  }

  true
}

// An endpoint that has earned an ejection never counts as healthy again, until one of its jobs
// succeeds or it's removed. That's so whether or not the cap had room, and however it comes back.
pub fn only_a_success_heals(
  edit balancer: Balancer<Id>,
  job: Job<Id>,
  now: MonotonicTime,
  calls: [Call],
) {
  proved require balancer.earns_ejection(job, :failed)

  claim not balancer.counts_as_healthy(job.endpoint)

  id = job.endpoint
  balancer.finish(job, :failed, now)
  for call in calls {
    invariant balancer.run_of_failures(id) is some(run)
      and run >= balancer.settings.failures_to_eject

    if call.action is :remove(removed) and removed == id { break }
    if outcome_for(id, balancer, call) is some(:succeeded) { break }
    _ = make(edit balancer, call)
  }
}

// An ejection only begins if the endpoint has failed `failures_to_eject` jobs since its latest
// success. They're counted here from the reports alone, whatever state it was in.
pub fn ejections_are_earned(settings: Settings, id: Id, calls: [Call]) -> Bool {
  claim result

  var balancer = Balancer<Id>.new(settings), failures = 0
  for call in calls {
    invariant balancer.settings == settings and failures >= 0
    invariant if balancer.run_of_failures(id) is some(run) { run <= failures }

    match outcome_for(id, balancer, call) {
      some(:succeeded) => failures = 0
      some(:failed) => failures += 1
      else => {}
    }

    before = balancer.status(id)?.state
    _ = make(edit balancer, call)
    after = balancer.status(id)?.state
    began_ejection = after is some(:ejected(_)) and after != before
    if began_ejection and failures < settings.failures_to_eject { return false }
  }

  true
}

// Once an endpoint has been in service for `forgive_after`, its next ejection is a first one,
// whatever happens to it until then, as long as the clock doesn't go back.
pub fn forgiveness_lasts(
  edit balancer: Balancer<Id>,
  job: Job<Id>,
  now: MonotonicTime,
  calls: [Call],
  later: MonotonicTime,
) -> Bool {
  claim result

  id = job.endpoint
  some(:active(since)) = balancer.status(id)?.state else return true
  if now - since < balancer.settings.forgive_after or later < now { return true }
  for call in calls {
    invariant balancer.is_forgiven(id, now)

    if call.now < now { return true }
    _ = make(edit balancer, call)
    if balancer.status(id)?.state is some(:ejected(_)) { return true }
  }

  balancer.finish(job, :failed, later) is not :ejected
    or balancer.status(id)?.state == State.ejected(later + balancer.settings.first_ejection)
}

// A second report of a job is ignored, whatever happened since its first.
pub fn job_counts_once(
  edit balancer: Balancer<Id>,
  job: Job<Id>,
  outcomes: (Outcome, Outcome),
  now: MonotonicTime,
  calls: [Call],
) -> Bool {
  claim result

  if balancer.finish(job, outcomes.0, now) is :ignored { return true }
  for call in calls {
    invariant balancer.is_over(job)

    _ = make(edit balancer, call)
  }

  balancer.finish(job, outcomes.1, now) is :ignored
}

// A balancer ignores another's job, unless it has made a pick with the same time and random number.
pub fn foreign_job_is_ignored(
  edit theirs: Balancer<Id>,
  settings: Settings,
  avoid: Id?,
  now: MonotonicTime,
  random_number: u64,
  outcome: Outcome,
  calls: [Call],
) -> Bool {
  claim result

  job = theirs.pick_avoiding(avoid, now, random_number) else return true
  var ours = Balancer<Id>.new(settings)
  for call in calls {
    invariant not ours.is_outstanding(job)

    if call.now == now and call.action is :pick(_, number) and number == random_number {
      return true
    }

    _ = make(edit ours, call)
  }

  ours.finish(job, outcome, now) is :ignored
}

// Naming an endpoint never costs a request its job, and leaves every endpoint with the state, the
// warm-up and the record that it would have had anyway.
pub fn avoiding_does_no_harm(
  edit balancer: Balancer<Id>,
  edit twin: Balancer<Id>,
  avoid: Id,
  now: MonotonicTime,
  random_number: u64,
) -> Bool {
  proved require identical(balancer, twin)

  claim result
  claim every id: Id { balancer.state_of(id) == twin.state_of(id) }
  claim balancer.keeps_all_records_of(twin)

  retry = balancer.pick_avoiding(avoid, now, random_number)
  usual = twin.pick(now, random_number)
  (retry is none) == (usual is none)
}

// A caller can still claim these of a pick, in the words of older_terms.stet.
pub fn older_terms_hold(
  edit balancer: Balancer<Id>,
  avoid: Id?,
  now: MonotonicTime,
  random_number: u64,
) -> Job<Id>? {
  spec ready = (old balancer).after_readmissions(now)

  claim if result is some(job) { ready.limits_failing_tier_of(job.endpoint, random_number) }
  claim if result is some(job) {
    ready.draws_tier_of(job.endpoint, random_number)
      or ready.overflows_to(job.endpoint, random_number)
  }

  balancer.pick_avoiding(avoid, now, random_number)
}

// The same settings and calls always give the same choices.
pub proof fn choices_repeat(a: Settings, b: Settings, calls: [Call]) {
  require a == b

  claim choices(a, calls) == choices(b, calls)
}

// A claim can only call what gives the same result for the same arguments, so this stops compiling
// if any of the balancer's calls reads a clock or a random source of its own.
fn choices(settings: Settings, calls: [Call]) -> List<Job<Id>?> {
  var balancer = Balancer<Id>.new(settings), jobs = List<Job<Id>?>()
  for call in calls { jobs.push(make(edit balancer, call)) }
  jobs
}

// Returns the outcome, if the call would be the first report of one of this endpoint's jobs.
fn outcome_for(id: Id, balancer: Balancer<Id>, call: Call) -> Outcome? {
  :finish(job, outcome) = call.action else return none
  if job.endpoint == id and balancer.is_outstanding(job) { outcome } else { none }
}

// Returns the job, if the call assigned one.
fn make(edit balancer: Balancer<Id>, call: Call) -> Job<Id>? {
  claim every id: Id {
    if (old balancer).state_of(id) is some(:ejected(until))
        and call.now < until
        and call.action is not :remove(_) | :drain(_) {
      balancer.state_of(id) == State.ejected(until) and result?.endpoint != id
    }
  }

  claim every id: Id {
    every earlier: MonotonicTime {
      if (old balancer).is_forgiven(id, earlier) and earlier <= call.now {
        balancer.is_forgiven(id, earlier) or balancer.state_of(id) is some(:ejected(_))
      }
    }
  }

  claim balancer.revives_no_job_of(old balancer)
  claim every job: Job<Id> {
    if balancer.is_outstanding(job) and not (old balancer).is_outstanding(job) {
      call.action is :pick(_, random_number) and job.is_stamped(call.now, random_number)
    }
  }

  claim every id: Id {
    if (old balancer).run_of_failures(id) is not none and call.action != :remove(id) {
      balancer.run_of_failures(id) is not none
    }
  }

  now = call.now
  match call.action {
    :add(id, priority, weight, limit) => balancer.add(id, now, priority, weight, limit) catch _ {}
    :remove(id) => balancer.remove(id, now) catch _ {}
    :drain(id) => _ = balancer.drain(id, now) catch _ { return none }
    :resume(id) => balancer.resume(id, now) catch _ {}
    :set_weight(id, weight) => balancer.set_weight(id, weight) catch _ {}
    :set_limit(id, limit) => balancer.set_limit(id, limit) catch _ {}
    :pick(avoid, random_number) => return balancer.pick_avoiding(avoid, now, random_number)
    :finish(job, outcome) => balancer.finish(job, outcome, now)
    :readmit_due => balancer.readmit_due(now)
  }

  none
}
