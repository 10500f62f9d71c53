// What the balancer knows about one endpoint.

import ./choice { Load }
import ./settings { Settings }

pub type State =
  | active(MonotonicTime)  // It has been eligible, and warming up, since this time.
  | draining

pub type Member {
  pub readonly priority: Int,
  pub state: State,
  // The numbers of the jobs that it has been given and that haven't been reported.
  pub readonly jobs: Set<Int> = Set(),
  pub readonly assigned: Int = 0,
  pub readonly completed: Int = 0,
}

pub fn Member.new(priority: Int, now: MonotonicTime) -> Member {
  Member { priority, state: :active(now) }
}

pub fn Member.load(self, settings: Settings, now: MonotonicTime) -> Load {
  :active(since) = @state else panic("only an active endpoint is a candidate")
  Load { outstanding: @jobs.size, warmth: settings.warmth(now - since) }
}

pub fn Member.assign(edit self, job: Int) {
  @jobs.add(job)
  @assigned += 1
}

// Returns false if the job isn't outstanding here.
pub fn Member.complete(edit self, job: Int) -> Bool {
  if not @jobs.swap_remove(job) { return false }
  @completed += 1
  true
}
