// What the balancer knows about one endpoint.

import ./choice { Load }
import ./settings { Settings }

pub type Member {
  // When it entered service, and so began to warm up.
  pub readonly since: MonotonicTime,
  // The numbers of the jobs that it has been given and that haven't been reported.
  pub readonly jobs: Set<Int> = Set(),
  pub readonly assigned: Int = 0,
  pub readonly completed: Int = 0,
}

pub fn Member.new(now: MonotonicTime) -> Member { Member { since: now } }

pub fn Member.load(self, settings: Settings, now: MonotonicTime) -> Load {
  Load { outstanding: @jobs.size, warmth: settings.warmth(now - @since) }
}

pub fn Member.assign(edit self, job: Int) {
  @jobs.add(job)
  @assigned += 1
}

// Returns false if the job isn't outstanding here.
pub fn Member.complete(edit self, job: Int) -> Bool {
  if not @jobs.swap_remove(job) { return false }
  @completed += 1
  true
}
