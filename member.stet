// What the balancer knows about one endpoint.

pub type Member {
  // The numbers of the jobs that it has been given and that haven't been reported.
  pub readonly jobs: Set<Int> = Set(),
  pub readonly assigned: Int = 0,
  pub readonly completed: Int = 0,
}

pub fn Member.new() -> Member { Member {} }

pub fn Member.assign(edit self, job: Int) {
  @jobs.add(job)
  @assigned += 1
}

// Returns false if the job isn't outstanding here.
pub fn Member.complete(edit self, job: Int) -> Bool {
  if not @jobs.swap_remove(job) { return false }
  @completed += 1
  true
}
