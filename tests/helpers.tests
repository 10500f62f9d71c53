import twochoice { Balancer, Job, Status }

// A balancer whose endpoints are the numbers below `size`.
pub fn pool(size: Int) -> Balancer<Int> {
  var balancer = Balancer<Int>.new()
  for id in 0..size { balancer.add(id) }
  balancer
}

pub fn status(balancer: Balancer<Int>, id: Int) -> Status {
  balancer.status(id) else panic("no endpoint {id}")
}

// Assigns some jobs, and leaves them running.
pub fn start_jobs(edit balancer: Balancer<Int>, count: Int) -> List<Job<Int>> {
  var jobs = List<Job<Int>>()
  for n in 0..count {
    jobs.push(balancer.pick(u64(n)) else panic("nothing is eligible"))
  }

  jobs
}

// Runs 10,000 jobs one after another, and returns how many each endpoint got.
pub fn shares(take balancer: Balancer<Int>) -> Map<Int, Int> {
  var counts = Map.of(balancer.endpoints(), id => (id, 0))
  for n in 0..10_000 {
    job = balancer.pick(u64(n)) else panic("nothing is eligible")
    counts.increment(job.endpoint)
    balancer.finish(job)
  }

  counts
}

// Whether a count from `shares` is within three standard deviations of what's expected.
pub fn is_near(count: Int, expected: Int) -> Bool {
  (count - expected).pow(2) * 10_000 <= 9 * expected * (10_000 - expected)
}
