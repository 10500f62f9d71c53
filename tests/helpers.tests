import twochoice { Balancer, Job, Outcome, Positive, Report, Settings, Status, Weight }

// Any reading of the clock would do, since only differences matter.
pub const start = MonotonicTime.distant_past() + 24h

pub const no_ejections = Settings { max_ejected_percent: 0 }

// A balancer whose endpoints are the numbers below `size`, added long enough ago to be warm at
// `start`.
pub fn pool(size: Int, settings: Settings = Settings {}) -> Balancer<Int> {
  var balancer = Balancer<Int>.new(settings)
  for id in 0..size { balancer.add(id, start - 1h) }
  balancer
}

// The same, with an endpoint for each of these weights.
pub fn weighted_pool(weights: [Weight]) -> Balancer<Int> {
  var balancer = Balancer<Int>.new()
  for id, weight in weights { balancer.add(id, start - 1h, weight: weight) }
  balancer
}

// The primaries are the endpoints from 0, and the standbys come after them. All are warm.
pub fn with_standbys(
  primaries: Int,
  standbys: Int,
  settings: Settings = Settings {},
) -> Balancer<Int> {
  var balancer = pool(primaries, settings)
  for id in primaries..primaries + standbys { balancer.add(id, start - 1h, priority: 1) }
  balancer
}

// Warm endpoints, numbered from 0, each with a priority and a limit.
pub fn limited_pool(
  endpoints: [(Int, Positive?)],
  settings: Settings = Settings {},
) -> Balancer<Int> {
  var balancer = pool(0, settings)
  for id, (priority, limit) in endpoints { balancer.add(id, start - 1h, priority, limit: limit) }
  balancer
}

pub fn add_drained(edit balancer: Balancer<Int>, id: Int, priority: Int, weight: Weight) {
  balancer.add(id, start - 1h, priority, weight)
  _ = balancer.drain(id, start)
}

pub fn status(balancer: Balancer<Int>, id: Int) -> Status {
  balancer.status(id) else panic("no endpoint {id}")
}

// Assigns some jobs, and leaves them running.
pub fn start_jobs(
  edit balancer: Balancer<Int>,
  count: Int,
  now: MonotonicTime = start,
) -> List<Job<Int>> {
  var jobs = List<Job<Int>>()
  for n in 0..count {
    jobs.push(balancer.pick(now, u64(n)) else panic("nothing is eligible"))
  }

  jobs
}

// Leaves each endpoint, counting from 0, with this many jobs outstanding, and returns those jobs.
// The endpoints have to be idle, alike and warm at `now`.
pub fn set_loads(
  edit balancer: Balancer<Int>,
  loads: [Int],
  now: MonotonicTime = start,
) -> ignorable List<Job<Int>> {
  var kept = List<Job<Int>>()
  for job in start_jobs(edit balancer, loads.sum() * loads.size, now) {
    if status(balancer, job.endpoint).outstanding > loads[job.endpoint] {
      balancer.finish(job, :canceled, now)
    } else {
      kept.push(job)
    }
  }

  for id, load in loads { expect status(balancer, id).outstanding == load }
  kept
}

// Runs 10,000 jobs one after another, and returns how many each endpoint got. They're canceled, so
// that no endpoint's health changes along the way.
pub fn shares(
  take balancer: Balancer<Int>,
  now: MonotonicTime = start,
  avoid: Int? = none,
) -> Map<Int, Int> {
  counts = shares_of_picks(balancer, now, avoid)
  expect counts.values().sum() == 10_000
  counts
}

// The same, where some of the picks may be refused.
pub fn shares_of_picks(
  take balancer: Balancer<Int>,
  now: MonotonicTime = start,
  avoid: Int? = none,
) -> Map<Int, Int> {
  var counts = Map.of(balancer.endpoints(), id => (id, 0))
  for n in 0..10_000 {
    job = balancer.pick_avoiding(avoid, now, u64(n)) else continue
    counts.increment(job.endpoint)
    balancer.finish(job, :canceled, now)
  }

  counts
}

// Adds up the endpoints' counts for each priority.
pub fn by_tier(balancer: Balancer<Int>, counts: Map<Int, Int>) -> Map<Int, Int> {
  var totals = Map<Int, Int>()
  for id, count in counts {
    totals.get_or_insert(status(balancer, id).priority, 0) += count
  }

  totals
}

// How many of 10,000 jobs go to each priority.
pub fn tier_shares(balancer: Balancer<Int>, now: MonotonicTime = start) -> Map<Int, Int> {
  by_tier(balancer, shares(balancer, now))
}

// Whether a count from `shares` is within a few standard deviations of what's expected.
pub fn is_near(count: Int, expected: Int, deviations: Int = 3) -> Bool {
  (count - expected).pow(2) * 10_000 <= deviations.pow(2) * expected * (10_000 - expected)
}

// Whether each count is near what's expected, in the order of their ids or priorities.
pub fn is_split(counts: Map<Int, Int>, expected: [Int]) -> Bool {
  keys = counts.keys().sorted()
  keys.size == expected.size and every at, key in keys { is_near(counts[key], expected[at]) }
}

// Every pick is refused as busy, and no count changes.
pub fn expect_busy(edit balancer: Balancer<Int>, now: MonotonicTime = start) {
  before = copy balancer
  for n in 0..1000 { expect balancer.assign(now, u64(n)) is :busy }
  expect balancer.pick(now, 1) is none
  for id in before.endpoints() { expect balancer.status(id) == before.status(id) }
}

// Gets one job for this endpoint, by canceling any that go elsewhere.
pub fn job_for(edit balancer: Balancer<Int>, id: Int, now: MonotonicTime = start) -> Job<Int> {
  for n in 0..10_000 {
    job = balancer.pick(now, u64(n)) else continue
    if job.endpoint == id { return job }
    balancer.finish(job, :canceled, now)
  }

  panic("endpoint {id} gets no work")
}

// Runs one job on this endpoint.
pub fn run_on(
  edit balancer: Balancer<Int>,
  id: Int,
  outcome: Outcome,
  now: MonotonicTime = start,
) -> Report {
  job = job_for(edit balancer, id, now)
  balancer.finish(job, outcome, now)
}

// Fails some jobs in a row on each of these endpoints. By default, five earn an ejection.
pub fn fail_jobs(edit balancer: Balancer<Int>, ids: [Int], count: Int = 5) {
  for id in ids {
    for _ in 0..count { _ = run_on(edit balancer, id, :failed) }
  }
}
