import random
import twochoice { Settings }
import ./helpers { pool, start, start_jobs, status }

const size = 200_000

// If any of these calls searched the pool, this would take billions of steps and run out of time.
test "a large pool is ejected up to the cap, and then drained and removed" {
  var balancer = pool(size, Settings { failures_to_eject: 1 }), rng = random.new(1), ejected = 0
  for n in 0..size {
    job = balancer.pick(start, rng.next()) else panic("half are eligible")
    ejected += Int(balancer.finish(job, :failed, start + n * 1us) is :ejected)
  }

  expect ejected == size / 2
  for id in 0..size / 2 {
    expect balancer.drain(id, start) == 0
    balancer.remove(id, start)
  }

  expect balancer.endpoints().count(id => status(balancer, id).state is :ejected(_)) <= size / 4
  for id in size / 2..size - 1 { balancer.remove(id, start) }
  expect balancer.pick(start, 1)?.endpoint == size - 1
}

// Nor may they search the full endpoints, or the full tiers.
test "a large pool of mixed weights is filled, and then its one free place is found each time" {
  tier_size = each(size, 10)
  var balancer = pool(0), rng = random.new(1)
  for id in 0..size {
    balancer.add(id, start, id / tier_size, rng.between(1, 1000), limit: 1)
  }

  for job in start_jobs(edit balancer, size) {
    expect balancer.assign(start, rng.next()) is :busy
    balancer.finish(job, :succeeded, start)
    balancer.set_weight(job.endpoint, rng.between(1, 1000))
    expect balancer.pick(start, rng.next())?.endpoint == job.endpoint
  }
}

// Nor may a retry add up the weights before the one that it avoids.
test "each endpoint of a large pool of mixed weights is avoided in turn" {
  var balancer = pool(0), rng = random.new(1)
  for id in 0..size { balancer.add(id, start, weight: rng.between(1, 1000)) }
  for id in 0..size {
    expect balancer.pick_avoiding(id, start, rng.next()) is some(job) and job.endpoint != id
  }
}

// Nor may overflow search the full tiers for a failing one, or walk all of the failing ones.
test "overflow finds the first of many failing tiers, below many full ones" {
  var balancer = pool(0, Settings { failures_to_eject: 1, max_ejected_percent: 0 })
  var rng = random.new(1)
  for id in reverse 0..size {
    // It's the most preferred so far, so it gets the next job.
    balancer.add(id, start, priority: id, limit: 1)
    job = balancer.pick(start, rng.next()) else panic("it has room")
    if id >= size / 2 { balancer.finish(job, :failed, start) }
  }

  for _ in 0..size / 10 {
    job = balancer.pick(start, rng.next()) else panic("the failing tiers take all overflow")
    expect size / 2 <= job.endpoint < size / 2 + 100
    balancer.finish(job, :canceled, start)
  }
}
