import random
import twochoice { Settings }
import ./helpers { pool, start, status }

const size = 200_000

// If any of these calls searched the pool, this would take billions of steps and run out of time.
test "a large pool is ejected up to the cap, and then drained and removed" {
  var balancer = pool(size, Settings { failures_to_eject: 1 }), rng = random.new(1), ejected = 0
  for n in 0..size {
    job = balancer.pick(start, rng.next()) else panic("half are eligible")
    ejected += Int(balancer.finish(job, :failed, start + n * 1us) is :ejected)
  }

  expect ejected == size / 2
  for id in 0..size / 2 {
    expect balancer.drain(id, start) == 0
    balancer.remove(id, start)
  }

  expect balancer.endpoints().count(id => status(balancer, id).state is :ejected(_)) <= size / 4
  for id in size / 2..size - 1 { balancer.remove(id, start) }
  expect balancer.pick(start, 1)?.endpoint == size - 1
}
