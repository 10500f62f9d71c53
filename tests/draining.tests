import ./helpers { is_near, pool, shares, start, start_jobs, status }

test "a draining endpoint gets no work, even if it's the least loaded" {
  var balancer = pool(3)
  expect balancer.drain(1, start) == 0
  expect start_jobs(edit balancer, 100).all(job => job.endpoint != 1)
}

test "a draining endpoint finishes what it has, and its last report says so" {
  var balancer = pool(1)
  jobs = start_jobs(edit balancer, 2)
  expect balancer.drain(0, start) == 2
  expect balancer.finish(jobs[1], :succeeded, start) == :recorded
  expect balancer.finish(jobs[0], :succeeded, start) == :drained
  expect balancer.finish(jobs[0], :succeeded, start) == :ignored
  expect status(balancer, 0).state == :draining
}

test "when every endpoint is draining, no work is assigned" {
  var balancer = pool(2)
  for id in 0..2 { _ = balancer.drain(id, start) }
  expect balancer.pick(start, 1) is none
  expect status(balancer, each(0, 1)).assigned == 0
}

test "an endpoint that resumes warms up again" {
  var balancer = pool(4)
  _ = balancer.drain(3, start)
  balancer.resume(3, start)
  expect is_near(shares(balancer)[3], 250)
}

test "resuming an active endpoint doesn't cool it" {
  var balancer = pool(1)
  balancer.resume(0, start)
  expect status(balancer, 0).state == :active(start - 1h)
}

test "a stranger can't be drained or resumed" {
  var balancer = pool(1)
  expect balancer.drain(7, start) fails :unknown_endpoint
  expect balancer.resume(7, start) fails :unknown_endpoint
}
