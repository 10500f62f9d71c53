// Jobs that are reported to a balancer that didn't assign them. Each balancer here has the same
// endpoint, and each job is its balancer's first.

import ./helpers { pool, start, status }

test "a job from another balancer is ignored, if its time or its random number differs" {
  (later, number) = each((0s, u64(2)), (1us, u64(1)), (1s, u64(2)))
  var ours = pool(1), theirs = pool(1)
  own = ours.pick(start, 1) else panic("it's eligible")
  foreign = theirs.pick(start + later, number) else panic("it's eligible")

  expect foreign != own and not ours.is_outstanding(foreign)
  expect ours.finish(foreign, :succeeded, start) == :ignored
  expect status(ours, 0).outstanding == 1

  // Both can still be reported where they belong.
  expect ours.finish(own, :succeeded, start) == :recorded
  expect theirs.finish(foreign, :succeeded, start) == :recorded
}

test "a late report to a balancer's replacement doesn't say that a busy endpoint has drained" {
  var balancer = pool(1)
  late = balancer.pick(start, 1) else panic("it's eligible")

  // The new one is given the same random numbers, as it would be from a fixed seed.
  balancer = pool(1)
  job = balancer.pick(start + 1s, 1) else panic("it's eligible")
  expect balancer.drain(0, start + 1s) == 1
  expect balancer.finish(late, :failed, start + 2s) == :ignored
  expect balancer.finish(job, :succeeded, start + 2s) == :drained
}

test "a copy of a balancer knows the jobs from before it was made, and no later ones" {
  var original = pool(1)
  before = original.pick(start, 1) else panic("it's eligible")
  var clone = copy original
  after = original.pick(start, 2) else panic("it's eligible")
  expect clone.pick(start, 3) is not none
  expect clone.finish(after, :succeeded, start) == :ignored
  expect clone.finish(before, :succeeded, start) == :recorded
}
