import twochoice { Positive, Settings, Status }
import ./helpers { expect_busy, fail_jobs, job_for, limited_pool, pool, start, start_jobs, status }

test "a limit is 1 or more, and there's none unless it's given" {
  expect Positive.of(each(-1, 0)) is none
  expect status(limited_pool([(0, 3)]), 0).limit == 3
  expect status(pool(1), 0).limit is none
}

test "a lower limit takes no job away, and a limit can be lifted" {
  var balancer = pool(1)
  jobs = start_jobs(edit balancer, 5)
  balancer.set_limit(0, 2)
  expect status(balancer, 0) is Status { outstanding: 5, limit: some(2), .. }
  for job in jobs[..3] { expect balancer.finish(job, :succeeded, start) == :recorded }
  expect_busy(edit balancer)

  balancer.finish(jobs[3], :succeeded, start)
  expect balancer.pick(start, 5)?.endpoint == 0
  expect_busy(edit balancer)

  balancer.set_limit(0, none)
  expect balancer.pick(start, 6)?.endpoint == 0
  expect balancer.set_limit(9, 1) fails :unknown_endpoint
}

test "jobs from before an ejection or a drain count toward the limit" {
  var balancer = pool(1, Settings { failures_to_eject: 1, max_ejected_percent: 100 })
  jobs = start_jobs(edit balancer, 2)
  if each(false, true) { _ = balancer.drain(0, start) }
  balancer.finish(jobs[0], :failed, start)
  expect status(balancer, 0).state is not :active(_)
  balancer.set_limit(0, 1)
  expect balancer.assign(start, 2) is :nothing_eligible

  later = start + 30s
  balancer.resume(0, later)
  expect balancer.assign(later, 3) is :busy
  expect_busy(edit balancer, later)
  balancer.finish(jobs[1], :canceled, later)
  expect balancer.pick(later, 1)?.endpoint == 0
}

test "a pick that's refused as busy still ends an ejection that has run out" {
  var balancer = pool(1, Settings { max_ejected_percent: 100 })
  _ = job_for(edit balancer, 0)
  fail_jobs(edit balancer, [0])
  balancer.set_limit(0, 1)
  expect balancer.assign(start + 29s, 1) is :nothing_eligible
  expect balancer.assign(start + 40s, 2) is :busy
  expect status(balancer, 0).state == :active(start + 40s)
  expect balancer.next_readmission() is none
}
