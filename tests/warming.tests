import twochoice { Settings }
import ./helpers { is_near, pool, set_loads, shares, start, start_jobs, status }

// A full share of 10,000 jobs is 2,500.
test "in an idle pool, a newcomer's share follows its warmth" {
  (age, expected) = each((0s, 250), (10s, 1000), (20s, 1750), (30s, 2500), (1h, 2500))
  var balancer = pool(3)
  balancer.add(3, start)
  expect is_near(shares(balancer, start + age)[3], expected)
}

test "warmth goes by each pick's own time, even one from before the newcomer was added" {
  var balancer = pool(3)
  balancer.add(3, start + 100s)
  for (now, expected) in [(start, 250), (start + 115s, 1375), (start, 250)] {
    var count = 0
    for n in 0..10_000 {
      job = balancer.pick(now, u64(n)) else panic("all are eligible")
      count += Int(job.endpoint == 3)
      balancer.finish(job, :canceled, now)
    }

    expect is_near(count, expected)
  }
}

// Each of the others ends up with about 1,000 jobs.
test "in a busy pool, a newcomer's load follows its warmth" {
  (age, expected) = each((0s, 100), (10s, 400), (20s, 700), (30s, 1000))
  var balancer = pool(3)
  balancer.add(3, start)
  _ = start_jobs(edit balancer, 3000 + expected, start + age)
  expect (status(balancer, 3).outstanding - expected).abs() <= 3
}

test "endpoints that start together share the work evenly while they warm up" {
  var balancer = pool(0, Settings { initial_percent: each(0, 10) })
  for id in 0..4 { balancer.add(id, start) }
  expect shares(balancer).all((_, count) => is_near(count, 2500))
}

// Of the 190 pairs, newcomers get the 45 that have no warm endpoint, and a twentieth of the 100
// that have one. A full share for all ten would be 5,000.
test "newcomers that double a pool start with about half of a full share" {
  var balancer = pool(10)
  for id in 10..20 { balancer.add(id, start) }
  counts = shares(balancer).entry_list()
  expect is_near(counts.sum(share => if share.key >= 10 { share.value } else { 0 }), 2632)
}

test "a cold endpoint is preferred to a warm one that's stuck" {
  var balancer = pool(1)
  _ = start_jobs(edit balancer, 10)
  balancer.add(1, start)
  expect shares(balancer)[1] == 10_000
}

test "while the others are full, a newcomer gets every job up to its own limit" {
  var balancer = pool(0)
  balancer.add(0, start - 1h, limit: 1)
  _ = start_jobs(edit balancer, 1)
  balancer.add(1, start, limit: 16)
  expect start_jobs(edit balancer, 16).all(job => job.endpoint == 1)
}

// These are the chances from before there were weights. Endpoint 1 is the newcomer.
test "a newcomer's chance against a busy endpoint of the same weight doesn't depend on that weight" {
  (warm_jobs, cold_jobs, age, expected) =
    each((1, 0, 0s, 1500), (1, 0, 20s, 9357), (1, 1, 20s, 1143), (3, 1, 10s, 4000), (0, 1, 29s, 0))
  var balancer = pool(1)
  balancer.add(1, start)
  set_loads(edit balancer, [warm_jobs, cold_jobs], start + 1h)

  weight = each(1, 7, 1000)
  for id in 0..2 { balancer.set_weight(id, weight) }
  expect is_near(shares(balancer, start + age)[1], expected)
}
