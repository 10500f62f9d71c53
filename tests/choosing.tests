import twochoice { Balancer, Status }
import ./helpers { is_near, pool, set_loads, shares, start, start_jobs, status }

test "an empty balancer assigns nothing" {
  var balancer = pool(0)
  expect balancer.pick(start, 1) is none
}

test "a lone endpoint gets all of the work" { expect shares(pool(1))[0] == 10_000 }

test "of two endpoints, the less loaded always gets the work" (numbers: List<u64>) {
  var balancer = pool(2)
  for number in numbers {
    expect balancer.pick(start, number) is not none
    expect (status(balancer, 0).outstanding - status(balancer, 1).outstanding).abs() <= 1
  }
}

test "idle endpoints share the work evenly" {
  expect shares(pool(5)).all((_, count) => is_near(count, 2000))
}

// An endpoint wins the pairs that it makes with those that are busier, and all 10 are equally
// likely.
test "each endpoint's share is that of the pairs in which it's the less loaded" {
  loads = each([0, 1, 2, 3, 4], [4, 3, 2, 1, 0], [2, 4, 0, 3, 1])
  var balancer = pool(5)
  set_loads(edit balancer, loads)
  expect shares(balancer).all((id, count) => is_near(count, (4 - loads[id]) * 1000))
}

// One random choice would leave the busiest of these about 25 above the mean.
test "work that piles up stays level" {
  var balancer = pool(100)
  _ = start_jobs(edit balancer, 10_000)
  expect balancer.endpoints().all(id => status(balancer, id).outstanding <= 103)
}

test "a job counts until its first report" {
  var balancer = pool(1)
  jobs = start_jobs(edit balancer, 2)
  expect status(balancer, 0) is Status { outstanding: 2, assigned: 2, completed: 0, .. }
  expect balancer.finish(jobs[0], :succeeded, start) == :recorded
  expect balancer.finish(jobs[0], :succeeded, start) == :ignored
  expect status(balancer, 0) is Status { outstanding: 1, assigned: 2, completed: 1, .. }
}

test "a removed endpoint gets no work" {
  var balancer = pool(3)
  balancer.remove(1, start)
  expect balancer.status(1) is none
  expect shares(balancer).keys().sorted() == [0, 2]
}

test "a late report doesn't count against an endpoint that was added again" {
  var balancer = pool(1)
  late = start_jobs(edit balancer, 1)
  balancer.remove(0, start)
  expect balancer.finish(late[0], :succeeded, start) == :ignored
  balancer.add(0, start)
  _ = start_jobs(edit balancer, 1)
  expect balancer.finish(late[0], :succeeded, start) == :ignored
  expect status(balancer, 0) is Status { outstanding: 1, assigned: 1, completed: 0, .. }
}

test "adding an endpoint twice, or removing a stranger, is refused" {
  var balancer = pool(1)
  expect balancer.add(0, start) fails :already_added
  expect balancer.remove(7, start) fails :unknown_endpoint
}

test "a problem prints as a sentence" {
  var balancer = pool(1), printed = List<Text>()
  balancer.add(0, start) catch problem { printed.push("{problem}") }
  balancer.remove(7, start) catch problem { printed.push("{problem}") }
  expect printed
    == ["the balancer already has that endpoint", "the balancer doesn't have that endpoint"]
}

data Address { host: Text, port: u16 }

test "an endpoint's id can be a record" {
  var balancer = Balancer<Address>.new()
  balancer.add(Address { host: "api", port: 80 }, start)
  expect balancer.pick(start, 1)?.endpoint == Address { host: "api", port: 80 }
}

test "jobs of one endpoint are distinct keys" {
  var balancer = pool(1)
  jobs = start_jobs(edit balancer, 2)
  expect Set.of([jobs[0], jobs[1], jobs[0]]).size == 2
}
