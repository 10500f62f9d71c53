// A Balancer is a plain value, so tasks share one through a port.

import tasks
import twochoice { Balancer, Outcome, Settings, Status }
import ./helpers { no_ejections, pool, start }

// An operation doesn't get its method's defaults, so any new parameter would break its callers.
shared port Servers = Balancer<Int> {
  add,
  remove,
  drain,
  resume,
  set_weight,
  set_limit,
  pick,
  pick_avoiding,
  assign,
  assign_avoiding,
  finish,
  readmit_due,
  next_readmission,
  is_outstanding,
  status,
  endpoints,
}

test "a port that's made from a balancer picks with just a time and a random number" {
  with Servers = pool(1) {
    expect Servers.pick(start, 1)?.endpoint == 0
    expect Servers.assign(start, 2) is :assigned(_)
  }
}

test "a port's other calls take just these arguments" {
  with Servers = pool(0) {
    Servers.add(0, start - 1h, 0, 1, none)
    expect Servers.status(0) == pool(1).status(0) and Servers.endpoints() == [0]

    Servers.set_weight(0, 2)
    Servers.set_limit(0, 1)
    job = Servers.pick_avoiding(none, start, 1) else panic("it has room")
    expect Servers.is_outstanding(job) and Servers.assign_avoiding(0, start, 2) is :busy
    expect Servers.drain(0, start) == 1 and Servers.finish(job, :succeeded, start) == :drained
    Servers.resume(0, start)
    Servers.readmit_due(start)
    Servers.remove(0, start)
    expect Servers.drain(0, start) fails :unknown_endpoint
    expect Servers.next_readmission() is none
  }
}

fn status_of(id: Int) -> Status { Servers.status(id) else panic("no server {id}") }

// Each job is reported by two tasks that race, as a reply and its timeout would. Server 0 always
// fails.
fn send_request(number: Int) {
  job = Servers.pick(Clock.monotonic(), u64(number)) else panic("nothing is eligible")
  outcome: Outcome = if job.endpoint == 0 { :failed } else { :succeeded }
  reports = tasks.map([10ms, number % 3 * 10ms], max_tasks: 2, delay => {
    _ = Timer.sleep(delay)
    Servers.finish(job, outcome, Clock.monotonic())
  })

  expect reports.count(report => report is :ignored) == 1
}

test "tasks that pick, report and drain at the same time keep the counts right" {
  var balancer = Balancer<Int>.new(Settings { failures_to_eject: 2 })
  for id in 0..4 { balancer.add(id, Clock.monotonic()) }

  with Servers = take balancer {
    simulate(() => {
      assigned_at_drain = tasks.map(List.filled_by(25, n => n), max_tasks: 8, number => {
        send_request(number)
        if number != 6 { return 0 }
        _ = Servers.drain(3, Clock.monotonic())
        status_of(3).assigned
      })[6]

      servers = [0, 1, 2, 3].map(status_of)
      expect servers[3].assigned == assigned_at_drain
      expect servers.all(server => server.assigned == server.completed)
      expect servers.sum(server => server.assigned) == 25
    })
  }
}

// Returns whether the request was served. Server 0 has room for one, and server 1 for two.
fn send_unless_busy(number: Int) -> Bool {
  assignment = Servers.assign(Clock.monotonic(), u64(number))
  expect assignment is not :nothing_eligible
  :assigned(job) = assignment else return false
  server = status_of(job.endpoint)
  expect server.assigned - server.completed <= job.endpoint + 1
  _ = Timer.sleep(number % 3 * 10ms)
  expect Servers.finish(job, :succeeded, Clock.monotonic()) == :recorded
  true
}

test "tasks that race for the last room never take a server over its limit" {
  var balancer = Balancer<Int>.new()
  for id in 0..2 { balancer.add(id, Clock.monotonic(), limit: id + 1) }

  with Servers = take balancer {
    simulate(() => {
      served = tasks.map(List.filled_by(25, n => n), max_tasks: 8, send_unless_busy)
        .count(was_served => was_served)
      expect served >= 3 and status_of(0).assigned + status_of(1).assigned == served

      for id in 0..2 { _ = Servers.drain(id, Clock.monotonic()) }
      expect Servers.assign(Clock.monotonic(), 25) is :nothing_eligible
    })
  }
}

// Fails a request three times, and returns the servers that it went to.
fn fail_request(number: Int) -> List<Int> {
  var tried = List<Int>()
  for attempt in 0..3 {
    job = Servers.pick_avoiding(tried.last(), Clock.monotonic(), u64(number * 3 + attempt)) else {
      panic("nothing is eligible")
    }

    tried.push(job.endpoint)
    _ = Timer.sleep(number % 3 * 10ms)
    expect Servers.finish(job, :failed, Clock.monotonic()) == :recorded
  }

  tried
}

test "tasks that retry at the same time each avoid their own server" {
  var balancer = Balancer<Int>.new(no_ejections)
  for id in 0..2 { balancer.add(id, Clock.monotonic()) }

  with Servers = take balancer {
    simulate(() => {
      for tried in tasks.map(List.filled_by(10, n => n), max_tasks: 8, fail_request) {
        expect tried == [0, 1, 0] or tried == [1, 0, 1]
      }

      expect status_of(0).completed + status_of(1).completed == 30
    })
  }
}
