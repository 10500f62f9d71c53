// A Balancer is a plain value, so tasks share one through a port of their own, as this proxy does.

import tasks
import twochoice { Assignment, Balancer, Job, Outcome, Report, Settings }
import ./helpers { no_ejections }

shared port Servers = ServerPool { pick, pick_avoiding, assign, finish, drain, counts }

type ServerPool { balancer: Balancer<Int> }

fn ServerPool.pick(edit self, now: MonotonicTime, number: u64) -> Job<Int>? {
  @balancer.pick(now, number)
}

fn ServerPool.pick_avoiding(edit self, avoid: Int?, now: MonotonicTime, number: u64) -> Job<Int>? {
  @balancer.pick_avoiding(avoid, now, number)
}

fn ServerPool.assign(edit self, now: MonotonicTime, number: u64) -> Assignment<Int> {
  @balancer.assign(now, number)
}

fn ServerPool.finish(edit self, job: Job<Int>, outcome: Outcome, now: MonotonicTime) -> Report {
  @balancer.finish(job, outcome, now)
}

fn ServerPool.drain(edit self, id: Int, now: MonotonicTime) -> Int {
  _ = @balancer.drain(id, now) catch _ { panic("no server {id}") }
  @counts(id).0
}

// A server's assignments and completions.
fn ServerPool.counts(self, id: Int) -> (Int, Int) {
  status = @balancer.status(id) else panic("no server {id}")
  (status.assigned, status.completed)
}

// Each job is reported by two tasks that race, as a reply and its timeout would. Server 0 always
// fails.
fn send_request(number: Int) {
  job = Servers.pick(Clock.monotonic(), u64(number)) else panic("nothing is eligible")
  outcome: Outcome = if job.endpoint == 0 { :failed } else { :succeeded }
  reports = tasks.map([10ms, number % 3 * 10ms], max_tasks: 2, delay => {
    _ = Timer.sleep(delay)
    Servers.finish(job, outcome, Clock.monotonic())
  })

  expect reports.count(report => report is :ignored) == 1
}

test "tasks that pick, report and drain at the same time keep the counts right" {
  var balancer = Balancer<Int>.new(Settings { failures_to_eject: 2 })
  for id in 0..4 { balancer.add(id, Clock.monotonic()) }

  with Servers = ServerPool { balancer } {
    simulate(() => {
      assigned_at_drain = tasks.map(List.filled_by(25, n => n), max_tasks: 8, number => {
        send_request(number)
        if number == 6 { Servers.drain(3, Clock.monotonic()) } else { 0 }
      })[6]

      counts = [0, 1, 2, 3].map(id => Servers.counts(id))
      expect counts[3].0 == assigned_at_drain
      expect counts.all(((assigned, completed)) => assigned == completed)
      expect counts.sum(((assigned, _)) => assigned) == 25
    })
  }
}

// Returns whether the request was served. Server 0 has room for one, and server 1 for two.
fn send_unless_busy(number: Int) -> Bool {
  assignment = Servers.assign(Clock.monotonic(), u64(number))
  expect assignment is not :nothing_eligible
  :assigned(job) = assignment else return false
  (assigned, completed) = Servers.counts(job.endpoint)
  expect assigned - completed <= job.endpoint + 1
  _ = Timer.sleep(number % 3 * 10ms)
  expect Servers.finish(job, :succeeded, Clock.monotonic()) == :recorded
  true
}

test "tasks that race for the last room never take a server over its limit" {
  var balancer = Balancer<Int>.new()
  for id in 0..2 { balancer.add(id, Clock.monotonic(), limit: id + 1) }

  with Servers = ServerPool { balancer } {
    simulate(() => {
      served = tasks.map(List.filled_by(25, n => n), max_tasks: 8, send_unless_busy)
        .count(was_served => was_served)
      expect served >= 3 and Servers.counts(0).0 + Servers.counts(1).0 == served

      for id in 0..2 { _ = Servers.drain(id, Clock.monotonic()) }
      expect Servers.assign(Clock.monotonic(), 25) is :nothing_eligible
    })
  }
}

// Fails a request three times, and returns the servers that it went to.
fn fail_request(number: Int) -> List<Int> {
  var tried = List<Int>()
  for attempt in 0..3 {
    job = Servers.pick_avoiding(tried.last(), Clock.monotonic(), u64(number * 3 + attempt)) else {
      panic("nothing is eligible")
    }

    tried.push(job.endpoint)
    _ = Timer.sleep(number % 3 * 10ms)
    expect Servers.finish(job, :failed, Clock.monotonic()) == :recorded
  }

  tried
}

test "tasks that retry at the same time each avoid their own server" {
  var balancer = Balancer<Int>.new(no_ejections)
  for id in 0..2 { balancer.add(id, Clock.monotonic()) }

  with Servers = ServerPool { balancer } {
    simulate(() => {
      for tried in tasks.map(List.filled_by(10, n => n), max_tasks: 8, fail_request) {
        expect tried == [0, 1, 0] or tried == [1, 0, 1]
      }

      expect Servers.counts(0).1 + Servers.counts(1).1 == 30
    })
  }
}
