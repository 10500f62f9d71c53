// A render farm with two 16-slot workers and eight 2-slot ones, at 70% load for eight hours of a
// simulated clock. Frames wait in line while it's busy.

import random
import twochoice { Balancer, Job, Positive, Weight }

const slots: List<Weight> = [16, 16, 2, 2, 2, 2, 2, 2, 2, 2]
const frames_per_second = 0.56
const mean_render_seconds = 60.0

// What the balancer is told about the workers' slots.
type Sizing = unweighted | weights | weights_and_limits

type Frame { arrived_at: MonotonicTime, needs: Duration }
type Render { job: Job<Int>, frame: Frame, done_at: MonotonicTime }
type Worker { free_slots: Int, queue: Deque<(Job<Int>, Frame)> = Deque() }

type Tally {
  arrived: Int = 0,
  finished: Int = 0,
  total_time: Duration = 0s,
  longest_line: Int = 0,
  longest_queue: Int = 0,
}

type Farm {
  rng: random.Rng,
  now: MonotonicTime,
  balancer: Balancer<Int> = Balancer.new(),
  line: Deque<Frame> = Deque(),
  workers: List<Worker> = [],
  renders: List<Render> = [],
  tally: Tally = Tally {},
}

fn Farm.new(sizing: Sizing, seed: Int, now: MonotonicTime) -> Farm {
  var farm = Farm { rng: random.new(seed), now }
  for id, count in slots {
    weight: Weight = if sizing is :unweighted { 1 } else { count }
    limit: Positive? = if sizing is :weights_and_limits { count } else { none }
    farm.balancer.add(id, now, weight: weight, limit: limit)
    farm.workers.push(Worker { free_slots: count })
  }

  farm.now += farm.balancer.settings.warm_up
  farm
}

// Hands out the frames that are in line, oldest first. Call it when a frame arrives, after each
// report, and after anything else that makes room, such as adding a worker or raising a limit.
fn Farm.hand_out(edit self) {
  while @line.first() is some(frame) {
    match @balancer.assign(@now, @rng.next()) {
      :assigned(job) => {
        @send(job, frame)
        _ = @line.pop_front()
      }
      :busy => break  // Some worker is full, so a report is on its way.
      :nothing_eligible => {
        Log.line("alarm: no worker is in service")
        break
      }
    }
  }

  @tally.longest_line = max(@tally.longest_line, @line.size)
}

fn Farm.arrive(edit self) {
  @line.push_back(Frame { arrived_at: @now, needs: exponential(edit @rng, mean_render_seconds) })
  @tally.arrived += 1
  @hand_out()
}

// A worker renders as many frames at once as it has slots, and queues the rest.
fn Farm.send(edit self, job: Job<Int>, frame: Frame) {
  edit worker = @workers[job.endpoint]
  if worker.free_slots > 0 {
    worker.free_slots -= 1
    @renders.push(Render { job, frame, done_at: @now + frame.needs })
  } else {
    worker.queue.push_back((job, frame))
    @tally.longest_queue = max(@tally.longest_queue, worker.queue.size)
  }
}

fn Farm.finish(edit self, render: Render) {
  @tally.finished += 1
  @tally.total_time += @now - render.frame.arrived_at
  id = render.job.endpoint
  @workers[id].free_slots += 1
  if @workers[id].queue.pop_front() is some((job, frame)) { @send(job, frame) }

  @balancer.finish(render.job, :succeeded, @now)
  @hand_out()
}

// Moves the clock on, and finishes each render as its time comes.
fn Farm.wait(edit self, time: Duration) {
  until = @now + time
  while @renders.find_min_by(render => render.done_at) is some(at)
      and @renders[at].done_at <= until {
    render = @renders.swap_remove(at)
    @now = render.done_at
    @finish(render)
  }

  @now = until
}

fn exponential(edit rng: random.Rng, mean_seconds: F64) -> Duration {
  seconds = -mean_seconds * (1.0 - rng.float()).ln()
  ((seconds * 1e6).round().to_int() else panic("it's finite")) * 1us
}

fn run_shift(sizing: Sizing, seed: Int) -> Tally {
  var farm = Farm.new(sizing, seed, Clock.monotonic())
  closing = farm.now + 8h
  while farm.now < closing {
    farm.arrive()
    gap = exponential(edit farm.rng, 1.0 / frames_per_second)
    farm.wait(gap)
  }

  while not farm.renders.is_empty() { farm.wait(1h) }
  farm.tally
}

fn Tally.mean_time(self) -> Duration { @total_time / @finished }

fn main() {
  for sizing in Sizing.all {
    tally = run_shift(sizing, 7)
    Console.print("{sizing}: a frame takes {tally.mean_time().seconds()}s on average")
    Console.print(
      "  at most {tally.longest_line} in line, and {tally.longest_queue} queued at a worker"
    )
  }
}
