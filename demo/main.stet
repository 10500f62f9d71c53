// A render farm hands out five frames a second, on a simulated clock. Workers break, join and
// leave, and each line shows who got the frames of the last ten seconds.

import random
import twochoice { Balancer, Job, Outcome }

const workers: List<Text> = ["ada", "bo", "cy", "dot", "cloud"]

type Frame { job: Job<Text>, done_at: MonotonicTime, outcome: Outcome }

type Farm {
  balancer: Balancer<Text> = Balancer.new(),
  rng: random.Rng = random.new(7),
  rendering: List<Frame> = [],
  broken: Set<Text> = Set(),
  given: Map<Text, Int> = Map(),
}

fn Farm.start_frame(edit self, now: MonotonicTime) {
  job = @balancer.pick(now, @rng.next()) else {
    Console.print("no worker can take a frame")
    return
  }

  @given.increment(job.endpoint)
  outcome: Outcome = if @broken.has(job.endpoint) { :failed } else { :succeeded }
  @rendering.push(Frame { job, done_at: now + @rng.between(200, 1400) * 1ms, outcome })
}

// Every job has to be reported, however it ended, or it counts as outstanding for good.
fn Farm.finish_frames(edit self, now: MonotonicTime) {
  for frame in @rendering.filter(frame => frame.done_at <= now) {
    worker = frame.job.endpoint
    match @balancer.finish(frame.job, frame.outcome, now) {
      :ejected => Console.print("-- {worker} is ejected")
      :drained => @retire(worker, now)
      :recorded | :ignored => {}
    }
  }

  @rendering.retain(frame => frame.done_at > now)
}

fn Farm.retire(edit self, worker: Str, now: MonotonicTime) {
  @balancer.remove(worker, now)
  Console.print("-- {worker} has finished its frames, and leaves")
}

fn Farm.play_events(edit self, second: Int, now: MonotonicTime) {
  match second {
    0 => {
      for worker in workers[..3] { @balancer.add(worker, now) }
      @balancer.add("cloud", now, priority: 1)
    }
    20 => {
      Console.print("-- ada and bo break")
      @broken.extend(workers[..2])
    }
    40 => {
      Console.print("-- ada and bo are mended")
      @broken.clear()
    }
    90 => {
      Console.print("-- dot joins")
      @balancer.add("dot", now)
    }
    130 => {
      Console.print("-- cy is drained")
      if @balancer.drain("cy", now) == 0 { @retire("cy", now) }
    }
    else => {}
  }
}

fn main() {
  var farm = Farm {}, now = Clock.monotonic()
  Console.print("time" + workers.map(worker => worker.pad_start(7)).join(""))
  for second in 0..150 {
    farm.play_events(second, now)
    for _ in 0..5 {
      farm.finish_frames(now)
      farm.start_frame(now)
      now += 200ms
    }

    if second % 10 == 9 {
      counts = workers.map(worker => "{farm.given.get(worker) else 0}".pad_start(7))
      Console.print("{second + 1}s".pad_start(4) + counts.join(""))
      farm.given.clear()
    }
  }
}
