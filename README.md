# twochoice
This is a load balancer for Stet programs, such as a proxy that spreads requests over servers, or a
render farm that hands frames to workers. For each job it draws two of your endpoints at random, and
picks the less loaded. It also warms up newcomers, drains endpoints that are leaving, ejects those
that keep failing, and fails over to standbys.

It does no input or output. You pass in the time and random numbers, do the work, and report how it
ended.

## Getting started
Make a program with `stet new app tool empty`. In its folder, run `stet add DIR lb/twochoice`, where
DIR is this folder. Save this as src/main.stet, and run it with `stet run src/main.stet`. It sends
five requests to the two web servers, and none to the standby.

```stet
import random
import lb/twochoice { Balancer, Outcome, Settings }

fn send_request(server: Str) -> Outcome {
  Console.print("sent to {server}")
  :succeeded
}

fn main() {
  var rng = random.new(Random.bytes(8).load_le64(0))
  var servers = Balancer<Text>.new(Settings { failures_to_eject: 3 })
  servers.add("web-1", Clock.monotonic())
  servers.add("web-2", Clock.monotonic())
  servers.add("standby", Clock.monotonic(), priority: 1)

  for _ in 0..5 {
    job = servers.pick(Clock.monotonic(), rng.next()) else {
      Log.line("no server is eligible")
      continue
    }

    // Report every job, however it ends, or it counts as outstanding for good.
    outcome = send_request(job.endpoint)
    servers.finish(job, outcome, Clock.monotonic())
  }
}
```

### Machines of different sizes
Give each machine a `weight`, and if you like a `limit` on its outstanding jobs. With limits, call
`assign` in place of `pick`, since it says why it refused.

```stet
import random
import lb/twochoice { Balancer, Job }

type Farm {
  workers: Balancer<Text> = Balancer.new(),
  rng: random.Rng,
  line: Deque<Int> = Deque(),
  rendering: Deque<Job<Text>> = Deque(),
}

fn Farm.hand_out(edit self) {
  while @line.first() is some(frame) {
    match @workers.assign(Clock.monotonic(), @rng.next()) {
      :assigned(job) => {
        Console.print("frame {frame} goes to {job.endpoint}")
        @rendering.push_back(job)
        _ = @line.pop_front()
      }
      :busy => return  // The frame keeps its place until the next report.
      :nothing_eligible => {
        Log.line("alarm: no worker is in service")
        return
      }
    }
  }
}

fn main() {
  var farm = Farm { rng: random.new(Random.bytes(8).load_le64(0)) }
  farm.workers.add("big", Clock.monotonic(), weight: 16, limit: 16)
  farm.workers.add("small", Clock.monotonic(), weight: 2, limit: 2)

  for frame in 0..30 { farm.line.push_back(frame) }
  farm.hand_out()
  while farm.rendering.pop_front() is some(job) {
    farm.workers.finish(job, :succeeded, Clock.monotonic())
    farm.hand_out()
  }
}
```

Try the line again after anything else that makes room, such as adding or resuming a worker, raising
a limit, or reaching `next_readmission()`.

### Retries
A server that fails fast has few jobs, so it tends to win the next pick too. Name it to
`pick_avoiding`, and the retry goes elsewhere. Here web-1 is down, and web-2 serves every request.

```stet
import random
import lb/twochoice { Balancer, Outcome }

fn send_request(server: Str) -> Outcome {
  if server == "web-1" { :failed } else { :succeeded }
}

// Gives a request two tries, and returns the server that served it.
fn serve(edit servers: Balancer<Text>, edit rng: random.Rng) -> Text? {
  var avoid: Text? = none
  for _ in 0..2 {
    job = try servers.pick_avoiding(avoid, Clock.monotonic(), rng.next())
    outcome = send_request(job.endpoint)
    servers.finish(job, outcome, Clock.monotonic())
    if outcome is :succeeded { return job.endpoint }
    avoid = job.endpoint
  }

  none
}

fn main() {
  var servers = Balancer<Text>.new(), rng = random.new(Random.bytes(8).load_le64(0))
  for name in ["web-1", "web-2"] { servers.add(name, Clock.monotonic()) }
  for _ in 0..10 { Console.print("served by {serve(edit servers, edit rng) else "nobody"}") }
}
```

### Sharing a balancer
A balancer is a plain value, so tasks share one through a port. A port needs every argument, even
those that have defaults.

```stet
import lb/twochoice { Balancer }

shared port Servers = Balancer<Int> { add, pick, finish }

fn main() {
  with Servers = Balancer<Int>.new() {
    Servers.add(1, Clock.monotonic(), 0, 1, none)  // The id, time, priority, weight and limit.
    job = Servers.pick(Clock.monotonic(), 7) else panic("no server is eligible")
    Console.print("{job.endpoint} {Servers.finish(job, :succeeded, Clock.monotonic())}")
  }
}
```

The folder demo/ has longer programs.

## Calls
An id can be of any type that a Map's key can, such as a number, a Text or a record. `now` is a
MonotonicTime, and `random_number` is a new u64 each time.

| Call | What it does |
|-|-|
| `Balancer<Id>.new(settings = Settings {})` | Makes a balancer with no endpoints. |
| `add(id, now, priority = 0, weight = 1, limit = none)` | Adds an endpoint. |
| `pick(now, random_number)` | Returns a Job, whose `endpoint` should do the work, or none if it refuses. |
| `assign(now, random_number)` | Makes the same pick, and returns `:assigned(job)`, `:busy` or `:nothing_eligible`. |
| `pick_avoiding(avoid, now, random_number)`, `assign_avoiding(avoid, now, random_number)` | Do the same, but pass over the endpoint `avoid`, which may be none. |
| `finish(job, outcome, now)` | Reports that a job `:succeeded`, `:failed` or was `:canceled`. Returns `:recorded`, `:ejected`, `:drained` (a draining endpoint's last job) or `:ignored` (a repeat, another balancer's job, or one whose endpoint was removed). |
| `set_weight(id, weight)`, `set_limit(id, limit)` | Change just that, at once and in any state. A limit of none lifts it. |
| `drain(id, now)` | Stops giving an endpoint work until you resume it, and returns how many jobs it still has. |
| `resume(id, now)` | Puts a draining endpoint back in service. |
| `remove(id, now)` | Forgets an endpoint and its jobs at once. |
| `status(id)` | Returns its priority, weight, limit and state, and its outstanding, assigned and completed counts. |
| `endpoints()`, `is_outstanding(job)` | List the ids, and say whether a job still needs its report. |
| `next_readmission()` | Says when the next ejection runs out. |
| `readmit_due(now)` | Ends the ejections that have run out, as every pick does. |

`add` fails with `:already_added`, and `set_weight`, `set_limit`, `drain`, `resume` and `remove` fail
with `:unknown_endpoint`. A `Weight` is from 1 to 1,000, and a limit is a `Positive`. A value that's
out of range doesn't compile, or else panics in your call. So check a number from outside with
`Weight.of(n)` or `Positive.of(n)`, and handle its none, which as a limit would mean no limit.

## Rules
| Setting | Default | Meaning |
|-|-|-|
| `warm_up` | 30s | How long a newcomer takes to reach a full share |
| `initial_percent` | 10 | The part of a full share that it starts with, among warm and idle endpoints |
| `failover_percent` | 70 | How much of a tier's weight has to be healthy for it to keep all of its work |
| `failures_to_eject` | 5 | How many failures in a row earn an ejection |
| `first_ejection` | 30s | How long a first ejection lasts |
| `max_ejection` | 5m | Repeats double in length, up to this |
| `forgive_after` | 5m | The time back in service after which an ejection counts as a first one again |
| `max_ejected_percent` | 50 | The most that may be ejected, of the endpoints that aren't draining |

Endpoints of one priority form a *tier*, and a smaller priority is preferred. An endpoint is
*eligible* unless it's draining or ejected. It's *full* when it has as many outstanding jobs as its
limit, or more. An eligible one is *failing* if it has earned an ejection and had no success since,
and otherwise it's *healthy*.

- **Failover.** A pick first draws a tier. A tier's health is its healthy weight over its whole
  weight. Below `failover_percent`, the share that it can carry shrinks in step with that, so by
  default one with 35% left keeps half of the work, and leaves the rest to the next tier. One with
  failing members and no healthy one can carry 1%, so that a recovery gets noticed. If together they
  can't carry everything, each of those keeps just its 1%, and the others divide the rest by what
  each can carry. If no endpoint is healthy, the failing tiers divide it all.
- **Overflow.** If all of the drawn tier's eligible members are full, the job is offered to every
  tier in order of priority. Each that can't be drawn, and only has room on failing members, takes
  1% of the overflow until none is left. The first that has a healthy endpoint with room takes the
  rest. If there's none, the rest is refused as *busy*.
- **Two candidates.** Two different endpoints are drawn by weight from the tier's eligible members
  that have room, whether they're healthy or failing. The one with fewer outstanding jobs for its
  weight wins, and a tie goes to the first drawn.
- **Warm-up.** Warmth rises in a straight line after an endpoint is added, resumed or readmitted. If
  the candidate that would win is the colder, their loads are also divided by warmth, which may give
  the job to the other. Among warm and idle endpoints, a newcomer's share is its part of the weight
  times its warmth.
- **Avoiding.** The endpoint that you name is left out of the two candidates, unless no other in its
  tier could take the job. It still counts toward its tier's health. Naming one that's unknown,
  draining, ejected or full is the same as naming none.
- **Runs of failures.** Any success ends its endpoint's run, and a canceled job leaves it alone. A
  failure adds one, unless the endpoint is draining or ejected, or the job is from before its latest
  ejection. Nothing else changes the run, so an endpoint that has had no success comes back from an
  ejection failing. One success makes it healthy, with no new warm-up.
- **Ejection.** A failure that makes the run `failures_to_eject` or longer ejects the endpoint, if
  the cap has room. Otherwise it stays in service, and its next failure tries again. The cap is
  rounded down, so by default a pool of one never ejects. If removing or draining an endpoint would
  break the cap, those that are due back soonest return early. A success never shortens an ejection.
  A drain pauses the time that counts toward `forgive_after`.

NOTES.md has the finer points.

## Limits
- **Recovery is slow, and no time is guaranteed.** Each failing endpoint needs a success, and a tier
  of them starts from 1% of the work. At one request a second, 20 primaries typically win it all
  back in two or three minutes, and now and then in ten. 1,000 that are all failing typically need
  100 minutes, and now and then 150 or more. If you know that they're well, remove them and add them
  again.
- **Some failing tiers get no overflow.** One that's below a tier that has a healthy endpoint with
  room gets none. Nor does one with any chance of being drawn, however small, even if that's only
  from rounding shares down to millionths. Such a tier stays failing until it gets some work.
- **Each failing tier takes its own 1%.** So ten of them take 10% from a good tier below, and a
  hundred take all of its work. The same goes for overflow.
- **A tier's share is of all picks, including those refused as busy.** So while the healthy
  endpoints are full, retrying in a loop soon sends the job to a failing tier. Wait for a report.
- **A tier doesn't overflow while a failing member has room.** If its healthy members are full, all
  of its share goes to the failing ones.
- **Draining and resuming an ejected endpoint ends its ejection.** So a deploy can put a dead one
  back in service early.
- **Warmth only affects who wins, and not who is drawn.** Newcomers that double a tier start at
  about half of a full share, and one that's alone there gets all of its work at once. So add a few
  at a time.
- **Warm-up doesn't cap a newcomer's work.** Among endpoints with about a job each, it starts at a
  quarter of a full share. Job limits undo more, since it gets every job while the others are full.
  In demo/slots.stet's farm, one that's held at 10% warmth gets about 49% of a full share at 70%
  load, and 87% at 90%. To ease one in, give it a low limit and raise that.
- **Avoiding an endpoint never changes the tier.** So it may get the job itself while a standby is
  idle, and a failing or cold neighbor gets the job ahead of it.
- **A balancer knows its own jobs by the time and the random number of their picks.** If you give
  two balancers the same pair, one may take the other's job for its own.
- **A pick walks the tiers,** down to the first that can carry all of the work. Each that's short
  adds 10 to 25 ns, so don't give thousands of endpoints a priority each. No call but `endpoints`
  searches the endpoints. In bench/main.stet, a pick and its report take about 80 ns with 1,000 of
  them, and 600 ns with a million. With a million, mixed weights about double that, and avoiding an
  endpoint adds about 250 ns.

## What's proved
These are proved for any settings, times and random numbers:
- Work only goes to an eligible endpoint that has room. A refusal assigns nothing, and gives a true
  reason.
- The tier is chosen as Failover and Overflow say, apart from rounding. While any endpoint is
  healthy, a tier with none has at most a 1% chance. When a pick is refused as busy, each tier with
  an eligible endpoint that has room had some chance of the job.
- The two candidates are drawn by weight, and the less loaded wins if they're equally warm. Warmth
  rises in a straight line, in steps of 0.1%, and being the colder never helps a candidate to win.
- An endpoint that you avoid gets no job that another in its tier could take. Avoiding it never
  causes a refusal, or changes any endpoint's state or record.
- Runs of failures, the start, length and end of each ejection, and the cap follow their rules.
- An endpoint's outstanding count is its assignments minus its completions, and a second report of a
  job changes nothing. A report says `:drained` just when it ends a draining endpoint's last job.
- The same settings and calls give the same choices.
- The package's own code never panics, short of a count that overflows.

These are only tested:
- How real work divides among tiers and endpoints, a newcomer's share, and recovery times. All of
  them are statistical, and depend on your random numbers being random.
- That the roll for overflow is even, and unrelated to the one that drew the tier.
- Which endpoint returns early if several are due back at the same time.
- That naming an endpoint that couldn't take the job gives the very same job as naming none.
- That tasks can share a balancer, that its calls stay quick in a large pool, and that a program
  which adds the package can be released.

The proofs assume the claims of Stet's own libraries, that each call returns, and that memory
doesn't run out. `stet prove` proves them for one sample variant as the id, and all but "never
panics" and the rules that span several calls (proved.stet) for Ints and Texts too. slow/any-id.sh
proves all but those rules for any type of id. A program that imports the package doesn't repeat the
proofs, unless its own claims rely on them.
