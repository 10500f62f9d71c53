# twochoice
A load balancer for Stet programs. For each piece of work it draws two of your endpoints at random,
and picks the less loaded. Endpoints can have weights and job limits. Newcomers warm up, draining
endpoints finish what they have, repeated failures earn a temporary ejection, and lower tiers take
over when higher ones run short. A retry can avoid the endpoint that just failed it.

It does no input or output. You pass in the time and random numbers, do the work, and report how it
ended. Add it with `stet add DIR lb/twochoice`, where DIR is this folder.

```stet
import random
import lb/twochoice { Balancer, Outcome, Settings }

fn send_request(server: Str) -> Outcome {
  Console.print("sent to {server}")
  :succeeded
}

fn main() {
  var rng = random.new(Random.bytes(8).load_le64(0))
  var servers = Balancer<Text>.new(Settings { failures_to_eject: 3 })
  servers.add("web-1", Clock.monotonic())
  servers.add("web-2", Clock.monotonic())
  servers.add("standby", Clock.monotonic(), priority: 1)

  for _ in 0..5 {
    job = servers.pick(Clock.monotonic(), rng.next()) else {
      Log.line("no server is eligible")
      continue
    }

    // Report every job, however it ends, or it counts as outstanding for good.
    outcome = send_request(job.endpoint)
    servers.finish(job, outcome, Clock.monotonic())
  }
}
```

demo/main.stet is a render farm whose workers break, join and leave.

## Machines of different sizes
Give each a `weight` from 1 to 1,000, and if you like a `limit` of 1 or more on its outstanding jobs.
With limits, call `assign` in place of `pick`, since it says why it refused.

```stet
import random
import lb/twochoice { Balancer, Job }

type Farm {
  workers: Balancer<Text> = Balancer.new(),
  rng: random.Rng,
  line: Deque<Int> = Deque(),
  rendering: Deque<Job<Text>> = Deque(),
}

fn Farm.hand_out(edit self) {
  while @line.first() is some(frame) {
    match @workers.assign(Clock.monotonic(), @rng.next()) {
      :assigned(job) => {
        Console.print("frame {frame} goes to {job.endpoint}")
        @rendering.push_back(job)
        _ = @line.pop_front()
      }
      :busy => return  // The frame keeps its place until the next report.
      :nothing_eligible => {
        Log.line("alarm: no worker is in service")
        return
      }
    }
  }
}

fn main() {
  var farm = Farm { rng: random.new(Random.bytes(8).load_le64(0)) }
  farm.workers.add("big", Clock.monotonic(), weight: 16, limit: 16)
  farm.workers.add("small", Clock.monotonic(), weight: 2, limit: 2)

  for frame in 0..30 { farm.line.push_back(frame) }
  farm.hand_out()
  while farm.rendering.pop_front() is some(job) {
    farm.workers.finish(job, :succeeded, Clock.monotonic())
    farm.hand_out()
  }
}
```

Try the line again after anything else that makes room, too: adding or resuming a worker, raising a
limit, or reaching `next_readmission()`.

demo/slots.stet runs two 16-slot workers and eight 2-slot ones at 70% load for eight hours. A
one-minute frame takes 48 minutes on average without weights, and about 60s with them. With limits
as well, no worker ever queues a frame.

## Retries
A server that fails fast has few jobs, so it tends to win the next pick too. Name it to
`pick_avoiding` or `assign_avoiding`, and the retry goes to another in its tier, if one can take it.

```stet
// Returns how many tries the request took, or none if it was lost.
fn serve(edit servers: Balancer<Text>, edit rng: random.Rng) -> Int? {
  var avoid: Text? = none
  for tries in 1..=2 {
    job = try servers.pick_avoiding(avoid, Clock.monotonic(), rng.next())
    outcome = send_request(job.endpoint, edit rng)
    servers.finish(job, outcome, Clock.monotonic())
    if outcome is :succeeded { return tries }
    avoid = job.endpoint
  }

  none
}
```

That's from demo/retry.stet, where one server of three fails a fifth of its requests, and none of
30,000 is lost.

## Sharing a balancer
A balancer is a plain value, so tasks share one through a port. A port needs every argument, even
those that have defaults. For `add`, the defaults are a priority of `0`, a weight of `1` and a limit
of `none`. So if your program is from before weights, pass `1, none` after the priority.

```stet
import lb/twochoice { Balancer }

shared port Servers = Balancer<Int> { add, pick, finish }

fn main() {
  with Servers = Balancer<Int>.new() {
    Servers.add(1, Clock.monotonic(), 0, 1, none)  // The id, time, priority, weight and limit.
    job = Servers.pick(Clock.monotonic(), 7) else panic("no server is eligible")
    Console.print("{job.endpoint} {Servers.finish(job, :succeeded, Clock.monotonic())}")
  }
}
```

tests/sharing.tests has tasks that pick and report at the same time.

## Calls
An id can be of any type that a Map's key can, such as a number, a Text or a record. `now` is a
MonotonicTime.

| Call | What it does |
|-|-|
| `add(id, now, priority = 0, weight = 1, limit = none)` | Adds an endpoint. A smaller priority is preferred. |
| `set_weight(id, weight)`, `set_limit(id, limit)` | Change just that, at once and in any state. A limit of none lifts it. |
| `pick(now, random_number)` | Returns a Job, whose `endpoint` should do the work, or none if the pool is busy or nothing is eligible. Pass a new u64 each time. |
| `assign(now, random_number)` | Makes the same pick, and returns `:assigned(job)`, `:busy` or `:nothing_eligible`. |
| `pick_avoiding(avoid, now, random_number)`, `assign_avoiding(avoid, now, random_number)` | The same two, but they pass over the endpoint `avoid` for this one pick. It may be none, and naming one that's unknown, draining, ejected or full is the same as that. |
| `finish(job, outcome, now)` | Reports that a job `:succeeded`, `:failed` or was `:canceled`. Returns `:recorded`, `:ejected`, `:drained` (a draining endpoint's last job) or `:ignored` (a repeat, another balancer's job, or one whose endpoint was removed). |
| `drain(id, now)` | Stops giving an endpoint work, and returns how many jobs it still has. It stays until you remove or resume it. |
| `resume(id, now)` | Puts a draining endpoint back in service. |
| `remove(id, now)` | Forgets an endpoint and its jobs at once. |
| `status(id)` | Returns its priority, weight, limit and state, and its outstanding, assigned and completed counts. |
| `endpoints()`, `is_outstanding(job)` | List the ids, and say whether a job still needs its report. |
| `next_readmission()` | Says when the next ejection runs out. |
| `readmit_due(now)` | Ends the ejections that have run out. `pick` does that too. |

`add` fails with `:already_added`, and `set_weight`, `set_limit`, `drain`, `resume` and `remove` with
`:unknown_endpoint`. A weight's type is `Weight` and a limit's is `Positive`, so a value that's out
of range doesn't compile, or else panics in your call. Check a number from outside with
`Weight.of(n)` or `Positive.of(n)`, and handle its none: passed on as a limit, that means no limit.

No call but `endpoints` searches the endpoints. In bench/main.stet, a pick and its report take about
80 ns with 1,000 of them, and 600 ns with a million. But a pick does walk the tiers, down to the
first that can carry all of the work. Each that's short adds 10 to 25 ns, so don't give thousands of
endpoints a priority each. Overflow also passes up to 100 failing tiers, but no full ones. With
mixed weights, a pick or a change takes logarithmic time, however many endpoints are full. That
makes a pick and its report about twice as slow with a million. Avoiding an endpoint takes
logarithmic time too, however heavy it is, and adds about 250 ns there.

## How it decides
| Setting | Default | Meaning |
|-|-|-|
| `warm_up` | 30s | How long a newcomer takes to reach a full share |
| `initial_percent` | 10 | The part of a full share that it starts with, among warm and idle endpoints |
| `failover_percent` | 70 | How much of a tier's weight has to be healthy for it to keep all of its work |
| `failures_to_eject` | 5 | How many failures in a row earn an ejection |
| `first_ejection` | 30s | How long a first ejection lasts |
| `max_ejection` | 5m | Repeats double in length, up to this |
| `forgive_after` | 5m | The time back in service after which an ejection counts as a first one again |
| `max_ejected_percent` | 50 | The most that may be ejected, of the endpoints that aren't draining |

- **Failover.** A tier is drawn first, by its health, which is its healthy weight over its whole
  weight. Below the threshold its share shrinks in step with that, so by default one with 35% left
  keeps half of the work, and the rest goes to the next tier. One that has failing members and no
  healthy one can carry 1%, whatever the threshold, so that a recovery gets noticed. If together
  they can't carry everything, each of those keeps just its 1%, and the tiers that have a healthy
  member divide the rest by what each can carry. If no endpoint is healthy, the failing tiers divide
  it all.
- **Weights.** Two different endpoints are drawn from that tier, each in proportion to its weight.
  If they're equally warm, the one with fewer outstanding jobs for its weight wins. A tie goes to
  the first drawn, so idle, warm endpoints share the work by weight.
- **Avoiding.** The tier is chosen as usual, and the endpoint that you name counts toward its health
  as before. Both candidates are then drawn from the others there, by weight.
- **Warm-up.** If the one that would win is the colder, their loads are also divided by warmth,
  which may give the job to the other. Warmth rises in a straight line after an endpoint is added,
  resumed or readmitted. Among warm endpoints that are idle, its share is its part of the eligible
  weight times its warmth. Among busy ones it's more, and with job limits it can be a full share (see
  Limits). With equal weights, no limits and about a job each, a newcomer starts at a quarter of a
  full share, and not a tenth.
- **Job limits.** An endpoint is *full* when it has as many outstanding jobs as its limit, or more,
  counting any from before an ejection or a drain. It isn't drawn then, but its health, warm-up and
  forgiveness go on as usual. If all of the drawn tier's eligible members are full, the job
  *overflows*.
- **Overflow.** The job is offered to the tiers in order of priority, whether they're above or below
  the one that was drawn. One that has no chance of being drawn, and has a failing member with room
  but no healthy one with room, takes 1% of all overflow, so that a recovery gets noticed. Each such
  tier does, until none is left. The first that has a healthy endpoint with room takes the rest. If
  there's none, the rest is refused as *busy*.
- **Runs of failures.** Any success ends its endpoint's run, even if the endpoint is draining or
  ejected, or the job is from before its latest ejection. A failure adds nothing in those cases. A
  canceled job doesn't affect the run, and nor does an ejection.
- **Ejection.** The cap is rounded down, so by default a pool of one never ejects. If removing or
  draining an endpoint would break the cap, those that are due back soonest return early. A success
  never shortens an ejection. A drain pauses the time that counts toward `forgive_after`, and it
  goes on from there when the endpoint resumes.
- **Failing endpoints.** An active endpoint is *failing* if it has earned an ejection and had no
  success since, and otherwise it's *healthy*. Either the cap had no room for it, or it has come
  back: at its time, early for the cap, or by being drained and resumed. A failing one counts as
  missing from its tier, as an ejected one does. But its status is active, it doesn't count against
  the cap, and within its tier it's drawn and compared like any other. Its next failure ejects it if
  there's room by then. One success makes it healthy, with no new warm-up. A canceled job doesn't,
  and nor does draining and resuming it.
- **Recovery.** Primaries that have recovered take a while to win their work back, since each needs
  a success, and their tier starts from 1% of the work if none is healthy. At one request a second,
  20 of them typically have it all back in two or three minutes, and now and then it takes ten.
  Fewer requests or a larger tier make that much longer (see Limits). A standby that comes back
  failing stays so for as long as it gets no work. When there's failover or overflow for it, it
  starts from 1% too.

## Limits
- **Draining and resuming an ejected endpoint ends its ejection.** So a deploy can put a dead one
  back in service early. It's failing then, unless it has had a success since.
- **Warmth doesn't affect who is drawn, only who wins.** If both of the two are newcomers, one still
  gets the job. So those that double a tier start at about half of a full share, and one that's
  alone there gets all of the tier's work at once. To warm up many gently, add a few at a time.
- **Warm-up doesn't cap a newcomer's work, and job limits undo much of it.** A full endpoint isn't
  there to beat the newcomer. In demo/slots.stet's farm with limits, a worker that's held at 10%
  warmth gets about 49% of a full share at 70% load, and 87% at 90%. While the others are full, it
  gets every job until it reaches its own limit. To ease one in, give it a low limit, and raise that
  with `set_limit`.
- **A large tier can take hours to recover, and no time is guaranteed.** It goes by the number of
  requests, and by how many members the outage left failing, so a longer or busier outage makes it
  slower. The worst case is that all of them are. Then 1,000 primaries typically need about 6,000
  requests. At one a second that's 100 minutes. Nine times in ten it's 80 to 125, and now and then
  it's 150 or more. If you know that they're well, remove them and add them again, which makes them
  healthy.
- **Each tier that has only failing members in service can carry its own 1%.** So ten of them take
  10% from a good tier below, and a hundred take all of its work. The same goes for overflow.
- **A tier's share is of all picks, including those refused as busy.** So while the healthy endpoints
  are full, each retry has a 1% chance of going to each failing tier that has room. Wait for a
  report, and don't retry in a loop.
- **A tier doesn't overflow while a failing member has room.** If its healthy members are full, all
  of its share goes to the failing ones, until they're full or ejected too.
- **Avoiding an endpoint never changes the tier.** If no other in its tier is eligible and has room,
  it gets the job itself, even while a standby is idle. Compare `job.endpoint` if you need to know.
  If the only others are failing or cold, one of those gets it.
- **A balancer has no name.** It knows its own jobs by the time and the random number of their
  picks, so don't give two balancers both the same time and the same random number. If you do, one
  may take the other's job for its own, and say `:drained` too soon.

## What's proved
These hold for any settings, times and random numbers. The proofs assume the claims of Stet's own
libraries, that each call returns, and that memory doesn't run out.

In this folder, `stet prove` proves them for ids that are Ints, Texts, or one sample variant of
records and lists. slow/any-id.sh proves them for ids of any type, apart from the rules that span
several calls (proved.stet), which are only proved for that variant. It takes minutes and isn't part
of CI, so run it before you publish. A program that imports the package doesn't repeat the proofs,
unless its own claims rely on them.

**Choosing**
- `pick` and `assign` do just what `pick_avoiding` and `assign_avoiding` do when they name none.
  What's said of them below holds whichever endpoint is named.
- Work only goes to an endpoint that's active, or whose ejection has run out, and never to one
  that's full.
- `assign` makes the same choice as `pick`. It returns `:nothing_eligible` just when that's true. It
  returns `:busy` only if the drawn tier has eligible members, all of them are full, and no healthy
  endpoint has room. A refusal assigns nothing.
- The work goes to one of two candidates, which your random number draws by weight from the tier's
  eligible members that have room. They're different, unless there's only one to draw.
- The endpoint that you avoid is left out of that draw, and never gets the job, while another in its
  tier is eligible and has room.
- Avoiding an endpoint never changes whether a pick is refused. Nor does it change any endpoint's
  state, warm-up, or record of failures and ejections.
- If the two are equally warm, the one with fewer jobs for its weight wins, and a tie goes to the
  first drawn. A colder one only wins where it would if they were equally warm.
- With loads divided by weight and warmth, the winner's is never above the loser's by as much as one
  job on the colder of the two. That a newcomer gets less than a full share of an idle pool is only
  tested.
- Warmth rises in a straight line, in steps of 0.1%, from `initial_percent` (or one step, if that's
  0) to full at `warm_up`.
- The same settings and calls give the same choices. No call reads a clock or a random source.

**Failover**
- An endpoint keeps the priority that it was added with, until it's removed.
- A job goes to the tier that was drawn, unless all of its eligible members are full. Then a second
  roll, of 100, decides. Each failing tier that "Overflow" describes takes one of those, in order, and
  the most preferred tier that has a healthy endpoint with room takes the rest.
- Whenever a pick is refused as busy, each tier that has an eligible endpoint with room either has a
  chance of being drawn, or takes one of those 100 rolls.
- While any endpoint is healthy, a tier with no healthy member has at most a 1% chance. It either
  takes that in the draw and gets no overflow, or can't be drawn and takes one of the 100 rolls.
- Apart from rounding, each tier's chance of being drawn is the share that "How it decides" gives
  it. So a lower tier does take over from one that's partly healthy, and a tier of failing members
  does get its 1% if those above leave that much.
- Apart from overflow, a tier gets work only if each one above it has no healthy member, or too
  little healthy weight for the threshold.
- While some tier has enough healthy weight to carry all of the work, the first tier with an active
  member isn't overloaded, apart from overflow. Its chance is at most 1%, or else no more for its
  healthy weight than it would be at the threshold.

**Ejection and draining**
- After every call, the ejected share is within the cap.
- An endpoint's run of failures starts at 0, and only a report of one of its own jobs changes it.
  Any success ends it. A failure adds one, unless the job is from before its latest ejection or the
  endpoint isn't active. A canceled job, an ignored report and an ejection all leave it alone.
- An ejection only begins if the endpoint has failed at least `failures_to_eject` jobs since its
  latest success.
- An active endpoint counts as healthy just when its run is shorter than `failures_to_eject`. Once
  it has earned an ejection, it never does until one of its jobs succeeds or it's removed.
- A report ejects an endpoint, and returns `:ejected`, just when it adds a failure to a run that's
  then `failures_to_eject` or longer, and the cap has room. The period is as the settings describe.
- Once an endpoint has served for `forgive_after`, its next ejection is a first one. Draining and
  resuming it doesn't undo that, as long as the times that you pass don't go back.
- An ejection lasts until its time, unless you drain or remove that endpoint, or doing so to another
  leaves the cap no room for it. Then no more return than have to, and those are the ones due
  soonest.
- An active endpoint stays active, and its warm-up isn't restarted, until it's ejected, drained or
  removed. A draining one keeps draining until it's resumed or removed.
- A report returns `:drained` just when it ends the last job of a draining endpoint.

**Counts**
- An endpoint's outstanding count is its assignments minus its completions. A pick adds one
  assignment, a job's first report adds one completion, and nothing else changes them while the
  endpoint remains.
- An endpoint's weight and limit only change when you set them. That changes nothing else about it,
  and nothing about any other endpoint.
- A second report of a job changes nothing, whatever happened in between.
- A report changes nothing unless that balancer's `pick` returned the job, or one just like it with
  the same time and random number.
- `status`, `endpoints`, `is_outstanding` and `next_readmission` show the same states, counts and
  jobs that these rules are about.

Nothing in the package's own code panics, short of a count that overflows. `stet prove` shows that
for the sample variant, and slow/any-id.sh for any type of id.

## What's only tested
- How often a newcomer is held back, its share, the evenness of load and the farm's times, which are
  statistical. So are tiers' and endpoints' shares of real work, which only follow their chances
  and weights if your random numbers are random.
- That the roll for overflow is even, and unrelated to the one that drew the tier.
- How much work dead primaries get over a long outage, and how soon they or a standby win it back.
- Which endpoint returns early if several are due back at the same time. That's compared with a
  plain model.
- That naming an endpoint that's unknown, draining, ejected or full gives the very same job as naming
  none.
- That a pick that names none makes the same choice as it did before one could be named. That's
  compared with four recorded runs of 20,000 steps. They make no pick where a failing tier's share or
  overflow may have changed since.
- That tasks can share a balancer, and that its calls stay quick in a large pool.
- That a program which adds the package can be released.
