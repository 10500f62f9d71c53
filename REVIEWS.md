# Reviews

## 2027-01-07, of bb420c5
A second look at the same code, where the review below didn't go. I found one new bug, and again no
wrong choice, count or state, and no panic. The first question for the owner may cost a user more
than the bug does.

### Bugs
1. **A program from before weights no longer builds, if it has `add` in a port.**
   - *Input.* Save this as port/main.stet, and run it with `stet run port/main.stet`.
     ```stet
     import twochoice { Balancer }

     shared port Servers = Balancer<Int> { add, pick, finish }

     fn main() {
       with Servers = Balancer<Int>.new() {
         Servers.add(1, Clock.monotonic(), 0)
         job = Servers.pick(Clock.monotonic(), 7) else panic("none")
         Console.print("{job.endpoint} {Servers.finish(job, :succeeded, Clock.monotonic())}")
       }
     }
     ```
   - *Right answer.* It prints `1 recorded`, as it does at e3d0326. That commit's ticket says "A
     program that gives no weights or limits must still build". The owner has only excused patterns
     of `Status`, and NOTES.md protects just this kind of port for `pick` and `assign`.
   - *What it did.* It stopped with `arg-count`: "`Servers.add` takes 5 arguments, but this call
     passes 3". It has failed since baabdaa.

Bug 1 of the review below is still there, and trusting the package doesn't get round it. README.md's
first example is rejected for the same claim with a `trusted` entry, whether it's added from the
folder or from a published release. And `stet publish` here warns that programs that trust the package
"will have to prove the claims that they rely on", naming proved.stet:199 and 202. slow/any-id.sh
can't show that, since it leaves that file out.

### For the owner to decide
Each follows from a ticket's rules, so I haven't called it a bug. Settings are the defaults.
- **A standby that only takes overflow can be lost for good, after one short outage.** It comes back
  failing, so it gets no overflow, and healthy primaries leave it no 1%, so it never has the success
  that would heal it. README.md says that it stays failing while it gets no work, but not that the
  pool can be busy all that time. Should such a tier get a little of the overflow?
  - Add `local` with limit 1, and `cloud` with priority 1 and limit 100. Give `local` a job, and fail
    five on `cloud` at 0s. From 30s on, keep `local` full with jobs that succeed. For a day, all 86,400
    further picks were `:busy`, while `cloud`'s status was active with no jobs. Draining and resuming
    it didn't help, but removing and adding it did.
  - A proxy has two primaries and two standbys, each with limit 10, and 250 requests a second that
    average 100 ms. The standbys fail for two seconds. In 7 runs of 20 they got no request in the
    hour that I measured, and 28% of its requests were refused. With no outage, that's 0.1%.
- **Job limits undo much of a warm-up,** since full endpoints aren't there to beat the newcomer. In
  demo/slots.stet's farm at 70% load, a 16-slot worker that's held at 10% warmth got 20% of a full
  share without limits, and 47% with them. At 90% load it got 19% and 79%. If the others are full and
  frames are waiting, it gets all 16 at once. README.md only says "somewhat more among busy ones".
- **One pick does all of the readmissions that are due.** After half of a pool was ejected at once,
  that pick took 0.2 ms with 1,000 endpoints, 36 ms with 100,000, and about 0.5 s with a million.

### What I tried
- The earlier tickets' promises to old programs, by running the tests and demos of abb2624 and
  e4ac8c0 on today's code. All pass but abb2624's exact printout of the farm, and that ticket only
  promised the same chances.
- 50,000 steps with each of 14 types of id, such as bytes, tuples, trees, nested optionals and `()`,
  and with jobs as a Map's keys. Each made the same choices as Ints.
- 30 runs of 50,000 steps, which made the same choices in optimized, development, JavaScript and Wasm
  builds, even with clock readings and warm-ups of over a thousand years.
- Four cores that pick, retry, drain and report twice through one locked port. The counts of 800,000
  jobs added up, and no limit was passed. A report after its task's deadline is recorded.
- 20 million endpoints that come and go, a thousand at a time, with ever new priorities. Memory stayed
  at 14 MB.
- Counters, multiples and 31-bit numbers in place of random ones, which spread a million jobs over
  10,000 endpoints just as evenly.
- A newcomer among busy endpoints of mixed weights, and weights, limits and settings that are out of
  range at run time, which panic in the caller as README.md says.

## 2027-01-07, of 1579ee1
I found no wrong choice, count or state, and no panic. But programs that import the package can't be
released.

### Bugs
1. **`stet release` rejects a program that imports the package.**
   - *Input.* Run `stet new app tool`, empty its src/ and test/, and save README.md's first example as
     src/main.stet. Then run `stet add DIR lb/twochoice`, `stet check --fix` and `stet release`.
   - *Right answer.* It writes out/main. SPEC.md asks for a package that other programs import, and
     these same steps do release it with the package as it was at a5d5abc.
   - *What it did.* `release: FAILED: the claim at deps/lb.twochoice/twochoice.stet:37 isn't proved`,
     for `Balancer.eject_if_earned<Text>`, and nothing was built. `stet prove` fails there too, even
     with `--thorough`. Copying proofs/found/ into the app doesn't help. README.md's farm and
     demo/main.stet are rejected for the same claim.
   - *With Int ids,* in a `main` that only calls `new`, `add`, `pick` and `finish`, `stet prove`
     passes, and `stet release` stops with 19 `unproved` errors in roster.stet, tiers.stet and
     twochoice.stet, each saying "Its author needs to fix it".
   - It's older than retries: both fail at ffcd90c, and the first example fails on another claim at
     abb2624. `stet build` and `stet run` work in the app. In this folder, `stet prove`,
     `stet release` and slow/any-id.sh all pass, so none of them shows it.
2. **README.md's recovery time for a large tier is too short (minor).**
   - *Input.* With default settings, 1,000 primaries fail every job for eight hours at 100 requests a
     second, above five good standbys. Then they recover, and get one request a second.
   - *Right answer.* README.md says that they need about 45 minutes to win their work back, and gives
     no condition on the outage.
   - *What it did.* 72 to 112 minutes in 21 runs, with a median of 92. The median is only 44 if the
     eight hours were at one request a second too.

### For the owner to decide
README.md or NOTES.md names each of these, and each could hurt a user. Settings are the defaults,
unless one is given.
- **A retry stays on a lone primary** (the open question in NOTES.md). One that fails 20% of its
  requests got 5,360 of 5,373 retries while the standby was idle. Of 30,000 requests, 1,067 were
  lost, just as many as without avoiding.
- **Avoiding a good server can send every retry to a dead one.** Take one of weight 16 and two dead
  ones of weight 1, of which the cap ejects one. A pick that names none goes to the dead one 5% of the
  time, and one that avoids the big one always does. Must-hold 1 asks for that, if a failing endpoint
  "could take" a job. Should it count as one that could?
- **Only one endpoint is avoided.** With three servers, two of which fail 30%, and three tries, 402
  third tries went back to the server that failed the first. That lost 130 of 30,000 requests, where
  trying each server once would lose none.
- **A dead tier can get more work than a healthy endpoint above it.** With one good primary and 199
  drained, dead standbys got 59% of the picks. With a good one of weight 1 beside a drained one of
  weight 1,000, they got 88%.
- **A dead member stops its tier from overflowing.** With a cap of 0%, one healthy primary that's
  full and one dead one, the dead one got 71% of the picks while a good standby was idle.
- **One late success restores a dead primary.** A job from before its ejection took its share from 1%
  to 100%.
- **A limit of 0 from a config file means no limit,** if it's passed as `limit: Positive.of(n)`. That
  builds, and the endpoint took all of 1,000 jobs.

I also tried the limits that the owner has ruled on: resuming an ejected endpoint, newcomers that
double a tier, ten dead tiers, two balancers with the same inputs, and a full standby below a dead
primary. Each is as README.md says.

### What I tried
- A model of my own, over 5,000 random runs of 1,000 steps, with edge settings, weights, limits,
  avoiding, repeated reports and times that go back. Every report and state agreed, through 193,000
  ejections. So did each endpoint's share at 14,888 points, apart from a newcomer's against a rival
  that's busy or cold. Naming an endpoint that couldn't take the job always gave the same job as none.
- Both ends of the clock, the longest periods, extreme priorities, and ids that are none or empty.
- Times with a million endpoints, a million jobs on one endpoint, one very heavy endpoint avoided,
  and ids that share their low bits. No call averaged much over 3 µs. A pick below 10,000 drained
  tiers took 37 µs.
- README.md's examples and the demos, and a caller with claims of its own about `pick` and `assign`,
  which are proved both before and after the ticket on retries.
