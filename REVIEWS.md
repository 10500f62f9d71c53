# Reviews

## 2027-01-07, of 1579ee1
I found no wrong choice, count or state, and no panic. But programs that import the package can't be
released.

### Bugs
1. **`stet release` rejects a program that imports the package.**
   - *Input.* Run `stet new app tool`, empty its src/ and test/, and save README.md's first example as
     src/main.stet. Then run `stet add DIR lb/twochoice`, `stet check --fix` and `stet release`.
   - *Right answer.* It writes out/main. SPEC.md asks for a package that other programs import, and
     these same steps do release it with the package as it was at a5d5abc.
   - *What it did.* `release: FAILED: the claim at deps/lb.twochoice/twochoice.stet:37 isn't proved`,
     for `Balancer.eject_if_earned<Text>`, and nothing was built. `stet prove` fails there too, even
     with `--thorough`. Copying proofs/found/ into the app doesn't help. README.md's farm and
     demo/main.stet are rejected for the same claim.
   - *With Int ids,* in a `main` that only calls `new`, `add`, `pick` and `finish`, `stet prove`
     passes, and `stet release` stops with 19 `unproved` errors in roster.stet, tiers.stet and
     twochoice.stet, each saying "Its author needs to fix it".
   - It's older than retries: both fail at ffcd90c, and the first example fails on another claim at
     abb2624. `stet build` and `stet run` work in the app. In this folder, `stet prove`,
     `stet release` and slow/any-id.sh all pass, so none of them shows it.
2. **README.md's recovery time for a large tier is too short (minor).**
   - *Input.* With default settings, 1,000 primaries fail every job for eight hours at 100 requests a
     second, above five good standbys. Then they recover, and get one request a second.
   - *Right answer.* README.md says that they need about 45 minutes to win their work back, and gives
     no condition on the outage.
   - *What it did.* 72 to 112 minutes in 21 runs, with a median of 92. The median is only 44 if the
     eight hours were at one request a second too.

### For the owner to decide
README.md or NOTES.md names each of these, and each could hurt a user. Settings are the defaults,
unless one is given.
- **A retry stays on a lone primary** (the open question in NOTES.md). One that fails 20% of its
  requests got 5,360 of 5,373 retries while the standby was idle. Of 30,000 requests, 1,067 were
  lost, just as many as without avoiding.
- **Avoiding a good server can send every retry to a dead one.** Take one of weight 16 and two dead
  ones of weight 1, of which the cap ejects one. A pick that names none goes to the dead one 5% of the
  time, and one that avoids the big one always does. Must-hold 1 asks for that, if a failing endpoint
  "could take" a job. Should it count as one that could?
- **Only one endpoint is avoided.** With three servers, two of which fail 30%, and three tries, 402
  third tries went back to the server that failed the first. That lost 130 of 30,000 requests, where
  trying each server once would lose none.
- **A dead tier can get more work than a healthy endpoint above it.** With one good primary and 199
  drained, dead standbys got 59% of the picks. With a good one of weight 1 beside a drained one of
  weight 1,000, they got 88%.
- **A dead member stops its tier from overflowing.** With a cap of 0%, one healthy primary that's
  full and one dead one, the dead one got 71% of the picks while a good standby was idle.
- **One late success restores a dead primary.** A job from before its ejection took its share from 1%
  to 100%.
- **A limit of 0 from a config file means no limit,** if it's passed as `limit: Positive.of(n)`. That
  builds, and the endpoint took all of 1,000 jobs.

I also tried the limits that the owner has ruled on: resuming an ejected endpoint, newcomers that
double a tier, ten dead tiers, two balancers with the same inputs, and a full standby below a dead
primary. Each is as README.md says.

### What I tried
- A model of my own, over 5,000 random runs of 1,000 steps, with edge settings, weights, limits,
  avoiding, repeated reports and times that go back. Every report and state agreed, through 193,000
  ejections. So did each endpoint's share at 14,888 points, apart from a newcomer's against a rival
  that's busy or cold. Naming an endpoint that couldn't take the job always gave the same job as none.
- Both ends of the clock, the longest periods, extreme priorities, and ids that are none or empty.
- Times with a million endpoints, a million jobs on one endpoint, one very heavy endpoint avoided,
  and ids that share their low bits. No call averaged much over 3 µs. A pick below 10,000 drained
  tiers took 37 µs.
- README.md's examples and the demos, and a caller with claims of its own about `pick` and `assign`,
  which are proved both before and after the ticket on retries.
