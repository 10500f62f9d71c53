# Notes

## Open questions about the spec
- **The ejected share is a share of what?** It's taken of the endpoints that aren't draining, over
  all tiers, and rounded down. That also keeps it under the same fraction of the whole pool, and
  means that draining an endpoint, like removing one, can readmit another early.
- **Does an endpoint that's removed and added again keep its count?** No, it's a new endpoint.
  Removal gives up on its jobs, since a dead worker will never report them, and late reports are
  ignored.

## Rules that must always hold
1. Work never goes to an endpoint that's draining, ejected or removed.
2. I'm told that nothing is eligible only when that's true, and then no work is assigned.
3. The ejected share never exceeds the fraction that I set, whatever I remove or drain.
4. An endpoint's outstanding count is its assignments minus its completions, and reporting a job
   twice changes nothing.
5. Of two candidates that are equally warm, the busier one never gets the work.
6. A lower tier gets work only while every tier above it is short of healthy members.
7. The same calls, times and random numbers always give the same choices.
