# Notes

## Open questions about the spec
- **The ejected share is a share of what?** It's taken of the endpoints that aren't draining, over
  all tiers, and rounded down. That also keeps it under the same fraction of the whole pool, and
  means that draining an endpoint, like removing one, can readmit another early.
- **Does an endpoint that's removed and added again keep its count?** No, it's a new endpoint.
  Removal gives up on its jobs, since a dead worker will never report them, and late reports are
  ignored.

## Rules that must always hold
1. Work never goes to an endpoint that's draining, ejected or removed.
2. I'm told that nothing is eligible only when that's true, and then no work is assigned.
3. The ejected share never exceeds the fraction that I set, whatever I remove or drain.
4. An endpoint's outstanding count is its assignments minus its completions, and reporting a job
   twice changes nothing.
5. Of two candidates that are equally warm, the busier one never gets the work.
6. A lower tier gets work only while every tier above it is short of healthy members.
7. The same calls, times and random numbers always give the same choices.

## Other rules
- Draining and ejected endpoints count as missing members of their tier, even once they're idle.
  Removed ones don't count at all.
- An endpoint that has earned an ejection, but for which the cap has no room, stays in service and
  keeps its run of failures. Its next failure tries again.
- A report doesn't affect an endpoint's run of failures if the endpoint isn't active, or if the job
  was assigned before its latest ejection. It still counts as a completion.
- Draining an ejected endpoint ends its ejection, so resuming it puts it straight back in service.
  Its record of ejections is kept, and only removal wipes that.
- An ejection that has run out ends at the next `pick` or `readmit_due`, or when another endpoint
  earns one. Warm-up starts then, and until then `status` still says that it's ejected.
- If `max_ejection` is shorter than `first_ejection`, every ejection lasts `first_ejection`.
- Times may arrive out of order. One from before an endpoint entered service counts as that moment.
- Draining a draining endpoint, or resuming one that isn't draining, changes nothing.
- To change an endpoint's priority, remove it and add it again.
