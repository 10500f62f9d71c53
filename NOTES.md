# Notes

## Open questions about the spec
- Does a failing tier get 1% of the overflow if it's below one that has a healthy endpoint with room?
  I read "offered in order of priority" as no: the healthy tier takes the rest, and leaves none. So
  the failing one stays failing until that tier is full too, and then it gets its 1%.
- Should a failing tier with only a tiny chance of being drawn get overflow too? As the ticket says,
  it gets none. So if the tiers above it carry 99.9%, it has just 0.1% with which to recover. Shares
  are rounded down to millionths, so if they carry 5/7 and 2/7, it has one pick in a million.

## Rules that must always hold
1. Work never goes to an endpoint that's draining, ejected or removed.
2. I'm told that nothing is eligible only when that's true, and then no work is assigned.
3. The ejected share never exceeds the fraction that I set, whatever I remove or drain.
4. An endpoint's outstanding count is its assignments minus its completions, and reporting a job
   twice changes nothing.
5. Of two candidates that are equally warm, the one with more jobs for its weight never gets the
   work.
6. A lower tier gets work only while every tier above it is short of healthy weight, or by overflow.
7. While any endpoint is healthy, a tier with no healthy member gets at most 1% of all picks.
8. The same calls, times and random numbers always give the same choices.
9. A job that's reported to another balancer changes nothing there, unless that one made a pick with
   the same time and random number.
10. A tier that's short of healthy weight keeps only the share of all picks that it can carry, and
    any overflow, while a lower one can take the rest.
11. An ejection lasts until its time, unless the endpoint is drained or removed, or the cap needs it
    back.
12. Only reports of an endpoint's own jobs change its run of failures.
13. Draining and resuming an endpoint never takes away time that it has served toward being
    forgiven.
14. An endpoint that has earned an ejection never counts as healthy again until one of its jobs
    succeeds, or I remove it and add it again.
15. An ejection only begins if the endpoint has failed the number of jobs that I set since its latest
    success.
16. A job never goes to an endpoint that's full.
17. I'm told busy only if some eligible endpoint is full and no healthy one has room, and then no
    work is assigned.
18. A job overflows only if every eligible member of the tier that was drawn is full. It's offered
    to the tiers in order. Each that can't be drawn, and only has room on failing members, takes 1%
    until none is left. The first that has a healthy endpoint with room takes the rest.
19. Changing a weight or a limit keeps the endpoint's jobs, counts, state, warm-up and record.
20. A job never goes to the endpoint that I asked to avoid while another in its tier could take it.
21. Avoiding an endpoint never changes its state, its warm-up or its record of failures and
    ejections.
22. A pick that names none to avoid makes the same choice as it did before one could be named, except
    where the rules on a failing tier's share and its overflow have changed since.
23. A program that adds the package as README.md says can be released, whatever its type of id.
24. Whenever a pick could be refused as busy, every tier that has an eligible endpoint with room has
    some chance of the job.

## Other rules
- A copy of a balancer takes reports of the jobs that were outstanding when it was made.
- The ejected share is of the endpoints that aren't draining, over all tiers, and is rounded down.
  So draining an endpoint, like removing one, can readmit another early.
- An endpoint that's removed and added again starts from zero. Removal gives up on its jobs, and
  late reports of them are ignored.
- Draining and ejected endpoints count as missing members of their tier, even once they're idle.
  Removed ones don't count at all.
- A tier with any healthy member has no 1% floor. So above a tier that can carry everything, a large
  one with very few of them can get less than one whose members are all failing.
- A run of failures goes by the order of the reports, and not by when the jobs were assigned or the
  times that you pass. So one late success of an old job makes a dead endpoint healthy, until it has
  failed a whole run again.
- Draining an ejected endpoint ends its ejection, so resuming it puts it straight back in service.
  Its record of ejections is kept, and only removal wipes that.
- Warmth doesn't affect who is drawn, only who wins.
- Each tier that has only failing members in service can carry its own 1%.
- A balancer has no name, so two mustn't be given both the same time and the same random number.
- An ejection that has run out ends at the next `pick` or `readmit_due`, or when another endpoint
  earns one. Warm-up starts then, and until then `status` still says that it's ejected.
- A failing endpoint is still in service, so that time counts toward `forgive_after`. A dead one
  that waits that long for its next job is ejected for `first_ejection` again.
- If `max_ejection` is shorter than `first_ejection`, every ejection lasts `first_ejection`.
- Times may arrive out of order. One from before an endpoint entered service counts as that moment.
- Draining a draining endpoint, or resuming one that isn't draining, changes nothing.
- To change an endpoint's priority, remove it and add it again.
- A candidate that's colder than its rival never wins a pair that it would lose if they were equally
  warm.
- Only the ratios of weights matter, so doubling all of them changes no endpoint's chance.
- A newcomer's share of an idle tier is its warmth's, as the ticket on weights says. Rounding used to
  add up to a thousandth of a full share, and that's the only change to chances without weights.
- A pick that's refused as busy still ends the ejections that have run out.
- A pattern that lists a `Status`'s fields has to include `weight` and `limit`, or end with `..`.
- A pick that avoids an endpoint whose ejection has run out readmits it, as any pick would, and then
  passes it over.
- A failing or cold endpoint with room "could take" a job, so it gets a retry ahead of a healthy, warm
  one that's avoided. That's so in a tier that takes overflow, too.
- No call takes a further parameter, even one with a default. A port that's made from a balancer's
  methods doesn't get their defaults, so its callers would stop building.
