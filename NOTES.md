# Notes

## Rules that must always hold
1. Work never goes to an endpoint that's draining, ejected, removed or full.
2. A refusal assigns no work, and its reason is true. I'm told that nothing is eligible only when
   that's so, and busy only if some eligible endpoint is full and no healthy one has room.
3. The ejected share never exceeds the fraction that I set, whatever I remove or drain.
4. An endpoint's outstanding count is its assignments minus its completions. Reporting a job twice
   changes nothing. Nor does reporting it to another balancer, unless that one made a pick with the
   same time and random number.
5. Of two candidates that are equally warm, the one with more jobs for its weight never gets the
   work.
6. Work moves between tiers in just two ways.
   - By failover. A lower tier is drawn only while every tier above it is short of healthy weight.
     A short tier keeps only the share that it can carry, while a lower one can take the rest.
   - By overflow, only if every eligible member of the tier that was drawn is full. The job is
     offered to the tiers in order. Each that can't be drawn, and only has room on failing members,
     takes 1% until none is left. The first that has a healthy endpoint with room takes the rest.
7. While any endpoint is healthy, a tier with no healthy member gets at most 1% of all picks.
8. Whenever a pick could be refused as busy, every tier that has an eligible endpoint with room has
   some chance of the job.
9. Only reports of an endpoint's own jobs change its run of failures. An ejection only begins if it
   has failed the number of jobs that I set since its latest success. From then on it never counts
   as healthy until one of its jobs succeeds, or I remove it and add it again, even if the cap had
   no room to eject it.
10. An ejection lasts until its time, unless the endpoint is drained or removed, or the cap needs it
    back.
11. Draining and resuming an endpoint never takes away time that it has served toward being
    forgiven.
12. Changing a weight or a limit keeps the endpoint's jobs, counts, state, warm-up and record.
13. A job never goes to the endpoint that I asked to avoid while another in its tier could take it.
    Avoiding it never changes its state, its warm-up or its record of failures and ejections.
14. The same calls, times and random numbers always give the same choices.
15. A program that adds the package as README.md says can be released, whatever its type of id.

## Other rules
- A copy of a balancer takes reports of the jobs that were outstanding when it was made.
- To change an endpoint's priority, remove it and add it again. It then starts from zero, and late
  reports of its old jobs are ignored.
- Draining a draining endpoint, or resuming one that isn't draining, changes nothing.
- Times may arrive out of order. One from before an endpoint entered service counts as that moment.
- Only the ratios of weights matter, so doubling all of them changes no endpoint's chance.
- A limit counts jobs from before an ejection or a drain, and lowering it takes no job away. A full
  endpoint's health, warm-up and forgiveness go on as usual.
- Draining and ejected endpoints count as missing members of their tier, even once they're idle.
  Removed ones don't count at all.
- A failing tier can carry 1% whatever the threshold, but one with any healthy member has no such
  floor. So above a tier that can carry everything, a large one with very few of them can get less
  than one whose members are all failing.
- A run of failures goes by the order of the reports, and not by when the jobs were assigned or the
  times that you pass. So one late success of an old job makes a dead endpoint healthy, until it has
  failed a whole run again.
- The cap on ejections is over all tiers together.
- An ejection that has run out ends at the next pick, even one that's refused or that avoids that
  endpoint. It also ends at `readmit_due`, or when another endpoint earns one. Warm-up starts then,
  and until then `status` still says that it's ejected.
- Draining an ejected endpoint keeps its record of ejections. Only removal wipes that.
- A failing endpoint is still in service. Its status is active, it doesn't count against the cap,
  and that time counts toward `forgive_after`. So a dead one that waits that long for its next job
  is ejected for `first_ejection` again.
- If `max_ejection` is shorter than `first_ejection`, every ejection lasts `first_ejection`.
- No call takes a further parameter, even one with a default. A port that's made from a balancer's
  methods doesn't get their defaults, so its callers would stop building.
