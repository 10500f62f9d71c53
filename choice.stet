// Draws two candidates, and decides between them.

import random
import ./settings { Warmth }

// A job is split into this many parts, so that a random piece of one can be added to a load.
const parts_per_job = 1000

pub data Load { outstanding: Size, warmth: Warmth }

// Returns two positions below `size`, which differ unless there's only one.
pub fn draw_two(size: Size, edit rng: random.Rng) -> (Int, Int) {
  require size > 0

  claim 0 <= result.0 < size and 0 <= result.1 < size
  claim size == 1 or result.0 != result.1
  claim result == next_two(old rng, size)

  if size == 1 { return (0, 0) }
  first = rng.below(size)
  other = rng.below(size - 1)
  (first, if other < first { other } else { other + 1 })
}

// Compares outstanding work divided by warmth, after adding a random piece of one job to each side.
// That piece is what warms up an idle pool: without it, idle endpoints would all tie at 0, and a
// newcomer would get a full share at once. It's less than a job, so between endpoints that are
// equally warm it only breaks ties.
pub fn is_lighter(a: Load, b: Load, edit rng: random.Rng) -> Bool {
  claim if result { may_beat(a.outstanding, a.warmth, b.outstanding, b.warmth) }
  claim if not result { may_beat(b.outstanding, b.warmth, a.outstanding, a.warmth) }

  a_parts = i128(a.outstanding) * parts_per_job + rng.below(parts_per_job)
  b_parts = i128(b.outstanding) * parts_per_job + rng.below(parts_per_job)
  a_parts * b.warmth < b_parts * a.warmth
}

// The generator's next number is the first position, and the one after that counts through the
// others. So every pair of different positions is equally likely.
pub spec fn next_two(rng: random.Rng, size: Size) -> (Int, Int) {
  if size < 2 { return (0, 0) }
  var next = rng
  first = next.below(size)
  rank = next.below(size - 1)
  (first, rank + Int(rank >= first))
}

// For its warmth, the winner has less work than the loser would have with one more job. If they're
// equally warm, that means that it has no more than the loser.
pub spec fn may_beat(jobs: Int, warmth: Int, loser_jobs: Int, loser_warmth: Int) -> Bool {
  jobs * loser_warmth < (loser_jobs + 1) * warmth
    and if warmth == loser_warmth { jobs <= loser_jobs }
}
