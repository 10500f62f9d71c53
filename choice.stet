// Decides between two candidates.

import random
import ./settings { Warmth, Weight }

// A job is split into this many parts, so that a random piece of one can be added to a load.
const parts_per_job = 1_000_000_000

pub data Load { outstanding: Size, weight: Weight, warmth: Warmth }

// The favorite is the one with fewer jobs for its weight, or the first drawn if they tie. It wins
// unless it's held back for being the colder.
pub fn first_wins(first: Load, second: Load, edit rng: random.Rng) -> Bool {
  claim if result { may_beat(first, second, true) } else { may_beat(second, first, false) }

  if first.jobs_against(second) <= second.jobs_against(first) {
    not is_held_back(first, second, edit rng)
  } else {
    is_held_back(second, first, edit rng)
  }
}

// Its jobs for its weight, times both weights so that nothing is rounded.
fn Load.jobs_against(self, rival: Load) -> i128 { i128(@outstanding) * rival.weight }

// Compares loads divided by warmth, after adding a random piece of one of the favorite's jobs to
// each. That piece is what warms up an idle pool: without it, idle endpoints would all tie at 0,
// and a newcomer would get a full share at once.
fn is_held_back(favorite: Load, rival: Load, edit rng: random.Rng) -> Bool {
  claim if result {
    favorite.warmth < rival.warmth and is_within_a_job(rival, favorite)
  }

  claim if not result and favorite.warmth < rival.warmth { is_within_a_job(favorite, rival) }

  if favorite.warmth >= rival.warmth { return false }
  own_jobs = favorite.jobs_against(rival)
  rival_jobs = rival.jobs_against(favorite)
  var own_piece = rng.below(parts_per_job), rival_piece = rng.below(parts_per_job)

  // A tie has been settled already, so the pieces mustn't settle it again. With the smaller one, an
  // idle newcomer keeps just its warmth's part of the jobs for which it's drawn first.
  if own_jobs == rival_jobs and own_piece > rival_piece { swap(edit own_piece, edit rival_piece) }
  own_parts = own_jobs * parts_per_job + own_piece * rival.weight
  rival_parts = rival_jobs * parts_per_job + rival_piece * rival.weight
  own_parts * rival.warmth > rival_parts * favorite.warmth
}

// Unless the winner is the warmer, it has fewer jobs for its weight, or as many and was drawn
// first.
pub spec fn may_beat(winner: Load, loser: Load, was_first: Bool) -> Bool {
  lead = loser.outstanding * winner.weight - winner.outstanding * loser.weight
  is_within_a_job(winner, loser)
    and if winner.warmth <= loser.warmth { lead > 0 or (lead == 0 and was_first) }
}

// For its weight and warmth, the winner has less work than the loser would have if its load rose by
// as much as one job adds to the colder one's.
spec fn is_within_a_job(winner: Load, loser: Load) -> Bool {
  one_job = if winner.warmth < loser.warmth { loser.weight } else { winner.weight }
  winner.outstanding * loser.weight * loser.warmth
    < (loser.outstanding * winner.weight + one_job) * winner.warmth
}
