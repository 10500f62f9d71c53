// Lemmas about which tier takes a job that overflows.

part of tiers

// One step of `pass_failing_tiers`. If no earlier tier took the roll, this says whether the one at
// `at` takes it or passes it on.
proof fn overflow_reaches<Id: Key + Copy + Owned>(
  tiers: Tiers<Id>,
  at: Int,
  threshold: Int,
  roll: Int,
) {
  require 0 <= at < tiers.with_room.entries().size
  require tiers.first_pass_on(at, threshold, roll)

  spec entry = tiers.with_room.entries()[at]
  spec probes = tiers.probes_among_first(at, threshold)
  spec is_probed = tiers.is_probed(entry.key, threshold)

  claim tiers.best_candidate(entry.key) == entry.value
  claim tiers.probes_among_first(at + 1, threshold) == probes + Int(is_probed)
  claim if (entry.value is :healthy and probes <= roll) or (is_probed and probes == roll) {
    tiers.takes_overflow(entry.key, threshold, roll)
  }

  claim if entry.value is not :healthy and (probes < roll or not is_probed) {
    tiers.first_pass_on(at + 1, threshold, roll)
  }

  above_means_before(
    tiers.with_room,
    at,
    entry.key,
    other => Int(tiers.is_probed(other.key, threshold)),
  )
  prove tiers.with_room.get(entry.key) == entry.value
  prove every above: Int { above >= entry.key or tiers.healthy_with_room(above) == 0 } by {
    prove tiers.with_room.get(above) == tiers.best_candidate(above)
  }
}

// The end of that walk. Full tiers aren't in it, but they pass on every roll too.
proof fn overflow_passes_all<Id: Key + Copy + Owned>(tiers: Tiers<Id>, threshold: Int, roll: Int) {
  require tiers.first_pass_on(tiers.with_room.entries().size, threshold, roll)

  claim tiers.refuses_overflow(threshold, roll)
}

// One step of `last_drawn`. Its running total bounds the shares above every priority, whether or
// not a tier has that one.
proof fn shares_above_split<Id: Key + Copy + Owned>(tiers: Tiers<Id>, at: Int, threshold: Int) {
  require 0 <= at < tiers.by_priority.entries().size

  spec entry = tiers.by_priority.entries()[at]
  spec before = tiers.shares_of_first(at, threshold)
  spec after = tiers.shares_of_first(at + 1, threshold)

  claim after == before + entry.value.share(threshold)
  claim every priority: Int {
    above = tiers.shares_above(priority, threshold)
    if priority <= entry.key { above <= before } else { above >= after }
  } by {
    above_means_before(tiers.by_priority, at, priority, other => other.value.share(threshold))
  }
}

// A tier that only has room on failing members is either drawn or probed, and never both. That ties
// overflow, which goes by shares, to the draw, which goes by rolls.
pub proof fn chance_ends_with_the_work<Id: Key + Copy + Owned>(
  tiers: Tiers<Id>,
  priority: Int,
  threshold: Int,
) {
  require Int.min_value() <= priority <= Int.max_value()

  claim if tiers.is_probed(priority, threshold) { not tiers.can_be_drawn(priority, threshold) }
  claim if tiers.eligible_weight(priority) > 0
      and tiers.healthy_with_room(priority) == 0
      and tiers.tier(priority) is some(tier)
      and not tier.candidates.weights.is_empty() {
    tiers.is_probed(priority, threshold) or tiers.can_be_drawn(priority, threshold)
  }

  entries = tiers.by_priority.entries()
  tiers_take_all_rolls(tiers, threshold)
  prove tiers.shares_above(priority, threshold) <= tiers.total_share(threshold)
  if not tiers.is_stretched(threshold) {
    prove every entry in entries {
      tiers.rolls_of(entry.value, threshold) == entry.value.share(threshold)
    }
  }

  if tiers.eligible_weight(priority) > 0 { tier_in_service_takes_rolls(tiers, priority, threshold) }
}

// A tier in service takes at least one roll. So if the tiers can't carry everything, those above it
// leave it a chance.
proof fn tier_in_service_takes_rolls<Id: Key + Copy + Owned>(
  tiers: Tiers<Id>,
  priority: Int,
  threshold: Int,
) {
  require tiers.eligible_weight(priority) > 0

  spec entries = tiers.by_priority.entries()

  claim tiers.rolls_above(priority, threshold)
    < entries.sum(entry => tiers.rolls_of(entry.value, threshold))

  prove tiers.per_millionth(threshold) >= 1 and tiers.per_failing_tier(threshold) >= 1
  prove every entry in entries {
    tiers.rolls_of(entry.value, threshold) >= Int(entry.value.eligible() > 0)
  }

  found = entries.find_where(entry => entry.key == priority)
  if found is some(at) {
    above_means_before(
      tiers.by_priority,
      at,
      priority,
      entry => tiers.rolls_of(entry.value, threshold),
    )
    prove entries[at..].sum(entry => tiers.rolls_of(entry.value, threshold)) > 0
  }
}
