// Lemmas about how the tiers divide the rolls.

part of tiers

pub proof fn first_tier_takes_first_rolls<Id: Key + Copy + Owned>(
  tiers: Tiers<Id>,
  priority: Int,
  threshold: Int,
) {
  claim if every above: Int { above >= priority or tiers.eligible_weight(above) == 0 } {
    tiers.rolls_above(priority, threshold) == 0
  } by {
    prove every entry in tiers.by_priority.entries() {
      tiers.eligible_weight(entry.key) == entry.value.eligible()
    }
  }
}

pub proof fn full_tier_takes_all_rolls<Id: Key + Copy + Owned>(
  tiers: Tiers<Id>,
  threshold: Percent,
) {
  claim if any priority: Int { not tiers.is_short(priority, threshold) } {
    tiers.roll_count(threshold) == 1_000_000
  }
}

pub proof fn share_is_in_step(active: Int, healthy: Int, size: Int, threshold: Int, roll: Int) {
  require size >= 0, threshold >= 0

  claim if 10_000 <= roll < share_for(active, healthy, size, threshold) {
    roll * size * threshold < 1_000_000 * healthy * 100
  }
}

// The tiers are kept in order, so those above one are the ones that come before it.
proof fn above_means_before<Id: Key + Copy + Owned>(tiers: Tiers<Id>, at: Int, threshold: Int) {
  require 0 <= at < tiers.by_priority.entries().size

  claim tiers.rolls_above(tiers.by_priority.entries()[at].key, threshold)
    == tiers.rolls_of_first(at, threshold)

  entries = tiers.by_priority.entries()
  priority = entries[at].key
  prove every entry in entries[..at] { entry.key < priority }
  prove every entry in entries[at..] { entry.key >= priority }
  prove identical(entries, entries[..at] + entries[at..])
}
