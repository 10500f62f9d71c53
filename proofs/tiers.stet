// Lemmas about how the tiers divide the rolls.

part of tiers

pub proof fn first_tier_takes_first_rolls<Id: Key + Copy + Owned>(
  tiers: Tiers<Id>,
  priority: Int,
  threshold: Int,
) {
  claim if every above: Int { above >= priority or tiers.eligible_weight(above) == 0 } {
    tiers.rolls_above(priority, threshold) == 0
  } by {
    prove every entry in tiers.by_priority.entries() {
      tiers.eligible_weight(entry.key) == entry.value.eligible()
    }
  }
}

pub proof fn full_tier_takes_all_rolls<Id: Key + Copy + Owned>(
  tiers: Tiers<Id>,
  threshold: Percent,
) {
  claim if any priority: Int { not tiers.is_short(priority, threshold) } {
    tiers.roll_count(threshold) == 1_000_000 and every share: Int {
      every healthy: Int {
        tiers.rolls_for(share, healthy, threshold)
          == if healthy > 0 { share } else if share > 0 { 10_000 } else { 0 }
      }
    }
  }
}

pub proof fn share_is_in_step(active: Int, healthy: Int, size: Int, threshold: Int, roll: Int) {
  require size >= 0, threshold >= 0

  claim if 10_000 <= roll < share_for(active, healthy, size, threshold) {
    roll * size * threshold < 1_000_000 * healthy * 100
  }
}

// The tiers are kept in order, so those above one are the ones that come before it.
proof fn above_means_before<Id: Key + Copy + Owned>(tiers: Tiers<Id>, at: Int, threshold: Int) {
  require 0 <= at < tiers.by_priority.entries().size

  claim tiers.rolls_above(tiers.by_priority.entries()[at].key, threshold)
    == tiers.rolls_of_first(at, threshold)

  entries = tiers.by_priority.entries()
  priority = entries[at].key
  prove every entry in entries[..at] { entry.key < priority }
  prove every entry in entries[at..] { entry.key >= priority }
  prove identical(entries, entries[..at] + entries[at..])
}

proof fn probes_above_come_before<Id: Key + Copy + Owned>(
  tiers: Tiers<Id>,
  at: Int,
  threshold: Int,
) {
  require 0 <= at < tiers.open.entries().size

  claim tiers.probes_above(tiers.open.entries()[at].key, threshold)
    == tiers.probes_among_first(at, threshold)

  entries = tiers.open.entries()
  priority = entries[at].key
  prove every entry in entries[..at] { entry.key < priority }
  prove every entry in entries[at..] { entry.key >= priority }
  prove identical(entries, entries[..at] + entries[at..])
}

proof fn shares_above_split<Id: Key + Copy + Owned>(tiers: Tiers<Id>, at: Int, threshold: Int) {
  require 0 <= at < tiers.by_priority.entries().size

  spec entry = tiers.by_priority.entries()[at]
  spec before = tiers.shares_of_first(at, threshold)
  spec after = tiers.shares_of_first(at + 1, threshold)

  claim after == before + entry.value.share(threshold)
  claim every priority: Int {
    above = tiers.shares_above(priority, threshold)
    if priority <= entry.key { above <= before } else { above >= after }
  } by {
    shares_above_one(tiers, at, priority, threshold)
  }
}

proof fn shares_above_one<Id: Key + Copy + Owned>(
  tiers: Tiers<Id>,
  at: Int,
  priority: Int,
  threshold: Int,
) {
  require 0 <= at < tiers.by_priority.entries().size

  spec entries = tiers.by_priority.entries()

  claim if priority <= entries[at].key {
    tiers.shares_above(priority, threshold) <= tiers.shares_of_first(at, threshold)
  } else {
    tiers.shares_above(priority, threshold) >= tiers.shares_of_first(at + 1, threshold)
  }

  if priority <= entries[at].key {
    prove every entry in entries[at..] { entry.key >= priority }
    prove identical(entries, entries[..at] + entries[at..])
  } else {
    prove every entry in entries[..at + 1] { entry.key < priority }
    prove identical(entries, entries[..at + 1] + entries[at + 1..])
  }
}

proof fn rolls_add_up<Id: Key + Copy + Owned>(
  entries: [Entry<Int, Tier<Id>>],
  threshold: Int,
  per_millionth: Int,
  per_failing_tier: Int,
) {
  claim entries.sum(entry => entry.value.rolls_at(threshold, per_millionth, per_failing_tier))
    == healthy_share_of(entries, threshold) * per_millionth
      + failing_count_of(entries) * per_failing_tier
}

proof fn tiers_take_all_rolls<Id: Key + Copy + Owned>(tiers: Tiers<Id>, threshold: Int) {
  spec taken = tiers.by_priority.entries().sum(entry => tiers.rolls_of(entry.value, threshold))

  claim taken
    == if tiers.is_stretched(threshold) {
      tiers.roll_count(threshold)
    } else {
      tiers.total_share(threshold)
    }

  rolls_add_up(
    tiers.by_priority.entries(),
    threshold,
    tiers.per_millionth(threshold),
    tiers.per_failing_tier(threshold),
  )
}

// A tier in service has a chance just when those above it can't carry everything.
pub proof fn chance_ends_with_the_work<Id: Key + Copy + Owned>(
  tiers: Tiers<Id>,
  priority: Int,
  threshold: Int,
) {
  require Int.min_value() <= priority <= Int.max_value()

  claim if tiers.is_probed(priority, threshold) { not tiers.can_be_drawn(priority, threshold) }
  claim if tiers.eligible_weight(priority) > 0
      and tiers.healthy_with_room(priority) == 0
      and tiers.tier(priority) is some(tier)
      and not tier.candidates.weights.is_empty() {
    tiers.is_probed(priority, threshold) or tiers.can_be_drawn(priority, threshold)
  }

  entries = tiers.by_priority.entries()
  tiers_take_all_rolls(tiers, threshold)
  prove tiers.shares_above(priority, threshold) <= tiers.total_share(threshold)
  if not tiers.is_stretched(threshold) {
    prove every entry in entries {
      tiers.rolls_of(entry.value, threshold) == entry.value.share(threshold)
    }
  }

  if tiers.eligible_weight(priority) > 0 { tier_in_service_takes_rolls(tiers, priority, threshold) }
}

proof fn tier_in_service_takes_rolls<Id: Key + Copy + Owned>(
  tiers: Tiers<Id>,
  priority: Int,
  threshold: Int,
) {
  require tiers.eligible_weight(priority) > 0

  spec entries = tiers.by_priority.entries()

  claim tiers.rolls_above(priority, threshold)
    < entries.sum(entry => tiers.rolls_of(entry.value, threshold))

  prove tiers.per_millionth(threshold) >= 1 and tiers.per_failing_tier(threshold) >= 1
  prove every entry in entries {
    tiers.rolls_of(entry.value, threshold) >= Int(entry.value.eligible() > 0)
  }

  found = entries.find_where(entry => entry.key == priority)
  if found is some(at) {
    above_means_before(tiers, at, threshold)
    prove entries[at..].sum(entry => tiers.rolls_of(entry.value, threshold)) > 0
  }
}

// What the walk through the tiers that have room knows when it comes to this one.
proof fn overflow_reaches<Id: Key + Copy + Owned>(
  tiers: Tiers<Id>,
  at: Int,
  threshold: Int,
  roll: Int,
) {
  require 0 <= at < tiers.open.entries().size
  require tiers.first_pass_on(at, threshold, roll)

  spec entry = tiers.open.entries()[at]
  spec probes = tiers.probes_among_first(at, threshold)
  spec is_probed = tiers.is_probed(entry.key, threshold)

  claim tiers.best_candidate(entry.key) == entry.value
  claim tiers.probes_among_first(at + 1, threshold) == probes + Int(is_probed)
  claim if (entry.value is :healthy and probes <= roll) or (is_probed and probes == roll) {
    tiers.takes_overflow(entry.key, threshold, roll)
  }

  claim if entry.value is not :healthy and (probes < roll or not is_probed) {
    tiers.first_pass_on(at + 1, threshold, roll)
  }

  probes_above_come_before(tiers, at, threshold)
  prove tiers.open.get(entry.key) == entry.value
  prove every above: Int { above >= entry.key or tiers.healthy_with_room(above) == 0 } by {
    prove tiers.open.get(above) == tiers.best_candidate(above)
  }
}

proof fn overflow_passes_all<Id: Key + Copy + Owned>(tiers: Tiers<Id>, threshold: Int, roll: Int) {
  require tiers.first_pass_on(tiers.open.entries().size, threshold, roll)

  claim tiers.refuses_overflow(threshold, roll)
}

proof fn one_more_tier<Id: Key + Copy + Owned>(tiers: Tiers<Id>, at: Int, threshold: Int) {
  require 0 <= at < tiers.by_priority.entries().size

  claim tiers.rolls_of_first(at + 1, threshold)
    == tiers.rolls_of_first(at, threshold)
      + tiers.rolls_of(tiers.by_priority.entries()[at].value, threshold)
}

proof fn rolls_are_fair<Id: Key + Copy + Owned>(tiers: Tiers<Id>, at: Int, threshold: Percent) {
  require 0 <= at < tiers.by_priority.entries().size

  spec tier = tiers.by_priority.entries()[at].value
  spec rolls = tiers.rolls_of(tier, threshold)

  claim rolls == 0 or tier.eligible() > 0
  claim tier.is_short(threshold) or rolls >= tiers.roll_count(threshold)
  claim if tier.healthy == 0 and any priority: Int { tiers.weight(priority, :healthy) > 0 } {
    rolls <= tiers.roll_count(threshold) / 100
  }

  prove if any priority: Int { tiers.weight(priority, :healthy) > 0 } {
    tiers.healthy_share(threshold) > 0
  }
}
