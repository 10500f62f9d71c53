// Lemmas about how the tiers divide the rolls.

part of tiers

// `Tiers.draw` uses these.

// Passing a tier adds its rolls to the loop's total.
proof fn one_more_tier<Id: Key + Copy + Owned>(tiers: Tiers<Id>, at: Int, threshold: Int) {
  require 0 <= at < tiers.by_priority.entries().size

  claim tiers.rolls_of_first(at + 1, threshold)
    == tiers.rolls_of_first(at, threshold)
      + tiers.rolls_of(tiers.by_priority.entries()[at].value, threshold)
}

// A tier that's out of service takes no rolls, and one that isn't short takes all that are left.
// One with no healthy member takes at most 1%, while another has one.
proof fn rolls_follow_health<Id: Key + Copy + Owned>(
  tiers: Tiers<Id>,
  at: Int,
  threshold: Percent,
) {
  require 0 <= at < tiers.by_priority.entries().size

  spec tier = tiers.by_priority.entries()[at].value
  spec rolls = tiers.rolls_of(tier, threshold)

  claim rolls == 0 or tier.eligible() > 0
  claim tier.is_short(threshold) or rolls >= tiers.roll_count(threshold)
  claim if tier.healthy == 0 and any priority: Int { tiers.weight(priority, :healthy) > 0 } {
    rolls <= tiers.roll_count(threshold) / 100
  }

  prove if any priority: Int { tiers.weight(priority, :healthy) > 0 } {
    tiers.healthy_share(threshold) > 0
  }
}

// Together the tiers take at least as many rolls as there are, so a draw always finds one.
proof fn tiers_take_all_rolls<Id: Key + Copy + Owned>(tiers: Tiers<Id>, threshold: Int) {
  spec taken = tiers.by_priority.entries().sum(entry => tiers.rolls_of(entry.value, threshold))

  claim taken
    == if tiers.is_stretched(threshold) {
      tiers.roll_count(threshold)
    } else {
      tiers.total_share(threshold)
    }

  rolls_add_up(tiers, tiers.by_priority.entries(), threshold)
}

// The induction for `tiers_take_all_rolls`, which counts healthy and failing tiers' rolls apart.
proof fn rolls_add_up<Id: Key + Copy + Owned>(
  tiers: Tiers<Id>,
  entries: [Entry<Int, Tier<Id>>],
  threshold: Int,
) {
  claim entries.sum(entry => tiers.rolls_of(entry.value, threshold))
    == healthy_share_of(entries, threshold) * tiers.per_millionth(threshold)
      + failing_count_of(entries) * tiers.per_failing_tier(threshold)
}

// The rest show that the first tier in service isn't overloaded, for `rolls_spare_first_tier`.

// Tiers that are out of service take no rolls ahead of it.
pub proof fn first_tier_takes_first_rolls<Id: Key + Copy + Owned>(
  tiers: Tiers<Id>,
  priority: Int,
  threshold: Int,
) {
  claim if every above: Int { above >= priority or tiers.eligible_weight(above) == 0 } {
    tiers.rolls_above(priority, threshold) == 0
  } by {
    prove every entry in tiers.by_priority.entries() {
      tiers.eligible_weight(entry.key) == entry.value.eligible()
    }
  }
}

// While some tier is healthy enough to carry everything, no share is stretched.
pub proof fn each_roll_is_a_millionth<Id: Key + Copy + Owned>(
  tiers: Tiers<Id>,
  threshold: Percent,
) {
  claim if any priority: Int { not tiers.is_short(priority, threshold) } {
    tiers.roll_count(threshold) == 1_000_000 and every share: Int {
      every healthy: Int {
        tiers.rolls_for(share, healthy, threshold)
          == if healthy > 0 { share } else if share > 0 { 10_000 } else { 0 }
      }
    }
  }
}

// Beyond the first 1%, a tier's share is no more than its health over the threshold.
pub proof fn share_is_in_step(active: Int, healthy: Int, size: Int, threshold: Int, roll: Int) {
  require size >= 0, threshold >= 0

  claim if 10_000 <= roll < share_for(active, healthy, size, threshold) {
    roll * size * threshold < 1_000_000 * healthy * 100
  }
}
