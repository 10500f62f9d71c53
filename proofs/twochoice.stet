// Lemmas for the balancer's claims. Most of them take what the tiers know, which is in terms of
// running totals, and restate it in terms of endpoints.

part of twochoice

// Drawing each tier by its share never overloads the first one's survivors.
proof fn rolls_spare_first_tier<Id: Key + Copy + Owned>(
  balancer: Balancer<Id>,
  id: Id,
  random_number: u64,
) {
  require balancer.roster.members.get(id) is some(chosen)
    and balancer.rolls_tier(chosen.priority, random_number)

  claim balancer.spares_first_tier(id, random_number)

  if balancer.roster.members.get(id) is some(member) {
    threshold = balancer.settings.failover_percent
    prove every priority: Int {
      balancer.is_short(priority) == balancer.roster.tiers.is_short(priority, threshold)
    }

    tiers.each_roll_is_a_millionth(balancer.roster.tiers, threshold)
    tiers.first_tier_takes_first_rolls(balancer.roster.tiers, member.priority, threshold)
    tiers.share_is_in_step(
      balancer.eligible_in_tier(member.priority),
      balancer.healthy_in_tier(member.priority),
      balancer.weight_of_tier(member.priority),
      threshold,
      tiers.next_roll(random.new(random_number), 1_000_000),
    )
  }
}

// A tier's totals give the same health and rolls as adding up its members does. So the claims of
// `Tiers.draw` carry over to a pick.
proof fn tier_agrees_with_members<Id: Key + Copy + Owned>(balancer: Balancer<Id>, priority: Int) {
  spec threshold = balancer.settings.failover_percent

  claim balancer.healthy_in_tier(priority) == balancer.roster.tiers.weight(priority, :healthy)
  claim balancer.eligible_in_tier(priority) == balancer.roster.tiers.eligible_weight(priority)
  claim if balancer.roster.tiers.tier(priority) is some(tier) {
    balancer.roster.tiers.rolls_for(
      balancer.share_of(priority),
      balancer.healthy_in_tier(priority),
      threshold,
    ) == balancer.roster.tiers.rolls_of(tier, threshold)
  }

  claim every other: Int {
    balancer.healthy_in_tier(other) == balancer.roster.tiers.weight(other, :healthy)
  }

  claim every other: Int {
    balancer.is_short(other) == balancer.roster.tiers.is_short(other, threshold)
  }
}

// An active endpoint keeps its tier in service. So if no tier can be drawn, none is active.
proof fn active_member_adds_weight<Id: Key + Copy + Owned>(balancer: Balancer<Id>, id: Id) {
  claim if balancer.roster.is_active(id) {
    balancer.roster.tiers.eligible_weight(balancer.roster.members[id].priority) > 0
  }

  if balancer.roster.is_active(id) {
    tier_agrees_with_members(balancer, balancer.roster.members[id].priority)
  }
}

// A healthy endpoint with room shows in its tier's count, so overflow can't pass it by.
proof fn healthy_room_is_counted<Id: Key + Copy + Owned>(balancer: Balancer<Id>, id: Id) {
  claim if balancer.is_healthy_with_room(id) {
    balancer.roster.tiers.healthy_with_room(balancer.roster.members[id].priority) > 0
  }
}

// If the drawn tier has no candidate, it has active members and all are full. That's what allows a
// pick to overflow, or to be refused as busy.
proof fn tier_with_no_candidate_is_full<Id: Key + Copy + Owned>(
  balancer: Balancer<Id>,
  priority: Int,
  random_number: u64,
) {
  require balancer.rolls_tier(priority, random_number), balancer.eligible_in_tier(priority) > 0
  require balancer.roster.tiers.tier(priority) is some(tier) and tier.candidates.weights.is_empty()

  claim balancer.draws_full_tier(random_number)
  claim any id: Id { balancer.roster.is_active(id) and balancer.is_full(id) }

  prove every id: Id {
    if balancer.roster.is_in_tier(id, priority) and balancer.roster.is_active(id) {
      balancer.is_full(id)
    }
  } by {
    prove balancer.roster.tiers.drawing_weight(priority, id) is none
  }

  roster = balancer.roster
  found = roster.members.values()
    .find_where(member => member.priority == priority and member.state is :active(_))

  prove found is not none
  if found is some(at) {
    active = roster.members.key_at(at)
    prove identical(roster.members.get(active), some(roster.members.values()[at]))
    prove roster.is_in_tier(active, priority) and roster.is_active(active)
  }
}

// The tier that `Tiers.overflow` returns has a candidate, and giving the job to any of its members
// keeps the rules on overflow and on the 1%.
proof fn tier_takes_overflow<Id: Key + Copy + Owned>(
  balancer: Balancer<Id>,
  priority: Int,
  random_number: u64,
) {
  require balancer.draws_full_tier(random_number)
  require balancer.roster.tiers.takes_overflow(
    priority,
    balancer.settings.failover_percent,
    tiers.overflow_roll(random_number),
  )

  claim balancer.roster.tiers.tier(priority) is some(tier)
    and not tier.candidates.weights.is_empty()
  claim every id: Id {
    if balancer.roster.is_in_tier(id, priority) {
      balancer.overflows_to(id, random_number)
        and balancer.keeps_one_percent_rule(id, random_number)
    }
  }

  tiers.chance_ends_with_the_work(
    balancer.roster.tiers, priority, balancer.settings.failover_percent,
  )
  roster = balancer.roster
  found = roster.members.values().find_where(member => {
    member.priority == priority
      and member.stands_as(:healthy, roster.failures_to_eject)
      and member.has_room()
  })

  prove (found is not none) == (roster.healthy_with_room(priority) > 0)
  if found is some(at) {
    healthy = roster.members.key_at(at)
    prove identical(roster.members.get(healthy), some(roster.members.values()[at]))
    prove roster.is_in_tier(healthy, priority) and balancer.is_healthy_with_room(healthy)
    prove roster.tiers.drawing_weight(priority, healthy) is not none
  }

  prove every id: Id {
    if balancer.is_healthy_with_room(id) {
      balancer.roster.members[id].priority >= priority + Int(found is none)
    }
  } by {
    healthy_room_is_counted(balancer, id)
  }

  prove (found is not none) == any other: Id {
    roster.is_in_tier(other, priority) and balancer.is_healthy_with_room(other)
  }

  prove (found is not none) == (roster.tiers.healthy_with_room(priority) > 0)
  prove found is none or balancer.healthy_in_tier(priority) > 0
  prove every id: Id {
    if roster.is_in_tier(id, priority) { balancer.overflows_to(id, random_number) }
  }
}

// Whether a pick is refused is settled before it looks at the endpoint to avoid.
proof fn avoiding_causes_no_refusal<Id: Key + Copy + Owned>(
  balancer: Balancer<Id>,
  avoid: Id?,
  now: MonotonicTime,
  random_number: u64,
) {
  claim (balancer.choose(avoid, now, random_number) is none) == balancer.refuses(now, random_number)
}

// The cap that the roster's running counts keep is the one that the balancer claims of its members.
proof fn counts_keep_cap<Id: Key + Copy + Owned>(roster: Roster<Id>, pool_size: Int, percent: Int) {
  require pool_size == roster.members.size - roster.draining
  require roster.ejected * 100 <= pool_size * percent

  claim roster.members.values().count(member => member.state is :ejected(_)) * 100
    <= roster.members.values().count(member => member.state is not :draining) * percent
}

// If no tier takes the overflow, no healthy endpoint has room, and each tier with room had a chance
// of the job. That's what a refusal as busy promises.
proof fn refusal_leaves_chances<Id: Key + Copy + Owned>(
  balancer: Balancer<Id>,
  random_number: u64,
) {
  require balancer.roster.tiers.refuses_overflow(
    balancer.settings.failover_percent,
    tiers.overflow_roll(random_number),
  )

  claim every id: Id { not balancer.is_healthy_with_room(id) } by {
    healthy_room_is_counted(balancer, id)
  }

  claim balancer.shuts_out_no_tier(random_number)

  prove every id: Id {
    if balancer.roster.is_active(id) and not balancer.is_full(id) {
      priority = balancer.roster.members[id].priority
      balancer.has_chance(priority)
        or balancer.probes_above(priority) < tiers.overflow_roll(random_number)
    }
  } by {
    if balancer.roster.is_active(id) and not balancer.is_full(id) {
      priority = balancer.roster.members[id].priority
      active_member_adds_weight(balancer, id)
      prove balancer.roster.tiers.drawing_weight(priority, id) is not none
      tiers.chance_ends_with_the_work(
        balancer.roster.tiers, priority, balancer.settings.failover_percent,
      )
    }
  }
}
