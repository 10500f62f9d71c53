// Lemmas for the balancer's claims.

part of twochoice

proof fn rolls_spare_first_tier<Id: Key + Copy + Owned>(
  balancer: Balancer<Id>,
  id: Id,
  random_number: u64,
) {
  require balancer.rolls_tier_of(id, random_number)

  claim balancer.spares_first_tier(id, random_number)

  if balancer.roster.members.get(id) is some(member) {
    threshold = balancer.settings.failover_percent
    prove every priority: Int {
      balancer.is_short(priority) == balancer.roster.tiers.is_short(priority, threshold)
    }

    tiers.full_tier_takes_all_rolls(balancer.roster.tiers, threshold)
    tiers.first_tier_takes_first_rolls(balancer.roster.tiers, member.priority, threshold)
    tiers.share_is_in_step(
      balancer.eligible_in_tier(member.priority),
      balancer.healthy_in_tier(member.priority),
      balancer.weight_of_tier(member.priority),
      threshold,
      tiers.next_roll(random.new(random_number), 1_000_000),
    )
  }
}
