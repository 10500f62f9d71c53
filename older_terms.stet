// Names that the balancer's own claims no longer use. Callers' claims may, so each keeps its
// meaning.

part of twochoice

pub spec fn Balancer.can_draw(self, priority: Int) -> Bool { @has_chance(priority) }

pub spec fn Balancer.limits_failing_tier_of(self, id: Id, random_number: u64) -> Bool {
  @keeps_one_percent_rule(id, random_number)
}

pub spec fn Balancer.rolls_tier_of(self, id: Id, random_number: u64) -> Bool {
  @roster.members.get(id) is some(member) and @rolls_tier(member.priority, random_number)
}

pub spec fn Balancer.may_draw_tier_of(self, id: Id, random_number: u64) -> Bool {
  @roster.members.get(id) is some(member)
    and @keeps_one_percent_of_draw(member.priority, random_number)
}

pub spec fn Balancer.draws_tier_of(self, id: Id, random_number: u64) -> Bool {
  @is_short_above(id)
    and @rolls_tier_of(id, random_number)
    and @spares_first_tier(id, random_number)
    and @may_draw_tier_of(id, random_number)
}
