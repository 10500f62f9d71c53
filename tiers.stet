// Groups endpoints by priority, and decides which group gets a job.

part proofs/tiers

import random
import sorted { Entry, SortedMap }
import ./settings { Percent }

// Shares of the work are counted in millionths.
const all_work = 1_000_000

// What a tier can carry when all of its eligible members are failing. Without some work, none of
// them could show that it has recovered.
const trickle = all_work / 100

// Healthy and failing endpoints are both eligible, but only healthy ones add to a tier's capacity.
pub type Standing = healthy | failing | sidelined

pub type Tier<Id: Key + Copy + Owned> {
  pub readonly eligible: Set<Id> = Set(),
  // Those of the eligible members that are failing.
  failing: Set<Id> = Set(),
  pub readonly sidelined: Set<Id> = Set(),
}
  claim every id in @failing { @eligible.has(id) }

pub type Tiers<Id: Key + Copy + Owned> { by_priority: SortedMap<Int, Tier<Id>> }
  claim @by_priority.is_valid()

pub fn Tiers.new() -> Tiers<Id> {
  claim every priority: Int {
    result.eligible_count(priority) == 0
      and result.failing_count(priority) == 0
      and result.sidelined_count(priority) == 0
  }

  Tiers { by_priority: SortedMap.new() }
}

// Adds an endpoint to a tier, or changes its standing there.
pub fn Tiers.put(edit self, priority: Int, id: Id, standing: Standing) {
  claim @has_eligible(priority, id) == (standing is not :sidelined)
    and @has_failing(priority, id) == (standing is :failing)
    and @has_sidelined(priority, id) == (standing is :sidelined)
  claim @differs_only_in(old self, priority, id)

  edit tier = @by_priority.get_or_insert(priority, Tier {})
  if standing is not :failing { tier.failing.swap_remove(id) }
  if standing is :sidelined {
    tier.eligible.swap_remove(id)
    tier.sidelined.add(id)
  } else {
    tier.sidelined.swap_remove(id)
    tier.eligible.add(id)
    if standing is :failing { tier.failing.add(id) }
  }
}

pub fn Tiers.remove(edit self, priority: Int, id: Id) {
  claim not @has_eligible(priority, id)
    and not @has_failing(priority, id)
    and not @has_sidelined(priority, id)
  claim @differs_only_in(old self, priority, id)

  edit tier = @by_priority.get(priority) else return
  tier.failing.swap_remove(id)
  tier.eligible.swap_remove(id)
  tier.sidelined.swap_remove(id)
  proof pigeonhole(tier.failing.keys(), each => each, tier.eligible.keys())
  if tier.eligible.is_empty() and tier.sidelined.is_empty() { _ = @by_priority.remove(priority) }
}

// Draws a tier that has an eligible endpoint, if there is one. Each takes the share that it can
// carry, and leaves the rest to those below it. If together they can't carry everything, the work
// is divided in proportion to what they can.
pub fn Tiers.draw(self, threshold: Percent, edit rng: random.Rng) -> read Entry<Int, Tier<Id>>? {
  claim if result is some(tier) {
    identical(@by_priority.get(tier.key), some(tier.value)) and tier.value.eligible.size > 0
  }

  claim if result is none {
    every priority: Int {
      every id: Id { not @has_eligible(priority, id) }
    }
  }

  claim if result is some(tier) {
    every priority: Int {
      if priority < tier.key { @is_short(priority, threshold) }
    }
  }

  // The roll is one of those that the tier takes.
  claim if result is some(tier) {
    0
      <= next_roll(old rng, @roll_count(threshold)) - @rolls_above(tier.key, threshold)
      < tier.value.share(threshold)
  }

  claim if result is not none { identical(rng, after_roll(old rng, @roll_count(threshold))) }

  // While some tier can carry everything, one with no healthy member gets at most 1% of the rolls.
  claim if result is some(tier) and tier.value.failing.size == tier.value.eligible.size {
    if any priority: Int { not @is_short(priority, threshold) } {
      @is_one_in_a_hundred(old rng, tier.key, threshold)
    }
  }

  total = @total_capacity(threshold)
  if total == 0 { return none }

  var roll = rng.below(total)
  spec first_roll = roll
  for entry in @by_priority.iter() {
    invariant roll
      == first_roll - @rolls_of_first(@by_priority.entries().size - _rest.entries().size, threshold)

    // A tier that can carry everything takes any roll, so those that were passed are short.
    invariant every passed in @by_priority.entries()[
      ..@by_priority.entries().size - _rest.entries().size
    ] {
      passed.value.is_short(threshold)
    }

    share = entry.value.capacity(threshold)
    if roll < share {
      proof above_means_before(
        self,
        @by_priority.entries().size - _rest.entries().size - 1,
        threshold,
      )
      return entry
    }

    roll -= share
  }

  // The roll is below the tiers' total capacity.
  never
}

// The share of the work that all of the tiers can carry.
fn Tiers.total_capacity(self, threshold: Percent) -> Int {
  claim 0 <= result <= all_work
  claim result == @roll_count(threshold)
  claim if result == 0 {
    every entry in @by_priority.entries() { entry.value.eligible.size == 0 }
  }

  claim result == all_work
    or every entry in @by_priority.entries() { entry.value.is_short(threshold) }

  var total = 0
  for entry in @by_priority.iter() {
    invariant total
      == @rolls_of_first(@by_priority.entries().size - _rest.entries().size, threshold)

    total += entry.value.capacity(threshold)
    if total >= all_work { return all_work }
  }

  total
}

// The share of the work that a tier can carry. That's all of it down to the threshold, and below
// there it shrinks in step with the healthy members, so that each one's load stops growing.
fn Tier.capacity(self, threshold: Percent) -> Int {
  claim 0 <= result <= all_work
  claim result == @share(threshold)
  claim (result == 0) == (@eligible.size == 0)
  claim if @failing.size == @eligible.size { result * 100 <= all_work }
  claim (result < all_work) == @is_short(threshold)

  proof pigeonhole(@failing.keys(), id => id, @eligible.keys())
  if @eligible.is_empty() { return 0 }
  if @failing.size == @eligible.size { return trickle }
  healthy = i128(@eligible.size - @failing.size) * 100
  needed = i128(@eligible.size + @sidelined.size) * threshold
  if healthy >= needed { return all_work }

  // The last healthy member of a huge tier mustn't be rounded away.
  max(Int(healthy * all_work / needed), 1)
}

// The claims above are written in terms of these definitions.

spec fn Tier.is_short(self, threshold: Int) -> Bool {
  healthy = @eligible.size - @failing.size
  healthy == 0 or healthy * 100 < (@eligible.size + @sidelined.size) * threshold
}

pub spec fn Tiers.is_short(self, priority: Int, threshold: Int) -> Bool {
  if @by_priority.get(priority) is some(tier) { tier.is_short(threshold) } else { true }
}

// The millionths of the work that a tier of `size` members can carry, as README.md gives them.
pub spec fn share_for(active: Int, healthy: Int, size: Int, threshold: Int) -> Int {
  claim 0 <= result <= 1_000_000

  if active == 0 { return 0 }
  if healthy <= 0 { return 10_000 }
  if healthy * 100 >= size * threshold { return 1_000_000 }
  max(healthy * 100 * 1_000_000 / (size * threshold), 1)
}

pub spec fn Tier.share(self, threshold: Int) -> Int {
  claim 0 <= result <= 1_000_000

  share_for(
    @eligible.size,
    @eligible.size - @failing.size,
    @eligible.size + @sidelined.size,
    threshold,
  )
}

// The tiers divide the rolls among them in order, each taking as many as its share. This is how
// many are taken before a tier's turn.
pub spec fn Tiers.rolls_above(self, priority: Int, threshold: Int) -> Int {
  @by_priority.entries()
    .sum(entry => if entry.key < priority { entry.value.share(threshold) } else { 0 })
}

// There are a million rolls, or as many as the tiers take if that's fewer.
pub spec fn Tiers.roll_count(self, threshold: Int) -> Int {
  min(@by_priority.entries().sum(entry => entry.value.share(threshold)), 1_000_000)
}

// Whether the generator's next roll is among the hundredth of all rolls that come just after those
// of the tiers above this one. Which rolls those are doesn't depend on the generator.
pub spec fn Tiers.is_one_in_a_hundred(
  self,
  rng: random.Rng,
  priority: Int,
  threshold: Percent,
) -> Bool {
  0 <= next_roll(rng, 1_000_000) - @rolls_above(priority, threshold) < 10_000
}

// The generator's next number below `count`, each of which is equally likely.
pub spec fn next_roll(rng: random.Rng, count: Int) -> Int {
  var next = rng
  next.below(count.clamp(1, 1_000_000))
}

pub spec fn after_roll(rng: random.Rng, count: Int) -> random.Rng {
  var next = rng
  _ = next.below(count.clamp(1, 1_000_000))
  next
}

// A tier keeps its eligible members in an order, and this is the one at a position.
pub spec fn Tiers.eligible_at(self, priority: Int, at: Int) -> Id? {
  tier = @by_priority.get(priority) else return none
  if 0 <= at < tier.eligible.size { tier.eligible.key_at(at) } else { none }
}

spec fn Tiers.rolls_of_first(self, count: Int, threshold: Int) -> Int {
  @by_priority.entries().first_items(count).sum(entry => entry.value.share(threshold))
}

pub spec fn Tiers.has_eligible(self, priority: Int, id: Id) -> Bool {
  @by_priority.get(priority) is some(tier) and tier.eligible.has(id)
}

pub spec fn Tiers.has_failing(self, priority: Int, id: Id) -> Bool {
  @by_priority.get(priority) is some(tier) and tier.failing.has(id)
}

pub spec fn Tiers.has_sidelined(self, priority: Int, id: Id) -> Bool {
  @by_priority.get(priority) is some(tier) and tier.sidelined.has(id)
}

pub spec fn Tiers.eligible_count(self, priority: Int) -> Int {
  if @by_priority.get(priority) is some(tier) { tier.eligible.size } else { 0 }
}

pub spec fn Tiers.failing_count(self, priority: Int) -> Int {
  if @by_priority.get(priority) is some(tier) { tier.failing.size } else { 0 }
}

pub spec fn Tiers.sidelined_count(self, priority: Int) -> Int {
  if @by_priority.get(priority) is some(tier) { tier.sidelined.size } else { 0 }
}

// Nothing has changed but where one endpoint stands in one tier.
pub spec fn Tiers.differs_only_in(self, before: Tiers<Id>, priority: Int, id: Id) -> Bool {
  gained_eligible = Int(@has_eligible(priority, id)) - Int(before.has_eligible(priority, id))
  gained_failing = Int(@has_failing(priority, id)) - Int(before.has_failing(priority, id))
  gained_sidelined = Int(@has_sidelined(priority, id)) - Int(before.has_sidelined(priority, id))
  every at: Int {
    @eligible_count(at)
        == before.eligible_count(at) + (if at == priority { gained_eligible } else { 0 })
      and @failing_count(at)
        == before.failing_count(at) + (if at == priority { gained_failing } else { 0 })
      and @sidelined_count(at)
        == before.sidelined_count(at) + (if at == priority { gained_sidelined } else { 0 })
      and every other: Id {
        if at != priority or other != id {
          @has_eligible(at, other) == before.has_eligible(at, other)
            and @has_failing(at, other) == before.has_failing(at, other)
            and @has_sidelined(at, other) == before.has_sidelined(at, other)
        }
      }
  }
}
