// Groups endpoints by priority, and decides which group gets a job.

import random
import sorted { SortedMap }
import ./settings { Percent }

// Shares of the work are counted in millionths.
const all_work = 1_000_000

pub type Tier<Id: Key + Copy + Owned> {
  pub readonly eligible: Set<Id> = Set(),
  pub readonly sidelined: Set<Id> = Set(),
}

pub type Tiers<Id: Key + Copy + Owned> { by_priority: SortedMap<Int, Tier<Id>> }

pub fn Tiers.new() -> Tiers<Id> { Tiers { by_priority: SortedMap.new() } }

// Adds an endpoint to a tier, or changes whether it's eligible there.
pub fn Tiers.put(edit self, priority: Int, id: Id, is_eligible: Bool) {
  edit tier = @by_priority.get_or_insert(priority, Tier {})
  if is_eligible {
    tier.sidelined.swap_remove(id)
    tier.eligible.add(id)
  } else {
    tier.eligible.swap_remove(id)
    tier.sidelined.add(id)
  }
}

pub fn Tiers.remove(edit self, priority: Int, id: Id) {
  edit tier = @by_priority.get(priority) else return
  tier.eligible.swap_remove(id)
  tier.sidelined.swap_remove(id)
  if tier.eligible.is_empty() and tier.sidelined.is_empty() { _ = @by_priority.remove(priority) }
}

// Draws a tier that has an eligible endpoint, if there is one. Each takes the share that it can
// carry, and leaves the rest to those below it. If together they can't carry everything, the work
// is divided in proportion to what they can.
pub fn Tiers.draw(self, threshold: Percent, edit rng: random.Rng) -> read Tier<Id>? {
  total = @total_capacity(threshold)
  if total == 0 { return none }

  var roll = rng.below(total)
  for entry in @by_priority.iter() {
    share = entry.value.capacity(threshold)
    if roll < share { return entry.value }
    roll -= share
  }

  panic("the roll is below the tiers' total capacity")
}

// The share of the work that all of the tiers can carry.
fn Tiers.total_capacity(self, threshold: Percent) -> Int {
  var total = 0
  for entry in @by_priority.iter() {
    total += entry.value.capacity(threshold)
    if total >= all_work { return all_work }
  }

  total
}

// The share of the work that a tier can carry. That's all of it down to the threshold, and below
// there it shrinks in step with the eligible members, so that each one's load stops growing.
fn Tier.capacity(self, threshold: Percent) -> Int {
  if @eligible.is_empty() { return 0 }
  healthy = i128(@eligible.size) * 100
  needed = i128(@eligible.size + @sidelined.size) * threshold
  if healthy >= needed { return all_work }

  // The last eligible member of a huge tier mustn't be rounded away.
  max(Int(healthy * all_work / needed), 1)
}
