// Groups endpoints by priority, and decides which group gets a job.

part proofs/tiers

import random
import sorted { Entry, SortedMap }
import ./settings { Percent, Weight }
import ./urn { Urn }

// Shares of the work are counted in millionths.
const all_work = 1_000_000

// What a tier can carry when all of its eligible members are failing. Without some work, none of
// them could show that it has recovered.
const trickle = all_work / 100

// Healthy and failing endpoints are both eligible, but only healthy ones add to a tier's capacity.
pub type Standing = healthy | failing | sidelined

// What a tier needs to know about one of its members.
pub data Seat { standing: Standing, weight: Weight, has_room: Bool }

pub type Tier<Id: Key + Copy + Owned> {
  // The weight of its members of each standing.
  healthy: Size = 0,
  failing: Size = 0,
  sidelined: Size = 0,
  // How many of its healthy members have room.
  healthy_with_room: Size = 0,
  // Its eligible members that have room.
  pub readonly candidates: Urn<Id> = Urn.new(),
}

pub type Tiers<Id: Key + Copy + Owned> {
  by_priority: SortedMap<Int, Tier<Id>>,
  // The priorities of the tiers that can take overflow, so that full ones needn't be searched.
  open: SortedMap<Int, ()>,
}
  claim @by_priority.is_valid() and @open.is_valid()
  claim every priority: Int { @open.has(priority) == (@healthy_with_room(priority) > 0) }

pub fn Tiers.new() -> Tiers<Id> {
  claim every priority: Int { result.tier(priority) is none }

  Tiers { by_priority: SortedMap.new(), open: SortedMap.new() }
}

// Changes an endpoint's seat in its tier. It has none before it's added, or after it's removed.
internal fn Tiers.reseat(edit self, priority: Int, id: Id, from: Seat?, to: Seat?) {
  proved require every standing: Standing {
    weight_as(from, standing) <= @weight(priority, standing) <= 1 << 55
  }

  proved require Int(takes_overflow(from)) <= @healthy_with_room(priority) <= 1 << 55

  claim every at: Int {
    @healthy_with_room(at) - (old self).healthy_with_room(at)
      == if at == priority { Int(takes_overflow(to)) - Int(takes_overflow(from)) } else { 0 }
  }

  claim every at: Int {
    every standing: Standing {
      @weight(at, standing) - (old self).weight(at, standing)
        == if at == priority { weight_as(to, standing) - weight_as(from, standing) } else { 0 }
    }
  }

  claim every at: Int {
    every other: Id {
      @drawing_weight(at, other)
        == if at == priority and other == id {
          drawing_weight_of(to)
        } else {
          (old self).drawing_weight(at, other)
        }
    }
  }

  edit tier = @by_priority.get_or_insert(priority, Tier {})
  was_open = tier.healthy_with_room > 0
  tier.reseat(id, from, to)
  is_open = tier.healthy_with_room > 0
  is_empty = tier.is_empty()
  spec reseated = tier

  prove @by_priority.is_valid()
  prove identical(@by_priority.get(priority), some(reseated))

  if is_empty { _ = @by_priority.remove(priority) }

  prove @by_priority.is_valid()
  prove if is_empty {
    @by_priority.get(priority) is none
  } else {
    identical(@by_priority.get(priority), some(reseated))
  }

  prove every at: Int {
    at == priority or identical(@by_priority.get(at), (old @by_priority).get(at))
  }

  if is_open != was_open { set_open(edit @open, priority, is_open) }
}

fn set_open(edit open: SortedMap<Int, ()>, priority: Int, is_open: Bool) {
  proved require open.is_valid()

  claim open.is_valid()
  claim every at: Int {
    open.has(at) == if at == priority { is_open } else { (old open).has(at) }
  }

  _ = if is_open { open.put(priority, ()) } else { open.remove(priority) }
}

fn Tier.reseat(edit self, id: Id, from: Seat?, to: Seat?) {
  proved require weight_as(from, :healthy) <= @healthy <= 1 << 55
  proved require weight_as(from, :failing) <= @failing <= 1 << 55
  proved require weight_as(from, :sidelined) <= @sidelined <= 1 << 55
  proved require Int(takes_overflow(from)) <= @healthy_with_room <= 1 << 55

  claim @healthy == old @healthy + weight_as(to, :healthy) - weight_as(from, :healthy)
  claim @failing == old @failing + weight_as(to, :failing) - weight_as(from, :failing)
  claim @sidelined == old @sidelined + weight_as(to, :sidelined) - weight_as(from, :sidelined)
  claim @healthy_with_room
    == old @healthy_with_room + Int(takes_overflow(to)) - Int(takes_overflow(from))
  claim @candidates.weights.get(id) == drawing_weight_of(to)
  claim every other: Id {
    other == id or @candidates.weights.get(other) == (old @candidates).weights.get(other)
  }

  @healthy += weight_as(to, :healthy) - weight_as(from, :healthy)
  @failing += weight_as(to, :failing) - weight_as(from, :failing)
  @sidelined += weight_as(to, :sidelined) - weight_as(from, :sidelined)
  @healthy_with_room += Int(takes_overflow(to)) - Int(takes_overflow(from))
  if drawing_weight_of(to) is some(weight) {
    @candidates.put(id, weight)
  } else {
    @candidates.remove(id)
  }
}

fn weight_as(seat: Seat?, standing: Standing) -> Int {
  if seat is some(taken) and taken.standing == standing { taken.weight } else { 0 }
}

// Returns none unless a member in this seat is a candidate.
fn drawing_weight_of(seat: Seat?) -> Weight? {
  taken = try seat
  if taken.standing is not :sidelined and taken.has_room { taken.weight } else { none }
}

fn takes_overflow(seat: Seat?) -> Bool {
  seat is some(taken) and taken.standing is :healthy and taken.has_room
}

fn Tier.is_empty(self) -> Bool {
  @healthy + @failing + @sidelined + @healthy_with_room == 0 and @candidates.weights.is_empty()
}

// Draws a tier that has an eligible endpoint, if there is one. Each takes the share that it can
// carry, and leaves the rest to those below it. If together they can't carry everything, the work
// is divided in proportion to what they can.
pub fn Tiers.draw(self, threshold: Percent, edit rng: random.Rng) -> read Entry<Int, Tier<Id>>? {
  claim if result is some(tier) {
    identical(@tier(tier.key), some(tier.value)) and tier.value.eligible() > 0
  }

  claim if result is none {
    every priority: Int { @eligible_weight(priority) == 0 }
  }

  claim if result is some(tier) {
    every priority: Int {
      if priority < tier.key { @is_short(priority, threshold) }
    }
  }

  // The roll is one of those that the tier takes.
  claim if result is some(tier) {
    0
      <= next_roll(old rng, @roll_count(threshold)) - @rolls_above(tier.key, threshold)
      < tier.value.share(threshold)
  }

  claim if result is not none { identical(rng, after_roll(old rng, @roll_count(threshold))) }

  // While any tier has a healthy member, one with none gets at most 1% of the rolls.
  claim if result is some(tier) and tier.value.healthy == 0 {
    if any priority: Int { @weight(priority, :healthy) > 0 } {
      @is_one_in_a_hundred(old rng, tier.key, threshold)
    }
  }

  total = @total_capacity(threshold)
  if total == 0 { return none }

  var roll = rng.below(total)
  spec first_roll = roll
  for entry in @by_priority.iter() {
    invariant roll
      == first_roll - @rolls_of_first(@by_priority.entries().size - _rest.entries().size, threshold)

    // A tier that can carry everything takes any roll, so those that were passed are short.
    invariant every passed in @by_priority.entries()[
      ..@by_priority.entries().size - _rest.entries().size
    ] {
      passed.value.is_short(threshold)
    }

    share = entry.value.capacity(threshold)
    if roll < share {
      proof above_means_before(
        self,
        @by_priority.entries().size - _rest.entries().size - 1,
        threshold,
      )
      return entry
    }

    roll -= share
  }

  // The roll is below the tiers' total capacity.
  never
}

// The most preferred tier that has a healthy member with room.
pub fn Tiers.first_open(self) -> (Int, read Tier<Id>)? {
  claim if result is some((priority, tier)) {
    identical(@tier(priority), some(tier)) and @healthy_with_room(priority) > 0
  }

  claim every other: Int {
    if @healthy_with_room(other) > 0 { result is some((priority, _)) and priority <= other }
  }

  priority = (try @open.first()).key
  (priority, @by_priority.get(priority) else never)
}

// The share of the work that all of the tiers can carry.
fn Tiers.total_capacity(self, threshold: Percent) -> Int {
  claim 0 <= result <= all_work
  claim result == @roll_count(threshold)
  claim if result == 0 {
    every entry in @by_priority.entries() { entry.value.eligible() == 0 }
  }

  claim result == all_work
    or every entry in @by_priority.entries() { entry.value.is_short(threshold) }

  var total = 0
  for entry in @by_priority.iter() {
    invariant total
      == @rolls_of_first(@by_priority.entries().size - _rest.entries().size, threshold)

    total += entry.value.capacity(threshold)
    if total >= all_work { return all_work }
  }

  total
}

// The share of the work that a tier can carry. That's all of it down to the threshold, and below
// there it shrinks in step with the healthy weight, so that each member's load stops growing.
fn Tier.capacity(self, threshold: Percent) -> Int {
  claim 0 <= result <= all_work
  claim result == @share(threshold)
  claim (result == 0) == (@eligible() == 0)
  claim if @healthy == 0 { result * 100 <= all_work }
  claim (result < all_work) == @is_short(threshold)

  if @healthy == 0 {
    return if @failing == 0 { 0 } else { trickle }
  }

  healthy = i128(@healthy) * 100
  needed = i128(@healthy + @failing + @sidelined) * threshold
  if healthy >= needed { return all_work }

  // The last healthy member of a huge tier mustn't be rounded away.
  max(Int(healthy * all_work / needed), 1)
}

// The claims above are written in terms of these definitions.

spec fn Tier.eligible(self) -> Int { @healthy + @failing }

spec fn Tier.is_short(self, threshold: Int) -> Bool {
  @healthy == 0 or @healthy * 100 < (@eligible() + @sidelined) * threshold
}

pub spec fn Tiers.is_short(self, priority: Int, threshold: Int) -> Bool {
  if @by_priority.get(priority) is some(tier) { tier.is_short(threshold) } else { true }
}

// The millionths of the work that a tier can carry, as README.md gives them. `active`, `healthy`
// and `size` are weights.
pub spec fn share_for(active: Int, healthy: Int, size: Int, threshold: Int) -> Int {
  claim 0 <= result <= 1_000_000

  if active == 0 { return 0 }
  if healthy <= 0 { return 10_000 }
  if healthy * 100 >= size * threshold { return 1_000_000 }
  max(healthy * 100 * 1_000_000 / (size * threshold), 1)
}

pub spec fn Tier.share(self, threshold: Int) -> Int {
  claim 0 <= result <= 1_000_000

  share_for(@eligible(), @healthy, @eligible() + @sidelined, threshold)
}

// The tiers divide the rolls among them in order, each taking as many as its share. This is how
// many are taken before a tier's turn.
pub spec fn Tiers.rolls_above(self, priority: Int, threshold: Int) -> Int {
  @by_priority.entries()
    .sum(entry => if entry.key < priority { entry.value.share(threshold) } else { 0 })
}

// There are a million rolls, or as many as the tiers take if that's fewer.
pub spec fn Tiers.roll_count(self, threshold: Int) -> Int {
  min(@by_priority.entries().sum(entry => entry.value.share(threshold)), 1_000_000)
}

// Whether the generator's next roll is among the hundredth of all rolls that come just after those
// of the tiers above this one. Which rolls those are doesn't depend on the generator.
pub spec fn Tiers.is_one_in_a_hundred(
  self,
  rng: random.Rng,
  priority: Int,
  threshold: Percent,
) -> Bool {
  count = @roll_count(threshold)
  0 <= next_roll(rng, count) - @rolls_above(priority, threshold) < count / 100
}

// The generator's next number below `count`, each of which is equally likely.
pub spec fn next_roll(rng: random.Rng, count: Int) -> Int {
  var next = rng
  next.below(count.clamp(1, 1_000_000))
}

pub spec fn after_roll(rng: random.Rng, count: Int) -> random.Rng {
  var next = rng
  _ = next.below(count.clamp(1, 1_000_000))
  next
}

spec fn Tiers.rolls_of_first(self, count: Int, threshold: Int) -> Int {
  @by_priority.entries().first_items(count).sum(entry => entry.value.share(threshold))
}

pub spec fn Tiers.tier(self, priority: Int) -> Tier<Id>? { @by_priority.get(priority) }

pub spec fn Tiers.weight(self, priority: Int, standing: Standing) -> Int {
  tier = @by_priority.get(priority) else return 0
  match standing {
    :healthy => tier.healthy
    :failing => tier.failing
    :sidelined => tier.sidelined
  }
}

pub spec fn Tiers.eligible_weight(self, priority: Int) -> Int {
  @weight(priority, :healthy) + @weight(priority, :failing)
}

pub spec fn Tiers.healthy_with_room(self, priority: Int) -> Int {
  if @by_priority.get(priority) is some(tier) { tier.healthy_with_room } else { 0 }
}

// This is none unless the endpoint is among that tier's candidates.
pub spec fn Tiers.drawing_weight(self, priority: Int, id: Id) -> Weight? {
  tier = @by_priority.get(priority) else return none
  tier.candidates.weights.get(id)
}
