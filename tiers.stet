// Groups endpoints by priority. This file keeps each tier's seats. failover.stet draws a tier for a
// job, and overflow.stet finds another if that one is full.

part failover, overflow, proofs/tiers, proofs/failover, proofs/overflow

import random
import sorted { Entry, Iter, SortedMap }
import ./settings { Percent, Weight }
import ./urn { Urn }

// Healthy and failing endpoints are both eligible, but only healthy ones add to a tier's capacity.
pub type Standing = healthy | failing | sidelined

// What a tier needs to know about one of its members.
pub data Seat { standing: Standing, weight: Weight, has_room: Bool }

pub type Tier<Id: Key + Copy + Owned> {
  // The weight of its members of each standing.
  healthy: Size = 0,
  failing: Size = 0,
  sidelined: Size = 0,
  // How many of its healthy members have room.
  healthy_with_room: Size = 0,
  // Its eligible members that have room.
  pub readonly candidates: Urn<Id> = Urn.new(),
}

pub type Tiers<Id: Key + Copy + Owned> {
  by_priority: SortedMap<Int, Tier<Id>>,
  // Each tier that has a candidate, healthy or failing, and the best standing among those. With
  // this, overflow needn't search the full tiers.
  with_room: SortedMap<Int, Standing>,
}
  claim @by_priority.is_valid() and @with_room.is_valid()
  claim every priority: Int { @with_room.get(priority) == @best_candidate(priority) }

pub fn Tiers.new() -> Tiers<Id> {
  claim every priority: Int { result.tier(priority) is none }

  Tiers { by_priority: SortedMap.new(), with_room: SortedMap.new() }
}

// Changes an endpoint's seat in its tier. It has none before it's added, or after it's removed.
internal fn Tiers.reseat(edit self, priority: Int, id: Id, from: Seat?, to: Seat?) {
  proved require every standing: Standing {
    weight_as(from, standing) <= @weight(priority, standing) <= 1 << 55
  }

  proved require Int(is_healthy_with_room(from)) <= @healthy_with_room(priority) <= 1 << 55

  claim every at: Int {
    @healthy_with_room(at) - (old self).healthy_with_room(at)
      == if at == priority {
        Int(is_healthy_with_room(to)) - Int(is_healthy_with_room(from))
      } else {
        0
      }
  }

  claim every at: Int {
    every standing: Standing {
      @weight(at, standing) - (old self).weight(at, standing)
        == if at == priority { weight_as(to, standing) - weight_as(from, standing) } else { 0 }
    }
  }

  claim every at: Int {
    every other: Id {
      @drawing_weight(at, other)
        == if at == priority and other == id {
          drawing_weight_of(to)
        } else {
          (old self).drawing_weight(at, other)
        }
    }
  }

  edit tier = @by_priority.get_or_insert(priority, Tier {})
  was_best = tier.best_candidate()
  tier.reseat(id, from, to)
  best = tier.best_candidate()
  is_empty = tier.is_empty()
  spec reseated = tier

  prove @by_priority.is_valid()
  prove identical(@by_priority.get(priority), some(reseated))

  if is_empty { _ = @by_priority.remove(priority) }

  prove @by_priority.is_valid()
  prove if is_empty {
    @by_priority.get(priority) is none
  } else {
    identical(@by_priority.get(priority), some(reseated))
  }

  prove every at: Int {
    at == priority or identical(@by_priority.get(at), (old @by_priority).get(at))
  }

  if best != was_best { set_best(edit @with_room, priority, best) }
}

fn set_best(edit with_room: SortedMap<Int, Standing>, priority: Int, best: Standing?) {
  proved require with_room.is_valid()

  claim with_room.is_valid()
  claim every at: Int {
    with_room.get(at) == if at == priority { best } else { (old with_room).get(at) }
  }

  _ = if best is some(standing) {
    with_room.put(priority, standing)
  } else {
    with_room.remove(priority)
  }
}

fn Tier.best_candidate(self) -> Standing? {
  if @healthy_with_room > 0 { return :healthy }
  if @candidates.weights.is_empty() { none } else { :failing }
}

fn Tier.reseat(edit self, id: Id, from: Seat?, to: Seat?) {
  proved require weight_as(from, :healthy) <= @healthy <= 1 << 55
  proved require weight_as(from, :failing) <= @failing <= 1 << 55
  proved require weight_as(from, :sidelined) <= @sidelined <= 1 << 55
  proved require Int(is_healthy_with_room(from)) <= @healthy_with_room <= 1 << 55

  claim @healthy == old @healthy + weight_as(to, :healthy) - weight_as(from, :healthy)
  claim @failing == old @failing + weight_as(to, :failing) - weight_as(from, :failing)
  claim @sidelined == old @sidelined + weight_as(to, :sidelined) - weight_as(from, :sidelined)
  claim @healthy_with_room
    == old @healthy_with_room + Int(is_healthy_with_room(to)) - Int(is_healthy_with_room(from))
  claim @candidates.weights.get(id) == drawing_weight_of(to)
  claim every other: Id {
    other == id or @candidates.weights.get(other) == (old @candidates).weights.get(other)
  }

  @healthy += weight_as(to, :healthy) - weight_as(from, :healthy)
  @failing += weight_as(to, :failing) - weight_as(from, :failing)
  @sidelined += weight_as(to, :sidelined) - weight_as(from, :sidelined)
  @healthy_with_room += Int(is_healthy_with_room(to)) - Int(is_healthy_with_room(from))
  if drawing_weight_of(to) is some(weight) {
    @candidates.put(id, weight)
  } else {
    @candidates.remove(id)
  }
}

fn weight_as(seat: Seat?, standing: Standing) -> Int {
  if seat is some(taken) and taken.standing == standing { taken.weight } else { 0 }
}

// Returns none unless a member in this seat is a candidate.
fn drawing_weight_of(seat: Seat?) -> Weight? {
  taken = try seat
  if taken.standing is not :sidelined and taken.has_room { taken.weight } else { none }
}

fn is_healthy_with_room(seat: Seat?) -> Bool {
  seat is some(taken) and taken.standing is :healthy and taken.has_room
}

fn Tier.is_empty(self) -> Bool {
  @healthy + @failing + @sidelined + @healthy_with_room == 0 and @candidates.weights.is_empty()
}

// The claims above are written in terms of these definitions.

spec fn Tier.eligible(self) -> Int { @healthy + @failing }

pub spec fn Tiers.tier(self, priority: Int) -> Tier<Id>? { @by_priority.get(priority) }

pub spec fn Tiers.weight(self, priority: Int, standing: Standing) -> Int {
  tier = @by_priority.get(priority) else return 0
  match standing {
    :healthy => tier.healthy
    :failing => tier.failing
    :sidelined => tier.sidelined
  }
}

pub spec fn Tiers.eligible_weight(self, priority: Int) -> Int {
  @weight(priority, :healthy) + @weight(priority, :failing)
}

pub spec fn Tiers.healthy_with_room(self, priority: Int) -> Int {
  if @by_priority.get(priority) is some(tier) { tier.healthy_with_room } else { 0 }
}

spec fn Tiers.best_candidate(self, priority: Int) -> Standing? {
  tier = @by_priority.get(priority) else return none
  if tier.healthy_with_room > 0 { return :healthy }
  if tier.candidates.weights.size > 0 { :failing } else { none }
}

// This is none unless the endpoint is among that tier's candidates.
pub spec fn Tiers.drawing_weight(self, priority: Int, id: Id) -> Weight? {
  tier = @by_priority.get(priority) else return none
  tier.candidates.weights.get(id)
}

// How many of a map's entries a loop over it has reached, given its iterator for the rest.
spec fn reached<V: Any>(map: SortedMap<Int, V>, rest: Iter<Int, V>) -> Int {
  map.entries().size - rest.entries().size
}

spec fn Tiers.first_tiers(self, count: Int) -> [Entry<Int, Tier<Id>>] {
  @by_priority.entries().first_items(count)
}

// The total of some amount, over the tiers above this priority.
spec fn sum_above<V: Any>(
  map: SortedMap<Int, V>,
  priority: Int,
  amount: fn(Entry<Int, V>) -> Int,
) -> Int {
  map.entries().sum(entry => if entry.key < priority { amount(entry) } else { 0 })
}
