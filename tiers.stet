// Groups endpoints by priority, and decides which group gets a job.

part proofs/tiers

import random
import sorted { Entry, SortedMap }
import ./settings { Percent, Weight }
import ./urn { Urn }

// Shares of the work are counted in millionths.
const all_work = 1_000_000

// What a tier can carry when all of its eligible members are failing. Without some work, none of
// them could show that it has recovered.
const trickle = all_work / 100

// Healthy and failing endpoints are both eligible, but only healthy ones add to a tier's capacity.
pub type Standing = healthy | failing | sidelined

// What a tier needs to know about one of its members.
pub data Seat { standing: Standing, weight: Weight, has_room: Bool }

pub type Tier<Id: Key + Copy + Owned> {
  // The weight of its members of each standing.
  healthy: Size = 0,
  failing: Size = 0,
  sidelined: Size = 0,
  // How many of its healthy members have room.
  healthy_with_room: Size = 0,
  // Its eligible members that have room.
  pub readonly candidates: Urn<Id> = Urn.new(),
}

pub type Tiers<Id: Key + Copy + Owned> {
  by_priority: SortedMap<Int, Tier<Id>>,
  // The best standing of each tier's candidates, so that overflow needn't search the full tiers.
  open: SortedMap<Int, Standing>,
}
  claim @by_priority.is_valid() and @open.is_valid()
  claim every priority: Int { @open.get(priority) == @best_candidate(priority) }

pub fn Tiers.new() -> Tiers<Id> {
  claim every priority: Int { result.tier(priority) is none }

  Tiers { by_priority: SortedMap.new(), open: SortedMap.new() }
}

// Changes an endpoint's seat in its tier. It has none before it's added, or after it's removed.
internal fn Tiers.reseat(edit self, priority: Int, id: Id, from: Seat?, to: Seat?) {
  proved require every standing: Standing {
    weight_as(from, standing) <= @weight(priority, standing) <= 1 << 55
  }

  proved require Int(is_healthy_with_room(from)) <= @healthy_with_room(priority) <= 1 << 55

  claim every at: Int {
    @healthy_with_room(at) - (old self).healthy_with_room(at)
      == if at == priority {
        Int(is_healthy_with_room(to)) - Int(is_healthy_with_room(from))
      } else {
        0
      }
  }

  claim every at: Int {
    every standing: Standing {
      @weight(at, standing) - (old self).weight(at, standing)
        == if at == priority { weight_as(to, standing) - weight_as(from, standing) } else { 0 }
    }
  }

  claim every at: Int {
    every other: Id {
      @drawing_weight(at, other)
        == if at == priority and other == id {
          drawing_weight_of(to)
        } else {
          (old self).drawing_weight(at, other)
        }
    }
  }

  edit tier = @by_priority.get_or_insert(priority, Tier {})
  was_best = tier.best_candidate()
  tier.reseat(id, from, to)
  best = tier.best_candidate()
  is_empty = tier.is_empty()
  spec reseated = tier

  prove @by_priority.is_valid()
  prove identical(@by_priority.get(priority), some(reseated))

  if is_empty { _ = @by_priority.remove(priority) }

  prove @by_priority.is_valid()
  prove if is_empty {
    @by_priority.get(priority) is none
  } else {
    identical(@by_priority.get(priority), some(reseated))
  }

  prove every at: Int {
    at == priority or identical(@by_priority.get(at), (old @by_priority).get(at))
  }

  if best != was_best { set_open(edit @open, priority, best) }
}

fn set_open(edit open: SortedMap<Int, Standing>, priority: Int, best: Standing?) {
  proved require open.is_valid()

  claim open.is_valid()
  claim every at: Int {
    open.get(at) == if at == priority { best } else { (old open).get(at) }
  }

  _ = if best is some(standing) { open.put(priority, standing) } else { open.remove(priority) }
}

fn Tier.best_candidate(self) -> Standing? {
  if @healthy_with_room > 0 { return :healthy }
  if @candidates.weights.is_empty() { none } else { :failing }
}

fn Tier.reseat(edit self, id: Id, from: Seat?, to: Seat?) {
  proved require weight_as(from, :healthy) <= @healthy <= 1 << 55
  proved require weight_as(from, :failing) <= @failing <= 1 << 55
  proved require weight_as(from, :sidelined) <= @sidelined <= 1 << 55
  proved require Int(is_healthy_with_room(from)) <= @healthy_with_room <= 1 << 55

  claim @healthy == old @healthy + weight_as(to, :healthy) - weight_as(from, :healthy)
  claim @failing == old @failing + weight_as(to, :failing) - weight_as(from, :failing)
  claim @sidelined == old @sidelined + weight_as(to, :sidelined) - weight_as(from, :sidelined)
  claim @healthy_with_room
    == old @healthy_with_room + Int(is_healthy_with_room(to)) - Int(is_healthy_with_room(from))
  claim @candidates.weights.get(id) == drawing_weight_of(to)
  claim every other: Id {
    other == id or @candidates.weights.get(other) == (old @candidates).weights.get(other)
  }

  @healthy += weight_as(to, :healthy) - weight_as(from, :healthy)
  @failing += weight_as(to, :failing) - weight_as(from, :failing)
  @sidelined += weight_as(to, :sidelined) - weight_as(from, :sidelined)
  @healthy_with_room += Int(is_healthy_with_room(to)) - Int(is_healthy_with_room(from))
  if drawing_weight_of(to) is some(weight) {
    @candidates.put(id, weight)
  } else {
    @candidates.remove(id)
  }
}

fn weight_as(seat: Seat?, standing: Standing) -> Int {
  if seat is some(taken) and taken.standing == standing { taken.weight } else { 0 }
}

// Returns none unless a member in this seat is a candidate.
fn drawing_weight_of(seat: Seat?) -> Weight? {
  taken = try seat
  if taken.standing is not :sidelined and taken.has_room { taken.weight } else { none }
}

fn is_healthy_with_room(seat: Seat?) -> Bool {
  seat is some(taken) and taken.standing is :healthy and taken.has_room
}

fn Tier.is_empty(self) -> Bool {
  @healthy + @failing + @sidelined + @healthy_with_room == 0 and @candidates.weights.is_empty()
}

// Draws a tier that has an eligible endpoint, if there is one. Each takes the share that it can
// carry, and leaves the rest to those below it. `Odds` says what happens if together they can't
// carry everything.
pub fn Tiers.draw(self, threshold: Percent, edit rng: random.Rng) -> read Entry<Int, Tier<Id>>? {
  claim if result is some(tier) {
    identical(@tier(tier.key), some(tier.value)) and tier.value.eligible() > 0
  }

  claim if result is none {
    every priority: Int { @eligible_weight(priority) == 0 }
  }

  claim if result is some(tier) {
    every priority: Int {
      if priority < tier.key { @is_short(priority, threshold) }
    }
  }

  // The roll is one of those that the tier takes.
  claim if result is some(tier) {
    0
      <= next_roll(old rng, @roll_count(threshold)) - @rolls_above(tier.key, threshold)
      < @rolls_of(tier.value, threshold)
  }

  claim if result is some(tier) { @can_be_drawn(tier.key, threshold) }
  claim if result is not none { identical(rng, after_roll(old rng, @roll_count(threshold))) }

  // While any tier has a healthy member, one with none gets at most 1% of the rolls.
  claim if result is some(tier) and tier.value.healthy == 0 {
    if any priority: Int { @weight(priority, :healthy) > 0 } {
      @is_one_in_a_hundred(old rng, tier.key, threshold)
    }
  }

  odds = @odds(threshold)
  if odds.roll_count == 0 { return none }

  var roll = rng.below(odds.roll_count)
  spec first_roll = roll
  for entry in @by_priority.iter() {
    invariant roll
      == first_roll - @rolls_of_first(@by_priority.entries().size - _rest.entries().size, threshold)
    invariant 0 <= roll < odds.roll_count

    // A tier that can carry everything takes any roll, so those that were passed are short.
    invariant every passed in @by_priority.entries()[
      ..@by_priority.entries().size - _rest.entries().size
    ] {
      passed.value.is_short(threshold)
    }

    rolls = entry.value.rolls(threshold, odds)
    spec at = @by_priority.entries().size - _rest.entries().size - 1
    prove identical(entry, @by_priority.entries()[at])
    prove rolls == @rolls_of(entry.value, threshold) and rolls >= 0
    proof rolls_are_fair(self, at, threshold)
    if roll < rolls {
      proof above_means_before(self, at, threshold)
      return entry
    }

    roll -= rolls
    proof one_more_tier(self, at, threshold)
  }

  proof tiers_take_all_rolls(self, threshold)
  prove @rolls_of_first(@by_priority.entries().size, threshold) >= odds.roll_count
  never
}

// Offers a job to the tiers in order. Each that can't be drawn, and only has room on failing
// members, takes 1% as a probe, since it has no other way to recover. The first that has a healthy
// member with room takes the rest.
pub fn Tiers.overflow(self, threshold: Percent, random_number: u64) -> (Int, read Tier<Id>)? {
  claim if result is some((priority, tier)) {
    identical(@tier(priority), some(tier))
      and @takes_overflow(priority, threshold, overflow_roll(random_number))
  }

  claim if result is none { @refuses_overflow(threshold, overflow_roll(random_number)) }

  first = try @open.first()
  priority = if first.value is :healthy {
    first.key
  } else {
    try @probe(threshold, overflow_roll(random_number))
  }

  (priority, @by_priority.get(priority) else never)
}

fn Tiers.probe(self, threshold: Percent, roll: Percent) -> Int? {
  claim if result is some(priority) { @takes_overflow(priority, threshold, roll) }
  claim if result is none { @refuses_overflow(threshold, roll) }

  last_drawn = @last_drawn(threshold)
  var probes = 0
  for entry in @open.iter() {
    invariant probes == @probes_among_first(@open.entries().size - _rest.entries().size, threshold)
    invariant 0 <= probes <= roll

    // None of the tiers so far takes this roll.
    invariant @first_pass_on(@open.entries().size - _rest.entries().size, threshold, roll)

    spec at = @open.entries().size - _rest.entries().size - 1
    proof overflow_reaches(self, at, threshold, roll)
    if entry.value is :healthy { return entry.key }
    if entry.key > last_drawn {
      if probes == roll { return entry.key }
      probes += 1
    }
  }

  proof overflow_passes_all(self, threshold, roll)
  none
}

// This has a generator of its own, so that it doesn't change which candidates are drawn.
pub fn overflow_roll(random_number: u64) -> Percent {
  claim result < 100

  var rng = random.stream(random_number, 1)
  rng.below(100)
}

// The tiers down to this priority carry all of the work, so none below it has a chance.
fn Tiers.last_drawn(self, threshold: Percent) -> Int {
  claim every priority: Int {
    (priority <= result) == (@shares_above(priority, threshold) < all_work)
  }

  var total = 0
  for entry in @by_priority.iter() {
    invariant total
      == @shares_of_first(@by_priority.entries().size - _rest.entries().size, threshold)

    spec at = @by_priority.entries().size - _rest.entries().size - 1
    prove identical(entry, @by_priority.entries()[at])
    proof shares_above_split(self, at, threshold)
    total += entry.value.capacity(threshold)
    if total >= all_work { return entry.key }
  }

  Int.max_value()
}

// How many rolls a tier is drawn from, and how many of them each tier takes.
data Odds {
  roll_count: RollCount,
  // One with a healthy member takes this many for each millionth of the work that it can carry.
  per_millionth: Percent = 1,
  per_failing_tier: RollCount = trickle,
}

type RollCount = Int where 0 <= it <= all_work * 100

// If together the tiers can't carry everything, each failing one keeps just its 1%, and those with
// a healthy member divide the rest by what they can carry. If there are none, failing ones do.
fn Tiers.odds(self, threshold: Percent) -> Odds {
  claim result.roll_count == @roll_count(threshold)
  claim result.per_millionth == @per_millionth(threshold)
  claim result.per_failing_tier == @per_failing_tier(threshold)
  claim if result.roll_count == 0 {
    every entry in @by_priority.entries() { entry.value.eligible() == 0 }
  }

  var healthy_share = 0, failing_tiers = 0
  for entry in @by_priority.iter() {
    invariant healthy_share == healthy_share_of(@first_tiers(_rest.entries().size), threshold)
    invariant failing_tiers == failing_count_of(@first_tiers(_rest.entries().size))
    invariant healthy_share >= 0 and failing_tiers >= 0
    invariant healthy_share + failing_tiers * trickle < all_work

    if entry.value.healthy > 0 {
      healthy_share += entry.value.capacity(threshold)
    } else if entry.value.failing > 0 {
      failing_tiers += 1
    }

    if healthy_share + failing_tiers * trickle >= all_work { return Odds { roll_count: all_work } }
  }

  if healthy_share == 0 or failing_tiers == 0 {
    return Odds { roll_count: healthy_share + failing_tiers * trickle }
  }

  // With `healthy_share` rolls to each 1%, nothing is rounded.
  Odds {
    roll_count: healthy_share * 100,
    per_millionth: 100 - failing_tiers,
    per_failing_tier: healthy_share,
  }
}

fn Tier.rolls(self, threshold: Percent, odds: Odds) -> Int {
  claim result == @rolls_at(threshold, odds.per_millionth, odds.per_failing_tier)

  if @healthy > 0 { return @capacity(threshold) * odds.per_millionth }
  if @failing > 0 { odds.per_failing_tier } else { 0 }
}

// The share of the work that a tier can carry. That's all of it down to the threshold, and below
// there it shrinks in step with the healthy weight, so that each member's load stops growing.
fn Tier.capacity(self, threshold: Percent) -> Int {
  claim 0 <= result <= all_work
  claim result == @share(threshold)
  claim (result == 0) == (@eligible() == 0)
  claim if @healthy == 0 { result * 100 <= all_work }
  claim (result < all_work) == @is_short(threshold)

  if @healthy == 0 {
    return if @failing == 0 { 0 } else { trickle }
  }

  healthy = i128(@healthy) * 100
  needed = i128(@healthy + @failing + @sidelined) * threshold
  if healthy >= needed { return all_work }

  // The last healthy member of a huge tier mustn't be rounded away.
  max(Int(healthy * all_work / needed), 1)
}

// The claims above are written in terms of these definitions.

spec fn Tier.eligible(self) -> Int { @healthy + @failing }

spec fn Tier.is_short(self, threshold: Int) -> Bool {
  @healthy == 0 or @healthy * 100 < (@eligible() + @sidelined) * threshold
}

pub spec fn Tiers.is_short(self, priority: Int, threshold: Int) -> Bool {
  if @by_priority.get(priority) is some(tier) { tier.is_short(threshold) } else { true }
}

// The millionths of the work that a tier can carry, as README.md gives them. `active`, `healthy`
// and `size` are weights.
pub spec fn share_for(active: Int, healthy: Int, size: Int, threshold: Int) -> Int {
  claim 0 <= result <= 1_000_000

  if active == 0 { return 0 }
  if healthy <= 0 { return 10_000 }
  if healthy * 100 >= size * threshold { return 1_000_000 }
  max(healthy * 100 * 1_000_000 / (size * threshold), 1)
}

pub spec fn Tier.share(self, threshold: Int) -> Int {
  claim 0 <= result <= 1_000_000

  share_for(@eligible(), @healthy, @eligible() + @sidelined, threshold)
}

// The millionths of the work that those with a healthy member can carry.
spec fn healthy_share_of<Id: Key + Copy + Owned>(
  entries: [Entry<Int, Tier<Id>>],
  threshold: Int,
) -> Int {
  entries.sum(entry => if entry.value.healthy > 0 { entry.value.share(threshold) } else { 0 })
}

// How many have only failing members in service.
spec fn failing_count_of<Id: Key + Copy + Owned>(entries: [Entry<Int, Tier<Id>>]) -> Int {
  entries.count(entry => entry.value.healthy == 0 and entry.value.failing > 0)
}

spec fn Tiers.healthy_share(self, threshold: Int) -> Int {
  healthy_share_of(@by_priority.entries(), threshold)
}

spec fn Tiers.failing_count(self) -> Int { failing_count_of(@by_priority.entries()) }

spec fn Tiers.total_share(self, threshold: Int) -> Int {
  @healthy_share(threshold) + @failing_count() * 10_000
}

// Whether the tiers can't carry everything, and some have a healthy member while others only have
// failing ones. Then the healthy ones are stretched to cover all but the failing ones' 1% each.
spec fn Tiers.is_stretched(self, threshold: Int) -> Bool {
  @total_share(threshold) < 1_000_000 and @healthy_share(threshold) > 0 and @failing_count() > 0
}

// There's a roll for each millionth that the tiers can carry, up to a million. If they're
// stretched, there are a hundred for each that the healthy ones can.
pub spec fn Tiers.roll_count(self, threshold: Int) -> Int {
  opaque
  if @is_stretched(threshold) { return @healthy_share(threshold) * 100 }
  min(@total_share(threshold), 1_000_000)
}

spec fn Tiers.per_millionth(self, threshold: Int) -> Int {
  if @is_stretched(threshold) { 100 - @failing_count() } else { 1 }
}

spec fn Tiers.per_failing_tier(self, threshold: Int) -> Int {
  if @is_stretched(threshold) { @roll_count(threshold) / 100 } else { 10_000 }
}

spec fn Tier.rolls_at(self, threshold: Int, per_millionth: Int, per_failing_tier: Int) -> Int {
  if @healthy > 0 { return @share(threshold) * per_millionth }
  if @failing > 0 { per_failing_tier } else { 0 }
}

pub spec fn Tiers.rolls_of(self, tier: Tier<Id>, threshold: Int) -> Int {
  opaque
  tier.rolls_at(threshold, @per_millionth(threshold), @per_failing_tier(threshold))
}

// How many rolls a tier takes, if it can carry this share and has this much healthy weight.
pub spec fn Tiers.rolls_for(self, share: Int, healthy: Int, threshold: Int) -> Int {
  if healthy > 0 { return share * @per_millionth(threshold) }
  if share > 0 { @per_failing_tier(threshold) } else { 0 }
}

// The tiers divide the rolls among them in order. This is how many are taken before a tier's turn.
pub spec fn Tiers.rolls_above(self, priority: Int, threshold: Int) -> Int {
  @by_priority.entries()
    .sum(entry => if entry.key < priority { @rolls_of(entry.value, threshold) } else { 0 })
}

// Whether the generator's next roll is among the hundredth of all rolls that come just after those
// of the tiers above this one. Which rolls those are doesn't depend on the generator.
pub spec fn Tiers.is_one_in_a_hundred(
  self,
  rng: random.Rng,
  priority: Int,
  threshold: Percent,
) -> Bool {
  count = @roll_count(threshold)
  0 <= next_roll(rng, count) - @rolls_above(priority, threshold) < count / 100
}

// Whether the tiers above this one leave it any rolls.
pub spec fn Tiers.can_be_drawn(self, priority: Int, threshold: Int) -> Bool {
  @rolls_above(priority, threshold) < @roll_count(threshold)
}

// Whether a tier has a failing member with room but no healthy one, and those above it can carry
// everything.
pub spec fn Tiers.is_probed(self, priority: Int, threshold: Int) -> Bool {
  opaque
  @best_candidate(priority) is some(:failing) and @shares_above(priority, threshold) >= 1_000_000
}

// Each such tier takes one of the hundred rolls for overflow, in order.
pub spec fn Tiers.probes_above(self, priority: Int, threshold: Int) -> Int {
  opaque
  @open.entries().count(entry => entry.key < priority and @is_probed(entry.key, threshold))
}

// Whether the tiers above this one leave it the roll, and it takes that.
pub spec fn Tiers.takes_overflow(self, priority: Int, threshold: Int, roll: Int) -> Bool {
  opaque
  (every above: Int { above >= priority or @healthy_with_room(above) == 0 })
    and if @healthy_with_room(priority) > 0 {
      roll >= @probes_above(priority, threshold)
    } else {
      @is_probed(priority, threshold) and roll == @probes_above(priority, threshold)
    }
}

// Whether a tier has no healthy member with room, and any roll that it takes comes before this one.
spec fn Tiers.passes_on(self, priority: Int, threshold: Int, roll: Int) -> Bool {
  @healthy_with_room(priority) == 0
    and if @is_probed(priority, threshold) { @probes_above(priority, threshold) < roll }
}

pub spec fn Tiers.refuses_overflow(self, threshold: Int, roll: Int) -> Bool {
  opaque
  every priority: Int { @passes_on(priority, threshold, roll) }
}

spec fn Tiers.first_pass_on(self, count: Int, threshold: Int, roll: Int) -> Bool {
  opaque
  every entry in @open.entries().first_items(count) { @passes_on(entry.key, threshold, roll) }
}

spec fn Tiers.probes_among_first(self, count: Int, threshold: Int) -> Int {
  opaque
  @open.entries().first_items(count).count(entry => @is_probed(entry.key, threshold))
}

spec fn Tiers.shares_above(self, priority: Int, threshold: Int) -> Int {
  opaque
  @by_priority.entries()
    .sum(entry => if entry.key < priority { entry.value.share(threshold) } else { 0 })
}

spec fn Tiers.shares_of_first(self, count: Int, threshold: Int) -> Int {
  opaque
  @by_priority.entries().first_items(count).sum(entry => entry.value.share(threshold))
}

// The generator's next number below `count`, each of which is equally likely.
pub spec fn next_roll(rng: random.Rng, count: Int) -> Int {
  var next = rng
  next.below(count.clamp(1, 100_000_000))
}

pub spec fn after_roll(rng: random.Rng, count: Int) -> random.Rng {
  var next = rng
  _ = next.below(count.clamp(1, 100_000_000))
  next
}

spec fn Tiers.rolls_of_first(self, count: Int, threshold: Int) -> Int {
  @by_priority.entries().first_items(count).sum(entry => @rolls_of(entry.value, threshold))
}

// All of the tiers but the last few.
spec fn Tiers.first_tiers(self, left: Int) -> [Entry<Int, Tier<Id>>] {
  @by_priority.entries().first_items(@by_priority.entries().size - left)
}

pub spec fn Tiers.tier(self, priority: Int) -> Tier<Id>? { @by_priority.get(priority) }

pub spec fn Tiers.weight(self, priority: Int, standing: Standing) -> Int {
  tier = @by_priority.get(priority) else return 0
  match standing {
    :healthy => tier.healthy
    :failing => tier.failing
    :sidelined => tier.sidelined
  }
}

pub spec fn Tiers.eligible_weight(self, priority: Int) -> Int {
  @weight(priority, :healthy) + @weight(priority, :failing)
}

pub spec fn Tiers.healthy_with_room(self, priority: Int) -> Int {
  if @by_priority.get(priority) is some(tier) { tier.healthy_with_room } else { 0 }
}

spec fn Tiers.best_candidate(self, priority: Int) -> Standing? {
  tier = @by_priority.get(priority) else return none
  if tier.healthy_with_room > 0 { return :healthy }
  if tier.candidates.weights.size > 0 { :failing } else { none }
}

// This is none unless the endpoint is among that tier's candidates.
pub spec fn Tiers.drawing_weight(self, priority: Int, id: Id) -> Weight? {
  tier = @by_priority.get(priority) else return none
  tier.candidates.weights.get(id)
}
