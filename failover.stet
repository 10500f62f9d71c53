// Draws a tier for a job, by the share of the work that each can carry.

part of tiers

// Shares of the work are counted in millionths.
const all_work = 1_000_000

// What a tier can carry when all of its eligible members are failing. Without some work, none of
// them could show that it has recovered.
const trickle = all_work / 100

// Draws a tier that has an eligible endpoint, if there is one. Each takes the share that it can
// carry, and leaves the rest to those below it. `Odds` says what happens if together they can't
// carry everything.
pub fn Tiers.draw(self, threshold: Percent, edit rng: random.Rng) -> read Entry<Int, Tier<Id>>? {
  claim if result is some(tier) {
    identical(@tier(tier.key), some(tier.value)) and tier.value.eligible() > 0
  }

  claim if result is none {
    every priority: Int { @eligible_weight(priority) == 0 }
  }

  claim if result is some(tier) {
    every priority: Int {
      if priority < tier.key { @is_short(priority, threshold) }
    }
  }

  // The roll is one of those that the tier takes.
  claim if result is some(tier) {
    0
      <= next_roll(old rng, @roll_count(threshold)) - @rolls_above(tier.key, threshold)
      < @rolls_of(tier.value, threshold)
  }

  claim if result is some(tier) { @can_be_drawn(tier.key, threshold) }
  claim if result is not none { identical(rng, after_roll(old rng, @roll_count(threshold))) }

  // While any tier has a healthy member, one with none gets at most 1% of the rolls.
  claim if result is some(tier) and tier.value.healthy == 0 {
    if any priority: Int { @weight(priority, :healthy) > 0 } {
      @is_one_in_a_hundred(old rng, tier.key, threshold)
    }
  }

  odds = @odds(threshold)
  if odds.roll_count == 0 { return none }

  var roll = rng.below(odds.roll_count)
  spec first_roll = roll
  for entry in @by_priority.iter() {
    invariant roll == first_roll - @rolls_of_first(reached(@by_priority, _rest), threshold)
    invariant 0 <= roll < odds.roll_count

    // A tier that can carry everything takes any roll, so those that were passed are short.
    invariant every passed in @first_tiers(reached(@by_priority, _rest)) {
      passed.value.is_short(threshold)
    }

    rolls = entry.value.rolls(threshold, odds)
    spec at = reached(@by_priority, _rest) - 1
    prove identical(entry, @by_priority.entries()[at])
    prove rolls == @rolls_of(entry.value, threshold) and rolls >= 0
    proof rolls_follow_health(self, at, threshold)
    if roll < rolls {
      proof above_means_before(
        @by_priority,
        at,
        entry.key,
        other => @rolls_of(other.value, threshold),
      )
      return entry
    }

    roll -= rolls
    proof one_more_tier(self, at, threshold)
  }

  proof tiers_take_all_rolls(self, threshold)
  prove @rolls_of_first(@by_priority.entries().size, threshold) >= odds.roll_count
  never
}

// How many rolls a tier is drawn from, and how many of them each tier takes.
data Odds {
  roll_count: RollCount,
  // One with a healthy member takes this many for each millionth of the work that it can carry.
  per_millionth: RollCount = 1,
  per_failing_tier: RollCount = trickle,
}

// There are never more than a hundred rolls to each millionth of the work (see `Tiers.odds`).
const most_rolls = all_work * 100

type RollCount = Int where 0 <= it <= most_rolls

// If together the tiers can't carry everything, each failing one keeps just its 1%, and those with
// a healthy member divide the rest by what they can carry. If there are none, failing ones do.
fn Tiers.odds(self, threshold: Percent) -> Odds {
  claim result.roll_count == @roll_count(threshold)
  claim result.per_millionth == @per_millionth(threshold)
  claim result.per_failing_tier == @per_failing_tier(threshold)
  claim if result.roll_count == 0 {
    every entry in @by_priority.entries() { entry.value.eligible() == 0 }
  }

  var healthy_share = 0, failing_tiers = 0
  for entry in @by_priority.iter() {
    invariant healthy_share
      == healthy_share_of(@first_tiers(reached(@by_priority, _rest)), threshold)
    invariant failing_tiers == failing_count_of(@first_tiers(reached(@by_priority, _rest)))
    invariant healthy_share >= 0 and failing_tiers >= 0
    invariant healthy_share + failing_tiers * trickle < all_work

    // Without this step, the first invariant takes a long search.
    spec at = reached(@by_priority, _rest) - 1
    prove identical(entry, @by_priority.entries()[at])

    if entry.value.healthy > 0 {
      healthy_share += entry.value.capacity(threshold)
    } else if entry.value.failing > 0 {
      failing_tiers += 1
    }

    if healthy_share + failing_tiers * trickle >= all_work { return Odds { roll_count: all_work } }
  }

  if healthy_share == 0 or failing_tiers == 0 {
    return Odds { roll_count: healthy_share + failing_tiers * trickle }
  }

  // With `healthy_share` rolls to each 1%, nothing is rounded.
  Odds {
    roll_count: healthy_share * 100,
    per_millionth: 100 - failing_tiers,
    per_failing_tier: healthy_share,
  }
}

fn Tier.rolls(self, threshold: Percent, odds: Odds) -> Int {
  if @healthy > 0 { return @capacity(threshold) * odds.per_millionth }
  if @failing > 0 { odds.per_failing_tier } else { 0 }
}

// The share of the work that a tier can carry. That's all of it down to the threshold, and below
// there it shrinks in step with the healthy weight, so that each member's load stops growing.
fn Tier.capacity(self, threshold: Percent) -> Int {
  claim 0 <= result <= all_work
  claim result == @share(threshold)
  claim (result == 0) == (@eligible() == 0)
  claim if @healthy == 0 { result * 100 <= all_work }
  claim (result < all_work) == @is_short(threshold)

  if @healthy == 0 {
    return if @failing == 0 { 0 } else { trickle }
  }

  healthy = i128(@healthy) * 100
  needed = i128(@healthy + @failing + @sidelined) * threshold
  if healthy >= needed { return all_work }

  // The last healthy member of a huge tier mustn't be rounded away.
  max(Int(healthy * all_work / needed), 1)
}

// The claims above are written in terms of these definitions.

spec fn Tier.is_short(self, threshold: Int) -> Bool {
  @healthy == 0 or @healthy * 100 < (@eligible() + @sidelined) * threshold
}

pub spec fn Tiers.is_short(self, priority: Int, threshold: Int) -> Bool {
  if @by_priority.get(priority) is some(tier) { tier.is_short(threshold) } else { true }
}

// The millionths of the work that a tier can carry, as README.md gives them. `active`, `healthy`
// and `size` are weights.
pub spec fn share_for(active: Int, healthy: Int, size: Int, threshold: Int) -> Int {
  claim 0 <= result <= 1_000_000

  if active == 0 { return 0 }
  if healthy <= 0 { return 10_000 }
  if healthy * 100 >= size * threshold { return 1_000_000 }
  max(healthy * 100 * 1_000_000 / (size * threshold), 1)
}

pub spec fn Tier.share(self, threshold: Int) -> Int {
  claim 0 <= result <= 1_000_000

  share_for(@eligible(), @healthy, @eligible() + @sidelined, threshold)
}

// The millionths of the work that those with a healthy member can carry.
spec fn healthy_share_of<Id: Key + Copy + Owned>(
  entries: [Entry<Int, Tier<Id>>],
  threshold: Int,
) -> Int {
  entries.sum(entry => if entry.value.healthy > 0 { entry.value.share(threshold) } else { 0 })
}

// How many have only failing members in service.
spec fn failing_count_of<Id: Key + Copy + Owned>(entries: [Entry<Int, Tier<Id>>]) -> Int {
  entries.count(entry => entry.value.healthy == 0 and entry.value.failing > 0)
}

spec fn Tiers.healthy_share(self, threshold: Int) -> Int {
  healthy_share_of(@by_priority.entries(), threshold)
}

spec fn Tiers.failing_count(self) -> Int { failing_count_of(@by_priority.entries()) }

spec fn Tiers.total_share(self, threshold: Int) -> Int {
  @healthy_share(threshold) + @failing_count() * 10_000
}

// Whether the tiers can't carry everything, and some have a healthy member while others only have
// failing ones. Then the healthy ones are stretched to cover all but the failing ones' 1% each.
spec fn Tiers.is_stretched(self, threshold: Int) -> Bool {
  @total_share(threshold) < 1_000_000 and @healthy_share(threshold) > 0 and @failing_count() > 0
}

// There's a roll for each millionth that the tiers can carry, up to a million. If they're
// stretched, there are a hundred for each that the healthy ones can.
pub spec fn Tiers.roll_count(self, threshold: Int) -> Int {
  opaque
  if @is_stretched(threshold) { return @healthy_share(threshold) * 100 }
  min(@total_share(threshold), 1_000_000)
}

spec fn Tiers.per_millionth(self, threshold: Int) -> Int {
  if @is_stretched(threshold) { 100 - @failing_count() } else { 1 }
}

spec fn Tiers.per_failing_tier(self, threshold: Int) -> Int {
  if @is_stretched(threshold) { @roll_count(threshold) / 100 } else { 10_000 }
}

// How many rolls a tier takes, if it can carry this share and has this much healthy weight.
pub spec fn Tiers.rolls_for(self, share: Int, healthy: Int, threshold: Int) -> Int {
  if healthy > 0 { return share * @per_millionth(threshold) }
  if share > 0 { @per_failing_tier(threshold) } else { 0 }
}

pub spec fn Tiers.rolls_of(self, tier: Tier<Id>, threshold: Int) -> Int {
  opaque
  @rolls_for(tier.share(threshold), tier.healthy, threshold)
}

// The tiers divide the rolls among them in order. This is how many are taken before a tier's turn.
pub spec fn Tiers.rolls_above(self, priority: Int, threshold: Int) -> Int {
  sum_above(@by_priority, priority, entry => @rolls_of(entry.value, threshold))
}

// Whether the generator's next roll is among the hundredth of all rolls that come just after those
// of the tiers above this one. Which rolls those are doesn't depend on the generator.
pub spec fn Tiers.is_one_in_a_hundred(
  self,
  rng: random.Rng,
  priority: Int,
  threshold: Percent,
) -> Bool {
  count = @roll_count(threshold)
  0 <= next_roll(rng, count) - @rolls_above(priority, threshold) < count / 100
}

// Whether the tiers above this one leave it any rolls.
pub spec fn Tiers.can_be_drawn(self, priority: Int, threshold: Int) -> Bool {
  @rolls_above(priority, threshold) < @roll_count(threshold)
}

// The generator's next number below `count`, each of which is equally likely. A term needs a value
// for any `count`, so it's clamped. That never alters the count of a real draw.
pub spec fn next_roll(rng: random.Rng, count: Int) -> Int {
  var next = rng
  next.below(count.clamp(1, most_rolls))
}

// The generator once it has given that number.
pub spec fn after_roll(rng: random.Rng, count: Int) -> random.Rng {
  var next = rng
  _ = next.below(count.clamp(1, most_rolls))
  next
}

spec fn Tiers.rolls_of_first(self, count: Int, threshold: Int) -> Int {
  @first_tiers(count).sum(entry => @rolls_of(entry.value, threshold))
}
