// Finds a tier for a job, when the one that was drawn has no room.

part of tiers

// Offers a job to the tiers in order. Each that can't be drawn, and only has room on failing
// members, takes 1% as a probe, since it has no other way to recover. The first that has a healthy
// member with room takes the rest.
pub fn Tiers.overflow(self, threshold: Percent, random_number: u64) -> (Int, read Tier<Id>)? {
  claim if result is some((priority, tier)) {
    identical(@tier(priority), some(tier))
      and @takes_overflow(priority, threshold, overflow_roll(random_number))
  }

  claim if result is none { @refuses_overflow(threshold, overflow_roll(random_number)) }

  // Most overflow meets no failing tier, so it's spared the cost of a roll and a walk.
  first = try @with_room.first()
  priority = if first.value is not :healthy {
    try @pass_failing_tiers(threshold, overflow_roll(random_number))
  } else {
    first.key
  }

  (priority, @by_priority.get(priority) else never)
}

// Passes the failing tiers that can be drawn, and `roll` of those that can't. Returns the tier at
// which that stops, or none if it passes all of those that have room.
fn Tiers.pass_failing_tiers(self, threshold: Percent, roll: Percent) -> Int? {
  claim if result is some(priority) { @takes_overflow(priority, threshold, roll) }
  claim if result is none { @refuses_overflow(threshold, roll) }

  last_drawn = @last_drawn(threshold)
  var to_pass = roll
  for entry in @with_room.iter() {
    invariant roll - to_pass == @probes_among_first(reached(@with_room, _rest), threshold)
    invariant 0 <= to_pass <= roll

    // None of the tiers so far takes this roll.
    invariant @first_pass_on(reached(@with_room, _rest), threshold, roll)

    proof overflow_reaches(self, reached(@with_room, _rest) - 1, threshold, roll)
    if entry.value is not :healthy {
      if entry.key <= last_drawn { continue }
      if to_pass > 0 {
        to_pass -= 1
        continue
      }
    }

    return entry.key
  }

  proof overflow_passes_all(self, threshold, roll)
  none
}

// This has a generator of its own, so that it doesn't change which candidates are drawn.
pub fn overflow_roll(random_number: u64) -> Percent {
  claim result < 100

  var rng = random.stream(random_number, 1)
  rng.below(100)
}

// The tiers down to this priority carry all of the work, so none below it has a chance.
fn Tiers.last_drawn(self, threshold: Percent) -> Int {
  claim every priority: Int {
    (priority <= result) == (@shares_above(priority, threshold) < all_work)
  }

  var total = 0
  for entry in @by_priority.iter() {
    invariant total == @shares_of_first(reached(@by_priority, _rest), threshold)

    spec at = reached(@by_priority, _rest) - 1
    prove identical(entry, @by_priority.entries()[at])
    proof shares_above_split(self, at, threshold)
    total += entry.value.capacity(threshold)
    if total >= all_work { return entry.key }
  }

  Int.max_value()
}

// The claims above are written in terms of these definitions.

// Whether a tier has a failing member with room but no healthy one, and those above it can carry
// everything.
pub spec fn Tiers.is_probed(self, priority: Int, threshold: Int) -> Bool {
  opaque
  @best_candidate(priority) is some(:failing) and @shares_above(priority, threshold) >= 1_000_000
}

// Each such tier takes one of the hundred rolls for overflow, in order.
pub spec fn Tiers.probes_above(self, priority: Int, threshold: Int) -> Int {
  opaque
  sum_above(@with_room, priority, entry => Int(@is_probed(entry.key, threshold)))
}

// Whether the tiers above this one leave it the roll, and it takes that.
pub spec fn Tiers.takes_overflow(self, priority: Int, threshold: Int, roll: Int) -> Bool {
  opaque
  (every above: Int { above >= priority or @healthy_with_room(above) == 0 })
    and if @healthy_with_room(priority) > 0 {
      roll >= @probes_above(priority, threshold)
    } else {
      @is_probed(priority, threshold) and roll == @probes_above(priority, threshold)
    }
}

// Whether a tier has no healthy member with room, and any roll that it takes comes before this one.
spec fn Tiers.passes_on(self, priority: Int, threshold: Int, roll: Int) -> Bool {
  @healthy_with_room(priority) == 0
    and if @is_probed(priority, threshold) { @probes_above(priority, threshold) < roll }
}

pub spec fn Tiers.refuses_overflow(self, threshold: Int, roll: Int) -> Bool {
  opaque
  every priority: Int { @passes_on(priority, threshold, roll) }
}

spec fn Tiers.first_pass_on(self, count: Int, threshold: Int, roll: Int) -> Bool {
  opaque
  every entry in @with_room.entries().first_items(count) { @passes_on(entry.key, threshold, roll) }
}

spec fn Tiers.probes_among_first(self, count: Int, threshold: Int) -> Int {
  opaque
  @with_room.entries().first_items(count).sum(entry => Int(@is_probed(entry.key, threshold)))
}

spec fn Tiers.shares_above(self, priority: Int, threshold: Int) -> Int {
  opaque
  sum_above(@by_priority, priority, entry => entry.value.share(threshold))
}

spec fn Tiers.shares_of_first(self, count: Int, threshold: Int) -> Int {
  opaque
  @first_tiers(count).sum(entry => entry.value.share(threshold))
}
