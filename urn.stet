// A set of ids, from which each is drawn in proportion to its weight.

import random
import ./settings { Weight }
import ./tickets { Holder, Tickets }

pub type Urn<Id: Key + Copy + Owned> {
  pub readonly weights: Map<Id, Weight> = Map(),
  tickets: Tickets = Tickets.new(),
}
  claim @tickets.weights == @weights.values()

pub fn Urn.new() -> Urn<Id> { Urn {} }

// Adds an id, or changes its weight.
pub fn Urn.put(edit self, id: Id, weight: Weight) {
  claim @weights.get(id) == weight
  claim every other: Id {
    other == id or @weights.get(other) == (old @weights).get(other)
  }

  at = @weights.position_or_insert(id, weight)
  @weights.value_at(at) = weight
  if at < @tickets.weights.size { @tickets.set(at, weight) } else { @tickets.push(weight) }
}

pub fn Urn.remove(edit self, id: Id) {
  claim not @weights.has(id)
  claim every other: Id {
    other == id or @weights.get(other) == (old @weights).get(other)
  }

  at = @weights.position(id) else return
  @weights.swap_remove(id)
  @tickets.swap_remove(at)
}

// Returns two positions in `weights`, which differ unless there's only one to draw from. `avoid` is
// passed over, unless it's alone.
pub fn Urn.draw_two(self, avoid: Id?, edit rng: random.Rng) -> (Int, Int) {
  require not @weights.is_empty()

  claim 0 <= result.0 < @weights.size and 0 <= result.1 < @weights.size
  claim @size_without(avoid) <= 1 or result.0 != result.1
  claim @weights.size == 1
    or (avoid != @weights.key_at(result.0) and avoid != @weights.key_at(result.1))
  claim @draws(avoid, old rng, @weights.key_at(result.0), @weights.key_at(result.1))

  if @weights.size == 1 { return (0, 0) }
  avoided = @gap_for(avoid)
  total = @tickets.total - avoided.size
  first = @holder_outside(avoided, rng.below(total))
  drawn = Gap { start: first.first, size: @weights.value_at(first.at) }
  spec avoided_at = @position_of(avoid) else first.at
  proof tickets.runs_are_apart(@tickets.weights, first.at, avoided_at)
  proof tickets.tickets_are_in_order(@tickets.weights, first.at, @weights.size)
  prove avoid != @weights.key_at(first.at)
  prove first.first == @tickets_before(@weights.key_at(first.at), avoid)
  prove drawn.size <= total and (drawn.size == total) == (@size_without(avoid) == 1)
  if drawn.size == total { return (first.at, first.at) }

  second = @holder_outside(avoided, drawn.skip(rng.below(total - drawn.size)))
  proof tickets.runs_are_apart(@tickets.weights, second.at, avoided_at)
  prove avoid != @weights.key_at(second.at)
  prove second.first == @tickets_before(@weights.key_at(second.at), avoid)
  prove first.at != second.at
  prove total == @weights.values().sum() - @weight_of(avoid)
  (first.at, second.at)
}

// Finds a ticket's holder, with the tickets numbered as if those in the gap weren't there.
fn Urn.holder_outside(self, gap: Gap, rank: Size) -> Holder {
  require gap.skip(rank) < @tickets.total

  holder = @tickets.holder(gap.skip(rank))
  if rank < gap.start { holder } else { Holder { ..holder, first: holder.first - gap.size } }
}

// A run of tickets that's left out of a draw.
data Gap { start: Size, size: Size }

// The gap is empty unless the id is in the urn.
fn Urn.gap_for(self, avoid: Id?) -> Gap {
  if avoid is some(id) and @weights.position(id) is some(at) {
    Gap { start: @tickets.first_of(at), size: @weights.value_at(at) }
  } else {
    Gap { start: 0, size: 0 }
  }
}

// The ticket that has this rank among those outside the gap.
fn Gap.skip(self, rank: Size) -> Int {
  if rank < @start { rank } else { rank + @size }
}

// Each id but `avoid` has as many tickets as its weight. The generator's next number is one of the
// first's, and the one after that counts through the tickets that remain, to one of the second's.
pub spec fn Urn.draws(self, avoid: Id?, rng: random.Rng, first: Id, second: Id) -> Bool {
  opaque
  if not @weights.has(first) or not @weights.has(second) { return false }
  if @weights.size == 1 { return true }
  if avoid == first or avoid == second { return false }
  if @size_without(avoid) == 1 { return true }

  total = Size.of(@weights.values().sum() - @weight_of(avoid)) else return false
  if total <= @weights[first] { return false }
  var next = rng
  ticket = next.below(total)
  rank = next.below(total - @weights[first])
  gap = if rank >= @tickets_before(first, avoid) { @weights[first] } else { 0 }
  first != second
    and 0 <= ticket - @tickets_before(first, avoid) < @weights[first]
    and 0 <= rank + gap - @tickets_before(second, avoid) < @weights[second]
}

spec fn Urn.size_without(self, avoid: Id?) -> Int {
  @weights.size - Int(avoid is some(id) and @weights.has(id))
}

spec fn Urn.weight_of(self, avoid: Id?) -> Int {
  if avoid is some(id) and @weights.get(id) is some(weight) { weight } else { 0 }
}

spec fn Urn.position_of(self, avoid: Id?) -> Int? { @weights.position(try avoid) }

spec fn Urn.tickets_before(self, id: Id, avoid: Id?) -> Int {
  at = @weights.position(id) else 0
  skipped = if @position_of(avoid) is some(earlier) and earlier < at {
    @weight_of(avoid)
  } else {
    0
  }

  tickets.first_ticket(@weights.values(), at) - skipped
}
