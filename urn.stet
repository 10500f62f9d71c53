// A set of ids, from which each is drawn in proportion to its weight.

import random
import ./settings { Weight }
import ./tickets { Tickets }

pub type Urn<Id: Key + Copy + Owned> {
  pub readonly weights: Map<Id, Weight> = Map(),
  tickets: Tickets = Tickets.new(),
}
  claim @tickets.weights == @weights.values()

pub fn Urn.new() -> Urn<Id> { Urn {} }

// Adds an id, or changes its weight.
pub fn Urn.put(edit self, id: Id, weight: Weight) {
  claim @weights.get(id) == weight
  claim every other: Id {
    other == id or @weights.get(other) == (old @weights).get(other)
  }

  at = @weights.position_or_insert(id, weight)
  @weights.value_at(at) = weight
  if at < @tickets.weights.size { @tickets.set(at, weight) } else { @tickets.push(weight) }
}

pub fn Urn.remove(edit self, id: Id) {
  claim not @weights.has(id)
  claim every other: Id {
    other == id or @weights.get(other) == (old @weights).get(other)
  }

  at = @weights.position(id) else return
  @weights.swap_remove(id)
  @tickets.swap_remove(at)
}

// Returns two positions in `weights`, which differ unless there's only one.
pub fn Urn.draw_two(self, edit rng: random.Rng) -> (Int, Int) {
  require not @weights.is_empty()

  claim 0 <= result.0 < @weights.size and 0 <= result.1 < @weights.size
  claim @weights.size == 1 or result.0 != result.1
  claim @draws(old rng, @weights.key_at(result.0), @weights.key_at(result.1))

  if @weights.size == 1 { return (0, 0) }
  first = @tickets.holder(rng.below(@tickets.total))
  weight = @weights.value_at(first.at)
  proof tickets.tickets_are_in_order(@tickets.weights, first.at, @weights.size)
  rank = rng.below(@tickets.total - weight)
  second = @tickets.holder(if rank < first.first { rank } else { rank + weight })
  (first.at, second.at)
}

// Each id has as many tickets as its weight. The generator's next number is one of the first's, and
// the one after that counts through the tickets that remain, to one of the second's.
pub spec fn Urn.draws(self, rng: random.Rng, first: Id, second: Id) -> Bool {
  opaque
  if not @weights.has(first) or not @weights.has(second) { return false }
  if @weights.size == 1 { return true }

  total = Size.of(@weights.values().sum()) else return false
  if total <= @weights[first] { return false }
  var next = rng
  ticket = next.below(total)
  rank = next.below(total - @weights[first])
  gap = if rank >= @tickets_before(first) { @weights[first] } else { 0 }
  first != second
    and 0 <= ticket - @tickets_before(first) < @weights[first]
    and 0 <= rank + gap - @tickets_before(second) < @weights[second]
}

spec fn Urn.tickets_before(self, id: Id) -> Int {
  tickets.first_ticket(@weights.values(), @weights.position(id) else 0)
}
