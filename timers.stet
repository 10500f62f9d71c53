// At most one timer for each id, kept in the order that they fall due.

import sorted { SortedMap }

// A due time, and a number that keeps equal times in the order that they were set. Ids can't break
// the tie, since they needn't have an order.
type Place = (MonotonicTime, Int)

pub type Timers<Id: Key + Copy + Owned> {
  places: Map<Id, Place> = Map(),
  queue: SortedMap<Place, Id>,
  next_number: Int = 0,
}
  claim @queue.is_valid()
  claim every id, place in @places { place.1 < @next_number and @queue.get(place) == id }
  claim every entry in @queue.entries() { @places.get(entry.value) == entry.key }

pub spec fn Timers.due(self, id: Id) -> MonotonicTime? { @places.get(id)?.0 }

pub fn Timers.new() -> Timers<Id> {
  claim every id: Id { result.due(id) is none }

  Timers { queue: SortedMap.new() }
}

pub fn Timers.set(edit self, id: Id, due: MonotonicTime) {
  claim @due(id) == due
  claim every other: Id { other == id or @due(other) == (old self).due(other) }

  @cancel(id)
  place = (due, @next_number)
  @places[id] = place
  _ = @queue.put(place, id)
  @next_number += 1
}

pub fn Timers.cancel(edit self, id: Id) {
  claim @due(id) is none
  claim every other: Id { other == id or @due(other) == (old self).due(other) }

  if @places.swap_remove(id) is some(place) { _ = @queue.remove(place) }
}

// The timer that falls due first.
pub fn Timers.first(self) -> (Id, MonotonicTime)? {
  claim if result is some((id, due)) { @due(id) == due }
  claim every id: Id {
    if @due(id) is some(due) { result is some((_, earliest)) and earliest <= due }
  }

  entry = try @queue.first()
  (entry.value, entry.key.0)
}
