// At most one timer for each id, kept in the order that they fall due.

import sorted { SortedMap }

// A due time, and a number that keeps equal times in the order that they were set. Ids can't break
// the tie, since they needn't have an order.
type Place = (MonotonicTime, Int)

pub type Timers<Id: Key + Copy + Owned> {
  places: Map<Id, Place> = Map(),
  queue: SortedMap<Place, Id>,
  next_number: Int = 0,
}

pub fn Timers.new() -> Timers<Id> { Timers { queue: SortedMap.new() } }

pub fn Timers.set(edit self, id: Id, due: MonotonicTime) {
  @cancel(id)
  place = (due, @next_number)
  @places[id] = place
  _ = @queue.put(place, id)
  @next_number += 1
}

pub fn Timers.cancel(edit self, id: Id) {
  if @places.swap_remove(id) is some(place) { _ = @queue.remove(place) }
}

// The timer that falls due first.
pub fn Timers.first(self) -> (Id, MonotonicTime)? {
  entry = try @queue.first()
  (entry.value, entry.key.0)
}
