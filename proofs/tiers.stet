// A lemma about the order of the tiers, which failover and overflow both rely on.

part of tiers

// The tiers are sorted, so those above one are those that come before it. This is what ties a
// loop's running total to `sum_above`, which the claims are written in.
proof fn above_means_before<V: Any>(
  map: SortedMap<Int, V>,
  at: Int,
  priority: Int,
  amount: fn(Entry<Int, V>) -> Int,
) {
  require map.is_valid(), 0 <= at < map.entries().size

  spec entries = map.entries()
  spec above = sum_above(map, priority, amount)

  claim if priority == entries[at].key { above == entries[..at].sum(amount) }
  claim if every entry in entries { amount(entry) >= 0 } {
    if priority <= entries[at].key {
      above <= entries[..at].sum(amount)
    } else {
      above >= entries[..at + 1].sum(amount)
    }
  }

  split = if priority <= entries[at].key { at } else { at + 1 }
  prove every entry in entries[..at] { entry.key < entries[at].key }
  prove every entry in entries[at..] { entry.key >= entries[at].key }
  prove identical(entries, entries[..split] + entries[split..])
}
