import random

fn expect_holders(tickets: Tickets, weights: [Weight]) {
  var first = 0
  for at, weight in weights {
    expect tickets.holder(first) == Holder { at, first }
    expect tickets.holder(first + weight - 1) == Holder { at, first }
    expect tickets.first_of(at) == first
    first += weight
  }

  expect tickets.total == first
}

test "each holder has its own run of tickets, as the row grows, changes and shrinks" {
  heaviest = each(1, 2, 1000)
  var tickets = Tickets {}, weights = List<Weight>(), rng = random.new(each(0..5))
  for _ in 0..70 {
    weights.push(rng.between(1, heaviest))
    tickets.push(weights[weights.size - 1])
    expect_holders(tickets, weights)

    at = rng.below(weights.size)
    weights[at] = rng.between(1, heaviest)
    tickets.set(at, weights[at])
    expect_holders(tickets, weights)
  }

  while not weights.is_empty() {
    at = rng.below(weights.size)
    _ = weights.swap_remove(at)
    tickets.swap_remove(at)
    expect_holders(tickets, weights)
  }
}
