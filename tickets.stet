// Numbers the tickets of a row of holders, each of which has as many as its weight. It's a Fenwick
// tree, so changing a weight or finding a ticket's holder takes logarithmic time.

part proofs/tickets

import ./settings { Weight }

pub type Tickets {
  pub readonly weights: List<Weight> = [],
  pub readonly total: Int = 0,
  // `sums[end - 1]` adds up the weights from `block_start(end)` to just before `end`.
  sums: List<Int> = [],
}
  claim @total == first_ticket(@weights, @weights.size)
  claim @sums.size == @weights.size
  claim every at in 0..@sums.size { @sums[at] == block_sum(@weights, at + 1) }

// A holder's position in the row, and the first of its tickets.
pub data Holder { at: Int, first: Int }

pub fn Tickets.new() -> Tickets { Tickets {} }

pub fn Tickets.push(edit self, weight: Weight) {
  claim @weights == old @weights + [weight]

  start = block_start(@sums.size + 1)
  var sum: Int = weight, end = @sums.size
  while end > start {
    // The earlier blocks nest inside the new one, so they fill it exactly.
    invariant start <= end <= @sums.size
    invariant end == start or block_start(end) >= start
    invariant sum == weight + @total - first_ticket(@weights, end)
    decreases end

    sum += @sums[end - 1]
    end = block_start(end)
  }

  proof pushing_adds_tickets(@weights, weight)
  @sums.push(sum)
  @weights.push(weight)
  @total += weight
}

pub fn Tickets.set(edit self, at: Int, weight: Weight) {
  require 0 <= at < @weights.size

  claim @weights == (old @weights).with_item_at(at, weight)

  gain = weight - @weights[at]
  if gain == 0 { return }

  spec after = @weights.with_item_at(at, weight)
  proof setting_moves_later_tickets(@weights, at, weight)
  var end = at + 1
  while end <= @sums.size {
    invariant at < end <= 1 << 56 and block_start(end) <= at
    invariant every i in 0..@sums.size {
      @sums[i] == if i + 1 < end { block_sum(after, i + 1) } else { block_sum(@weights, i + 1) }
    }

    decreases max(@sums.size + 1 - end, 0)

    prove every i in end..next_block(end) - 1 { block_start(i + 1) >= end }

    @sums[end - 1] += gain
    end = next_block(end)
  }

  @weights[at] = weight
  @total += gain
}

// The last holder moves into the gap.
pub fn Tickets.swap_remove(edit self, at: Int) {
  require 0 <= at < @weights.size

  claim @weights == (old @weights).swap_removed(at)

  last = @weights.size - 1
  weight = @weights[last]
  @set(at, weight)
  proof pushing_adds_tickets(@weights[..last], weight)
  @weights.truncate(last)
  @sums.truncate(last)
  @total -= weight
}

pub fn Tickets.holder(self, ticket: Int) -> Holder {
  require 0 <= ticket < @total

  claim 0 <= result.at < @weights.size and result.first == first_ticket(@weights, result.at)
  claim result.first <= ticket < result.first + @weights[result.at]

  // If each holder has one ticket, there's no need to search.
  if @total == @weights.size { return Holder { at: ticket, first: ticket } }

  var at = 0, first = 0
  bits = @sums.size.bit_width()
  for bit in reverse 0..bits {
    // `at` is a multiple of twice the next step, so that step crosses exactly one block.
    invariant 0 <= at <= @sums.size and is_aligned(at, bit)
    invariant first == first_ticket(@weights, at) and first <= ticket
    invariant ticket < first_ticket(@weights, min(at + (1 << bit), @sums.size))

    proof halving_gives_a_block(at, bit)
    end = at + (1 << bit)
    if end <= @sums.size and first + @sums[end - 1] <= ticket {
      first += @sums[end - 1]
      at = end
    }
  }

  proof tickets_are_in_order(@weights, at, at + 1)
  Holder { at, first }
}

// The first ticket of the holder at this position.
pub fn Tickets.first_of(self, at: Int) -> Int {
  require 0 <= at < @weights.size

  claim result == first_ticket(@weights, at)

  if @total == @weights.size { return at }

  var first = 0, end = at
  while end > 0 {
    invariant 0 <= end <= at and first == first_ticket(@weights, at) - first_ticket(@weights, end)
    decreases end

    first += @sums[end - 1]
    end = block_start(end)
  }

  first
}

// A block is as long as the lowest bit that's set in its end.
fn block_start(end: Size) -> Size {
  claim result < end or result == 0

  end & (end - 1)
}

// The end of the smallest block that holds this one.
fn next_block(end: Size) -> Int {
  require 0 < end <= 1 << 48

  claim end < result <= end * 2 and block_start(result) <= block_start(end)

  (end | (end - 1)) + 1
}

// The tickets are numbered from 0, along the row.
pub spec fn first_ticket(weights: [Weight], at: Int) -> Int {
  opaque

  claim if 0 <= at <= weights.size { at <= result <= at * 1000 }

  weights[..at.clamp(0, weights.size)].sum()
}

spec fn block_sum(weights: [Weight], end: Size) -> Int {
  first_ticket(weights, end) - first_ticket(weights, block_start(end))
}
