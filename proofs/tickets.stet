// Lemmas about how tickets are numbered, and about the blocks of a Fenwick tree.

part of tickets

pub proof fn tickets_are_in_order(weights: [Weight], at: Int, later: Int) {
  require 0 <= at < later <= weights.size

  claim first_ticket(weights, at + 1) == first_ticket(weights, at) + weights[at]
  claim first_ticket(weights, later) - first_ticket(weights, at + 1) >= later - (at + 1)
}

// Two holders' runs don't overlap, and they leave tickets over just when there's a third holder.
pub proof fn runs_are_apart(weights: [Weight], a: Int, b: Int) {
  require 0 <= a < weights.size, 0 <= b < weights.size

  spec left_over = first_ticket(weights, weights.size) - weights[a] - weights[b]

  claim if a < b {
    first_ticket(weights, a) + weights[a] <= first_ticket(weights, b)
  }

  claim if b < a {
    first_ticket(weights, b) + weights[b] <= first_ticket(weights, a)
  }

  claim if a != b { left_over >= 0 and (left_over > 0) == (weights.size > 2) }
}

proof fn pushing_adds_tickets(weights: [Weight], weight: Weight) {
  claim every at in 0..=weights.size {
    first_ticket(weights + [weight], at) == first_ticket(weights, at)
  }

  claim first_ticket(weights + [weight], weights.size + 1)
    == first_ticket(weights, weights.size) + weight
}

proof fn setting_moves_later_tickets(weights: [Weight], at: Int, weight: Weight) {
  require 0 <= at < weights.size

  claim every other in 0..=weights.size {
    first_ticket(weights.with_item_at(at, weight), other)
      == first_ticket(weights, other) + (if other > at { weight - weights[at] } else { 0 })
  }
}

proof fn halving_gives_a_block(at: Int, bit: Int) {
  require 0 <= at <= 1 << 48, 0 <= bit <= 48, is_aligned(at, bit + 1)

  claim block_start(at + (1 << bit)) == at by bits
  claim is_aligned(at, bit) and is_aligned(at + (1 << bit), bit) by bits
  claim 1 << (bit + 1) == (1 << bit) * 2
}

spec fn is_aligned(at: Size, bit: Int) -> Bool { 0 <= bit < 60 and (at & ((1 << bit) - 1)) == 0 }
