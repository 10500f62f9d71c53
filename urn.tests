test "both ids are drawn by weight, the second from those that remain" {
  var urn = Urn<Int>.new(), rng = random.new(1), counts = Map<(Int, Int), Int>()

  // Each id ends up as its own weight.
  for id in [9, 1, 3, 6] { urn.put(id, 5) }
  urn.remove(9)
  for id in [1, 3, 6] { urn.put(id, id) }

  for _ in 0..100_000 {
    (first, second) = urn.draw_two(edit rng)
    counts.increment((urn.weights.key_at(first), urn.weights.key_at(second)))
  }

  expect counts.size == 6
  for (first, second), count in counts {
    expected = 100_000 * first / 10 * second / (10 - first)
    expect first != second and (count - expected).pow(2) <= 9 * expected
  }
}

test "a lone id is drawn twice" {
  var urn = Urn<Int>.new(), rng = random.new(1)
  urn.put(7, each(1, 1000))
  urn.remove(8)
  expect urn.draw_two(edit rng) == (0, 0)
}
