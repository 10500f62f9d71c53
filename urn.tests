test "both ids are drawn by weight, the second from those that remain" {
  var urn = Urn<Int>.new(), rng = random.new(1), counts = Map<(Int, Int), Int>()

  // Each id ends up as its own weight.
  for id in [9, 1, 3, 6] { urn.put(id, 5) }
  urn.remove(9)
  for id in [1, 3, 6] { urn.put(id, id) }

  for _ in 0..100_000 {
    (first, second) = urn.draw_two(none, edit rng)
    counts.increment((urn.weights.key_at(first), urn.weights.key_at(second)))
  }

  expect counts.size == 6
  for (first, second), count in counts {
    expected = 100_000 * first / 10 * second / (10 - first)
    expect first != second and (count - expected).pow(2) <= 9 * expected
  }
}

test "an id that's avoided is left out, as if it had never been put in" {
  var rng = random.new(1)
  heaviest = each(1, 3, 1000)
  weights: List<Weight> = List.filled_by(each(2, 3, 4, 21), _ => rng.between(1, heaviest))
  avoided = each(0..weights.size)

  var whole = Urn<Int>.new(), rest = Urn<Int>.new()
  for id, weight in weights {
    whole.put(id, weight)
    if id != avoided { rest.put(id, weight) }
  }

  var same_rng = copy rng
  for _ in 0..1000 {
    (first, second) = rest.draw_two(none, edit same_rng)
    expect whole.draw_two(avoided, edit rng)
      == (rest.weights.key_at(first), rest.weights.key_at(second))
  }
}

test "a lone id is drawn twice, even if it's avoided" {
  var urn = Urn<Int>.new(), rng = random.new(1)
  urn.put(7, each(1, 1000))
  urn.remove(8)
  expect urn.draw_two(each(none, some(7), some(8)), edit rng) == (0, 0)
}
