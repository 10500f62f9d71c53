test "a tier is dropped with its last member" {
  var tiers = Tiers<Int>.new()
  tiers.put(3, 1, each(Standing.all))
  tiers.remove(3, 1)
  expect tiers.by_priority.is_empty()
}

test "the last eligible member of a huge tier is still found" {
  var tiers = Tiers<Int>.new(), rng = random.new(1)
  for id in 0..=all_work {
    tiers.put(0, id, if id == 0 { :healthy } else { :sidelined })
  }

  expect tiers.draw(100, edit rng) is not none
}
