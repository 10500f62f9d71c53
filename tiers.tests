test "a tier is dropped with its last member" {
  var tiers = Tiers<Int>.new()
  seat = Seat { standing: each(Standing.all), weight: each(1, 7), has_room: each(false, true) }
  tiers.reseat(3, 1, none, seat)
  tiers.reseat(3, 1, seat, none)
  expect tiers.by_priority.is_empty() and tiers.with_room.is_empty()
}

test "the last eligible member of a huge tier is still found" {
  var tiers = Tiers<Int>.new(), rng = random.new(1)
  for id in 0..=all_work {
    standing: Standing = if id == 0 { :healthy } else { :sidelined }
    tiers.reseat(0, id, none, Seat { standing, weight: 1, has_room: true })
  }

  expect tiers.draw(100, edit rng) is not none
}
