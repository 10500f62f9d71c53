test "warmth rises in a straight line" {
  settings = Settings { warm_up: 10s, initial_percent: 20 }
  ages = [-1h, 0s, 5s, 9999ms, 10s, 1h]
  expect ages.map(age => settings.warmth(age)) == [200, 200, 600, 999, 1000, 1000]
}

test "with no warm-up, an endpoint is warm even if the clock steps back" {
  expect Settings { warm_up: 0s }.warmth(each(-1s, 0s)) == fully_warm
}

test "an endpoint never cools as it ages" (settings: Settings, a: Duration, b: Duration) {
  expect settings.warmth(min(a, b)) <= settings.warmth(max(a, b))
}

test "a first ejection that's longer than the maximum is served in full, and never grows" {
  expect Settings { first_ejection: 1h }.ejection_period(each(0s, 1h), 0s) == 1h
}
