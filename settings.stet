// The balancer's settings, and the rules that depend only on them.

pub type Percent = Int where 0 <= it <= 100
pub type Positive = Int where it >= 1
pub type Period = Duration where it >= 0s

// How much work an endpoint can do, compared with the others.
pub type Weight = Int where 1 <= it <= 1000

pub data Settings {
  // How long a newcomer takes to reach a full share of the work. 0s turns warm-up off.
  warm_up: Period = 30s,
  // The part of a full share that a newcomer starts with, among warm and idle endpoints.
  initial_percent: Percent = 10,
  // A tier keeps all of its work while at least this much of it is healthy. With 0, it keeps it
  // while any member is.
  failover_percent: Percent = 70,
  // How many failures in a row earn an ejection. The endpoint then isn't healthy until a success.
  failures_to_eject: Positive = 5,
  // How long a first ejection lasts.
  first_ejection: Period = 30s,
  // Each further ejection lasts twice as long, up to this. It never shortens one below the first.
  max_ejection: Period = 5m,
  // After this long back in service, an endpoint's next ejection counts as a first one. A drain
  // only pauses the count.
  forgive_after: Period = 5m,
  // The most that may be ejected at once, of the endpoints that aren't draining. 0 turns ejection
  // off, and with 100 it can leave nothing eligible.
  max_ejected_percent: Percent = 50,
}

// How much of a full share an endpoint is ready for, in thousandths.
pub type Warmth = Int where 1 <= it <= fully_warm

pub const fully_warm = 1000

// Warmth rises in a straight line with an endpoint's time in service. It's never 0, since loads are
// divided by it. The age is negative if the caller's clock readings arrive out of order.
internal fn Settings.warmth(self, age: Duration) -> Warmth {
  claim never panics
  claim (result == fully_warm) == (max(age, 0s) >= @warm_up or @initial_percent == 100)
  claim if max(age, 0s) < @warm_up {
    start = max(@initial_percent * 10, 1)
    (result - start) * @warm_up.micros()
      <= (1000 - start) * max(age, 0s).micros()
      < (result - start + 1) * @warm_up.micros()
  }

  elapsed = max(age, 0s)
  if elapsed >= @warm_up { return fully_warm }
  initial = max(@initial_percent * 10, 1)
  initial + Int(i128(fully_warm - initial) * elapsed.micros() / @warm_up.micros())
}

// How long to eject an endpoint for, given how long its previous ejection was for (0s if there was
// none), and how long it has been in service since.
internal fn Settings.ejection_period(self, previous: Period, in_service: Duration) -> Period {
  claim @first_ejection <= result <= max(@first_ejection, @max_ejection)

  if max(in_service, 0s) >= @forgive_after { return @first_ejection }
  max(@first_ejection, min(previous * 2, @max_ejection))
}

// How many endpoints may be ejected, out of those that aren't draining.
internal fn Settings.ejection_cap(self, pool_size: Size) -> Size {
  claim result * 100 <= pool_size * @max_ejected_percent < (result + 1) * 100

  pool_size * @max_ejected_percent / 100
}
