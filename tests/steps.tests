// The calls that agreement.tests makes, and generators for long lists of them.

import random
import twochoice { Outcome, Positive, Weight }
import ./model { tier_count }

type Id = Int where 0 <= it < 6
type Priority = Int where 0 <= it < tier_count
type Seconds = Int where -3 <= it <= 12  // The clock may step back.

pub type Step =
  | add(Id, Priority, Weight, Positive?)
  | remove(Id)
  | drain(Id)
  | resume(Id)
  | set_weight(Id, Weight)
  | set_limit(Id, Positive?)
  | pick(u64)
  | retry(Id, u64)
  | finish(u8, Outcome)  // This counts back from the latest job, whether or not it has ended.
  | wait(Seconds)

// Generated lists are too short to get far, so these are mostly picks and failures.
fn stormy_steps(seed: u64) -> List<Step> {
  var rng = random.new(seed), steps = List<Step>()
  for _ in 0..400 {
    id = rng.below(6)
    steps.push(match rng.below(30) {
      0..=2 => :add(id, rng.below(3), 1, none)
      3 => :remove(id)
      4 => :drain(id)
      5..=6 => :resume(id)
      7..=8 => :wait(rng.between(-3, 12))
      9..=18 => :pick(rng.next())
      19..=26 => :finish(u8(rng.below(3)), :failed)
      else => :finish(u8(rng.below(20)), Outcome.all[rng.below(3)])
    })
  }

  steps
}

// The same storm, among endpoints whose sizes differ and keep changing.
fn with_sizes(steps: [Step], seed: u64) -> List<Step> {
  var rng = random.stream(seed, 1), sized = List<Step>()
  for step in steps {
    weight: Weight = [1, 2, 3, 16, 1000][rng.below(5)]
    limit = Positive.of(rng.below(5))
    sized.push(
      if step is :add(id, priority, _, _) { :add(id, priority, weight, limit) } else { step }
    )
    if rng.below(20) == 0 { sized.push(:set_weight(rng.below(6), weight)) }
    if rng.below(20) == 0 { sized.push(:set_limit(rng.below(6), limit)) }
  }

  sized
}

pub fn storm(seed: u64, has_sizes: Bool) -> List<Step> {
  if has_sizes { with_sizes(stormy_steps(seed), seed) } else { stormy_steps(seed) }
}

// The same steps, but each pick avoids an endpoint.
pub fn with_retries(take steps: List<Step>, seed: u64) -> List<Step> {
  var rng = random.stream(seed, 2)
  for edit step in steps {
    if step is :pick(number) { step = :retry(rng.below(6), number) }
  }

  steps
}

// These leave any mix of failing, full and drained endpoints, which a storm seldom does. They're
// for settings with which one failure makes an endpoint failing, and none is ejected.
pub fn trouble(seed: Int) -> List<Step> {
  var rng = random.new(seed), steps = List<Step>()
  for id in 0..6 {
    // It's the only one in service, so it gets these jobs.
    steps.push(:add(id, rng.below(tier_count), [1, 1, 3, 1000][rng.below(4)], 1))
    if rng.below(2) == 0 { steps.append([:pick(0), :finish(0, :failed)]) }
    if rng.below(2) == 0 { steps.push(:pick(0)) }
    steps.push(:drain(id))
  }

  for id in 0..6 {
    if rng.below(4) > 0 { steps.push(:resume(id)) }
  }

  steps
}
