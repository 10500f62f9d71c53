type Step = set(Name, Bool) | cancel(Name)
type Name = a | b | c

test "the first timer is the earliest, and of those the first to be set" (steps: List<Step>) {
  var timers = Timers<Name>.new(), model = List<(Name, MonotonicTime)>()
  for step in steps {
    match step {
      :set(name, is_late) => {
        due = MonotonicTime.distant_past() + if is_late { 2s } else { 1s }
        timers.set(name, due)
        model.retain(timer => timer.0 != name)
        model.push((name, due))
      }
      :cancel(name) => {
        timers.cancel(name)
        model.retain(timer => timer.0 != name)
      }
    }

    expect timers.first() == model.sorted_by(timer => timer.1).first()
  }
}
