// The terms in which the claims describe a day's energy, and the lemmas. None of this runs.
part of energy

// The most that a run could have used from `start` until `end`.
pub spec fn most_used(run: Run, start: Int, end: Int) -> Int {
  min(run.rise, run.fall) * max(min(run.end, end) - max(run.start, start), 0)
}

pub spec fn most_used_by(appliance: Text, runs: [LabeledRun], start: Int, end: Int) -> Int {
  runs.sum(each => if each.appliance == appliance { most_used(each.run, start, end) } else { 0 })
}

spec fn is_touched(minute_start: Int, runs: [LabeledRun]) -> Bool {
  any each in runs {
    each.run.start < minute_start + 60 and minute_start < each.run.end
  }
}

spec fn quiet_of(start: Int, minutes: [Minute], runs: [LabeledRun]) -> [Minute] {
  range_list(0, minutes.size)
    .map(i => if is_touched(start + 60 * i, runs) { Minute {} } else { minutes[i] })
    .filter(minute => minute.seconds > 0)
}

// Whether 95% of the measured minutes reach this power.
spec fn most_reach(watts: Int, minutes: [Minute]) -> Bool {
  20 * count_under(watts, minutes) <= minutes.count(each => each.seconds > 0)
}

spec fn count_under(watts: Int, minutes: [Minute]) -> Int {
  minutes.count(each => each.seconds > 0 and each.joules / each.seconds < watts)
}

// Whether a background is 30 W or more above what 95% of the measured minutes reach.
spec fn is_inflated(background: Int, minutes: [Minute]) -> Bool {
  not most_reach(lowest_near(background), minutes)
}

// The lowest whole power that's under 30 W below this one.
spec fn lowest_near(watts: Int) -> Int { watts - 30 + 1 }

// Whether there's an hour of quiet minutes, whose background isn't inflated.
spec fn has_low_quiet_hour(start: Int, minutes: [Minute], runs: [LabeledRun]) -> Bool {
  quiet = quiet_of(start, minutes, runs)
  quiet.size >= 60 and every watts: Int {
    if most_reach(watts, quiet) { not is_inflated(watts, minutes) }
  }
}

// The energy that these minutes have for a constant power, if nothing else is taken from them.
spec fn joules_up_to(watts: Int, minutes: [Minute]) -> Int {
  minutes.sum(minute => min(minute.joules, watts * minute.seconds))
}

spec fn joules_in(minutes: [Minute]) -> Int { minutes.sum(minute => minute.joules) }

pub spec fn joules_from(portions: [Portion]) -> Int { portions.sum(portion => portion.joules) }

spec fn taken_from(minute: Int, portions: [Portion]) -> Int {
  portions.sum(portion => if portion.minute == minute { portion.joules } else { 0 })
}

// All the energy that's been divided.
pub spec fn Division.joules(self) -> Int {
  @appliances.values().sum(portions => joules_from(portions))
    + joules_from(@background)
    + joules_from(@unexplained)
}

spec fn is_left_of(minutes: [Minute], left: [Minute]) -> Bool {
  left.size == minutes.size and every i in 0..left.size {
    left[i].seconds == minutes[i].seconds and left[i].joules <= minutes[i].joules
  }
}

proof fn rank_bounds_count(powers: [Int], rank: Int, watts: Int) {
  require 0 <= rank < powers.size
  require every j in 0..powers.size {
    every i in 0..j { powers[i] <= powers[j] }
  }

  claim (powers.count(power => power < watts) <= rank) == (watts <= powers[rank])
}

proof fn taking_lowers(watts: Int, minutes: [Minute], left: [Minute]) {
  require is_left_of(minutes, left)
  claim count_under(watts, minutes) <= count_under(watts, left)
  claim minutes.count(each => each.seconds > 0) == left.count(each => each.seconds > 0)

  if left.size > 0 {
    taking_lowers(watts, minutes[..left.size - 1], left[..left.size - 1])
  }
}
