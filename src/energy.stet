// Divides a day's measured energy among the appliances, the background and an unexplained rest.
part energy_spec

import ./meter { Minute }
import ./pairing { Run }

// With fewer quiet minutes than this, a day's background is found from what its runs leave.
const min_quiet_minutes = 60

// A background is inflated if it's this many watts or more above what 95% of the whole day reaches.
// Quiet minutes that give such a background must have a load with no run in them, and aren't used.
const inflated_watts = 30

// A run has no appliance if it's unassigned.
pub data LabeledRun { appliance: Text?, run: Run }

// Energy that was taken from one of a day's minutes, which is known by its index.
pub data Portion { minute: Size, joules: Int } where joules >= 0

// Where each part's energy came from.
pub data Division {
  appliances: Map<Text, List<Portion>>,  // in the order of their first runs
  background: List<Portion>,
  background_watts: Int,
  unexplained: List<Portion>,
}

// `watt_hours` is `joules` rounded up or down, whichever makes the day's amounts add up.
pub data Amount { joules: Int, watt_hours: Int }
  where joules >= 0, joules / 3600 <= watt_hours <= joules.ceil_div(3600)

pub data Share { appliance: Text, amount: Amount }

pub data Breakdown {
  total: Amount,
  shares: List<Share>,  // largest first
  background: Amount,
  background_watts: Int,
  unexplained: Amount,
}

pub fn total_of(portions: [Portion]) -> Int {
  claim result == joules_from(portions)

  portions.sum(portion => portion.joules)
}

// Adds up each part of a day's division.
pub fn break_down(start: Int, minutes: [Minute], runs: [LabeledRun]) -> Breakdown {
  claim result.total.joules == minutes.sum(minute => minute.joules)
  claim result.total.watt_hours == result.total.joules / 3600
  claim result.total.joules
    == result.shares.sum(share => share.amount.joules)
      + result.background.joules
      + result.unexplained.joules
  claim result.total.watt_hours
    == result.shares.sum(share => share.amount.watt_hours)
      + result.background.watt_hours
      + result.unexplained.watt_hours

  // No appliance is blamed for more than its runs could have used that day.
  claim every share in result.shares {
    share.amount.joules <= most_used_by(share.appliance, runs, start, start + 60 * minutes.size)
  }

  // Each part has the joules that the division gives it, as it does in a bill.
  claim any divide returned parts {
    result.background.joules == joules_from(parts.background)
      and result.unexplained.joules == joules_from(parts.unexplained)
      and every share in result.shares {
        parts.appliances.get(share.appliance) is some(portions)
          and share.amount.joules == joules_from(portions)
      }
  }

  // On a day with an hour of quiet that isn't inflated, no run takes any of the background's
  // energy.
  claim if has_low_quiet_hour(start, minutes, runs) {
    result.background.joules == joules_up_to(result.background_watts, minutes)
  }

  // The background is never 30 W or more above what 95% of the measured minutes reach.
  claim not is_inflated(result.background_watts, minutes)

  parts = divide(start, minutes, runs)
  shares = shares_of(parts.appliances)
  listed = shares.sum(share => share.amount.joules)
  background = total_of(parts.background)
  Breakdown {
    total: amount_after(0, minutes.sum(minute => minute.joules)),
    shares,
    background: amount_after(listed, background),
    background_watts: parts.background_watts,
    unexplained: amount_after(listed + background, total_of(parts.unexplained)),
  }
}

// `minutes` is the day, which begins at `start`. Each part is taken out of the energy that was
// measured in the same minute, so a wrong guess about a run can't use up the rest of the day.
pub fn divide(start: Int, minutes: [Minute], runs: [LabeledRun]) -> Division {
  claim result.joules() == joules_in(minutes)

  // Each joule of each minute goes to just one part.
  claim every i, minute in minutes {
    minute.joules
      == result.appliances.values().sum(portions => taken_from(i, portions))
        + taken_from(i, result.background)
        + taken_from(i, result.unexplained)
  }

  claim every appliance, portions in result.appliances {
    joules_from(portions) <= most_used_by(appliance, runs, start, start + 60 * minutes.size)
  }

  claim if has_low_quiet_hour(start, minutes, runs) {
    joules_from(result.background) == joules_up_to(result.background_watts, minutes)
  }

  claim not is_inflated(result.background_watts, minutes)

  quiet = quiet_minutes(start, minutes, runs)
  quiet_watts = constant_watts(quiet)
  is_background_first =
    quiet.size >= min_quiet_minutes and quiet_watts < constant_watts(minutes) + inflated_watts
  prove most_reach(quiet_watts, quiet)

  var left = copy minutes
  (background_watts, background, appliances) = if is_background_first {
    portions = take_background(edit left, quiet_watts)
    (quiet_watts, portions, take_appliances(edit left, start, runs))
  } else {
    by_appliance = take_appliances(edit left, start, runs)
    watts = constant_watts(left)
    proof taking_lowers(lowest_near(watts), minutes, left)
    (watts, take_background(edit left, watts), by_appliance)
  }

  Division { appliances, background, background_watts, unexplained: portions_of(left) }
}

fn portions_of(minutes: [Minute]) -> List<Portion> {
  claim joules_from(result) == joules_in(minutes)
  claim every i, minute in minutes { taken_from(i, result) == minute.joules }

  var portions = List<Portion>()
  for index, minute in minutes {
    invariant every i in 0..minutes.size {
      taken_from(i, portions) == if i < index { minutes[i].joules } else { 0 }
    }

    portions.push(Portion { minute: index, joules: minute.joules })
  }

  portions
}

// Returns the minutes of which some was measured, and that no run touches.
fn quiet_minutes(start: Int, minutes: [Minute], runs: [LabeledRun]) -> List<Minute> {
  claim result == quiet_of(start, minutes, runs)

  var untouched = copy minutes
  for done, each in runs {
    invariant untouched.size == minutes.size and every i in 0..minutes.size {
      untouched[i] == if is_touched(start + 60 * i, runs[..done]) { Minute {} } else { minutes[i] }
    }

    first = max((each.run.start - start).floor_div(60), 0)
    for index in first..min((each.run.end - start).ceil_div(60), minutes.size) {
      untouched[index] = Minute {}
    }
  }

  untouched.filter(minute => minute.seconds > 0)
}

// Returns what each appliance took. Where a minute has too little for all its runs, the first is
// served first.
fn take_appliances(
  edit left: List<Minute>,
  start: Int,
  runs: [LabeledRun],
) -> Map<Text, List<Portion>> {
  claim left.size == old left.size
    and joules_in(left) + result.values().sum(portions => joules_from(portions))
      == joules_in(old left)
  claim every appliance, portions in result {
    joules_from(portions) <= most_used_by(appliance, runs, start, start + 60 * left.size)
  }

  claim every i in 0..left.size {
    left[i].joules + result.values().sum(portions => taken_from(i, portions))
      == (old left)[i].joules
  }

  claim is_left_of(old left, left)

  var used = Map<Text, List<Portion>>()
  for at, each in runs {
    invariant is_left_of(old left, left)
    invariant left.size == old left.size
      and joules_in(left) + used.values().sum(portions => joules_from(portions))
        == joules_in(old left)
    invariant every appliance: Text {
      joules_from(used.get(appliance) else [])
        <= most_used_by(appliance, runs[..at], start, start + 60 * left.size)
    }

    invariant every i in 0..left.size {
      left[i].joules + used.values().sum(portions => taken_from(i, portions))
        == (old left)[i].joules
    }

    appliance = each.appliance else continue
    portions = take_run(edit left, start, each.run)
    used.get_or_insert(appliance, []).append(portions)
  }

  used
}

fn take_run(edit left: List<Minute>, start: Int, run: Run) -> List<Portion> {
  claim left.size == old left.size and joules_in(left) + joules_from(result) == joules_in(old left)
  claim joules_from(result) <= most_used(run, start, start + 60 * left.size)
  claim is_left_of(old left, left)
  claim every i in 0..left.size {
    left[i].joules + taken_from(i, result) == (old left)[i].joules
  }

  var portions = List<Portion>(), from = max(run.start, start)
  end = min(run.end, start + 60 * left.size)
  while from < end {
    invariant joules_from(portions) <= run.watts() * (from - max(run.start, start))

    index = (from - start) / 60
    until = min(start + 60 * (index + 1), end)
    portions.push(take_up_to(edit left, index, run.watts() * (until - from)))
    from = until
  }

  portions
}

// Returns the power that 95% of the measured minutes reach. The very lowest would be at the mercy
// of one bad reading.
fn constant_watts(minutes: [Minute]) -> Int {
  claim every watts: Int {
    most_reach(watts, minutes) == (watts <= result or minutes.count(each => each.seconds > 0) == 0)
  }

  powers = minutes.filter(each => each.seconds > 0).map(each => each.joules / each.seconds).sorted()
  if powers.is_empty() { return 0 }
  prove every watts: Int {
    most_reach(watts, minutes) == (watts <= powers[powers.size / 20])
  } by {
    rank_bounds_count(powers, powers.size / 20, watts)
  }

  powers[powers.size / 20]
}

fn take_background(edit left: List<Minute>, watts: Int) -> List<Portion> {
  claim left.size == old left.size and joules_in(left) + joules_from(result) == joules_in(old left)
  claim joules_from(result) == joules_up_to(watts, old left)
  claim every i in 0..left.size {
    left[i].joules + taken_from(i, result) == (old left)[i].joules
  }

  var portions = List<Portion>()
  for index in 0..left.size {
    wanted = watts * left[index].seconds
    portions.push(take_up_to(edit left, index, wanted))
  }

  portions
}

fn take_up_to(edit left: List<Minute>, minute: Size, wanted: Int) -> Portion {
  require wanted >= 0

  joules = min(wanted, left[minute].joules)
  left[minute].joules -= joules
  Portion { minute, joules }
}

fn shares_of(used: Map<Text, List<Portion>>) -> List<Share> {
  spec total = used.values().sum(portions => joules_from(portions))
  claim result.sum(share => share.amount.joules) == total
  claim result.sum(share => share.amount.watt_hours) == total / 3600
  claim every share in result {
    used.get(share.appliance) is some(portions) and joules_from(portions) == share.amount.joules
  }

  var shares = List<Share>(), listed = 0
  for appliance, portions in used {
    invariant listed == shares.sum(share => share.amount.joules)
    invariant listed / 3600 == shares.sum(share => share.amount.watt_hours)

    joules = total_of(portions)
    shares.push(Share { appliance, amount: amount_after(listed, joules) })
    listed += joules
  }

  shares.sorted_by(share => -share.amount.joules)
}

// Rounds the running total and not each amount, so that no watt-hour is lost between the lines.
pub fn amount_after(listed: Int, joules: Int) -> Amount {
  require listed >= 0, joules >= 0

  Amount { joules, watt_hours: (listed + joules) / 3600 - listed / 3600 }
}
