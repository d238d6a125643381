// The terms in which the claims describe the saved data. None of this runs.
part of state

// This is true of a new State, and `State.rules` proves that every change keeps it so.
pub spec fn State.is_valid(self) -> Bool {
  @pairing.is_valid() and are_sound(@runs, @pairing, @groups) and share_no_step(@runs)
}

pub proof fn new_state_is_valid() { claim State.new().is_valid() }

// Each saved run is a plausible pair, whose steps can't be used again and whose group exists.
spec fn are_sound(
  runs: store.Table<Int, SavedRun>,
  pairing: Pairing,
  groups: store.Table<GroupId, Group>,
) -> Bool {
  every at: Int {
    if runs.row(at) is some(saved) {
      saved.run.end == at
        and saved.run.is_plausible()
        and pairing.is_spent(saved.run.start)
        and pairing.is_spent(saved.run.end)
        and if saved.group is some(id) { groups.row(id) is not none }
    }
  }
}

spec fn share_no_step(runs: store.Table<Int, SavedRun>) -> Bool {
  every at: Int {
    every other: Int {
      if at != other and runs.row(at) is some(a) and runs.row(other) is some(b) {
        are_apart(a.run, b.run)
      }
    }
  }
}

// A step is known by its time.
spec fn are_apart(a: Run, b: Run) -> Bool {
  a.start != b.start and a.start != b.end and a.end != b.start and a.end != b.end
}

spec fn keeps_runs(before: store.Table<Int, SavedRun>, after: store.Table<Int, SavedRun>) -> Bool {
  every at: Int { before.row(at) is none or after.row(at) == before.row(at) }
}

// Whether no later run can have a step at this time: it was used, was given up, or wasn't seen.
spec fn State.is_closed(self, at: Int) -> Bool {
  @pairing.is_spent(at)
    or (at <= (@latest?.at else 0) and @detector.is_past(at) and not @pairing.is_waiting(at))
}

// What's closed stays so, and no new run has a step there.
spec fn reopens_nothing(before: State, after: State) -> Bool {
  every at: Int {
    if before.is_closed(at) {
      after.is_closed(at) and every end: Int {
        if before.runs.row(end) is none and after.runs.row(end) is some(saved) {
          saved.run.start != at and saved.run.end != at
        }
      }
    }
  }
}

spec fn listed(table: store.Table<GroupId, Group>) -> List<Group> {
  table.entries().map(entry => entry.1)
}

// Whether either of a run's steps fits two of these groups equally well, whatever their names.
spec fn is_tie(run: Run, table: store.Table<GroupId, Group>) -> Bool {
  groups.fits_two_groups(run.rise, listed(table)) or groups.fits_two_groups(run.fall, listed(table))
}

// What the reports call a run's appliance. It's none if the run is unassigned.
pub spec fn State.appliance_of(self, saved: SavedRun) -> [u8]? {
  if saved.group is some(id) { return groups.label_of(try @groups.row(id)) }
  name = try @groups.row(try saved.tied.last())?.name
  if every id in saved.tied { @groups.row(id)?.name == name } { name.bytes } else { none }
}

// What's saved for a minute, by its number since 1970.
spec fn minute_of(hours: store.Table<Int, Hour>, number: Int) -> Minute {
  hour = hours.row(number.floor_div(60)) else return Minute {}
  hour.minutes[number.floor_mod(60)]
}

spec fn joules_in(hours: store.Table<Int, Hour>, first: Int, count: Int) -> Int {
  range_list(0, count).sum(i => minute_of(hours, first + i).joules)
}

// The energy that's saved for the minutes from `start` until `end`.
pub spec fn State.joules_between(self, start: Int, end: Int) -> Int {
  joules_in(@hours, start.floor_div(60), max((end - start).ceil_div(60), 0))
}

spec fn has_grown(
  before: store.Table<Int, Hour>,
  after: store.Table<Int, Hour>,
  number: Int,
  seconds: Int,
  joules: Int,
) -> Bool {
  minute_of(after, number).seconds == minute_of(before, number).seconds + seconds
    and minute_of(after, number).joules == minute_of(before, number).joules + joules
}

// No second is counted twice, and nothing measured is lost: a minute gains only seconds that lie
// between the two latest readings, and gains energy only with those.
spec fn counts_only_new_time(before: State, after: State) -> Bool {
  every number: Int {
    was = minute_of(before.hours, number)
    now = minute_of(after.hours, number)
    from = max(before.latest?.at else 0, 60 * number)
    until = min(after.latest?.at else 0, 60 * number + 60)
    0 <= now.seconds - was.seconds <= max(until - from, 0)
      and 0 <= now.joules - was.joules <= 100_000 * (now.seconds - was.seconds)
  }
}

// The latest reading once `readings` have followed `first`. Of two with one time, the first counts.
spec fn latest_after(first: Reading?, readings: [Reading]) -> Reading? {
  next = readings.last() else return first
  previous = latest_after(first, readings[..readings.size - 1]) else return next
  if next.at > previous.at { next } else { previous }
}

spec fn joules_held(previous: Reading?, next: Reading, start: Int, end: Int) -> Int {
  held = previous else return 0
  held.watts * meter.seconds_held(held, next, start, end)
}

// The energy from `start` until `end` that's measured as `readings` follow `first`.
pub spec fn joules_measured(first: Reading?, readings: [Reading], start: Int, end: Int) -> Int {
  next = readings.last() else return 0
  earlier = readings[..readings.size - 1]
  joules_measured(first, earlier, start, end)
    + joules_held(latest_after(first, earlier), next, start, end)
}

proof fn measuring_splits(first: Reading?, readings: [Reading], start: Int, middle: Int, end: Int) {
  require start <= middle <= end
  claim joules_measured(first, readings, start, end)
    == joules_measured(first, readings, start, middle)
      + joules_measured(first, readings, middle, end)

  if readings.size > 0 {
    measuring_splits(first, readings[..readings.size - 1], start, middle, end)
  }
}

proof fn minutes_add_up(
  before: store.Table<Int, Hour>,
  after: store.Table<Int, Hour>,
  first: Reading?,
  readings: [Reading],
  from: Int,
  until: Int,
) {
  require from <= until
  require every number in from..until {
    minute_of(after, number).joules
      == minute_of(before, number).joules
        + joules_measured(first, readings, 60 * number, 60 * number + 60)
  }

  claim joules_in(after, from, until - from)
    == joules_in(before, from, until - from)
      + joules_measured(first, readings, 60 * from, 60 * until)
  decreases until - from

  if from < until {
    minutes_add_up(before, after, first, readings, from, until - 1)
    measuring_splits(first, readings, 60 * from, 60 * until - 60, 60 * until)
  }
}
