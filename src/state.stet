// The saved data, and the one path by which a reading changes it.
part state_spec

import time
import server/saved_state
import server/store
import ./groups { Group, GroupId, Name }
import ./meter { Minute, Reading }
import ./pairing { Pairing, Run, SwitchOn }
import ./steps { Detector }
import ./tariffs { Tariff }

data Hour { minutes: [Minute; 60] = [Minute {}; 60] }

// A tie has no group. It's `tied` to those that its steps fitted best as it ended, or to none if an
// earlier release saved it.
pub data SavedRun { run: Run, group: GroupId?, tied: List<GroupId> = [] }

// A load that's on now. It has no group if it's in doubt, or fits none, or two equally well.
pub data Running { on: SwitchOn, group: Group? }

pub type State {
  pub readonly latest: Reading? = none,
  detector: Detector = Detector(),
  pairing: Pairing = Pairing(),
  hours: store.Table<Int, Hour> = store.Table(),     // by the hour's number since 1970
  runs: store.Table<Int, SavedRun> = store.Table(),  // by the time that they ended
  groups: store.Table<GroupId, Group> = store.Table(),
  tariffs: store.Table<time.Date, Tariff> = store.Table(),  // by their first days
}

pub State is store.Tables

pub State is saved_state.Stored {
  fn rules(before: State, after: State, edit tx: saved_state.Tx) {
    is_in_order = (after.latest?.at else 0) >= (before.latest?.at else 0)
    kept_order = tx.keeps_rule("the latest reading never goes back in time", is_in_order)
    proved require kept_order

    kept_runs = tx.keeps_rule(
      "a run is never changed or removed",
      after.runs.all_old_rows(before.runs, _ => false),
    )
    proved require kept_runs

    // These are proved of every change, and don't run.
    if not tx.skips_proof {
      proved require if before.is_valid() { after.is_valid() }
      proved require reopens_nothing(before, after)
      proved require counts_only_new_time(before, after)
    }
  }
}

pub const database = saved_state.Database<State>.new()

pub fn State.new() -> State { State {} }

// Returns how many of the readings were new. The rest are repeats or came too late, and are
// ignored, since their time has already been counted.
pub fn State.add_readings(edit self, readings: [Reading]) -> Size {
  // Any span of whole minutes, such as a day, gains just what these readings measured in it.
  spec sorted = readings.sorted_by(each => each.at)
  claim @latest == latest_after(old @latest, sorted)
  claim every start: Int {
    every end: Int {
      if start % 60 == 0 and end % 60 == 0 and start <= end {
        @joules_between(start, end)
          == (old self).joules_between(start, end)
            + joules_measured(old @latest, sorted, start, end)
      }
    }
  } by {
    minutes_add_up(old @hours, @hours, old @latest, sorted, start / 60, end / 60)
  }

  // What `State.rules` asks of every change.
  claim (@latest?.at else 0) >= (old @latest?.at else 0)
  claim keeps_runs(old @runs, @runs) and reopens_nothing(old self, self)
  claim counts_only_new_time(old self, self)
  claim if (old self).is_valid() { @is_valid() }

  var added: Size = 0
  in_order = readings.sorted_by(each => each.at)
  for done, reading in in_order {
    invariant (@latest?.at else 0) >= (old @latest?.at else 0)
    invariant keeps_runs(old @runs, @runs) and reopens_nothing(old self, self)
    invariant counts_only_new_time(old self, self)
    invariant if (old self).is_valid() { @is_valid() }
    invariant @latest == latest_after(old @latest, in_order[..done])
    invariant every number: Int {
      minute_of(@hours, number).joules
        == minute_of(old @hours, number).joules
          + joules_measured(old @latest, in_order[..done], 60 * number, 60 * number + 60)
    }

    if @latest is some(previous) and reading.at <= previous.at { continue }
    @add_reading(reading)
    added += 1
  }

  added
}

fn State.add_reading(edit self, reading: Reading) {
  require reading.at > (@latest?.at else 0)

  // No run begins before a silence ends, or with the reading that ends it.
  claim if old @latest is some(previous) and reading.at - previous.at > 120 {
    identical(@runs, old @runs) and every at in 0..=reading.at { @is_closed(at) }
  }

  // The runs that are saved are just those that the pairing makes.
  claim every Pairing.add returned made {
    if made is some(run) { @runs.row(run.end)?.run == run }
  }

  claim every at: Int {
    if (old @runs).row(at) is none and @runs.row(at) is some(saved) {
      any Pairing.add returned made { made == saved.run }
    }
  }

  // A new run is saved with no group just when one of its steps fits two groups equally well.
  claim every at: Int {
    if (old @runs).row(at) is none and @runs.row(at) is some(saved) {
      (saved.group is none) == is_tie(saved.run, old @groups)
    }
  }

  // Such a tie is saved with just the groups that either of its steps fits best.
  claim every at: Int {
    if (old @runs).row(at) is none and @runs.row(at) is some(saved) and saved.group is none {
      groups.are_best_for(saved.run, saved.tied, listed(old @groups))
    }
  }

  // One reading's part of what `add_readings` claims.
  claim @latest == reading
  claim keeps_runs(old @runs, @runs) and reopens_nothing(old self, self)
  claim counts_only_new_time(old self, self)
  claim if (old self).is_valid() { @is_valid() }
  claim every number: Int {
    minute_of(@hours, number).joules
      == minute_of(old @hours, number).joules
        + joules_held(old @latest, reading, 60 * number, 60 * number + 60)
  }

  if @latest is some(previous) {
    @add_energy(previous, reading)

    // Anything may have been switched while the monitor was silent.
    if meter.is_gap(previous, reading) {
      @detector = Detector()
      @pairing.note_silence(reading.at - previous.at)
    }
  }

  @latest = reading
  step = @detector.add(reading) else {
    if @detector.steady_level() is some(level) { @pairing.note_level(reading.at, level) }
    return
  }

  run = @pairing.add(step) else return
  group = @add_to_group(run)
  tied = if group is none { groups.best_for(run, @all_groups()) } else { [] }
  @runs.insert(run.end, SavedRun { run, group, tied })
}

// Returns the run's group, which is a new one if it's unlike any so far.
fn State.add_to_group(edit self, run: Run) -> GroupId? {
  claim (result is none) == is_tie(run, old @groups)
  claim if result is none { identical(@groups, old @groups) }
  claim if result is some(id) { @groups.row(id) is not none }
  claim every id: GroupId { (old @groups).row(id) is none or @groups.row(id) is not none }

  match groups.match_run(run, @all_groups()) {
    :tie => none
    :group(id) => {
      if not @groups.update(id, group => group.add(run)) { panic("a match is one of the groups") }
      id
    }
    :nothing => {
      id = @groups.size() + 1
      @groups.insert(id, Group(id, run))
      id
    }
  }
}

fn State.add_energy(edit self, previous: Reading, next: Reading) {
  require previous.at < next.at
  claim every number: Int {
    spec seconds = meter.seconds_held(previous, next, 60 * number, 60 * number + 60)
    has_grown(old @hours, @hours, number, seconds, previous.watts * seconds)
  }

  for done, slice in meter.slices_between(previous, next) {
    invariant every number: Int {
      spec seconds = if number < previous.at / 60 + done {
        meter.seconds_held(previous, next, 60 * number, 60 * number + 60)
      } else {
        0
      }

      has_grown(old @hours, @hours, number, seconds, previous.watts * seconds)
    }

    @add_slice(slice)
  }
}

fn State.add_slice(edit self, slice: meter.Slice) {
  claim has_grown(
    old @hours,
    @hours,
    slice.start.floor_div(60),
    slice.measured.seconds,
    slice.measured.joules,
  )
  claim every other: Int {
    other == slice.start.floor_div(60) or minute_of(@hours, other) == minute_of(old @hours, other)
  }

  (number, index) = place_of(slice.start)
  var hour = @hours.get(number) else Hour {}
  hour.minutes[index] = hour.minutes[index].plus(slice.measured)
  @hours.put(number, hour)
}

// Returns false if there's no such group.
pub fn State.set_name(edit self, id: GroupId, name: Name?) -> Bool {
  // It renames that group, if there is one, and changes nothing else.
  claim result == ((old @groups).row(id) is not none)
  claim if (old @groups).row(id) is some(was) { @groups.row(id) == Group { ..was, name } }
  claim every other: GroupId {
    other == id or @groups.row(other) == (old @groups).row(other)
  }

  claim identical(self, State { ..old self, groups: @groups })
  claim if (old self).is_valid() { @is_valid() }

  @groups.update(id, group => { group.name = name })
}

// Sets the tariff that begins on this date, or removes it. Returns false if there's none to remove.
pub fn State.set_tariff(edit self, date: time.Date, tariff: Tariff?) -> Bool {
  // It changes that date's tariff, and nothing else.
  claim result == (tariff is not none or (old @tariffs).row(date) is not none)
  claim @tariffs.row(date) == tariff
  claim every other: time.Date {
    other == date or @tariffs.row(other) == (old @tariffs).row(other)
  }

  claim identical(self, State { ..old self, tariffs: @tariffs })
  claim if (old self).is_valid() { @is_valid() }

  if tariff is some(given) {
    @tariffs.put(date, given)
    return true
  }

  exists = @tariffs.has(date)
  @tariffs.remove(date)
  exists
}

// Returns each tariff with its first day, earliest first.
pub fn State.all_tariffs(self) -> List<(time.Date, Tariff)> { @tariffs.all().to_list() }

// Returns the tariff that holds on this date.
pub fn State.tariff_on(self, date: time.Date) -> Tariff? {
  @tariffs.all().through(date).reversed().limit(1).values().first()
}

pub fn State.all_groups(self) -> List<Group> {
  claim result == listed(@groups)

  @groups.all().values()
}

pub fn State.group(self, id: GroupId) -> Group {
  @groups.get(id) else panic("a group is never removed")
}

// Returns whose run this is, by today's names. It's none if the run is unassigned.
pub fn State.appliance(self, saved: SavedRun) -> Text? {
  claim result?.bytes == @appliance_of(saved)

  // A tie is never blamed on one appliance while it might be another's.
  claim if saved.group is none and result is some(appliance) {
    saved.tied.size > 0 and every id in saved.tied {
      @groups.row(id) is some(group) and group.name is some(name) and name == appliance
    }
  }

  if saved.group is some(id) { return @group(id).appliance() }
  name = try @group(try saved.tied.first()).name
  if saved.tied.all(id => @group(id).name == name) { name } else { none }
}

// Returns what was on at the latest reading.
pub fn State.running(self) -> List<Running> {
  // No load that's still on is left out.
  claim if @latest is some(latest) {
    spec loads = @pairing.still_on(latest)
    result.size == loads.size and every i, load in result { load.on == loads[i] }
  }

  claim every load in result {
    @latest is some(latest) and latest.at - load.on.at <= 7 * 86_400
  }

  // A load in doubt is no appliance's, and one that fits two equally well is neither of them.
  claim every load in result {
    if @pairing.is_in_doubt(load.on) { load.group is none }
  }

  claim every load in result {
    if groups.fits_two_appliances(load.on.watts, listed(@groups)) { load.group is none }
  }

  latest = @latest else return []
  all = @all_groups()
  @pairing.still_on(latest).map(on => match groups.match_load(on.watts, all) {
    :group(id) if not @pairing.is_in_doubt(on) => Running { on, group: @group(id) }
    :group(_) | :tie | :nothing => Running { on, group: none }
  })
}

// Returns the runs that were on at some time from `start` until `end`, earliest first.
pub fn State.runs_between(self, start: Int, end: Int) -> List<SavedRun> {
  // It has only saved runs that touch that time, it has all of them, and no two share a step.
  claim every saved in result {
    saved.run.start < end
      and if @is_valid() { start < saved.run.end and @runs.row(saved.run.end) == saved }
  }

  claim if @is_valid() {
    every at: Int {
      if @runs.row(at) is some(saved) and saved.run.start < end and start < saved.run.end {
        result.has(saved)
      }
    }
  }

  claim if @is_valid() {
    every j in 0..result.size {
      every i in 0..j {
        result[i].run.start < result[j].run.start and are_apart(result[i].run, result[j].run)
      }
    }
  }

  var found = List<SavedRun>()
  for row in @runs.all().after(start).through(end + pairing.max_run_seconds) {
    invariant every at: Int {
      if _rest.rows_left().get(at) is some(saved) { start < at and @runs.row(at) == saved }
    }

    invariant every saved in found {
      saved.run.start < end
        and if @is_valid() {
          start < saved.run.end
            and @runs.row(saved.run.end) == saved
            and not _rest.rows_left().has(saved.run.end)
        }
    }

    invariant if @is_valid() {
      every at: Int {
        if @runs.row(at) is some(saved) and saved.run.start < end and start < at {
          found.has(saved) or _rest.rows_left().has(at)
        }
      }
    }

    invariant if @is_valid() {
      every j in 0..found.size {
        every i in 0..j { found[i].run.end != found[j].run.end }
      }
    }

    saved = row.value()
    if saved.run.start < end { found.push(saved) }
  }

  found.sorted_by(saved => saved.run.start)
}

// Returns each minute from `start` until `end`, whether or not it was measured.
pub fn State.minutes_between(self, start: Int, end: Int) -> List<Minute> {
  claim result.sum(minute => minute.joules) == @joules_between(start, end)
  claim result.size == max((end - start).ceil_div(60), 0)
  claim every i, minute in result { minute == minute_of(@hours, start.floor_div(60) + i) }

  var minutes = List<Minute>()
  for at in start..end by 60 {
    (number, index) = place_of(at)
    minutes.push(@hours.read(number, hour => hour.minutes[index]) else Minute {})
  }

  minutes
}

// Returns the number of a time's hour, and the index of its minute in that hour.
fn place_of(at: Int) -> (Int, Int) { (at.floor_div(3600), at.floor_mod(3600) / 60) }
