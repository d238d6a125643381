const midnight = 1_803_772_800  // 2027-02-28, in UTC

fn reading(second: Int, watts: meter.Watts) -> Reading { Reading { at: midnight + second, watts } }

test "a reading holds until the next one, across minutes and hours" {
  var state = State()
  expect state.add_readings([reading(3590, 100), reading(3670, 7), reading(3671, 0)]) == 3
  expect state.minutes_between(midnight + 3480, midnight + 3720) == [
    Minute {},
    Minute { seconds: 10, joules: 1000 },
    Minute { seconds: 60, joules: 6000 },
    Minute { seconds: 11, joules: 1007 },
  ]
}

test "a silence of over two minutes isn't measured" {
  var state = State()
  _ = state.add_readings([reading(0, 10), reading(120, 1000), reading(241, 1), reading(242, 1)])
  expect state.minutes_between(midnight, midnight + 300).map(each => each.joules)
    == [600, 600, 0, 0, 1]
}

// Returns a reading each minute from `from`, for each level's number of minutes and watts.
fn levels_from(from: Int, levels: [(Int, Int)]) -> List<Reading> {
  powers = levels.flat_map(((minutes, watts)) => List.filled(minutes, watts))
  List.filled_by(powers.size, i => reading(from + 60 * i, powers[i]))
}

// Returns the minutes in which each run started and ended, of those that touch the given minutes.
fn run_minutes(state: State, from: Int, until: Int) -> List<(Int, Int)> {
  state.runs_between(midnight + 60 * from, midnight + 60 * until)
    .map(saved => ((saved.run.start - midnight) / 60, (saved.run.end - midnight) / 60))
}

test "a change during a silence isn't a switch-on" {
  var state = State()
  _ = state.add_readings(levels_from(0, [(3, 100)]) + levels_from(720, [(3, 1100)]))
  expect state.running().is_empty()
  _ = state.add_readings(levels_from(900, [(3, 100)]))
  expect run_minutes(state, 0, 1440) == []
}

test "a week's run is found on each day that it touches, and on no other" {
  week = 7 * 1440
  var state = State()
  _ = state.add_readings(levels_from(0, [(1439, 100), (week, 600), (3, 100)]))
  for day in -1..9 {
    expect run_minutes(state, day * 1440, (day + 1) * 1440)
      == if 0 <= day <= 7 { [(1439, 1439 + week)] } else { [] }
  }
}

test "nested runs are listed by their starts, and only where they were on" {
  var state = State()
  _ = state.add_readings(levels_from(0, [(3, 50), (3, 150), (3, 2150), (3, 150), (3, 50)]))
  expect run_minutes(state, 0, 15) == [(3, 12), (6, 9)]
  expect run_minutes(state, 0, 6) == [(3, 12)] and run_minutes(state, 9, 15) == [(3, 12)]
}

test "a load keeps its run when one that has been on for days goes off beneath it" {
  // A heater is on for two days, with a lamp at the end of each. It goes off while an oven is on.
  a_day: List<(Int, Int)> = [(1430, 2100), (10, 2200)]
  var state = State()
  _ = state.add_readings(
    levels_from(0, [(10, 100)] + a_day + a_day + [(10, 2100), (10, 3100), (10, 1100)])
  )
  expect state.running().map(load => load.on.watts) == [1000]
  _ = state.add_readings(levels_from(60 * 2920, [(3, 100)]))
  expect run_minutes(state, 2900, 2920) == [(10, 2910), (2900, 2920)]
}

// Returns a minute at each level on the way to `to`, too close together to make a step.
fn drift(from: Int, to: Int) -> List<(Int, Int)> {
  List.filled_by((to - from).abs() / 5, i => (1, from + 5 * (i + 1) * (to - from).sign()))
}

test "a load that has faded out doesn't come back with the next one, or take its switch-off" {
  // A charger fades out, and the house is quiet for ten hours. Then a kettle boils.
  kettle = each(2000, 2100)
  quiet = [(10, 100), (10, 2100)] + drift(2100, 100) + [(600, 100)]
  var state = State()
  _ = state.add_readings(levels_from(0, quiet + [(3, 100 + kettle)]))
  expect state.running().map(load => load.on.watts) == [kettle]
  _ = state.add_readings(levels_from(60 * 1023, [(3, kettle - 1900)]))
  expect run_minutes(state, 0, 1440) == [(1020, 1023)]
}

test "a dip that's too short to be a level doesn't end a load" {
  var state = State()
  _ = state.add_readings(levels_from(0, [(3, 100), (3, 2100), (2, 0), (3, 2100), (3, 100)]))
  expect run_minutes(state, 0, 1440) == [(3, 11)]
}

test "a small load stays on while the background drifts down as far as it did before" {
  night = [(3, 100)] + drift(100, 60) + [(3, 60)] + drift(60, 100) + [(3, 100)]
  night_with_lamp = night.map(((minutes, watts)) => (minutes, watts + 40))
  var state = State()
  _ = state.add_readings(levels_from(0, night + night_with_lamp + [(3, 100)]))
  expect run_minutes(state, 0, 1440) == [(25, 50)]
}

type Second = Int where 0 <= it < 600

test "whatever arrives, each minute has the energy of its seconds" (sent: [(Second, meter.Watts)]) {
  var state = State(), kept = List<(Int, Int)>()
  for (second, watts) in sent {
    is_new = kept.all(each => each.0 < second)
    expect state.add_readings([reading(second, watts)]) == if is_new { 1 } else { 0 }
    if is_new { kept.push((second, watts)) }
  }

  var expected = List.filled(10, Minute {})
  for second in 0..600 {
    (from, watts) = kept.last_where(each => each.0 <= second) else continue
    (until, _) = kept.first_where(each => each.0 > second) else continue
    if until - from > 120 { continue }
    Minute { seconds, joules } = expected[second / 60]
    expected[second / 60] = Minute { seconds: seconds + 1, joules: joules + watts }
  }

  expect state.minutes_between(midnight, midnight + 600) == expected
}

type Hundreds = Int where 0 <= it <= 8
type Pause = Int where 1 <= it <= 130

test "through any levels and silences, no step is in two runs and no run spans a silence" (
  levels: [(Hundreds, Pause)],
) {
  var state = State(), second = 0, silences = List<Int>()
  for (level, pause) in levels {
    if pause > 120 { silences.push(midnight + second) }
    second += pause
    _ = state.add_readings([0, 3, 6].map(offset => reading(second + offset, level * 100)))
    second += 6
  }

  var steps_seen = Set<Int>()
  for saved in state.runs_between(midnight, midnight + second) {
    expect steps_seen.add(saved.run.start) and steps_seen.add(saved.run.end)
    expect not silences.any(at => saved.run.start <= at < saved.run.end)
  }
}

table Appliance | watts: Int {
  lamp          | 40
  freezer       | 100
  charger       | 300
}

type Event =
  | switch(Appliance)
  | creep  // The power rises with no step.
  | fade   // All but the background goes off, with no step.

test "whatever has faded out, the runs and the loads that are on are the true ones" (
  events: [Event],
) {
  var state = State(), level = 100, minute = 3
  var on_since = Map<Appliance, Int>(), true_runs = List<(Int, Int)>()
  _ = state.add_readings(levels_from(0, [(minute, level)]))
  for event in events {
    before = level
    match event {
      :switch(appliance) => if on_since.swap_remove(appliance) is some(since) {
        true_runs.push((since, minute))
        level -= appliance.watts
      } else {
        on_since[appliance] = minute
        level += appliance.watts
      }
      :creep => if level < 4000 { level += 50 }  // From 5 kW, the lamp would count as noise.
      :fade => {
        on_since.clear()
        level = 100
      }
    }

    levels = (if event is :switch(_) { [] } else { drift(before, level) }) + [(3, level)]
    minute += state.add_readings(levels_from(60 * minute, levels))
    expect state.running().map(load => (load.on.at - midnight) / 60) == on_since.values().sorted()
  }

  expect run_minutes(state, 0, minute) == true_runs.sorted()
}

test "a fall that makes no run leaves a later load in sight only if it ends one in doubt" {
  // An oven is on through a silence. A heater joins it, and the oven goes off first.
  silent_minutes = each(3, 31)
  var state = State()
  _ = state.add_readings(levels_from(0, [(3, 100), (3, 3100)]))
  _ = state.add_readings(levels_from(60 * (5 + silent_minutes), [(3, 3100), (3, 5100), (3, 2100)]))
  expect state.running().map(load => load.on.watts) == if silent_minutes == 3 { [2000] } else { [] }
}

type SilentMinutes = Int where 3 <= it <= 31

type Happening =
  | on(Appliance)
  // Of several alike, the newest that's not in doubt goes off, or else the newest.
  | off(Appliance)
  | silence(SilentMinutes)

data TrueLoad { since: Int, watts: Int, is_in_doubt: Bool = false }

test "through ties and silences, what's on stays in sight, and only what's sure makes a run" (
  happenings: [Happening],
) {
  var state = State(), level = 100, minute = 3
  var loads = List<TrueLoad>(), true_runs = List<(Int, Int)>()
  _ = state.add_readings(levels_from(0, [(minute, level)]))
  for happening in happenings.first_items(250) {  // These fit in a week.
    match happening {
      :on(appliance) => if level < 2500 {  // That's under 64 lamps.
        loads.push(TrueLoad { since: minute, watts: appliance.watts })
        level += appliance.watts
      }
      :off(appliance) => {
        sure = loads.find_last_where(each => each.watts == appliance.watts and not each.is_in_doubt)
        at = sure else loads.find_last_where(each => each.watts == appliance.watts) else continue
        stopped = loads.remove(at)
        level -= stopped.watts
        is_tie = loads.any(each => each.watts == stopped.watts and not each.is_in_doubt)
        if not stopped.is_in_doubt and not is_tie { true_runs.push((stopped.since, minute)) }
        for edit load in loads {
          if load.watts == stopped.watts { load.is_in_doubt = true }
        }

        // Whether such a fall gives up another load is the pairing's choice. It stays in sight.
        if stopped.is_in_doubt {
          _ = state.add_readings(levels_from(60 * minute, [(3, level)]))
          minute += 3
          for edit load in loads {
            if state.pairing.waiting.all(on => on.at != midnight + 60 * load.since) {
              load.is_in_doubt = true
            }
          }
        }
      }
      :silence(minutes) => {
        minute += minutes - 1
        if minutes > 30 { loads.clear() }
        for edit load in loads { load.is_in_doubt = true }
      }
    }

    minute += state.add_readings(levels_from(60 * minute, [(3, level)]))
    listed = state.running()
    expect listed.map(load => ((load.on.at - midnight) / 60, Int(load.on.watts)))
      == loads.map(load => (load.since, load.watts))
    for i, load in loads {
      if load.is_in_doubt { expect listed[i].group is none }
    }
  }

  expect run_minutes(state, 0, minute) == true_runs.sorted()
}

test "a tie that was saved without its groups stays unassigned, whatever is named" {
  var state = State()
  powers = [100, 184, 100, 196, 100, 190, 100]
  _ = state.add_readings(levels_from(0, powers.map(watts => (3, watts))))
  expect state.set_name(1, "freezer") and state.set_name(2, "freezer")
  tie = state.runs_between(midnight, midnight + 86_400)[2]
  expect tie.tied == [1, 2] and state.appliance(tie) == "freezer"
  expect state.appliance(SavedRun { run: tie.run, group: none }) is none
}

// Returns whether `State.rules` allows this edit of a State that has one run, which ends at 360.
fn is_allowed(make_edit: fn(edit State)) -> Bool {
  var before = State()
  _ = before.add_readings(levels_from(0, [(3, 100), (3, 600), (3, 100)]))
  var after = copy before, tx = saved_state.fake_tx("", Moment.epoch())
  make_edit(edit after)
  saved_state.run_rules(before, after, edit tx)
  tx.broken_rule is none
}

test "a change may add runs, but not edit or remove one, or put the latest reading back" {
  expect is_allowed(state => _ = state.add_readings(levels_from(540, [(3, 600), (3, 100)])))
  expect not is_allowed(state => state.runs.remove(midnight + 360))
  expect not is_allowed(state => _ = state.runs.update(midnight + 360, saved => saved.group = none))
  expect not is_allowed(state => state.latest = reading(479, 100))
  expect not is_allowed(state => state.latest = none)
}
