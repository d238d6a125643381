// Runs a noisy, made-up house through the whole estimator, and compares the reports with the truth.
import random
import ./meter { Reading }

const midnight = 1_803_772_800  // 2027-02-28, in UTC
const background_watts = 140

// Each load stays on, and then off, for its number of seconds, give or take a quarter.
table Load   | watts: Int | surge: Int | on: Int | off: Int {
  freezer    | 90         | 500        | 900     | 1800
  television | 220        | 0          | 5400    | 30_000
  microwave  | 1200       | 0          | 240     | 20_000
  kettle     | 2200       | 0          | 180     | 9000
  shower     | 8500       | 0          | 420     | 35_000
}

data Cycle { load: Load, start: Int, end: Int }

fn plan_cycles(edit rng: random.Rng, days: Int) -> List<Cycle> {
  var cycles = List<Cycle>()
  for load in Load.all {
    var end = 0
    while end < days * 86_400 {
      start = end + load.off * (75 + rng.below(51)) / 100
      end = start + load.on * (75 + rng.below(51)) / 100
      cycles.push(Cycle { load, start, end })
    }
  }

  cycles
}

// The monitor reports every five seconds, with up to 4 W of noise, and one reading in 50 is lost.
fn readings_of(edit rng: random.Rng, cycles: [Cycle], days: Int) -> List<Reading> {
  var powers = List.filled(days * 86_400 / 5, background_watts)
  for cycle in cycles {
    for i in cycle.start.ceil_div(5)..min(cycle.end.ceil_div(5), powers.size) {
      powers[i] += cycle.load.watts + if i * 5 - cycle.start < 3 { cycle.load.surge } else { 0 }
    }
  }

  var readings = List<Reading>()
  for i, watts in powers {
    if rng.below(50) > 0 {
      readings.push(Reading { at: midnight + i * 5, watts: watts + rng.below(9) - 4 })
    }
  }

  readings
}

// Two switches with no steady level between them make one step, so neither run can be found.
fn stands_apart(cycle: Cycle, all: [Cycle]) -> Bool {
  switches = all.filter(other => other != cycle).flat_map(other => [other.start, other.end])
  switches.all(at => (at - cycle.start).abs() > 20 and (at - cycle.end).abs() > 20)
}

fn joules_in_three_days(cycles: [Cycle]) -> Int {
  cycles.sum(cycle => cycle.load.watts * max(min(cycle.end, 3 * 86_400) - cycle.start, 0))
}

fn joules_on(line: Str) -> Int {
  line.words().get(2)?.trim_suffix("J").to_int()
    else panic("a report's amounts are in its third word")
}

test "a reading is still live after exactly two minutes" {
  var state = State()
  _ = state.add_readings([Reading { at: midnight, watts: 70 }])
  (seconds, freshness) = each((120, "live"), (121, "stale"))
  expect now(state, Moment.from_seconds(midnight + seconds), Zone.new_utc())
    == ["reading 2027-02-28T00:00:00+00:00 70W {freshness}"]
}

test "in a noisy house, each appliance gets most of its energy and hardly any more" {
  var rng = random.new(each(1, 2, 3)), state = State()
  cycles = plan_cycles(edit rng, 4)
  _ = state.add_readings(readings_of(edit rng, cycles, 4))

  // The family recognizes each group by its power.
  for group in state.all_groups() {
    load = Load.all.first_where(each => (each.watts - group.watts()).abs() <= each.watts / 10)
      else continue
    expect state.set_name(group.id, "{load.name}")
  }

  var lines = List<Text>()
  for days in 0..3 {
    lines.append(
      day(state, time.date(Moment.from_seconds(midnight + days * 86_400)), Zone.new_utc())
    )
  }

  for load in Load.all {
    own = cycles.filter(each => each.load == load)
    estimate = lines.filter(line => line.ends_with(load.name)).sum(line => joules_on(line))
    expect estimate * 100 <= joules_in_three_days(own) * 101
    expect estimate * 100
      >= joules_in_three_days(own.filter(each => stands_apart(each, cycles))) * 95
  }

  for line in lines.filter(each => each.starts_with("background")) {
    watts = line.words().last()?.trim_suffix("W").to_int() else panic("it ends with its power")
    expect (watts - background_watts).abs() <= 5
  }
}

type Kilowatts = Int where 1 <= it <= 3
type Pulses = Int where 0 <= it <= 20
type Second = Int where 0 <= it < 60

test "with an hour of quiet, a day has the background that it always used, whatever pulses" (
  base: u8,
  spells: [(Kilowatts, Pulses)],
  offset: Second,
) {
  // There's a reading each minute. A spell is steady at each end, and pulses in between.
  var powers = List.filled(61, 0), used = Map<Int, Int>()
  for (kilowatts, pulses) in spells.first_items(25) {  // These fit in a day.
    watts = 1000 * kilowatts
    powers.append(List.filled(3, watts))
    for _ in 0..pulses { powers.append([0, watts]) }
    powers.append([watts, watts, 0, 0, 0])
    used.get_or_insert(watts, 0) += 60 * watts * (5 + pulses)
  }

  var state = State()
  _ = state.add_readings(List.filled_by(powers.size, i => Reading {
    at: midnight + offset + 60 * i,
    watts: Int(base) + powers[i],
  }))

  lines = day(state, time.date(Moment.from_seconds(midnight)), Zone.new_utc())
  [.., background, unexplained] = lines[..] else panic("a day's report ends with these")
  expect background.ends_with(" {Int(base) * 60 * (powers.size - 1)}J {base}W")
  expect lines[2..lines.size - 2].map(line => joules_on(line)).sorted() == used.values().sorted()
  expect joules_on(unexplained) == 0
}

type Rise = Int where 80 <= it <= 120
type Surge = Int where -15 <= it <= 15
type SmallId = Int where 1 <= it <= 4

type Event = run(Rise, Surge) | rename(SmallId, Load?)

// Returns the groups that a small step fits best.
fn best_groups(state: State, watts: Int) -> List<Int> {
  offs = state.all_groups().map(group => (Int(group.id), (group.watts() - watts).abs()))
  offs.filter(((_, off)) => off <= 10 and offs.all(other => off <= other.1 + 5)).map(each => each.0)
}

test "whatever is run and named, a tie is an appliance's just while all its groups have that name" (
  events: [Event],
) {
  // The house begins with an hour at 0 W, so that no run's energy is taken for background.
  var state = State(), minute = 0, level = 1500
  var powers = List.filled(60, 0) + List.filled(3, level), made = List<(List<Int>, Int)>()
  for event in events.first_items(60) {  // These leave the level high enough for any fall.
    match event {
      :run(rise, surge) => {
        fall = rise - surge
        fitted = best_groups(state, rise) + best_groups(state, fall)
        powers.append(List.filled(3, level + rise) + List.filled(3, level + surge))
        level += surge
        for watts in powers[minute..] {
          minute += state.add_readings([Reading { at: midnight + 60 * minute, watts }])
        }

        saved = state.runs_between(midnight, midnight + 86_400).last() else panic("it made a run")
        made.push((if saved.group is some(id) { [Int(id)] } else { fitted }, 180 * min(rise, fall)))
      }
      :rename(id, load) => _ = state.set_name(id, load.map(each => "{each.name}"))
    }

    var labels = List<Text>(), used = Map<Text, Int>()
    for (ids, joules) in made {
      appliances = ids.map(id => state.group(id).appliance())
      is_one = appliances.all(each => each == appliances[0])
      labels.push(if is_one { appliances[0] } else { "?" })
      if is_one { used.get_or_insert(appliances[0], 0) += joules }
    }

    date = time.date(Moment.from_seconds(midnight))
    expect runs(state, date, Zone.new_utc()).map(line => last_word(line)) == labels
    shares = day(state, date, Zone.new_utc()).filter(line => line.starts_with("appliance"))
    expect Map.of_pairs(shares.map(line => (last_word(line), joules_on(line)))) == used
  }
}

fn last_word(line: Str) -> Text { "{line.words().last() else ""}" }
