// Runs a noisy, made-up house through the whole estimator, and compares the reports with the truth.
import random
import ./meter { Reading }

const midnight = 1_803_772_800  // 2027-02-28, in UTC
const background_watts = 140

// Each load stays on, and then off, for its number of seconds, give or take a quarter.
table Load   | watts: Int | surge: Int | on: Int | off: Int {
  freezer    | 90         | 500        | 900     | 1800
  television | 220        | 0          | 5400    | 30_000
  microwave  | 1200       | 0          | 240     | 20_000
  kettle     | 2200       | 0          | 180     | 9000
  shower     | 8500       | 0          | 420     | 35_000
}

data Cycle { load: Load, start: Int, end: Int }

fn plan_cycles(edit rng: random.Rng, days: Int) -> List<Cycle> {
  var cycles = List<Cycle>()
  for load in Load.all {
    var end = 0
    while end < days * 86_400 {
      start = end + load.off * (75 + rng.below(51)) / 100
      end = start + load.on * (75 + rng.below(51)) / 100
      cycles.push(Cycle { load, start, end })
    }
  }

  cycles
}

// The monitor reports every five seconds, with up to 4 W of noise, and one reading in 50 is lost.
fn readings_of(edit rng: random.Rng, cycles: [Cycle], days: Int) -> List<Reading> {
  var powers = List.filled(days * 86_400 / 5, background_watts)
  for cycle in cycles {
    for i in cycle.start.ceil_div(5)..min(cycle.end.ceil_div(5), powers.size) {
      powers[i] += cycle.load.watts + if i * 5 - cycle.start < 3 { cycle.load.surge } else { 0 }
    }
  }

  var readings = List<Reading>()
  for i, watts in powers {
    if rng.below(50) > 0 {
      readings.push(Reading { at: midnight + i * 5, watts: watts + rng.below(9) - 4 })
    }
  }

  readings
}

// Two switches with no steady level between them make one step, so neither run can be found.
fn stands_apart(cycle: Cycle, all: [Cycle]) -> Bool {
  switches = all.filter(other => other != cycle).flat_map(other => [other.start, other.end])
  switches.all(at => (at - cycle.start).abs() > 20 and (at - cycle.end).abs() > 20)
}

fn joules_in_three_days(cycles: [Cycle]) -> Int {
  cycles.sum(cycle => cycle.load.watts * max(min(cycle.end, 3 * 86_400) - cycle.start, 0))
}

fn joules_on(line: Str) -> Int {
  line.words().get(2)?.trim_suffix("J").to_int()
    else panic("a report's amounts are in its third word")
}

test "a reading is still live after exactly two minutes" {
  var state = State()
  _ = state.add_readings([Reading { at: midnight, watts: 70 }])
  (seconds, freshness) = each((120, "live"), (121, "stale"))
  expect now(state, Moment.from_seconds(midnight + seconds), Zone.new_utc())
    == ["reading 2027-02-28T00:00:00+00:00 70W {freshness}"]
}

test "in a noisy house, each appliance gets most of its energy and hardly any more" {
  var rng = random.new(each(1, 2, 3)), state = State()
  cycles = plan_cycles(edit rng, 4)
  _ = state.add_readings(readings_of(edit rng, cycles, 4))

  // The family recognizes each group by its power.
  for group in state.all_groups() {
    load = Load.all.first_where(each => (each.watts - group.watts()).abs() <= each.watts / 10)
      else continue
    expect state.set_name(group.id, "{load.name}")
  }

  var lines = List<Text>()
  for days in 0..3 {
    lines.append(
      day(state, time.date(Moment.from_seconds(midnight + days * 86_400)), Zone.new_utc())
    )
  }

  for load in Load.all {
    own = cycles.filter(each => each.load == load)
    estimate = lines.filter(line => line.ends_with(load.name)).sum(line => joules_on(line))
    expect estimate * 100 <= joules_in_three_days(own) * 101
    expect estimate * 100
      >= joules_in_three_days(own.filter(each => stands_apart(each, cycles))) * 95
  }

  for line in lines.filter(each => each.starts_with("background")) {
    watts = line.words().last()?.trim_suffix("W").to_int() else panic("it ends with its power")
    expect (watts - background_watts).abs() <= 5
  }
}

type Kilowatts = Int where 1 <= it <= 3
type Pulses = Int where 0 <= it <= 20
type Second = Int where 0 <= it < 60

test "with an hour of quiet, a day has the background that it always used, whatever pulses" (
  base: u8,
  spells: [(Kilowatts, Pulses)],
  offset: Second,
) {
  // There's a reading each minute. A spell is steady at each end, and pulses in between.
  var powers = List.filled(61, 0), used = Map<Int, Int>()
  for (kilowatts, pulses) in spells.first_items(25) {  // These fit in a day.
    watts = 1000 * kilowatts
    powers.append(List.filled(3, watts))
    for _ in 0..pulses { powers.append([0, watts]) }
    powers.append([watts, watts, 0, 0, 0])
    used.get_or_insert(watts, 0) += 60 * watts * (5 + pulses)
  }

  var state = State()
  _ = state.add_readings(List.filled_by(powers.size, i => Reading {
    at: midnight + offset + 60 * i,
    watts: Int(base) + powers[i],
  }))

  lines = day(state, time.date(Moment.from_seconds(midnight)), Zone.new_utc())
  [.., background, unexplained] = lines[..] else panic("a day's report ends with these")
  expect background.ends_with(" {Int(base) * 60 * (powers.size - 1)}J {base}W")
  expect lines[2..lines.size - 2].map(line => joules_on(line)).sorted() == used.values().sorted()
  expect joules_on(unexplained) == 0
}

type Rise = Int where 80 <= it <= 120
type Surge = Int where -15 <= it <= 15
type SmallId = Int where 1 <= it <= 4

type Event = run(Rise, Surge) | rename(SmallId, Load?)

// Returns the groups that a small step fits best.
fn best_groups(state: State, watts: Int) -> List<Int> {
  offs = state.all_groups().map(group => (Int(group.id), (group.watts() - watts).abs()))
  offs.filter(((_, off)) => off <= 10 and offs.all(other => off <= other.1 + 5)).map(each => each.0)
}

test "whatever is run and named, a tie is an appliance's just while all its groups have that name" (
  events: [Event],
) {
  // The house begins with an hour at 0 W, so that no run's energy is taken for background.
  var state = State(), minute = 0, level = 1500
  var powers = List.filled(60, 0) + List.filled(3, level), made = List<(List<Int>, Int)>()
  for event in events.first_items(60) {  // These leave the level high enough for any fall.
    match event {
      :run(rise, surge) => {
        fall = rise - surge
        fitted = best_groups(state, rise) + best_groups(state, fall)
        powers.append(List.filled(3, level + rise) + List.filled(3, level + surge))
        level += surge
        for watts in powers[minute..] {
          minute += state.add_readings([Reading { at: midnight + 60 * minute, watts }])
        }

        saved = state.runs_between(midnight, midnight + 86_400).last() else panic("it made a run")
        made.push((if saved.group is some(id) { [Int(id)] } else { fitted }, 180 * min(rise, fall)))
      }
      :rename(id, load) => _ = state.set_name(id, load.map(each => "{each.name}"))
    }

    var labels = List<Text>(), used = Map<Text, Int>()
    for (ids, joules) in made {
      appliances = ids.map(id => state.group(id).appliance())
      is_one = appliances.all(each => each == appliances[0])
      labels.push(if is_one { appliances[0] } else { "?" })
      if is_one { used.get_or_insert(appliances[0], 0) += joules }
    }

    date = time.date(Moment.from_seconds(midnight))
    expect runs(state, date, Zone.new_utc()).map(line => last_word(line)) == labels
    shares = day(state, date, Zone.new_utc()).filter(line => line.starts_with("appliance"))
    expect Map.of_pairs(shares.map(line => (last_word(line), joules_on(line)))) == used
  }
}

fn all_reports(state: State) -> List<Text> {
  (date, home) = (date_of(0), Zone.new_utc())
  day(state, date, home)
    + runs(state, date, home)
    + bill(state, date, date, home)
    + group_list(state)
    + now(state, Moment.from_seconds(midnight), home)
}

fn add_level(edit state: State, watts: Int) {
  from = state.latest?.at else midnight
  _ = state.add_readings(List.filled_by(3, i => Reading { at: from + 60 * (i + 1), watts }))
}

test "no report depends on a name that a group no longer has" (
  first_names: [Load?; 2],
  events: [Event],
  left_on: Rise,
) {
  // Both houses have the same readings, but one's groups are only named at the end.
  var renamed = State(), unnamed = State(), level = 1500
  first: List<Event> = [
    :run(90, 0),
    :run(105, 0),
    :rename(1, first_names[0]),
    :rename(2, first_names[1]),
  ]
  for event in first + events.first_items(60) {  // These leave the level high enough for any fall.
    match event {
      :run(rise, surge) => {
        for watts in [level, level + rise, level + surge] {
          add_level(edit renamed, watts)
          add_level(edit unnamed, watts)
        }

        level += surge
      }
      :rename(id, load) => _ = renamed.set_name(id, load.map(each => "{each.name}"))
    }
  }

  add_level(edit renamed, level + left_on)
  add_level(edit unnamed, level + left_on)
  for group in renamed.all_groups() { expect unnamed.set_name(group.id, group.name) }
  expect all_reports(renamed) == all_reports(unnamed)
}

fn last_word(line: Str) -> Text { "{line.words().last() else ""}" }

type Quarter = Int where 0 <= it < 96
type Minutes = Int where 3 <= it <= 200
type Hundreds = Int where 0 <= it <= 12
type DayNumber = Int where -1 <= it <= 3

// One load runs, with another inside it. Then the house is quiet, or the monitor is silent.
data Spell { outer: Hundreds, inner: Hundreds, minutes: Minutes, ends_in_silence: Bool }

data Offer { first_day: DayNumber, standing: Price, prices: Map<Quarter, Price> }

fn date_of(number: Int) -> time.Date { time.date(Moment.from_seconds(midnight + 86_400 * number)) }

// Returns a house that has had a reading each minute, for up to about three days.
fn house_with(spells: [Spell], names: [(SmallId, Load)]) -> State {
  var state = State(), at = midnight + 17
  for spell in spells {
    if at > midnight + 3 * 86_400 { break }
    for level in [0, spell.outer, spell.outer + spell.inner, spell.outer, 0] {
      watts = 53 + 101 * level
      _ = state.add_readings(List.filled_by(spell.minutes, i => Reading { at: at + 60 * i, watts }))
      at += 60 * spell.minutes
    }

    if spell.ends_in_silence { at += 60 * spell.minutes }
  }

  for (id, load) in names { _ = state.set_name(id, "{load.name}") }
  state
}

// Returns which part a line of a day or a bill is about.
fn part_on(line: Str) -> Text {
  if line.starts_with("appliance") { last_word(line) } else { "{line.cut(' ').0}" }
}

test "a day's bill has just the amounts of its report" (spells: [Spell], names: [(SmallId, Load)]) {
  state = house_with(spells, names)
  billed = bill(state, date_of(0), date_of(0), Zone.new_utc())
  amounts =
    billed[1..billed.size - 1].map(line => (part_on(line), line.words().list()[1..3].join(" ")))
  reported = day(state, date_of(0), Zone.new_utc())[1..]
    .map(line => (part_on(line), line.words().list()[1..3].join(" ")))
  expect amounts.sorted() == reported.sorted()
}

// Returns a kWh's price in its smallest units, by looking back from this minute of the clock.
fn units_at(offer: Offer, clock_minute: Int) -> Int {
  for back in 0..96 {
    if offer.prices.get((clock_minute / 15 - back).floor_mod(96)) is some(price) {
      return price.units
    }
  }

  panic("an offer has a price")
}

test "a bill has its days' joules, and charges each at its minute's price" (
  spells: [Spell],
  names: [(SmallId, Load)],
  offers: [Offer],
) {
  // The clocks are 90 minutes ahead of UTC, and then go back an hour during the second day.
  change = midnight + 86_400 + 7200
  home = Zone.from_changes(zone.Offset { seconds: 5400, name: "A" }, [
    (Moment.from_seconds(change), zone.Offset { seconds: 1800, name: "B" }),
  ])
  var state = house_with(spells, names), by_day = Map<Int, Offer>()
  for offer in offers.filter(each => 1 <= each.prices.size <= 24) {
    rates = offer.prices.map((quarter, price) => tariffs.Rate { from: 15 * quarter, price })
    tariff = Tariff { standing: offer.standing, rates: rates.sorted_by(rate => rate.from) }
    expect state.set_tariff(date_of(offer.first_day), tariff)
    by_day[offer.first_day] = offer
  }

  // Exact costs are in joules times a price's smallest units.
  var joules = Map<Text, Int>(), costs = Map<Text, i128>(), total: i128 = 0
  for number in 0..3 {
    for line in day(state, date_of(number), home)[1..] {
      joules.get_or_insert(part_on(line), 0) += joules_on(line)
    }

    offer = by_day[by_day.keys().filter(first => first <= number).max() else continue]
    (start, end) = bounds_of(date_of(number), home)
    minutes = state.minutes_between(start, end)
    units = List.filled_by(minutes.size, i => {
      at = start + 60 * i
      units_at(offer, (at + if at < change { 5400 } else { 1800 }) % 86_400 / 60)
    })

    parts = energy.divide(start, minutes, labeled(state, state.runs_between(start, end)))
    var by_part = copy parts.appliances
    by_part["background"] = parts.background
    by_part["unexplained"] = parts.unexplained
    for part, portions in by_part {
      costs.get_or_insert(part, 0) += portions.sum(each => each.joules * units[each.minute])
    }

    costs.get_or_insert("standing", 0) += 3_600_000 * offer.standing.units
    total += 3_600_000 * offer.standing.units
    for i, minute in minutes { total += minute.joules * units[i] }
  }

  lines = bill(state, date_of(0), date_of(2), home)[1..]
  expect Map.of(lines[..lines.size - 1], line => (part_on(line), joules_on(line))) == joules
  expect hundredths_on(lines[0]) == (total + 1_800_000_000) / 3_600_000_000
  expect lines[1..].sum(line => hundredths_on(line)) == hundredths_on(lines[0])
  for line in lines[1..] {
    exact = costs.get(part_on(line)) else 0
    expect (i128(hundredths_on(line)) * 3_600_000_000 - exact).abs() < 3_600_000_000
  }

  order = lines
    .filter(line => line.starts_with("appliance"))
    .map(line => (-(costs.get(part_on(line)) else 0), -joules_on(line), part_on(line)))
  expect order.is_sorted()
}

fn hundredths_on(line: Str) -> Int {
  line.words().first_where(word => word.has('.'))?.replace(".", "").to_int()
    else panic("a bill's line has a cost")
}

// Returns a line's watt-hours and joules.
fn energy_on(line: Str) -> (Int, Int) {
  watt_hours = line.words().get(1)?.trim_suffix("Wh").to_int() else panic("they come second")
  (watt_hours, joules_on(line))
}

test "any short bill has the full one's heading, total and energy, and its first appliances" (
  spells: [Spell],
  names: [(SmallId, Load)],
  price: Price,
) {
  var state = house_with(spells, names)
  tariff = Tariff { standing: price, rates: [tariffs.Rate { from: 0, price }] }
  expect state.set_tariff(date_of(0), tariff)
  full = bill(state, date_of(0), date_of(1), Zone.new_utc())
  appliances = full.count(line => line.starts_with("appliance"))
  expect bill(state, date_of(0), date_of(1), Zone.new_utc(), appliances) == full
  for count in 0..appliances {
    var short = bill(state, date_of(0), date_of(1), Zone.new_utc(), count)
    expect short[..2] == full[..2] and short.size == count + 6
    expect short[2..].sum(line => hundredths_on(line)) == hundredths_on(full[1])

    other = short.remove(2 + count)
    hidden = full[2 + count..2 + appliances]
    expect other.starts_with("other ") and other.ends_with(" appliances {hidden.size}")
    expect energy_on(other)
      == (hidden.sum(line => energy_on(line).0), hidden.sum(line => joules_on(line)))

    shown = full[..2 + count] + full[2 + appliances..]
    expect short.map(line => without_cost(line)) == shown.map(line => without_cost(line))
    if hundredths_on(other) == hidden.sum(line => hundredths_on(line)) { expect short == shown }
  }
}

fn without_cost(line: Str) -> Text { line.words().filter(word => not word.has('.')).join(" ") }
