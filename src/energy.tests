const midnight = 1_803_772_800

fn minutes_at(powers: [Int]) -> List<Minute> {
  powers.map(watts => Minute { seconds: 60, joules: 60 * watts })
}

fn ran(appliance: Text?, from: Int, until: Int, watts: meter.Watts) -> LabeledRun {
  LabeledRun {
    appliance,
    run: Run { start: midnight + from, end: midnight + until, rise: watts, fall: watts },
  }
}

fn joules_of(day: Breakdown) -> List<(Text, Int)> {
  day.shares.map(share => (share.appliance, share.amount.joules))
}

test "a day is divided among its runs, the background and the rest" {
  runs = [ran("lamp", 0, 60, 40), ran("kettle", 60, 150, 2000), ran("lamp", 240, 300, 40)]
  day = break_down(midnight, minutes_at([140, 2100, 1100, 107, 140]), runs)
  expect joules_of(day) == [("kettle", 180_000), ("lamp", 4800)]
  expect day.background_watts == 100 and day.background.joules == 30_000
  expect day.unexplained.joules == 420 and day.total.joules == 215_220
}

test "a run that outlasts the day gets that day's part, and isn't taken for background" {
  day = break_down(midnight, minutes_at([1100, 1100]), [ran("heater", -9000, 9000, 1000)])
  expect joules_of(day) == [("heater", 120_000)] and day.background_watts == 100
}

test "runs can't take more from a minute than was measured in it" {
  day = break_down(midnight, minutes_at([150, 9000]), [ran("a", 0, 60, 100), ran("b", 0, 60, 100)])
  expect joules_of(day) == [("a", 6000), ("b", 3000)]
}

test "a brief dip doesn't set the background, and nor does an unmeasured minute" {
  minutes = minutes_at([0]) + minutes_at(List.filled(19, 80)) + List.filled(50, Minute {})
  day = break_down(midnight, minutes, [])
  expect day.background_watts == 80 and day.background.joules == 19 * 60 * 80
  expect day.unexplained.joules == 0
}

test "a minute counts for the background however little of it was measured" {
  expect break_down(midnight, [Minute {}], []).background_watts == 0
  expect break_down(midnight, [Minute { seconds: 1, joules: 80 }], []).background_watts == 80
}

test "a minute is quiet if any of it was measured and no run touches it, assigned or not" {
  minutes = minutes_at([1, 2, 3, 4, 5, 6]) + [Minute {}, Minute { seconds: 1, joules: 420 }]
  runs = [ran("a", -600, 1, 50), ran(none, 120, 180, 50), ran("b", 299, 301, 50)]
  expect quiet_minutes(midnight, minutes, runs).map(minute => minute.joules / 60) == [2, 4, 7]
  expect quiet_minutes(midnight, minutes, [ran(none, -9000, 9000, 50)]) == []
}

test "the background is what 95% of the quiet minutes reach, and takes no more than a minute has" {
  quiet = [10, 55, 60, 80] + List.filled(56, 100)
  day = break_down(midnight, minutes_at([50, 500, 0] + quiet), [ran("hob", 0, 180, 2000)])
  expect day.background_watts == 80 and day.background.joules == 60 * (50 + 80 + 125 + 57 * 80)
  expect joules_of(day) == [("hob", 60 * 420)] and day.unexplained.joules == 60 * 56 * 20
}

test "an unassigned run can leave a day too few quiet minutes for the background to come first" {
  (tie_ends, hob_watts) = each((120, 900), (121, 1000))
  runs = [ran("hob", 0, 60, 2000), ran(none, 60, tie_ends, 40)]
  day = break_down(midnight, minutes_at([1000, 140] + List.filled(60, 100)), runs)
  expect joules_of(day) == [("hob", 60 * hob_watts)]
}

test "watt-hours add up though each line is a fraction" {
  runs = [ran("a", 0, 60, 40), ran("b", 0, 60, 40), ran("c", 0, 60, 40)]
  day = break_down(midnight, minutes_at([120]), runs)
  expect day.shares.map(share => share.amount.watt_hours) == [0, 1, 1] and day.total.watt_hours == 2
}

type Second = Int where -200 <= it <= 500
type Length = Int where 1 <= it <= 400
type Load = fridge | kettle | lamp

test "runs that really happened get exactly their energy" (
  loads: [(Load, Second, Length, u8)],
  base: u8,
) {
  var minutes = minutes_at(List.filled(5, Int(base))), expected = Map<Text, Int>()
  for (load, from, length, watts) in loads.first_items(100) {
    _ = expected.get_or_insert(load.name, 0)
    for second in max(from, 0)..min(from + length, 300) {
      minutes[second / 60].joules += watts
      expected.get_or_insert(load.name, 0) += watts
    }
  }

  runs = loads.first_items(100)
    .map(((load, from, length, watts)) => ran(load.name, from, from + length, watts))
  day = break_down(midnight, minutes, runs)
  expect Map.of_pairs(joules_of(day)) == expected
  expect day.background_watts == base and day.unexplained.joules == 0
}

test "each part's energy is known by the minute that it was taken from" {
  runs = [ran("hob", 30, 150, 1000), ran("lamp", 60, 120, 40)]
  day = divide(midnight, minutes_at([600, 900, 700] + List.filled(60, 100)), runs)
  expect day.appliances.map(
    (name, portions) => (name, portions.map(each => (each.minute, each.joules)))
  ) == [("hob", [(0, 30_000), (1, 48_000), (2, 30_000)]), ("lamp", [(1, 0)])]
  expect day.background == List.filled_by(63, minute => Portion { minute, joules: 6000 })
  expect day.unexplained.filter(each => each.joules > 0) == [Portion { minute: 2, joules: 6000 }]
}

test "whatever ran, the parts take from each minute just the energy that it has" (
  loads: [(Load?, Second, Length, u8)],
  busy: [u8; 5],
  has_quiet_hour: Bool,
) {
  quiet = List.filled(if has_quiet_hour { 70 } else { 0 }, 50)
  var minutes = minutes_at(busy.map(watts => Int(watts)) + quiet)
  runs = loads.map(((load, from, length, watts)) => {
    ran(load.map(each => "{each.name}"), from, from + length, watts)
  })

  day = divide(midnight, minutes, runs)
  for portion in day.appliances.values().join([]) + day.background + day.unexplained {
    minutes[portion.minute].joules -= portion.joules
  }

  expect minutes.all(minute => minute.joules == 0)
}

type Spell = Int where 0 <= it <= 100

fn reached_by_most(powers: [Int]) -> Int {
  powers.filter(watts => 20 * powers.count(each => each < watts) <= powers.size).max() else 0
}

test "the background is the quiet minutes', unless that's 30 W or more above the whole day's" (
  quiet_watts: u8,
  busy_watts: u8,
  busy_minutes: Spell,
  run_watts: u8,
) {
  busy = List.filled(busy_minutes, Int(busy_watts))
  quiet = List.filled(60, Int(quiet_watts))
  day = break_down(midnight, minutes_at(busy + quiet), [ran("a", -1, 60 * busy_minutes, run_watts)])
  limit = reached_by_most(busy + quiet) + 30
  expect day.background_watts < limit
  expect day.background_watts
    == if quiet_watts < limit {
      Int(quiet_watts)
    } else {
      reached_by_most(busy.map(watts => max(watts - run_watts, 0)) + quiet)
    }
}
