const midnight = 1_803_772_800

fn minutes_at(powers: [Int]) -> List<Minute> {
  powers.map(watts => Minute { seconds: 60, joules: 60 * watts })
}

fn ran(appliance: Str, from: Int, until: Int, watts: meter.Watts) -> AssignedRun {
  AssignedRun {
    appliance,
    run: Run { start: midnight + from, end: midnight + until, rise: watts, fall: watts },
  }
}

fn joules_of(day: Breakdown) -> List<(Text, Int)> {
  day.shares.map(share => (share.appliance, share.amount.joules))
}

test "a day is divided among its runs, the background and the rest" {
  runs = [ran("lamp", 0, 60, 40), ran("kettle", 60, 150, 2000), ran("lamp", 240, 300, 40)]
  day = break_down(midnight, minutes_at([140, 2100, 1100, 107, 140]), runs)
  expect joules_of(day) == [("kettle", 180_000), ("lamp", 4800)]
  expect day.background_watts == 100 and day.background.joules == 30_000
  expect day.unexplained.joules == 420 and day.total.joules == 215_220
}

test "a run that outlasts the day gets that day's part, and isn't taken for background" {
  day = break_down(midnight, minutes_at([1100, 1100]), [ran("heater", -9000, 9000, 1000)])
  expect joules_of(day) == [("heater", 120_000)] and day.background_watts == 100
}

test "runs can't take more from a minute than was measured in it" {
  day = break_down(midnight, minutes_at([150, 9000]), [ran("a", 0, 60, 100), ran("b", 0, 60, 100)])
  expect joules_of(day) == [("a", 6000), ("b", 3000)]
}

test "a brief dip doesn't set the background, and nor does an unmeasured minute" {
  minutes = minutes_at([0]) + minutes_at(List.filled(19, 80)) + List.filled(50, Minute {})
  day = break_down(midnight, minutes, [])
  expect day.background_watts == 80 and day.background.joules == 19 * 60 * 80
  expect day.unexplained.joules == 0
}

test "a minute counts for the background however little of it was measured" {
  expect break_down(midnight, [Minute {}], []).background_watts == 0
  expect break_down(midnight, [Minute { seconds: 1, joules: 80 }], []).background_watts == 80
}

test "watt-hours add up though each line is a fraction" {
  runs = [ran("a", 0, 60, 40), ran("b", 0, 60, 40), ran("c", 0, 60, 40)]
  day = break_down(midnight, minutes_at([120]), runs)
  expect day.shares.map(share => share.amount.watt_hours) == [0, 1, 1] and day.total.watt_hours == 2
}

type Second = Int where -200 <= it <= 500
type Length = Int where 1 <= it <= 400
type Load = fridge | kettle | lamp

test "runs that really happened get exactly their energy" (
  loads: [(Load, Second, Length, u8)],
  base: u8,
) {
  var minutes = minutes_at(List.filled(5, Int(base))), expected = Map<Text, Int>()
  for (load, from, length, watts) in loads.first_items(100) {
    _ = expected.get_or_insert(load.name, 0)
    for second in max(from, 0)..min(from + length, 300) {
      minutes[second / 60].joules += watts
      expected.get_or_insert(load.name, 0) += watts
    }
  }

  runs = loads.first_items(100)
    .map(((load, from, length, watts)) => ran(load.name, from, from + length, watts))
  day = break_down(midnight, minutes, runs)
  expect Map.of_pairs(joules_of(day)) == expected
  expect day.background_watts == base and day.unexplained.joules == 0
}
