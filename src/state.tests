const midnight = 1_803_772_800  // 2027-02-28, in UTC

fn reading(second: Int, watts: meter.Watts) -> Reading { Reading { at: midnight + second, watts } }

test "a reading holds until the next one, across minutes and hours" {
  var state = State()
  expect state.add_readings([reading(3590, 100), reading(3670, 7), reading(3671, 0)]) == 3
  expect state.minutes_between(midnight + 3480, midnight + 3720) == [
    Minute {},
    Minute { seconds: 10, joules: 1000 },
    Minute { seconds: 60, joules: 6000 },
    Minute { seconds: 11, joules: 1007 },
  ]
}

test "a silence of over two minutes isn't measured" {
  var state = State()
  _ = state.add_readings([reading(0, 10), reading(120, 1000), reading(241, 1), reading(242, 1)])
  expect state.minutes_between(midnight, midnight + 300).map(each => each.joules)
    == [600, 600, 0, 0, 1]
}

type Second = Int where 0 <= it < 600

test "whatever arrives, each minute has the energy of its seconds" (sent: [(Second, meter.Watts)]) {
  var state = State(), kept = List<(Int, Int)>()
  for (second, watts) in sent {
    is_new = kept.all(each => each.0 < second)
    expect state.add_readings([reading(second, watts)]) == if is_new { 1 } else { 0 }
    if is_new { kept.push((second, watts)) }
  }

  var expected = List.filled(10, Minute {})
  for second in 0..600 {
    (from, watts) = kept.last_where(each => each.0 <= second) else continue
    (until, _) = kept.first_where(each => each.0 > second) else continue
    if until - from > 120 { continue }
    Minute { seconds, joules } = expected[second / 60]
    expected[second / 60] = Minute { seconds: seconds + 1, joules: joules + watts }
  }

  expect state.minutes_between(midnight, midnight + 600) == expected
}

type Hundreds = Int where 0 <= it <= 8
type Pause = Int where 1 <= it <= 130

test "through any levels and silences, no step is in two runs and no run spans a silence" (
  levels: [(Hundreds, Pause)],
) {
  var state = State(), second = 0, silences = List<Int>()
  for (level, pause) in levels {
    if pause > 120 { silences.push(midnight + second) }
    second += pause
    _ = state.add_readings([0, 3, 6].map(offset => reading(second + offset, level * 100)))
    second += 6
  }

  var steps_seen = Set<Int>()
  for saved in state.runs_between(midnight, midnight + second) {
    expect steps_seen.add(saved.run.start) and steps_seen.add(saved.run.end)
    expect not silences.any(at => saved.run.start <= at < saved.run.end)
  }
}
