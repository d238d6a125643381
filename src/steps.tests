const start = 1_800_000_000

// Returns each step's time and change, from readings that are `interval` seconds apart.
fn find_steps(powers: [Watts], interval: Int = 10) -> List<(Int, Int)> {
  var detector = Detector(), found = List<(Int, Int)>()
  for i, watts in powers {
    if detector.add(Reading { at: start + i * interval, watts }) is some(step) {
      found.push((step.at - start, step.after - step.before))
    }
  }

  found
}

test "a step is the change between two levels, with the noise averaged out" {
  expect find_steps([98, 104, 98, 2095, 2105, 2100, 101, 99, 100]) == [(30, 2000), (60, -2000)]
}

test "the first level isn't a step, and nor is a change of under 30 W" {
  expect find_steps([500, 500, 500, 529, 529, 529, 559, 559, 559]) == [(60, 30)]
}

test "a level is steady within 15 W and half a percent" {
  expect find_steps([0, 0, 0, 2000, 2025, 2012]) == [(30, 2012)]
  expect find_steps([0, 0, 0, 2000, 2026, 2013]) == []
}

test "a small change on top of a large load is noise" {
  expect find_steps([4999, 4999, 4999, 5039, 5039, 5039]) == [(30, 40)]
  expect find_steps([5000, 5000, 5000, 5040, 5040, 5040]) == []
}

test "a spike isn't a step" {
  expect find_steps([100, 100, 100, 900, 900, 100, 100, 100]) == []
}

test "a motor's starting surge is left out, however often the monitor reports" {
  powers = List.filled(6, Watts(100)) + List.filled(4, Watts(700)) + List.filled(6, Watts(200))
  expect find_steps(powers, interval: 1) == [(10, 100)]
}

test "a slow drift isn't a step" {
  expect find_steps(List.filled_by(100, i => Watts(100 + 5 * i))) == []
}

test "unsettled time is left outside a run" {
  powers: List<Watts> = [0, 0, 0, 300, 700, 500, 500, 500, 300, 100, 0, 0, 0]
  expect find_steps(powers) == [(50, 500), (80, -500)]
}

type Repeats = Int where 1 <= it <= 8
type Interval = Int where 1 <= it <= 120

test "each step is later than the last" (levels: [(Watts, Repeats)], interval: Interval) {
  found = find_steps(levels.flat_map(((watts, repeats)) => List.filled(repeats, watts)), interval)
  for i in 1..found.size { expect found[i - 1].0 < found[i].0 }
}

test "every clean step is found exactly" (levels: [Watts]) {
  var powers: List<Watts> = [0, 0, 0], expected = List<(Int, Int)>()
  for watts in levels {
    change = watts - powers[powers.size - 1]
    if change.abs() < 30 + watts / 100 { continue }
    expected.push((powers.size * 10, change))
    powers.extend([watts, watts, watts])
  }

  expect find_steps(powers) == expected
}
