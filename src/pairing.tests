const start = 1_800_000_000

// Takes a step each minute, and returns the minutes in which each run started and ended.
fn pair(edit pairing: Pairing, changes: [(Watts, Watts)]) -> List<(Int, Int)> {
  var runs = List<(Int, Int)>()
  for i, (before, after) in changes {
    if pairing.add(Step { at: start + i * 60, before, after }) is some(run) {
      runs.push(((run.start - start) / 60, (run.end - start) / 60))
    }
  }

  runs
}

fn steps_through(levels: [Watts]) -> List<(Watts, Watts)> {
  List.filled_by(max(levels.size - 1, 0), i => (levels[i], levels[i + 1]))
}

fn runs_through(levels: [Watts]) -> List<(Int, Int)> {
  var pairing = Pairing()
  pair(edit pairing, steps_through(levels))
}

fn waiting_after(changes: [(Watts, Watts)]) -> List<Watts> {
  var pairing = Pairing()
  _ = pair(edit pairing, changes)
  pairing.waiting.map(on => on.watts)
}

test "runs may nest or overlap" {
  expect runs_through([50, 150, 2150, 150, 50]) == [(1, 2), (0, 3)]
  expect runs_through([50, 150, 2150, 2050, 50]) == [(0, 2), (1, 3)]
  expect runs_through([50, 2050, 2150, 150, 50]) == [(0, 2), (1, 3)]
}

test "a switch-on may differ from its switch-off by a quarter" {
  expect runs_through([50, 550, 150]) == [(0, 1)]
  expect runs_through([50, 551, 151]) == []
}

test "a small switch-on may differ from its switch-off by 15 W" {
  expect runs_through([50, 105, 65]) == [(0, 1)]
  expect runs_through([50, 106, 66]) == []
}

test "a fall goes to the switch-on that's clearly closest" {
  expect runs_through([0, 1000, 2100, 1080]) == [(0, 2)]
}

test "a fall that fits two switch-ons equally well is paired with neither, and nor is the next" {
  expect runs_through([0, 1000, 2100, 1050, 0]) == []
  expect runs_through([0, 1000, 2000, 1000, 0]) == []
}

test "two switch-ons fit a fall equally well within 5 W, or within 1% of a large one" {
  expect runs_through([0, 100, 205, 105]) == []
  expect runs_through([0, 100, 206, 106]) == [(0, 2)]
  expect runs_through([0, 2000, 4030, 2020]) == []
  expect runs_through([0, 2000, 4020, 2020]) == []
  expect runs_through([0, 2000, 4021, 2021]) == [(0, 2)]
}

test "a switch-on isn't paired twice" { expect runs_through([1000, 1500, 1000, 500]) == [(0, 1)] }

test "a load that goes off along with a larger one stops waiting" {
  expect waiting_after(steps_through([50, 550, 650, 2650, 550])) == [500]
}

test "a load has gone off with a fall if over half of it is missing, from the fall and the level" {
  both: List<(Watts, Watts)> = [(0, 1000), (1000, 1100)]
  expect waiting_after(both + [(1099, 1049)]) == [1000]
  expect waiting_after(both + [(1098, 1049)]) == [1000, 100]
  expect waiting_after(both + [(1100, 1050)]) == [1000, 100]
}

test "a load isn't taken to be off because the one beneath it has gone off" {
  expect waiting_after([(50, 550), (550, 650), (650, 150), (450, 150)]) == [100]
}

test "a load has faded out once under half of it is left above the house's lowest level" {
  expect waiting_after([(100, 300), (230, 199)]) == []
  expect waiting_after([(100, 300), (231, 200)]) == [200]
}

test "the house's lowest level is forgotten after a day or two" {
  var pairing = Pairing()
  for day, before in [Watts(0), 500, 600] {
    _ = pairing.add(Step { at: start + day * 86_400, before, after: 2000 })
  }

  expect pairing.waiting.map(on => on.floor) == [0, 0, 500]
}

test "a load that has faded out stops waiting once the house is quiet" {
  expect waiting_after([(50, 110), (50, 1050), (1050, 50)]) == []
}

test "a load keeps waiting when small lights that were on before it fade from the level" {
  expect waiting_after([(50, 1050), (1050, 50), (130, 230), (150, 1150), (1150, 150)]) == [100]
}

test "a run lasts for a week at most" {
  extra = each(0, 1)
  var pairing = Pairing()
  _ = pairing.add(Step { at: start, before: 0, after: 100 })
  run = pairing.add(Step { at: start + 7 * 86_400 + extra, before: 100, after: 0 })
  expect (run is none) == (extra == 1)
}

test "a load counts as on for a week at most" {
  extra = each(0, 1)
  var pairing = Pairing()
  _ = pairing.add(Step { at: start, before: 0, after: 100 })
  expect pairing.still_on(Reading { at: start + 7 * 86_400 + extra, watts: 100 }).size == 1 - extra
}

test "the oldest switch-on makes way when too many are waiting" {
  waiting = waiting_after(List.filled_by(65, i => (Watts(0), Watts(100 + i))))
  expect waiting.size == 64 and waiting[0] == 101
}

type Hundreds = Int where 0 <= it <= 6

test "no step is in two runs" (levels: [Hundreds]) {
  runs = runs_through(levels.map(level => Watts(level * 100)))
  times = runs.map(run => run.0) + runs.map(run => run.1)
  expect Set.of(times).size == times.size
}

// No two of these could be taken for each other.
table Appliance | watts: Watts {
  lamp          | 40
  freezer       | 100
  television    | 300
  oven          | 1000
  heater        | 3000
}

type Hours = Int where 1 <= it <= 40

test "unlike appliances that switch cleanly are all followed, in any order and for up to a week" (
  base: u8,
  switches: [(Appliance, Hours)],
) {
  var pairing = Pairing(), on_since = Map<Appliance, Int>(), at = start, level: Watts = base
  for (appliance, hours) in switches {
    at += 3600 * hours
    if at - start > 7 * 86_400 { break }

    watts = appliance.watts
    began = on_since.swap_remove(appliance)
    if began is none { on_since[appliance] = at }
    after = if began is none { level + watts } else { level - watts }
    expect pairing.add(Step { at, before: level, after })
      == began.map(since => Run { start: since, end: at, rise: watts, fall: watts })

    level = after
    expect pairing.still_on(Reading { at, watts: level }).map(on => Int(on.at))
      == on_since.values().sorted()
  }
}
