const start = 1_800_000_000
const two_days_later = start + 2 * 86_400
const short_silence = 121  // seconds, which is the shortest that isn't measured

// Takes a step each minute, beginning at `from` or after the latest step, whichever is later. With
// `hours_apart`, each level is instead steady for that long. Returns the minutes in which each run
// started and ended.
fn pair(
  edit pairing: Pairing,
  changes: [(Watts, Watts)],
  from: Int = start,
  hours_apart: Int = 0,
) -> List<(Int, Int)> {
  var runs = List<(Int, Int)>(), at = max(from, pairing.latest_step + 60)
  for (before, after) in changes {
    if pairing.add(Step { at, before, after }) is some(run) {
      runs.push(((run.start - start) / 60, (run.end - start) / 60))
    }

    for hour in 1..=hours_apart { pairing.note_level(at + 3600 * hour, after) }
    at += max(60, 3600 * hours_apart)
  }

  runs
}

fn steps_through(levels: [Watts]) -> List<(Watts, Watts)> {
  List.filled_by(max(levels.size - 1, 0), i => (levels[i], levels[i + 1]))
}

fn runs_through(levels: [Watts]) -> List<(Int, Int)> {
  var pairing = Pairing()
  pair(edit pairing, steps_through(levels))
}

fn pairing_after(changes: [(Watts, Watts)]) -> Pairing {
  var pairing = Pairing()
  _ = pair(edit pairing, changes)
  pairing
}

fn waiting_after(changes: [(Watts, Watts)]) -> List<Watts> {
  pairing_after(changes).waiting.map(on => on.watts)
}

fn hold_for_two_days(edit pairing: Pairing, level: Watts) {
  for day in 1..=2 {
    pairing.note_level(pairing.latest_step + day * 86_400, level)
  }
}

// A load comes on with this rise, and the house is then at `level` until `two_days_later`.
fn with_days_old_load(rise: (Watts, Watts), level: Watts) -> Pairing {
  var pairing = pairing_after([rise])
  hold_for_two_days(edit pairing, level)
  pairing
}

test "runs may nest or overlap" {
  expect runs_through([50, 150, 2150, 150, 50]) == [(1, 2), (0, 3)]
  expect runs_through([50, 150, 2150, 2050, 50]) == [(0, 2), (1, 3)]
  expect runs_through([50, 2050, 2150, 150, 50]) == [(0, 2), (1, 3)]
}

test "a switch-on may differ from its switch-off by a quarter" {
  expect runs_through([50, 550, 150]) == [(0, 1)]
  expect runs_through([50, 551, 151]) == []
}

test "a small switch-on may differ from its switch-off by 15 W" {
  expect runs_through([50, 105, 65]) == [(0, 1)]
  expect runs_through([50, 106, 66]) == []
}

test "a fall goes to the switch-on that's clearly closest" {
  expect runs_through([0, 1000, 2100, 1080]) == [(0, 2)]
}

test "a fall that fits two switch-ons equally well is paired with neither, and nor is the next" {
  expect runs_through([0, 1000, 2100, 1050, 0]) == []
  expect runs_through([0, 1000, 2000, 1000, 0]) == []
}

test "two switch-ons fit a fall equally well within 5 W, or within 1% of a large one" {
  expect runs_through([0, 100, 205, 105]) == []
  expect runs_through([0, 100, 206, 106]) == [(0, 2)]
  expect runs_through([0, 2000, 4030, 2020]) == []
  expect runs_through([0, 2000, 4020, 2020]) == []
  expect runs_through([0, 2000, 4021, 2021]) == [(0, 2)]
}

test "a switch-on isn't paired twice" { expect runs_through([1000, 1500, 1000, 500]) == [(0, 1)] }

test "a load that goes off along with a larger one stops waiting" {
  expect waiting_after(steps_through([50, 550, 650, 2650, 550])) == [500]
}

test "a load has gone off with a fall that's large enough, if the level lacks over half of it" {
  both: List<(Watts, Watts)> = [(0, 1000), (1000, 1100)]
  expect waiting_after(both + [(1249, 1049)]) == [1000]
  expect waiting_after(both + [(1099, 1049)]) == [1000, 100]
  expect waiting_after(both + [(1250, 1050)]) == [1000, 100]
}

test "a fall is too small for a load that exceeds its rest by over 15 W and over a quarter" {
  (watts, least_rest) = each((40, 25), (100, 80), (500, 400))
  lacking = each(0, 1)
  silence_after = each(0, 1, 2)  // This many of the two loads are in doubt.

  // The load starts above the house's lowest, and a heater joins it. The heater then stops.
  var pairing = Pairing()
  pairing.note_level(start, 0)
  _ = pair(edit pairing, [(1000, 1000 + watts)])
  if silence_after == 1 { pairing.note_silence(short_silence) }
  _ = pair(edit pairing, [(1000 + watts, 4000 + watts)])
  if silence_after == 2 { pairing.note_silence(short_silence) }
  _ = pair(edit pairing, [(4000 + least_rest - lacking, 1000)])
  expect pairing.loads().map(on => Int(on.watts)) == List.filled(lacking, watts)
}

test "a load isn't taken to be off because the one beneath it has gone off" {
  expect waiting_after([(50, 550), (550, 650), (650, 150), (450, 150)]) == [100]
}

test "a load has faded out once under half of it is left above the house's lowest level" {
  expect waiting_after([(100, 300), (230, 199)]) == []
  expect waiting_after([(100, 300), (231, 200)]) == [200]
}

test "the house's lowest level is forgotten after a day or two" {
  var pairing = Pairing()
  for day, before in [Watts(0), 500, 600] {
    _ = pairing.add(Step { at: start + day * 86_400, before, after: 2000 })
  }

  expect pairing.waiting.map(on => on.floor) == [0, 0, 500]
}

test "a load that has faded out stops waiting once the house is quiet" {
  expect waiting_after([(50, 110), (50, 1050), (1050, 50)]) == []
}

test "a load keeps waiting when small lights that were on before it fade from the level" {
  expect waiting_after([(50, 1050), (1050, 50), (130, 230), (150, 1150), (1150, 150)]) == [100]
}

test "a run lasts for a week at most" {
  extra = each(0, 1)
  var pairing = pairing_after([(0, 100)])
  run = pairing.add(Step { at: start + 7 * 86_400 + extra, before: 100, after: 0 })
  expect (run is none) == (extra == 1)
}

test "a load counts as on for a week at most" {
  extra = each(0, 1)
  pairing = pairing_after([(0, 100)])
  expect pairing.still_on(Reading { at: start + 7 * 86_400 + extra, watts: 100 }).size == 1 - extra
}

test "the oldest switch-on makes way when too many are waiting" {
  waiting = waiting_after(List.filled_by(65, i => (Watts(0), Watts(100 + i))))
  expect waiting.size == 64 and waiting[0] == 101
}

// Returns the minute and the power of each load in doubt, after a step each minute. There's a short
// silence between the two lists of levels.
fn doubts_after(levels: [Watts], later: [Watts] = []) -> List<(Int, Int)> {
  var pairing = pairing_after(steps_through(levels))
  if not later.is_empty() { pairing.note_silence(short_silence) }
  _ = pair(edit pairing, steps_through(later))
  pairing.in_doubt.map(on => ((on.at - start) / 60, Int(on.watts)))
}

test "of the switch-ons that fit a fall equally well, all but the newest stay in doubt" {
  expect doubts_after([0, 1000, 1300, 2305, 3300, 2300]) == [(0, 1000), (2, 1005)]
}

test "a tie doesn't keep a load that the level rules out" {
  (level, doubts) = each((500, 1), (499, 0))
  pairing = pairing_after([(0, 1000), (1000, 2000), (level + 1000, level)])
  expect pairing.in_doubt.size == doubts
}

test "a fall ends the load in doubt that fits it best, or the newest of equal ones" {
  expect doubts_after([500, 1500, 2600], later: [2600, 1600]) == [(1, 1100)]
  expect doubts_after([500, 1500, 2510], later: [2510, 1510]) == [(0, 1000)]
}

test "a load in doubt doesn't get a fall that a waiting switch-on fits, however badly" {
  expect doubts_after([0, 1000], later: [1000, 2250, 1250]) == [(0, 1000)]
}

test "a load in doubt leaves when it goes off along with a larger one" {
  expect doubts_after([50, 550, 650], later: [650, 2650, 550]) == [(0, 500)]
}

test "a fall that ends a load in doubt puts in doubt all that it gives up, and no other" {
  expect doubts_after([100, 3100], later: [3100, 5100, 5200, 2200]) == [(1, 2000), (2, 100)]
  expect doubts_after([100, 3100], later: [3100, 10_100, 7100]) == []
}

test "a load goes on waiting when a much smaller one in doubt stops beneath it" {
  var pairing = pairing_after([(100, 2100)])
  pairing.note_silence(short_silence)
  _ = pair(edit pairing, steps_through([2100, 5100, 3100]), from: start + 600)
  expect pairing.waiting.map(on => on.watts) == [3000] and pairing.in_doubt.is_empty()
}

test "it doesn't put in doubt a load that the level rules out even with the other gone" {
  expect doubts_after([100, 3100], later: [3100, 3700, 400]) == [(1, 600)]
  expect doubts_after([100, 3100], later: [3100, 3700, 399]) == []

  // Here the lamp has gone off too, though a heater keeps the level well above the house's lowest.
  expect doubts_after([100, 1100, 4100], later: [4100, 4200, 1100]) == [(0, 1000)]
}

test "a load that's given up is put in doubt even if it's older than the one that ended" {
  // The lamp keeps waiting as the charger goes off, and is only given up as the freezer does.
  expect doubts_after([100, 400], later: [400, 440, 540, 740, 440]) == [(2, 100), (3, 200)]
  expect doubts_after([100, 400], later: [400, 440, 540, 740, 440, 340]) == [(1, 40), (3, 200)]
}

test "a load that's given up is put in doubt when a days-old one in doubt stops beneath it" {
  var pairing = with_days_old_load(rise: (100, 3100), level: 3100)
  pairing.note_silence(short_silence)
  _ = pair(edit pairing, steps_through([3100, 5100, 2100]), from: two_days_later)
  pairing.note_level(start + 3 * 86_400, 2100)
  expect pairing.waiting.is_empty() and pairing.in_doubt.map(on => on.watts) == [2000]
}

test "a load stays in doubt when a waiting one beneath it stops" {
  // The last fall fits nothing, and would rule out a load that still stood on 3,000 W.
  pairing = pairing_after(steps_through([0, 3000, 4000, 5000, 4000, 1000]) + [(1600, 1000)])
  expect pairing.in_doubt.map(on => on.watts) == [1000]
}

test "a load that a tie leaves in doubt outlasts a days-old one beneath it" {
  var pairing = with_days_old_load(rise: (100, 3100), level: 3100)
  _ = pair(edit pairing, steps_through([3100, 4100, 5100, 4100, 1100]), from: two_days_later)
  expect pairing.still_on(Reading { at: start + 3 * 86_400, watts: 1100 }).map(on => on.watts)
    == [1000]
}

test "a load stays in doubt through a silence of 1,800 seconds, and no longer one" {
  extra = each(0, 1)
  var pairing = pairing_after(steps_through([0, 1000, 2000, 1000, 1300]))
  pairing.note_silence(1800 + extra)
  expect pairing.in_doubt.map(on => on.watts) == if extra == 0 { [1000, 300] } else { [] }
}

test "a load is in doubt for a week at most, and then takes no other's fall" {
  extra = each(0, 1)
  var pairing = pairing_after(steps_through([0, 1000, 2100]))
  pairing.note_silence(short_silence)
  at = start + 7 * 86_400 + extra
  expect pairing.still_on(Reading { at, watts: 2100 }).size == 2 - extra
  _ = pairing.add(Step { at, before: 2100, after: 1100 })
  expect pairing.in_doubt.size == 1 - extra
}

test "the oldest load makes way when a tie or a silence puts too many in doubt" {
  rises = List.filled_by(65, i => Watts(100 * i))
  expect doubts_after(rises, later: [6400]).map(doubt => doubt.0) == List.filled_by(64, i => i)
  tied = doubts_after(rises, later: [6400, 7400, 8400, 7400])
  expect tied.map(doubt => doubt.0) == List.filled_by(64, i => i + 1)

  var pairing = pairing_after(steps_through(rises))
  pairing.note_silence(short_silence)
  _ = pair(edit pairing, [(6400, 7400)])
  pairing.note_silence(short_silence)
  expect pairing.in_doubt.map(on => ((on.at - start) / 60, Int(on.watts))) == tied
}

type Hundreds = Int where 0 <= it <= 6

test "no step is in two runs" (levels: [Hundreds]) {
  runs = runs_through(levels.map(level => Watts(level * 100)))
  times = runs.map(run => run.0) + runs.map(run => run.1)
  expect Set.of(times).size == times.size
}

// No two of these could be taken for each other.
table Appliance | watts: Watts {
  lamp          | 40
  freezer       | 100
  television    | 300
  oven          | 1000
  heater        | 3000
}

// What's really on in a house, beside the pairing that sees only its steps.
data House {
  level: Watts,
  at: Int = start,
  on_since: Map<Appliance, Int> = Map(),
  pairing: Pairing = Pairing(),
}

// Switches an appliance on or off. Returns the run that the pairing found, and the true one.
fn House.switch(edit self, appliance: Appliance) -> (Run?, Run?) {
  (before, watts) = (@level, appliance.watts)
  began = @on_since.swap_remove(appliance)
  if began is none { @on_since[appliance] = @at }
  @level = if began is none { before + watts } else { before - watts }
  found = @pairing.add(Step { at: @at, before, after: @level })
  (found, began.map(since => Run { start: since, end: @at, rise: watts, fall: watts }))
}

fn House.expect_all_in_sight(self) {
  expect @pairing.still_on(Reading { at: @at, watts: @level }).map(on => Int(on.at))
    == @on_since.values().sorted()
}

type Hours = Int where 1 <= it <= 40

test "unlike appliances that switch cleanly are all followed, in any order and for up to a week" (
  base: u8,
  switches: [(Appliance, Hours)],
) {
  var house = House { level: base }
  for (appliance, hours) in switches {
    house.at += 3600 * hours
    if house.at - start > 7 * 86_400 { break }

    (found, true_run) = house.switch(appliance)
    expect found == true_run
    house.expect_all_in_sight()
  }
}

table Pause | seconds: Int {
  minute    | 60
  hour      | 3600
  night     | 8 * 3600
  day       | 86_400
}

test "after days-old loads in doubt, all stay in sight, and those that start later get their runs" (
  base: u8,
  days_old: [Appliance; 2],
  switches: [(Appliance, Pause)],
) {
  var house = House { level: base }
  for appliance in Set.of(days_old) {
    house.at += 60
    _ = house.switch(appliance)
  }

  hold_for_two_days(edit house.pairing, house.level)
  house.at += 2 * 86_400
  house.pairing.note_silence(short_silence)

  var doubts_until = house.at
  for (appliance, pause) in switches {
    house.at += pause.seconds
    if house.at - start > 7 * 86_400 { break }
    if not house.pairing.in_doubt.is_empty() { doubts_until = house.at }

    (found, true_run) = house.switch(appliance)
    if found is not none or (true_run?.start else house.at) > doubts_until {
      expect found == true_run
    }

    house.pairing.note_level(house.at, house.level)
    house.expect_all_in_sight()
  }
}

type Charge = waiting | in_doubt | unseen
type HeaterWatts = Int where 600 <= it <= 3000
type LaterWatts = Int where 30 <= it <= 3000

test "after a load in doubt has left, a later one fades out only as it nears the background" (
  first_base: u8,
  base: u8,
  heater: HeaterWatts,
  is_days_old: Bool,
  charge: Charge,
  later: LaterWatts,
) {
  // The background drifts while a heater is on for days. A charger hides it as the heater stops.
  beneath: Watts = if is_days_old { first_base } else { base }
  rise: (Watts, Watts) = (beneath, beneath + heater)
  at = if is_days_old { two_days_later } else { start + 120 }
  var pairing = if is_days_old {
    with_days_old_load(rise, level: heater + base)
  } else {
    pairing_after([rise])
  }

  pairing.note_level(at, heater + base)

  charging = 7200 + Int(base)
  if charge is :waiting { pairing.note_silence(short_silence) }
  if charge is not :unseen {
    _ = pairing.add(Step { at: at + 60, before: heater + base, after: heater + charging })
  }

  if charge is not :waiting { pairing.note_silence(short_silence) }
  _ = pairing.add(Step { at: at + 120, before: heater + charging, after: charging })
  _ = pairing.add(Step { at: at + 180, before: charging, after: charging + later })

  // The charger fades out, and then the later load does.
  pairing.note_level(at + 240, later / 2 + base)
  expect pairing.waiting.map(on => Int(on.watts)) == [later]

  // A waiting load hands on its floor, which may be from when the background was lower.
  floor: Watts = if charge is :waiting { min(beneath, Watts(base)) } else { base }
  pairing.note_level(at + 300, later / 2 + floor - 1)
  expect pairing.waiting.is_empty()
}

test "a load in doubt leaves the house's lowest as it found it, though its two steps differ" {
  rise = each(1900, 2400)
  var pairing = with_days_old_load(rise: (100, 100 + rise), level: 2100)
  pairing.note_silence(short_silence)
  _ = pair(edit pairing, steps_through([9300, 7300, 7400]), from: two_days_later)
  expect pairing.waiting.map(on => on.floor) == [100]
}

test "after a day with no steady level, a load in doubt is subtracted even from its first day's low" {
  (days, floor) = each((1, 100), (2, 0))
  var pairing = pairing_after([(100, 2100)])
  pairing.note_silence(short_silence)
  _ = pair(edit pairing, steps_through([2100, 100, 200]), from: start + days * 86_400)
  expect pairing.waiting.map(on => Int(on.floor)) == [floor]
}

// Returns what's waiting after these steps, which follow two days of a 2,000 W heater and a
// silence.
fn waiting_after_old_doubt(levels: [Watts], hours_apart: Int = 1) -> List<Watts> {
  var pairing = with_days_old_load(rise: (100, 2100), level: 2100)
  pairing.note_silence(short_silence)
  _ = pair(edit pairing, steps_through(levels), from: two_days_later, hours_apart)
  pairing.waiting.map(on => on.watts)
}

test "a load outlasts a car that hid the end of a load in doubt, however long ago that was" {
  expect waiting_after_old_doubt([2100, 9300, 7300, 10_300, 3100], each(1, 48)) == [3000]
  expect waiting_after_old_doubt([2100, 9300, 12_300, 10_300, 3100]) == [3000]
}

test "at the very fall of a days-old load in doubt, the others are judged as if it were forgotten" {
  expect waiting_after_old_doubt([2100, 5100, 3100]) == []
}

test "brief loads in doubt don't keep an old lowest level from being forgotten" (bases: [u8; 4]) {
  var pairing = Pairing()
  for day, base in bases {
    at = start + day * 86_400
    _ = pairing.add(Step { at, before: base, after: 2000 + Int(base) })
    expect pairing.waiting.map(on => Int(on.floor)) == [Int(min(base, bases[max(day - 1, 0)]))]
    pairing.note_silence(short_silence)
    _ = pairing.add(Step { at: at + 600, before: 2000 + Int(base), after: base })
  }
}
