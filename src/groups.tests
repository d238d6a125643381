fn groups_of(powers: [Watts]) -> List<Group> {
  List.filled_by(powers.size, i => Group(i + 1, run_of(powers[i], powers[i])))
}

fn run_of(rise: Watts, fall: Watts, seconds: Int = 60) -> Run {
  Run { start: 1_800_000_000, end: 1_800_000_000 + seconds, rise, fall }
}

// With no names and no surges, a load that's on is matched just as a run's step is.
fn best_match(watts: Watts, all: [Group]) -> Match {
  expect match_load(watts, all) == match_step(watts, all)
  match_step(watts, all)
}

test "a step fits a group within 10 W or 8%" {
  expect best_match(100, []) == :nothing
  expect best_match(100, groups_of([2000, 110])) == :group(2)
  expect best_match(100, groups_of([2000, 111])) == :nothing
  expect best_match(2000, groups_of([1840])) == :group(1)
  expect best_match(2000, groups_of([1839])) == :nothing
}

test "a step that fits two groups equally well goes to neither, whatever their order" {
  powers: List<Watts> = each([1000, 1100], [1100, 1000], [1100, 40, 1000])
  expect best_match(each(1045, 1050, 1055), groups_of(powers)) == :tie
}

test "a step that fits two groups goes to the one that's clearly closer" {
  expect best_match(1044, groups_of([1000, 1100])) == :group(1)
  expect best_match(1056, groups_of([1000, 1100])) == :group(2)
}

test "a run is grouped by its smaller step, unless either step is a tie" {
  all = groups_of([1000, 1100])
  expect match_run(run_of(1100, 1000), all) == :group(1)
  expect match_run(run_of(1050, 1000), all) == :tie
  expect match_run(run_of(1100, 1050), all) == :tie
}

test "a shared name settles a tie for a load that's on, but not for a run" {
  var all = groups_of([1000, 1100])
  for edit group in all { group.name = "oven" }
  expect match_load(1050, all) == :group(1) and match_load(1051, all) == :group(2)
  expect match_run(run_of(1050, 1050), all) == :tie
}

test "a group has the average power of all its runs, and the median length of the latest" {
  var group = Group(1, run_of(130, 100, seconds: 9000))
  for _ in 1..30 { group.add(run_of(130, 100, seconds: 9000)) }
  for _ in 0..15 { group.add(run_of(106, 109, seconds: 600)) }
  expect group.watts() == 102 and group.usual_seconds() == 600
}

test "a group's usual length is the median of just its last 20 runs" {
  var group = Group(1, run_of(100, 100, seconds: 1))
  for seconds in 2..=30 { group.add(run_of(100, 100, seconds)) }
  expect group.recent_seconds == List.filled_by(20, i => 11 + i) and group.usual_seconds() == 21
}

fn limit_after(lengths: [Int]) -> Int {
  var group = Group(1, run_of(100, 100, lengths[0]))
  for seconds in lengths[1..] { group.add(run_of(100, 100, seconds)) }
  group.limit_seconds()
}

test "the limit is twice a long run and at least five minutes more, once a group has five runs" {
  expect limit_after([600, 600, 900, 600]) == 6 * 3600
  expect limit_after([8 * 3600]) == 16 * 3600
  expect limit_after([600, 600, 900, 600, 600]) == 1800
  expect limit_after(List.filled(5, 60)) == 360
}

test "one very long run doesn't raise the limit of a group with a history" {
  expect limit_after(List.filled(19, 600) + [50_000]) == 1200
}
