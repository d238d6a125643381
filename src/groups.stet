// Sorts runs into groups of similar power.
import ./fit
import ./meter { Watts }
import ./pairing { Run }

const max_recent_runs = 20

// A group's habits are known after this many runs. Until then, as for a load that has no group, a
// run is unusual only after `default_limit_seconds`.
const runs_to_learn = 5
pub const default_limit_seconds = 6 * 3600

pub type GroupId = Int where it >= 1

// Reports use "#" for a group with no name, and "?" for no group.
pub type Name = Text
  where 1 <= it.size <= 100
    and not it.starts_with("#")
    and not it.starts_with("?")
    and not it.chars.any(c => c.is_unsafe_to_print())

pub data Group {
  id: GroupId,
  name: Name? = none,
  runs: Int,
  total_watts: Int,           // over all its runs, so that the average can't wander far
  total_rise: Int,            // the same for its switch-ons alone
  recent_seconds: List<Int>,  // how long its latest runs lasted
} where runs >= 1, total_watts >= 0, total_rise >= 0, recent_seconds.size >= 1

pub fn Group.new(id: GroupId, run: Run) -> Group {
  Group {
    id,
    runs: 1,
    total_watts: run.watts(),
    total_rise: run.rise,
    recent_seconds: [run.seconds()],
  }
}

pub fn Group.add(edit self, run: Run) {
  @runs += 1
  @total_watts += run.watts()
  @total_rise += run.rise
  @recent_seconds = @recent_seconds.last_items(max_recent_runs - 1) + [run.seconds()]
}

pub fn Group.watts(self) -> Watts { @total_watts / @runs }

pub fn Group.usual_seconds(self) -> Int { @recent_seconds.sorted()[@recent_seconds.size / 2] }

// A run is unusually long once it has lasted for more than this. It's based on the 90th percentile,
// so that one forgotten oven doesn't hide the next.
pub fn Group.limit_seconds(self) -> Int {
  long = @recent_seconds.sorted()[@recent_seconds.size * 9 / 10]
  max(2 * long, if @runs >= runs_to_learn { long + 300 } else { default_limit_seconds })
}

// Groups that have the same name are one appliance, such as a washer's heater and its motor.
pub fn Group.appliance(self) -> Text {
  claim result == label_of(self)

  @name else "#{@id}"
}

// A group, with the power that a step is compared with.
pub data Candidate { group: GroupId, appliance: Text, watts: Watts }

// A saved run never changes, but a name can. So for a run, each group is an appliance of its own.
pub fn Group.candidate(self) -> Candidate {
  Candidate { group: @id, appliance: "#{@id}", watts: @watts() }
}

// A load that's still on has shown only its switch-on, which may be well above its running power.
pub fn Group.rise_candidate(self) -> Candidate {
  Candidate { group: @id, appliance: @appliance(), watts: @total_rise / @runs }
}

pub type Match = group(GroupId) | tie | nothing

// The claims' own account of the rules in README.md.
spec fn distance(watts: Int, candidate: Candidate) -> Int { (candidate.watts - watts).abs() }

spec fn fits(watts: Int, candidate: Candidate) -> Bool {
  distance(watts, candidate) <= max(10, watts * 8 / 100)
}

spec fn fits_best(watts: Int, candidate: Candidate, all: [Candidate]) -> Bool {
  fits(watts, candidate) and every other in all {
    distance(watts, candidate) <= distance(watts, other) + max(5, watts / 100)
  }
}

spec fn fits_two(watts: Int, all: [Candidate]) -> Bool {
  any a in all {
    any b in all {
      a.appliance != b.appliance and fits_best(watts, a, all) and fits_best(watts, b, all)
    }
  }
}

// The same rule, of the saved groups and a run's step. It takes no notice of names.
pub spec fn fits_two_groups(watts: Int, all: [Group]) -> Bool {
  any a in all {
    any b in all {
      a.id != b.id and is_closest(watts, a, all, false) and is_closest(watts, b, all, false)
    }
  }
}

// A load that's still on is compared by its rise, and goes by today's names.
pub spec fn fits_two_appliances(watts: Int, all: [Group]) -> Bool {
  any a in all {
    any b in all {
      not is_one_appliance(a, b)
        and is_closest(watts, a, all, true)
        and is_closest(watts, b, all, true)
    }
  }
}

spec fn is_one_appliance(a: Group, b: Group) -> Bool {
  a.name == b.name and (a.name is not none or a.id == b.id)
}

spec fn average(group: Group, by_rise: Bool) -> Int {
  (if by_rise { group.total_rise } else { group.total_watts }) / group.runs
}

pub spec fn is_closest(watts: Int, group: Group, all: [Group], by_rise: Bool) -> Bool {
  off = (average(group, by_rise) - watts).abs()
  off <= max(10, watts * 8 / 100) and every other in all {
    off <= (average(other, by_rise) - watts).abs() + max(5, watts / 100)
  }
}

pub spec fn are_best_for(run: Run, ids: [GroupId], all: [Group]) -> Bool {
  every id: GroupId {
    ids.has(id) == any group in all {
      group.id == id
        and (is_closest(run.rise, group, all, false) or is_closest(run.fall, group, all, false))
    }
  }
}

pub spec fn stand_for(candidates: [Candidate], all: [Group], by_rise: Bool) -> Bool {
  candidates.size == all.size and every i in 0..all.size {
    candidates[i].group == all[i].id
      and candidates[i].watts == average(all[i], by_rise)
      and candidates[i].appliance == if by_rise { label_of(all[i]) } else { number_of(all[i]) }
  }
}

pub spec fn label_of(group: Group) -> [u8] {
  if group.name is some(name) { name.bytes } else { number_of(group) }
}

spec fn number_of(group: Group) -> [u8] { ['#'] + signed_decimal(group.id) }

pub proof fn ties_agree(watts: Int, candidates: [Candidate], all: [Group], by_rise: Bool) {
  require stand_for(candidates, all, by_rise)
  claim fits_two(watts, candidates)
    == if by_rise { fits_two_appliances(watts, all) } else { fits_two_groups(watts, all) }
}

pub fn best_match(watts: Watts, candidates: [Candidate]) -> Match {
  claim (result is :tie) == fits_two(watts, candidates)
  claim (result is :nothing) == every candidate in candidates { not fits(watts, candidate) }

  // No appliance is blamed when another is as likely.
  claim if result is :group(id) {
    any chosen in candidates {
      chosen.group == id and fits(watts, chosen) and every other in candidates {
        if other.appliance != chosen.appliance and fits(watts, other) {
          distance(watts, other) > distance(watts, chosen) + 5
        }
      }
    }
  }

  sizes = candidates.map(each => each.watts)
  closest = candidates.min_by(each => (each.watts - watts).abs()) else return :nothing
  if not is_best(watts, closest.watts, sizes) { return :nothing }
  has_rival = candidates.any(each => {
    each.appliance != closest.appliance and is_best(watts, each.watts, sizes)
  })

  if has_rival { :tie } else { :group(closest.group) }
}

// Returns where a run belongs. It's a tie if either of its steps is.
pub fn match_run(run: Run, candidates: [Candidate]) -> Match {
  claim (result is :tie) == (fits_two(run.rise, candidates) or fits_two(run.fall, candidates))

  if best_match(max(run.rise, run.fall), candidates) is :tie { return :tie }
  best_match(run.watts(), candidates)
}

// Returns the groups that either of a run's steps fits best.
pub fn best_for(run: Run, all: [Group]) -> List<GroupId> {
  claim are_best_for(run, result, all)

  sizes = all.map(group => group.watts())
  fitted = all.filter(group => {
    is_best(run.rise, group.watts(), sizes) or is_best(run.fall, group.watts(), sizes)
  })

  fitted.map(group => group.id)
}

// The tolerance allows for the mains voltage, which moves every load by several percent.
fn is_best(watts: Watts, candidate: Watts, all: [Watts]) -> Bool {
  fit.is_best(watts, candidate, all, tolerance: max(10, watts * 8 / 100))
}
