// Sorts runs into groups of similar power.
part groups_spec

import ./fit
import ./meter { Watts }
import ./pairing { Run }

const max_recent_runs = 20

// A group's habits are known after this many runs. Until then, as for a load that has no group, a
// run is unusual only after `default_limit_seconds`.
const runs_to_learn = 5
pub const default_limit_seconds = 6 * 3600

pub type GroupId = Int where it >= 1

// Reports use "#" for a group with no name, and "?" for no group.
pub type Name = Text
  where 1 <= it.size <= 100
    and not it.starts_with("#")
    and not it.starts_with("?")
    and not it.chars.any(c => c.is_unsafe_to_print())

pub data Group {
  id: GroupId,
  name: Name? = none,
  runs: Int,
  total_watts: Int,           // over all its runs, so that the average can't wander far
  total_rise: Int,            // the same for its switch-ons alone
  recent_seconds: List<Int>,  // how long its latest runs lasted
} where runs >= 1, total_watts >= 0, total_rise >= 0, recent_seconds.size >= 1

// Which of a group's two averages a step is compared with.
type Power = running | switch_on

pub fn Group.new(id: GroupId, run: Run) -> Group {
  Group {
    id,
    runs: 1,
    total_watts: run.watts(),
    total_rise: run.rise,
    recent_seconds: [run.seconds()],
  }
}

pub fn Group.add(edit self, run: Run) {
  @runs += 1
  @total_watts += run.watts()
  @total_rise += run.rise
  @recent_seconds = @recent_seconds.last_items(max_recent_runs - 1) + [run.seconds()]
}

pub fn Group.watts(self) -> Watts { @total_watts / @runs }

fn Group.average(self, power: Power) -> Watts {
  match power {
    :running => @watts()
    :switch_on => @total_rise / @runs
  }
}

pub fn Group.usual_seconds(self) -> Int { @recent_seconds.sorted()[@recent_seconds.size / 2] }

// A run is unusually long once it has lasted for more than this. It's based on the 90th percentile,
// so from 11 runs on, one forgotten oven doesn't hide the next. With fewer, that's the longest run.
pub fn Group.limit_seconds(self) -> Int {
  long = @recent_seconds.sorted()[@recent_seconds.size * 9 / 10]
  max(2 * long, if @runs >= runs_to_learn { long + 300 } else { default_limit_seconds })
}

// Groups that have the same name are one appliance, such as a washer's heater and its motor.
pub fn Group.appliance(self) -> Text {
  claim result == label_of(self)

  @name else "#{@id}"
}

fn Group.is_same_appliance(self, other: Group) -> Bool {
  if @name is none and other.name is none { @id == other.id } else { @name == other.name }
}

pub type Match = group(GroupId) | tie | nothing

// Returns where a run belongs. It's a tie if either of its steps is.
pub fn match_run(run: Run, all: [Group]) -> Match {
  claim (result is :tie) == (fits_two_groups(run.rise, all) or fits_two_groups(run.fall, all))

  if match_step(max(run.rise, run.fall), all) is :tie { return :tie }
  match_step(run.watts(), all)
}

// A saved run never changes, but a name can. So names play no part in matching a run's step.
fn match_step(watts: Watts, all: [Group]) -> Match {
  claim (result is :tie) == fits_two_groups(watts, all)
  claim (result is :nothing) == every group in all { not fits(watts, group, :running) }

  // No group is blamed when another is as likely.
  claim if result is :group(id) {
    any chosen in all {
      chosen.id == id and fits(watts, chosen, :running) and every other in all {
        other.id == id or is_less_likely(watts, other, chosen, :running)
      }
    }
  }

  match_closest(watts, all, :running, are_rivals: (a, b) => a.id != b.id)
}

// A load that's still on has shown only its switch-on, which may be well above its running power.
// This match isn't saved, so it goes by today's names.
pub fn match_load(watts: Watts, all: [Group]) -> Match {
  claim (result is :tie) == fits_two_appliances(watts, all)
  claim (result is :nothing) == every group in all { not fits(watts, group, :switch_on) }

  // No appliance is blamed when another is as likely.
  claim if result is :group(id) {
    any chosen in all {
      chosen.id == id and fits(watts, chosen, :switch_on) and every other in all {
        is_one_appliance(other, chosen) or is_less_likely(watts, other, chosen, :switch_on)
      }
    }
  }

  match_closest(watts, all, :switch_on, are_rivals: (a, b) => not a.is_same_appliance(b))
}

// Returns the closest group if it fits, or a tie if a rival of it fits as well.
fn match_closest(
  watts: Watts,
  all: [Group],
  power: Power,
  are_rivals: fn(Group, Group) -> Bool,
) -> Match {
  closest = all.min_by(group => (group.average(power) - watts).abs()) else return :nothing
  best = closest.average(power)
  if not is_best(watts, best, [best]) { return :nothing }
  is_tie =
    all.any(group => is_best(watts, group.average(power), [best]) and are_rivals(group, closest))
  if is_tie { :tie } else { :group(closest.id) }
}

// Returns the groups that either of a run's steps fits best.
pub fn best_for(run: Run, all: [Group]) -> List<GroupId> {
  claim are_best_for(run, result, all)

  sizes = all.map(group => group.watts())
  fitted = all.filter(group => {
    is_best(run.rise, group.watts(), sizes) or is_best(run.fall, group.watts(), sizes)
  })

  fitted.map(group => group.id)
}

// The tolerance allows for the mains voltage, which moves every load by several percent.
fn is_best(watts: Watts, candidate: Watts, all: [Watts]) -> Bool {
  fit.is_best(watts, candidate, all, tolerance: max(10, watts * 8 / 100))
}
