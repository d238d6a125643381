// The claims' own account of the rules for groups in README.md. None of this runs.
part of groups

spec fn distance(watts: Int, group: Group, power: Power) -> Int {
  total = match power {
    :running => group.total_watts
    :switch_on => group.total_rise
  }

  (total / group.runs - watts).abs()
}

spec fn fits(watts: Int, group: Group, power: Power) -> Bool {
  distance(watts, group, power) <= max(10, watts * 8 / 100)
}

spec fn fits_best(watts: Int, group: Group, all: [Group], power: Power) -> Bool {
  fits(watts, group, power) and every other in all {
    distance(watts, group, power) <= distance(watts, other, power) + max(5, watts / 100)
  }
}

spec fn is_less_likely(watts: Int, group: Group, than: Group, power: Power) -> Bool {
  not fits(watts, group, power) or distance(watts, group, power) > distance(watts, than, power) + 5
}

// Whether a run's step is a tie. It takes no notice of names.
pub spec fn fits_two_groups(watts: Int, all: [Group]) -> Bool {
  any a in all {
    any b in all {
      a.id != b.id and fits_best(watts, a, all, :running) and fits_best(watts, b, all, :running)
    }
  }
}

// Whether a load that's still on is a tie, by today's names.
pub spec fn fits_two_appliances(watts: Int, all: [Group]) -> Bool {
  any a in all {
    any b in all {
      not is_one_appliance(a, b)
        and fits_best(watts, a, all, :switch_on)
        and fits_best(watts, b, all, :switch_on)
    }
  }
}

spec fn is_one_appliance(a: Group, b: Group) -> Bool {
  a.name == b.name and (a.name is not none or a.id == b.id)
}

pub spec fn are_best_for(run: Run, ids: [GroupId], all: [Group]) -> Bool {
  every id: GroupId {
    ids.has(id) == any group in all {
      group.id == id
        and (fits_best(run.rise, group, all, :running) or fits_best(run.fall, group, all, :running))
    }
  }
}

pub spec fn label_of(group: Group) -> [u8] {
  if group.name is some(name) { name.bytes } else { ['#'] + signed_decimal(group.id) }
}
