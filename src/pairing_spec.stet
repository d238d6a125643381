// The terms in which the claims describe the pairing. None of this runs.
part of pairing

// Whether a step at this time is over and done with, so that no later run can have it.
pub spec fn Pairing.is_spent(self, at: Int) -> Bool { at <= @latest_step and not @is_waiting(at) }

pub spec fn Pairing.is_waiting(self, at: Int) -> Bool {
  any on in @waiting { on.at == at }
}

// This is true of a new Pairing, and stays so. A load in doubt is spent, so it never becomes a run.
pub spec fn Pairing.is_valid(self) -> Bool {
  is_in_order(@waiting) and is_in_order(@in_doubt) and every on in @in_doubt { @is_spent(on.at) }
}

spec fn is_in_order(ons: [SwitchOn]) -> Bool {
  every j in 0..ons.size {
    every i in 0..j { ons[i].at < ons[j].at }
  }
}

// The claims' own account of the rules in README.md and NOTES.md.
spec fn drop(step: Step) -> Int { step.before - step.after }

spec fn misfit(step: Step, on: SwitchOn) -> Int { (on.watts - drop(step)).abs() }

spec fn could_end(step: Step, on: SwitchOn) -> Bool {
  drop(step) >= 0 and step.at - on.at <= 7 * 86_400 and misfit(step, on) <= max(15, drop(step) / 4)
}

spec fn is_clearly_worse(step: Step, on: SwitchOn, than: SwitchOn) -> Bool {
  misfit(step, on) > misfit(step, than) + max(5, drop(step) / 100)
}

spec fn clearly_ends(step: Step, on: SwitchOn, all: [SwitchOn]) -> Bool {
  could_end(step, on) and every other in all {
    if other.at != on.at and could_end(step, other) { is_clearly_worse(step, other, on) }
  }
}

spec fn fits_best(step: Step, on: SwitchOn, all: [SwitchOn]) -> Bool {
  could_end(step, on) and every other in all {
    if could_end(step, other) { not is_clearly_worse(step, on, other) }
  }
}

spec fn are_best_fits(step: Step, matches: [SwitchOn], all: [SwitchOn]) -> Bool {
  (every on in matches { all.has(on) and fits_best(step, on, all) })
    and (every on in all { matches.has(on) or not fits_best(step, on, all) })
    and if is_in_order(all) { is_in_order(matches) }
}

spec fn are_recent(step: Step, ons: [SwitchOn]) -> Bool {
  every on in ons { step.at - on.at <= 7 * 86_400 }
}

// Whether `level` has room for half of this load, above what was beneath it.
spec fn has_room(level: Int, on: SwitchOn) -> Bool {
  level >= max(on.floor, on.below) + on.watts / 2
}

// Whether `level` leaves under half of this load above the house's lowest.
spec fn has_faded(level: Int, on: SwitchOn) -> Bool { level < on.floor + on.watts / 2 }

spec fn is_newest_fit(step: Step, on: SwitchOn, all: [SwitchOn]) -> Bool {
  fits_best(step, on, all) and every other in all {
    if fits_best(step, other, all) { other.at <= on.at }
  }
}

spec fn far_exceeds(on: SwitchOn, rest: Int) -> Bool {
  on.watts - rest > 15 and 4 * (on.watts - rest) > rest
}

// Whether this fall is too small for a load, once any of `all` that it ends is taken from it.
spec fn is_too_small_for(step: Step, on: SwitchOn, all: [SwitchOn]) -> Bool {
  far_exceeds(on, drop(step)) or any ended in all {
    is_newest_fit(step, ended, all) and far_exceeds(on, drop(step) - ended.watts)
  }
}

spec fn has_time_of(ons: [SwitchOn], on: SwitchOn) -> Bool {
  any each in ons { each.at == on.at }
}

spec fn includes(ons: [SwitchOn], on: SwitchOn) -> Bool {
  any each in ons { each.at == on.at and each.watts == on.watts }
}

// Whether this load is among the `doubts`, or there's no place left for it.
spec fn is_kept(on: SwitchOn, doubts: [SwitchOn]) -> Bool {
  includes(doubts, on) or doubts.size == 64
}

// Whether this fall fits a load in doubt, and none that waits.
spec fn Pairing.ends_a_doubt(self, step: Step) -> Bool {
  (any on in @in_doubt { could_end(step, on) }) and every on in @waiting { not could_end(step, on) }
}

spec fn keeps_loads(step: Step, before: Pairing, after: Pairing) -> Bool {
  puts_ties_in_doubt(step, before, after)
    and keeps_doubts(step, before, after)
    and small_fall_keeps_waiting(step, before, after)
    and small_fall_keeps_doubts(step, before, after)
}

// Of a tie, all but the newest are put in doubt, and each stays if the level has room for it. No
// other load is put in doubt, unless it's given up by a fall that ends a load in doubt.
spec fn puts_ties_in_doubt(step: Step, before: Pairing, after: Pairing) -> Bool {
  every on in before.waiting {
    is_tied = fits_best(step, on, before.waiting) and any newer in before.waiting {
      on.at < newer.at and fits_best(step, newer, before.waiting)
    }

    if is_tied {
      is_kept(on, after.in_doubt) or not has_room(step.after, on)
    } else {
      not includes(after.in_doubt, on)
        or (before.ends_a_doubt(step) and not after.is_waiting(on.at))
    }
  }
}

// A load in doubt stays too, unless it's too old, or the fall fits it and none that waits.
spec fn keeps_doubts(step: Step, before: Pairing, after: Pairing) -> Bool {
  every on in before.in_doubt {
    may_end = could_end(step, on) and every other in before.waiting { not could_end(step, other) }
    if step.at - on.at <= 7 * 86_400 and has_room(step.after, on) and not may_end {
      is_kept(on, after.in_doubt)
    }
  }
}

// No load is taken to have gone off with something else at a fall that's too small for it. Unless
// it's too old, has faded out or fits the fall best, it goes on waiting.
spec fn small_fall_keeps_waiting(step: Step, before: Pairing, after: Pairing) -> Bool {
  drop(step) < 0 or every on in before.waiting {
    if is_too_small_for(step, on, before.waiting) and not fits_best(step, on, before.waiting) {
      includes(after.waiting, on) or step.at - on.at > 7 * 86_400 or has_faded(step.after, on)
    }
  }
}

// Likewise, a load stays in doubt.
spec fn small_fall_keeps_doubts(step: Step, before: Pairing, after: Pairing) -> Bool {
  rivals = if before.ends_a_doubt(step) { before.in_doubt } else { before.waiting }
  drop(step) < 0 or every on in before.in_doubt {
    may_end = before.ends_a_doubt(step) and fits_best(step, on, rivals)
    if is_too_small_for(step, on, rivals) and not may_end {
      is_kept(on, after.in_doubt) or step.at - on.at > 7 * 86_400 or has_faded(step.after, on)
    }
  }
}

// Whether this run could be made of one load's switch-on and switch-off.
pub spec fn Run.is_plausible(self) -> Bool {
  @end - @start <= 7 * 86_400 and (@rise - @fall).abs() <= max(15, @fall / 4)
}

// Whether this fall has to leave a load on, given those that it ended.
spec fn outlasts(fall: Step, on: SwitchOn, ended: [SwitchOn]) -> Bool {
  rest = drop(fall).abs() - (ended.last()?.watts else 0)
  (has_room(fall.after, on) or (far_exceeds(on, rest) and not has_faded(fall.after, on)))
    and not has_time_of(ended, on)
}

spec fn Pairing.recent(self, step: Step) -> Pairing {
  Pairing {
    ..self,
    waiting: @waiting.filter(on => step.at - on.at <= 7 * 86_400),
    in_doubt: @in_doubt.filter(on => step.at - on.at <= 7 * 86_400),
  }
}

// A step is taken once the loads that are too old have left, but the claims speak of all the loads.
proof fn expired_loads_play_no_part(step: Step, before: Pairing, after: Pairing) {
  require before.is_valid() and keeps_loads(step, before.recent(step), after)
  require are_recent(step, after.in_doubt)
  claim keeps_loads(step, before, after)

  spec recent = before.recent(step)
  fits_are_recent(step, before.waiting, recent.waiting)
  fits_are_recent(step, before.in_doubt, recent.in_doubt)
  prove before.ends_a_doubt(step) == recent.ends_a_doubt(step)
}

proof fn fits_are_recent(step: Step, all: [SwitchOn], recent: [SwitchOn]) {
  require recent == all.filter(on => step.at - on.at <= 7 * 86_400)
  claim every on: SwitchOn { fits_best(step, on, all) == fits_best(step, on, recent) }
  claim every on: SwitchOn {
    is_newest_fit(step, on, all) == is_newest_fit(step, on, recent)
  }

  claim every on: SwitchOn {
    is_too_small_for(step, on, all) == is_too_small_for(step, on, recent)
  }
}

// What `take_out` leaves. This only serves to compare the two calls in `doubts_cost_no_run`.
spec fn left_without(loads: [SwitchOn], gone: [SwitchOn]) -> [SwitchOn] {
  loads.filter(on => not has_time_of(gone, on)).map(on => on.without(gone))
}

spec fn only_floors_are_lower(loads: [SwitchOn], than: [SwitchOn]) -> Bool {
  loads.size == than.size and every i, on in loads {
    on == SwitchOn { ..than[i], floor: on.floor } and on.floor <= than[i].floor
  }
}

// Takes a step with and without the loads in doubt. This is only here for its claims.
pub fn doubts_cost_no_run(edit pairing: Pairing, edit without: Pairing, step: Step) -> Bool {
  require step.at > pairing.latest_step

  // It makes the same run.
  claim result

  // Nothing else differs, unless it ends a load in doubt.
  claim (old pairing).ends_a_doubt(step)
    or without == Pairing { ..pairing, in_doubt: without.in_doubt }

  // Even then, it leaves the same switch-ons waiting, none with a higher floor.
  claim only_floors_are_lower(pairing.waiting, without.waiting)

  without = Pairing { ..pairing, in_doubt: [] }
  pairing.add(step) == without.add(step)
}
