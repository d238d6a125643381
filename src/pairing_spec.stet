// The terms in which the claims describe the pairing. None of this runs.
part of pairing

// Whether a step at this time is over and done with, so that no later run can have it.
pub spec fn Pairing.is_spent(self, at: Int) -> Bool { at <= @latest_step and not @is_waiting(at) }

pub spec fn Pairing.is_waiting(self, at: Int) -> Bool {
  any on in @waiting { on.at == at }
}

// This is true of a new Pairing, and stays so. A load in doubt is spent, so it never becomes a run.
pub spec fn Pairing.is_valid(self) -> Bool {
  is_in_order(@waiting) and is_in_order(@in_doubt) and every on in @in_doubt { @is_spent(on.at) }
}

spec fn is_in_order(ons: [SwitchOn]) -> Bool {
  every j in 0..ons.size {
    every i in 0..j { ons[i].at < ons[j].at }
  }
}

// The claims' own account of the rules in README.md and NOTES.md.
spec fn drop(step: Step) -> Int { step.before - step.after }

spec fn misfit(step: Step, on: SwitchOn) -> Int { (on.watts - drop(step)).abs() }

spec fn could_end(step: Step, on: SwitchOn) -> Bool {
  drop(step) >= 0 and step.at - on.at <= 7 * 86_400 and misfit(step, on) <= max(15, drop(step) / 4)
}

spec fn is_clearly_worse(step: Step, on: SwitchOn, than: SwitchOn) -> Bool {
  misfit(step, on) > misfit(step, than) + max(5, drop(step) / 100)
}

spec fn clearly_ends(step: Step, on: SwitchOn, all: [SwitchOn]) -> Bool {
  could_end(step, on) and every other in all {
    if other.at != on.at and could_end(step, other) { is_clearly_worse(step, other, on) }
  }
}

spec fn fits_best(step: Step, on: SwitchOn, all: [SwitchOn]) -> Bool {
  could_end(step, on) and every other in all {
    if could_end(step, other) { not is_clearly_worse(step, on, other) }
  }
}

// Whether `level` has room for half of this load, above what was beneath it.
spec fn has_room(level: Int, on: SwitchOn) -> Bool {
  level >= max(on.floor, on.below) + on.watts / 2
}

// Whether `level` leaves under half of this load above the house's lowest.
spec fn has_faded(level: Int, on: SwitchOn) -> Bool { level < on.floor + on.watts / 2 }

spec fn is_newest_fit(step: Step, on: SwitchOn, all: [SwitchOn]) -> Bool {
  fits_best(step, on, all) and every other in all {
    if fits_best(step, other, all) { other.at <= on.at }
  }
}

spec fn far_exceeds(on: SwitchOn, rest: Int) -> Bool {
  on.watts - rest > 15 and 4 * (on.watts - rest) > rest
}

// Whether this fall is too small for a load, once any of `all` that it ends is taken from it.
spec fn is_too_small_for(step: Step, on: SwitchOn, all: [SwitchOn]) -> Bool {
  far_exceeds(on, drop(step)) or any ended in all {
    is_newest_fit(step, ended, all) and far_exceeds(on, drop(step) - ended.watts)
  }
}

spec fn has_time_of(ons: [SwitchOn], on: SwitchOn) -> Bool {
  any each in ons { each.at == on.at }
}

spec fn includes(ons: [SwitchOn], on: SwitchOn) -> Bool {
  any each in ons { each.at == on.at and each.watts == on.watts }
}

// Whether this load is among the `doubts`, or there's no place left for it.
spec fn is_kept(on: SwitchOn, doubts: [SwitchOn]) -> Bool {
  includes(doubts, on) or doubts.size == 64
}

// Whether this fall fits a load in doubt, and none that waits.
spec fn Pairing.ends_a_doubt(self, step: Step) -> Bool {
  (any on in @in_doubt { could_end(step, on) }) and every on in @waiting { not could_end(step, on) }
}

// Whether this run could be made of one load's switch-on and switch-off.
pub spec fn Run.is_plausible(self) -> Bool {
  @end - @start <= 7 * 86_400 and (@rise - @fall).abs() <= max(15, @fall / 4)
}

spec fn is_closest(fall: Int, on: SwitchOn, all: [SwitchOn]) -> Bool {
  (on.watts - fall).abs() <= max(15, fall / 4) and every other in all {
    (on.watts - fall).abs() <= (other.watts - fall).abs() + max(5, fall / 100)
  }
}

// Whether this fall has to leave a load on, given those that it ended.
spec fn outlasts(fall: Step, on: SwitchOn, ended: [SwitchOn]) -> Bool {
  rest = drop(fall).abs() - (ended.last()?.watts else 0)
  (has_room(fall.after, on) or (far_exceeds(on, rest) and not has_faded(fall.after, on)))
    and not has_time_of(ended, on)
}

// Takes a step with and without the loads in doubt. This is only here for its claims.
pub fn doubts_cost_no_run(edit pairing: Pairing, edit without: Pairing, step: Step) -> Bool {
  require step.at > pairing.latest_step

  // It makes the same run, and leaves the same switch-ons waiting, none with a higher floor.
  claim result
  claim pairing.waiting.size == without.waiting.size and every i, on in pairing.waiting {
    on == SwitchOn { ..without.waiting[i], floor: on.floor }
      and on.floor <= without.waiting[i].floor
  }

  // Nothing else differs, unless it ends a load in doubt.
  claim (old pairing).ends_a_doubt(step)
    or without == Pairing { ..pairing, in_doubt: without.in_doubt }

  without = Pairing { ..pairing, in_doubt: [] }
  pairing.add(step) == without.add(step)
}
