// Pairs each switch-on with a plausible switch-off.
import server/store
import ./fit
import ./meter { Reading, UnixTime, Watts }
import ./steps { Step }

// A load that stays on for longer than this is part of the background.
pub const max_run_seconds = 7 * 86_400

// When more switch-ons than this are waiting, the oldest is given up.
const max_waiting = 64

// Two steps, which are known by their times, and their sizes.
pub data Run { start: UnixTime, end: UnixTime, rise: Watts, fall: Watts } where start < end

// Motors and heaters draw extra as they start, so the smaller step is the safer estimate.
pub fn Run.watts(self) -> Watts { min(@rise, @fall) }

pub fn Run.seconds(self) -> Int { @end - @start }

// A rise that is waiting for its fall.
pub data SwitchOn {
  at: UnixTime,
  watts: Watts,
  floor: Watts,  // the house's lowest level in the day or two before, unless `left_on` lowers it
  below: Watts,  // the level that it was added to, less what has been switched off since
}

// The lowest steady levels of a UTC day, and of the last day before it that had one.
data Lows { day: Int = 0, current: Watts = meter.max_watts, previous: Watts = meter.max_watts }

pub type Pairing { waiting: List<SwitchOn> = [], latest_step: Int = 0, lows: Lows = Lows {} }
  claim every on in @waiting { on.at <= @latest_step }

pub Pairing is store.Row

pub fn Pairing.new() -> Pairing { Pairing {} }

// Whether a step at this time is over and done with, so that no later run can have it.
pub spec fn Pairing.is_spent(self, at: Int) -> Bool { at <= @latest_step and not @is_waiting(at) }

pub spec fn Pairing.is_waiting(self, at: Int) -> Bool {
  any on in @waiting { on.at == at }
}

// This is true of a new Pairing, and stays so.
pub spec fn Pairing.is_valid(self) -> Bool { is_in_order(@waiting) }

spec fn is_in_order(ons: [SwitchOn]) -> Bool {
  every j in 0..ons.size {
    every i in 0..j { ons[i].at < ons[j].at }
  }
}

// The claims' own account of the rules in README.md.
spec fn drop(step: Step) -> Int { step.before - step.after }

spec fn misfit(step: Step, on: SwitchOn) -> Int { (on.watts - drop(step)).abs() }

spec fn could_end(step: Step, on: SwitchOn) -> Bool {
  drop(step) >= 0 and step.at - on.at <= 7 * 86_400 and misfit(step, on) <= max(15, drop(step) / 4)
}

spec fn is_clearly_worse(step: Step, on: SwitchOn, than: SwitchOn) -> Bool {
  misfit(step, on) > misfit(step, than) + max(5, drop(step) / 100)
}

spec fn clearly_ends(step: Step, on: SwitchOn, all: [SwitchOn]) -> Bool {
  could_end(step, on) and every other in all {
    if other.at != on.at and could_end(step, other) { is_clearly_worse(step, other, on) }
  }
}

spec fn fits_best(step: Step, on: SwitchOn, all: [SwitchOn]) -> Bool {
  could_end(step, on) and every other in all {
    if could_end(step, other) { not is_clearly_worse(step, on, other) }
  }
}

// Whether this run could be made of one load's switch-on and switch-off.
pub spec fn Run.is_plausible(self) -> Bool {
  @end - @start <= 7 * 86_400 and (@rise - @fall).abs() <= max(15, @fall / 4)
}

// Takes the next step, and returns the run that it ends, if there is one.
pub fn Pairing.add(edit self, step: Step) -> Run? {
  require step.at > @latest_step

  // Each step belongs to at most one run: a run is made of two steps that weren't spent, it spends
  // them, and what's spent stays so.
  claim if result is some(run) {
    not (old self).is_spent(run.start)
      and not (old self).is_spent(run.end)
      and @is_spent(run.start)
      and @is_spent(run.end)
  }

  claim every at: Int {
    if (old self).is_spent(at) { @is_spent(at) }
  }

  // A run is this fall and a waiting switch-on that it could end, each with its own time and size.
  // Every other switch-on that the fall could end is clearly a worse fit.
  claim if result is some(run) {
    run.end == step.at and run.fall == drop(step) and any on in old @waiting {
      on.at == run.start and on.watts == run.rise and clearly_ends(step, on, old @waiting)
    }
  }

  // Such a fall is always paired.
  claim if (old self).is_valid() {
    @is_valid() and every on in old @waiting {
      if clearly_ends(step, on, old @waiting) { result is some(run) and run.start == on.at }
    }
  }

  // Switch-ons that fit a fall equally well are all given up.
  claim every on in old @waiting {
    if fits_best(step, on, old @waiting) { @is_spent(on.at) }
  }

  // Each rise starts to wait, nothing else does, and a switch-on keeps its size while it waits.
  claim if drop(step) < 0 {
    any on in @waiting { on.at == step.at }
  }

  claim every on in @waiting {
    (on.at == step.at and on.watts == -drop(step) and on.watts > 0)
      or any was in old @waiting { was.at == on.at and was.watts == on.watts }
  }

  @latest_step = step.at
  @lows.note(step.at, min(step.before, step.after))
  @waiting.retain(on => not on.has_expired(step.at))
  if step.is_rise() {
    if @waiting.size >= max_waiting { _ = @waiting.remove(0) }
    floor = min(@lows.current, @lows.previous)
    @waiting.push(SwitchOn { at: step.at, watts: step.watts(), floor, below: step.before })
    return none
  }

  matches = best_matches(@waiting, step.watts())
  prove every on in @waiting { (old @waiting).has(on) and step.at - on.at <= 7 * 86_400 }
  prove every on in old @waiting {
    if could_end(step, on) { @waiting.has(on) }
  }

  prove every on in old @waiting {
    if fits_best(step, on, old @waiting) { matches.has(on) }
  }

  prove every on in matches { fits_best(step, on, old @waiting) }
  prove if (old self).is_valid() { is_in_order(@waiting) }
  @waiting = left_on(@waiting, matches, fall: step.watts(), level: step.after)
  [on] = matches[..] else return none
  Run { start: on.at, end: step.at, rise: on.watts, fall: step.watts() }
}

// Takes the level at which the house is steady, and gives up the loads that have faded out of it.
pub fn Pairing.note_level(edit self, at: UnixTime, level: Watts) {
  claim @latest_step == old @latest_step and if (old self).is_valid() { @is_valid() }
  claim every on in @waiting { (old self).is_waiting(on.at) }

  @lows.note(at, level)
  @waiting = left_on(@waiting, matches: [], fall: 0, level)
}

// Gives up on every switch-on, for when their switch-offs may have been missed.
pub fn Pairing.give_up(edit self) {
  claim every at: Int {
    if (old self).is_spent(at) { @is_spent(at) }
  }

  claim @waiting.is_empty()

  @waiting.clear()
}

// Returns the switch-ons that seem to be still on at this reading, oldest first.
pub fn Pairing.still_on(self, latest: Reading) -> List<SwitchOn> {
  claim every on in result { @waiting.has(on) }
  claim every on in @waiting {
    result.has(on) == (latest.at - on.at <= 7 * 86_400 and latest.watts >= on.floor + on.watts / 2)
  }

  @waiting.filter(on => not on.has_expired(latest.at) and not on.is_ruled_out_by(latest.watts))
}

spec fn is_closest(fall: Int, on: SwitchOn, all: [SwitchOn]) -> Bool {
  (on.watts - fall).abs() <= max(15, fall / 4) and every other in all {
    (on.watts - fall).abs() <= (other.watts - fall).abs() + max(5, fall / 100)
  }
}

fn best_matches(waiting: [SwitchOn], fall: Watts) -> List<SwitchOn> {
  claim every on in result { waiting.has(on) and is_closest(fall, on, waiting) }
  claim every on in waiting {
    if is_closest(fall, on, waiting) { result.has(on) }
  }

  claim if is_in_order(waiting) { is_in_order(result) }

  sizes = waiting.map(on => on.watts)
  waiting.filter(on => fit.is_best(fall, on.watts, sizes, tolerance: max(15, fall / 4)))
}

// Returns the switch-ons that are still waiting after a fall to `level`. If it has several matches,
// they're all given up, since there's no telling which is still on.
fn left_on(waiting: [SwitchOn], matches: [SwitchOn], fall: Watts, level: Watts) -> List<SwitchOn> {
  claim if is_in_order(waiting) { is_in_order(result) }
  claim every on in result {
    any was in waiting { was.at == on.at and was.watts == on.watts }
  }

  claim every on in result {
    every each in matches { each.at != on.at }
  }

  unmatched_watts = fall - (matches.first()?.watts else 0)
  var left = List<SwitchOn>(), stopped_watts = 0, stopped_floor: Watts = meter.max_watts
  for done, on in waiting {
    invariant every kept in left {
      any was in waiting[..done] { was.at == kept.at and was.watts == kept.watts }
    }

    // A load that has been on for days is part of a later one's floor, until it stops.
    below = max(on.below - stopped_watts, 0)
    lowered = SwitchOn { ..on, floor: min(on.floor, stopped_floor), below }

    // Two things that go off together make one large fall.
    went_off_too = unmatched_watts >= on.watts / 2 and level < below + on.watts / 2
    if matches.any(each => each.at == on.at) or went_off_too or lowered.is_ruled_out_by(level) {
      stopped_watts += on.watts
      stopped_floor = lowered.floor
    } else {
      left.push(lowered)
    }
  }

  left
}

fn SwitchOn.has_expired(self, now: UnixTime) -> Bool { now - @at > max_run_seconds }

// Whether the house is using too little for this to be on, as when a charger has faded out.
fn SwitchOn.is_ruled_out_by(self, level: Watts) -> Bool { level < @floor + @watts / 2 }

fn Lows.note(edit self, at: UnixTime, level: Watts) {
  day = at / 86_400
  if day != @day { self = Lows { day, previous: @current } }
  @current = min(@current, level)
}
