// Pairs each switch-on with a plausible switch-off, and keeps in sight the loads that may still be
// on but can no longer be paired.
part pairing_spec

import server/store
import ./fit
import ./meter { Reading, UnixTime, Watts }
import ./steps { Step }

// A load that stays on for longer than this is part of the background.
pub const max_run_seconds = 7 * 86_400

// When more switch-ons than this are waiting, the oldest is given up.
const max_waiting = 64

// When more loads than this are in doubt, the oldest leaves.
const max_in_doubt = 64

// After a longer silence than this, no load is taken to be still on.
const max_silence_seconds = 1800

// Two steps, which are known by their times, and their sizes.
pub data Run { start: UnixTime, end: UnixTime, rise: Watts, fall: Watts } where start < end

// Motors and heaters draw extra as they start, so the smaller step is the safer estimate.
pub fn Run.watts(self) -> Watts { min(@rise, @fall) }

pub fn Run.seconds(self) -> Int { @end - @start }

// The rise of a load that is waiting for its fall, or is in doubt.
pub data SwitchOn {
  at: UnixTime,
  watts: Watts,
  floor: Watts,  // the house's lowest level of the day or two before, less loads that stop
  below: Watts,  // the level that it was added to, less what has been switched off since
}

// The lowest steady levels of a UTC day and of the day before, less the loads in doubt that have
// since ended. If the day before had no steady level, the last day that had one stands in for it.
data Lows { day: Int = 0, current: Watts = meter.max_watts, previous: Watts = meter.max_watts }

pub type Pairing {
  waiting: List<SwitchOn> = [],
  latest_step: Int = 0,
  lows: Lows = Lows {},
  in_doubt: List<SwitchOn> = [],  // loads that a tie or a silence may or may not have ended
}
  claim every on in @waiting { on.at <= @latest_step }

pub Pairing is store.Row

pub fn Pairing.new() -> Pairing { Pairing {} }

// Takes the next step, and returns the run that it ends, if there is one.
pub fn Pairing.add(edit self, step: Step) -> Run? {
  require step.at > @latest_step

  // Each step belongs to at most one run: a run is made of two steps that weren't spent, it spends
  // them, and what's spent stays so.
  claim if result is some(run) {
    not (old self).is_spent(run.start)
      and not (old self).is_spent(run.end)
      and @is_spent(run.start)
      and @is_spent(run.end)
  }

  claim every at: Int {
    if (old self).is_spent(at) { @is_spent(at) }
  }

  // A run is this fall and a waiting switch-on that it could end, each with its own time and size.
  // Every other switch-on that the fall could end is clearly a worse fit.
  claim if result is some(run) {
    run.end == step.at and run.fall == drop(step) and any on in old @waiting {
      on.at == run.start and on.watts == run.rise and clearly_ends(step, on, old @waiting)
    }
  }

  // Such a fall is always paired.
  claim if (old self).is_valid() {
    @is_valid() and every on in old @waiting {
      if clearly_ends(step, on, old @waiting) { result is some(run) and run.start == on.at }
    }
  }

  // Switch-ons that fit a fall equally well are all given up.
  claim every on in old @waiting {
    if fits_best(step, on, old @waiting) { @is_spent(on.at) }
  }

  // Those but the newest are put in doubt, and no load leaves at a fall that's too small for it.
  claim if (old self).is_valid() { keeps_loads(step, old self, self) } by {
    expired_loads_play_no_part(step, old self, self)
  }

  // Each rise starts to wait, nothing else does, and a switch-on keeps its size while it waits.
  claim if drop(step) < 0 {
    any on in @waiting { on.at == step.at }
  }

  claim every on in @waiting {
    (on.at == step.at and on.watts == -drop(step) and on.watts > 0)
      or any was in old @waiting { was.at == on.at and was.watts == on.watts }
  }

  @latest_step = step.at
  @waiting.retain(on => not on.has_expired(step.at))
  @in_doubt.retain(on => not on.has_expired(step.at))
  @lows.note(step.at, step.before)
  if not step.is_rise() { return @add_fall(step) }
  @add_rise(step)
  none
}

fn Pairing.add_rise(edit self, rise: Step) {
  require rise.at == @latest_step

  if @waiting.size >= max_waiting { _ = @waiting.remove(0) }
  floor = min(@lows.current, @lows.previous)
  @waiting.push(SwitchOn { at: rise.at, watts: rise.watts(), floor, below: rise.before })
}

fn Pairing.add_fall(edit self, fall: Step) -> Run? {
  proved require drop(fall) >= 0 and are_recent(fall, @waiting) and are_recent(fall, @in_doubt)
  claim if (old self).is_valid() { @is_valid() and keeps_loads(fall, old self, self) }
  claim are_recent(fall, @in_doubt)

  matches = best_matches(fall, @waiting)

  // A load in doubt gets only a fall that no waiting switch-on fits. Of equals, it's the newest.
  if matches.is_empty() and best_matches(fall, @in_doubt).last() is some(ended) {
    @end_doubt(fall, ended)
  } else {
    @end_waiting(fall, matches)
  }

  // The level before the fall is already noted, but this one has to come after `end_doubt`. That
  // takes a load out of the lowest levels, and this level would lose it twice.
  @lows.note(fall.at, fall.after)
  [on] = matches[..] else return none
  Run { start: on.at, end: fall.at, rise: on.watts, fall: fall.watts() }
}

// Takes a fall and the waiting switch-ons that fit it best, if any. The newest has ended, and any
// that are tied with it are put in doubt.
fn Pairing.end_waiting(edit self, fall: Step, matches: [SwitchOn]) {
  proved require drop(fall) >= 0
    and not @ends_a_doubt(fall)
    and are_best_fits(fall, matches, @waiting)
  claim if (old self).is_valid() { @is_valid() and keeps_loads(fall, old self, self) }
  claim every on in @waiting { includes(old @waiting, on) and not has_time_of(matches, on) }
  claim @waiting == left_without(old @waiting, gone_at(fall, old @waiting, matches))

  @in_doubt = @doubts_after(fall, ended: matches.last_items(1), added: matches)
  take_out(edit @waiting, gone_at(fall, @waiting, ended: matches))
}

// Takes a fall that ends a load in doubt. Those that wait are judged as if it had been forgotten,
// which can give up some that are really still on. So those are put in doubt.
fn Pairing.end_doubt(edit self, fall: Step, ended: SwitchOn) {
  proved require @ends_a_doubt(fall) and @in_doubt.has(ended)
  proved require if @is_valid() { is_newest_fit(fall, ended, @in_doubt) }
  claim if (old self).is_valid() { @is_valid() and keeps_loads(fall, old self, self) }
  claim every on in @waiting { includes(old @waiting, on) }
  claim only_floors_are_lower(@waiting, left_without(old @waiting, gone_at(fall, old @waiting, [])))

  given_up = gone_at(fall, @waiting, ended: [])
  @in_doubt = @doubts_after(fall, ended: [ended], added: given_up)
  take_out(edit @waiting, given_up)

  // From now on, no load may seem to have faded out for want of this one's power. Only the
  // floors change, since what's below each load is still judged as if this one were forgotten.
  @waiting = @waiting.map(on => SwitchOn { ..on, floor: on.without([ended]).floor })
  @lows = @lows.without(ended, fall.watts())
}

// Takes the level at which the house is steady, and gives up the loads that have faded out of it.
pub fn Pairing.note_level(edit self, at: UnixTime, level: Watts) {
  claim @latest_step == old @latest_step and if (old self).is_valid() { @is_valid() }
  claim every on in @waiting { (old self).is_waiting(on.at) }

  // A load stays in doubt while the level has room for it.
  claim if (old self).is_valid() {
    every on in old @in_doubt {
      if has_room(level, on) { is_kept(on, @in_doubt) }
    }
  }

  @lows.note(at, level)
  if not @in_doubt.is_empty() { take_out(edit @in_doubt, faded_at(level, @loads())) }
  take_out(edit @waiting, faded_at(level, @waiting))
}

// Takes a silence, in which any switch-off may have been missed, so that no load can be paired.
pub fn Pairing.note_silence(edit self, seconds: Int) {
  claim every at: Int {
    if (old self).is_spent(at) { @is_spent(at) }
  }

  claim @waiting.is_empty() and if (old self).is_valid() { @is_valid() }

  // A short silence loses no load, and a long one ends them all.
  claim if seconds <= 1800 {
    every on in old @waiting + old @in_doubt { is_kept(on, @in_doubt) }
  } else {
    @in_doubt.is_empty()
  }

  @in_doubt = if seconds > max_silence_seconds { [] } else { @loads().last_items(max_in_doubt) }
  @waiting.clear()
}

// Returns the loads that seem to be still on at this reading, in doubt or not, oldest first.
pub fn Pairing.still_on(self, latest: Reading) -> List<SwitchOn> {
  claim every on in result { @waiting.has(on) or @in_doubt.has(on) }
  claim if @is_valid() { is_in_order(result) }
  claim every on in @waiting + @in_doubt {
    result.has(on) == (latest.at - on.at <= 7 * 86_400 and latest.watts >= on.floor + on.watts / 2)
  }

  @loads().filter(on => not on.has_expired(latest.at) and not on.is_ruled_out_by(latest.watts))
}

pub fn Pairing.is_in_doubt(self, on: SwitchOn) -> Bool { @in_doubt.has(on) }

fn Pairing.loads(self) -> List<SwitchOn> {
  claim if @is_valid() { is_in_order(result) }

  (@waiting + @in_doubt).sorted_by(on => on.at)
}

// Returns the loads that a fall fits best, oldest first. If there are several, it's a tie.
fn best_matches(fall: Step, loads: [SwitchOn]) -> List<SwitchOn> {
  proved require drop(fall) >= 0 and are_recent(fall, loads)
  claim are_best_fits(fall, result, loads)
  claim if result.is_empty() {
    every on in loads { not could_end(fall, on) }
  } by {
    spec closest = loads.min_by(on => misfit(fall, on))
    prove if closest is some(best) { not fits_best(fall, best, loads) }
  }

  claim if result.size == 1 { clearly_ends(fall, result[0], loads) }
  claim if is_in_order(loads) and result.size > 1 {
    result[0].at < result[1].at and every on in loads { not clearly_ends(fall, on, loads) }
  }

  watts = fall.watts()
  sizes = loads.map(on => on.watts)
  loads.filter(on => fit.is_best(watts, on.watts, sizes, tolerance(watts)))
}

// A switch-on may differ by this much from the fall that ends it.
fn tolerance(fall: Int) -> Int { max(15, fall / 4) }

// Returns the loads that are in doubt after a fall, of those that were and those that it has
// `added`. They're judged among all the loads, since a waiting one that stops beneath them lowers
// their levels.
fn Pairing.doubts_after(self, fall: Step, ended: [SwitchOn], added: [SwitchOn]) -> List<SwitchOn> {
  proved require every on in added { @waiting.has(on) }
  proved require if @is_valid() { is_in_order(added) }
  claim if @is_valid() { is_in_order(result) }
  claim every on in result { includes(@in_doubt, on) or includes(added, on) }
  claim every on in result { not has_time_of(ended, on) }
  claim if @is_valid() {
    every on in @in_doubt + added {
      if outlasts(fall, on, ended) { is_kept(on, result) }
    }
  }

  var doubts = (@in_doubt + added).sorted_by(on => on.at)
  if not doubts.is_empty() { take_out(edit doubts, gone_at(fall, @loads(), ended)) }
  doubts.last_items(max_in_doubt)
}

// Returns the loads that are off after a fall: those that it `ended`, those that went off with them
// and those that have faded out. If it ended several, it's a tie, and the newest is taken from it.
fn gone_at(fall: Step, loads: [SwitchOn], ended: [SwitchOn]) -> List<SwitchOn> {
  claim if is_in_order(loads) { is_in_order(result) }
  claim every on in result { loads.has(on) and not outlasts(fall, on, ended) }
  claim every on in loads {
    if has_time_of(ended, on) { result.has(on) }
  }

  rest = fall.watts() - (ended.last()?.watts else 0)
  var gone = List<SwitchOn>()
  for on in loads {
    lowered = on.without(gone)

    // Two things that go off together make one fall that's large enough for both.
    went_off_too = on.watts <= rest + tolerance(rest) and fall.after < lowered.below + on.watts / 2
    if on.is_among(ended) or went_off_too or lowered.is_ruled_out_by(fall.after) { gone.push(on) }
  }

  gone
}

// Returns the loads that have faded out of a steady level.
fn faded_at(level: Watts, loads: [SwitchOn]) -> List<SwitchOn> {
  claim every on in result { loads.has(on) and has_faded(level, on) }

  var gone = List<SwitchOn>()
  for on in loads {
    if on.without(gone).is_ruled_out_by(level) { gone.push(on) }
  }

  gone
}

// Removes the loads that are `gone`, and leaves the others as they are without them.
fn take_out(edit loads: List<SwitchOn>, gone: [SwitchOn]) {
  claim loads == left_without(old loads, gone)
  claim if is_in_order(old loads) { is_in_order(loads) }
  claim every on in loads { includes(old loads, on) and not has_time_of(gone, on) }
  claim every on in old loads { includes(loads, on) or has_time_of(gone, on) }

  if gone.is_empty() { return }
  loads.retain(on => not on.is_among(gone))
  for edit on in loads { on = on.without(gone) }
}

// Returns this load with the levels that it has once `gone` are off. Those that started before it
// were part of the level below it. If they'd been on for days, they were part of its floor too.
fn SwitchOn.without(self, gone: [SwitchOn]) -> SwitchOn {
  claim result.at == @at and result.watts == @watts
  claim result.floor <= @floor and result.below <= @below
  claim if gone.is_empty() { result == self }

  var lowered = self
  for each in gone {
    if each.at < @at {
      lowered.floor = min(lowered.floor, each.floor)
      lowered.below = max(lowered.below - each.watts, 0)
    }
  }

  lowered
}

// A load is known by its time, since its levels change.
fn SwitchOn.is_among(self, loads: [SwitchOn]) -> Bool { loads.any(each => each.at == @at) }

fn SwitchOn.has_expired(self, now: UnixTime) -> Bool { now - @at > max_run_seconds }

// Whether the house is using too little for this to be on, as when a charger has faded out.
fn SwitchOn.is_ruled_out_by(self, level: Watts) -> Bool { level < @floor + @watts / 2 }

fn Lows.note(edit self, at: UnixTime, level: Watts) {
  day = at / 86_400
  if day != @day { self = Lows { day, previous: @current } }
  @current = min(@current, level)
}

// Returns what the lowest levels would have been without a load in doubt, which has ended.
fn Lows.without(self, ended: SwitchOn, fall: Watts) -> Lows {
  // The date of `previous` isn't kept. So even an older day's level is judged as the day before's,
  // and is taken to have all of a load that started on that older day.
  Lows {
    day: @day,
    current: low_without(@current, @day, ended, fall),
    previous: low_without(@previous, @day - 1, ended, fall),
  }
}

fn low_without(low: Watts, day: Int, ended: SwitchOn, fall: Watts) -> Watts {
  was_on_all_day = ended.at / 86_400 < day
  if was_on_all_day {
    // Its power lies between its two steps, and is taken to be whatever comes closest to its floor.
    watts = (low - ended.floor).clamp(min(ended.watts, fall), max(ended.watts, fall))
    max(low - watts, 0)
  } else {
    // The low may have none of its power, so nothing is subtracted. But the house is now down to
    // what was below this load, which is under the low if a days-old load has stopped beneath it.
    // `below` loses whole switch-ons, surges and all, so it's trusted no further than the floor.
    // The floor alone may be an earlier day's, and would keep that day's low from being forgotten.
    min(low, max(ended.floor, ended.below))
  }
}
