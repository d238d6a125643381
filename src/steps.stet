// Finds the steps between steady levels in a stream of readings.
import server/store
import ./meter { Reading, UnixTime, Watts }

// A smaller change can't be told from noise.
const min_step_watts = 30

// A level is steady once it has lasted for this many readings and seconds, which the surge of a
// starting motor doesn't.
const steady_readings = 3
const steady_seconds = 5

// A change from one steady level to another. No two steps have the same time.
pub data Step { at: UnixTime, before: Watts, after: Watts }

pub fn Step.is_rise(self) -> Bool { @after > @before }

pub fn Step.watts(self) -> Watts { (@after - @before).abs() }

// A plateau is a series of readings that stay close together. One that lasts is a steady level.
data Plateau { since: UnixTime, recent: List<Watts>, is_steady: Bool = false }
  where 1 <= recent.size <= steady_readings

data PastLevel { watts: Watts, ended: UnixTime }

pub type Detector { plateau: Plateau? = none, previous: PastLevel? = none }

pub Detector is store.Row

pub fn Detector.new() -> Detector { Detector {} }

// Whether the readings so far can't lead to a step at this time or before it.
pub spec fn Detector.is_past(self, at: Int) -> Bool {
  previous = @previous else return true
  plateau = @plateau else return false
  plateau.is_steady or (at < previous.ended and at < plateau.since)
}

// Takes the next reading, and returns the step that it confirms, if there is one.
pub fn Detector.add(edit self, reading: Reading) -> Step? {
  claim if result is some(step) { (step.after - step.before).abs() >= 30 and @is_past(step.at) }
  claim every at: Int {
    if (old self).is_past(at) and at < reading.at {
      @is_past(at) and if result is some(step) { at < step.at }
    }
  }

  edit plateau = @plateau else {
    @plateau = plateau_from(reading)
    return none
  }

  if not plateau.is_near(reading.watts) {
    if plateau.is_steady {
      @previous = PastLevel { watts: plateau.level(), ended: reading.at }
    }

    plateau = plateau_from(reading)
    return none
  }

  plateau.recent = plateau.recent.last_items(steady_readings - 1) + [reading.watts]
  if plateau.is_steady or not plateau.has_lasted(reading.at) { return none }
  plateau.is_steady = true
  step_between(try @previous, plateau)
}

// Returns none while the power is unsettled.
pub fn Detector.steady_level(self) -> Watts? {
  if @plateau is some(plateau) and plateau.is_steady { plateau.level() } else { none }
}

fn plateau_from(reading: Reading) -> Plateau {
  Plateau { since: reading.at, recent: [reading.watts] }
}

// The level follows the latest readings, so a slow drift is never taken for a step.
fn Plateau.level(self) -> Watts { @recent.sum() / @recent.size }

// Larger loads are noisier.
fn Plateau.is_near(self, watts: Watts) -> Bool { (watts - @level()).abs() <= 15 + @level() / 200 }

fn Plateau.has_lasted(self, now: UnixTime) -> Bool {
  @recent.size == steady_readings and now - @since >= steady_seconds
}

// The power may be unsettled for a while between two levels. A rise is dated at the end of that
// time and a fall at its start, so that a run covers only the time when it was surely on.
fn step_between(previous: PastLevel, next: Plateau) -> Step? {
  before = previous.watts
  after = next.level()
  if (after - before).abs() < min_step_watts { return none }
  Step { at: if after > before { next.since } else { previous.ended }, before, after }
}
