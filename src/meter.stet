// Turns power readings into the energy that was used in each minute. Energy is counted in whole
// joules (watt-seconds), so adding it up never rounds.

// Seconds since 1970, in the years 2000 to 9999. An earlier time comes from a clock that isn't set.
pub type UnixTime = Int where 946_684_800 <= it <= 253_402_300_799

pub const max_watts = 100_000
pub type Watts = Int where 0 <= it <= max_watts

// If two readings are further apart than this, nothing is known about the time between them.
pub const max_gap_seconds = 120

pub data Reading { at: UnixTime, watts: Watts }

// How much of a minute was measured, and the energy that was used in that part.
pub data Minute { seconds: Int = 0, joules: Int = 0 }
  where 0 <= seconds <= 60, 0 <= joules <= 60 * max_watts

// What there is to add to the minute that begins at `start`.
pub data Slice { start: Int, measured: Minute }

pub fn is_gap(previous: Reading, next: Reading) -> Bool { next.at - previous.at > max_gap_seconds }

// How many seconds of the time between two readings are measured, and fall from `start` until
// `end`.
pub spec fn seconds_held(previous: Reading, next: Reading, start: Int, end: Int) -> Int {
  if next.at - previous.at > 120 { return 0 }
  max(min(next.at, end) - max(previous.at, start), 0)
}

// Returns what was measured between two readings. A reading holds until the next one.
pub fn slices_between(previous: Reading, next: Reading) -> List<Slice> {
  require previous.at < next.at
  claim if next.at - previous.at > 120 {
    result.is_empty()
  } else {
    result.sum(slice => slice.measured.seconds) == next.at - previous.at
      and result.sum(slice => slice.measured.joules) == previous.watts * (next.at - previous.at)
  }

  // Each minute that was measured has one slice, with just its own seconds.
  claim every i, slice in result {
    slice.start == (previous.at / 60 + i) * 60
      and slice.measured.seconds == seconds_held(previous, next, slice.start, slice.start + 60)
      and slice.measured.joules == previous.watts * slice.measured.seconds
  }

  claim next.at - previous.at > 120 or (previous.at / 60 + result.size) * 60 >= next.at

  var slices = List<Slice>(), from: Int = previous.at
  if is_gap(previous, next) { return slices }
  while from < next.at {
    invariant from == min(max((previous.at / 60 + slices.size) * 60, previous.at), next.at)

    start = from - from % 60
    until = min(start + 60, next.at)
    seconds = until - from
    slices.push(Slice { start, measured: Minute { seconds, joules: previous.watts * seconds } })
    from = until
  }

  slices
}

pub fn Minute.plus(self, other: Minute) -> Minute {
  Minute { seconds: @seconds + other.seconds, joules: @joules + other.joules }
}
