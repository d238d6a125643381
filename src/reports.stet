// Writes the lines that readers are sent. Nothing here waits or changes the state.
import time
import zone { Zone }
import ./state { State }

// Returns when a local day starts and ends. It's longer or shorter when the clocks change.
fn bounds_of(date: time.Date, home: Zone) -> (Int, Int) {
  start = home.start_of_day(date).seconds()
  next = date.plus_days(1) else return (start, start + 86_400)  // The calendar ends with 9999.
  (start, home.start_of_day(next).seconds())
}

pub fn day(state: State, date: time.Date, home: Zone) -> List<Text> {
  (start, end) = bounds_of(date, home)
  minutes = state.minutes_between(start, end)
  total = minutes.sum(minute => minute.joules)
  [
    "day {date} measured {minutes.sum(minute => minute.seconds)}s of {end - start}s",
    "total {total / 3600}Wh {total}J",
  ]
}
