// Writes the lines that readers are sent. Nothing here waits or changes the state.
import time
import zone { Zone }
import ./meter { UnixTime }
import ./state { State }

// This stands where an appliance would, for a step that isn't assigned to one.
const unassigned = "?"

// Returns when a local day starts and ends. It's longer or shorter when the clocks change.
fn bounds_of(date: time.Date, home: Zone) -> (Int, Int) {
  start = home.start_of_day(date).seconds()
  next = date.plus_days(1) else return (start, start + 86_400)  // The calendar ends with 9999.
  (start, home.start_of_day(next).seconds())
}

pub fn day(state: State, date: time.Date, home: Zone) -> List<Text> {
  (start, end) = bounds_of(date, home)
  minutes = state.minutes_between(start, end)
  total = minutes.sum(minute => minute.joules)
  [
    "day {date} measured {minutes.sum(minute => minute.seconds)}s of {end - start}s",
    "total {total / 3600}Wh {total}J",
  ]
}

pub fn runs(state: State, date: time.Date, home: Zone) -> List<Text> {
  (start, end) = bounds_of(date, home)
  state.runs_between(start, end).map(saved => {
    run = saved.run
    appliance = saved.group.map(id => state.appliance_of(id)) else unassigned
    "run {local_time(run.start, home)} {run.seconds()}s {run.watts()}W {appliance}"
  })
}

pub fn groups(state: State) -> List<Text> {
  state.all_groups().map(group => {
    "group {group.id} {group.watts()}W runs {group.runs} usually {group.usual_seconds()}s {group.appliance()}"
  })
}

fn local_time(at: UnixTime, home: Zone) -> Text { home.format("%FT%T%:z", Moment.from_seconds(at)) }
