// Writes the lines that readers are sent. Nothing here waits or changes the state.
import time
import zone { Zone }
import ./energy { Amount, AssignedRun }
import ./meter { UnixTime }
import ./state { State }

// This stands where an appliance would, for a step that isn't assigned to one.
const unassigned = "?"

// Returns when a local day starts and ends. It's longer or shorter when the clocks change.
fn bounds_of(date: time.Date, home: Zone) -> (Int, Int) {
  start = home.start_of_day(date).seconds()
  next = date.plus_days(1) else return (start, start + 86_400)  // The calendar ends with 9999.
  (start, home.start_of_day(next).seconds())
}

pub fn day(state: State, date: time.Date, home: Zone) -> List<Text> {
  (start, end) = bounds_of(date, home)
  minutes = state.minutes_between(start, end)
  assigned = state.runs_between(start, end).filter_map(saved => {
    saved.group.map(id => AssignedRun { appliance: state.appliance_of(id), run: saved.run })
  })

  parts = energy.break_down(start, minutes, assigned)

  var lines: List<Text> = [
    "day {date} measured {minutes.sum(minute => minute.seconds)}s of {end - start}s",
    "total {in_units(parts.total)}",
  ]
  for share in parts.shares {
    lines.push("appliance {in_units(share.amount)} {share.appliance}")
  }

  lines.push("background {in_units(parts.background)} {parts.background_watts}W")
  lines.push("unexplained {in_units(parts.unexplained)}")
  lines
}

fn in_units(amount: Amount) -> Text { "{amount.watt_hours}Wh {amount.joules}J" }

pub fn runs(state: State, date: time.Date, home: Zone) -> List<Text> {
  (start, end) = bounds_of(date, home)
  state.runs_between(start, end).map(saved => {
    run = saved.run
    appliance = saved.group.map(id => state.appliance_of(id)) else unassigned
    "run {local_time(run.start, home)} {run.seconds()}s {run.watts()}W {appliance}"
  })
}

pub fn groups(state: State) -> List<Text> {
  state.all_groups().map(group => {
    "group {group.id} {group.watts()}W runs {group.runs} usually {group.usual_seconds()}s {group.appliance()}"
  })
}

fn local_time(at: UnixTime, home: Zone) -> Text { home.format("%FT%T%:z", Moment.from_seconds(at)) }
