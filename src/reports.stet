// Writes the lines that readers are sent. Nothing here waits or changes the state.
import time
import zone { Zone }
import ./energy { Amount, AssignedRun }
import ./groups { default_limit_seconds }
import ./meter { UnixTime }
import ./state { State }

// This stands where an appliance would, for a step that isn't assigned to one.
const unassigned = "?"

// Returns when a local day starts and ends. It's longer or shorter when the clocks change.
fn bounds_of(date: time.Date, home: Zone) -> (Int, Int) {
  start = home.start_of_day(date).seconds()
  next = date.plus_days(1) else return (start, start + 86_400)  // The calendar ends with 9999.
  (start, home.start_of_day(next).seconds())
}

pub fn day(state: State, date: time.Date, home: Zone) -> List<Text> {
  // The total is all the energy that's saved from this day's start until the next one's.
  claim if date.plus_days(1) is some(next) {
    spec joules =
      state.joules_between(home.start_of_day(date).seconds(), home.start_of_day(next).seconds())
    result.size >= 2 and result[1] == "total {joules / 3600}Wh {joules}J"
  }

  (start, end) = bounds_of(date, home)
  minutes = state.minutes_between(start, end)
  assigned = state.runs_between(start, end).filter_map(saved => {
    saved.group.map(id => AssignedRun { appliance: state.group(id).appliance(), run: saved.run })
  })

  parts = energy.break_down(start, minutes, assigned)

  var lines: List<Text> = [
    "day {date} measured {minutes.sum(minute => minute.seconds)}s of {end - start}s",
    "total {in_units(parts.total)}",
  ]
  for share in parts.shares {
    lines.push("appliance {in_units(share.amount)} {share.appliance}")
  }

  lines.push("background {in_units(parts.background)} {parts.background_watts}W")
  lines.push("unexplained {in_units(parts.unexplained)}")
  lines
}

fn in_units(amount: Amount) -> Text { "{amount.watt_hours}Wh {amount.joules}J" }

pub fn runs(state: State, date: time.Date, home: Zone) -> List<Text> {
  (start, end) = bounds_of(date, home)
  state.runs_between(start, end).map(saved => {
    run = saved.run
    appliance = saved.group.map(id => state.group(id).appliance()) else unassigned
    "run {local_time(run.start, home)} {run.seconds()}s {run.watts()}W {appliance}"
  })
}

pub fn group_list(state: State) -> List<Text> {
  state.all_groups().map(group => {
    "group {group.id} {group.watts()}W runs {group.runs} usually {group.usual_seconds()}s {group.appliance()}"
  })
}

// Loads are timed up to the latest reading, since nothing is known after it.
pub fn now(state: State, clock: Moment, home: Zone) -> List<Text> {
  latest = state.latest else return []
  freshness = if clock.seconds() - latest.at > meter.max_gap_seconds { "stale" } else { "live" }
  var lines: List<Text> = ["reading {local_time(latest.at, home)} {latest.watts}W {freshness}"]
  for load in state.running() {
    seconds = latest.at - load.on.at
    limit = load.group?.limit_seconds() else default_limit_seconds
    verdict = if seconds > limit { "overdue" } else { "running" }
    appliance = load.group?.appliance() else unassigned
    lines.push(
      "{verdict} {local_time(load.on.at, home)} {seconds}s {load.on.watts}W limit {limit}s {appliance}"
    )
  }

  lines
}

fn local_time(at: UnixTime, home: Zone) -> Text { home.format("%FT%T%:z", Moment.from_seconds(at)) }
