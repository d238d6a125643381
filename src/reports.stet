// Writes the lines that readers are sent. Nothing here waits or changes the state.
import time
import zone { Zone }
import ./bills { Bill, Charge, Item }
import ./energy { Amount, LabeledRun }
import ./groups { default_limit_seconds }
import ./meter { UnixTime }
import ./money
import ./state { SavedRun, State }
import ./tariffs { Price, Tariff }

// This stands where an appliance would, for a step that isn't assigned to one.
const unassigned = "?"

// Returns when a local day starts and ends. It's longer or shorter when the clocks change.
fn bounds_of(date: time.Date, home: Zone) -> (Int, Int) {
  start = home.start_of_day(date).seconds()
  next = date.plus_days(1) else return (start, start + 86_400)  // The calendar ends with 9999.
  (start, home.start_of_day(next).seconds())
}

// The claims' own account of when a day starts.
spec fn start_of(date: time.Date, home: Zone) -> Int { home.start_of_day(date).seconds() }

// The most that an appliance's runs could have used. An unassigned run is nobody's.
spec fn most_used_by(appliance: Str, state: State, runs: [SavedRun], start: Int, end: Int) -> Int {
  runs.sum(saved => if state.appliance_of(saved) == some(appliance.bytes) {
    energy.most_used(saved.run, start, end)
  } else {
    0
  })
}

pub fn day(state: State, date: time.Date, home: Zone) -> List<Text> {
  // The total is all the energy that's saved from this day's start until the next one's.
  claim if date.plus_days(1) is some(next) {
    spec joules = state.joules_between(start_of(date, home), start_of(next, home))
    result.size >= 2 and result[1] == "total {joules / 3600}Wh {joules}J"
  }

  // No appliance is blamed for more than the saved runs that were assigned to it could have used.
  claim if date.plus_days(1) is some(next) {
    spec start = start_of(date, home)
    spec end = start_of(next, home)
    if start <= end and (end - start) % 60 == 0 {
      every energy.break_down returned parts {
        every share in parts.shares {
          share.amount.joules
            <= most_used_by(share.appliance, state, state.runs_between(start, end), start, end)
        }
      }
    }
  }

  (start, end) = bounds_of(date, home)
  minutes = state.minutes_between(start, end)
  parts = energy.break_down(start, minutes, labeled(state, state.runs_between(start, end)))

  var lines: List<Text> = [
    "day {date} measured {minutes.sum(minute => minute.seconds)}s of {end - start}s",
    "total {in_units(parts.total)}",
  ]
  for share in parts.shares {
    lines.push("appliance {in_units(share.amount)} {share.appliance}")
  }

  lines.push("background {in_units(parts.background)} {parts.background_watts}W")
  lines.push("unexplained {in_units(parts.unexplained)}")
  lines
}

fn labeled(state: State, all: [SavedRun]) -> List<LabeledRun> {
  claim result.size == all.size and every i, each in result { each.run == all[i].run }
  claim every appliance: Text {
    every start: Int {
      every end: Int {
        energy.most_used_by(appliance, result, start, end)
          == most_used_by(appliance, state, all, start, end)
      }
    }
  }

  all.map(saved => LabeledRun { appliance: state.appliance(saved), run: saved.run })
}

fn in_units(amount: Amount) -> Text { "{amount.watt_hours}Wh {amount.joules}J" }

pub fn runs(state: State, date: time.Date, home: Zone) -> List<Text> {
  // Each of the day's runs has one line, which ends with "?" if the run is unassigned.
  claim if date.plus_days(1) is some(next) {
    spec found = state.runs_between(start_of(date, home), start_of(next, home))
    result.size == found.size and every i, saved in found {
      spec run = saved.run
      result[i]
        == "run {local_time(run.start, home)} {run.end - run.start}s {min(run.rise, run.fall)}W ".bytes
          + (state.appliance_of(saved) else ['?'])
    }
  }

  (start, end) = bounds_of(date, home)
  state.runs_between(start, end).map(saved => {
    run = saved.run
    appliance = state.appliance(saved) else unassigned
    "run {local_time(run.start, home)} {run.seconds()}s {run.watts()}W {appliance}"
  })
}

pub fn group_list(state: State) -> List<Text> {
  state.all_groups().map(group => {
    "group {group.id} {group.watts()}W runs {group.runs} usually {group.usual_seconds()}s {group.appliance()}"
  })
}

spec fn joules_of_days(state: State, dates: [time.Date], home: Zone) -> Int {
  dates.sum(date => {
    start = start_of(date, home)
    end = if date.plus_days(1) is some(next) { start_of(next, home) } else { start + 86_400 }
    state.joules_between(start, end)
  })
}

// With a `count`, the bill lists only that many appliances.
pub fn bill(
  state: State,
  from: time.Date,
  to: time.Date,
  home: Zone,
  count: Size? = none,
) -> List<Text> {
  // Its parts have all the energy that's saved for its days, which is what their reports total.
  claim before charge_lines(items, _) {
    items.sum(item => item.joules) == joules_of_days(state, from.through(to), home)
  }

  claim before charge_lines(items, listed) { bills.is_in_order(items) and listed == count }

  dates = from.through(to)
  var sums = Bill {}, seconds = 0, measured = 0, priced = 0
  for done, date in dates {
    invariant sums.joules() == joules_of_days(state, dates[..done], home)

    (start, end) = bounds_of(date, home)
    minutes = state.minutes_between(start, end)
    parts = energy.divide(start, minutes, labeled(state, state.runs_between(start, end)))
    found = state.tariff_on(date)
    tariff = found else tariffs.free
    sums.add_day(parts, prices_of(tariff, start, minutes.size, home), tariff.standing)
    seconds += end - start
    measured += minutes.sum(minute => minute.seconds)
    if found is not none { priced += 1 }
  }

  heading: List<Text> = [
    "bill {from} {to} measured {measured}s of {seconds}s priced {priced} of {dates.size} days",
  ]
  heading + charge_lines(sums.items(), count)
}

// Returns the price of each of `count` minutes from `start`, by the house's clock.
fn prices_of(tariff: Tariff, start: Int, count: Size, home: Zone) -> List<Price> {
  List.filled_by(count, minute => {
    clock = home.to_local(Moment.from_seconds(start + 60 * minute)).time
    tariff.price_at(60 * clock.hour + clock.minute)
  })
}

// Returns the total's line, and then one for each charge.
fn charge_lines(items: [Item], count: Size?) -> List<Text> {
  // Whatever the count, the total is the nearest hundredth to the exact one. The costs below it add
  // up to just that, and each is under a hundredth from its exact cost.
  spec joules = items.sum(item => item.joules)
  claim any bills.shorten returned charges {
    spec hundredths = charges.sum(charge => charge.hundredths)
    hundredths == (items.sum(item => item.cost) + 1_800_000_000) / 3_600_000_000
      and bills.is_well_rounded(charges)
      and result.size == charges.size + 1
      and result[0] == "total {joules / 3600}Wh {joules}J {money.text(hundredths)}"
      and every i, charge in charges { result[i + 1] == charge_line(charge) }
  }

  // A full bill has a charge for each item, and a short one is cut at its count.
  claim if count is none {
    any money.round_costs returned costs {
      every bills.shorten returned charges {
        charges.size == items.size and costs.size == items.size and every i, item in items {
          charges[i].item == item and charges[i].hundredths == costs[i]
        }
      }
    }
  }

  claim before bills.shorten(_, listed) { count is none or count == listed }

  // An appliance that's dearer than a listed one is listed too.
  claim if bills.is_in_order(items) {
    every bills.shorten returned charges {
      every listed in charges {
        every i, item in items {
          if listed.item.part is :appliance(_)
              and item.part is :appliance(_)
              and item.cost > listed.item.cost {
            i < charges.size and charges[i].item == item
          }
        }
      }
    }
  }

  charges = bills.shorten(bills.charges_for(items), count else items.size)
  total = energy.amount_after(0, items.sum(item => item.joules))
  cost = money.text(charges.sum(charge => charge.hundredths))
  var lines: List<Text> = ["total {in_units(total)} {cost}"]
  for charge in charges { lines.push(charge_line(charge)) }
  lines
}

fn charge_line(charge: Charge) -> Text {
  cost = money.text(charge.hundredths)
  figures = "{charge.item.watt_hours}Wh {charge.item.joules}J {cost}"
  match charge.item.part {
    :appliance(name) => "appliance {figures} {name}"
    :other(count) => "other {figures} appliances {count}"
    :background => "background {figures}"
    :unexplained => "unexplained {figures}"
    :standing => "standing {cost}"
  }
}

pub fn tariff_list(state: State) -> List<Text> {
  state.all_tariffs().map(((date, tariff)) => "tariff {date} {tariff.terms()}")
}

// Loads are timed up to the latest reading, since nothing is known after it.
pub fn now(state: State, clock: Moment, home: Zone) -> List<Text> {
  latest = state.latest else return []
  freshness = if clock.seconds() - latest.at > meter.max_gap_seconds { "stale" } else { "live" }
  var lines: List<Text> = ["reading {local_time(latest.at, home)} {latest.watts}W {freshness}"]
  for load in state.running() {
    seconds = latest.at - load.on.at
    limit = load.group?.limit_seconds() else default_limit_seconds
    verdict = if seconds > limit { "overdue" } else { "running" }
    appliance = load.group?.appliance() else unassigned
    lines.push(
      "{verdict} {local_time(load.on.at, home)} {seconds}s {load.on.watts}W limit {limit}s {appliance}"
    )
  }

  lines
}

fn local_time(at: UnixTime, home: Zone) -> Text { home.format("%FT%T%:z", Moment.from_seconds(at)) }
