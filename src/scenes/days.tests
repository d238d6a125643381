// Where a day begins and ends, and which runs and energy it has.
import server/scenarios { checkpoint }
import ../main { ask, midnight, send_levels, send_readings, with_server, with_server_in }

with scenarios

test "a day begins at the house's midnight, and is shorter when the clocks go forward" {
  with_server_in("America/New_York", () => {
    local_midnight = midnight + 5 * 3600
    _ = send_readings("{local_midnight - 40} 900 {local_midnight + 80} 0")
    expect ask("DAY 2025-12-31")[..2]
      == ["day 2025-12-31 measured 40s of 86400s", "total 10Wh 36000J"]
    expect ask("DAY 2026-01-01")[..2]
      == ["day 2026-01-01 measured 80s of 86400s", "total 20Wh 72000J"]
    expect ask("DAY")[0] == "day 2027-03-01 measured 0s of 86400s"
    expect ask("DAY 2026-03-08")[0] == "day 2026-03-08 measured 0s of 82800s"
    expect ask("DAY 9999-12-31")[0] == "day 9999-12-31 measured 0s of 86400s"
    for date in ["0000-01-01", "9999-12-31"] { expect ask("DAY {date}")[1] == "total 0Wh 0J" }
  })
}

test "a day has the energy of all its hours, and no others, when the clocks change" {
  (date, begins, hours) = each(("2026-03-29", 1_774_742_400, 23), ("2026-10-25", 1_792_882_800, 25))
  with_server_in("Europe/London", () => {
    // A heater runs in the day's last hour, and another in the next day's first.
    _ = send_levels(begins - 3600, [
      (60 * hours + 15, 1000),
      (30, 3000),
      (30, 1000),
      (30, 1500),
      (15, 1000),
    ])
    expect ask("DAY {date}") == [
      "day {date} measured {3600 * hours}s of {3600 * hours}s",
      "total {hours + 1}000Wh {(hours + 1) * 3_600_000}J",
      "appliance 1000Wh 3600000J #1",
      "background {hours}000Wh {hours * 3_600_000}J 1000W",
      "unexplained 0Wh 0J",
    ]
    expect ask("RUNS {date}") == ["run {date}T23:15:00+0{(25 - hours) / 2}:00 1800s 2000W #1"]
  })
}

test "a day's report splits a run at midnight, and joins groups of one name, with their tie" {
  with_server(() => {
    _ = send_levels(midnight - 240, [
      (1, 60),
      (6, 1060),
      (1, 60),
      (6, 1160),
      (1, 60),
      (6, 1110),
      (1, 60),
    ])
    expect ask("DAY 2025-12-31")[1..] == [
      "total 54Wh 194400J",
      "appliance 50Wh 180000J #1",
      "background 4Wh 14400J 60W",
      "unexplained 0Wh 0J",
    ]
    expect ask("DAY 2026-01-01") == [
      "day 2026-01-01 measured 1060s of 86400s",
      "total 282Wh 1017600J",
      "appliance 110Wh 396000J #2",
      "appliance 50Wh 180000J #1",
      "background 17Wh 63600J 60W",
      "unexplained 105Wh 378000J",
    ]

    expect ask("NAME 1 oven") == [] and ask("NAME 2 oven") == []
    expect ask("DAY 2026-01-01")[2..4]
      == ["appliance 265Wh 954000J oven", "background 17Wh 63600J 60W"]
  })
}

test "RUNS is about the clock's day by default" {
  with_server(() => {
    today = checkpoint().at / 1000 / 86_400 * 86_400
    _ = send_levels(today - 300, [(1, 0), (3, 1000), (1, 0)])
    expect ask("RUNS") == []
    _ = send_levels(today, [(2, 1100), (1, 0)])
    expect ask("RUNS") == ["run 2027-03-01T00:00:00+00:00 120s 1100W #2"]
  })
}
