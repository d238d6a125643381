// Where a day begins and ends, and which runs and energy it has.
import server/scenarios
import ../main { ask, at, send_power, send_readings, with_server, with_server_in }

with scenarios

test "a day begins at the house's midnight, and is shorter when the clocks go forward" {
  with_server_in("America/New_York", () => {
    local_midnight = at("05:00")
    _ = send_readings("{local_midnight - 40} 900 {local_midnight + 80} 0")
    expect ask("DAY 2025-12-31")[..2]
      == ["day 2025-12-31 measured 40s of 86400s", "total 10Wh 36000J"]
    expect ask("DAY 2026-01-01")[..2]
      == ["day 2026-01-01 measured 80s of 86400s", "total 20Wh 72000J"]
    expect ask("DAY")[0] == "day 2027-03-01 measured 0s of 86400s"
    expect ask("DAY 2026-03-08")[0] == "day 2026-03-08 measured 0s of 82800s"
    expect ask("DAY 9999-12-31")[0] == "day 9999-12-31 measured 0s of 86400s"
    for date in ["0000-01-01", "9999-12-31"] { expect ask("DAY {date}")[1] == "total 0Wh 0J" }
  })
}

test "a day has the energy of all its hours, and no others, when the clocks change" {
  (eve, date, next, offset, hours) = each(
    ("2026-03-28 23:00 +00:00", "2026-03-29", "2026-03-30", "+01:00", 23),
    ("2026-10-24 23:00 +01:00", "2026-10-25", "2026-10-26", "+00:00", 25),
  )
  with_server_in("Europe/London", () => {
    // A heater runs in the day's last hour, and another in the next day's first.
    send_power(
      [
        (eve, 1000),
        ("{date} 23:15 {offset}", 3000),
        ("{date} 23:45 {offset}", 1000),
        ("{next} 00:15 {offset}", 1500),
        ("{next} 00:45 {offset}", 1000),
      ],
      through: "{next} 00:59:40 {offset}",
      interval: 20,
    )
    expect ask("DAY {date}") == [
      "day {date} measured {3600 * hours}s of {3600 * hours}s",
      "total {hours + 1}000Wh {(hours + 1) * 3_600_000}J",
      "appliance 1000Wh 3600000J #1",
      "background {hours}000Wh {hours * 3_600_000}J 1000W",
      "unexplained 0Wh 0J",
    ]
    expect ask("RUNS {date}") == ["run {date}T23:15:00{offset} 1800s 2000W #1"]
  })
}

test "a day's report splits a run at midnight, and joins groups of one name, with their tie" {
  with_server(() => {
    send_power(
      [
        ("2025-12-31 23:56", 60),
        ("2025-12-31 23:57", 1060),
        ("00:03", 60),
        ("00:04", 1160),
        ("00:10", 60),
        ("00:11", 1110),
        ("00:17", 60),
      ],
      through: "00:17:40",
      interval: 20,
    )
    expect ask("DAY 2025-12-31")[1..] == [
      "total 54Wh 194400J",
      "appliance 50Wh 180000J #1",
      "background 4Wh 14400J 60W",
      "unexplained 0Wh 0J",
    ]
    expect ask("DAY 2026-01-01") == [
      "day 2026-01-01 measured 1060s of 86400s",
      "total 282Wh 1017600J",
      "appliance 110Wh 396000J #2",
      "appliance 50Wh 180000J #1",
      "background 17Wh 63600J 60W",
      "unexplained 105Wh 378000J",
    ]

    expect ask("NAME 1 oven") == [] and ask("NAME 2 oven") == []
    expect ask("DAY 2026-01-01")[2..4]
      == ["appliance 265Wh 954000J oven", "background 17Wh 63600J 60W"]
  })
}

test "RUNS is about the clock's day by default" {
  with_server(() => {
    send_power(
      [("2027-02-28 23:55", 0), ("2027-02-28 23:56", 1000), ("2027-02-28 23:59", 0)],
      through: "2027-02-28 23:59:40",
      interval: 20,
    )
    expect ask("RUNS") == []
    send_power(
      [("2027-03-01 00:00", 1100), ("2027-03-01 00:02", 0)],
      through: "2027-03-01 00:02:40",
      interval: 20,
    )
    expect ask("RUNS") == ["run 2027-03-01T00:00:00+00:00 120s 1100W #2"]
  })
}
