// Loads that a tie or a silence has put in doubt.
import server/scenarios
import ../main { ask, restart, send_power, send_sinking, with_server }

with scenarios

const forgotten_heater = "overdue 2026-01-01T00:10:00+00:00 25320s 2000W limit 21600s ?"

fn send_oven_and_heater() {
  send_power([("00:00", 100), ("00:10", 3100)], through: "00:19")
  send_power([("00:25", 3100), ("00:30", 5100)], through: "00:39")
}

test "a run carries on through a restart, but not through the monitor's silence" {
  with_server(() => {
    send_power([("00:00", 50), ("00:01", 550)], through: "00:01:40", interval: 20)
    restart()
    send_power([("00:02", 50), ("00:03", 550)], through: "00:03:40", interval: 20)
    send_power([("00:14", 550), ("00:15", 50)], through: "00:15:40", interval: 20)
    expect ask("RUNS 2026-01-01") == ["run 2026-01-01T00:01:00+00:00 60s 500W #1"]
  })
}

test "a heater stays in sight when kettles of its power boil, and costs the second one nothing" {
  with_server(() => {
    send_power(
      [("00:00", 100), ("00:10", 2100), ("01:10", 4100), ("01:13", 2100)],
      through: "07:12",
    )
    expect ask("RUNS 2026-01-01") == [] and ask("NOW")[1..] == [forgotten_heater]
    restart()
    expect ask("NOW")[1..] == [forgotten_heater]

    kettle = "run 2026-01-01T07:13:00+00:00 180s 2000W #1"
    send_power([("07:13", 4100), ("07:16", 2100)], through: "07:19")
    expect ask("RUNS 2026-01-01") == [kettle]
    expect ask("NOW")[1..] == ["overdue 2026-01-01T00:10:00+00:00 25740s 2000W limit 21600s ?"]

    send_power([("07:20", 100)], through: "07:22")
    expect ask("RUNS 2026-01-01") == [kettle] and ask("NOW")[1..] == []
  })
}

test "a heater stays in sight through half an hour's silence, which isn't measured" {
  with_server(() => {
    send_power([("00:00", 100), ("00:10", 2100)], through: "01:09")
    send_power([("01:39", 2100)], through: "07:12")
    expect ask("NOW")[1..] == [forgotten_heater]
    expect ask("DAY 2026-01-01")[0] == "day 2026-01-01 measured 24120s of 86400s"
  })
}

test "a heater is gone after a longer silence, or if the level afterwards is too low for it" {
  (resumes, watts) = each(("01:40", 2100), ("01:39", 100))
  with_server(() => {
    send_power([("00:00", 100), ("00:10", 2100)], through: "01:09")
    send_power([(resumes, watts)], through: "07:12")
    expect ask("NOW")[1..] == []
  })
}

test "after a silence, a fall ends the load that it fits and makes no run" {
  with_server(() => {
    send_power([("00:00", 100), ("00:10", 1100), ("00:20", 1600)], through: "00:29")
    send_power([("00:35", 1600), ("00:40", 1100)], through: "00:42")
    expect ask("RUNS 2026-01-01") == []
    expect ask("NOW")[1..] == ["running 2026-01-01T00:10:00+00:00 1920s 1000W limit 21600s ?"]
  })
}

test "a heater stays in sight when an oven in doubt goes off beneath it, and makes no run" {
  with_server(() => {
    send_oven_and_heater()
    send_power([("00:40", 2100)], through: "07:39")
    expect ask("NOW")[1..] == ["overdue 2026-01-01T00:30:00+00:00 25740s 2000W limit 21600s ?"]
    send_power([("07:40", 100)], through: "07:42")
    expect ask("NOW")[1..] == [] and ask("RUNS 2026-01-01") == []
  })
}

test "a heater that goes off along with an oven in doubt is gone" {
  with_server(() => {
    send_oven_and_heater()
    send_power([("00:40", 100)], through: "00:49")
    expect ask("NOW")[1..] == []
  })
}

test "a water heater outlasts a car, during whose charge a days-old heater in doubt went off" {
  has_kettle = each(false, true)
  with_server(() => {
    send_power([("00:00", 100), ("00:10", 2100)], through: "2026-01-03 11:59")
    if has_kettle {
      send_power([("2026-01-03 12:00", 4100)], through: "2026-01-03 12:02")
    } else {
      send_power([("2026-01-03 12:02", 2100)], through: "2026-01-03 12:02")
    }

    send_power(
      [
        ("2026-01-03 12:03", 2100),
        ("2026-01-03 13:00", 9300),
        ("2026-01-03 13:10", 7300),
        ("2026-01-03 13:20", 10_300),
        ("2026-01-03 14:00", 3100),
      ],
      through: "2026-01-03 21:59",
    )
    expect ask("NOW")[1..] == ["overdue 2026-01-03T13:20:00+00:00 31140s 3000W limit 21600s ?"]

    send_power([("2026-01-03 22:00", 100)], through: "2026-01-04 00:00")
    expect ask("RUNS 2026-01-03") == [
      "run 2026-01-03T13:00:00+00:00 3600s 7200W #1",
      "run 2026-01-03T13:20:00+00:00 31200s 3000W #2",
    ]
    expect ask("DAY 2026-01-03")[2] == "appliance 26000Wh 93600000J #2"
  })
}

test "a load in doubt isn't subtracted from the lowest level of the day on which it started" {
  with_server(() => {
    send_power([("23:00", 100), ("23:10", 2100)], through: "2026-01-02 00:29")
    send_power(
      [("2026-01-02 00:32", 2100), ("2026-01-02 01:00", 100), ("2026-01-02 02:00", 200)],
      through: "2026-01-02 02:09",
    )
    send_sinking(("2026-01-02 02:10", 200), ("2026-01-02 02:20", 150))
    expect ask("NOW")[1..] == ["running 2026-01-02T02:00:00+00:00 1200s 100W limit 21600s ?"]
    send_power([("2026-01-02 02:21", 145)], through: "2026-01-02 02:21")
    expect ask("NOW")[1..] == []
  })
}

test "a brief load in doubt brings the house's lowest level down to what was left beneath it" {
  with_server(() => {
    // A tie puts 1,000 W in doubt. The days-old heater beneath it stops, and a charger hides its
    // end.
    send_power(
      [
        ("00:00", 100),
        ("00:10", 2100),
        ("2026-01-03 01:00", 3100),
        ("2026-01-03 01:10", 4100),
        ("2026-01-03 01:20", 3100),
        ("2026-01-03 01:30", 1100),
        ("2026-01-03 01:40", 2600),
        ("2026-01-03 01:50", 1600),
        ("2026-01-03 02:00", 2100),
      ],
      through: "2026-01-03 02:09",
    )
    send_sinking(("2026-01-03 02:10", 2100), ("2026-01-03 07:10", 600))
    send_power([("2026-01-03 07:11", 600)], through: "2026-01-03 08:59")
    expect ask("NOW")[1..] == ["overdue 2026-01-03T02:00:00+00:00 25140s 500W limit 21600s ?"]

    send_power([("2026-01-03 09:00", 100)], through: "2026-01-03 09:02")
    expect ask("RUNS 2026-01-03") == [
      "run 2026-01-01T00:10:00+00:00 177600s 2000W #1",
      "run 2026-01-03T02:00:00+00:00 25200s 500W #2",
    ]
  })
}
