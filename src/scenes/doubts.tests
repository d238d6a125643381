// Loads that a tie or a silence has put in doubt.
import server/scenarios
import ../main { ask, midnight, restart, send_levels, send_minutes, with_server }

with scenarios

const forgotten_heater = "overdue 2026-01-01T00:10:00+00:00 25320s 2000W limit 21600s ?"

fn send_oven_and_heater() {
  send_minutes(0, [(10, 100), (10, 3100)])
  send_minutes(25, [(5, 3100), (10, 5100)])
}

test "a run carries on through a restart, but not through the monitor's silence" {
  with_server(() => {
    var at = send_levels(midnight, [(1, 50), (1, 550)])
    restart()
    at = send_levels(at, [(1, 50), (1, 550)])
    _ = send_levels(at + 600, [(1, 550), (1, 50)])
    expect ask("RUNS 2026-01-01") == ["run 2026-01-01T00:01:00+00:00 60s 500W #1"]
  })
}

test "a heater stays in sight when kettles of its power boil, and costs the second one nothing" {
  with_server(() => {
    send_minutes(0, [(10, 100), (60, 2100), (3, 4100), (360, 2100)])
    expect ask("RUNS 2026-01-01") == [] and ask("NOW")[1..] == [forgotten_heater]
    restart()
    expect ask("NOW")[1..] == [forgotten_heater]

    kettle = "run 2026-01-01T07:13:00+00:00 180s 2000W #1"
    send_minutes(433, [(3, 4100), (4, 2100)])
    expect ask("RUNS 2026-01-01") == [kettle]
    expect ask("NOW")[1..] == ["overdue 2026-01-01T00:10:00+00:00 25740s 2000W limit 21600s ?"]

    send_minutes(440, [(3, 100)])
    expect ask("RUNS 2026-01-01") == [kettle] and ask("NOW")[1..] == []
  })
}

test "a heater stays in sight through half an hour's silence, which isn't measured" {
  with_server(() => {
    send_minutes(0, [(10, 100), (60, 2100)])
    send_minutes(99, [(334, 2100)])
    expect ask("NOW")[1..] == [forgotten_heater]
    expect ask("DAY 2026-01-01")[0] == "day 2026-01-01 measured 24120s of 86400s"
  })
}

test "a heater is gone after a longer silence, or if the level afterwards is too low for it" {
  (resumes, watts) = each((100, 2100), (99, 100))
  with_server(() => {
    send_minutes(0, [(10, 100), (60, 2100)])
    send_minutes(resumes, [(433 - resumes, watts)])
    expect ask("NOW")[1..] == []
  })
}

test "after a silence, a fall ends the load that it fits and makes no run" {
  with_server(() => {
    send_minutes(0, [(10, 100), (10, 1100), (10, 1600)])
    send_minutes(35, [(5, 1600), (3, 1100)])
    expect ask("RUNS 2026-01-01") == []
    expect ask("NOW")[1..] == ["running 2026-01-01T00:10:00+00:00 1920s 1000W limit 21600s ?"]
  })
}

test "a heater stays in sight when an oven in doubt goes off beneath it, and makes no run" {
  with_server(() => {
    send_oven_and_heater()
    send_minutes(40, [(420, 2100)])
    expect ask("NOW")[1..] == ["overdue 2026-01-01T00:30:00+00:00 25740s 2000W limit 21600s ?"]
    send_minutes(460, [(3, 100)])
    expect ask("NOW")[1..] == [] and ask("RUNS 2026-01-01") == []
  })
}

test "a heater that goes off along with an oven in doubt is gone" {
  with_server(() => {
    send_oven_and_heater()
    send_minutes(40, [(10, 100)])
    expect ask("NOW")[1..] == []
  })
}

test "a water heater outlasts a car, during whose charge a days-old heater in doubt went off" {
  has_kettle = each(false, true)
  with_server(() => {
    noon = 2 * 1440 + 720  // This is on the 3rd.
    send_minutes(0, [(10, 100), (noon - 10, 2100)])
    if has_kettle { send_minutes(noon, [(3, 4100)]) } else { send_minutes(noon + 2, [(1, 2100)]) }
    send_minutes(noon + 3, [(57, 2100), (10, 9300), (10, 7300), (40, 10_300), (480, 3100)])
    expect ask("NOW")[1..] == ["overdue 2026-01-03T13:20:00+00:00 31140s 3000W limit 21600s ?"]

    send_minutes(noon + 600, [(121, 100)])
    expect ask("RUNS 2026-01-03") == [
      "run 2026-01-03T13:00:00+00:00 3600s 7200W #1",
      "run 2026-01-03T13:20:00+00:00 31200s 3000W #2",
    ]
    expect ask("DAY 2026-01-03")[2] == "appliance 26000Wh 93600000J #2"
  })
}
