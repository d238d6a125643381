// How a day's background is found, and when it comes before the runs.
import server/scenarios
import ../main { ask, midnight, send_levels, send_minutes, send_readings, with_server }

with scenarios

// Sends a reading every ten seconds from the start of 2026-01-01. It's 100 W for `before` minutes,
// then a hob pulses for three hours between two steady minutes, and it's 100 W for `after` minutes.
fn send_hob(before: Int, after: Int) {
  var at = send_levels(midnight, [(before, 100), (1, 2100)], interval: 10)
  for _ in 0..180 * 3 {
    expect send_readings("{at} 100 {at + 10} 2100").starts_with("OK")
    at += 20
  }

  at = send_levels(at, [(1, 2100), (after, 100)], interval: 10)
  expect send_readings("{at} 100").starts_with("OK")
}

test "a pulsing hob doesn't take the background's energy" {
  with_server(() => {
    send_hob(before: 1080, after: 178)
    expect ask("RUNS 2026-01-01") == ["run 2026-01-01T18:00:00+00:00 10920s 2000W #1"]
    expect ask("DAY 2026-01-01")[1..] == [
      "total 5466Wh 19680000J",
      "appliance 3066Wh 11040000J #1",
      "background 2400Wh 8640000J 100W",
      "unexplained 0Wh 0J",
    ]
  })
}

test "the background comes first on a day with 60 quiet minutes" {
  with_server(() => {
    send_hob(before: 30, after: 30)
    expect ask("DAY 2026-01-01")[2..]
      == ["appliance 3066Wh 11040000J #1", "background 404Wh 1452000J 100W", "unexplained 0Wh 0J"]
  })
}

test "the runs come first on a day with 59 quiet minutes" {
  with_server(() => {
    send_hob(before: 30, after: 29)
    expect ask("DAY 2026-01-01")[2..]
      == ["appliance 3366Wh 12120000J #1", "background 0Wh 0J 0W", "unexplained 102Wh 366000J"]
  })
}

test "a car that has no run doesn't make the background more than the house mostly drew" {
  with_server(() => {
    send_minutes(23 * 60, [(10, 100), (1370, 1100), (30, 8300), (150, 7300)])
    send_minutes(49 * 60 + 2, [(58, 7300), (61, 100)])
    expect ask("DAY 2026-01-02")[1..] == [
      "total 39300Wh 141480000J",
      "appliance 22500Wh 81000000J #1",
      "background 2400Wh 8640000J 100W",
      "unexplained 14400Wh 51840000J",
    ]
    expect ask("TARIFF 2026-01-01 0 00:00 0.30") == []
    expect ask("BILL 2026-01-02 2026-01-02")[1..5] == [
      "total 39300Wh 141480000J 11.79",
      "appliance 22500Wh 81000000J 6.75 #1",
      "background 2400Wh 8640000J 0.72",
      "unexplained 14400Wh 51840000J 4.32",
    ]
  })
}

test "the runs come first once the quiet minutes are 30 W above the whole day" {
  (extra, heater, background, unexplained) = each(
    (29, " 1800000J #1", " 95248800J 1129W", " 0J"),
    (30, " 81000000J #1", " 8640000J 100W", " 7416000J"),
  )
  with_server(() => {
    send_minutes(23 * 60, [(10, 100), (1370, 1100), (30, 2100 + extra), (91, 1100 + extra)])
    lines = ask("DAY 2026-01-02")
    expect lines.size == 5 and lines[2].ends_with(heater)
    expect lines[3].ends_with(background) and lines[4].ends_with(unexplained)
  })
}
