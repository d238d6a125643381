// How a day's background is found, and when it comes before the runs.
import server/scenarios
import ../main { ask, at, send_power, send_series, with_server }

with scenarios

// Sends a reading every ten seconds from 00:00. It's 100 W but for a hob, which is steady for its
// first and last minutes, and pulses in between.
fn send_hob(on: Str, off: Str, through: Str) {
  (start, end) = (at(on), at(off))
  send_series("00:00", through, 10, now => {
    is_paused = start + 60 <= now < end - 60 and now % 20 == 0
    if start <= now < end and not is_paused { 2100 } else { 100 }
  })
}

test "a pulsing hob doesn't take the background's energy" {
  with_server(() => {
    send_hob(on: "18:00", off: "21:02", through: "2026-01-02 00:00")
    expect ask("RUNS 2026-01-01") == ["run 2026-01-01T18:00:00+00:00 10920s 2000W #1"]
    expect ask("DAY 2026-01-01")[1..] == [
      "total 5466Wh 19680000J",
      "appliance 3066Wh 11040000J #1",
      "background 2400Wh 8640000J 100W",
      "unexplained 0Wh 0J",
    ]
  })
}

test "the background comes first on a day with 60 quiet minutes" {
  with_server(() => {
    send_hob(on: "00:30", off: "03:32", through: "04:02")
    expect ask("DAY 2026-01-01")[2..]
      == ["appliance 3066Wh 11040000J #1", "background 404Wh 1452000J 100W", "unexplained 0Wh 0J"]
  })
}

test "the runs come first on a day with 59 quiet minutes" {
  with_server(() => {
    send_hob(on: "00:30", off: "03:32", through: "04:01")
    expect ask("DAY 2026-01-01")[2..]
      == ["appliance 3366Wh 12120000J #1", "background 0Wh 0J 0W", "unexplained 102Wh 366000J"]
  })
}

test "a car that has no run doesn't make the background more than the house mostly drew" {
  with_server(() => {
    send_power(
      [("23:00", 100), ("23:10", 1100), ("2026-01-02 22:00", 8300), ("2026-01-02 22:30", 7300)],
      through: "2026-01-03 00:59",
    )
    send_power([("2026-01-03 01:02", 7300), ("2026-01-03 02:00", 100)], through: "2026-01-03 03:00")
    expect ask("DAY 2026-01-02")[1..] == [
      "total 39300Wh 141480000J",
      "appliance 22500Wh 81000000J #1",
      "background 2400Wh 8640000J 100W",
      "unexplained 14400Wh 51840000J",
    ]
    expect ask("TARIFF 2026-01-01 0 00:00 0.30") == []
    expect ask("BILL 2026-01-02 2026-01-02")[1..5] == [
      "total 39300Wh 141480000J 11.79",
      "appliance 22500Wh 81000000J 6.75 #1",
      "background 2400Wh 8640000J 0.72",
      "unexplained 14400Wh 51840000J 4.32",
    ]
  })
}

test "the runs come first once the quiet minutes are 30 W above the whole day" {
  (extra, heater, background, unexplained) = each(
    (29, " 1800000J #1", " 95248800J 1129W", " 0J"),
    (30, " 81000000J #1", " 8640000J 100W", " 7416000J"),
  )
  with_server(() => {
    send_power(
      [
        ("23:00", 100),
        ("23:10", 1100),
        ("2026-01-02 22:00", 2100 + extra),
        ("2026-01-02 22:30", 1100 + extra),
      ],
      through: "2026-01-03 00:00",
    )
    lines = ask("DAY 2026-01-02")
    expect lines.size == 5 and lines[2].ends_with(heater)
    expect lines[3].ends_with(background) and lines[4].ends_with(unexplained)
  })
}

test "a load that's on past midnight is its first day's background until it ends" {
  with_server(() => {
    total = "total 50066Wh 180240000J"
    send_power([("00:00", 100), ("00:10", 2100)], through: "2026-01-02 00:00")
    expect ask("DAY 2026-01-01")[1..]
      == [total, "background 50066Wh 180240000J 2100W", "unexplained 0Wh 0J"]

    send_power([("2026-01-02 00:01", 2100), ("2026-01-02 00:10", 100)], through: "2026-01-02 00:12")
    expect ask("DAY 2026-01-01")[1..] == [
      total,
      "appliance 47666Wh 171600000J #1",
      "background 2400Wh 8640000J 100W",
      "unexplained 0Wh 0J",
    ]
  })
}
