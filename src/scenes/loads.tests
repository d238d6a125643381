// What NOW says of the loads that are on, and when a waiting load leaves it.
import server/scenarios { checkpoint, wait }
import ../main {
  ask, at, send_power, send_readings, send_series, send_sinking, send_tens, send_two_loads,
  with_server,
}

with scenarios

// A heater drifts up through these levels, a freezer starts, and the heater stops.
fn send_drifting_heater(levels: [Int; 3]) {
  send_tens([100, 3100, levels[0], levels[1], levels[2], levels[2] + 100])
  send_power([("01:00", 200)], through: "07:59")
}

const drifting_heater = "run 2026-01-01T00:10:00+00:00 3000s 3000W #1"

// Sends the day's first hours at 100 W. A 2,000 W kettle boils in each, from ten to thirteen past.
fn send_boils(hours: Int) {
  for number in 0..hours {
    hour = number.zero_pad(2)
    send_power([("{hour}:00", 100), ("{hour}:10", 2100), ("{hour}:13", 100)], through: "{hour}:59")
  }
}

test "a reading is live for two minutes" {
  with_server(() => {
    _ = send_readings("{checkpoint().at / 1000} 70")
    wait(110s)
    expect ask("NOW")[0].ends_with("70W live")
    wait(20s)
    expect ask("NOW")[0].ends_with("70W stale")
  })
}

test "a freezer that doesn't stop becomes overdue, and is known by its larger switch-on" {
  with_server(() => {
    expect ask("NOW") == []

    // The freezer runs for ten minutes in every twenty, and draws more at first.
    send_series("00:00", "01:40:40", 20, now => match now / 60 % 20 {
      1..=2 => 170
      3..=4 => 160
      5..=10 => 150
      else => 50
    })

    expect ask("NAME 1 freezer") == []
    expect ask("NOW") == ["reading 2026-01-01T01:40:40+00:00 50W stale"]

    send_power(
      [("01:41", 170), ("01:43", 160), ("01:45", 150), ("02:00", 2150)],
      through: "02:01",
      interval: 20,
    )
    expect ask("NOW")[1..] == [
      "running 2026-01-01T01:41:00+00:00 1200s 120W limit 1200s freezer",
      "running 2026-01-01T02:00:00+00:00 60s 2000W limit 21600s ?",
    ]
    _ = send_readings("{at("02:01:01")} 2150")
    expect ask("NOW")[1] == "overdue 2026-01-01T01:41:00+00:00 1201s 120W limit 1200s freezer"

    send_power([("02:01:20", 50)], through: "02:02", interval: 20)
    expect ask("NOW").size == 1
  })
}

test "one forgotten run sets its group's limit until the group has 11 runs" {
  (boils, line) = each(
    (9, "running 2026-01-01T21:00:00+00:00 3600s 2000W limit 72000s #1"),
    (10, "overdue 2026-01-01T21:00:00+00:00 3600s 2000W limit 480s #1"),
  )
  with_server(() => {
    send_boils(boils)
    if boils == 9 { send_power([("09:00", 100)], through: "09:59") }
    send_power([("10:00", 2100), ("20:00", 100), ("21:00", 2100)], through: "22:00")
    expect ask("NOW")[1..] == [line]
  })
}

test "each group has its own limit, though it shares a name" {
  with_server(() => {
    send_boils(5)
    send_power([("05:00", 100), ("05:10", 2300), ("05:13", 100), ("06:00", 2300)], through: "07:00")
    expect ask("NAME 1 kettle") == [] and ask("NAME 2 kettle") == []
    expect ask("NOW")[1..] == ["running 2026-01-01T06:00:00+00:00 3600s 2200W limit 21600s kettle"]
  })
}

test "a load that's on and fits two appliances equally well is neither of them" {
  with_server(() => {
    send_two_loads()
    send_power([("00:08", 1050)], through: "00:08:40", interval: 20)
    expect ask("NOW")[1] == "running 2026-01-01T00:08:00+00:00 40s 1050W limit 21600s ?"
  })
}

test "a heater stays on when two smaller loads go off together beneath it" {
  with_server(() => {
    send_power(
      [("00:00", 100), ("00:10", 700), ("00:20", 1300), ("00:30", 3300), ("00:40", 2100)],
      through: "07:59",
    )
    expect ask("NOW").last() == "overdue 2026-01-01T00:30:00+00:00 26940s 2000W limit 21600s ?"

    send_power([("08:00", 100)], through: "2026-01-02 00:00")
    expect ask("RUNS 2026-01-01") == ["run 2026-01-01T00:30:00+00:00 27000s 2000W #1"]
    expect ask("TARIFF 2026-01-01 0 00:00 0.30") == []
    expect ask("BILL 2026-01-01 2026-01-01") == [
      "bill 2026-01-01 2026-01-01 measured 86400s of 86400s priced 1 of 1 days",
      "total 17900Wh 64440000J 5.37",
      "appliance 15000Wh 54000000J 4.50 #1",
      "background 2400Wh 8640000J 0.72",
      "unexplained 500Wh 1800000J 0.15",
      "standing 0.00",
    ]
  })
}

test "a freezer stays on when a heater that has drifted up goes off beneath it" {
  levels = each([3120, 3140, 3160], [3126, 3152, 3179])
  with_server(() => {
    send_drifting_heater(levels)
    expect ask("NOW")[1..] == ["overdue 2026-01-01T00:50:00+00:00 25740s 100W limit 21600s ?"]
    send_power([("08:00", 100)], through: "08:04")
    expect ask("RUNS 2026-01-01")
      == [drifting_heater, "run 2026-01-01T00:50:00+00:00 25800s 100W #2"]
  })
}

test "a freezer is taken to have gone off with a heater whose fall could have been both" {
  with_server(() => {
    send_drifting_heater([3126, 3152, 3180])
    expect ask("NOW")[1..] == []
    send_power([("08:00", 100)], through: "08:04")
    expect ask("RUNS 2026-01-01") == [drifting_heater]
  })
}

test "a charger that fades out beside a heater stays in sight until the heater stops" {
  with_server(() => {
    send_power([("00:00", 100), ("00:10", 1100), ("00:20", 4100)], through: "00:29")
    send_sinking(("00:30", 4100), ("03:50", 3100))
    send_power([("03:51", 3100)], through: "07:59")
    expect ask("NOW")[1..] == [
      "overdue 2026-01-01T00:10:00+00:00 28140s 1000W limit 21600s ?",
      "overdue 2026-01-01T00:20:00+00:00 27540s 3000W limit 21600s ?",
    ]

    send_power([("08:00", 100)], through: "08:02")
    expect ask("NOW")[1..] == []
    expect ask("RUNS 2026-01-01") == ["run 2026-01-01T00:20:00+00:00 27600s 3000W #1"]
  })
}

// These two show limits that README.md gives.
test "a load that outlasts a fall too small for it is dropped when two others go off together" {
  with_server(() => {
    heater = "running 2026-01-01T00:30:00+00:00"
    send_tens([100, 700, 1300, 3300, 2100, 3500, 5100])
    expect ask("NOW").any(line => line.starts_with(heater))
    send_power([("01:10", 2100)], through: "01:12")
    expect not ask("NOW").any(line => line.starts_with(heater)) and ask("RUNS 2026-01-01") == []
  })
}

test "a load is lost on top of a charger that hid a days-old load's end, and then fades out" {
  with_server(() => {
    send_power(
      [
        ("00:00", 100),
        ("00:10", 2100),
        ("2026-01-03 01:00", 5100),
        ("2026-01-03 01:10", 3100),
        ("2026-01-03 01:20", 4100),
      ],
      through: "2026-01-03 01:29",
    )
    expect ask("NOW").last() == "running 2026-01-03T01:20:00+00:00 540s 1000W limit 21600s ?"
    send_sinking(("2026-01-03 01:30", 4100), ("2026-01-03 11:30", 1100))
    expect ask("NOW")[1..] == []
  })
}
