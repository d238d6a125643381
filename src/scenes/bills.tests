// Full bills.
import tasks
import server/scenarios
import ../main {
  ask, night_tariff, restart, send, send_power, send_tens, sign_in, with_server, with_server_in,
}

with scenarios

fn send_car_and_heater() {
  send_power(
    [("00:00", 100), ("01:00", 7300), ("05:00", 100), ("18:00", 3100), ("2026-01-02 01:00", 100)],
    through: "2026-01-03 00:00",
  )
  expect ask("NAME 1 car") == [] and ask("NAME 2 heater") == [] and ask(night_tariff) == []
}

fn other_reports() -> List<List<Text>> {
  [ask("DAY 2026-01-01"), ask("RUNS 2026-01-02"), ask("GROUPS"), ask("NOW")]
}

test "a car that charges at night is cheaper than a heater that uses less" {
  with_server(() => {
    send_car_and_heater()
    sign_in("guest")
    expect send("guest", "BILL 2026-01-01 2026-01-02").lines() == [
      "OK 7",
      "bill 2026-01-01 2026-01-02 measured 172800s of 172800s priced 2 of 2 days",
      "total 54600Wh 196560000J 11.19",
      "appliance 21000Wh 75600000J 5.96 heater",
      "appliance 28800Wh 103680000J 2.97 car",
      "background 4800Wh 17280000J 1.26",
      "unexplained 0Wh 0J 0.00",
      "standing 1.00",
    ]
  })
}

test "each day is billed by its own tariff, or is free, and no other report changes" {
  with_server(() => {
    send_car_and_heater()
    before = other_reports()
    expect ask("TARIFF 2026-01-02 9 00:00 9") == []
    expect ask("TARIFF 2026-01-02 0.6 00:00 0.1 12:00 0.2") == []
    restart()
    expect ask("BILL 2026-01-01 2026-01-03") == [
      "bill 2026-01-01 2026-01-03 measured 172800s of 259200s priced 3 of 3 days",
      "total 54600Wh 196560000J 11.36",
      "appliance 21000Wh 75600000J 5.70 heater",
      "appliance 28800Wh 103680000J 2.97 car",
      "background 4800Wh 17280000J 0.99",
      "unexplained 0Wh 0J 0.00",
      "standing 1.70",
    ]

    expect ask("UNTARIFF 2026-01-01") == []
    expect ask("BILL 2026-01-01 2026-01-02") == [
      "bill 2026-01-01 2026-01-02 measured 172800s of 172800s priced 1 of 2 days",
      "total 54600Wh 196560000J 1.26",
      "appliance 21000Wh 75600000J 0.30 heater",
      "appliance 28800Wh 103680000J 0.00 car",
      "background 4800Wh 17280000J 0.36",
      "unexplained 0Wh 0J 0.00",
      "standing 0.60",
    ]
    expect other_reports() == before
  })
}

test "a bill's hundredths add up, and a tie is billed to the appliance that it's given to" {
  with_server(() => {
    heading = "bill 2026-01-01 2026-01-01 measured 4140s of 86400s priced 1 of 1 days"
    send_tens([100, 184, 100, 196, 100, 190, 100])
    expect ask("TARIFF 2026-01-01 0 00:00 0.4") == []
    expect ask("BILL 2026-01-01 2026-01-01") == [
      heading,
      "total 160Wh 576000J 0.06",
      "appliance 16Wh 57600J 0.01 #2",
      "appliance 14Wh 50400J 0.00 #1",
      "background 115Wh 414000J 0.05",
      "unexplained 15Wh 54000J 0.00",
      "standing 0.00",
    ]

    expect ask("NAME 1 freezer") == [] and ask("NAME 2 freezer") == []
    expect ask("BILL 2026-01-01 2026-01-01") == [
      heading,
      "total 160Wh 576000J 0.06",
      "appliance 45Wh 162000J 0.02 freezer",
      "background 115Wh 414000J 0.04",
      "unexplained 0Wh 0J 0.00",
      "standing 0.00",
    ]
  })
}

test "of appliances that cost the same, the one with more joules is first, and then by name" {
  with_server(() => {
    send_power(
      [
        ("00:00", 0),
        ("00:03", 1000),
        ("00:07", 0),
        ("00:10", 500),
        ("00:18", 0),
        ("00:21", 2000),
        ("00:24", 0),
      ],
      through: "00:26",
    )
    for request in ["NAME 1 école", "NAME 2 zoo", "NAME 3 oven"] { expect ask(request) == [] }
    expect ask("BILL 2026-01-01 2026-01-01")[2..5] == [
      "appliance 100Wh 360000J 0.00 oven",
      "appliance 67Wh 240000J 0.00 zoo",
      "appliance 66Wh 240000J 0.00 école",
    ]

    // The order goes by exact costs, which here are far below a hundredth.
    expect ask("TARIFF 2026-01-01 0 00:00 0.00001 00:04 0") == []
    expect ask("BILL 2026-01-01 2026-01-01")[2] == "appliance 66Wh 240000J 0.00 école"
  })
}

test "prices follow the house's clock when it changes" {
  (date, begins, ends, hours, cost) = each(
    ("2026-03-29", "2026-03-29 00:00 +00:00", "2026-03-30 00:00 +01:00", 23, "6.70"),
    ("2026-10-25", "2026-10-25 00:00 +01:00", "2026-10-26 00:00 +00:00", 25, "7.10"),
  )
  with_server_in("Europe/London", () => {
    expect ask("TARIFF 2026-01-01 0 00:00 0.1 01:30 0.3") == []
    send_power([(begins, 1000)], through: ends)
    expect ask("BILL {date} {date}")[..2] == [
      "bill {date} {date} measured {3600 * hours}s of {3600 * hours}s priced 1 of 1 days",
      "total {hours}000Wh {hours * 3_600_000}J {cost}",
    ]
  })
}

test "unmeasured days pay their standing charge, which is rounded once, for up to 366 days" {
  with_server(() => {
    expect ask("TARIFF 2026-01-01 0.005 00:00 1") == []
    for (to, days, cost) in [("2026-01-01", 1, "0.01"), ("2027-01-01", 366, "1.83")] {
      expect ask("BILL 2026-01-01 {to}") == [
        "bill 2026-01-01 {to} measured 0s of {86_400 * days}s priced {days} of {days} days",
        "total 0Wh 0J {cost}",
        "background 0Wh 0J 0.00",
        "unexplained 0Wh 0J 0.00",
        "standing {cost}",
      ]
    }

    for dates in ["2026-01-01 2027-01-02", "2026-01-02 2026-01-01", "0000-01-01 9999-12-31"] {
      expect send("family", "BILL {dates}") == "ERR range"
    }

    for dates in ["", "2026-01-01", "2026-01-01 2026-02-30", "2026-01-01 2026-01-01 2026-01-01"] {
      expect send("family", "BILL {dates}") == "ERR syntax"
    }
  })
}

test "a bill may be for the calendar's first or last days, or for one that the clocks skipped" {
  (from, to) =
    each(("0000-01-01", "0000-01-03"), ("9999-12-29", "9999-12-31"), ("2011-12-29", "2011-12-31"))
  with_server_in("Pacific/Apia", () => {
    expect ask("TARIFF 0000-01-01 1 00:00 1") == []
    expect ask("BILL {from} {to}")[1] == "total 0Wh 0J 3.00"
  })
}

test "a bill that's asked for as the tariff changes has the old one or the new one throughout" {
  with_server(() => {
    sign_in("guest")
    expect ask("TARIFF 2026-01-01 1 00:00 1") == []
    (bill, _) = simulate(
      only: [],
      () => tasks.all(
        () => send("guest", "BILL 2026-01-01 2026-01-10"),
        () => ask("TARIFF 2026-01-01 2 00:00 1"),
      ),
    )
    expect bill.ends_with("standing 10.00") or bill.ends_with("standing 20.00")
  })
}
