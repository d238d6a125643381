// The helpers that the tests in scenes/ share. They run the real main on a simulated network, disk
// and clock. The clock starts on 2027-03-01, at 09:00 UTC.
import server/scenarios { close, power_loss, set_disk_fault, start, udp_connect_to, write_bytes }

with scenarios

pub const monitor_token = "monitor-0123456789"
pub const midnight = 1_803_772_800  // 2027-02-28, in UTC
pub const new_year = 1_767_225_600  // 2026-01-01, in UTC

pub fn with_server_in(zone_name: Str, scenario: fn()) {
  monitor = "MONITOR_TOKEN={monitor_token}"
  tokens = "TOKENS=family:family-0123456789,guest:guest-0123456789"
  scenarios.run(
    main,
    settings: [
      "--listen",
      "127.0.0.1:8090",
      "--monitor",
      "127.0.0.1:8091",
      "--zone",
      zone_name,
      monitor,
      tokens,
    ],
    () => {
      udp_connect_to("monitor", 8091)
      sign_in("family")
      scenario()
    },
  )
}

pub fn with_server(scenario: fn()) { with_server_in("UTC", scenario) }

// Sends a line from the named client. Returns the reply, which is empty if there wasn't one.
pub fn send(client: Str, line: Str) -> Text {
  write_bytes(client, "{line}\n", 5s).bytes().utf8_lossy().trim_end()
}

pub fn sign_in(name: Str) { expect send(name, "AUTH {name}-0123456789") == "OK 0" }

pub fn restart() {
  power_loss()
  start([])
  close("family")
  sign_in("family")
}

// Returns the lines of a listing, after checking that its first line counts them.
pub fn ask(request: Str) -> List<Text> {
  reply = send("family", request)
  lines = reply.lines()
  expect lines.first() == "OK {lines.size - 1}"
  lines[1..].map(line => "{line}")
}

pub fn send_readings(readings: Str) -> Text { send("monitor", "{monitor_token} {readings}") }

// Sends a reading every `interval` seconds from `from`, for each level's number of minutes and
// watts. Returns the time at which the next reading is due.
pub fn send_levels(from: Int, levels: [(Int, Int)], interval: Int = 20) -> Int {
  var at = from, readings = List<Text>()
  for (minutes, watts) in levels {
    for _ in 0..minutes * 60 / interval {
      readings.push("{at} {watts}")
      at += interval
    }
  }

  for batch in readings.chunks(400) { expect send_readings(batch.join(" ")).starts_with("OK") }
  at
}

pub const two_loads: List<(Int, Int)> = [(1, 0), (3, 1000), (1, 0), (2, 1100), (1, 0)]

// Sends a reading each minute, from this minute of 2026-01-01.
pub fn send_minutes(from: Int, levels: [(Int, Int)]) {
  _ = send_levels(new_year + 60 * from, levels, interval: 60)
}

// Sends ten readings at each power, from the start of 2026-01-01.
pub fn send_tens(powers: [Int]) { send_minutes(0, powers.map(watts => (10, watts))) }

pub const night_tariff = "TARIFF 2026-01-01 0.5 00:30 0.075 04:30 0.30"

test "a tariff replaces any of its date, survives a restart, and can be removed once" {
  with_server(() => {
    first = "tariff 2026-01-01 0.50000 00:30 0.07500 04:30 0.30000"
    second = "tariff 2026-01-02 0.60000 00:00 0.10000 12:00 0.20000"
    expect ask("TARIFFS") == [] and ask("TARIFF 2026-01-02 9 00:00 9") == []
    expect ask(night_tariff) == [] and ask("TARIFF 2026-01-02 0.6 00:00 0.1 12:00 0.2") == []
    restart()
    expect ask("TARIFFS") == [first, second]

    expect ask("UNTARIFF 2026-01-01") == []
    restart()
    expect ask("TARIFFS") == [second] and send("family", "UNTARIFF 2026-01-01") == "ERR missing"
  })
}

test "tariffs are listed by date, from the calendar's first day to its last" {
  with_server(() => {
    dates = ["2026-10-02", "9999-12-31", "1969-12-31", "0000-01-01", "2026-02-10", "0256-01-01"]
    for date in dates { expect ask("TARIFF {date} 0 00:00 0") == [] }
    expect ask("TARIFFS") == dates.sorted().map(date => "tariff {date} 0.00000 00:00 0.00000")
  })
}

test "a malformed tariff, or a guest's, is refused and changes nothing" {
  with_server(() => {
    expect ask("TARIFF 2026-01-01 0.005 00:00 1") == []
    for terms in [
      "",
      "0.5",
      "0.5 00:00",
      "0.5 24:00 1",
      "0.5 7:00 1",
      "0.5 07:00 1 07:00 2",
      "0.5 07:00 1 06:00 2",
      "0.5 00:00 -1",
      "0.5 00:00 .3",
      "0.5 00:00 1.",
      "0.5 00:00 0.123456",
      "1000 00:00 1",
    ] {
      expect send("family", "TARIFF 2026-01-01 {terms}") == "ERR syntax"
    }

    for request in [
      "TARIFF",
      "TARIFF 1 00:00 1",
      "UNTARIFF",
      "UNTARIFF 2026-01-01 1",
      "TARIFFS 1",
    ] {
      expect send("family", request) == "ERR syntax"
    }

    sign_in("guest")
    for request in ["TARIFF 2026-01-01 1 00:00 1", "UNTARIFF 2026-01-01", "UNTARIFF 2026-01-02"] {
      expect send("guest", request) == "ERR denied"
    }

    expect send("guest", "TARIFFS") == "OK 1\ntariff 2026-01-01 0.00500 00:00 1.00000"
  })
}

test "a tariff may have 24 times of the longest prices, and no more" {
  with_server(() => {
    rates = List.filled_by(24, hour => "{hour.zero_pad(2)}:00 999.99999").join(" ")
    terms = "2026-01-01 999.99999 {rates}"
    expect send("family", "TARIFF {terms} 23:59 1") == "ERR syntax"
    expect ask("TARIFF {terms}") == [] and ask("TARIFFS") == ["tariff {terms}"]
  })
}

test "whatever fails, a confirmed tariff is kept, and so is a confirmed removal" {
  was: List<Text> = ["tariff 2026-01-01 1.00000 00:00 1.00000"]
  is_removal = each(false, true)
  with_server(() => {
    expect ask("TARIFF 2026-01-01 1 00:00 1") == []
    request = if is_removal { "UNTARIFF 2026-01-01" } else { "TARIFF 2026-01-01 2 00:00 2" }
    wanted: List<Text> = if is_removal { [] } else { ["tariff 2026-01-01 2.00000 00:00 2.00000"] }
    reply = simulate(() => send("family", request))
    close("family")
    sign_in("family")
    found = ask("TARIFFS")
    expect found == wanted or (reply != "OK 0" and found == was)
  })
}

test "a tariff that can't be saved isn't confirmed" {
  with_server(() => {
    set_disk_fault(:full)
    expect send("family", night_tariff) == "ERR down" and ask("TARIFFS") == []
  })
}

test "of two who remove a tariff at the same time, one is told that it's missing" {
  with_server(() => {
    expect ask(night_tariff) == [] and send("partner", "AUTH family-0123456789") == "OK 0"
    (first, second, _) = simulate(
      only: [],
      () => tasks.all(
        () => send("family", "UNTARIFF 2026-01-01"),
        () => send("partner", "UNTARIFF 2026-01-01"),
        () => send_levels(midnight, two_loads),
      ),
    )
    expect [first, second].sorted() == ["ERR missing", "OK 0"]
    expect ask("TARIFFS") == [] and ask("GROUPS").size == 2
  })
}

fn send_car_and_heater() {
  send_minutes(0, [(60, 100), (240, 7300), (780, 100), (420, 3100), (1381, 100)])
  expect ask("NAME 1 car") == [] and ask("NAME 2 heater") == [] and ask(night_tariff) == []
}

test "a car that charges at night is cheaper than a heater that uses less" {
  with_server(() => {
    send_car_and_heater()
    sign_in("guest")
    expect send("guest", "BILL 2026-01-01 2026-01-02").lines() == [
      "OK 7",
      "bill 2026-01-01 2026-01-02 measured 172800s of 172800s priced 2 of 2 days",
      "total 54600Wh 196560000J 11.19",
      "appliance 21000Wh 75600000J 5.96 heater",
      "appliance 28800Wh 103680000J 2.97 car",
      "background 4800Wh 17280000J 1.26",
      "unexplained 0Wh 0J 0.00",
      "standing 1.00",
    ]
  })
}

fn other_reports() -> List<List<Text>> {
  [ask("DAY 2026-01-01"), ask("RUNS 2026-01-02"), ask("GROUPS"), ask("NOW")]
}

test "each day is billed by its own tariff, or is free, and no other report changes" {
  with_server(() => {
    send_car_and_heater()
    before = other_reports()
    expect ask("TARIFF 2026-01-02 9 00:00 9") == []
    expect ask("TARIFF 2026-01-02 0.6 00:00 0.1 12:00 0.2") == []
    restart()
    expect ask("BILL 2026-01-01 2026-01-03") == [
      "bill 2026-01-01 2026-01-03 measured 172800s of 259200s priced 3 of 3 days",
      "total 54600Wh 196560000J 11.36",
      "appliance 21000Wh 75600000J 5.70 heater",
      "appliance 28800Wh 103680000J 2.97 car",
      "background 4800Wh 17280000J 0.99",
      "unexplained 0Wh 0J 0.00",
      "standing 1.70",
    ]

    expect ask("UNTARIFF 2026-01-01") == []
    expect ask("BILL 2026-01-01 2026-01-02") == [
      "bill 2026-01-01 2026-01-02 measured 172800s of 172800s priced 1 of 2 days",
      "total 54600Wh 196560000J 1.26",
      "appliance 21000Wh 75600000J 0.30 heater",
      "appliance 28800Wh 103680000J 0.00 car",
      "background 4800Wh 17280000J 0.36",
      "unexplained 0Wh 0J 0.00",
      "standing 0.60",
    ]
    expect other_reports() == before
  })
}

test "a bill's hundredths add up, and a tie is billed to the appliance that it's given to" {
  with_server(() => {
    heading = "bill 2026-01-01 2026-01-01 measured 4140s of 86400s priced 1 of 1 days"
    send_tens([100, 184, 100, 196, 100, 190, 100])
    expect ask("TARIFF 2026-01-01 0 00:00 0.4") == []
    expect ask("BILL 2026-01-01 2026-01-01") == [
      heading,
      "total 160Wh 576000J 0.06",
      "appliance 16Wh 57600J 0.01 #2",
      "appliance 14Wh 50400J 0.00 #1",
      "background 115Wh 414000J 0.05",
      "unexplained 15Wh 54000J 0.00",
      "standing 0.00",
    ]

    expect ask("NAME 1 freezer") == [] and ask("NAME 2 freezer") == []
    expect ask("BILL 2026-01-01 2026-01-01") == [
      heading,
      "total 160Wh 576000J 0.06",
      "appliance 45Wh 162000J 0.02 freezer",
      "background 115Wh 414000J 0.04",
      "unexplained 0Wh 0J 0.00",
      "standing 0.00",
    ]
  })
}

test "of appliances that cost the same, the one with more joules is first, and then by name" {
  with_server(() => {
    send_minutes(0, [(3, 0), (4, 1000), (3, 0), (8, 500), (3, 0), (3, 2000), (3, 0)])
    for request in ["NAME 1 école", "NAME 2 zoo", "NAME 3 oven"] { expect ask(request) == [] }
    expect ask("BILL 2026-01-01 2026-01-01")[2..5] == [
      "appliance 100Wh 360000J 0.00 oven",
      "appliance 67Wh 240000J 0.00 zoo",
      "appliance 66Wh 240000J 0.00 école",
    ]

    // The order goes by exact costs, which here are far below a hundredth.
    expect ask("TARIFF 2026-01-01 0 00:00 0.00001 00:04 0") == []
    expect ask("BILL 2026-01-01 2026-01-01")[2] == "appliance 66Wh 240000J 0.00 école"
  })
}

test "prices follow the house's clock when it changes" {
  (date, begins, hours, cost) =
    each(("2026-03-29", 1_774_742_400, 23, "6.70"), ("2026-10-25", 1_792_882_800, 25, "7.10"))
  with_server_in("Europe/London", () => {
    expect ask("TARIFF 2026-01-01 0 00:00 0.1 01:30 0.3") == []
    _ = send_levels(begins, [(60 * hours + 1, 1000)], interval: 60)
    expect ask("BILL {date} {date}")[..2] == [
      "bill {date} {date} measured {3600 * hours}s of {3600 * hours}s priced 1 of 1 days",
      "total {hours}000Wh {hours * 3_600_000}J {cost}",
    ]
  })
}

test "unmeasured days pay their standing charge, which is rounded once, for up to 366 days" {
  with_server(() => {
    expect ask("TARIFF 2026-01-01 0.005 00:00 1") == []
    for (to, days, cost) in [("2026-01-01", 1, "0.01"), ("2027-01-01", 366, "1.83")] {
      expect ask("BILL 2026-01-01 {to}") == [
        "bill 2026-01-01 {to} measured 0s of {86_400 * days}s priced {days} of {days} days",
        "total 0Wh 0J {cost}",
        "background 0Wh 0J 0.00",
        "unexplained 0Wh 0J 0.00",
        "standing {cost}",
      ]
    }

    for dates in ["2026-01-01 2027-01-02", "2026-01-02 2026-01-01", "0000-01-01 9999-12-31"] {
      expect send("family", "BILL {dates}") == "ERR range"
    }

    for dates in ["", "2026-01-01", "2026-01-01 2026-02-30", "2026-01-01 2026-01-01 2026-01-01"] {
      expect send("family", "BILL {dates}") == "ERR syntax"
    }
  })
}

test "a bill may be for the calendar's first or last days, or for one that the clocks skipped" {
  (from, to) =
    each(("0000-01-01", "0000-01-03"), ("9999-12-29", "9999-12-31"), ("2011-12-29", "2011-12-31"))
  with_server_in("Pacific/Apia", () => {
    expect ask("TARIFF 0000-01-01 1 00:00 1") == []
    expect ask("BILL {from} {to}")[1] == "total 0Wh 0J 3.00"
  })
}

test "a bill that's asked for as the tariff changes has the old one or the new one throughout" {
  with_server(() => {
    sign_in("guest")
    expect ask("TARIFF 2026-01-01 1 00:00 1") == []
    (bill, _) = simulate(
      only: [],
      () => tasks.all(
        () => send("guest", "BILL 2026-01-01 2026-01-10"),
        () => ask("TARIFF 2026-01-01 2 00:00 1"),
      ),
    )
    expect bill.ends_with("standing 10.00") or bill.ends_with("standing 20.00")
  })
}

const two_days = "BILL 2026-01-01 2026-01-02"
const heater_line = "appliance 21000Wh 75600000J 5.96 heater"
const car_line = "appliance 28800Wh 103680000J 2.97 car"

// The third to run has no name.
fn send_four_appliances() {
  send_minutes(0, [(60, 100), (240, 7300), (120, 100), (6, 2100), (54, 100), (6, 1100), (594, 100)])
  send_minutes(18 * 60, [(420, 3100), (1381, 100)])
  for request in ["NAME 1 car", "NAME 2 kettle", "NAME 4 heater", night_tariff] {
    expect ask(request) == []
  }
}

// Returns the lines between a bill's total and its background.
fn listed_by(request: Str) -> List<Text> {
  lines = ask(request)
  lines[2..lines.size - 3]
}

test "any reader's short bill has the dearest appliances, and one line for the rest" {
  appliances = [heater_line, car_line, "appliance 200Wh 720000J 0.06 kettle"]
  with_server(() => {
    send_four_appliances()
    sign_in("guest")
    for count, other in [
      "other 50100Wh 180360000J 9.02 appliances 4",
      "other 29100Wh 104760000J 3.06 appliances 3",
      "other 300Wh 1080000J 0.09 appliances 2",
      "other 100Wh 360000J 0.03 appliances 1",
    ] {
      top: List<Str> = [
        "bill 2026-01-01 2026-01-02 measured 172800s of 172800s priced 2 of 2 days",
        "total 54900Wh 197640000J 11.28",
      ]
      bottom = [
        other,
        "background 4800Wh 17280000J 1.26",
        "unexplained 0Wh 0J 0.00",
        "standing 1.00",
      ]
      lines = top + appliances[..count] + bottom
      expect send("guest", "{two_days} {count}") == "OK {count + 6}\n{lines.join("\n")}"
    }

    for count in ["4", "004", "999"] { expect ask("{two_days} {count}") == ask(two_days) }
  })
}

test "a short bill counts groups of one name once, and goes by energy when nothing is priced" {
  with_server(() => {
    send_four_appliances()
    expect ask("NAME 2 other") == [] and ask("NAME 3 other") == []
    expect listed_by("{two_days} 2")
      == [heater_line, car_line, "other 300Wh 1080000J 0.09 appliances 1"]
    expect listed_by("{two_days} 3")
      == [heater_line, car_line, "appliance 300Wh 1080000J 0.09 other"]

    expect ask("UNTARIFF 2026-01-01") == []
    expect listed_by("{two_days} 1")
      == ["appliance 28800Wh 103680000J 0.00 car", "other 21300Wh 76680000J 0.00 appliances 2"]
  })
}

test "a short bill shows a dear background and unexplained rest, and doesn't count them" {
  with_server(() => {
    send_minutes(0, [(10, 100), (10, 184), (10, 100), (10, 196), (40, 100), (1360, 190), (3, 100)])
    expect ask("TARIFF 2026-01-01 0 00:00 5") == []
    expect ask("BILL 2026-01-01 2026-01-01 1") == [
      "bill 2026-01-01 2026-01-01 measured 86400s of 86400s priced 1 of 1 days",
      "total 4470Wh 16092000J 22.35",
      "appliance 16Wh 57600J 0.08 #2",
      "other 14Wh 50400J 0.07 appliances 1",
      "background 2400Wh 8640000J 12.00",
      "unexplained 2040Wh 7344000J 10.20",
      "standing 0.00",
    ]
  })
}

test "a bill's count is one to three digits, and is checked before the range of its dates" {
  one_day = "BILL 2026-01-01 2026-01-01"
  with_server(() => {
    for count in ["-1", "+1", "1.0", "1_0", "1000", "0001", "all", "1 2", "٣"] {
      expect send("family", "{one_day} {count}") == "ERR syntax"
    }

    for dates in ["2026-01-02 2026-01-01", "2026-01-01 2027-01-02"] {
      expect send("family", "BILL {dates} 1") == "ERR range"
      for count in ["x", "1 2"] {
        expect send("family", "BILL {dates} {count}") == "ERR syntax"
      }
    }

    expect send("family", "BILL 2026-01-01 1") == "ERR syntax"
    expect ask("{one_day} 0") == ask(one_day) and ask(one_day).size == 5
  })
}

test "other has its lines' watt-hours, even when they were all rounded the same way" {
  with_server(() => {
    // Each run ends on half a watt-hour, so every second one is rounded up.
    send_tens([0, 603, 0, 105, 0, 903, 0, 153, 0, 1203, 0, 201, 0])
    expect listed_by(two_days)[3..] == [
      "appliance 34Wh 120600J 0.00 #6",
      "appliance 26Wh 91800J 0.00 #4",
      "appliance 18Wh 63000J 0.00 #2",
    ]
    expect listed_by("{two_days} 3")[3..] == ["other 78Wh 275400J 0.00 appliances 3"]
  })
}

test "other is never a hundredth from its exact cost, though the sum of its lines' costs is" {
  with_server(() => {
    // Five appliances use 60 Wh each, which costs 0.004.
    send_minutes(0, [(3, 0)])
    for i, minutes in [3, 4, 5, 6, 10] {
      send_minutes(3 + 15 * i, [(minutes, 3600 / minutes), (15 - minutes, 0)])
    }

    expect ask("TARIFF 2026-01-01 0 00:00 0.06667") == []
    expect listed_by(two_days).map(line => line.contains(" 0.01 "))
      == [true, true, false, false, false]
    expect ask("{two_days} 2")[1..5] == [
      "total 300Wh 1080000J 0.02",
      "appliance 60Wh 216000J 0.01 #1",
      "appliance 60Wh 216000J 0.00 #2",
      "other 180Wh 648000J 0.01 appliances 3",
    ]
  })
}
