// Bills that list only the dearest appliances.
import server/scenarios
import ../main { ask, night_tariff, send, send_power, send_tens, sign_in, with_server }

with scenarios

const two_days = "BILL 2026-01-01 2026-01-02"
const heater_line = "appliance 21000Wh 75600000J 5.96 heater"
const car_line = "appliance 28800Wh 103680000J 2.97 car"

// The third to run has no name.
fn send_four_appliances() {
  send_power(
    [
      ("00:00", 100),
      ("01:00", 7300),
      ("05:00", 100),
      ("07:00", 2100),
      ("07:06", 100),
      ("08:00", 1100),
      ("08:06", 100),
    ],
    through: "17:59",
  )
  send_power([("18:00", 3100), ("2026-01-02 01:00", 100)], through: "2026-01-03 00:00")
  for request in ["NAME 1 car", "NAME 2 kettle", "NAME 4 heater", night_tariff] {
    expect ask(request) == []
  }
}

// Returns the lines between a bill's total and its background.
fn listed_by(request: Str) -> List<Text> {
  lines = ask(request)
  lines[2..lines.size - 3]
}

test "any reader's short bill has the dearest appliances, and one line for the rest" {
  appliances = [heater_line, car_line, "appliance 200Wh 720000J 0.06 kettle"]
  with_server(() => {
    send_four_appliances()
    sign_in("guest")
    for count, other in [
      "other 50100Wh 180360000J 9.02 appliances 4",
      "other 29100Wh 104760000J 3.06 appliances 3",
      "other 300Wh 1080000J 0.09 appliances 2",
      "other 100Wh 360000J 0.03 appliances 1",
    ] {
      top: List<Str> = [
        "bill 2026-01-01 2026-01-02 measured 172800s of 172800s priced 2 of 2 days",
        "total 54900Wh 197640000J 11.28",
      ]
      bottom = [
        other,
        "background 4800Wh 17280000J 1.26",
        "unexplained 0Wh 0J 0.00",
        "standing 1.00",
      ]
      lines = top + appliances[..count] + bottom
      expect send("guest", "{two_days} {count}") == "OK {count + 6}\n{lines.join("\n")}"
    }

    for count in ["4", "004", "999"] { expect ask("{two_days} {count}") == ask(two_days) }
  })
}

test "a short bill counts groups of one name once, and goes by energy when nothing is priced" {
  with_server(() => {
    send_four_appliances()
    expect ask("NAME 2 other") == [] and ask("NAME 3 other") == []
    expect listed_by("{two_days} 2")
      == [heater_line, car_line, "other 300Wh 1080000J 0.09 appliances 1"]
    expect listed_by("{two_days} 3")
      == [heater_line, car_line, "appliance 300Wh 1080000J 0.09 other"]

    expect ask("UNTARIFF 2026-01-01") == []
    expect listed_by("{two_days} 1")
      == ["appliance 28800Wh 103680000J 0.00 car", "other 21300Wh 76680000J 0.00 appliances 2"]
  })
}

test "a short bill shows a dear background and unexplained rest, and doesn't count them" {
  with_server(() => {
    send_power(
      [
        ("00:00", 100),
        ("00:10", 184),
        ("00:20", 100),
        ("00:30", 196),
        ("00:40", 100),
        ("01:20", 190),
        ("2026-01-02 00:00", 100),
      ],
      through: "2026-01-02 00:02",
    )
    expect ask("TARIFF 2026-01-01 0 00:00 5") == []
    expect ask("BILL 2026-01-01 2026-01-01 1") == [
      "bill 2026-01-01 2026-01-01 measured 86400s of 86400s priced 1 of 1 days",
      "total 4470Wh 16092000J 22.35",
      "appliance 16Wh 57600J 0.08 #2",
      "other 14Wh 50400J 0.07 appliances 1",
      "background 2400Wh 8640000J 12.00",
      "unexplained 2040Wh 7344000J 10.20",
      "standing 0.00",
    ]
  })
}

test "a bill's count is one to three digits, and is checked before the range of its dates" {
  one_day = "BILL 2026-01-01 2026-01-01"
  with_server(() => {
    for count in ["-1", "+1", "1.0", "1_0", "1000", "0001", "all", "1 2", "٣"] {
      expect send("family", "{one_day} {count}") == "ERR syntax"
    }

    for dates in ["2026-01-02 2026-01-01", "2026-01-01 2027-01-02"] {
      expect send("family", "BILL {dates} 1") == "ERR range"
      for count in ["x", "1 2"] {
        expect send("family", "BILL {dates} {count}") == "ERR syntax"
      }
    }

    expect send("family", "BILL 2026-01-01 1") == "ERR syntax"
    expect ask("{one_day} 0") == ask(one_day) and ask(one_day).size == 5
  })
}

test "other has its lines' watt-hours, even when they were all rounded the same way" {
  with_server(() => {
    // Each run ends on half a watt-hour, so every second one is rounded up.
    send_tens([0, 603, 0, 105, 0, 903, 0, 153, 0, 1203, 0, 201, 0])
    expect listed_by(two_days)[3..] == [
      "appliance 34Wh 120600J 0.00 #6",
      "appliance 26Wh 91800J 0.00 #4",
      "appliance 18Wh 63000J 0.00 #2",
    ]
    expect listed_by("{two_days} 3")[3..] == ["other 78Wh 275400J 0.00 appliances 3"]
  })
}

test "other is never a hundredth from its exact cost, though the sum of its lines' costs is" {
  with_server(() => {
    // Five appliances use 60 Wh each, which costs 0.004.
    send_power([("00:00", 0)], through: "00:02")
    send_power([("00:03", 1200), ("00:06", 0)], through: "00:17")
    send_power([("00:18", 900), ("00:22", 0)], through: "00:32")
    send_power([("00:33", 720), ("00:38", 0)], through: "00:47")
    send_power([("00:48", 600), ("00:54", 0)], through: "01:02")
    send_power([("01:03", 360), ("01:13", 0)], through: "01:17")

    expect ask("TARIFF 2026-01-01 0 00:00 0.06667") == []
    expect listed_by(two_days).map(line => line.contains(" 0.01 "))
      == [true, true, false, false, false]
    expect ask("{two_days} 2")[1..5] == [
      "total 300Wh 1080000J 0.02",
      "appliance 60Wh 216000J 0.01 #1",
      "appliance 60Wh 216000J 0.00 #2",
      "other 180Wh 648000J 0.01 appliances 3",
    ]
  })
}
