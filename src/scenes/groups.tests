// Grouping runs, naming the groups, and whose run a tie is.
import tasks
import server/scenarios { close, set_disk_fault, wait, write_bytes }
import ../main { ask, restart, send, send_power, send_tens, send_two_loads, sign_in, with_server }

with scenarios

fn names() -> List<Text> {
  ask("GROUPS").map(line => line.words().list()[7..].join(" "))
}

fn send_kettle() {
  send_power([("00:00", 100), ("00:10", 2100), ("00:13", 100)], through: "00:15")
}

fn last_run() -> Text { ask("RUNS 2026-01-01").last() else "" }

test "similar runs are grouped, and one that fits two groups equally well is unassigned" {
  with_server(() => {
    send_power(
      [
        ("00:00", 0),
        ("00:01", 1000),
        ("00:04", 0),
        ("00:05", 1100),
        ("00:07", 0),
        ("00:08", 1050),
        ("00:09", 0),
        ("00:10", 1010),
        ("00:13", 0),
      ],
      through: "00:13:40",
      interval: 20,
    )
    expect ask("GROUPS")
      == ["group 1 1005W runs 2 usually 180s #1", "group 2 1100W runs 1 usually 120s #2"]
    expect ask("RUNS 2026-01-01") == [
      "run 2026-01-01T00:01:00+00:00 180s 1000W #1",
      "run 2026-01-01T00:05:00+00:00 120s 1100W #2",
      "run 2026-01-01T00:08:00+00:00 60s 1050W ?",
      "run 2026-01-01T00:10:00+00:00 180s 1010W #1",
    ]
    expect ask("RUNS 2025-12-31") == [] and ask("RUNS") == []
  })
}

test "the family names groups, and a guest can only read" {
  with_server(() => {
    send_two_loads()
    expect ask("NAME 1  Électric   Kettle\r") == [] and ask("NAME #2 iron") == []
    expect ask("RUNS 2026-01-01")[0].ends_with("1000W électric kettle")

    sign_in("guest")
    for request in ["NAME 1 mine", "UNNAME 1"] { expect send("guest", request) == "ERR denied" }
    expect send("guest", "GROUPS").ends_with("iron")
    expect ask("UNNAME 2") == [] and names() == ["électric kettle", "#2"]
  })
}

test "a name has to be printable and unlike a report's own marks, and its group has to exist" {
  with_server(() => {
    send_two_loads()
    for name in ["", "#2", "?", "a\u{1b}[2J", "a\u{2028}b", "x".repeat(101)] {
      expect send("family", "NAME 1 {name}") == "ERR syntax"
    }

    for id in [-1, 0, 3] { expect send("family", "NAME {id} kettle") == "ERR missing" }
    expect send("family", "UNNAME 1 2") == "ERR syntax" and names() == ["#1", "#2"]
  })
}

test "a name is saved in lower case, with one spelling of ss and of sigma" {
  with_server(() => {
    send_kettle()
    expect ask("NAME 1 Straße") == []
    expect ask("GROUPS") == ["group 1 2000W runs 1 usually 180s strasse"]
    for name in ["ΦΩΣ", "φως"] { expect ask("NAME 1 {name}") == [] and names() == ["φωσ"] }
  })
}

test "a name may have 100 bytes, and no more" {
  with_server(() => {
    longest = "\u{e9}".repeat(50)
    send_kettle()
    expect ask("NAME 1 {longest}") == []
    expect send("family", "NAME 1 {longest}x") == "ERR syntax" and names() == [longest]
  })
}

test "a name is the same whichever kind of space it's typed with" {
  space = each("\u{a0}", "\u{3000}", " \u{202f}")
  with_server(() => {
    send_two_loads()
    expect ask("NAME 1 washing machine") == [] and ask("NAME 2 washing{space}machine") == []
    expect names() == ["washing machine", "washing machine"]
  })
}

test "a name can't look empty, or hide a report's mark behind something invisible" {
  name = each("\u{200b}", "\u{200b}#2", "\u{feff}?")
  with_server(() => {
    send_two_loads()
    expect send("family", "NAME 1 {name}") == "ERR syntax"
  })
}

test "a name and a run that reach one group at the same time are both kept" {
  with_server(() => {
    send_two_loads()
    _ = simulate(
      only: [],
      () => tasks.all(
        () => ask("NAME 1 kettle"),
        () => send_power(
          [("00:08", 0), ("00:09", 1000), ("00:12", 0), ("00:13", 1100), ("00:15", 0)],
          through: "00:15:40",
          interval: 20,
        ),
      ),
    )
    expect ask("GROUPS")[0] == "group 1 1000W runs 2 usually 180s kettle"
  })
}

test "whatever fails, a confirmed name is kept" {
  with_server(() => {
    send_two_loads()
    reply = simulate(() => send("family", "NAME 1 kettle"))
    close("family")
    sign_in("family")
    found = names()  // An unconfirmed name may still be on its way to the disk, so ask just once.
    expect found == ["kettle", "#2"] or (reply != "OK 0" and found == ["#1", "#2"])
  })
}

test "a name whose sender has gone is shown once it's saved, and not before" {
  with_server(() => {
    send_two_loads()
    set_disk_fault(:slow(2s))
    expect write_bytes("family", "NAME 1 kettle\n", 100ms).bytes().is_empty()
    close("family")
    sign_in("family")
    expect names() == ["#1", "#2"]
    wait(10s)
    expect names() == ["kettle", "#2"]
  })
}

test "a run between two groups that already have one name is that appliance's" {
  with_server(() => {
    send_two_loads()
    expect ask("NAME 1 oven") == [] and ask("NAME 2 Oven") == []
    send_power([("00:08", 1050), ("00:09", 0)], through: "00:09:40", interval: 20)
    expect ask("RUNS 2026-01-01")[2].ends_with("1050W oven")
  })
}

test "a run that fits two groups equally well is an appliance's for as long as both have its name" {
  with_server(() => {
    run = "run 2026-01-01T00:50:00+00:00 600s 90W"
    send_tens([100, 184, 100, 196, 100, 190, 100])
    expect last_run() == "{run} ?"
    expect ask("NAME 1 freezer") == [] and last_run() == "{run} ?"
    expect ask("NAME 2 freezer") == [] and last_run() == "{run} freezer"

    restart()
    expect last_run() == "{run} freezer"
    expect ask("DAY 2026-01-01")[2..]
      == ["appliance 45Wh 162000J freezer", "background 115Wh 414000J 100W", "unexplained 0Wh 0J"]
    expect ask("GROUPS")
      == ["group 1 84W runs 1 usually 600s freezer", "group 2 96W runs 1 usually 600s freezer"]

    expect ask("UNNAME 2") == [] and last_run() == "{run} ?"
    expect ask("DAY 2026-01-01").last() == "unexplained 15Wh 54000J"
  })
}

test "a tie is an appliance's only once the groups of both its steps have that name" {
  last_named = each(1, 2, 3)
  with_server(() => {
    run = "run 2026-01-01T01:10:00+00:00 600s 90W"
    send_tens([100, 184, 100, 196, 100, 212, 100, 204, 114])
    for id in 1..=3 {
      if id != last_named { expect ask("NAME {id} freezer") == [] }
    }

    expect last_run() == "{run} ?"
    expect ask("NAME {last_named} freezer") == [] and last_run() == "{run} freezer"
  })
}

test "giving two groups one name by mistake can be undone, though a run ended meanwhile" {
  with_server(() => {
    run = "run 2026-01-01T00:50:00+00:00 600s 90W"
    send_tens([100, 184, 100, 196, 100])
    expect ask("NAME 1 freezer") == [] and ask("NAME 2 freezer") == []
    send_power([("00:50", 190)], through: "00:59")
    expect ask("NOW")[1..] == ["running 2026-01-01T00:50:00+00:00 540s 90W limit 21600s freezer"]

    send_power([("01:00", 100)], through: "01:09")
    expect last_run() == "{run} freezer"
    expect ask("GROUPS")
      == ["group 1 84W runs 1 usually 600s freezer", "group 2 96W runs 1 usually 600s freezer"]

    expect ask("NAME 2 fridge") == [] and last_run() == "{run} ?"
    restart()
    expect last_run() == "{run} ?" and ask("DAY 2026-01-01").last() == "unexplained 15Wh 54000J"
  })
}
