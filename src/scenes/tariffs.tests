// Setting, listing and removing tariffs.
import tasks
import server/scenarios { close, set_disk_fault }
import ../main { ask, night_tariff, restart, send, send_two_loads, sign_in, with_server }

with scenarios

test "a tariff replaces any of its date, survives a restart, and can be removed once" {
  with_server(() => {
    first = "tariff 2026-01-01 0.50000 00:30 0.07500 04:30 0.30000"
    second = "tariff 2026-01-02 0.60000 00:00 0.10000 12:00 0.20000"
    expect ask("TARIFFS") == [] and ask("TARIFF 2026-01-02 9 00:00 9") == []
    expect ask(night_tariff) == [] and ask("TARIFF 2026-01-02 0.6 00:00 0.1 12:00 0.2") == []
    restart()
    expect ask("TARIFFS") == [first, second]

    expect ask("UNTARIFF 2026-01-01") == []
    restart()
    expect ask("TARIFFS") == [second] and send("family", "UNTARIFF 2026-01-01") == "ERR missing"
  })
}

test "tariffs are listed by date, from the calendar's first day to its last" {
  with_server(() => {
    dates = ["2026-10-02", "9999-12-31", "1969-12-31", "0000-01-01", "2026-02-10", "0256-01-01"]
    for date in dates { expect ask("TARIFF {date} 0 00:00 0") == [] }
    expect ask("TARIFFS") == dates.sorted().map(date => "tariff {date} 0.00000 00:00 0.00000")
  })
}

test "a malformed tariff, or a guest's, is refused and changes nothing" {
  with_server(() => {
    expect ask("TARIFF 2026-01-01 0.005 00:00 1") == []
    for terms in [
      "",
      "0.5",
      "0.5 00:00",
      "0.5 24:00 1",
      "0.5 7:00 1",
      "0.5 07:00 1 07:00 2",
      "0.5 07:00 1 06:00 2",
      "0.5 00:00 -1",
      "0.5 00:00 .3",
      "0.5 00:00 1.",
      "0.5 00:00 0.123456",
      "1000 00:00 1",
    ] {
      expect send("family", "TARIFF 2026-01-01 {terms}") == "ERR syntax"
    }

    for request in [
      "TARIFF",
      "TARIFF 1 00:00 1",
      "UNTARIFF",
      "UNTARIFF 2026-01-01 1",
      "TARIFFS 1",
    ] {
      expect send("family", request) == "ERR syntax"
    }

    sign_in("guest")
    for request in ["TARIFF 2026-01-01 1 00:00 1", "UNTARIFF 2026-01-01", "UNTARIFF 2026-01-02"] {
      expect send("guest", request) == "ERR denied"
    }

    expect send("guest", "TARIFF 2026-01-01 0 24:00 1") == "ERR syntax"
    expect send("guest", "TARIFFS") == "OK 1\ntariff 2026-01-01 0.00500 00:00 1.00000"
  })
}

test "a tariff may have 24 times of the longest prices, and no more" {
  with_server(() => {
    rates = List.filled_by(24, hour => "{hour.zero_pad(2)}:00 999.99999").join(" ")
    terms = "2026-01-01 999.99999 {rates}"
    expect send("family", "TARIFF {terms} 23:59 1") == "ERR syntax"
    expect ask("TARIFF {terms}") == [] and ask("TARIFFS") == ["tariff {terms}"]
  })
}

test "whatever fails, a confirmed tariff is kept, and so is a confirmed removal" {
  was: List<Text> = ["tariff 2026-01-01 1.00000 00:00 1.00000"]
  is_removal = each(false, true)
  with_server(() => {
    expect ask("TARIFF 2026-01-01 1 00:00 1") == []
    request = if is_removal { "UNTARIFF 2026-01-01" } else { "TARIFF 2026-01-01 2 00:00 2" }
    wanted: List<Text> = if is_removal { [] } else { ["tariff 2026-01-01 2.00000 00:00 2.00000"] }
    reply = simulate(() => send("family", request))
    close("family")
    sign_in("family")
    found = ask("TARIFFS")
    expect found == wanted or (reply != "OK 0" and found == was)
  })
}

test "a tariff that can't be saved isn't confirmed" {
  with_server(() => {
    set_disk_fault(:full)
    expect send("family", night_tariff) == "ERR down" and ask("TARIFFS") == []
  })
}

test "of two who remove a tariff at the same time, one is told that it's missing" {
  with_server(() => {
    expect ask(night_tariff) == [] and send("partner", "AUTH family-0123456789") == "OK 0"
    (first, second, _) = simulate(
      only: [],
      () => tasks.all(
        () => send("family", "UNTARIFF 2026-01-01"),
        () => send("partner", "UNTARIFF 2026-01-01"),
        () => send_two_loads(),
      ),
    )
    expect [first, second].sorted() == ["ERR missing", "OK 0"]
    expect ask("TARIFFS") == [] and ask("GROUPS").size == 2
  })
}
