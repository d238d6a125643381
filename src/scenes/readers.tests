// Readers' connections: signing in, bad lines, idling and shutdowns.
import server/scenarios { checkpoint, send_sigterm, wait, write_bytes }
import ../main { ask, midnight, monitor_token, send, send_two_loads, sign_in, with_server }

with scenarios

test "nothing is answered without a reader's token" {
  with_server(() => {
    for i, first in ["DAY", "AUTH", "AUTH family", "AUTH {monitor_token}"] {
      reply = write_bytes("stranger-{i}", "{first}\nDAY\n", 1s)
      expect reply.bytes() == "ERR auth\n" and reply.is_closed()
    }

    expect send("monitor", "family-0123456789 {midnight} 100") == ""
  })
}

test "a stranger is sent the same whatever is saved, and changes nothing" {
  has_readings = each(false, true)
  with_server(() => {
    if has_readings { send_two_loads() }
    if has_readings { expect ask("TARIFF 2026-01-01 1 00:00 1") == [] }
    requests = "NOW\nGROUPS\nDAY 2026-01-01\nRUNS 2026-01-01\nNAME 1 mine\nNAME 9 mine\n"
      + "BILL 2026-01-01 2026-01-01\nTARIFFS\nTARIFF 2026-01-02 1 00:00 1\nUNTARIFF 2026-01-01\n"
    before = [ask("NOW"), ask("GROUPS"), ask("TARIFFS")]
    for i, first in ["", "\n", "AUTH family-012345678\n", "AUTH family-0123456789 x\n"] {
      reply = write_bytes("stranger-{i}", "{first}{requests}", 1s)
      expect reply.bytes() == "ERR auth\n" and reply.is_closed()
    }

    for rest in ["", "nonsense", "{midnight} 1", "{midnight + 9000} 1", "{midnight} -1"] {
      expect send("monitor", "monitor-012345678 {rest}") == ""
    }

    expect [ask("NOW"), ask("GROUPS"), ask("TARIFFS")] == before
  })
}

test "a bad argument is rejected, and an unknown or overlong line closes the connection" {
  with_server(() => {
    expect send("family", "DAY 2027-02-30") == "ERR syntax"
    reply = write_bytes("family", "HELLO\nDAY\n", 1s)
    expect reply.bytes() == "ERR unknown\n" and reply.is_closed()

    sign_in("family")
    expect send("family", "DAY {"9".repeat(600)}") == "ERR long"
  })
}

test "a connection is closed after five idle minutes" {
  with_server(() => {
    wait(295s)
    expect not write_bytes("family", "", 1s).is_closed()
    wait(10s)
    expect write_bytes("family", "", 1s).is_closed()
  })
}

test "a shutdown doesn't wait for an idle reader or for the monitor" {
  with_server(() => {
    since = checkpoint()
    send_sigterm()
    expect since.exit_codes() == [0] and checkpoint().at - since.at < 1000
  })
}

test "a shutdown doesn't wait for a client that hasn't signed in" {
  with_server(() => {
    _ = write_bytes("stranger", "", 1s)
    since = checkpoint()
    send_sigterm()
    expect since.exit_codes() == [0] and checkpoint().at - since.at < 1000
  })
}
