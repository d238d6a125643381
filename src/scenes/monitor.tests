// The monitor's datagrams: which are accepted, and that what's confirmed is saved.
import server/scenarios {
  checkpoint, close, power_loss, set_disk_fault, start, write_bytes, write_bytes_until,
}
import ../main { ask, midnight, monitor_token, send, send_readings, sign_in, with_server }

with scenarios

test "repeated and late readings are confirmed, but not added" {
  with_server(() => {
    expect send_readings("{midnight + 20} 100 {midnight} 100") == "OK 2 {midnight + 20}"
    expect send_readings("{midnight + 10} 999") == "OK 0 {midnight + 20}"
    expect send_readings("{midnight + 20} 100 {midnight + 30} 5") == "OK 1 {midnight + 30}"
  })
}

test "of a datagram's readings with one time, the first counts" {
  with_server(() => {
    expect send_readings("1767225660 0 1767225600 600 1767225600 900") == "OK 2 1767225660"
    expect ask("DAY 2026-01-01")[1] == "total 10Wh 36000J"
  })
}

test "a datagram with any bad reading is refused whole" {
  with_server(() => {
    for bad in ["{midnight}", "{midnight} 1.5", "noon 5", "{midnight} 99999999999999999999"] {
      expect send_readings("{midnight} 1 {bad}") == "ERR syntax"
    }

    expect send_readings("") == "ERR syntax"
    expect send_readings("{midnight} 1 {midnight + 1} -1") == "ERR range"
    expect send_readings("{midnight} 100001") == "ERR range"
    expect send_readings("12 100") == "ERR clock"
    expect send_readings("{checkpoint().at / 1000 + 3600} 100") == "ERR clock"
    expect send_readings("{midnight} 100000") == "OK 1 {midnight}"
  })
}

test "a reading may be five minutes ahead of the clock, and no more" {
  with_server(() => {
    expect send_readings("{checkpoint().at / 1000 + 302} 100") == "ERR clock"
    limit = checkpoint().at / 1000 + 300
    expect send_readings("{limit} 100") == "OK 1 {limit}"
  })
}

test "a datagram that's too long gets no reply, and none of it is added" {
  with_server(() => {
    datagram = "{monitor_token} {midnight} 100"
    expect send("monitor", datagram.pad_end(8192)) == ""  // The newline makes it 8,193 bytes.
    expect send("monitor", datagram.pad_end(8191)) == "OK 1 {midnight}"
  })
}

test "a datagram without the monitor's token gets no reply, and adds nothing" {
  with_server(() => {
    for token in ["", "monitor", "{monitor_token}x"] {
      expect send("monitor", "{token} {midnight} 100") == ""
    }

    expect send_readings("{midnight} 100") == "OK 1 {midnight}"
  })
}

test "a reading is confirmed only once it's on disk" {
  with_server(() => {
    set_disk_fault(:full)
    for _ in 0..2 { expect send_readings("{midnight} 100") == "ERR down" }
    set_disk_fault(:ok)
    expect send_readings("{midnight} 100") == "OK 1 {midnight}"

    power_loss()
    start([])
    expect send_readings("{midnight} 100") == "OK 0 {midnight}"
  })
}

test "datagrams that arrive during a slow save are saved and answered in order" {
  with_server(() => {
    set_disk_fault(:slow(2s))
    for i in 0..3 {
      _ = write_bytes("monitor", "{monitor_token} {midnight + i} 100", 1ms)
    }

    replies =
      write_bytes_until("monitor", "", 30s, reply => reply.bytes().count(c => c == '\n') == 3)
    expect replies.bytes() == "OK 1 {midnight}\nOK 1 {midnight + 1}\nOK 1 {midnight + 2}\n"
  })
}

test "whatever fails, a confirmed reading is kept, and one that's sent again counts once" {
  with_server(() => {
    _ = send_readings("{midnight} 360")
    reply = simulate(() => send_readings("{midnight + 10} 720 {midnight + 20} 0"))
    close("family")
    sign_in("family")
    if reply.starts_with("OK") { expect ask("DAY 2026-01-01")[1] == "total 3Wh 10800J" }

    // A datagram that the network repeated has left another reply.
    while not write_bytes("monitor", "", 1s).bytes().is_empty() {}
    expect send_readings("{midnight + 10} 720 {midnight + 20} 0").starts_with("OK")
    expect ask("DAY 2026-01-01")[1] == "total 3Wh 10800J"
  })
}
