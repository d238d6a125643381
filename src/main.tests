// These tests run the real main on a simulated network, disk and clock. The clock starts on
// 2027-03-01, at 09:00 UTC.
import server/scenarios { power_loss, set_disk_fault, start, udp_connect_to, write_bytes }

with scenarios

const monitor_token = "monitor-0123456789"
const midnight = 1_803_772_800  // 2027-02-28, in UTC

fn with_server(scenario: fn()) {
  settings = ["--monitor", "127.0.0.1:8090", "MONITOR_TOKEN={monitor_token}"]
  scenarios.run(main, settings: settings.map(each => each[..]), () => {
    udp_connect_to("monitor", 8090)
    scenario()
  })
}

// Sends a line from the named client. Returns the reply, which is empty if there wasn't one.
fn send(client: Str, line: Str) -> Text {
  write_bytes(client, "{line}\n", 5s).bytes().utf8_lossy().trim_end()
}

fn send_readings(readings: Str) -> Text { send("monitor", "{monitor_token} {readings}") }

test "repeated and late readings are confirmed, but not added" {
  with_server(() => {
    expect send_readings("{midnight + 20} 100 {midnight} 100") == "OK 2 {midnight + 20}"
    expect send_readings("{midnight + 10} 999") == "OK 0 {midnight + 20}"
    expect send_readings("{midnight + 20} 100 {midnight + 30} 5") == "OK 1 {midnight + 30}"
  })
}

test "a datagram with any bad reading is refused whole" {
  with_server(() => {
    for bad in ["{midnight}", "{midnight} 1.5", "noon 5", "{midnight} 99999999999999999999"] {
      expect send_readings("{midnight} 1 {bad}") == "ERR syntax"
    }

    expect send_readings("") == "ERR syntax"
    expect send_readings("{midnight} 1 {midnight + 1} -1") == "ERR range"
    expect send_readings("{midnight} 100001") == "ERR range"
    expect send_readings("12 100") == "ERR clock"
    expect send_readings("{midnight + 34 * 3600} 100") == "ERR clock"
    expect send_readings("{midnight} 100000") == "OK 1 {midnight}"
  })
}

test "a datagram without the monitor's token gets no reply, and adds nothing" {
  with_server(() => {
    for token in ["", "monitor", "{monitor_token}x"] {
      expect send("monitor", "{token} {midnight} 100") == ""
    }

    expect send_readings("{midnight} 100") == "OK 1 {midnight}"
  })
}

test "a reading is confirmed only once it's on disk" {
  with_server(() => {
    set_disk_fault(:full)
    expect send_readings("{midnight} 100") == "ERR down"
    set_disk_fault(:ok)
    expect send_readings("{midnight} 100") == "OK 1 {midnight}"

    power_loss()
    start([])
    expect send_readings("{midnight} 100") == "OK 0 {midnight}"
  })
}
