// The helpers that the tests in scenes/ share. They run the real main on a simulated network, disk
// and clock. The clock starts on 2027-03-01, at 09:00 UTC.
import time
import server/scenarios { close, power_loss, start, udp_connect_to, write_bytes }

with scenarios

pub const monitor_token = "monitor-0123456789"
pub const midnight = 1_767_225_600  // 2026-01-01, in UTC
pub const night_tariff = "TARIFF 2026-01-01 0.5 00:30 0.075 04:30 0.30"

pub fn with_server_in(zone_name: Str, scenario: fn()) {
  monitor = "MONITOR_TOKEN={monitor_token}"
  tokens = "TOKENS=family:family-0123456789,guest:guest-0123456789"
  scenarios.run(
    main,
    settings: [
      "--listen",
      "127.0.0.1:8090",
      "--monitor",
      "127.0.0.1:8091",
      "--zone",
      zone_name,
      monitor,
      tokens,
    ],
    () => {
      udp_connect_to("monitor", 8091)
      sign_in("family")
      scenario()
    },
  )
}

pub fn with_server(scenario: fn()) { with_server_in("UTC", scenario) }

// Sends a line from the named client. Returns the reply, which is empty if there wasn't one.
pub fn send(client: Str, line: Str) -> Text {
  write_bytes(client, "{line}\n", 5s).bytes().utf8_lossy().trim_end()
}

pub fn sign_in(name: Str) { expect send(name, "AUTH {name}-0123456789") == "OK 0" }

pub fn restart() {
  power_loss()
  start([])
  close("family")
  sign_in("family")
}

// Returns the lines of a listing, after checking that its first line counts them.
pub fn ask(request: Str) -> List<Text> {
  reply = send("family", request)
  lines = reply.lines()
  expect lines.first() == "OK {lines.size - 1}"
  lines[1..].map(line => "{line}")
}

pub fn send_readings(readings: Str) -> Text { send("monitor", "{monitor_token} {readings}") }

// Returns the seconds since 1970 of a time such as "00:10" or "2026-03-29 23:15:40 +01:00". Unless
// it says otherwise, it's on 2026-01-01 and in UTC.
pub fn at(text: Str) -> Int {
  (date, clock, offset) = match text.words().list() {
    [clock] => ("2026-01-01", clock, "Z")
    [date, clock] => (date, clock, "Z")
    [date, clock, offset] => (date, clock, offset)
    else => panic("a time has one to three words")
  }

  seconds = if clock.size == 5 { ":00" } else { "" }
  time.parse("{date}T{clock}{seconds}{offset}")?.seconds() else panic("a test's times are valid")
}

// Sends a reading every `interval` seconds, with the power that `watts_at` gives for its time.
pub fn send_series(from: Str, through: Str, interval: Int, watts_at: fn(Int) -> Int) {
  var readings = List<Text>()
  for now in at(from)..=at(through) by interval { readings.push("{now} {watts_at(now)}") }
  expect not readings.is_empty()
  for batch in readings.chunks(400) { expect send_readings(batch.join(" ")).starts_with("OK") }
}

// Sends each level's watts from its time until the next one's. The last reading is at `through`.
pub fn send_power(levels: [(Text, Int)], through: Str, interval: Int = 60) {
  starts = levels.map(level => at(level.0))
  expect (starts + [at(through)]).is_sorted()
  send_series(
    levels[0].0,
    through,
    interval,
    now => levels[starts.count(each => each <= now) - 1].1,
  )
}

// Makes two groups, of 1,000 W and 1,100 W. The next reading is due at 00:08.
pub fn send_two_loads() {
  send_power(
    [("00:00", 0), ("00:01", 1000), ("00:04", 0), ("00:05", 1100), ("00:07", 0)],
    through: "00:07:40",
    interval: 20,
  )
}

// Sends a reading each minute: the first power from 00:00, the second from 00:10, and so on.
pub fn send_tens(powers: [Int]) {
  readings = List.filled_by(10 * powers.size, i => "{midnight + 60 * i} {powers[i / 10]}")
  expect send_readings(readings.join(" ")).starts_with("OK")
}

// Sends a reading each minute, as the power sinks by 5 W a minute, which is too slow to make a
// step.
pub fn send_sinking(first: (Str, Int), last: (Str, Int)) {
  start = at(first.0)
  expect last.1 == first.1 - 5 * (at(last.0) - start) / 60
  send_series(first.0, last.0, 60, now => first.1 - 5 * (now - start) / 60)
}
