// Receives the monitor's datagrams, which look like `TOKEN TIME WATTS [TIME WATTS]...`.
import keys
import net
import tasks
import server/rules
import server/saved_state
import ./meter { Reading, UnixTime, Watts }
import ./state { database }

const max_datagram_size = 8_192

// A reading from the future would make every true one look late, until that time came.
const max_seconds_ahead = 300

// The monitor is sent "ERR" and the case's name.
type Refusal =
  | syntax  // The words after the token aren't pairs of whole numbers.
  | clock   // A time is before the year 2000, or in the future.
  | range   // A power is negative or too large.

data Datagram { sender: net.Peer, bytes: List<u8> }

// Handles datagrams until it's canceled or the socket fails. It takes one at a time, so that
// readings are saved in the order that they arrived.
pub fn serve(socket: net.Socket, token: keys.Key) {
  tasks.workers<Datagram>(
    max_tasks: 1,
    limits: tasks.request_limits,
    () => next_datagram(socket),
    datagram => handle_datagram(socket, datagram, token),
  )
}

fn handle_datagram(socket: net.Socket, datagram: Datagram, token: keys.Key) {
  reply = respond(datagram.bytes, token) else return

  // If the reply is lost, the monitor can safely send its readings again.
  _ = Udp.reply(socket, datagram.sender, "{reply}\n")
}

fn next_datagram(socket: net.Socket) -> tasks.Next<Datagram> {
  var bytes = List<u8>()
  match Udp.receive(socket, edit bytes, max_datagram_size) {
    :ok(_, sender) => :ok(Datagram { sender, bytes })
    :refused | :timed_out => :not_yet
    :closed | :canceled | :malformed => :done
  }
}

// A stranger gets no reply, since the sender's address may be forged.
fn respond(datagram: [u8], token: keys.Key) -> Text? {
  claim before keys.equal(key, given) {
    identical(key, token) and given == datagram.trim().cut(' ').0
  }

  // What's saved is the rest of the datagram, judged by the clock, and it's confirmed only then.
  claim before parse_readings(text, now) {
    text == (datagram.trim().cut(' ').1 else [])
      and any Clock.now returned clock { now == clock.seconds() }
  }

  claim before state.State.add_readings(_, readings) {
    any parse_readings returned parsed { readings == parsed }
  }

  claim if result is some(reply) and reply.starts_with("OK") {
    saved_state.Database.change returned _ and state.State.add_readings returned _
  }

  // A good datagram isn't turned away.
  claim not keys.equal returned some(_)
    or parse_readings failed _
    or saved_state.Database.change called

  (given, rest) = datagram.trim().cut(' ')
  _ = try (keys.equal(token, given) catch _ { return none })
  readings = parse_readings(rest else [], Clock.now().seconds()) catch refusal {
    return "ERR {refusal.name}"
  }

  added = database.change(rules.no_caller(), (state, _) => state.add_readings(readings)) catch e {
    Log.line("can't save readings: {e}")
    return "ERR down"
  }

  latest = database.state().latest else panic("a reading has been saved")
  "OK {added} {latest.at}"
}

// The claims' own account of the limits in README.md.
spec fn is_reading(time: [u8], power: [u8], now: Int) -> Bool {
  time.to_int() is some(at)
    and 946_684_800 <= at <= min(now + 300, 253_402_300_799)
    and power.to_int() is some(watts)
    and 0 <= watts <= 100_000
}

fn parse_readings(text: [u8], now: Int) -> List<Reading> fails Refusal {
  spec words = text.word_list()
  claim succeeds
    == (words.size > 0
      and words.size % 2 == 0
      and every i in 0..words.size / 2 { is_reading(words[2 * i], words[2 * i + 1], now) })

  claim if succeeds {
    2 * result.size == words.size and every i, reading in result {
      words[2 * i].to_int() == reading.at and words[2 * i + 1].to_int() == reading.watts
    }
  }

  var readings = List<Reading>()
  for pair in text.words().list().chunks(2) {
    [time, power] = pair else fail :syntax
    at = UnixTime.of(time.to_int() else fail :syntax) else fail :clock
    if at - max_seconds_ahead > now { fail :clock }
    watts = Watts.of(power.to_int() else fail :syntax) else fail :range
    readings.push(Reading { at, watts })
  }

  if readings.is_empty() { fail :syntax }
  readings
}
