// Collects a house's power readings, and estimates what each appliance used. README.md has the
// settings and the protocol.
import cli
import keys
import net
import settings
import system
import tasks
import tzdata
import zone { Zone }
import server/auth_throttle
import server/config
import server/http
import server/listener
import server/saved_state
import ./intake
import ./state { database }
import ./talk

// Whether the connection or the datagram that's being handled has shown its token.
spec fn is_reader() -> Bool { auth_throttle.verify_token_text returned :valid(_) }

spec fn is_monitor() -> Bool { keys.equal returned some(_) }

// Those are the tokens from the settings.
claim before intake.respond(_, token) {
  any Keys.get(name) returned found { name == "MONITOR_TOKEN" and identical(found, some(token)) }
}

claim before talk.handle_connection(_, tokens) {
  any config.tokens_from_env(name) returned found { name == "TOKENS" and identical(found, tokens) }
}

// Only the monitor adds readings, and no other datagram is answered.
claim before state.State.add_readings inside intake.respond { is_monitor() }
claim before Udp.reply inside intake.handle_datagram { is_monitor() }

// Only the family names groups and sets tariffs.
claim before state.State.set_name inside talk.handle_connection {
  auth_throttle.verify_token_text returned :valid("family")
}

claim before state.State.set_tariff inside talk.handle_connection {
  auth_throttle.verify_token_text returned :valid("family")
}

// Nothing saved is read or changed for a stranger, who is only ever sent a fixed refusal.
claim before saved_state.Database.state inside talk.handle_connection, intake.respond {
  is_reader() or is_monitor()
}

claim before saved_state.Database.change inside talk.handle_connection, intake.respond {
  is_reader() or is_monitor()
}

claim before listener.Connection.send(_, bytes) inside talk.handle_connection {
  is_reader() or bytes == "ERR auth\n" or bytes == "ERR busy\n"
}

// There's no other way to the saved data, or to a client.
claim never uses saved_state.Store except [
  saved_state.Database.state,
  saved_state.Database.change,
  saved_state.Database.attend,
  http.Upkeep.run,
]

claim never uses Udp except [net.listen_udp, Udp.receive, Udp.reply]

claim never uses network.io except [
  listener.serve,
  listener.Connection.read_line,
  listener.Connection.send,
  auth_throttle.verify_token_text,
  talk.send_goodbye,
  Udp.receive,
  Udp.reply,
]

data Options is cli.Cli {
  monitor: net.Address,  // where the monitor sends its readings, over UDP
  listen: net.Address,   // where readers connect, over TCP
  zone: Text?,           // the house's time zone, such as Europe/London (this machine's by default)
  data: cli.File?,       // the folder for the saved data (data by default)
}

// The exit code is 2 for a bad setting, 3 if the data is in use, 4 if it's damaged, and 1 for any
// other failure.
fn main() {
  system.private_file_modes()  // so that this machine's other users can't read what it saves
  options = cli.read<Options>("meter")
  monitor_token = read_monitor_token()
  tokens = config.tokens_from_env("TOKENS")
  if not tokens.has("family") {
    fail settings.invalid("TOKENS", "has to have a token for family")
  }

  home = find_zone(options.zone)
  data: Path = options.data?.path() else "data"
  with saved_state.Store = database.open_in(data) {
    socket = net.listen_udp(options.monitor.host, options.monitor.port)
    has_listened = database.upkeep().run(
      () => listener.serve(
        options.listen.host,
        options.listen.port,
        talk.options,
        port => Console.line("listening on {options.listen.line_with_port(port)}"),
        connection => talk.handle_connection(edit connection, tokens, home),
        talk.send_goodbye,
        background: () => collect_readings(socket, monitor_token),
      )
    )
    if not has_listened { tasks.quit(1) }
  }
}

fn collect_readings(socket: net.Socket, token: keys.Key) {
  intake.serve(socket, token)
  if not tasks.is_canceled() {
    Log.line("the monitor's socket failed")
    tasks.quit(1)
  }
}

fn find_zone(name: Text?) -> Zone {
  given = name else return zone.local(system.time_zone())
  tzdata.load(given) else fail cli.invalid("meter", "--zone isn't the name of a time zone")
}

fn read_monitor_token() -> keys.Key {
  if Keys.get("MONITOR_TOKEN") is some(token) and keys.has_min_size(token, 16) { return token }
  fail settings.invalid("MONITOR_TOKEN", "has to be set, to at least 16 characters")
}
