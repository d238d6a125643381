// Collects a house's power readings, and estimates what each appliance used. README.md has the
// settings and the protocol.
import cli
import keys
import net
import settings
import system
import tasks
import tzdata
import zone { Zone }
import server/config
import server/listener
import server/saved_state
import ./intake
import ./state { database }
import ./talk

data Options is cli.Cli {
  monitor: net.Address,  // where the monitor sends its readings, over UDP
  listen: net.Address,   // where readers connect, over TCP
  zone: Text?,           // the house's time zone, such as Europe/London (this machine's by default)
  data: cli.File?,       // the folder for the saved data (data by default)
}

// The exit code is 2 for a bad setting, 3 if the data is in use, 4 if it's damaged, and 1 for any
// other failure.
fn main() {
  system.private_file_modes()  // so that this machine's other users can't read what it saves
  options = cli.read<Options>("meter")
  monitor_token = read_monitor_token()
  tokens = config.tokens_from_env("TOKENS")
  if not tokens.has("family") {
    fail settings.invalid("TOKENS", "has to have a token for family")
  }

  home = find_zone(options.zone)
  data: Path = options.data?.path() else "data"
  with saved_state.Store = database.open_in(data) {
    socket = net.listen_udp(options.monitor.host, options.monitor.port)
    has_listened = database.upkeep().run(
      () => listener.serve(
        options.listen.host,
        options.listen.port,
        talk.options,
        port => Console.line("listening on {options.listen.line_with_port(port)}"),
        connection => talk.handle_connection(edit connection, tokens, home),
        talk.send_goodbye,
        background: () => collect_readings(socket, monitor_token),
      )
    )
    if not has_listened { tasks.quit(1) }
  }
}

fn collect_readings(socket: net.Socket, token: keys.Key) {
  intake.serve(socket, token)
  if not tasks.is_canceled() {
    Log.line("the monitor's socket failed")
    tasks.quit(1)
  }
}

fn find_zone(name: Text?) -> Zone {
  given = name else return zone.local(system.time_zone())
  tzdata.load(given) else fail cli.invalid("meter", "--zone isn't the name of a time zone")
}

fn read_monitor_token() -> keys.Key {
  if Keys.get("MONITOR_TOKEN") is some(token) and keys.has_min_size(token, 16) { return token }
  fail settings.invalid("MONITOR_TOKEN", "has to be set, to at least 16 characters")
}
