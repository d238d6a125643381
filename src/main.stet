// Collects a house's power readings, and estimates what each appliance used. README.md has the
// settings and the protocol.
import cli
import keys
import net
import serving
import settings
import system
import tasks
import server/saved_state
import ./intake
import ./state { database }

data Options is cli.Cli {
  monitor: net.Address,  // where the monitor sends its readings, over UDP
  data: cli.File?,       // the folder for the saved data (data by default)
}

// The exit code is 2 for a bad setting, 3 if the data is in use, 4 if it's damaged, and 1 for any
// other failure.
fn main() {
  system.private_file_modes()  // so that this machine's other users can't read what it saves
  options = cli.read<Options>("meter")
  monitor_token = read_monitor_token()
  data: Path = options.data?.path() else "data"
  with saved_state.Store = database.open_in(data) {
    _serving = serving.begin()
    socket = net.listen_udp(options.monitor.host, options.monitor.port)
    database.upkeep().run(() => {
      tasks.cancel_when(
        () => intake.serve(socket, monitor_token),
        () => { _ = Signal.wait_for_term() },
      )
    })
  }
}

fn read_monitor_token() -> keys.Key {
  if Keys.get("MONITOR_TOKEN") is some(token) and keys.has_min_size(token, 16) { return token }
  fail settings.invalid("MONITOR_TOKEN", "has to be set, to at least 16 characters")
}
