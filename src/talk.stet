// Handles one reader's connection: it signs the reader in, and then answers each line.
import cores
import net
import time
import zone { Zone }
import server/auth_throttle
import server/config
import server/listener
import server/rules
import server/saved_state
import ./groups { GroupId, Name }
import ./protocol { Rejection, Request }
import ./reports
import ./state { database }
import ./tariffs { Tariff }

const max_line_size = 512

pub const options: listener.Options = listener.Options {
  idle_timeout: 5m,
  request_read_timeout: 30s,
  shutdown_timeout: 4s,
  files_per_connection: 0,
}

pub fn handle_connection(edit connection: listener.Connection, tokens: config.Tokens, home: Zone) {
  claim before sign_in(_, known) { identical(known, tokens) }

  reader = sign_in(edit connection, tokens) else return
  loop {
    connection.mark_idle()  // A shutdown doesn't wait for a connection that is between requests.
    line = connection.read_line(max_line_size)
    reply = respond(protocol.parse(line), reader, home) catch reason {
      connection.send("ERR {reason.name}\n")

      // The client may be speaking another protocol, so its later lines mustn't run as commands.
      if reason is :unknown { return }
      continue
    }

    connection.send(listing(reply))
  }
}

// Reads the first line, which has to be `AUTH TOKEN`. Returns the name of the token's owner.
fn sign_in(edit connection: listener.Connection, tokens: config.Tokens) -> Text? {
  claim before auth_throttle.verify_token_text(_, given, known) {
    identical(known, tokens) and any listener.Connection.read_line returned line {
      line.utf8_lossy().word_list() == ["AUTH", given]
    }
  }

  connection.mark_idle()
  line = connection.read_line(max_line_size).utf8_lossy()
  outcome: auth_throttle.Outcome<Text> = match line.words().list() {
    ["AUTH", token] => auth_throttle.verify_token_text(connection.socket, token, tokens)
    else => :invalid
  }

  connection.send(match outcome {
    :valid(_) => "OK 0\n"
    :invalid => "ERR auth\n"
    :try_later => "ERR busy\n"
  })

  if outcome is :valid(name) { name } else { none }
}

// Returns the lines of the reply. `reader` is the name that goes with the client's token.
fn respond(request: Request, reader: Str, home: Zone) -> List<Text> fails Rejection {
  claim if reader != "family" { save_name never called and save_tariff never called }
  claim if reader == "family" and request is :set_name(id, name) {
    save_name(id, name) called and (fails or save_name returned _)
  }

  claim if reader == "family" and request is :set_tariff(date, tariff) {
    save_tariff(date, tariff) called and (fails or save_tariff returned _)
  }

  match request {
    :day(date) => reports.day(database.state(), date else today(home), home)
    :runs(date) => reports.runs(database.state(), date else today(home), home)
    :groups => reports.group_list(database.state())
    :now => reports.now(database.state(), Clock.now(), home)
    :set_name(id, name) => {
      if reader != "family" { fail :denied }
      save_name(id, name)
      []
    }
    :bill(from, to, count) => {
      // A busy year takes over a second, which mustn't hold up the monitor or other readers.
      saved = database.state()
      cores.compute(() => reports.bill(saved, from, to, home, count)) else fail :down
    }
    :tariffs => reports.tariff_list(database.state())
    :set_tariff(date, tariff) => {
      if reader != "family" { fail :denied }
      save_tariff(date, tariff)
      []
    }
  }
}

fn save_name(id: GroupId, name: Name?) fails Rejection {
  // A name is confirmed only once it's saved.
  claim if succeeds {
    saved_state.Database.change returned _ and state.State.set_name(_, id, name) returned true
  }

  exists = database.change(rules.no_caller(), (state, _) => state.set_name(id, name)) catch e {
    Log.line("can't save a name: {e}")
    fail :down
  }

  if not exists { fail :missing }
}

fn save_tariff(date: time.Date, tariff: Tariff?) fails Rejection {
  // A tariff, or its removal, is confirmed only once it's saved.
  claim if succeeds {
    saved_state.Database.change returned _ and state.State.set_tariff(_, date, tariff) returned true
  }

  is_done = database.change(
    rules.no_caller(),
    (state, _) => state.set_tariff(date, tariff),
  ) catch e {
    Log.line("can't save a tariff: {e}")
    fail :down
  }

  if not is_done { fail :missing }
}

fn today(home: Zone) -> time.Date { home.to_local(Clock.now()).date }

fn listing(lines: [Text]) -> Text { "OK {lines.size}\n{lines.map(line => "{line}\n").join("")}" }

pub fn send_goodbye(socket: net.Conn, reason: listener.EndReason) {
  match reason {
    :full => _ = Net.write(socket, "ERR busy\n")
    :too_long => _ = Net.write(socket, "ERR long\n")
    :draining | :idle | :stopped(_) | :closed | :aborted => {}
  }
}
