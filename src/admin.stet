// An administrator's connection. It speaks lines and not frames, so that it can be typed at. An
// answer is any number of details, and then a line that begins with OK or ERR.
import net
import shared_state
import server/config
import server/listener
import ./frames
import ./relay { Relay, Shared }
import ./sign_in

const max_line_size = 1024

pub const options: listener.Options = listener.Options {
  idle_timeout: sign_in.read_timeout,
  read_timeout: sign_in.read_timeout,
  shutdown_timeout: 10s,
  files_per_connection: 0,
}

type Command = status | start(worker: Text)

fn parse_command(line: [u8]) -> Command? {
  match (try line.utf8()).words().list() {
    ["STATUS"] => :status
    ["START", worker] => :start(worker)
    else => none
  }
}

pub fn handle_connection(edit connection: listener.Connection, tokens: config.Tokens) {
  connection.mark_idle()
  hello = connection.read_line(max_line_size)
  name =
    sign_in.check(edit connection, hello, tokens) else return connection.send("ERR not-signed-in\n")
  connection.send("OK {name}\n")
  loop {
    connection.mark_idle()
    command = parse_command(connection.read_line(max_line_size))
    connection.send(if command is some(known) { run(known) } else { "ERR bad-command\n" })
  }
}

fn run(command: Command) -> Text {
  match command {
    :status => shared_state.read(Shared, relay => describe(relay))
    :start(worker) => {
      shared_state.change(Shared, (relay, tx) => relay.start(edit tx, worker)) catch refusal {
        return "ERR {refusal.word}\n"
      }

      "OK\n"
    }
  }
}

fn describe(relay: Relay) -> Text {
  var text = ""
  for name in relay.workers.keys().sorted() {
    position = relay.workers.at(name).position.map(known => "{known}") else "unknown"
    role = if relay.route.active == name { "active" } else { "standby" }
    text.add("worker {name} {role} position {position}\n")
  }

  text + "OK sessions {relay.sessions.size()}\n"
}

pub fn send_goodbye(socket: net.Conn, reason: listener.EndReason) {
  if frames.ending_word(reason) is some(word) { _ = Net.write(socket, "ERR {word}\n") }
}
