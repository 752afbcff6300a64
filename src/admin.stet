// An administrator's connection. It speaks lines and not frames, so that it can be typed at. An
// answer is any number of details, and then a line that begins with OK or ERR.
import net
import shared_state
import server/config
import server/listener
import ./frames
import ./protocol { SwitchNumber }
import ./relay { Relay, Shared, Summary, switch_ended }
import ./route { Refusal }
import ./sign_in

const max_line_size = 1024

pub const options: listener.Options = listener.Options {
  idle_timeout: sign_in.read_timeout,
  read_timeout: sign_in.read_timeout,
  shutdown_timeout: 10s,
  files_per_connection: 0,
}

type Command = status | start(worker: Text) | switch(to: Text)

fn parse_command(line: [u8]) -> Command? {
  match (try line.utf8()).words().list() {
    ["STATUS"] => :status
    ["START", worker] => :start(worker)
    ["SWITCH", to] => :switch(to)
    else => none
  }
}

pub fn handle_connection(edit connection: listener.Connection, tokens: config.Tokens) {
  connection.mark_idle()
  hello = connection.read_line(max_line_size)
  name =
    sign_in.check(edit connection, hello, tokens) else return connection.send("ERR not-signed-in\n")
  connection.send("OK {name}\n")
  loop {
    connection.mark_idle()
    line = connection.read_line(max_line_size)
    connection.flush()  // A switch takes a while.
    connection.send(answer(line))
  }
}

fn answer(line: [u8]) -> Text {
  command = parse_command(line) else return "ERR bad-command\n"
  run(command) catch Refusal(refusal) { "ERR {refusal.word}\n" }
}

fn run(command: Command) -> Text {
  match command {
    :status => shared_state.read(Shared, relay => describe(relay))
    :start(worker) => {
      shared_state.change(Shared, (relay, tx) => relay.start(edit tx, worker))
      "OK\n"
    }
    :switch(to) => run_switch(to)
  }
}

// However the command ends, dropping this makes way for the next switch.
unique type Switching { number: SwitchNumber } cleanup forget(number)

fn forget(number: SwitchNumber) {
  shared_state.change(Shared, (relay, _) => relay.forget_switch(number))
}

// The switch goes on even if its administrator disconnects.
fn run_switch(to: Str) -> Text {
  began = Clock.monotonic()
  number = shared_state.change(Shared, (relay, tx) => relay.begin_switch(edit tx, to))
  _switching = Switching { number }
  _ = switch_ended.wait_until(forever, () => read_summary() is not none)
  summary = read_summary() else fail listener.EndReason.aborted
  text = summarize(summary, Clock.monotonic() - began)
  for line in text.lines() { Log.line("switch {number}: {line}") }

  text
}

fn read_summary() -> Summary? { shared_state.read(Shared, relay => relay.summary) }

// ## Answers

fn summarize(summary: Summary, pause: Duration) -> Text {
  switch = summary.switch
  match summary.conclusion {
    :switched(sessions, replayed) => {
      "OK switched to {switch.to} sessions {sessions} replayed {replayed} paused-ms {pause.ms()}\n"
    }
    :backed_out(cause) => {
      reason = match cause {
        :worker_lost(name) => "worker-lost {name}"
        :refused => "refused"
      }

      "ERR backed-out {reason} while {switch.phase.word} paused-ms {pause.ms()}\n"
    }
  }
}

fn describe(relay: Relay) -> Text {
  var text = ""
  for name in relay.workers.keys().sorted() {
    position = relay.workers.at(name).position.map(known => "{known}") else "unknown"
    role = if relay.route.active == name { "active" } else { "standby" }
    text.add("worker {name} {role} position {position}\n")
  }

  text + "OK sessions {relay.sessions.size()}\n"
}

pub fn send_goodbye(socket: net.Conn, reason: listener.EndReason) {
  if frames.ending_word(reason) is some(word) { _ = Net.write(socket, "ERR {word}\n") }
}
