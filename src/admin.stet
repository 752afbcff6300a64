// An administrator's connection. It speaks lines and not frames, so that it can be typed at. An
// answer is any number of details, and then a line that begins with OK or ERR.
import net
import shared_state
import tasks
import server/config
import server/listener
import ./answers
import ./frames
import ./plan { Limits }
import ./protocol { MarkNumber, SessionId }
import ./relay { Shared, Summary, plan_changed, switch_ended }
import ./route { Refusal }
import ./sign_in

const max_line_size = 1024
const default_max_pause = 5s

pub const options: listener.Options = listener.Options {
  idle_timeout: sign_in.read_timeout,
  read_timeout: sign_in.read_timeout,
  shutdown_timeout: 10s,
  files_per_connection: 0,
}

type Command =
  | status
  | start(worker: Text)
  | switch(to: Text, max_pause: Duration)
  | plan(to: Text, limits: Limits)
  | cancel
  | drop(worker: Text)
  | kill(SessionId?)  // none if the number is too large to be a session's

fn parse_command(line: [u8]) -> Command? {
  match (try line.utf8()).words().list() {
    ["STATUS"] => :status
    ["START", worker] => :start(worker)
    ["SWITCH", to] => :switch(to, default_max_pause)
    ["SWITCH", to, ms] if ms.to_int() is some(limit) and limit > 0 =>
      :switch(to, Duration.from_ms(limit))
    ["SWITCH", to, ms, "WITHIN", window_ms]
      if ms.to_int() is some(limit) and window_ms.to_int() is some(window) and 0 < limit < window =>
        :plan(to, Limits {
          max_pause: Duration.from_ms(limit),
          slack: Duration.from_ms(window - limit),
        })
    ["CANCEL"] => :cancel
    ["DROP", worker] => :drop(worker)
    ["KILL", number] if is_positive_number(number) => :kill(number.to_u64())
    else => none
  }
}

fn is_positive_number(word: Str) -> Bool {
  word.bytes.all(byte => byte.is_digit()) and word.bytes.any(byte => byte != '0')
}

pub fn handle_connection(edit connection: listener.Connection, tokens: config.Tokens) {
  connection.mark_idle()
  hello = connection.read_line(max_line_size)
  name =
    sign_in.check(edit connection, hello, tokens) else return connection.send("ERR not-signed-in\n")
  connection.send("OK {name}\n")
  loop {
    connection.mark_idle()
    line = connection.read_line(max_line_size)
    connection.flush()  // A switch takes a while.
    connection.send(answer(line))
  }
}

fn answer(line: [u8]) -> Text {
  command = parse_command(line) else return "ERR bad-command\n"
  run(command) catch Refusal(refusal) { "ERR {refusal.word}\n" }
}

fn run(command: Command) -> Text {
  match command {
    :status => {
      now = Clock.monotonic()
      shared_state.read(Shared, relay => answers.status(relay, now))
    }
    :start(worker) => {
      shared_state.change(Shared, (relay, tx) => relay.start(edit tx, worker))
      "OK\n"
    }
    :switch(to, max_pause) => run_switch(to, max_pause)
    :plan(to, limits) => run_plan(to, limits)
    :cancel => {
      shared_state.change(Shared, (relay, tx) => relay.cancel(edit tx))
      "OK\n"
    }
    :drop(worker) => {
      shared_state.change(Shared, (relay, tx) => {
        link = relay.link_of(worker) else fail Refusal.no_such_worker
        relay.remove_worker(edit tx, link)
        tx.log_after_commit("worker {worker} was dropped")
      })

      "OK\n"
    }
    :kill(number) => {
      id = number else fail Refusal.no_such_session
      shared_state.change(Shared, (relay, tx) => relay.kill(edit tx, id))
      "OK\n"
    }
  }
}

// If the command's task is stopped, dropping this ends the pause.
unique type Switching { number: MarkNumber } cleanup end_switch(number)

fn end_switch(number: MarkNumber) -> Summary? {
  shared_state.change(Shared, (relay, tx) => relay.end_switch(edit tx, number))
}

// The switch goes on even if its administrator disconnects.
fn run_switch(to: Str, max_pause: Duration) -> Text {
  number = shared_state.change(Shared, (relay, tx) => relay.begin_switch(edit tx, to, max_pause))
  _switching = Switching { number }
  Log.line("switch {number} to {to} began")
  summary = finish_switch(number)
  verdict = answers.verdict(summary)
  Log.line("switch {number} ended: {verdict}")
  "{answers.details(summary)}{verdict}\n"
}

// Waits for a switch, up to its time limit, and returns how it ended.
fn finish_switch(number: MarkNumber) -> Summary {
  if shared_state.read(Shared, relay => copy relay.route.switch?.pause) is some(pause) {
    _ = switch_ended.wait_until(
      pause.time_left(Clock.monotonic()),
      () => shared_state.read(Shared, relay => relay.summary is not none),
    )
  }

  end_switch(number) else panic("only this task takes the summary")
}

// However the command's task ends, dropping this ends the plan.
unique type Planning {} cleanup end_plan()

fn end_plan() {
  shared_state.change(Shared, (relay, tx) => relay.end_plan(edit tx))
}

// This task keeps the plan's time, even if its administrator disconnects.
fn run_plan(to: Str, limits: Limits) -> Text {
  shared_state.change(Shared, (relay, tx) => relay.begin_plan(edit tx, to, limits))
  _planning = Planning {}
  Log.line("plan to {to} began")
  var text = "", count = 0
  while wait_for_pause() is some(number) {
    count += 1
    Log.line("plan to {to}: pause {count} began")
    summary = finish_switch(number)
    text.add(answers.details(summary))
    if summary.conclusion is not :backed_out(:timed_out, _) {
      verdict = answers.verdict(summary)
      Log.line("plan to {to} ended: {verdict}")
      return "{text}{verdict}\n"
    }

    line = answers.timed_out_line(count, summary)
    Log.line("plan to {to}: {line}")
    text.add("{line}\n")
  }

  ended = shared_state.read(Shared, relay => copy relay.gave_up) else panic("the plan gave up")
  verdict = answers.gave_up_verdict(ended)
  Log.line("plan to {to} ended: {verdict}")
  "{text}{answers.waiting_lines(ended)}{verdict}\n"
}

// Returns the number of the pause's switch, or none if the plan gives up first.
fn wait_for_pause() -> MarkNumber? {
  loop {
    plan = try shared_state.read(Shared, relay => copy relay.plan)
    if plan.stage is :pausing(number) { return number }
    _ = plan_changed.wait_until(
      plan.time_to_wait(Clock.monotonic()),
      () => not shared_state.read(Shared, relay => relay.has_plan_outside_pause()),
    )

    // A canceled task can't wait any longer.
    is_canceled = tasks.is_canceled()
    shared_state.change(Shared, (relay, tx) => {
      if is_canceled and relay.has_plan_outside_pause() { relay.cancel(edit tx) }
      relay.advance_plan(edit tx)
    })
  }
}

pub fn send_goodbye(socket: net.Conn, reason: listener.EndReason) {
  if frames.goodbye_for(reason) is some(goodbye) { _ = Net.write(socket, "ERR {goodbye.word}\n") }
}
