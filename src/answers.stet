// What an administrator is told.
import ./plan { Plan }
import ./protocol { Name, Payload, Position, Request }
import ./relay { Culprit, GaveUp, Parked, Relay, Summary }
import ./route { Interruption }

pub fn status(relay: Relay, now: MonotonicTime) -> Text {
  var text = ""
  for name in relay.workers.keys().sorted() {
    role = if relay.route.active == name { "active" } else { "standby" }
    text.add("worker {name} {role} position {position_word(relay.workers.at(name).position)}\n")
  }

  // A plan whose pause has a summary is over, though its administrator has yet to be told.
  if relay.plan is some(plan) and relay.summary is none {
    text.add("plan to {plan.to} {progress_words(plan)}\n")
  }

  if relay.route.switch is some(switch) { text.add("switch to {switch.to} {switch.phase.word}\n") }
  count = relay.sessions.count((_, session) => not session.is_killed)
  text + culprit_lines(relay.culprits(), ages_at: now) + "OK sessions {count}\n"
}

// The lines of a summary that come before its verdict.
pub fn details(ended: Summary) -> Text {
  switch = ended.switch
  parked_late_lines(ended) + match ended.conclusion {
    :backed_out(:timed_out | :interrupted(:canceled | :shutting_down), []) =>
      late_worker_line(switch.from, switch.to, switch.goal, switch.reached)
    :backed_out(_, culprits) => culprit_lines(culprits)
    :switched(_, _) => ""
  }
}

// If the time ran out after parking, the sessions that took over half of it are to blame too.
fn parked_late_lines(ended: Summary) -> Text {
  if ended.conclusion is not :backed_out(:timed_out, _) or ended.switch.phase is :parking {
    return ""
  }

  pause = ended.switch.pause
  var text = ""
  for Parked { id, user, at } in ended.parked {
    after = at - pause.began
    if after > pause.limit / 2 {
      text.add("session {id} {user} parked-late after-ms {after.ms()}\n")
    }
  }

  text
}

// The last line of a summary.
pub fn verdict(ended: Summary) -> Text {
  words = match ended.conclusion {
    :switched(sessions, replayed) => {
      "OK switched to {ended.switch.to} sessions {sessions} replayed {replayed}"
    }
    :backed_out(cause, _) => {
      reason = match cause {
        :timed_out => "timed-out"
        :refused => "refused"
        :interrupted(interruption) => interruption_words(interruption)
      }

      "ERR backed-out {reason} while {ended.switch.phase.word}"
    }
  }

  "{words} paused-ms {ended.paused_for.ms()}"
}

// This takes the verdict's place, when a plan's pause times out.
pub fn timed_out_line(count: Size, ended: Summary) -> Text {
  "pause {count} timed-out while {ended.switch.phase.word} paused-ms {ended.paused_for.ms()}"
}

// What a plan was waiting for when it gave up.
pub fn waiting_lines(ended: GaveUp) -> Text {
  if ended.reason is :interrupted(:worker_lost(_)) { return "" }
  if not ended.overdue.is_empty() { return culprit_lines(ended.overdue, ages_at: ended.at) }
  :trying(trial) = ended.plan.stage else return ""
  late_worker_line(ended.plan.from, ended.plan.to, trial.goal, ended.reached)
}

pub fn gave_up_verdict(ended: GaveUp) -> Text {
  reason = match ended.reason {
    :too_many_pauses => "too-many-pauses"
    :window_closed => "window-closed"
    :interrupted(interruption) => interruption_words(interruption)
  }

  "ERR gave-up {reason} {progress_words(ended.plan)}"
}

fn interruption_words(interruption: Interruption) -> Text {
  match interruption {
    :canceled => "canceled"
    :shutting_down => "shutting-down"
    :worker_lost(name) => "worker-lost {name}"
  }
}

fn progress_words(plan: Plan) -> Text {
  "pauses {plan.pauses} trial-ms {plan.trial_time.map(time => "{time.ms()}") else "unknown"}"
}

// If no session is holding up a switch or a trial, one of the workers is.
fn late_worker_line(from: Str, to: Str, goal: Position?, reached: Position?) -> Text {
  mark = goal else return "worker {from} has not marked\n"
  "worker {to} reached {position_word(reached)} of {mark}\n"
}

fn culprit_lines(culprits: [Culprit], ages_at: MonotonicTime? = none) -> Text {
  var text = ""
  for culprit in culprits {
    holdup = match culprit.holdup {
      :in_transaction => "in-transaction"
      :running => "running"
      :replaying(request) => "replaying {replay_words(request)}"
      :refused(request) => "refused {replay_words(request)}"
      :ended => "ended"
    }

    text.add("session {culprit.id} {culprit.user} {holdup}")
    if ages_at is some(now) and culprit.busy_since is some(since) {
      text.add(" age-ms {(now - since).ms()}")
    }

    text.add("\n")
  }

  text
}

// This leaves out the payload, which may be private, or pass for another line.
fn replay_words(request: Request) -> Text {
  match request {
    :open(_) => "OPEN"
    :set(name, _) => "SET {name}"
    :prepare(name, _) => "PREPARE {name}"
    else => panic("nothing else is replayed")
  }
}

// What an administrator is told of a replayed request doesn't depend on its payload.
pub proof fn payloads_are_hidden(name: Name, one: Payload, other: Payload) {
  claim if replay_words(:set(name, one)) returns words {
    if replay_words(:set(name, other)) returns other_words { words == other_words }
  }

  claim if replay_words(:prepare(name, one)) returns words {
    if replay_words(:prepare(name, other)) returns other_words { words == other_words }
  }
}

fn position_word(position: Position?) -> Text { position.map(known => "{known}") else "unknown" }
