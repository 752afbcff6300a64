// What SIGTERM does to the sessions, the switch and the plan.
part of relay

pub const shutdown_began = tasks.Notify.new()

// Lets the requests that are running finish, and sends no others.
pub fn Relay.shut_down(edit self, edit tx: Tx) {
  claim @is_shutting_down
  claim if old @route.switch is not none {
    tells_of_all(@summary, :interrupted(:shutting_down), old @sessions)
  }

  claim every id: SessionId {
    keeps(old @sessions, @sessions, id) or (old @sessions).get(id)?.stage is some(:held(_))
  }

  // Backing out would send the held requests, so their sessions end first. They're still named.
  culprits = @culprits()
  for id in @sessions.keys() {
    invariant every other: SessionId {
      identical(@sessions.get(other), (old @sessions).get(other))
        or (not @sessions.has(other) and (old @sessions).get(other)?.stage is some(:held(_)))
    }

    if @sessions.at(id).stage is :held(_) { @end_session(edit tx, id, :shutting_down) }
  }

  if @route.switch is not none { @back_out(edit tx, :interrupted(:shutting_down), culprits) }
  if @has_plan_outside_pause() { @give_up(edit tx, :interrupted(:shutting_down)) }
  @is_shutting_down = true
  tx.wake_all(shutdown_began)
}

// Whether a shutdown may end this worker's connection.
pub fn Relay.is_done_with(self, worker: Str) -> Bool {
  // **No reply is cut off.** The worker owes none, and it won't be sent another request.
  claim if result { @is_shutting_down }
  claim every id: SessionId {
    if result and @sessions.get(id) is some(session) and session.stage is :sent(_) {
      worker != @route.active
    }
  }

  @is_shutting_down
    and not @sessions.any((_, session) => session.worker == worker and session.stage is :sent(_))
}
