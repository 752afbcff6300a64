// The sessions that a switch or a plan is waiting for, and carrying on once they're out of its way.
part of relay

type SessionSet = Table<SessionId, ()>

fn add_all(edit set: SessionSet, ids: [SessionId]) {
  claim every id: SessionId { set.has(id) == ((old set).has(id) or ids.has(id)) }

  for id in ids { set.put(id, ()) }
}

// A proof can't tell what a table's `is_empty` says about its rows, and this is as quick.
fn has_any(set: SessionSet) -> Bool {
  claim every id: SessionId { result or not set.has(id) }

  set.any((_, _) => true)
}

// Call this as a session becomes idle, or just before it's removed.
fn Relay.stop_waiting_for(edit self, id: SessionId) {
  switch = @route.switch else return @still_overdue.remove(id)
  if switch.phase is :replaying { return @still_replaying.remove(id) }

  // A session that was idle as the pause began has nothing to finish.
  if @still_busy.has(id) {
    after = Clock.monotonic() - switch.pause.began
    @parked.put(id, Parked { id, user: @sessions.at(id).user, after })
    @still_busy.remove(id)
  }
}

// Call this last in any change that a switch or a plan may have been waiting for.
fn Relay.advance(edit self, edit tx: Tx) {
  @advance_switch(edit tx)
  @advance_plan(edit tx)
}
