// The sessions that a switch or a plan is waiting for, and carrying on once they're out of its way.
part of relay

type SessionSet = Table<SessionId, ()>

// Which sessions are being waited for, and why. Only one of these applies at a time.
type Awaited =
  | nobody
  | busy(SessionSet)       // A switch asks for its mark once these are idle.
  | replaying(SessionSet)  // A switch ends once the new worker has accepted their setups.
  | overdue(SessionSet)    // A plan begins no trial until these are idle.

// When a session stopped being busy in a pause. It may have ended then, or since.
pub data Parked { id: SessionId, user: Text, at: MonotonicTime }

// This starts afresh when a pause ends, or a plan gives up.
data Waits { awaited: Awaited = :nobody, parked: Table<SessionId, Parked> = Table() }

fn Waits.visit_tables(edit self, edit visitor: Visitor) {
  match edit @awaited {
    :busy(ids) | :replaying(ids) | :overdue(ids) => ids.visit(edit visitor)
    :nobody => {}
  }

  @parked.visit(edit visitor)
}

fn set_of(ids: [SessionId]) -> SessionSet {
  claim every id: SessionId { result.has(id) == ids.has(id) }

  var set: SessionSet = Table()
  for id in ids { set.put(id, ()) }

  set
}

// A proof can't tell what a table's `is_empty` says about its rows, and this is as quick.
fn has_any(set: SessionSet) -> Bool {
  claim every id: SessionId { result or not set.has(id) }

  set.any((_, _) => true)
}

fn Waits.is_waiting(self) -> Bool {
  match @awaited {
    :busy(ids) | :replaying(ids) | :overdue(ids) => has_any(ids)
    :nobody => false
  }
}

// Call this when a session becomes idle, finishes its replay or ends.
fn Waits.stop_waiting_for(edit self, id: SessionId, user: Str) {
  match edit @awaited {
    :busy(ids) => if ids.has(id) {
      ids.remove(id)
      @parked.put(id, Parked { id, user, at: Clock.monotonic() })
    }
    :replaying(ids) | :overdue(ids) => ids.remove(id)
    :nobody => {}
  }
}

// Call this last in any change that a switch or a plan may have been waiting for.
fn Relay.advance(edit self, edit tx: Tx) {
  claim has_same_links(old @workers, @workers)
  claim @route.switch is none or @route.switch?.pause == old @route.switch?.pause

  @advance_switch(edit tx)
  @advance_plan(edit tx)
}
