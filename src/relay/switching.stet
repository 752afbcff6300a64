// The steps of a switch. The route says when each may be taken, and this takes it.
part of relay

pub const switch_ended = tasks.Notify.new()

// Why a switch backed out.
pub type Cause = timed_out | refused | interrupted(Interruption)

// How a session holds up a switch. The last three are about the replay on the new worker.
pub type Holdup = in_transaction | running | replaying(Request) | refused(Request) | ended

pub data Culprit { id: SessionId, user: Text, holdup: Holdup, busy_since: MonotonicTime? = none }

pub type Conclusion = switched(sessions: Size, replayed: Size) | backed_out(Cause, List<Culprit>)

// How a switch ended. `switch` is as it stood then. If it backed out, `parked` is in order of id.
pub data Summary {
  switch: Switch,
  conclusion: Conclusion,
  parked: List<Parked>,
  paused_for: Duration,
}

// Fails unless the relay is free to begin a switch or a plan, and both of its workers are
// connected.
fn Relay.check_ready_to_switch(self, to: Str) {
  if @is_shutting_down { fail Refusal.shutting_down }

  // The last switch or plan isn't over until its administrator has been told how it ended.
  if @summary is not none or @plan is not none or @gave_up is not none { fail Refusal.busy }
  if not @workers.has(to) { fail Refusal.no_such_worker }
  if @route.active is some(from) and not @workers.has(from) { fail Refusal.active_is_gone }
}

pub fn Relay.begin_switch(edit self, edit tx: Tx, to: Str, max_pause: Duration) -> MarkNumber {
  claim if old @plan is not none { fails and identical(self, old self) }

  @check_ready_to_switch(to)
  pause = Pause { began: Clock.monotonic(), limit: max_pause }
  number = @route.begin_switch(to, pause).number
  @waits.awaited = :busy(set_of(busy_ids(@sessions)))
  @advance_switch(edit tx)
  number
}

fn busy_ids(sessions: Sessions) -> List<SessionId> {
  claim every id: SessionId {
    if sessions.get(id) is some(session) and session.is_busy() { result.has(id) }
  }

  sessions.keys_where((_, session) => session.is_busy())
}

fn open_ids(sessions: Sessions) -> List<SessionId> {
  claim every id: SessionId {
    if sessions.get(id) is some(session) and session.is_open { result.has(id) }
  }

  sessions.keys_where((_, session) => session.is_open).sorted()
}

fn held_ids(sessions: Sessions) -> List<SessionId> {
  claim every id: SessionId {
    if sessions.get(id) is some(session) and session.stage is :held(_) { result.has(id) }
  }

  sessions.keys_where((_, session) => session.stage is :held(_)).sorted()
}

// Backs out of the switch, or ends a plan that's outside a pause.
pub fn Relay.cancel(edit self, edit tx: Tx) {
  claim if old @route.switch is not none {
    tells_of_all(@summary, :interrupted(:canceled), old @sessions)
  }

  if @has_plan_outside_pause() { return @give_up(edit tx, :interrupted(:canceled)) }
  if @route.switch is none { fail Refusal.no_switch }
  @back_out(edit tx, :interrupted(:canceled), @culprits())
}

// Gives out a switch's summary, and backs it out first if it's still running. A second call does
// nothing, and returns none.
pub fn Relay.end_switch(edit self, edit tx: Tx, number: MarkNumber) -> Summary? {
  // **A pause that's called off is over.** The old worker stays active, no request is left held,
  // and every session that was holding it up is named.
  claim if old @route.switch?.number == number {
    @route.switch is none and @route.active == old @route.active and holds_nothing(@sessions)
  }

  claim if old @route.switch?.number == number { tells_of_all(result, :timed_out, old @sessions) }

  if @route.switch?.number == number {
    @back_out(edit tx, :timed_out, @culprits())
    @rest_plan(edit tx)
  }

  if @summary?.switch.number == number { @summary.take() } else { none }
}

spec fn holds_nothing(sessions: Sessions) -> Bool {
  every id: SessionId { sessions.get(id)?.stage is not some(:held(_)) }
}

// Whether each session that's busy, or is waiting for a step of its replay, is named.
spec fn names_all(culprits: [Culprit], sessions: Sessions) -> Bool {
  every id: SessionId {
    if may_commit(sessions, id) or sessions.get(id)?.replay?.pending is not none {
      any culprit in culprits { culprit.id == id }
    }
  }
}

// **The administrator is told who held a pause up,** as things stood before it was called off.
spec fn tells_of_all(summary: Summary?, cause: Cause, sessions: Sessions) -> Bool {
  summary?.conclusion is some(:backed_out(given, named))
    and given == cause
    and names_all(named, sessions)
}

// The sessions that a switch is waiting for, or would have to wait for if it began now.
pub fn Relay.culprits(self) -> List<Culprit> {
  claim names_all(result, @sessions)

  var culprits = List<Culprit>()
  ids = @sessions.keys().sorted()
  for at, id in ids {
    invariant every other: SessionId {
      if @sessions.get(other) is some(session) and holdup_of(session) is not none {
        ids[at..].has(other) or any culprit in culprits { culprit.id == other }
      }
    }

    session = @sessions.at(id)
    if holdup_of(session) is some(holdup) {
      culprits.push(Culprit { id, user: session.user, holdup, busy_since: session.busy_since })
    }
  }

  culprits
}

fn holdup_of(session: Session) -> Holdup? {
  if session.is_in_transaction { return :in_transaction }
  if session.is_busy() { return :running }
  :replaying(try (try session.replay).pending)
}

// Takes every step that the switch is ready for.
fn Relay.advance_switch(edit self, edit tx: Tx) {
  claim has_same_links(old @workers, @workers)
  claim follows(old @route, @route, old @route.switch?.goal, old @route.switch?.reached)
  claim not has_paused(old @route, @route)
  claim match old @route.switch {
    some(switch) => @route.switch is not none or @route.active == switch.to
    none => identical(@route, old @route)
  }

  claim every id: SessionId { keeps(old @sessions, @sessions, id) }

  if @may_leave(:parking) { @ask_for_mark(edit tx) }
  if @may_leave(:catching_up) { @begin_replays(edit tx) }
  if @may_leave(:replaying) { @complete(edit tx) }
}

// Whether a switch is in this phase, with no session holding it up.
fn Relay.may_leave(self, phase: Phase) -> Bool {
  @route.switch?.phase == phase and not @waits.is_waiting()
}

spec fn is_same_but_for_phase(before: Route, after: Route) -> Bool {
  after.active == before.active
    and before.switch is some(was)
    and after.switch is some(now)
    and now == Switch { ..was, phase: now.phase }
}

fn Relay.ask_for_mark(edit self, edit tx: Tx) {
  proved require @may_leave(:parking)
  claim is_same_but_for_phase(old @route, @route)

  switch = copy @route.switch else panic("a switch is running")
  if @route.advance() { @order(edit tx, switch.from, :mark(switch.number)) }
}

// Runs `change` on the route, and tells the new worker if that gave it a new goal.
fn Relay.record_progress(edit self, edit tx: Tx, change: fn(edit Route)) {
  before = copy @route.switch?.goal
  change(edit @route)
  switch = copy @route.switch else return
  if switch.goal is some(goal) and switch.goal != before {
    @order(edit tx, switch.to, :reach(goal))
  }
}

fn Relay.begin_replays(edit self, edit tx: Tx) {
  proved require @may_leave(:catching_up)
  claim has_same_links(old @workers, @workers)
  claim is_same_but_for_phase(old @route, @route)
  claim every id: SessionId { keeps(old @sessions, @sessions, id) }

  switch = copy @route.switch else panic("a switch is running")
  if not @route.advance() { return }
  opened = open_ids(@sessions)
  @waits.awaited = :replaying(set_of(opened))
  for id in opened {
    invariant every other: SessionId { keeps(old @sessions, @sessions, other) }

    call = @sessions.at_to_edit(id).begin_replay(switch.to)
    @send_call(edit tx, id, call)
  }
}

fn Relay.continue_replay(edit self, edit tx: Tx, id: SessionId, reply: Reply) {
  claim has_same_links(old @workers, @workers)
  claim identical(@route, old @route)
    or (@route.switch is none and @route.active == old @route.active)
  claim every other: SessionId { keeps(old @sessions, @sessions, other) }

  match @sessions.at_to_edit(id).continue_replay(reply) {
    :next(call) => @send_call(edit tx, id, call)
    :finished => @waits.stop_waiting_for(id, @sessions.at(id).user)
    :refused(request) => @back_out_for(edit tx, id, :refused(request))
  }
}

// The old worker has kept every session until now, so that the switch could back out.
fn Relay.complete(edit self, edit tx: Tx) {
  proved require @may_leave(:replaying)
  claim has_same_links(old @workers, @workers)
  claim identical(@route, old @route)
    or (old @route.switch is some(ended)
      and @route.switch is none
      and @route.active == ended.to
      and has_reached(ended.goal, ended.reached))

  claim every id: SessionId { keeps(old @sessions, @sessions, id) }

  switch = copy @route.switch else panic("a switch is running")
  if not @route.advance() { return }
  (moved, replayed) = move_all(edit @sessions, switch.to)
  for id in moved { @order(edit tx, switch.from, :close(id)) }

  @order(edit tx, switch.from, :standby)
  @order(edit tx, switch.to, :active)
  @resume(edit tx, switch, :switched(moved.size, replayed), parked: [])
}

// Returns the sessions that were replayed, and how many settings and statements that took.
fn move_all(edit sessions: Sessions, to: Str) -> (List<SessionId>, Int) {
  proved require every id: SessionId {
    if sessions.get(id) is some(session) { session.is_ready_for(to) }
  }

  claim every id: SessionId {
    if sessions.get(id) is some(session) { session.worker == to and session.replay is none }
  }

  claim every id: SessionId {
    keeps(old sessions, sessions, id) and sessions.has(id) == (old sessions).has(id)
  }

  var moved = List<SessionId>(), replayed = 0
  ids = sessions.keys().sorted()
  for at, id in ids {
    invariant every other: SessionId {
      if sessions.get(other) is some(session) {
        ids[at..].has(other) or (session.worker == to and session.replay is none)
      }
    }

    invariant every other: SessionId {
      keeps(old sessions, sessions, other) and sessions.has(other) == (old sessions).has(other)
    }

    edit session = sessions.at_to_edit(id)
    if session.replay is some(done) {
      moved.push(id)
      replayed += done.replayed
    }

    session.move_to(to)
  }

  (moved, replayed)
}

// No session is left behind, so one that the new worker won't have stops the whole switch.
fn Relay.back_out_for(edit self, edit tx: Tx, id: SessionId, holdup: Holdup) {
  @back_out(edit tx, :refused, [Culprit { id, user: @sessions.at(id).user, holdup }])
}

fn Relay.back_out(edit self, edit tx: Tx, cause: Cause, take culprits: List<Culprit>) {
  claim has_same_links(old @workers, @workers)
  claim every id: SessionId { keeps(old @sessions, @sessions, id) }
  claim @route.switch is none and @route.active == old @route.active and holds_nothing(@sessions)
  claim @summary is some(ended)
    and ended.switch == old @route.switch
    and ended.conclusion == :backed_out(cause, old culprits)

  switch = copy @route.switch else panic("a switch is running")
  abandoned = abandon_all(edit @sessions)
  @route.back_out()
  for id in abandoned { @order(edit tx, switch.to, :close(id)) }

  parked = @waits.parked.keys().sorted().map(id => copy @waits.parked.at(id))
  @resume(edit tx, switch, :backed_out(cause, culprits), parked)
}

// Returns the sessions that were being replayed.
fn abandon_all(edit sessions: Sessions) -> List<SessionId> {
  claim every id: SessionId {
    if sessions.get(id) is some(session) {
      session.replay is none and session.worker == (old sessions).get(id)?.worker
    }
  }

  claim every id: SessionId {
    keeps(old sessions, sessions, id) and sessions.has(id) == (old sessions).has(id)
  }

  ids = sessions.keys_where((_, session) => session.replay is not none).sorted()
  for at, id in ids {
    invariant every other: SessionId {
      if sessions.get(other) is some(session) {
        (ids[at..].has(other) or session.replay is none)
          and session.worker == (old sessions).get(other)?.worker
      }
    }

    sessions.at_to_edit(id).abandon_replay()
  }

  ids
}

// Lets the held requests go, which ends the pause, and leaves its summary.
fn Relay.resume(
  edit self,
  edit tx: Tx,
  switch: Switch,
  take conclusion: Conclusion,
  take parked: List<Parked>,
) {
  proved require @route.switch is none and not @is_shutting_down
  claim has_same_links(old @workers, @workers)
  claim holds_nothing(@sessions)
  claim @summary is some(ended) and ended.switch == switch and ended.conclusion == old conclusion
  claim every id: SessionId { keeps(old @sessions, @sessions, id) }
  claim identical(@route, old @route)

  held = held_ids(@sessions)
  for at, id in held {
    invariant every other: SessionId {
      if @sessions.get(other)?.stage is some(:held(_)) { held[at..].has(other) }
    }

    invariant every other: SessionId { keeps(old @sessions, @sessions, other) }
    invariant identical(@route, old @route)
    invariant has_same_links(old @workers, @workers)

    @dispatch(edit tx, id)
  }

  @waits = Waits {}
  paused_for = Clock.monotonic() - switch.pause.began
  @summary = Summary { switch, conclusion, parked, paused_for }
  tx.wake_all(switch_ended)
}
