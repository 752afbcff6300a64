// The steps of a switch. The route says when each may be taken, and this takes it.
part of relay

// Why a switch backed out.
pub type Cause = timed_out | canceled | refused | worker_lost(Text)

// How a session holds up a switch. The last three are about the replay on the new worker.
pub type Holdup = in_transaction | running | replaying(Request) | refused(Request) | ended

pub data Culprit { id: SessionId, user: Text, holdup: Holdup }

pub type Conclusion = switched(sessions: Size, replayed: Size) | backed_out(Cause, List<Culprit>)

// How a switch ended. `switch` is as it stood then.
pub data Summary { switch: Switch, conclusion: Conclusion }

pub fn Relay.begin_switch(edit self, edit tx: Tx, to: Str) -> SwitchNumber {
  // The last switch isn't over until its administrator has the summary.
  if @summary is not none { fail Refusal.busy }
  if not @workers.has(to) { fail Refusal.no_such_worker }
  if @route.active is some(from) and not @workers.has(from) { fail Refusal.active_is_gone }
  number = @route.begin_switch(to).number
  for id in @sessions.keys_where((_, session) => session.is_busy()) { @awaited.push_back(id) }

  @advance(edit tx)
  number
}

pub fn Relay.cancel_switch(edit self, edit tx: Tx) {
  if @route.switch is none { fail Refusal.no_switch }
  @back_out(edit tx, :canceled, @culprits())
}

// Gives out a switch's summary, and backs it out first if it's still running. A second call does
// nothing, and returns none.
pub fn Relay.end_switch(edit self, edit tx: Tx, number: SwitchNumber) -> Summary? {
  if @route.switch?.number == number { @back_out(edit tx, :timed_out, @culprits()) }
  if @summary?.switch.number == number { @summary.take() } else { none }
}

// The sessions that a switch is waiting for, or would have to wait for if it began now.
pub fn Relay.culprits(self) -> List<Culprit> {
  var culprits = List<Culprit>()
  @sessions.each((id, session) => {
    if holdup_of(session) is some(holdup) {
      culprits.push(Culprit { id, user: session.user, holdup })
    }
  })

  culprits.sort_by(culprit => culprit.id)
  culprits
}

fn holdup_of(session: Session) -> Holdup? {
  if session.is_in_transaction { return :in_transaction }
  if session.is_busy() { return :running }
  :replaying(try (try session.restore).pending)
}

// Takes every step that the switch is ready for. Call this after anything that it may be waiting
// on.
fn Relay.advance(edit self, edit tx: Tx) {
  while @awaited.is_empty() {
    before = copy @route.switch else return
    if not @route.advance() { return }
    match before.phase {
      :parking => @order(edit tx, before.from, :mark(before.number))
      :marking => panic("only the old worker's mark ends this phase")
      :catching_up => @begin_restores(edit tx, before.to)
      :restoring => @complete(edit tx, before)
    }
  }
}

// Runs `change` on the route, and tells the new worker if that gave it a new goal.
fn Relay.record_progress(edit self, edit tx: Tx, change: fn(edit Route)) {
  before = copy @route.switch?.goal
  change(edit @route)
  switch = copy @route.switch else return
  if switch.goal is some(goal) and switch.goal != before {
    @order(edit tx, switch.to, :reach(goal))
  }
}

fn Relay.begin_restores(edit self, edit tx: Tx, to: Str) {
  for id in @sessions.keys_where((_, session) => session.is_open).sorted() {
    call = @sessions.at_to_edit(id).begin_restore(to)
    @send_call(edit tx, id, call)
    @awaited.push_back(id)
  }
}

fn Relay.continue_restore(edit self, edit tx: Tx, id: SessionId, reply: Reply) {
  match @sessions.at_to_edit(id).continue_restore(reply) {
    :next(call) => @send_call(edit tx, id, call)
    :finished => @awaited.remove(id)
    :refused(request) => @back_out_for(edit tx, id, :refused(request))
  }
}

// The old worker has kept every session until now, so that the switch could back out.
fn Relay.complete(edit self, edit tx: Tx, switch: Switch) {
  var moved = 0, replayed = 0
  for id in @sessions.keys().sorted() {
    restore = copy @sessions.at(id).restore
    @sessions.at_to_edit(id).move_to(switch.to)
    if restore is some(done) {
      @order(edit tx, switch.from, :close(id))
      moved += 1
      replayed += done.replayed
    }
  }

  @order(edit tx, switch.from, :standby)
  @order(edit tx, switch.to, :active)
  @resume(edit tx, Summary { switch, conclusion: :switched(moved, replayed) })
}

// No session is left behind, so one that the new worker won't have stops the whole switch.
fn Relay.back_out_for(edit self, edit tx: Tx, id: SessionId, holdup: Holdup) {
  @back_out(edit tx, :refused, [Culprit { id, user: @sessions.at(id).user, holdup }])
}

fn Relay.back_out(edit self, edit tx: Tx, cause: Cause, take culprits: List<Culprit>) {
  switch = copy @route.switch else panic("a switch is running")
  for id in @sessions.keys_where((_, session) => session.restore is not none).sorted() {
    @sessions.at_to_edit(id).abandon_restore()
    @order(edit tx, switch.to, :close(id))
  }

  @route.back_out()
  @awaited = KeyQueue()
  @resume(edit tx, Summary { switch, conclusion: :backed_out(cause, culprits) })
}

fn Relay.resume(edit self, edit tx: Tx, take summary: Summary) {
  for id in @sessions.keys_where((_, session) => session.stage is :held(_)).sorted() {
    @dispatch(edit tx, id)
  }

  @summary = summary
  tx.wake_all(switch_ended)
}
