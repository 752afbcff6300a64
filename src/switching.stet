// The steps of a switch. The route says when each may be taken, and this takes it.
part of relay

// Why a switch backed out.
pub type Cause = worker_lost(Text) | refused

pub type Conclusion = switched(sessions: Size, replayed: Size) | backed_out(Cause)

// How a switch ended. `switch` is as it stood then.
pub data Summary { switch: Switch, conclusion: Conclusion }

pub fn Relay.begin_switch(edit self, edit tx: Tx, to: Str) -> SwitchNumber {
  // The last switch isn't over until its administrator has the summary.
  if @summary is not none { fail Refusal.busy }
  if not @workers.has(to) { fail Refusal.no_such_worker }
  if @route.active is some(from) and not @workers.has(from) { fail Refusal.active_is_gone }
  number = @route.begin_switch(to).number
  for id in @sessions.keys_where((_, session) => session.is_busy()) { @awaited.push_back(id) }

  @advance(edit tx)
  number
}

pub fn Relay.forget_switch(edit self, number: SwitchNumber) {
  if @summary?.switch.number == number { @summary = none }
}

// Takes every step that the switch is ready for. Call this after anything that it may be waiting
// on.
fn Relay.advance(edit self, edit tx: Tx) {
  while @awaited.is_empty() {
    before = copy @route.switch else return
    if not @route.advance() { return }
    match before.phase {
      :parking => @order(edit tx, before.from, :mark(before.number))
      :marking => panic("only the old worker's mark ends this phase")
      :catching_up => @begin_restores(edit tx, before.to)
      :restoring => @complete(edit tx, before)
    }
  }
}

// Runs `change` on the route, and tells the new worker if that gave it a new goal.
fn Relay.record_progress(edit self, edit tx: Tx, change: fn(edit Route)) {
  before = copy @route.switch?.goal
  change(edit @route)
  switch = copy @route.switch else return
  if switch.goal is some(goal) and switch.goal != before {
    @order(edit tx, switch.to, :reach(goal))
  }
}

fn Relay.begin_restores(edit self, edit tx: Tx, to: Str) {
  for id in @sessions.keys_where((_, session) => session.is_open).sorted() {
    call = @sessions.at_to_edit(id).begin_restore(to)
    @send_call(edit tx, id, call)
    @awaited.push_back(id)
  }
}

fn Relay.handle_replay_reply(edit self, edit tx: Tx, id: SessionId, reply: Reply) {
  if not reply.is_ok or reply.outcome is not :committed { return @back_out(edit tx, :refused) }
  call = @sessions.at_to_edit(id).continue_restore() else return @awaited.remove(id)
  @send_call(edit tx, id, call)
}

// The old worker has kept every session until now, so that the switch could back out.
fn Relay.complete(edit self, edit tx: Tx, switch: Switch) {
  var moved = 0, replayed = 0
  for id in @sessions.keys().sorted() {
    restore = copy @sessions.at(id).restore
    @sessions.at_to_edit(id).move_to(switch.to)
    if restore is some(done) {
      @order(edit tx, switch.from, :close(id))
      moved += 1
      replayed += done.replayed
    }
  }

  @order(edit tx, switch.from, :standby)
  @order(edit tx, switch.to, :active)
  @resume(edit tx, Summary { switch, conclusion: :switched(moved, replayed) })
}

fn Relay.back_out(edit self, edit tx: Tx, cause: Cause) {
  switch = copy @route.switch else panic("a switch is running")
  for id in @sessions.keys_where((_, session) => session.restore is not none).sorted() {
    @sessions.at_to_edit(id).abandon_restore()
    @order(edit tx, switch.to, :close(id))
  }

  @route.back_out()
  @awaited = KeyQueue()
  @resume(edit tx, Summary { switch, conclusion: :backed_out(cause) })
}

fn Relay.resume(edit self, edit tx: Tx, take summary: Summary) {
  for id in @sessions.keys_where((_, session) => session.stage is :held(_)).sorted() {
    @dispatch(edit tx, id)
  }

  @summary = summary
  tx.wake_all(switch_ended)
}
