// The steps of a plan. plan.stet says when each may be taken, and this takes it.
part of relay

// How a plan ended outside a pause, and how things stood then.
pub data GaveUp {
  plan: Plan,
  reason: Reason,
  at: MonotonicTime,
  overdue: List<Culprit>,
  reached: Position?,  // the latest position that the new worker had reported
}

pub fn Relay.begin_plan(edit self, edit tx: Tx, to: Str, limits: Limits) {
  @check_switch(to)
  @plan = Plan.new(@route.check_switch(to), to, limits, Clock.monotonic())
  @advance_plan(edit tx)
}

// Whether there's a plan, and it isn't in a pause.
pub fn Relay.is_planning(self) -> Bool { @plan is some(plan) and plan.stage is not :pausing(_) }

// Gives up or begins a trial, if it's time to. Call this after anything that the plan may be
// waiting on, including time.
pub fn Relay.advance_plan(edit self, edit tx: Tx) {
  if not @is_planning() { return }
  edit plan = @plan else panic("there's a plan")
  now = Clock.monotonic()
  if plan.reason_to_give_up(now) is some(reason) { return @give_up(edit tx, reason) }
  plan.end_rest_if_due(now)
  if plan.stage is not :waiting { return }

  // An overdue session stays so until it's idle. Remembering them saves a search at every reply.
  if not has_any(@awaited) { add_all(edit @awaited, overdue_ids(@sessions, plan, now)) }
  if has_any(@awaited) { return }
  number = @route.next_number()
  plan.begin_trial(number, now)
  from = copy plan.from
  @order(edit tx, from, :mark(number))
}

fn overdue_ids(sessions: Sessions, plan: Plan, now: MonotonicTime) -> List<SessionId> {
  sessions.keys_where((_, session) => plan.is_overdue(session.busy_since, now))
}

fn Relay.record_trial_mark(
  edit self,
  edit tx: Tx,
  worker: Str,
  number: SwitchNumber,
  position: Position,
) {
  edit plan = @plan else return
  if not plan.record_mark(worker, number, position) { return }
  to = copy plan.to
  @order(edit tx, to, :reach(position))
}

// This is the only place where a plan begins a pause.
fn Relay.record_trial_position(edit self, edit tx: Tx, worker: Str, position: Position) {
  edit plan = @plan else return
  now = Clock.monotonic()
  is_quick = plan.record_position(worker, position, now)
  if not is_quick or plan.reason_to_give_up(now) is not none { return }
  if not overdue_ids(@sessions, plan, now).is_empty() { return }

  switch = @route.begin_switch(plan.to) catch _ { panic("a plan keeps other switches out") }
  plan.begin_pause(switch.number, now)
  add_all(edit @awaited, busy_ids(@sessions))
  tx.wake_all(plan_changed)
}

// Call this when a switch has timed out, since it may be one of the plan's pauses.
fn Relay.rest_plan(edit self, edit tx: Tx) {
  edit plan = @plan else return
  plan.begin_rest(Clock.monotonic())
  @advance_plan(edit tx)
}

fn Relay.give_up(edit self, edit tx: Tx, reason: Reason) {
  plan = @plan.take() else panic("there's a plan")
  now = Clock.monotonic()
  overdue = @culprits().filter(culprit => plan.is_overdue(culprit.busy_since, now))
  reached = @workers.at(plan.to).position
  @gave_up = GaveUp { plan, reason, at: now, overdue, reached }
  @awaited = Table()
  tx.wake_all(plan_changed)
}

// The plan's administrator calls this last, whatever has become of the plan.
pub fn Relay.end_plan(edit self, edit tx: Tx) {
  if @plan?.stage is some(:pausing(pause)) { _ = @end_switch(edit tx, pause.number) }
  if @is_planning() { @give_up(edit tx, :canceled) }
  @plan = none
  @gave_up = none
}
