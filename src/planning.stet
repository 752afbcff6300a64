// The steps of a plan. plan.stet says when each may be taken, and this takes it.
part of relay

// How a plan ended outside a pause. `plan` is as it stood then.
pub data GaveUp { plan: Plan, reason: Reason, at: MonotonicTime, overdue: List<Culprit> }

pub fn Relay.begin_plan(edit self, edit tx: Tx, to: Str, limits: Limits) {
  @check_switch(to)
  @plan = Plan.new(@route.check_switch(to), to, limits, Clock.monotonic())
  @advance_plan(edit tx)
}

// Takes the step that the plan is ready for, if any. Call this after anything that it may be
// waiting on, including time.
pub fn Relay.advance_plan(edit self, edit tx: Tx) {
  plan = @plan else return
  if plan.reason_to_give_up(Clock.monotonic()) is some(reason) { @give_up(edit tx, reason) }
}

fn Relay.give_up(edit self, edit tx: Tx, reason: Reason) {
  plan = @plan.take() else panic("a plan is waiting")
  now = Clock.monotonic()
  overdue = @culprits().filter(culprit => plan.is_overdue(culprit.busy_since, now))
  @gave_up = GaveUp { plan, reason, at: now, overdue }
  tx.wake_all(plan_changed)
}

// The plan's administrator calls this last, whatever has become of the plan.
pub fn Relay.end_plan(edit self) {
  @plan = none
  @gave_up = none
}
