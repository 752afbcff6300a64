// The steps of a plan. plan.stet says when each may be taken, and this takes it.
part of relay

pub const plan_changed = tasks.Notify.new()

// How a plan ended outside a pause, and how things stood then.
pub data GaveUp {
  plan: Plan,
  reason: Reason,
  at: MonotonicTime,
  overdue: List<Culprit>,
  reached: Position?,  // the latest position that the new worker had reported
}

spec fn has_paused(before: Route, after: Route) -> Bool {
  after.switch is some(switch) and switch.number != before.switch?.number
}

// Whether the plan, unless it has ended, is the same one with this many more pauses.
spec fn continues(before: Plan?, after: Plan?, pauses: Int) -> Bool {
  now = after else return true
  before is some(was)
    and (now.from, now.to, now.limits, now.began) == (was.from, was.to, was.limits, was.began)
    and now.pauses == was.pauses + pauses
}

// Whether this position ends a quick trial, with no session overdue, and with a whole pause left in
// the window. This doesn't call the plan's own rules, so that a slip there can't change it.
spec fn Relay.may_pause(self, worker: Str, position: Position, now: MonotonicTime) -> Bool {
  @plan is some(plan)
    and plan.stage is :trying(trial)
    and worker == plan.to
    and has_reached(trial.goal, position)
    and 2 * (now - trial.began).micros() <= plan.limits.max_pause.micros()
    and now - plan.began <= plan.limits.slack
    and every id: SessionId {
      if may_commit(@sessions, id) {
        @sessions.get(id)?.busy_since is some(since) and now - since <= plan.limits.max_pause
      }
    }
}

pub fn Relay.begin_plan(edit self, edit tx: Tx, to: Str, limits: Limits) {
  claim if old @plan is not none { fails and identical(self, old self) }

  @check_ready_to_switch(to)
  @plan = Plan.new(@route.worker_to_leave_for(to), to, limits, Clock.monotonic())
  @advance_plan(edit tx)
}

pub fn Relay.has_plan_outside_pause(self) -> Bool {
  @plan is some(plan) and plan.stage is not :pausing(_)
}

// Gives up or begins a trial, if it's time to. The plan's administrator calls this as time passes.
pub fn Relay.advance_plan(edit self, edit tx: Tx) {
  claim (old self).has_plan_outside_pause() or identical(self, old self)
  claim (@route.active, @route.switch) == (old @route.active, old @route.switch)
  claim continues(old @plan, @plan, 0) and has_same_links(old @workers, @workers)

  if not @has_plan_outside_pause() { return }
  edit plan = @plan else panic("there's a plan")
  now = Clock.monotonic()
  if plan.reason_to_give_up(now) is some(reason) { return @give_up(edit tx, reason) }
  plan.end_rest_if_due(now)
  if plan.stage is not :waiting { return }

  // An overdue session stays so until it's idle. Remembering them saves a search at every reply.
  if not @waits.is_waiting() {
    @waits.awaited = :overdue(set_of(overdue_ids(@sessions, plan, now)))
  }

  if @waits.is_waiting() { return }
  number = @route.next_mark_number()
  plan.begin_trial(number, now)
  from = copy plan.from
  @order(edit tx, from, :mark(number))
}

fn overdue_ids(sessions: Sessions, plan: Plan, now: MonotonicTime) -> List<SessionId> {
  claim every id: SessionId {
    if sessions.get(id) is some(session) and plan.is_overdue(session.busy_since, now) {
      result.has(id)
    }
  }

  sessions.keys_where((_, session) => plan.is_overdue(session.busy_since, now))
}

fn Relay.record_trial_mark(
  edit self,
  edit tx: Tx,
  worker: Str,
  number: MarkNumber,
  position: Position,
) {
  edit plan = @plan else return
  if not plan.record_mark(worker, number, position) { return }
  to = copy plan.to
  @order(edit tx, to, :reach(position))
}

// This is the only place where a plan begins a pause.
fn Relay.record_trial_position(edit self, edit tx: Tx, worker: Str, position: Position) {
  claim continues(old @plan, @plan, if has_paused(old @route, @route) { 1 } else { 0 })
  claim identical(@route, old @route)
    or (old @route.switch is none
      and @route.active == old @route.active
      and @route.switch is some(switch)
      and (switch.goal, switch.reached) == (none, none)
      and @plan?.stage is some(:pausing(_))
      and (old self).may_pause(worker, position, switch.pause.began))

  edit plan = @plan else return
  now = Clock.monotonic()
  is_quick = plan.record_position(worker, position, now)
  if not is_quick or plan.reason_to_give_up(now) is not none { return }
  if not overdue_ids(@sessions, plan, now).is_empty() { return }

  pause = Pause { began: now, limit: plan.limits.max_pause }
  switch = @route.begin_switch(plan.to, pause) catch _ { panic("a plan keeps other switches out") }
  plan.begin_pause(switch.number)
  @waits.awaited = :busy(set_of(busy_ids(@sessions)))
  tx.wake_all(plan_changed)
}

// Call this when a switch has timed out, since it may be one of the plan's pauses.
fn Relay.rest_plan(edit self, edit tx: Tx) {
  proved require @route.switch is none and not @is_shutting_down
  proved require @plan is none or @plan?.from == @route.active

  edit plan = @plan else return
  plan.begin_rest(Clock.monotonic())
  @advance_plan(edit tx)
}

fn Relay.give_up(edit self, edit tx: Tx, reason: Reason) {
  proved require @has_plan_outside_pause()

  plan = @plan.take() else panic("there's a plan")
  now = Clock.monotonic()
  overdue = @culprits().filter(culprit => plan.is_overdue(culprit.busy_since, now))
  reached = @workers.at(plan.to).position
  @gave_up = GaveUp { plan, reason, at: now, overdue, reached }
  @waits = Waits {}
  tx.wake_all(plan_changed)
}

// The plan's administrator calls this last, whatever has become of the plan.
pub fn Relay.end_plan(edit self, edit tx: Tx) {
  // It leaves no pause of the plan's running, and touches no other switch.
  claim @plan is none
  claim if old @plan is none { identical(@route, old @route) } else { @route.switch is none }

  if @plan?.stage is some(:pausing(number)) { _ = @end_switch(edit tx, number) }
  if @has_plan_outside_pause() { @give_up(edit tx, :interrupted(:canceled)) }
  @plan = none
  @gave_up = none
}
