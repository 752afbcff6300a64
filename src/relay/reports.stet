// What the relay does with each of a worker's reports.
part of relay

// A report about a session that has gone, or one that isn't this worker's, is ignored.
pub fn Relay.handle_report(edit self, edit tx: Tx, link: Link, report: Report) {
  // **Nothing from a dropped connection counts.**
  claim (old self).is_connected(link) or identical(self, old self)

  claim every id: SessionId {
    keeps(old @sessions, @sessions, id) or (old self).may_change(id, link.name, report)
  }

  claim if report is :reply(id, _, _) and (old self).has_client(id) { @sessions.has(id) }

  claim if (old self).is_connected(link) and old @route.switch is some(switch) {
    (goal, reached) = positions_after(switch, link.name, report)
    follows(old @route, @route, goal, reached)
  }

  // Only a plan lets a report begin a switch, which then has nothing from the trial.
  claim if old @route.switch is none {
    (old @plan is not none or identical(@route, old @route))
      and @route.active == old @route.active
      and (@route.switch?.goal, @route.switch?.reached) == (none, none)
  }

  // **A plan only pauses straight after a quick trial, with no session overdue.**
  claim continues(old @plan, @plan, if has_paused(old @route, @route) { 1 } else { 0 })
  claim if has_paused(old @route, @route) {
    @plan?.stage is some(:pausing(_))
      and @route.switch is some(switch)
      and report is :position(position)
      and (old self).may_pause(link.name, position, switch.pause.began)
  }

  // Only the new worker's reports can back a switch out.
  claim if old @route.switch is some(switch) and link.name != switch.to {
    @route.switch is not none or @route.active == switch.to
  }

  // A reply is passed on as the worker gave it, and to no other client.
  claim before Relay.mail_reply(_, _, to, mailed) {
    report is :reply(id, _, given) and id == to and given == mailed
  }

  claim before Session.record_reply(_, recorded) {
    report is :reply(_, _, given) and given == recorded
  }

  claim before Session.continue_replay(session, recorded) {
    report is :reply(_, number, given)
      and given == recorded
      and (session.replay?.worker, session.last_number) == (link.name, number)
  }

  if not @is_connected(link) { return }
  worker = link.name
  match report {
    :reply(id, number, reply) => @handle_reply(edit tx, worker, id, number, reply)
    :reply_too_long(id, number) => @handle_reply(edit tx, worker, id, number, none)
    :ended(id) => @handle_ended(edit tx, worker, id)
    :position(position) => {
      @workers.at_to_edit(worker).position = position
      @record_progress(edit tx, route => route.record_position(worker, position))
      @record_trial_position(edit tx, worker, position)
    }
    :marked(number, position) => {
      @workers.at_to_edit(worker).position = position
      @record_progress(edit tx, route => route.record_mark(worker, number, position))
      @record_trial_mark(edit tx, worker, number, position)
    }
  }

  @advance(edit tx)
}

spec fn Relay.has_client(self, id: SessionId) -> Bool {
  is_live(@sessions, id) and @mailboxes.has(id)
}

// A session only changes when the active worker ends it, or answers the request that it's running.
spec fn Relay.may_change(self, id: SessionId, worker: Str, report: Report) -> Bool {
  worker == @route.active and match report {
    :reply(answered, number, _) | :reply_too_long(answered, number) => answered == id
      and @sessions.get(id) is some(session)
      and session.stage is :sent(_)
      and session.last_number == number
    :ended(ended) => ended == id
    :position(_) | :marked(_, _) => false
  }
}

// The goal is the old worker's answer to this switch's MARK, or a higher position that it reports
// afterward. What has been reached is the new worker's latest position.
spec fn positions_after(switch: Switch, worker: Str, report: Report) -> (Position?, Position?) {
  match report {
    :marked(number, mark)
      if worker == switch.from and number == switch.number and switch.phase is :marking =>
        (mark, switch.reached)
    :position(position) if worker == switch.from and switch.goal is some(goal) =>
      (max(goal, position), switch.reached)
    :position(position) if worker == switch.to => (switch.goal, position)
    else => (switch.goal, switch.reached)
  }
}

// Whether the route is as it was, unless this is the new worker and its switch has backed out.
spec fn is_same_or_refused(before: Route, after: Route, worker: Str) -> Bool {
  identical(after, before)
    or (before.switch?.to == worker and after.switch is none and after.active == before.active)
}

fn Relay.handle_ended(edit self, edit tx: Tx, worker: Str, id: SessionId) {
  claim has_same_links(old @workers, @workers)
  claim is_same_or_refused(old @route, @route, worker)
  claim not revives(old @sessions, @sessions, id)
  claim every other: SessionId {
    keeps(old @sessions, @sessions, other) or (other == id and worker == old @route.active)
  }

  session = @sessions.get(id) else return
  if session.worker == worker {
    @end_session(edit tx, id, :ended_by_worker)
  } else if session.replay?.worker == worker {
    @back_out_for(edit tx, id, :ended)
  }
}

// `reply` is none if it was too long.
fn Relay.handle_reply(
  edit self,
  edit tx: Tx,
  worker: Str,
  id: SessionId,
  number: RequestNumber,
  reply: Reply?,
) {
  claim has_same_links(old @workers, @workers)
  claim if reply is not none and (old self).has_client(id) { @sessions.has(id) }
  claim is_same_or_refused(old @route, @route, worker)
  claim not revives(old @sessions, @sessions, id)
  claim every other: SessionId {
    keeps(old @sessions, @sessions, other)
      or (other == id and (old @sessions).get(id) is some(was) and was.awaits_reply(worker, number))
  }

  session = @sessions.get(id) else return
  if session.awaits_reply(worker, number) {
    if session.is_killed { return @end_session(edit tx, id, :killed) }
    whole = reply else return @end_session(edit tx, id, :reply_too_long)
    @pass_reply(edit tx, id, whole)
  } else if session.awaits_replay(worker, number) {
    if reply is some(whole) { return @continue_replay(edit tx, id, whole) }
    step = copy session.replay?.pending else panic("a request was replayed")
    @back_out_for(edit tx, id, :refused(step))
  }
}

fn Relay.pass_reply(edit self, edit tx: Tx, id: SessionId, reply: Reply) {
  proved require is_live(@sessions, id)
  claim if (old self).has_client(id) { @sessions.has(id) }
  claim every other: SessionId { other == id or keeps(old @sessions, @sessions, other) }

  @sessions.at_to_edit(id).record_reply(reply)
  if not @sessions.at(id).is_busy() { @waits.stop_waiting_for(id, @sessions.at(id).user) }
  if @mailboxes.has(id) {
    @mail_reply(edit tx, id, reply)
  } else {
    @end_session(edit tx, id, :client_left)
  }
}
