// The state that all connections share. Nothing here waits: what is to be sent goes in a worker's
// outbox or a client's mailbox, and that connection's task is woken. A change runs on a draft, so
// one that fails or panics leaves the state as it was.
//
// This file has the state and the claims about the whole of it. Its parts make the changes.
part relay/endings, relay/links, relay/mailboxes, relay/orders, relay/planning
part relay/reports, relay/requests, relay/shutdown, relay/switching, relay/waiting

import shared_state { Queue, SharedState, Table, Tx, Visitor }
import tasks
import ./plan { Limits, Plan, Reason }
import ./protocol {
  Goodbye, MarkNumber, Order, Outcome, Position, Reply, Report, Request, RequestNumber, SessionId,
}
import ./route { Interruption, Pause, Phase, Refusal, Route, Switch }
import ./session { Call, Session }

pub shared port Shared = SharedState<Relay>

pub type Sessions = Table<SessionId, Session>

pub type Relay {
  pub readonly route: Route = Route.new(),
  pub readonly workers: Table<Text, Worker> = Table(),
  pub readonly sessions: Sessions = Table(),
  pub readonly summary: Summary? = none,
  pub readonly plan: Plan? = none,
  pub readonly gave_up: GaveUp? = none,
  waits: Waits = Waits {},
  mailboxes: Table<SessionId, Mail> = Table(),
  last_session: SessionId = 0,
  last_link: LinkNumber = 0,
  is_shutting_down: Bool = false,
  highest_sent: ProofOnly<SpecMap<SessionId, RequestNumber>> = proof_only(SpecMap()),
  highest_mark: ProofOnly<MarkNumber> = proof_only(0),
}
  // **A switch moves every session or none.** They're all on the active worker, at all times.
  claim every id: SessionId {
    if @sessions.get(id) is some(session) { session.worker == @route.active }
  }

  // **Nothing can commit after the mark.** A switch waits for each busy session, and once it has
  // asked for the mark, no session is busy until the pause ends.
  claim every id: SessionId {
    if @sessions.get(id) is some(session) and session.is_busy() and @route.switch is some(switch) {
      switch.phase is :parking and @waits.awaited is :busy(ids) and ids.has(id)
    }
  }

  // Sessions are only replayed in a switch's last phase, and on its new worker.
  claim every id: SessionId {
    if @sessions.get(id) is some(session) and session.replay is some(replay) {
      @route.switch is some(switch) and switch.phase is :replaying and replay.worker == switch.to
    }
  }

  // That phase waits for each session that isn't ready to move.
  claim every id: SessionId {
    if @sessions.get(id) is some(session) and @route.switch is some(switch) {
      switch.phase is not :replaying
        or (@waits.awaited is :replaying(ids) and ids.has(id))
        or session.is_ready_for(switch.to)
    }
  }

  // **No switch loses a session,** or changes its setup, its transaction or its request. Only a
  // client's leaving, its own worker, KILL or a shutdown can, and those five methods say when.
  claim every pub method except [remove_client, remove_worker, handle_report, kill, shut_down] {
    every id: SessionId {
      id > old @last_session or keeps(old @sessions, @sessions, id)
    }
  }

  // **A session that has ended never comes back,** so no more of its requests can be sent.
  claim every pub method { @last_session >= old @last_session }
  claim every pub method {
    every id: SessionId {
      id > old @last_session or not revives(old @sessions, @sessions, id)
    }
  }

  // Neither an id nor a request's number is used again.
  claim every id: SessionId {
    id <= @last_session or not (@sessions.has(id) or @highest_sent.has(id))
  }
  claim every id: SessionId {
    if @sessions.get(id) is some(session) { (@highest_sent.get(id) else 0) <= session.last_number }
  }

  // **No switch before the new worker has caught up.** Only `handle_report` changes the two
  // positions, and it makes the same claim of them as the report leaves them.
  claim every pub method except [handle_report] {
    follows(old @route, @route, old @route.switch?.goal, old @route.switch?.reached)
  }

  // A mark's number isn't used again either.
  claim @highest_mark <= @route.last_number
  claim if @route.switch is some(switch) and switch.phase is :parking {
    @highest_mark < switch.number
  }

  // During a plan, the only switch is its own pause. Outside a pause, its worker is still active.
  claim if @plan is some(plan) {
    match plan.stage {
      :pausing(number) => if @route.switch is some(switch) {
        (switch.number, switch.from, switch.to) == (number, plan.from, plan.to)
      }
      else => @route.switch is none and @route.active == plan.from and not @is_shutting_down
    }
  }

  // **A plan only pauses as a trial ends.** `begin_switch` fails during a plan, and `handle_report`
  // says when it may pause, and counts each time.
  claim every pub method except [begin_switch, handle_report] { not has_paused(old @route, @route) }
  claim every pub method except [begin_plan, handle_report] { continues(old @plan, @plan, 0) }

  // Nothing but these six can back a switch out.
  claim every pub method except [
    cancel,
    end_switch,
    end_plan,
    remove_worker,
    handle_report,
    shut_down,
  ] {
    if old @route.switch is some(switch) { @route.switch is not none or @route.active == switch.to }
  }

  // **A connection that has been removed never counts again,** since only `add_worker` adds one,
  // with a number that none has had. Only `remove_worker` takes one out.
  claim every link: Link { link.number <= @last_link or not @is_connected(link) }
  claim every pub method { @last_link >= old @last_link }
  claim every pub method except [add_worker, remove_worker] {
    has_same_links(old @workers, @workers)
  }

  // A shutdown is for good, and has no switch.
  claim every pub method except [shut_down] { @is_shutting_down == old @is_shutting_down }
  claim if @is_shutting_down { @route.switch is none }

// Whether a switch that's still running has these positions, and one that has changed the active
// worker was allowed to by them.
spec fn follows(before: Route, after: Route, goal: Position?, reached: Position?) -> Bool {
  if before.active is not none and after.active != before.active {
    return after.switch is none and after.active == before.switch?.to and has_reached(goal, reached)
  }

  now = after.switch else return true
  now.goal == goal and now.reached == reached
}

// Whether this session is there just if it was before, and has lost nothing.
spec fn keeps(before: Sessions, after: Sessions, id: SessionId) -> Bool {
  was = before.get(id) else return not after.has(id)
  after.get(id) is some(now) and now.carries_on(was)
}

spec fn is_live(sessions: Sessions, id: SessionId) -> Bool {
  sessions.get(id) is some(session) and not session.is_killed
}

spec fn revives(before: Sessions, after: Sessions, id: SessionId) -> Bool {
  is_live(after, id) and not is_live(before, id)
}

spec fn has_same_links(before: Table<Text, Worker>, after: Table<Text, Worker>) -> Bool {
  every name: Text {
    after.get(name)?.link_number == before.get(name)?.link_number
  }
}

fn Relay.visit_tables(edit self, edit visitor: Visitor) {
  @workers.visit_with_rows(edit visitor, Worker.visit_tables)
  @sessions.visit(edit visitor)
  @waits.visit_tables(edit visitor)
  @mailboxes.visit(edit visitor)
}

pub fn new() -> SharedState<Relay> { shared_state.new(Relay {}, Relay.visit_tables) }
