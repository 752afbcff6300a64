// The state that all connections share. Nothing here waits: what is to be sent goes in a worker's
// outbox or a client's mailbox, and that connection's task is woken. A change runs on a draft, so
// one that fails or panics leaves the state as it was.
part relay/mailboxes, relay/orders, relay/planning, relay/reports, relay/switching

import shared_state { Queue, SharedState, Table, Tx, Visitor }
import tasks
import ./plan { Limits, Plan, Reason }
import ./protocol {
  MarkNumber, Order, Outcome, Position, Reply, Report, Request, RequestNumber, SessionId,
}
import ./route { Phase, Refusal, Route, Switch }
import ./session { Call, Session }

const session_killed = tasks.Notify.new()
pub const plan_changed = tasks.Notify.new()
pub const shutdown_began = tasks.Notify.new()
pub const switch_ended = tasks.Notify.new()
pub const worker_removed = tasks.Notify.new()

pub shared port Shared = SharedState<Relay>

pub type LinkNumber = u64

// One connection of a worker. Its replacement has the same name, and a higher number.
pub data Link { name: Text, number: LinkNumber }

pub data Worker {
  link_number: LinkNumber,
  position: Position? = none,
  outbox: Queue<Order> = Queue(),
}

pub type Sessions = Table<SessionId, Session>

// Why the relay ended a session.
pub table Ending  | word: Str {
  worker_lost     | "worker-lost"
  ended_by_worker | "ended-by-worker"
  reply_too_long  | "reply-too-long"
  shutting_down   | "shutting-down"
  killed          | "killed"
}

pub type Relay {
  pub readonly route: Route = Route.new(),
  pub readonly workers: Table<Text, Worker> = Table(),
  pub readonly sessions: Sessions = Table(),
  pub readonly summary: Summary? = none,
  pub readonly plan: Plan? = none,
  pub readonly gave_up: GaveUp? = none,
  awaited: Table<SessionId, ()> = Table(),  // the sessions that the switch or plan is waiting for
  parked: Table<SessionId, Parked> = Table(),  // those that this pause has finished parking
  mailboxes: Table<SessionId, Mail> = Table(),
  last_session: SessionId = 0,
  last_link: LinkNumber = 0,
  is_shutting_down: Bool = false,
  highest_sent: ProofOnly<SpecMap<SessionId, RequestNumber>> = proof_only(SpecMap()),
  highest_mark: ProofOnly<MarkNumber> = proof_only(0),
}
  // **A switch moves every session or none.** They're all on the active worker, at all times.
  claim every id: SessionId {
    if @sessions.get(id) is some(session) { session.worker == @route.active }
  }

  // **Nothing can commit after the mark.** A switch waits for each busy session, and once it has
  // asked for the mark, no session is busy until the pause ends.
  claim every id: SessionId {
    if @sessions.get(id) is some(session) and session.is_busy() and @route.switch is some(switch) {
      switch.phase is :parking and @awaited.has(id)
    }
  }

  // Sessions are only replayed in a switch's last phase, and on its new worker.
  claim every id: SessionId {
    if @sessions.get(id) is some(session) and session.replay is some(replay) {
      @route.switch is some(switch) and switch.phase is :replaying and replay.worker == switch.to
    }
  }

  // That phase waits for each session that isn't ready to move.
  claim every id: SessionId {
    if @sessions.get(id) is some(session) and @route.switch is some(switch) {
      switch.phase is not :replaying or @awaited.has(id) or session.is_ready_for(switch.to)
    }
  }

  // **No switch loses a session,** or changes its setup, its transaction or its request. Only a
  // client's leaving, its own worker, KILL or a shutdown can, and those five methods say when.
  claim every pub method except [remove_client, remove_worker, handle_report, kill, shut_down] {
    every id: SessionId {
      id > old @last_session or keeps(old @sessions, @sessions, id)
    }
  }

  // **A session that has ended never comes back,** so no more of its requests can be sent.
  claim every pub method { @last_session >= old @last_session }
  claim every pub method {
    every id: SessionId {
      id > old @last_session or not revives(old @sessions, @sessions, id)
    }
  }

  // Neither an id nor a request's number is used again.
  claim every id: SessionId {
    id <= @last_session or not (@sessions.has(id) or @highest_sent.has(id))
  }
  claim every id: SessionId {
    if @sessions.get(id) is some(session) { (@highest_sent.get(id) else 0) <= session.last_number }
  }

  // **No switch before the new worker has caught up.** Only `handle_report` changes the two
  // positions, and it makes the same claim of them as the report leaves them.
  claim every pub method except [handle_report] {
    follows(old @route, @route, old @route.switch?.goal, old @route.switch?.reached)
  }

  // A mark's number isn't used again either.
  claim @highest_mark <= @route.last_number
  claim if @route.switch is some(switch) and switch.phase is :parking {
    @highest_mark < switch.number
  }

  // During a plan, the only switch is its own pause. Outside a pause, its worker is still active.
  claim if @plan is some(plan) {
    match plan.stage {
      :pausing(pause) => if @route.switch is some(switch) {
        (switch.number, switch.from, switch.to) == (pause.number, plan.from, plan.to)
      }
      else => @route.switch is none and @route.active == plan.from and not @is_shutting_down
    }
  }

  // **A plan only pauses as a trial ends.** `begin_switch` fails during a plan, and `handle_report`
  // says when it may pause, and counts each time.
  claim every pub method except [begin_switch, handle_report] { not has_paused(old @route, @route) }
  claim every pub method except [begin_plan, handle_report] { continues(old @plan, @plan, 0) }

  // Nothing but these six can back a switch out.
  claim every pub method except [
    cancel,
    end_switch,
    end_plan,
    remove_worker,
    handle_report,
    shut_down,
  ] {
    if old @route.switch is some(switch) { @route.switch is not none or @route.active == switch.to }
  }

  // **A connection that has been removed never counts again,** since only `add_worker` adds one,
  // with a number that none has had. Only `remove_worker` takes one out.
  claim every link: Link { link.number <= @last_link or not @is_connected(link) }
  claim every pub method { @last_link >= old @last_link }
  claim every pub method except [add_worker, remove_worker] {
    has_same_links(old @workers, @workers)
  }

  // A shutdown is for good, and has no switch.
  claim every pub method except [shut_down] { @is_shutting_down == old @is_shutting_down }
  claim if @is_shutting_down { @route.switch is none }

// Whether a switch that's still running has these positions, and one that has changed the active
// worker was allowed to by them.
spec fn follows(before: Route, after: Route, goal: Position?, reached: Position?) -> Bool {
  if before.active is not none and after.active != before.active {
    return after.switch is none and after.active == before.switch?.to and has_reached(goal, reached)
  }

  now = after.switch else return true
  now.goal == goal and now.reached == reached
}

// Whether this session is there just if it was before, and has lost nothing.
spec fn keeps(before: Sessions, after: Sessions, id: SessionId) -> Bool {
  was = before.get(id) else return not after.has(id)
  after.get(id) is some(now) and now.carries_on(was)
}

spec fn is_live(sessions: Sessions, id: SessionId) -> Bool {
  sessions.get(id) is some(session) and not session.is_killed
}

spec fn revives(before: Sessions, after: Sessions, id: SessionId) -> Bool {
  is_live(after, id) and not is_live(before, id)
}

spec fn has_same_links(before: Table<Text, Worker>, after: Table<Text, Worker>) -> Bool {
  every name: Text {
    after.get(name)?.link_number == before.get(name)?.link_number
  }
}

fn Worker.visit_tables(edit self, edit visitor: Visitor) { @outbox.visit(edit visitor) }

fn Relay.visit_tables(edit self, edit visitor: Visitor) {
  @workers.visit_with_rows(edit visitor, Worker.visit_tables)
  @sessions.visit(edit visitor)
  @awaited.visit(edit visitor)
  @parked.visit(edit visitor)
  @mailboxes.visit(edit visitor)
}

pub fn new() -> SharedState<Relay> { shared_state.new(Relay {}, Relay.visit_tables) }

pub fn kill_for(id: SessionId) -> tasks.Notify { session_killed.derive(Int(id)) }

// ## Clients

// Returns none if there's no worker to serve the client.
pub fn Relay.add_client(edit self, edit tx: Tx, user: Str) -> SessionId? {
  // A newcomer is only held in a pause.
  claim if succeeds and result is some(added) and @route.switch is none {
    @sessions.get(added)?.stage == :sent(:open(user))
  }

  if @is_shutting_down { fail Refusal.shutting_down }
  worker = try @route.active
  if not @workers.has(worker) { return none }
  @last_session += 1
  id = @last_session
  @sessions.put(id, Session.new(user, worker))
  @mailboxes.put(id, Mail {})
  @dispatch(edit tx, id)
  id
}

// `has_memory` says whether the process has room for a setup to grow.
pub fn Relay.submit(edit self, edit tx: Tx, id: SessionId, request: Request, has_memory: Bool) {
  claim before Session.accept(_, accepted) { accepted == request }

  // **A request is only held in a pause.**
  claim if @route.switch is none and old holds_nothing(@sessions) { holds_nothing(@sessions) }

  // The relay's own refusal says whether a transaction is open, and never that anything committed.
  claim before Relay.mail_reply(relay, _, to, refusal) {
    is_open = relay.sessions.get(id)?.is_in_transaction == true
    to == id and not refusal.is_ok and refusal.outcome == if is_open { :open } else { :rolled_back }
  }

  if @is_shutting_down { fail Refusal.shutting_down }

  // If the session has ended, its mailbox says why.
  edit session = @sessions.get_to_edit(id) else return
  if not session.setup.has_room_for(request, has_memory) {
    outcome: Outcome = if session.is_in_transaction { :open } else { :rolled_back }
    refusal = Reply { is_ok: false, outcome, payload: protocol.payload("setup-full") }
    return @mail_reply(edit tx, id, refusal)
  }

  session.accept(request)
  @dispatch(edit tx, id)
}

pub fn Relay.remove_client(edit self, edit tx: Tx, id: SessionId) {
  claim every other: SessionId { other == id or keeps(old @sessions, @sessions, other) }
  claim if (old @sessions).get(id)?.stage is some(:sent(_)) { keeps(old @sessions, @sessions, id) }

  @mailboxes.remove(id)

  // A request that's running may still commit, so its session stays until the reply comes.
  if @sessions.get(id) is some(session) and session.stage is not :sent(_) { @close(edit tx, id) }
  @advance(edit tx)
  @advance_plan(edit tx)
}

// ## Sessions

fn Relay.dispatch(edit self, edit tx: Tx, id: SessionId) {
  proved require not @is_shutting_down

  is_paused = @route.switch is not none
  call = @sessions.at_to_edit(id).dispatch(is_paused, Clock.monotonic()) else return
  @send_call(edit tx, id, call)
}

fn Relay.close(edit self, edit tx: Tx, id: SessionId) {
  session = copy @sessions.at(id)
  @remove_session(edit tx, id)
  if session.is_open { @order(edit tx, session.worker, :close(id)) }
}

fn Relay.remove_session(edit self, edit tx: Tx, id: SessionId) {
  replaying_on = copy @sessions.at(id).replay?.worker
  @record_parking(id)
  @sessions.remove(id)
  @awaited.remove(id)
  if replaying_on is some(worker) { @order(edit tx, worker, :close(id)) }
}

// Ends a session that its worker no longer has, or is about to lose. Its request, if any, is never
// sent again.
fn Relay.end(edit self, edit tx: Tx, id: SessionId, ending: Ending) {
  @remove_session(edit tx, id)
  @mail_ending(edit tx, id, ending)
}

// ## Workers

pub fn Relay.is_connected(self, link: Link) -> Bool {
  @workers.get(link.name)?.link_number == link.number
}

pub fn Relay.link_of(self, name: Str) -> Link? {
  claim (result is none) == not @workers.has(name)
  claim if result is some(link) { link.name == name and @is_connected(link) }

  Link { name, number: (try @workers.get(name)).link_number }
}

// Returns none if a worker with this name is connected already.
pub fn Relay.add_worker(edit self, edit tx: Tx, name: Str) -> Link? {
  claim (result is none) == (old @workers).has(name)
  claim if result is some(added) { added.name == name and added.number > old @last_link }
  claim every link: Link {
    @is_connected(link) == ((old self).is_connected(link) or link == result)
  }

  if @workers.has(name) { return none }
  @last_link += 1
  @workers.put(name, Worker { link_number: @last_link })
  if @route.active == name { @order(edit tx, name, :active) }
  Link { name, number: @last_link }
}

pub fn Relay.remove_worker(edit self, edit tx: Tx, link: Link) {
  // The name is free at once, and **removing a connection again doesn't disturb its replacement.**
  spec was_connected = (old self).is_connected(link)
  claim if was_connected { not @workers.has(link.name) } else { identical(self, old self) }
  claim every other: Link {
    @is_connected(other) == ((old self).is_connected(other) and other != link)
  }

  claim @route.active == old @route.active
  claim if link.name != @route.active {
    every id: SessionId { keeps(old @sessions, @sessions, id) }
  }

  claim if was_connected and old @route.switch is some(switch) {
    @route.switch == if link.name == switch.from or link.name == switch.to { none } else { switch }
  }

  if not @is_connected(link) { return }
  name = link.name
  if @route.switch is some(switch) and (switch.from == name or switch.to == name) {
    @back_out(edit tx, :worker_lost(name), [])
  }

  if @has_plan_outside_pause() and (@plan?.from == name or @plan?.to == name) {
    @give_up(edit tx, :worker_lost(name))
  }

  @workers.remove(name)
  tx.wake_all(worker_removed)
  if @route.active != name { return }
  spec others = @workers
  for id in @sessions.keys() {
    invariant has_same_links(others, @workers)
    invariant every other: SessionId { not revives(old @sessions, @sessions, other) }

    is_expected = @is_shutting_down and @sessions.at(id).stage is not :sent(_)
    @end(edit tx, id, if is_expected { :shutting_down } else { :worker_lost })
  }
}

// ## Commands

// Chooses the first worker to serve clients.
pub fn Relay.start(edit self, edit tx: Tx, worker: Str) {
  if not @workers.has(worker) { fail Refusal.no_such_worker }
  @route.start(worker)
  @order(edit tx, worker, :active)
  tx.log_after_commit("worker {worker} is active")
}

// Ends a session at an administrator's word, whatever it's doing.
pub fn Relay.kill(edit self, edit tx: Tx, id: SessionId) {
  claim succeeds == is_live(old @sessions, id)
  claim if fails { identical(self, old self) }

  // It ends the session and tells its client. No request goes out until that's done.
  claim not is_live(@sessions, id)
  claim before Relay.advance(relay, _) {
    not is_live(relay.sessions, id) and relay.highest_sent == old @highest_sent
  }

  claim if succeeds and (old @mailboxes).get(id) is some(mail) {
    @mailboxes.get(id) == Mail { reply: mail.reply, ending: mail.ending else :killed }
  }

  // **It ends no other,** and tells no other client anything.
  claim every other: SessionId { other == id or keeps(old @sessions, @sessions, other) }
  claim every other: SessionId {
    other == id or @mailboxes.get(other) == (old @mailboxes).get(other)
  }

  // **A commit can't slip in behind a mark.** Only a request that's running is still waited for.
  spec stage = (old @sessions).get(id)?.stage
  claim if stage is some(:sent(:commit | :query(_) | :execute(_, _))) { may_commit(@sessions, id) }
  claim if stage is not some(:sent(_)) { not @sessions.has(id) }

  session = copy @sessions.get(id) else fail Refusal.no_such_session
  if session.is_killed { fail Refusal.no_such_session }

  // CLOSE comes behind a running request, and has no answer. So if that request can commit, only
  // its reply shows that a mark would cover it, and the session stays busy until then.
  if session.can_commit() { @sessions.at_to_edit(id).kill() } else { @remove_session(edit tx, id) }
  @mail_ending(edit tx, id, :killed)
  tx.wake_all(kill_for(id))

  // A worker that has been sent OPEN may have accepted it.
  if session.is_open or session.stage is :sent(_) { @order(edit tx, session.worker, :close(id)) }
  tx.log_after_commit("session {id} of {session.user} was killed")
  @advance(edit tx)
  @advance_plan(edit tx)
}

// ## Shutting down

// Lets the requests that are running finish, and sends no others.
pub fn Relay.shut_down(edit self, edit tx: Tx) {
  claim @is_shutting_down
  claim if old @route.switch is not none { tells_of_all(@summary, :shutting_down, old @sessions) }
  claim every id: SessionId {
    keeps(old @sessions, @sessions, id) or (old @sessions).get(id)?.stage is some(:held(_))
  }

  // Backing out would send the held requests, so their sessions end first. They're still named.
  culprits = @culprits()
  for id in @sessions.keys() {
    invariant every other: SessionId {
      identical(@sessions.get(other), (old @sessions).get(other))
        or (not @sessions.has(other) and (old @sessions).get(other)?.stage is some(:held(_)))
    }

    if @sessions.at(id).stage is :held(_) { @end(edit tx, id, :shutting_down) }
  }

  if @route.switch is not none { @back_out(edit tx, :shutting_down, culprits) }
  if @has_plan_outside_pause() { @give_up(edit tx, :shutting_down) }
  @is_shutting_down = true
  tx.wake_all(shutdown_began)
}

// Whether a shutdown may end this worker's connection.
pub fn Relay.is_done_with(self, worker: Str) -> Bool {
  // **No reply is cut off.** The worker owes none, and it won't be sent another request.
  claim if result { @is_shutting_down }
  claim every id: SessionId {
    if result and @sessions.get(id) is some(session) and session.stage is :sent(_) {
      worker != @route.active
    }
  }

  @is_shutting_down
    and not @sessions.any((_, session) => session.worker == worker and session.stage is :sent(_))
}
