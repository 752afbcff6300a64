// Runs the relay between model clients and three model databases, in random orders. The models
// follow README.md, and check the rules in NOTES.md from what they're sent.
import random

// One session's state in a database. A client keeps one too, for what it expects to find there.
data View {
  settings: Map<Text, Text> = Map(),
  before_transaction: Map<Text, Text>? = none,
  statements: Map<Text, Text> = Map(),
}

// Carries out a request, and returns the words of its reply. Any failure ends the transaction.
fn View.run(edit self, request: Str, is_ok: Bool) -> Text {
  if not is_ok or request == "ROLLBACK" {
    if @before_transaction.take() is some(settings) { @settings = settings }
    return if is_ok { "OK rolled-back" } else { "ERR rolled-back" }
  }

  match request.words().list() {
    ["BEGIN"] if @before_transaction is none => @before_transaction = @settings
    ["COMMIT"] => @before_transaction = none
    ["SET", name, value] => @settings[name] = value
    ["RESET", name] => _ = @settings.swap_remove(name)
    ["PREPARE", name, text] => @statements[name] = text
    ["DEALLOCATE", name] => _ = @statements.swap_remove(name)
    else => {}
  }

  if @before_transaction is none { "OK committed" } else { "OK open" }
}

data Client {
  id: SessionId,
  view: View = View {},
  unsent: Text? = "OPEN app",      // a request that no database has received yet
  running: RequestNumber? = none,  // a request that the relay has sent, and has no reply to
  can_commit: Bool = false,        // whether that request can
  busy_since: MonotonicTime? = none,
  is_waiting: Bool = true,
  reply: Text? = none,
  goodbye: Goodbye? = none,  // what the relay has to tell it next
  is_connected: Bool = true,
  is_killed: Bool = false,
}

// A request that a database has received and not yet run. CLOSE has no number.
data Job { session: SessionId, number: RequestNumber?, request: Text, is_replay: Bool }

data Database {
  name: Text,
  position: Position = 0,
  is_active: Bool = false,
  sessions: Map<SessionId, View> = Map(),
  jobs: List<Job> = [],
  frames: List<Text> = [],  // on their way to the relay
  reported: Position? = none,
}

// What the models have seen of the switch that's running.
data ModelPause {
  number: MarkNumber,
  to: Size,
  is_marked: Bool = false,
  replays: Map<SessionId, RequestNumber> = Map(),  // each session's latest replayed request
  cause: Cause? = none,                            // why it has to back out now
}

// A trial that has begun, or has to begin now. It has a number once its MARK has arrived.
data ModelTrial { began: MonotonicTime, number: MarkNumber? = none, goal: Position? = none }

// What the plan that's running has to do.
data ModelPlan {
  to: Size,
  max_pause: Duration,
  window_end: MonotonicTime,
  next_trial: MonotonicTime,  // none may begin before this
  trial: ModelTrial? = none,
  trial_time: Duration? = none,
  pauses: List<MonotonicTime> = [],  // when each began
  reason: Reason? = none,            // why it has to give up now
}

data World {
  relay: Relay = Relay {},
  tx: Tx = Tx.for_test(),
  rng: random.Rng,
  databases: List<Database> = ["a", "b", "c"].map(name => Database { name }),
  active: Size = 0,
  links: List<Link> = [],      // each database's connection
  old_links: List<Link> = [],  // those that have been replaced
  clients: Map<SessionId, Client> = Map(),
  last_committed: Position = 0,
  is_standby_stuck: Bool = false,  // so that a replay can outlast its switch
  pause: ModelPause? = none,
  has_plans: Bool = false,
  has_kills: Bool = false,
  kills: List<Text> = [],  // what each killed session, and the switch or plan, was doing
  plan: ModelPlan? = none,
  last_mark: MarkNumber = 0,
  plan_endings: List<Text> = [],
  requests: Int = 0,
  replays: Int = 0,
  switches: Int = 0,
  back_outs: List<Cause> = [],
}

fn World.new(seed: u64) -> World {
  var world = World { rng: random.new(seed) }
  for name in ["a", "b", "c"] {
    link = world.dial_in(name)
    world.links.push(link)
  }

  world.relay.start(edit world.tx, "a")
  world.databases[0].reported = 0
  world.receive_orders()
  world
}

// ## Clients

fn World.connect(edit self) {
  if @clients.count((_, client) => client.is_connected) >= 4 { return }
  id = @relay.add_client(edit @tx, "app")
  @clients[id] = Client { id }
}

fn World.pick_client(edit self) -> SessionId? {
  ids = @clients.filter_map((id, client) => if client.is_connected { id } else { none })
  copy @rng.choice(ids)
}

// Each value is used once, so a stale or rolled-back one can't pass for the right one.
fn World.send_request(edit self, id: SessionId) {
  if @clients[id].is_waiting { return }
  @requests += 1
  name = "n{@rng.below(3)}"
  request = match @rng.below(12) {
    0..=1 => "BEGIN"
    2..=3 => "COMMIT"
    4..=5 => "ROLLBACK"
    6..=7 => "SET {name} {@requests}"
    8 => "RESET {name}"
    9 => "PREPARE {name} {@requests}"
    10 => "DEALLOCATE {name}"
    else => "QUERY {@requests}"
  }

  @submit(id, request, has_memory: @rng.below(20) > 0)
}

fn World.submit(edit self, id: SessionId, request: Str, has_memory: Bool) {
  edit client = @clients[id]
  client.is_waiting = true
  if not has_memory and request.cut(' ').0 is "SET" | "PREPARE" {
    outcome = if client.view.before_transaction is none { "rolled-back" } else { "open" }
    client.reply = "ERR {outcome} setup-full"
  } else {
    client.unsent = request
  }

  parsed = protocol.parse_request(request) else panic("a bad request")
  @relay.submit(edit @tx, id, parsed, has_memory)
}

fn World.disconnect(edit self, id: SessionId) {
  @clients[id].is_connected = false
  @relay.remove_client(edit @tx, id)
}

fn Client.lose_session(edit self, goodbye: Goodbye) {
  @view = View {}
  @running = none
  @busy_since = none
  @goodbye = goodbye
}

// Rule 13: the models expect nothing of this but the end of one session.
fn World.kill(edit self) {
  id = copy @rng.choice(@clients.keys().last_items(8)) else return
  edit client = @clients[id]
  if client.is_killed or (not client.is_connected and client.running is none) {
    expect @relay.kill(edit @tx, id) fails :no_such_session
    return
  }

  if not client.can_commit { client.running = none }
  if client.running is none { client.busy_since = none }
  doing = if client.running is not none {
    "committing"
  } else if client.unsent.take() is not none {  // Rule 14: no database may receive this now.
    "held"
  } else {
    "other"
  }

  client.is_killed = true
  client.goodbye = :killed
  stage = @relay.route.switch?.phase.word else if @plan is none { "serving" } else { "planning" }
  @kills.push("{doing} while {stage}")
  @relay.kill(edit @tx, id)
}

fn World.read_mail(edit self) {
  for id in @clients.keys() {
    if not @clients[id].is_connected { continue }
    mail = @relay.take_mail(id)
    if mail.reply is some(reply) {
      expect @clients[id].reply.take() == reply.body().utf8_lossy()
      @clients[id].is_waiting = false
    }

    expect mail.goodbye == @clients[id].goodbye
    if mail.goodbye is not none { @disconnect(id) }
  }
}

// ## Databases

fn World.dial_in(edit self, name: Str) -> Link {
  @relay.add_worker(edit @tx, name) else panic("the name is free")
}

fn World.receive_orders(edit self) {
  for at in 0..@databases.size {
    for order in @relay.take_orders(@links[at]) { @receive(at, order.body().utf8_lossy()) }
  }
}

fn World.receive(edit self, at: Size, frame: Str) {
  edit database = @databases[at]
  match frame.words().list() {
    ["ACTIVE"] => {
      // Rule 4.
      expect database.reported is some(reported) and reported >= @last_committed
      expect at == @active
      database.is_active = true
    }
    ["STANDBY"] => database.is_active = false
    ["MARK", number] => {
      @last_committed = max(@last_committed, database.position)
      database.frames.push("MARKED {number} {database.position}")

      // Rule 11.
      expect whole(number) > @last_mark
      @last_mark = whole(number)
      if @pause is none { @check_trial_mark(at) } else { @check_mark(at) }
    }
    ["REACH", goal] => {
      // A switch may be over already, if the new worker had reported enough before it was asked.
      if @pause is none and @plan is some(plan) {
        expect at == plan.to and whole(goal) == plan.trial?.goal
      }

      database.frames.push("POSITION {database.position}")
    }
    ["CLOSE", id] => {
      database.jobs.push(Job {
        session: whole(id),
        number: none,
        request: "CLOSE",
        is_replay: false,
      })
    }
    ["REQUEST", id, number, ..] => {
      job = Job {
        session: whole(id),
        number: whole(number),
        request: frame.trim_prefix("REQUEST {id} {number} "),
        is_replay: not database.is_active,
      }

      database.jobs.push(job)
      @check_request(at, job)
    }
    else => panic("an unknown frame")
  }
}

fn whole(word: Str) -> u64 { word.to_u64() else panic("not a number") }

// Rule 4: nothing that could still commit is under way when the mark is asked for.
fn World.check_mark(edit self, at: Size) {
  edit pause = @pause else panic("a mark outside a switch")
  expect at == @active and not pause.is_marked
  pause.is_marked = true
  for _, client in @clients {
    expect client.running is none
    expect not client.is_connected or client.is_killed or client.view.before_transaction is none
  }
}

fn World.check_request(edit self, at: Size, job: Job) {
  edit client = @clients[job.session]
  if not job.is_replay {
    // Rule 2.
    expect client.unsent.take() == job.request and at == @active
    client.running = job.number
    client.can_commit = match job.request.cut(' ').0 {
      "OPEN" | "BEGIN" | "ROLLBACK" => false
      "COMMIT" | "QUERY" => true
      else => client.view.before_transaction is none
    }

    if client.busy_since is none { client.busy_since = Clock.monotonic() }

    // Rule 4: a pause only lets a transaction finish.
    expect @pause is none or client.view.before_transaction is not none
    return
  }

  edit pause = @pause else panic("a replay outside a switch")
  expect at == pause.to and pause.is_marked
  expect @databases[at].reported is some(reported) and reported >= @last_committed
  pause.replays[job.session] = job.number else panic("a request has a number")

  // Rules 1, 3 and 5.
  @replays += 1
  expect client.view.before_transaction is none
  match job.request.words().list() {
    ["SET", name, value] => expect client.view.settings.get(name) == value
    ["PREPARE", name, text] => expect client.view.statements.get(name) == text
    else => expect job.request == "OPEN app"
  }
}

// Runs the oldest job of one session. Different sessions go at different speeds.
fn World.run_job(edit self, at: Size, may_fail: Bool) {
  edit database = @databases[at]
  id = (copy @rng.choice(database.jobs) else return).session
  job = database.jobs.remove(
    database.jobs.find_where(job => job.session == id) else panic("no job")
  )
  number = job.number else {
    database.sessions.swap_remove(id)
    return
  }

  is_opening = job.request == "OPEN app"
  if is_opening { expect database.sessions.put(id, View {}) is none }
  edit view = database.sessions.get(id) else return  // It has been dropped.
  is_ok = is_opening or not may_fail or @rng.below(if job.is_replay { 6 } else { 20 }) > 0
  if job.is_replay {
    // Rule 5: values count up, so no setting may arrive after one that its client set later.
    if job.request.words().list() is ["SET", _, value] {
      expect view.settings.all((_, earlier) => whole(earlier) < whole(value))
    }

    // Rule 5: a replay never sets anything twice.
    before = view.settings.size + view.statements.size
    reply = view.run(job.request, is_ok)
    expect is_opening or not is_ok or view.settings.size + view.statements.size == before + 1
    return database.frames.push("REPLY {id} {number} {reply}")
  }

  // Rules 1, 4 and 5: the client finds its transaction, its data and its setup as it left them.
  edit client = @clients[id]
  expect view == client.view
  reply = view.run(job.request, is_ok)
  client.view = view
  client.reply = reply

  // Rule 4: a killed session's request may run after the mark, but only if it commits nothing.
  has_committed = reply == "OK committed" and not (client.is_killed and is_opening)
  if has_committed or not client.is_killed {
    expect database.position >= @last_committed and database.is_active and @pause?.is_marked != true
  }

  if has_committed {
    database.position += 1
    @last_committed = database.position
  }

  database.frames.push("REPLY {id} {number} {reply}")
}

fn World.drop_session(edit self, at: Size) {
  edit database = @databases[at]
  id = copy @rng.choice(database.sessions.keys()) else return
  database.sessions.swap_remove(id)
  database.frames.push("ENDED {id}")
}

fn World.deliver_frame(edit self, at: Size, may_fail: Bool) {
  edit database = @databases[at]
  if database.frames.is_empty() { return }
  frame = database.frames.remove(0)
  if frame.strip_prefix("POSITION ") is some(position) { database.reported = whole(position) }
  is_too_long = frame.starts_with("REPLY ") and may_fail and @rng.below(50) == 0
  body = if is_too_long { frame.pad_end(2 << 20) } else { copy frame }
  report = protocol.parse_report(body) else panic("a bad report")
  @relay.handle_report(edit @tx, @links[at], report)
  match frame.words().list() {
    ["REPLY", id, number, ..] => {
      edit client = @clients[whole(id)]
      if at == @active and client.running == whole(number) {
        client.running = none
        if not frame.ends_with(" open") { client.busy_since = none }
        if is_too_long { client.lose_session(:reply_too_long) }
      }

      is_refusal = is_too_long or not frame.ends_with(" OK committed")
      if @replay_at(at, whole(id)) == whole(number) and is_refusal { @expect_back_out(:refused) }
    }
    ["MARKED", number, position] if at == @active => @mark_trial(whole(number), whole(position))
    ["POSITION", position] if at == @plan?.to => @end_trial(whole(position))
    ["ENDED", id] if at == @active => @clients[whole(id)].lose_session(:ended_by_worker)
    ["ENDED", id] if @replay_at(at, whole(id)) is not none => @expect_back_out(:refused)
    else => {}
  }
}

// The latest request that this switch has replayed on a database, for a client that's still there.
fn World.replay_at(self, at: Size, id: SessionId) -> RequestNumber? {
  pause = try @pause
  if at == pause.to and @clients[id].is_connected { copy pause.replays.get(id) } else { none }
}

fn World.replicate(edit self, at: Size, lag: u64) {
  leader = @databases[@active].position
  edit database = @databases[at]
  if database.position + lag >= leader { return }
  database.position = leader - lag
  database.frames.push("POSITION {database.position}")
}

// The database loses its connection and its sessions, and dials in again.
fn World.reconnect(edit self, at: Size) {
  Database { name, position, is_active, .. } = copy @databases[at]
  @relay.remove_worker(edit @tx, @links[at])
  if at == @active or at == @pause?.to { @expect_back_out(:interrupted(:worker_lost(name))) }
  if at == @active or at == @plan?.to { @expect_give_up(:interrupted(:worker_lost(name))) }
  if at == @active {
    for _, edit client in @clients { client.lose_session(:worker_lost) }
  }

  @databases[at] = Database { name, position, is_active, reported: position }
  @old_links.push(@links[at])
  @links[at] = @dial_in(name)
}

// Rule 9: a replaced connection carries on, and the models expect nothing to come of it.
fn World.use_old_link(edit self) {
  link = copy @rng.choice(@old_links) else return
  @relay.handle_report(edit @tx, link, :position(u64.max_value()))
  if @pick_client() is some(id) { @relay.handle_report(edit @tx, link, :ended(id)) }
  expect not @relay.has_orders(link) and @relay.take_orders(link).is_empty()
  @relay.remove_worker(edit @tx, link)
}

// ## Plans

fn World.begin_plan(edit self) {
  to = (@active + 1 + @rng.below(2)) % 3
  max_pause = 20ms * (1 + @rng.below(6))
  slack = max_pause * (1 + @rng.below(12))
  now = Clock.monotonic()
  @relay.begin_plan(edit @tx, @databases[to].name, Limits { max_pause, slack })
  @plan = ModelPlan { to, max_pause, window_end: now + slack + max_pause, next_trial: now }
}

fn World.cancel(edit self) {
  @relay.cancel(edit @tx)
  @expect_back_out(:interrupted(:canceled))
  @expect_give_up(:interrupted(:canceled))
}

fn World.expect_give_up(edit self, reason: Reason) {
  if @pause is none and edit @plan is some(plan) { plan.reason = reason }
}

fn World.overdue_clients(self, max_pause: Duration) -> List<SessionId> {
  @clients.filter_map((id, client) => {
    is_there = client.is_connected or client.running is not none
    if is_there and Clock.monotonic() - (try client.busy_since) > max_pause { id } else { none }
  })
}

fn World.check_trial_mark(edit self, at: Size) {
  edit plan = @plan else panic("a mark outside a switch or a plan")
  edit trial = plan.trial else panic("a mark outside a trial")
  expect at == @active and trial.number is none
  trial.number = @last_mark
}

fn World.mark_trial(edit self, number: MarkNumber, position: Position) {
  edit plan = @plan else return
  if edit plan.trial is some(trial) and trial.number == number { trial.goal = position }
}

// Rule 10: this is the only place where the model lets a plan pause.
fn World.end_trial(edit self, position: Position) {
  var plan = copy @plan else return
  some(ModelTrial { began, goal: some(goal), .. }) = copy plan.trial else return
  if position < goal { return }
  now = Clock.monotonic()
  plan.trial = none
  plan.trial_time = now - began
  if (now - began) * 2 <= plan.max_pause and @overdue_clients(plan.max_pause).is_empty() {
    plan.pauses.push(now)
    @pause = ModelPause { number: @relay.route.switch?.number else panic("no pause"), to: plan.to }
  }

  @plan = plan
}

fn World.end_plan(edit self, ending: Str) {
  plan = @plan.take() else return

  // Rule 12.
  expect plan.pauses.size <= 3 and Clock.monotonic() <= plan.window_end
  @relay.end_plan(edit @tx)
  @plan_endings.push("{ending} after {plan.pauses.size}")
}

// Outside a pause, a plan gives up or begins a trial when it has cause to, and at no other time.
fn World.follow_plan(edit self) {
  if @pause is not none { return }
  var plan = copy @plan else return
  now = Clock.monotonic()
  overdue = @overdue_clients(plan.max_pause)
  if plan.window_end - now < plan.max_pause { plan.reason = :window_closed }
  if plan.pauses.size == 3 { plan.reason = :too_many_pauses }
  expect @relay.gave_up?.reason == plan.reason
  if @relay.gave_up is some(ended) {
    expect (ended.plan.pauses, ended.plan.trial_time) == (plan.pauses.size, plan.trial_time)
    expect ended.reason is :interrupted(:worker_lost(_))
      or ended.overdue.map(culprit => culprit.id) == overdue
    return @end_plan("{ended.reason}")
  }

  if plan.trial is none and now >= plan.next_trial and overdue.is_empty() {
    plan.trial = ModelTrial { began: now }
    @plan = plan
  }
}

// Every limit is a multiple of this step, so the runs have many ties. The relay is only told the
// time when it has asked to be.
fn World.pass_time(edit self) {
  wait = @relay.plan?.time_to_wait(Clock.monotonic())
  _ = tasks.sleep(10ms)
  plan = @plan else return
  if @pause is none {
    if wait is some(time) and time <= 10ms { @relay.advance_plan(edit @tx) }
  } else if plan.pauses.last() is some(began) and Clock.monotonic() - began >= plan.max_pause {
    @reach_time_limit()
  }
}

// ## The run

fn World.administer(edit self) {
  if @plan is not none {
    expect @relay.begin_switch(edit @tx, "c", forever) fails :busy
    if @rng.below(20) == 0 { @cancel() }
  } else if @pause is not none {
    @reach_time_limit()
  } else if @has_plans and @rng.below(4) > 0 {
    @begin_plan()
  } else {
    @begin_switch()
  }
}

fn World.begin_switch(edit self) {
  to = (@active + 1 + @rng.below(2)) % 3
  @pause = ModelPause { number: @relay.begin_switch(edit @tx, @databases[to].name, forever), to }
}

fn World.expect_back_out(edit self, cause: Cause) {
  if edit @pause is some(pause) { pause.cause = cause }
}

fn World.reach_time_limit(edit self) {
  @expect_back_out(:timed_out)
  @end_switch()
}

// A switch backs out when it has cause to, and at no other time.
fn World.end_switch(edit self) {
  pause = @pause.take() else return
  summary = @relay.end_switch(edit @tx, pause.number) else panic("no summary")
  :backed_out(cause, culprits) = summary.conclusion else {
    expect pause.cause is none
    @active = pause.to
    @switches += 1
    return @end_plan("switched")
  }

  expect cause == pause.cause
  @back_outs.push(cause)
  if cause is not :timed_out { @end_plan("backed out") }
  if edit @plan is some(plan) { plan.next_trial = Clock.monotonic() + plan.max_pause }
  if cause is not :timed_out or summary.switch.phase is not :parking { return }

  // Rule 6: the sessions with a transaction open or a request running are named, and no others.
  expect not culprits.is_empty()
  for id, client in @clients {
    is_in_transaction = client.is_connected and client.view.before_transaction is not none
    expect culprits.any(culprit => culprit.id == id)
      == (is_in_transaction or client.running is not none)
  }
}

fn World.step(edit self) {
  // The third database has less to do than the two that a switch is between.
  at = match @rng.below(5) {
    0..=1 => @active
    2..=3 if @pause is some(pause) => pause.to
    else => @rng.below(3)
  }

  match @rng.below(400) {
    0 => @reconnect(@rng.below(3))
    1..=3 => if @pick_client() is some(id) { @disconnect(id) }
    4..=7 => @administer()
    8..=9 => @is_standby_stuck = @rng.below(3) == 0
    10..=11 => @drop_session(@rng.below(3))
    12..=21 => @connect()
    22..=61 => @replicate(at, u64(@rng.below(2)))
    62..=139 => if @pick_client() is some(id) { @send_request(id) }
    140..=259 => if at == @active or not @is_standby_stuck { @run_job(at, may_fail: true) }
    else => @deliver_frame(at, may_fail: true)
  }

  if @rng.below(50) == 0 { @use_old_link() }
  @follow_relay()
  if @has_kills and @rng.below(40) == 0 {
    @kill()
    @follow_relay()
  }

  if @has_plans and @rng.below(12) == 0 {
    @pass_time()
    @follow_relay()
  }
}

fn World.follow_relay(edit self) {
  expect @pause?.cause is none or @relay.summary is not none
  if @relay.summary is not none { @end_switch() }
  @follow_plan()
  @receive_orders()
  @read_mail()

  // Rule 10: outside a pause, no request is held.
  expect @relay.route.switch?.number == @pause?.number
  expect @pause is not none
    or @clients.all((_, client) => client.unsent is none or not client.is_connected)
  expect @plan?.trial is none or @plan?.trial?.number is not none
}

// Lets the databases finish all their work.
fn World.settle(edit self) {
  @follow_relay()
  while @databases.any(database => database.jobs.size + database.frames.size > 0) {
    for at in 0..@databases.size {
      @run_job(at, may_fail: false)
      @deliver_frame(at, may_fail: false)
      @follow_relay()
    }
  }
}

fn run_world(seed: u64, has_plans: Bool = false, has_kills: Bool = false) -> World {
  var world = World { ..World.new(seed), has_plans, has_kills }
  for _ in 0..3000 { world.step() }

  if world.plan is not none {
    world.cancel()
    world.follow_relay()
  }

  // Rule 6: once the pause is over, every request is answered.
  world.reach_time_limit()
  world.settle()
  expect world.clients.all((_, client) => not (client.is_connected and client.is_waiting))

  // Whatever went before, a switch goes through once nothing holds it up.
  switches = world.switches
  world.begin_switch()
  for id in world.clients.keys() {
    if world.clients[id].is_connected { world.submit(id, "COMMIT", has_memory: true) }
    world.settle()
  }

  for at in 0..3 { world.replicate(at, lag: 0) }

  world.settle()
  expect world.switches == switches + 1

  // Nothing is left behind.
  while world.pick_client() is some(id) { world.disconnect(id) }

  world.settle()
  expect world.relay.sessions.is_empty() and world.relay.mailboxes.is_empty()
  expect world.databases.all(database => database.sessions.is_empty())
  world
}

test "the rules hold in any order of requests, replies, switches and lost workers" (seed: u64) {
  _ = run_world(seed)
}

test "those runs have many switches, replays and back-outs" {
  worlds = List.filled_by(20, seed => run_world(u64(seed)))
  expect worlds.sum(world => world.switches) >= 50
  causes = worlds.flat_map(world => world.back_outs)
  expect causes.count(cause => cause is :timed_out) >= 50
  expect causes.count(cause => cause is :refused) >= 10
  expect causes.count(cause => cause is :interrupted(:worker_lost(_))) >= 10
  expect worlds.sum(world => world.replays) >= 500
}

test "the rules hold with plans too, which pause and give up exactly when they should" (seed: u64) {
  _ = run_world(seed, has_plans: true)
}

test "those plans end in every way" {
  endings = List
    .filled_by(40, seed => run_world(u64(seed), has_plans: true))
    .flat_map(world => world.plan_endings)
  for ending in [
    "switched after 1",
    "switched after 2",
    "backed out",
    "too_many_pauses",
    "window_closed after 0",
    "window_closed after 2",
    "canceled",
    "worker_lost",
  ] {
    expect endings.count(words => words.contains(ending)) >= 3
  }
}

test "the rules hold whenever sessions are killed" (seed: u64, has_plans: Bool) {
  _ = run_world(seed, has_plans, has_kills: true)
}

test "those kills come at every point of a switch and a plan" {
  kills = List
    .filled_by(40, seed => run_world(u64(seed), has_plans: seed % 2 == 0, has_kills: true))
    .flat_map(world => world.kills)
  for words in [
    "committing while serving",
    "committing while planning",
    "committing while parking",
    "other while planning",
    "other while parking",
    "held while parking",
    "held while marking",
    "held while catching-up",
    "held while restoring",
  ] {
    expect kills.count(kill => kill == words) >= 3
  }
}

// A scene can't show this, since the first administrator's task takes its summary at once.
test "a switch can't begin until the last one's summary has been taken, which happens once" {
  var relay = World.new(0).relay, tx = Tx.for_test()
  first = relay.begin_switch(edit tx, "b", forever)
  relay.cancel(edit tx)
  expect relay.begin_switch(edit tx, "b", forever) fails :busy
  expect relay.end_switch(edit tx, first + 1) is none
  expect relay.end_switch(edit tx, first)?.conclusion == :backed_out(:interrupted(:canceled), [])

  // The first administrator's cleanup leaves the next switch, and its summary, alone.
  second = relay.begin_switch(edit tx, "b", forever)
  expect relay.end_switch(edit tx, first) is none and relay.route.switch?.number == second
  relay.cancel(edit tx)
  expect relay.end_switch(edit tx, first) is none
  expect relay.end_switch(edit tx, second)?.switch.number == second
}

test "orders come out once each and in order, however many batches that takes" {
  world = World.new(0)
  link = world.links[0]
  var relay = copy world.relay, tx = Tx.for_test()
  count = each(255, 256, 257, 600)
  for _ in 0..count { _ = relay.add_client(edit tx, "app") }

  var orders = List<Order>()
  while relay.has_orders(link) { orders.append(relay.take_orders(link)) }

  expect orders == List.filled_by(count, index => Order.request(u64(index + 1), 1, :open("app")))
}

test "goals don't pile up for a worker that isn't reading, and it's told the latest" {
  is_plan = each(false, true)
  world = World.new(0)
  (a, b) = (world.links[0], world.links[1])
  var relay = copy world.relay, tx = Tx.for_test()
  if is_plan {
    relay.begin_plan(edit tx, "b", Limits { max_pause: 2ms, slack: 1h })
  } else {
    relay.handle_report(edit tx, a, :marked(relay.begin_switch(edit tx, "b", forever), 0))
  }

  // Either each of the plan's trials is too slow, or the switch's goal keeps rising.
  for step in 1..=1000 {
    position = u64(step)
    relay.handle_report(
      edit tx,
      a,
      if is_plan { :marked(position, position) } else { :position(position) },
    )
    _ = tasks.sleep(2ms)
    if is_plan { relay.handle_report(edit tx, b, :position(position)) }
  }

  expect relay.take_orders(b).last() == :reach(1000) and not relay.has_orders(b)
}
