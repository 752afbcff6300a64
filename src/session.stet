// One client's session. It has one request at a time, which is held until it may go to the worker,
// and then waits for its reply. Between transactions its setup can be replayed on another worker,
// and it can be moved there.
import ./protocol { Name, Reply, Request, RequestNumber }
import ./setup { Setup }

pub type Stage = idle | held(Request) | sent(Request)

// A replay of the session's setup on another worker, one request at a time.
pub data Replay {
  worker: Text,
  pending: Request?,   // the request that the worker has yet to answer, or none when it's done
  replayed: Size = 0,  // how many settings and statements have been sent
  answers: ProofOnly<List<(Request, Reply)>> = proof_only([]),
}

// What a worker's reply means for a replay.
pub type ReplayProgress = next(Call) | finished | refused(Request)

pub type Session {
  pub readonly user: Text,
  pub readonly worker: Text,
  pub readonly stage: Stage,
  pub readonly is_open: Bool = false,  // whether the worker has accepted the session
  pub readonly is_in_transaction: Bool = false,
  pub readonly is_killed: Bool = false,  // if so, it's only kept until its request is answered
  pub readonly busy_since: MonotonicTime? = none,  // when the request that made it busy was sent
  pub readonly setup: Setup = Setup.new(),
  pub readonly replay: Replay? = none,
  pub readonly last_number: RequestNumber = 0,
}
  // **A transaction is never split.** A session stays on its worker while it has a transaction open
  // or a request running, and only a reply can end those.
  claim every method {
    if old @is_in_transaction or old @stage is :sent(_) { @worker == old @worker }
  }
  claim every method except [record_reply] {
    @is_in_transaction == old @is_in_transaction and identical(@setup, old @setup)
  }
  claim every method except [record_reply] {
    if old @stage is :sent(_) { @stage == old @stage }
  }

  // A session has an age exactly while it's busy, and no later request starts that again.
  claim (@busy_since is not none) == (@is_in_transaction or @stage is :sent(_))
  claim every method {
    old @busy_since is none or @busy_since is none or @busy_since == old @busy_since
  }

  // Between transactions, the settings that would be replayed are those that the client sees.
  claim if not @is_in_transaction { identical(@setup.current, @setup.committed) }

  // A setup is only replayed between transactions.
  claim if @replay is not none { not @is_in_transaction and @stage is not :sent(_) }

  // A replay goes through its requests in order, and only past one that the worker has accepted.
  claim if @replay is some(replay) {
    @is_open
      and replay.pending == replay_request(@user, @setup, replay.answers.size)
      and replay.answers.size == replay.replayed + if replay.pending is none { 1 } else { 0 }
      and every index, (request, reply) in replay.answers {
        request == replay_request(@user, @setup, index) and is_acceptance(reply)
      }
  }

  // A session asks to be opened first, and has nothing to replay until it has been.
  claim @is_open or @setup.is_empty()
  claim if @stage is :held(request) | :sent(request) { (request is :open(_)) == not @is_open }

  // A killed session does nothing more. It keeps its request, so it stays busy until it's removed.
  claim if @is_killed { @stage is :sent(_) }
  claim every method except [kill] { @is_killed == old @is_killed }

  // A late reply can't pass for the answer to a later request.
  claim every method { @last_number >= old @last_number }

  // A request keeps its number until it's answered.
  claim every pub method {
    if old @stage is :sent(_) { @last_number == old @last_number }
  }

  // **No request is sent twice.** Only `accept` leaves a request to be sent, and `dispatch` uses it
  // up.
  claim every method except [accept] {
    if @stage is :held(_) { @stage == old @stage }
  }

// A request on its way to a worker.
pub data Call { worker: Text, number: RequestNumber, request: Request }

// A replay opens the session, and then takes each step of its setup.
spec fn replay_request(user: Text, setup: Setup, index: Int) -> Request? {
  if index <= 0 { return :open(user) }
  setup.replay_step(try Size.of(index - 1))
}

spec fn is_acceptance(reply: Reply) -> Bool { reply.is_ok and reply.outcome is :committed }

pub fn Session.new(user: Str, worker: Str) -> Session {
  Session { user, worker, stage: :held(:open(user)) }
}

// A busy session can't be parked.
pub fn Session.is_busy(self) -> Bool { @is_in_transaction or @stage is :sent(_) }

// Whether the client has lost nothing since `before`. A held request may have been sent meanwhile.
pub spec fn Session.carries_on(self, before: Session) -> Bool {
  (@user, @is_open, @is_in_transaction) == (before.user, before.is_open, before.is_in_transaction)
    and @is_killed == before.is_killed
    and @last_number >= before.last_number
    and identical(@setup, before.setup)
    and match before.stage {
      :idle => true
      :held(request) => @stage == :held(request) or @stage == :sent(request)
      :sent(_) => @stage == before.stage and @last_number == before.last_number
    }
}

fn Session.next_call(edit self, worker: Text, request: Request) -> Call {
  claim result.number == @last_number > old @last_number

  @last_number += 1
  Call { worker, number: @last_number, request }
}

// ## Requests

// Takes the client's next request.
pub fn Session.accept(edit self, take request: Request) {
  require @is_open and @stage is :idle and request is not :open(_)
  claim @stage == :held(old request)

  @stage = :held(request)
}

// Gives out the held request, if there is one. In a pause, only an open transaction may go on.
pub fn Session.dispatch(edit self, is_paused: Bool, now: MonotonicTime) -> Call? {
  require is_paused or @replay is none
  claim (result is not none) == (old @stage is :held(_) and (@is_in_transaction or not is_paused))
  claim if result is some(call) {
    old @stage == :held(call.request) and @stage == :sent(call.request) and call.worker == @worker
  }

  claim if result is some(call) { call.number == @last_number > old @last_number }
  claim if result is not none and old @busy_since is none { @busy_since == now }

  :held(request) = copy @stage else return none
  if is_paused and not @is_in_transaction { return none }
  if not @is_in_transaction { @busy_since = now }
  @stage = :sent(request)
  @next_call(@worker, request)
}

// Whether a reply with this number, from this worker, is the one that the client is waiting for.
pub fn Session.awaits_reply(self, worker: Str, number: RequestNumber) -> Bool {
  @stage is :sent(_) and worker == @worker and number == @last_number
}

pub fn Session.record_reply(edit self, reply: Reply) {
  proved require not @is_killed
  claim @stage is :idle and @is_in_transaction == (reply.outcome is :open)
  claim if reply.outcome is not :committed { identical(@setup.committed, old @setup.committed) }
  claim if reply.outcome is :rolled_back { identical(@setup.current, old @setup.committed) }
  claim if old @stage is :sent(:rollback) { identical(@setup.committed, old @setup.committed) }

  // **No setting or statement is lost.** An open transaction gathers the settings that the worker
  // accepts, and a commit keeps them all.
  claim old @stage is :sent(answered) and every name: Name {
    setting = (old @setup).setting_after(answered, reply, name)
    match reply.outcome {
      :open => @setup.current.get(name) == setting
      :committed => answered is :rollback or @setup.committed.get(name) == setting
      :rolled_back => true
    }
  }

  claim old @stage is :sent(answered) and every name: Name {
    @setup.statements.get(name) == (old @setup).statement_after(answered, reply, name)
  }

  // The same goes for the order in which the settings were last set.
  claim old @stage is :sent(answered) and match reply.outcome {
    :open => @setup.current.keys() == (old @setup).order_after(answered, reply)
    :committed =>
      answered is :rollback or @setup.committed.keys() == (old @setup).order_after(answered, reply)
    :rolled_back => true
  }

  :sent(request) = copy @stage else panic("a request was sent")
  if request is :open(_) { @is_open = reply.is_ok }
  @setup.record(request, reply)
  @is_in_transaction = reply.outcome is :open
  if not @is_in_transaction { @busy_since = none }
  @stage = :idle
}

// ## Killing

// Whether the request that's running, if any, could commit before a CLOSE that's sent now.
pub fn Session.can_commit(self) -> Bool {
  :sent(request) = @stage else return false
  match request {
    :open(_) | :begin | :rollback => false
    :set(_, _) | :reset(_) | :prepare(_, _) | :deallocate(_) => not @is_in_transaction
    :commit | :query(_) | :execute(_, _) => true  // The SQL may itself be a commit.
  }
}

pub fn Session.kill(edit self) {
  proved require @stage is :sent(_)

  @is_killed = true
}

// ## Moving

pub fn Session.begin_replay(edit self, worker: Str) -> Call {
  require @is_open and not @is_busy()
  claim result.worker == worker and result.request == :open(@user)
  claim @replay is some(begun) and begun.worker == worker and begun.replayed == 0
  claim @replay?.pending == result.request
  claim result.number == @last_number > old @last_number

  request: Request = :open(@user)
  @replay = Replay { worker, pending: request }
  @next_call(worker, request)
}

// Whether a reply with this number, from this worker, is the one that the replay is waiting for.
pub fn Session.awaits_replay(self, worker: Str, number: RequestNumber) -> Bool {
  replay = @replay else return false
  replay.pending is not none and worker == replay.worker and number == @last_number
}

// Takes the worker's reply to the replayed request, and goes on if it was accepted.
pub fn Session.continue_replay(edit self, reply: Reply) -> ReplayProgress {
  claim (result is :refused(_)) == not is_acceptance(reply)

  // Each acceptance gives the setup's next step, until there are none.
  claim old @replay is some(before) and @replay is some(after) and match result {
    :next(call) => call.request == @setup.replay_step(before.replayed)
      and call.request == after.pending
      and call.worker == before.worker
      and call.number == @last_number > old @last_number
      and after.replayed == before.replayed + 1
    :finished => @setup.replay_step(before.replayed) is none and after.pending is none
    :refused(request) => request == before.pending and identical(self, old self)
  }

  claim @replay?.worker == old @replay?.worker

  edit replay = @replay else panic("the session is being replayed")
  answered = copy replay.pending else panic("a request was replayed")
  if not reply.is_ok or reply.outcome is not :committed { return :refused(answered) }
  replay.answers = proof_only(replay.answers + [(answered, reply)])
  replay.pending = @setup.replay_step(replay.replayed)
  request = copy replay.pending else return :finished
  replay.replayed += 1
  worker = copy replay.worker
  :next(@next_call(worker, request))
}

pub fn Session.abandon_replay(edit self) { @replay = none }

// A session that no worker has accepted yet has nothing to replay.
pub fn Session.is_ready_for(self, worker: Str) -> Bool {
  replay = @replay else return not @is_open and not @is_busy()
  replay.worker == worker and replay.pending is none
}

// Whether this worker has accepted the request, in the replay that's under way.
spec fn Session.has_replayed(self, worker: Str, request: Request) -> Bool {
  @replay is some(replay)
    and replay.worker == worker
    and any (asked, reply) in replay.answers { asked == request and is_acceptance(reply) }
}

pub fn Session.move_to(edit self, worker: Str) {
  require @is_ready_for(worker)
  claim @worker == worker and @replay is none

  // **Nothing is left behind.** The worker has accepted the session, and each of its settings and
  // statements as the client sees them.
  spec before = old self
  claim if @is_open { before.has_replayed(worker, :open(@user)) }
  claim every name, value in @setup.current.value { before.has_replayed(worker, :set(name, value)) }
  claim every name, text in @setup.statements.value {
    before.has_replayed(worker, :prepare(name, text))
  }

  // **It accepted the settings in order,** straight after the session, and only once each.
  claim if before.replay is some(done) {
    done.answers.size == 1 + @setup.current.size + @setup.statements.size
      and every index, name in @setup.current.keys() {
        done.answers[1 + index].0 is :set(replayed, _) and replayed == name
      }
  }

  @worker = worker
  @replay = none
}
