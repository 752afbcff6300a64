// One client's session. It has one request at a time, which is held until it may go to the worker,
// and then waits for its reply. Between transactions it can be restored on another worker, and
// moved there.
import ./protocol { Name, Reply, Request, RequestNumber }
import ./setup { Setup }

pub type Stage = idle | held(Request) | sent(Request)

// A replay of the session's setup on another worker, one request at a time.
pub data Restore {
  worker: Text,
  pending: Request?,   // the request that the worker has yet to answer, or none when it's done
  replayed: Size = 0,  // how many settings and statements have been sent
}

pub type Session {
  pub readonly user: Text,
  pub readonly worker: Text,
  pub readonly stage: Stage,
  pub readonly is_open: Bool = false,  // whether the worker has accepted the session
  pub readonly is_in_transaction: Bool = false,
  pub readonly setup: Setup = Setup.new(),
  pub readonly restore: Restore? = none,
  pub readonly last_number: RequestNumber = 0,
}
  // **A transaction is never split.** A session stays on its worker while it has a transaction open
  // or a request running, and only a reply can end those.
  claim every method {
    if old @is_in_transaction or old @stage is :sent(_) { @worker == old @worker }
  }
  claim every method except [record_reply] {
    @is_in_transaction == old @is_in_transaction and identical(@setup, old @setup)
  }
  claim every method except [record_reply] {
    if old @stage is :sent(_) { @stage == old @stage }
  }

  // Between transactions, the settings that would be replayed are those that the client sees.
  claim if not @is_in_transaction { identical(@setup.current, @setup.committed) }

  // A setup is only replayed between transactions.
  claim if @restore is not none { not @is_in_transaction and @stage is not :sent(_) }

  // A late reply can't pass for the answer to a later request.
  claim every method { @last_number >= old @last_number }

  // **No request is sent twice.** Only `accept` leaves a request to be sent, and `dispatch` uses it
  // up.
  claim every method except [accept] {
    if @stage is :held(_) { @stage == old @stage }
  }

// A request on its way to a worker.
pub data Call { worker: Text, number: RequestNumber, request: Request }

pub fn Session.new(user: Str, worker: Str) -> Session {
  Session { user, worker, stage: :held(:open(user)) }
}

// A busy session can't be parked.
pub fn Session.is_busy(self) -> Bool { @is_in_transaction or @stage is :sent(_) }

fn Session.next_call(edit self, worker: Text, request: Request) -> Call {
  claim result.number == @last_number > old @last_number

  @last_number += 1
  Call { worker, number: @last_number, request }
}

// ## Requests

// Takes the client's next request.
pub fn Session.accept(edit self, take request: Request) {
  require @stage is :idle
  claim @stage == :held(old request)

  @stage = :held(request)
}

// Gives out the held request, if there is one. In a pause, only an open transaction may go on.
pub fn Session.dispatch(edit self, is_paused: Bool) -> Call? {
  require is_paused or @restore is none
  claim (result is not none) == (old @stage is :held(_) and (@is_in_transaction or not is_paused))
  claim if result is some(call) {
    old @stage == :held(call.request) and @stage == :sent(call.request) and call.worker == @worker
  }

  claim if result is some(call) { call.number == @last_number > old @last_number }

  :held(request) = copy @stage else return none
  if is_paused and not @is_in_transaction { return none }
  @stage = :sent(request)
  @next_call(@worker, request)
}

// Whether a reply with this number, from this worker, is the one that the client is waiting for.
pub fn Session.awaits_reply(self, worker: Str, number: RequestNumber) -> Bool {
  @stage is :sent(_) and worker == @worker and number == @last_number
}

pub fn Session.record_reply(edit self, reply: Reply) {
  claim @stage is :idle and @is_in_transaction == (reply.outcome is :open)
  claim if reply.outcome is not :committed { identical(@setup.committed, old @setup.committed) }
  claim if reply.outcome is :rolled_back { identical(@setup.current, old @setup.committed) }
  claim if old @stage is :sent(:rollback) { identical(@setup.committed, old @setup.committed) }

  // **No setting or statement is lost.** An open transaction gathers the settings that the worker
  // accepts, and a commit keeps them all.
  claim old @stage is :sent(answered) and every name: Name {
    setting = (old @setup).setting_after(answered, reply, name)
    match reply.outcome {
      :open => @setup.current.get(name) == setting
      :committed => answered is :rollback or @setup.committed.get(name) == setting
      :rolled_back => true
    }
  }

  claim old @stage is :sent(answered) and every name: Name {
    @setup.statements.get(name) == (old @setup).statement_after(answered, reply, name)
  }

  :sent(request) = copy @stage else panic("a request was sent")
  if request is :open(_) { @is_open = reply.is_ok }
  @setup.record(request, reply)
  @is_in_transaction = reply.outcome is :open
  @stage = :idle
}

// ## Moving

pub fn Session.begin_restore(edit self, worker: Str) -> Call {
  require @is_open and not @is_busy()
  claim result.worker == worker and result.request == :open(@user)
  claim @restore is some(begun) and begun.worker == worker and begun.replayed == 0
  claim result.number == @last_number > old @last_number

  request: Request = :open(@user)
  @restore = Restore { worker, pending: request }
  @next_call(worker, request)
}

// The replayed request that a reply with this number, from this worker, would answer.
pub fn Session.awaited_replay(self, worker: Str, number: RequestNumber) -> Request? {
  restore = try @restore
  if worker == restore.worker and number == @last_number { restore.pending } else { none }
}

// Goes on after the worker has accepted a replayed request. Returns none if that was the last.
pub fn Session.continue_restore(edit self) -> Call? {
  // Each call gives the setup's next step, until there are none.
  claim old @restore is some(before) and @restore is some(after) and match result {
    some(call) => call.request == @setup.replay_step(before.replayed)
      and call.worker == before.worker
      and after.replayed == before.replayed + 1
    none => @setup.replay_step(before.replayed) is none
  }

  edit restore = @restore else panic("the session is being restored")
  restore.pending = @setup.replay_step(restore.replayed)
  request = copy restore.pending else return none
  restore.replayed += 1
  worker = copy restore.worker
  @next_call(worker, request)
}

pub fn Session.abandon_restore(edit self) { @restore = none }

// A session that no worker has accepted yet has nothing to restore.
pub fn Session.is_ready_for(self, worker: Str) -> Bool {
  restore = @restore else return not @is_open and not @is_busy()
  restore.worker == worker and restore.pending is none
}

pub fn Session.move_to(edit self, worker: Str) {
  require @is_ready_for(worker)

  @worker = worker
  @restore = none
}
