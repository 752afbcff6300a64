// One client's session. It has one request at a time, which is held until it may go to the worker,
// and then waits for its reply.
import ./protocol { Reply, Request, RequestNumber }
import ./setup { Setup }

pub type Stage = idle | held(Request) | sent(Request)

pub type Session {
  pub readonly user: Text,
  pub readonly worker: Text,
  pub readonly stage: Stage,
  pub readonly is_open: Bool = false,  // whether the worker has accepted the session
  pub readonly is_in_transaction: Bool = false,
  pub readonly setup: Setup = Setup.new(),
  pub readonly last_number: RequestNumber = 0,
}
  // **No request is sent twice.** Only `accept` leaves a request to be sent, and `dispatch` uses it
  // up.
  claim every method except [accept] {
    if @stage is :held(_) { @stage == old @stage }
  }

// A request on its way to a worker.
pub data Call { worker: Text, number: RequestNumber, request: Request }

pub fn Session.new(user: Str, worker: Str) -> Session {
  Session { user, worker, stage: :held(:open(user)) }
}

// Takes the client's next request.
pub fn Session.accept(edit self, take request: Request) {
  require @stage is :idle
  claim @stage == :held(old request)

  @stage = :held(request)
}

// Gives out the held request, if there is one.
pub fn Session.dispatch(edit self) -> Call? {
  claim (result is not none) == (old @stage is :held(_))
  claim if result is some(call) {
    old @stage == :held(call.request) and @stage == :sent(call.request) and call.worker == @worker
  }

  :held(request) = copy @stage else return none
  @stage = :sent(request)
  @last_number += 1
  Call { worker: @worker, number: @last_number, request }
}

// Whether a reply with this number, from this worker, is the one that the client is waiting for.
pub fn Session.awaits_reply(self, worker: Str, number: RequestNumber) -> Bool {
  @stage is :sent(_) and worker == @worker and number == @last_number
}

pub fn Session.record_reply(edit self, reply: Reply) {
  claim @stage is :idle and @is_in_transaction == (reply.outcome is :open)

  :sent(request) = copy @stage else panic("a request was sent")
  if request is :open(_) { @is_open = reply.is_ok }
  @setup.record(request, reply)
  @is_in_transaction = reply.outcome is :open
  @stage = :idle
}
