// New clients, and their requests on the way to the active worker.
part of relay

// Fails with the client's goodbye if it can't be served.
pub fn Relay.add_client(edit self, edit tx: Tx, user: Str) -> SessionId {
  // A newcomer is only held in a pause.
  claim if succeeds and @route.switch is none { @sessions.get(result)?.stage == :sent(:open(user)) }

  if @is_shutting_down { fail Goodbye.shutting_down }
  worker = @route.active else fail Goodbye.no_worker
  if not @workers.has(worker) { fail Goodbye.no_worker }
  @last_session += 1
  id = @last_session
  @sessions.put(id, Session.new(user, worker))
  @mailboxes.put(id, Mail {})
  @dispatch(edit tx, id)
  id
}

// `has_memory` says whether the process has room for a setup to grow.
pub fn Relay.submit(edit self, edit tx: Tx, id: SessionId, request: Request, has_memory: Bool) {
  claim before Session.accept(_, accepted) { accepted == request }

  // **A request is only held in a pause.**
  claim if @route.switch is none and old holds_nothing(@sessions) { holds_nothing(@sessions) }

  // The relay's own refusal says whether a transaction is open, and never that anything committed.
  claim before Relay.mail_reply(relay, _, to, refusal) {
    is_open = relay.sessions.get(id)?.is_in_transaction == true
    to == id and not refusal.is_ok and refusal.outcome == if is_open { :open } else { :rolled_back }
  }

  if @is_shutting_down { fail Goodbye.shutting_down }

  // If the session has ended, its mailbox says why.
  edit session = @sessions.get_to_edit(id) else return
  if not session.setup.has_room_for(request, has_memory) {
    outcome: Outcome = if session.is_in_transaction { :open } else { :rolled_back }
    refusal = Reply { is_ok: false, outcome, payload: protocol.payload("setup-full") }
    return @mail_reply(edit tx, id, refusal)
  }

  session.accept(request)
  @dispatch(edit tx, id)
}

fn Relay.dispatch(edit self, edit tx: Tx, id: SessionId) {
  proved require not @is_shutting_down

  is_paused = @route.switch is not none
  call = @sessions.at_to_edit(id).dispatch(is_paused, Clock.monotonic()) else return
  @send_call(edit tx, id, call)
}
