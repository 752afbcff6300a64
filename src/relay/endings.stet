// The ways in which a session ends, and who is told of each.
part of relay

const session_killed = tasks.Notify.new()

// Why a session ends, what its client is told, and whether its own worker is sent CLOSE. In the
// last three, that worker no longer has the session, or is about to lose it.
table Ending      | goodbye: Goodbye? | sends_close: Bool {
  client_left     | none              | true
  killed          | :killed           | true
  reply_too_long  | :reply_too_long   | true
  ended_by_worker | :ended_by_worker  | false
  worker_lost     | :worker_lost      | false
  shutting_down   | :shutting_down    | false
}

// This is the only function that removes a session. Its request, if any, is never sent again.
fn Relay.end_session(edit self, edit tx: Tx, id: SessionId, ending: Ending) {
  claim not @sessions.has(id) and has_same_links(old @workers, @workers)
  claim every other: SessionId {
    other == id or identical(@sessions.get(other), (old @sessions).get(other))
  }

  session = copy @sessions.at(id)
  @sessions.remove(id)
  @waits.stop_waiting_for(id, session.user)
  @announce_ending(edit tx, id, session, ending)
}

// Tells the client, and each worker that has to forget the session. `session` is as it was before.
fn Relay.announce_ending(edit self, edit tx: Tx, id: SessionId, session: Session, ending: Ending) {
  proved require not is_live(@sessions, id)

  if session.is_killed { return }  // Everyone was told at the KILL.
  if session.replay is some(replay) { @order(edit tx, replay.worker, :close(id)) }
  if ending.goodbye is some(goodbye) { @mail_goodbye(edit tx, id, goodbye) }

  // A worker that has been sent OPEN may have accepted it.
  may_have_session = session.is_open or session.stage is :sent(_)
  if ending.sends_close and may_have_session { @order(edit tx, session.worker, :close(id)) }
}

pub fn Relay.remove_client(edit self, edit tx: Tx, id: SessionId) {
  claim every other: SessionId { other == id or keeps(old @sessions, @sessions, other) }
  claim if (old @sessions).get(id)?.stage is some(:sent(_)) { keeps(old @sessions, @sessions, id) }

  @mailboxes.remove(id)

  // A request that's running may still commit, so its session stays until the reply comes.
  if @sessions.get(id) is some(session) and session.stage is not :sent(_) {
    @end_session(edit tx, id, :client_left)
  }

  @advance(edit tx)
}

pub fn kill_for(id: SessionId) -> tasks.Notify { session_killed.derive(Int(id)) }

// Ends a session at an administrator's word, whatever it's doing.
pub fn Relay.kill(edit self, edit tx: Tx, id: SessionId) {
  claim succeeds == is_live(old @sessions, id)
  claim if fails { identical(self, old self) }

  // It ends the session and tells its client. No request goes out until that's done.
  claim not is_live(@sessions, id)
  claim before Relay.advance(relay, _) {
    not is_live(relay.sessions, id) and relay.highest_sent == old @highest_sent
  }

  claim if succeeds and (old @mailboxes).get(id) is some(mail) {
    @mailboxes.get(id) == Mail { reply: mail.reply, goodbye: :killed }
  }

  // **It ends no other,** and tells no other client anything.
  claim every other: SessionId { other == id or keeps(old @sessions, @sessions, other) }
  claim every other: SessionId {
    other == id or @mailboxes.get(other) == (old @mailboxes).get(other)
  }

  // **A commit can't slip in behind a mark.** Only a request that's running is still waited for.
  spec stage = (old @sessions).get(id)?.stage
  claim if stage is some(:sent(:commit | :query(_) | :execute(_, _))) { may_commit(@sessions, id) }
  claim if stage is not some(:sent(_)) { not @sessions.has(id) }

  session = copy @sessions.get(id) else fail Refusal.no_such_session
  if session.is_killed { fail Refusal.no_such_session }

  // CLOSE comes behind a running request, and has no answer. So if that request can commit, only
  // its reply shows that a mark would cover it, and the session stays busy until then.
  if session.can_commit() {
    @sessions.at_to_edit(id).kill()
    @announce_ending(edit tx, id, session, :killed)
  } else {
    @end_session(edit tx, id, :killed)
  }

  tx.wake_all(kill_for(id))
  tx.log_after_commit("session {id} of {session.user} was killed")
  @advance(edit tx)
}
