import ./protocol { Outcome }

fn accepted(outcome: Outcome) -> Reply {
  Reply { is_ok: true, outcome, payload: protocol.payload("") }
}

fn Session.run(edit self, request: Request, outcome: Outcome) {
  @accept(request)
  expect @dispatch(false, Clock.monotonic())?.request == request
  @record_reply(accepted(outcome))
}

fn opened() -> Session {
  var session = Session.new("ann", "old")
  expect session.dispatch(false, Clock.monotonic())
    == Call { worker: "old", number: 1, request: :open("ann") }
  session.record_reply(accepted(:committed))
  session
}

test "in a pause, a transaction may finish but the next one is held" {
  var session = opened()
  session.run(:begin, :open)
  session.accept(:commit)
  expect session.dispatch(true, Clock.monotonic())?.request == :commit and session.is_busy()
  session.record_reply(accepted(:committed))

  session.accept(:begin)
  expect session.dispatch(true, Clock.monotonic()) is none and not session.is_busy()
  expect session.dispatch(false, Clock.monotonic())?.request == :begin
  expect session.dispatch(false, Clock.monotonic()) is none
}

test "a session moves once its setup has been replayed, and its held request follows it" {
  setting: Request = :set("zone", protocol.payload("UTC"))
  var session = opened()
  session.run(setting, :committed)
  session.accept(:begin)

  expect session.begin_replay("new") == Call { worker: "new", number: 3, request: :open("ann") }
  expect session.continue_replay(accepted(:committed))
    == :next(Call { worker: "new", number: 4, request: setting })
  expect session.continue_replay(accepted(each(:open, :rolled_back))) == :refused(setting)
  expect not session.is_ready_for("new")
  expect session.continue_replay(accepted(:committed)) is :finished
  expect session.is_ready_for("new") and not session.is_ready_for("other")

  session.move_to("new")
  expect session.dispatch(false, Clock.monotonic())
    == Call { worker: "new", number: 5, request: :begin }
}

test "a late reply to an abandoned replay isn't taken for the next one's" {
  var session = opened()
  first = session.begin_replay("new")
  session.abandon_replay()
  second = session.begin_replay("new")
  expect not session.awaits_replay("new", first.number)
  expect not session.awaits_replay("old", second.number)
  expect session.awaits_replay("new", second.number) and session.replay?.pending == :open("ann")
}

test "a session that hasn't been opened moves as it is" {
  var session = Session.new("ann", "old")
  expect session.dispatch(true, Clock.monotonic()) is none
  session.move_to("new")
  expect session.dispatch(false, Clock.monotonic())
    == Call { worker: "new", number: 1, request: :open("ann") }
}
