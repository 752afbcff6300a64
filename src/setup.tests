import ./protocol { Outcome }

// Records a request as a client writes it, with the outcome that the worker gave.
fn Setup.run(edit self, request: Str, outcome: Outcome, is_ok: Bool = true) {
  @record(parse(request), Reply { is_ok, outcome, payload: protocol.payload("") })
}

fn parse(request: Str) -> Request { protocol.parse_request(request) else panic("a bad request") }

fn Setup.replay(self) -> List<Text> {
  var requests = List<Text>()
  while @replay_step(requests.size) is some(request) { requests.push(request.body().utf8_lossy()) }

  requests
}

test "only the last value of what's still there is replayed, settings first" {
  var setup = Setup.new()
  for request in [
    "PREPARE find select 1",
    "PREPARE gone select 2",
    "SET zone UTC",
    "SET role clerk",
    "SET zone CET",
    "RESET role",
    "DEALLOCATE gone",
    "EXECUTE find",
  ] {
    setup.run(request, :committed)
  }

  expect setup.replay() == ["SET zone CET", "PREPARE find select 1"]
}

test "however a transaction is rolled back, its settings go and its statements stay" {
  var setup = Setup.new()
  setup.run("SET zone UTC", :committed)
  for request in ["BEGIN", each("SET zone CET", "RESET zone", "SET role boss"), "PREPARE find x"] {
    setup.run(request, :open)
  }

  ending = each("ROLLBACK", "COMMIT", "QUERY deadlock", "SET late 1")
  setup.run(ending, :rolled_back, is_ok: each(true, false))
  setup.run("QUERY next", :committed)
  expect setup.replay() == ["SET zone UTC", "PREPARE find x"]
}

test "a ROLLBACK keeps nothing, even if the worker answers that it committed" {
  var setup = Setup.new()
  setup.run("SET role boss", :open)
  setup.run("ROLLBACK", :committed)
  expect setup.replay().is_empty()
}

test "a commit keeps the settings that the worker accepted" {
  var setup = Setup.new()
  setup.run("SET zone UTC", :open)
  setup.run(each("SET zone Mars", "RESET zone", "PREPARE find x"), :open, is_ok: false)
  setup.run(each("COMMIT", "QUERY end"), :committed)
  expect setup.replay() == ["SET zone UTC"]
}

test "a full setup has room to replace an entry, but not to add one" {
  verb = each("SET", "PREPARE")
  (count, value) = each((4096, "x"), (32, "x".repeat(512 << 10)))
  var setup = Setup.new()
  for index in 0..count {
    expect setup.has_room_for(parse("{verb} n{index} {value}"), true)
    setup.run("{verb} n{index} {value}", :committed)
  }

  expect not setup.has_room_for(parse("{verb} extra x"), true)
  expect setup.has_room_for(parse("{verb} n0 y"), true)
}

test "when memory is short, only a request that adds to the setup is refused" {
  expect not Setup.new().has_room_for(parse(each("SET a 1", "PREPARE a x")), false)
  expect Setup.new().has_room_for(parse(each("RESET a", "COMMIT", "QUERY x")), false)
}
