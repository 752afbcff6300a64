// Switches the built relay under load, over real sockets. Hundreds of clients run transactions
// throughout, some send the largest frames, and one has the largest setup. Then it does so by a
// plan, by killing a session, with memory short, with more clients than it has room for, with
// clients that tie up all they can, and with replies that are far larger than its memory.
import error
import settings
import tasks
import server/listener
import ./peers {
  Peer, administer, connect, frame_of, frame_start, sign_in, start_first_worker, start_relay,
  stop_relay, token,
}

const max_frame_size = 1 << 20
const max_entries = 4096
const max_total_size = 16 << 20

data Session { is_in_transaction: Bool = false, entries: Int = 0 }

// Echoes a query, answers `EXECUTE flood size` with a frame of that size, and answers anything else
// with its own name and the size of the session's setup. It doesn't read while it writes, so the
// relay has to.
fn run_worker(edit peer: Peer, name: Str) {
  var sessions = Map<Text, Session>()
  loop {
    frame = peer.receive()
    match frame.words().list() {
      ["REQUEST", id, number, "EXECUTE", "flood", size] =>
        peer.send_padded("REPLY {id} {number} OK committed ", size.to_int() else panic("no size"))
      ["REQUEST", id, number, verb, ..] => {
        if verb == "OPEN" { sessions[id] = Session {} }
        edit session = sessions[id]
        if verb == "SET" or verb == "PREPARE" { session.entries += 1 }
        if verb is "BEGIN" | "COMMIT" | "ROLLBACK" { session.is_in_transaction = verb == "BEGIN" }
        ending = if verb == "ROLLBACK" { "rolled-back" } else { "committed" }
        outcome = if session.is_in_transaction { "open" } else { ending }
        payload: Text = frame.cut_text(" QUERY ").1 else "{name} {session.entries}"
        peer.send("REPLY {id} {number} OK {outcome} {payload}")
      }
      ["CLOSE", id] => _ = sessions.swap_remove(id)
      ["MARK", number] => peer.send("MARKED {number} 7")
      ["REACH", position] => peer.send("POSITION {position}")
      ["BYE", "shutting-down"] => return
      ["ACTIVE"] | ["STANDBY"] => {}
      else => panic("worker {name} was sent {frame}")
    }
  }
}

// Returns a client, and the number of settings and statements that it has.
fn set_up(port: Int, index: Int) -> (Peer, Int) {
  var peer = sign_in(port, "app")
  (count, size) = if index == 0 { (max_entries, max_total_size / max_entries) } else { (2, 20) }
  for verb in ["SET", "PREPARE"] {
    for entry in 0..count {
      reply = peer.ask("{verb} n{entry} {"x".repeat(size)}")
      if not reply.starts_with("OK") { panic("{verb} got {reply}") }
    }
  }

  if index == 0 and peer.ask("SET extra x") != "ERR rolled-back setup-full" { panic("no limit") }
  (peer, 2 * count)
}

// Runs transactions until one runs on the new worker.
fn run_client(edit peer: Peer, entries: Int, index: Int, is_large: Bool) {
  filler = if is_large { max_frame_size - "QUERY 000".size } else { 10 }
  text = "{index.zero_pad(3)}{"x".repeat(filler)}"
  loop {
    worker = if peer.ask("BEGIN") == "OK open old {entries}" { "old" } else { "new" }
    if peer.ask("QUERY {text}") != "OK open {text}" { panic("a query wasn't echoed") }
    reply = peer.ask("COMMIT")
    if reply != "OK committed {worker} {entries}" { panic("began on {worker}, and got {reply}") }
    if worker == "new" { return }
  }
}

// Sets values until the relay has no memory for more, and returns how many it took.
fn fill_setup(edit peer: Peer) -> Int {
  for entry in 0..16 {
    if peer.ask("SET n{entry} {"x".repeat(1_000_000)}") == "ERR rolled-back setup-full" {
      return entry
    }
  }

  16
}

fn switch_under_load(port: Int, take clients: List<(Peer, Int)>, large_count: Int) {
  (_, verdict) = tasks.all(
    () => tasks.each(edit clients, (index, client) => {
      run_client(edit client.0, client.1, index, is_large: index < large_count)
    }),
    () => {
      _ = tasks.sleep(1s)
      administer(port, "SWITCH new 60000")
    },
  )

  Console.print(verdict)
  replayed = clients.sum(client => client.1)
  expected = "OK switched to new sessions {clients.size} replayed {replayed} "
  if not verdict.starts_with(expected) { panic("the switch ended with {verdict}") }
}

fn many_clients(port: Int) {
  switch_under_load(port, tasks.map_index(400, index => set_up(port, index)), large_count: 20)
}

// A plan serves everyone while a transaction is overdue, and switches once that has ended. The
// forgetful client only commits after the others have each run ten transactions during the plan.
fn plan_under_load(port: Int) {
  var clients = tasks.map_index(400, index => set_up(port, index + 1))
  var forgetful = sign_in(port, "app")
  _ = forgetful.ask("BEGIN")
  _ = tasks.sleep(3100ms)
  (_, verdict) = tasks.all(
    () => {
      _ = tasks.sleep(100ms)
      tasks.each(edit clients, (_, client) => {
        for _ in 0..10 {
          for request in ["BEGIN", "COMMIT"] { _ = client.0.ask(request) }
        }
      })

      if forgetful.ask("COMMIT") != "OK committed old 0" { panic("the plan didn't wait") }
      tasks.each(edit clients, (index, client) => {
        run_client(edit client.0, client.1, index, is_large: false)
      })
    },
    () => administer(port, "SWITCH new 3000 WITHIN 60000"),
  )

  Console.print(verdict)
  if not verdict.starts_with("OK switched to new sessions 401 replayed 1600 ") {
    panic("the plan ended with {verdict}")
  }
}

// A plan switches once the session that's in its way is killed. That has the largest setup, and has
// stalled one byte short of the largest frame.
fn kill_under_load(port: Int) {
  var forgetful = set_up(port, 0).0
  var clients = tasks.map_index(400, index => set_up(port, index + 1))
  _ = forgetful.ask("BEGIN")
  forgetful.write(frame_start(max_frame_size, "x".repeat(max_frame_size - 1)))
  _ = tasks.sleep(3100ms)
  (_, _, verdict) = tasks.all(
    () => tasks.each(edit clients, (index, client) => {
      run_client(edit client.0, client.1, index, is_large: false)
    }),
    () => {
      _ = tasks.sleep(500ms)
      if administer(port, "KILL 1") != "OK" { panic("the session wasn't killed") }
    },
    () => administer(port, "SWITCH new 3000 WITHIN 20000"),
  )

  forgetful.connection.idle_timeout = 5s  // Its stalled frame would take 30 s to time out.
  if forgetful.receive() != "BYE killed" { panic("the killed client wasn't told") }
  Console.print(verdict)
  if not verdict.starts_with("OK switched to new sessions 400 replayed 1600 ") {
    panic("the plan ended with {verdict}")
  }
}

// Setups that have taken all the memory that they may still leave room for the largest frames.
fn full_memory(port: Int) {
  var clients = List.filled_by(40, _ => (sign_in(port, "app"), 0))
  for edit client in clients { client.1 = fill_setup(edit client.0) }

  if clients[0].1 != 16 or clients[39].1 != 0 { panic("memory didn't fill up partway through") }
  switch_under_load(port, clients, large_count: 40)
}

// Returns as many clients as the relay will take.
fn fill_relay(port: Int) -> List<(Peer, Int)> {
  var clients = List<(Peer, Int)>()
  for _ in 0..100 {
    var peer = connect(port)
    greeting = peer.ask("HELLO {token("app")}")
    if greeting.starts_with("WELCOME") {
      clients.push((peer, 0))
    } else if greeting != "BYE full" {
      panic("a client was told {greeting}")
    }
  }

  clients
}

// The relay takes about one client for each 6 MB, and none of them is pushed out by a later one.
fn too_many_clients(port: Int, memory: Int) {
  clients = fill_relay(port)
  count = clients.size
  if not (memory / 8_000_000 <= count <= memory / 5_000_000) { panic("it took {count} clients") }
  switch_under_load(port, clients, large_count: count)
}

// Sends more of the largest queries than the sockets can hold, and waits before it reads a reply.
fn read_late(edit peer: Peer, delay: Duration) {
  frame = frame_of("QUERY {"x".repeat(max_frame_size - "QUERY ".size)}")
  socket = peer.socket.id()
  _ = tasks.all(
    () => {
      _ = tasks.sleep(delay)
      for _ in 0..10 {
        reply = peer.receive()
        if not reply.starts_with("OK") { panic("a query got {reply}") }
      }
    },
    () => {
      for _ in 0..10 { _ = Net.write(socket, frame) }
    },
  )
}

// Sets as many long names as will fit beside `fill_setup`'s, and returns how many.
fn fill_names(edit peer: Peer) -> Int {
  for entry in 0..max_entries - 16 {
    if peer.ask("SET {entry.zero_pad(128)} x") == "ERR rolled-back setup-full" { return entry }
  }

  max_entries - 16
}

// Nobody loses their session, even with memory full and every client making the relay hold all that
// it can: a request that waits out a pause, a reply that isn't being read, and the settings that a
// rollback would return to.
fn hold_everything(port: Int, has_many_names: Bool) {
  var clients = fill_relay(port)
  if has_many_names {
    tasks.each(edit clients, (_, client) => client.1 = fill_names(edit client.0))
  }

  for edit client in clients { client.1 += fill_setup(edit client.0) }

  // The first client's transaction keeps the pause going.
  open_count = if has_many_names { clients.size } else { 1 }
  for edit client in clients[..open_count] {
    for request in ["BEGIN", "RESET {0.zero_pad(128)}"] { _ = client.0.ask(request) }
  }

  (_, culprit) = tasks.all(
    () => tasks.each(edit clients, (index, client) => read_late(edit client.0, 1s + 30ms * index)),
    () => administer(port, "SWITCH new 500"),
  )
  if culprit != "session 1 app in-transaction" { panic("the pause ended with {culprit}") }
  for edit client in clients[..open_count] { _ = client.0.ask("ROLLBACK") }

  switch_under_load(port, clients, large_count: clients.size)
}

// A reply of any size only ends its own session, even with memory full.
fn oversized_replies(port: Int) {
  var clients = fill_relay(port)
  for edit client in clients { client.1 = fill_setup(edit client.0) }

  _ = clients[0].0.ask("BEGIN")
  for size in [(200 << 20) + 128, Int(u32.max_value())] {
    var asker = (clients.pop() else panic("no client is left")).0
    reply = asker.ask("EXECUTE flood {size}")
    if reply != "BYE reply-too-long" { panic("a frame of {size} bytes led to {reply}") }
  }

  ending = clients[0].0.ask("COMMIT")
  if not ending.starts_with("OK committed old") { panic("a bystander's COMMIT got {ending}") }
  switch_under_load(port, clients, large_count: clients.size)
}

// Starts the relay and both workers, and stops them after `scene`.
fn with_relay(
  port: Int,
  memory: Int,
  scene: concurrent fn() fails listener.EndReason | error.Error,
) {
  relay = start_relay(port, memory)
  var workers = [(start_first_worker(port), "old"), (sign_in(port + 1, "new"), "new")]
  _ = tasks.all(
    () => tasks.each(edit workers, (_, worker) => run_worker(edit worker.0, worker.1)),
    () => {
      scene()
      stop_relay(relay)
    },
  )
}

fn main() {
  port = Int(settings.port("PORT") else panic("PORT isn't set"))
  with_relay(port, memory: 4 << 30, () => many_clients(port))
  with_relay(port, memory: 4 << 30, () => plan_under_load(port))
  with_relay(port, memory: 4 << 30, () => kill_under_load(port))
  with_relay(port, memory: 256 << 20, () => full_memory(port))
  with_relay(port, memory: 256 << 20, () => too_many_clients(port, 256 << 20))
  with_relay(port, memory: 64 << 20, () => oversized_replies(port))
  for (megabytes, has_many_names) in [(32, false), (64, false), (96, false), (64, true)] {
    with_relay(port, memory: megabytes << 20, () => hold_everything(port, has_many_names))
  }
}
