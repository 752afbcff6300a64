// The helpers that the scenes in main.tests share. Each peer has a named connection, or else a
// socket if the test has to choose when it reads.
import net
import tasks
import server/scenarios { close, connect_to, send_sigterm, wait, write_bytes, write_bytes_until }
import ./frames
import ./main

pub const client_port = 8090
pub const worker_port = 7001
pub const admin_port = 7002

// How long a peer listens before it takes it that nothing is coming.
const quiet_time = 50ms

// ## Setting the scene

pub fn token(name: Str) -> Text { "{name}-0123456789abcdef" }

// Starts the relay, with an administrator signed in on the connection "admin".
pub fn with_relay(scene: fn()) {
  settings = [
    "--clients",
    "127.0.0.1:{client_port}",
    "--workers",
    "127.0.0.1:{worker_port}",
    "--admin",
    "127.0.0.1:{admin_port}",
    "CLIENT_TOKENS=ann:{token("ann")},bob:{token("bob")}",
    "WORKER_TOKENS=old:{token("old")},new:{token("new")},spare:{token("spare")}",
    "ADMIN_TOKENS=dba:{token("dba")}",
  ]
  scenarios.run(main.main, settings: settings.map(setting => setting[..]), () => {
    sign_in_admin("admin")
    scene()
  })
}

// As `with_relay`, with the active worker "old" and the standby "new".
pub fn with_workers(scene: fn()) {
  with_relay(() => {
    dial_in("old")
    dial_in("new")
    expect command("START old") == "OK\n"
    expect receive("old") == ["ACTIVE"]
    scene()
  })
}

// As `with_workers`, and "ann" is session 1.
pub fn with_one_session(scene: fn()) {
  with_workers(() => {
    open_session(1, "ann")
    scene()
  })
}

// As `with_one_session`, and "bob" is session 2.
pub fn with_sessions(scene: fn()) {
  with_one_session(() => {
    open_session(2, "bob", user: "bob")
    scene()
  })
}

// As `with_sessions`, with another administrator on the connection "second".
pub fn with_two_admins(scene: fn()) {
  with_sessions(() => {
    sign_in_admin("second")
    scene()
  })
}

// As `with_sessions`, but "old" is the socket that `scene` is given, which only it reads.
pub fn with_deaf_worker(scene: fn(net.Conn)) {
  with_relay(() => {
    socket = net.connect("127.0.0.1", worker_port)
    write_frame(socket, "HELLO {token("old")}")
    wait(1s)
    expect command("START old") == "OK\n"
    for index, user in ["ann", "bob"] {
      expect send(user, "HELLO {token(user)}").is_empty()
      write_frame(socket, "REPLY {index + 1} 1 OK committed")
      expect receive(user) == ["WELCOME {index + 1}"]
    }

    expect read_frames(socket).size == 4
    scene(socket)
  })
}

pub fn wait_until(time: MonotonicTime) { wait(time - Clock.monotonic()) }

// ## Frames on a named connection

// Sends bytes, and returns the frames that come back at once. "(closed)" stands for the end.
pub fn exchange(connection: Str, bytes: [u8]) -> List<Text> {
  reply = write_bytes(connection, bytes, quiet_time)
  var received = reply.bytes()
  var bodies = take_frames(edit received)
  expect received.is_empty()
  if reply.is_closed() { bodies.push("(closed)") }
  bodies
}

pub fn send(connection: Str, body: Str) -> List<Text> { exchange(connection, frames.frame(body)) }

// Sends several frames in one write.
pub fn send_together(connection: Str, bodies: [Text]) -> List<Text> {
  exchange(connection, bodies.flat_map(body => frames.frame(body)))
}

pub fn receive(connection: Str) -> List<Text> { exchange(connection, []) }

// ## Frames on a socket

pub fn write_frame(socket: net.Conn, body: Str) {
  expect Net.write(socket, frames.frame(body)) is :sent
}

pub fn read_frames(socket: net.Conn) -> List<Text> {
  var received = List<u8>()
  while tasks.limit_waits(200ms, () => Net.read(socket, edit received, 1 << 20)) is :ok(_) {}

  take_frames(edit received)
}

// Removes the whole frames from the front of these bytes, and returns their bodies.
pub fn take_frames(edit bytes: List<u8>) -> List<Text> {
  var bodies = List<Text>(), at = 0
  while bytes.be32(at) is some(size) and bytes.slice(at + 4, at + 4 + Int(size)) is some(body) {
    bodies.push(body.utf8_lossy())
    at += 4 + Int(size)
  }

  bytes.remove_range(0, at)
  bodies
}

// ## Clients

// Signs a client in, and has "old" accept its session, which has to get this number.
pub fn open_session(id: Int, client: Str, user: Str = "ann") {
  expect send(client, "HELLO {token(user)}").is_empty()
  expect reply_to_next("old", "OK committed") == "REQUEST {id} 1 OPEN {user}"
  expect receive(client) == ["WELCOME {id}"]
}

// As `open_session`, for a client of Ann's that only reads when the test says so.
pub fn open_session_on_socket(id: Int) -> net.Conn {
  socket = net.connect("127.0.0.1", client_port)
  write_frame(socket, "HELLO {token("ann")}")
  expect reply_to_next("old", "OK committed") == "REQUEST {id} 1 OPEN ann"
  expect read_frames(socket) == ["WELCOME {id}"]
  socket
}

// Takes a request from a client to a worker, and a reply back.
pub fn ask(client: Str, request: Str, reply: Str, worker: Str = "old") {
  expect send(client, request).is_empty()
  expect reply_to_next(worker, reply).ends_with(" {request}")
  expect receive(client) == [reply]
}

// Ann sent BEGIN two seconds ago, and a QUERY just now.
pub fn forget_transaction() {
  began = Clock.monotonic()
  ask("ann", "BEGIN", "OK open")
  wait_until(began + 1600ms)
  ask("ann", "QUERY x", "OK open")
  wait_until(began + 2s)
}

// ## Workers

// Signs in as this worker on a new connection, and returns what it's told.
pub fn dial_in_as(connection: Str, worker: Str) -> List<Text> {
  connect_to(connection, worker_port)
  send(connection, "HELLO {token(worker)}")
}

pub fn dial_in(worker: Str) { expect dial_in_as(worker, worker) == ["WELCOME {worker}"] }

pub fn next_request(worker: Str) -> Text {
  [request] = receive(worker) else panic("{worker} should have one request")
  request
}

// Has a worker reply to a request frame, and returns what it's sent next.
pub fn reply_to(worker: Str, request: Str, reply: Str) -> List<Text> {
  ["REQUEST", session, number, ..] = request.words().list() else panic("{request} is no request")
  send(worker, "REPLY {session} {number} {reply}")
}

// Has a worker reply to the one request that's waiting for it, and returns that request.
pub fn reply_to_next(worker: Str, reply: Str) -> Text {
  request = next_request(worker)
  expect reply_to(worker, request, reply).is_empty()
  request
}

// ## Administrators

pub fn sign_in_admin(connection: Str) {
  connect_to(connection, admin_port)
  expect command("HELLO {token("dba")}", connection) == "OK dba\n"
}

// Sends a line as an administrator, and returns what comes back at once.
pub fn command(line: Str, connection: Str = "admin") -> Text {
  write_bytes(connection, "{line}\n", quiet_time).bytes().utf8_lossy()
}

// Gives a command while others are acting, and waits up to 4 s for its one-line answer.
pub fn await_command(line: Str, connection: Str) -> Text {
  reply = write_bytes_until(connection, "{line}\n", 4s, arrived => arrived.contains("\n"))
  reply.bytes().utf8_lossy()
}

// Gives a command whose answer comes later, and returns when it was given.
pub fn begin_command(line: Str) -> MonotonicTime {
  began = Clock.monotonic()
  expect command(line) == ""
  began
}

// What an administrator has been sent, without the goodbye that follows it in a shutdown.
pub fn read_answer(connection: Str = "admin") -> Text {
  write_bytes(connection, "", quiet_time).bytes().utf8_lossy().trim_suffix("ERR shutting-down\n")
}

// Waits for an answer, which has to come `after` this long, give or take a scene's delays.
pub fn read_answer_at(began: MonotonicTime, after: Duration) -> Text {
  wait_until(began + after - 100ms)
  expect read_answer() == ""
  wait(50ms)
  read_answer()
}

pub fn read_untimed_answer(connection: Str = "admin") -> Text {
  without_times(read_answer(connection))
}

// Puts N in place of each number of milliseconds.
pub fn without_times(text: Str) -> Text {
  lines = text.split('\n').map(line => {
    (words, last) = line.cut_last(' ')
    if words.ends_with("-ms") and last?.to_u64() is not none { "{words} N" } else { copy line }
  })

  lines.join("\n")
}

// The number that follows the first `label` in the text.
pub fn number_after(label: Str, text: Str) -> Int {
  text.cut_text("{label} ").1?.words().first()?.to_int() else panic("no {label} in {text}")
}

// Kills a session from the connection "second", and checks all that its client is told.
pub fn kill(id: Int, client: Str) {
  expect command("KILL {id}", "second") == "OK\n"
  expect receive(client) == ["BYE killed", "(closed)"]
}

// What ends a switch or a plan to "new" from outside.
pub table Interruption | words: Str {
  cancel               | "canceled"
  sigterm              | "shutting-down"
  drop_old             | "worker-lost old"
  drop_new             | "worker-lost new"
  close_old            | "worker-lost old"
  close_new            | "worker-lost new"
}

pub fn interrupt_by(interruption: Interruption) {
  match interruption {
    :cancel => expect command("CANCEL", "second") == "OK\n"
    :sigterm => send_sigterm()
    :drop_old => expect command("DROP old", "second") == "OK\n"
    :drop_new => expect command("DROP new", "second") == "OK\n"
    :close_old => close("old")
    :close_new => close("new")
  }
}

// ## The steps of a switch or a trial

// `from` answers the MARK that it has read with the position 40, and `to` is asked to reach that.
pub fn answer_mark(number: Int, from: Str = "old", to: Str = "new") {
  expect send(from, "MARKED {number} 40").is_empty() and receive(to) == ["REACH 40"]
}

// Plays the whole exchange, from MARK to POSITION. Returns what `to` is sent next.
pub fn catch_up(number: Int, from: Str = "old", to: Str = "new") -> List<Text> {
  expect receive(from) == ["MARK {number}"]
  answer_mark(number, from, to)
  send(to, "POSITION 40")
}

// Catches up in a trial, and returns when the pause that follows it began.
pub fn pass_trial(number: Int) -> MonotonicTime {
  expect catch_up(number).is_empty()
  Clock.monotonic() - quiet_time
}

// Has a worker accept these requests, and those that follow, until it's told ACTIVE. Returns all
// that it was sent, beginning with these.
pub fn accept_replays(take orders: List<Text>, worker: Str = "new") -> List<Text> {
  var answered = 0
  while orders[answered] != "ACTIVE" {
    orders += reply_to(worker, orders[answered], "OK committed")
    answered += 1
  }

  orders
}

// Runs a switch in which every step is accepted, and returns what was replayed for Ann.
pub fn replayed_by_switch(number: Int, from: Str = "old", to: Str = "new") -> List<Text> {
  expect command("SWITCH {to}") == ""
  orders = accept_replays(catch_up(number, from, to), to)
  expect orders.last() == "ACTIVE" and receive(from) == ["CLOSE 1", "CLOSE 2", "STANDBY"]
  orders.filter_map(order => copy (try order.strip_prefix("REQUEST 1 ")).cut(' ').1)
}

// ## Workers that answer by themselves

// What a fake worker does with each request.
pub type Manner = accepts | refuses | ignores

// A worker at the position 40. When it accepts a request, it echoes that and adds its own name.
pub data FakeWorker {
  name: Text,
  manner: Manner = :accepts,
  in_transaction: Set<Text> = Set(),  // the sessions that are in one
  unsent: List<u8> = [],
  received: List<Text> = [],
}

// Writes up to this much, even if that stops partway through a frame. Then it reads its orders,
// and leaves their answers for the next step.
pub fn FakeWorker.step(edit self, max_size: Size = Size.largest()) {
  if @received.last() == "(closed)" { return }
  later = @unsent.split_off(min(max_size, @unsent.size))
  for order in exchange(@name, replace(edit @unsent, later)) {
    @received.push(order)
    match order.words().list() {
      ["MARK", number] => @queue("MARKED {number} 40")
      ["REACH", position] => @queue("POSITION {position}")
      ["REQUEST", id, number, ..] if @manner is not :ignores => {
        reply = @run(id, order.trim_prefix("REQUEST {id} {number} "))
        @queue("REPLY {id} {number} {reply}")
      }
      else => {}
    }
  }
}

pub fn FakeWorker.queue(edit self, report: Str) { @unsent.extend(frames.frame(report)) }

fn FakeWorker.run(edit self, id: Str, request: Str) -> Text {
  if @manner is :refuses { return "ERR rolled-back" }
  if request == "BEGIN" { @in_transaction.add(id) }
  if request == "COMMIT" { expect @in_transaction.swap_remove(id) }
  "OK {if @in_transaction.has(id) { "open" } else { "committed" }} {request} on {@name}"
}

// The text of each query that it has been sent.
pub fn FakeWorker.queries(self) -> List<Text> {
  @received.filter_map(order => copy order.cut_text(" QUERY ").1)
}

// Plays "old" and "new" for this long, answering at once, and returns them in that order.
pub fn play_workers(time: Duration, manner: Manner = :accepts) -> List<FakeWorker> {
  until = Clock.monotonic() + time
  tasks.map(["old", "new"], name => {
    var worker = FakeWorker { name, manner }
    while Clock.monotonic() < until { worker.step() }

    worker
  })
}
