// Starts the built relay, and talks to it over real sockets. Clients connect at `port`, workers at
// the next one, and administrators at the one after that.
import exec
import net
import server/listener

pub data Peer { socket: net.Conn, connection: listener.Connection }

pub fn expect_text(got: Str, wanted: Str) {
  if got != wanted {
    panic("expected {wanted.first_bytes(80)}, and got {got.first_bytes(80)}")
  }
}

// The start of a frame whose whole body has this size.
pub fn frame_start(size: Int, head: Str) -> List<u8> { concat([u32(size).be_bytes(), head]) }

pub fn frame_of(body: Str) -> List<u8> { frame_start(body.size, body) }

pub fn connect(port: Int) -> Peer {
  socket = net.connect("127.0.0.1", net.Port.of(port) else panic("not a port"))
  connection = listener.wrap_outgoing(socket.id(), 60s)
  Peer { socket, connection }
}

pub fn Peer.write(edit self, bytes: [u8]) {
  @connection.send(bytes)
  @connection.flush()
}

pub fn Peer.send(edit self, body: Str) { @write(frame_of(body)) }

// Sends a frame of this size, a piece at a time. It has `head`, and then filler.
pub fn Peer.send_padded(edit self, head: Str, size: Int) {
  @connection.send(frame_start(size, head))
  filler = "x".repeat(1 << 20)
  for sent in head.size..size by 1 << 20 { @connection.send(filler.first_bytes(size - sent)) }

  @connection.flush()
}

pub fn Peer.receive(edit self) -> Text {
  size = @connection.read_exact(4).be32(0) else panic("four bytes were read")
  @connection.read_exact(size).utf8_lossy()
}

pub fn Peer.ask(edit self, body: Str) -> Text {
  @send(body)
  @receive()
}

pub fn token(name: Str) -> Text { "{name}-0123456789abcdef" }

pub fn sign_in(port: Int, name: Str) -> Peer {
  var peer = connect(port)
  if not peer.ask("HELLO {token(name)}").starts_with("WELCOME") { panic("{name} wasn't let in") }
  peer
}

// Gives one command as an administrator, and returns the first line of its answer.
pub fn administer(port: Int, command: Str) -> Text {
  var admin = connect(port + 2)
  admin.connection.send("HELLO {token("dba")}\n{command}\n")
  _ = admin.connection.read_line(1024)
  admin.connection.read_line(1024).utf8_lossy()
}

// Signs in as the worker "old", and makes it the active one.
pub fn start_first_worker(port: Int) -> Peer {
  var worker = sign_in(port + 1, "old")
  expect_text(administer(port, "START old"), "OK")
  expect_text(worker.receive(), "ACTIVE")
  worker
}

// Has the worker read one request and accept it. Returns the request, with its two numbers.
pub fn accept_request(edit worker: Peer, outcome: Str = "committed") -> Text {
  frame = worker.receive()
  ["REQUEST", id, number, ..] = frame.words().list() else panic("the worker was sent {frame}")
  worker.send("REPLY {id} {number} OK {outcome}")
  frame
}

// Signs a client in, and has the worker accept its session, which has to get this number.
pub fn open_session(port: Int, edit worker: Peer, id: Int) -> Peer {
  var client = connect(port)
  client.send("HELLO {token("app")}")
  _ = accept_request(edit worker)
  expect_text(client.receive(), "WELCOME {id}")
  client
}

pub fn start_relay(port: Int, memory: Int) -> exec.Child {
  program = Env.get("PROGRAM") else panic("PROGRAM isn't set")
  command = exec.any_program("/usr/bin/env", [
    "STET_MEMORY={memory}",
    "CLIENT_TOKENS=app:{token("app")}",
    "WORKER_TOKENS=old:{token("old")},new:{token("new")}",
    "ADMIN_TOKENS=dba:{token("dba")}",
    copy Str(program),
    "--clients=127.0.0.1:{port}",
    "--workers=127.0.0.1:{port + 1}",
    "--admin=127.0.0.1:{port + 2}",
  ])
  :started(relay) = exec.start(command, exec.Start { output: :pipe, error: :inherit })
    else panic("the relay didn't start")
  output = Exec.stream(relay, :output) else panic("the relay has no output")
  var lines = listener.wrap_outgoing(output.id(), 60s)
  for _ in 0..3 { _ = lines.read_line(1024) }

  relay
}

pub fn stop_relay(relay: exec.Child) {
  if exec.stop(relay, :term, 20s) is not :exited(0) { panic("the relay didn't stop cleanly") }
}
