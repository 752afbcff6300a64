// These tests run the real main on a simulated network and clock, and play all of its peers.
import server/scenarios { close, connect_to, write_bytes }

with scenarios

const worker_port = 7001
const admin_port = 8090

fn token(name: Str) -> Text { "{name}-0123456789abcdef" }

// Starts the relay, with an administrator signed in on the connection "admin".
fn with_relay(scene: fn()) {
  settings = [
    "--workers",
    "127.0.0.1:{worker_port}",
    "--admin",
    "127.0.0.1:{admin_port}",
    "WORKER_TOKENS=old:{token("old")},new:{token("new")}",
    "ADMIN_TOKENS=dba:{token("dba")}",
  ]
  scenarios.run(main, settings: settings.map(setting => setting[..]), () => {
    sign_in_admin("admin")
    scene()
  })
}

fn sign_in_admin(connection: Str) {
  connect_to(connection, admin_port)
  expect command("HELLO {token("dba")}", connection) == "OK dba\n"
}

// Sends a line as an administrator, and returns what comes back at once.
fn command(line: Str, connection: Str = "admin") -> Text {
  write_bytes(connection, "{line}\n", 50ms).bytes().utf8_lossy()
}

// Sends bytes, and returns the frames that come back at once. "(closed)" stands for the end.
fn exchange(connection: Str, bytes: [u8]) -> List<Text> {
  reply = write_bytes(connection, bytes, 50ms)
  received = reply.bytes()
  var rest = received[..], bodies = List<Text>()
  while rest.be32(0) is some(size) {
    bodies.push(rest[4..4 + Int(size)].utf8_lossy())
    rest = rest[4 + Int(size)..]
  }

  if reply.is_closed() { bodies.push("(closed)") }
  bodies
}

fn send(connection: Str, body: Str) -> List<Text> { exchange(connection, frames.frame(body)) }

fn dial_in(worker: Str) {
  connect_to(worker, worker_port)
  expect send(worker, "HELLO {token(worker)}") == ["WELCOME {worker}"]
}

// ## Signing in

test "workers dial in, report their positions and leave" {
  with_relay(() => {
    dial_in("old")
    dial_in("new")
    expect send("old", "POSITION 7").is_empty()
    expect command("STATUS") == "worker new position unknown\nworker old position 7\nOK\n"

    close("new")
    expect send("old", "POSITION seven") == ["BYE bad-frame", "(closed)"]
    expect command("STATUS") == "OK\n"
  })
}

test "a second worker can't take a name that's in use" {
  with_relay(() => {
    dial_in("old")
    connect_to("twin", worker_port)
    expect send("twin", "HELLO {token("old")}") == ["BYE name-in-use", "(closed)"]
    expect command("STATUS") == "worker old position unknown\nOK\n"
  })
}

test "a token only works on its own port" {
  with_relay(() => {
    connect_to("stranger", worker_port)
    expect send("stranger", "HELLO {token("dba")}") == ["BYE not-signed-in", "(closed)"]

    connect_to("stranger", admin_port)
    reply = write_bytes("stranger", "{each("HELLO {token("old")}", "STATUS")}\nSTATUS\n", 1s)
    expect reply.bytes() == "ERR not-signed-in\n" and reply.is_closed()
  })
}

test "a stranger can't send a large frame" {
  with_relay(() => {
    connect_to("stranger", worker_port)
    expect exchange("stranger", [0, 0, 4, 1]) == ["BYE too-long", "(closed)"]
  })
}

test "an administrator's typing mistake doesn't close the connection" {
  with_relay(() => {
    expect command("STATSU") == "ERR bad-command\n"
    expect command("STATUS") == "OK\n"
  })
}
