// A client's connection. It reads a request, waits for the reply, and only then reads the next.
//
// Serving always ends with a failure. After a `Goodbye`, this file hangs up, once the client has
// its last replies. After a `listener.EndReason`, such as a stalled frame, the listener hangs up.
import net
import shared_state
import tasks
import server/config
import server/listener
import ./frames
import ./protocol { Goodbye, SessionId }
import ./relay { Mail, Shared, kill_for, mail_for }
import ./sign_in

// What a session may need at any moment beyond its setup: one copy of the largest message, which is
// allocated as 1.25 MiB, its buffers, and a second table of settings during a transaction.
const room_per_session = 2304 << 10

// Two workers each read and write the largest frame, and one more is being built or parsed.
const room_for_workers = 8 << 20

const delivery_check_interval = 50ms

pub const options: listener.Options = listener.Options {
  idle_timeout: sign_in.read_timeout,
  read_timeout: sign_in.read_timeout,
  write_timeout: 60s,
  shutdown_timeout: 10s,
  files_per_connection: 0,
  memory_per_connection: protocol.max_payload_size,
}

// However the connection ends, dropping this closes the session.
unique type Client { id: SessionId, is_welcomed: Bool = false } cleanup leave(id)

fn leave(id: SessionId) {
  shared_state.change(Shared, (relay, tx) => relay.remove_client(edit tx, id))
}

pub fn handle_connection(edit connection: listener.Connection, tokens: config.Tokens) {
  connection.mark_idle()
  hello = frames.read(edit connection, frames.max_hello_size)
  user = sign_in.check(edit connection, hello, tokens)
    else return connection.send(frames.goodbye(:not_signed_in))
  if not has_memory_to_grow() { fail listener.EndReason.full }
  serve(edit connection, user) catch Goodbye(reason) { say_goodbye(edit connection, reason) }
}

// Sessions and their setups have to leave room for each session's largest request and reply.
// Otherwise a worker's connection could run out of memory, and take all of its sessions with it.
fn has_memory_to_grow() -> Bool {
  sessions = shared_state.read(Shared, relay => relay.sessions.size())
  config.has_memory_for_growth((sessions + 1) * room_per_session + room_for_workers)
}

// Serves a session, and fails with whatever ends it first, unless it has been killed.
fn serve(edit connection: listener.Connection, user: Str) {
  id = shared_state.change(Shared, (relay, tx) => relay.add_client(edit tx, user))
  var client = Client { id }
  socket = connection.socket
  tasks.cancel_when(
    () => relay_requests(edit connection, edit client),
    () => discard_input_once_killed(socket, id),
  ) catch failure {
    if is_killed(id) { finish_killed(edit connection, edit client) } else { fail failure }
  }
}

// ## Requests and replies

// The relay has made the first request, which is OPEN.
fn relay_requests(edit connection: listener.Connection, edit client: Client) {
  id = client.id
  loop {
    wait_for_mail(edit connection, id)
    if deliver_mail(edit connection, edit client) is some(goodbye) { fail goodbye }
    connection.mark_idle()
    if connection.wait_for_input_or(mail_for(id), forever, () => has_mail(id)) is :input {
      body = read_unless_killed(edit connection, id)
      request = protocol.parse_request(body) else fail Goodbye.bad_frame
      has_memory = has_memory_to_grow()
      shared_state.change(Shared, (relay, tx) => relay.submit(edit tx, id, request, has_memory))
    }
  }
}

fn has_mail(id: SessionId) -> Bool { shared_state.read(Shared, relay => relay.has_mail(id)) }

fn wait_for_mail(edit connection: listener.Connection, id: SessionId) {
  connection.flush()
  woken = connection.wait_for(mail_for(id), forever, () => has_mail(id))
  if woken is not :condition_met { fail listener.EndReason.closed }
}

// Sends the reply that's in the mailbox, if any. Returns the goodbye if the session is over.
fn deliver_mail(edit connection: listener.Connection, edit client: Client) -> Goodbye? {
  var mail = shared_state.change(Shared, (relay, _) => relay.take_mail(client.id))
  if client.is_welcomed {
    if take_reply_frame(edit mail) is some(frame) { connection.send(frame) }
  } else if mail.reply is some(opening) {
    if not opening.is_ok { return :refused }
    client.is_welcomed = true
    connection.send(frames.frame("WELCOME {client.id}"))
  }

  mail.goodbye
}

// This leaves just one copy of the reply, since a client may be slow to read it.
fn take_reply_frame(edit mail: Mail) -> List<u8>? { frames.frame((try mail.reply.take()).body()) }

// ## A killed session

// Any other goodbye waits its turn in the mailbox, so a bad frame, a stall or a close may end the
// connection first. But KILL is for clients that misbehave, and promises the replies so far and
// then `BYE killed`, whatever the client sends. So from the KILL on, its input counts for nothing:
// a read is given up, input is thrown away while a write finishes, and any failure is overruled.

fn is_killed(id: SessionId) -> Bool {
  shared_state.read(Shared, relay => relay.goodbye_for(id) == :killed)
}

// Reads a frame, and fails if the session is killed before all of it has arrived.
fn read_unless_killed(edit connection: listener.Connection, id: SessionId) -> List<u8> {
  if frames.has_arrived(connection) {
    return frames.read(edit connection, protocol.max_payload_size)
  }

  // Otherwise the read would write the last reply, and KILL could cut that in two.
  connection.flush()
  if is_killed(id) { fail Goodbye.killed }
  tasks.cancel_on_wake(kill_for(id), () => frames.read(edit connection, protocol.max_payload_size))
}

fn discard_input_once_killed(socket: net.ConnId, id: SessionId) {
  _ = kill_for(id).wait_until(forever, () => is_killed(id))
  keep_discarding(socket)
}

// A reply may still be in the mailbox, if the client closed its sending side.
fn finish_killed(edit connection: listener.Connection, edit client: Client) {
  _ = deliver_mail(edit connection, edit client)
  fail Goodbye.killed
}

// ## Hanging up

fn say_goodbye(edit connection: listener.Connection, reason: Goodbye) {
  socket = connection.socket
  tasks.cancel_when(
    () => {
      connection.send(frames.goodbye(reason))
      connection.flush()
    },
    () => keep_discarding(socket),
  )

  Net.shutdown(socket)
  wait_for_delivery(socket)
}

// Input that comes after a close resets the connection, and loses the output that's still on its
// way. So this waits until there's none, or the client has closed its side or stalled in reading.
// After SIGTERM the listener does the waiting, since it would reset a connection that stayed here.
fn wait_for_delivery(socket: net.ConnId) {
  var undelivered = Net.unacked_bytes(socket), progressed_at = Clock.monotonic()
  while undelivered > 0 and Clock.monotonic() - progressed_at < options.write_timeout {
    end = tasks.limit_waits(delivery_check_interval, () => discard_input(socket))
    if end is :closed | :malformed or listener.is_stopping() { return }
    before = replace(edit undelivered, Net.unacked_bytes(socket))
    if undelivered < before { progressed_at = Clock.monotonic() }
  }
}

// Runs beside the last writes until it's canceled, since a client may only read once it has sent
// all of its requests.
fn keep_discarding(socket: net.ConnId) {
  _ = discard_input(socket)
  _ = tasks.sleep(forever)
}

// Returns why it stopped.
fn discard_input(socket: net.ConnId) -> Net.read {
  var input = List<u8>()
  loop {
    end = Net.read(socket, edit input, frames.piece_size)
    if end is not :ok(_) { return end }
    input.clear()
  }
}
