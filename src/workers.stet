// A database worker's connection.
import net
import shared_state
import tasks
import server/config
import server/listener
import ./frames
import ./protocol { Goodbye, Report }
import ./relay { Link, Shared, orders_for, shutdown_began, worker_removed }
import ./sign_in

const write_size = 64 << 10  // Small orders are joined into writes of about this size.
const drop_timeout = 1s      // How long a dropped worker has to make room for its BYE.

pub const options: listener.Options = listener.Options {
  idle_timeout: sign_in.read_timeout,
  shutdown_timeout: 10s,
  files_per_connection: 0,
  memory_per_connection: protocol.max_report_size,
}

// However the connection ends, dropping this takes the worker out of the relay.
unique type Joined { link: Link } cleanup leave(link)

fn leave(link: Link) {
  shared_state.change(Shared, (relay, tx) => relay.remove_worker(edit tx, link))
  Log.line("worker {link.name} left")
}

pub fn handle_connection(edit connection: listener.Connection, tokens: config.Tokens) {
  connection.mark_idle()
  hello = frames.read(edit connection, frames.max_hello_size)
  name = sign_in.check(edit connection, hello, tokens)
    else return connection.send(frames.goodbye(:not_signed_in))
  link = shared_state.change(Shared, (relay, tx) => relay.add_worker(edit tx, name))
    else return connection.send(frames.goodbye(:name_in_use))
  reason = serve(edit connection, link)
  connection.send(frames.goodbye(reason))
}

// Returns the reason for ending the connection.
fn serve(edit connection: listener.Connection, link: Link) -> Goodbye {
  _joined = Joined { link }
  Log.line("worker {link.name} joined")
  connection.send(frames.frame("WELCOME {link.name}"))
  connection.flush()

  // Reading and writing are separate tasks. Otherwise the relay and a busy worker could each wait
  // for the other to read. A third waits for a drop, since both may be stuck on a hung worker.
  socket = connection.socket
  tasks.cancel_when(
    () => read_reports(edit connection, link),
    () => tasks.cancel_when(() => write_orders(socket, link), () => wait_for_drop(link)),
  ) catch reason {
    if not is_dropped(link) { fail reason }
    connection.write_timeout = drop_timeout
    :dropped
  }
}

// This never calls `mark_idle`, which would let the listener end the connection while it owes
// replies.
fn read_reports(edit connection: listener.Connection, link: Link) -> Goodbye {
  loop {
    woken = connection.wait_for_input_or(shutdown_began, forever, () => is_done_with(link.name))
    if woken is not :input { return :shutting_down }
    report = read_report(edit connection) else return :bad_frame
    shared_state.change(Shared, (relay, tx) => relay.handle_report(edit tx, link, report))
  }
}

fn read_report(edit connection: listener.Connection) -> Report? {
  size = frames.read_size(edit connection)
  if size > protocol.max_report_size { return skip_long_reply(edit connection, size) }
  protocol.parse_report(frames.read_body(edit connection, size))
}

// Reads a frame that's too large to keep. It has to be a reply, with a payload that's too long.
fn skip_long_reply(edit connection: listener.Connection, size: Size) -> Report {
  verb = connection.read_exact("REPLY ".size)
  if verb != "REPLY " { fail listener.EndReason.too_long }

  // The four words before the payload have to fit in a frame that isn't too large.
  var words = List<u8>()
  for _ in 0..4 {
    room = protocol.max_report_size - verb.size - words.size
    if room <= 0 { fail listener.EndReason.too_long }
    words.extend(connection.read_until(' ', room - 1))
    words.push(' ')
  }

  var unread = size - verb.size - words.size
  report = protocol.parse_reply(words, unread) else fail listener.EndReason.too_long
  while unread > 0 {
    unread -= connection.read_some(min(unread, frames.piece_size)).size
  }

  report
}

// Returns once the worker can't be written to.
fn write_orders(socket: net.ConnId, link: Link) {
  while orders_for(link.name).wait_until(forever, () => has_orders(link)) {
    var bytes = List<u8>()
    orders = shared_state.change(Shared, (relay, _) => relay.take_orders(link))
    count = orders.size

    // Each order is freed as it goes, since its session may go on to another large message.
    for index, order in take orders {
      bytes.extend(frames.frame(order.body()))
      if bytes.size < write_size and index + 1 < count { continue }
      if not write(socket, bytes) { return }
      bytes.clear()
    }
  }
}

// Returns whether all the bytes were sent. There's no time limit, since a slow worker can't be told
// from a hung one. Meanwhile each session waits for its reply, so requests don't pile up.
fn write(socket: net.ConnId, bytes: [u8]) -> Bool {
  // For speed, whatever fits in the socket goes in a call that never waits.
  at_once = if Net.write_some(socket, bytes) is :sent(count) { count } else { 0 }
  if at_once == bytes.size { return true }
  (end, later) = net.write_counted(socket, bytes[at_once..], forever)
  if end is :sent { return true }

  // A BYE would be taken for the rest of the frame.
  if at_once + later > 0 { Net.shutdown(socket) }
  false
}

fn wait_for_drop(link: Link) {
  _ = worker_removed.wait_until(forever, () => is_dropped(link))
}

fn is_dropped(link: Link) -> Bool {
  not shared_state.read(Shared, relay => relay.is_connected(link))
}

fn has_orders(link: Link) -> Bool { shared_state.read(Shared, relay => relay.has_orders(link)) }

fn is_done_with(name: Str) -> Bool { shared_state.read(Shared, relay => relay.is_done_with(name)) }
