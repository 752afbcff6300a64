// Ends the sessions of clients that have sent requests ahead, over real sockets. Those lose what
// they have yet to deliver if they're closed with input unread, or if more arrives afterward.
import net
import settings
import tasks
import ./peers {
  Peer, administer, expect_text, frame_of, open_session, start_first_worker, start_relay,
  stop_relay,
}

const client_count = 20

// Answers each request until none has come for 1 s, and returns how many queries each session sent.
fn answer_all(edit worker: Peer, reply: Str) -> List<Int> {
  var counts = List.filled(client_count, 0)
  while worker.connection.wait_for_input_or(tasks.Notify.new(), 1s, () => false) is :input {
    ["REQUEST", id, number, "QUERY", _] = worker.receive().words().list() else panic("no query")
    counts[(id.to_int() else panic("no session")) - 1] += 1
    worker.send("REPLY {id} {number} {reply}")
  }

  counts
}

// How many queries of what size a client sends ahead, and how long after its session has ended it
// begins to read. It may send one more query first, and that has to wait behind the others.
table Manner    | count: Size | size: Size | delay: Duration | sends_more: Bool {
  reads_soon    | 40          | 100_000    | 500ms           | false
  sends_first   | 40          | 1_000_000  | 0s              | true
  sends_late    | 6           | 1          | 10s             | true
  after_sigterm | 4           | 1          | 0s              | false
}

// A request that was queued just before its session's KILL may still come, but none after its
// CLOSE.
fn kill_all(port: Int, edit worker: Peer) {
  for id in 1..=client_count {
    if administer(port, "KILL {id}") != "OK" { panic("session {id} wasn't killed") }
    loop {
      match worker.receive().words().list() {
        ["CLOSE", closed] if closed == "{id}" => break
        ["REQUEST", sender, ..] if sender.to_int() is some(other) and other >= id => {}
        else => panic("the worker was sent something else before CLOSE {id}")
      }
    }
  }
}

// Each session is killed, or else ended by its worker.
fn end_all(port: Int, manner: Manner, is_killed: Bool) {
  relay = start_relay(port, memory: 4 << 30)
  var worker = start_first_worker(port)
  var clients = List.filled_by(client_count, index => open_session(port, edit worker, index + 1))
  frame = frame_of("QUERY {"x".repeat(manner.size)}")
  requests = List.filled(manner.count, frame).join([])
  reply = "OK committed {"x".repeat(50_000)}"
  goodbye = if is_killed { "BYE killed" } else { "BYE ended-by-worker" }
  sockets = clients.map(client => client.socket.id())
  tasks.cancel_when(
    () => {
      counts = answer_all(edit worker, reply)
      if is_killed {
        kill_all(port, edit worker)
      } else {
        for id in 1..=client_count { worker.send("ENDED {id}") }
      }

      if manner is :after_sigterm { stop_relay(relay) }
      _ = tasks.sleep(manner.delay)
      for index, edit client in clients {
        if manner.sends_more { _ = Net.write(client.socket, frame) }
        for _ in 0..counts[index] { expect_text(client.receive(), reply) }

        expect_text(client.receive(), goodbye)
      }
    },
    () => {
      _ = tasks.map(sockets, socket => Net.write(socket, requests))
      _ = tasks.sleep(forever)
    },
  )

  if manner is not :after_sigterm { stop_relay(relay) }
}

fn main() {
  port = Int(settings.port("PORT") else panic("PORT isn't set"))
  for manner in Manner.all { end_all(port, manner, is_killed: true) }

  end_all(port, :sends_late, is_killed: false)
}
