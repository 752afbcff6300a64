// Ends the sessions of clients that have sent requests ahead, over real sockets. Those lose what
// they have yet to deliver if they're closed with input unread, or if more arrives afterward.
import exec
import net
import settings
import tasks
import ./peers { Peer, administer, connect, sign_in, start_relay, token }

const client_count = 20

// Answers each request until none has come for 1 s, and returns how many queries each session sent.
fn answer_all(edit worker: Peer, reply: Str) -> List<Int> {
  var counts = List.filled(client_count, 0)
  while worker.connection.wait_for_input_or(tasks.Notify.new(), 1s, () => false) is :input {
    ["REQUEST", id, number, "QUERY", _] = worker.receive().words().list() else panic("no query")
    counts[(id.to_int() else panic("no session")) - 1] += 1
    worker.send("REPLY {id} {number} {reply}")
  }

  counts
}

// Each client sends 40 large queries, and only reads once its session has been killed for `delay`.
fn kill_all(port: Int, delay: Duration) {
  relay = start_relay(port, memory: 4 << 30)
  var worker = sign_in(port + 1, "old")
  if administer(port, "START old") != "OK" or worker.receive() != "ACTIVE" { panic("no start") }
  var clients = List.filled_by(client_count, index => {
    var client = connect(port)
    client.send("HELLO {token("app")}")
    _ = worker.receive()
    worker.send("REPLY {index + 1} 1 OK committed")
    if client.receive() != "WELCOME {index + 1}" { panic("a client wasn't let in") }
    client
  })

  query = "QUERY {"x".repeat(100_000)}"
  frame = concat([u32(query.size).be_bytes(), query])
  reply = "OK committed {"x".repeat(50_000)}"
  sockets = clients.map(client => client.socket.id())
  tasks.cancel_when(
    () => {
      counts = answer_all(edit worker, reply)
      for id in 1..=client_count {
        if administer(port, "KILL {id}") != "OK" { panic("session {id} wasn't killed") }
        if worker.receive() != "CLOSE {id}" { panic("the worker was sent more than CLOSE") }
      }

      _ = tasks.sleep(delay)
      for index, edit client in clients {
        for _ in 0..counts[index] {
          if client.receive() != reply { panic("a reply was lost") }
        }

        if client.receive() != "BYE killed" { panic("a killed client wasn't told") }
      }
    },
    () => {
      _ = tasks.map(sockets, socket => {
        for _ in 0..40 { _ = Net.write(socket, frame) }
      })

      _ = tasks.sleep(forever)
    },
  )

  if exec.stop(relay, :term, 20s) is not :exited(0) { panic("the relay didn't stop cleanly") }
}

fn main() {
  port = Int(settings.port("PORT") else panic("PORT isn't set"))
  kill_all(port, 500ms)
}
