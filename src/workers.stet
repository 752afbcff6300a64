// A database worker's connection.
import shared_state
import server/config
import server/listener
import ./frames
import ./protocol
import ./relay { Shared }
import ./sign_in

pub const options: listener.Options = listener.Options {
  idle_timeout: sign_in.read_timeout,
  shutdown_timeout: 10s,
  files_per_connection: 0,
}

// However the connection ends, dropping this takes the worker out of the relay.
unique type Link { name: Text } cleanup leave(name)

fn leave(name: Str) {
  shared_state.change(Shared, (relay, _) => relay.remove_worker(name))
  Log.line("worker {name} left")
}

pub fn handle_connection(edit connection: listener.Connection, tokens: config.Tokens) {
  connection.mark_idle()
  hello = frames.read(edit connection, frames.max_hello_size)
  name = sign_in.check(edit connection, hello, tokens)
    else return connection.send(frames.goodbye("not-signed-in"))
  if not shared_state.change(Shared, (relay, _) => relay.add_worker(name)) {
    return connection.send(frames.goodbye("name-in-use"))
  }

  link = Link { name }
  Log.line("worker {name} joined")
  connection.send(frames.frame("WELCOME {name}"))
  loop {
    connection.mark_idle()
    report = protocol.parse_report(frames.read(edit connection, frames.max_hello_size))
      else return connection.send(frames.goodbye("bad-frame"))
    shared_state.change(Shared, (relay, _) => relay.handle_report(link.name, report))
  }
}
