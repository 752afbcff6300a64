// relay --clients HOST:PORT --workers HOST:PORT --admin HOST:PORT
//
// Moves live client sessions from one database worker to another. README.md has the protocol.
import cli
import net
import shared_state
import tasks
import server/config
import server/listener
import ./admin
import ./clients
import ./frames
import ./relay { Shared }
import ./workers

data Options is cli.Cli {
  clients: net.Address,  // where applications connect, with a token from CLIENT_TOKENS
  workers: net.Address,  // where database workers dial in, with a token from WORKER_TOKENS
  admin: net.Address,    // where administrators connect, with a token from ADMIN_TOKENS
}

fn serve_clients(address: net.Address, tokens: config.Tokens) {
  has_listened = listener.serve(
    address.host,
    address.port,
    clients.options,
    port => Console.line("listening for clients on {address.line_with_port(port)}"),
    connection => clients.handle_connection(edit connection, tokens),
    frames.send_goodbye,
  )
  if not has_listened { tasks.quit(1) }
}

fn serve_workers(address: net.Address, tokens: config.Tokens) {
  has_listened = listener.serve(
    address.host,
    address.port,
    workers.options,
    port => Console.line("listening for workers on {address.line_with_port(port)}"),
    connection => workers.handle_connection(edit connection, tokens),
    frames.send_goodbye,
  )
  if not has_listened { tasks.quit(1) }
}

fn serve_admins(address: net.Address, tokens: config.Tokens) {
  has_listened = listener.serve(
    address.host,
    address.port,
    admin.options,
    port => Console.line("listening for administrators on {address.line_with_port(port)}"),
    connection => admin.handle_connection(edit connection, tokens),
    admin.send_goodbye,
  )
  if not has_listened { tasks.quit(1) }
}

fn shut_down_at_sigterm() {
  if Signal.wait_for_term() is :stop {
    shared_state.change(Shared, (relay, tx) => relay.shut_down(edit tx))
  }
}

// The exit code is 2 for a bad setting, and 1 for any other failure.
fn main() {
  options = cli.read<Options>("relay")
  client_tokens = config.tokens_from_env("CLIENT_TOKENS")
  worker_tokens = config.tokens_from_env("WORKER_TOKENS")
  admin_tokens = config.tokens_from_env("ADMIN_TOKENS")
  with Shared = relay.new() {
    _ = tasks.all(
      () => serve_clients(options.clients, client_tokens),
      () => serve_workers(options.workers, worker_tokens),
      () => serve_admins(options.admin, admin_tokens),
      shut_down_at_sigterm,
    )
  }
}
