// Every connection begins with `HELLO token`, and is known by the name that goes with its token.
import server/auth_throttle
import server/config
import server/listener

// How long a peer may stay silent before it has signed in, or in the middle of a message.
pub const read_timeout = 30s

// Returns the name of whoever sent this first message, or none if they may not come in.
pub fn check(edit connection: listener.Connection, hello: [u8], tokens: config.Tokens) -> Text? {
  token = try (try hello.strip_prefix("HELLO ")).utf8()
  :valid(name) = auth_throttle.verify_token_text(connection.socket, token, tokens) else return none

  // A session or a worker may be quiet for days. TCP keepalive finds one that's dead.
  connection.idle_timeout = forever
  connection.evict_when_full = :never
  name
}
