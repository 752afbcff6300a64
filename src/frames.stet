// Frames, which clients and workers both speak. A frame is a four-byte big-endian size, and then a
// body of that many bytes.
import net
import server/listener
import ./protocol { Goodbye }

pub const max_hello_size = 1024
pub const piece_size = 64 << 10

pub fn frame(body: [u8]) -> List<u8> {
  var bytes = List<u8>()
  bytes.put_be32(u32(body.size))
  bytes.extend(body)
  bytes
}

// Reads a frame and returns its body.
pub fn read(edit connection: listener.Connection, max_size: Size) -> List<u8> {
  size = read_size(edit connection)
  if size > max_size { fail listener.EndReason.too_long }
  read_body(edit connection, size)
}

// Whether a whole frame can be read without waiting.
pub fn has_arrived(connection: listener.Connection) -> Bool {
  connection.buffered().be32(0) is some(size) and Int(size) <= connection.buffered_size() - 4
}

pub fn read_size(edit connection: listener.Connection) -> Size {
  connection.read_exact(4).be32(0) else panic("four bytes were read")
}

pub fn read_body(edit connection: listener.Connection, size: Size) -> List<u8> {
  // One large read would wait in line for memory, behind clients that keep theirs until a worker's
  // reply has been read. So this reads in pieces, and `clients.has_memory_to_grow` leaves the room.
  var body = List<u8>()
  body.reserve(size)
  while body.size < size {
    body.extend(connection.read_exact(min(size - body.size, piece_size)))
  }

  body
}

// The last frame on a connection.
pub fn goodbye(reason: Goodbye) -> List<u8> { frame("BYE {reason.word}") }

// What a peer is told when the listener ends its connection, or none if it's too late for that.
pub table goodbye_for(reason: listener.EndReason) -> Goodbye? {
  :full                              => :full
  :idle                              => :timed_out
  :draining                          => :shutting_down
  :too_long                          => :too_long
  :stopped(_) or :closed or :aborted => none
}

pub fn send_goodbye(socket: net.Conn, reason: listener.EndReason) {
  if goodbye_for(reason) is some(told) { _ = Net.write(socket, goodbye(told)) }
}
