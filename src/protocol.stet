// The messages that frames carry. README.md describes them.

// A place in the database's log of commits. A later commit has a higher position.
pub type Position = u64

// What a worker tells the relay.
pub type Report = position(Position)

pub fn parse_report(body: [u8]) -> Report? {
  (verb, rest) = body.cut(' ')
  match try verb.utf8() {
    "POSITION" => :position(try (try rest).to_u64())
    else => none
  }
}
