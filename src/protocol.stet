// The messages that frames carry. README.md describes them.

// The largest frame that a client may send, and the largest payload in a worker's reply.
pub const max_payload_size = 1 << 20

// The largest of a worker's frames that's kept, which leaves room for the words before a payload.
pub const max_report_size = max_payload_size + 128

pub type SessionId = u64

// Each of a session's requests has a higher number than the last, and a reply repeats that number.
pub type RequestNumber = u64

// Each MARK has a new number, whether it's a switch's or a trial's. A switch is known by its own.
pub type MarkNumber = u64

// A place in the database's log of commits. A later commit has a higher position.
pub type Position = u64

// The name of a setting or a statement. It has no capitals, since a database may take two spellings
// for one name, and the relay would then replay both.
pub type Name = Text
  where 1 <= it.size <= 128 and it.bytes.all(byte => byte is 'a'..='z' | '0'..='9' | '_' | '.')

// Bytes that the relay passes on without looking at them.
pub type Payload = Frozen<List<u8>>

pub fn payload(bytes: [u8]) -> Payload { Frozen.of(copy bytes) }

// What a session asks of its worker. The relay makes `open` from a client's HELLO.
pub type Request =
  | open(user: Text)
  | begin
  | commit
  | rollback
  | query(Payload)
  | set(Name, value: Payload)
  | reset(Name)
  | prepare(Name, text: Payload)
  | execute(Name, arguments: Payload)
  | deallocate(Name)

// What has become of a session's work since it was last outside a transaction.
pub table Outcome | word: Str {
  open            | "open"
  committed       | "committed"
  rolled_back     | "rolled-back"
}

pub data Reply { is_ok: Bool, outcome: Outcome, payload: Payload }

// What a worker tells the relay.
pub type Report =
  | reply(session: SessionId, number: RequestNumber, reply: Reply)
  | reply_too_long(session: SessionId, number: RequestNumber)
  | ended(SessionId)
  | position(Position)
  | marked(MarkNumber, Position)

// What the relay tells a worker.
pub type Order =
  | active
  | standby
  | request(session: SessionId, number: RequestNumber, request: Request)
  | close(SessionId)
  | mark(MarkNumber)
  | reach(Position)

// Why the relay ends a connection. The word follows BYE.
pub table Goodbye | word: Str {
  // These are for a client or a worker.
  not_signed_in   | "not-signed-in"
  full            | "full"
  timed_out       | "timed-out"
  too_long        | "too-long"
  bad_frame       | "bad-frame"
  shutting_down   | "shutting-down"

  // These are for a client.
  no_worker       | "no-worker"
  refused         | "refused"
  killed          | "killed"
  reply_too_long  | "reply-too-long"
  ended_by_worker | "ended-by-worker"
  worker_lost     | "worker-lost"

  // These are for a worker.
  name_in_use     | "name-in-use"
  dropped         | "dropped"
}

// ## Reading

// Splits off the first word. The rest is empty if there's no space.
fn first_word(bytes: [u8]) -> ([u8], [u8]) {
  (word, rest) = bytes.cut(' ')
  (word, rest else [])
}

fn parse_name(bytes: [u8]) -> Name? { Name.of(try bytes.utf8()) }

pub fn parse_request(body: [u8]) -> Request? {
  (verb, rest) = first_word(body)
  (name, after_name) = first_word(rest)
  match try verb.utf8() {
    "BEGIN" if rest.is_empty() => :begin
    "COMMIT" if rest.is_empty() => :commit
    "ROLLBACK" if rest.is_empty() => :rollback
    "QUERY" => :query(payload(rest))
    "SET" => :set(try parse_name(name), payload(after_name))
    "RESET" => :reset(try parse_name(rest))
    "PREPARE" => :prepare(try parse_name(name), payload(after_name))
    "EXECUTE" => :execute(try parse_name(name), payload(after_name))
    "DEALLOCATE" => :deallocate(try parse_name(rest))
    else => none
  }
}

fn first_number(bytes: [u8]) -> (u64, [u8])? {
  (word, rest) = first_word(bytes)
  (try word.to_u64(), rest)
}

// Parses what follows REPLY. Its payload goes on for `unread` more bytes, which is only allowed if
// it's too long to be passed on.
pub fn parse_reply(bytes: [u8], unread: Size) -> Report? {
  claim if result is some(:reply(_, _, reply)) {
    unread == 0 and reply.payload.size <= max_payload_size
  }

  (session, after_session) = try first_number(bytes)
  (number, after_number) = try first_number(after_session)
  (status, after_status) = first_word(after_number)
  (word, rest) = first_word(after_status)
  if status != "OK" and status != "ERR" { return none }
  outcome = try Outcome.all.first_where(known => known.word.bytes == word)
  if rest.size + unread > max_payload_size { return :reply_too_long(session, number) }
  if unread > 0 { return none }
  :reply(session, number, Reply { is_ok: status == "OK", outcome, payload: payload(rest) })
}

pub fn parse_report(body: [u8]) -> Report? {
  (verb, rest) = first_word(body)
  match try verb.utf8() {
    "REPLY" => parse_reply(rest, unread: 0)
    "ENDED" => :ended(try rest.to_u64())
    "POSITION" => :position(try rest.to_u64())
    "MARKED" => {
      (number, position) = first_word(rest)
      :marked(try number.to_u64(), try position.to_u64())
    }
    else => none
  }
}

// ## Writing

fn with_payload(words: Str, rest: Payload) -> List<u8> {
  if rest.is_empty() { copy words.bytes } else { concat([words, " ", rest.value]) }
}

pub fn Request.body(self) -> List<u8> {
  match self {
    :open(user) => concat(["OPEN {user}"])
    :begin => concat(["BEGIN"])
    :commit => concat(["COMMIT"])
    :rollback => concat(["ROLLBACK"])
    :query(text) => with_payload("QUERY", text)
    :set(name, value) => with_payload("SET {name}", value)
    :reset(name) => concat(["RESET {name}"])
    :prepare(name, text) => with_payload("PREPARE {name}", text)
    :execute(name, arguments) => with_payload("EXECUTE {name}", arguments)
    :deallocate(name) => concat(["DEALLOCATE {name}"])
  }
}

pub fn Reply.body(self) -> List<u8> {
  with_payload("{if @is_ok { "OK" } else { "ERR" }} {@outcome.word}", @payload)
}

pub fn Order.body(self) -> List<u8> {
  match self {
    :active => concat(["ACTIVE"])
    :standby => concat(["STANDBY"])
    :request(session, number, request) => concat(["REQUEST {session} {number} ", request.body()])
    :close(session) => concat(["CLOSE {session}"])
    :mark(number) => concat(["MARK {number}"])
    :reach(position) => concat(["REACH {position}"])
  }
}
