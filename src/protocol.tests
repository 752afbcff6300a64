test "a client's request reads back as it was written" (request: Request) {
  // A client can't send OPEN, or it could pass for another user.
  expect parse_request(request.body()) == if request is :open(_) { none } else { request }
}

test "a worker's reply reads back" (session: SessionId, number: RequestNumber, reply: Reply) {
  body = concat(["REPLY {session} {number} ", reply.body()])
  expect parse_report(body) == :reply(session, number, reply)
}

test "no bytes make a parser panic" (bytes: List<u8>) {
  body = concat([each("", "REPLY ", "REPLY 1 1 OK ", "POSITION "), bytes])
  _ = parse_request(body)
  _ = parse_report(body)
}

test "a malformed request is refused" {
  expect parse_request(each("", "begin", "COMMIT AND CHAIN", " BEGIN", "HELLO x")) is none
  expect parse_request(each("SET", "SET Zone UTC", "RESET a b", "PREPARE {"n".repeat(129)} x"))
    is none
}

test "a malformed report is refused" {
  body = each(
    "REPLY 1 1 OK",
    "REPLY 1 1 FINE open",
    "REPLY 1 1 OK idle",
    "REPLY 1 OK open",
    "POSITION -1",
    "POSITION 18446744073709551616",
    "ENDED",
    "MARKED 1",
  )
  expect parse_report(body) is none
}

test "a payload may be as large as the limit, and no larger" {
  largest =
    concat(["REPLY {u64.max_value()} {u64.max_value()} ERR rolled-back ", "x".repeat(1 << 20)])
  expect largest.size <= max_report_size and parse_report(largest) is not none
  expect parse_report(concat([largest, "x"])) == :reply_too_long(u64.max_value(), u64.max_value())
}

expect Order.request(7, 2, :query(payload("select 1"))).body() == "REQUEST 7 2 QUERY select 1"
