// Runs the built relay with a worker that's slow, over real sockets, whose buffers a scene doesn't
// have. This takes over a minute, so the gate leaves it out:
//
//     stet build && PROGRAM=tmp/main PORT=7100 stet run slow/slow_workers.stet
import error
import settings
import sockets { Sockets }
import tasks
import server/listener
import /test/peers {
  Peer, accept_request, expect_text, frame_start, open_session, start_first_worker, start_relay,
  stop_relay,
}

// Whatever happens in `scene`, session 1 has to be able to commit afterward.
fn with_cast(
  port: Int,
  crowd_size: Size,
  scene: fn(edit List<Peer>, edit Peer) fails listener.EndReason | error.Error,
) {
  relay = start_relay(port, memory: 4 << 30)
  var worker = start_first_worker(port)
  var holder = open_session(port, edit worker, 1)
  holder.send("BEGIN")
  _ = accept_request(edit worker, "open")
  expect_text(holder.receive(), "OK open")

  var crowd = List.filled_by(crowd_size, index => open_session(port, edit worker, index + 2))
  scene(edit crowd, edit worker)

  holder.send("COMMIT")
  expect_text(accept_request(edit worker), "REQUEST 1 3 COMMIT")
  expect_text(holder.receive(), "OK committed")
  stop_relay(relay)
}

// Has the worker answer this many queries of this size, each of which has to be new and whole.
fn answer_queries(edit worker: Peer, count: Size, size: Size, edit seen: Set<Text>) {
  for _ in 0..count {
    frame = accept_request(edit worker)
    (numbers, text) = frame.cut_text(" QUERY ")
    if text?.size != size or not seen.add(numbers) { panic("{numbers} was cut, or came twice") }
  }
}

fn send_queries(edit crowd: [Peer], size: Size) {
  for edit client in crowd { client.send("QUERY {"x".repeat(size)}") }
}

fn expect_replies(edit crowd: [Peer]) {
  for edit client in crowd { expect_text(client.receive(), "OK committed") }
}

// A rush may make the system grow the worker's buffer, which then hides its progress. So that every
// run meets that, this asks for a large one.
fn slow_after_rush(port: Int) {
  with_cast(port, 400, (crowd, worker) => {
    _ = Sockets.set_option(worker.socket, :receive_buffer, :number(3 << 20))
    var seen = Set<Text>()
    for round in 1..=11 {
      send_queries(edit crowd, 20_000)
      slow_count = if round == 11 { 35 } else { 0 }
      for _ in 0..slow_count {
        _ = tasks.sleep(2s)
        answer_queries(edit worker, 1, 20_000, edit seen)
      }

      answer_queries(edit worker, 400 - slow_count, 20_000, edit seen)
      expect_replies(edit crowd)
    }
  })
}

fn not_reading(port: Int) {
  with_cast(port, 12, (crowd, worker) => {
    send_queries(edit crowd, 1_000_000)
    _ = tasks.sleep(70s)
    var seen = Set<Text>()
    answer_queries(edit worker, 12, 1_000_000, edit seen)
    expect_replies(edit crowd)
  })
}

// The worker doesn't read while it takes 40 s over one reply.
fn slow_reply(port: Int, size: Size) {
  with_cast(port, 13, (crowd, worker) => {
    crowd[0].send("QUERY large")
    expect_text(worker.receive(), "REQUEST 2 2 QUERY large")
    send_queries(edit crowd[1..], 1_000_000)
    reply = "OK committed {"x".repeat(size)}"
    body = "REPLY 2 2 {reply}"
    worker.write(frame_start(body.size, ""))
    for piece in body.bytes.chunks(body.size.ceil_div(40)) {
      _ = tasks.sleep(1s)
      worker.write(piece)
    }

    is_allowed = size <= 1 << 20
    expect_text(crowd[0].receive(), if is_allowed { reply } else { "BYE reply-too-long" })
    var seen = Set<Text>()
    answer_queries(edit worker, 12, 1_000_000, edit seen)
    if not is_allowed { expect_text(worker.receive(), "CLOSE 2") }
    expect_replies(edit crowd[1..])
  })
}

fn main() {
  port = Int(settings.port("PORT") else panic("PORT isn't set"))
  _ = tasks.all(
    () => slow_after_rush(port),
    () => not_reading(port + 3),
    () => slow_reply(port + 6, 1 << 20),
    () => slow_reply(port + 9, (1 << 20) + 1),
  )
}
