// These tests run the real main on a simulated network and clock, and play all of its peers.
// scenes.tests has the shared helpers. One that only serves a section is kept in that section.
import net
import random
import runtime
import tasks
import server/scenarios {
  checkpoint, close, connect_to, send_sigterm, wait, write_bytes, write_bytes_until,
}
import ./route { Phase }
import ./scenes {
  FakeWorker, Interruption, accept_replays, admin_port, answer_mark, ask, await_command,
  begin_command, catch_up, client_port, command, dial_in, dial_in_as, exchange, forget_transaction,
  interrupt_by, kill, next_request, number_after, open_session, open_session_on_socket, pass_trial,
  play_workers, read_answer, read_answer_at, read_frames, read_untimed_answer, receive,
  replayed_by_switch, reply_to, reply_to_next, send, send_together, sign_in_admin, take_frames,
  token, wait_until, with_deaf_worker, with_one_session, with_relay, with_sessions, with_two_admins,
  with_workers, without_times, worker_port, write_frame,
}

with scenarios

// ## Signing in

test "workers dial in, report their positions and leave" {
  with_relay(() => {
    dial_in("old")
    dial_in("new")
    expect send("old", "POSITION 7").is_empty()
    expect command("STATUS")
      == "worker new standby position unknown\nworker old standby position 7\nOK sessions 0\n"

    close("new")
    expect send("old", "POSITION seven") == ["BYE bad-frame", "(closed)"]
    expect command("STATUS") == "OK sessions 0\n"
  })
}

test "a second worker can't take a name that's in use" {
  with_relay(() => {
    dial_in("old")
    expect dial_in_as("twin", "old") == ["BYE name-in-use", "(closed)"]
    expect command("STATUS") == "worker old standby position unknown\nOK sessions 0\n"
  })
}

test "a token only works on its own port" {
  with_relay(() => {
    connect_to("stranger", each(client_port, worker_port))
    expect send("stranger", "HELLO {token("dba")}") == ["BYE not-signed-in", "(closed)"]

    connect_to("stranger", admin_port)
    reply = write_bytes("stranger", "{each("HELLO {token("old")}", "STATUS")}\nSTATUS\n", 1s)
    expect reply.bytes() == "ERR not-signed-in\n" and reply.is_closed()
  })
}

test "a stranger can't send a large frame" {
  with_relay(() => {
    connect_to("stranger", each(client_port, worker_port))
    expect exchange("stranger", [0, 0, 4, 1]) == ["BYE too-long", "(closed)"]
  })
}

test "a stranger may be silent for 30 seconds, and a peer that has signed in for any time" {
  with_sessions(() => {
    connect_to("stranger", each(client_port, worker_port, admin_port))
    expect receive("stranger").is_empty()
    wait(29s)
    expect receive("stranger").is_empty()
    wait(1s)
    reply = write_bytes("stranger", "", 1s)
    expect reply.contains("timed-out") and reply.is_closed()

    wait(2h)
    ask("ann", "QUERY x", "OK committed")
    expect command("STATUS").ends_with("OK sessions 2\n")
  })
}

test "an administrator's typing mistake doesn't close the connection" {
  with_relay(() => {
    expect command("STATSU") == "ERR bad-command\n"
    expect command("STATUS") == "OK sessions 0\n"
  })
}

test "an administrator's line that's too long only ends that connection" {
  with_one_session(() => {
    reply = write_bytes("admin", "{"x".repeat(2000)}\n", 1s)
    expect reply.bytes() == "ERR too-long\n" and reply.is_closed()
    ask("ann", "QUERY x", "OK committed")

    sign_in_admin("second")
    expect command("KILL 001", "second") == "OK\n"
    expect receive("ann") == ["BYE killed", "(closed)"]
  })
}

// ## Relaying

test "nobody is served until a worker has been chosen, and it's chosen only once" {
  with_relay(() => {
    dial_in("old")
    expect send("ann", "HELLO {token("ann")}") == ["BYE no-worker", "(closed)"]
    expect command("START new") == "ERR no-such-worker\n"
    expect command("START old") == "OK\n"
    dial_in("new")
    expect command("START new") == "ERR already-started\n"
  })
}

test "each reply goes to its own client, and only once" {
  with_sessions(() => {
    expect send("ann", "QUERY slow").is_empty()
    expect receive("old") == ["REQUEST 1 2 QUERY slow"]
    ask("bob", "QUERY a\n\0 b", "ERR rolled-back no\n such thing")

    expect send("new", "REPLY 1 2 OK committed forged").is_empty()
    expect send("old", "REPLY 1 1 OK committed stale").is_empty()
    for _ in 0..2 { expect send("old", "REPLY 1 2 OK committed done").is_empty() }
    expect receive("ann") == ["OK committed done"]
  })
}

test "requests that arrive together, or in pieces, go to the worker one at a time" {
  with_sessions(() => {
    bytes = frames.frame("BEGIN") + frames.frame("COMMIT")
    cut = each(2, 6, 11, bytes.size)
    expect exchange("ann", bytes[..cut]).is_empty() and exchange("ann", bytes[cut..]).is_empty()
    expect receive("old") == ["REQUEST 1 2 BEGIN"]
    expect send("old", "REPLY 1 2 OK open") == ["REQUEST 1 3 COMMIT"]
    expect send("old", "REPLY 1 3 OK committed").is_empty()
    expect receive("ann") == ["OK open", "OK committed"]
  })
}

test "a session is closed when its client leaves, but not before its request is answered" {
  with_sessions(() => {
    expect send("bob", "OPEN ann") == ["BYE bad-frame", "(closed)"]
    expect send("ann", "QUERY slow").is_empty()
    close("ann")
    expect receive("old") == ["CLOSE 2", "REQUEST 1 2 QUERY slow"]
    expect send("old", "REPLY 1 2 OK committed") == ["CLOSE 1"]
    expect command("STATUS").ends_with("OK sessions 0\n")
  })
}

test "a worker may refuse a session, or end one of its own" {
  with_sessions(() => {
    expect send("late", "HELLO {token("ann")}").is_empty()
    expect reply_to_next("old", "ERR rolled-back") == "REQUEST 3 1 OPEN ann"
    expect receive("late") == ["BYE refused", "(closed)"]

    expect send("new", "ENDED 2").is_empty() and send("old", "ENDED 1").is_empty()
    expect receive("ann") == ["BYE ended-by-worker", "(closed)"]
    ask("bob", "QUERY still here", "OK committed")
  })
}

test "a request whose worker is lost is never sent again" {
  with_sessions(() => {
    expect send("ann", "QUERY pay").is_empty()
    expect receive("old") == ["REQUEST 1 2 QUERY pay"]
    close("old")
    for client in ["ann", "bob"] { expect receive(client) == ["BYE worker-lost", "(closed)"] }
    expect send("late", "HELLO {token("ann")}") == ["BYE no-worker", "(closed)"]

    expect dial_in_as("old", "old") == ["WELCOME old", "ACTIVE"]
    expect receive("new").is_empty()
  })
}

test "a client gets its last reply, even if its session ends right behind it" {
  (frame, reason) = each(("ENDED 1", "ended-by-worker"), ("nonsense", "worker-lost"))
  with_sessions(() => {
    // Ann isn't reading, so her connection is stuck writing until both are in her mailbox.
    rows = "OK open {"x".repeat(40_000)}"
    expect send_together("ann", ["BEGIN", "QUERY", "COMMIT"]).is_empty()
    _ = send("old", "REPLY 1 2 {rows}")
    expect send("old", "REPLY 1 3 {rows}") == ["REQUEST 1 4 COMMIT"]
    _ = send_together("old", ["REPLY 1 4 OK committed", frame])
    expect receive("ann") == [rows, rows, "OK committed", "BYE {reason}", "(closed)"]
  })
}

test "a client that's waiting for its WELCOME is told if the worker is lost" {
  with_sessions(() => {
    expect send("late", "HELLO {token("ann")}").is_empty()
    close("old")
    expect receive("late") == ["BYE worker-lost", "(closed)"]
  })
}

test "a client that stops partway through a frame is dropped, and no longer holds up a switch" {
  with_sessions(() => {
    ask("ann", "BEGIN", "OK open")
    expect exchange("ann", frames.frame("COMMIT")[..7]).is_empty()
    expect command("SWITCH new 60000") == ""
    wait(29s)
    expect receive("old").is_empty()
    wait(2s)
    expect receive("old") == ["CLOSE 1", "MARK 1"]
  })
}

test "a frame that's one byte too large ends its connection, even a worker's" {
  with_sessions(() => {
    expect exchange("ann", u32((1 << 20) + 1).be_bytes()) == ["BYE too-long", "(closed)"]
    expect exchange("old", concat([u32((1 << 20) + 129).be_bytes(), "POSITION"]))
      == ["CLOSE 1", "BYE too-long", "(closed)"]
    expect receive("bob") == ["BYE worker-lost", "(closed)"]
  })
}

test "a setting that doesn't fit is refused, and never reaches the worker" {
  with_sessions(() => {
    ask("ann", "BEGIN", "OK open")
    value = "x".repeat(1_000_000)
    for index in 0..16 { ask("ann", "SET n{index} {value}", "OK open") }

    expect send("ann", "SET extra {value}") == ["ERR open setup-full"]
    ask("ann", "COMMIT", "OK committed")
    expect send("ann", "SET extra {value}") == ["ERR rolled-back setup-full"]
    ask("ann", "QUERY next", "OK committed")
  })
}

test "while memory is short, a newcomer is turned away and a setup can't grow" {
  with_sessions(() => {
    runtime.simulate_memory_shortage(true)
    expect send("late", "HELLO {token("ann")}") == ["BYE full", "(closed)"]
    expect send("ann", "SET zone UTC") == ["ERR rolled-back setup-full"]

    runtime.simulate_memory_shortage(false)
    ask("ann", "SET zone UTC", "OK committed")
  })
}

test "a name may have 128 letters, and one with a capital never reaches the worker" {
  with_one_session(() => {
    ask("ann", "BEGIN", "OK open")
    ask("ann", "SET {"n".repeat(128)} x", "OK open")
    expect send("ann", "SET TimeZone UTC") == ["BYE bad-frame", "(closed)"]
    expect receive("old") == ["CLOSE 1"]
  })
}

test "the active worker serves clients again when it returns, even with a lower position" {
  with_one_session(() => {
    expect send("old", "POSITION 40").is_empty()
    close("old")
    expect receive("ann") == ["BYE worker-lost", "(closed)"]
    expect dial_in_as("old", "old") == ["WELCOME old", "ACTIVE"]
    expect send("old", "POSITION 10").is_empty()
    open_session(2, "late")
    expect command("STATUS").lines().has("worker old active position 10")
  })
}

test "a client that's partway through a frame only learns of any ending but KILL once it's whole" {
  (report, reason) = each(("ENDED 1", "ended-by-worker"), ("nonsense", "worker-lost"))
  is_request = each(true, false)
  with_one_session(() => {
    frame = frames.frame(if is_request { "QUERY x" } else { "nonsense" })
    expect exchange("ann", frame[..6]).is_empty()
    _ = send("old", report)
    expect receive("ann").is_empty()
    expect exchange("ann", frame[6..])
      == ["BYE {if is_request { reason } else { "bad-frame" }}", "(closed)"]
  })
}

// ## Switching

test "a switch waits for the transaction and the new worker, replays the setup and resumes" {
  with_sessions(() => {
    ask("ann", "SET zone UTC", "OK committed")
    ask("ann", "BEGIN", "OK open")
    ask("ann", "PREPARE find select 1", "OK open")
    ask("ann", "SET zone CET", "OK open")
    expect command("SWITCH new") == ""

    // Bob's request and a newcomer are held, while Ann finishes.
    expect send("bob", "QUERY held").is_empty() and send("late", "HELLO {token("bob")}").is_empty()
    expect send("ann", "ROLLBACK").is_empty()
    expect receive("old") == ["REQUEST 1 6 ROLLBACK"]
    expect send("old", "REPLY 1 6 OK rolled-back") == ["MARK 1"]
    expect receive("ann") == ["OK rolled-back"]

    expect send("old", "MARKED 1 40").is_empty()
    expect send("new", "POSITION 39") == ["REACH 40"]
    expect send("new", "POSITION 40") == ["REQUEST 1 7 OPEN ann", "REQUEST 2 2 OPEN bob"]
    expect send("new", "REPLY 2 2 OK committed").is_empty()
    expect send("new", "REPLY 1 7 OK committed") == ["REQUEST 1 8 SET zone UTC"]
    expect send("new", "REPLY 1 8 OK committed") == ["REQUEST 1 9 PREPARE find select 1"]
    expect receive("old").is_empty()
    expect send("new", "REPLY 1 9 OK committed")
      == ["ACTIVE", "REQUEST 2 3 QUERY held", "REQUEST 3 1 OPEN bob"]
    expect receive("old") == ["CLOSE 1", "CLOSE 2", "STANDBY"]
    expect read_untimed_answer() == "OK switched to new sessions 2 replayed 2 paused-ms N\n"

    // The clients have seen nothing of it, and don't need the old worker.
    close("old")
    expect send("new", "REPLY 2 3 OK committed rows").is_empty()
    expect receive("bob") == ["OK committed rows"]
    ask("ann", "EXECUTE find", "OK committed", worker: "new")
  })
}

test "a finished replay still waits, if the old worker has since reported a higher position" {
  with_sessions(() => {
    expect command("SWITCH new") == "" and catch_up(1).size == 2
    expect send("old", "POSITION 41").is_empty()
    expect send("new", "REPLY 1 2 OK committed") == ["REACH 41"]
    expect send("new", "REPLY 2 2 OK committed").is_empty() and receive("old").is_empty()
    expect send("new", "POSITION 41") == ["ACTIVE"]
    expect read_untimed_answer() == "OK switched to new sessions 2 replayed 0 paused-ms N\n"
  })
}

test "a switch waits for the request of a client that has left, since it may commit" {
  with_sessions(() => {
    expect send("ann", "QUERY pay").is_empty()
    close("ann")
    expect command("SWITCH new") == ""
    expect receive("old") == ["REQUEST 1 2 QUERY pay"]
    expect send("old", "REPLY 1 2 OK committed") == ["CLOSE 1", "MARK 1"]
  })
}

test "a client that leaves during the replay is closed on both workers, and its request dropped" {
  with_sessions(() => {
    expect command("SWITCH new") == "" and send("ann", "QUERY held").is_empty()
    expect catch_up(1).size == 2
    expect send("new", "REPLY 2 2 OK committed").is_empty()
    close("ann")
    expect receive("new") == ["CLOSE 1", "ACTIVE"]
    expect receive("old") == ["CLOSE 1", "CLOSE 2", "STANDBY"]
  })
}

test "a switch that can't begin says why" {
  with_two_admins(() => {
    expect command("SWITCH old") == "ERR already-active\n"
    expect command("SWITCH other") == "ERR no-such-worker\n"
    expect command("SWITCH new") == ""
    expect command("SWITCH new", "second") == "ERR switch-in-progress\n"

    close("old")
    expect read_untimed_answer() == "ERR backed-out worker-lost old while marking paused-ms N\n"
    expect receive("ann") == ["BYE worker-lost", "(closed)"]
    expect command("SWITCH new") == "ERR active-worker-is-gone\n"
  })
}

test "if the new worker is lost, the sessions carry on where they were" {
  with_sessions(() => {
    expect command("SWITCH new") == "" and send("ann", "QUERY held").is_empty()
    expect catch_up(1).size == 2
    close("new")
    expect read_untimed_answer() == "ERR backed-out worker-lost new while restoring paused-ms N\n"
    expect reply_to_next("old", "OK committed") == "REQUEST 1 3 QUERY held"
    expect receive("ann") == ["OK committed"]
  })
}

test "if the old worker is lost in the replay, its sessions end and the new one can't take over" {
  with_one_session(() => {
    expect command("SWITCH new") == "" and catch_up(1) == ["REQUEST 1 2 OPEN ann"]
    close("old")
    expect read_untimed_answer() == "ERR backed-out worker-lost old while restoring paused-ms N\n"
    expect receive("ann") == ["BYE worker-lost", "(closed)"] and receive("new") == ["CLOSE 1"]
    expect command("SWITCH new") == "ERR active-worker-is-gone\n"
    expect command("START new") == "ERR already-started\n"
  })
}

test "a position that the old worker reports after a switch only shows in STATUS" {
  with_one_session(() => {
    expect command("SWITCH new") == ""
    expect accept_replays(catch_up(1)) == ["REQUEST 1 2 OPEN ann", "ACTIVE"]
    expect read_untimed_answer() == "OK switched to new sessions 1 replayed 0 paused-ms N\n"
    expect send("old", "POSITION 45") == ["CLOSE 1", "STANDBY"] and receive("new").is_empty()
    expect command("STATUS")
      == "worker new active position 40\nworker old standby position 45\nOK sessions 1\n"
    ask("ann", "QUERY x", "OK committed", worker: "new")
  })
}

test "a client that has closed its sending side holds up a switch, and is told nothing" {
  with_workers(() => {
    socket = open_session_on_socket(1)
    write_frame(socket, "QUERY pay")
    expect receive("old") == ["REQUEST 1 2 QUERY pay"]
    Net.shutdown(socket)
    expect without_times(read_answer_at(begin_command("SWITCH new 500"), 500ms))
      == "session 1 ann running\nERR backed-out timed-out while parking paused-ms N\n"
    expect send("old", "REPLY 1 2 OK committed") == ["CLOSE 1"]

    var received = List<u8>()
    expect Net.read(socket, edit received, 1024) is :closed and received.is_empty()
  })
}

// ## The order of settings

test "a role is replayed after the setting that would undo it" {
  requests = each(
    "SET zone UTC,SET session_authorization app,SET role reader,RESET zone",
    "SET role writer,SET session_authorization app,SET role reader",
  )
  with_sessions(() => {
    for request in requests.split(',') { ask("ann", request, "OK committed") }

    expect replayed_by_switch(1) == ["OPEN ann", "SET session_authorization app", "SET role reader"]
    expect read_untimed_answer() == "OK switched to new sessions 2 replayed 2 paused-ms N\n"
  })
}

test "only a SET that's accepted and committed moves its name, even if the value is the same" {
  with_sessions(() => {
    for request in ["PREPARE p text", "SET a 1", "SET b 2", "SET c 3"] {
      ask("ann", request, "OK committed")
    }

    for request in ["BEGIN", "SET a 9", "RESET b"] { ask("ann", request, "OK open") }
    ask("ann", "ROLLBACK", "OK rolled-back")
    ask("ann", "SET b 8", "ERR rolled-back")
    for request in ["BEGIN", "SET d 4", "SET c 3"] { ask("ann", request, "OK open") }
    ask("ann", "COMMIT", "OK committed")

    for (number, from, to) in [(1, "old", "new"), (2, "new", "old")] {
      expect replayed_by_switch(number, from, to)
        == ["OPEN ann", "SET a 1", "SET b 2", "SET d 4", "SET c 3", "PREPARE p text"]
      expect read_untimed_answer() == "OK switched to {to} sessions 2 replayed 5 paused-ms N\n"
    }
  })
}

// ## Backing out

test "a pause that runs too long ends on time, and names the sessions responsible" {
  with_sessions(() => {
    ask("ann", "BEGIN", "OK open")
    expect send("bob", "QUERY slow").is_empty()
    expect receive("old") == ["REQUEST 2 2 QUERY slow"]
    expect command("SWITCH new 2000") == "" and send("late", "HELLO {token("ann")}").is_empty()

    text = write_bytes_until("admin", "", 3s, reply => reply.contains("ERR")).bytes().utf8_lossy()
    (words, ms) = text.trim().cut_text(" paused-ms ")
    expect words.lines() == [
      "session 1 ann in-transaction",
      "session 2 bob running",
      "ERR backed-out timed-out while parking",
    ]
    expect ms?.to_int() is some(paused) and 2000 <= paused <= 2020

    expect reply_to_next("old", "OK committed") == "REQUEST 3 1 OPEN ann"
    ask("ann", "COMMIT", "OK committed")
    expect receive("new").is_empty()
  })
}

test "when no session is at fault, the worker that was late is named" {
  with_sessions(() => {
    expect command("SWITCH new") == ""
    wait(5s)
    expect read_untimed_answer()
      == "worker old has not marked\nERR backed-out timed-out while marking paused-ms N\n"

    expect command("SWITCH new") == ""
    expect send("old", "MARKED 1 30") == ["MARK 1", "MARK 2"]
    expect send("old", "MARKED 2 40").is_empty() and send("old", "POSITION 41").is_empty()
    expect send("new", "POSITION 40") == ["REACH 40", "REACH 41"]
    wait(5s)
    expect read_untimed_answer()
      == "worker new reached 40 of 41\nERR backed-out timed-out while catching-up paused-ms N\n"
  })
}

test "a replay that's refused, or too slow, backs every session out and names its own" {
  (frame, expected) = each(
    ("REPLY 1 4 ERR rolled-back no such zone", "refused SET zone\nERR backed-out refused"),
    ("REPLY 1 4 ERR committed", "refused SET zone\nERR backed-out refused"),
    ("REPLY 1 4 OK rolled-back", "refused SET zone\nERR backed-out refused"),
    ("REPLY 1 4 OK open", "refused SET zone\nERR backed-out refused"),
    ("ENDED 1", "ended\nERR backed-out refused"),
    ("POSITION 50", "replaying SET zone\nERR backed-out timed-out"),
  )
  with_sessions(() => {
    ask("ann", "SET zone UTC", "OK committed")
    expect command("SWITCH new") == "" and catch_up(1).size == 2
    expect send("new", "REPLY 2 2 OK committed").is_empty()
    expect send("new", "REPLY 1 3 OK committed") == ["REQUEST 1 4 SET zone UTC"]
    at_once = send("new", frame)
    wait(5s)
    expect at_once + receive("new") == ["CLOSE 1", "CLOSE 2"]
    expect read_untimed_answer() == "session 1 ann {expected} while restoring paused-ms N\n"
    for client in ["ann", "bob"] { ask(client, "QUERY x", "OK committed") }
  })
}

test "another administrator can watch a switch and cancel it" {
  with_two_admins(() => {
    expect command("CANCEL", "second") == "ERR no-switch\n"
    ask("bob", "BEGIN", "OK open")
    expect command("SWITCH new {Int.max_value()}") == ""
    expect without_times(command("STATUS", "second"))
      .ends_with("switch to new parking\nsession 2 bob in-transaction age-ms N\nOK sessions 2\n")
    expect command("CANCEL", "second") == "OK\n"
    expect read_untimed_answer()
      == "session 2 bob in-transaction\nERR backed-out canceled while parking paused-ms N\n"
    ask("ann", "QUERY x", "OK committed")
  })
}

test "large requests that are let go together are each sent once" {
  text = "x".repeat(each(40_000, 70_000))
  with_sessions(() => {
    expect command("SWITCH new") == "" and receive("old") == ["MARK 1"]
    for client in ["ann", "bob"] { expect send(client, "QUERY {text}").is_empty() }
    expect send("late", "HELLO {token("ann")}").is_empty()
    close("new")
    expect receive("old")
      == ["REQUEST 1 2 QUERY {text}", "REQUEST 2 2 QUERY {text}", "REQUEST 3 1 OPEN ann"]
  })
}

test "a pause keeps its time limit after its administrator has gone" {
  with_sessions(() => {
    since = checkpoint()
    expect command("SWITCH new") == "" and send("ann", "QUERY held").is_empty()
    close("admin")
    wait(4s)
    expect receive("old") == ["MARK 1"]
    wait(1s)
    expect receive("old") == ["REQUEST 1 2 QUERY held"]
    expect since.was_logged("ERR backed-out timed-out while marking")
  })
}

test "the time limit covers the whole pause, and doesn't start again with each phase" {
  with_sessions(() => {
    ask("ann", "BEGIN", "OK open")
    expect command("SWITCH new") == "" and send("ann", "COMMIT").is_empty()
    wait(2s)
    expect send("old", "REPLY 1 3 OK committed") == ["REQUEST 1 3 COMMIT", "MARK 1"]
    expect send("old", "MARKED 1 40").is_empty()
    wait(2s)
    expect send("new", "POSITION 40").size == 3 and read_answer() == ""
    wait(1s)
    expect read_untimed_answer().lines() == [
      "session 1 ann replaying OPEN",
      "session 2 bob replaying OPEN",
      "ERR backed-out timed-out while restoring paused-ms N",
    ]
  })
}

test "a time limit has to be a positive number" {
  with_sessions(() => {
    expect command("SWITCH new {each("0", "-1", "5s", "9".repeat(20))}") == "ERR bad-command\n"
  })
}

test "a late ENDED about an abandoned replay backs the next switch out, and trying again works" {
  with_one_session(() => {
    expect command("SWITCH new 500") == "" and catch_up(1) == ["REQUEST 1 2 OPEN ann"]
    wait(500ms)
    expect read_answer().contains("timed-out while restoring") and receive("new") == ["CLOSE 1"]

    expect command("SWITCH new") == "" and catch_up(2) == ["REQUEST 1 3 OPEN ann"]
    expect send("new", "ENDED 1") == ["CLOSE 1"]
    expect read_untimed_answer()
      == "session 1 ann ended\nERR backed-out refused while restoring paused-ms N\n"

    expect command("SWITCH new") == ""
    expect accept_replays(catch_up(3)) == ["REQUEST 1 4 OPEN ann", "ACTIVE"]
    expect read_untimed_answer() == "OK switched to new sessions 1 replayed 0 paused-ms N\n"
    expect receive("ann").is_empty()
  })
}

// ## Ages

test "a session's age counts from the request that made it busy, until it's idle again" {
  with_sessions(() => {
    wait(1m)
    expect send("ann", "BEGIN").is_empty()
    wait(2s)
    status = command("STATUS")
    expect without_times(status).ends_with("session 1 ann running age-ms N\nOK sessions 2\n")
    expect 2000 <= number_after("age-ms", status) <= 2200

    _ = reply_to_next("old", "OK open")
    expect receive("ann") == ["OK open"]
    wait(3s)
    ask("ann", "QUERY x", "OK open")
    expect 5000 <= number_after("session 1 ann in-transaction age-ms", command("STATUS")) <= 6500

    ask("ann", "COMMIT", "OK committed")
    expect not command("STATUS").contains("age-ms")
    expect send("ann", "QUERY y").is_empty()
    close("ann")
    expect number_after("session 1 ann running age-ms", command("STATUS")) <= 200
  })
}

test "a request that a pause holds has no age until it's sent" {
  with_sessions(() => {
    expect command("SWITCH new") == "" and send("ann", "QUERY held").is_empty()
    wait(5s)
    expect read_untimed_answer().ends_with("timed-out while marking paused-ms N\n")
    expect number_after("session 1 ann running age-ms", command("STATUS")) <= 500
  })
}

// ## Switching within a window

test "a plan needs two positive numbers, of which the window is the greater" {
  words = each(
    "WITHIN 9000",
    "500 WITHIN",
    "0 WITHIN 9000",
    "-1 WITHIN 9000",
    "500 WITHIN 500",
    "500 WITHIN 499",
    "500 WITHIN 9s",
    "500 WITHIN {"9".repeat(20)}",
    "500 WITHIN 9000 1",
  )
  with_sessions(() => { expect command("SWITCH new {words}") == "ERR bad-command\n" })
}

test "a plan is refused wherever a plain switch is" {
  with_relay(() => {
    dial_in("old")
    dial_in("new")
    sign_in_admin("second")
    expect command("SWITCH new 500 WITHIN 9000") == "ERR not-started\n"
    expect command("START old") == "OK\n"
    expect command("SWITCH old 500 WITHIN 9000") == "ERR already-active\n"
    expect command("SWITCH other 500 WITHIN 9000") == "ERR no-such-worker\n"
    expect command("SWITCH new", "second") == ""
    expect command("SWITCH new 500 WITHIN 9000") == "ERR switch-in-progress\n"
    close("old")
    expect command("SWITCH new 500 WITHIN 9000") == "ERR active-worker-is-gone\n"
  })
}

test "a forgotten transaction stalls nobody, and is named when the window closes" {
  with_two_admins(() => {
    forget_transaction()
    began = begin_command("SWITCH new 500 WITHIN 3000")
    status = command("STATUS", "second")
    expect without_times(status).lines()[2..] == [
      "plan to new pauses 0 trial-ms unknown",
      "session 1 ann in-transaction age-ms N",
      "OK sessions 2",
    ]
    expect number_after("age-ms", status) >= 2000
    ask("bob", "QUERY never waits", "OK committed")

    // Bob is busy at the end too, but not overdue.
    wait_until(began + 2200ms)
    expect send("bob", "QUERY young").is_empty()
    text = read_answer_at(began, 2500ms)
    expect without_times(text).lines() == [
      "session 1 ann in-transaction age-ms N",
      "ERR gave-up window-closed pauses 0 trial-ms unknown",
    ]
    expect 4450 <= number_after("age-ms", text) <= 4550
    expect receive("old") == ["REQUEST 2 3 QUERY young"]
    expect not command("STATUS").contains("plan")
  })
}

test "a plan keeps out any other switch, and goes on after its administrator has gone" {
  with_two_admins(() => {
    since = checkpoint()
    forget_transaction()
    _ = begin_command("SWITCH new 500 WITHIN 3000")
    close("admin")
    for words in ["new", "old 100", "other", "new 500 WITHIN 9000"] {
      expect command("SWITCH {words}", "second") == "ERR switch-in-progress\n"
    }

    wait(2500ms)
    expect since.was_logged("ERR gave-up window-closed pauses 0 trial-ms unknown")
    expect command("SWITCH new 300", "second") == ""
    wait(300ms)
    expect read_untimed_answer("second")
      == "session 1 ann in-transaction\nERR backed-out timed-out while parking paused-ms N\n"
  })
}

test "a plan that's interrupted names the overdue sessions, unless a worker was lost" {
  interruption = each(Interruption.all)
  with_two_admins(() => {
    dial_in("spare")
    forget_transaction()
    _ = begin_command("SWITCH new 500 WITHIN {Int.max_value()}")
    expect command("DROP spare", "second") == "OK\n" and read_answer() == ""

    interrupt_by(interruption)
    details = if interruption is :cancel | :sigterm {
      "session 1 ann in-transaction age-ms N\n"
    } else {
      ""
    }

    expect read_untimed_answer()
      == "{details}ERR gave-up {interruption.words} pauses 0 trial-ms unknown\n"
  })
}

// ## Trials

test "a trial holds nobody up, and the pause that follows has its own mark" {
  with_sessions(() => {
    since = checkpoint()
    close("bob")
    expect receive("old") == ["CLOSE 2"]
    ask("ann", "SET zone UTC", "OK committed")
    _ = begin_command("SWITCH new 4000 WITHIN 10000")
    expect receive("old") == ["MARK 1"]
    ask("ann", "QUERY x", "OK committed")
    open_session(3, "late", user: "bob")

    expect send("old", "MARKED 1 40").is_empty() and send("old", "POSITION 45").is_empty()
    expect receive("new") == ["REACH 40"] and send("new", "POSITION 40").is_empty()
    expect receive("old") == ["MARK 2"] and since.was_logged("pause 1 began")
    expect send("old", "MARKED 1 40").is_empty() and receive("new").is_empty()
    expect send("old", "MARKED 2 45").is_empty() and send("new", "POSITION 44") == ["REACH 45"]
    expect send("new", "POSITION 45") == ["REQUEST 1 4 OPEN ann", "REQUEST 3 2 OPEN bob"]
    expect send("new", "REPLY 3 2 OK committed").is_empty()
    expect send("new", "REPLY 1 4 OK committed") == ["REQUEST 1 5 SET zone UTC"]
    expect send("new", "REPLY 1 5 OK committed") == ["ACTIVE"]
    expect read_untimed_answer() == "OK switched to new sessions 2 replayed 1 paused-ms N\n"
    expect since.was_logged("OK switched to new") and not command("STATUS").contains("plan")
  })
}

test "a trial begins as soon as the last overdue session is idle, or gone" {
  ending = each("REPLY 1 4 OK committed", "ENDED 1", "")
  with_sessions(() => {
    forget_transaction()
    _ = begin_command("SWITCH new 1500 WITHIN 9000")
    wait(1s)
    expect receive("old").is_empty()
    if ending == "" {
      close("ann")
      expect receive("old") == ["CLOSE 1", "MARK 1"]
    } else {
      expect send("ann", "COMMIT").is_empty() and receive("old") == ["REQUEST 1 4 COMMIT"]
      expect send("old", ending) == ["MARK 1"]
    }

    answer_mark(1)
    expect send("new", "POSITION 40").is_empty()
    ann: List<Text> = if ending.starts_with("REPLY") { ["REQUEST 1 5 OPEN ann"] } else { [] }
    expect accept_replays(catch_up(2)) == ann + ["REQUEST 2 2 OPEN bob", "ACTIVE"]
    expect read_answer().starts_with("OK switched to new")
  })
}

test "a session that becomes overdue while the plan waits for another is waited for too" {
  with_sessions(() => {
    forget_transaction()
    _ = begin_command("SWITCH new 1000 WITHIN 9000")
    ask("bob", "BEGIN", "OK open")
    wait(1s)
    ask("ann", "COMMIT", "OK committed")
    close("bob")
    expect receive("old") == ["CLOSE 2", "MARK 1"]
  })
}

test "a session that was overdue in one plan doesn't hold up the next, whose limit is longer" {
  with_sessions(() => {
    forget_transaction()
    began = begin_command("SWITCH new 500 WITHIN 1000")
    expect read_answer_at(began, 500ms).contains("ERR gave-up window-closed")
    _ = begin_command("SWITCH new {Int.max_value() - 60_000} WITHIN {Int.max_value()}")
    expect receive("old") == ["MARK 1"]
  })
}

test "trials go on until one is quick" {
  with_two_admins(() => {
    var began = begin_command("SWITCH new 1000 WITHIN 10000")
    for (number, delay) in [(1, 800ms), (2, 600ms), (3, 400ms)] {
      expect receive("old") == ["MARK {number}"]
      answer_mark(number)
      if number == 1 { ask("ann", "QUERY never waits", "OK committed") }
      if number == 2 {
        expect 790 <= number_after("trial-ms", command("STATUS", "second")) <= 820
      }

      wait_until(began + delay)
      began = Clock.monotonic()
      expect send("new", "POSITION 40").is_empty()
    }

    expect send("ann", "QUERY held").is_empty()
    expect without_times(command("STATUS", "second")).lines()[2..]
      == ["plan to new pauses 1 trial-ms N", "switch to new marking", "OK sessions 2"]
    expect accept_replays(catch_up(4))
      == ["REQUEST 1 3 OPEN ann", "REQUEST 2 2 OPEN bob", "ACTIVE", "REQUEST 1 4 QUERY held"]
    expect read_answer().starts_with("OK switched to new sessions 2 ")
  })
}

test "only the new worker's position after REACH ends a trial, and its latest one is told" {
  (before, after, reached) = each(
    ("POSITION 20", "POSITION 30", "30"),
    ("POSITION 50", "ENDED 9", "50"),
    ("ENDED 9", "ENDED 9", "unknown"),
  )
  with_sessions(() => {
    dial_in("spare")
    expect send("new", before).is_empty()
    began = begin_command("SWITCH new 1000 WITHIN 3000")
    expect send("new", before).is_empty() and send("spare", "MARKED 1 5").is_empty()
    expect receive("old") == ["MARK 1"]
    answer_mark(1)
    expect send("old", "MARKED 1 20").is_empty() and send("new", after).is_empty()
    expect send("old", "POSITION 40").is_empty() and send("spare", "POSITION 40").is_empty()
    expect read_answer_at(began, 2s).lines() == [
      "worker new reached {reached} of 40",
      "ERR gave-up window-closed pauses 0 trial-ms unknown",
    ]
  })
}

test "no pause begins if a session became overdue in the trial, even one whose client has left" {
  with_sessions(() => {
    close("bob")
    expect send("ann", "QUERY slow").is_empty()
    expect receive("old") == ["CLOSE 2", "REQUEST 1 2 QUERY slow"]
    close("ann")
    wait(600ms)
    began = begin_command("SWITCH new 1000 WITHIN 10000")
    expect receive("old") == ["MARK 1"]
    answer_mark(1)
    wait_until(began + 400ms)
    expect send("new", "POSITION 40").is_empty()
    wait(2s)
    expect receive("old").is_empty()

    expect send("old", "REPLY 1 2 OK committed") == ["CLOSE 1", "MARK 2"]
    answer_mark(2)
    expect send("new", "POSITION 40").is_empty()
    expect catch_up(3) == ["ACTIVE"]
    expect read_untimed_answer() == "OK switched to new sessions 0 replayed 0 paused-ms N\n"
  })
}

test "a plan that's interrupted in a trial names the worker, unless one was lost" {
  interruption = each(Interruption.all)
  with_two_admins(() => {
    _ = begin_command("SWITCH new 1000 WITHIN 10000")
    expect receive("old") == ["MARK 1"]
    expect command("SWITCH new", "second") == "ERR switch-in-progress\n"
    interrupt_by(interruption)
    details = if interruption is :cancel | :sigterm { "worker old has not marked\n" } else { "" }
    expect read_answer() == "{details}ERR gave-up {interruption.words} pauses 0 trial-ms unknown\n"
    if interruption is :cancel | :drop_new | :close_new { ask("ann", "QUERY x", "OK committed") }
  })
}

test "a late answer to a trial doesn't count in the next switch or plan" {
  words = each("new", "new 1000 WITHIN 10000")
  with_two_admins(() => {
    _ = begin_command("SWITCH new 1000 WITHIN 10000")
    interrupt_by(:cancel)
    expect read_answer().contains("canceled") and command("SWITCH {words}") == ""
    expect send("old", "MARKED 1 40") == ["MARK 1", "MARK 2"] and receive("new").is_empty()
    expect send("old", "MARKED 2 41").is_empty() and receive("new") == ["REACH 41"]
  })
}

test "a plan that's interrupted in a pause answers as a plain switch does" {
  interruption = each(Interruption.all)
  with_two_admins(() => {
    _ = begin_command("SWITCH new 1000 WITHIN 10000")
    expect catch_up(1).is_empty() and receive("old") == ["MARK 2"]
    interrupt_by(interruption)
    details = if interruption is :cancel | :sigterm { "worker old has not marked\n" } else { "" }
    expect read_untimed_answer()
      == "{details}ERR backed-out {interruption.words} while marking paused-ms N\n"
    if interruption is :cancel { expect command("CANCEL") == "ERR no-switch\n" }
  })
}

// ## A plan's pauses that time out

test "after a pause times out, the plan waits as long again, and then tries once more" {
  with_sessions(() => {
    since = checkpoint()
    ask("ann", "BEGIN", "OK open")
    _ = begin_command("SWITCH new 1000 WITHIN 20000")
    paused = pass_trial(1)
    expect send("bob", "QUERY held").is_empty()
    wait_until(paused + 900ms)
    expect receive("old").is_empty()
    wait(100ms)
    expect reply_to_next("old", "OK committed") == "REQUEST 2 2 QUERY held"
    ask("ann", "COMMIT", "OK committed")
    wait_until(paused + 1920ms)
    expect receive("old").is_empty()

    _ = pass_trial(3)
    expect accept_replays(catch_up(4)) == ["REQUEST 1 4 OPEN ann", "REQUEST 2 3 OPEN bob", "ACTIVE"]
    text = read_answer()
    expect without_times(text).lines() == [
      "session 1 ann in-transaction",
      "pause 1 timed-out while parking paused-ms N",
      "OK switched to new sessions 2 replayed 0 paused-ms N",
    ]
    expect 1000 <= number_after("paused-ms", text) <= 1020
    expect since.was_logged("pause 1 timed-out while parking") and since.was_logged("pause 2 began")
  })
}

fn timed_out_replay(count: Int) -> Text {
  "session 1 ann replaying OPEN\npause {count} timed-out while restoring paused-ms N\n"
}

test "a plan gives up when its third pause times out, even if its window has closed too" {
  // The third pause begins after about 4.6 s.
  window = each(6000, 20_000)
  with_sessions(() => {
    close("bob")
    _ = begin_command("SWITCH new 1000 WITHIN {window}")
    orders = play_workers(10s, :ignores)[1].received
    expect read_untimed_answer()
      == [1, 2, 3][..].map(count => timed_out_replay(count)).join("")
        + "ERR gave-up too-many-pauses pauses 3 trial-ms N\n"
    expect orders.filter(order => order != "REACH 40")
      == [2, 3, 4][..].flat_map(number => ["REQUEST 1 {number} OPEN ann", "CLOSE 1"])
  })
}

test "a plan's window can close while it waits after a pause" {
  with_sessions(() => {
    close("bob")
    began = begin_command("SWITCH new 1000 WITHIN 2500")
    _ = play_workers(1s, :ignores)
    expect without_times(read_answer_at(began, 1500ms))
      == timed_out_replay(1) + "ERR gave-up window-closed pauses 1 trial-ms N\n"
  })
}

test "a pause that began in time runs its course, and the plan ends with it" {
  with_sessions(() => {
    ask("ann", "BEGIN", "OK open")
    began = begin_command("SWITCH new 1000 WITHIN 1300")

    // `pass_trial` would take all of the 300 ms in which a pause may begin.
    expect send("old", "MARKED 1 40") == ["MARK 1"]
    paused = Clock.monotonic()
    expect send("new", "POSITION 40") == ["REACH 40"]
    expect without_times(read_answer_at(paused, 1s)).lines() == [
      "session 1 ann in-transaction",
      "pause 1 timed-out while parking paused-ms N",
      "session 1 ann in-transaction age-ms N",
      "ERR gave-up window-closed pauses 1 trial-ms N",
    ]
    expect paused + 1s - began <= 1300ms
  })
}

test "a refused replay ends the plan" {
  with_sessions(() => {
    close("bob")
    _ = begin_command("SWITCH new 1000 WITHIN 20000")
    orders = play_workers(5s, :refuses)[1].received
    expect orders == ["REACH 40", "REACH 40", "REQUEST 1 2 OPEN ann", "CLOSE 1"]
    expect read_untimed_answer()
      == "session 1 ann refused OPEN\nERR backed-out refused while restoring paused-ms N\n"
  })
}

test "a plan that's interrupted after a pause still tells of that pause" {
  interruption = each(Interruption.all)
  with_two_admins(() => {
    _ = begin_command("SWITCH new 1000 WITHIN 20000")
    _ = pass_trial(1)
    wait(1s)
    expect without_times(command("STATUS", "second"))
      .ends_with("plan to new pauses 1 trial-ms N\nOK sessions 2\n")
    interrupt_by(interruption)
    expect read_untimed_answer().lines() == [
      "worker old has not marked",
      "pause 1 timed-out while marking paused-ms N",
      "ERR gave-up {interruption.words} pauses 1 trial-ms N",
    ]
  })
}

// ## Replies that are too long

test "a reply that's one byte too long ends its own session, and no other" {
  with_sessions(() => {
    largest = "OK committed {"x".repeat(1 << 20)}"
    ask("bob", "BEGIN", "OK open")
    ask("ann", "QUERY large", largest)
    expect send("ann", "QUERY larger").is_empty() and receive("old") == ["REQUEST 1 3 QUERY larger"]
    expect send("old", "REPLY 1 3 {largest}x") == ["CLOSE 1"]
    expect receive("ann") == ["BYE reply-too-long", "(closed)"]
    ask("bob", "COMMIT", "OK committed")
  })
}

test "a session whose reply is too long no longer holds up a switch" {
  with_sessions(() => {
    expect send("ann", "QUERY large").is_empty() and receive("old") == ["REQUEST 1 2 QUERY large"]
    expect command("SWITCH new") == ""
    expect send("old", "REPLY 1 2 OK open {"x".repeat(2 << 20)}") == ["CLOSE 1", "MARK 1"]
    expect receive("ann") == ["BYE reply-too-long", "(closed)"]
    expect send("old", "MARKED 1 40").is_empty()
    expect send("new", "POSITION 40") == ["REACH 40", "REQUEST 2 2 OPEN bob"]
    expect send("new", "REPLY 2 2 OK committed") == ["ACTIVE"]
    expect read_untimed_answer() == "OK switched to new sessions 1 replayed 0 paused-ms N\n"
  })
}

test "in a replay, a reply that's too long is a refusal, and a second one is ignored" {
  with_sessions(() => {
    ask("ann", "SET zone UTC", "OK committed")
    expect command("SWITCH new") == "" and catch_up(1).size == 2
    expect send("new", "REPLY 1 3 OK committed") == ["REQUEST 1 4 SET zone UTC"]
    reply = "REPLY 1 4 OK committed {"x".repeat(2 << 20)}"
    expect send("new", reply) == ["CLOSE 1", "CLOSE 2"]
    expect read_untimed_answer()
      == "session 1 ann refused SET zone\nERR backed-out refused while restoring paused-ms N\n"

    expect send("new", reply).is_empty()
    ask("ann", "QUERY x", "OK committed")
    expect replayed_by_switch(2) == ["OPEN ann", "SET zone UTC"]
  })
}

// Who is waiting for a reply.
type Asker = client | newcomer | client_that_left | nobody

test "whatever an oversized reply answers, the next frame is read and the others carry on" {
  asker = each(Asker.all)
  words = each("OK open", "OK committed", "ERR rolled-back")
  with_sessions(() => {
    ask("bob", "BEGIN", "OK open")
    (client, id, number) = if asker is :newcomer { ("late", 3, 1) } else { ("ann", 1, 2) }
    if asker is :newcomer { _ = send(client, "HELLO {token("ann")}") }
    if asker is :client | :client_that_left { _ = send(client, "SET zone UTC") }
    if asker is :client_that_left { close(client) }
    expect send("bob", "COMMIT").is_empty() and receive("old").has("REQUEST 2 3 COMMIT")

    // Bob would lose his session if any of this payload were taken for frames.
    head = "REPLY {id} {number} {words} "
    size = each(head.size + (1 << 20) + 1, (1 << 20) + 128, (1 << 20) + 129, 2_500_000)
    body = concat([head, frames.frame("ENDED 2").utf8_lossy().repeat(size / 10)])
    bytes = frames.frame(body[..size]) + frames.frame("REPLY 2 3 OK committed")
    expect exchange("old", bytes[..13]).is_empty()
    orders = exchange("old", bytes[13..])

    expect receive("bob") == ["OK committed"]
    if asker is :nobody {
      expect orders.is_empty()
      ask("ann", "QUERY x", "OK committed")
    } else {
      expect orders == ["CLOSE {id}"]
      expect asker is :client_that_left or receive(client) == ["BYE reply-too-long", "(closed)"]
    }
  })
}

test "a worker's large frame still ends its connection, if anything else is wrong with it" {
  head = each(
    "",
    "POSITION 1",
    "ENDED 1 2 OK open ",
    "REPLY 1 2 OK open",
    "REPLY 1 2 OK idle ",
    "REPLY 1 2 FINE open ",
    "REPLY 1 two OK open ",
    "REPLY 18446744073709551616 2 OK open ",
  )
  (size, reason) = each(((1 << 20) + 128, "bad-frame"), ((1 << 20) + 129, "too-long"))
  with_sessions(() => {
    expect send("old", head.pad_end(size, 'x')) == ["BYE {reason}", "(closed)"]
    expect receive("bob") == ["BYE worker-lost", "(closed)"]
  })
}

test "so does a reply that's too large only because its numbers are padded" {
  head = "REPLY {"0".repeat(each(200, (1 << 20) + 111, (1 << 20) + 121))}1 2 OK open "
  with_sessions(() => {
    expect send("old", head.pad_end((1 << 20) + 129, 'x')) == ["BYE too-long", "(closed)"]
  })
}

// ## Slow workers

// Ann, who is session 1, begins a transaction. Sessions 3 to 14 are opened, and this returns their
// numbers, which also name their connections.
fn gather_crowd(socket: net.Conn) -> List<Text> {
  expect send("ann", "BEGIN").is_empty()
  write_frame(socket, "REPLY 1 2 OK open")
  expect receive("ann") == ["OK open"]
  crowd = List.filled_by(12, index => "{index + 3}")
  for id in crowd {
    expect send(id, "HELLO {token("bob")}").is_empty()
    write_frame(socket, "REPLY {id} 1 OK committed")
    expect receive(id) == ["WELCOME {id}"]
  }

  expect read_frames(socket).size == 13
  crowd
}

fn large_query() -> Text { "QUERY {"x".repeat(1_000_000)}" }

// The worker reads the crowd's large queries and answers them, and then Ann commits.
fn serve_crowd(socket: net.Conn, crowd: [Text], last_orders: [Text] = []) {
  expect read_frames(socket) == crowd.map(id => "REQUEST {id} 2 {large_query()}") + last_orders
  for id in crowd {
    write_frame(socket, "REPLY {id} 2 OK committed")
    expect receive(id) == ["OK committed"]
  }

  expect send("ann", "COMMIT").is_empty() and read_frames(socket) == ["REQUEST 1 3 COMMIT"]
  write_frame(socket, "REPLY 1 3 OK committed")
  expect receive("ann") == ["OK committed"]
}

type Remedy = reads_again | drop | sigterm

test "a worker that stops reading keeps its sessions, and every time limit still holds" {
  remedy = each(Remedy.all)
  with_deaf_worker(socket => {
    dial_in("new")
    crowd = gather_crowd(socket)
    for id in crowd { expect send(id, large_query()).is_empty() }

    wait(70s)
    for client in crowd + ["ann"] { expect receive(client).is_empty() }

    text = read_answer_at(begin_command("SWITCH new 500"), 500ms)
    expect without_times(text)
      == "session 1 ann in-transaction\n"
        + crowd.map(id => "session {id} bob running\n").join("")
        + "ERR backed-out timed-out while parking paused-ms N\n"

    match remedy {
      :reads_again => serve_crowd(socket, crowd)
      :drop => {
        expect command("DROP old") == "OK\n"
        for client in crowd + ["ann"] { expect receive(client) == ["BYE worker-lost", "(closed)"] }
      }
      :sigterm => {
        since = checkpoint()
        send_sigterm()
        expect since.exit_codes() == [0] and checkpoint().at - since.at <= 10_000
      }
    }
  })
}

test "a reply that takes 40 seconds arrives, or if it's too long ends just its own session" {
  size = each(1 << 20, (1 << 20) + 1)
  with_deaf_worker(socket => {
    crowd = gather_crowd(socket)
    expect send("bob", "QUERY large").is_empty() and read_frames(socket).size == 1
    reply = "OK committed {"x".repeat(size)}"
    frame = frames.frame("REPLY 2 2 {reply}")
    for index, piece in frame.chunks(frame.size.ceil_div(40)).list() {
      if index > 0 { wait(1s) }
      expect Net.write(socket, piece) is :sent
      if index > 0 { continue }
      for id in crowd { expect send(id, large_query()).is_empty() }
    }

    if size == 1 << 20 {
      expect receive("bob") == [reply]
      serve_crowd(socket, crowd)
    } else {
      expect receive("bob") == ["BYE reply-too-long", "(closed)"]
      serve_crowd(socket, crowd, last_orders: ["CLOSE 2"])
    }
  })
}

// The worker reads, writes and stalls at random, partway through frames of any size.
test "whatever pace a worker keeps, each request reaches it once and is answered" (seed: u64) {
  with_deaf_worker(socket => {
    var rng = random.new(seed), requests = List<Text>(), replies = List<Text>()
    var wanted = Map<Text, List<Text>>()
    for index, client in ["ann", "bob"] {
      query = "QUERY {"q".repeat([1, 20_000, 70_000, 300_000][rng.below(4)])}"
      expect send(client, query).is_empty()
      requests.push("REQUEST {index + 1} 2 {query}")
      size = [1, 70_000, 1 << 20, (1 << 20) + 1, (1 << 20) + 200][rng.below(5)]
      reply = "OK committed {"r".repeat(size)}"
      replies.push("REPLY {index + 1} 2 {reply}")
      wanted[client] = if size > 1 << 20 { ["BYE reply-too-long", "(closed)"] } else { [reply] }
    }

    var input = List<u8>(), output = List<u8>(), answered = 0
    while answered < 2 or not output.is_empty() {
      if rng.below(3) == 0 { wait([2s, 29s, 31s, 61s, 10m][rng.below(5)]) }
      size = [3, 20_000, 1 << 20][rng.below(3)]
      if rng.below(2) == 0 {
        _ = tasks.limit_waits(200ms, () => Net.read(socket, edit input, size))
        for order in take_frames(edit input).filter(order => not order.starts_with("CLOSE ")) {
          expect order == requests[answered]
          output.extend(frames.frame(replies[answered]))
          answered += 1
        }
      } else {
        expect Net.write(socket, output.first_items(size)) is :sent
        output.remove_range(0, min(size, output.size))
      }

      for client, edit unseen in wanted {
        if unseen.is_empty() { continue }
        seen = receive(client)
        expect seen.is_empty() or seen == replace(edit unseen, [])
      }
    }

    expect wanted.all((_, unseen) => unseen.is_empty())
    expect command("STATUS").starts_with("worker old active")
  })
}

// ## A third worker

// Takes a switch of two idle sessions through its phases, and calls `interrupt` in one of them.
// Nobody may be sent anything more or less because of it.
fn switch_despite(phase: Phase, interrupt: fn()) {
  ask("ann", "BEGIN", "OK open")
  expect command("SWITCH new") == "" and send("bob", "QUERY held").is_empty()
  expect send("ann", "COMMIT").is_empty() and receive("old") == ["REQUEST 1 3 COMMIT"]
  if phase is :parking { interrupt() }
  expect send("old", "REPLY 1 3 OK committed") == ["MARK 1"]
  if phase is :marking { interrupt() }
  answer_mark(1)
  if phase is :catching_up { interrupt() }
  expect send("new", "POSITION 40") == ["REQUEST 1 4 OPEN ann", "REQUEST 2 2 OPEN bob"]
  expect send("new", "REPLY 2 2 OK committed").is_empty()
  if phase is :replaying { interrupt() }
  expect send("new", "REPLY 1 4 OK committed") == ["ACTIVE", "REQUEST 2 3 QUERY held"]

  expect receive("old") == ["CLOSE 1", "CLOSE 2", "STANDBY"]
  expect read_untimed_answer() == "OK switched to new sessions 2 replayed 0 paused-ms N\n"
  expect receive("ann") == ["OK committed"] and receive("bob").is_empty()
}

test "a third worker may come and go at any point of a switch" {
  phase = each(Phase.all)
  with_sessions(() => {
    dial_in("spare")
    switch_despite(phase, () => {
      close("spare")
      expect receive("new").is_empty()
      dial_in("spare")
    })

    expect receive("spare").is_empty()
  })
}

test "nothing that a third worker says counts in a switch" {
  phase = each(Phase.all)
  with_sessions(() => {
    dial_in("spare")
    switch_despite(phase, () => {
      for frame in [
        "MARKED 1 0",
        "POSITION 99",
        "REPLY 1 3 OK committed forged",
        "REPLY 1 4 OK committed",
        "REPLY 1 4 ERR rolled-back",
        "ENDED 1",
        "ENDED 2",
      ] {
        expect send("spare", frame).is_empty()
      }

      expect receive("old").is_empty() and receive("new").is_empty()
    })
  })
}

// ## Dropping a worker

test "a standby that has hung partway through a frame can be dropped and replaced" {
  with_sessions(() => {
    since = checkpoint()
    expect exchange("new", frames.frame("POSITION 40")[..8]).is_empty()
    wait(2h)
    expect dial_in_as("twin", "new") == ["BYE name-in-use", "(closed)"]

    expect command("DROP new") == "OK\n" and since.was_logged("worker new was dropped")
    expect dial_in_as("twin", "new") == ["WELCOME new"]
    expect receive("new") == ["BYE dropped", "(closed)"]
    close("new")

    expect command("SWITCH new") == "" and send("old", "MARKED 1 40") == ["MARK 1"]
    expect send("twin", "POSITION 40").size == 3
    expect send("twin", "REPLY 1 2 OK committed").is_empty()
    expect send("twin", "REPLY 2 2 OK committed") == ["ACTIVE"]
    expect read_untimed_answer() == "OK switched to new sessions 2 replayed 0 paused-ms N\n"
  })
}

test "DROP needs the name of one connected worker" {
  with_sessions(() => {
    expect command("DROP spare") == "ERR no-such-worker\n"
    expect command(each("DROP", "DROP old new")) == "ERR bad-command\n"
    expect command("DROP new\nDROP new\nSTATUS")
      == "OK\nERR no-such-worker\nworker old active position unknown\nOK sessions 2\n"
  })
}

test "dropping the worker that a switch is waiting for backs it out" {
  with_two_admins(() => {
    expect command("SWITCH new") == "" and send("ann", "QUERY held").is_empty()
    expect send("old", "MARKED 1 40") == ["MARK 1"]
    expect command("DROP new", "second") == "OK\n"
    expect read_untimed_answer() == "ERR backed-out worker-lost new while catching-up paused-ms N\n"
    expect reply_to_next("old", "OK committed") == "REQUEST 1 2 QUERY held"
    expect receive("ann") == ["OK committed"]
  })
}

test "an active worker that has stopped reading can be dropped, and its COMMIT isn't sent again" {
  with_deaf_worker(_ => {
    expect send("ann", "COMMIT").is_empty()
    expect send("bob", "QUERY {"x".repeat(each(1, 500_000))}").is_empty()
    expect command("DROP old") == "OK\n"
    for client in ["ann", "bob"] { expect receive(client) == ["BYE worker-lost", "(closed)"] }

    expect dial_in_as("twin", "old") == ["WELCOME old", "ACTIVE"]
    wait(2m)
    expect receive("twin").is_empty()
  })
}

test "a dropped worker is hung up on, and its BYE is never put inside another frame" {
  (size, has_goodbye) = each((1, true), (500_000, false))
  with_deaf_worker(socket => {
    expect send("ann", "QUERY {"x".repeat(size)}").is_empty() and command("DROP old") == "OK\n"
    var received = List<u8>()
    began = Clock.monotonic()
    while Net.read(socket, edit received, 1 << 20) is :ok(_) {}

    expect Clock.monotonic() - began < 1s and received.contains("BYE dropped") == has_goodbye
  })
}

// Takes a switch as far as this phase, with a request of Bob's held.
fn switch_until(phase: Phase) {
  ask("ann", "BEGIN", "OK open")
  expect command("SWITCH new 60000") == "" and send("bob", "QUERY held").is_empty()
  expect send("ann", "COMMIT").is_empty()
  steps = [("old", "REPLY 1 3 OK committed"), ("old", "MARKED 1 40"), ("new", "POSITION 40")]
  for (worker, frame) in steps[..Int(phase)] { _ = send(worker, frame) }
}

// Has a worker hang after `cut` bytes of a frame, and replaces it once it has been dropped or has
// disconnected. Returns all that the others see. A dropped worker wakes up, and goes on talking.
fn replace_hung(
  worker: Str,
  phase: Phase?,
  frame: [u8],
  cut: Size,
  is_dropped: Bool,
) -> List<Text> {
  var seen = List<Text>()
  with_two_admins(() => {
    dial_in("spare")
    if phase is some(reached) { switch_until(reached) }
    _ = exchange(worker, frame[..cut])
    if is_dropped { expect command("DROP {worker}", "second") == "OK\n" } else { close(worker) }
    seen.push(command("STATUS", "second"))
    seen += dial_in_as("twin", worker)
    if is_dropped {
      late = ["POSITION 99", "MARKED 1 99", "ENDED 2"].flat_map(body => frames.frame(body))
      expect exchange(worker, frame[cut..] + late) == ["BYE dropped", "(closed)"]
      close(worker)
    }

    wait(2m)
    for peer in ["ann", "bob", "old", "new", "spare", "twin"] {
      if peer != worker { seen.push("{peer} {receive(peer)}") }
    }

    seen += [read_answer(), command("STATUS", "second")]
  })

  // The simulated network's delays differ from run to run, and so do the sessions' ages.
  seen.map(text => without_times(text))
}

test "wherever a worker hangs, the others can't tell its being dropped from its disconnecting" {
  worker = each("old", "new", "spare")
  phase: Phase? = each(none, :parking, :marking, :catching_up, :replaying)
  (body, cut) = each(
    ("POSITION 50", 0),
    ("POSITION 50", 2),
    ("POSITION 50", 9),
    ("REPLY 1 3 OK open {"x".repeat(200_000)}", 100_000),
    ("REPLY 1 3 OK open {"x".repeat(1_100_000)}", 12),
    ("REPLY 1 3 OK open {"x".repeat(1_100_000)}", 100_000),
  )
  seen = replace_hung(worker, phase, frames.frame(body), cut, is_dropped: true)
  expect seen.has("WELCOME {worker}")
  expect seen == replace_hung(worker, phase, frames.frame(body), cut, is_dropped: false)
}

test "two administrators drop a worker while it talks, and its replacement dials in" {
  with_two_admins(() => {
    since = checkpoint()
    (answers, greeting, _) = simulate(
      only: [],
      () => tasks.all(
        () => tasks.map(["admin", "second"], name => await_command("DROP new", name)),
        () => dial_in_as("twin", "new"),
        () => send_together("new", List.filled(50, "POSITION 99")),
      ),
    )

    // The second DROP may have found the replacement. Nothing else may have touched it.
    drops = answers.count(words => words == "OK\n")
    is_welcome =
      greeting.has("WELCOME new") or (greeting.is_empty() and receive("twin").has("WELCOME new"))
    expect drops == 1 or (drops == 2 and is_welcome)
    expect since.log_lines().count(line => line.contains("was dropped")) == drops
    twin = if is_welcome and drops == 1 { "worker new standby position unknown\n" } else { "" }
    expect command("STATUS") == "{twin}worker old active position unknown\nOK sessions 2\n"
  })
}

// ## Killing a session

test "KILL ends one session, and its client may come back as a new one" {
  with_two_admins(() => {
    since = checkpoint()
    ask("ann", "BEGIN", "OK open")
    kill(1, "ann")
    expect since.was_logged("session 1 of ann was killed")
    expect receive("old") == ["CLOSE 1"] and receive("new").is_empty()
    expect command("STATUS").lines()[2..] == ["OK sessions 1"]
    ask("bob", "QUERY x", "OK committed")
    expect command("KILL 1") == "ERR no-such-session\n"
    open_session(3, "again")
  })
}

test "KILL needs the number of one session" {
  with_sessions(() => {
    close("bob")
    expect receive("old") == ["CLOSE 2"]
    for number in ["2", "7", "18446744073709551617"] {
      expect command("KILL {number}") == "ERR no-such-session\n"
    }

    for words in ["", " 0", " 00", " -1", " +1", " 1.0", " ann", " 1 2"] {
      expect command("KILL{words}") == "ERR bad-command\n"
    }

    ask("ann", "QUERY x", "OK committed")
  })
}

test "a switch carries on without the transaction that was killed" {
  with_two_admins(() => {
    ask("ann", "SET zone CET", "OK committed")
    ask("ann", "BEGIN", "OK open")
    ask("bob", "SET zone UTC", "OK committed")
    expect command("SWITCH new 5000") == "" and send("bob", "QUERY held").is_empty()
    wait(200ms)
    kill(1, "ann")
    expect receive("old") == ["CLOSE 1", "MARK 1"] and send("old", "MARKED 1 40").is_empty()
    expect send("new", "POSITION 40") == ["REACH 40", "REQUEST 2 3 OPEN bob"]
    expect send("new", "REPLY 2 3 OK committed") == ["REQUEST 2 4 SET zone UTC"]
    expect send("new", "REPLY 2 4 OK committed") == ["ACTIVE", "REQUEST 2 5 QUERY held"]
    text = read_answer()
    expect without_times(text) == "OK switched to new sessions 1 replayed 1 paused-ms N\n"
    expect number_after("paused-ms", text) < 2000
  })
}

test "a trial begins as soon as the last overdue session is killed" {
  with_two_admins(() => {
    open_session(3, "idle")
    for client in ["ann", "bob"] { ask(client, "BEGIN", "OK open") }
    wait(2s)
    _ = begin_command("SWITCH new 1500 WITHIN 20000")
    kill(1, "ann")
    expect receive("old") == ["CLOSE 1"]
    kill(2, "bob")
    expect receive("old") == ["CLOSE 2", "MARK 1"]

    answer_mark(1)
    expect send("new", "POSITION 40").is_empty()
    expect accept_replays(catch_up(2)) == ["REQUEST 3 2 OPEN ann", "ACTIVE"]
    expect read_untimed_answer() == "OK switched to new sessions 1 replayed 0 paused-ms N\n"
  })
}

test "what a pause held for a killed session is never sent, however the pause ends" {
  is_canceled = each(false, true)
  with_two_admins(() => {
    ask("ann", "BEGIN", "OK open")
    expect command("SWITCH new 5000") == "" and send("bob", "QUERY held").is_empty()
    expect send("late", "HELLO {token("bob")}").is_empty()
    kill(2, "bob")
    kill(3, "late")
    expect receive("old") == ["CLOSE 2"]
    if is_canceled {
      expect command("CANCEL", "second") == "OK\n"
      expect read_untimed_answer()
        == "session 1 ann in-transaction\nERR backed-out canceled while parking paused-ms N\n"
    } else {
      expect send("ann", "COMMIT").is_empty() and receive("old") == ["REQUEST 1 3 COMMIT"]
      expect send("old", "REPLY 1 3 OK committed") == ["MARK 1"]
      expect send("old", "MARKED 1 40").is_empty()
      expect send("new", "POSITION 40") == ["REACH 40", "REQUEST 1 4 OPEN ann"]
      expect send("new", "REPLY 1 4 OK committed") == ["ACTIVE"]
      expect receive("old") == ["CLOSE 1", "STANDBY"]
      expect read_untimed_answer() == "OK switched to new sessions 1 replayed 0 paused-ms N\n"
    }

    expect receive("old").is_empty() and receive("new").is_empty()
  })
}

test "a session that's killed in its replay is closed on both workers, and backs nothing out" {
  late = each("REPLY 1 2 ERR rolled-back", "REPLY 1 2 OK committed", "ENDED 1")
  is_last = each(true, false)
  with_two_admins(() => {
    expect command("SWITCH new 5000") == "" and catch_up(1).size == 2
    if is_last { expect send("new", "REPLY 2 2 OK committed").is_empty() }
    kill(1, "ann")
    var orders = send("new", late)
    if not is_last { orders += send("new", "REPLY 2 2 OK committed") }
    expect orders == ["CLOSE 1", "ACTIVE"] and receive("old") == ["CLOSE 1", "CLOSE 2", "STANDBY"]
    expect read_untimed_answer() == "OK switched to new sessions 1 replayed 0 paused-ms N\n"
    ask("bob", "QUERY x", "OK committed", worker: "new")
  })
}

test "a switch only waits for a killed session's request if it can commit" {
  (request, can_commit_alone, can_commit_in_transaction) = each(
    ("COMMIT", true, true),
    ("QUERY commit", true, true),
    ("EXECUTE pay", true, true),
    ("SET zone UTC", true, false),
    ("RESET zone", true, false),
    ("PREPARE pay text", true, false),
    ("DEALLOCATE pay", true, false),
    ("BEGIN", false, false),
    ("ROLLBACK", false, false),
  )
  is_in_transaction = each(false, true)
  with_two_admins(() => {
    if is_in_transaction { ask("ann", "BEGIN", "OK open") }
    expect send("ann", request).is_empty()
    running = next_request("old")
    expect command("SWITCH new") == ""
    kill(1, "ann")
    can_commit = if is_in_transaction { can_commit_in_transaction } else { can_commit_alone }
    orders = (receive("old"), reply_to("old", running, "ERR rolled-back"))
    expect orders
      == if can_commit { (["CLOSE 1"], ["MARK 1"]) } else { (["CLOSE 1", "MARK 1"], []) }
    answer_mark(1)
    expect accept_replays(send("new", "POSITION 40")) == ["REQUEST 2 2 OPEN bob", "ACTIVE"]
    expect read_untimed_answer() == "OK switched to new sessions 1 replayed 0 paused-ms N\n"
  })
}

test "a newcomer that's killed while its OPEN is running is closed, and not waited for" {
  with_two_admins(() => {
    expect send("late", "HELLO {token("ann")}").is_empty() and command("SWITCH new") == ""
    kill(3, "late")
    expect receive("old") == ["REQUEST 3 1 OPEN ann", "CLOSE 3", "MARK 1"]
    expect send("old", "REPLY 3 1 OK committed").is_empty()
    answer_mark(1)
    expect accept_replays(send("new", "POSITION 40"))
      == ["REQUEST 1 2 OPEN ann", "REQUEST 2 2 OPEN bob", "ACTIVE"]
    expect read_untimed_answer() == "OK switched to new sessions 2 replayed 0 paused-ms N\n"
  })
}

test "a killed session's request is named for as long as it may commit, however it then ends" {
  ending = each("REPLY 1 2 OK open", "REPLY 1 2 OK committed {"x".repeat(2 << 20)}", "ENDED 1")
  has_left = each(false, true)
  with_two_admins(() => {
    expect send("ann", "QUERY pay").is_empty() and receive("old") == ["REQUEST 1 2 QUERY pay"]
    if has_left { close("ann") }
    expect command("KILL 1\nKILL 1") == "OK\nERR no-such-session\n"
    expect has_left or receive("ann") == ["BYE killed", "(closed)"]
    expect without_times(command("STATUS")).lines()[2..]
      == ["session 1 ann running age-ms N", "OK sessions 1"]
    expect command("SWITCH new 1000") == ""
    wait(1s)
    expect read_untimed_answer()
      == "session 1 ann running\nERR backed-out timed-out while parking paused-ms N\n"

    // It's overdue, so a plan doesn't pause for it.
    _ = begin_command("SWITCH new 1000 WITHIN 20000")
    expect receive("old") == ["CLOSE 1"]
    ask("bob", "QUERY never waits", "OK committed")
    expect send("old", ending) == ["MARK 2"]
    expect command("STATUS", "second").lines()[3..] == ["OK sessions 1"]
  })
}

test "a client that has stalled partway through a frame is told at once that it was killed" {
  frame = frames.frame("QUERY {"x".repeat(200_000)}")
  cut = each(2, 4, 7, 100_000, frame.size - 1)
  with_two_admins(() => {
    for client in ["ann", "bob"] { expect exchange(client, frame[..cut]).is_empty() }
    kill(1, "ann")
    expect receive("old") == ["CLOSE 1"]

    expect exchange("bob", frame[cut..]).is_empty()
    expect reply_to_next("old", "OK committed") == "REQUEST 2 2 {frame[4..].utf8_lossy()}"
    expect receive("bob") == ["OK committed"]
  })
}

test "a killed client that's slow to read gets whole replies, and none from after the KILL" {
  ending = each("REPLY 1 4 OK committed", "ENDED 1", "nonsense")
  with_two_admins(() => {
    // Ann isn't reading, so her connection is stuck writing until the worker has had its say.
    rows = "OK open {"x".repeat(40_000)}"
    expect send_together("ann", ["BEGIN", "QUERY", "COMMIT"]).is_empty()
    _ = send("old", "REPLY 1 2 {rows}")
    expect send("old", "REPLY 1 3 {rows}") == ["REQUEST 1 4 COMMIT"]
    expect command("KILL 1") == "OK\n" and receive("old") == ["CLOSE 1"]
    _ = send("old", ending)
    expect receive("ann") == [rows, rows, "BYE killed", "(closed)"]
  })
}

// Has "old" answer requests until they stop coming, or it has answered `most`. Returns its replies.
fn answer_queries(most: Size, payload_size: Size) -> List<Text> {
  var requests = receive("old"), replies = List<Text>()
  while replies.size < most and requests.first() is some(request) {
    reply = "OK committed {replies.size.zero_pad(payload_size)}"
    requests = reply_to("old", request, reply) + receive("old")
    replies.push(reply)
  }

  replies
}

// Reads this much at a time, with this long between reads, until the connection ends.
fn read_to_end(socket: net.Conn, size: Size = 1 << 20, gap: Duration = 0s) -> List<Text> {
  var received = List<u8>()
  while tasks.limit_waits(1s, () => Net.read(socket, edit received, size)) is :ok(_) {
    _ = tasks.sleep(gap)
  }

  take_frames(edit received) + if received.is_empty() { [] } else { ["(part of a frame)"] }
}

test "a killed client that has sent 40 large requests ahead gets every reply, and then its BYE" {
  with_sessions(() => {
    socket = open_session_on_socket(3)
    requests = List.filled(40, frames.frame("QUERY {"x".repeat(100_000)}")).join([])
    _ = tasks.all(
      () => Net.write(socket, requests),
      () => {
        replies = answer_queries(40, 50_000)
        expect replies.size > 1 and command("KILL 3") == "OK\n"
        wait(500ms)
        expect read_to_end(socket) == replies + ["BYE killed"]
      },
    )

    expect receive("old") == ["CLOSE 3"]
  })
}

// What a client sends behind its requests.
type Tail = nothing | part_of_a_frame | bad_frame | oversized_frame | close

// It may read as it sends, or only once all has been sent, and it takes under 60 s over each piece.
test "whatever a killed client has sent, it gets the replies from before the KILL, and its BYE" (
  seed: u64,
) {
  (tail, sends_first) = (each(Tail.all), each(false, true))
  var rng = random.new(seed)
  count = 2 + rng.below(6)
  query = frames.frame("QUERY {"x".repeat([1, 20_000, 100_000, 300_000][rng.below(4)])}")
  input = List.filled(count, query).join([]) + match tail {
    :part_of_a_frame => copy query[..1 + rng.below(query.size - 1)]
    :bad_frame => frames.frame("nonsense")
    :oversized_frame => copy u32.max_value().be_bytes()[..]
    :nothing | :close => []
  }

  with_sessions(() => {
    socket = open_session_on_socket(3)
    gap = [0s, 3s, 20s][rng.below(3)]
    ((replies, seen_early), _) = tasks.all(
      () => {
        answered = answer_queries(rng.below(count), [1, 40_000, 150_000][rng.below(3)])
        expect command("KILL 3") == "OK\n" and receive("old") == ["CLOSE 3"]
        wait([0s, 3s, 30s][rng.below(3)])
        (answered, if sends_first { [] } else { read_to_end(socket, 64 << 10, gap) })
      },
      () => net.write_counted(socket, input, forever),
    )

    if tail is :close { Net.shutdown(socket) }
    wait(1s)
    expect seen_early + read_to_end(socket, 64 << 10, gap) == replies + ["BYE killed"]
    expect receive("old").is_empty()
  })
}

test "a killed client that stalls in reading is disconnected after 60 seconds" {
  (delay, is_served) = each((57s, true), (61s, false))
  with_sessions(() => {
    socket = open_session_on_socket(3)
    write_frame(socket, "QUERY large")
    replies = answer_queries(1, 500_000)
    expect command("KILL 3") == "OK\n"
    wait(delay)
    expect (read_to_end(socket) == replies + ["BYE killed"]) == is_served
  })
}

// ## Sessions that park late

// Checks how late a session is said to have parked, give or take a scene's delays.
fn expect_late(text: Str, id: Int, user: Str, after: Duration) {
  expect (number_after("session {id} {user} parked-late after-ms", text) - after.ms()).abs() <= 30
}

// Has a client commit at this time. Returns what "old" is sent next.
fn commit_at(time: MonotonicTime, client: Str) -> List<Text> {
  expect send(client, "COMMIT").is_empty()
  request = next_request("old")
  wait_until(time)
  reply_to("old", request, "OK committed")
}

test "a session that used up a pause is named before those that were being replayed" {
  replaying = "session 2 bob replaying SET zone\nERR backed-out"
  (after, last_word, expected) = each(
    (4500ms, "", "session 1 ann parked-late after-ms N\n{replaying} timed-out while restoring"),
    (1000ms, "", "{replaying} timed-out while restoring"),
    (4500ms, "CANCEL", "{replaying} canceled while restoring"),
    (4500ms, "REPLY 2 4 OK committed", "OK switched to new sessions 2 replayed 1"),
  )
  with_two_admins(() => {
    ask("ann", "BEGIN", "OK open")
    ask("bob", "SET zone UTC", "OK committed")
    began = begin_command("SWITCH new 5000")
    expect commit_at(began + after, "ann") == ["MARK 1"] and send("old", "MARKED 1 40").is_empty()
    expect send("new", "POSITION 40").size == 3
    expect send_together("new", ["REPLY 1 4 OK committed", "REPLY 2 3 OK committed"])
      == ["REQUEST 2 4 SET zone UTC"]
    if last_word == "CANCEL" { expect command(last_word, "second") == "OK\n" }
    if last_word.starts_with("REPLY") { expect send("new", last_word) == ["ACTIVE"] }
    wait(5s)
    text = read_answer()
    expect without_times(text) == "{expected} paused-ms N\n"
    if expected.contains("parked-late") { expect_late(text, 1, "ann", after) }
  })
}

test "late sessions are named in order, even one that has ended, and only if parking finished" {
  is_killed = each(true, false)
  with_two_admins(() => {
    open_session(3, "third")
    for client in ["ann", "bob", "third"] { ask(client, "BEGIN", "OK open") }
    began = begin_command("SWITCH new 2000")
    expect commit_at(began + 200ms, "third").is_empty()
    expect commit_at(began + 1300ms, "bob").is_empty()
    wait_until(began + 1600ms)
    if is_killed { kill(1, "ann") }
    text = read_answer_at(began, 2s)
    if is_killed {
      unmarked = "worker old has not marked\nERR backed-out timed-out while marking paused-ms N\n"
      expect without_times(text)
        == "session 1 ann parked-late after-ms N\nsession 2 bob parked-late after-ms N\n{unmarked}"
      expect_late(text, 1, "ann", 1600ms)
      expect_late(text, 2, "bob", 1300ms)
      expect without_times(read_answer_at(begin_command("SWITCH new 2000"), 2s)) == unmarked
    } else {
      expect without_times(text)
        == "session 1 ann in-transaction\nERR backed-out timed-out while parking paused-ms N\n"
    }
  })
}

test "a plan names the session that parked late in a pause that timed out" {
  with_sessions(() => {
    close("bob")
    expect receive("old") == ["CLOSE 2"]
    ask("ann", "BEGIN", "OK open")
    _ = begin_command("SWITCH new 2000 WITHIN 30000")
    expect send("old", "MARKED 1 30") == ["MARK 1"]
    paused = Clock.monotonic()
    expect send("new", "POSITION 30") == ["REACH 30"]
    expect commit_at(paused + 1500ms, "ann") == ["MARK 2"]
    answer_mark(2)

    wait_until(paused + 4100ms)
    _ = play_workers(2s)
    text = read_answer()
    expect without_times(text).lines() == [
      "session 1 ann parked-late after-ms N",
      "worker new reached unknown of 40",
      "pause 1 timed-out while catching-up paused-ms N",
      "OK switched to new sessions 1 replayed 0 paused-ms N",
    ]
    expect_late(text, 1, "ann", 1500ms)
  })
}

// How a session stops being busy: the request that made it so, and whether it lives on.
table Finish         | request: Str | survives: Bool {
  commits            | "BEGIN"      | true
  commits_and_leaves | "BEGIN"      | false
  leaves             | "BEGIN"      | false
  is_killed          | "BEGIN"      | false
  is_ended           | "BEGIN"      | false
  is_answered        | "QUERY x"    | true
  has_long_reply     | "QUERY x"    | false
  left_earlier       | "QUERY x"    | false
  was_killed_earlier | "QUERY x"    | false
}

// Session `id` stops being busy at this time. Its connection is named by its number.
fn finish_at(time: MonotonicTime, id: Int, finish: Finish, outcome: Str) {
  if finish is :commits | :commits_and_leaves { _ = send("{id}", "COMMIT") }
  if finish is :left_earlier { close("{id}") }
  if finish is :was_killed_earlier { kill(id, "{id}") }
  wait_until(time)
  match finish {
    :commits | :commits_and_leaves => _ = send("old", "REPLY {id} 3 OK committed")
    :leaves => close("{id}")
    :is_killed => kill(id, "{id}")
    :is_ended => _ = send("old", "ENDED {id}")
    :is_answered => _ = send("old", "REPLY {id} 2 OK committed")
    :has_long_reply => _ = send("old", "REPLY {id} 2 OK open {"x".repeat((1 << 20) + 1)}")
    :left_earlier | :was_killed_earlier => _ = send("old", "REPLY {id} 2 OK {outcome}")
  }

  if finish is :commits_and_leaves { close("{id}") }
}

// Sessions 3 to 6 are busy as a pause of 20 s begins, and finish in any way and any order. The
// pause gets stuck in any phase, where it runs out of time or is interrupted.
test "a pause that backs out names just the sessions that held it up" (seed: u64, is_plan: Bool) {
  var rng = random.new(seed)
  (phase, cause) = (each(Phase.all), each("timed-out", "canceled", "shutting-down"))
  var times = [1s, 3s, 9600ms, 10_400ms, 14s, 17s]
  rng.shuffle(edit times)
  busy = List.filled_by(4, at => (times[at], at + 3, Finish.all[rng.below(Finish.all.size)]))
  with_two_admins(() => {
    if phase is :parking { ask("bob", "BEGIN", "OK open") }
    for (_, id, finish) in busy {
      open_session(id, "{id}")
      expect send("{id}", finish.request).is_empty()
      if finish.request == "BEGIN" {
        _ = reply_to_next("old", "OK open")
      } else {
        _ = receive("old")
      }

      _ = receive("{id}")
    }

    var began = begin_command("SWITCH new 20000{if is_plan { " WITHIN 30000" } else { "" }}")
    if is_plan { began = pass_trial(1) }
    for (after, id, finish) in busy.sorted_by(row => row.0) {
      finish_at(began + after, id, finish, ["open", "committed"][rng.below(2)])
    }

    if phase is :catching_up | :replaying {
      _ = send("old", "MARKED {if is_plan { 2 } else { 1 }} 40")
    }

    if phase is :replaying { _ = send("new", "POSITION 40") }
    for client in ["ann"] + busy.filter(row => row.2.survives).map(row => "{row.1}") {
      if rng.below(2) == 0 { _ = send(client, "QUERY held") }
    }

    if cause == "canceled" { interrupt_by(:cancel) }
    if cause == "shutting-down" { send_sigterm() } else { wait_until(began + 21s) }

    late = busy.filter(row => row.0 > 10s and cause == "timed-out" and phase is not :parking)
    survivors = busy.filter(row => row.2.survives).map(row => "{row.1} ann")
    stuck: List<Text> = match phase {
      :parking => ["session 2 bob in-transaction"]
      :marking => ["worker old has not marked"]
      :catching_up => ["worker new reached unknown of 40"]
      :replaying => (["1 ann", "2 bob"] + survivors).map(who => "session {who} replaying OPEN")
    }

    opening = if is_plan and cause == "timed-out" { "pause 1" } else { "ERR backed-out" }
    text = copy read_answer().cut_text(" paused-ms").0  // A plan's answer goes on from there.
    details = late.map(row => "session {row.1} ann parked-late after-ms N") + stuck
    expect without_times(text) == "{details.join("\n")}\n{opening} {cause} while {phase.word}"
    for (after, id, _) in late { expect_late(text, id, "ann", after) }
  })
}

// ## Keeping secrets

// Has a switch back out over a request of Ann's, and returns all that the others learn from it:
// Bob, the third worker, the administrators and the log.
fn seen_by_others(verb: Str, secret: Str, is_refused: Bool) -> List<Text> {
  var seen = List<Text>()
  with_two_admins(() => {
    since = checkpoint()
    dial_in("spare")
    ask("ann", "{verb} key {secret}", "OK committed {secret}")
    expect command("SWITCH new") == "" and catch_up(1).size == 2
    expect send("new", "REPLY 1 3 OK committed") == ["REQUEST 1 4 {verb} key {secret}"]
    seen.push(command("STATUS", "second"))
    if is_refused { _ = send("new", "REPLY 1 4 ERR rolled-back {secret}") }
    wait(5s)
    seen.push(read_untimed_answer())
    expect send("ann", "{secret}") == ["BYE bad-frame", "(closed)"]
    seen += receive("bob") + receive("spare")

    // The simulated network's delays differ from run to run, and so does the length of the pause.
    seen += since.log_lines().map(line => copy line.cut_text(" paused-ms").0)
  })

  seen
}

test "what the others see doesn't depend on a client's values, or on the replies to it" {
  (verb, is_refused) = (each("SET", "PREPARE"), each(true, false))
  seen = seen_by_others(verb, "hunter2", is_refused)
  expect seen[0].contains("session 1 ann replaying {verb} key\n")
  expect seen == seen_by_others(verb, "another secret\nOK", is_refused)
}

test "no token is logged, whether or not it's accepted" {
  with_relay(() => {
    since = checkpoint()
    dial_in("old")
    connect_to("peer", each(client_port, worker_port))
    _ = send("peer", "HELLO {token(each("ann", "old", "nobody"))}")

    sign_in_admin("second")
    expect command("HELLO {token("dba")}", "second") == "ERR bad-command\n"
    expect command("SWITCH {token("dba")}") == "ERR no-such-worker\n"
    expect since.was_logged("worker old joined") and not since.was_logged(token(""))
  })
}

// ## Shutting down

test "a shutdown waits for the requests that are running, but not for an idle client" {
  with_sessions(() => {
    open_session(3, "idle")
    expect send("ann", "COMMIT").is_empty() and send("bob", "COMMIT").is_empty()
    requests = receive("old")
    since = checkpoint()
    _ = tasks.all(send_sigterm, () => {
      for index, client in ["ann", "bob"] {
        wait(2s)
        _ = reply_to("old", requests[index], "OK committed")
        expect receive(client) == ["OK committed", "BYE shutting-down", "(closed)"]
      }
    })

    expect receive("idle") == ["BYE shutting-down", "(closed)"]
    expect since.exit_codes() == [0]
    expect checkpoint().at - since.at < 8000
  })
}

test "a shutdown doesn't send the request that's waiting behind a running one" {
  with_sessions(() => {
    ask("ann", "BEGIN", "OK open")
    expect send_together("ann", ["QUERY pay", "COMMIT"]).is_empty()
    expect receive("old") == ["REQUEST 1 3 QUERY pay"]
    _ = tasks.all(send_sigterm, () => {
      wait(1s)
      orders = send("old", "REPLY 1 3 OK open") + receive("old")
      expect not orders.has("REQUEST 1 4 COMMIT")
      expect receive("ann") == ["OK open", "BYE shutting-down", "(closed)"]
    })
  })
}

test "a worker that's lost in a shutdown is only reported to a client that it owed a reply" {
  with_sessions(() => {
    expect send("ann", "COMMIT").is_empty() and receive("old") == ["REQUEST 1 2 COMMIT"]
    _ = tasks.all(send_sigterm, () => {
      wait(1s)
      close("old")
      expect receive("ann") == ["BYE worker-lost", "(closed)"]
      expect receive("bob") == ["BYE shutting-down", "(closed)"]
    })
  })
}

test "a shutdown gives up on a request within 10 seconds" {
  with_sessions(() => {
    expect send("ann", "QUERY stuck").is_empty()
    since = checkpoint()
    send_sigterm()
    expect since.exit_codes() == [0]
    expect 9000 <= checkpoint().at - since.at <= 10_000
  })
}

test "a shutdown in a pause backs the switch out, and drops the requests that it held" {
  with_sessions(() => {
    expect command("SWITCH new 600000") == "" and send("ann", "QUERY held").is_empty()
    since = checkpoint()
    send_sigterm()
    expect since.exit_codes() == [0] and checkpoint().at - since.at < 1000
    expect read_untimed_answer()
      == "worker old has not marked\nERR backed-out shutting-down while marking paused-ms N\n"
    expect receive("old") == ["MARK 1", "BYE shutting-down", "(closed)"]
    for peer in ["new", "ann"] { expect receive(peer) == ["BYE shutting-down", "(closed)"] }
  })
}

test "a shutdown in a replay names the session, even though its held request ends it" {
  with_sessions(() => {
    close("bob")
    expect receive("old") == ["CLOSE 2"]
    ask("ann", "SET a 1", "OK committed")
    expect command("SWITCH new") == "" and catch_up(1) == ["REQUEST 1 3 OPEN ann"]
    expect send("new", "REPLY 1 3 OK committed") == ["REQUEST 1 4 SET a 1"]
    expect send("ann", "QUERY held").is_empty()
    send_sigterm()
    expect read_untimed_answer()
      == "session 1 ann replaying SET a\nERR backed-out shutting-down while restoring paused-ms N\n"
    expect receive("old") == ["BYE shutting-down", "(closed)"]
    expect receive("new") == ["CLOSE 1", "BYE shutting-down", "(closed)"]
  })
}

// Ann, Bob, both workers and the administrator, who act in a random order.
data Peers {
  rng: random.Rng,
  queries: Int = 0,
  workers: List<FakeWorker> = ["old", "new"].map(name => FakeWorker { name }),
  received: Map<Text, List<Text>> = Map(),  // what each client has been sent
}

fn Peers.send_queries(edit self, client: Str, count: Size) {
  requests = List.filled_by(count, index => "QUERY q{@queries + index + 1}")
  @queries += count
  edit received = @received.get_or_insert(client, [])
  if not received.has("(closed)") { received += send_together(client, requests) }
}

fn Peers.step(edit self) {
  at = if @rng.below(3) == 0 { 1 } else { 0 }
  match @rng.below(10) {
    0..=2 => {
      count = 1 + @rng.below(3)
      @send_queries(if @rng.below(2) == 0 { "ann" } else { "bob" }, count)
    }
    3 => _ = command("SWITCH new {1 + @rng.below(2000)}")
    4 => @workers[at].queue("POSITION 40")
    else => @workers[at].step(@rng.below(120))
  }
}

// Takes a few more steps, and then lets the workers finish, well within a shutdown's 10 seconds.
fn Peers.play_on(edit self) {
  for _ in 0..@rng.below(10) { @step() }

  for _ in 0..10 {
    for edit worker in @workers { worker.step() }
  }
}

test "whenever SIGTERM comes, each request that a worker was sent is answered" (seed: u64) {
  with_sessions(() => {
    since = checkpoint()
    var peers = Peers { rng: random.new(seed) }
    for _ in 0..peers.rng.below(15) { peers.step() }

    _ = tasks.all(() => peers.play_on(), send_sigterm)
    for client in ["ann", "bob"] { peers.send_queries(client, 0) }

    told = (peers.received["ann"] + peers.received["bob"]).sorted()
    owed = peers.workers.flat_map(worker => {
      worker.queries().map(text => "OK committed QUERY {text} on {worker.name}")
    })

    expect told.filter(frame => frame.starts_with("OK ")) == owed.sorted()

    // No worker has failed, so nobody is told that one has.
    expect told.filter(frame => frame.starts_with("BYE "))
      == ["BYE shutting-down", "BYE shutting-down"]
    expect not since.was_logged("worker-lost")
  })
}

// ## Everything at once

// Runs two transactions, and returns the worker that each ran on.
fn play_client(name: Str) -> List<Text> {
  List.filled_by(2, index => {
    workers = ["BEGIN", "QUERY {name}{index}", "COMMIT"].map(request => {
      reply = write_bytes_until(name, frames.frame(request), 4s, arrived => arrived.contains("OK"))
      copy reply.bytes().utf8_lossy().cut_last(' ').1 else panic("no reply")
    })

    expect Set.of(workers).size == 1
    workers[0]
  })
}

test "clients, workers and two administrators all act at once" {
  with_two_admins(() => {
    (played, homes, answers) = simulate(
      only: [],
      () => tasks.all(
        () => play_workers(4s),
        () => tasks.map(["ann", "bob"], name => play_client(name)),
        () => tasks.map(
          ["admin", "second"],
          name => without_times(await_command("SWITCH new", name)),
        ),
      ),
    )

    expect played.flat_map(worker => worker.queries()).sorted() == ["ann0", "ann1", "bob0", "bob1"]
    expect homes.all(workers => workers[1] == "new")
    expect answers.sorted()
      == ["ERR switch-in-progress\n", "OK switched to new sessions 2 replayed 0 paused-ms N\n"]
  })
}

test "clients and workers act while two administrators each begin a plan" {
  with_two_admins(() => {
    (played, _, answers) = simulate(
      only: [],
      () => tasks.all(
        () => play_workers(4s),
        () => tasks.map(["ann", "bob"], name => play_client(name)),
        () => tasks.map(["admin", "second"], name => {
          without_times(await_command("SWITCH new 5000 WITHIN 20000", name))
        }),
      ),
    )

    expect played.flat_map(worker => worker.queries()).sorted() == ["ann0", "ann1", "bob0", "bob1"]
    expect answers.sorted()
      == ["ERR switch-in-progress\n", "OK switched to new sessions 2 replayed 0 paused-ms N\n"]
  })
}

test "two administrators kill the session that's in a switch's way, while another client works" {
  with_two_admins(() => {
    since = checkpoint()
    sign_in_admin("third")
    ask("ann", "BEGIN", "OK open")
    (played, _, answers) = simulate(
      only: [],
      () => tasks.all(
        () => play_workers(4s),
        () => play_client("bob"),
        () => tasks.map(["admin", "second", "third"], name => {
          line = if name == "admin" { "SWITCH new" } else { "KILL 1" }
          without_times(await_command(line, name))
        }),
      ),
    )

    expect played.flat_map(worker => worker.queries()).sorted() == ["bob0", "bob1"]
    expect answers[0] == "OK switched to new sessions 1 replayed 0 paused-ms N\n"
    expect answers[1..].sorted() == ["ERR no-such-session\n", "OK\n"]
    expect receive("ann") == ["BYE killed", "(closed)"]
    expect since.log_lines().count(line => line.contains("was killed")) == 1
  })
}
