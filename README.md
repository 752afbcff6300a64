# Pause, Switch and Resume

This TCP relay lets you swap one database server for another without disconnecting the applications that use it. The applications, or *clients*, connect to the relay, and each gets a *session*. The relay passes their requests on to a worker.

A *worker* is a program that stands in front of one database server. It dials in to the relay, runs the sessions' requests on its database, and reports its *position*, which is how far that database has got in the log of commits. **You supply your own workers,** because no database speaks this protocol and this project doesn't include one. Your applications have to speak the relay's protocol too, and the databases have to replicate by themselves.

One worker is *active*, and the others are *standbys*. When an administrator asks for a *switch* to a standby, the relay begins a *pause*, which has four phases:
1. **Parking.** Open transactions and running requests may finish, and all other requests are held.
2. **Marking.** The old worker reports its last committed position, which is called the *mark*.
3. **Catching up.** The relay waits until the new worker has reached the mark.
4. **Restoring.** The relay *replays* each session's *setup*, which is its settings and named statements, on the new worker.

The held requests then go to the new worker, so clients notice only a delay. If the pause runs too long, the relay backs out to the old worker and names the sessions responsible.

## Trying it

Build the relay and start it:

    stet build
    export CLIENT_TOKENS=shop:shop-secret-0123456789
    export WORKER_TOKENS=old:old-secret-0123456789,new:new-secret-0123456789
    export ADMIN_TOKENS=dba:dba-secret-0123456789
    tmp/main --clients 127.0.0.1:7000 --workers 127.0.0.1:7001 --admin 127.0.0.1:7002

Each variable lists `name:token` pairs, and a peer is known by its token's name. Use random tokens, and a network that you trust, since there's no TLS. The relay saves nothing, so after each start it serves nobody until an administrator says `START`.

You can play every part by hand, in four more terminals at the top of this project:

| Terminal | Part | Command |
|-|-|-|
| old | The old worker | `python3 demo/frames.py 7001` |
| new | The new worker | `python3 demo/frames.py 7001` |
| admin | The administrator | `python3 demo/lines.py 7002` |
| client | An application | `python3 demo/frames.py 7000` |

Type the text after each `>`, and you'll see the text after each `<`. **Start each command only when you reach its `HELLO`,** because the relay hangs up on anyone who hasn't signed in within 30 seconds. The `600000` gives you ten minutes to finish the switch.

    old    > HELLO old-secret-0123456789
    old    < WELCOME old
    new    > HELLO new-secret-0123456789
    new    < WELCOME new
    admin  > HELLO dba-secret-0123456789
    admin  < OK dba
    admin  > START old
    admin  < OK
    old    < ACTIVE
    client > HELLO shop-secret-0123456789
    old    < REQUEST 1 1 OPEN shop
    old    > REPLY 1 1 OK committed
    client < WELCOME 1
    client > SET zone UTC
    old    < REQUEST 1 2 SET zone UTC
    old    > REPLY 1 2 OK committed
    client < OK committed
    admin  > SWITCH new 600000
    old    < MARK 1
    client > QUERY select 1
    old    > MARKED 1 40
    new    < REACH 40
    new    > POSITION 40
    new    < REQUEST 1 3 OPEN shop
    new    > REPLY 1 3 OK committed
    new    < REQUEST 1 4 SET zone UTC
    new    > REPLY 1 4 OK committed
    old    < CLOSE 1
    old    < STANDBY
    new    < ACTIVE
    new    < REQUEST 1 5 QUERY select 1
    admin  < OK switched to new sessions 1 replayed 1 paused-ms 41250

The last number is how long your pause took. The client's `QUERY` was held during it, and reached the new worker after the setting did.

## Running a switch

Connect to the administrators' port, and sign in with `HELLO` and your token.

**First, ask for `STATUS`.** Check that the new worker is connected, and see which sessions a pause would have to wait for. Here session 7 has had a transaction open for nine seconds.

    > STATUS
    < worker new standby position 38
    < worker old active position 40
    < session 7 shop in-transaction age-ms 9250
    < OK sessions 12

**Then begin a plan,** which picks the moment for the pause. This one may pause for up to a second, at any time in the next minute. Clients are served as usual while it waits for long transactions to end and for the new worker to keep up. The answer comes when the plan ends.

    > SWITCH new 1000 WITHIN 60000

**If something is in the way,** ask for `STATUS` on a second connection.
- If a session stays busy, `KILL 7` ends it, and the plan carries on. Its open transaction is rolled back. But a request that's already running may still commit, so the plan waits for that reply.
- If a worker has hung, `DROP new` disconnects it, so that a replacement can dial in under its name. That ends the plan, so begin another. **Dropping the active worker ends every session.**
- To call the plan off, say `CANCEL`.

Once session 7 is gone, the first connection gets its answer, and you can stop the old worker:

    < OK switched to new sessions 11 replayed 30 paused-ms 14

If the answer ends with an `ERR` line instead, no session has moved, and the answer says why.

## The protocol

The relay doesn't parse SQL, so settings and statements have requests of their own.

Clients and workers speak frames: a four-byte big-endian size, and then that many bytes. A frame is words with one space between them, and its last field (`value`, `text`, `arguments` or `payload`) may be any bytes. A client's frame, and a reply's payload, may be up to 1 MiB. Everyone begins with `HELLO token`. When the relay ends a connection, its last frame is `BYE reason`.

### Clients
`HELLO` is answered by `WELCOME session`. After that, each request gets one reply, in order.

    BEGIN      COMMIT      ROLLBACK      QUERY text      SET name value      RESET name
    PREPARE name text      EXECUTE name arguments      DEALLOCATE name

A reply is `OK outcome payload` or `ERR outcome payload`. The outcome is `open` while a transaction is open. Otherwise it's `committed` or `rolled-back`, for the transaction that just ended, or for the request itself if there was none. A name is 1 to 128 of `a-z`, `0-9`, `_` and `.`.

### Workers
A worker dials in and gets `WELCOME name`. Its one connection carries all of its sessions.

The relay can't tell a slow worker from a hung one. So it never disconnects a worker for reading slowly, for not reading, or for being silent, even partway through a frame. Its clients wait, and pauses, plans and SIGTERM keep their time limits. **If a worker has hung, use `DROP`.**

| The relay sends | The worker |
|-|-|
| `REQUEST session number request` | Runs a client's request, or `OPEN user` for a new session, and sends `REPLY session number reply` |
| `CLOSE session` | Rolls back and forgets the session, if it has it |
| `MARK number` | Sends `MARKED number position`, with its last committed position |
| `REACH position` | Sends `POSITION position` as soon as it has applied that much, even if it said so before |
| `ACTIVE`, `STANDBY` | Starts or stops being the one that serves clients. It's a standby until it's told, and a standby has to accept `OPEN`, `SET` and `PREPARE` |

A worker may also send `POSITION position` at any time, and `ENDED session` once it has dropped a session without being told to. A position is an unsigned 64-bit number, on one scale for all workers.

A `REPLY` whose payload is over 1 MiB is read and thrown away, however large it is, and the worker stays connected. Once all of it has arrived:
- If it answers a client's request or `OPEN`, that session ends. The client gets `BYE reply-too-long`, and the worker gets `CLOSE`. **The request may have committed.**
- If it answers a step of a replay, that step counts as refused, and the client keeps its session.
- If nothing is waiting for it, it's ignored.

The relay can't see inside a worker, so it relies on these:
- It handles each session's frames in order, and its outcomes and positions are true. So it answers a request even if `CLOSE` is right behind it.
- `OPEN`, `BEGIN` and `ROLLBACK` commit no data. Inside a transaction, only `COMMIT`, `QUERY` and `EXECUTE` can.
- A rollback undoes `SET` and `RESET`, but not `PREPARE` and `DEALLOCATE`. A request that gets `ERR` changes none of those.
- It refuses a `QUERY` or an `EXECUTE` that would change the session beyond its transaction, such as a temporary table, because that wouldn't be replayed.
- It refuses one that rolls back to a savepoint from before a `SET` or a `RESET`, or that ends a transaction and begins another. The outcome would stay `open`, so the wrong settings would be replayed.
- When its connection ends, it rolls back and forgets all of its sessions. A switch can't wait for a request on an earlier connection, so a worker that returns has to finish or roll back such requests before it answers `MARK`.
- Nothing but the relay's clients writes to it during a switch. If it reports a higher position after its mark, the new worker has to reach that too, but a report can come too late.

### Administrators
These are lines and not frames. An answer is any number of details, and then a line that begins with `OK` or `ERR`.

| Command | What it does |
|-|-|
| `START worker` | Chooses the first active worker |
| `SWITCH worker [ms]` | Pauses for at most that long (5000 by default), switches and resumes. It answers when the pause is over |
| `SWITCH worker ms WITHIN window` | Begins a plan, which switches at a good moment in the next `window` milliseconds, with `ms` as each pause's limit. `window` has to be the greater. It answers when the plan ends |
| `CANCEL` | Backs out of the switch, or ends the plan. Send it on a second connection |
| `DROP worker` | Ends a worker's connection, even a hung one, with `BYE dropped` if that can be sent, and logs it. All else is as when the worker disconnects. The answer is `OK`, and by then the name is free, or else `ERR no-such-worker` |
| `KILL session` | Ends the session with that number, at any time, and logs it with its user. Its client gets the replies that had reached the relay and then `BYE killed`, and each worker that has it gets `CLOSE`. The answer is `OK`, or else `ERR no-such-session`. A switch or a plan carries on without it, but **if it has a request running that can commit, they first wait for that reply** |
| `STATUS` | Lists the workers, the plan, the switch, and the sessions that a switch has to wait for. Each `in-transaction` or `running` line ends with `age-ms N` |

A switch that backs out answers like this:

    session 7 shop in-transaction
    session 12 reports running
    ERR backed-out timed-out while parking paused-ms 5001

If a pause times out after parking has finished, the answer begins with each session that was still busy halfway through the limit, in order of number, even if it has since ended. `after-ms` runs from the start of the pause until that session stopped being busy. The usual lines follow, so a session may appear twice. The same goes for each of a plan's pauses.

    session 12 reports parked-late after-ms 4950
    session 7 shop replaying SET zone
    ERR backed-out timed-out while restoring paused-ms 5001

### Plans
Outside a pause, a plan holds nobody up. Until it ends, any other `SWITCH` gets `ERR switch-in-progress`, and `STATUS` has the line `plan to worker pauses N trial-ms N`. Those are the pauses begun, and how long the last finished trial took, or `unknown`.

A session is *busy* while it has a transaction open or a request running, even one whose client has left. Once it's killed, it's only busy while a request that can commit is running. Its *age* counts from the request that made it busy, and it's *overdue* once that exceeds `ms`.
1. Whenever no session is overdue, the relay runs a *trial*. It sends the active worker `MARK` with a new number, even while sessions are busy, sends the new worker `REACH` with the answer, and waits for a later `POSITION` at least that high. Further commits don't raise that goal.
2. If the trial took at most half of `ms`, and no session is overdue, a pause begins. Otherwise the trials go on.
3. A pause is a whole switch, with its own `MARK` and `REACH`. If it times out, the relay waits `ms` before the next trial. If it switches, or backs out for another cause, its usual answer ends the plan.

Outside a pause, a plan gives up for these reasons:

| Reason | When |
|-|-|
| `too-many-pauses` | The third pause has timed out. This outranks the next |
| `window-closed` | Less than `ms` of the window is left |
| `canceled`, `shutting-down` | `CANCEL`, or SIGTERM |
| `worker-lost name` | Either of its two workers disconnects or is dropped |

The answer tells of each pause that timed out. If the plan gave up, and no worker was lost, it then has the overdue sessions, or else the worker that a trial was waiting for, if any:

    session 7 shop in-transaction
    pause 1 timed-out while parking paused-ms 1001
    session 7 shop in-transaction age-ms 9250
    ERR gave-up window-closed pauses 1 trial-ms 12

## What's proved, and what's tested

The proofs are about the relay's state. They hold for any number of sessions and workers, and for any order of requests, reports and commands. They all have the same bounds:
- They begin at a parsed message, and end where a message is queued, which is what *sent* means below. Parsing, writing to the right socket, hanging up and noticing that a peer has left are only tested.
- They take the workers at their word, as described under Workers. So a rollback only counts if its outcome says that the transaction is over.
- They cover changes that don't panic. One that does is dropped, and ends the connection that made it.

The numbers are those of the rules in NOTES.md.

| Rule | What's proved | What's only tested |
|-|-|-|
| 1. A transaction isn't split. | A session can't change workers while it has a transaction open or a request running, and its client's requests only go to the active worker. | |
| 2. No request is sent twice. | A session sends each request that it's handed at most once, under a number that it never uses again. | It's handed each request just once. |
| 3. A rolled-back setting never comes back. | The settings to be replayed change only at a commit, and a rollback leaves nothing for a later commit to pick up. | |
| 4. The new worker catches up first. | In a pause, a client's request is only sent if its transaction is already open. The `MARK` waits until no session has a transaction open or a request running, even one whose client has left, and it waits for a killed session's `COMMIT`, `QUERY` or `EXECUTE`. No client's request is then sent until the pause ends. The new worker isn't asked to open a session, and doesn't become active, unless its latest `POSITION` in this switch has reached the mark, and any higher one that the old worker has sent since. | The `MARK` waits for just those other requests of a killed session that can commit. |
| 5. The setup arrives whole and in order. | A commit keeps every setting that the worker accepted, in the order in which each was last set. A replay opens the session, sends each committed setting once in that order, and then each statement, and nothing else. A session only moves once each of those has got `OK committed`. | |
| 6. A pause ends on time, and says who held it up. | When a switch is timed out, the old worker stays active, and no request is left held. After a timeout, `CANCEL` or a shutdown, the relay lists every session that was then in a transaction, running a request or waiting for a step of its replay. | The time limit is kept. The answer has a line for each listed session and each that parked late, and names nobody wrongly. A refused replay or a lost worker backs the switch out, with the right answer. |
| 7. Someone else's reply can't end my session. | A reply that's too long ends no session but the one whose running request it answers. | It does end that one, and the relay reads past it without hanging up on the worker. |
| 8. A slow worker keeps its sessions. | | The whole rule is only tested. |
| 9. A dropped connection no longer counts. | Removing a worker's connection frees its name at once. From then on, it takes no orders, and neither its reports nor its closing change anything, whoever has the name. | `DROP` removes the connection and hangs up. |
| 10. A plan only pauses at a good moment. | Its pause only begins at the `POSITION` that ends a trial, if that trial took at most half of `ms` and no session is overdue. No other switch or plan can begin during a plan. The relay only starts holding requests and newcomers in a pause. | Trials and ages are timed from the right moments, and a trial begins when it should. |
| 11. A trial doesn't stand in for a pause's mark. | No `MARK` number is sent twice. A pause begins with no positions, and its mark is only taken from the answer to its own number. | |
| 12. A plan is bounded. | It pauses three times at most, and never begins a pause after its cutoff. | The cutoff is `ms` before the end of the window. The plan gives up when it should, with the right answer. |
| 13. `KILL` ends just the session that's named. | It's only refused if there's no such session, or that has been killed already. Every other session keeps its transaction, its setup and its request, no other client is told anything, and no switch backs out. | The workers get `CLOSE`, and the relay never kills a session by itself. |
| 14. A killed session sends nothing more, and its client is told. | No request is sent once its session has ended or been killed, though one that was already queued still goes out. No such session comes back. `KILL` queues `BYE killed`, and keeps a reply that was waiting. | The client gets its replies whole and in order, and then its `BYE`, whatever it has sent. |
| A switch moves every session or none. | All sessions are on the active worker at all times, and a switch loses none. A third worker can't back a switch out or change its positions. | A switch or a plan carries on once nothing holds it up, and a successful one lets its held requests go. |
| A session only ends for a reason. | It only ends when its client leaves, it's killed, the relay shuts down, or its own worker ends it, is lost or gives it too long a reply. Unless it has been killed, it's never closed on a worker that it's using. | For endings other than `KILL`, the right client is told the right `BYE`. |
| A client gets its own replies. | A reply goes to no client but its own, unchanged. A `setup-full` refusal says whether a transaction is open, and never says `committed`. | Each request is sent and answered at all. |
| A shutdown is orderly. | Once it has begun, no request is sent and no switch runs. | SIGTERM begins it, and the relay waits for the replies that are owed. |
| Secrets stay private. | When a replayed request is named for an administrator, its value or text is left out. | Values and tokens stay out of the log, and nobody gets in without a token. |
| The limits on sizes, memory and silence hold. | | The whole rule is only tested. |

The relay also checks, on every request, that a client has one request at a time, and none before its session is open.

### The tests
`stet prove --thorough` checks the proofs, and `stet test --thorough --scripts` runs the tests. These are the main ones:
- src/relay.tests checks the rules against model clients and three model databases, in random orders, with lost and replaced workers, dropped and killed sessions, oversized replies and refused replays. It checks each step of a plan against a model too.
- src/main.tests runs the whole relay on a simulated network. It draws a worker's pace, when and how sessions finish in a pause, and what a killed client sends and when it reads.
- test/load.stet switches the built one with 400 clients, the largest frames and setup, memory short, slow readers, a reply of 4 GiB, and more clients than it has room for. It also runs plans with 400 clients and a forgotten transaction, which ends by a commit in one and by `KILL` in the other.
- test/sending_ahead.stet ends the sessions of clients that have sent up to 40 MB ahead, or that send more afterward, over real sockets.
- slow/slow_workers.stet has real workers that are slow for 70 s, or take 40 s over a reply. The gate doesn't run it, and its first lines say how to.

## The code

| In src/ | What it has |
|-|-|
| main.stet | The settings, and the three listeners |
| clients.stet, workers.stet, admin.stet | One kind of connection each |
| frames.stet, sign_in.stet, protocol.stet | Framing, `HELLO`, and the messages, with every reason for a `BYE` |
| answers.stet | What an administrator is told |
| session.stet, setup.stet | The rules of one session, and of its settings and statements |
| route.stet, plan.stet | The rules of a switch and its pause, and of a plan |
| relay.stet | The state that all connections share, and the claims about the whole of it |
| relay/requests.stet, relay/endings.stet | New sessions and their requests, and every way that a session ends |
| relay/links.stet, relay/reports.stet | Workers coming and going, `START`, and what workers report |
| relay/mailboxes.stet, relay/orders.stet | What clients and workers have yet to be sent, and when each order is allowed |
| relay/switching.stet, relay/planning.stet, relay/waiting.stet | The steps of a switch and of a plan, and the sessions that they wait for |
| relay/shutdown.stet | What SIGTERM does |

A module's own tests are beside it, in a .tests file. The helpers that src/main.tests shares are in src/scenes.tests, and those of the scripts are in test/peers.stet. demo/ has the two programs for playing a part by hand.
