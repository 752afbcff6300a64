# Pause, Switch and Resume

A TCP relay that moves live client sessions from one database worker to another. On command it parks each session as its transaction ends, waits for the new worker to reach the old one's last committed position, replays each session's settings and named statements there, and resumes. Clients notice only a pause. If that runs too long, the relay backs out and names the sessions responsible.

## Running it

    stet build
    export CLIENT_TOKENS=shop:shop-secret-0123456789
    export WORKER_TOKENS=old:old-secret-0123456789,new:new-secret-0123456789
    export ADMIN_TOKENS=dba:dba-secret-0123456789
    tmp/main --clients 127.0.0.1:7000 --workers 127.0.0.1:7001 --admin 127.0.0.1:7002

Each variable lists `name:token` pairs, and a peer is known by its token's name. Use random tokens, and a network that you trust, since there's no TLS. The relay saves nothing, so after each start it serves nobody until an administrator says `START`.

To play every part by hand, open four more terminals: `demo/frames.py 7001` for each of the workers old and new, `demo/frames.py 7000` for the client, and `nc 127.0.0.1 7002` for the administrator. Type the lines marked `>`, and you'll see those marked `<`.

    old    > HELLO old-secret-0123456789
    old    < WELCOME old
    new    > HELLO new-secret-0123456789
    new    < WELCOME new
    admin  > HELLO dba-secret-0123456789
    admin  < OK dba
    admin  > START old
    admin  < OK
    old    < ACTIVE
    client > HELLO shop-secret-0123456789
    old    < REQUEST 1 1 OPEN shop
    old    > REPLY 1 1 OK committed
    client < WELCOME 1
    client > SET zone UTC
    old    < REQUEST 1 2 SET zone UTC
    old    > REPLY 1 2 OK committed
    client < OK committed
    admin  > SWITCH new 600000
    old    < MARK 1
    client > QUERY select 1
    old    > MARKED 1 40
    new    < REACH 40
    new    > POSITION 40
    new    < REQUEST 1 3 OPEN shop
    new    > REPLY 1 3 OK committed
    new    < REQUEST 1 4 SET zone UTC
    new    > REPLY 1 4 OK committed
    old    < CLOSE 1
    old    < STANDBY
    new    < ACTIVE
    new    < REQUEST 1 5 QUERY select 1
    admin  < OK switched to new sessions 1 replayed 1 paused-ms …

## The protocol

Clients and workers speak frames: a four-byte big-endian size, and then that many bytes. A frame is words with one space between them, and its last field (`value`, `text`, `arguments` or `payload`) may be any bytes. A client's frame, and a reply's payload, may be up to 1 MiB. Everyone begins with `HELLO token`. When the relay ends a connection, its last frame is `BYE reason`.

### Clients
`HELLO` is answered by `WELCOME session`. After that, each request gets one reply, in order.

    BEGIN      COMMIT      ROLLBACK      QUERY text      SET name value      RESET name
    PREPARE name text      EXECUTE name arguments      DEALLOCATE name

A reply is `OK outcome payload` or `ERR outcome payload`. The outcome is `open` while a transaction is open. Otherwise it's `committed` or `rolled-back`, for the transaction that just ended, or for the request itself if there was none. A name is 1 to 128 of `a-z`, `0-9`, `_` and `.`.

### Workers
A worker dials in and gets `WELCOME name`. Its one connection carries all of its sessions.

| The relay sends | The worker |
|-|-|
| `REQUEST session number request` | Runs a client's request, or `OPEN user` for a new session, and sends `REPLY session number reply` |
| `CLOSE session` | Rolls back and forgets the session, if it has it |
| `MARK number` | Sends `MARKED number position`, with its last committed position |
| `REACH position` | Sends `POSITION position` as soon as it has applied that much, even if it said so before |
| `ACTIVE`, `STANDBY` | Starts or stops being the one that serves clients. It's a standby until it's told, and a standby has to accept `OPEN`, `SET` and `PREPARE` |

A worker may also send `POSITION position` at any time, and `ENDED session` once it has dropped a session. A position is an unsigned 64-bit number, on one scale for all workers.

The relay can't see inside a worker, so it relies on these:
- It handles each session's frames in order, and its outcomes and positions are true.
- A rollback undoes `SET` and `RESET`, but not `PREPARE` and `DEALLOCATE`. A request that gets `ERR` changes none of those.
- It refuses a `QUERY` or an `EXECUTE` that would change the session beyond its transaction, such as a temporary table, because that wouldn't be replayed.
- Nothing but the relay's clients writes to it during a switch. If it reports a higher position after its mark, the new worker has to reach that too, but a report can come too late.

### Administrators
These are lines and not frames. An answer is any number of details, and then a line that begins with `OK` or `ERR`.

| Command | What it does |
|-|-|
| `START worker` | Chooses the first active worker |
| `SWITCH worker [ms]` | Pauses for at most that long (5000 by default), switches and resumes. It answers when the pause is over |
| `CANCEL` | Backs out of the switch. Send it on a second connection |
| `STATUS` | Lists the workers, the switch, and the sessions that a switch has to wait for |

A switch that backs out answers like this:

    session 7 shop in-transaction
    session 12 reports running
    ERR backed-out timed-out while parking paused-ms 5001

## What's proved, and what's tested

These are proved, about one session and about the choice of worker:
- A session can't change workers while it has a transaction open or a request running, and it's only replayed between transactions.
- A session gives out each of its client's requests at most once, for its own worker. In a pause it does so only inside a transaction.
- The settings to be replayed change only at a commit, and a rollback leaves nothing for a later commit to pick up. A replay has one step for each committed setting and each statement, and no others.
- The active worker changes only if the new one's latest report has reached the old one's mark for this switch, and any higher position that the old one has reported since.

That a session's replay has finished before it moves is checked on every move.

The rest is only tested. That includes the code that joins those parts and puts their frames on the wire, asking for the mark only once every session is parked, the time limit, backing out and who is named, parsing, sign-in and shutdown. src/relay.tests checks the rules in NOTES.md against model clients and databases in random orders, src/main.tests runs the whole relay on a simulated network, and test/load.stet switches the built one with 400 clients, the largest frames and setup, and memory short.

## The code

main.stet starts three listeners, whose connections are in clients.stet, workers.stet and admin.stet. They share the state in relay.stet, and switching.stet has the steps of a switch. The proved rules are in session.stet, setup.stet and route.stet.
