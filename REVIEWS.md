# Reviews

The ticket at f599d9f settled all that the two reviews below found. Each point was fixed, or is now a limit in README.md or NOTES.md.

## 2027-01-07, at e10cdd5

I ran the built relay against scripted clients, workers and administrators, and found two bugs. Both need a client that sends requests ahead of their replies. Below, a is active and b is a standby.

### Bugs
**1. `KILL` can cut a slow client's reply in two, lose its others, and send no `BYE`.**
- Input: a client sends 40 `QUERY` frames of 100,000 bytes each, and doesn't read yet. a answers each that it gets with `OK committed` and 50,000 bytes. After 1 s, it has answered 8, and an administrator says `KILL 1`. Half a second later, the client reads.
- Right: 8 whole replies, and then `BYE killed`. NOTES.md says that a killed client still gets a reply that reached the relay before the `KILL`, and that if it's slow to read, its `BYE` waits behind that.
- Seen, in five runs of five: 2 whole replies, 29,696 bytes of the third, and a reset connection. The client isn't told that it was killed, and doesn't get the replies to six requests that committed.
- It gets all 8 and its `BYE` if a says `ENDED 1` in place of the `KILL`. `KILL` was also right with requests of 20,000 bytes or less, and with replies of 100,000.

**2. A held request can be run after its client has left.**
- Input: session 1 is in a transaction, and `SWITCH b 20000` waits for it. Session 2's client sends `QUERY held` and a second `QUERY` of 200,000 bytes, and closes its socket. Session 1 commits 3 s later.
- Right: no worker gets `QUERY held`, and the answer says `sessions 1`. NOTES.md says that a client that closes its sending side has left, and that its held request is dropped.
- Seen: `OK switched to b sessions 2 …`. b gets session 2's `OPEN`, `QUERY held` and `CLOSE 2`.
- It's the same with 500,000 and 1,000,000 bytes, and right with 70,000 or less. TCP keeps a close behind unread input, so the rule may need a stated limit.

### For the owner to decide
I tried each of these. The program does as NOTES.md says, except for the number of clients.
- **`KILL` doesn't save the window from a query that never ends.** Send `BEGIN` and a `QUERY` that a never answers. `KILL 1` gets `OK`, but a plan still ends with `gave-up window-closed`, and a plain switch times out. Both name session 1, for which another `KILL` gets `ERR no-such-session`. The ticket says that they carry on without it. This is the open question in NOTES.md.
- **A killed transaction may commit, and nobody is told.** With its `COMMIT` running, the client got `BYE killed` and the administrator `OK`. a then answered `OK committed`, and the log only says that the session was killed.
- **A worker that stops reading for 30 s costs everyone their session.** While a wasn't reading, 12 clients each sent 1 MB. After 30 s, another client got `BYE worker-lost` in its transaction.
- **The limit on open files also limits the clients.** With a hard limit of 1,024, only 234 were welcomed, on a machine with 24 GB. The log explains it, but NOTES.md only gives the limit by memory.

These can hurt too, and were accepted in the ticket at d0483db, so they need no new answer. Each still happens:
- A commit that the old worker reports after a switch only shows in `STATUS`, and a worker that returns with a lower position serves clients.
- A setting that was undone by a savepoint is replayed, if the worker allows that, and a statement is prepared under the latest settings.
- Losing the old worker during the replay ends every session, and then neither `SWITCH` nor `START` can choose the other.

### What else I tried, and found right
- 60 clients and three administrators at random for a minute, against model databases: 465,000 requests, 86 switches, over 130 back-outs and 1,752 kills. No query ran twice, nothing committed on a worker that was behind, every setup matched in content and order, no other session ended, and no pause ran 50 ms over.
- 3,500 sessions with 10 settings each switched in 224 ms. Killing them all during a plan took 0.3 s, and it then switched.
- 1 MB settings, requests and replies on a full relay with `STET_MEMORY=128MB`, with slow readers killed. An administrator and a worker could still sign in when the clients had reached the limit on files.
- A pause of 142 s, a frame that took a minute to arrive, and a worker silent for 140 s partway through a frame.
- The largest limits and windows, odd numbers after `KILL`, a `KILL` line cut short, commands sent together by an administrator who then stops sending, and payloads that look like frames or HTTP.
- SIGTERM in a pause. A reply that came 9 s later was delivered, and one at 9.6 s wasn't.

## 2027-01-08, at db5c22b

I ran the built relay where the last review hadn't: workers that are slow but not stopped, who gets named, long runs, odd settings and a blocked log. I found three more bugs, and didn't try the two above again. As before, a is active and b is a standby.

### Bugs
**1. A worker that's still reading and answering can be disconnected, which ends every session.**
- Input: session 1 has a transaction open. 400 other clients each send a `QUERY` of 20,000 bytes, ten times over, and a answers them at once. They each send one more, and a slows down: it reads one request every 2 s, and answers it. All sockets have the system's default settings.
- Right: a stays connected, and session 1 keeps its transaction. NOTES.md only disconnects a worker that takes over 30 s to read 64 KB, and a reads that much every 7 s.
- Seen, in six runs of six: session 1 got `BYE worker-lost` after 30 s, in which a had read 300 KB and answered 15 requests.
- It also happened with 200 clients, and a reading 100,000 bytes every 10 s. a was kept at twice those speeds, and without the ten quick rounds, in which Linux grew its receive buffer from 128 KB to as much as 5 MB. But even without them it was lost at a steady 5,000 bytes a second, with 12 requests of 1 MB waiting. TCP shows a reader's progress in large steps, so the rule's numbers may have to change too.

**2. A slow reply that's just over the size limit costs everyone their session.**
- Input: session 1 has a transaction open. a answers session 2's `QUERY` with `REPLY 2 2 OK committed` and a payload of 1,048,577 bytes. It sends that evenly over 40 s, and doesn't read while it writes. Meanwhile 12 other clients each send a `QUERY` of 1,000,000 bytes.
- Right: session 2 gets `BYE reply-too-long`, and the others carry on. That's rule 8, and NOTES.md spares a worker that has sent part of an oversized reply in the last 30 s.
- Seen, in four runs of four: after 30 s, sessions 1 and 2 both got `BYE worker-lost`.
- It's the same with 1,048,650 and 1,048,681 bytes, and right with 1,048,682 and with 2 MiB.
- It's also the same with 1,048,576 bytes, which is an allowed size. NOTES.md's 30 s rule permits that, but rule 8 doesn't, and a larger reply would have done less harm.

**3. After SIGTERM in a replay, the answer can leave out the session, and blame a worker's position that's fine.** This one is minor.
- Input: session 1 has `SET a 1`. In `SWITCH b`, b reaches the mark of 40 and accepts `OPEN`, but doesn't answer the `SET`. The client sends a `QUERY`, which is held. Then send SIGTERM.
- Right: `session 1 shop replaying SET a` comes before the verdict, by rule 6. It does if the client sends no `QUERY`.
- Seen: `worker b reached 40 of 40`, and then `ERR backed-out shutting-down while restoring …`.

### For the owner to decide
I tried each of these.
- **The session that used up a pause isn't named if it finishes just in time.** In `SWITCH b 5000`, session 1 committed after 4,950 ms. Sessions 2 and 3 were idle, with 10 settings each, and b took 5 ms for each step. The answer named only sessions 2 and 3, as `replaying SET k3`, and nothing showed that parking had taken 99% of the time. The spec asks for "the sessions responsible", and an administrator who trusts this answer would `KILL` the wrong ones.
- **Clients that have left can fill the relay.** With `STET_MEMORY=128MB`, 35 clients in turn each sent a `QUERY` that a didn't answer, and hung up, as applications do when they time out behind a lock. With just one client connected and no setups, its `SET a 1` got `setup-full`, and a newcomer got `BYE full`. A worker isn't sent `CLOSE` for such a session while its request runs, so it can't tell that nobody is waiting.
- **A switch doesn't wait for a request on a dropped connection.** a had a `QUERY` running. After `DROP a`, a new a dialed in, and `SWITCH b` succeeded at once. NOTES.md says that the dropped worker may still run that request, so it could commit after the mark and never reach b.
- **The log doesn't say who held up a switch.** If its administrator has disconnected, all that's left is `ERR backed-out timed-out while parking …`.
- **A worker whose name has a space can sign in, but no command can name it.** `DROP two words` got `ERR bad-command`.

### What else I tried, and found right
- 100,000 sessions in turn, with 50,000 kills and 10,000 switches and plans. Memory stayed at 4 MB, and every kill and verdict was logged. With nobody reading the log, 3,000 pauses and 20,000 kills still went through, and no kill's line was lost.
- Memory filled with small settings and statements, at 64 MB and 128 MB, and then 1 MB requests and replies in transactions while 1,500 strangers connected. No session was lost, a switch worked, and the room came back when the clients left.
- 3,400 sessions with 1.2 GB of settings switched in 0.9 s, and shorter limits were kept to within 11 ms. They were also kept under floods of `STATUS` and of 1 MB messages. At SIGTERM, all 3,400 got their `BYE`.
- `KILL` at seven points in one large frame, a reply with a bad or oversized frame behind its request, stalls at six points in a frame, and 8 MB of requests waiting for 70 s behind a running one.
- An administrator whose connection is reset in a switch or a plan, a second relay on the same ports, and tokens with spaces, colons, accents or the start of a URL.
