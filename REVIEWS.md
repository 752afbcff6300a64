# Reviews

## 2027-01-07, at e10cdd5

I ran the built relay against scripted clients, workers and administrators, and found two bugs. Both need a client that sends requests ahead of their replies. Below, a is active and b is a standby.

### Bugs
**1. `KILL` can cut a slow client's reply in two, lose its others, and send no `BYE`.**
- Input: a client sends 40 `QUERY` frames of 100,000 bytes each, and doesn't read yet. a answers each that it gets with `OK committed` and 50,000 bytes. After 1 s, it has answered 8, and an administrator says `KILL 1`. Half a second later, the client reads.
- Right: 8 whole replies, and then `BYE killed`. NOTES.md says that a killed client still gets a reply that reached the relay before the `KILL`, and that if it's slow to read, its `BYE` waits behind that.
- Seen, in five runs of five: 2 whole replies, 29,696 bytes of the third, and a reset connection. The client isn't told that it was killed, and doesn't get the replies to six requests that committed.
- It gets all 8 and its `BYE` if a says `ENDED 1` in place of the `KILL`. `KILL` was also right with requests of 20,000 bytes or less, and with replies of 100,000.

**2. A held request can be run after its client has left.**
- Input: session 1 is in a transaction, and `SWITCH b 20000` waits for it. Session 2's client sends `QUERY held` and a second `QUERY` of 200,000 bytes, and closes its socket. Session 1 commits 3 s later.
- Right: no worker gets `QUERY held`, and the answer says `sessions 1`. NOTES.md says that a client that closes its sending side has left, and that its held request is dropped.
- Seen: `OK switched to b sessions 2 …`. b gets session 2's `OPEN`, `QUERY held` and `CLOSE 2`.
- It's the same with 500,000 and 1,000,000 bytes, and right with 70,000 or less. TCP keeps a close behind unread input, so the rule may need a stated limit.

### For the owner to decide
I tried each of these. The program does as NOTES.md says, except for the number of clients.
- **`KILL` doesn't save the window from a query that never ends.** Send `BEGIN` and a `QUERY` that a never answers. `KILL 1` gets `OK`, but a plan still ends with `gave-up window-closed`, and a plain switch times out. Both name session 1, for which another `KILL` gets `ERR no-such-session`. The ticket says that they carry on without it. This is the open question in NOTES.md.
- **A killed transaction may commit, and nobody is told.** With its `COMMIT` running, the client got `BYE killed` and the administrator `OK`. a then answered `OK committed`, and the log only says that the session was killed.
- **A worker that stops reading for 30 s costs everyone their session.** While a wasn't reading, 12 clients each sent 1 MB. After 30 s, another client got `BYE worker-lost` in its transaction.
- **The limit on open files also limits the clients.** With a hard limit of 1,024, only 234 were welcomed, on a machine with 24 GB. The log explains it, but NOTES.md only gives the limit by memory.

These can hurt too, and were accepted in the ticket at d0483db, so they need no new answer. Each still happens:
- A commit that the old worker reports after a switch only shows in `STATUS`, and a worker that returns with a lower position serves clients.
- A setting that was undone by a savepoint is replayed, if the worker allows that, and a statement is prepared under the latest settings.
- Losing the old worker during the replay ends every session, and then neither `SWITCH` nor `START` can choose the other.

### What else I tried, and found right
- 60 clients and three administrators at random for a minute, against model databases: 465,000 requests, 86 switches, over 130 back-outs and 1,752 kills. No query ran twice, nothing committed on a worker that was behind, every setup matched in content and order, no other session ended, and no pause ran 50 ms over.
- 3,500 sessions with 10 settings each switched in 224 ms. Killing them all during a plan took 0.3 s, and it then switched.
- 1 MB settings, requests and replies on a full relay with `STET_MEMORY=128MB`, with slow readers killed. An administrator and a worker could still sign in when the clients had reached the limit on files.
- A pause of 142 s, a frame that took a minute to arrive, and a worker silent for 140 s partway through a frame.
- The largest limits and windows, odd numbers after `KILL`, a `KILL` line cut short, commands sent together by an administrator who then stops sending, and payloads that look like frames or HTTP.
- SIGTERM in a pause. A reply that came 9 s later was delivered, and one at 9.6 s wasn't.
