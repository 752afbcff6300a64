# Notes

## Rules that must always hold
1. My transaction runs on one server from start to end.
2. No request of mine is sent twice, even if its server is lost before it answers.
3. A setting that I rolled back never comes back.
4. The new server gets my session only after it has reported reaching the old one's last committed position.
5. After a switch I have the settings and statements that I had before, with the settings applied in the order in which I last set them. Nothing else is replayed.
6. A pause ends by its time limit. If it backs out, the administrator is told which sessions held it up, even at SIGTERM, and I carry on where I was unless the relay is stopping or my worker is lost.
7. The size of someone else's reply never costs me my session.
8. The relay never ends my session because my worker is slow.
9. Once `DROP` has answered `OK`, nothing from the dropped connection counts, and its closing doesn't disturb its replacement.
10. A plan holds my requests only in a pause, and begins one only straight after a quick trial, with no session overdue.
11. A trial never stands in for a pause's own mark, and nor does a late answer to one.
12. A plan pauses three times at most, and is over by the end of its window.
13. The relay only kills the session that a `KILL` names. Every other keeps its connection, its transaction and its setup, and no switch backs out because of it.
14. If my session is killed, a request that a pause was holding for it is never sent to any worker. If I read on, I get my replies whole and in order, and then `BYE killed`.

## Other rules

### Switches
- A switch moves every session or none. It backs out if either worker disconnects, or if the new one refuses any part of a replay.
- A client that connects during a pause waits for its `WELCOME`.
- Only a timeout gives `parked-late` lines. After `CANCEL` or SIGTERM, just the sessions that are holding the pause up at that moment are named.
- A switch or a plan goes on if its administrator disconnects. Its verdict is logged, and so is each of a plan's pauses, but without their details.
- A commit that the old worker reports after a switch only shows in `STATUS`, and the new worker may never get it.

### Replays
- A replay sends each setting once. Setting a name again puts it last, even with the same value, unless that's refused or rolled back.
- Statements follow the settings, in no particular order. So each is prepared under the latest settings, and not those that it was written for.
- A late `ENDED` about an abandoned replay can back the next switch out, naming that session. Trying again works.

### Plans
- A session's age counts from when the relay queues the request for its worker, so time spent held in a pause isn't part of it. A session that's waiting for its worker to answer `OPEN` is busy too.
- A trial has no time limit of its own. One that a worker never answers lasts until the plan gives up.
- When a plan gives up, the new worker's position is the latest that it has reported on its connection, even before the trial. So a worker that hasn't answered `REACH` may be said to have `reached 50 of 40`.

### Killed sessions
- `KILL` takes digits only, with no sign. A number that's too large to be a session's gets `ERR no-such-session`.
- A killed client gets just the replies that had wholly reached the relay before the `KILL`. If it's slow to read those, its `BYE` waits behind them, but nothing else does. Whatever it sent ahead is thrown away, even a bad frame.
- A request that's running delays neither the `BYE` nor the `CLOSE`. Its reply is thrown away, and nobody is told whether it committed.
- `COMMIT`, `QUERY` and `EXECUTE` can commit, since the relay doesn't read SQL, and so can `SET`, `RESET`, `PREPARE` and `DEALLOCATE` outside a transaction. A switch or a plan waits for such a request even if that costs the window. Meanwhile its session is still named in `STATUS` and in answers, but it isn't counted in `OK sessions`, and another `KILL` gets `ERR no-such-session`.

### Clients that leave, or whose sessions end
- A client that closes its sending side has left. Its held request is dropped, unless the close goes unnoticed behind unread input, in which case it may run. One that's running gets no reply, but it may commit, and until it's answered it holds up a switch and keeps the client's place.
- A client whose session has ended keeps its connection, and its place, until its system has taken its last replies and its `BYE`, it closes, or it stalls for 60 s. After SIGTERM, or a frame that's too long or has stalled, it's only waited for until it has been silent for 2 s.

### Workers
- If the active worker disconnects, every session gets `BYE worker-lost`, even after a switch's mark and with the new worker caught up. A request with no reply may or may not have run.
- That worker is active again as soon as it dials back in, even with a lower position than it left with. There's no switch away from it while it's gone. To fail over anyway, restart the relay and `START` the other worker.
- A second worker with a connected worker's name is refused. A hung one keeps its name until `DROP`.
- No command can name a worker whose name has a space.
- A dropped worker gets no `BYE` if it had been sent only part of a frame, or has no room for one within 1 s. It may still run the requests that it had been sent.
- A worker's other replies wait behind a large or oversized one, for as long as it takes to arrive.
- A worker that's far behind in reading may miss a `REACH`, if another comes straight after it.

### Limits
- A malformed or oversized frame ends its connection, even a worker's, unless it's a reply whose only fault is the size of its payload.
- A session may have 4,096 settings of 16 MiB in all, and as many statements. Past that, or when memory is short, a `SET` or a `PREPARE` gets `ERR` with the payload `setup-full`, and its transaction stays open.
- The relay takes about one client for each 6 MB of its memory limit (`STET_MEMORY`, or else the machine's), and tells the rest `BYE full`. All the setups share 70% of that limit, less 8 MB and 2.25 MB for each session. There's no quota, so one user's can fill it. Then a new client is told `BYE full` too.
- The limit on open files also limits the clients. The log says when it does.
- A peer may be silent for 30 s before it signs in, and for any time between messages after that. A client that stalls for 30 s partway through a frame, or for 60 s in reading a reply, is disconnected.

### Shutting down
- SIGTERM gives running requests up to 10 s to be answered, and no other request is sent, not even a `COMMIT`. Open transactions are then rolled back.
- A switch backs out at once as `shutting-down`, and the requests that it held are dropped. A plan that's outside a pause gives up at once.
