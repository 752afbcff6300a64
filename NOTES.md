# Notes

## Open questions
None.

## Rules that must always hold
1. My transaction runs on one server from start to end.
2. No request of mine is sent twice, even if its server is lost before it answers.
3. A setting that I rolled back never comes back.
4. The new server gets my session only after it has reported reaching the old one's last committed position.
5. After a switch I have the settings and statements that I had before, and nothing else is replayed.
6. A pause ends by its time limit. If it backs out, I carry on where I was, and the administrator is told who held it up.
7. After a switch, my settings have been applied in the order in which I last set them.
8. The size of someone else's reply never costs me my session.
9. Once `DROP` has answered `OK`, nothing from the dropped connection counts, and its closing doesn't disturb its replacement.
10. A plan holds my requests only in a pause, and begins one only straight after a quick trial, with no session overdue.
11. A trial never stands in for a pause's own mark, and nor does a late answer to one.
12. A plan pauses three times at most, and is over by the end of its window.
13. `KILL` ends only the session that was named. Every other keeps its connection, its transaction and its setup.
14. A request that a pause was holding for a killed session is never sent to any worker.
15. The relay never kills a session by itself, and killing one never backs a switch out.
16. The relay never ends my session because my worker is slow.
17. If a pause runs out of time or meets SIGTERM, I'm told which sessions held it up.
18. A killed client that reads on gets its replies whole and in order, and then `BYE killed`.

## Other rules
- A switch moves every session or none. It backs out if either worker disconnects, or if the new one refuses any part of a replay.
- Losing the old worker ends every session, even after its mark and with the new one caught up.
- There's no switch away from a worker that has gone. To fail over anyway, restart the relay and `START` the other worker.
- A commit that the old worker reports after a switch only shows in `STATUS`, and the new worker may never get it.
- A late `ENDED` about an abandoned replay can back the next switch out, naming that session. Trying again works.
- A switch or a plan goes on if its administrator disconnects. Its verdict is logged, and so is each of a plan's pauses, but without their details.
- A session's age counts from when the relay queues the request for its worker, so time spent held in a pause isn't part of it. A session that's waiting for its worker to answer `OPEN` is busy too.
- A trial has no time limit of its own. One that a worker never answers lasts until the plan gives up.
- During a plan, even a `SWITCH` to an unknown worker gets `ERR switch-in-progress`.
- When a plan gives up, the new worker's position is the latest that it has reported on its connection, even before the trial. So a worker that hasn't answered `REACH` may be said to have `reached 50 of 40`.
- If a killed session has a request running, its client gets `BYE killed` and its worker gets `CLOSE` at once. The reply is thrown away, and nobody is told whether the request committed.
- A switch or a plan waits for a killed session's running request, even if that costs the window, but only if it can commit. `COMMIT`, `QUERY` and `EXECUTE` can, since the relay doesn't read SQL, and so can `SET`, `RESET`, `PREPARE` and `DEALLOCATE` outside a transaction.
- While such a request is waited for, its session is busy, and is named in `STATUS` and in answers as it was before. But it isn't counted in `OK sessions`, and another `KILL` gets `ERR no-such-session`.
- A killed client gets every reply that had wholly reached the relay before the `KILL`. If it's slow to read those, its `BYE` waits behind them, but nothing else does. Whatever it sent ahead is thrown away, even a bad frame.
- A client whose session has ended keeps its connection, and its place, until its system has taken its last replies and its `BYE`, it closes, or it stalls for 60 s. After SIGTERM, or a frame that's too long or has stalled, it's only waited for until it has been silent for 2 s.
- `KILL` takes digits only, with no sign. A number that's too large to be a session's gets `ERR no-such-session`.
- Only a timeout gives `parked-late` lines. After `CANCEL` or SIGTERM, just the sessions that are holding the pause up at that moment are named.
- A client that connects during a pause waits for its `WELCOME`.
- A replay sends each setting once, in the order in which they were last set. Setting a name again puts it last, even with the same value, unless that's refused or rolled back.
- Statements follow the settings, in no particular order. So each is prepared under the latest settings, and not those that it was written for.
- A client that closes its sending side has left. Its held request is dropped, and one that's running gets no reply, though it may commit and still holds up a switch.
- A client's close may go unnoticed behind unread input, so its held request may run.
- A client that left keeps its place until its running request is answered.
- If the active worker disconnects, its sessions get `BYE worker-lost`, and a request with no reply may or may not have run. The worker is active again as soon as it dials back in, even with a lower position than it left with.
- A malformed or oversized frame ends its connection, even a worker's, unless it's a reply whose only fault is the size of its payload.
- A worker's other replies wait behind a large or oversized one, for as long as it takes to arrive.
- A worker that's far behind in reading may miss a `REACH`, if another comes straight after it.
- A second worker with a connected worker's name is refused. A hung one keeps its name until `DROP`.
- A dropped worker gets no `BYE` if it had been sent only part of a frame, or has no room for one within 1 s. It may still run the requests that it had been sent.
- A session may have 4,096 settings of 16 MiB in all, and as many statements. Past that, or when memory is short, a `SET` or a `PREPARE` gets `ERR` with the payload `setup-full`, and its transaction stays open.
- No command can name a worker whose name has a space.
- The limit on open files also limits the clients. The log says when it does.
- The relay takes about one client for each 6 MB of its memory limit (`STET_MEMORY`, or else the machine's), and tells the rest `BYE full`. All the setups share 70% of that limit, less 8 MB and 2.25 MB for each session. There's no quota, so one user's can fill it. Then a new client is told `BYE full` too.
- A peer may be silent for 30 s before it signs in, and for any time between messages after that. A client that stalls for 30 s partway through a frame, or for 60 s in reading a reply, is disconnected.
- SIGTERM gives running requests up to 10 s to be answered, and no other request is sent, not even a `COMMIT`. Open transactions are then rolled back. A switch backs out at once as `shutting-down`, and the requests that it held are dropped. A plan that's outside a pause gives up at once.
