# Notes

## Open questions about the spec
- **What is the protocol?** The spec only says that it's simple and framed, so this project defines one. The relay doesn't parse SQL. A worker says in each reply whether a transaction is open, and settings and statements have requests of their own.
- **Which worker serves after the relay restarts?** The relay saves nothing, and a flag that named a worker would send clients back to the old one after a switch. So it serves nobody until the administrator names one with `START`.
- **May the relay switch away from a worker that has gone?** It can't learn that worker's last committed position, so it refuses. To fail over anyway, restart the relay and `START` the other worker.
- **Are named statements undone by a rollback?** No, as in PostgreSQL.

## Rules that must always hold
1. My transaction runs on one server from start to end.
2. No request of mine is sent twice, even if its server is lost before it answers.
3. A setting that I rolled back never comes back.
4. The new server gets my session only after it has reported reaching the old one's last committed position.
5. After a switch I have the settings and statements that I had before, and nothing else is replayed.
6. A pause ends by its time limit. If it backs out, I carry on where I was, and the administrator is told who held it up.

## Other rules
- A switch moves every session or none. It backs out if either worker disconnects, or if the new one refuses any part of a replay.
- A switch goes on if its administrator disconnects, and its verdict is logged.
- A client that connects during a pause waits for its `WELCOME`.
- A replay sends settings before statements, each in no particular order.
- A client that closes its sending side has left. Its held request is dropped, and one that's running still holds up a switch.
- If the active worker disconnects, its sessions get `BYE worker-lost`, and a request with no reply may or may not have run. The worker is active again when it dials back in.
- A malformed or oversized frame ends its connection, even a worker's. So does a worker's taking over 30 s to read 64 KB.
- A second worker with a connected worker's name is refused.
- A session may have 4,096 settings of 16 MiB in all, and as many statements. Past that, or when memory is short, a `SET` or a `PREPARE` gets `ERR` with the payload `setup-full`, and its transaction stays open.
- The relay takes about one client for each 6 MB of its memory limit (`STET_MEMORY`, or else the machine's), and tells the rest `BYE full`. All the setups share 70% of that limit, less 8 MB and 2.25 MB for each session. Once they've filled it, a new client is told `BYE full` too.
- A peer may be silent for 30 s before it signs in, and for any time between messages after that. A client that stalls for 30 s partway through a frame is disconnected.
- SIGTERM gives running requests up to 10 s to be answered, and no other request is sent, not even a `COMMIT`. Open transactions are then rolled back. A switch backs out at once as `shutting-down`, and the requests that it held are dropped.
