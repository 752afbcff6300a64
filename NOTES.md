# Notes

## Open questions about the spec
- **What is the protocol?** The spec only says that it's simple and framed, so this project defines one. The relay doesn't parse SQL. A worker says in each reply whether a transaction is open, and settings and statements have requests of their own.
- **Which worker serves after the relay restarts?** The relay saves nothing, and a flag that named a worker would send clients back to the old one after a switch. So it serves nobody until the administrator names one with `START`.
- **May the relay switch away from a worker that has gone?** It can't learn that worker's last committed position, so it refuses. To fail over anyway, restart the relay and `START` the other worker.
- **Are named statements undone by a rollback?** No, as in PostgreSQL.

## Rules that must always hold
1. My transaction runs on one server from start to end.
2. No request of mine is sent twice, even if its server is lost before it answers.
3. A setting that I rolled back never comes back.
4. The new server gets my session only after it has reported reaching the old one's last committed position.
5. After a switch I have the settings and statements that I had before, and nothing else is replayed.
6. A pause ends by its time limit. If it backs out, I carry on where I was, and the administrator is told who held it up.
