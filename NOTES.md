# Notes

## Open questions about the spec
- Is it enough to tell two more kinds of backend to start again with `TAKE`? The ticket on recoveries gives one rule for repeating reports, and keeps the server's answers. That rule alone can still lose a chain if the first copies are waiting on an abandoned connection, or if skipped indexes spread the unconfirmed pops over more than half a lap. In a queue of 20000, say, a repeated pop at 0 looks ahead of 50000. The server can't tell either from a new report, so README.md gives both as limits.

## Rules that must always hold
1. The heads in flight are exactly those that were popped and not yet used.
2. A recovering backend gets them in available-index order, however many wraps lie between them. That's the order that the indexes would have if they never wrapped.
3. The distance rule compares the index reported with the furthest popped since the queue was last empty. The age of the chains in flight doesn't count.
   - An index that's 1 to `size` ahead of the furthest, modulo 65536, is in range, and becomes the furthest. One that's 0 to `size` behind is in range as a late pop, and moves nothing. Any other gets `too_far`. An empty queue takes any index.
   - In a queue of 32768, an index exactly 32768 from the furthest counts as ahead.
   - A chain may stay in flight while the indexes go round any number of times. Recoveries show 16-bit indexes, so one index may appear twice.
   - `index_in_flight` is only for a chain at that index on the same lap.
   - Repeating the pop of a chain in flight, with the same head and index, gets `OK` and changes nothing, however old the chain is. That head with another index gets `head_in_flight`.
   - All of this survives restarts, kills and checkpoints. Data that the first version wrote opens with the same chains, in the same order, with the same furthest index.
4. A completion for a head that isn't in flight is rejected, and a refused request changes nothing.
5. Nothing is confirmed before it's synced, so no crash or power failure undoes what a backend was told.
6. A line that a dying backend didn't finish is never taken for a report.
7. A backend that pops each next index with a free head is never told `too_far` or `index_in_flight`, however long any of its chains takes.
8. No more chains than a queue's size are ever in flight.
9. Once a takeover is confirmed, no earlier backend's report ever changes that queue again, whatever crashes in between.
   - A queue that has been taken accepts reports only with its latest token, and one that never has accepts them only without a token. Any other report gets `not_owner`, even a repeat of a pop that's in flight.
   - Malformed words are refused first, from left to right. Then comes `no_queue`, then `not_owner`, and then the other reasons.
   - Only `TAKE` changes who has a queue. A token belongs to no connection, and never expires.
   - So a queue that's removed and opened again has the same latest token as before, or none if it was never taken.
10. No token is ever confirmed twice. Tokens count 1, 2, 3 across the whole server, and a refused `TAKE` uses none. Removing a queue doesn't take the count back.
11. A takeover lists exactly the heads popped and not used at that moment, in available-index order. It changes no chain and no furthest index.
    - It also gives the furthest index, which a drained queue keeps, or `none` if the queue hasn't been popped since it was opened.
    - Who has each queue, the count of tokens and that furthest index survive restarts, kills and checkpoints.
    - Data from the first two versions opens with no queue taken. Where it can't tell a queue never popped from one that drained at index 0, the furthest index is `none`.
12. Removing a queue never loses a chain in flight, in that queue or any other. `DROP` needs no token, and removes any queue that has none in flight. One that has any gets `not_empty`.
13. Once a removal is confirmed, the queue stays gone until it's opened again, through restarts, kills and checkpoints.
    - Meanwhile it isn't in `LIST` and doesn't count toward the 10,000, and any request for it but `OPEN` gets `no_queue`.
    - It can be opened with any size, and then has no chains, and no furthest index until its next pop.
14. A backend that repeats its reports as README.md says ends with exactly the chains that it popped and hasn't completed, whichever reports had taken effect.
15. Below 1,000 connections, other clients' work never keeps a new one out. A new connection waits about as long as a request on an old one, and a stream of new ones doesn't stall those that are in.
16. If a backend reports its pops in order on one connection, as README.md says, a replacement that resumes after the furthest index skips no chain, whatever the disk or memory refused.
    - Once a `POP` gets `not_saved` or `no_memory`, each later pop on that connection that would add a chain to that queue gets the same reply, and changes nothing. Every other reason for refusing a pop comes first.
    - That lasts until the first refused pop comes again on that connection, with the same head and index, or the queue is taken or removed. If that pop again gets either reply, it goes on.
    - Other requests, queues and connections aren't affected.

## Other rules
- A size needn't be a power of two. It stops at 32768, as in virtio, because beyond that the order of two 16-bit indexes is ambiguous.
- Indexes may skip, and pops may be reported out of order. The furthest index stays where it is when its chain completes.
- When a refused pop comes again, any reply but `not_saved` or `no_memory` lets later pops in, even `not_owner`. If it gets the other of those two, later pops get the newer one. A `TAKE` or a `DROP` that's refused lets none in.
- `RECOVER` only reads, and shuts nobody out. Its heads stay in flight until they're used. A queue belongs to no connection, so until the next `TAKE`, reports are accepted from a backend that was wrongly taken for dead, and from an abandoned connection.
- `USED` names only a head, so it completes whichever chain has that head when it arrives.
- A queue gets another size only by being removed and opened again. A drained one takes any index, so a ring that was reset can keep its name.
- Clients that don't read share no limit on memory. They're trusted, and are disconnected after a minute.
- Listings and refusals wait for the sync too. So while the disk can't sync, a recovery gets `ERR unconfirmed`. That includes a start after a crash that left a record unsynced, if there's no room to copy the log.
- When memory is short, completions, takeovers and removals are still accepted. A queue gives memory back each time it drains to a quarter of its peak.
- After a kill or a power failure, a log whose end has been cut off looks like an unfinished write. The server starts without those records, even if they were confirmed, and that goes for takeovers, their tokens and removals too. After a clean stop, it's refused as damaged.
- At most 1,000 clients are connected at once, and others wait. One that the server has hung up on counts until it closes too, for up to 2 s. One that's silent for 10 minutes, or takes none of its replies for a minute, is disconnected. That doesn't affect its queues.
- A client that falls behind in reading has its later requests held back, and they're dropped if it disconnects.
- A shutdown finishes the requests that it has begun, and gives clients half a second to take the replies.
- A head over 65535 is a malformed word, so it gets `bad_head` ahead of `no_queue` and `not_owner`. A token may have leading zeros, as any number may.
- A line that doesn't parse isn't logged, even if it's a `USED`, a `TAKE` or a `DROP`.
- A recovery's log line has the count of its heads, and the first 128 of them. A takeover's has the token too. A refused one's has the queue and the reason.
- A removal's log line has the queue, and a refused one's has the reason too.
- Each `not_owner` is logged once, as a rejected pop or a rejected completion. Such a line has the queue, the head, the reason and any token sent. No other refused pop is logged.
- A request is logged as it's run, before the sync. So if a crash undoes a takeover that wasn't confirmed, its token appears in the log again for the next one. A removal that's undone that way has its line too.
