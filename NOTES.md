# Notes

## Rules that must always hold
1. **Popped minus used.** The heads in flight are exactly those that were popped and not yet used, so no takeover or removal loses a chain. `RECOVER` and `TAKE` list just those, in available-index order, however many wraps lie between them.
2. **Distance.** While a queue has chains in flight, no new pop gets in from more than its size from the furthest index. The age of those chains doesn't count, so a backend that pops each next index with a free head is never told `too_far` or `index_in_flight`.
3. **Size.** No more chains than a queue's size are ever in flight.
4. **A refused request changes nothing.** A completion for a head that isn't in flight is always refused, and a line that a dying backend didn't finish is never taken for a report.
5. **Sync first.** Nothing is confirmed before it's synced, so no restart, crash or power failure undoes what a backend was told.
6. **Shut out for good.** Once a takeover is confirmed, no earlier backend's report ever changes that queue again, even if it's removed and opened again. No token is ever confirmed twice.
7. **Gone until it's opened.** Once a removal is confirmed, only an `OPEN` brings the queue back, with no chains and no furthest index.
8. **Repeating is safe.** A backend that repeats its reports as README.md says ends with exactly the chains that it popped and hasn't completed, whichever reports had taken effect.
9. **No pop gets past a refused one.** If a backend reports its pops in order on one connection, a replacement that resumes after the furthest index skips no chain, whatever the disk or memory refused.
10. **Newcomers get in.** Below 1,000 connections, a new one waits about as long as a request on an old one, however busy the server is. A stream of new ones doesn't stall those that are in.
11. **Old data opens.** Data that any earlier version wrote opens with the same chains, in the same order, with the same furthest index and tokens, as far as it recorded them.

## Other rules
- A size needn't be a power of two. It stops at 32768, as in virtio, because beyond that the order of two 16-bit indexes is ambiguous.
- A head over 65535 is a malformed word, so it gets `bad_head` ahead of `no_queue` and `not_owner`. Any number may have leading zeros.
- Repeating the pop of a chain in flight, with the same head and index, gets `OK` and changes nothing, however old the chain is. Without the queue's latest token, it gets `not_owner`.
- When a refused pop comes again, any reply but `not_saved` or `no_memory` lets later pops in, even `not_owner`. If it gets the other of those two, later pops get the newer one. A `TAKE` or a `DROP` that's refused lets none in.
- A queue gives memory back each time it drains to a quarter of its peak.
- A client that the server has hung up on counts toward the 1,000 until it closes too, for up to 2 s.
- A client that falls behind in reading has its later requests held back, and they're dropped if it disconnects.
- A shutdown finishes the requests that it has begun, and gives clients half a second to take the replies.
- Every recovery, takeover and removal is logged. A recovery's line has the queue, the count of its heads, and the first 128 of them. A takeover's has the token too, and a removal's has just the queue. If one of them is refused, its line has the queue and the reason.
- Each refused completion is logged once, and so is each pop that gets `not_owner`. Such a line has the queue, the head, the reason and any token sent. No other refused pop is logged.
- A line that doesn't parse isn't logged, even if it's a `USED`, a `TAKE` or a `DROP`.
- A request is logged as it's run, before the sync. So if a crash undoes a takeover that wasn't confirmed, its token appears in the log again for the next one. A removal that's undone that way has its line too.
