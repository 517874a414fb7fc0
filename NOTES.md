# Notes

## Open questions about the spec
- **Which two indexes does the distance rule compare?** The only indexes that a backend reports are available indexes, so we compare those: from the oldest chain in flight to the furthest index popped. This makes "available-index order" well defined across a wrap. It also means that one stalled chain stops its queue's pops `size` indexes later, until it completes, though a virtio ring would carry on. If the spec means available index minus the count of completions, the rule should be loosened, and the order would need a wider counter.
- **Should a recovery shut out the old backend?** The spec doesn't say so, and it doesn't. A queue belongs to no connection, so reports from a backend that was wrongly taken for dead are still accepted. So is a pop that turns up late on an abandoned connection, even after its chain has completed. A late completion is worse: it names only a head, so if that head has been popped again, the new chain drops out of the next recovery. Ruling these out would take a token that each `RECOVER` renews, or the index in `USED`.
- **How is a queue removed or resized?** The spec has no such request, so it can't be. Once nothing is in flight, a queue accepts any index, so a ring that was drained and reset can keep its name.
- **Should clients that don't read share a limit on memory?** Each is held back at about two replies, but there's no limit on their sum, and a reply can be 750 KB. So hundreds of them can go far over the memory limit, and everyone's pops get `no_memory` until they read or are disconnected. A shared limit would make other clients' recoveries wait instead.

## Rules that must always hold
1. The heads in flight are exactly those that were popped and not yet used.
2. A recovering backend gets them in available-index order, even across a wrap from 65535 to 0.
3. No two indexes in flight are further apart than the queue's size. A pop that would break this is refused.
4. A completion for a head that isn't in flight is rejected, and a refused request changes nothing.
5. Nothing is confirmed before it's synced, so no crash or power failure undoes what a backend was told.
6. A line that a dying backend didn't finish is never taken for a report.

## Other rules
- A size needn't be a power of two. It stops at 32768, as in virtio, because beyond that the order of two 16-bit indexes is ambiguous.
- Indexes may skip, and pops may be reported out of order. A late one has to be within the size of the furthest index popped since the queue was last empty, even if that chain has completed.
- If an index could be either exactly 32768 ahead or behind, it counts as ahead where that fits.
- A recovery changes nothing. Its heads stay in flight until they're used.
- Listings and refusals wait for the sync too. So while the disk can't sync, a recovery gets `ERR unconfirmed`. That includes a start after a crash that left a record unsynced, if there's no room to copy the log.
- When memory is short, completions are still accepted. A queue gives memory back each time it drains to a quarter of its peak.
- After a kill or a power failure, a log whose end has been cut off looks like an unfinished write. The server starts without those records, even if they were confirmed. After a clean stop, it's refused as damaged.
- At most 1,000 clients are connected at once, and others wait. One that's silent for 10 minutes, or takes none of its replies for a minute, is disconnected. That doesn't affect its queues.
- A client that falls behind in reading has its later requests held back, and they're dropped if it disconnects.
- A shutdown finishes the requests that it has begun, and gives clients half a second to take the replies.
- A `USED` line that doesn't parse, such as one with a head over 65535, isn't logged as a rejected completion.
- A recovery's log line has the count of its heads, and the first 128 of them.
