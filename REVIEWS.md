# Reviews

## 2027-01-07, at f6fbeac

One bug, seen on the built server.

### Bug: resending unanswered reports as README.md says can lose a chain in flight

README.md lets a backend send without waiting, and says that after `unconfirmed` or no reply it should "repeat them all in order".

**Input.** `OPEN q 2` and `POP q 0 0`, both confirmed. Send the seven reports below without waiting. Kill the server once it has run them, and take none of the replies. Start it again: `RECOVER q` gives `OK 2`, `0 1`, `1 4`, which is right. Then repeat the seven in order.

| Report | Reply when repeated |
|-|-|
| `USED q 0` | `OK` |
| `POP q 0 1` | `ERR too_far` |
| `POP q 1 2` | `ERR head_in_flight` |
| `USED q 1` | `OK` |
| `POP q 1 3` | `OK` |
| `USED q 1` | `OK` |
| `POP q 1 4` | `OK` |

**Right answer.** `RECOVER q` still gives `OK 2`, `0 1`, `1 4`. The backend popped head 0 at index 1 and never completed it, and the heads in flight are those popped minus those used (SPEC.md, and rule 1 in NOTES.md). It popped each next index with a free head, and did just what README.md told it to.

**What the program did.** `RECOVER q` gives `OK 1`, `1 4`, so a replacement would never resubmit head 0. The `too_far` is the only sign, and sending `POP q 0 1` once more gets it again.

It isn't only small rings. In a queue of 256, I had one slow chain and 299 quick ones after it, in 599 unanswered reports. The slow chain was lost the same way, and once the last quick one completed, `DROP` removed the queue.

### For the owner to decide

README.md or NOTES.md names each of these gaps. I tried them, and each could hurt a user.

1. **A duplicate `USED` loses a chain without warning.** After `POP f 0 1`, `USED f 0` and `POP f 0 2`, a second copy of that `USED` gets `OK`, and `RECOVER f` gives `OK 0`. Likewise a late duplicate `POP` brings a finished chain back.
2. **A log cut short after a kill loses confirmed work.** I cut off a confirmed `TAKE` and `POP`. The server started with no warning, the chain was gone, the old backend could report again, and token 1 was given out twice. Cutting off a `DROP` brought its queue back. One flipped bit in the last record also loses it, with a line in the log. After a clean stop, both kinds of damage are refused.
3. **A late pop on a drained queue moves the furthest index back.** After `POP d 0 11`, `USED d 0` and `POP d 1 10`, `TAKE d` gives the furthest index as 10. A replacement that resumes at 11 runs a finished chain again. README.md's limit on resuming only mentions missing a chain. A drained queue of 8 also took a jump from 1 to 40000.
4. **Removed queues' tokens use up memory for good.** Under a limit of 16 MB, I took and removed 88,450 queues with names of 64 letters. Even after a restart, there was then room for only about 1,300 chains. No command frees that memory.
5. **A new disk that reuses a taken name is told to stop.** After `TAKE o`, `DROP o` and `OPEN o 16`, `POP o 0 0` gets `not_owner`. This is the open question in NOTES.md.
6. **A stray `TAKE` or `DROP` stops a live backend,** with `not_owner` or `no_queue`. And after `DROP` and `OPEN`, the old disk's backend can put its chains in the new disk's queue, until there's a `TAKE`.
7. **Clients that don't read stop everyone's new work.** 500 of them took 380 MB under a limit of 64 MB, and an `OPEN` got `no_memory` until they left.
8. **Old data can hide the furthest index.** A queue that drained at index 0, in a checkpoint of the first or second version, gives `none`. A replacement that then starts at 0 runs that chain again.

### What else I tried, and found right

- 1.5 million random requests of every kind against a separate model, with sizes from 1 to 32768, odd names, and 150 kills and clean stops. The counts of log lines matched too.
- Odd words and numbers, the 256-byte edge, an unfinished line, HTTP, and the server's own replies as input.
- 16 clients opening, taking and removing queues through 30 kills, SIGTERM under load, and 1,000 clients with only 1,024 open files.
- Data files that were cut, emptied, removed or had a bit flipped, a linked folder, a folder replaced while in use, a second server, and removals at a limit on file size.
- `DROP` and restarts with memory full, under limits from 16 to 136 MB, with up to a million kept tokens.
- Data written by builds of all three earlier versions, after a kill and after a stop, and going back to those builds.
- Speed with 10,000 queues, and with a full queue popped in reverse. Nothing took a second.

I didn't try a power failure or a failing sync on the built server.
