# Reviews

## 2027-01-07, at f6fbeac

One bug, seen on the built server.

### Bug: resending unanswered reports as README.md says can lose a chain in flight

README.md lets a backend send without waiting, and says that after `unconfirmed` or no reply it should "repeat them all in order".

**Input.** `OPEN q 2` and `POP q 0 0`, both confirmed. Send the seven reports below without waiting. Kill the server once it has run them, and take none of the replies. Start it again: `RECOVER q` gives `OK 2`, `0 1`, `1 4`, which is right. Then repeat the seven in order.

| Report | Reply when repeated |
|-|-|
| `USED q 0` | `OK` |
| `POP q 0 1` | `ERR too_far` |
| `POP q 1 2` | `ERR head_in_flight` |
| `USED q 1` | `OK` |
| `POP q 1 3` | `OK` |
| `USED q 1` | `OK` |
| `POP q 1 4` | `OK` |

**Right answer.** `RECOVER q` still gives `OK 2`, `0 1`, `1 4`. The backend popped head 0 at index 1 and never completed it, and the heads in flight are those popped minus those used (SPEC.md, and rule 1 in NOTES.md). It popped each next index with a free head, and did just what README.md told it to.

**What the program did.** `RECOVER q` gives `OK 1`, `1 4`, so a replacement would never resubmit head 0. The `too_far` is the only sign, and sending `POP q 0 1` once more gets it again.

It isn't only small rings. In a queue of 256, I had one slow chain and 299 quick ones after it, in 599 unanswered reports. The slow chain was lost the same way, and once the last quick one completed, `DROP` removed the queue.

### For the owner to decide

README.md or NOTES.md names each of these gaps. I tried them, and each could hurt a user.

1. **A duplicate `USED` loses a chain without warning.** After `POP f 0 1`, `USED f 0` and `POP f 0 2`, a second copy of that `USED` gets `OK`, and `RECOVER f` gives `OK 0`. Likewise a late duplicate `POP` brings a finished chain back.
2. **A log cut short after a kill loses confirmed work.** I cut off a confirmed `TAKE` and `POP`. The server started with no warning, the chain was gone, the old backend could report again, and token 1 was given out twice. Cutting off a `DROP` brought its queue back. One flipped bit in the last record also loses it, with a line in the log. After a clean stop, both kinds of damage are refused.
3. **A late pop on a drained queue moves the furthest index back.** After `POP d 0 11`, `USED d 0` and `POP d 1 10`, `TAKE d` gives the furthest index as 10. A replacement that resumes at 11 runs a finished chain again. README.md's limit on resuming only mentions missing a chain. A drained queue of 8 also took a jump from 1 to 40000.
4. **Removed queues' tokens use up memory for good.** Under a limit of 16 MB, I took and removed 88,450 queues with names of 64 letters. Even after a restart, there was then room for only about 1,300 chains. No command frees that memory.
5. **A new disk that reuses a taken name is told to stop.** After `TAKE o`, `DROP o` and `OPEN o 16`, `POP o 0 0` gets `not_owner`. This is the open question in NOTES.md.
6. **A stray `TAKE` or `DROP` stops a live backend,** with `not_owner` or `no_queue`. And after `DROP` and `OPEN`, the old disk's backend can put its chains in the new disk's queue, until there's a `TAKE`.
7. **Clients that don't read stop everyone's new work.** 500 of them took 380 MB under a limit of 64 MB, and an `OPEN` got `no_memory` until they left.
8. **Old data can hide the furthest index.** A queue that drained at index 0, in a checkpoint of the first or second version, gives `none`. A replacement that then starts at 0 runs that chain again.

### What else I tried, and found right

- 1.5 million random requests of every kind against a separate model, with sizes from 1 to 32768, odd names, and 150 kills and clean stops. The counts of log lines matched too.
- Odd words and numbers, the 256-byte edge, an unfinished line, HTTP, and the server's own replies as input.
- 16 clients opening, taking and removing queues through 30 kills, SIGTERM under load, and 1,000 clients with only 1,024 open files.
- Data files that were cut, emptied, removed or had a bit flipped, a linked folder, a folder replaced while in use, a second server, and removals at a limit on file size.
- `DROP` and restarts with memory full, under limits from 16 to 136 MB, with up to a million kept tokens.
- Data written by builds of all three earlier versions, after a kill and after a stop, and going back to those builds.
- Speed with 10,000 queues, and with a full queue popped in reverse. Nothing took a second.

I didn't try a power failure or a failing sync on the built server.

## 2027-01-07, at c9d1ef8

A second look at the same code, where the first didn't go: slow and failing disks, power failures, the largest state, and many backends arriving at once. One new bug, seen on the built server. The bug and the eight gaps above are still open.

### Bug: a busy server takes minutes to answer backends that reconnect, and some never get in

**Input.** Open `q0` to `q999` with the size 256, kill the server and start it again. Then 1,000 backends connect at once, and each sends `TAKE` for its own queue. Once a backend has its reply, it gets to work: it sends 256 `POP`s and their 256 `USED`s, waits for the replies, and repeats. The disk is healthy, and no fault is injected.

**Right answer.** Every `TAKE` is answered within a few seconds. Recovering after a crash is what the server is for, and NOTES.md only has clients wait when 1,000 are connected already. The server isn't too busy to answer: with all 1,000 at work, each gets its 512 replies in 0.9 s.

**What the program did.** Half of the backends waited over 37 s, and the last waited 189 s. If the same backends are connected beforehand, every `TAKE` is answered in 0.2 s. It doesn't need that much load:

| Backends | Chains in a batch | Last `TAKE` answered after | A batch takes, with all at work |
|-|-|-|-|
| 1,000 | 256 | 189 s | 0.9 s |
| 1,000 | 32 | 26 s | 0.1 s |
| 500 | 128 | 29 s | 0.3 s |
| 300 | 128 | 10 s | 0.2 s |
| 1,000, with 10 ms added to each sync | 1 | 14 s | 0.04 s |

With 200 ms added to each sync, just one busy client kept the last of 990 newcomers waiting for 200 s.

**With a timeout, it doesn't clear.** I ran the 500 again, and had each backend hang up after about 10 s without a reply and send `TAKE` on a new connection, as README.md allows. 351 got in during the first 12 s. None of the other 149 got a reply in the rest of the three minutes, while those inside had each batch answered in 0.2 s.

### For the owner to decide

These go on from the list above. Each lies just outside a limit that README.md gives.

9. **Resuming at `furthest` + 1 can skip a chain even if pops were reported in order.** After `POP q 0 10`, I had one write to the disk fail, and `POP q 1 11` and `POP q 2 12` got `not_saved`. A second later, `POP q 3 13` got `OK`. `TAKE q` then gave `OK 2 1 13`, `0 10`, `3 13`. If the backend dies before it repeats those two, its replacement resumes at 14 and never runs them. `no_memory` leaves such a hole too. README.md doesn't tell a backend to hold its later pops after a refusal, and one that sends without waiting can't.
10. **If every sync fails, the server doesn't start,** even after a clean stop. It exits with 1 and "it can't be saved now". README.md only says that a recovery gets `unconfirmed` while the disk can't sync. Nothing was lost.

### What else I tried, and found right

Disk errors and delays were put into the built server's system calls with strace.

- 600 runs with failing writes, syncs and truncations, each with four faulty starts and a healthy one, against a separate model. Of 45,000 replies, 4,200 were `not_saved` or `unconfirmed`. Nothing confirmed was lost, and nothing refused took effect.
- 60 runs with syncs or truncations failing around a checkpoint, and a kill or a stop after it.
- 2,760 data folders such as a power failure could leave, rebuilt from traces of the server's writes and syncs, with unsynced writes dropped, cut short or torn by sector. They cover checkpoints, stops and restarts. Each opened, with everything that had been confirmed. No real power was cut.
- A sync that hangs for 100 s, a write that hangs for 70 s, a disk that fails and then heals, and a start on a full disk.
- The largest state: 10,000 full queues of 32768, which is 328 million chains in 8 GB. The counts were right after two kills and a stop. A start took 13 to 25 s, and no queue took over 5 s to fill, checkpoints included.
- Odd values of `--data` and `--listen`, SIGINT, and quotes and backslashes in logged names.
