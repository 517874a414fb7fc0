# Inflight chain journal

This TCP server remembers which requests a storage backend has begun and not finished, so that a replacement can finish them if the backend dies.

A backend takes its work from a ring, as in virtio, and each ring is a *queue* here. Each request in the ring is a *chain* of descriptors, and is known by its *head*, which is the number of its first descriptor. Its *available index* is its place in the order of arrival, and wraps to 0 after 65535. The backend *pops* a chain when it begins work on it, and marks it *used* when it has completed it. In between, the chain is *in flight*. After that, its head may be given to a new chain.

The backend reports each pop and each completion, and the server confirms a report only once it's synced to disk. After a crash of either one, the server lists the chains that are still in flight, in available-index order.

## Running it

Run these lines in one bash shell. They start the server, and then act as a backend that pops three chains and completes one. Each request gets `OK`.

    stet build
    data=$(mktemp -d)
    tmp/main --listen 127.0.0.1:7000 --data "$data" & sleep 1
    exec 3<> /dev/tcp/127.0.0.1/7000
    printf '%s\n' 'OPEN disk 8' 'POP disk 5 40' 'POP disk 2 41' 'POP disk 7 42' 'USED disk 2' >&3
    head -n 5 <&3

Now the server crashes and starts again, and a replacement backend takes the queue over.

    kill -9 $!; wait $!
    tmp/main --listen 127.0.0.1:7000 --data "$data" & sleep 1
    exec 3<> /dev/tcp/127.0.0.1/7000
    echo 'TAKE disk' >&3
    head -n 3 <&3

The reply says that two chains are in flight, that the replacement's token is 1, and that the furthest index popped is 42. Then it gives each chain's head and index.

    OK 2 1 42
    5 40
    7 42

The replacement completes one of those chains and resumes at index 43, and both reports get `OK`. The last report has no token, as if the old backend had woken up, so it gets `ERR not_owner`.

    printf '%s\n' 'USED disk 5 1' 'POP disk 5 43 1' 'USED disk 7' >&3
    head -n 3 <&3
    kill $!

The data folder is `data` by default. The server logs recoveries, takeovers, removals, rejected completions and each `not_owner` to standard error. SIGTERM or SIGINT stops it cleanly. It exits with 2 for a bad option, 3 if the data is in use, 4 if the data is damaged, and 1 for any other failure.

## The protocol

A request is one line of words. Requests may be sent without waiting, and each gets one reply, in order. A crash or a shutdown can cut a reply short, so only trust a line that has its newline.

| Request | Reply |
|-|-|
| `OPEN queue size` | `OK`. The size is 1 to 32768, and the name is 1 to 64 printable ASCII characters |
| `POP queue head index [token]` | `OK`. The head is below the size, and the available index is 0 to 65535 |
| `USED queue head [token]` | `OK` |
| `RECOVER queue` | `OK n`, and n lines of `head index`, in available-index order |
| `TAKE queue` | `OK n token furthest`, and the n lines that `RECOVER` would give |
| `DROP queue` | `OK`, if the queue has no chain in flight. It's then removed |
| `LIST` | `OK n`, and n lines of `queue size in_flight`, by name |

Any request may get `ERR reason` instead, and then it changed nothing, unless the reason is `unconfirmed`.

| Reason | Meaning |
|-|-|
| `not_owner` | The report doesn't have the queue's latest token, or has a token though the queue was never taken |
| `not_in_flight` | That head wasn't popped, or has been used already |
| `not_empty` | The queue has a chain in flight, so it can't be removed |
| `too_far` | The index is more than the queue's size from the furthest index |
| `head_in_flight`, `index_in_flight` | Another chain in flight has that head, or that index on the same lap |
| `no_queue`, `size_differs` | The queue hasn't been opened or has been removed, or it was opened with another size |
| `bad_arguments`, `bad_name`, `bad_size`, `bad_head`, `bad_index`, `bad_token` | The number of words is wrong, or that word is. A token is digits, from 1 to 10^18 |
| `unknown_command`, `line_too_long` | The line isn't a command, or is over 256 bytes, counting its LF or CR LF. The connection is then closed |
| `too_many_queues` | There are 10,000 queues already |
| `no_memory` | Memory is short. Only `OPEN` and `POP` get this |
| `not_saved` | The disk refused the record |
| `unconfirmed` | The disk couldn't sync, so the request may or may not have taken effect |

Malformed words are refused first, from left to right. Then comes `no_queue`, then `not_owner`, and then the other reasons, including a head that isn't below the size.

**Indexes.** Each pop is measured from the *furthest index* that was popped since its queue was last empty. An index that's 1 to `size` ahead of that, modulo 65536, becomes the furthest, and one that's 0 to `size` behind is a late pop. In a queue of 32768, an index exactly 32768 away counts as ahead. Indexes may skip, and an empty queue takes any index.

A chain may stay in flight while the indexes go round any number of laps. Available-index order is the order that the indexes would have if they never wrapped, so a listing has a slow chain before all later ones, and may show one index twice.

**Takeovers.** `TAKE` shuts out the queue's earlier backends, and changes no chain and no furthest index. From then on, every `POP` and `USED` has to end with the queue's latest token, and until then they're only accepted without one. No other request needs a token, or changes who has a queue. Tokens count 1, 2, 3 across the whole server. They belong to no connection, never expire, and survive restarts. A drained queue keeps its `furthest`, which is `none` if the queue hasn't been popped since it was opened.

**Removals.** A removed queue isn't in `LIST`, doesn't count toward the 10,000, and gets `no_queue` until it's opened again. It then has no chains and no furthest index, but it still has its latest token, so backends that were shut out stay so. To give a queue another size, let it drain, remove it and open it again.

**Refused pops.** Once a `POP` gets `not_saved` or `no_memory`, each later pop on that connection that would add a chain to that queue gets the same reply, so that the furthest index can't pass the refused one. That happens even if a failed sync turned the refusal into `unconfirmed`. It lasts until the first refused pop comes again on that connection, with the same head and index, or the queue is taken or removed. If that pop again gets either reply, it goes on. Every other reason for refusing a pop comes first, and other requests, queues and connections aren't affected.

## What a backend must do

1. **Begin with `OPEN`, and then `TAKE` if you replace another backend,** which may only be slow. That goes for a name that was removed after it had been taken, too. Resubmit the chains that are listed, and resume in the ring at `furthest` + 1.
2. **Report a queue's pops in order, on one connection at a time,** once your `OPEN` or `TAKE` has got `OK`.
3. **Don't report a head's next pop until its `USED` is confirmed.** The server can't tell a resent `USED` from a new one, so it would complete the new chain. Later pops wait behind that one, to stay in order.
4. **When a report fails, repeat it and all those after it, in order,** before any new report, and ignore their first replies. The queue then has exactly the chains that you popped and haven't completed. Pause between tries while the disk or memory is short.
5. **If you get `not_owner`, stop** popping and completing that queue's chains. Don't retry, or send `TAKE` to get the queue back, which would shut out your replacement.

A report has *failed* if it got `not_saved`, `no_memory`, `unconfirmed` or no reply. It's *confirmed* once it has any other reply, and so has each earlier report on that queue. So a `USED` that got `not_in_flight` because its pop was refused has to be repeated too. A repeated `USED` that had taken effect gets `not_in_flight`, which confirms it. A repeated `POP` gets `OK`, though if you skip indexes, one whose chain has completed may get a harmless `too_far`.

Repeating can lose a chain in three cases, so drop your reports and **start again with `TAKE`** if:

- You've sent more than step 3 allows.
- You've given up on a connection that the server hasn't closed. What you sent there may still run, after the repeats.
- You skip so many indexes that your unconfirmed pops span more than 32767. An old one could then be taken for the next lap's.

If an `OPEN`, a `TAKE` or a `DROP` fails, send it again. An `OPEN` that had taken effect gets `OK`, and a `DROP` that had gets `no_queue`. After a second `TAKE`, use the token that it gives.

## Limits

**Clients are trusted.**
- There's no sign-in, so listen only where you trust every client. A token is easy to guess, and any client may send `TAKE` or `DROP`.
- A delayed `TAKE` still wins. If one turns up from a dead backend or an abandoned connection, it shuts out the live backend, and nobody can report until there's another `TAKE`.
- The server can't tell an idle queue from an abandoned one, so a mistaken or delayed `DROP` removes a drained queue that's still in use. Its backend then gets `no_queue`.
- `RECOVER` shuts nobody out. The old backend's reports are still accepted, and a `POP` that turns up late brings a finished chain back if its index is in range.
- Nor does `DROP`. Once the name is opened again, the backend that last had the queue can report there, until there's a `TAKE`.

**The server only knows what it's told.**
- Resuming at `furthest` + 1 is only right if the last backend followed the steps above. Otherwise it may have popped an earlier index and never reported it.
- `USED` names only a head. If a duplicate turns up after that head was popped again, the new chain drops out of the next recovery.
- A drained queue takes any index, so a wrong one isn't noticed there.
- A late pop on a drained queue moves the furthest index back, so a replacement may run a finished chain again. After `POP d 0 11`, `USED d 0` and `POP d 1 10`, `furthest` is 10. A repeated pop can do that too, until those after it have been repeated.

**Connections and memory are limited.**
- At most 1,000 clients are connected at once, and others wait. A client that's silent for 10 minutes, or takes none of its replies for a minute, is disconnected, which doesn't affect its queues.
- Clients that don't read share no limit on memory. Each can hold about two replies of up to 750 KB. Hundreds of them can go far over the memory limit, and meanwhile every new pop and queue gets `no_memory`.
- A removed queue that had been taken leaves its name and token in memory and on disk until it's opened again. That's up to about 120 bytes of memory, and only the memory limit bounds how many there are.
- A refused pop takes memory even when that's short, until it's repeated or its connection ends. If all 1,000 connections have one for each of 10,000 queues, that's about 400 MB.

**The disk has to work.**
- If the end of the data is cut off after a kill or a power failure, it looks like an unfinished write, and the server starts without those records even if they were confirmed. A lost takeover gives the queue back to the earlier backend, and its token is given out again. A lost removal brings the queue back. After a clean stop, such data is refused as damaged.
- While the disk can't sync, requests get `unconfirmed`, even recoveries. That also happens after a crash that left a record unsynced, until there's room to copy the data.
- If every sync fails, the server exits with 1 at its start, even after a clean stop. Nothing is lost.

## Data from earlier versions

Data from every earlier version opens as it was, but an upgrade from one of the first three goes one way.

- The first version measured a pop from the oldest chain in flight, and its records are still replayed by that rule. It refuses data that this version has changed or checkpointed.
- The second had no `TAKE`, so no queue is taken in its data or the first's. It refuses data that has a takeover or a checkpoint from this version.
- The third had no `DROP`. It refuses data that has a removal or a removed queue's token.
- In a checkpoint from the first two, a queue that drained at index 0 looks like one never popped. Its `furthest` is `none` until its next pop.

## What's proved, and what's only tested

`stet prove` proves these rules for the running server, one parsed request at a time.

- The chains in flight are exactly those popped minus those used, and never outnumber their queue's size. `RECOVER` and `TAKE` list just those, in available-index order, and `LIST` has each queue once with its size and count.
- A request is accepted or refused just as the protocol says, unless the disk or memory fails it. So the next index with a free head is never too far, however old the other chains are. `OK` means that the change was made, and any refusal but `unconfirmed` means that no queue changed.
- Each new token is higher than all before it, and a report with an earlier token or none then changes nothing. A removed queue stays gone until it's opened, and keeps its token.
- No pop gets past one that the disk or memory refused on its connection, and that wait ends just when the protocol says.
- Each parsed line is given one reply, in order and in the form above. The reply waits for a sync that began after its request, and becomes `unconfirmed` if that fails. Ready replies are handed to the socket before the server closes it, though a timeout or a shutdown can still cut them off.
- A change's record is written before the change is made, and replaying it on the same state has the same effect. Replaying a checkpoint's records brings back the same queues, chains and tokens.

The proofs trust the disk and socket libraries. They don't say that a sync ever succeeds, that every request gets its turn, or that the server never crashes. The compiler checks that no other code calls the functions that apply a change, write a record or send a reply, but a new journal operation or session function could still go around them.

The rest is only tested, by `stet test --thorough --scripts`, on a simulated disk and network and on the built server at its largest sizes.

- Chains, tokens and removals last through kills, power failures and a full or failing disk, and earlier versions' data opens. Disk faults are tried at every point of a few runs, but crashes, delays and network faults are only sampled.
- A backend that follows the steps above ends with exactly its own chains, and its replacement skips none.
- Lines are split and parsed correctly, connections are told apart and their ends noticed, and each reply reaches its client once.
- A busy server lets new connections in, and the log, the timeouts, short memory, shutdown and the exit codes behave as described.

At a start, each record is checked against the rules again, and the server won't run if one breaks them. A report's token isn't in its record, so it's only checked when the report arrives.
