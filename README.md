# Inflight chain journal

A TCP server that remembers which descriptor chains a storage backend has in flight. A backend reports each head that it pops and each that it completes. After a crash, its own or the server's, it asks for the heads that it has to resubmit. A replacement can take a queue over, which shuts the old backend out. An operator can remove a queue that has drained.

    stet build
    tmp/main --listen 127.0.0.1:7000 --data data

Then, in bash:

    exec 3<> /dev/tcp/127.0.0.1/7000
    printf '%s\n' 'OPEN disk 8' 'POP disk 5 65535' 'POP disk 2 0' 'POP disk 7 1' 'USED disk 2' 'RECOVER disk' >&3
    head -n 8 <&3

That prints `OK` five times, and then:

    OK 2
    5 65535
    7 1

There's no sign-in, so listen only where every client is trusted. The log goes to standard error. SIGTERM stops the server cleanly. It exits with 2 for a bad option, 3 if the data is in use, 4 if it's damaged, and 1 for any other failure.

## The protocol

A request is one line of words. Requests may be sent without waiting, and each gets one reply, in order. A crash or a shutdown can cut a reply short, so only trust a line that has its newline.

| Request | Reply |
|-|-|
| `OPEN queue size` | `OK`. The size is 1 to 32768, and the name is 1 to 64 printable ASCII characters |
| `POP queue head index [token]` | `OK`. The head is below the size, and the available index is 0 to 65535 |
| `USED queue head [token]` | `OK` |
| `RECOVER queue` | `OK n`, and n lines of `head index`, in available-index order |
| `TAKE queue` | `OK n token furthest`, and the n lines that `RECOVER` would give |
| `DROP queue` | `OK`, if the queue has no chain in flight. It's then removed |
| `LIST` | `OK n`, and n lines of `queue size in_flight`, by name |

Each pop is measured from the furthest index popped since its queue was last empty. An index that's 1 to `size` ahead of that, modulo 65536, becomes the furthest, and one that's 0 to `size` behind is a late pop. In a queue of 32768, an index exactly 32768 away counts as ahead. An empty queue takes any index.

A chain may stay in flight while the indexes go round any number of times. Available-index order is the order that the indexes would have if they never wrapped, so a recovery lists a slow chain before all later ones, and may show one index twice.

Any request may get `ERR reason` instead, and then it changed nothing, unless the reason is `unconfirmed`.

| Reason | Meaning |
|-|-|
| `not_owner` | The report doesn't have the queue's latest token, or has a token though the queue was never taken. **Stop working on that queue** |
| `not_in_flight` | That head wasn't popped, or has been used already |
| `not_empty` | The queue has a chain in flight, so it can't be removed |
| `too_far` | The index is more than the queue's size from the furthest popped |
| `head_in_flight`, `index_in_flight` | Another chain in flight has that head, or that index on the same lap |
| `no_queue`, `size_differs` | The queue hasn't been opened or has been removed, or it was opened with another size |
| `bad_arguments`, `bad_name`, `bad_size`, `bad_head`, `bad_index`, `bad_token` | The number of words is wrong, or that word is. A token is digits, from 1 to 10^18 |
| `unknown_command`, `line_too_long` | The line isn't a command, or is over 256 bytes, counting its LF or CR LF. The connection is then closed |
| `too_many_queues`, `no_memory` | There are 10,000 queues, or memory is short. For a `POP`, it may be an earlier one that was refused: see Repeating reports |
| `not_saved` | The disk refused the record. For a `POP`, that too may be an earlier one |
| `unconfirmed` | The log couldn't be synced, so the request may or may not have taken effect |

Malformed words are refused first, from left to right. Then comes `no_queue`, then `not_owner`, and then the other reasons, including a head that isn't below the size.

## Repeating reports

**Don't report a head's next pop until its `USED` is confirmed.** The server can't tell a resent `USED` from a new one, so it would complete the new chain. Later pops wait behind that one, to stay in order. Otherwise reports may be sent without waiting.

This is for a backend that reports a queue's pops in order, on one connection at a time, once its `OPEN` or `TAKE` has got `OK`. If an `OPEN` fails, send it again: one that had taken effect gets `OK`.

- A report has *failed* if it got `not_saved`, `no_memory`, `unconfirmed` or no reply. It's *confirmed* once it has any other reply, and so has each earlier report on that queue.
- When one fails, ignore the replies to those after it. **Repeat it and all those after it, in order,** before any new report. The queue then has exactly the chains that you popped and haven't completed, whichever reports had taken effect.
- A repeated `USED` that had taken effect gets `not_in_flight`, which confirms it. A repeated `POP` gets `OK`. If you skip indexes, one whose chain has completed may get `too_far` instead, which does no harm.

**After `not_saved` or `no_memory`,** that means repeating the refused report, and then every later one, completions included: a `USED` whose pop was refused got `not_in_flight`, which doesn't confirm it. Pause between tries while the shortage lasts.

Until then, the server keeps the furthest index from passing a refused pop. Once a `POP` gets either reply, each later pop on that connection that would add a chain to that queue gets the same reply, and changes nothing.

- That lasts until the first refused pop comes again on that connection, with the same head and index, or the queue is taken or removed. If that pop again gets either reply, it goes on.
- It also happens if a failed sync turned the refusal into `unconfirmed`.
- Every other reason for refusing a pop comes first. Other requests, queues and connections aren't affected, and indexes may still skip.

**A backend that has sent more than the rule allows mustn't repeat its reports,** since that can lose a chain. It drops them and starts again with `TAKE`, as a replacement does. So does a backend in either of these cases:

- It has given up on a connection that the server hasn't closed. What it sent there may still run, after the repeats.
- It skips so many indexes that its unconfirmed pops span more than 32767. An old one could then be taken for the next lap's.

## Taking a queue over

A backend that's taken for dead may only be slow, so its replacement begins with `TAKE`. In one step, that shuts out the queue's earlier backends and tells the new one what it inherits.

| Backend | Request | Reply | |
|-|-|-|-|
| old | `OPEN ring 8` | `OK` | |
| old | `POP ring 5 40` | `OK` | |
| old | `POP ring 2 41` | `OK` | |
| old | `USED ring 2` | `OK` | Then it stalls |
| new | `TAKE ring` | `OK 1 1 41`, `5 40` | One chain is in flight, the token is 1, and the furthest index is 41 |
| new | `USED ring 5 1` | `OK` | It has resubmitted that chain, and completed it |
| new | `POP ring 5 42 1` | `OK` | It resumes in the ring at 41 + 1 |
| old | `USED ring 5` | `ERR not_owner` | The new chain stays in flight, and the old backend stops |

- **A backend that gets `not_owner` has to stop** popping and completing that queue's chains. It mustn't retry, or send `TAKE` to get the queue back, which would shut out its replacement.
- Once a queue has been taken, every `POP` and `USED` has to end with its latest token. Until then, they're only accepted without one. With the right token, the other rules apply as ever, also to inherited chains.
- Tokens count 1, 2, 3 across the whole server, and the latest `TAKE` of a queue wins. A token belongs to no connection, never expires, and survives restarts.
- `furthest` is the furthest index, as above. For a drained queue it's the one that it had when it drained, and for a queue not popped since it was opened it's `none`. `TAKE` changes no chain and no furthest index, and works when memory is short.
- After `not_saved`, the earlier backend still has the queue. After `unconfirmed` or no reply, send `TAKE` again, and use the token that you then get.
- `OPEN`, `RECOVER`, `DROP` and `LIST` need no token, and never change who has a queue.

The log has a line for each takeover, each one that's refused, and each `not_owner`.

## Removing a queue, or giving it another size

Any client may send `DROP`. A removed queue isn't in `LIST`, doesn't count toward the 10,000, and gets `no_queue` until it's opened again. To give a queue another size, let it drain, remove it and open it again.

| Request | Reply | |
|-|-|-|
| `OPEN vda 8` | `OK` | |
| `POP vda 5 40` | `OK` | |
| `OPEN vda 256` | `ERR size_differs` | The disk has come back with a larger ring |
| `DROP vda` | `ERR not_empty` | `RECOVER` shows what's still in flight |
| `USED vda 5` | `OK` | The backend completes it |
| `DROP vda` | `OK` | |
| `OPEN vda 256` | `OK` | It has no chains, and no furthest index until its next pop |

- **A queue that had been taken comes back with the same token,** so the backends that were shut out stay shut out. A new backend for that name begins with `OPEN` and then `TAKE`, as any replacement does. A queue that was never taken comes back that way.
- After `not_saved`, the queue is still there. After `unconfirmed` or no reply, send `DROP` again, and `no_queue` then means that it's gone.
- `DROP` works when memory is short.

The log has a line for each removal, and each one that's refused.

## Limits

- **A delayed `TAKE` still wins.** If one from a dead backend or an abandoned connection turns up late, it shuts out the live backend. Nobody can then report until there's another `TAKE`.
- **Resuming at `furthest` + 1 is only right if pops were reported in order,** on one connection at a time, and by the rules under Repeating reports. Otherwise an earlier index may have been popped and never reported, and the server doesn't know of it.
- **A late pop on a drained queue moves the furthest index back,** so a replacement may run a finished chain again. After `POP d 0 11`, `USED d 0` and `POP d 1 10`, `furthest` is 10. A repeated pop can do that too, until those after it have been repeated.
- **Old data may give `none` for a queue that was popped.** In a checkpoint from the first two versions, a queue that drained at index 0 looks like one never popped. Its `furthest` is `none` until its next pop.
- **A token isn't a password.** It's easy to guess, and any client may send `TAKE`.
- **`RECOVER` shuts nobody out,** so a replacement should use `TAKE`. Otherwise the old backend's reports are still accepted, and a `POP` that turns up late brings a finished chain back if its index is in range.
- **`USED` names only a head.** If a backend's own duplicate turns up after that head was popped again, the new chain drops out of the next recovery.
- **The server can't tell an idle queue from an abandoned one,** so a mistaken or delayed `DROP` removes a drained queue that's still in use. Its backend then gets `no_queue`.
- **`DROP` shuts nobody out.** Once the name is opened again, the backend that last had the queue can report there, until there's a `TAKE`.
- **A removed queue that had been taken leaves its name and token behind** until it's opened again, in memory and in checkpoints. That's about 120 bytes of memory for the longest name, and only the memory limit bounds how many there are.
- **A drained queue takes any index,** so a wrong index isn't noticed there.
- **Clients that don't read share no limit on memory.** Each can hold about two replies, of up to 750 KB each, until it's disconnected after a minute. Hundreds of them can go far over the memory limit, and meanwhile every new pop and queue gets `no_memory`.
- **A refused pop takes memory even when that's short,** until it's repeated or its connection ends. A connection has at most one for each queue. If all 1,000 have one for each of 10,000 queues, that's about 400 MB.
- **A log that's cut short after a kill** or a power failure looks like an unfinished write. The server starts without the lost records, even if they were confirmed. If one was a takeover, the earlier backend has the queue again, and the token is given out again. If one was a removal, the queue is back. After a clean stop, such a log is refused as damaged.
- **While the disk can't sync,** a recovery gets `unconfirmed`, and no takeover or removal is confirmed. That includes a start after a crash that left a record unsynced, until there's room to copy the log.
- **If every sync fails, the server exits with 1 at its start,** even after a clean stop. Nothing is lost.
- **An upgrade goes one way.** Data from every earlier version opens as it was, and in that of the first two no queue is taken. The first, which measured a pop from the oldest chain in flight, refuses data that this one has changed or checkpointed. The second, which had no `TAKE`, refuses data that has a takeover or a checkpoint from this one. The third, which had no `DROP`, refuses data that has a removal or a removed queue's token.

## What's proved

These rules are proved for the running server, one parsed request at a time. They share four gaps:

- **That they last through a restart or a crash is only tested.** That goes for chains, tokens and removals alike.
- Reading a request from its line, and getting each reply to its client just once, are only tested.
- The server can't tell a resent `USED` from a new one. That it's safe to repeat reports as this page says is only tested.
- The proofs trust the log and socket libraries. They don't say that a sync ever succeeds, that every request gets its turn, or that the server never crashes.

**Queues and chains**
- An accepted `POP` puts its chain in flight, and an accepted `USED` takes out the chain that has its head. Nothing else adds or removes a chain, in any queue.
- A queue never has more chains in flight than its size.
- Only `OPEN` adds a queue, and only `DROP` removes one. A queue keeps its size in between.

**What's allowed**
- `OPEN` is allowed exactly when the queue has that size already, or the name isn't in use and there are under 10,000 queues.
- `POP` and `USED` get `not_owner` exactly when the queue exists and they lack its latest token, or have a token though it was never taken. The rules below for those two apply after that check.
- A new `POP` is allowed exactly when its head is free and below the size, its index is in range, and no chain has that index on the same lap. An index is in range if it's within `size` of the furthest, ahead or behind, or if the queue is empty.
- So the index after the furthest is always allowed with a free head, however old the other chains are.
- Repeating the `POP` of a chain that's still in flight is allowed, and changes nothing.
- `USED` is allowed exactly when its head is in flight.
- `TAKE` is allowed exactly when its queue exists, and `DROP` exactly when it exists and has no chain in flight.

**Order and listings**
- `RECOVER` lists exactly its queue's chains, with no head twice. They're in the order that their indexes would have if they never wrapped, however many laps lie between them.
- The furthest index moves only to a new pop that's ahead of it, or to any pop in an empty queue.
- `LIST` has each queue once, by name, with its size and its count of chains in flight.

**Refused pops**
- Once the disk or memory has refused a connection's `POP`, no other pop from that connection changes that queue. One that would have added a chain gets the same reason.
- That ends exactly when that pop comes again there and gets neither reason, when the queue is taken or removed, or when the connection ends. Nothing else begins or ends it, for any connection or queue.
- That the event loop tells connections apart and notices when one ends is only tested. So is what follows from all this, that a replacement skips no chain.

**Takeovers**
- `TAKE` gets the next token, which is higher than every earlier one, and becomes its queue's latest. Nothing else uses up a token or changes who has a queue.
- From then on, a report with an earlier token, or with none, changes nothing. That holds even if the queue is removed and opened again.
- `TAKE` lists just what `RECOVER` would. It gives the furthest index, or `none` if the queue hasn't been popped since it was opened. Limits has an exception for old data.
- It changes no chain, no order and no furthest index.

**Removals**
- `DROP` loses no chain, in any queue.
- After its `OK` the queue is gone, and only an `OPEN` of its name brings it back. It then has the size asked for, no chains, no furthest index, and the token that it had, if any.

**Replies**
- Each parsed line is given one reply, in order, in the form that the tables above show.
- A change that's allowed gets `OK`, unless the disk refused its record (`not_saved`), memory was short for an `OPEN` or a `POP` (`no_memory`), it's a pop behind one that was refused in those ways, or the sync failed (`unconfirmed`). One that isn't allowed gets the reason that applies.
- `OK` means that the change was made. `ERR` means that nothing changed, unless it's `unconfirmed`.
- Every reply waits for a sync that began after its request. If that sync fails, the reply becomes `ERR unconfirmed`.
- The server hands a client's ready replies to the socket before it closes the connection, unless the client has gone. A timeout or the end of a shutdown can still cut them off.

**What's saved**
- A change is written to the log before it's made in memory. Replaying its record on the same state has the same effect. The first version's records are replayed by that version's distance rule.
- Replaying a checkpoint's records brings back every queue and no other, with the same size, chains, order, furthest index and token. It also brings back the removed queues' tokens, and the count of tokens.

The compiler also checks that no other code calls the functions that apply a change, write a record, release the held replies, or write to or close a socket. New code could still go around them: a journal operation that edits the queues itself, or a function in src/session.stet that isn't a method and fills a session's outbox.

## What's only tested

- Splitting the input into lines and parsing them, including the limit of 256 bytes, and that an unfinished line is ignored.
- That the event loop runs each client's requests, and sends it its replies once each.
- That checkpoints are taken and the log is replayed at a start, so that confirmed reports, takeovers and removals survive kills, power failures and a full or failing disk.
- That a backend which repeats its reports as this page says ends with exactly its own chains. That's tried for every short run of work in rings of 1 to 3, with a crash after each report, and for longer random runs with crashes and a full or failing disk.
- That after such a run, a replacement is told of each chain in flight or has yet to pop it. Short memory is only tried in one example, on the built server.
- That bytes which the earlier versions wrote are still read as their records and checkpoints.
- That earlier backends stay shut out and no token is confirmed twice, in a run of takeovers with a power failure at each of its changes to the disk, or an error at each of its calls.
- That a removed queue stays gone and no chain is lost, in a run of removals with those same faults.
- Popped minus used at every step of a run with two queues. The run is repeated with a power failure at each of its changes to the disk, with an error at each of its calls to the disk, and with a second power failure at each change during the restart. Crashes, delays and network faults in that run are only sampled: about 30 of 2,900 by `stet test --thorough`. To search them, run `stet test src/journal.tests --only "at every step" --for 2m`.
- That other clients' work doesn't keep a new connection out, and that new ones don't stall the rest. On a simulated slow disk, no request waits for more than two syncs. A script has 400 backends connect at once while 100 work, and also tries a stream of short connections, and a crowd that goes over the limit.
- The lines that are logged, the timeouts, slow clients, short memory, shutdown and the exit codes. A script runs the built server with a full queue of 32768, with chains that are thousands of laps old, with 10,000 queues and with 1,000 connections. It also measures that completed chains and idle connections give their memory back. Another takes over a full queue, 10,000 queues and one whose memory is short, and has 200 backends take a queue from each other as they work. A third removes about 50,000 taken queues, and 9,900 while memory is short, and has three clients remove a queue as they work on it.

## What's checked at run time

Each record is checked against the rules again as it's replayed, and the server won't start if one breaks them. A report's token isn't in its record, so that's only checked when the report arrives.
