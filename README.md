# Inflight chain journal

A TCP server that remembers which descriptor chains a storage backend has in flight. A backend reports each head that it pops and each that it completes. After a crash, its own or the server's, it asks for the heads that it has to resubmit.

    stet build
    tmp/main --listen 127.0.0.1:7000 --data data

Then, in bash:

    exec 3<> /dev/tcp/127.0.0.1/7000
    printf '%s\n' 'OPEN disk 8' 'POP disk 5 65535' 'POP disk 2 0' 'POP disk 7 1' 'USED disk 2' 'RECOVER disk' >&3
    head -n 8 <&3

That prints `OK` five times, and then:

    OK 2
    5 65535
    7 1

There's no sign-in, so listen only where every client is trusted. The log goes to standard error. SIGTERM stops the server cleanly. It exits with 2 for a bad option, 3 if the data is in use, 4 if it's damaged, and 1 for any other failure.

## The protocol

A request is one line of words. Requests may be sent without waiting, and each gets one reply, in order. A crash or a shutdown can cut a reply short, so only trust a line that has its newline.

| Request | Reply |
|-|-|
| `OPEN queue size` | `OK`. The size is 1 to 32768, and the name is 1 to 64 printable ASCII characters |
| `POP queue head index` | `OK`. The head is below the size, and the available index is 0 to 65535 |
| `USED queue head` | `OK` |
| `RECOVER queue` | `OK n`, and n lines of `head index`, in available-index order |
| `LIST` | `OK n`, and n lines of `queue size in_flight`, by name |

Each pop is measured from the furthest index popped since its queue was last empty. An index that's 1 to `size` ahead of that, modulo 65536, becomes the furthest, and one that's 0 to `size` behind is a late pop. In a queue of 32768, an index exactly 32768 away counts as ahead. An empty queue takes any index.

A chain may stay in flight while the indexes go round any number of times. Available-index order is the order that the indexes would have if they never wrapped, so a recovery lists a slow chain before all later ones, and may show one index twice.

Any request may get `ERR reason` instead, and then it changed nothing, unless the reason is `unconfirmed`.

| Reason | Meaning |
|-|-|
| `not_in_flight` | That head wasn't popped, or has been used already |
| `too_far` | The index is more than the queue's size from the furthest popped |
| `head_in_flight`, `index_in_flight` | Another chain in flight has that head, or that index on the same lap |
| `no_queue`, `size_differs` | The queue hasn't been opened, or was opened with another size |
| `bad_arguments`, `bad_name`, `bad_size`, `bad_head`, `bad_index` | The number of words is wrong, or that word is |
| `unknown_command`, `line_too_long` | The line isn't a command, or is over 256 bytes, counting its LF or CR LF. The connection is then closed |
| `too_many_queues`, `no_memory` | There are 10,000 queues, or memory is short |
| `not_saved` | The disk refused the record |
| `unconfirmed` | The log couldn't be synced, so the request may or may not have taken effect |

After `unconfirmed` or no reply, send the request again before you report anything else about that head. Repeating an `OPEN` or a `POP` that took effect gets `OK`, and repeating such a `USED` gets `not_in_flight`. That assumes that it was the head's last report. If you had sent more without waiting, repeat them all in order, since an old `USED` completes the head's new chain.

## Limits

- **`RECOVER` shuts nobody out,** so stop the old backend first. Its reports are still accepted, and a `POP` that turns up late brings a finished chain back if its index is in range.
- **`USED` names only a head.** If a duplicate turns up after that head was popped again, the new chain drops out of the next recovery.
- **A queue can't be removed or resized,** and counts toward the 10,000 for good. A drained one takes any index, so a wrong index isn't noticed there.
- **Clients that don't read share no limit on memory.** Each can hold about two replies, of up to 750 KB each, until it's disconnected after a minute. Hundreds of them can go far over the memory limit, and meanwhile every new pop and queue gets `no_memory`.
- **A log that's cut short after a kill** or a power failure looks like an unfinished write. The server starts without the lost records, even if they were confirmed. After a clean stop, such a log is refused as damaged.
- **While the disk can't sync,** a recovery gets `unconfirmed`. That includes a start after a crash that left a record unsynced, until there's room to copy the log.
- **An upgrade goes one way.** Data from the first version, which measured a pop from the oldest chain in flight, opens as it was. That version refuses data that this one has changed or checkpointed.

## What's proved

**Reports**
- An accepted pop adds its chain to those in flight, an accepted completion removes its head, and nothing else comes or goes in any queue. Only `OPEN` adds a queue, and none is removed or resized.
- A pop is allowed exactly when it repeats a chain in flight, or when its head is free and below the size, its index is in range, and no chain has that index on the same lap. An index is in range if it's 1 to `size` ahead of the furthest popped, or 0 to `size` behind. Only a new pop of the first kind moves the furthest index. An empty queue takes any index, which becomes the furthest.
- So a pop of the next index with a free head is always allowed, however old the other chains are. A repeat changes nothing, and a queue never has more chains in flight than its size.
- A completion is allowed exactly when its head is in flight, and an `OPEN` when the size matches, or the name is new and there are under 10,000 queues.
- The journal answers `OK` to whatever is allowed, unless the log refused the record, or memory was short for an `OPEN` or a `POP`. Anything else gets the reason that applies. Its `OK` means that the change was made, and its other answers mean that nothing changed.

**Listings**
- A recovery gets exactly its queue's chains. They have no head twice, and every change keeps them in the order that their indexes would have if they never wrapped, however many laps lie between them.
- `LIST` has each queue once, by name, with its size and its count of chains in flight.

**The log**
- No change is made in memory until the log has accepted a record of that same change. Replaying the record on the same state has the same effect. A record of the first version is replayed by that version's distance rule.
- A checkpoint is given one record for each queue. Replaying them all brings back every queue and no other, with the same size, chains, order and furthest index.

**Replies**
- Each line that's parsed gets one reply, in order. It's the journal's answer to the parsed request, or a refusal if the line didn't parse. The text of a reply is as in the tables above, and only an accepted change gets a plain `OK`.
- A reply is only handed to a socket after a successful sync that followed its request. If that sync fails, every reply that waited for it becomes `ERR unconfirmed`.
- The server closes a connection only after handing its ready replies to the socket, or finding that the client has gone. The socket library's timeouts and the end of a shutdown can still cut it off.

The compiler also checks that no other code calls the functions that apply a change, write a record, release the held replies, or write to or close a socket. New code could still go around them: a journal operation that edits the queues itself, or a function in src/session.stet that isn't a method and fills a session's outbox.

The proofs stop at the log and socket libraries, and at the parsed request. They don't say that a sync ever succeeds, or that the event loop gets to every request.

## What's only tested

- Splitting the input into lines and parsing them, including the limit of 256 bytes, and that an unfinished line is ignored.
- That the event loop runs each client's requests, and sends it its replies once each.
- That checkpoints are taken and the log is replayed at a start, so that confirmed reports survive kills, power failures and a full or failing disk.
- That bytes which the first version wrote are still read as its records and checkpoints.
- Popped minus used at every step of a run with two queues. The run is repeated with a power failure at each of its changes to the disk, with an error at each of its calls to the disk, and with a second power failure at each change during the restart. Crashes, delays and network faults in that run are only sampled: about 40 of 2,000 by `stet test --thorough`. To search them, run `stet test src/journal.tests --only "at every step" --for 2m`.
- The lines that are logged, the timeouts, slow clients, short memory, shutdown and the exit codes. A script runs the built server with a full queue of 32768, with chains that are thousands of laps old, with 10,000 queues and with 1,000 connections. It also measures that completed chains and idle connections give their memory back.

## What's checked at run time

Each record is checked against the rules again as it's replayed, and the server won't start if one breaks them.
