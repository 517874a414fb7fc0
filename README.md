# Inflight chain journal

A TCP server that remembers which descriptor chains a storage backend has in flight. A backend reports each head that it pops and each that it completes. After a crash, its own or the server's, it asks for the heads that it has to resubmit.

    stet build
    tmp/main --listen 127.0.0.1:7000 --data data

Then, in bash:

    exec 3<> /dev/tcp/127.0.0.1/7000
    printf '%s\n' 'OPEN disk 8' 'POP disk 5 65535' 'POP disk 2 0' 'POP disk 7 1' 'USED disk 2' 'RECOVER disk' >&3
    head -n 8 <&3

That prints `OK` five times, and then:

    OK 2
    5 65535
    7 1

There's no sign-in, so listen only where every client is trusted. The log goes to standard error. SIGTERM stops the server cleanly. It exits with 2 for a bad option, 3 if the data is in use, 4 if it's damaged, and 1 for any other failure.

## The protocol

A request is one line of words. Requests may be sent without waiting, and each gets one reply, in order.

| Request | Reply |
|-|-|
| `OPEN queue size` | `OK`. The size is 1 to 32768, and the name is 1 to 64 printable ASCII characters |
| `POP queue head index` | `OK`. The head is below the size, and the available index is 0 to 65535 |
| `USED queue head` | `OK` |
| `RECOVER queue` | `OK n`, and n lines of `head index`, in available-index order |
| `LIST` | `OK n`, and n lines of `queue size in_flight`, by name |

Any request may get `ERR reason` instead, and then it changed nothing, unless the reason is `unconfirmed`.

| Reason | Meaning |
|-|-|
| `not_in_flight` | That head wasn't popped, or has been used already |
| `too_far` | The index would be more than the queue's size from the oldest in flight, or from the furthest popped |
| `head_in_flight`, `index_in_flight` | Another chain in flight has that head, or that index |
| `no_queue`, `size_differs` | The queue hasn't been opened, or was opened with another size |
| `bad_arguments`, `bad_name`, `bad_size`, `bad_head`, `bad_index` | The number of words is wrong, or that word is |
| `unknown_command`, `line_too_long` | The line isn't a command, or is over 256 bytes, counting its LF or CR LF. The connection is then closed |
| `too_many_queues`, `no_memory` | There are 10,000 queues, or memory is short |
| `not_saved` | The disk refused the record |
| `unconfirmed` | The log couldn't be synced, so the request may or may not have taken effect |

After `unconfirmed` or no reply, send the request again before you report anything else about that head. Repeating an `OPEN` or a `POP` that took effect gets `OK`, and repeating such a `USED` gets `not_in_flight`.

## What's proved

- An accepted pop adds its chain to those in flight, an accepted completion removes its head, and nothing else comes or goes in any queue. A change that the rules refuse changes nothing.
- A queue accepts a completion exactly when its head is in flight.
- The chains that a recovery gets have no head twice, and each index is ahead of all the earlier ones, modulo 65536, by no more than the queue's size.
- A queue accepts a pop of a free head at the next index exactly when that keeps within its size. Which other pops it accepts is only tested.
- No change is made in memory until the log has accepted a record, and the event loop only treats replies as synced after a successful sync that followed their requests.
- A queue that's restored from its snapshot has the same size, chains and furthest index.

## What's only tested

- Parsing, the text of replies, `LIST`, the log's lines, and that an unfinished line is ignored.
- That replies reach the socket only after that sync, and become `ERR unconfirmed` if it fails.
- That the log holds the right records, so that confirmed reports survive kills, power failures and a full or failing disk, including during a checkpoint. One simulation checks popped minus used at every step.
- Slow clients, short memory and shutdown. A script runs the built server with a full queue of 32768, with 10,000 queues and with 500 connections.

Each record is checked against the rules again as it's replayed, and the server won't start if one breaks them.
