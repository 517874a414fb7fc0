#!/usr/bin/env python3
"""Hands queues over: examples across restarts, a race, and the largest sizes."""
import random
from concurrent.futures import ThreadPoolExecutor

from harness import (
    MAX_QUEUES, MAX_SIZE, Client, confirm, exchange, handover, has_checkpoint_of, kill_and_restart,
    leave_slow_chain, refuse, restart_from_checkpoint, run_checks, stop_and_restart, take,
)


def check_handovers():
    """One queue changes hands three times, and only its latest token works."""
    confirm(["OPEN disk 8", "POP disk 5 40", "POP disk 2 41", "USED disk 2"])
    assert take("disk") == ["OK 1 1 41", "5 40"]
    confirm(["USED disk 5 1", "POP disk 5 42 1"])
    refuse("not_owner", ["USED disk 5", "POP disk 2 41"])
    assert exchange(["RECOVER disk"]) == ["OK 1", "5 42"]

    assert take("disk") == ["OK 1 2 42", "5 42"]
    reports = ["POP disk 5 42", "USED disk 7", "POP disk 8 43", "POP disk 0 51"]
    refuse("not_owner", [f"{report} 1" for report in reports])
    answers = ["OK", "ERR not_in_flight", "ERR bad_head", "ERR too_far"]
    assert exchange([f"{report} 2" for report in reports]) == answers
    confirm(["USED disk 5 2"])

    kill_and_restart()
    refuse("not_owner", ["POP disk 0 43 1", "POP disk 0 43"])
    assert take("disk") == ["OK 0 3 42"]
    stop_and_restart()
    refuse("not_owner", ["POP disk 0 43 2"])
    confirm(["POP disk 0 43 3"])

    refuse("no_queue", ["TAKE nope", "USED nope 0 3"])
    refuse("bad_arguments", ["TAKE disk 3", "POP disk 0 43 3 3"])
    refuse("bad_token", ["USED disk 0 0", "USED nope 0 x"])
    assert take("disk") == ["OK 1 4 43", "0 43"], "a refused takeover uses no token"


def check_slow_chains():
    """A replacement inherits chains that are far behind, and its token works for no other queue."""
    confirm(["OPEN slow 4", "POP slow 0 0"])
    confirm([line for i in range(1, 6) for line in [f"POP slow 1 {i}", "USED slow 1"]])
    confirm(["POP slow 2 6", "POP slow 1 10", "POP slow 3 7", "USED slow 3", "POP slow 3 14"])
    leave_slow_chain()
    kill_and_restart()
    confirm(["USED lap 0", "OPEN other 8"])
    stop_and_restart()

    assert take("other") == ["OK 0 1 none"]
    assert take("slow") == ["OK 4 2 14", "0 0", "2 6", "1 10", "3 14"]
    refuse("not_owner", ["USED slow 0 1", "USED slow 0 3", "POP slow 0 0", "USED lap 3 2"])
    confirm(["POP slow 0 0 2", "USED lap 3"])

    restart_from_checkpoint()
    assert take("lap") == ["OK 1 3 65534", "2 65533"]
    assert exchange(["LIST"]) == ["OK 3", "lap 4 1", "other 8 0", "slow 4 4"]


def check_drained_queue():
    """A checkpoint tells a queue that drained at index 0 from one that was never popped."""
    confirm(["OPEN fresh 2"])
    assert take("fresh") == ["OK 0 1 none"]
    confirm(["POP fresh 0 0 1", "USED fresh 0 1", "OPEN fresh 2"])
    refuse("not_owner", ["POP fresh 0 1"])
    restart_from_checkpoint()
    assert has_checkpoint_of("fresh")
    assert take("fresh") == ["OK 0 2 0"]


def check_rival_backends():
    """Each backend takes the queue, and works until it's shut out or has made 20 reports.

    Its successor has to inherit just what it was told that it had left.
    """
    confirm(["OPEN disk 8"])

    def run_backend(seed):
        choices = random.Random(seed)
        with Client() as client:
            _, count, token, furthest = client.ask("TAKE disk")[0].split()
            chains = dict(row.split() for row in client.read(int(count)))
            inherited = (furthest, list(chains.items()))
            for _ in range(20):
                head = str(choices.randrange(8))
                index = "0" if furthest == "none" else str(int(furthest) + 1)
                report = f"USED disk {head}" if head in chains else f"POP disk {head} {index}"
                reply = client.ask(f"{report} {token}")
                if reply == ["ERR not_owner"]:
                    break
                assert reply == ["OK"]
                if head in chains:
                    del chains[head]
                else:
                    chains[head] = furthest = index
            return int(token), inherited, (furthest, list(chains.items()))

    with ThreadPoolExecutor(3) as pool:
        turns = sorted(pool.map(run_backend, range(200)))
    tokens, inherited, left = zip(*turns)
    assert tokens == tuple(range(1, 201))
    assert inherited == (("none", []), *left[:-1])


def check_largest_sizes():
    """Takes a full queue of the largest size, and then each of the most queues."""
    name = "q" * 64
    heads = random.sample(range(MAX_SIZE), MAX_SIZE)
    chains = [(head, (50000 + at) % 65536) for at, head in enumerate(heads)]
    confirm([f"OPEN {name} {MAX_SIZE}"] + [f"POP {name} {head} {index}" for head, index in chains])
    replies = [line for token in range(1, 21) for line in handover(token, chains[-1][1], chains)]
    assert exchange([f"TAKE {name}"] * 20) == replies

    owners = {f"{number:064}": 21 + number for number in range(MAX_QUEUES - 1)}
    confirm([f"OPEN {other} 1" for other in owners])
    replies = [f"OK 0 {token} none" for token in owners.values()]
    assert exchange([f"TAKE {other}" for other in owners]) == replies
    confirm([f"USED {name} {head} 20" for head in heads])

    kill_and_restart()
    confirm([f"POP {other} 0 0 {token}" for other, token in owners.items()])
    assert take(name) == handover(20 + MAX_QUEUES, chains[-1][1], [])


run_checks(
    check_handovers,
    check_slow_chains,
    check_drained_queue,
    check_rival_backends,
    check_largest_sizes,
)
