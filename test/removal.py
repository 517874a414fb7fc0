#!/usr/bin/env python3
"""Removes queues: examples across restarts, a race, and the largest sizes."""
from concurrent.futures import ThreadPoolExecutor

from harness import (
    MAX_QUEUES, MAX_SIZE, Client, confirm, exchange, has_checkpoint_of, kill_and_restart, listing,
    refuse, restart_from_checkpoint, run_checks, stop_and_restart, take,
)


def check_resizing():
    """A queue drains, is removed and comes back smaller, beside one that keeps its chain."""
    confirm(["OPEN other 8", "POP other 0 43"])
    confirm(["OPEN big 32768", "POP big 0 0", "POP big 1 1", "POP big 2 32769"])
    restart_from_checkpoint()
    refuse("not_empty", ["DROP big"])
    assert exchange(["RECOVER big"]) == ["OK 3", "0 0", "1 1", "2 32769"]
    confirm(["USED big 1", "USED big 2"])
    refuse("not_empty", ["DROP big"])
    confirm(["USED big 0", "DROP big"])
    assert exchange(["LIST"]) == ["OK 1", "other 8 1"]

    kill_and_restart()
    refuse("no_queue", ["DROP big", "POP big 0 0", "USED big 0", "RECOVER big", "TAKE big"])

    confirm(["OPEN big 4", "POP big 3 500"])
    refuse("bad_head", ["POP big 4 501"])
    refuse("too_far", ["POP big 0 505"])
    refuse("size_differs", ["OPEN big 32768"])
    kill_and_restart()
    assert exchange(["RECOVER big"]) == ["OK 1", "3 500"]

    confirm(["USED big 3", "DROP big", "OPEN big 4"])
    assert take("big") == ["OK 0 1 none"]


def check_checkpoint():
    """A checkpoint leaves a removed queue out, and keeps its token."""
    confirm(["OPEN busy 4", "POP busy 0 0", "OPEN gone 2"])
    assert take("busy") + take("gone") == ["OK 1 1 0", "0 0", "OK 0 2 none"]
    restart_from_checkpoint()
    assert has_checkpoint_of("gone")

    refuse("bad_arguments", ["DROP", "DROP gone 2"])
    refuse("bad_name", [f"DROP {'x' * 65}"])
    refuse("not_empty", ["DROP busy"])
    confirm(["DROP gone"])
    restart_from_checkpoint()
    assert has_checkpoint_of("busy") and not has_checkpoint_of("gone")
    assert exchange(["LIST"]) == ["OK 1", "busy 4 1"]
    assert take("busy") == ["OK 1 3 0", "0 0"]


def check_quota():
    """A removed queue doesn't count toward the most queues."""
    names = [f"q{number}" for number in range(1, MAX_QUEUES)]
    confirm(["OPEN busy 4", "POP busy 0 0"] + [f"OPEN {name} 1" for name in names])
    refuse("too_many_queues", ["OPEN extra 1"])
    confirm(["DROP q1", "OPEN extra 1"])
    stop_and_restart()
    refuse("too_many_queues", ["OPEN q1 1"])
    confirm(["DROP extra"] + [f"DROP {name}" for name in names[1:]])
    assert exchange(["LIST"]) == ["OK 1", "busy 4 1"]


def check_rival_operators():
    """Each client drops the queue that the others work on, and none may lose its own chain."""

    def run_client(head):
        with Client() as client:
            for _ in range(200):
                assert client.ask("OPEN disk 8") == ["OK"]
                popped = client.ask(f"POP disk {head} {head}")
                if popped != ["ERR no_queue"]:
                    assert popped == ["OK"]
                    assert client.ask("DROP disk") == ["ERR not_empty"]
                    assert client.ask(f"USED disk {head}") == ["OK"]
                assert client.ask("DROP disk")[0] in ["OK", "ERR not_empty", "ERR no_queue"]

    with ThreadPoolExecutor(3) as pool:
        list(pool.map(run_client, range(3)))
    assert exchange(["LIST"]) == ["OK 0"]


def take_and_drop(names, first_token):
    confirm([f"OPEN {name} {MAX_SIZE}" for name in names])
    replies = [f"OK 0 {first_token + at} none" for at in range(len(names))]
    assert exchange([f"TAKE {name}" for name in names]) == replies
    confirm([f"DROP {name}" for name in names])


def check_largest_sizes():
    """Takes and removes the most queues five times over, beside a full one of the largest size."""
    chains = [(head, head) for head in range(MAX_SIZE)]
    confirm([f"OPEN full {MAX_SIZE}"] + [f"POP full {head} {index}" for head, index in chains])
    room = MAX_QUEUES - 1
    names = [f"{number:064}" for number in range(5 * room)]
    for at in range(0, len(names), room):
        take_and_drop(names[at : at + room], at + 1)

    # The first restart makes a checkpoint of them all, and the second reads it.
    for _ in range(2):
        kill_and_restart()
        replies = exchange(["DROP full", "LIST", "RECOVER full"])
        assert replies == ["ERR not_empty", "OK 1", f"full {MAX_SIZE} {MAX_SIZE}"] + listing(chains)

    owners = {name: at + 1 for at, name in enumerate(names) if at % 5 == 0}
    confirm([f"OPEN {name} 1" for name in owners])
    refuse("not_owner", [f"POP {name} 0 0" for name in owners])
    confirm([f"POP {name} 0 0 {token}" for name, token in owners.items()])
    assert take("full")[0] == f"OK {MAX_SIZE} {len(names) + 1} {MAX_SIZE - 1}"
    confirm([f"USED full {head} {len(names) + 1}" for head in range(MAX_SIZE)] + ["DROP full"])


run_checks(
    check_resizing,
    check_checkpoint,
    check_quota,
    check_rival_operators,
    check_largest_sizes,
)
