#!/usr/bin/env python3
"""Runs the largest queues, the oldest chains and the most queues through restarts."""
import random

from harness import (
    MAX_QUEUES, MAX_SIZE, confirm, exchange, kill_and_restart, leave_slow_chain, listing,
    run_checks, stop_and_restart,
)


def fill_largest_queue():
    """Pops in a random order across the wrap, often enough to bring on a checkpoint.

    Returns the queue's row of `LIST`.
    """
    name = "q" * 64
    confirm([f"OPEN {name} {MAX_SIZE}"])
    heads = random.sample(range(MAX_SIZE), MAX_SIZE)
    chains = [(head, (50000 + at) % 65536) for at, head in enumerate(heads)]
    pops = [f"POP {name} {head} {index}" for head, index in random.sample(chains, MAX_SIZE)]
    confirm(pops + [f"USED {name} {head}" for head in range(MAX_SIZE)] + pops)

    kill_and_restart()
    assert exchange([f"RECOVER {name}"] * 20) == listing(chains) * 20

    confirm([f"USED {name} {head}" for head in heads[1::2]])
    # No index is too far in this queue. The one opposite the furthest counts as ahead.
    opposite = (heads[1], (chains[-1][1] + MAX_SIZE) % 65536)
    confirm([f"POP {name} {opposite[0]} {opposite[1]}"])
    assert exchange([], unfinished=f"USED {name} {heads[0]}") == []
    kill_and_restart()
    assert exchange([f"RECOVER {name}"]) == listing(chains[::2] + [opposite])
    return (name, MAX_SIZE, MAX_SIZE // 2 + 1)


def check_slow_chain():
    chains = leave_slow_chain()
    assert exchange(["RECOVER lap"]) == listing(chains)

    kill_and_restart()
    assert exchange(["RECOVER lap", "POP lap 1 65534"]) == listing(chains) + ["ERR index_in_flight"]
    assert exchange(["USED lap 0", "RECOVER lap"]) == ["OK"] + listing(chains[:2])

    stop_and_restart()
    assert exchange(["RECOVER lap"]) == listing(chains[:2])


def fill_with_most_laps():
    """Fills the largest queue in strides of half a lap, and completes the newest half.

    Returns the queue's row of `LIST`.
    """
    name = "s" * 64
    heads = random.sample(range(MAX_SIZE), MAX_SIZE)
    chains = [(head, at * MAX_SIZE % 65536) for at, head in enumerate(heads)]
    pops = [f"POP {name} {head} {index}" for head, index in chains]
    used = [f"USED {name} {head}" for head in reversed(heads)]
    confirm([f"OPEN {name} {MAX_SIZE}"] + pops + used + pops)

    kill_and_restart()
    assert exchange([f"RECOVER {name}"]) == listing(chains)
    confirm(pops + used[: MAX_SIZE // 2])
    assert exchange([f"RECOVER {name}"]) == listing(chains[: MAX_SIZE // 2])
    return (name, MAX_SIZE, MAX_SIZE // 2)


def check_most_queues():
    """Two of them hold as much as a queue can."""
    rows = [fill_largest_queue(), fill_with_most_laps()]
    names = [f"{number:064}" for number in range(MAX_QUEUES - len(rows))]
    confirm([f"OPEN {name} {MAX_SIZE}" for name in names])
    assert exchange(["OPEN another 8"]) == ["ERR too_many_queues"]

    # The first restart makes a checkpoint of them all, and the second reads it.
    for _ in range(2):
        kill_and_restart()
        assert exchange(["LIST"]) == listing(sorted(rows + [(name, MAX_SIZE, 0) for name in names]))


run_checks(check_slow_chain, check_most_queues)
