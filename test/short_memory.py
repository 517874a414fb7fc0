#!/usr/bin/env python3
"""Checks what still works when memory is short."""
from harness import (
    MAX_QUEUES, MAX_SIZE, confirm, exchange, fill_memory, handover, kill_and_restart, listing,
    refuse, run_checks, short_memory, start_afresh, take,
)


def check_takeovers():
    """A full queue changes hands and drains while memory is short."""
    start_afresh(memory="32M")
    chains = [(head, head) for head in range(MAX_SIZE)]
    confirm([f"OPEN full {MAX_SIZE}"] + [f"POP full {head} {index}" for head, index in chains])
    with short_memory():
        for token in range(1, 11):
            replies = exchange(["OPEN another 8", "TAKE full", "OPEN another 8"])
            assert replies[0] == replies[-1] == "ERR no_memory"
            assert replies[1:-1] == handover(token, MAX_SIZE - 1, chains)
        confirm([f"USED full {head} 10" for head in range(MAX_SIZE)])


def check_removals():
    """Nearly the most queues are removed while memory is short, and each has a token to keep."""
    start_afresh(memory="32M")
    names = [f"{number:064}" for number in range(MAX_QUEUES - 100)]
    confirm([f"OPEN {name} 1" for name in names])
    assert exchange([f"TAKE {name}" for name in names])[-1] == f"OK 0 {len(names)} none"
    with short_memory() as fillers:
        refuse("no_memory", ["OPEN another 8"])
        confirm([f"DROP {name}" for name in names])
        refuse("no_memory", ["OPEN another 8"])
        rows = [(name, MAX_SIZE, len(heads)) for name, heads in fillers.items()]
        assert exchange(["LIST"]) == listing(sorted(rows))


def check_restart_when_full():
    """Data that fills the memory opens, even under a lower limit, and completions make room."""
    start_afresh(memory="32M")
    queues = fill_memory("q")
    confirm(["USED q0 0"])
    chains = [(head, head) for head in range(1, MAX_SIZE)]
    kill_and_restart(memory="28M")
    refuse("no_memory", ["OPEN another 8"])
    assert take("q0") == handover(1, MAX_SIZE - 1, chains)
    kill_and_restart(memory="32M")
    assert exchange(["RECOVER q0"]) == listing(chains)

    confirm([f"USED q0 {head} 1" for head, _ in chains])
    del queues["q0"]
    for name, heads in queues.items():
        confirm([f"USED {name} {head}" for head in heads])
    confirm([f"OPEN next {MAX_SIZE}"] + [f"POP next {head} {head}" for head in range(MAX_SIZE)])


run_checks(check_takeovers, check_removals, check_restart_when_full)
