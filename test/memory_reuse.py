#!/usr/bin/env python3
"""Checks that work which is over gives its memory back."""
import random
from contextlib import ExitStack

from harness import confirm, connect, exchange, fill_memory, run_checks, short_memory, start_afresh


def room_after(history):
    """How many chains fit in a new server's memory, once it has been through the history."""
    start_afresh(memory="16M")
    with ExitStack() as connections:
        history(connections)
        return sum(map(len, fill_memory("room").values()))


def complete_all_but(kept):
    """A history that fills the memory, and completes all but a few chains of each queue."""

    def history(_):
        for name, heads in fill_memory("old").items():
            used = random.sample(heads, max(0, len(heads) - kept))
            confirm([f"USED {name} {head}" for head in used])

    return history


def stay_after(request, unfinished=""):
    """A history in which many clients each send a burst, take its replies and stay connected."""

    def history(connections):
        confirm(["OPEN old 8", "POP old 0 0"])
        burst = [request] * (60_000 // len(f"{request}\n"))
        replies = "".join(f"{line}\n" for line in exchange(burst))
        for _ in range(200):
            client = connections.enter_context(connect())
            client.sendall(("".join(f"{line}\n" for line in burst) + unfinished).encode())
            with client.makefile() as reader:
                assert reader.read(len(replies)) == replies

    return history


def leave_after_refused_pops(_):
    """A history in which many clients have a pop refused in each of many queues, and then leave."""
    names = [f"idle{number}" for number in range(1000)]
    confirm([f"OPEN {name} 1" for name in names])
    with short_memory():
        for _ in range(300):
            assert exchange([f"POP {name} 0 0" for name in names]) == ["ERR no_memory"] * len(names)


def check_memory_is_given_back():
    """Work that's over may not keep memory from later pops, whatever it was."""
    histories = {
        "every chain completed": complete_all_but(0),
        "one chain left in each queue": complete_all_but(1),
        "a thousand left in each queue": complete_all_but(1000),
        "bursts of pops": stay_after("POP old 0 0"),
        "bursts of listings": stay_after("LIST"),
        "bursts that end within a line": stay_after("POP old 9 9", unfinished="POP ol"),
        "pops that were refused": leave_after_refused_pops,
    }
    at_first = room_after(lambda _: None)
    rooms = {name: room_after(history) for name, history in histories.items()}

    # Lists grow by doubling and some work remains, so not quite all of the room comes back.
    cramped = {name: room for name, room in rooms.items() if room < at_first * 3 // 4}
    assert not cramped, f"room for {at_first} chains at first, but then {cramped}"


run_checks(check_memory_is_given_back)
