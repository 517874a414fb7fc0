#!/usr/bin/env python3
"""Runs the built server at its largest sizes, with real sockets, signals and files."""
import os
import random
import select
import socket
import subprocess
from concurrent.futures import ThreadPoolExecutor
from contextlib import ExitStack

from harness import MAX_CONNECTIONS, MAX_QUEUES, MAX_SIZE, PORT, PROGRAM
from harness import Client, allow_most_connections, confirm, connect, exchange, listing
from harness import fill_memory, leave_slow_chain, short_memory
from harness import kill_and_restart, run_checks, start_afresh, stop, stop_and_restart


def fill_largest_queue():
    """Pops in a random order across the wrap, often enough to bring on a checkpoint.

    Returns the queue's row of `LIST`.
    """
    name = "q" * 64
    confirm([f"OPEN {name} {MAX_SIZE}"])
    heads = random.sample(range(MAX_SIZE), MAX_SIZE)
    chains = [(head, (50000 + at) % 65536) for at, head in enumerate(heads)]
    pops = [f"POP {name} {head} {index}" for head, index in random.sample(chains, MAX_SIZE)]
    confirm(pops + [f"USED {name} {head}" for head in range(MAX_SIZE)] + pops)

    kill_and_restart()
    assert exchange([f"RECOVER {name}"] * 20) == listing(chains) * 20

    confirm([f"USED {name} {head}" for head in heads[1::2]])
    # No index is too far in this queue. The one opposite the furthest counts as ahead.
    opposite = (heads[1], (chains[-1][1] + MAX_SIZE) % 65536)
    confirm([f"POP {name} {opposite[0]} {opposite[1]}"])
    assert exchange([], unfinished=f"USED {name} {heads[0]}") == []
    kill_and_restart()
    assert exchange([f"RECOVER {name}"]) == listing(chains[::2] + [opposite])
    return (name, MAX_SIZE, MAX_SIZE // 2 + 1)


def check_slow_chain():
    chains = leave_slow_chain()
    assert exchange(["RECOVER lap"]) == listing(chains)

    kill_and_restart()
    assert exchange(["RECOVER lap", "POP lap 1 65534"]) == listing(chains) + ["ERR index_in_flight"]
    assert exchange(["USED lap 0", "RECOVER lap"]) == ["OK"] + listing(chains[:2])

    stop_and_restart()
    assert exchange(["RECOVER lap"]) == listing(chains[:2])


def fill_with_most_laps():
    """Fills the largest queue in strides of half a lap, and completes the newest half.

    Returns the queue's row of `LIST`.
    """
    name = "s" * 64
    heads = random.sample(range(MAX_SIZE), MAX_SIZE)
    chains = [(head, at * MAX_SIZE % 65536) for at, head in enumerate(heads)]
    pops = [f"POP {name} {head} {index}" for head, index in chains]
    used = [f"USED {name} {head}" for head in reversed(heads)]
    confirm([f"OPEN {name} {MAX_SIZE}"] + pops + used + pops)

    kill_and_restart()
    assert exchange([f"RECOVER {name}"]) == listing(chains)
    confirm(pops + used[: MAX_SIZE // 2])
    assert exchange([f"RECOVER {name}"]) == listing(chains[: MAX_SIZE // 2])
    return (name, MAX_SIZE, MAX_SIZE // 2)


def check_many_backends():
    """Each of 500 connections pops its own head of one queue, and every other one completes it."""
    confirm(["OPEN shared 512"])

    def run_backend(head, client):
        with client:
            for request in [f"POP shared {head} {head}", f"USED shared {head}"][: 1 + head % 2]:
                assert client.ask(request) == ["OK"]

    clients = [Client() for _ in range(500)]
    with ThreadPoolExecutor(50) as pool:
        list(pool.map(run_backend, range(500), clients))
    assert exchange(["RECOVER shared"]) == listing([(head, head) for head in range(0, 500, 2)])


def check_most_connections():
    """The client after the 1,000th waits, and is served as soon as one of the others leaves."""
    clients = [connect() for _ in range(MAX_CONNECTIONS)]
    for client in clients:
        client.sendall(b"OPEN shared 512\n")
    for client in clients:
        assert client.recv(3, socket.MSG_WAITALL) == b"OK\n"

    with connect() as waiting:
        waiting.sendall(b"OPEN shared 512\n")
        poller = select.poll()
        poller.register(waiting, select.POLLIN)
        assert poller.poll(500) == [], "a client over the limit has to wait"
        clients.pop().close()
        assert waiting.recv(3, socket.MSG_WAITALL) == b"OK\n"

    for client in clients:
        client.close()


def check_most_queues():
    """Two of them hold as much as a queue can."""
    rows = [fill_largest_queue(), fill_with_most_laps()]
    names = [f"{number:064}" for number in range(MAX_QUEUES - len(rows))]
    confirm([f"OPEN {name} {MAX_SIZE}" for name in names])
    assert exchange(["OPEN another 8"]) == ["ERR too_many_queues"]

    # The first restart makes a checkpoint of them all, and the second reads it.
    for _ in range(2):
        kill_and_restart()
        assert exchange(["LIST"]) == listing(sorted(rows + [(name, MAX_SIZE, 0) for name in names]))


def check_exit_codes():
    confirm([f"OPEN q{number} 8" for number in range(MAX_QUEUES)])
    assert subprocess.run([PROGRAM, "--listen", "nonsense"], timeout=30).returncode == 2

    second = subprocess.run([PROGRAM, "--listen", f"127.0.0.1:{PORT + 1}"], timeout=30)
    assert second.returncode == 3, "a second server may not share the data"

    with connect():
        stop()

    for name in ["journal.0", "journal.1"]:
        os.truncate(f"data/{name}", os.path.getsize(f"data/{name}") // 2)
    damaged = subprocess.run([PROGRAM, "--listen", f"127.0.0.1:{PORT}"], timeout=30)
    assert damaged.returncode == 4, "a log that has lost records may not be served"


def check_short_memory():
    """Completions and recoveries have to go on working, and completions have to make room."""
    start_afresh(memory="32M")
    queues = fill_memory("q")
    confirm(["USED q0 0"])
    kill_and_restart(memory="32M")
    assert exchange(["RECOVER q0"]) == listing([(head, head) for head in range(1, MAX_SIZE)])

    queues["q0"].remove(0)
    for name, heads in queues.items():
        confirm([f"USED {name} {head}" for head in heads])
    confirm([f"OPEN next {MAX_SIZE}"] + [f"POP next {head} {head}" for head in range(MAX_SIZE)])


def room_after(history):
    """How many chains fit in a new server's memory, once it has been through the history."""
    start_afresh(memory="16M")
    with ExitStack() as connections:
        history(connections)
        return sum(map(len, fill_memory("room").values()))


def complete_all_but(kept):
    """A history that fills the memory, and completes all but a few chains of each queue."""

    def history(_):
        for name, heads in fill_memory("old").items():
            used = random.sample(heads, max(0, len(heads) - kept))
            confirm([f"USED {name} {head}" for head in used])

    return history


def stay_after(request, unfinished=""):
    """A history in which many clients each send a burst, take its replies and stay connected."""

    def history(connections):
        confirm(["OPEN old 8", "POP old 0 0"])
        burst = [request] * (60_000 // len(f"{request}\n"))
        replies = "".join(f"{line}\n" for line in exchange(burst))
        for _ in range(200):
            client = connections.enter_context(connect())
            client.sendall(("".join(f"{line}\n" for line in burst) + unfinished).encode())
            with client.makefile() as reader:
                assert reader.read(len(replies)) == replies

    return history


def leave_after_refused_pops(_):
    """A history in which many clients have a pop refused in each of many queues, and then leave."""
    names = [f"idle{number}" for number in range(1000)]
    confirm([f"OPEN {name} 1" for name in names])
    with short_memory():
        for _ in range(300):
            assert exchange([f"POP {name} 0 0" for name in names]) == ["ERR no_memory"] * len(names)


def check_memory_is_given_back():
    """Work that's over may not keep memory from later pops, whatever it was."""
    histories = {
        "every chain completed": complete_all_but(0),
        "one chain left in each queue": complete_all_but(1),
        "a thousand left in each queue": complete_all_but(1000),
        "bursts of pops": stay_after("POP old 0 0"),
        "bursts of listings": stay_after("LIST"),
        "bursts that end within a line": stay_after("POP old 9 9", unfinished="POP ol"),
        "pops that were refused": leave_after_refused_pops,
    }
    at_first = room_after(lambda _: None)
    rooms = {name: room_after(history) for name, history in histories.items()}

    # Lists grow by doubling and some work remains, so not quite all of the room comes back.
    cramped = {name: room for name, room in rooms.items() if room < at_first * 3 // 4}
    assert not cramped, f"room for {at_first} chains at first, but then {cramped}"


allow_most_connections()
run_checks(
    check_most_queues,
    check_slow_chain,
    check_many_backends,
    check_most_connections,
    check_exit_codes,
    check_memory_is_given_back,
    check_short_memory,
)
