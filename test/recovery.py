#!/usr/bin/env python3
"""Recovers: repeated reports, refused pops, and crowds of new connections."""
import asyncio
import select
import socket
import threading
import time
from contextlib import ExitStack

from harness import MAX_CONNECTIONS, PORT
from harness import Client, allow_most_connections, confirm, connect, exchange, take
from harness import refusing_disk, short_memory
from harness import kill_and_restart, run_checks, start_afresh

MAX_WAIT = 5  # seconds


def check_repeats():
    confirm(["OPEN rep 4", "POP rep 0 0", "POP rep 1 1"])
    reports = ["USED rep 0", "POP rep 2 2", "POP rep 3 3", "USED rep 2", "USED rep 1"]
    confirm(reports)
    kill_and_restart()
    assert exchange(reports) == ["ERR not_in_flight", "OK", "OK", "OK", "ERR not_in_flight"]
    assert exchange(["RECOVER rep"]) == ["OK 1", "3 3"]

    confirm(["OPEN q 2", "POP q 0 0", "USED q 0", "POP q 0 1", "POP q 1 2", "USED q 1"])
    confirm(["POP q 1 3", "USED q 1", "POP q 1 4"])
    kill_and_restart()
    assert take("q") == ["OK 2 1 4", "0 1", "1 4"]


def check_refused_pops():
    start_afresh(memory="32M")
    with Client() as client:
        assert client.ask("OPEN gap 8", "OPEN other 4", "POP gap 0 10") == ["OK"] * 3
        with refusing_disk():
            assert client.ask("POP gap 1 11", "POP gap 2 12") == ["ERR not_saved"] * 2
        assert client.ask("POP gap 3 13", "POP gap 3 19") == ["ERR not_saved", "ERR too_far"]
        assert client.ask("POP gap 0 10", "POP other 0 0") == ["OK", "OK"]
        assert take("gap") == ["OK 1 1 10", "0 10"]
        assert client.ask("POP gap 3 13") == ["ERR not_owner"]

        with refusing_disk():
            assert client.ask("POP gap 1 11 1") == ["ERR not_saved"]
        assert client.ask("USED gap 0 1", "POP gap 2 12 1") == ["OK", "ERR not_saved"]
        assert client.ask("POP gap 1 11 1", "POP gap 2 12 1", "POP gap 3 13 1") == ["OK"] * 3
        assert exchange(["RECOVER gap"]) == ["OK 3", "1 11", "2 12", "3 13"]

        with short_memory():
            assert client.ask("POP gap 4 14 1") == ["ERR no_memory"]
        assert client.ask("POP gap 5 15 1") == ["ERR no_memory"]
        confirm(["POP gap 5 15 1"])
        assert exchange(["RECOVER gap"]) == ["OK 4", "1 11", "2 12", "3 13", "5 15"]

        assert client.ask("OPEN spare 2") == ["OK"]
        with refusing_disk():
            assert client.ask("POP spare 0 5") == ["ERR not_saved"]
        confirm(["DROP spare", "OPEN spare 4"])
        assert client.ask("POP spare 1 0") == ["OK"]
        assert exchange(["RECOVER spare"]) == ["OK 1", "1 0"]


async def reconnect(early, late, batch):
    """Some backends take their queues and get to work, and then the others connect all at once.

    Returns each one's token, and how long it waited for that.
    """
    tokens, waits, at_work = [], [], set()

    async def run_backend(name):
        began = time.monotonic()
        reader, writer = await asyncio.open_connection("127.0.0.1", PORT)
        writer.write(f"TAKE {name}\n".encode())
        status, count, token, furthest = (await reader.readline()).decode().split()
        waits.append(time.monotonic() - began)
        tokens.append(int(token))
        assert (status, count, furthest) == ("OK", "0", "none")

        first = 0
        completions = "".join(f"USED {name} {head} {token}\n" for head in range(batch))
        while len(at_work) < early + late:
            pops = "".join(f"POP {name} {head} {first + head} {token}\n" for head in range(batch))
            writer.write((pops + completions).encode())
            assert await reader.readexactly(6 * batch) == b"OK\n" * 2 * batch
            first = (first + batch) % 65536
            at_work.add(name)
        writer.close()

    async def join_later(name):
        while len(at_work) < early:
            await asyncio.sleep(0.1)
        await run_backend(name)

    backends = [run_backend(f"b{number}") for number in range(early)]
    backends += [join_later(f"b{number}") for number in range(early, early + late)]
    await asyncio.wait_for(asyncio.gather(*backends), 60)
    return tokens, waits


def check_busy_server():
    confirm([f"OPEN b{number} 256" for number in range(500)])
    kill_and_restart()
    tokens, waits = asyncio.run(reconnect(early=100, late=400, batch=128))
    assert sorted(tokens) == list(range(1, 501))
    assert max(waits) < MAX_WAIT, f"a TAKE waited {max(waits):.1f} s"


def check_stream_of_newcomers():
    """Clients connect and hang up as fast as they can, until a backend has done its work."""
    confirm(["OPEN disk 8"])
    is_done = threading.Event()

    def come_and_go():
        for _ in range(2000):
            if not is_done.is_set():
                connect().close()

    crowd = [threading.Thread(target=come_and_go) for _ in range(4)]
    with connect() as backend:
        backend.settimeout(MAX_WAIT)
        for thread in crowd:
            thread.start()
        try:
            for index in range(200):
                backend.sendall(f"POP disk 0 {index}\nUSED disk 0\n".encode())
                assert backend.makefile().read(6) == "OK\nOK\n"
        finally:
            is_done.set()
            for thread in crowd:
                thread.join()


def check_crowd_over_the_limit():
    """Just 1,000 get in. The others aren't turned away, and get in as places come free."""
    with ExitStack() as connections:
        clients = [connections.enter_context(connect()) for _ in range(MAX_CONNECTIONS + 100)]
        for client in clients:
            client.sendall(b"OPEN disk 8\n")
        inside, outside = clients[:MAX_CONNECTIONS], clients[MAX_CONNECTIONS:]
        for turn in [inside, outside[:50], outside[50:]]:
            for client in turn:
                assert client.recv(3, socket.MSG_WAITALL) == b"OK\n"

            poller = select.poll()
            for client in outside:
                poller.register(client, select.POLLIN)
            assert poller.poll(500) == [], "the clients over the limit have to wait"
            for _ in range(50):
                inside.pop().close()


allow_most_connections()
run_checks(
    check_repeats,
    check_refused_pops,
    check_busy_server,
    check_stream_of_newcomers,
    check_crowd_over_the_limit,
)
