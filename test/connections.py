#!/usr/bin/env python3
"""Runs many connections at once: up to the limit, over it, and arriving at a busy server."""
import asyncio
import select
import socket
import threading
import time
from concurrent.futures import ThreadPoolExecutor
from contextlib import ExitStack

from harness import (
    MAX_CONNECTIONS, PORT, Client, allow_most_connections, confirm, connect, exchange,
    kill_and_restart, listing, run_checks,
)

MAX_WAIT = 5  # seconds


def check_many_backends():
    """Each of 500 connections pops its own head of one queue, and every other one completes it."""
    confirm(["OPEN shared 512"])

    def run_backend(head, client):
        with client:
            for request in [f"POP shared {head} {head}", f"USED shared {head}"][: 1 + head % 2]:
                assert client.ask(request) == ["OK"]

    clients = [Client() for _ in range(500)]
    with ThreadPoolExecutor(50) as pool:
        list(pool.map(run_backend, range(500), clients))
    assert exchange(["RECOVER shared"]) == listing([(head, head) for head in range(0, 500, 2)])


def check_most_connections():
    """The client after the 1,000th waits, and is served as soon as one of the others leaves."""
    clients = [connect() for _ in range(MAX_CONNECTIONS)]
    for client in clients:
        client.sendall(b"OPEN shared 512\n")
    for client in clients:
        assert client.recv(3, socket.MSG_WAITALL) == b"OK\n"

    with connect() as waiting:
        waiting.sendall(b"OPEN shared 512\n")
        poller = select.poll()
        poller.register(waiting, select.POLLIN)
        assert poller.poll(500) == [], "a client over the limit has to wait"
        clients.pop().close()
        assert waiting.recv(3, socket.MSG_WAITALL) == b"OK\n"

    for client in clients:
        client.close()


def check_crowd_over_the_limit():
    """Just 1,000 get in. The others aren't turned away, and get in as places come free."""
    with ExitStack() as connections:
        clients = [connections.enter_context(connect()) for _ in range(MAX_CONNECTIONS + 100)]
        for client in clients:
            client.sendall(b"OPEN disk 8\n")
        inside, outside = clients[:MAX_CONNECTIONS], clients[MAX_CONNECTIONS:]
        for turn in [inside, outside[:50], outside[50:]]:
            for client in turn:
                assert client.recv(3, socket.MSG_WAITALL) == b"OK\n"

            poller = select.poll()
            for client in outside:
                poller.register(client, select.POLLIN)
            assert poller.poll(500) == [], "the clients over the limit have to wait"
            for _ in range(50):
                inside.pop().close()


async def reconnect(early, late, batch):
    """Some backends take their queues and get to work, and then the others connect all at once.

    Returns each one's token, and how long it waited for that.
    """
    tokens, waits, at_work = [], [], set()

    async def run_backend(name):
        began = time.monotonic()
        reader, writer = await asyncio.open_connection("127.0.0.1", PORT)
        writer.write(f"TAKE {name}\n".encode())
        status, count, token, furthest = (await reader.readline()).decode().split()
        waits.append(time.monotonic() - began)
        tokens.append(int(token))
        assert (status, count, furthest) == ("OK", "0", "none")

        first = 0
        completions = "".join(f"USED {name} {head} {token}\n" for head in range(batch))
        while len(at_work) < early + late:
            pops = "".join(f"POP {name} {head} {first + head} {token}\n" for head in range(batch))
            writer.write((pops + completions).encode())
            assert await reader.readexactly(6 * batch) == b"OK\n" * 2 * batch
            first = (first + batch) % 65536
            at_work.add(name)
        writer.close()

    async def join_later(name):
        while len(at_work) < early:
            await asyncio.sleep(0.1)
        await run_backend(name)

    backends = [run_backend(f"b{number}") for number in range(early)]
    backends += [join_later(f"b{number}") for number in range(early, early + late)]
    await asyncio.wait_for(asyncio.gather(*backends), 60)
    return tokens, waits


def check_busy_server():
    confirm([f"OPEN b{number} 256" for number in range(500)])
    kill_and_restart()
    tokens, waits = asyncio.run(reconnect(early=100, late=400, batch=128))
    assert sorted(tokens) == list(range(1, 501))
    assert max(waits) < MAX_WAIT, f"a TAKE waited {max(waits):.1f} s"


def check_stream_of_newcomers():
    """Clients connect and hang up as fast as they can, until a backend has done its work."""
    confirm(["OPEN disk 8"])
    is_done = threading.Event()

    def come_and_go():
        for _ in range(2000):
            if not is_done.is_set():
                connect().close()

    crowd = [threading.Thread(target=come_and_go) for _ in range(4)]
    with connect() as backend:
        backend.settimeout(MAX_WAIT)
        for thread in crowd:
            thread.start()
        try:
            for index in range(200):
                backend.sendall(f"POP disk 0 {index}\nUSED disk 0\n".encode())
                assert backend.makefile().read(6) == "OK\nOK\n"
        finally:
            is_done.set()
            for thread in crowd:
                thread.join()


allow_most_connections()
run_checks(
    check_many_backends,
    check_most_connections,
    check_crowd_over_the_limit,
    check_busy_server,
    check_stream_of_newcomers,
)
