"""Starts the built server and talks to it, for the scripts in this folder.

The test runner starts each script in an empty folder, and sets PROGRAM and PORT.
"""
import os
import random
import resource
import shutil
import signal
import socket
import subprocess
import threading
import time
from contextlib import ExitStack, contextmanager
from itertools import takewhile
from pathlib import Path

PROGRAM, PORT = os.environ["PROGRAM"], int(os.environ["PORT"])
MAX_SIZE, MAX_QUEUES, MAX_CONNECTIONS = 32768, 10000, 1000

server = None


def start(memory=None, keeps_log=False):
    """Starts the server on the data that's there. `memory` is a limit, such as "32M".

    A log that's kept has to be read by `new_log_lines`, before it fills its pipe.
    """
    global server
    server = subprocess.Popen(
        [PROGRAM, "--listen", f"127.0.0.1:{PORT}", "--data", "data"],
        env={**os.environ, "STET_MEMORY": memory} if memory else None,
        stdout=subprocess.PIPE,
        stderr=subprocess.PIPE if keeps_log else None,
        text=True,
    )
    assert server.stdout.readline() == f"listening on 127.0.0.1:{PORT}\n"


def kill():
    server.kill()
    server.wait()


def stop(by=signal.SIGTERM):
    server.send_signal(by)
    assert server.wait(30) == 0


def kill_and_restart(**options):
    kill()
    start(**options)


def stop_and_restart():
    stop()
    start()


def start_afresh(**options):
    """Replaces any server with one that has no data."""
    if server:
        kill()
        shutil.rmtree("data")
    start(**options)


def run_checks(*checks):
    """Each check gets a new server with no data, so none depends on another."""
    random.seed(1)
    try:
        for check in checks:
            start_afresh()
            check()
    finally:
        kill()


def new_log_lines():
    """The lines logged since the last call. A refused recovery's line marks their end.

    The runtime's own notices are left out, since they come whenever background work meets a fault.
    """
    refuse("no_queue", ["RECOVER end"])
    end = 'warn: rejected a recovery queue="end" reason="no_queue"\n'
    lines = [line.removesuffix("\n") for line in takewhile(lambda line: line != end, server.stderr)]
    return [line for line in lines if not line.endswith("(said once an hour)")]


@contextmanager
def refusing_disk():
    """The server can't write to any file meanwhile."""
    limits = resource.prlimit(server.pid, resource.RLIMIT_FSIZE)
    resource.prlimit(server.pid, resource.RLIMIT_FSIZE, (1, limits[1]))
    yield
    resource.prlimit(server.pid, resource.RLIMIT_FSIZE, limits)

    # The server goes on refusing records for a moment.
    deadline = time.monotonic() + 30
    while exchange(["OPEN probe 1"]) == ["ERR not_saved"] and time.monotonic() < deadline:
        time.sleep(0.1)
    confirm(["OPEN probe 1", "DROP probe"])


def allow_most_connections():
    """The usual limit of 1,024 open files leaves too little room for that many."""
    _, most_files = resource.getrlimit(resource.RLIMIT_NOFILE)
    resource.setrlimit(resource.RLIMIT_NOFILE, (2 * MAX_CONNECTIONS, most_files))


def connect():
    return socket.create_connection(("127.0.0.1", PORT), timeout=60)


class Client:
    """A connection that stays open from one request to the next."""

    def __init__(self):
        self.socket = connect()
        self.replies = self.socket.makefile()

    def __enter__(self):
        return self

    def __exit__(self, *_):
        self.replies.close()
        self.socket.close()

    def ask(self, *requests):
        """Sends the requests together, and returns a line for each. Read a listing's rows next."""
        self.socket.sendall("".join(f"{request}\n" for request in requests).encode())
        return self.read(len(requests))

    def read(self, count):
        return [self.replies.readline().removesuffix("\n") for _ in range(count)]


def exchange(requests, unfinished=""):
    """Sends all the requests, closes the sending side, and returns every line of the replies."""
    with connect() as client:

        def send():
            client.sendall(("".join(f"{line}\n" for line in requests) + unfinished).encode())
            client.shutdown(socket.SHUT_WR)

        sender = threading.Thread(target=send)
        sender.start()
        lines = client.makefile().read().splitlines()
        sender.join()
        return lines


def confirm(requests):
    assert exchange(requests) == ["OK"] * len(requests)


def listing(rows):
    return [f"OK {len(rows)}"] + [" ".join(map(str, row)) for row in rows]


def refuse(reason, requests):
    assert exchange(requests) == [f"ERR {reason}"] * len(requests)


def handover(token, furthest, chains):
    return [f"OK {len(chains)} {token} {furthest}"] + listing(chains)[1:]


def take(name):
    return exchange([f"TAKE {name}"])


def restart_from_checkpoint():
    """Makes enough reports to bring on a checkpoint, and then stops the server and starts it."""
    confirm(["OPEN churn 1"] + ["POP churn 0 44", "USED churn 0"] * 80_000 + ["DROP churn"])
    stop_and_restart()


def has_checkpoint_of(name):
    """Looks for the start of the queue's snapshot record, whose name has under 24 bytes."""
    record = b"\xc2\x2e\xa1" + bytes([64 + len(name)]) + name.encode()
    return any(record in file.read_bytes() for file in Path("data").glob("journal.?"))


def leave_slow_chain():
    """In the queue `lap`, head 3 waits while head 1 goes through every index, and then its index
    comes up again. Returns the chains in flight."""
    confirm(["OPEN lap 4", "POP lap 3 65534"])
    confirm([line for i in [65535, *range(65533)] for line in [f"POP lap 1 {i}", "USED lap 1"]])
    confirm(["POP lap 0 65534", "POP lap 2 65533"])
    return [(3, 65534), (2, 65533), (0, 65534)]


def fill_memory(prefix):
    """Fills new queues until memory runs short. Returns the heads in flight in each."""
    queues = {}
    for number in range(100):
        name = f"{prefix}{number}"
        pops = [f"POP {name} {head} {head}" for head in range(MAX_SIZE)]
        replies = exchange([f"OPEN {name} {MAX_SIZE}"] + pops)
        if replies[0] == "OK":
            queues[name] = [head for head, reply in enumerate(replies[1:]) if reply == "OK"]
        if set(replies) != {"OK"}:
            break
    assert "ERR no_memory" in replies
    return queues


@contextmanager
def short_memory():
    """Full queues take most of the memory, and clients that don't read take more than the rest.

    The queues alone would leave room again as soon as the requests that filled them were freed.
    Yields the heads in flight in each of those queues, which are removed at the end.
    """
    queues = fill_memory("filler")
    with ExitStack() as connections:
        for _ in range(20):
            client = connections.enter_context(connect())
            client.sendall(b"RECOVER filler0\n" * 100)
        for _ in range(50):  # By then, their sockets are full.
            confirm([f"OPEN filler0 {MAX_SIZE}"])
        yield queues
    for name, heads in queues.items():
        confirm([f"USED {name} {head}" for head in heads] + [f"DROP {name}"])
