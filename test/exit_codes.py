#!/usr/bin/env python3
"""Checks the exit codes, with real signals and files."""
import os
import signal
import subprocess

from harness import MAX_QUEUES, PORT, PROGRAM, confirm, connect, exchange, run_checks, start, stop


def exit_code_of(*options):
    return subprocess.run([PROGRAM, *options], timeout=30).returncode


def check_failed_starts():
    assert exit_code_of("--listen", "nonsense") == 2
    assert exit_code_of("--listen", f"127.0.0.1:{PORT + 1}") == 3, "the data is in use"
    assert exit_code_of("--listen", f"127.0.0.1:{PORT}", "--data", "other") == 1, "so is the port"


def check_signals():
    """Each stops the server with 0, though a client is connected, and nothing is lost."""
    confirm(["OPEN rep 4", "POP rep 0 4", "POP rep 1 5"])
    for by in [signal.SIGTERM, signal.SIGINT]:
        with connect():
            stop(by)
        start()
        assert exchange(["RECOVER rep"]) == ["OK 2", "0 4", "1 5"]


def check_damaged_data():
    confirm([f"OPEN q{number} 8" for number in range(MAX_QUEUES)])
    stop()
    for name in ["journal.0", "journal.1"]:
        os.truncate(f"data/{name}", os.path.getsize(f"data/{name}") // 2)
    assert exit_code_of("--listen", f"127.0.0.1:{PORT}") == 4, "records have been lost"


run_checks(check_failed_starts, check_signals, check_damaged_data)
