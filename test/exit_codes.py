#!/usr/bin/env python3
"""Checks the exit codes, with real signals and files."""
import os
import subprocess

from harness import MAX_QUEUES, PORT, PROGRAM, confirm, connect, run_checks, stop


def check_exit_codes():
    confirm([f"OPEN q{number} 8" for number in range(MAX_QUEUES)])
    assert subprocess.run([PROGRAM, "--listen", "nonsense"], timeout=30).returncode == 2

    second = subprocess.run([PROGRAM, "--listen", f"127.0.0.1:{PORT + 1}"], timeout=30)
    assert second.returncode == 3, "a second server may not share the data"

    with connect():
        stop()

    for name in ["journal.0", "journal.1"]:
        os.truncate(f"data/{name}", os.path.getsize(f"data/{name}") // 2)
    damaged = subprocess.run([PROGRAM, "--listen", f"127.0.0.1:{PORT}"], timeout=30)
    assert damaged.returncode == 4, "a log that has lost records may not be served"


run_checks(check_exit_codes)
