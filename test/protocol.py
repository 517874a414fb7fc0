#!/usr/bin/env python3
"""Sends odd words and lines, and reads what the server logs about its refusals."""
from harness import (
    Client, confirm, exchange, new_log_lines, refuse, refusing_disk, run_checks, start_afresh,
    stop_and_restart, take,
)


def check_odd_words():
    """Spaces and tabs part the words, numbers may have leading zeros, and a name's case counts."""
    confirm([f"OPEN b{number} 1" for number in [100, 10, 1, 0]])
    confirm([" OPEN  Odd\t003 ", "POP Odd 02 065535", "POP Odd 0 2"])
    refuse("too_far", ["POP Odd 1 6", "POP Odd 1 65534"])
    confirm(["POP Odd 1 0"])
    assert exchange(["RECOVER Odd"]) == ["OK 3", "2 65535", "1 0", "0 2"]
    refuse("no_queue", ["RECOVER odd"])
    assert exchange(["LIST"]) == ["OK 5", "Odd 3 3", "b0 1 0", "b1 1 0", "b10 1 0", "b100 1 0"]


def check_empty_line():
    """It closes the connection, so the report after it isn't run."""
    confirm(["OPEN rep 4", "POP rep 3 3", "POP rep 0 4", "POP rep 1 5"])
    assert take("rep")[0] == "OK 3 1 5"
    with Client() as client:
        client.socket.sendall(b"USED rep 3 1\n\nUSED rep 0 1\n")
        assert client.replies.read() == "OK\nERR unknown_command\n"
    stop_and_restart()
    assert exchange(["RECOVER rep"]) == ["OK 2", "0 4", "1 5"]


def check_order_of_reasons():
    """The first reason that applies is given, and only two of these refusals are logged."""
    start_afresh(keeps_log=True)
    confirm(["OPEN gap 8"])
    assert exchange(["TAKE gap"] * 10)[-1] == "OK 0 10 none"
    new_log_lines()

    refuse("bad_head", ["POP nope 65536 0", "USED gap 65536 1", "POP gap 8 16 010"])
    refuse("no_queue", ["POP nope 8 0"])
    refuse("not_owner", ["POP gap 8 16 1"])
    refuse("not_in_flight", ["USED gap 8 010"])
    assert new_log_lines() == [
        'warn: rejected a pop queue="gap" head=8 reason="not_owner" token=1',
        'warn: rejected a completion queue="gap" head=8 reason="not_in_flight" token=10',
    ]


def check_refusals_by_the_disk():
    """Each is logged twice, as the disk's error and as the request's refusal."""
    start_afresh(keeps_log=True)
    confirm(["OPEN gone 2", "OPEN rep 4", "POP rep 3 3", "POP rep 0 4", "POP rep 1 5"])
    new_log_lines()

    with refusing_disk():
        for request, logged in [
            ("TAKE rep", 'warn: rejected a takeover queue="rep" reason="not_saved"'),
            ("USED rep 3", 'warn: rejected a completion queue="rep" head=3 reason="not_saved"'),
            ("DROP gone", 'warn: rejected a removal queue="gone" reason="not_saved"'),
        ]:
            refuse("not_saved", [request])
            error, warning = new_log_lines()
            assert error.startswith("error: can't write to the log") and warning == logged
    assert take("rep") == ["OK 3 1 5", "3 3", "0 4", "1 5"]


run_checks(check_odd_words, check_empty_line, check_order_of_reasons, check_refusals_by_the_disk)
