#!/usr/bin/env python3
"""Repeats reports after a kill, and after the disk or memory has refused a pop."""
from harness import (
    Client, confirm, exchange, kill_and_restart, refusing_disk, run_checks, short_memory,
    start_afresh, take,
)


def check_repeats():
    confirm(["OPEN rep 4", "POP rep 0 0", "POP rep 1 1"])
    reports = ["USED rep 0", "POP rep 2 2", "POP rep 3 3", "USED rep 2", "USED rep 1"]
    confirm(reports)
    kill_and_restart()
    assert exchange(reports) == ["ERR not_in_flight", "OK", "OK", "OK", "ERR not_in_flight"]
    assert exchange(["RECOVER rep"]) == ["OK 1", "3 3"]

    confirm(["OPEN q 2", "POP q 0 0", "USED q 0", "POP q 0 1", "POP q 1 2", "USED q 1"])
    confirm(["POP q 1 3", "USED q 1", "POP q 1 4"])
    kill_and_restart()
    assert take("q") == ["OK 2 1 4", "0 1", "1 4"]


def check_refused_pops():
    start_afresh(memory="32M")
    with Client() as client:
        assert client.ask("OPEN gap 8", "OPEN other 4", "POP gap 0 10") == ["OK"] * 3
        with refusing_disk():
            assert client.ask("POP gap 1 11", "POP gap 2 12") == ["ERR not_saved"] * 2
        assert client.ask("POP gap 3 13", "POP gap 3 19") == ["ERR not_saved", "ERR too_far"]
        assert client.ask("POP gap 0 10", "POP other 0 0") == ["OK", "OK"]
        assert take("gap") == ["OK 1 1 10", "0 10"]
        assert client.ask("POP gap 3 13") == ["ERR not_owner"]

        with refusing_disk():
            assert client.ask("POP gap 1 11 1") == ["ERR not_saved"]
        assert client.ask("USED gap 0 1", "POP gap 2 12 1") == ["OK", "ERR not_saved"]
        assert client.ask("POP gap 1 11 1", "POP gap 2 12 1", "POP gap 3 13 1") == ["OK"] * 3
        assert exchange(["RECOVER gap"]) == ["OK 3", "1 11", "2 12", "3 13"]

        with short_memory():
            assert client.ask("POP gap 4 14 1") == ["ERR no_memory"]
        assert client.ask("POP gap 5 15 1") == ["ERR no_memory"]
        confirm(["POP gap 5 15 1"])
        assert exchange(["RECOVER gap"]) == ["OK 4", "1 11", "2 12", "3 13", "5 15"]

        assert client.ask("OPEN spare 2") == ["OK"]
        with refusing_disk():
            assert client.ask("POP spare 0 5") == ["ERR not_saved"]
        confirm(["DROP spare", "OPEN spare 4"])
        assert client.ask("POP spare 1 0") == ["OK"]
        assert exchange(["RECOVER spare"]) == ["OK 1", "1 0"]


def check_refused_pops_in_two_queues():
    """Each queue waits for its own refused pop."""
    with Client() as client:
        assert client.ask("OPEN gap 8", "OPEN rep 4", "POP rep 3 3") == ["OK"] * 3
        assert take("gap") == ["OK 0 1 none"]
        with refusing_disk():
            assert client.ask("POP gap 0 16 1", "POP rep 0 4") == ["ERR not_saved"] * 2
        assert client.ask("POP gap 0 16 1", "POP gap 4 17 1") == ["OK", "OK"]
        assert client.ask("POP rep 1 5") == ["ERR not_saved"]
        assert client.ask("POP rep 0 4", "POP rep 1 5") == ["OK", "OK"]
    assert exchange(["RECOVER rep"]) == ["OK 3", "3 3", "0 4", "1 5"]


def check_pop_refused_for_both_reasons():
    """Later pops get the reason that the refused pop got last."""
    start_afresh(memory="32M")
    with Client() as client:
        assert client.ask("OPEN spare 4", "POP spare 1 0") == ["OK", "OK"]
        with refusing_disk():
            assert client.ask("POP spare 0 1") == ["ERR not_saved"]
        with short_memory():
            assert client.ask("POP spare 2 2") == ["ERR not_saved"]
            assert client.ask("POP spare 0 1") == ["ERR no_memory"]
        assert client.ask("POP spare 2 2") == ["ERR no_memory"]
        assert client.ask("POP spare 0 1", "POP spare 2 2") == ["OK", "OK"]
    assert exchange(["RECOVER spare"]) == ["OK 3", "1 0", "0 1", "2 2"]


run_checks(
    check_repeats,
    check_refused_pops,
    check_refused_pops_in_two_queues,
    check_pop_refused_for_both_reasons,
)
