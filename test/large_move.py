#!/usr/bin/env python3
"""Moves a run of 300,000 statements through the built server, during its indexing and after it.

Usage: large_move.py, with PROGRAM and PORT set.
"""
from harness import (
    Server, call, expect_download, log_in, publish, timed, upload, wait_for, wait_until_indexed,
)
from printer import DATED, LAYOUT, dated_page

ACCOUNTS = 300_000
COUNTS = {"added": ACCOUNTS, "replaced": 0, "superseded": 0, "kept": 0, "held_back": 0}


def january(account):
    return dated_page(account, b"31/01/2027")


def standing(shown):
    return shown["month"], shown["number"], shown["stage"]


def move(ops, run, month):
    with timed(f"move to {month}"):
        return standing(call(ops, "PUT", f"{run}/month", {"month": month}))


def check_move_while_indexing(ops, layout):
    run = upload(ops, "2027-02", [b"".join(map(january, range(ACCOUNTS)))], layout)
    wait_for(ops, run, lambda shown: any(tally["count"] for tally in shown["summary"].values()))
    assert move(ops, run, "2027-01") == ("2027-01", 1, "indexing")
    with timed("finish indexing"):
        wait_until_indexed(ops, run)

    shown = call(ops, "GET", run)
    assert standing(shown) == ("2027-01", 1, "indexed")
    assert shown["summary"]["statements"]["count"] == ACCOUNTS
    assert call(ops, "GET", f"{run}/changes/counts") == COUNTS
    return run


def main():
    with Server():
        ops = log_in("ops")
        undated = check_move_while_indexing(ops, LAYOUT)
        assert move(ops, undated, "2027-03") == ("2027-03", 1, "indexed")

        dated = check_move_while_indexing(ops, DATED)
        publish(ops, dated)
        expect_download(ops, "/accounts/0000007/statements/2027-01", [january(7)])
        call(ops, "POST", f"{dated}/withdraw")
        assert move(ops, dated, "2027-03") == ("2027-03", 2, "indexing")


if __name__ == "__main__":
    main()
