#!/usr/bin/env python3
"""Checks a rerun of a national month through the built server, while an agent goes on downloading.

Usage: large_rerun.py, with PROGRAM and PORT set.
"""
import random
from concurrent.futures import ThreadPoolExecutor

from harness import (
    Server, add_agent, call, downloading, fill_directory, index, log_in, publish, timed,
)
from printer import DATED, dated_page

ACCOUNTS = 300_000
CORRECTIONS = 30
LAST = f"{ACCOUNTS - 1:07}"
MISSING = "/months/2026-12/missing"


def index_accounts(ops, accounts):
    return index(ops, "2026-12", [b"".join(map(dated_page, accounts))], DATED)


def otieno_downloading():
    return downloading(log_in("otieno"), "/accounts/0000007/statements/2026-12", dated_page(7))


def check_rerun(ops, rerun):
    def only(*items):
        return {"items": list(items), "next": None}

    counts = {"added": 1, "replaced": ACCOUNTS - 1, "superseded": 0, "kept": 0, "held_back": 0}
    added = {"account": LAST, "listed": True, "other_run": None, "effect": "added"}
    expected = {
        f"{rerun}/changes/counts": counts,
        f"{rerun}/changes?effect=added": only(added),
        f"{rerun}/changes?listed=false": only(),
        MISSING: only({"account": LAST, "run": None, "reason": "absent"}),
        f"{MISSING}?with={rerun.removeprefix('/runs/')}": only(),
    }

    def check(path):
        with timed(path):
            assert call(ops, "GET", path) == expected[path], path

    with ThreadPoolExecutor(len(expected)) as pool:
        list(pool.map(check, expected))


def main():
    with Server() as server:
        ops = log_in("ops")
        with timed(f"list {ACCOUNTS:,} accounts"):
            fill_directory(ops, ACCOUNTS)
        add_agent(ops, "otieno", "0000007")

        # A file that isn't in the order of its accounts takes longest to check.
        pick = random.Random(1).sample
        with timed("index a run and its rerun"):
            printed = range(ACCOUNTS - 1)
            publish(ops, index_accounts(ops, pick(printed, len(printed))))
            corrections = [index_accounts(ops, pick(printed, 100)) for _ in range(CORRECTIONS)]
            rerun = index_accounts(ops, pick(range(ACCOUNTS), ACCOUNTS))

        with otieno_downloading():
            check_rerun(ops, rerun)
            for correction in corrections:
                publish(ops, correction)
            check_rerun(ops, rerun)

        server.restart(STET_MEMORY="256M")
        with otieno_downloading():
            check_rerun(ops, rerun)


if __name__ == "__main__":
    main()
