#!/usr/bin/env python3
"""Joins and checks a national month that has many reruns, while an agent goes on downloading.

Usage: PROGRAM=/path/to/server PORT=8099 slow/many_reruns.py
"""
import os
import random
import sys
import tempfile
import time
from concurrent.futures import ThreadPoolExecutor
from contextlib import contextmanager

sys.path.insert(0, os.path.join(os.path.dirname(os.path.abspath(__file__)), "../test"))
from harness import (
    Server, add_agent, add_outlets, call, downloading, expect_download, fill_directory, index,
    log_in, publish, timed,
)
from printer import dated_page, statement

ACCOUNTS = 300_000
OUTLETS = 30_000
MAX_SECONDS = 10
NO_COUNTS = {"added": 0, "replaced": 0, "superseded": 0, "kept": 0, "held_back": 0}
pick = random.Random(1).sample


def reprint(account, run):
    """Account 7's holder goes on downloading, and expects the same page from every run."""
    return dated_page(account) if account == 7 else statement(account, 1, b"RUN %d\r\n" % run)


def unfinished(account, run):
    return reprint(account, run).replace(b"OF 1", b"OF 2")


class Month:
    def __init__(self, ops, name):
        self.ops, self.name, self.runs, self.latest = ops, name, 0, {}
        self.publish(ACCOUNTS)

    def index(self, accounts, printer=reprint):
        self.runs += 1
        return index(self.ops, self.name, [b"".join(printer(n, self.runs) for n in accounts)])

    def publish(self, size, printer=reprint):
        accounts = pick(range(ACCOUNTS), size)
        publish(self.ops, self.index(accounts, printer))
        if printer is reprint:
            self.latest.update((account, self.runs) for account in accounts)


@contextmanager
def promptly(step):
    began = time.monotonic()
    with timed(step):
        yield
    assert time.monotonic() - began < MAX_SECONDS, step


def check(month, outlets, rerun):
    superseded = sum(run > 1 for run in month.latest.values())
    counts = {**NO_COUNTS, "replaced": ACCOUNTS - superseded, "superseded": superseded}
    only_head = {"items": [{"account": "H1", "run": None, "reason": "absent"}], "next": None}
    missing = f"/months/{month.name}/missing"
    expected = {
        f"{rerun}/changes/counts": counts,
        f"{rerun}/changes?effect=held_back": {"items": [], "next": None},
        f"{missing}?limit=1": only_head,
        f"{missing}?with={rerun.removeprefix('/runs/')}": only_head,
    }

    joined = [reprint(outlet, month.latest[outlet]) for outlet in outlets]
    wanjiku = log_in("wanjiku")

    def join():
        expect_download(wanjiku, f"/accounts/H1/outlets/{month.name}/joined", joined)

    def make_calls():
        with promptly(f"join {OUTLETS:,} outlets"):
            join()
        for path, reply in expected.items():
            with promptly(path):
                assert call(month.ops, "GET", path) == reply, path

    make_calls()
    own = "/accounts/0000007/statements/2026-12"
    with downloading(log_in("otieno"), own, dated_page(7)) as waits:
        make_calls()
    assert max(waits) < 1
    return join


def set_up_directory(ops):
    """Returns H1's outlets."""
    fill_directory(ops, ACCOUNTS)
    add_agent(ops, "wanjiku", "H1")
    add_agent(ops, "otieno", "0000007")
    outlets = sorted(pick(range(8, ACCOUNTS), OUTLETS))
    add_outlets(ops, "H1", outlets)
    return outlets


def main():
    with Server() as server:
        ops = log_in("ops")
        outlets = set_up_directory(ops)

        with timed("publish 1,000 small reruns"):
            december = Month(ops, "2026-12")
            rerun = december.index(pick(range(ACCOUNTS), ACCOUNTS))
            for _ in range(1_000):
                december.publish(100)
        join = check(december, outlets, rerun)

        with timed("publish six whole reruns that are held back"):
            january = Month(ops, "2027-01")
            for _ in range(6):
                january.publish(ACCOUNTS, unfinished)
        check(january, outlets, january.index(pick(range(ACCOUNTS), ACCOUNTS)))

        server.restart(STET_MEMORY="256M")
        with timed("join 16 times at once, in 256 MB"), ThreadPoolExecutor(16) as pool:
            list(pool.map(lambda _: join(), range(16)))


with tempfile.TemporaryDirectory() as folder:
    os.chdir(folder)
    main()
