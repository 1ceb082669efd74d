#!/usr/bin/env python3
"""Joins and checks a national month that has many reruns, while an agent goes on downloading.

It makes every call, and only then fails, with a list of those that were late or ran out of memory.
Usage: PROGRAM=/path/to/server PORT=8099 slow/many_reruns.py
"""
import os
import random
import sys
import tempfile
import time
from concurrent.futures import ThreadPoolExecutor

sys.path.insert(0, os.path.join(os.path.dirname(os.path.abspath(__file__)), "../test"))
from harness import (
    Server, add_agent, add_outlets, call, downloading, expect_download, fill_directory, index,
    log_in, publish, timed,
)
from printer import dated_page, statement

ACCOUNTS = 300_000
OUTLETS = 30_000
MAX_SECONDS = 10
MAX_DOWNLOAD_SECONDS = 1
NO_COUNTS = {"added": 0, "replaced": 0, "superseded": 0, "kept": 0, "held_back": 0}
pick = random.Random(1).sample


def reprint(account, run):
    """Account 7's holder goes on downloading, and expects the same page from every run."""
    return dated_page(account) if account == 7 else statement(account, 1, b"RUN %d\r\n" % run)


def unfinished(account, run):
    return reprint(account, run).replace(b"OF 1", b"OF 2")


class Month:
    def __init__(self, ops, name):
        self.ops, self.name, self.runs, self.latest = ops, name, 0, {}
        self.publish(ACCOUNTS)

    def index(self, accounts, printer=reprint):
        self.runs += 1
        return index(self.ops, self.name, [b"".join(printer(n, self.runs) for n in accounts)])

    def publish(self, size, printer=reprint):
        accounts = pick(range(ACCOUNTS), size)
        publish(self.ops, self.index(accounts, printer))
        if printer is reprint:
            self.latest.update((account, self.runs) for account in accounts)


def join_outlets(month, outlets):
    """Returns a function that makes H1's joined download, and checks it."""
    joined = [reprint(outlet, month.latest[outlet]) for outlet in outlets]
    wanjiku = log_in("wanjiku")
    return lambda: expect_download(wanjiku, f"/accounts/H1/outlets/{month.name}/joined", joined)


def check(month, join, rerun):
    """Returns a line for each call that was late. A wrong answer stops the script."""
    superseded = sum(run > 1 for run in month.latest.values())
    counts = {**NO_COUNTS, "replaced": ACCOUNTS - superseded, "superseded": superseded}
    only_head = {"items": [{"account": "H1", "run": None, "reason": "absent"}], "next": None}
    missing = f"/months/{month.name}/missing"
    expected = {
        f"{rerun}/changes/counts": counts,
        f"{rerun}/changes?effect=held_back": {"items": [], "next": None},
        f"{missing}?limit=1": only_head,
        f"{missing}?with={rerun.removeprefix('/runs/')}": only_head,
    }

    late = []

    def note(step, seconds, limit):
        line = f"{month.name}, {step}: {seconds:.2f} s"
        print(line, flush=True)
        if seconds >= limit:
            late.append(f"late: {line}, against {limit} s")

    def make_calls(load):
        began = time.monotonic()
        join()
        note(f"{load}, join {OUTLETS:,} outlets", time.monotonic() - began, MAX_SECONDS)
        for path, reply in expected.items():
            began = time.monotonic()
            assert call(month.ops, "GET", path) == reply, path
            note(f"{load}, {path}", time.monotonic() - began, MAX_SECONDS)

    make_calls("alone")
    own = "/accounts/0000007/statements/2026-12"
    with downloading(log_in("otieno"), own, dated_page(7)) as waits:
        make_calls("beside eight downloaders")
    note("an agent's slowest download", max(waits), MAX_DOWNLOAD_SECONDS)
    return late


def check_memory(server, join):
    """Returns a line for each join that failed."""
    server.restart(STET_MEMORY="256M")
    with timed("join 16 times at once, in 256 MB"), ThreadPoolExecutor(16) as pool:
        joins = [pool.submit(join) for _ in range(16)]
    return [f"a join in 256 MB failed: {it.exception()!r}" for it in joins if it.exception()]


def set_up_directory(ops):
    """Returns H1's outlets."""
    fill_directory(ops, ACCOUNTS)
    add_agent(ops, "wanjiku", "H1")
    add_agent(ops, "otieno", "0000007")
    outlets = sorted(pick(range(8, ACCOUNTS), OUTLETS))
    add_outlets(ops, "H1", outlets)
    return outlets


def main():
    with Server() as server:
        ops = log_in("ops")
        outlets = set_up_directory(ops)

        with timed("publish 1,000 small reruns"):
            december = Month(ops, "2026-12")
            rerun = december.index(pick(range(ACCOUNTS), ACCOUNTS))
            for _ in range(1_000):
                december.publish(100)
        join = join_outlets(december, outlets)
        faults = check(december, join, rerun)

        with timed("publish six whole reruns that are held back"):
            january = Month(ops, "2027-01")
            for _ in range(6):
                january.publish(ACCOUNTS, unfinished)
        rerun = january.index(pick(range(ACCOUNTS), ACCOUNTS))
        faults += check(january, join_outlets(january, outlets), rerun)

        faults += check_memory(server, join)

    if faults:
        sys.exit("\n".join(faults))


if __name__ == "__main__":
    with tempfile.TemporaryDirectory() as folder:
        os.chdir(folder)
        main()
