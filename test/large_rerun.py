#!/usr/bin/env python3
"""Checks a rerun of a national month through the built server, while an agent goes on downloading.

Usage: large_rerun.py, with PROGRAM and PORT set.
"""
import os
import random
import socket
import threading
import time
from concurrent.futures import ThreadPoolExecutor
from contextlib import contextmanager

from large_month import (
    DATED, PASSWORD, call, expect_download, log_in, start_server, statement, timed, upload,
    wait_for,
)

ACCOUNTS = 300_000
CORRECTIONS = 30
LAST = f"{ACCOUNTS - 1:07}"
MISSING = "/months/2026-12/missing"


def page(account):
    return statement(account, 1, b"PERIOD: 31/12/2026\r\n")


def list_accounts(ops, accounts):
    """Sends all of its requests before it reads a reply, which is far quicker than taking turns."""
    rest = (
        f"HTTP/1.1\r\nhost: localhost\r\nauthorization: Bearer {ops}\r\n"
        "content-type: application/json\r\ncontent-length: 2\r\n\r\n{}"
    )
    with socket.create_connection(("127.0.0.1", int(os.environ["PORT"])), 300) as client:
        client.sendall("".join(f"PUT /accounts/{n:07} {rest}" for n in accounts).encode())
        replies = b""
        while replies.count(b"}") < len(accounts):
            time.sleep(0.02)
            more = client.recv(1 << 20)
            assert more, "the server hung up"
            replies += more
    assert replies.count(b"HTTP/1.1 200") == len(accounts)


def index(ops, accounts):
    run = upload(ops, "2026-12", [b"".join(map(page, accounts))], DATED)
    wait_for(ops, run, lambda shown: shown["stage"] == "indexed")
    return run


@contextmanager
def downloading(agent):
    """Yields a list that ends up with each loop's longest wait."""
    done = threading.Event()

    def download_until_done():
        longest = 0
        while not done.wait(0.002):
            began = time.monotonic()
            expect_download(agent, "/accounts/0000007/statements/2026-12", [page(7)])
            longest = max(longest, time.monotonic() - began)
        return longest

    with ThreadPoolExecutor(8) as pool:
        loops = [pool.submit(download_until_done) for _ in range(8)]
        waits = []
        try:
            yield waits
        finally:
            done.set()
        waits.extend(loop.result() for loop in loops)
        print(f"the slowest download: {max(waits):.2f} s")


def check_rerun(ops, rerun):
    def only(*items):
        return {"items": list(items), "next": None}

    counts = {"added": 1, "replaced": ACCOUNTS - 1, "superseded": 0, "kept": 0, "held_back": 0}
    added = {"account": LAST, "listed": True, "other_run": None, "effect": "added"}
    expected = {
        f"{rerun}/changes/counts": counts,
        f"{rerun}/changes?effect=added": only(added),
        f"{rerun}/changes?listed=false": only(),
        MISSING: only({"account": LAST, "run": None, "reason": "absent"}),
        f"{MISSING}?with={rerun.removeprefix('/runs/')}": only(),
    }

    def check(path):
        with timed(path):
            assert call(ops, "GET", path) == expected[path], path

    with ThreadPoolExecutor(len(expected)) as pool:
        list(pool.map(check, expected))


def main():
    server = start_server()
    try:
        ops = log_in("ops")
        with timed(f"list {ACCOUNTS:,} accounts"), ThreadPoolExecutor(64) as pool:
            batches = (range(first, first + 200) for first in range(0, ACCOUNTS, 200))
            list(pool.map(lambda batch: list_accounts(ops, batch), batches))
        holder = call(ops, "POST", "/people", {"name": "otieno", "password": PASSWORD})["id"]
        call(ops, "PUT", "/accounts/0000007", {"holder": holder})

        # A file that isn't in the order of its accounts takes longest to check.
        pick = random.Random(1).sample
        with timed("index a run and its rerun"):
            call(ops, "POST", index(ops, pick(range(ACCOUNTS - 1), ACCOUNTS - 1)) + "/publish")
            corrections = [index(ops, pick(range(ACCOUNTS - 1), 100)) for _ in range(CORRECTIONS)]
            rerun = index(ops, pick(range(ACCOUNTS), ACCOUNTS))

        with downloading(log_in("otieno")):
            check_rerun(ops, rerun)
            for correction in corrections:
                call(ops, "POST", f"{correction}/publish")
            check_rerun(ops, rerun)

        server.terminate()
        assert server.wait(60) == 0
        server = start_server(STET_MEMORY="256M")
        with downloading(log_in("otieno")):
            check_rerun(ops, rerun)
    finally:
        server.kill()


if __name__ == "__main__":
    main()
