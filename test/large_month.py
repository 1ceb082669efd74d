#!/usr/bin/env python3
"""Runs a large month, and some awkward files, through the built server.

Usage: large_month.py [AGENTS PAGES_EACH OUTLETS], with PROGRAM and PORT set.
"""
import http.client
import socket
import sys
import time
from concurrent.futures import ThreadPoolExecutor
from contextlib import ExitStack, contextmanager

from harness import (
    PORT, Server, add_agent, add_outlets, call, expect_download, log_in, publish, response, timed,
    upload, wait_for, wait_until_indexed,
)
from printer import LAYOUT, LINE, statement

MIB = 1 << 20
COLUMNS = {
    "account": {"line": 2, "column": 11, "width": 7},
    "counter": {"line": 1, "column": 6, "width": 12},
    "total_label": "OF",
}


def publish_and_count(ops, run):
    """Returns the counts of statements, separators and quarantined stretches."""
    wait_until_indexed(ops, run)
    shown = publish(ops, run)
    at, cursor = 0, ""
    while cursor is not None:
        listed = call(ops, "GET", f"{run}/stretches?limit=1000&from={cursor}")
        for stretch in listed["items"]:
            assert at == stretch["start"] < stretch["end"], stretch
            at = stretch["end"]
        cursor = listed["next"]
    assert at == shown["bytes"]
    return tuple(tally["count"] for tally in shown["summary"].values())


def check_head_agent(ops, pages_each, outlets):
    add_agent(ops, "wanjiku", "HEAD-1")
    add_outlets(ops, "HEAD-1", range(outlets))

    # Account 1's rerun spans several windows. Account 2's is cut off.
    corrected = statement(1, 5_000)
    rerun = upload(ops, "2026-12", [corrected, statement(2, 1)[:-9]])
    assert publish_and_count(ops, rerun) == (1, 0, 1)
    wanjiku = log_in("wanjiku")
    with timed("download 5,000 pages"):
        expect_download(wanjiku, "/accounts/0000001/statements/2026-12", [corrected])
    with timed(f"download {outlets:,} outlets"):
        joined = (corrected if n == 1 else statement(n, pages_each) for n in range(outlets))
        expect_download(wanjiku, "/accounts/HEAD-1/outlets/2026-12/joined", joined)

    with response(wanjiku, "GET", "/accounts/0000001/statements/2026-12") as stalled:
        call(ops, "PUT", "/accounts/0000001", {"head": None})
        try:
            stalled.read()
        except (http.client.IncompleteRead, ConnectionResetError):
            return
    raise AssertionError("a download outlasted the head agent's right to it")


def check_awkward_files(ops):
    def check(name, parts, counts, served=None, layout=LAYOUT):
        with timed(name):
            assert publish_and_count(ops, upload(ops, "2026-11", parts, layout)) == counts
            if served:
                expect_download(ops, "/accounts/0000007/statements/2026-11", [served])

    check("no form feeds", [LINE * 300_000], (0, 0, 1))
    check("only form feeds", [b"\f" * (20 * MIB)], (0, 1, 0))
    tiny = b"".join(statement(n, 1, b"") for n in [*range(10_000), 0])
    check("an account repeated far apart", [tiny], (9_999, 0, 2))

    room = MIB - len(statement(7, 1, b""))
    largest = statement(7, 9, b"\n" * room)
    check("the largest pages", [largest], (1, 0, 0), largest)
    check("pages one byte larger", [statement(7, 9, b"\n" * (room + 1))], (0, 0, 1), largest)
    padded = statement(7, 2).replace(b"\f", b"\f" * (40 * MIB), 1)
    check("a long gap inside a statement", [padded], (1, 0, 0), statement(7, 2))
    nearly_zeroed = statement(7, 9, (bytes(511) + b"x") * 2_000)
    check("runs of zeros just short of a sector", [nearly_zeroed], (1, 0, 0), nearly_zeroed)
    labels = b"PAGE 1 OF 1\n" + b"AGENT NO:" * 100_000 + b"\f"
    check("a line full of labels", [labels, b"PAGE" * 250_000 + b"\f"], (0, 0, 1))

    # A layout without labels has each line searched for a header that has slid along it.
    for filler, is_header in [(b"1", False), (b"1 ", False), (b" ", False), (b"1 OF 1 ", True)]:
        wide = statement(7, 2, filler * (room // 2 // len(filler)) + b"\nAGENT NO: 0000008\n")
        counts, served = ((0, 0, 1), None) if is_header else ((1, 0, 0), wide)
        check(f"a line full of {filler}", [wide], counts, served, COLUMNS)

    # Characters have to be counted, which mustn't be done afresh at each step along such a line.
    far = {"line": 1, "column": 10_000, "width": 10_000}
    layout = {**LAYOUT, "counter": far, "columns": "characters"}
    top = ("ũ" * 9_998 + " %d OF 9\nAGENT NO: 0000007\n").encode()
    for filler in ["’".encode(), b"\xff", "1 OF 9 ũ ".encode()]:
        body = filler * ((room - len(top)) // len(filler) - 9) + b" 1 OF 9 x\nAGENT NO: 0000008"
        wide = b"".join(top % number + body + b"\f" for number in range(1, 10))
        check(f"characters, and a line full of {filler}", [wide], (1, 0, 0), wide, layout)


@contextmanager
def stalled_download(token, path):
    """Yields the status of a download whose body is never read."""
    with socket.socket() as client:
        client.settimeout(300)
        client.setsockopt(socket.SOL_SOCKET, socket.SO_RCVBUF, 4096)
        client.connect(("127.0.0.1", PORT))
        headers = f"host: localhost\r\nauthorization: Bearer {token}\r\n"
        client.sendall(f"GET {path} HTTP/1.1\r\n{headers}\r\n".encode())
        yield int(client.recv(12, socket.MSG_WAITALL)[9:])


def check_greedy_agent(ops, pages_each, outlets):
    add_agent(ops, "kamau", "HEAD-2")
    call(ops, "PUT", "/accounts/0000001", {"head": "HEAD-2"})
    kamau = log_in("kamau")
    paths = ["/accounts/0000001/statements/2026-12", "/accounts/HEAD-2/outlets/2026-12/joined"]
    with timed("work beside 300 stalled downloads"), ExitStack() as held:
        statuses = [held.enter_context(stalled_download(kamau, path)) for path in paths * 150]
        assert statuses == [200] * 16 + [429] * 284, "one agent could use up the server's memory"
        assert {held.enter_context(stalled_download(ops, paths[0])) for _ in range(20)} == {200}
        rerun, wanjiku = statement(3, 2_000), log_in("wanjiku")
        assert publish_and_count(ops, upload(ops, "2026-12", [rerun])) == (1, 0, 0)
        expect_download(wanjiku, "/accounts/0000003/statements/2026-12", [rerun])

    deadline = time.monotonic() + 30
    while True:
        with stalled_download(kamau, paths[0]) as status:
            if status != 429:
                break
        assert time.monotonic() < deadline, "hanging up didn't free a slot"
    assert status == 200

    # A client that keeps to the limit is never refused.
    def fetch(outlet):
        path = f"/accounts/{outlet:07}/statements/2026-12"
        expect_download(wanjiku, path, [statement(outlet, pages_each)])

    with timed("download each outlet, 16 at a time"), ThreadPoolExecutor(16) as pool:
        list(pool.map(fetch, range(4, outlets)))


def check_joins_with_longest_layout(ops):
    outlets = range(1_000_000, 1_002_000)
    add_outlets(ops, "HEAD-1", outlets)

    layout = {**LAYOUT, "banner_texts": [f"{n:*>200}" for n in range(20)]}
    run = upload(ops, "2026-10", (statement(outlet, 2) for outlet in outlets), layout)
    publish_and_count(ops, run)
    wanjiku, path = log_in("wanjiku"), "/accounts/HEAD-1/outlets/2026-10/joined"
    with timed("join 2,000 outlets 16 times at once"), ExitStack() as held:
        statuses = [held.enter_context(stalled_download(wanjiku, path)) for _ in range(15)]
        assert statuses == [200] * 15, statuses
        expect_download(wanjiku, path, (statement(outlet, 2) for outlet in outlets))


def main(agents=20_000, pages_each=2, outlets=500):
    with Server() as server:
        ops = log_in("ops")
        with timed(f"upload {agents:,} statements"):
            run = upload(ops, "2026-12", (statement(n, pages_each) for n in range(agents)))
        with timed("index them, across a kill"):
            wait_for(ops, run, lambda shown: shown["summary"]["statements"]["count"] > 0)
            server.crash_and_restart()
            assert publish_and_count(ops, run) == (agents, 0, 0)
        with timed("read the file back"):
            expect_download(ops, f"{run}/bytes", (statement(n, pages_each) for n in range(agents)))

        check_head_agent(ops, pages_each, outlets)
        check_awkward_files(ops)

        server.restart(STET_MEMORY="256M")
        check_greedy_agent(ops, pages_each, outlets)
        check_joins_with_longest_layout(ops)


if __name__ == "__main__":
    main(*map(int, sys.argv[1:]))
