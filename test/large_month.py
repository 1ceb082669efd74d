#!/usr/bin/env python3
"""Runs a large month, and some awkward files, through the built server.

Usage: large_month.py [AGENTS PAGES_EACH OUTLETS], with PROGRAM and PORT set.
"""
import hashlib
import http.client
import json
import os
import socket
import subprocess
import sys
import time
from concurrent.futures import ThreadPoolExecutor
from contextlib import ExitStack, closing, contextmanager

AGENTS, PAGES_EACH, OUTLETS = map(int, sys.argv[1:] or (20_000, 2, 500))
MIB = 1 << 20
PASSWORD = "a long enough secret"
LINE = b"01/12/2026 08:15  TL51XK2P9Q  CUSTOMER DEPOSIT  2547XXXXX123   1,500.00  48,250.00\r\n"
LAYOUT = {
    "account": {"line": 2, "label": "AGENT NO:"},
    "counter": {"line": 1, "label": "PAGE"},
    "total_label": "OF",
}
DATED = {**LAYOUT, "period": {"line": 3, "label": "PERIOD:"}, "period_format": "DD/MM/YYYY"}
COLUMNS = {
    "account": {"line": 2, "column": 11, "width": 7},
    "counter": {"line": 1, "column": 6, "width": 12},
    "total_label": "OF",
}


def statement(account, pages, body=LINE * 60):
    return b"".join(
        b"PAGE %d OF %d\r\nAGENT NO: %07d\r\n%s\f" % (number, pages, account, body)
        for number in range(1, pages + 1)
    )


def start_server(**extra):
    settings = {**os.environ, "ADMIN_NAME": "ops", "ADMIN_PASSWORD": PASSWORD, **extra}
    started = subprocess.Popen([os.environ["PROGRAM"]], env=settings, stdout=subprocess.PIPE)
    assert started.stdout.readline(), "the server didn't start"
    return started


@contextmanager
def timed(step):
    began = time.monotonic()
    yield
    print(f"{step}: {time.monotonic() - began:.2f} s", flush=True)


@contextmanager
def response(token, method, path, body=None):
    headers = {"authorization": f"Bearer {token}"} if token else {}
    if isinstance(body, dict):
        body, headers["content-type"] = json.dumps(body), "application/json"
    port = int(os.environ["PORT"])
    with closing(http.client.HTTPConnection("127.0.0.1", port, timeout=300)) as connection:
        connection.request(method, path, body, headers)
        reply = connection.getresponse()
        assert reply.status < 300, (method, path, reply.status, reply.read())
        yield reply


def call(token, method, path, body=None):
    with response(token, method, path, body) as reply:
        return json.load(reply)


def expect_download(token, path, parts):
    with response(token, "GET", path) as reply:
        assert all(reply.read(len(part)) == part for part in parts) and not reply.read(), path


def log_in(name):
    return call(None, "POST", "/login", {"name": name, "password": PASSWORD})["token"]


def upload(ops, month, parts, layout=LAYOUT):
    sent = hashlib.sha256()

    def hashed():
        for part in parts:
            sent.update(part)
            yield part

    run = call(ops, "POST", f"/months/{month}/runs", hashed())
    assert run["sha256"] == sent.hexdigest()
    call(ops, "PUT", f"/runs/{run['id']}/layout", layout)
    return f"/runs/{run['id']}"


def wait_for(ops, run, is_ready):
    deadline = time.monotonic() + 600
    while not is_ready(call(ops, "GET", run)):
        assert time.monotonic() < deadline, "indexing has stalled"
        time.sleep(0.02)


def publish(ops, run):
    """Returns the counts of statements, separators and quarantined stretches."""
    wait_for(ops, run, lambda shown: shown["stage"] == "indexed")
    shown = call(ops, "POST", f"{run}/publish")
    at, cursor = 0, ""
    while cursor is not None:
        listed = call(ops, "GET", f"{run}/stretches?limit=1000&from={cursor}")
        for stretch in listed["items"]:
            assert at == stretch["start"] < stretch["end"], stretch
            at = stretch["end"]
        cursor = listed["next"]
    assert at == shown["bytes"]
    return tuple(tally["count"] for tally in shown["summary"].values())


def check_head_agent(ops):
    holder = call(ops, "POST", "/people", {"name": "wanjiku", "password": PASSWORD})["id"]
    call(ops, "PUT", "/accounts/HEAD-1", {"holder": holder})
    with ThreadPoolExecutor(8) as pool:
        paths = (f"/accounts/{outlet:07}" for outlet in range(OUTLETS))
        list(pool.map(lambda path: call(ops, "PUT", path, {"head": "HEAD-1"}), paths))

    # Account 1's rerun spans several windows. Account 2's is cut off.
    corrected = statement(1, 5_000)
    assert publish(ops, upload(ops, "2026-12", [corrected, statement(2, 1)[:-9]])) == (1, 0, 1)
    wanjiku = log_in("wanjiku")
    with timed("download 5,000 pages"):
        expect_download(wanjiku, "/accounts/0000001/statements/2026-12", [corrected])
    with timed(f"download {OUTLETS:,} outlets"):
        joined = (corrected if n == 1 else statement(n, PAGES_EACH) for n in range(OUTLETS))
        expect_download(wanjiku, "/accounts/HEAD-1/outlets/2026-12/joined", joined)

    with response(wanjiku, "GET", "/accounts/0000001/statements/2026-12") as stalled:
        call(ops, "PUT", "/accounts/0000001", {"head": None})
        try:
            stalled.read()
        except (http.client.IncompleteRead, ConnectionResetError):
            return
    raise AssertionError("a download outlasted the head agent's right to it")


def check_awkward_files(ops):
    def check(name, parts, counts, served=None, layout=LAYOUT):
        with timed(name):
            assert publish(ops, upload(ops, "2026-11", parts, layout)) == counts
            if served:
                expect_download(ops, "/accounts/0000007/statements/2026-11", [served])

    check("no form feeds", [LINE * 300_000], (0, 0, 1))
    check("only form feeds", [b"\f" * (20 * MIB)], (0, 1, 0))
    tiny = b"".join(statement(n, 1, b"") for n in [*range(10_000), 0])
    check("an account repeated far apart", [tiny], (9_999, 0, 2))

    room = MIB - len(statement(7, 1, b""))
    largest = statement(7, 9, b"\n" * room)
    check("the largest pages", [largest], (1, 0, 0), largest)
    check("pages one byte larger", [statement(7, 9, b"\n" * (room + 1))], (0, 0, 1), largest)
    padded = statement(7, 2).replace(b"\f", b"\f" * (40 * MIB), 1)
    check("a long gap inside a statement", [padded], (1, 0, 0), statement(7, 2))
    nearly_zeroed = statement(7, 9, (bytes(511) + b"x") * 2_000)
    check("runs of zeros just short of a sector", [nearly_zeroed], (1, 0, 0), nearly_zeroed)
    labels = b"PAGE 1 OF 1\n" + b"AGENT NO:" * 100_000 + b"\f"
    check("a line full of labels", [labels, b"PAGE" * 250_000 + b"\f"], (0, 0, 1))

    # A layout without labels has each line searched for a header that has slid along it.
    for filler, is_header in [(b"1", False), (b"1 ", False), (b" ", False), (b"1 OF 1 ", True)]:
        wide = statement(7, 2, filler * (room // 2 // len(filler)) + b"\nAGENT NO: 0000008\n")
        counts, served = ((0, 0, 1), None) if is_header else ((1, 0, 0), wide)
        check(f"a line full of {filler}", [wide], counts, served, COLUMNS)

    # Characters have to be counted, which mustn't be done afresh at each step along such a line.
    far = {"line": 1, "column": 10_000, "width": 10_000}
    layout = {**LAYOUT, "counter": far, "columns": "characters"}
    top = ("ũ" * 9_998 + " %d OF 9\nAGENT NO: 0000007\n").encode()
    for filler in ["’".encode(), b"\xff", "1 OF 9 ũ ".encode()]:
        body = filler * ((room - len(top)) // len(filler) - 9) + b" 1 OF 9 x\nAGENT NO: 0000008"
        wide = b"".join(top % number + body + b"\f" for number in range(1, 10))
        check(f"characters, and a line full of {filler}", [wide], (1, 0, 0), wide, layout)


@contextmanager
def stalled_download(token, path):
    """Yields the status of a download whose body is never read."""
    with socket.socket() as client:
        client.settimeout(300)
        client.setsockopt(socket.SOL_SOCKET, socket.SO_RCVBUF, 4096)
        client.connect(("127.0.0.1", int(os.environ["PORT"])))
        headers = f"host: localhost\r\nauthorization: Bearer {token}\r\n"
        client.sendall(f"GET {path} HTTP/1.1\r\n{headers}\r\n".encode())
        yield int(client.recv(12, socket.MSG_WAITALL)[9:])


def check_greedy_agent(ops):
    holder = call(ops, "POST", "/people", {"name": "kamau", "password": PASSWORD})["id"]
    call(ops, "PUT", "/accounts/HEAD-2", {"holder": holder})
    call(ops, "PUT", "/accounts/0000001", {"head": "HEAD-2"})
    kamau = log_in("kamau")
    paths = ["/accounts/0000001/statements/2026-12", "/accounts/HEAD-2/outlets/2026-12/joined"]
    with timed("work beside 300 stalled downloads"), ExitStack() as held:
        statuses = [held.enter_context(stalled_download(kamau, path)) for path in paths * 150]
        assert statuses == [200] * 16 + [429] * 284, "one agent could use up the server's memory"
        assert {held.enter_context(stalled_download(ops, paths[0])) for _ in range(20)} == {200}
        rerun, wanjiku = statement(3, 2_000), log_in("wanjiku")
        assert publish(ops, upload(ops, "2026-12", [rerun])) == (1, 0, 0)
        expect_download(wanjiku, "/accounts/0000003/statements/2026-12", [rerun])

    deadline = time.monotonic() + 30
    while True:
        with stalled_download(kamau, paths[0]) as status:
            if status != 429:
                break
        assert time.monotonic() < deadline, "hanging up didn't free a slot"
    assert status == 200

    # A client that keeps to the limit is never refused.
    def fetch(outlet):
        path = f"/accounts/{outlet:07}/statements/2026-12"
        expect_download(wanjiku, path, [statement(outlet, PAGES_EACH)])

    with timed("download each outlet, 16 at a time"), ThreadPoolExecutor(16) as pool:
        list(pool.map(fetch, range(4, OUTLETS)))


def check_joins_with_longest_layout(ops):
    outlets = range(1_000_000, 1_002_000)
    with ThreadPoolExecutor(8) as pool:
        paths = (f"/accounts/{outlet}" for outlet in outlets)
        list(pool.map(lambda path: call(ops, "PUT", path, {"head": "HEAD-1"}), paths))

    layout = {**LAYOUT, "banner_texts": [f"{n:*>200}" for n in range(20)]}
    publish(ops, upload(ops, "2026-10", (statement(outlet, 2) for outlet in outlets), layout))
    wanjiku, path = log_in("wanjiku"), "/accounts/HEAD-1/outlets/2026-10/joined"
    with timed("join 2,000 outlets 16 times at once"), ExitStack() as held:
        statuses = [held.enter_context(stalled_download(wanjiku, path)) for _ in range(15)]
        assert statuses == [200] * 15, statuses
        expect_download(wanjiku, path, (statement(outlet, 2) for outlet in outlets))


def main():
    server = start_server()
    try:
        ops = log_in("ops")
        with timed(f"upload {AGENTS:,} statements"):
            run = upload(ops, "2026-12", (statement(n, PAGES_EACH) for n in range(AGENTS)))
        with timed("index them, across a kill"):
            wait_for(ops, run, lambda shown: shown["summary"]["statements"]["count"] > 0)
            server.kill()
            server.wait()
            server = start_server()
            assert publish(ops, run) == (AGENTS, 0, 0)
        with timed("read the file back"):
            expect_download(ops, f"{run}/bytes", (statement(n, PAGES_EACH) for n in range(AGENTS)))

        check_head_agent(ops)
        check_awkward_files(ops)
        server.terminate()
        assert server.wait(60) == 0

        server = start_server(STET_MEMORY="256M")
        check_greedy_agent(ops)
        check_joins_with_longest_layout(ops)
    finally:
        server.kill()


if __name__ == "__main__":
    main()
