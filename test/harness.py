"""Starts the built server, and takes the steps that the scripts in test/ and slow/ share.

It needs PROGRAM and PORT set. It isn't a test, so it has no #! line.
"""
import hashlib
import http.client
import json
import os
import socket
import subprocess
import threading
import time
from concurrent.futures import ThreadPoolExecutor
from contextlib import closing, contextmanager

from printer import LAYOUT

PASSWORD = "a long enough secret"
PORT = int(os.environ["PORT"])


class Server:
    """Runs for the length of a `with`, and keeps its data in the current folder."""

    def __enter__(self):
        self._start()
        return self

    def __exit__(self, *_):
        self._kill()

    def crash_and_restart(self):
        self._kill()
        self._start()

    def restart(self, **settings):
        self._process.terminate()
        assert self._process.wait(60) == 0
        self._start(**settings)

    def _start(self, **settings):
        env = {**os.environ, "ADMIN_NAME": "ops", "ADMIN_PASSWORD": PASSWORD, **settings}
        self._process = subprocess.Popen([os.environ["PROGRAM"]], env=env, stdout=subprocess.PIPE)
        assert self._process.stdout.readline(), "the server didn't start"

    def _kill(self):
        self._process.kill()
        self._process.wait()


@contextmanager
def timed(step):
    began = time.monotonic()
    yield
    print(f"{step}: {time.monotonic() - began:.2f} s", flush=True)


@contextmanager
def response(token, method, path, body=None):
    headers = {"authorization": f"Bearer {token}"} if token else {}
    if isinstance(body, dict):
        body, headers["content-type"] = json.dumps(body), "application/json"
    with closing(http.client.HTTPConnection("127.0.0.1", PORT, timeout=300)) as connection:
        connection.request(method, path, body, headers)
        reply = connection.getresponse()
        assert reply.status < 300, (method, path, reply.status, reply.read())
        yield reply


def call(token, method, path, body=None):
    with response(token, method, path, body) as reply:
        return json.load(reply)


def expect_download(token, path, parts):
    with response(token, "GET", path) as reply:
        assert all(reply.read(len(part)) == part for part in parts) and not reply.read(), path


def log_in(name):
    return call(None, "POST", "/login", {"name": name, "password": PASSWORD})["token"]


def add_agent(ops, name, account):
    holder = call(ops, "POST", "/people", {"name": name, "password": PASSWORD})["id"]
    call(ops, "PUT", f"/accounts/{account}", {"holder": holder})


def add_outlets(ops, head, accounts):
    with ThreadPoolExecutor(64) as pool:
        list(pool.map(lambda n: call(ops, "PUT", f"/accounts/{n:07}", {"head": head}), accounts))


def fill_directory(ops, size):
    """Lists the accounts from 0 up to `size`, with no holder or head."""
    batches = (range(first, min(first + 200, size)) for first in range(0, size, 200))
    with ThreadPoolExecutor(64) as pool:
        list(pool.map(lambda batch: _list_accounts(ops, batch), batches))


def _list_accounts(ops, accounts):
    """Sends all of its requests before it reads a reply, which is far quicker than taking turns."""
    rest = (
        f"HTTP/1.1\r\nhost: localhost\r\nauthorization: Bearer {ops}\r\n"
        "content-type: application/json\r\ncontent-length: 2\r\n\r\n{}"
    )
    with socket.create_connection(("127.0.0.1", PORT), 300) as client:
        client.sendall("".join(f"PUT /accounts/{n:07} {rest}" for n in accounts).encode())
        replies = b""
        while replies.count(b"}") < len(accounts):
            time.sleep(0.02)
            more = client.recv(1 << 20)
            assert more, "the server hung up"
            replies += more
    assert replies.count(b"HTTP/1.1 200") == len(accounts)


def upload(ops, month, parts, layout=LAYOUT):
    """Uploads and describes a file, and returns its run's path."""
    sent = hashlib.sha256()

    def hashed():
        for part in parts:
            sent.update(part)
            yield part

    run = call(ops, "POST", f"/months/{month}/runs", hashed())
    assert run["sha256"] == sent.hexdigest()
    call(ops, "PUT", f"/runs/{run['id']}/layout", layout)
    return f"/runs/{run['id']}"


def wait_for(ops, run, is_ready):
    deadline = time.monotonic() + 600
    while not is_ready(call(ops, "GET", run)):
        assert time.monotonic() < deadline, "indexing has stalled"
        time.sleep(0.02)


def wait_until_indexed(ops, run):
    wait_for(ops, run, lambda shown: shown["stage"] == "indexed")


def index(ops, month, parts, layout=LAYOUT):
    """Returns the path of the file's run, once it's indexed."""
    run = upload(ops, month, parts, layout)
    wait_until_indexed(ops, run)
    return run


def publish(ops, run):
    return call(ops, "POST", f"{run}/publish")


@contextmanager
def downloading(agent, path, expected):
    """Has eight clients download without a pause, and yields a list that ends up with the longest
    wait of each."""
    done = threading.Event()

    def download_until_done():
        longest = 0
        while not done.wait(0.002):
            began = time.monotonic()
            expect_download(agent, path, [expected])
            longest = max(longest, time.monotonic() - began)
        return longest

    with ThreadPoolExecutor(8) as pool:
        loops = [pool.submit(download_until_done) for _ in range(8)]
        waits = []
        try:
            yield waits
        finally:
            done.set()
        waits.extend(loop.result() for loop in loops)
        print(f"the slowest download: {max(waits):.2f} s")
