#!/usr/bin/env python3
"""Draws reruns of every shape, and compares each call that covers many accounts with a plain model.

However many reruns there are, a call may take only a few times as long as in a month with none.
Usage: rerun_costs.py, with PROGRAM and PORT set.
"""
import json
import random
import time
from collections import Counter
from concurrent.futures import ThreadPoolExecutor

from harness import Server, add_outlets, call, fill_directory, index, log_in, publish, response
from printer import statement

ACCOUNTS = 30_000
PRINTED = ACCOUNTS - 300  # The rest are only ever in a rerun.
MAX_SLOWDOWN = 4
EFFECTS = ["added", "replaced", "superseded", "kept", "held_back"]
draw = random.Random(1)

# How many reruns there are, the most accounts in each, and the share that's held back.
SHAPES = {
    "2026-01": [],
    "2026-02": [(2_000, 3, 0.3)],
    "2026-03": [(10, ACCOUNTS, 0.999)],
    "2026-04": [(3, ACCOUNTS, 0.5), (20, 3_000, 0.5), (200, 30, 0.5)],
}


def page(account, is_whole, mark):
    text = statement(account, 1, b"%d\r\n" % mark)
    return text if is_whole else text.replace(b"OF 1", b"OF 2")


class Run:
    def __init__(self, among, size, held_back):
        self.mark = draw.getrandbits(60)
        self.is_whole = {n: draw.random() >= held_back for n in draw.sample(range(among), size)}

    def index(self, ops, month):
        file = b"".join(page(n, is_whole, self.mark) for n, is_whole in self.is_whole.items())
        self.path = index(ops, month, [file])
        shown = call(ops, "GET", self.path)
        self.id, self.number = shown["id"], shown["number"]
        return self


def expected_replies(month, published, checked):
    serving, naming = {}, {}
    for run in sorted(published, key=lambda run: run.number):
        serving.update((n, run) for n, is_whole in run.is_whole.items() if is_whole)
        naming.update((n, run) for n in run.is_whole)

    def change(n):
        other = serving.get(n)
        if checked.is_whole[n]:
            effect = other and ("superseded" if other.number > checked.number else "replaced")
        else:
            effect = "kept" if other else "held_back"
        other_run, effect = other and other.id, effect or "added"
        return {"account": f"{n:07}", "listed": True, "other_run": other_run, "effect": effect}

    def missing(n):
        run, reason = (naming[n].id, "unfinished") if n in naming else (None, "absent")
        return {"account": f"{n:07}", "run": run, "reason": reason}

    def only(items):
        return {"items": items, "next": None}

    changes = [change(n) for n in sorted(checked.is_whole)]
    counts = Counter(it["effect"] for it in changes)
    unserved = [missing(n) for n in range(ACCOUNTS) if n not in serving]
    head = {"account": "H1", "run": None, "reason": "absent"}
    joined = b"".join(page(n, True, serving[n].mark) for n in sorted(serving) if n % 3 == 0)
    return {
        f"{checked.path}/changes/counts": {effect: counts[effect] for effect in EFFECTS},
        f"{checked.path}/changes?effect=added&limit=1000":
            only([it for it in changes if it["effect"] == "added"]),
        f"/months/{month}/missing?limit=1000": only([*unserved, head]),
        f"/accounts/H1/outlets/{month}/joined": joined,
    }


def fill_month(ops, month, shapes):
    first = Run(PRINTED, PRINTED, 0).index(ops, month)
    checked = Run(ACCOUNTS, ACCOUNTS, 0.1).index(ops, month)
    reruns = [
        Run(ACCOUNTS, draw.randint(most // 2 + 1, most), held_back)
        for count, most, held_back in shapes
        for _ in range(count)
    ]

    publish(ops, first.path)
    with ThreadPoolExecutor(16) as pool:
        indexed = pool.map(lambda run: run.index(ops, month), reruns)
        list(pool.map(lambda run: publish(ops, run.path), indexed))
    return expected_replies(month, [first, *reruns], checked)


def seconds_for(ops, path, expected):
    began = time.monotonic()
    with response(ops, "GET", path) as reply:
        body = reply.read()
    took = time.monotonic() - began
    assert (body if isinstance(expected, bytes) else json.loads(body)) == expected, path
    return took


def is_prompt(ops, plain, layered):
    """Other work can only slow a call down, so this goes by the quickest of several turns."""
    plain_times, times = [], []
    while len(times) < 2 or (min(times) > MAX_SLOWDOWN * min(plain_times) and len(times) < 20):
        plain_times.append(seconds_for(ops, *plain))
        times.append(seconds_for(ops, *layered))
    print(f"{layered[0]}: {min(times):.2f} s, against {min(plain_times):.2f} s", flush=True)
    return min(times) <= MAX_SLOWDOWN * min(plain_times)


def main():
    with Server():
        ops = log_in("ops")
        call(ops, "PUT", "/accounts/H1", {})
        fill_directory(ops, ACCOUNTS)
        add_outlets(ops, "H1", range(0, ACCOUNTS, 3))

        plain, *layered = [fill_month(ops, month, shapes) for month, shapes in SHAPES.items()]

        # Each list goes through every account, so it's timed against the counts.
        counts, _, _, joined = plain.items()
        baselines = [counts, counts, counts, joined]
        calls = [pair for month in layered for pair in zip(baselines, month.items())]
        slow = [it[0] for baseline, it in calls if not is_prompt(ops, baseline, it)]
        assert not slow, slow


if __name__ == "__main__":
    main()
