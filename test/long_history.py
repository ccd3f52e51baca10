#!/usr/bin/env python3
"""Times the built program, $PROGRAM, on histories that would take a watcher years to write."""
import json
import os
import select
import subprocess
import zlib
from datetime import datetime, timedelta, timezone

PROGRAM = os.environ["PROGRAM"]
NAMES = [f"C{number}" for number in range(150)]
EMPTY = {"door": "closed", "contents": "empty", "counter": 0}
TIME_LIMIT = 3  # seconds, as README.md says of a million entries


def stamped(moment):
    return moment.strftime("%Y-%m-%dT%H:%M:%S.%fZ")


class History:
    """Has the entries that a watcher would write of a cabinet whose doors are closed."""

    def __init__(self):
        self.lines = ['{"format":"door-history","version":1}\n']
        self.now = datetime(2020, 1, 1, tzinfo=timezone.utc)
        self.boot, self.previous_boot = "b0", None
        self.versions, self.dates = {"b0": 1}, {"b0": self.now}
        span = self.span_from(self.now)
        listed = {"what": {"listed": EMPTY}, "evidence": "seen", "span": span}
        self.update({name: {"track": {"reading": EMPTY}, "events": [listed]} for name in NAMES})

    def add(self, entry):
        body = json.dumps(entry, separators=(",", ":"))
        self.lines.append(f'{{"crc":"{zlib.crc32(body.encode()):08x}","entry":{body}}}\n')
        self.now += timedelta(seconds=10)

    def update(self, changes, **fields):
        mark = {
            "stamp": {"version": self.versions[self.boot], "boot": self.boot},
            "written_at": stamped(self.dates[self.boot]),
            "previous_boot": self.previous_boot,
        }
        self.add({"update": {"mark": mark, **fields, "changes": changes}})

    def span_from(self, date):
        return {"from": stamped(date), "to": stamped(self.now)}

    def reset(self):
        span = self.span_from(self.dates[self.boot])
        self.previous_boot, self.boot = self.boot, f"b{len(self.versions)}"
        self.versions[self.boot], self.dates[self.boot] = 1, self.now
        self.update({}, reset=span)

    def set_clock(self, milliseconds):
        self.now += timedelta(milliseconds=milliseconds)
        self.dates[self.boot] += timedelta(milliseconds=min(milliseconds, 0))
        self.update({}, clock_step=milliseconds)

    def check(self, name):
        with open("history", "w") as file:
            file.writelines(self.lines)
        watcher = subprocess.Popen([PROGRAM, "watch", "status", "history"], stdout=subprocess.PIPE)
        try:
            ready = select.select([watcher.stdout], [], [], TIME_LIMIT)[0]
            assert ready, f"{name}: the watcher took over {TIME_LIMIT} seconds to start"
            assert watcher.stdout.readline().endswith(b"watcher started\n"), name
        finally:
            watcher.kill()
            watcher.wait()


def nightly_resets_and_hourly_steps():
    history = History()
    for _ in range(1825):
        history.reset()
        for _ in range(24):
            history.set_clock(-150)
    return history


def reset_loop_and_then_steps():
    history = History()
    for _ in range(8640):
        history.reset()
    for _ in range(8760):
        history.set_clock(-150)
    return history


nightly_resets_and_hourly_steps().check("five years of nightly resets")
reset_loop_and_then_steps().check("a day of resets, and a year of steps")
