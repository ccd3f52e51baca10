#!/usr/bin/env python3
"""Times the built program, $PROGRAM, on histories that would take a watcher years to write."""
import json
import os
import random
import select
import subprocess
import zlib
from datetime import datetime, timedelta, timezone

PROGRAM = os.environ["PROGRAM"]
NAMES = [f"C{number}" for number in range(150)]
EMPTY = {"door": "closed", "contents": "empty", "counter": 0}
TIME_LIMIT = 3  # seconds, as README.md says of a million entries

random.seed(1)


def stamped(moment):
    return moment.strftime("%Y-%m-%dT%H:%M:%S.%fZ")


class History:
    """Has the entries that a watcher would write of a cabinet whose doors are closed."""

    def __init__(self):
        self.lines = ['{"format":"door-history","version":1}\n']
        self.now = datetime(2020, 1, 1, tzinfo=timezone.utc)
        self.set_back = timedelta()  # in all, which `dates` leaves out
        self.boot, self.previous_boot = "b0", None
        self.versions, self.dates = {"b0": 1}, {"b0": self.now}
        span = self.span_to_now()
        listed = {"what": {"listed": EMPTY}, "evidence": "seen", "span": span}
        self.update({name: {"track": {"reading": EMPTY}, "events": [listed]} for name in NAMES})

    def add(self, entry):
        body = json.dumps(entry, separators=(",", ":"))
        self.lines.append(f'{{"crc":"{zlib.crc32(body.encode()):08x}","entry":{body}}}\n')
        self.now += timedelta(seconds=10)

    def update(self, changes, **fields):
        mark = {
            "stamp": {"version": self.versions[self.boot], "boot": self.boot},
            "written_at": stamped(self.dates[self.boot] - self.set_back),
            "previous_boot": self.previous_boot,
        }
        self.add({"update": {"mark": mark, **fields, "changes": changes}})

    def span_to_now(self):
        return {"from": stamped(self.dates[self.boot] - self.set_back), "to": stamped(self.now)}

    def next_version(self):
        span = self.span_to_now()
        self.versions[self.boot] += 2
        self.dates[self.boot] = self.now + self.set_back
        return span

    def reset(self):
        span = self.span_to_now()
        self.previous_boot, self.boot = self.boot, f"b{len(self.versions)}"
        self.versions[self.boot], self.dates[self.boot] = 1, self.now + self.set_back
        self.update({}, reset=span)

    def come_back(self):
        boot = f"b{random.randrange(len(self.versions))}"
        if boot != self.boot:
            self.previous_boot, self.boot = self.boot, boot
            self.update({}, comeback=self.next_version())

    def move_parcel_in_and_out(self):
        name = random.choice(NAMES)
        for reading in [{**EMPTY, "contents": "occupied"}, EMPTY]:
            span = self.next_version()
            event = {"what": {"impossible": reading}, "evidence": "inferred", "span": span}
            self.update({name: {"track": {"reading": reading}, "events": [event]}})

    def restart(self):
        for notice in ["stopped", "started"]:
            self.add({"notice": [stamped(self.now), notice]})

    def start_behind(self):
        """The clock is then put right, which leaves the 10 seconds since the stop to take off."""
        error = timedelta(days=365 * 50)
        self.add({"notice": [stamped(self.now), "stopped"]})
        self.add({"notice": [stamped(self.now - error), "started"]})
        self.update({}, clock_step=error // timedelta(milliseconds=1))

    def set_clock(self, milliseconds):
        self.now += timedelta(milliseconds=milliseconds)
        self.set_back += timedelta(milliseconds=max(-milliseconds, 0))
        self.update({}, clock_step=milliseconds)

    def check(self, name):
        with open("history", "w") as file:
            file.writelines(self.lines)
        watcher = subprocess.Popen([PROGRAM, "watch", "status", "history"], stdout=subprocess.PIPE)
        try:
            ready = select.select([watcher.stdout], [], [], TIME_LIMIT)[0]
            assert ready, f"{name}: the watcher took over {TIME_LIMIT} seconds to start"
            assert watcher.stdout.readline().endswith(b"watcher started\n"), name
        finally:
            watcher.kill()
            watcher.wait()
        for command in ["show", "parcels"]:
            arguments = [PROGRAM, command, "history"]
            subprocess.run(arguments, stdout=subprocess.DEVNULL, check=True, timeout=TIME_LIMIT)


def nightly_resets_and_hourly_steps():
    history = History()
    for _ in range(1825):
        history.reset()
        for _ in range(24):
            history.set_clock(-150)
    return history


def reset_loop_and_then_steps():
    history = History()
    for _ in range(8640):
        history.reset()
    for _ in range(8760):
        history.set_clock(-150)
    return history


def many_parcels_and_starts_behind():
    history = History()
    reading = {**EMPTY, "contents": "occupied"}
    listed = {"what": {"listed": reading}, "evidence": "seen", "span": history.next_version()}
    change = {"track": {"reading": reading}, "events": [listed]}
    history.update({f"P{number}": change for number in range(20000)})
    for _ in range(50000):
        history.start_behind()
    return history


def every_kind(run_length, is_shuffled):
    """No entry may cost more for those before it, so a run of each kind follows one of each other."""
    history = History()
    kinds = [
        history.reset,
        lambda: history.set_clock(random.choice([-150, 150])),
        history.come_back,
        history.move_parcel_in_and_out,
        history.restart,
        history.start_behind,
    ]
    turns = [kind for kind in kinds * 2 for _ in range(run_length)]
    if is_shuffled:
        random.shuffle(turns)
    for turn in turns:
        turn()
    return history


every_kind(3000, is_shuffled=False).check("runs of every kind of entry")
every_kind(3000, is_shuffled=True).check("every kind of entry, in a drawn order")
nightly_resets_and_hourly_steps().check("five years of nightly resets")
reset_loop_and_then_steps().check("a day of resets, and a year of steps")
many_parcels_and_starts_behind().check("a large cabinet whose clock often starts in 1970")
