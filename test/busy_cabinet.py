#!/usr/bin/env python3
"""Runs the built program, $PROGRAM, against a cabinet that overwrites its file in small pieces as
fast as it can. Watchers are killed along the way, and the history still has to add up."""
import json
import os
import random
import subprocess
import time
from collections import Counter
from dataclasses import dataclass, field

random.seed(1)


@dataclass
class Locker:
    is_open: bool = False
    is_occupied: bool = False
    counter: int = 65530
    deeds: Counter = field(default_factory=Counter)

    def act(self):
        if not self.is_open:
            self.is_open = True
            self.counter = (self.counter + 1) % 65536
            self.deeds["opened"] += 1
        elif random.random() < 0.5:
            self.is_occupied = not self.is_occupied
            self.deeds["deposit" if self.is_occupied else "pickup"] += 1
        else:
            self.is_open = False

    def line(self):
        door = "open" if self.is_open else "closed"
        contents = "occupied" if self.is_occupied else "empty"
        return f"{door:6} {contents:8} {self.counter:5}"


class Cabinet:
    def __init__(self, name, size):
        self.status, self.history = f"{name}.status", f"{name}.history"
        self.lockers = {f"C{number}": Locker() for number in range(size)}
        self.version = 0
        self.file = os.open(self.status, os.O_WRONLY | os.O_CREAT)
        self.publish()

    def publish(self):
        self.version += 1
        lines = "".join(f"{name} {locker.line()}\n" for name, locker in self.lockers.items())
        text = f"begin {self.version} boot a\n{lines}end {self.version} boot a\n".encode()
        for at in range(0, len(text), 100):
            os.pwrite(self.file, text[at : at + 100], at)

    def start_watcher(self):
        command = [os.environ["PROGRAM"], "watch", self.status, self.history]
        with open("printed", "w") as printed:
            watcher = subprocess.Popen(command, stdout=printed)
        deadline = time.monotonic() + 60
        while os.path.getsize("printed") == 0:
            if watcher.poll() is not None or time.monotonic() > deadline:
                watcher.kill()
                raise AssertionError("the watcher didn't start")
            time.sleep(0.01)
        return watcher

    def catch_up(self):
        watcher = self.start_watcher()
        watcher.terminate()
        assert watcher.wait(60) == 0

    def logged(self):
        totals = {name: Counter() for name in self.lockers}
        with open(self.history) as history:
            entries = [json.loads(line)["entry"] for line in history.readlines()[1:]]
        for entry in entries:
            for name, change in entry.get("update", {}).get("changes", {}).items():
                for event in change["events"]:
                    match event["what"]:
                        case {"step": step}:
                            totals[name][step] += 1
                        case {"ambiguous": stretch}:
                            totals[name]["opened"] += stretch["openings"]
                        case {"listed": _} | "left_open":
                            pass
                        case other:
                            raise AssertionError(f"{name}: {other}")
        return totals

    def stays(self):
        command = [os.environ["PROGRAM"], "parcels", self.history]
        printed = subprocess.run(command, check=True, capture_output=True, text=True, timeout=60)
        found = {name: [] for name in self.lockers}
        for line in printed.stdout.splitlines():
            name, rest = line.split(maxsplit=1)
            if name in found:
                found[name].append(rest)
        return found


def check(name, size, steps_per_version):
    cabinet = Cabinet(name, size)
    lockers = list(cabinet.lockers.values())
    cabinet.catch_up()
    for ending in ["kill", "terminate", "kill", "kill"]:
        watcher = cabinet.start_watcher()
        try:
            deadline = time.monotonic() + 0.5
            while time.monotonic() < deadline:
                for locker in random.choices(lockers, k=steps_per_version):
                    locker.act()
                cabinet.publish()
                time.sleep(random.choice([0, 0, 0.002]))
            assert watcher.poll() is None
            getattr(watcher, ending)()
            assert watcher.wait(60) == (0 if ending == "terminate" else -9)
        finally:
            watcher.kill()
    cabinet.catch_up()

    stays = cabinet.stays()
    for name, logged in cabinet.logged().items():
        locker = cabinet.lockers[name]
        assert logged["opened"] == locker.deeds["opened"], (name, logged, locker)
        assert logged["deposit"] <= locker.deeds["deposit"], (name, logged, locker)
        assert logged["deposit"] - logged["pickup"] == locker.is_occupied, (name, logged, locker)

        ends = [stay.split("; ")[1].split()[0] for stay in stays[name]]
        assert ends == ["pickup"] * logged["pickup"] + ["no"] * locker.is_occupied, (name, stays[name])


check("small", size=20, steps_per_version=1)
check("huge", size=10_000, steps_per_version=500)
