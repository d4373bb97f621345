#!/usr/bin/env python3
"""A piece is damaged on disk. Its publisher finds that out, and restores a backup."""
import random
import subprocess

from support.client import Client, Publisher, update
from support.damage import damage, push_out_of_journal, running, was_logged
from support.protocol import DOWN, END, OK, checksum, moved, supplied

# These are README.md's commands.
BACK_UP = "cp -a data backup-1 && sync"
RESTORE = "mv data data-damaged && cp -a backup-1 data && sync"

rng = random.Random(1)
A, B, C = (rng.randbytes(60_000) for _ in range(3))
READY = [["READY", "1"], END]


def plan(region, *pieces):
    return [["OK", "1"], ["GROUP", "1"], moved(f"{region} - 1", pieces)]


with running():
    publisher = Publisher()
    a, b, c = map(publisher.put, (A, B, C))
    publisher.publish(1, ["REGION ridge", a, b, "REGION lake", c])
    push_out_of_journal(publisher, rng)

subprocess.run(BACK_UP, shell=True, check=True)
damage([B[30_000:]])

with running() as log:
    assert update("WANT ridge") == plan("ridge", A, B) + supplied("ridge", 0, [A]) + [DOWN]
    assert was_logged(log, checksum(B), "ridge", "edition 1", "index 1")

    publisher = Publisher()
    assert publisher.ask_put(B) == DOWN and publisher.line() == []
    assert was_logged(log, checksum(B))

    publisher = Publisher()
    assert publisher.ask_put(A) == publisher.ask_put(C) == OK
    assert publisher.ask_put(C, under=checksum(B)) == ["ERR", "checksum"]

    assert update("WANT lake") == plan("lake", C) + supplied("lake", 0, [C]) + READY
    assert update("WANT ridge", "GOT ridge 1 2") == plan("ridge", A, B) + READY

    # An edition may list a damaged piece. This one is newer than the backup.
    later = ["REGION lake", publisher.put(b"jetty"), b]
    publisher.publish(2, later)
    later_plan = update("HAVE lake 1", "WANT lake")[:3]
    assert later_plan[0] == ["OK", "1"]

subprocess.run(RESTORE, shell=True, check=True)

with running():
    assert Publisher().ask_put(B) == OK
    assert update("WANT ridge") == plan("ridge", A, B) + supplied("ridge", 0, [A, B]) + READY

    # A device that holds the lost edition is refused, until that has been published again.
    request = ["PLAN", "HAVE lake 2", "WANT ridge", "END"]
    assert Client().ask(*request) == ["ERR", "unknown", "lake", "2"]
    publisher = Publisher()
    assert publisher.ask("PUBLISH 2", *later, "END") == ["ERR", "missing", checksum(b"jetty")]
    publisher.put(b"jetty")
    publisher.publish(2, later)
    assert Client().ask(*request) == ["OK", "1"]
    pieces = supplied("lake", 0, [b"jetty", B])
    assert update("HAVE lake 1", "WANT lake") == later_plan + pieces + READY
