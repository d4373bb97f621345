#!/usr/bin/env python3
"""A piece is damaged on disk. Its publisher finds that out, and restores a backup."""
import hashlib
import random
import subprocess

from support.client import Publisher, checksum
from support.damage import DOWN, damage, put_padding, running, update, was_logged

# These are README.md's commands.
BACK_UP = "cp -a data backup-1 && sync"
RESTORE = "mv data data-damaged && cp -a backup-1 data && sync"

rng = random.Random(1)
A, B, C = (rng.randbytes(60_000) for _ in range(3))
READY = [["READY", "1"], ["END"]]


def plan(region, *pieces):
    size = sum(map(len, pieces))
    listed = checksum(b"".join(hashlib.sha256(piece).digest() for piece in pieces))
    return [["GROUP", "1"], f"MOVE {region} - 1 {size} {len(pieces)} {listed} wished".split()]


def sent(region, *pieces):
    return [["PIECE", region, str(index), piece] for index, piece in enumerate(pieces)]


with running():
    publisher = Publisher()
    a, b, c = map(publisher.put, (A, B, C))
    publisher.publish(1, ["REGION ridge", a, b, "REGION lake", c])
    put_padding(publisher, rng)

subprocess.run(BACK_UP, shell=True, check=True)
damage([B[30_000:]])

with running() as log:
    assert update("WANT ridge") == plan("ridge", A, B) + sent("ridge", A) + [DOWN]
    assert was_logged(log, checksum(B), "ridge", "edition 1", "index 1")

    publisher = Publisher()
    assert publisher.ask_put(B) == DOWN and publisher.line() == []
    assert was_logged(log, checksum(B))

    publisher = Publisher()
    assert publisher.ask_put(A) == publisher.ask_put(C) == ["OK"]
    assert publisher.ask_put(C, under=checksum(B)) == ["ERR", "checksum"]

    assert update("WANT lake") == plan("lake", C) + sent("lake", C) + READY
    assert update("WANT ridge", "GOT ridge 1 2") == plan("ridge", A, B) + READY

subprocess.run(RESTORE, shell=True, check=True)

with running():
    assert Publisher().ask_put(B) == ["OK"]
    assert update("WANT ridge") == plan("ridge", A, B) + sent("ridge", A, B) + READY
