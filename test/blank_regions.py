#!/usr/bin/env python3
"""However their pieces repeat, editions all get in, within the memory limit, and nobody is cut off."""
import pathlib
import random
import threading
import time
from concurrent.futures import ThreadPoolExecutor

from support.client import Client, Publisher
from support.memory import Writer, fresh_server, regions
from support.protocol import BUSY


def peak_megabytes(process):
    status = pathlib.Path(f"/proc/{process.pid}/status").read_text()
    return int(status.split("VmHWM:")[1].split()[0]) / 1_024


def keep_fetching(is_over):
    hiker = Client()
    while not is_over.wait(0.05):
        if (reply := hiker.ask("UPDATE", "WANT trail", "END")) == BUSY:
            hiker = Client()
        else:
            assert reply == ["OK", "1"]
            assert sum(words[0] == "PIECE" for words in hiker.rest()) == 200


def check(megabytes, edition_count, make_lines):
    """`make_lines` is given the lines that list 200 tiny pieces, and returns an edition's."""
    with fresh_server(f"{megabytes}M") as (process, _), ThreadPoolExecutor(1) as pool:
        publisher, writer, is_over = Publisher(), Writer(), threading.Event()
        pieces = [publisher.put(b"%d" % at) for at in range(200)]
        publisher.publish(1, ["REGION trail", *pieces])
        lines = ["\n".join(make_lines(pieces))]

        hiker = pool.submit(keep_fetching, is_over)
        try:
            for edition in range(2, 2 + edition_count):
                deadline = time.monotonic() + 30
                while writer.publish(edition, lines) == BUSY:
                    assert time.monotonic() < deadline, f"edition {edition} never got in"
                    time.sleep(0.1)
        finally:
            is_over.set()

        hiker.result()
        assert peak_megabytes(process) <= megabytes, peak_megabytes(process)


def draw_lines(pieces, rng):
    """Returns regions of any size that repeat a pattern, with a few other pieces here and there."""
    size = rng.choice([2_000, 4_000, 16_000, 65_536])
    pattern = rng.choices(pieces[: rng.choice([1, 2, 200])], k=rng.choice([1, 3, 500]))
    listed = [pattern[at % len(pattern)] for at in range(size)]
    for at in rng.sample(range(size), rng.choice([0, 10, size // 100])):
        listed[at] = rng.choice(pieces)
    return regions(131_072 // size, listed)


check(128, 100, lambda pieces: regions(3, pieces[:1] * 65_536))
for seed in range(5):
    print("seed", seed)
    rng = random.Random(seed)
    check(rng.choice([64, 80, 96]), 50, lambda pieces: draw_lines(pieces, rng))
