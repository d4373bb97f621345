#!/usr/bin/env python3
"""Whatever editions a server accepts, it can serve them, and start again with the same memory."""
import itertools
import random
import shutil

from support.client import Client, Publisher, server
from support.protocol import BUSY, OK

# A shape is a region's neighbors, the trails to each, and the length of their names. A table that's
# just over a power of two grows the most when it's read back.
SHAPES = list(itertools.product([1, 5, 9, 17, 33], [1, 5, 9, 17], [1, 64]))


def edition_lines(shape, edition):
    neighbors, trails, name_size = shape
    for region in range(900 // (1 + neighbors * trails)):
        yield f"REGION r{region}"
        for neighbor, trail in itertools.product(range(neighbors), range(trails)):
            yield f"CROSS {neighbor:x<{name_size}} {trail:x<{name_size}} {edition} 0"


def check_serves(shape, newest):
    hiker = Client()
    assert hiker.ask("LIST") == ["OK", str(newest)]
    regions = [words[1] for words in hiker.rest()]
    reply = hiker.ask("UPDATE", *(f"WANT {region}" for region in regions), "END")
    assert reply == ["OK", str(len(regions))]
    assert sum(words[0] == "READY" for words in hiker.rest()) == len(regions)

    # Sending an edition again takes no room.
    Publisher().publish(newest, edition_lines(shape, newest))


for shape in [(40, 1, 1), *random.Random(1).sample(SHAPES, 5)]:
    with server(STET_MEMORY="64M"):
        publisher = Publisher()
        for edition in itertools.count(1):
            reply = publisher.ask(f"PUBLISH {edition}", *edition_lines(shape, edition), "END")
            if reply != OK:
                break

        # That's some 100,000 lines, so the server hasn't given up early.
        assert edition > 100 and reply == BUSY, (shape, edition, reply)
        check_serves(shape, edition - 1)

    with server(STET_MEMORY="64M"):
        check_serves(shape, edition - 1)

    shutil.rmtree("data")
