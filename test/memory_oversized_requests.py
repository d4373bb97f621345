#!/usr/bin/env python3
"""However large a request is for the server's memory, it's answered or told `ERR busy`."""
import itertools
import shutil
import threading
import time
from concurrent.futures import ThreadPoolExecutor

from support.client import TOKEN, Client, Publisher, reply_to, server
from support.protocol import BUSY, END, OK, encode


def name(text):
    return text.ljust(64, "x")


def revisions(regions, neighbors):
    for region in regions:
        yield f"REGION {name(f'r{region}')}"
        yield from (f"CROSS {name(f'n{region}-{i}')} {name('path')} 0 0" for i in range(neighbors))


def is_planned(region_count):
    """Wishes for that many regions, and holds none."""
    reply = reply_to("PLAN", *(f"WANT {name(f'r{at}')}" for at in range(region_count)), "END")
    assert reply == [BUSY] or (len(reply), reply[-1]) == (2 + 2 * region_count, END), reply[:2]
    return reply != [BUSY]


def is_published(edition, lines):
    reply = reply_to(f"AUTH {TOKEN}", f"PUBLISH {edition}", *lines, "END")
    assert reply in ([OK, OK], [OK, BUSY]), reply
    return reply == [OK, OK]


# One hiker asks for the whole atlas, as it grows until the server takes no more.
for neighbors in (12, 40, 999):
    with server(STET_MEMORY="64M"):
        step, answers = 5_000 // (1 + neighbors), []
        for edition in itertools.count(1):
            count = edition * step
            if not is_published(edition, revisions(range(count - step, count), neighbors)):
                break
            answers.append(is_planned(count))

        assert all(answers[:5]) and not answers[-1], (neighbors, answers)
    shutil.rmtree("data")

# One publisher sends ever smaller editions, so each one that's accepted only just fits.
with server(STET_MEMORY="64M"):
    edition, sizes = 1, [250, 150, *range(70, 0, -5)]
    for size in sizes:
        edition += is_published(edition, revisions(range(size), 999))
    assert 1 < edition < len(sizes)
shutil.rmtree("data")

# Many of the longest requests arrive at once, a little at a time.
with server(STET_MEMORY="128M"):
    Publisher().publish(1, revisions(range(10_000), 0))
    names = [name(f"r{region}") for region in range(10_000)]
    request = encode("PLAN", *(f"HAVE {n} 1\nWANT {n}\nGOT {n} 1 0" for n in names), "END")
    together = threading.Barrier(100)

    def first_line(_):
        client = Client()
        together.wait(60)
        for at in range(0, len(request), 65_536):
            client.socket.sendall(request[at : at + 65_536])
            time.sleep(0.01)
        line = client.line()
        client.close()
        return line

    with ThreadPoolExecutor(100) as pool:
        answers = [line for line in pool.map(first_line, range(100)) if line != BUSY]
    assert answers and all(line == ["OK", "0"] for line in answers), answers
