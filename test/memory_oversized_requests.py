#!/usr/bin/env python3
"""However large a request is for the server's memory, it's answered or told `ERR busy`."""
import itertools
import shutil
import socket
import threading
import time
from concurrent.futures import ThreadPoolExecutor

from support.client import TOKEN, Client, Publisher, server

BUSY = [b"ERR busy\n"]


def name(text):
    return text.ljust(64, "x")


def revisions(regions, neighbors):
    for region in regions:
        yield f"REGION {name(f'r{region}')}"
        yield from (f"CROSS {name(f'n{region}-{i}')} {name('path')} 0 0" for i in range(neighbors))


def encode(*lines):
    return "".join(f"{line}\n" for line in lines).encode()


def reply_to(request):
    """Closes its sending side, so that the server gives up at once if it has to wait for memory."""
    client = Client()
    client.socket.sendall(request)
    client.socket.shutdown(socket.SHUT_WR)
    reply = client.input.readlines()
    client.close()
    return reply


def is_planned(request, region_count):
    """The request wishes for that many regions, and holds none."""
    reply = reply_to(request)
    assert reply == BUSY or (len(reply), reply[-1]) == (2 + 2 * region_count, b"END\n"), reply[:2]
    return reply != BUSY


def wishes(region_count):
    return [f"WANT {name(f'r{region}')}" for region in range(region_count)]


def is_published(edition, lines):
    reply = reply_to(encode(f"AUTH {TOKEN}", f"PUBLISH {edition}", *lines, "END"))
    assert reply in ([b"OK\n", b"OK\n"], [b"OK\n", *BUSY]), reply
    return reply[1:] != BUSY


# One hiker asks for the whole atlas, as it grows until the server takes no more.
for neighbors in (12, 40, 999):
    with server(STET_MEMORY="64M"):
        step, answers = 5_000 // (1 + neighbors), []
        for edition in itertools.count(1):
            count = edition * step
            if not is_published(edition, revisions(range(count - step, count), neighbors)):
                break
            answers.append(is_planned(encode("PLAN", *wishes(count), "END"), count))

        assert all(answers[:5]) and not answers[-1], (neighbors, answers)
    shutil.rmtree("data")

# One publisher sends ever smaller editions, so each one that's accepted only just fits.
with server(STET_MEMORY="64M"):
    edition, sizes = 1, [250, 150, *range(70, 0, -5)]
    for size in sizes:
        edition += is_published(edition, revisions(range(size), 999))
    assert 1 < edition < len(sizes)
shutil.rmtree("data")

# Many of the longest requests arrive at once, a little at a time.
with server(STET_MEMORY="128M"):
    Publisher().publish(1, revisions(range(10_000), 0))
    names = [name(f"r{region}") for region in range(10_000)]
    request = encode("PLAN", *(f"HAVE {n} 1\nWANT {n}\nGOT {n} 1 0" for n in names), "END")
    together = threading.Barrier(100)

    def first_line(_):
        client = Client()
        together.wait(60)
        for at in range(0, len(request), 65_536):
            client.socket.sendall(request[at : at + 65_536])
            time.sleep(0.01)
        line = client.input.readline()
        client.close()
        return line

    with ThreadPoolExecutor(100) as pool:
        assert set(pool.map(first_line, range(100))) - set(BUSY) == {b"OK 0\n"}
