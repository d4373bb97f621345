#!/usr/bin/env python3
"""REUSE works for revisions with the most pieces, or is told `ERR busy`, and others are served."""
import contextlib
import socket
from concurrent.futures import ThreadPoolExecutor

from support.client import Client, Publisher, put_all, server
from support.protocol import checksum_of_list, listed, revision

MOST = 65_536
OLD = [index.to_bytes(4, "big") for index in range(MOST)]
NEW = [*OLD[:30_000], b"new!", *OLD[30_001:]]
SAME = OLD[:1]
SPOKES = [f"spoke-{i}" for i in range(8)]
BUSY = b"ERR busy\n"

ONE_CHANGE = ["HAVE big 5", "WANT big 6"]
REVERSED = ["HAVE big 5", "WANT big 7"]  # Each piece is a COPY of its own.
APART = [f"WANT {spoke}" for spoke in SPOKES]
TOGETHER = ["HAVE hub 3", *APART]


def publish():
    put_all([*OLD, b"new!"])
    publisher = Publisher()
    publisher.publish(1, ["REGION alike", *listed(SAME), "REGION small", *listed(SAME)])
    publisher.publish(2, ["REGION alike", *listed(SAME) * MOST])
    publisher.publish(3, ["REGION alike", *listed(SAME) * MOST, "REGION hub"])
    publisher.publish(4, revision("hub", SPOKES, []))
    for edition, pieces in ((5, OLD), (6, NEW), (7, OLD[::-1])):
        publisher.publish(edition, ["REGION big", *listed(pieces)])
    for edition, spoke in enumerate(SPOKES, 8):
        pieces = OLD if spoke == SPOKES[0] else OLD[::-1] if edition % 2 else NEW
        publisher.publish(edition, revision(spoke, ["hub"], pieces))


def copy(words, pieces):
    return ["COPY", *words.split(), checksum_of_list(pieces)]


def update(*lines):
    """Returns the COST and the steps of an update that has one group."""
    with contextlib.closing(Client()) as hiker:
        assert hiker.ask("UPDATE", "REUSE", *lines, "END") == ["OK", "1"]
        *reply, ready = (words for words in hiker.rest() if words[0] not in ("GROUP", "MOVE"))
        assert ready == ["READY", "1"]
        return " ".join(reply[0]), reply[1:]


def start(command, lines):
    """Closes its sending side, so that the server gives up at once if it has to wait for memory."""
    client = Client()
    client.socket.sendall("\n".join([command, "REUSE", *lines, "END\n"]).encode())
    client.socket.shutdown(socket.SHUT_WR)
    return client


def reply_to(command, lines):
    with contextlib.closing(start(command, lines)) as client:
        return client.input.readlines()


def check_small_update():
    assert update("WANT small") == ("COST 4 1", [["PIECE", "small", "0", *SAME]])


with server():
    publish()

with server():
    assert update(*ONE_CHANGE) == (
        "COST 4 1",
        [
            copy("big 0 30000 big 5 0", NEW[:30_000]),
            ["PIECE", "big", "30000", b"new!"],
            copy("big 30001 35535 big 5 30001", NEW[30_001:]),
        ],
    )
    one_by_one = [copy(f"big {i} 1 big 5 {MOST - 1 - i}", [OLD[-1 - i]]) for i in range(MOST)]
    assert update(*REVERSED) == ("COST 0 0", one_by_one)

    # Pieces that are all alike come in one run, in runs that double, or in runs of one.
    whole = [copy(f"alike 0 {MOST} alike 2 0", SAME * MOST)]
    assert update("HAVE alike 2", "WANT alike") == ("COST 0 0", whole)
    doubling = [copy(f"alike {1 << i} {1 << i} alike 3 0", SAME * (1 << i)) for i in range(16)]
    assert update("WANT alike") == ("COST 4 1", [["PIECE", "alike", "0", *SAME], *doubling])
    singles = [copy(f"alike {i} 1 alike 1 0", SAME) for i in range(MOST)]
    assert update("HAVE alike 1", "WANT alike") == ("COST 0 0", singles)

    with ThreadPoolExecutor(1) as pool:
        large, served = pool.submit(reply_to, "UPDATE", TOGETHER), 0
        while not large.done():
            check_small_update()
            served += 1
    reply = large.result()
    assert f"COST {4 * (MOST + 1)} {MOST + 1}\n".encode() in reply and reply[-1] == b"END\n"
    assert served >= 10, served

with server(STET_MEMORY="96M"):
    # The same regions fit one group at a time, and not as one group.
    assert reply_to("PLAN", APART).count(f"COST {4 * MOST} {MOST}\n".encode()) == len(SPOKES)
    assert reply_to("PLAN", TOGETHER) == reply_to("UPDATE", TOGETHER) == [BUSY]

    # Hikers who stop reading keep their steps in memory, until there's no room for more.
    stalled, whole = [], reply_to("UPDATE", ONE_CHANGE)
    assert whole[-1] == b"END\n"
    while (reply := reply_to("UPDATE", ONE_CHANGE)) == whole:
        assert len(stalled) < 100, "the server never ran short of memory"
        stalled.append(start("UPDATE", REVERSED))
        assert stalled[-1].input.readline() in (b"OK 1\n", BUSY)

    assert reply in ([BUSY], [*whole[:4], BUSY]), reply
    check_small_update()
