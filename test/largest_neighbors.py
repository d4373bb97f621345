#!/usr/bin/env python3
"""A group copies from the most neighbors, and from the largest, or is told `ERR busy`."""
import shutil

from support.client import Publisher, put_all, reply_beside, reply_to, server
from support.protocol import BUSY, copied, revision, with_costs, without_moves

MOST_PIECES, MOST_CROSSINGS = 65_536, 1_000
PIECES = [index.to_bytes(4, "big") for index in range(MOST_CROSSINGS)]
NAMES = [f"{index:03}".rjust(64, "n") for index in range(MOST_CROSSINGS)]


def publish(editions):
    put_all(PIECES)
    publisher = Publisher()
    for edition, lines in enumerate(editions, 1):
        publisher.publish(edition, lines)


def check(lines, expected):
    assert without_moves(reply_to("UPDATE", "REUSE", *lines, "END")) == expected


def without_cost(*groups):
    return with_costs(*(("0 0", copies) for copies in groups))


def check_small_update():
    copy = copied(f"{NAMES[7]} 0 1 hub-0 2 7", [PIECES[7]])
    check(["HAVE hub-0 2", f"WANT {NAMES[7]}"], without_cost([copy]))


# Each of 50 hubs is a group of its own, and takes one piece from each of the same 1,000 neighbors.
HUBS = [f"hub-{index}" for index in range(50)]
with server():
    around = [line for name, piece in zip(NAMES, PIECES) for line in revision(name, HUBS, [piece])]
    publish([around, [line for hub in HUBS for line in revision(hub, NAMES[::-1], PIECES)]])

    holdings = [f"HAVE {name} 1" for name in reversed(NAMES)]
    expected = [
        [copied(f"{hub} {at} 1 {name} 1 0", [PIECES[at]]) for at, name in enumerate(NAMES)]
        for hub in HUBS
    ]
    wishes = [f"WANT {hub}" for hub in HUBS]
    reply = reply_beside(check_small_update, "UPDATE", "REUSE", *holdings, *wishes, "END")
    assert without_moves(reply) == without_cost(*expected)
shutil.rmtree("data")

# Each of a hub's 16 neighbors has the most pieces, and only the last has the hub's.
LARGE = NAMES[:16]
with server():
    lists = [[piece] * MOST_PIECES for piece in PIECES[: len(LARGE)]]
    around = [revision(name, ["hub"], pieces) for name, pieces in zip(LARGE, lists)]
    publish([*around, revision("hub", LARGE, lists[-1])])

    holdings = [f"HAVE {name} {edition}" for edition, name in enumerate(LARGE, 1)]
    whole = without_cost([copied(f"hub 0 {MOST_PIECES} {LARGE[-1]} 16 0", lists[-1])])
    check([*holdings, "WANT hub"], whole)

with server(STET_MEMORY="96M"):
    check([*holdings, "WANT hub"], [BUSY])
    check([holdings[-1], "WANT hub"], whole)
    check([*holdings, "WANT hub", f"GOT hub 17 {MOST_PIECES}"], without_cost([]))
