#!/usr/bin/env python3
"""REUSE works for revisions with the most pieces, or is told `ERR busy`, and others are served."""
from support.client import Publisher, put_all, reply_beside, reply_to, server, start, update
from support.protocol import BUSY, END, copied, listed, revision, supplied, with_costs, without_moves

MOST = 65_536
OLD = [index.to_bytes(4, "big") for index in range(MOST)]
NEW = [*OLD[:30_000], b"new!", *OLD[30_001:]]
SAME = OLD[:1]
SPOKES = [f"spoke-{i}" for i in range(8)]

ONE_CHANGE = ["HAVE big 5", "WANT big 6"]
REVERSED = ["HAVE big 5", "WANT big 7"]  # Each piece is a COPY of its own.
APART = [f"WANT {spoke}" for spoke in SPOKES]
TOGETHER = ["HAVE hub 3", *APART]


def publish():
    put_all([*OLD, b"new!"])
    publisher = Publisher()
    publisher.publish(1, ["REGION alike", *listed(SAME), "REGION small", *listed(SAME)])
    publisher.publish(2, ["REGION alike", *listed(SAME) * MOST])
    publisher.publish(3, ["REGION alike", *listed(SAME) * MOST, "REGION hub"])
    publisher.publish(4, revision("hub", SPOKES, []))
    for edition, pieces in ((5, OLD), (6, NEW), (7, OLD[::-1])):
        publisher.publish(edition, ["REGION big", *listed(pieces)])
    for edition, spoke in enumerate(SPOKES, 8):
        pieces = OLD if spoke == SPOKES[0] else OLD[::-1] if edition % 2 else NEW
        publisher.publish(edition, revision(spoke, ["hub"], pieces))


def check(lines, cost, steps):
    assert without_moves(update("REUSE", *lines)) == with_costs((cost, steps))


def check_small_update():
    check(["WANT small"], "4 1", supplied("small", 0, SAME))


def request(command, lines):
    return [command, "REUSE", *lines, "END"]


with server():
    publish()

with server():
    before = copied("big 0 30000 big 5 0", NEW[:30_000])
    after = copied("big 30001 35535 big 5 30001", NEW[30_001:])
    check(ONE_CHANGE, "4 1", [before, *supplied("big", 30_000, [b"new!"]), after])
    one_by_one = [copied(f"big {i} 1 big 5 {MOST - 1 - i}", [OLD[-1 - i]]) for i in range(MOST)]
    check(REVERSED, "0 0", one_by_one)

    # Pieces that are all alike come in one run, in runs that double, or in runs of one.
    whole = [copied(f"alike 0 {MOST} alike 2 0", SAME * MOST)]
    check(["HAVE alike 2", "WANT alike"], "0 0", whole)
    doubling = [copied(f"alike {1 << i} {1 << i} alike 3 0", SAME * (1 << i)) for i in range(16)]
    check(["WANT alike"], "4 1", supplied("alike", 0, SAME) + doubling)
    singles = [copied(f"alike {i} 1 alike 1 0", SAME) for i in range(MOST)]
    check(["HAVE alike 1", "WANT alike"], "0 0", singles)

    reply = reply_beside(check_small_update, *request("UPDATE", TOGETHER))
    assert f"COST {4 * (MOST + 1)} {MOST + 1}".split() in reply and reply[-1] == END

with server(STET_MEMORY="96M"):
    # The same regions fit one group at a time, and not as one group.
    assert reply_to(*request("PLAN", APART)).count(f"COST {4 * MOST} {MOST}".split()) == len(SPOKES)
    for command in ("PLAN", "UPDATE"):
        assert reply_to(*request(command, TOGETHER)) == [BUSY]

    # Hikers who stop reading keep their steps in memory, until there's no room for more.
    stalled, whole = [], reply_to(*request("UPDATE", ONE_CHANGE))
    assert whole[-1] == END
    while (reply := reply_to(*request("UPDATE", ONE_CHANGE))) == whole:
        assert len(stalled) < 100, "the server never ran short of memory"
        stalled.append(start(*request("UPDATE", REVERSED), closes_sending_side=True))
        assert stalled[-1].line() in (["OK", "1"], BUSY)

    assert reply in ([BUSY], [*whole[:4], BUSY]), reply
    check_small_update()
