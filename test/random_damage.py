#!/usr/bin/env python3
"""Wherever the damage is, a PUT is OK just if hikers can have the piece, and the log says where."""
import contextlib
import random
import shutil

from support.client import Client, Publisher, update
from support.damage import damage, push_out_of_journal, running, was_logged
from support.protocol import DOWN, OK, checksum, listed

# Small pieces share a block of the file, so damage to one can cost its neighbors too.
SIZES = [16, 300, 4_000, 60_000, 65_536]
REGIONS = ["coast", "moor", "ridge"]
EDITIONS = [1, 2, 3]


def publish(revisions, rng):
    publisher = Publisher()
    for edition in EDITIONS:
        lines = []
        for region in REGIONS:
            lines += [f"REGION {region}", *map(publisher.put, revisions[region, edition])]
        publisher.publish(edition, lines)
    push_out_of_journal(publisher, rng)


def after_plan(reply):
    """Returns what follows a plan that has one group with one move."""
    assert reply[0] == ["OK", "1"]
    return reply[3:]


def is_served(log, region, edition, index, piece):
    reply = after_plan(update(f"WANT {region} {edition}", f"GOT {region} {edition} {index}"))
    if reply == [DOWN]:
        assert was_logged(log, checksum(piece), region, f"edition {edition}", f"index {index}")
        return False
    assert reply[0] == ["PIECE", region, str(index), piece]
    log.read()  # A later piece may have been damaged.
    return True


def is_acknowledged(log, piece):
    with contextlib.closing(Publisher()) as publisher:
        if (reply := publisher.ask_put(piece)) == DOWN:
            assert publisher.line() == [] and was_logged(log, checksum(piece))
            return False
        assert reply == OK and not was_logged(log, checksum(piece))
        return True


def draw_revisions(rng):
    """Returns the pieces of each region and edition. Some pieces are in several revisions."""
    pieces = [rng.randbytes(rng.choice(SIZES)) for _ in range(40)]
    return {(region, edition): rng.sample(pieces, 6) for region in REGIONS for edition in EDITIONS}


def check_damaged_pieces(rng):
    revisions = draw_revisions(rng)
    with running():
        publish(revisions, rng)

    damaged = rng.sample(sorted({piece for pieces in revisions.values() for piece in pieces}), 5)
    damage([piece[rng.randrange(len(piece) - 15) :][:16] for piece in damaged])

    answers = set()
    with running() as log:
        for (region, edition), pieces in revisions.items():
            for index, piece in enumerate(pieces):
                is_ok = is_acknowledged(log, piece)
                assert not (is_ok and piece in damaged), "a damaged piece was acknowledged"
                assert is_ok == is_served(log, region, edition, index, piece)
                answers.add(is_ok)
    assert answers == {True, False}


def check_damaged_list(rng):
    """A revision's list of pieces is on disk too."""
    revisions = draw_revisions(rng)

    # Short lists would share a block with the store's row counts, without which it doesn't start.
    for pieces in revisions.values():
        pieces += [rng.randbytes(16) for _ in range(300)]

    region, edition = "moor", 2
    pieces = revisions[region, edition]
    with running():
        publish(revisions, rng)

    damage([bytes.fromhex(checksum(pieces[-1]))])

    with running() as log:
        assert after_plan(update(f"WANT {region} {edition}")) == [DOWN]
        assert was_logged(log, region, f"edition {edition}")

        # With REUSE, it's also needed as a source.
        for command in ("PLAN", "UPDATE"):
            request = [command, "REUSE", f"WANT {region}"]
            assert Client().ask(*request, f"HAVE {region} {edition}", "END") == DOWN
            assert was_logged(log, region, f"edition {edition}")
            assert Client().ask(*request, f"GOT {region} {edition} 1", "END") == DOWN
            assert was_logged(log, region, f"edition {edition}")

        lines = listed(pieces)
        assert Publisher().ask(f"PUBLISH {edition}", f"REGION {region}", *lines, "END") == DOWN


for seed, check in enumerate([check_damaged_pieces] * 4 + [check_damaged_list]):
    print("seed", seed)
    check(random.Random(seed))
    shutil.rmtree("data")
