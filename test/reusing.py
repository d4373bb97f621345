#!/usr/bin/env python3
"""A device copies pieces, loses its link and throws groups away, while editions keep appearing."""
import contextlib
import random

from support.client import Client, Publisher, server
from support.protocol import checksum_of_list

# A trail joins the two regions of each pair, so they may have to move together.
PAIRS = [("ridge", "valley"), ("coast", "moor")]
REGIONS = [region for pair in PAIRS for region in pair]
NEIGHBOR = dict(PAIRS) | {b: a for a, b in PAIRS}

rng = random.Random(1)
POOL = [rng.randbytes(rng.randint(1, 300)) for _ in range(40)]


class Atlas:
    def __init__(self):
        self.publisher, self.edition = Publisher(), 0
        self.pieces = {(region, 0): rng.choices(POOL, k=12) for region in REGIONS}

    def revise(self):
        """Replaces a few pieces of each region, and perhaps reroutes its trail."""
        self.edition += 1
        lines = []
        for pair in PAIRS:
            latitude = rng.randrange(2)
            for region, neighbor in (pair, pair[::-1]):
                pieces, at = list(self.pieces[region, self.edition - 1]), rng.randrange(12)
                pieces[at : at + rng.randrange(5)] = rng.choices(POOL, k=rng.randrange(5))
                self.pieces[region, self.edition] = pieces
                lines += [f"REGION {region}", f"CROSS {neighbor} path {latitude} 0"]
                lines += map(self.publisher.put, pieces)
        self.publisher.publish(self.edition, lines)


class Device:
    def __init__(self):
        self.held = {}  # Each region's edition.
        self.got = {}  # The edition that each region's GOT is for.
        self.pieces = {}  # By region and edition.
        self.copies_from_neighbors = 0

    def request(self, command):
        return [
            command,
            "REUSE",
            *(f"HAVE {region} {edition}" for region, edition in self.held.items()),
            *(f"GOT {r} {e} {len(self.pieces[r, e])}" for r, e in self.got.items()),
            *(f"WANT {region}" for region in REGIONS),
            "END",
        ]

    def update(self, atlas, line_limit):
        """Drops the link after that many PIECEs and COPYs."""
        with contextlib.closing(Client()) as client:
            client.ask(*self.request("PLAN"))
            plan = list(client.rest())
            client.ask(*self.request("UPDATE"))
            reply = list(client.rest())
        assert reply[: len(plan)] == plan

        groups, costs = [], []
        for words in plan:
            match words:
                case ["GROUP", _]:
                    groups.append({})
                case ["MOVE", region, _, edition, *_]:
                    groups[-1][region] = int(edition)
                case ["COST", size, count]:
                    costs.append((int(size), int(count)))

        steps, staying = iter(reply[len(plan) :]), set(self.held).difference(*groups)
        for group, cost in zip(groups, costs, strict=True):
            neighbors = {(r, self.held[r]) for r in staying if NEIGHBOR[r] in group}
            sent = []
            while (words := next(steps))[0] != "READY":
                if line_limit == 0:
                    return self.drop_unlisted_pieces()
                line_limit -= 1
                sent += self.follow(words, group, neighbors)
            assert cost == (sum(map(len, sent)), len(sent))
            self.finish(atlas, group)

    def follow(self, words, group, neighbors):
        """Follows a PIECE or a COPY, and returns the pieces that were sent with it."""
        kind, region, index, *rest = words
        if kind == "PIECE":
            new = rest
            for (other, edition), pieces in self.pieces.items():
                if other in group or (other, edition) in neighbors:
                    assert new[0] not in pieces, "the device had this piece"
        else:
            count, origin, edition, first, expected = rest
            assert origin in group or (origin, int(edition)) in neighbors
            self.copies_from_neighbors += origin not in group
            new = self.pieces[origin, int(edition)][int(first) :][: int(count)]
            assert len(new) == int(count) > 0 and checksum_of_list(new) == expected

        pieces = self.pieces.setdefault((region, group[region]), [])
        assert int(index) == len(pieces)
        pieces += new
        self.got[region] = group[region]
        return new if kind == "PIECE" else []

    def finish(self, atlas, group):
        """Switches a group on, or throws it away, perhaps along with the regions that it's for."""
        choice = rng.choice(["switch on"] * 4 + ["throw away", "remove regions"])
        for region, edition in group.items():
            assert self.pieces.setdefault((region, edition), []) == atlas.pieces[region, edition]
            self.got.pop(region, None)
            if choice == "switch on":
                self.held[region] = edition
            elif choice == "remove regions":
                self.held.pop(region, None)
        self.drop_unlisted_pieces()

    def drop_unlisted_pieces(self):
        """Keeps just what the next request's HAVE and GOT lines will count."""
        kept = {*self.held.items(), *self.got.items()}
        self.pieces = {key: pieces for key, pieces in self.pieces.items() if key in kept}


with server():
    atlas, device = Atlas(), Device()
    for attempt in range(600):
        if attempt == 0 or rng.randrange(3) == 0:
            atlas.revise()
        device.update(atlas, line_limit=rng.randrange(16))

    while device.held != dict.fromkeys(REGIONS, atlas.edition):
        device.update(atlas, line_limit=16)

    assert device.copies_from_neighbors > 0
