#!/usr/bin/env python3
"""A device updates over a link that keeps dropping, from a server that keeps being killed."""
import random
import signal

from support.client import Client, Publisher, server
from support.protocol import checksum_of_list

# Six regions in a row. Edition 2 revises all of them, and reroutes every border but the middle one.
REGIONS = [f"r{i}" for i in range(6)]
LATITUDES = {1: [1, 1, 1, 1, 1], 2: [2, 2, 1, 2, 2]}
rng = random.Random(1)
PIECES = {
    (region, edition): [rng.randbytes(size) for size in (65_536, 65_536, 100)]
    for region in REGIONS
    for edition in LATITUDES
}


def publish_both_editions():
    publisher = Publisher()
    for edition, latitudes in LATITUDES.items():
        lines = []
        for i, region in enumerate(REGIONS):
            lines.append(f"REGION {region}")
            for j in (i - 1, i + 1):
                if 0 <= j < len(REGIONS):
                    lines.append(f"CROSS {REGIONS[j]} path {latitudes[min(i, j)]} 0")
            lines += [publisher.put(piece) for piece in PIECES[region, edition]]
        publisher.publish(edition, lines)


class Device:
    def __init__(self):
        self.held = dict.fromkeys(REGIONS, 1)
        self.received = {}  # Pieces, by region and edition.

    def update(self, piece_limit):
        """Drops the link after that many pieces. Returns whether the update finished first."""
        client = Client()
        reply = client.ask(
            "UPDATE",
            *(f"HAVE {region} {edition}" for region, edition in self.held.items()),
            *(f"GOT {r} {edition} {len(got)}" for (r, edition), got in self.received.items()),
            "WANT r0",
            "WANT r5",
            "END",
        )
        assert reply[0] == "OK", reply

        groups, editions = [], {}
        for words in client.rest():
            match words:
                case ["GROUP", _]:
                    groups.append([])
                case ["MOVE", region, _, edition, _, _, expected, *_]:
                    editions[region] = int(edition)
                    groups[-1].append((region, int(edition), expected))
                case ["PIECE", region, index, data]:
                    got = self.received.setdefault((region, editions[region]), [])
                    assert int(index) == len(got), "a piece was skipped or sent again"
                    got.append(data)
                    piece_limit -= 1
                    if piece_limit == 0:
                        client.close()
                        return False
                case ["READY", number]:
                    self.switch_on(groups[int(number) - 1])
        return True

    def switch_on(self, group):
        assert len(group) == 3
        for region, edition, expected in group:
            pieces = self.received.pop((region, edition))
            assert pieces == PIECES[region, edition]
            assert checksum_of_list(pieces) == expected
            self.held[region] = edition

        for i in range(len(REGIONS) - 1):
            west, east = (LATITUDES[self.held[region]][i] for region in REGIONS[i : i + 2])
            assert west == east, self.held


with server():
    publish_both_editions()

device = Device()
for _ in range(4):
    with server():
        assert not device.update(piece_limit=4)

with server() as process:
    assert device.update(piece_limit=4)
    assert device.held == dict.fromkeys(REGIONS, 2)
    process.send_signal(signal.SIGTERM)
    assert process.wait(10) == 0
