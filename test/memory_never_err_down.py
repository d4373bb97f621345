#!/usr/bin/env python3
"""However memory runs short, nobody is told `ERR down`, and each write is whole or absent."""
import contextlib
import random
import time
from concurrent.futures import ThreadPoolExecutor

from support.client import Client, Publisher, server
from support.memory import Writer, fresh_server, regions, stalled_request
from support.protocol import BUSY, OK, checksum

X = f"PIECE {checksum(b'x')}"


def draw_edition(rng):
    """Returns how many regions it has, and its lines."""
    count = rng.choice([1, 3, 100, 10_000])
    each = min(rng.choice([900, 30_000, 200_000]) // count, 65_536)
    crossings = [f"CROSS off-{at} path 0 0" for at in range(min(rng.choice([0, each // 8]), 1_000))]
    return count, regions(count, crossings + [X] * (each - len(crossings)))


def check_not_refused(*lines):
    """An UPDATE may be told `ERR busy`, or a crowd may cut it off, as README.md says."""
    with contextlib.closing(Client()) as hiker, contextlib.suppress(ConnectionError):
        hiker.send("UPDATE", *lines, "END")
        for words in hiker.reply():
            assert words[0] != "ERR" or words == BUSY, words


def gather_crowd(size):
    with contextlib.ExitStack() as crowd:
        for _ in range(size):
            crowd.callback(stalled_request(may_be_reset=True).close)
            time.sleep(0.003)
        time.sleep(1)


def check(limit, crowd_size, rng):
    stored = [rng.randbytes(30_000).hex().encode() for _ in range(100)]
    count, lines = draw_edition(rng)
    new, again, editions = (Writer(is_in_crowd=crowd_size > 0) for _ in range(3))
    acknowledged = [1]

    def publish():
        if (reply := editions.publish(acknowledged[-1] + 1, lines)) == OK:
            acknowledged.append(acknowledged[-1] + 1)
        return reply

    def repeat(request):
        replies = []
        while not crowd.done():
            replies.append(request())
            time.sleep(0.005)
        return replies

    with fresh_server(limit) as (_, log), ThreadPoolExecutor(6) as pool:
        publisher = Publisher()
        publisher.put(b"x")
        publisher.publish(1, ["REGION r0", *list(map(publisher.put, stored)) * 9])

        crowd = pool.submit(gather_crowd, crowd_size)
        requests = [
            publish,
            lambda: new.put(rng.randbytes(65_536)),
            lambda: again.put(rng.choice(stored)),
            lambda: check_not_refused("WANT r0 1", "GOT r0 1 890"),
            lambda: check_not_refused("WANT r0 1", "REUSE"),
        ]
        replies = [reply for some in pool.map(repeat, requests) for reply in some]
        crowd.result()
        assert BUSY in replies or not crowd_size
        assert BUSY not in replies or "memory was short" in log.read()

    # The last edition that was sent is there whole or not at all, and is safe to send again.
    with server():
        hiker = Client()
        newest = int(hiker.ask("LIST")[1])
        assert newest - acknowledged[-1] in (0, 1)
        assert [int(words[2]) for words in hiker.rest()] == [newest] * (count if newest > 1 else 1)
        Publisher().publish(acknowledged[-1] + 1, lines)


CROWDS = [("48M", 350), ("64M", 450), ("64M", 450), ("80M", 550), ("128M", 900)]
for seed, (limit, crowd_size) in enumerate(CROWDS + [("64M", 0), ("96M", 0)] * 3):
    print("seed", seed)
    check(limit, crowd_size, random.Random(seed))
