#!/usr/bin/env python3
"""As memory fills up, each large request gets its whole reply or `ERR busy`, and is never reset."""
import time

from support.client import Publisher, reply_to, server
from support.memory import stalled_request
from support.protocol import BUSY, END

NAMES = [f"r{i}".ljust(64, "x") for i in range(10_000)]
BIG = NAMES[0]  # This region has the most pieces that one may have.
SMALL = ["UPDATE", f"WANT {NAMES[1]}", "END"]

# Two that are long to read, and then one for each reservation, in the order in which they stop
# fitting. With each is the number of lines that its reply has before it's refused.
LARGE = [
    (["PLAN", *(f"WANT {name}" for name in NAMES), "END"], 0),
    (["PLAN", *(f"GOT {name} 1 1" for name in NAMES[:1_000]), "END"], 0),
    (["UPDATE", f"WANT {BIG}", f"GOT {BIG} 1 65535", "END"], 3),
    (["LIST"], 0),
    (["PLAN", *(f"WANT {name}" for name in NAMES[:990]), "END"], 0),
]


with server(STET_MEMORY="64M"):
    publisher = Publisher()
    pieces = [publisher.put(b"x")] * 65_536
    publisher.publish(1, [f"REGION {BIG}", *pieces, *(f"REGION {name}" for name in NAMES[1:])])
    small_reply = reply_to(*SMALL)
    whole_replies = [reply_to(*request) for request, _ in LARGE]
    assert all(reply[-1] == END for reply in [small_reply, *whole_replies])

    stalled = []
    for (request, lines_before), whole in zip(LARGE, whole_replies):
        while (reply := reply_to(*request)) == whole:
            assert len(stalled) < 600, "the server never ran short of memory"
            stalled += (stalled_request() for _ in range(4))

        assert reply == whole[:lines_before] + [BUSY], (request[:2], reply[:5])
        assert reply_to(*SMALL) == small_reply

    for client in stalled:
        client.close()

    deadline = time.monotonic() + 10
    for (request, _), whole in zip(LARGE, whole_replies):
        while (reply := reply_to(*request)) != whole:
            assert reply[-1] == BUSY and time.monotonic() < deadline, reply[:5]
