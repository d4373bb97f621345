#!/usr/bin/env python3
"""Wishes that make each region climb through its history mustn't tie up the planner."""
import time
from concurrent.futures import ThreadPoolExecutor

from support.client import Client, Publisher, server

SIZE = 500  # A chain of this many regions, with as many editions. Each moves every crossing.


def chain(edition):
    for i in range(SIZE):
        yield f"REGION r{i}"
        yield from (f"CROSS r{j} path {edition} 0" for j in (i - 1, i + 1) if 0 <= j < SIZE)


def editions_planned(lines):
    client = Client()
    assert client.ask("PLAN", *lines, "END")[0] == "OK"
    return [int(words[3]) for words in client.rest() if words[0] == "MOVE"]


def seconds_for_four(lines):
    """Sends the request four times at once. Each plan has to take every region to its newest edition."""
    start = time.monotonic()
    with ThreadPoolExecutor(4) as pool:
        assert list(pool.map(editions_planned, [lines] * 4)) == [[SIZE] * SIZE] * 4
    return time.monotonic() - start


with server():
    publisher = Publisher()
    for edition in range(1, SIZE + 1):
        publisher.publish(edition, chain(edition))

    # Each region moves once. This is the yardstick, so that a slow machine passes too.
    ordinary = seconds_for_four([f"HAVE r{i} 1" for i in range(SIZE)] + ["WANT r0"])

    # Each wish is an edition ahead of the one before, so r0 moves 499 times. That takes about four
    # times as long. When every move read the rest of its region's history, it took eighty.
    staircase = seconds_for_four([f"WANT r{i} {i + 1}" for i in range(SIZE)])
    assert staircase < 25 * ordinary, (staircase, ordinary)
