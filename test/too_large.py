#!/usr/bin/env python3
"""A request that's too large for the server's memory is told `ERR busy`, and isn't reset."""
from support.client import Client, Publisher, server


def name(text):
    return text.ljust(64, "x")


with server(STET_MEMORY="64M"):
    publisher = Publisher()
    for edition in range(1, 101):
        lines = []
        for region in range(20):
            lines.append(f"REGION {name(f'r{edition}-{region}')}")
            lines += (f"CROSS {name(f'n{edition}-{region}-{i}')} path 0 0" for i in range(40))
        publisher.publish(edition, lines)

    wishes = [f"WANT {name(f'r{e}-{region}')}" for e in range(1, 101) for region in range(20)]
    assert Client().ask("PLAN", *wishes, "END") == ["ERR", "busy"]
