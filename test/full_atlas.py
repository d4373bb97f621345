#!/usr/bin/env python3
"""A server that has accepted all the editions that it will can still start again."""
from support.client import Client, Publisher, server


def edition_lines(edition):
    for region in range(5):
        yield f"REGION r{region}"
        yield from (f"CROSS n{neighbor} path {edition} 0" for neighbor in range(40))


with server(STET_MEMORY="64M"):
    publisher, newest = Publisher(), 0
    while publisher.ask(f"PUBLISH {newest + 1}", *edition_lines(newest + 1), "END") == ["OK"]:
        newest += 1

with server(STET_MEMORY="64M"):
    assert Client().ask("LIST") == ["OK", str(newest)]
