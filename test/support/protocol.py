"""Builds the lines of requests and of expected replies. None of this sends anything.

A request's line is text. A reply's line is a list of its words, in which a PIECE has its bytes in
place of its size and its checksum."""
import hashlib

OK, END = ["OK"], ["END"]
BUSY, DOWN = ["ERR", "busy"], ["ERR", "down"]


def encode(*lines):
    return "".join(f"{line}\n" for line in lines).encode()


def checksum(data):
    return hashlib.sha256(data).hexdigest()


def checksum_of_list(pieces):
    return checksum(b"".join(hashlib.sha256(piece).digest() for piece in pieces))


def listed(pieces):
    """Returns the lines of a PUBLISH that list these pieces."""
    return [f"PIECE {checksum(piece)}" for piece in pieces]


def revision(region, neighbors, pieces):
    """Returns the lines of a PUBLISH for a region that has one crossing to each neighbor."""
    crossings = (f"CROSS {neighbor} path 0 0" for neighbor in neighbors)
    return [f"REGION {region}", *crossings, *listed(pieces)]


def moved(words, pieces):
    """Returns a wished region's MOVE, from the words that come before its size."""
    size = sum(map(len, pieces))
    return f"MOVE {words} {size} {len(pieces)} {checksum_of_list(pieces)} wished".split()


def copied(words, pieces):
    """Returns a COPY, from the words that come before its checksum."""
    return f"COPY {words} {checksum_of_list(pieces)}".split()


def supplied(region, first, pieces):
    """Returns the PIECEs of these pieces, which begin at the index `first`."""
    return [["PIECE", region, str(index), piece] for index, piece in enumerate(pieces, first)]


def with_costs(*groups):
    """Returns an update with REUSE, less its GROUPs and MOVEs. A group is its cost and its steps."""
    reply = [["OK", str(len(groups))], *(f"COST {cost}".split() for cost, _ in groups)]
    for number, (_, steps) in enumerate(groups, 1):
        reply += [*steps, ["READY", str(number)]]
    return [*reply, END]


def without_moves(reply):
    return [words for words in reply if words[0] not in ("GROUP", "MOVE")]
