"""Builds the lines of requests and of expected replies. None of this sends anything."""
import hashlib


def checksum(data):
    return hashlib.sha256(data).hexdigest()


def checksum_of_list(pieces):
    return checksum(b"".join(hashlib.sha256(piece).digest() for piece in pieces))


def listed(pieces):
    """Returns the lines of a PUBLISH that list these pieces."""
    return [f"PIECE {checksum(piece)}" for piece in pieces]


def revision(region, neighbors, pieces):
    """Returns the lines of a PUBLISH for a region that has one crossing to each neighbor."""
    crossings = (f"CROSS {neighbor} path 0 0" for neighbor in neighbors)
    return [f"REGION {region}", *crossings, *listed(pieces)]
