"""Starts the built server, and talks to it as a publisher or a device would."""
import contextlib
import os
import socket
import subprocess
from concurrent.futures import ThreadPoolExecutor

from support.protocol import checksum

TOKEN = "0123456789abcdef0123456789abcdef"
PORT = int(os.environ["PORT"])


@contextlib.contextmanager
def server(log=None, **settings):
    process = subprocess.Popen(
        [os.environ["PROGRAM"], "--listen", f"127.0.0.1:{PORT}"],
        env={**os.environ, "PUBLISHERS": f"survey:{TOKEN}", **settings},
        stdout=subprocess.PIPE,
        stderr=log,
    )
    try:
        assert process.stdout.readline().startswith(b"listening")
        yield process
    finally:
        process.kill()
        process.wait()


class Client:
    def __init__(self):
        self.socket = socket.create_connection(("127.0.0.1", PORT), timeout=120)
        self.input = self.socket.makefile("rb")

    def close(self):
        self.input.close()
        self.socket.close()

    def line(self):
        """Returns the words of the next line."""
        return self.input.readline().decode().split()

    def ask(self, *lines):
        """Sends a request, and returns the first line of its reply."""
        self.socket.sendall("".join(f"{line}\n" for line in lines).encode())
        return self.line()

    def ask_put(self, piece, under=None):
        """Sends a piece, under its own checksum or another, and returns the reply."""
        heading = f"PUT {len(piece)} {under or checksum(piece)}\n"
        self.socket.sendall(heading.encode() + piece + b"\n")
        return self.line()

    def until_closed(self):
        """Yields each remaining line. A PIECE's checked bytes replace its last two words."""
        while words := self.line():
            if words[0] == "PIECE":
                data = self.input.read(int(words[3]))
                assert checksum(data) == words[4] and self.line() == []
                words[3:] = [data]
            yield words

    def rest(self):
        """Yields each remaining line of a reply, which has to reach its END."""
        for words in self.until_closed():
            if words == ["END"]:
                return
            assert words[0] != "ERR", words
            yield words
        raise AssertionError("the reply has no END")


class Publisher(Client):
    def __init__(self):
        super().__init__()
        assert self.ask(f"AUTH {TOKEN}") == ["OK"]

    def put(self, piece):
        """Stores a piece, and returns the line that lists it."""
        assert self.ask_put(piece) == ["OK"]
        return f"PIECE {checksum(piece)}"

    def publish(self, edition, lines):
        reply = self.ask(f"PUBLISH {edition}", *lines, "END")
        assert reply == ["OK"], reply


def put_all(pieces):
    """Stores the pieces from many connections, since each PUT waits for the disk."""

    def put_share(share):
        with contextlib.closing(Publisher()) as publisher:
            for piece in share:
                publisher.put(piece)

    with ThreadPoolExecutor(64) as pool:
        list(pool.map(put_share, (pieces[at::64] for at in range(64))))
