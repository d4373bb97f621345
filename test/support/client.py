"""Starts the built server, and talks to it as a publisher or a device would."""
import contextlib
import hashlib
import os
import socket
import subprocess

TOKEN = "0123456789abcdef0123456789abcdef"
PORT = int(os.environ["PORT"])


def checksum(data):
    return hashlib.sha256(data).hexdigest()


@contextlib.contextmanager
def server(**settings):
    process = subprocess.Popen(
        [os.environ["PROGRAM"], "--listen", f"127.0.0.1:{PORT}"],
        env={**os.environ, "PUBLISHERS": f"survey:{TOKEN}", **settings},
        stdout=subprocess.PIPE,
    )
    try:
        assert process.stdout.readline().startswith(b"listening")
        yield process
    finally:
        process.kill()
        process.wait()


class Client:
    def __init__(self):
        self.socket = socket.create_connection(("127.0.0.1", PORT), timeout=120)
        self.input = self.socket.makefile("rb")

    def close(self):
        self.input.close()
        self.socket.close()

    def line(self):
        """Returns the words of the next line."""
        return self.input.readline().decode().split()

    def ask(self, *lines):
        """Sends a request, and returns the first line of its reply."""
        self.socket.sendall("".join(f"{line}\n" for line in lines).encode())
        return self.line()

    def rest(self):
        """Yields each remaining line of a reply. A PIECE's checked bytes replace its last two words."""
        while (words := self.line()) != ["END"]:
            assert words and words[0] != "ERR", words
            if words[0] == "PIECE":
                data = self.input.read(int(words[3]))
                assert checksum(data) == words[4] and self.line() == []
                words[3:] = [data]
            yield words


class Publisher(Client):
    def __init__(self):
        super().__init__()
        assert self.ask(f"AUTH {TOKEN}") == ["OK"]

    def put(self, piece):
        """Stores a piece, and returns the line that lists it."""
        self.socket.sendall(f"PUT {len(piece)} {checksum(piece)}\n".encode() + piece + b"\n")
        assert self.line() == ["OK"]
        return f"PIECE {checksum(piece)}"

    def publish(self, edition, lines):
        reply = self.ask(f"PUBLISH {edition}", *lines, "END")
        assert reply == ["OK"], reply
