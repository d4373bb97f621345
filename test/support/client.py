"""Starts the built server, and talks to it as a publisher or a device would."""
import contextlib
import io
import os
import socket
import subprocess
from concurrent.futures import ThreadPoolExecutor

from support.protocol import BUSY, END, OK, checksum, encode

TOKEN = "0123456789abcdef0123456789abcdef"
PORT = int(os.environ["PORT"])


@contextlib.contextmanager
def server(log=None, **settings):
    process = subprocess.Popen(
        [os.environ["PROGRAM"], "--listen", f"127.0.0.1:{PORT}"],
        env={**os.environ, "PUBLISHERS": f"survey:{TOKEN}", **settings},
        stdout=subprocess.PIPE,
        stderr=log,
    )
    try:
        assert process.stdout.readline().startswith(b"listening")
        yield process
    finally:
        process.kill()
        process.wait()


def read_line(stream):
    """Returns the words of the next line, or none of them if the connection has been closed."""
    line = stream.readline().decode()
    if line and not line.endswith("\n"):
        raise ConnectionError(f"a line was cut off: {line}")
    words = line.split()
    assert not line or (words and line == " ".join(words) + "\n"), line
    return words


def read_until_closed(stream):
    """Yields each remaining line, and checks each PIECE against its checksum."""
    while words := read_line(stream):
        if words[0] == "PIECE":
            size = int(words[3])
            if len(data := stream.read(size + 1)) <= size:
                raise ConnectionError(f"a piece was cut off: {words}")
            assert checksum(data[:size]) == words[4] and data[size:] == b"\n"
            words[3:] = [data[:size]]
        yield words


class Client:
    def __init__(self):
        self.socket = socket.create_connection(("127.0.0.1", PORT), timeout=120)
        self.input = self.socket.makefile("rb")

    def close(self):
        self.input.close()
        self.socket.close()

    def send(self, *lines):
        self.socket.sendall(encode(*lines))

    def line(self):
        return read_line(self.input)

    def ask(self, *lines):
        """Sends a request, and returns the first line of its reply."""
        self.send(*lines)
        return self.line()

    def ask_put(self, piece, under=None):
        """Sends a piece, under its own checksum or another, and returns the reply."""
        self.socket.sendall(encode(f"PUT {len(piece)} {under or checksum(piece)}") + piece + b"\n")
        return self.line()

    def reply(self):
        """Yields each remaining line, until an END, an `ERR busy` or the connection's close."""
        for words in read_until_closed(self.input):
            yield words
            if words in (END, BUSY):
                return

    def rest(self):
        """Yields each remaining line before the END, which the reply has to reach."""
        for words in self.reply():
            if words == END:
                return
            assert words[0] != "ERR", words
            yield words
        raise AssertionError("the reply has no END")


class Publisher(Client):
    def __init__(self):
        super().__init__()
        assert self.ask(f"AUTH {TOKEN}") == OK

    def put(self, piece):
        """Stores a piece, and returns the line that lists it."""
        assert self.ask_put(piece) == OK
        return f"PIECE {checksum(piece)}"

    def publish(self, edition, lines):
        reply = self.ask(f"PUBLISH {edition}", *lines, "END")
        assert reply == OK, reply


def put_all(pieces):
    """Stores the pieces from many connections, since each PUT waits for the disk."""

    def put_share(share):
        with contextlib.closing(Publisher()) as publisher:
            for piece in share:
                publisher.put(piece)

    with ThreadPoolExecutor(64) as pool:
        list(pool.map(put_share, (pieces[at::64] for at in range(64))))


def start(*lines, closes_sending_side=False):
    """Returns a new client that has sent these lines. The server doesn't wait for memory on behalf
    of one that has closed its sending side, and so gives up at once if there's none."""
    client = Client()
    client.send(*lines)
    if closes_sending_side:
        client.socket.shutdown(socket.SHUT_WR)
    return client


def update(*lines):
    """Returns the reply to an UPDATE with these lines. The server may wait for memory."""
    with contextlib.closing(start("UPDATE", *lines, "END")) as hiker:
        return list(hiker.reply())


def reply_to(*lines):
    """Returns all that's sent in reply to these lines. The server won't wait for memory."""
    return list(read_until_closed(download(lines)))


def reply_beside(check_small_request, *lines):
    """As `reply_to`, but at least ten small requests have to be served while the reply comes."""
    with ThreadPoolExecutor(1) as pool:
        large, served = pool.submit(download, lines), 0
        while not large.done():
            check_small_request()
            served += 1
    reply = list(read_until_closed(large.result()))
    assert served >= 10, served
    return reply


def download(lines):
    """Reads a reply as fast as it comes, so that parsing it takes none of the server's time."""
    with contextlib.closing(start(*lines, closes_sending_side=True)) as client:
        return io.BytesIO(client.input.read())
