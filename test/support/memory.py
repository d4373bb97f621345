"""Runs a server with little memory, and writes to it."""
import contextlib
import shutil

from support.client import TOKEN, Client, server
from support.protocol import BUSY, OK


@contextlib.contextmanager
def fresh_server(limit):
    """Yields the process and its log. The store is sound, so the log mustn't say that it failed."""
    shutil.rmtree("data", ignore_errors=True)
    with open("log", "w") as output, open("log") as log:
        with server(log=output, STET_MEMORY=limit) as process:
            yield process, log
        log.seek(0)
        assert not [line for line in log if "the store failed" in line]


def regions(count, pieces):
    """Returns the lines for the regions r0 onward, which each list the same pieces."""
    return [line for at in range(count) for line in (f"REGION r{at}", *pieces)]


def stalled_request(may_be_reset=False):
    """Returns a client whose request holds memory, never ends, and is too short to be refused."""
    client = Client()
    try:
        client.send("PLAN", *(f"GOT {at:x<64} 1 1" for at in range(990)))
    except ConnectionError:
        if not may_be_reset:
            raise
    return client


class Writer:
    """A publisher whose every write has to get `OK` or `ERR busy`, and who then connects again. A
    crowd that fills the memory may also have it reset with no reply, as README.md says."""

    def __init__(self, is_in_crowd=False):
        self.client = None
        self.replies = [OK, BUSY, []] if is_in_crowd else [OK, BUSY]

    def put(self, piece):
        return self.write(lambda: self.client.ask_put(piece))

    def publish(self, edition, lines):
        return self.write(lambda: self.client.ask(f"PUBLISH {edition}", *lines, "END"))

    def write(self, ask):
        reply = OK
        try:
            if not self.client:
                self.client = Client()
                reply = self.client.ask(f"AUTH {TOKEN}")
            if reply == OK:
                reply = ask()
        except ConnectionError:  # The reply may come before all of the request has been sent.
            reply = self.client.line()
        assert reply in self.replies, reply
        if reply != OK:
            self.client = None
        return reply
