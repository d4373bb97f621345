"""Damages a stopped server's data, and reads what its log then says."""
import contextlib
import pathlib
import signal

from support.client import server


@contextlib.contextmanager
def running():
    """Runs the server, and stops it as an operator would. Yields its log, to be read as it grows."""
    with open("log", "w") as output, open("log") as log, server(log=output) as process:
        yield log
        process.send_signal(signal.SIGTERM)
        assert process.wait(60) == 0


def push_out_of_journal(publisher, rng):
    """Stores enough to move the earlier pieces out of the journal, where damage stops a start."""
    for _ in range(1_500):
        publisher.put(rng.randbytes(65_536))


def damage(targets):
    """Overwrites the first four bytes of each target, wherever the data folder holds it."""
    found = set()
    for path in pathlib.Path("data").rglob("*.table"):
        contents = bytearray(path.read_bytes())
        for target in targets:
            if (at := contents.find(target)) >= 0:
                contents[at : at + 4] = bytes(byte ^ 0xFF for byte in target[:4])
                found.add(target)
        path.write_bytes(contents)
    assert found == set(targets)


def was_logged(log, *parts):
    """Whether a line that's been logged since the last call has all of these parts."""
    return any(all(part in line for part in parts) for line in log.readlines())
