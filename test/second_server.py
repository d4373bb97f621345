#!/usr/bin/env python3
"""A server that can't start says why by its exit code, and leaves the running one alone."""
import os
import subprocess

from support.client import PORT, Client, server


def exit_code(port, data, **settings):
    command = [os.environ["PROGRAM"], "--listen", f"127.0.0.1:{port}", "--data", data]
    return subprocess.run(command, env={**os.environ, **settings}, timeout=100).returncode


with server():
    assert exit_code(PORT + 1, "data") == 3
    assert exit_code(PORT, "other") == 1
    assert exit_code(PORT + 1, "other", PUBLISHERS="survey") == 2

    hiker = Client()
    assert hiker.ask("LIST") == ["OK", "0"] and list(hiker.rest()) == []
