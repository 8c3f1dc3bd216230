#!/usr/bin/env python3
"""Checks how the built server starts and stops as a command."""
import os
import signal
import socket
import subprocess

from bureau import PORT, copies, run, server


def bad_options():
    for options, complaint in [([], "--listen is needed"),
                               (["--listen", f"127.0.0.1:{PORT}", "--fast"], "--fast")]:
        ended = subprocess.run([os.environ["PROGRAM"], *options], capture_output=True, text=True,
                               timeout=60)
        assert (ended.returncode, ended.stdout) == (2, "") and complaint in ended.stderr, ended


def ctrl_c():
    """A bureau that has had all its replies is told of the shutdown, and nothing more."""
    with server() as process:
        with socket.create_connection(("127.0.0.1", PORT), timeout=120) as connection:
            connection.sendall(copies("march", ["ann"]).encode() + b"\n")
            with connection.makefile("rb") as replies:
                assert b'"finished"' in [next(replies) for _ in range(3)][-1]
                process.send_signal(signal.SIGINT)
                assert replies.read() == b'{"type":"closing","reason":"shutdown"}\n'
            assert process.poll() is None
        assert process.wait(5) == 0


run(bad_options)
run(ctrl_c)
