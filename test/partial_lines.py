#!/usr/bin/env python3
"""Checks that a line that has only partly arrived doesn't slow the batches before it."""
import time

from bureau import MAX_LINE_SIZE, copies, numbered, run, sending, server

STAFF = 68_000
MONTH = copies("month", numbered(STAFF)).encode() + b"\n"  # 15.3 MiB


def seconds_to_finish(replies, batches):
    started, results = time.monotonic(), 0
    for _ in range(batches):
        while b'"finished"' not in (reply := next(replies)):
            results += b'"back_pay":11.25' in reply
    assert results == batches * STAFF
    return time.monotonic() - started


def check_speed(batches, sequel, afterward=lambda *_: None):
    """Other scripts share the machine, so it has a few tries at twice the time that it takes alone."""
    times = []
    for _ in range(4):
        with sending([MONTH] * batches) as (_, replies, _):
            alone = seconds_to_finish(replies, batches)
        with sending(piece for part in [[MONTH] * batches, sequel()] for piece in part) as bureau:
            times.append((alone, seconds_to_finish(bureau[1], batches)))
            if times[-1][1] <= 2 * alone:
                return afterward(*bureau)
    raise AssertionError(times)


def missing_newline():
    def send_newline(connection, replies, sender):
        sender.join()
        connection.sendall(b"\n")
        assert b'"accepted"' in next(replies)
        seconds_to_finish(replies, 1)

    check_speed(2, lambda: [MONTH[:-1]], send_newline)


def trickle(line, at_once, step, pause):
    yield line[:at_once]
    for start in range(at_once, len(line), step):
        time.sleep(pause)
        yield line[start:start + step]


def any_part_at_any_pace():
    half = len(MONTH) // 2
    for line, at_once, step, pause in [
        (MONTH[:half], half, 1, 0),                      # It stalls halfway.
        (b" " * MAX_LINE_SIZE, MAX_LINE_SIZE, 1, 0),     # It's as long as it may be, and blank.
        (MONTH[:-1], 0, 1, 0.01),                        # It has barely begun.
        (MONTH[:-1], 0, 64 << 10, 0.005),                # It's on a slow link.
        (MONTH[:-1], half, 1, 0.0001),                   # Every turn or so finds one more byte.
    ]:
        check_speed(1, lambda: trickle(line, at_once, step, pause))


with server():
    run(missing_newline)
    run(any_part_at_any_pace)
