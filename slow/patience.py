#!/usr/bin/env python3
"""Runs slow bureaus side by side on real sockets, which takes 12 minutes. After `stet build`:

    PROGRAM=tmp/main PORT=9000 PYTHONPATH=test slow/patience.py
"""
import concurrent.futures
import itertools
import json
import socket
import time

from bureau import MAX_LINE_SIZE, PORT, copies, numbered, open_files, run, server, urgent

LEAVER = urgent(copies("leaver", numbered(1))).encode() + b"\n"
ENDINGS = [b"", b" " * (MAX_LINE_SIZE + 2)]


def start_sending(count, ending=b""):
    connection = socket.create_connection(("127.0.0.1", PORT), timeout=120)
    connection.sendall(copies("month", numbered(count)).encode() + b"\n" + ending)
    return connection, map(json.loads, connection.makefile("rb"))


def read_steadily(replies, per_second, seconds):
    return [time.sleep(1 / per_second) or next(replies) for _ in range(per_second * seconds)]


def check_month(replies, count):
    month = [reply.get("employee", reply["type"]) for reply in replies if reply.get("batch") == "month"]
    assert month == ["accepted", *numbered(count), "finished"]


def is_reset_by_sending(connection):
    try:
        for _ in range(2):
            connection.sendall(b"\n")
            time.sleep(0.5)
    except ConnectionError:
        return True
    return False


def late_leaver():
    connection, replies = start_sending(1000)
    received = read_steadily(replies, 4, 65)
    connection.sendall(LEAVER)
    received += read_steadily(replies, 4, 185) + list(replies)
    check_month(received, 1000)
    assert sum(reply.get("batch") == "leaver" for reply in received) in (0, 3)
    assert received[-1] == {"type": "closing", "reason": "idle"}


def steady_reader():
    _connection, replies = start_sending(8000)
    check_month(read_steadily(replies, 5, 180) + list(replies), 8000)


def long_pauses():
    """The results for 1,000 can all be written before any is read, and those for 8,000 can't."""
    bureaus = []
    for count, ending, stops_sending in itertools.product([1000, 8000], ENDINGS, [False, True]):
        connection, replies = start_sending(count, ending)
        if stops_sending:
            connection.shutdown(socket.SHUT_WR)
        bureaus.append((connection, replies, count))
    time.sleep(580)
    for connection, replies, count in bureaus:
        check_month(itertools.islice(replies, count + 2), count)


def never_hanging_up():
    connection, replies = start_sending(1)
    assert list(replies)[-1] == {"type": "closing", "reason": "idle"}
    time.sleep(595)
    assert not is_reset_by_sending(connection)
    time.sleep(10)
    assert is_reset_by_sending(connection)


def never_reading():
    connection, _ = start_sending(8000)
    time.sleep(595)
    assert not is_reset_by_sending(connection)
    time.sleep(90)
    assert is_reset_by_sending(connection)


CHECKS = [late_leaver, steady_reader, long_pauses, never_hanging_up, never_reading]
with server() as process, concurrent.futures.ThreadPoolExecutor(len(CHECKS)) as pool:
    stalled, _ = start_sending(1000)
    stalled.shutdown(socket.SHUT_WR)
    time.sleep(1)
    with_stalled = open_files(process)
    list(pool.map(run, CHECKS))
    time.sleep(1)
    assert open_files(process) == with_stalled - 1, "a bureau that never read was kept"
