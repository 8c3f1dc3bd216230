#!/usr/bin/env python3
"""Shuts the built server down on real sockets, under load and with bureaus that keep sending."""
import json
import socket
import time

from bureau import MAX_LINE_SIZE, PORT, YEAR, YEAR_BACK_PAY, batch, exchange, open_files, run, server


def shutdown_and_resend():
    """Stops each server partway, and resends as README.md says until everyone has been answered."""
    unanswered = {f"employer {i}": [str(n) for n in range(1000)] for i in range(12)}
    while unanswered:
        lines = [batch(employer, "jan", YEAR, ids) for employer, ids in unanswered.items()]
        answered, accepted, named = 0, set(), {}
        with server() as process:
            for reply in exchange(lines):
                if reply["type"] == "accepted":
                    accepted.add(reply["employer"])
                elif reply["type"] == "resend":
                    named[reply["employer"]] = reply["employees"]
                elif reply["type"] == "result":
                    assert reply["back_pay"] == YEAR_BACK_PAY
                    unanswered[reply["employer"]].remove(reply["employee"])
                    answered += 1
                    if answered == 2000:
                        process.terminate()
        unanswered = {employer: ids for employer, ids in unanswered.items() if ids}
        assert named == {employer: ids for employer, ids in unanswered.items() if employer in accepted}
        assert answered > 0


def behind_with_reading():
    """Returns a connection whose 30 results have been written, but mostly not delivered."""
    connection = socket.socket()
    connection.settimeout(120)
    connection.setsockopt(socket.SOL_SOCKET, socket.SO_RCVBUF, 4096)
    connection.connect(("127.0.0.1", PORT))
    connection.sendall(batch("acme", "jan", YEAR, range(30)).encode() + b"\n")
    connection.recv(1, socket.MSG_PEEK)
    return connection


def accounted_for(connection):
    """Reads to a clean end, and lists the employees who were answered or named."""
    mentioned = []
    with connection:
        for reply in map(json.loads, connection.makefile("rb")):
            if reply["type"] == "result":
                mentioned.append(reply["employee"])
            elif reply["type"] == "resend":
                mentioned += reply["employees"]
    return sorted(mentioned)


def sending_after_shutdown():
    """A bureau that hasn't yet seen its list sends again. Only a real socket holds replies back."""
    line = batch("cafe", "feb", YEAR, ["ann"]).encode() + b"\n"
    with server() as process:
        connection = behind_with_reading()
        connection.sendall(line[:50])
        time.sleep(1)
        process.terminate()
        time.sleep(0.5)
        connection.sendall(line[50:])
        time.sleep(4)
        connection.sendall(line)
        time.sleep(0.5)
        assert accounted_for(connection) == sorted([*map(str, range(30)), "ann"])


def waiting_for_hangup():
    """A shutdown ends a bureau's stream at once, but the server stays until the bureau leaves."""
    line = batch("acme", "jan", YEAR, ["ann"]).encode() + b"\n"
    with server() as process:
        with socket.create_connection(("127.0.0.1", PORT), timeout=10) as connection:
            connection.sendall(line)
            time.sleep(1)
            process.terminate()
            for _ in range(2):
                time.sleep(1)
                connection.sendall(line * 5000)
            replies = [json.loads(reply) for reply in connection.makefile("rb")]
            assert [reply["type"] for reply in replies] == ["accepted", "result", "finished", "closing"]
            assert replies[-1]["reason"] == "shutdown" and process.poll() is None
        assert process.wait(5) == 0


def every_ending():
    """However its input ended, a bureau that reads in time hears of everyone who was accepted."""
    endings = [b"", b'{"employer":', b"hello\n", b" " * (MAX_LINE_SIZE + 2)]
    with server() as process:
        connections = [behind_with_reading() for _ in endings]
        for connection, ending in zip(connections, endings):
            connection.sendall(ending)
        time.sleep(1)
        process.terminate()
        for _ in range(2):
            time.sleep(2.2)
            for connection in connections:
                connection.sendall(b"hello\n")
        for connection in connections:
            assert accounted_for(connection) == sorted(map(str, range(30)))


def stopping_early():
    """A bureau that has stopped sending is kept until it has read, or hung up, or a shutdown."""
    with server() as process:
        reader, quitter, stalled = connections = [behind_with_reading() for _ in range(3)]
        time.sleep(1)
        before = open_files(process)
        for connection in connections:
            connection.shutdown(socket.SHUT_WR)
        time.sleep(2)
        assert open_files(process) == before
        assert accounted_for(reader) == sorted(map(str, range(30)))
        quitter.close()
        time.sleep(2)
        assert open_files(process) == before - 2
        process.terminate()
        assert process.wait(5) == 0
        assert accounted_for(stalled) == sorted(map(str, range(30)))


run(shutdown_and_resend)
run(sending_after_shutdown)
run(waiting_for_hangup)
run(every_ending)
run(stopping_early)
