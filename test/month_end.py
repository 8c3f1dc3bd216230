#!/usr/bin/env python3
"""Runs the built server on real sockets: a month end, the largest lines, and a shutdown under load."""
import contextlib
import datetime
import decimal
import json
import os
import socket
import subprocess
import threading
import time

PORT = int(os.environ["PORT"])
MAX_LINE_SIZE = 16 << 20
MAX_RECORDS = 250_000


@contextlib.contextmanager
def server():
    command = [os.environ["PROGRAM"], "--listen", f"127.0.0.1:{PORT}"]
    process = subprocess.Popen(command, stdout=subprocess.PIPE)
    try:
        assert process.stdout.readline().startswith(b"listening on")
        yield process
        process.terminate()
        assert process.wait(30) == 0
    finally:
        process.kill()


def exchange(lines):
    """Sends lines on one connection, and yields the replies as they arrive."""
    with socket.create_connection(("127.0.0.1", PORT), timeout=120) as connection:
        def send():
            with contextlib.suppress(OSError):  # A server that's closing needn't read everything.
                for line in lines:
                    connection.sendall(line.encode() + b"\n")
                connection.shutdown(socket.SHUT_WR)

        sender = threading.Thread(target=send, daemon=True)
        sender.start()
        for line in connection.makefile("rb"):
            assert line.endswith(b"\n")
            yield json.loads(line, parse_float=decimal.Decimal)
        sender.join()


def compact(value):
    return json.dumps(value, separators=(",", ":"))


def batch(employer, name, history, ids):
    records = ",".join(f'{{"id":"{each}",{history[1:]}' for each in ids)
    return f'{{"employer":"{employer}","batch":"{name}","employees":[{records}]}}'


def days(first, count, step=1):
    return [str(first + datetime.timedelta(step * i)) for i in range(count)]


# 52 weeks of five 9-hour days, paid at 20. A raise to 21 covers the last 26, at 47.50 a week.
MONDAY = datetime.date(2026, 1, 5)
YEAR = compact({
    "week_starts": "monday",
    "rates": {"2025-01-01": 20, "2026-07-06": 21},
    "overtime": {"2025-01-01": {"weekly_after": 40, "multiplier": 1.5}},
    "hours": {day: 9 for i, day in enumerate(days(MONDAY, 364)) if i % 7 < 5},
    "paid": {day: [950] for day in days(MONDAY, 52, 7)},
})
YEAR_BACK_PAY = 1235


def month_end():
    lines = [batch("acme", f"part {i}", YEAR, range(2500)) for i in range(8)]
    lines.insert(2, batch("cafe", "all", YEAR, range(10)))
    answered = 0
    for reply in exchange(lines):
        if reply["type"] == "result":
            assert reply["back_pay"] == YEAR_BACK_PAY and len(reply["weeks"]) == 26
            answered += 1
        if reply["type"] == "finished" and reply["employer"] == "cafe":
            assert answered < 2500, "the small employer waited for a whole batch of the large one"
    assert answered == 20_010


def longest_history():
    """Fills a line with one employee, who has the most pay in as many weeks as fit."""
    weeks = days(datetime.date(1, 1, 1), 520_000, 7)
    line = batch("acme", "long", compact({
        "week_starts": "monday",
        "rates": {day: 1_000_000 for day in weeks[:380_000]},
        "overtime": {weeks[0]: {"daily_after": 0, "multiplier": 10}},
        "hours": {day: 25 for day in weeks},
        "paid": {},
    }), ["ann"])
    _, result, _ = exchange([line.ljust(MAX_LINE_SIZE)])
    assert result["back_pay"] == len(weeks) * 250_000_000 and len(result["weeks"]) == len(weeks)


def most_payments():
    count = (MAX_LINE_SIZE - 200) // 5
    history = '{"week_starts":"monday","rates":{},"overtime":{},"hours":{"2026-01-05":0},'
    history += '"paid":{"2026-01-05":[' + ",".join(["1e10"] * count) + "]}}"
    _, result, _ = exchange([batch("acme", "paid", history, ["ann"])])
    assert result["back_pay"] == -count * 10**10


def zeros(count):
    return f'{{"employer":"acme","batch":"zeros","employees":[{",".join("0" * count)}]}}'


def most_records():
    """Each record of the largest batch is rejected in turn, and a small employer goes first."""
    replies = list(exchange([zeros(MAX_RECORDS), batch("bolt", "jan", YEAR, ["bob"])]))
    accepted, *rejected, finished = [reply for reply in replies if reply["employer"] == "acme"]
    assert accepted["employees"] == MAX_RECORDS and finished["type"] == "finished"
    assert [reply["position"] for reply in rejected] == list(range(MAX_RECORDS))
    assert {"type": "finished", "employer": "bolt", "batch": "jan"} in replies[:MAX_RECORDS // 10]


def too_many_records():
    for count in [MAX_RECORDS + 1, MAX_LINE_SIZE // 2 - 50]:
        refused, _, result, _ = exchange([zeros(count), batch("bolt", "jan", YEAR, ["bob"])])
        assert (refused["type"], refused["employer"], refused["batch"]) == ("refused", "acme", "zeros")
        assert result["back_pay"] == YEAR_BACK_PAY


def line_too_long():
    replies = list(exchange([batch("acme", "jan", YEAR, range(500)), " " * (MAX_LINE_SIZE + 1)]))
    assert len(replies) == 503 and replies[-1] == {"type": "closing", "reason": "too_long"}


def reading_ahead():
    """A batch is read as soon as less than 64 MiB of effort is waiting, and no sooner."""
    records = [compact({"id": f"{n:06}"}) for n in range(MAX_RECORDS)]
    large = f'{{"employer":"acme","batch":"large","employees":[{",".join(records)}]}}'
    most_waiting = ((64 << 20) - 1) // (256 + len(records[0]))
    waiting = len(records)
    for reply in exchange([large, batch("cafe", "small", YEAR, ["ann"])]):
        if reply["employer"] == "cafe":
            break
        waiting -= reply["type"] == "rejected"
    assert waiting == most_waiting, waiting


def lines_read_before_small_employer(line):
    """Counts how many copies of a line are read between a small employer's batch and its end."""
    marker = batch("acme", "marker", YEAR, [])
    lines = [batch("cafe", "small", YEAR, range(500))] + [line, marker] * 7
    replies = list(exchange(["\n".join(lines)]))  # in one write, to keep ahead of the server
    finished = replies.index({"type": "finished", "employer": "cafe", "batch": "small"})
    return replies[:finished].count({"type": "finished", "employer": "acme", "batch": "marker"})


def reading_ahead_of_nobody():
    """Once a small employer has been read, it waits for no more than 64 MiB of another's lines."""
    too_many = zeros(MAX_LINE_SIZE // 2 - 50)
    padded = [batch("acme", "padded", YEAR, ids).ljust(MAX_LINE_SIZE) for ids in [[], ["ann"]]]
    for line in [too_many, too_many[:-1], " " * MAX_LINE_SIZE, *padded]:
        count = lines_read_before_small_employer(line)
        assert count <= (64 << 20) // len(line) + 1, (line[:50], count)


def port_in_use():
    second = subprocess.run([os.environ["PROGRAM"], "--listen", f"127.0.0.1:{PORT}"], timeout=60)
    assert second.returncode == 1


def shutdown_and_resend():
    """Stops each server partway, and resends as README.md says until everyone has been answered."""
    unanswered = {f"employer {i}": [str(n) for n in range(1000)] for i in range(12)}
    while unanswered:
        lines = [batch(employer, "jan", YEAR, ids) for employer, ids in unanswered.items()]
        answered, accepted, named = 0, set(), {}
        with server() as process:
            for reply in exchange(lines):
                if reply["type"] == "accepted":
                    accepted.add(reply["employer"])
                elif reply["type"] == "resend":
                    named[reply["employer"]] = reply["employees"]
                elif reply["type"] == "result":
                    assert reply["back_pay"] == YEAR_BACK_PAY
                    unanswered[reply["employer"]].remove(reply["employee"])
                    answered += 1
                    if answered == 2000:
                        process.terminate()
        unanswered = {employer: ids for employer, ids in unanswered.items() if ids}
        assert named == {employer: ids for employer, ids in unanswered.items() if employer in accepted}
        assert answered > 0


def behind_with_reading():
    """Returns a connection whose 30 results have been written, but mostly not delivered."""
    connection = socket.socket()
    connection.settimeout(120)
    connection.setsockopt(socket.SOL_SOCKET, socket.SO_RCVBUF, 4096)
    connection.connect(("127.0.0.1", PORT))
    connection.sendall(batch("acme", "jan", YEAR, range(30)).encode() + b"\n")
    connection.recv(1, socket.MSG_PEEK)
    return connection


def accounted_for(connection):
    """Reads to a clean end, and lists the employees who were answered or named."""
    mentioned = []
    with connection:
        for reply in map(json.loads, connection.makefile("rb")):
            if reply["type"] == "result":
                mentioned.append(reply["employee"])
            elif reply["type"] == "resend":
                mentioned += reply["employees"]
    return sorted(mentioned)


def sending_after_shutdown():
    """A bureau that hasn't yet seen its list sends again. Only a real socket holds replies back."""
    line = batch("cafe", "feb", YEAR, ["ann"]).encode() + b"\n"
    with server() as process:
        connection = behind_with_reading()
        connection.sendall(line[:50])
        time.sleep(1)
        process.terminate()
        time.sleep(0.5)
        connection.sendall(line[50:])
        time.sleep(4)
        connection.sendall(line)
        time.sleep(0.5)
        assert accounted_for(connection) == sorted([*map(str, range(30)), "ann"])


def waiting_for_hangup():
    """A shutdown ends a bureau's stream at once, but the server stays until the bureau leaves."""
    line = batch("acme", "jan", YEAR, ["ann"]).encode() + b"\n"
    with server() as process:
        with socket.create_connection(("127.0.0.1", PORT), timeout=10) as connection:
            connection.sendall(line)
            time.sleep(1)
            process.terminate()
            for _ in range(2):
                time.sleep(1)
                connection.sendall(line * 5000)
            replies = [json.loads(reply) for reply in connection.makefile("rb")]
            assert [reply["type"] for reply in replies] == ["accepted", "result", "finished", "closing"]
            assert replies[-1]["reason"] == "shutdown" and process.poll() is None
        assert process.wait(5) == 0


def every_ending():
    """However its input ended, a bureau that reads in time hears of everyone who was accepted."""
    endings = [b"", b'{"employer":', b"hello\n", b" " * (MAX_LINE_SIZE + 2)]
    with server() as process:
        connections = [behind_with_reading() for _ in endings]
        for connection, ending in zip(connections, endings):
            connection.sendall(ending)
        time.sleep(1)
        process.terminate()
        for _ in range(2):
            time.sleep(2.2)
            for connection in connections:
                connection.sendall(b"hello\n")
        for connection in connections:
            assert accounted_for(connection) == sorted(map(str, range(30)))


def run(check):
    started = time.monotonic()
    check()
    print(f"{check.__name__}: {time.monotonic() - started:.1f}s", flush=True)


with server():
    for each_check in [month_end, reading_ahead, reading_ahead_of_nobody, longest_history,
                       most_payments, most_records, too_many_records, line_too_long, port_in_use]:
        run(each_check)
run(shutdown_and_resend)
run(sending_after_shutdown)
run(waiting_for_hangup)
run(every_ending)
