"""What the scripts share: the built server, a client for it, and batches to send."""
import contextlib
import datetime
import decimal
import json
import os
import socket
import subprocess
import threading
import time

PORT = int(os.environ["PORT"])
MAX_LINE_SIZE = 16 << 20
MAX_RECORDS = 250_000


@contextlib.contextmanager
def server():
    command = [os.environ["PROGRAM"], "--listen", f"127.0.0.1:{PORT}"]
    process = subprocess.Popen(command, stdout=subprocess.PIPE)
    try:
        assert process.stdout.readline().startswith(b"listening on")
        yield process
        process.terminate()
        assert process.wait(30) == 0
    finally:
        process.kill()


def open_files(process):
    return len(os.listdir(f"/proc/{process.pid}/fd"))


@contextlib.contextmanager
def sending(pieces, then_stop=False):
    """Sends bytes from a thread, and gives the connection, its lines of reply and that thread."""
    with socket.create_connection(("127.0.0.1", PORT), timeout=120) as connection:
        connection.setsockopt(socket.IPPROTO_TCP, socket.TCP_NODELAY, 1)

        def send():
            with contextlib.suppress(OSError):  # Either side may be done before it's all sent.
                for piece in pieces:
                    connection.sendall(piece)
                if then_stop:
                    connection.shutdown(socket.SHUT_WR)

        sender = threading.Thread(target=send, daemon=True)
        sender.start()
        try:
            with connection.makefile("rb") as replies:
                yield connection, replies, sender
        finally:
            with contextlib.suppress(OSError):  # It may have ended already.
                connection.shutdown(socket.SHUT_RDWR)
            sender.join()


def exchange(lines):
    """Sends lines and then stops sending, and yields the decoded replies as they arrive."""
    with sending((line.encode() + b"\n" for line in lines), then_stop=True) as (_, replies, _):
        for reply in replies:
            assert reply.endswith(b"\n")
            yield json.loads(reply, parse_float=decimal.Decimal)


def compact(value):
    return json.dumps(value, separators=(",", ":"))


def batch_of(employer, name, records):
    return f'{{"employer":"{employer}","batch":"{name}","employees":[{",".join(records)}]}}'


def batch(employer, name, history, ids):
    """Gives each id the same history, which is a record's JSON without an id."""
    return batch_of(employer, name, (f'{{"id":"{each}",{history[1:]}' for each in ids))


def urgent(line, value="true"):
    return f'{{"urgent":{value},{line[1:]}'


def bad_records(count, record="0"):
    """Returns acme's batch "large", whose records are all rejected by position."""
    return batch_of("acme", "large", [record] * count)


def days(first, count, step=1):
    return [str(first + datetime.timedelta(step * i)) for i in range(count)]


# 52 weeks of five 9-hour days, paid at 20. A raise to 21 covers the last 26, at 47.50 a week.
MONDAY = datetime.date(2026, 1, 5)
YEAR = compact({
    "week_starts": "monday",
    "rates": {"2025-01-01": 20, "2026-07-06": 21},
    "overtime": {"2025-01-01": {"weekly_after": 40, "multiplier": 1.5}},
    "hours": {day: 9 for i, day in enumerate(days(MONDAY, 364)) if i % 7 < 5},
    "paid": {day: [950] for day in days(MONDAY, 52, 7)},
})
YEAR_BACK_PAY = 1235

# README.md's first example, who is owed 11.25.
ANN = {
    "week_starts": "monday",
    "rates": {"2026-01-01": 20, "2026-03-03": 21.5},
    "overtime": {"2026-01-01": {"daily_after": 8, "weekly_after": 40, "multiplier": 1.5}},
    "hours": {"2026-03-02": 8, "2026-03-03": 10},
    "paid": {"2026-03-02": [380, 5.25]},
}


def numbered(count):
    return [f"e{n}" for n in range(count)]


def copies(name, ids, history=ANN):
    """Returns a batch for acme, with a copy of Ann for each id."""
    return batch("acme", name, compact(history), ids)


def run(check):
    started = time.monotonic()
    check()
    print(f"{check.__name__}: {time.monotonic() - started:.1f}s", flush=True)
