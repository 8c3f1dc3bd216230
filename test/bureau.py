"""What the scripts share: the built server, a client for it, and batches to send."""
import contextlib
import datetime
import decimal
import json
import os
import socket
import subprocess
import threading
import time

PORT = int(os.environ["PORT"])
MAX_LINE_SIZE = 16 << 20
MAX_RECORDS = 250_000


@contextlib.contextmanager
def server():
    command = [os.environ["PROGRAM"], "--listen", f"127.0.0.1:{PORT}"]
    process = subprocess.Popen(command, stdout=subprocess.PIPE)
    try:
        assert process.stdout.readline().startswith(b"listening on")
        yield process
        process.terminate()
        assert process.wait(30) == 0
    finally:
        process.kill()


def open_files(process):
    return len(os.listdir(f"/proc/{process.pid}/fd"))


def exchange(lines):
    """Sends lines on one connection, and yields the replies as they arrive."""
    with socket.create_connection(("127.0.0.1", PORT), timeout=120) as connection:
        def send():
            with contextlib.suppress(OSError):  # A server that's closing needn't read everything.
                for line in lines:
                    connection.sendall(line.encode() + b"\n")
                connection.shutdown(socket.SHUT_WR)

        sender = threading.Thread(target=send, daemon=True)
        sender.start()
        for line in connection.makefile("rb"):
            assert line.endswith(b"\n")
            yield json.loads(line, parse_float=decimal.Decimal)
        sender.join()


def compact(value):
    return json.dumps(value, separators=(",", ":"))


def batch(employer, name, history, ids):
    records = ",".join(f'{{"id":"{each}",{history[1:]}' for each in ids)
    return f'{{"employer":"{employer}","batch":"{name}","employees":[{records}]}}'


def urgent(line, value="true"):
    return f'{{"urgent":{value},{line[1:]}'


def zeros(count):
    return f'{{"employer":"acme","batch":"zeros","employees":[{",".join("0" * count)}]}}'


def days(first, count, step=1):
    return [str(first + datetime.timedelta(step * i)) for i in range(count)]


# 52 weeks of five 9-hour days, paid at 20. A raise to 21 covers the last 26, at 47.50 a week.
MONDAY = datetime.date(2026, 1, 5)
YEAR = compact({
    "week_starts": "monday",
    "rates": {"2025-01-01": 20, "2026-07-06": 21},
    "overtime": {"2025-01-01": {"weekly_after": 40, "multiplier": 1.5}},
    "hours": {day: 9 for i, day in enumerate(days(MONDAY, 364)) if i % 7 < 5},
    "paid": {day: [950] for day in days(MONDAY, 52, 7)},
})
YEAR_BACK_PAY = 1235

# README.md's first example, who is owed 11.25.
ANN = {
    "week_starts": "monday",
    "rates": {"2026-01-01": 20, "2026-03-03": 21.5},
    "overtime": {"2026-01-01": {"daily_after": 8, "weekly_after": 40, "multiplier": 1.5}},
    "hours": {"2026-03-02": 8, "2026-03-03": 10},
    "paid": {"2026-03-02": [380, 5.25]},
}


def copies(name, count, history=ANN):
    return batch("acme", name, compact(history), (f"e{n}" for n in range(count)))


def run(check):
    started = time.monotonic()
    check()
    print(f"{check.__name__}: {time.monotonic() - started:.1f}s", flush=True)
