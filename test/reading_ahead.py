#!/usr/bin/env python3
"""Checks how far the built server reads ahead of its answers."""
from bureau import (ANN, MAX_LINE_SIZE, MAX_RECORDS, YEAR, bad_records, batch, compact, copies, exchange,
                    numbered, run, server, urgent)

SHORT = {"week_starts": "monday", "rates": {"2026-01-01": 20}, "overtime": {},
         "hours": {"2026-03-02": 8}, "paid": {}}


def behind_a_month_end():
    """A last batch is answered before the first has finished, behind 58 MiB or 475,000 records."""
    for batches, count, history, back_pay in [(13, 20_000, ANN, 11.25), (19, 25_000, SHORT, 160)]:
        month = [copies(f"part {n}", numbered(count), history) for n in range(batches)]
        for last in [urgent(copies("last", numbered(1))), batch("cafe", "last", compact(ANN), ["ann"])]:
            for reply in exchange(["\n".join([*month, last])]):
                assert reply["type"] != "finished", "the last batch waited for the first"
                if reply["type"] == "result" and reply["batch"] == "last":
                    break
                assert reply.get("back_pay", back_pay) == back_pay
            assert reply["back_pay"] == 11.25


def answers_before_leaver(lines):
    answers = 0
    for reply in exchange(["\n".join([*lines, urgent(copies("leaver", numbered(1)))])]):
        if reply.get("batch") == "leaver":
            return answers
        answers += reply["type"] == "rejected"


def any_shape():
    """Each month end comes to just under 60 MiB or 500,000 records, or both."""
    shapes = {  # the size of a record, the records in a batch, and the spaces before each batch
        "two full batches of the smallest records": (1, 249_999, 0),
        "near both limits, in a few large batches": (124, 99_999, 0),
        "near both limits, in many small batches": (124, 20, 0),
        "records the size of Ann's": (230, 5000, 0),
        "records the size of a year's history": (4000, 100, 0),
        "lines that are mostly padding": (1, 49_999, 5 << 20),
    }
    for shape, (record_size, per_batch, padding) in shapes.items():
        record = "0" if record_size == 1 else f"[{' ' * (record_size - 2)}]"
        line = " " * padding + bad_records(per_batch, record)
        count = min(((60 << 20) - 1) // (len(line) + 1), 499_999 // per_batch)

        # A refused line takes no room from records, but it shares 64 MiB with padding.
        refused = "x" * min(MAX_LINE_SIZE, (63 << 20) - count * padding)

        # Reading gives way to an answer after 64 lines, and whenever it has caught up with the
        # sender. A busy machine may hold the sender up, but a wait for room is in every try.
        allowed = count // 64 + (count * len(line) + len(refused)) // (64 << 10) + 2
        tries = (answers_before_leaver([line] * count + [refused]) for _ in range(5))
        assert any(answers <= allowed for answers in tries), shape


def waiting_when_read(record, sizes):
    """Sends batches of one bad record, and counts those left when a small employer is accepted."""
    lines = [bad_records(size, record) for size in sizes]
    waiting = sum(sizes)
    for reply in exchange(["\n".join([*lines, batch("cafe", "small", YEAR, ["ann"])])]):
        if reply["employer"] == "cafe":
            return waiting
        waiting -= reply["type"] == "rejected"


def reading_ahead():
    """A batch is read as soon as under 500,000 records and 64 MiB are waiting, and no sooner."""
    assert waiting_when_read("0", [MAX_RECORDS, MAX_RECORDS - 1, 50_000]) == 499_999
    record = compact("x" * 254)
    names = 5 * len("acme" + "large")
    assert waiting_when_read(record, [60_000] * 5) == ((64 << 20) - 1 - names) // len(record)


def lines_read_before_small_employer(line):
    """Counts how many copies of a line are read between a small employer's batch and its end."""
    marker = batch("acme", "marker", YEAR, [])
    lines = [batch("cafe", "small", YEAR, range(500))] + [line, marker] * 7
    replies = list(exchange(["\n".join(lines)]))  # in one write, to keep ahead of the server
    finished = replies.index({"type": "finished", "employer": "cafe", "batch": "small"})
    return replies[:finished].count({"type": "finished", "employer": "acme", "batch": "marker"})


def reading_ahead_of_nobody():
    """Once a small employer has been read, it waits for no more than 64 MiB of another's lines."""
    too_many = bad_records(MAX_LINE_SIZE // 2 - 50)
    padded = [batch("acme", "padded", YEAR, ids).ljust(MAX_LINE_SIZE) for ids in [[], ["ann"]]]
    for line in [too_many, too_many[:-1], " " * MAX_LINE_SIZE, *padded]:
        count = lines_read_before_small_employer(line)
        assert count <= (64 << 20) // len(line) + 1, (line[:50], count)


with server():
    run(behind_a_month_end)
    run(any_shape)
    run(reading_ahead)
    run(reading_ahead_of_nobody)
