#!/usr/bin/env python3
"""Checks how far the built server reads ahead of its answers."""
from bureau import (ANN, MAX_LINE_SIZE, MAX_RECORDS, YEAR, batch, compact, copies, exchange, run,
                    server, urgent, zeros)

SHORT = {"week_starts": "monday", "rates": {"2026-01-01": 20}, "overtime": {},
         "hours": {"2026-03-02": 8}, "paid": {}}


def behind_a_month_end():
    """A last batch is answered before the first has finished, behind 58 MiB or 475,000 records."""
    for batches, count, history, back_pay in [(13, 20_000, ANN, 11.25), (19, 25_000, SHORT, 160)]:
        month = [copies(f"part {n}", count, history) for n in range(batches)]
        for last in [urgent(copies("last", 1)), batch("cafe", "last", compact(ANN), ["ann"])]:
            for reply in exchange(["\n".join([*month, last])]):
                assert reply["type"] != "finished", "the last batch waited for the first"
                if reply["type"] == "result" and reply["batch"] == "last":
                    break
                assert reply.get("back_pay", back_pay) == back_pay
            assert reply["back_pay"] == 11.25


def reading_ahead():
    """A batch is read as soon as less than 64 MiB of effort is waiting, and no sooner."""
    records = [compact({"id": f"{n:06}"}) for n in range(MAX_RECORDS)]
    large = f'{{"employer":"acme","batch":"large","employees":[{",".join(records)}]}}'
    most_waiting = ((64 << 20) - 1) // (256 + len(records[0]))
    waiting = len(records)
    for reply in exchange([large, batch("cafe", "small", YEAR, ["ann"])]):
        if reply["employer"] == "cafe":
            break
        waiting -= reply["type"] == "rejected"
    assert waiting == most_waiting, waiting


def lines_read_before_small_employer(line):
    """Counts how many copies of a line are read between a small employer's batch and its end."""
    marker = batch("acme", "marker", YEAR, [])
    lines = [batch("cafe", "small", YEAR, range(500))] + [line, marker] * 7
    replies = list(exchange(["\n".join(lines)]))  # in one write, to keep ahead of the server
    finished = replies.index({"type": "finished", "employer": "cafe", "batch": "small"})
    return replies[:finished].count({"type": "finished", "employer": "acme", "batch": "marker"})


def reading_ahead_of_nobody():
    """Once a small employer has been read, it waits for no more than 64 MiB of another's lines."""
    too_many = zeros(MAX_LINE_SIZE // 2 - 50)
    padded = [batch("acme", "padded", YEAR, ids).ljust(MAX_LINE_SIZE) for ids in [[], ["ann"]]]
    for line in [too_many, too_many[:-1], " " * MAX_LINE_SIZE, *padded]:
        count = lines_read_before_small_employer(line)
        assert count <= (64 << 20) // len(line) + 1, (line[:50], count)


with server():
    run(behind_a_month_end)
    run(reading_ahead)
    run(reading_ahead_of_nobody)
