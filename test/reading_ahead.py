#!/usr/bin/env python3
"""Checks how far the built server reads ahead of its answers."""
from bureau import MAX_LINE_SIZE, MAX_RECORDS, YEAR, batch, compact, exchange, run, server, zeros


def reading_ahead():
    """A batch is read as soon as less than 64 MiB of effort is waiting, and no sooner."""
    records = [compact({"id": f"{n:06}"}) for n in range(MAX_RECORDS)]
    large = f'{{"employer":"acme","batch":"large","employees":[{",".join(records)}]}}'
    most_waiting = ((64 << 20) - 1) // (256 + len(records[0]))
    waiting = len(records)
    for reply in exchange([large, batch("cafe", "small", YEAR, ["ann"])]):
        if reply["employer"] == "cafe":
            break
        waiting -= reply["type"] == "rejected"
    assert waiting == most_waiting, waiting


def lines_read_before_small_employer(line):
    """Counts how many copies of a line are read between a small employer's batch and its end."""
    marker = batch("acme", "marker", YEAR, [])
    lines = [batch("cafe", "small", YEAR, range(500))] + [line, marker] * 7
    replies = list(exchange(["\n".join(lines)]))  # in one write, to keep ahead of the server
    finished = replies.index({"type": "finished", "employer": "cafe", "batch": "small"})
    return replies[:finished].count({"type": "finished", "employer": "acme", "batch": "marker"})


def reading_ahead_of_nobody():
    """Once a small employer has been read, it waits for no more than 64 MiB of another's lines."""
    too_many = zeros(MAX_LINE_SIZE // 2 - 50)
    padded = [batch("acme", "padded", YEAR, ids).ljust(MAX_LINE_SIZE) for ids in [[], ["ann"]]]
    for line in [too_many, too_many[:-1], " " * MAX_LINE_SIZE, *padded]:
        count = lines_read_before_small_employer(line)
        assert count <= (64 << 20) // len(line) + 1, (line[:50], count)


with server():
    run(reading_ahead)
    run(reading_ahead_of_nobody)
