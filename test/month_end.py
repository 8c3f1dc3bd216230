#!/usr/bin/env python3
"""Runs the built server on real sockets, with a month end and the largest lines."""
import datetime
import os
import subprocess

from bureau import (MAX_LINE_SIZE, MAX_RECORDS, PORT, YEAR, YEAR_BACK_PAY, bad_records, batch, compact,
                    days, exchange, run, server)


def month_end():
    lines = [batch("acme", f"part {i}", YEAR, range(2500)) for i in range(8)]
    lines.insert(2, batch("cafe", "all", YEAR, range(10)))
    answered = 0
    for reply in exchange(lines):
        if reply["type"] == "result":
            assert reply["back_pay"] == YEAR_BACK_PAY and len(reply["weeks"]) == 26
            answered += 1
        if reply["type"] == "finished" and reply["employer"] == "cafe":
            assert answered < 2500, "the small employer waited for a whole batch of the large one"
    assert answered == 20_010


def longest_history():
    """Fills a line with one employee, who has the most pay in as many weeks as fit."""
    weeks = days(datetime.date(1, 1, 1), 520_000, 7)
    line = batch("acme", "long", compact({
        "week_starts": "monday",
        "rates": {day: 1_000_000 for day in weeks[:380_000]},
        "overtime": {weeks[0]: {"daily_after": 0, "multiplier": 10}},
        "hours": {day: 25 for day in weeks},
        "paid": {},
    }), ["ann"])
    _, result, _ = exchange([line.ljust(MAX_LINE_SIZE)])
    assert result["back_pay"] == len(weeks) * 250_000_000 and len(result["weeks"]) == len(weeks)


def most_payments():
    count = (MAX_LINE_SIZE - 200) // 5
    history = '{"week_starts":"monday","rates":{},"overtime":{},"hours":{"2026-01-05":0},'
    history += '"paid":{"2026-01-05":[' + ",".join(["1e10"] * count) + "]}}"
    _, result, _ = exchange([batch("acme", "paid", history, ["ann"])])
    assert result["back_pay"] == -count * 10**10


def most_records():
    """Each record of the largest batch is rejected in turn, and a small employer goes first."""
    replies = list(exchange([bad_records(MAX_RECORDS), batch("bolt", "jan", YEAR, ["bob"])]))
    accepted, *rejected, finished = [reply for reply in replies if reply["employer"] == "acme"]
    assert accepted["employees"] == MAX_RECORDS and finished["type"] == "finished"
    assert [reply["position"] for reply in rejected] == list(range(MAX_RECORDS))
    assert {"type": "finished", "employer": "bolt", "batch": "jan"} in replies[:MAX_RECORDS // 10]


def too_many_records():
    for count in [MAX_RECORDS + 1, MAX_LINE_SIZE // 2 - 50]:
        refused, _, result, _ = exchange([bad_records(count), batch("bolt", "jan", YEAR, ["bob"])])
        assert (refused["type"], refused["employer"], refused["batch"]) == ("refused", "acme", "large")
        assert result["back_pay"] == YEAR_BACK_PAY


def line_too_long():
    replies = list(exchange([batch("acme", "jan", YEAR, range(500)), " " * (MAX_LINE_SIZE + 1)]))
    assert len(replies) == 503 and replies[-1] == {"type": "closing", "reason": "too_long"}


def port_in_use():
    second = subprocess.run([os.environ["PROGRAM"], "--listen", f"127.0.0.1:{PORT}"], timeout=60)
    assert second.returncode == 1


with server():
    for each_check in [month_end, longest_history, most_payments, most_records, too_many_records,
                       line_too_long, port_in_use]:
        run(each_check)
