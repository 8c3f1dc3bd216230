#!/usr/bin/env python3
"""Runs the built server on real sockets, with the largest records that have payslips."""
import datetime

from bureau import MAX_LINE_SIZE, batch, compact, days, exchange, run, server

FIRST = datetime.date(1, 1, 1)  # a Monday
MOST_FOR_A_DAY = 250_000_000


def record(hours, payslips, rates=None, daily_after=0, days_off=()):
    return compact({
        "week_starts": "monday",
        "rates": rates or {str(FIRST): 1_000_000},
        "overtime": {str(FIRST): {"daily_after": daily_after, "multiplier": 10}},
        "hours": {day: 0 for day in days_off} | {day: 25 for day in hours},
        "payslips": [{"from": first, "to": last, "paid": []} for first, last in payslips],
    })


def answer(history):
    _, result, _ = exchange([batch("acme", "long", history, ["ann"]).ljust(MAX_LINE_SIZE)])
    return result


def longest_payslips(count):
    return list(zip(days(FIRST, count, 366), days(FIRST + datetime.timedelta(365), count, 366)))


def sundays(payslips):
    """Has a day in each week of `longest_payslips`."""
    return days(FIRST + datetime.timedelta(6), (366 * len(payslips) + 6) // 7, 7)


def most_payslips():
    """Every day has a payslip of its own, and they're sent newest first."""
    worked = days(FIRST, 254_000)
    result = answer(record(worked, [(day, day) for day in reversed(worked)]))
    assert result["back_pay"] == len(worked) * MOST_FOR_A_DAY
    assert [payslip["from"] for payslip in result["payslips"]] == worked


def most_days_covered():
    """The payslips span the calendar, and each has hours on just its last day."""
    payslips = longest_payslips(9978)
    worked, days_off = [last for _, last in payslips], sundays(payslips)
    result = answer(record(worked, payslips, days_off=days_off))
    assert result["back_pay"] == len(payslips) * MOST_FOR_A_DAY

    monday = datetime.date.fromisoformat(days_off.pop(-2)) - datetime.timedelta(6)
    reason = answer(record(worked, payslips, days_off=days_off))["reason"]
    assert f"from {payslips[-1][0]}" in reason and f"week of {monday}" in reason


def most_pay():
    payslips = longest_payslips(2830)
    result = answer(record(days(FIRST, 366 * len(payslips)), payslips))
    assert result["back_pay"] == 366 * len(payslips) * MOST_FOR_A_DAY
    assert all(payslip["rounding"] == 0 for payslip in result["payslips"])


def most_lines():
    """Each day has a rate of its own, and both regular hours and overtime."""
    payslips = longest_payslips(1350)
    worked = days(FIRST, 366 * len(payslips))
    rates = {day: 999 - n % 366 for n, day in enumerate(worked)}
    result = answer(record(worked, payslips, rates, daily_after=5))
    assert result["back_pay"] == sum(rates.values()) * (5 + 20 * 10)
    assert [len(payslip["lines"]) for payslip in result["payslips"]] == [732] * len(payslips)


def most_outside_days():
    mondays = days(FIRST, 103_000, 7)
    worked = days(FIRST, 7 * len(mondays))
    result = answer(record(reversed(worked), [(day, day) for day in mondays]))
    assert result["back_pay"] == len(mondays) * MOST_FOR_A_DAY
    assert result["outside"] == [day for n, day in enumerate(worked) if n % 7]


def most_payments():
    history = record([str(FIRST)], longest_payslips(1), days_off=sundays(longest_payslips(1)))
    count = (MAX_LINE_SIZE - 100 - len(history)) // 5
    result = answer(history.replace('"paid":[]', f'"paid":[{",".join(["1e10"] * count)}]'))
    assert result["back_pay"] == MOST_FOR_A_DAY - count * 10**10


with server():
    for each_check in [most_payslips, most_days_covered, most_pay, most_lines, most_outside_days,
                       most_payments]:
        run(each_check)
