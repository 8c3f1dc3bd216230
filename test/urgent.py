#!/usr/bin/env python3
"""Runs urgent batches through the built server, behind a month end and at the largest sizes."""
from bureau import (ANN, MAX_LINE_SIZE, MAX_RECORDS, bad_records, batch, compact, copies, exchange,
                    numbered, run, server, urgent)

STAFF = numbered(20_000)


def summary(reply):
    assert reply["type"] != "result" or reply["back_pay"] == 11.25
    return " ".join(str(reply[key]) for key in ["type", "batch", "employee", "position"] if key in reply)


def answers(name, ids):
    return [f"result {name} {each}" for each in ids] + [f"finished {name}"]


def after_reading(lines, name):
    """Returns what the first batch was still owed once the last was accepted, and what came then."""
    replies = [summary(reply) for reply in exchange(lines)]
    read = 1 + max(at for at, reply in enumerate(replies) if reply.startswith("accepted"))
    done = [reply for reply in replies[:read] if not reply.startswith("accepted")]
    assert len(done) < len(STAFF) and done == answers(name, STAFF)[:len(done)]
    return answers(name, STAFF)[len(done):], replies[read:]


def leaver():
    month, line = copies("month", STAFF), copies("leaver", ["ann"])
    rest, replies = after_reading([month, urgent(line)], "month")
    assert replies == answers("leaver", ["ann"]) + rest
    rest, replies = after_reading([month, urgent(line, "false")], "month")
    assert replies == rest + answers("leaver", ["ann"])


def leavers_with_mistakes():
    dee = {"id": "dee", **ANN}
    del dee["rates"]
    leavers = compact({"employer": "acme", "batch": "leavers", "employees": [{"id": "cy", **ANN}, 7, dee]})
    rest, replies = after_reading([copies("month", STAFF), copies("late", ["bob"]), urgent(leavers)], "month")
    theirs = ["result leavers cy", "rejected leavers 1", "rejected leavers dee", "finished leavers"]
    assert replies == theirs + rest + answers("late", ["bob"])


def two_urgent_batches():
    lines = [urgent(copies("first", STAFF)), copies("late", ["bob"]), urgent(copies("leaver", ["ann"]))]
    rest, replies = after_reading(lines, "first")
    assert replies == rest + answers("leaver", ["ann"]) + answers("late", ["bob"])


def most_records():
    """The largest urgent batch doesn't hold up a small employer."""
    lines = [urgent(bad_records(MAX_RECORDS)).ljust(MAX_LINE_SIZE), batch("bolt", "jan", compact(ANN), ["bob"])]
    replies = [summary(reply) for reply in exchange(lines)]
    rejected = [f"rejected large {at}" for at in range(MAX_RECORDS)]
    assert [reply for reply in replies if "large" in reply] == ["accepted large", *rejected, "finished large"]
    assert replies.index("result jan bob") - replies.index("accepted jan") == 2  # He's worth under two.


def many_batches():
    """Each of many urgent batches overtakes as many ordinary ones."""
    lines = [copies("month", [each]) for each in STAFF] + [urgent(copies("first", [each])) for each in STAFF]
    answered, urgent_waiting = {"month": [], "first": []}, 0
    for reply in exchange(["\n".join(lines)]):
        if reply["type"] == "accepted":
            urgent_waiting += reply["batch"] == "first"
        elif reply["type"] == "result":
            assert reply["batch"] == ("first" if urgent_waiting else "month")
            urgent_waiting -= reply["batch"] == "first"
            answered[reply["batch"]].append(reply["employee"])
    assert answered == {"month": STAFF, "first": STAFF}


def longest_value():
    depth = MAX_LINE_SIZE // 2 - 50
    refused, *rest = exchange([urgent(copies("deep", []), "[" * depth + "]" * depth), copies("late", ["bob"])])
    assert summary(refused) == "refused deep" and "urgent" in refused["reason"]
    assert [summary(reply) for reply in rest] == ["accepted late"] + answers("late", ["bob"])


def shutdown():
    mentioned, last_fields = {"month": [], "first": []}, []
    with server() as process:
        for reply in exchange([copies("month", STAFF), urgent(copies("first", STAFF))]):
            if reply["type"] == "result":
                mentioned[reply["batch"]].append(reply["employee"])
                if summary(reply) == "result first e0":
                    process.terminate()
            elif reply["type"] == "resend":
                mentioned[reply["batch"]] += reply["employees"]
                last_fields.append((reply["batch"], list(reply)[-1]))
    assert mentioned == {"month": STAFF, "first": STAFF}
    assert last_fields == [("month", "employees"), ("first", "urgent")]


with server():
    for each_check in [leaver, leavers_with_mistakes, two_urgent_batches, most_records, many_batches,
                       longest_value]:
        run(each_check)
run(shutdown)
