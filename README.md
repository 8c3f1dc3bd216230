# Back pay
This is a TCP server for a payroll bureau that has learned of raises or corrected hours that should have applied months ago. The bureau sends each employee's dated rates, hours, overtime rules and past payments. The server works out what those weeks should have earned, compares that with what was paid by the week or by the payslip, and streams back what each employee is still owed. It keeps nothing, so sending an employee again gives the same answer.

## Running it
In this folder, build the server and start it:

    stet build
    tmp/main --listen 127.0.0.1:9000

Once it says that it's listening, open bash in the same folder in another terminal. These lines connect, send one employee, print the three replies, and hang up:

    exec 3<>/dev/tcp/127.0.0.1/9000
    cat examples/march.jsonl >&3
    head -n 3 <&3
    exec 3>&-

Ann has been paid 385.25 for a week that now comes to 396.50, so she's owed 11.25:

    {"type":"accepted","employer":"acme","batch":"march","employees":1}
    {"type":"result","employer":"acme","batch":"march","employee":"ann","recalculated":396.50,"paid":385.25,"back_pay":11.25,"weeks":[{"week":"2026-03-02","regular_hours":16.00,"overtime_hours":2.00,"recalculated":396.50,"paid":385.25,"difference":11.25}]}
    {"type":"finished","employer":"acme","batch":"march"}

Stop the server with Ctrl-C. Its one option, `--listen`, is required. It exits with 2 if an option is missing or wrong, and with 1 if it can't listen.

There's no sign-in or TLS, so listen on a private network or behind a tunnel.

## Batches
A batch holds the records of some of one employer's employees. Here is examples/march.jsonl, spread out for reading:

    {"employer": "acme", "batch": "march", "employees": [{
      "id": "ann",
      "week_starts": "monday",
      "rates": {"2026-01-01": 20, "2026-03-03": 21.5},
      "overtime": {"2026-01-01": {"daily_after": 8, "weekly_after": 40, "multiplier": 1.5}},
      "hours": {"2026-03-02": 8, "2026-03-03": 10},
      "paid": {"2026-03-02": [380, 5.25]}
    }]}

Each batch is sent as one line of JSON, of at most 16 MiB and 250,000 records, so split a larger employer into several. The `employer` and `batch` are names of 1 to 200 bytes. All three fields are required, and a batch may also be marked [`urgent`](#urgent-batches).

Send as many batches as you like without waiting, but read the replies while you send. A line that's empty, or has only spaces, tabs and carriage returns, is skipped.

## Replies
Each reply is a line of JSON with a `type`. Batches are accepted or refused in the order they were sent.

| Type | Meaning |
|-|-|
| `accepted` | Each of the batch's records, which `employees` counts, will get a `result` or a `rejected`, or be named in a `resend`. |
| `refused` | Nothing in this batch will be done, for the given `reason`, such as too many records. It has no `employer` or `batch` if the line wasn't a batch at all. Either way, the server reads on. |
| `result` | This has one employee's `recalculated` pay, what was `paid`, and the difference, which is the `back_pay`. It goes on to list the [weeks](#paying-by-the-week) or [payslips](#paying-by-the-payslip) that differ. |
| `rejected` | One employee's record is wrong, for the given `reason`. Mend it and send it again. If it has no [usable id](#ids), there's a `position` in place of `employee`. |
| `finished` | Everyone in the batch has been answered. |
| `resend` | The server is [shutting down](#shutting-down), and hasn't started on these `employees` of the batch, or on the records at these `positions`, which have no usable id. `positions` is ascending, and left out if it's empty. |
| `closing` | The server is ending the connection. The `reason` is `shutdown`, `idle`, `too_long` or `full`. |

An overpayment is reported as negative back pay, and it's for the bureau to decide whether to recover it.

Someone who is in two batches is answered twice, so pay only one of the answers.

## Records
A record has every one of these fields, except that it gives either `paid` or `payslips`. Dates may come in any order, but only once in each field. Numbers are exact decimals, and may be in quotes.

| Field | What it holds | Range |
|-|-|-|
| `id` | What the replies call the employee | 1 to 200 bytes |
| `week_starts` | The first day of the employee's week | `monday` to `sunday` |
| `rates` | The hourly rate from each date onward | 0 to 1,000,000, with 4 places |
| `overtime` | The rule from each date onward | 0 to 25 hours a day, 0 to 175 a week, and a multiplier of 1 to 10, with 2 places |
| `hours` | Each day's hours as they're now known, in whole weeks | 0 to 25, with 2 places |
| `paid` | Every payment for each week, under the week's first day | Up to 10,000,000,000 either way, with 2 places |
| `payslips` | Each payslip's dates and payments | 1 to 366 days, with payments as in `paid` |

Among the payments, include earlier corrections, which may be negative. Split an amount that's out of range into several.

### Ids
A record has no usable id if it isn't an object, or its id is missing, given twice, not a valid name, or shared with another record in the batch. It's rejected in its turn, and replies name it by its position in `employees`, counted from 0.

### Rates and overtime
An hour is overtime if the day has already had `daily_after` hours, or the week has already had `weekly_after` regular hours. An hour earns its day's rate, times that day's `multiplier` if it's overtime. Each week's total is rounded once, on its own, to the nearest cent, and half a cent goes up.

A rule may leave out either threshold, and there's no overtime before the first rule. For an employee who never gets overtime, send `"overtime": {}`. To end it from a date, send a rule with no threshold, as in `"2026-07-01": {"multiplier": 1}`. Every dated rule needs its `multiplier`, so `"2026-07-01": {}` is rejected.

### Paying by the week
Every week that has an entry in `hours` is replayed. So with `paid`, you may send all of the weeks, or only those that a change may affect. The result's totals cover them all, and its `weeks` lists those that have a difference, oldest first.

The employee is rejected if a date in `paid` isn't the first day of a week with an entry in `hours`. For a week that was paid but not worked, send 0 hours for one of its days.

### Paying by the payslip
If pay is fortnightly, monthly or irregular, send `payslips` in place of `paid`. Here is examples/monthly.jsonl, spread out for reading. April begins on a Wednesday, and Bob had the rest of it off after the 3rd:

    {"employer": "acme", "batch": "april", "employees": [{
      "id": "bob",
      "week_starts": "monday",
      "rates": {"2026-01-01": 20},
      "overtime": {"2026-01-01": {"weekly_after": 40, "multiplier": 1.5}},
      "hours": {"2026-03-30": 10, "2026-03-31": 10, "2026-04-01": 10, "2026-04-02": 10, "2026-04-03": 10,
                "2026-04-06": 0, "2026-04-13": 0, "2026-04-20": 0, "2026-04-27": 0},
      "payslips": [{"from": "2026-04-01", "to": "2026-04-30", "paid": [600]}]
    }]}

Its result is:

    {"type":"result","employer":"acme","batch":"april","employee":"bob","recalculated":700.00,"paid":600.00,"back_pay":100.00,"payslips":[{"from":"2026-04-01","to":"2026-04-30","regular_hours":20.00,"overtime_hours":10.00,"recalculated":700.00,"paid":600.00,"difference":100.00,"lines":[{"rate":20.0000,"multiplier":1.00,"hours":20.00,"amount":400.00},{"rate":20.0000,"multiplier":1.50,"hours":10.00,"amount":300.00}],"rounding":0.00}],"outside":["2026-03-30","2026-03-31"]}

A payslip has just those three fields. It covers 1 to 366 days, counting both `from` and `to`. Its `paid` is like a week's list, so it includes earlier corrections, and may be empty. Payslips may come in any order, differ in length and leave gaps. The employee is rejected if one ends before it begins, is too long, shares a day with another, or covers no entry in `hours`. An entry of 0 hours counts. The reason names the payslip's `from`.

Send every week of each payslip. Each week in which it covers a day must have an entry in `hours`, or the employee is rejected. Any entry in that week counts: one of 0 hours, an outside day, or a day on another payslip. The reason names the earliest such payslip's `from`, and the first day of its earliest empty week. Send that week's hours, or 0 for a week off. Days that are missing within a week still can't be noticed. They count as days off, so their pay would show as an overpayment.

Overtime still goes by the day and the week, so still send whole weeks. A day's pay belongs to the payslip that covers it. An entry in `hours` that no payslip covers is an outside day, if a payslip covers some day of its week. It needs a rate and counts toward overtime like any other day, but its pay is in none of the result's amounts. Any other such entry rejects the employee, and the reason names the earliest.

A week comes to the same cents however it's divided. Its running total, with any outside days, is rounded at the end of each day, and half a cent goes up. A day's pay is that, less the day before's rounded total.

The result has `payslips` and `outside` in place of `weeks`:

| In the result | What it holds |
|-|-|
| `recalculated`, `paid`, `back_pay` | The totals of every payslip in the record |
| `payslips` | Those that have a difference, oldest first |
| A payslip's `lines` | One for each rate and multiplier that has any hours, ascending by rate and then multiplier. Regular hours have the multiplier 1, and share a line with any overtime at 1. The `amount` is the product of the other three, to the nearest cent, with half going up |
| A payslip's `rounding` | Its `recalculated`, less its lines' amounts |
| `outside` | The outside days, oldest first. It's there even if it's empty |

## The order of answers
The employers on a connection get equal effort, measured by the size of their records, however many batches each has, and whichever are urgent. An employer's urgent batches are answered in the order they were sent, and so are its ordinary ones, and each batch's records.

### Urgent batches
If someone can't wait for the rest of a month end, mark their batch:

    {"employer": "acme", "batch": "leaver", "urgent": true, "employees": [...]}

A batch with `false`, or without the field, is ordinary. Any other value, null included, refuses the batch.

Once it's accepted, an urgent batch goes ahead of all its employer's ordinary batches, including one that's partly answered and those that arrive later. They then carry on from where they were. Its `accepted`, and any `resend`, end with `"urgent":true`. Its other replies are just as they would be without the field.

Any batch may be urgent, but that gets its employer no more effort, so other employers' answers still come in between. Nor is it read any sooner: past the limits on [reading ahead](#reading-ahead), it waits to be read like any other.

An urgent batch can't overtake replies that are already on their way. So a bureau that reads slowly should send a leaver on a second connection.

### Reading ahead
The server reads up to 64 lines for each employee that it answers. It reads another only while all of these hold, so a batch that's further back in the stream has to wait:
- Fewer than 500,000 records are waiting for an answer.
- Those records, and their batches' names, come to less than 64 MiB.
- It has read less than 64 MiB that it didn't keep: lines that it refused or skipped, and whatever else is around a batch's names and records. Each answer takes its record's size and 256 bytes off that count, which starts again whenever nobody is waiting.

So a batch waits behind more than 64 MiB of refused, blank or padded lines, even if they've all had their replies. Otherwise an endless run of them could hold up a small employer.

## Time limits
A bureau is disconnected, with no `closing`, after 10 minutes in which it's seen to read none of its replies. TCP only shows reading in steps, of up to about 360 KB, so read at least that much every 10 minutes. That's about 3 short results a second.

A connection is idle after 60 seconds in which the bureau sends nothing, and the server has no more replies to write. Some may still be on their way, and while they're seen to move, it may get up to 150 seconds more.

After a `closing` for `idle` or `too_long`, the server ends its sending side. It keeps the connection, and discards whatever arrives, until the bureau hangs up or closes its sending side, or 10 minutes have passed. So read the rest within those 10 minutes, and resend any batch that wasn't accepted or refused.

A shutdown ends each of these waits after about 20 seconds.

## Shutting down
On SIGTERM or Ctrl-C, each connection finishes the employee in hand, and gets a `resend` for each unfinished batch, in the order they were sent. Batches that have begun to arrive are accepted and then named in full, so start no more after the first `resend`. Resend the named employees and positions, and any batch that wasn't accepted or refused.

A record that's named in `positions` needs its id mended before it's resent. If it shared its id with another record, and is sent apart from that one, it would be answered.

The server then sends `closing`, and ends its sending side. It keeps the connection, and discards whatever arrives, until the bureau hangs up or closes its sending side, or about 20 seconds have passed since the signal. It exits with 0 as soon as no connection is left.

So a bureau has about 20 seconds to read its list. If the bureau takes longer, or the connection breaks, discard any last line that has no newline, and resend everyone who has no answer.

## Speed and memory
On four cores, a connection answers about 8,000 employees a second, each with a year of history, or about a third fewer with monthly payslips. It then holds about 130 MB, and the worst input that was tried took 830 MB.

## What's proved
The proofs begin once a record has been read, and stop before its reply is written as JSON. They don't rule out an overflow or a failed internal check, which would end the connection rather than give a wrong answer. src/pay_rules.stet and src/period_rules.stet state the pay rules that they refer to.

For a record with `paid`:
- Back pay is what the record's weeks earn, less every payment in it, to the cent. Each week with a difference is listed once, oldest first, with the right hours and amounts, and those differences add up to the back pay.
- Once those differences have been paid, the same history is accepted, and has no back pay. Any week's date in a result can be used in `paid`.
- If the rates change from a date onward, each week that ended before it comes back exactly as it did. In the week of the change, the earlier days earn what they did, before the week is rounded. Rates never change which hours are overtime, and adding or changing one never gets a record rejected.
- Each day with hours is in exactly one of the weeks that are replayed. A week's regular and overtime hours add up to the hours worked, and no day earns less than its hours at its rate.
- A record with a usable id is rejected just when hours have no rate, or a date in `paid` isn't the first day of a week with an entry in `hours`.

For a record with `payslips`:
- Back pay is what the payslips' days earn, less every payment on them, to the cent. Each payslip with a difference is listed once, oldest first, with the right hours, amounts and lines. Its lines and `rounding` add up to its pay, and the differences add up to the back pay.
- No payslip is answered unless each week in which it covers a day has an entry in `hours`.
- Payslips that cover all the hours total what the same hours do by weeks, as long as neither record is rejected. Dividing a week's cents moves each day's pay by less than a cent, and never below 0.
- A payslip's answer doesn't depend on which other payslips are sent, or on hours outside its weeks, as long as the record isn't rejected.
- Each day in `hours` is on exactly one payslip, or else is named once in `outside`, which is in order and has no other days.
- Once each difference has been added to its payslip's `paid`, the same history is accepted, and has no back pay or differences.
- If the rates change from a date onward, each payslip that ended before it comes back exactly as it did. Adding or changing a rate never gets a record rejected.
- A record with a usable id is rejected just when a payslip or an entry in `hours` breaks a rule under "Paying by the payslip", or hours have no rate.

For a connection and its backlog, which holds the employees who are waiting:
- The check for shared ids makes each record that shares one go by its own position, and changes no other record.
- An employee who is taken from the backlog is either started, with their own record, or named to resend, and never both or twice. Starting one loses no other, and the lists to resend name everyone who's left.
- Nobody in an ordinary batch is started while the backlog holds anyone from an urgent batch of the same employer.
- Each employee who is started gets one answer, under the right employer, batch and id or position. It's the whole result or a rejection, by the rules above, whether or not the batch is urgent. `finished` follows the batch's last answer, and no other.
- Each list to resend is sent once, unchanged. A connection that fails may cut these lists or the answers short.
- The server checks for a shutdown before each employee, and starts nobody if it finds one. Only then is anyone named to resend.
- No `closing` is sent on a connection that failed or was cut off, where a line may be half sent.

## What's only tested
The tests check these, and no proof covers them:
- Reading and writing JSON and dates, including that a well-formed record can be read and any other is rejected. Whole replies are compared with a slow model, on generated histories, and their differences are sent back as payments.
- Telling a record with `payslips` from one with `paid`, rejecting one with both or neither, and which date a rejection names.
- Which fault a line is refused for, splitting a line into employees, reading their ids, numbering the records whose ids can't be read, and that every batch gets the check for shared ids.
- Reading `urgent`, repeating it in `accepted` and `resend`, and that the other replies stay the same word for word.
- Skipping blank lines, reading on after a line that's refused, and that an unfinished line doesn't slow the batches before it.
- The rest of the rule that everyone is answered or named to resend: each accepted batch goes into the backlog, stays there while more lines are read, and is taken from it before the connection closes, and each reply reaches the bureau. The tests use a simulated network, and real sockets with SIGTERM under load.
- That employers share effort, whichever batches are urgent, that one employer's batches of each kind are answered in order, that the lists to resend are in order, and that a stalled bureau doesn't hold up another.
- That a shutdown waits for each bureau to hang up.
- That a slow bureau gets every reply, whatever it sends meanwhile. slow/patience.py runs the 10-minute waits on real sockets, and isn't part of `stet test`.
- The limits on time, connections, lines and reading ahead.
- That nothing overflows. Arithmetic is checked as it runs, and the tests use the largest values that fit in a line.

## The code
Run `stet prove` for the proofs, and `stet test --scripts` for the tests. These modules are in src/:

| Module | What it does |
|-|-|
| `main` | It reads the options and starts listening. |
| `session` | It accepts a connection's batches and answers their employees. |
| `line_finder`, `batch` | They find each line in the input, and read it as a batch. |
| `backlog`, `read_ahead` | They decide whose turn it is, and when reading has to pause. |
| `ending`, `time_limits` | They end a connection without losing replies, and say how long each wait is. |
| `reply` | It builds an employee's answer, and writes each reply. |
| `replay` | It has the record and the statement that weeks and payslips share. |
| `weeks`, `payslips` | They compare what was earned with what was paid, each in its own way. |
| `pay`, `period`, `lines` | They work out what a week or a run of days earns, and break that down. |
| `timeline`, `calendar` | They find the rate or rule that's in force on a day, and the day's week. |

A module's own tests are beside it, and src/pay_model.tests is the slow model of the pay rules. The tests in src/scenes/ run the whole server on a simulated network. The scripts in test/ and slow/ run the built server on real sockets.
