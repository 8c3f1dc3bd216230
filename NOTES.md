# Notes

## Open questions about the spec
- Should a batch wait behind more than 64 MiB of refused, blank or padded lines? Once they're refused or answered, they aren't "lines that aren't yet fully answered", so the ticket's limits of 60 MiB and 500,000 records would let it through. But reading them takes time, so an endless run would hold up a small employer, against rule 6, and the ticket wants them bounded too. So it waits, but those lines have 64 MiB of their own, which accepted records don't use up.

## Rules that must always hold
1. My back pay is my recalculated pay minus everything I've been paid, earlier corrections included, to the cent. Once it's been paid, by the week or by the payslip, my record is still accepted, and asking again gives nothing.
2. A raise changes only the hours that I worked on or after its date. It never changes a payslip that ended before it.
3. Every hour that I worked is paid once, as a regular hour or as overtime. With payslips, every day's hours are on exactly one of them, or the day is named in `outside`.
4. An employee comes back complete or not at all, and one bad record doesn't spoil the others. That covers every record in an accepted batch, whatever its id.
5. Each record of an accepted batch is either answered or, at a shutdown, named to resend, exactly once, by id or by position: never both, and never neither.
6. A large employer doesn't hold up a small one, however it splits its batches. That covers every small employer, however far back it was sent, once its batch has been read, and whichever batches are urgent.
7. A refused line never costs me the batches that I send after it.
8. How my days are divided never changes what they earn. Payslips that cover all my hours total what my weeks do, and with the same hours in its weeks, a payslip's answer never depends on which others are sent.
9. Once my urgent batch has been accepted, I don't wait for the rest of my employer's month end: nobody in its ordinary batches is started before me.
10. Marking my batch urgent changes when I'm answered, and never what I'm told.
11. I'm never given an answer for a payslip when one of its weeks wasn't sent.
12. If I keep reading, within README.md's limits, I get every reply that I'm owed, whatever I send meanwhile.
13. What I've only begun to send doesn't hold up what has been accepted.

## Other rules
- Overtime multiplies the rate of the day on which it was worked, and not the week's average.
- An overpayment is reported as negative back pay. Whether to recover it is left to the bureau.
- Payments for a week with no hours reject the employee. Sending 0 hours for a day of that week says that it was meant.
- Each week is rounded once, on its own, and half a cent goes to the employee. A fraction of a cent never carries into the next week.
- A record with neither `paid` nor `payslips` is told that `paid` is needed. A null counts as giving the field, so it can't stand for the one that's left out.
- When two payslips share a day, the reason names the `from` of both.
- A record with several faults is told of one. A faulty payslip comes first, then an entry in `hours` that's in no payslip's weeks, then a missing rate, and then a payslip's empty week, each the earliest of its kind.
- An entry of 0 hours that no payslip covers is like any other: it's named in `outside`, or it rejects the employee.
- An employee who is sent in two batches is answered twice, and batch names needn't be unique. It's for the bureau to pay only one answer.
- Bureaus don't share employers: the same name on two connections is two employers.
- A name or an id with half of a surrogate pair, such as `\ud83d` alone, is no more valid than an empty one.
- A record that gives its id twice has none, so it doesn't spoil another record that has that id.
- A first line of HTTP, TLS or STUN is refused like any other, and the server reads on. So a web page in a browser that can reach the server can send it batches, though it can't read the replies.
- A day of 0 hours needs no rate, even if it's an outside day.
- An unknown field rejects an employee, since it may be a misspelled rule. Beside `employer`, `batch`, `urgent` and `employees`, it's ignored.
- A line that gives `urgent` twice isn't a batch, like one that repeats any of the other three, so its refusal has no names. A batch with a bad `urgent` and too many records is told of `urgent`.
- When two employers are equally due for a turn, an urgent batch goes before an ordinary one.
- Dates run from the year 1 to 9999. The first week may begin in the last days of the year 0, and is listed and paid under that date.
- A bureau that closes its sending side still gets all of its replies, and needn't get a `closing`. A last line with no newline is refused.
- The server takes as many connections as fit in half of its memory, at 256 MiB each. With no sign-in, anyone who can reach it can take all of them. A connection that's being kept after its `closing` still counts. Only one that has yet to send a whole line may be told `full` to make way for a newcomer.
