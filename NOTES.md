# Notes

## Rules that must always hold
1. My back pay is my recalculated pay minus everything I've been paid, earlier corrections included, to the cent. Once it's been paid, by the week or by the payslip, my record is still accepted, and asking again gives nothing.
2. A raise changes only the hours that I worked on or after its date. It never changes a payslip that ended before it.
3. Every hour that I worked is paid once, as a regular hour or as overtime, and earns the same however my days are divided. With payslips, each day is on exactly one of them or is named in `outside`, and payslips that cover all my hours total what my weeks do.
4. A payslip is only answered if each of its weeks was sent. Its answer depends on the hours in those weeks, and never on which other payslips are sent.
5. Each record of an accepted batch, whatever its id, is either answered in full or, at a shutdown, named to resend. That happens exactly once, by id or by position: never both, and never neither.
6. One mistake costs me nothing else. A bad record doesn't spoil the others, and a refused line never costs me the batches that I send after it.
7. Once a small employer's batch has been read, however far back it was sent, a large employer doesn't hold it up. That's so however the large one splits its batches, and whichever are urgent.
8. Marking my batch urgent changes when I'm answered, and never what I'm told. Once it has been accepted, nobody in my employer's ordinary batches is started before me.
9. If I keep reading, within README.md's limits, I get every reply that I'm owed, whatever I send meanwhile.
10. What I've only begun to send doesn't hold up what has been accepted.

## Other rules
- A record with neither `paid` nor `payslips` is told that `paid` is needed. A null counts as giving the field, so it can't stand for the one that's left out.
- When two payslips share a day, the reason names the `from` of both.
- A record with several faults is told of one. A faulty payslip comes first, then an entry in `hours` that's in no payslip's weeks, then a missing rate, and then a payslip's empty week, each the earliest of its kind.
- Batch names needn't be unique.
- Bureaus don't share employers: the same name on two connections is two employers.
- A name or an id with half of a surrogate pair, such as `\ud83d` alone, is no more valid than an empty one.
- A record that gives its id twice doesn't spoil another record that has that id.
- A first line of HTTP, TLS or STUN is refused like any other, and the server reads on. So a web page in a browser that can reach the server can send it batches, though it can't read the replies.
- A day of 0 hours needs no rate, even if it's an outside day.
- An unknown field rejects an employee, since it may be a misspelled rule. Beside `employer`, `batch`, `urgent` and `employees`, it's ignored, so `Urgent` with a capital marks nothing.
- A line that gives `urgent` twice isn't a batch, like one that repeats any of the other three, so its refusal has no names. A batch with a bad `urgent` and too many records is told of `urgent`.
- When two employers are equally due for a turn, an urgent batch goes before an ordinary one.
- Dates run from the year 1 to 9999. The first week may begin in the last days of the year 0, and is listed and paid under that date.
- A bureau that closes its sending side still gets all of its replies, and needn't get a `closing`. A last line with no newline is refused.
- The server takes as many connections as fit in half of its memory, at 256 MiB each. With no sign-in, anyone who can reach it can take all of them. A connection that's being kept after its `closing` still counts. Only one that has yet to send a whole line may be told `full` to make way for a newcomer.
