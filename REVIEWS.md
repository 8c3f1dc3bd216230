# Reviews

## 2027-01-06, at f083942
There's one bug, which delays answers. No amount was wrong, and nothing panicked.

### Bug: reading stops at half of the promised 64 MiB, or less
**Input.** On one connection, while reading the replies, send ten ordinary batches for acme. Each has 20,000 copies of ann from examples/march.jsonl, with the ids e0 to e19999. That's 44.9 MiB in all. Then send an urgent batch with only ann, or an ordinary one for another employer.

**Right answer.** The last batch is accepted without waiting for the month end, and ann is answered at once. README.md says that the server reads "about 64 MiB ahead", and that an urgent batch waits to be read "behind more than about 64 MiB of batches".

**What it did.** 63,173 results came before that batch's `accepted`. It wasn't read until 30.7 MiB of batches were left. With records of about 130 bytes, that fell to 21.8 MiB, so a leaver behind only 30.1 MiB waited for 66,353 results. Year-long histories do get about 64 MiB.

### For the owner to decide
README.md or NOTES.md allows each of these, but they could hurt. The times are over loopback on Linux, with results of about 250 bytes.

1. **A bureau that posts slowly can be cut off while it's still reading.** It sent 8,000 employees, and read a steady 5 results a second. It got 476, and then a reset, with no `resend` or `closing`. At 10 a second it stayed connected. Should a bureau have more than 60 seconds?
2. **A leaver still waits for the replies that are already on their way.** She was sent one second after 8,000 others, and her `accepted` came after about 1,600 results. That's 80 seconds at 20 results a second. With a 4 MiB receive buffer, all 8,000 came first, which is the ticket's own complaint. Should README.md advise a second connection?
3. **A slow bureau can lose its list to resend.** At 20 results a second, it reached the list 75 seconds after SIGTERM. When it also sent a batch 25 seconds after the signal, which it couldn't yet know of, it got a reset and no list. Is 20 seconds enough?
4. **A leaver who's also in the month end is told her back pay twice.** Both results said 10.00, with no warning. A bureau that posts each result would pay both, and urgent batches make that likelier.
5. **A leaver waits for other employers.** With 300 employers of short records waiting, 3,947 results came between her `accepted` and the result of her year-long history. This is NOTES.md's open question.
6. **A misspelled `urgent` is ignored.** With `"Urgent": true`, the batch was accepted as ordinary.
7. **A stranger can take every connection.** One client held all 47, and the next was told `full`. A batch in the body of an HTTP POST was answered too.

### What was tried, and held
- 6,000 random records, by week and by payslip, matched an independent model in exact fractions. They had every week start, leap days, and the years 1 and 9999. Marking them urgent changed no answer by a byte.
- Four bureaus at once sent random mixes of employers, urgent batches and bad records, with SIGTERM or SIGINT at a random time, in 40 runs. Every record was answered or named exactly once, in the right order.
- About 140 odd inputs: numbers, dates, escapes, repeated fields, nulls, deep nesting, a batch inside a batch, and values of `urgent`.
- Lines of 16 MiB and a byte more, single records of nearly that size, and runs of up to 400,000 batches. None took over 18 seconds or 280 MB.
- A small employer beside a large one, split or whole and urgent or not, and a small bureau beside eight busy ones.
- Slow readers, a closed sending side, a shutdown partway through a line, and a shutdown with 40 busy bureaus, followed by a restart on the same port.

## 2027-01-07, at 31a6858
The code hasn't changed since the review above, so this one looked elsewhere. There's one more bug, which also delays answers. No amount was wrong for the record that was sent, and nothing panicked.

### Bug: a line that has only partly arrived makes earlier batches about 40 times slower
**Input.** A batch for acme has 68,000 copies of ann from examples/march.jsonl, with the ids e0 to e67999, which is 15.3 MiB. On one connection, while reading the replies, send it three times. Leave off the last newline, and keep the connection open. A bureau does that if its upload stalls, or if it joins its lines with newlines.

**Right answer.** The first two batches have been accepted, and owe nothing to the third, so they finish in about 2 seconds. With the last newline, all three take 2.8 seconds.

**What it did.** The first two took 86 seconds in one run and 100 in another, with a core busy throughout. The answers were right. One batch, which takes 1.1 seconds, took 23 with half of the next behind it, and 45 with all but its newline.

A slow link is enough, with nothing wrong in the input. Four such batches were sent at a steady 20 Mbit/s. The first was accepted at 6.6 seconds, but didn't finish until 18.7.

### For the owner to decide
README.md or NOTES.md allows each of these, but they could hurt. The numbers go on from the list above.

8. **Sending only the weeks that a raise affects gives a false overpayment on a payslip.** Ann worked 8 hours on each weekday from 2026-03-02 to 04-03, and March's payslip paid 3,520. Her rate rose from 20 to 21 on 03-23, so she's owed 56.00. With only the whole weeks from 03-23, her back pay was -2,344.00, with no warning. README.md says to "send only the weeks that a change may affect", and under Payslips, only to "still send whole weeks". Should it say to send every week of each payslip?
9. **A shutdown can get a record with a shared id answered.** Ann was at the positions 0 and 20,001, and the second copy had no payments. The first was rejected for sharing her id. After SIGTERM, the second was named in `positions`. Resent as README.md says, it no longer shared an id, and got 396.50 of back pay, where the first copy comes to 11.25. Without the shutdown, both are rejected. Should README.md say to mend such records before resending them?
10. **A slow bureau that sends a leaver can lose its month end's results.** It sent 1,000 employees, read 4 results a second, and sent an urgent batch after 65 seconds. The server had already closed the connection as idle, with results still to deliver. In each of six runs, the bureau got about half of them and then a reset, and the leaver was never accepted. When it sent nothing more, it got all 1,000. At 20 a second, with a 512 KiB receive buffer, one run in six lost 402 of 4,500. Should an idle connection be kept until the bureau hangs up, as it is at a shutdown?
11. **A bureau that sends everything before it reads works only until it grows.** With 86 MiB of year-long histories, it got every result. With 115 MiB, it got 33, and a reset after a minute. README.md does say to read while sending.

### What was tried, and held
- 2,598 records, each with one name or value replaced by an odd one, between two good records. Every reply was valid JSON, and no neighbor was spoiled.
- A byte-order mark, an escaped `urgent`, two batches on one line, a 16 MiB line whose `\r\n` came in two parts, and the server's replies sent back to it.
- Fifteen kinds of large line, five of each at a time, such as millions of payments, millions of nested lists, a huge name or number, and a new rate on each of 460,000 days. None took over 14 seconds or 370 MB.
- A bureau with 500 employees, beside as many as 20 that sent huge records, large batches, refused lines or unfinished ones. It never took over 1.1 seconds.
- Slow readers that had closed their sending side, and 300 bureaus that hung up or reset partway, after which no memory or connection was still held.
- A shutdown just after connecting, during a slow upload, and after an overlong line, and a server that was suspended for 70 seconds. A second SIGTERM changes nothing. A second Ctrl-C, or SIGHUP, ends the server at once, with no lists.
