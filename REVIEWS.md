# Reviews

## 2027-01-06, at f083942
There's one bug, which delays answers. No amount was wrong, and nothing panicked.

### Bug: reading stops at half of the promised 64 MiB, or less
**Input.** On one connection, while reading the replies, send ten ordinary batches for acme. Each has 20,000 copies of ann from examples/march.jsonl, with the ids e0 to e19999. That's 44.9 MiB in all. Then send an urgent batch with only ann, or an ordinary one for another employer.

**Right answer.** The last batch is accepted without waiting for the month end, and ann is answered at once. README.md says that the server reads "about 64 MiB ahead", and that an urgent batch waits to be read "behind more than about 64 MiB of batches".

**What it did.** 63,173 results came before that batch's `accepted`. It wasn't read until 30.7 MiB of batches were left. With records of about 130 bytes, that fell to 21.8 MiB, so a leaver behind only 30.1 MiB waited for 66,353 results. Year-long histories do get about 64 MiB.

### For the owner to decide
README.md or NOTES.md allows each of these, but they could hurt. The times are over loopback on Linux, with results of about 250 bytes.

1. **A bureau that posts slowly can be cut off while it's still reading.** It sent 8,000 employees, and read a steady 5 results a second. It got 476, and then a reset, with no `resend` or `closing`. At 10 a second it stayed connected. Should a bureau have more than 60 seconds?
2. **A leaver still waits for the replies that are already on their way.** She was sent one second after 8,000 others, and her `accepted` came after about 1,600 results. That's 80 seconds at 20 results a second. With a 4 MiB receive buffer, all 8,000 came first, which is the ticket's own complaint. Should README.md advise a second connection?
3. **A slow bureau can lose its list to resend.** At 20 results a second, it reached the list 75 seconds after SIGTERM. When it also sent a batch 25 seconds after the signal, which it couldn't yet know of, it got a reset and no list. Is 20 seconds enough?
4. **A leaver who's also in the month end is told her back pay twice.** Both results said 10.00, with no warning. A bureau that posts each result would pay both, and urgent batches make that likelier.
5. **A leaver waits for other employers.** With 300 employers of short records waiting, 3,947 results came between her `accepted` and the result of her year-long history. This is NOTES.md's open question.
6. **A misspelled `urgent` is ignored.** With `"Urgent": true`, the batch was accepted as ordinary.
7. **A stranger can take every connection.** One client held all 47, and the next was told `full`. A batch in the body of an HTTP POST was answered too.

### What was tried, and held
- 6,000 random records, by week and by payslip, matched an independent model in exact fractions. They had every week start, leap days, and the years 1 and 9999. Marking them urgent changed no answer by a byte.
- Four bureaus at once sent random mixes of employers, urgent batches and bad records, with SIGTERM or SIGINT at a random time, in 40 runs. Every record was answered or named exactly once, in the right order.
- About 140 odd inputs: numbers, dates, escapes, repeated fields, nulls, deep nesting, a batch inside a batch, and values of `urgent`.
- Lines of 16 MiB and a byte more, single records of nearly that size, and runs of up to 400,000 batches. None took over 18 seconds or 280 MB.
- A small employer beside a large one, split or whole and urgent or not, and a small bureau beside eight busy ones.
- Slow readers, a closed sending side, a shutdown partway through a line, and a shutdown with 40 busy bureaus, followed by a restart on the same port.
