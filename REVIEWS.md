# Reviews

## 2027-01-09, at 2ece897: no bug found

### What was tried
- 40,000 random logs through the built program, compared with a separate model of the rules in
  NOTES.md. They had every kind of entry and any party as the customer, with and without small jobs.
  The jobs' statuses, calls, missed calls, caps, balances and way out all agreed.
- Odd amounts, percentages, grace periods, dates, job names and `--until` times, and the largest
  amounts everywhere at once. Each was read rightly or refused.
- A log through a link and a pipe, the same log twice, a report fed back in, and a log cut short at
  every byte. Nothing panicked. A cut that leaves a valid line can't be noticed.
- A million costs, a chain of 5,000 jobs, 200 jobs that each depend on all before them, and 20,000
  jobs under a standing notice. Each took under 2 s.
- README.md's program for the library, which prints what it says.

### For the owner to decide
Each of these follows NOTES.md, so none counts as a bug, but each could hurt someone. The worst is
first. Entries are given without their dates, and cases 1 to 3 have `small jobs up to 150`.

1. **A customer can be billed for a job that they refused.** After `estimate a 400`,
   `decline owner a`, `revise a 140`, `work a 140`, the owner owes $140.00 and no call is suggested.
   That's an open question in NOTES.md, and it reaches further than the question says:
   - `estimate a 400`, `withdraw owner a`, `revise a 140`, `revise a 400`, `approve insurer a 250`,
     `work a 400` bills her $150.00, at the very price that she refused.
   - `estimate a 400`, `decline owner a`, `revise a 140`, `work a 100`, `revise a 400` bills her
     $100.00 and leaves the vehicle in pieces. The only call is to tell her to collect it.

   Should any no from the customer stop the term on that job?
2. **After a withdrawal, the program departs from the ticket.** After `estimate a 400`,
   `approve owner a 400`, `withdraw owner a`, `revise a 140`, `work a 140`, the garage carries
   $140.00. The ticket's words would give a cap, but SPEC.md says that a withdrawal stops future
   work. The report does say STOP. This is the other open question in NOTES.md.
3. **A small job that can't start still ends storage.** With `storage 45 a day`: `estimate rad 1800`,
   `decline owner rad`, `told owner` on the 4th, then `finding hose 38` and `depends hose on rad` in
   the same minute on the 6th. The hose has the go-ahead between those two lines, so the notice
   lapses. On the 20th the fee is $90.00, and not $720.00, though no work was ever possible. The
   report does ask for a new notice.
4. **A yes to an overrun can end in a tow.** After `estimate a 100`, `approve owner a 100`,
   `work a 150`, the call is `ask for more on a, which has overrun`, with no figure. After
   `accept owner a 50` and `approve owner a 150`, the job is still stopped, and the only call is to
   collect a vehicle that's in pieces. Should the call say to revise the estimate first?
5. **A job that's $1 short costs the garage all that's spent on it, and then restarts by itself.**
   After `estimate a 1000`, `approve owner a 1000`, `parts a 400`, `revise a 1001`, `work a 300`, the
   garage carries $300.00 that would have fitted the cap. The job is then
   `GO AHEAD for up to $600.00 more`, and no call suggests asking her to accept the $300.00.
6. **A stop can say that tolerances are used up when they aren't.** With `tolerance owner 10%`:
   `estimate a 100`, `work a 120`, `approve owner a 120`, `accept owner a 120`. The job is
   `STOP, caps and tolerances are used up`, while Bills shows $120.00 owed of `$132.00 with tolerance`.

## 2027-01-09, at 1abbea9: no bug found

This second review looked where the first didn't: at `--until`, the report's own figures, the
program as it was before small jobs, and the library's times.

### What was tried
- 4,000 random logs through the built program, with job names such as `on`, `owner` and `$5`, and
  times that cross a new year, a leap day and 1970. Tabs, comments and line ends changed no report.
- 15,608 reports at `--until` times on and around an entry. Each was that of the log cut at that time.
  Each bill's lines added up to its heading, the storage fee matched the printed periods and the
  notices, and "Spent without authority" came to what's carried or accepted.
- The 2,050 of those logs that have no small-jobs term, through a build of cd28cbb, from before the
  term. Reports and refusals were the same, byte for byte (rule 16).
- Making each suggested call with a random answer. The calls always ran out, after 8 at most, and a
  yes to a printed total always funded the job.
- UTF-16, Latin-1, trailing NULs, a no-break space between words, a folder as the log, and grace
  periods of thousands of years. Each was read rightly or refused.
- A caller of the library: a microsecond either side of a storage day, the first and last times, a
  job with an empty name, and going on after a refused entry.
- 500,000 unauthorized costs, 100,000 calls, 20,000 storage periods, a job that depends on 2,000
  others, and 100,000 refunds among 2,000 jobs. The last was slowest, at 2.4 s.

### For the owner to decide
None of these is in the list above, and the numbers go on from it. Each follows the written rules, so
none counts as a bug. The worst is first. Cases 7 to 10 have `small jobs up to 150`.

7. **A small job that grows leaves the customer paying part of an insured repair.** After
   `finding a 100`, `revise a 2000`, `refer a to insurer`, the only call asks the insurer for a cap
   of $1,850.00, and not $2,000.00. After `approve insurer a 1850` and `work a 2000`, the owner owes
   $150.00 on a $2,000 job that nobody phoned her about. Should the insurer be asked for all of it?
8. **A move can put earlier work on a small-job cap.** After `estimate a 400`, `decline owner a`,
   `approve insurer a 400`, `work a 140`, `revise a 140`, the entry
   `move a 140 from insurer to owner` is taken, even after pickup. She owes $140.00, and her only
   word was no. The ticket says that this cap "doesn't pay for what was spent before it", but also
   that it's an approval like any other. Should a move need the party's own yes?
9. **Refusing a repair doesn't stop the small job that was found for it.** After
   `estimate rad 1800`, `finding hose 38`, `depends rad on hose`, `decline owner rad`, the hose is
   still `GO AHEAD`, and work on it is billed to her. It holds the vehicle, so a `told owner` starts
   no storage, and no call suggests asking whether she still wants it.
10. **A call that broke up, and may have been a no, is forgotten once the job is done.** After
    `finding a 100`, `unclear owner a`, `work a 100`, `done a`, she owes $100.00, and the report has
    no trace of that call. The same goes for an unclear call after her own `approve`.
11. **A notice that's logged one line early is dropped without a word.** With `storage 45 a day`:
    `estimate a 900`, `approve owner a 900`, `work a 900`, `told owner`, `done a`, all in one minute
    on the 4th, and `collected` at that time on the 20th. Storage is `none may be charged`. With
    `done` before `told`, it's $720.00. Until pickup, the report does ask for a notice.
12. **A `done` on a refused job clears `unsafe`.** After
    `estimate brakes 500`, `unsafe brakes`, `decline owner brakes`, `done brakes`, the vehicle
    `can be driven away`, with nothing approved or spent on its brakes. A mechanic has a reason to log
    that, since no job that depends on the brakes can be done before them, and no entry undoes a
    `depends`. Should that `done` get a warning?
13. **The library's `balance(party, at)` isn't the balance as of `at`.** At $45 a day, a balance for
    50 hours after the notice is $90.00. Once a pickup 11 days after the notice is applied, the same
    call counts all the storage up to the pickup, and later payments too. README.md says so, but a
    caller could take it for the library's `--until`.
14. **An empty log says that the vehicle can be driven away.** So does an `--until` before the first
    entry, even if the log opens with an unsafe job. Below "Nothing is logged yet.", the report also
    says `tell them to collect the vehicle`, and the exit code is 0.
