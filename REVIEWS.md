# Reviews

## 2027-01-09, at 2ece897: no bug found

### What was tried
- 40,000 random logs through the built program, compared with a separate model of the rules in
  NOTES.md. They had every kind of entry and any party as the customer, with and without small jobs.
  The jobs' statuses, calls, missed calls, caps, balances and way out all agreed.
- Odd amounts, percentages, grace periods, dates, job names and `--until` times, and the largest
  amounts everywhere at once. Each was read rightly or refused.
- A log through a link and a pipe, the same log twice, a report fed back in, and a log cut short at
  every byte. Nothing panicked. A cut that leaves a valid line can't be noticed.
- A million costs, a chain of 5,000 jobs, 200 jobs that each depend on all before them, and 20,000
  jobs under a standing notice. Each took under 2 s.
- README.md's program for the library, which prints what it says.

### For the owner to decide
Each of these follows NOTES.md, so none counts as a bug, but each could hurt someone. The worst is
first. Entries are given without their dates, and cases 1 to 3 have `small jobs up to 150`.

1. **A customer can be billed for a job that they refused.** After `estimate a 400`,
   `decline owner a`, `revise a 140`, `work a 140`, the owner owes $140.00 and no call is suggested.
   That's an open question in NOTES.md, and it reaches further than the question says:
   - `estimate a 400`, `withdraw owner a`, `revise a 140`, `revise a 400`, `approve insurer a 250`,
     `work a 400` bills her $150.00, at the very price that she refused.
   - `estimate a 400`, `decline owner a`, `revise a 140`, `work a 100`, `revise a 400` bills her
     $100.00 and leaves the vehicle in pieces. The only call is to tell her to collect it.

   Should any no from the customer stop the term on that job?
2. **After a withdrawal, the program departs from the ticket.** After `estimate a 400`,
   `approve owner a 400`, `withdraw owner a`, `revise a 140`, `work a 140`, the garage carries
   $140.00. The ticket's words would give a cap, but SPEC.md says that a withdrawal stops future
   work. The report does say STOP. This is the other open question in NOTES.md.
3. **A small job that can't start still ends storage.** With `storage 45 a day`: `estimate rad 1800`,
   `decline owner rad`, `told owner` on the 4th, then `finding hose 38` and `depends hose on rad` in
   the same minute on the 6th. The hose has the go-ahead between those two lines, so the notice
   lapses. On the 20th the fee is $90.00, and not $720.00, though no work was ever possible. The
   report does ask for a new notice.
4. **A yes to an overrun can end in a tow.** After `estimate a 100`, `approve owner a 100`,
   `work a 150`, the call is `ask for more on a, which has overrun`, with no figure. After
   `accept owner a 50` and `approve owner a 150`, the job is still stopped, and the only call is to
   collect a vehicle that's in pieces. Should the call say to revise the estimate first?
5. **A job that's $1 short costs the garage all that's spent on it, and then restarts by itself.**
   After `estimate a 1000`, `approve owner a 1000`, `parts a 400`, `revise a 1001`, `work a 300`, the
   garage carries $300.00 that would have fitted the cap. The job is then
   `GO AHEAD for up to $600.00 more`, and no call suggests asking her to accept the $300.00.
6. **A stop can say that tolerances are used up when they aren't.** With `tolerance owner 10%`:
   `estimate a 100`, `work a 120`, `approve owner a 120`, `accept owner a 120`. The job is
   `STOP, caps and tolerances are used up`, while Bills shows $120.00 owed of `$132.00 with tolerance`.
