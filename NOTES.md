# Notes

## Open questions about the spec
- **Should a small-job cap pay last?** It doesn't, since it stays in force and takes its turn. That makes no difference when the customer is the owner. But with `customer rental` and a limit of $150, if a small job grows to $2,000 and the owner approves all of it, the rental company still pays the first $150.

## Rules that must always hold
1. Nobody is billed for repairs beyond what they approved plus the allowed tolerance, to the cent.
2. Once I've said no to a job, I'm billed nothing more for it unless I approve it or accept a cost.
3. A cost that was authorized stays payable, whatever is withdrawn or lowered afterwards. A bill goes down only by a move, which charges the same amount to another party.
4. No job goes ahead unless it's approved, and so is every unfinished job that it depends on.
5. Every cent spent is billed to one party or carried by the garage. None is lost or billed twice.
6. Storage charges never start before the customer has been told to collect the vehicle.
7. Nobody is told that the vehicle can be driven away while it's unsafe or in pieces.
8. No new charge takes my bill for a job, counting what I've accepted, past my latest cap and its tolerance.
9. If I approve the total that a call gives, the job is no longer short.
10. Nobody but the customer is asked again just because a price that they refused has risen.
11. The three balances, plus payments, less refunds, plus what the garage carries, equal all the parts, work and storage, to the cent.
12. I pay storage only for whole days after my notice and grace period, while that notice stands.
13. A move never takes my bill for a job past my cap.
14. A job that has never been estimated at or under the small-jobs limit gets no approval from it.
15. The small-jobs term gives a cap to nobody but the customer, and never changes a cap that's in force.
16. The rules for small jobs change nothing in a log without that term.
17. An unsafe job that's stopped and has never been worked on can't be logged as done.
18. If anyone but the customer approves the total in their call, the rest of the estimate is covered without any small-job cap.

## Other rules
- A tolerance is at most 100%, and is rounded down to the cent.
- A cap, and the tolerance on it, belong to one party and one job.
- With a `small jobs` term, an estimate, a finding or a revision at or under the limit gives the customer a cap of the limit on that job, unless they have an approval in force on it or have ever said no to it, with or without an approval to end. After a no, only their `approve` gives them a cap. What's been spent, other jobs, other parties and unclear calls make no difference.
- A small-job cap is an approval like any other, and stays if the estimate rises. Bills names it until the customer's `approve` replaces it, even for the same amount, or their no ends it.
- A small-job cap isn't a call or an answer. It sets no answer aside, doesn't reset the count of missed calls, and leaves a call back due.
- A later approval doesn't pay for work that was done without one. The garage carries that cost, unless a party accepts it.
- What a party has accepted on a job, before or after approving, uses up its cap and tolerance as a charge does. An `accept` is taken whatever the cap, and isn't a charge.
- A job can start only if the caps alone cover what's left of its estimate. Once anything has been charged for it, the tolerances count too.
- A job stops when what's left of its estimate no longer fits, or when it has overrun its estimate and nobody may be billed any more. Jobs reports the second as "caps are used up: revise the estimate if there's more to do". "Spent without authority" calls it "caps and tolerances are used up", even where the tolerances don't count yet. While it's stopped, the garage carries all that's spent on it, even what would fit a cap.
- A cost that runs past the limit is billed up to the limit, and the garage carries the rest.
- Where several parties approve one job, the insurer pays first, then the rental company, then the owner. Every cap is used before any tolerance. A cost goes to a party that approves later only by a `move`.
- A move needs two different parties, and an approval in force from the second, even one given after a no. The most that can move is the smaller of the first's charges for the job and what's left of the second's cap, without tolerance. Accepted costs, what the garage carries, storage and payments never move.
- A move frees the first party's cap and uses the second's, so it can leave the job short. Every move, even of $0.00, sets aside the customer's last answer on that job, and nobody else's.
- A party's no ends its own approval alone, and the job goes on if the other approvals cover the rest of it. So an owner's no doesn't free the vehicle from a job that the insurer is paying for.
- Parts are payable from when they're ordered, and can't be returned for credit.
- A job may start once the jobs that it depends on are approved, but can't be logged as done before them.
- An unclear call gives no approval and ends none. It asks for a call back, and while the party that's next to be asked is unclear, nobody is asked in its place.
- No call is suggested about a finished job, or once the vehicle is collected.
- For a job that lacks money, the calls go to those who have approved part of it, then to the party that it was last referred to. The customer is always asked last, even one who has approved part.
- A second referral replaces the first, even if that party hasn't answered.
- Only a party's latest answer stands. So it's asked again when a price comes back, if it has answered about another in between, unless that answer is a no that still stands.
- Nobody is asked about the price that they last answered about, unless the job is referred to them again, or they accept a cost on it while their approval is in force. But the customer has the last word: if another party answers or a cost is moved after their answer, and the job still lacks money, they're asked again. Only their no stands after another no.
- A party other than the customer, whose latest answer is a decline or a withdrawal, isn't asked while the price is at or above the one that it refused. It's asked again if the price falls below that while the job is referred to it, or if the job is referred to it again. A fall alone doesn't bring back one that was never referred the job, or that a later referral replaced. An unclear call after its no still asks for a call back.
- A shortfall is what the caps alone lack to cover the rest of the estimate, even where a smaller sum would restart the job on its tolerances.
- The sum in a call is the shortfall. For anyone but the customer, it also includes what's left of a small-job cap, without tolerance. That cap stays in force, and what it has paid stays on the customer's bill.
- Every call for a sum also gives the total cap to approve: the sum, plus the larger of that party's cap (zero if none) and what it owes on the job.
- Nobody is asked for money on a job that depends on one that everyone has turned down, with no answer left unclear.
- Only a job that may go ahead holds the vehicle. One that's refused or unanswered doesn't, but the vehicle needs a tow if that job is unsafe, or has had work logged and hasn't been reassembled.
- A party's balance is its bill, with any storage fee, less its payments, plus its refunds. Money changes no approval, room, call or notice, and an unpaid balance doesn't hold the vehicle.
- A payment may be a deposit. A refund can be at most what the party is owed at the time of that entry, counting storage up to then, so one of $0.00 is always taken.
- A payment, a refund or a move isn't a call, and doesn't reset the count of missed calls.
- The call to collect is suggested once no other call is left, but not while the customer has an approval in force, even a small-job cap, on a job that's stopped because its caps are used up. A notice counts whenever it's given to the customer while the vehicle can leave, even if that call wasn't suggested, and a reminder doesn't move it.
- A notice lapses when work is logged, or when the way that the vehicle can leave changes. Storage up to then stays chargeable, and starting it again takes a new notice and a new grace period.
- With a `storage` term, the customer is billed its rate for each full 24 hours of each period. Part days are free, and aren't added together across periods. The ceiling is for the whole fee. Storage needs no approval and uses no cap.
- A period that's still open runs to the report's time. That's the `--until` time if there is one, even past the last entry, and otherwise the last entry's.
- A line of the log ends at LF, CR LF, CR or any other of Unicode's line breaks.
- Entries in the same minute count in the order that they're written. Times have no zone, so a grace period ignores daylight saving.
- An entry that can't be true stops the replay: one that's out of order, an unknown or repeated job, a circular dependency, a `done` that comes before a job that it depends on or that rule 17 forbids, a cost or a change for a finished job (calls, referrals and moves are still taken), accepting more than is unbilled, a move or a refund that the rules above don't allow, or anything but a call, a payment, a refund or a move after the vehicle is collected.
- An amount, the total spent on a vehicle, the storage fee and the total of each party's payments, whatever has been refunded, can each be at most $1,000,000,000,000,000, so that sums fit in 64 bits.
