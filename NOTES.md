# Notes

## Rules that must always hold
1. Nobody is billed for repairs beyond what they approved plus the allowed tolerance, to the cent. No new charge takes my bill for a job, counting what I've accepted, past my latest cap and its tolerance, and no move takes it past the cap alone.
2. Once I've said no to a job, I'm billed nothing more for it unless I approve it or accept a cost.
3. A cost that was authorized stays payable, whatever is withdrawn or lowered afterwards. A bill goes down only by a move, which charges the same amount to another party.
4. Every cent spent is billed to one party or carried by the garage, and none is lost or billed twice. The three balances, plus payments, less refunds, plus what the garage carries, equal all the parts, work and storage.
5. The small-jobs term gives a cap only to the customer, and only on a job that has been estimated at or under its limit. It never changes a cap that's in force.
6. No job goes ahead unless it's approved, and so is every unfinished job that it depends on.
7. If I approve the total that a call gives, the job is no longer short. Unless I'm the customer, the rest of the estimate is then covered without any small-job cap.
8. Nobody but the customer is asked again just because a price that they refused has risen.
9. Nobody is told that the vehicle can be driven away while it's unsafe or in pieces. An unsafe job that's stopped and has never been worked on can't be logged as done.
10. Storage charges never start before the customer has been told to collect the vehicle. They pay only for whole days after that notice and its grace period, while the notice stands.

## Other rules

### Going ahead
- A job can start only if the caps alone cover what's left of its estimate. Once anything has been charged for it, the tolerances count too.
- A job stops when what's left of its estimate no longer fits, or when it has overrun its estimate and nobody may be billed any more. Jobs reports the second as "caps are used up: revise the estimate if there's more to do". "Spent without authority" calls it "caps and tolerances are used up", even where the tolerances don't count yet.
- A shortfall is what the caps alone lack to cover the rest of the estimate, even where a smaller sum would restart the job on its tolerances.
- A party's no ends its own approval alone, and the job goes on if the other approvals cover the rest of it. So an owner's no doesn't free the vehicle from a job that the insurer is paying for.
- A job may start once the jobs that it depends on are approved, but can't be logged as done before them.

### Bills
- A cap, and the tolerance on it, belong to one party and one job. A tolerance is at most 100%, and is rounded down to the cent.
- Where several parties approve one job, the insurer pays first, then the rental company, then the owner. Every cap is used before any tolerance. A cost that runs past them all is billed up to that limit, and the garage carries the rest.
- A later approval pays for no earlier cost. What the garage carries is billed only by an `accept`, and what one party was charged goes to another only by a `move`.
- What a party has accepted on a job, before or after approving, uses up its cap and tolerance as a charge does. An `accept` is taken whatever the cap, and isn't a charge.
- Parts are payable from when they're ordered, and can't be returned for credit.
- A move needs two different parties, and an approval in force from the second, even one given after a no. The most that can move is the smaller of the first's charges for the job and what's left of the second's cap. Accepted costs, what the garage carries, storage and payments never move. A move frees the first party's cap and uses the second's, so it can leave the job short.
- Payments and refunds change no approval, room, call or notice, and an unpaid balance doesn't hold the vehicle. What a party is owed at a refund counts storage up to then, and a refund of $0.00 is always taken.

### Small jobs
- An estimate, a finding or a revision can make a job small. What's been spent, other jobs, other parties and unclear calls make no difference.
- A small-job cap is an approval like any other, and stays if the estimate rises. Bills names it until the customer's `approve` replaces it, even for the same amount, or their no ends it.
- A small-job cap isn't an answer. It sets no answer aside, and leaves a call back due.

### Calls
- For a job that lacks money, the calls go to those who have approved part of it, then to the party that it was last referred to. A second referral replaces the first, even if that party hasn't answered. The customer is always asked last, even one who has approved part.
- A party isn't asked while its latest answer stands. A yes, or the customer's no, stands only at the price that it was about, which is the estimate or, if it's more, what's been spent. Anyone else's no stands at every higher price too, and they're asked about a lower one only while the job is referred to them. An answer is set aside when:
  - the job is referred to that party again, or it accepts a cost on the job while its approval is in force
  - it's the customer's, and another party then answers or a cost on the job is moved, even $0.00. Only their no stands after another no.
- An unclear call gives no approval and ends none. It asks for a call back, even after a no, and while the party that's next to be asked is unclear, nobody is asked in its place.
- The sum in a call is the shortfall. For anyone but the customer, it also includes what's left of a small-job cap, without tolerance. That cap stays in force, and what it has paid stays on the customer's bill.
- Every call for a sum also gives the total cap to approve: the sum, plus the larger of that party's cap (zero if none) and what it owes on the job.
- No call is suggested about a finished job, or once the vehicle is collected. Nobody is asked for money on a job that depends on one that everyone has turned down, with no answer left unclear.
- The call to collect is suggested once the vehicle can leave, no notice stands and no other call is left, but not while the customer has an approval in force, even a small-job cap, on a job that's stopped because its caps are used up.
- Missed calls are counted until the party is reached. A payment, a refund, a move or a small-job cap isn't a call, and doesn't reset the count.

### Leaving and storage
- Only a job that may go ahead holds the vehicle. One that's refused or unanswered doesn't, but the vehicle needs a tow if that job is unsafe, or has had work logged and hasn't been reassembled.
- A notice counts whenever it's given to the customer while the vehicle can leave, even if that call wasn't suggested, and a reminder doesn't move it.
- A notice lapses when work is logged, or when the way that the vehicle can leave changes. Storage up to then stays chargeable, and starting it again takes a new notice and a new grace period.
- Part days of storage are free, and aren't added together across periods. A period that's still open runs to the report's time. Storage needs no approval and uses no cap.

### The log
- A line ends at LF, CR LF, CR or any other of Unicode's line breaks.
- Entries in the same minute count in the order that they're written. Times have no zone, so a grace period ignores daylight saving.
- An entry that can't be true stops the replay: one that's out of order, an unknown or repeated job, a circular dependency, a `done` that comes before a job that it depends on or that rule 9 forbids, a cost or a change for a finished job (calls, referrals and moves are still taken), accepting more than is unbilled, a move that the rules above don't allow, a refund of more than is owed, or anything but a call, a payment, a refund or a move after the vehicle is collected.
- An amount, the total spent on a vehicle, the storage fee and the total of each party's payments, whatever has been refunded, can each be at most $1,000,000,000,000,000, so that sums fit in 64 bits.
