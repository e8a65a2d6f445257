# Repairs the Customer Approved

A library, with a small command, that replays a remote garage's log for one vehicle. It says what
work may go ahead, whom to call, what the owner, the insurer and the rental company each owe, when
the vehicle can leave and when storage may be charged. Each balance counts storage fees, payments and
refunds.

    stet build
    tmp/main examples/stranded.txt
    tmp/main examples/stranded.txt --until "2027-01-06 12:00"

The last of those stops just after a surprise finding. Its report begins:

    As of 2027-01-06 12:00

    Jobs
      radiator ($1,300.00 spent of $1,800.00): STOP, depends on water-pump, which is stopped
      trailer-hitch ($0.00 spent of $350.00): STOP, no approval in force
      aircon ($240.00 spent of $600.00): GO AHEAD for up to $420.00 more
      water-pump ($0.00 spent of $420.00): STOP, no approval in force

    Calls to make
      rental: Red Dust Campers (2 missed calls)
        ask them to approve trailer-hitch
      owner: Mia Chen, 0491 570 006
        ask them to approve water-pump

The report is as of the `--until` time, even if that's past the last entry, so it can say what
storage will come to. Without that option, it's as of the last entry. With no entry by then, the
whole report is `Nothing is logged yet.` A party's bill looks like this:

    owner is owed $565.00
      rad: $300.00 (cap $1,800.00)
      storage fee: $135.00 (3 days at $45.00)
      less paid: $1,000.00

With no file, it reads standard input. It exits with 1 for a mistake in the log, with 2 for a wrong
option or a file that can't be read, and with 3 if the report couldn't be written.

## The log
A PARTY is `owner`, `insurer` or `rental`. A JOB is any one word, and an AMOUNT is like `1250.50`,
with at most two digits after the point. A word that begins with `#` starts a comment, but in a
contact's details only a `#` that stands alone does. The terms come first, and each is optional.

| Term | Meaning |
|-|-|
| `tolerance PARTY 10%`, `tolerance PARTY 10% up to AMOUNT` | How far past a cap the party may be billed. The default is 0%. |
| `grace 48h`, `grace 3d` | How long storage is free after the notice to collect. The default is 0h. |
| `storage AMOUNT a day`, `storage AMOUNT a day up to AMOUNT` | The fee for each full 24 hours of storage, and a ceiling on the whole fee. The default is no fee. |
| `small jobs up to AMOUNT` | The customer has signed for any job that's estimated at no more than this. Each gets a cap of AMOUNT without a call, shown under Bills as a `small-job cap`, unless they already have an approval on it or have ever said no to it. The default is that every job needs a call. |
| `customer PARTY` | Who collects the vehicle, and pays for storage. The default is the owner. |
| `contact PARTY DETAILS` | What to show in the list of calls. |

Each later line has a date, a time and an event, as in `2027-01-04 08:30 missed owner`, in order of
time. NOTES.md has the finer rules.

| Event | Meaning |
|-|-|
| `estimate JOB AMOUNT`, `finding JOB AMOUNT` | A new job, planned or found on the way. |
| `revise JOB AMOUNT` | A new estimate for the whole job. |
| `depends JOB on JOB` | The first job needs the second. |
| `unsafe JOB` | The vehicle mustn't be driven until the job is done. |
| `refer JOB to PARTY` | Ask this party about the job, before the customer. |
| `missed PARTY` | A call didn't get through, or only reached voicemail. |
| `unclear PARTY JOB` | A call broke up before there was a clear answer. |
| `approve PARTY JOB AMOUNT` | The party's total cap for the job. It replaces any earlier one. |
| `decline PARTY JOB`, `withdraw PARTY JOB` | The party says no. Either ends any approval that it has, and the customer's also stops the small-jobs term on that job for good. |
| `parts JOB AMOUNT`, `work JOB AMOUNT` | Parts were ordered, or work was done, at this price. |
| `accept PARTY JOB AMOUNT` | The party will pay this much of what was spent without authority. It counts towards any cap. |
| `reassembled JOB` | The vehicle is back together, though the job isn't done. |
| `done JOB` | The job is finished. This is refused if the job is unsafe, is stopped and has never had `work` logged. |
| `told PARTY` | The party was reached, and told to collect the vehicle. |
| `collected` | The vehicle has left. |
| `paid PARTY AMOUNT` | Money was received, perhaps as a deposit. |
| `refunded PARTY AMOUNT` | Money was given back. It can't be more than the party is owed at that time. |
| `move JOB AMOUNT from PARTY to PARTY` | The second party takes on this much of the first's charges for the job, within its own cap. |

## Limits
- A log can't show whether a repair was really made. A go-ahead or any `work`, even `work JOB 0`, lets
  an unsafe job be logged as done, though parts alone don't. The report then takes the mechanic's word.
- While a job is stopped, even $1 short, the garage carries all that's spent on it. That spending can
  restart the job, since less of the estimate is left, and no call asks anyone to accept the cost.
- A customer's approval holds back the call to collect on an overrun, even if she won't pay more,
  until a `withdraw` or a `done`.
- An unclear call is forgotten once its job is done, even if it may have been a no.
- A `told` that's logged just before the last `done` starts no storage, and gets no warning.
- A small finding ends storage, even if the next line makes it depend on a job that was refused.
- Refusing a repair doesn't stop a small job that was found for it. That job can still be billed, and
  holds the vehicle until it's done or declined.
- A small-job cap doesn't pay last, but keeps its turn. With `customer rental`, the rental company's
  cap is used before an owner's approval of the whole job. A `move` puts the bill right.
- A `move` can go to a small-job cap, and so bill the customer for earlier work without a call.
- The library's `balance(party, at)` isn't the balance as of `at`. It counts every entry so far, and
  `at` only ends a storage period that's still open. For an earlier balance, replay the log up to then.

## The library
src/repairs.stet is the way in, and uses no files or clock. `replay` takes a whole log, and `apply`
takes one more entry. A RepairOrder then has `status`, `calls`, `departure`, `storage.periods` and
`balance(party, at)`.
A balance's parts are `owed_by`, which is for repairs alone, `storage_fee`, `paid_by` and `refunded_to`.
The small-jobs term is `Terms.small_job_limit`, and a cap that it gave has `:small_job` as its
approval's `basis`. Until the first entry, `as_of` is none. Check that before you show `departure` or
`calls`, which answer then as for a vehicle that needs no repairs.

It isn't a package for `stet add`. This is a whole program, for a file in src/:

```stet
import ./events { Entry }
import ./money { Tolerance }
import ./repairs { RepairOrder }
import ./terms { Party, Terms }

fn main() {
  tolerances = Map.of_pairs([(Party.owner, Tolerance { percent: 10 })])
  var order = RepairOrder.new(Terms { tolerances })
  at = Clock.now()
  order.apply(Entry { at, event: :estimate("radiator", 1000) })
  order.apply(Entry { at, event: :approve(:owner, "radiator", 1000) })
  order.apply(Entry { at, event: :work("radiator", 1250) })
  Console.print("{order.owed_by(:owner)} owed, {order.unbilled()} lost")  // 1100.00 owed, 150.00 lost
}
```

## What's proved
These hold for every log that the library accepts, whether it's replayed whole or an entry at a time.
src/proved.stet states the main ones from the log to the answer.

A *charge* is a cost that's billed under a cap or its tolerance, and not by an `accept`. The garage
*carries* any cost that's billed to nobody. A job's *price* is its estimate, or what's been spent on
it if that's more. An *answer* is an `approve`, a `decline` or a `withdraw`.

**Bills**
- On each job, nobody is billed more than the highest cap that they gave or got for a small job,
  plus the tolerance on it, plus what they accepted afterwards. This is exact to the cent, and a
  party's whole bill for repairs is within the sum of those limits.
- No new charge takes a party's bill for a job, counting what it has accepted, past its latest cap
  and the tolerance on that. After a no, whether or not it had a cap, the party is billed nothing
  more on that job, however it's revised, unless it approves it or accepts a cost.
- A party's bill for a job, or for all its repairs, goes down only by a move.
- A move takes exactly its amount off one party's charges for the job and adds it to the other's. It
  never takes a bill past the latest cap, even into the tolerance, and it changes no accepted cost and
  nothing that the garage carries.
- Every cent that's logged for a job is billed to one party or carried by the garage. The three
  bills for repairs and what the garage carries add up to all the parts and work in the log.
- A cost on a shared job uses every cap before any tolerance, and goes to the insurer, then the
  rental company, then the owner.

**Small jobs**
- An estimate or a revision at or under the limit gives the customer a cap of the limit, if they have
  no cap on that job and have never said no to it.
- Every cap in force was either approved by its party, or is marked as a small-job cap.
- A small-job cap in force is always the customer's, and for exactly the limit. Its job was at some
  time estimated at or under the limit, and they have never said yes or no to it. A log without the
  term has no such cap.
- No estimate or revision changes a cap that's in force, or anyone's bill for a job or last answer.

**Balances**
- A party's balance is its bill for repairs and any storage fee, less the payments that the log has for
  it, plus its refunds.
- The three balances, plus payments, less refunds, plus what the garage carries, equal all the parts,
  work and storage, to the cent.
- No party is refunded more than it has paid.
- A payment or a refund changes nothing but that party's total of them, and the time of the last entry.

**Going ahead**
- A job gets the go-ahead exactly when it's unfinished, the vehicle hasn't been collected, and it
  and every unfinished job that it depends on, however indirectly, are funded.
- A job is funded if an approval is in force, and what's left of the caps covers the rest of its
  estimate. If it has overrun its estimate, at least a cent must be left. The tolerances count towards
  this only once the job has a charge.
- A stop gives a true reason, except that "caps and tolerances are used up", under "Spent without
  authority", means only the caps if the job had no charge yet.
- A new cost is charged only on a job that has the go-ahead.
- The room that comes with a go-ahead is what's left of the caps and tolerances. The next cost is
  billed up to that room, to the cent, and the garage carries the rest.

**Calls**
- The calls to make are exactly those that NOTES.md gives. Only the customer is told to collect, and
  only when the vehicle can leave, no notice stands and no other call is left. They aren't told while
  they have an approval in force on a job that's stopped because its caps are used up.
- A customer whose cap covers a job's whole price is never told to collect with that job unfinished,
  unless it depends on a job that isn't funded.
- When a call asks for a sum, approving its total (`Approval.cap_for`) raises that party's cap and
  funds the job. The caps alone then cover the rest of the estimate, to the cent, without counting a
  small-job cap. So a sum that's asked of anyone but the customer can be more than the job's shortfall.
  A call that names no sum, such as one about an overrun, has no such promise.
- Nobody is asked for money unless they're the customer, have an approval on the job or are the
  party that it was last referred to. The customer is asked only once each of those others has
  answered at the present price, or refused a lower one.
- A party other than the customer, whose latest answer is a no, is asked for money only at a lower
  price or after a new referral.
- The call to collect never comes while an unfinished job isn't funded, with two exceptions:
  - The customer has had the last word on it, even a yes to too little. That's an answer at the present
    price, after every move and every other party's answer. Their no still counts after another's no.
  - It depends on another such job, which nobody is left to ask about.

**Leaving and storage**
- Until it's collected, the vehicle is held exactly when some job has the go-ahead.
- It's never called drivable while a job that was logged as unsafe isn't done, or while work that
  was logged hasn't been followed by `reassembled` or `done`.
- A `done` is refused for an unsafe job that's stopped, for any reason, and has never had `work` logged.
- Storage starts only a full grace period after a `told` entry for the customer that was made while
  the vehicle could leave. Such an entry always counts, unless an earlier notice still stands.
- Storage stops when the vehicle is collected, when work is logged, or when the way that the vehicle
  can leave changes, and at no other time. No two periods overlap.
- Only the customer has a storage fee. It's exactly the rate for each whole day of each period, up to
  the ceiling. Every such day begins after the notice and its grace period, and is over by the time
  that the notice lapses.

**The log**
- These rules go by just what the log says of each job: its caps, estimate, dependencies, referral
  and answers, and whether it's unsafe, worked on, in pieces or done.
- `apply` refuses an entry exactly when NOTES.md says that it can't be true, and then changes nothing.

## What's only tested
The proofs start at the terms and entries, and stop at the library's answers. So reading the log's
text, `--until`, the report and the exit codes are only tested, by examples and on damaged logs.
Random logs check that no line is lost at any kind of line break, that an amount with extra digits is
refused, that a contact keeps its words, that a report gives no advice before the first entry, and
that a yes to the total that's printed in a call funds the job. A script runs a million costs, a
million payments, moves and refunds, a chain of 2,000 jobs and 100,000 small jobs.

A slow model is compared with the library on random terms and logs, in which entries often have the
same time. It checks the proved answers again, and also what has no proof: the order of the calls and
that none is repeated, the count of missed calls, the total spent without authority, and that
`replay` takes every log that `apply` does. Examples check the time and reason on each unauthorized
cost, and which problem and position a refusal gives.

## What's checked at run time
The proofs are about calls that return. That nothing overflows, and that each job that's looked up
exists, is checked as the program runs, and a failed check stops it.
