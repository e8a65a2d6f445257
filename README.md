# Repairs the Customer Approved

At a remote garage, a stranded vehicle's owner, insurer and rental company may each approve different
repairs, over a bad phone line. The mechanic keeps a log for the vehicle, and this program reads it.
It says what work may go ahead, whom to call, what each party owes, when the vehicle can leave and
when storage may be charged. It's a library, with a small command that drives it.

## Running it
This log is in examples/radiator.txt. It begins with the garage's terms, and then says what happened.

    contact owner Mia Chen, 0491 570 006
    tolerance owner 10%
    storage 45 a day

    2027-01-04 08:00 estimate radiator 1800
    2027-01-04 09:10 approve insurer radiator 1500
    2027-01-04 09:20 approve owner radiator 300
    2027-01-04 09:20 paid owner 100
    2027-01-04 10:00 parts radiator 1100
    2027-01-06 09:00 work radiator 750
    2027-01-06 09:00 done radiator
    2027-01-06 11:00 finding brakes 420
    2027-01-06 11:00 unsafe brakes
    2027-01-06 11:15 missed owner

Build the command, and give it the log:

    stet build
    tmp/main examples/radiator.txt

It prints this report:

    As of 2027-01-06 11:15

    Jobs
      radiator ($1,850.00 spent of $1,800.00): done
      brakes ($0.00 spent of $420.00): STOP, no approval in force

    Calls to make
      owner: Mia Chen, 0491 570 006 (1 missed call)
        ask them to approve brakes

    Bills
      insurer owes $1,500.00
        radiator: $1,500.00 (cap $1,500.00)
      rental owes $0.00
      owner owes $230.00
        radiator: $330.00 (cap $300.00, $330.00 with tolerance)
        less paid: $100.00
      the garage carries $20.00

    Spent without authority
      2027-01-06 09:00 radiator, $20.00: caps and tolerances are used up

    Vehicle
      can leave by tow only: brakes is unsafe

    Storage
      can't begin until the vehicle can leave and the owner is then told to collect it

The radiator ran $50 over its caps. Mia's tolerance of 10% covers $30 of that, and the garage carries
the other $20. Nobody has approved the brakes, so the next step is to phone her again. What a party
owes is its balance, which is its repairs and any storage fee, less its payments, plus its refunds.

A report is as of the last entry. To get one for another time, add an option such as
`--until "2027-01-04 09:10"`. That time may be past the last entry, to see what storage will come to.
With no entry by then, the whole report is `Nothing is logged yet.` There's a longer log to try in
examples/stranded.txt.

With no file, the command reads standard input. It exits with 1 for a mistake in the log, with 2 for a
wrong option or a file that can't be read, and with 3 if the report couldn't be written.

## The log
A PARTY is `owner`, `insurer` or `rental`. A JOB is any one word, and an AMOUNT is like `1250.50`,
with at most two digits after the point. A word that begins with `#` starts a comment, but in a
contact's details only a `#` that stands alone does. The terms come first, and each is optional.

| Term | Meaning |
|-|-|
| `tolerance PARTY 10%`, `tolerance PARTY 10% up to AMOUNT` | How far past a cap the party may be billed. The default is 0%. |
| `grace 48h`, `grace 3d` | How long storage is free after the notice to collect. The default is 0h. |
| `storage AMOUNT a day`, `storage AMOUNT a day up to AMOUNT` | The fee for each full 24 hours of storage, and a ceiling on the whole fee. The default is no fee. |
| `small jobs up to AMOUNT` | The customer has signed for any job that's estimated at no more than this. Each gets a cap of AMOUNT without a call, shown under Bills as a `small-job cap`, unless they already have an approval on it or have ever said no to it. The default is that every job needs a call. |
| `customer PARTY` | Who collects the vehicle, and pays for storage. The default is the owner. |
| `contact PARTY DETAILS` | What to show in the list of calls. |

Each later line has a date, a time and an event, as in `2027-01-04 08:30 missed owner`, in order of
time. NOTES.md has the finer rules.

| Event | Meaning |
|-|-|
| `estimate JOB AMOUNT`, `finding JOB AMOUNT` | A new job, planned or found on the way. |
| `revise JOB AMOUNT` | A new estimate for the whole job. |
| `depends JOB on JOB` | The first job needs the second. |
| `unsafe JOB` | The vehicle mustn't be driven until the job is done. |
| `refer JOB to PARTY` | Ask this party about the job, before the customer. |
| `missed PARTY` | A call didn't get through, or only reached voicemail. |
| `unclear PARTY JOB` | A call broke up before there was a clear answer. |
| `approve PARTY JOB AMOUNT` | The party's total cap for the job. It replaces any earlier one. |
| `decline PARTY JOB`, `withdraw PARTY JOB` | The party says no. Either ends any approval that it has, and the customer's also stops the small-jobs term on that job for good. |
| `parts JOB AMOUNT`, `work JOB AMOUNT` | Parts were ordered, or work was done, at this price. |
| `accept PARTY JOB AMOUNT` | The party will pay this much of what was spent without authority. It counts towards any cap. |
| `reassembled JOB` | The vehicle is back together, though the job isn't done. |
| `done JOB` | The job is finished. This is refused if the job is unsafe, is stopped and has never had `work` logged. |
| `told PARTY` | The party was reached, and told to collect the vehicle. |
| `collected` | The vehicle has left. |
| `paid PARTY AMOUNT` | Money was received, perhaps as a deposit. |
| `refunded PARTY AMOUNT` | Money was given back. It can't be more than the party is owed at that time. |
| `move JOB AMOUNT from PARTY to PARTY` | The second party takes on this much of the first's charges for the job, within its own cap. |

## Limits
- A log can't show whether a repair was really made. A go-ahead or any `work`, even `work JOB 0`, lets
  an unsafe job be logged as done, though parts alone don't. The report then takes the mechanic's word.
- While a job is stopped, even $1 short, the garage carries all that's spent on it. That spending can
  restart the job, since less of the estimate is left, and no call asks anyone to accept the cost.
- A customer's approval holds back the call to collect on an overrun, even if she won't pay more,
  until a `withdraw` or a `done`.
- An unclear call is forgotten once its job is done, even if it may have been a no.
- A `told` that's logged just before the last `done` starts no storage, and gets no warning.
- A small finding ends storage, even if the next line makes it depend on a job that was refused.
- Refusing a repair doesn't stop a small job that was found for it. That job can still be billed, and
  holds the vehicle until it's done or declined.
- A small-job cap doesn't pay last, but keeps its turn. With `customer rental`, the rental company's
  cap is used before an owner's approval of the whole job. A `move` puts the bill right.
- A `move` can go to a small-job cap, and so bill the customer for earlier work without a call.
- The library's `balance(party, at)` isn't the balance as of `at`. It counts every entry so far, and
  `at` only ends a storage period that's still open. For an earlier balance, replay the log up to then.

## The library
src/repairs.stet is the way in, and uses no files or clock. `replay` takes a whole log, and `apply`
takes one more entry. A RepairOrder then has `status`, `calls`, `departure`, `storage.periods` and
`balance(party, at)`. A balance's parts are `owed_by`, which is for repairs alone, `storage_fee`,
`paid_by` and `refunded_to`. When a call asks for a sum, `Approval.cap_for` gives the total to approve.
The small-jobs term is `Terms.small_job_limit`, and a cap that it gave has `:small_job` as its
approval's `basis`. Until the first entry, `as_of` is none. Check that before you show `departure` or
`calls`, which answer then as for a vehicle that needs no repairs.

It isn't a package for `stet add`. This is a whole program, for a file in src/:

```stet
import ./events { Entry }
import ./money { Tolerance }
import ./repairs { RepairOrder }
import ./terms { Party, Terms }

fn main() {
  tolerances = Map.of_pairs([(Party.owner, Tolerance { percent: 10 })])
  var order = RepairOrder.new(Terms { tolerances })
  at = Clock.now()
  order.apply(Entry { at, event: :estimate("radiator", 1000) })
  order.apply(Entry { at, event: :approve(:owner, "radiator", 1000) })
  order.apply(Entry { at, event: :work("radiator", 1250) })
  Console.print("{order.owed_by(:owner)} owed, {order.unbilled()} lost")  // 1100.00 owed, 150.00 lost
}
```

## What's proved
These promises hold for every log that the library accepts.

- **Nobody is overbilled.** To the cent, a party's bill for a job is at most the highest cap that it
  gave or got for a small job, plus the tolerance on that, plus any costs that it accepted.
- **A no stops the bill, but doesn't cancel it.** After a no, a party is billed nothing more for that
  job unless it approves it or accepts a cost. A bill for repairs goes down only by a move.
- **A go-ahead can be trusted.** A job gets one only if the approvals cover the rest of its estimate,
  and that of each unfinished job that it depends on. Its next cost is then billed up to the amount
  that was given.
- **No money is lost.** Every cent of parts and work is billed to one party or carried by the garage,
  and the balances add up with storage, payments and refunds.
- **Storage needs a notice.** Only the customer pays for it, and only for whole days that begin after
  they were told to collect and the grace period has passed.
- **An unfit vehicle is never called drivable.** That covers a job that was logged as unsafe and isn't
  done, and work that hasn't been followed by `reassembled` or `done`.

Some finer rules are proved too. No new charge takes a bill past the latest cap and its tolerance, and
no move takes one past the cap. A small-job cap goes only to a customer who has never said yes or no to
that job. The calls that are due, and the entries that `apply` refuses, are exactly those that NOTES.md
gives. When a call names a sum, a yes to its total covers the rest of the estimate.

src/proved.stet states the main rules by subject, and says where the others are. `stet prove` checks
them all. The proofs are about calls that return. That nothing overflows, and that each job that's
looked up exists, is checked as the program runs, and a failed check stops it.

## What's only tested
The proofs start at the terms and entries, and stop at the library's answers. So reading the log's
text, `--until`, the report's words and figures and the exit codes are only tested, on examples and on
random and damaged logs.

A slow model is compared with the library on random terms and logs. It checks the proved answers
again, and also what has no proof: the order of the calls and that none is repeated, the count of
missed calls, the total spent without authority, and that `replay` takes every log that `apply` does.
Examples check the time and reason on each unauthorized cost, and which problem and line a refusal
gives. A script runs logs of up to a million entries. `stet test --scripts` runs all of these.
