# Notes

## Open questions about the spec
- **Is storage part of the bill?** The spec asks when storage charges may begin, and also that nobody is billed beyond what they approved. So the program gives the periods that may be charged, and puts no storage fee on anyone's bill.
- **Who is "the customer"?** The owner, unless the terms name the insurer or the rental company.
- **Does a later approval pay for work that was done without one?** No. The garage carries that cost, unless a party accepts it in so many words.
- **Can one party's withdrawal stop work that another is paying for?** No. It ends that party's approval alone, and the job goes on if the other approvals cover the rest of it.
- **Can one cap cover several jobs?** No. A cap, and the tolerance on it, belong to one party and one job.
- **Does an unpaid bill hold the vehicle?** No. The spec's log has no payments, so what a party owes is its whole bill.

## Rules that must always hold
1. Nobody is billed beyond what they approved plus the allowed tolerance, to the cent.
2. Once I withdraw my approval, I'm not billed for any later work or parts on that job.
3. A cost that was authorized stays payable, whatever is withdrawn or lowered afterwards.
4. No job goes ahead unless it's approved, and so is every unfinished job that it depends on.
5. Every cent spent is billed to one party or carried by the garage. None is lost or billed twice.
6. Storage charges never start before the customer has been told to collect the vehicle.
7. Nobody is told that the vehicle can be driven away while it's unsafe or in pieces.
