// What the mechanic writes in the log. Jobs are named by the mechanic.
import ./money { Amount }
import ./terms { Party }

pub data Entry { at: Moment, event: Event }

pub type Event =
  | estimate(job: Text, amount: Amount)  // A new job, whether planned or found on the way.
  | revise(job: Text, amount: Amount)    // A new estimate for the whole job.
  | depends(job: Text, on: Text)
  | unsafe(job: Text)                 // The vehicle mustn't be driven until this job is done.
  | refer(party: Party, job: Text)    // This party is the one to ask, before the customer.
  | missed(party: Party)              // A call didn't get through, or only reached voicemail.
  | unclear(party: Party, job: Text)  // A call broke up before there was a clear answer.
  | approve(party: Party, job: Text, cap: Amount)
  | withdraw(party: Party, job: Text)  // The party says no, whether or not it had said yes.
  | accept(party: Party, job: Text, amount: Amount)  // It will pay for an unauthorized cost.
  | parts(job: Text, cost: Amount)  // Parts cost money as soon as they're ordered.
  | work(job: Text, cost: Amount)
  | reassembled(job: Text)  // The vehicle is back together, though the job isn't done.
  | done(job: Text)
  | told(party: Party)  // The party was reached, and told to collect the vehicle.
  | collected
  | paid(party: Party, amount: Amount)  // Money was received, perhaps as a deposit.
  | refunded(party: Party, amount: Amount)  // Money was given back.
  | move(job: Text, amount: Amount, from: Party, to: Party)  // Another party takes on a charge.

// The party that the mechanic spoke to, if the event is a call that got through.
pub fn Event.party_reached(self) -> Party? {
  match self {
    :told(party) => party
    :unclear(party, _) | :approve(party, _, _) | :withdraw(party, _) | :accept(party, _, _) => party
    :estimate(_, _) | :revise(_, _) | :depends(_, _) | :unsafe(_) | :refer(_, _) | :missed(_) =>
      none
    :parts(_, _) | :work(_, _) | :reassembled(_) | :done(_) | :collected => none
    :paid(_, _) | :refunded(_, _) | :move(_, _, _, _) => none
  }
}

pub fn Event.is_call(self) -> Bool { self is :missed(_) or @party_reached() is not none }

pub fn Event.settles_account(self) -> Bool {
  self is :paid(_, _) | :refunded(_, _) | :move(_, _, _, _)
}

// Why an entry can't be true. Spending without permission can be, so it isn't listed here.
pub type Problem =
  | out_of_order
  | unknown_job(Text)
  | duplicate_job(Text)
  | already_done(Text)
  | circular(job: Text, on: Text)
  | done_too_soon(job: Text, needs: Text)
  | done_without_work(Text)
  | too_much_accepted(job: Text, unbilled: Amount)
  | already_collected
  | total_too_large
  | too_much_paid(Party)
  | too_much_refunded(party: Party, owed: Amount)
  | moved_to_same_party(Party)
  | moved_without_approval(job: Text, to: Party)
  | too_much_moved(job: Text, most: Amount)

pub Problem is Shown {
  fn text(self) -> Text {
    match self {
      :out_of_order => "this entry is dated before the one above it"
      :unknown_job(job) => "there's no estimate for {job}"
      :duplicate_job(job) => "{job} already has an estimate, which revise can change"
      :already_done(job) => "{job} is already done"
      :circular(job, on) => "if {job} depended on {on}, it would depend on itself"
      :done_too_soon(job, needs) => "{job} can't be done before {needs}, which it depends on"
      :done_without_work(job) =>
        "{job} is unsafe and stopped, and has had no work, so log the work first"
      :too_much_accepted(job, unbilled) => "only ${unbilled} of what was spent on {job} is unbilled"
      :already_collected =>
        "the vehicle has been collected, so only calls, payments, refunds and moves can be logged"
      :total_too_large => "the total cost is too large to add up"
      :too_much_paid(party) => "the {party.name}'s payments are too large to add up"
      :too_much_refunded(party, owed) => "the {party.name} is owed only ${owed}"
      :moved_to_same_party(party) => "a cost can't move from the {party.name} to the {party.name}"
      :moved_without_approval(job, to) => "the {to.name} has no approval in force on {job}"
      :too_much_moved(job, most) => "only ${most} of what was charged for {job} can move"
    }
  }
}
