// What must never happen to the people who rely on the library, stated from a log to the answer
// that the library gives for it. Start here to see what's proved. These rules rest on:
// - history.stet, which says what a log means, without looking at a RepairOrder.
// - promises.stet, which ties a RepairOrder to that meaning. `apply` and `replay` claim its rules.
// - src/proofs/, whose lemmas only help the prover, and promise nothing to a user.
// The files in proofs/found/, at the project's top, are searches that Stet saved to go faster.
//
// A rule about the next entry has to call `apply`, so it's a function that claims to return true.
part proofs/proved

import ./calls { Call, is_hopeless, is_next, is_question, is_yet_to_answer, request_to }
import ./departure { is_ready }
import ./events { Entry, Event }
import ./history {
  Grounds, amount_accepted, amount_moved, amount_paid, amount_refunded, any_cost, cap_approved,
  cap_in_force, cost_incurred, facts_in, grounds_in, is_answer, is_logged, is_work, last_said,
  most_agreed, price_in,
}
import ./money { Amount, max_amount }
import ./permission {
  Chain, Jobs, are_in_order, depends_on, is_covered, is_finished, is_permitted, needs,
}
import ./promises {
  approval_in, cap_of, carried_on, facts_of, grounds_of, said_in, spent_on, total_carried,
  total_owed, total_spent, total_storage,
}
import ./repairs { RepairOrder, replay }
import ./storage { Period }
import ./terms { Party, Terms }

// ## Bills

// A party's bill for repairs is within the sum, over the jobs, of its highest cap, the tolerance on
// that and what it has accepted.
pub proof fn no_bill_is_above_what_was_agreed(terms: Terms, log: [Entry], party: Party) {
  claim if replay(terms, log) returns order and order.owed_by(party) returns bill {
    bill.units <= order.jobs.keys().sum(name => most_agreed(terms, log, party, name))
  }
}

// Unless a party accepts a cost or has one moved off it, its bill for a job changes only within its
// latest cap and the tolerance on it. That's the whole bill, with all that it has accepted before.
pub fn no_charge_takes_a_bill_past_the_cap(
  terms: Terms,
  log: [Entry],
  entry: Entry,
  party: Party,
  name: Text,
) -> ProofOnly<Bool> {
  proved require amount_accepted(entry.event, party, name) == 0
  proved require amount_moved(entry.event, party, name) >= 0

  claim result

  var order = replay(terms, log) catch _ { return proof_only(true) }
  spec was = approval_in(order.jobs, terms, party, name).owed()
  order.apply(entry) catch _ { return proof_only(true) }
  spec bill = approval_in(order.jobs, terms, party, name).owed()
  proof_only(
    bill == was
      or (cap_in_force(terms, log, party, name) is some(cap)
        and terms.tolerance(party).permits(cap, bill.units))
  )
}

// A move raises a bill only within the party's latest cap, with no tolerance. It shifts exactly its
// amount, and leaves accepted costs and what the garage carries where they are.
pub fn no_move_takes_a_bill_past_the_cap(
  terms: Terms,
  log: [Entry],
  entry: Entry,
  party: Party,
  name: Text,
) -> ProofOnly<Bool> {
  proved require entry.event is :move(_, _, _, _)

  claim result

  var order = replay(terms, log) catch _ { return proof_only(true) }
  spec was = approval_in(order.jobs, terms, party, name)
  spec carried = carried_on(order.jobs, name)
  order.apply(entry) catch _ { return proof_only(true) }
  spec now = approval_in(order.jobs, terms, party, name)
  proof_only(
    (now.owed() <= was.owed()
        or (cap_in_force(terms, log, party, name) is some(cap) and now.owed().units <= cap))
      and now.owed().units == was.owed().units + amount_moved(entry.event, party, name)
      and now.accepted == was.accepted
      and carried_on(order.jobs, name) == carried
  )
}

// Once a party has said no, at `position`, no entry raises its bill for that job until it approves,
// unless it accepts a cost. That holds whether or not it had a cap, and however small the job
// becomes.
pub fn nothing_is_billed_after_a_no(
  terms: Terms,
  log: [Entry],
  entry: Entry,
  party: Party,
  name: Text,
  position: Int,
) -> ProofOnly<Bool> {
  proved require log.get(position) is some(no) and no.event == :withdraw(party, name)
  proved require every later in position..log.size { not is_yes(log[later].event, party, name) }
  proved require amount_accepted(entry.event, party, name) == 0

  claim result

  proof a_no_stands(terms, log, party, name, position)
  var order = replay(terms, log) catch _ { return proof_only(true) }
  spec was = approval_in(order.jobs, terms, party, name)
  order.apply(entry) catch _ { return proof_only(true) }
  proof_only(was.cap is none and approval_in(order.jobs, terms, party, name).owed() <= was.owed())
}

spec fn is_yes(event: Event, party: Party, name: Text) -> Bool {
  event is :approve(who, job, _) and who == party and job == name
}

// All the parts and work in the log are on the three bills for repairs, or carried by the garage.
pub proof fn the_bills_add_up_to_what_was_spent(terms: Terms, log: [Entry]) {
  claim if replay(terms, log) returns order {
    order.owed_by(:insurer).units
        + order.owed_by(:rental).units
        + order.owed_by(:owner).units
        + order.unbilled().units
      == log.sum(entry => any_cost(entry.event))
  }

  if replay(terms, log) returns order { totals_add_up(order.jobs) }
}

// ## Small jobs

// A cap is one that the party approved, or else it's marked as a small-job cap. That's only ever
// the customer's, for the limit in the terms, on a job that has been estimated within it and that
// they have never answered about.
pub proof fn only_a_small_job_has_a_cap_without_a_call(
  terms: Terms,
  log: [Entry],
  party: Party,
  name: Text,
) {
  claim if replay(terms, log) returns order
      and order.jobs.get(name) is some(job)
      and job.approval(party).cap is some(cap) {
    has_grounds(terms, log, party, name, cap.units, grounds_of(job.approval(party)))
  }

  a_cap_has_grounds(terms, log, party, name)
}

spec fn has_grounds(
  terms: Terms,
  log: [Entry],
  party: Party,
  name: Text,
  cap: Int,
  grounds: Grounds,
) -> Bool {
  if grounds == :small_job {
    party == terms.customer
      and terms.small_job_limit is some(limit)
      and cap == limit.units
      and (any entry in log { is_estimate_within(entry.event, name, limit) })
      and every entry in log { not is_answer(entry.event, party, name) }
  } else {
    any entry in log { cap_approved(entry.event, party, name) == cap }
  }
}

spec fn is_estimate_within(event: Event, name: Text, limit: Amount) -> Bool {
  event is :estimate(job, amount) | :revise(job, amount) and job == name and amount <= limit
}

// A small estimate gives the limit to a customer who has no cap on the job, and never said no.
pub fn a_small_job_gets_its_cap(
  terms: Terms,
  log: [Entry],
  entry: Entry,
  name: Text,
) -> ProofOnly<Bool> {
  proved require terms.small_job_limit is some(limit)
    and is_estimate_within(entry.event, name, limit)
  proved require cap_in_force(terms, log, terms.customer, name) is none
  proved require not is_logged(log, :withdraw(terms.customer, name))

  claim result

  proof only_a_no_ends_a_cap(terms, log, terms.customer, name)
  var order = replay(terms, log) catch _ { return proof_only(true) }
  order.apply(entry) catch _ { return proof_only(true) }
  proof_only(approval_in(order.jobs, terms, terms.customer, name).cap == terms.small_job_limit)
}

// No estimate changes a cap that's in force, or anybody's bill or last answer.
pub fn an_estimate_changes_no_cap_or_answer(
  take order: RepairOrder,
  entry: Entry,
  party: Party,
  name: Text,
) -> ProofOnly<Bool> {
  require entry.event is :estimate(_, _) | :revise(_, _)

  claim result

  spec was = approval_in(order.jobs, order.terms, party, name)
  spec said = said_in(order.jobs, party, name)
  order.apply(entry) catch _ { return proof_only(true) }
  spec now = approval_in(order.jobs, order.terms, party, name)
  proof_only(
    (was.cap is none or now.cap == was.cap)
      and now.owed() == was.owed()
      and said_in(order.jobs, party, name) == said
  )
}

// ## Balances

// The three balances, what's been paid and not refunded, and what the garage carries add up to all
// the parts, work and storage.
pub proof fn the_balances_add_up(terms: Terms, log: [Entry], at: Moment) {
  claim if replay(terms, log) returns order
      and order.balance(:insurer, at) returns insurer
      and order.balance(:rental, at) returns rental
      and order.balance(:owner, at) returns owner
      and order.unbilled() returns carried {
    insurer.units
        + rental.units
        + owner.units
        + carried.units
        + net_paid(log, :insurer)
        + net_paid(log, :rental)
        + net_paid(log, :owner)
      == log.sum(entry => any_cost(entry.event)) + total_storage(terms, order.storage.periods, at)
  }

  if replay(terms, log) returns order { totals_add_up(order.jobs) }
}

spec fn net_paid(log: [Entry], party: Party) -> Int {
  log.sum(entry => amount_paid(entry.event, party))
    - log.sum(entry => amount_refunded(entry.event, party))
}

// The garage never gives a party back more than that party has paid.
pub proof fn only_what_was_paid_is_refunded(terms: Terms, log: [Entry], party: Party) {
  claim if replay(terms, log) returns _ { net_paid(log, party) >= 0 }
}

// ## Going ahead

// A job goes ahead only if it, and every unfinished job that it depends on, has a cap in force and
// room for the rest of its estimate. Each job in `chain` depends on the next, and the last is any
// of those jobs.
pub proof fn no_job_goes_ahead_of_an_approval(terms: Terms, log: [Entry], chain: [Text]) {
  require chain.size > 0 and not is_logged(log, :done(chain[chain.size - 1]))
  require every i in 1..chain.size { is_logged(log, :depends(chain[i - 1], chain[i])) }

  spec last = chain[chain.size - 1]
  claim if replay(terms, log) returns order
      and order.status(chain[0]) returns some(:go_ahead(_, _)) {
    (any party: Party { cap_in_force(terms, log, party, last) is not none })
      and facts_in(log, last).estimate is some(estimate)
      and estimate - log.sum(entry => cost_incurred(entry.event, last))
        <= order.jobs[last].room(:tolerance).units
  }

  if replay(terms, log) returns order and order.status(chain[0]) returns some(:go_ahead(_, _)) {
    prove every i in 1..chain.size { needs(order.jobs, chain[i - 1], chain[i]) }
    prove if chain.size > 1 { depends_on(order.jobs, chain[0], last) } by {
      prove Chain { names: chain }.leads(order.jobs, chain[0], last)
    }

    prove is_covered(order.jobs, last)
    prove facts_of(order.jobs, last) == facts_in(log, last)
    prove spent_on(order.jobs, last) == log.sum(entry => cost_incurred(entry.event, last))
    prove order.jobs[last].is_funded()
    prove every party: Party {
      cap_of(approval_in(order.jobs, terms, party, last)) == cap_in_force(terms, log, party, last)
    }
  }
}

// The room that's given with a go-ahead is exact. The next cost is billed up to it, and no further.
pub fn a_go_ahead_is_honored(take order: RepairOrder, entry: Entry, name: Text) -> ProofOnly<Bool> {
  require entry.event is :parts(job, _) | :work(job, _) and job == name

  claim result

  some(:go_ahead(room, _)) = order.status(name) else return proof_only(true)
  carried = order.jobs[name].unbilled
  spec is_valid = (order.as_of else entry.at) <= entry.at
    and order.spent.units + any_cost(entry.event) <= max_amount.units
  order.apply(entry) catch _ { return proof_only(not is_valid) }
  proof_only(
    order.jobs[name].unbilled.units
      == carried.units + max(cost_incurred(entry.event, name) - room.units, 0)
  )
}

// ## Calls for money

// Approving the total in a call funds the job, and lowers no cap. The caps then cover the rest of
// the estimate exactly, so none of it is left to a tolerance and nobody has been asked for too
// much. If anyone but the customer was asked, they cover it without the customer's small-job cap.
pub fn the_total_in_a_call_is_enough(
  take order: RepairOrder,
  call: Call,
  at: Moment,
) -> ProofOnly<Bool> {
  claim result

  :approve(name, :short(amount)) = call.about else return proof_only(true)
  if not order.calls().has(call) { return proof_only(true) }
  approval = order.jobs[name].approval(call.party)
  total = Amount.of(approval.cap_for(amount)) else return proof_only(false)
  spec is_in_order = (order.as_of else at) <= at
  spec was = order.jobs[name]
  order.apply(Entry { at, event: :approve(call.party, name, total) }) catch _ {
    return proof_only(not is_in_order)
  }

  job = order.jobs[name]
  prove facts_of(order.jobs, name).estimate == was.estimate.units
  prove spent_on(order.jobs, name) == was.spent.units
  prove every party: Party {
    now = approval_in(order.jobs, order.terms, party, name)
    now.owed() == was.owed_by(party)
      and now.cap == if party == call.party { total } else { was.approval(party).cap }
  }

  prove job.room(:cap) == was.room(:cap) + amount
  spec customer = job.approval(order.terms.customer)
  spec spare = if customer.basis == :small_job { customer.room(:cap).units } else { 0 }
  proof_only(
    job.is_funded()
      and job.room(:cap).units - spare == job.estimate.units - job.spent.units
      and total > (approval.cap else 0)
  )
}

// Nobody is asked for money unless they're the customer, have approved the job or were referred it.
pub proof fn no_stranger_is_asked_to_pay(terms: Terms, log: [Entry], call: Call, name: Text) {
  require call.about is :approve(job, _) and job == name

  claim if replay(terms, log) returns order and order.calls() returns calls and calls.has(call) {
    (call.party == terms.customer
        or cap_in_force(terms, log, call.party, name) is not none
        or facts_in(log, name).referred_to == call.party)
      and last_said(terms, log, call.party, name) != :answered(price_in(log, name))
  }

  if replay(terms, log) returns order {
    prove if is_question(order.jobs, terms.customer, call) {
      is_yet_to_answer(order.jobs[name], terms.customer, call.party)
    }
  }
}

// A party other than the customer that said no, at `position`, is only asked about a lower price.
pub proof fn a_refusal_stands_when_the_price_rises(
  terms: Terms,
  log: [Entry],
  call: Call,
  name: Text,
  position: Int,
) {
  require call.party != terms.customer and call.about is :approve(job, _) and job == name
  require is_latest_refusal(call.party, log, name, position)

  claim if replay(terms, log) returns order and order.calls() returns calls and calls.has(call) {
    price_in(log, name) < price_in(log[..position], name)
  }

  a_refusal_is_remembered(terms, log, call.party, name, position)
  if replay(terms, log) returns order {
    prove if is_question(order.jobs, terms.customer, call) {
      is_yet_to_answer(order.jobs[name], terms.customer, call.party)
    }
  }
}

// The party hasn't answered since, and the job hasn't been referred to it again.
spec fn is_latest_refusal(party: Party, log: [Entry], name: Text, position: Int) -> Bool {
  log.get(position) is some(entry)
    and entry.event == :withdraw(party, name)
    and every later in position + 1..log.size {
      not is_answer(log[later].event, party, name) and log[later].event != :refer(party, name)
    }
}

// The customer isn't asked for money that another party might still put up. That party has answered
// about this price, or has refused a lower one.
pub proof fn the_customer_is_asked_last(
  terms: Terms,
  log: [Entry],
  call: Call,
  name: Text,
  other: Party,
) {
  require call.party == terms.customer and call.about is :approve(job, _) and job == name
  require other != terms.customer
  require facts_in(log, name).referred_to == other
    or cap_in_force(terms, log, other, name) is not none

  claim if replay(terms, log) returns order and order.calls() returns calls and calls.has(call) {
    last_said(terms, log, other, name) is :answered(price)
      and (price == price_in(log, name)
        or (price < price_in(log, name) and cap_in_force(terms, log, other, name) is none))
  }

  if replay(terms, log) returns order {
    prove if is_question(order.jobs, terms.customer, call) {
      not is_yet_to_answer(order.jobs[name], terms.customer, other)
    }
  }
}

// ## The call to collect

// The customer isn't sent away with a job unpaid for that they haven't answered about, unless it
// depends on one that they've turned down.
pub proof fn no_job_is_dropped_unasked(terms: Terms, log: [Entry], name: Text) {
  claim if replay(terms, log) returns order
      and order.calls() returns calls
      and calls.has(Call { party: terms.customer, about: :collect })
      and order.jobs.has(name)
      and not is_covered(order.jobs, name) {
    last_said(terms, log, terms.customer, name) == :answered(price_in(log, name))
      or is_hopeless(order.jobs, terms.customer, name)
  }

  if replay(terms, log) returns order and order.jobs.get(name) is some(job) {
    an_open_job_has_a_question(order.jobs, terms.customer, name)
  }
}

// The customer isn't sent away with a job unpaid for on an answer that they gave before another
// party's, or before a move, at `position`, unless it depends on a job that's turned down. Only
// their no still stands after another no.
pub proof fn the_customer_has_the_last_word(terms: Terms, log: [Entry], name: Text, position: Int) {
  require is_news_to(terms, log, name, position)

  claim if replay(terms, log) returns order
      and order.calls() returns calls
      and calls.has(Call { party: terms.customer, about: :collect })
      and order.jobs.has(name) {
    is_covered(order.jobs, name) or is_hopeless(order.jobs, terms.customer, name)
  }

  no_job_is_dropped_unasked(terms, log, name)
  news_stays_unanswered(terms, log, name, position)
}

spec fn is_news_to(terms: Terms, log: [Entry], name: Text, position: Int) -> Bool {
  log.get(position) is some(entry)
    and ((any other: Party { is_answer(entry.event, other, name) })
      or (entry.event is :move(job, _, _, _) and job == name))
    and (entry.event is not :withdraw(_, _)
      or cap_in_force(terms, log[..position], terms.customer, name) is not none)
    and every later in position..log.size { not is_answer(log[later].event, terms.customer, name) }
}

// A customer whose cap covers a job's whole price isn't sent away with it unfinished, unless it
// depends on a job that's stopped.
pub proof fn a_full_yes_is_never_sent_away(terms: Terms, log: [Entry], name: Text) {
  require cap_in_force(terms, log, terms.customer, name) is some(cap) and cap >= price_in(log, name)

  claim if replay(terms, log) returns order
      and order.calls() returns calls
      and calls.has(Call { party: terms.customer, about: :collect }) {
    is_finished(order.jobs, name) or any other: Text {
      depends_on(order.jobs, name, other) and not is_covered(order.jobs, other)
    }
  }

  only_a_go_ahead_holds_the_vehicle(terms, log)
  if replay(terms, log) returns order {
    // The cap leaves the job funded, or else stopped in the way that holds back the call.
    prove order.jobs.get(name) is some(job)
      and job.approval(terms.customer).cap is some(cap)
      and cap >= job.price()
    prove order.jobs[name].is_funded() or order.jobs[name].gap() == :used_up
  }
}

// ## Leaving

// The vehicle is held exactly when some job may go ahead, so a stopped job never strands it.
pub proof fn only_a_go_ahead_holds_the_vehicle(terms: Terms, log: [Entry]) {
  claim if replay(terms, log) returns order
      and order.departure() returns departure
      and departure is not :collected(_) {
    (departure is :not_yet) == any name: Text {
      is_permitted(order.jobs, name) and not is_finished(order.jobs, name)
    }
  }

  if replay(terms, log) returns order {
    prove every name: Text {
      if is_ready(order.jobs, name) {
        is_permitted(order.jobs, name) and not is_finished(order.jobs, name)
      }
    } by {
      permission.all_before_a_ready_job_are_finished(order.jobs, name)
    }

    prove every name: Text {
      if is_permitted(order.jobs, name) and not is_finished(order.jobs, name) {
        any first, _ in order.jobs { is_ready(order.jobs, first) }
      }
    } by {
      some_job_is_ready(order.jobs, name)
    }
  }
}

// The vehicle can't be driven away until each job that was logged as unsafe is done.
pub proof fn an_unsafe_vehicle_is_never_called_drivable(terms: Terms, log: [Entry], name: Text) {
  require is_logged(log, :unsafe(name)) and not is_logged(log, :done(name))

  claim if replay(terms, log) returns order { order.departure() != :driven }

  prove if replay(terms, log) returns order { facts_of(order.jobs, name) == facts_in(log, name) }
}

// An unsafe job with no work logged can't be done while it's stopped, for whatever reason.
pub fn an_untouched_unsafe_job_is_never_done_while_stopped(
  terms: Terms,
  log: [Entry],
  at: Moment,
  name: Text,
) -> ProofOnly<Bool> {
  proved require is_logged(log, :unsafe(name))
  proved require every entry in log { not is_work(entry.event, name) }

  claim result

  var order = replay(terms, log) catch _ { return proof_only(true) }
  if order.status(name) is not some(:stop(_)) { return proof_only(true) }
  spec jobs = order.jobs
  order.apply(Entry { at, event: :done(name) }) catch _ { return proof_only(true) }
  proof permission.all_before_a_ready_job_are_finished(jobs, name)
  proof_only(false)
}

// After work on a job, at `position`, the vehicle can't be driven away until that job is
// reassembled or done.
pub proof fn a_vehicle_in_pieces_is_never_called_drivable(
  terms: Terms,
  log: [Entry],
  name: Text,
  position: Int,
) {
  require log.get(position) is some(entry) and is_work(entry.event, name)
  require every later in position..log.size {
    log[later].event != :reassembled(name) and log[later].event != :done(name)
  }

  claim if replay(terms, log) returns order { order.departure() != :driven }

  stays_apart(log, name, position)
}

// ## Storage

// No period of storage runs past the time that the vehicle is collected.
pub proof fn storage_stops_when_the_vehicle_is_collected(terms: Terms, log: [Entry], at: Moment) {
  require log.has(Entry { at, event: :collected })

  claim if replay(terms, log) returns order {
    order.departure() == :collected(at)
      and every period in order.storage.periods { period.has_ended_by(at) }
  }
}

// Only the customer pays for storage, and for no more than the whole days in its periods.
pub proof fn storage_is_billed_only_for_whole_days(
  terms: Terms,
  log: [Entry],
  party: Party,
  at: Moment,
) {
  claim if replay(terms, log) returns order and order.storage_fee(party, at) returns some(fee) {
    party == terms.customer
      and terms.storage_rate is some(rate)
      and fee.amount <= rate.ceiling
      and fee.amount.units
        <= rate.daily.units * order.storage.periods.sum(period => period.whole_days(at))
  }
}

// Each day of storage that's billed begins after the customer's notice and its grace period. It's
// over by the time that the notice lapses, and before any work or collection that follows the
// notice.
pub proof fn a_billed_day_is_under_a_standing_notice(
  terms: Terms,
  log: [Entry],
  period: Period,
  at: Moment,
  day: Int,
) {
  require 1 <= day <= period.whole_days(at)

  spec end = period.end_of_day(day)
  claim if replay(terms, log) returns order and order.storage.periods.has(period) {
    log.has(Entry { at: period.told_at, event: :told(terms.customer) })
      and period.told_at.micros() + terms.grace.micros() <= end - 24h.micros()
      and end <= (period.until else at).micros()
      and every entry in log {
        if entry.event is :collected or (entry.event is :work(_, _) and entry.at > period.told_at) {
          end <= entry.at.micros()
        }
      }
  }
}
