// What a log says, for claims to compare with. These read only the entries and the terms. The one
// function that they share with the code that replays them is `Terms.tolerance`, which has a claim
// of its own. Amounts are in cents.
import ./events { Entry, Event }
import ./terms { Party, Terms }

pub spec fn is_logged(log: [Entry], event: Event) -> Bool {
  any entry in log { entry.event == event }
}

// What the mechanic has written about a job. A job with no estimate doesn't exist yet.
pub spec data Facts {
  estimate: Int? = none,
  is_done: Bool = false,
  is_unsafe: Bool = false,
  is_apart: Bool = false,
  has_had_work: Bool = false,
  referred_to: Party? = none,
}

pub spec fn facts_in(log: [Entry], name: Text) -> Facts {
  claim result.is_done == is_logged(log, :done(name))
  claim result.is_unsafe == is_logged(log, :unsafe(name))
  claim result.has_had_work == any entry in log { is_work(entry.event, name) }

  last = log.last() else return Facts {}
  facts_after(last.event, name, facts_in(log[..log.size - 1], name))
}

pub spec fn facts_after(event: Event, name: Str, before: Facts) -> Facts {
  match event {
    :estimate(job, amount) | :revise(job, amount) if job == name => Facts {
      ..before,
      estimate: amount.units,
    }
    :unsafe(job) if job == name => Facts { ..before, is_unsafe: true }
    :refer(party, job) if job == name => Facts { ..before, referred_to: party }
    :work(job, _) if job == name => Facts { ..before, is_apart: true, has_had_work: true }
    :reassembled(job) if job == name => Facts { ..before, is_apart: false }
    :done(job) if job == name => Facts { ..before, is_done: true, is_apart: false }
    else => before
  }
}

// What a party last said about a job, and what the job was then expected to cost.
pub spec type Said = nothing | unclear | answered(price: Int)

pub spec fn last_said(terms: Terms, log: [Entry], party: Party, name: Text) -> Said {
  last = log.last() else return :nothing
  earlier = log[..log.size - 1]
  has_cap = cap_in_force(terms, earlier, party, name) is not none
  is_reopened = reopens(last.event, terms.customer, party, name, has_cap)
  before = last_said(terms, earlier, party, name)
  said_after(last.event, party, name, price_in(earlier, name), is_reopened, before)
}

// Whether an event puts a job to a party afresh, though its price is the same.
pub spec fn reopens(event: Event, customer: Party, party: Party, name: Str, has_cap: Bool) -> Bool {
  match event {
    :refer(who, job) => job == name and who == party
    :accept(who, job, _) => job == name and who == party and has_cap
    :approve(who, job, _) => job == name and who != party and party == customer
    :withdraw(who, job) => job == name and who != party and party == customer and has_cap
    :move(job, _, _, _) => job == name and party == customer
    else => false
  }
}

pub spec fn said_after(
  event: Event,
  party: Party,
  name: Str,
  price: Int,
  is_reopened: Bool,
  before: Said,
) -> Said {
  match event {
    :approve(who, job, _) | :withdraw(who, job) if who == party and job == name => :answered(price)
    :unclear(who, job) if who == party and job == name => :unclear
    else => if is_reopened and before is :answered(_) { :nothing } else { before }
  }
}

pub spec fn price_in(log: [Entry], name: Text) -> Int {
  max(facts_in(log, name).estimate else 0, log.sum(entry => cost_incurred(entry.event, name)))
}

// The most that a party has agreed to pay for a job.
pub spec fn most_agreed(terms: Terms, log: [Entry], party: Party, name: Str) -> Int {
  terms.tolerance(party).most(highest_cap(terms, log, party, name))
    + log.sum(entry => amount_accepted(entry.event, party, name))
}

// The highest cap that the party ever had for the job.
pub spec fn highest_cap(terms: Terms, log: [Entry], party: Party, name: Str) -> Int {
  last = log.last() else return 0
  earlier = log[..log.size - 1]
  given = cap_given(terms, last.event, party, name, grounds_in(terms, earlier, party, name))
  max(highest_cap(terms, earlier, party, name), given else 0)
}

// The party's latest cap for the job, unless it has since been withdrawn.
pub spec fn cap_in_force(terms: Terms, log: [Entry], party: Party, name: Str) -> Int? {
  last = log.last() else return none
  earlier = log[..log.size - 1]
  given = cap_given(terms, last.event, party, name, grounds_in(terms, earlier, party, name))
  cap_after(last.event, party, name, given, cap_in_force(terms, earlier, party, name))
}

pub spec fn cap_after(event: Event, party: Party, name: Str, given: Int?, before: Int?) -> Int? {
  if event is :withdraw(who, job) and who == party and job == name { return none }
  given else before
}

// The small-jobs term gives a cap only to a party that has never answered or had one.
pub spec fn cap_given(
  terms: Terms,
  event: Event,
  party: Party,
  name: Str,
  grounds: Grounds,
) -> Int? {
  if cap_approved(event, party, name) is some(cap) { return cap }
  if grounds is :nothing { small_job_cap(terms, event, party, name) } else { none }
}

pub spec fn cap_approved(event: Event, party: Party, name: Str) -> Int? {
  if event is :approve(who, job, cap) and who == party and job == name { cap.units } else { none }
}

// The limit for small jobs, if the party is the customer and the event estimates the job within it.
pub spec fn small_job_cap(terms: Terms, event: Event, party: Party, name: Str) -> Int? {
  limit = try terms.small_job_limit
  is_small =
    event is :estimate(job, amount) | :revise(job, amount) and job == name and amount <= limit
  if is_small and party == terms.customer { limit.units } else { none }
}

// What a party's cap for a job rests on, or its lack of one.
pub spec type Grounds = nothing | answer | small_job

pub spec fn grounds_in(terms: Terms, log: [Entry], party: Party, name: Str) -> Grounds {
  last = log.last() else return :nothing
  grounds_after(terms, last.event, party, name, grounds_in(terms, log[..log.size - 1], party, name))
}

pub spec fn grounds_after(
  terms: Terms,
  event: Event,
  party: Party,
  name: Str,
  before: Grounds,
) -> Grounds {
  if is_answer(event, party, name) { return :answer }
  if cap_given(terms, event, party, name, before) is not none { :small_job } else { before }
}

pub spec fn is_answer(event: Event, party: Party, name: Str) -> Bool {
  event is :approve(who, job, _) | :withdraw(who, job) and who == party and job == name
}

pub spec fn is_work(event: Event, name: Str) -> Bool { event is :work(job, _) and job == name }

pub spec fn amount_accepted(event: Event, party: Party, name: Str) -> Int {
  if event is :accept(who, job, amount) and who == party and job == name { amount.units } else { 0 }
}

// What a move adds to the party's bill for the job. That's below zero for the party that it
// relieves.
pub spec fn amount_moved(event: Event, party: Party, name: Str) -> Int {
  match event {
    :move(job, amount, _, to) if job == name and to == party => amount.units
    :move(job, amount, from, _) if job == name and from == party => -amount.units
    else => 0
  }
}

pub spec fn amount_paid(event: Event, party: Party) -> Int {
  if event is :paid(who, amount) and who == party { amount.units } else { 0 }
}

pub spec fn amount_refunded(event: Event, party: Party) -> Int {
  if event is :refunded(who, amount) and who == party { amount.units } else { 0 }
}

pub spec fn any_cost(event: Event) -> Int {
  if event is :parts(_, cost) | :work(_, cost) { cost.units } else { 0 }
}

pub spec fn cost_incurred(event: Event, name: Str) -> Int {
  match event {
    :parts(job, cost) | :work(job, cost) if job == name => cost.units
    else => 0
  }
}
