// The library's front door. A RepairOrder is all that's known about one vehicle, and it changes
// only by applying the next entry of the log.
//
// Make one with `replay`, or with `new` and `apply`. Then ask it for a job's `status`, the `calls`
// to make, the vehicle's `departure` or a party's `balance`. refusals.stet says which entries can't
// be true, recording.stet what the others do, and promises.stet what the claims here mean.
part recording, proofs/repairs

import ./calls { Call, is_due }
import ./departure { Departure, departure_after, way_out }
import ./events { Entry, Event, Problem }
import ./history { any_cost }
import ./job { Job }
import ./money { Amount, Dollars }
import ./permission {
  Hold, Jobs, are_in_order, hold_on, is_finished, is_permitted, needs, waits_for,
}
import ./promises { total_carried, total_owed, total_spent, total_storage }
import ./refusals
import ./storage { Fee, Storage }
import ./terms { Party, Terms }

pub type RepairOrder {
  pub readonly terms: Terms,
  pub readonly storage: Storage,
  pub readonly jobs: Jobs = Map(),
  pub readonly unauthorized: List<Unauthorized> = [],
  pub readonly spent: Amount = 0,
  // These three are indexed by Party.
  missed: [Int; 3] = [0; 3],
  paid: [Amount; 3] = [0; 3],
  refunded: [Amount; 3] = [0; 3],
  pub readonly collected_at: Moment? = none,
  // When the latest entry was made.
  pub readonly as_of: Moment? = none,
}

// A cost that the garage couldn't bill when it was incurred.
pub data Unauthorized { at: Moment, job: Text, amount: Amount, reason: Hold }

// `position` counts the log's entries from 0.
pub data BadEntry { position: Int, problem: Problem }

pub type Status =
  | go_ahead(room: Dollars, waits_for: List<Text>)  // Up to `room` more may be billed for it.
  | stop(Hold)
  | done
  | left_undone  // The vehicle was collected without it.

// ## Giving it the log

pub fn RepairOrder.new(take terms: Terms) -> RepairOrder {
  RepairOrder { storage: Storage.new(terms.grace), terms }
}

// Applies each entry in turn. Fails with a BadEntry at the first that can't be true.
pub fn replay(terms: Terms, log: [Entry]) -> RepairOrder {
  claim if succeeds { identical(result.terms, terms) }
  claim if succeeds { promises.bills_are_within_caps(result.jobs, terms, log) }
  claim if succeeds {
    promises.jobs_fit(result.jobs, terms, log) and are_in_order(result.jobs)
  }

  claim if succeeds {
    result.spent.units == total_spent(result.jobs) == log.sum(entry => any_cost(entry.event))
  }

  claim if succeeds { promises.money_fits(result, log) }
  claim if succeeds {
    promises.storage_waits_for_notice(result.storage.periods, terms, log)
  }

  claim if succeeds { promises.storage_fits(result, log) }

  var order = RepairOrder.new(terms)
  for position, entry in log {
    invariant promises.jobs_fit(order.jobs, terms, log[..position])
    invariant promises.storage_fits(order, log[..position])
    invariant promises.money_fits(order, log[..position])

    spec before = order
    order.apply(entry) catch problem { fail BadEntry { position, problem } }
    proof jobs_stay_in_order(before.jobs, order.jobs, entry.event, before.spent.units)
    proof storage_still_fits(before, order, log[..position], entry)
    prove log[..position + 1] == log[..position] + [entry]
  }

  order
}

// Fails with a Problem, and changes nothing, if the entry contradicts the log so far.
pub fn RepairOrder.apply(edit self, entry: Entry) {
  claim succeeds == promises.can_take(old self, entry)
  claim if fails { identical(self, old self) }
  claim identical(@terms, old @terms) and @storage.grace == old @storage.grace

  claim if succeeds { promises.jobs_follow(entry.event, old @jobs, @jobs, @terms) }

  claim every period in @storage.periods {
    entry == Entry { at: period.told_at, event: :told(@terms.customer) }
      or (old @storage).was_told_at(period.told_at)
  }

  claim if succeeds {
    promises.storage_follows(
      entry,
      @terms.customer,
      (old self).way_out(),
      @way_out(),
      old @storage,
      @storage,
    )
  }

  claim if succeeds {
    @as_of == entry.at and @spent.units == old @spent.units + any_cost(entry.event)
  }

  claim if succeeds {
    @collected_at == if entry.event is :collected { entry.at } else { old @collected_at }
  }

  claim if succeeds and entry.event is :told(_) { @way_out() == (old self).way_out() }
  claim if succeeds { promises.money_follows(entry.event, old self, self) }

  // Money changes no approval, room, call or notice.
  claim if entry.event is :paid(_, _) | :refunded(_, _) {
    identical(self, RepairOrder { ..old self, paid: @paid, refunded: @refunded, as_of: @as_of })
  }

  refusals.check(self, entry)

  // A notice says how the vehicle can leave. It lapses if that changes, or if work starts again.
  announced: Departure? = if @storage.has_notice() { @departure() } else { none }
  @record(entry)
  if announced is some(departure) and (entry.event is :work(_, _) or @departure() != departure) {
    @storage.end_notice(entry.at)
  }

  if entry.event.party_reached() is some(party) { @missed[Int(party)] = 0 }
  @as_of = entry.at
}

// ## Asking where things stand

// What may be done about a job now. Returns none if there's no such job.
pub fn RepairOrder.status(self, name: Str) -> Status? {
  claim (result is none) == not @jobs.has(name)
  claim (result is some(:done)) == is_finished(@jobs, name)
  claim (result is some(:go_ahead(_, _)))
    == (@collected_at is none and not is_finished(@jobs, name) and is_permitted(@jobs, name))
  claim if result is some(:go_ahead(room, first)) {
    room == @jobs[name].room(:tolerance) and first == waits_for(@jobs, name)
  }

  claim if result is some(:stop(hold)) { @collected_at is none and hold_on(@jobs, name) == hold }
  claim if result is some(:left_undone) { @collected_at is not none }

  job = try @jobs.get(name)
  if job.is_done { return :done }
  if @collected_at is not none { return :left_undone }
  if hold_on(@jobs, name) is some(hold) { return :stop(hold) }
  :go_ahead(job.room(:tolerance), waits_for(@jobs, name))
}

// Whom to phone now, and what about.
pub fn RepairOrder.calls(self) -> List<Call> {
  claim every call: Call {
    result.has(call)
      == (@collected_at is none and is_due(@jobs, @terms.customer, @storage.has_notice(), call))
  }

  if @collected_at is not none { return [] }
  calls.to_make(@jobs, @terms.customer, @storage.has_notice())
}

// How many calls have failed since the party was last reached.
pub fn RepairOrder.missed_calls(self, party: Party) -> Int { @missed[Int(party)] }

// Whether the vehicle can leave, and how.
pub fn RepairOrder.departure(self) -> Departure {
  claim result == @way_out()

  if @collected_at is some(at) { :collected(at) } else { departure_after(@jobs) }
}

// What the party owes in all, which is below zero if it's owed money. Every entry so far counts,
// and an open storage period runs to `at`.
pub fn RepairOrder.balance(self, party: Party, at: Moment) -> Dollars {
  claim result.units
    == total_owed(@jobs, party)
      + (if party == @terms.customer { total_storage(@terms, @storage.periods, at) } else { 0 })
      - @paid_by(party).units
      + @refunded_to(party).units

  bill = @owed_by(party) + (@storage_fee(party, at)?.amount else 0)
  bill - @paid_by(party) + @refunded_to(party)
}

// The party's bill for repairs alone.
pub fn RepairOrder.owed_by(self, party: Party) -> Dollars {
  claim result.units == total_owed(@jobs, party)

  @jobs.values().sum(job => job.owed_by(party))
}

// Only the customer has a fee, and only if the terms give a rate. An open period runs to `at`.
pub fn RepairOrder.storage_fee(self, party: Party, at: Moment) -> Fee? {
  claim (result is not none) == (party == @terms.customer and @terms.storage_rate is not none)
  claim if result is some(fee) {
    fee.days == @storage.periods.sum(period => period.whole_days(at))
      and fee.amount.units == total_storage(@terms, @storage.periods, at)
  }

  if party != @terms.customer { return none }
  Fee.new(try @terms.storage_rate, @storage.days(at))
}

pub fn RepairOrder.paid_by(self, party: Party) -> Amount { @paid[Int(party)] }

pub fn RepairOrder.refunded_to(self, party: Party) -> Amount { @refunded[Int(party)] }

// What the garage has spent and can't bill to anyone.
pub fn RepairOrder.unbilled(self) -> Dollars {
  claim result.units == total_carried(@jobs)

  @jobs.values().sum(job => job.unbilled)
}

// What `departure` has to answer, for claims to use.
pub spec fn RepairOrder.way_out(self) -> Departure { way_out(@jobs, @collected_at) }
