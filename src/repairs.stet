// The library's front door. A RepairOrder is all that's known about one vehicle, and it changes
// only by applying the next entry of the log.
part recording, proofs/repairs

import ./calls { Call, is_due }
import ./departure { Departure, departure_after, way_out }
import ./events { Entry, Event, Problem }
import ./history {
  amount_accepted, any_cost, basis_in, cap_in_force, cost_incurred, facts_in, highest_cap,
  is_logged, last_said,
}
import ./job { Job }
import ./money { Amount, Dollars }
import ./permission {
  Hold, Jobs, are_in_order, hold_on, is_finished, is_permitted, needs, waits_for,
}
import ./promises {
  approval_in, cap_of, facts_of, said_in, spent_on, total_carried, total_owed, total_spent,
  total_storage,
}
import ./refusals
import ./storage { Fee, Storage }
import ./terms { Party, Terms }

// A cost that the garage couldn't bill when it was incurred.
pub data Unauthorized { at: Moment, job: Text, amount: Amount, reason: Hold }

pub type RepairOrder {
  pub readonly terms: Terms,
  pub readonly storage: Storage,
  pub readonly jobs: Jobs = Map(),
  pub readonly unauthorized: List<Unauthorized> = [],
  pub readonly spent: Amount = 0,
  // These three are indexed by Party.
  missed: [Int; 3] = [0; 3],
  paid: [Amount; 3] = [0; 3],
  refunded: [Amount; 3] = [0; 3],
  pub readonly collected_at: Moment? = none,
  // When the latest entry was made.
  pub readonly as_of: Moment? = none,
}

pub fn RepairOrder.new(take terms: Terms) -> RepairOrder {
  RepairOrder { storage: Storage.new(terms.grace), terms }
}

// `position` counts the log's entries from 0.
pub data BadEntry { position: Int, problem: Problem }

pub fn replay(terms: Terms, log: [Entry]) -> RepairOrder {
  claim if succeeds { identical(result.terms, terms) }

  // Nobody is billed beyond what the log shows that they approved, plus their tolerance.
  claim if succeeds {
    every party: Party, name: Text {
      terms.tolerance(party).permits(
        highest_cap(terms, log, party, name),
        approval_in(result.jobs, terms, party, name).owed().units
          - log.sum(entry => amount_accepted(entry.event, party, name)),
      )
    }
  }

  claim if succeeds {
    every party: Party, name: Text {
      approval = approval_in(result.jobs, terms, party, name)
      cap_of(approval) == cap_in_force(terms, log, party, name)
        and approval.basis == basis_in(terms, log, party, name)
        and approval.tolerance == terms.tolerance(party)
    }
  }

  // No cost is lost. A Job's own claim says that what's spent is either billed or carried.
  claim if succeeds {
    every name: Text {
      spent_on(result.jobs, name) == log.sum(entry => cost_incurred(entry.event, name))
    }
  }

  claim if succeeds {
    result.spent.units == total_spent(result.jobs) == log.sum(entry => any_cost(entry.event))
  }

  claim if succeeds { promises.money_fits(result, log) }

  // The estimates, marks, dependencies and replies that the rules go by are the ones in the log.
  claim if succeeds {
    every name: Text { facts_of(result.jobs, name) == facts_in(log, name) }
  }

  claim if succeeds {
    every name: Text, other: Text {
      needs(result.jobs, name, other) == is_logged(log, :depends(name, other))
    }
  }

  claim if succeeds {
    every party: Party, name: Text {
      said_in(result.jobs, party, name) == last_said(terms, log, party, name)
    }
  }

  // Storage never starts before the customer has been told, and the grace period has passed.
  claim if succeeds {
    every period in result.storage.periods {
      log.has(Entry { at: period.told_at, event: :told(terms.customer) })
        and period.told_at <= period.from == period.told_at + terms.grace
    }
  }

  claim if succeeds { promises.storage_fits(result, log) }
  claim if succeeds { are_in_order(result.jobs) }

  var order = RepairOrder.new(terms)
  for position, entry in log {
    invariant every party: Party, name: Text {
      approval = approval_in(order.jobs, terms, party, name)
      approval.tolerance == terms.tolerance(party)
        and approval.highest_cap.units == highest_cap(terms, log[..position], party, name)
        and approval.accepted.units
          == log[..position].sum(done => amount_accepted(done.event, party, name))
        and cap_of(approval) == cap_in_force(terms, log[..position], party, name)
        and approval.basis == basis_in(terms, log[..position], party, name)
    }

    invariant every name: Text {
      facts_of(order.jobs, name) == facts_in(log[..position], name)
    }

    invariant every name: Text, other: Text {
      needs(order.jobs, name, other) == is_logged(log[..position], :depends(name, other))
    }

    invariant every name: Text {
      spent_on(order.jobs, name) == log[..position].sum(done => cost_incurred(done.event, name))
    }

    invariant every party: Party, name: Text {
      said_in(order.jobs, party, name) == last_said(terms, log[..position], party, name)
    }

    invariant promises.storage_fits(order, log[..position])
    invariant promises.money_fits(order, log[..position])

    spec before = order
    order.apply(entry) catch problem { fail BadEntry { position, problem } }
    proof jobs_stay_in_order(before.jobs, order.jobs, entry.event, before.spent.units)
    proof storage_still_fits(before, order, log[..position], entry)
    prove log[..position + 1] == log[..position] + [entry]
  }

  order
}

// Fails with a Problem, and changes nothing, if the entry contradicts the log so far.
pub fn RepairOrder.apply(edit self, entry: Entry) {
  claim succeeds == promises.can_take(old self, entry)
  claim if fails { identical(self, old self) }
  claim identical(@terms, old @terms) and @storage.grace == old @storage.grace

  claim if succeeds { promises.jobs_follow(entry.event, old @jobs, @jobs, @terms) }

  claim every period in @storage.periods {
    entry == Entry { at: period.told_at, event: :told(@terms.customer) }
      or (old @storage).was_told_at(period.told_at)
  }

  claim if succeeds {
    promises.storage_follows(
      entry,
      @terms.customer,
      (old self).way_out(),
      @way_out(),
      old @storage,
      @storage,
    )
  }

  claim if succeeds {
    @as_of == entry.at and @spent.units == old @spent.units + any_cost(entry.event)
  }

  claim if succeeds {
    @collected_at == if entry.event is :collected { entry.at } else { old @collected_at }
  }

  claim if succeeds and entry.event is :told(_) { @way_out() == (old self).way_out() }
  claim if succeeds { promises.money_follows(entry.event, old self, self) }

  // Money changes no approval, room, call or notice.
  claim if entry.event is :paid(_, _) | :refunded(_, _) {
    identical(self, RepairOrder { ..old self, paid: @paid, refunded: @refunded, as_of: @as_of })
  }

  refusals.check(self, entry)

  // A notice says how the vehicle can leave. It lapses if that changes, or if work starts again.
  announced: Departure? = if @storage.has_notice() { @departure() } else { none }
  @record(entry)
  if announced is some(departure) and (entry.event is :work(_, _) or @departure() != departure) {
    @storage.end_notice(entry.at)
  }

  if entry.event.party_reached() is some(party) { @missed[Int(party)] = 0 }
  @as_of = entry.at
}

pub type Status =
  | go_ahead(room: Dollars, waits_for: List<Text>)  // Up to `room` more may be billed for it.
  | stop(Hold)
  | done
  | left_undone  // The vehicle was collected without it.

// What may be done about a job now. Returns none if there's no such job.
pub fn RepairOrder.status(self, name: Str) -> Status? {
  claim (result is none) == not @jobs.has(name)
  claim (result is some(:done)) == is_finished(@jobs, name)
  claim (result is some(:go_ahead(_, _)))
    == (@collected_at is none and not is_finished(@jobs, name) and is_permitted(@jobs, name))
  claim if result is some(:go_ahead(room, first)) {
    room == @jobs[name].room(:tolerance) and first == waits_for(@jobs, name)
  }

  claim if result is some(:stop(hold)) { @collected_at is none and hold_on(@jobs, name) == hold }
  claim if result is some(:left_undone) { @collected_at is not none }

  job = try @jobs.get(name)
  if job.is_done { return :done }
  if @collected_at is not none { return :left_undone }
  if hold_on(@jobs, name) is some(hold) { return :stop(hold) }
  :go_ahead(job.room(:tolerance), waits_for(@jobs, name))
}

pub spec fn RepairOrder.way_out(self) -> Departure { way_out(@jobs, @collected_at) }

pub fn RepairOrder.departure(self) -> Departure {
  claim result == @way_out()

  if @collected_at is some(at) { :collected(at) } else { departure_after(@jobs) }
}

fn RepairOrder.can_leave(self) -> Bool { @departure() is :by_tow | :driven }

// Whom to phone now, and what about.
pub fn RepairOrder.calls(self) -> List<Call> {
  claim every call: Call {
    result.has(call)
      == (@collected_at is none and is_due(@jobs, @terms.customer, @storage.has_notice(), call))
  }

  if @collected_at is not none { return [] }
  calls.to_make(@jobs, @terms.customer, @storage.has_notice())
}

// How many calls have failed since the party was last reached.
pub fn RepairOrder.missed_calls(self, party: Party) -> Int { @missed[Int(party)] }

// The party's bill for repairs alone.
pub fn RepairOrder.owed_by(self, party: Party) -> Dollars {
  claim result.units == total_owed(@jobs, party)

  @jobs.values().sum(job => job.owed_by(party))
}

// Only the customer has a fee, and only if the terms give a rate. An open period runs to `at`.
pub fn RepairOrder.storage_fee(self, party: Party, at: Moment) -> Fee? {
  claim (result is not none) == (party == @terms.customer and @terms.storage_rate is not none)
  claim if result is some(fee) {
    fee.days == @storage.periods.sum(period => period.whole_days(at))
      and fee.amount.units == total_storage(@terms, @storage.periods, at)
  }

  if party != @terms.customer { return none }
  Fee.new(try @terms.storage_rate, @storage.days(at))
}

pub fn RepairOrder.paid_by(self, party: Party) -> Amount { @paid[Int(party)] }

pub fn RepairOrder.refunded_to(self, party: Party) -> Amount { @refunded[Int(party)] }

// What the party owes in all, which is below zero if it's owed money. Every entry so far counts,
// and an open storage period runs to `at`.
pub fn RepairOrder.balance(self, party: Party, at: Moment) -> Dollars {
  claim result.units
    == total_owed(@jobs, party)
      + (if party == @terms.customer { total_storage(@terms, @storage.periods, at) } else { 0 })
      - @paid_by(party).units
      + @refunded_to(party).units

  bill = @owed_by(party) + (@storage_fee(party, at)?.amount else 0)
  bill - @paid_by(party) + @refunded_to(party)
}

// What the garage has spent and can't bill to anyone.
pub fn RepairOrder.unbilled(self) -> Dollars {
  claim result.units == total_carried(@jobs)

  @jobs.values().sum(job => job.unbilled)
}
