// The rules that `apply` and `replay` claim, which tie a RepairOrder to what history.stet says that
// its log means. proved.stet builds on them. Amounts are in cents.
import ./approval { Approval }
import ./departure { Departure }
import ./events { Entry, Event }
import ./history {
  Facts, Grounds, Said, amount_accepted, amount_moved, amount_paid, amount_refunded, any_cost,
  cap_after, cap_given, cap_in_force, cost_incurred, facts_after, facts_in, grounds_after,
  grounds_in, highest_cap, is_logged, last_said, reopens, said_after,
}
import ./money { max_amount }
import ./permission { Jobs, depends_on, is_finished, is_permitted, needs }
import ./repairs { RepairOrder }
import ./storage { Period, Storage }
import ./terms { Party, Terms }

// ## Which entries can be true

pub spec fn can_take(order: RepairOrder, entry: Entry) -> Bool {
  (order.as_of else entry.at) <= entry.at
    and (order.collected_at is none or may_follow_collection(entry.event))
    and fits_jobs(entry.event, order.jobs, order.spent.units)
    and fits_account(entry, order)
}

// Whether an event could be true of a vehicle that's still at the garage.
pub spec fn fits_jobs(event: Event, jobs: Jobs, spent: Int) -> Bool {
  match event {
    :estimate(name, _) => not jobs.has(name)
    :revise(name, _) | :unsafe(name) | :reassembled(name) => is_open(jobs, name)
    :depends(name, other) => is_open(jobs, name)
      and jobs.has(other)
      and other != name
      and not depends_on(jobs, other, name)
    :refer(_, name) | :unclear(_, name) | :approve(_, name, _) | :withdraw(_, name) =>
      jobs.has(name)
    :accept(_, name, amount) => jobs.get(name) is some(job) and amount <= job.unbilled
    :parts(name, cost) | :work(name, cost) =>
      is_open(jobs, name) and spent + cost.units <= max_amount.units
    :done(name) => is_open(jobs, name) and not is_left_unsafe(jobs, name) and every other: Text {
      if needs(jobs, name, other) { is_finished(jobs, other) }
    }
    :move(name, amount, from, to) => jobs.get(name) is some(job)
      and from != to
      and job.approval(to).cap is some(cap)
      and amount <= job.approval(from).charged
      and amount.units <= max(cap.units - job.owed_by(to).units, 0)
    :missed(_) | :told(_) | :collected | :paid(_, _) | :refunded(_, _) => true
  }
}

spec fn is_open(jobs: Jobs, name: Str) -> Bool { jobs.has(name) and not is_finished(jobs, name) }

// The job is unsafe, isn't funded and has never been worked on.
spec fn is_left_unsafe(jobs: Jobs, name: Str) -> Bool {
  jobs.get(name) is some(job) and job.is_unsafe and not job.is_funded() and not job.has_had_work
}

spec fn fits_account(entry: Entry, order: RepairOrder) -> Bool {
  match entry.event {
    :paid(party, amount) => order.paid_by(party).units + amount.units <= max_amount.units
    :refunded(party, amount) => amount.units <= max(-order.balance(party, entry.at).units, 0)
    else => true
  }
}

spec fn may_follow_collection(event: Event) -> Bool {
  event is :missed(_)
    | :told(_)
    | :unclear(_, _)
    | :approve(_, _, _)
    | :withdraw(_, _)
    | :accept(_, _, _)
    | :paid(_, _)
    | :refunded(_, _)
    | :move(_, _, _, _)
}

// ## What one entry changes

// All that an entry does to the jobs.
pub spec fn jobs_follow(event: Event, before: Jobs, after: Jobs, terms: Terms) -> Bool {
  approvals_follow(event, before, after, terms)
    and charges_are_authorized(event, before, after, terms)
    and only_a_move_lowers_a_bill(event, before, after)
    and cost_is_counted(event, before, after)
    and total_spent(after) == total_spent(before) + any_cost(event)
    and authorized_cost_is_billed(event, before, after)
    and facts_follow(event, before, after)
    and replies_follow(event, before, after, terms)
    and dependencies_follow(event, before, after)
}

// A party's approval changes only by what that party says about that job, or by the small-jobs
// term.
spec fn approvals_follow(event: Event, before: Jobs, after: Jobs, terms: Terms) -> Bool {
  every party: Party, name: Text {
    was = approval_in(before, terms, party, name)
    now = approval_in(after, terms, party, name)
    given = cap_given(terms, event, party, name, grounds_of(was))
    now.tolerance == was.tolerance
      and cap_of(now) == cap_after(event, party, name, given, cap_of(was))
      and grounds_of(now) == grounds_after(terms, event, party, name, grounds_of(was))
      and now.highest_cap.units == max(was.highest_cap.units, given else 0)
      and now.accepted.units == was.accepted.units + amount_accepted(event, party, name)
  }
}

// A move shifts exactly its amount, and nothing else takes a charge back. Any other new charge
// needs a cost on that job, permission for the job, and an approval that's in force and has room
// for it.
spec fn charges_are_authorized(event: Event, before: Jobs, after: Jobs, terms: Terms) -> Bool {
  every party: Party, name: Text {
    was = approval_in(before, terms, party, name)
    now = approval_in(after, terms, party, name)
    now.charged.units == was.charged.units + amount_moved(event, party, name)
      or (now.charged > was.charged
        and cost_incurred(event, name) > 0
        and is_permitted(before, name)
        and was.cap is some(cap)
        and was.tolerance.permits(cap.units, now.charged.units + now.accepted.units))
  }
}

spec fn only_a_move_lowers_a_bill(event: Event, before: Jobs, after: Jobs) -> Bool {
  every party: Party {
    relief = if event is :move(_, amount, from, _) and from == party { amount.units } else { 0 }
    total_owed(after, party) >= total_owed(before, party) - relief
  }
}

spec fn cost_is_counted(event: Event, before: Jobs, after: Jobs) -> Bool {
  every name: Text {
    spent_on(after, name) == spent_on(before, name) + cost_incurred(event, name)
  }
}

// With permission, the garage carries only what the approvals have no room for.
spec fn authorized_cost_is_billed(event: Event, before: Jobs, after: Jobs) -> Bool {
  every name, was in before {
    cost = cost_incurred(event, name)
    if cost > 0 and is_permitted(before, name) {
      after.get(name) is some(now)
        and now.unbilled.units == was.unbilled.units + max(cost - was.room(:tolerance).units, 0)
    }
  }
}

// An entry changes what's known of its own job, and of no other.
pub spec fn facts_follow(event: Event, before: Jobs, after: Jobs) -> Bool {
  every name: Text {
    facts_of(after, name) == facts_after(event, name, facts_of(before, name))
  }
}

spec fn replies_follow(event: Event, before: Jobs, after: Jobs, terms: Terms) -> Bool {
  every party: Party, name: Text {
    price = max(facts_of(before, name).estimate else 0, spent_on(before, name))
    has_cap = approval_in(before, terms, party, name).cap is not none
    is_reopened = reopens(event, terms.customer, party, name, has_cap)
    said_in(after, party, name)
      == said_after(event, party, name, price, is_reopened, said_in(before, party, name))
  }
}

pub spec fn dependencies_follow(event: Event, before: Jobs, after: Jobs) -> Bool {
  every name: Text, other: Text {
    needs(after, name, other) == (needs(before, name, other) or event == :depends(name, other))
  }
}

pub spec fn money_follows(event: Event, before: RepairOrder, after: RepairOrder) -> Bool {
  every party: Party {
    after.paid_by(party).units == before.paid_by(party).units + amount_paid(event, party)
      and after.refunded_to(party).units
        == before.refunded_to(party).units + amount_refunded(event, party)
  }
}

// A notice counts only if the customer gets it while the vehicle can leave. It lapses as soon as
// work is logged or the way that the vehicle can leave changes. Nothing else changes storage.
pub spec fn storage_follows(
  entry: Entry,
  customer: Party,
  was: Departure,
  now: Departure,
  before: Storage,
  after: Storage,
) -> Bool {
  after.periods
    == if entry.event == :told(customer) and was is :by_tow | :driven {
      before.periods_with_notice(entry.at)
    } else if entry.event is :work(_, _) or now != was {
      before.periods_ended(entry.at)
    } else {
      before.periods
    }
}

// ## What holds after a whole log

// Nobody is billed beyond what the log shows that they approved, plus their tolerance.
pub spec fn bills_are_within_caps(jobs: Jobs, terms: Terms, log: [Entry]) -> Bool {
  every party: Party, name: Text {
    terms.tolerance(party).permits(
      highest_cap(terms, log, party, name),
      approval_in(jobs, terms, party, name).owed().units
        - log.sum(entry => amount_accepted(entry.event, party, name)),
    )
  }
}

// The approvals, costs, estimates, marks, dependencies and replies that the rules go by are the
// ones in the log. A Job's own claim says that each cost is either billed or carried.
pub spec fn jobs_fit(jobs: Jobs, terms: Terms, log: [Entry]) -> Bool {
  approvals_fit(jobs, terms, log)
    and (every name: Text {
      spent_on(jobs, name) == log.sum(entry => cost_incurred(entry.event, name))
    })
    and (every name: Text { facts_of(jobs, name) == facts_in(log, name) })
    and (every name: Text, other: Text {
      needs(jobs, name, other) == is_logged(log, :depends(name, other))
    })
    and every party: Party, name: Text {
      said_in(jobs, party, name) == last_said(terms, log, party, name)
    }
}

spec fn approvals_fit(jobs: Jobs, terms: Terms, log: [Entry]) -> Bool {
  every party: Party, name: Text {
    approval = approval_in(jobs, terms, party, name)
    approval.tolerance == terms.tolerance(party)
      and approval.highest_cap.units == highest_cap(terms, log, party, name)
      and approval.accepted.units == log.sum(entry => amount_accepted(entry.event, party, name))
      and cap_of(approval) == cap_in_force(terms, log, party, name)
      and grounds_of(approval) == grounds_in(terms, log, party, name)
  }
}

// Each party is credited with its own payments and refunds, and no others.
pub spec fn money_fits(order: RepairOrder, log: [Entry]) -> Bool {
  every party: Party {
    order.paid_by(party).units == log.sum(entry => amount_paid(entry.event, party))
      and order.refunded_to(party).units == log.sum(entry => amount_refunded(entry.event, party))
      and order.refunded_to(party) <= order.paid_by(party)
  }
}

// Storage never starts before the customer has been told, and the grace period has passed.
pub spec fn storage_waits_for_notice(periods: [Period], terms: Terms, log: [Entry]) -> Bool {
  every period in periods {
    log.has(Entry { at: period.told_at, event: :told(terms.customer) })
      and period.told_at <= period.from == period.told_at + terms.grace
  }
}

// The vehicle is collected when the log says so, and storage runs only while it's waiting to be.
pub spec fn storage_fits(order: RepairOrder, log: [Entry]) -> Bool {
  opaque
  periods = order.storage.periods
  (every at: Moment {
    (order.collected_at == at) == log.has(Entry { at, event: :collected })
  })
    and (if order.storage.has_notice() { order.way_out() is :by_tow | :driven })
    and (if order.collected_at is some(at) {
      every period in periods { period.has_ended_by(at) }
    })
    and periods_never_overlap(periods)
    and no_work_is_done_in_storage(periods, log)
    and nothing_is_later(order.as_of, periods, log)
}

spec fn periods_never_overlap(periods: [Period]) -> Bool {
  every i in 0..periods.size, j in i + 1..periods.size {
    periods[i].has_ended_by(periods[j].told_at)
  }
}

spec fn no_work_is_done_in_storage(periods: [Period], log: [Entry]) -> Bool {
  every entry in log, period in periods {
    if entry.event is :work(_, _) and entry.at > period.told_at { period.has_ended_by(entry.at) }
  }
}

spec fn nothing_is_later(as_of: Moment?, periods: [Period], log: [Entry]) -> Bool {
  latest = as_of else return periods.is_empty() and log.is_empty()
  (every entry in log { entry.at <= latest }) and every period in periods {
    period.told_at <= latest and (period.until else latest) <= latest
  }
}

// ## What an order holds, in the terms that history.stet uses for a log

pub spec fn total_owed(jobs: Jobs, party: Party) -> Int {
  jobs.values().sum(job => job.approval(party).charged.units + job.approval(party).accepted.units)
}

// The fee for all the periods, whoever pays it.
pub spec fn total_storage(terms: Terms, periods: [Period], at: Moment) -> Int {
  rate = terms.storage_rate else return 0
  min(rate.daily.units * periods.sum(period => period.whole_days(at)), rate.ceiling.units)
}

pub spec fn total_carried(jobs: Jobs) -> Int { jobs.values().sum(job => job.unbilled.units) }

pub spec fn total_spent(jobs: Jobs) -> Int { jobs.values().sum(job => job.spent.units) }

pub spec fn facts_of(jobs: Jobs, name: Str) -> Facts {
  job = jobs.get(name) else return Facts {}
  Facts {
    estimate: job.estimate.units,
    is_done: job.is_done,
    is_unsafe: job.is_unsafe,
    is_apart: job.is_apart,
    has_had_work: job.has_had_work,
    referred_to: job.referred_to,
  }
}

pub spec fn said_in(jobs: Jobs, party: Party, name: Str) -> Said {
  job = jobs.get(name) else return :nothing
  match job.reply(party) {
    :unasked => :nothing
    :unclear => :unclear
    :answered(price) => :answered(price.units)
  }
}

// Before a job has an estimate, nothing is approved or owed for it.
pub spec fn approval_in(jobs: Jobs, terms: Terms, party: Party, name: Str) -> Approval {
  job = jobs.get(name) else return Approval.new(terms.tolerance(party))
  job.approval(party)
}

pub spec fn cap_of(approval: Approval) -> Int? {
  if approval.cap is some(cap) { cap.units } else { none }
}

pub spec fn grounds_of(approval: Approval) -> Grounds {
  match approval.basis {
    none => :nothing
    some(:answer) => :answer
    some(:small_job) => :small_job
  }
}

pub spec fn spent_on(jobs: Jobs, name: Str) -> Int {
  if jobs.get(name) is some(job) { job.spent.units } else { 0 }
}

pub spec fn carried_on(jobs: Jobs, name: Str) -> Int {
  if jobs.get(name) is some(job) { job.unbilled.units } else { 0 }
}
