// The rules that repairs.stet claims, and the terms that they're stated in. Amounts are in cents.
import ./approval { Approval }
import ./events { Entry, Event }
import ./permission { Jobs, hold_on }
import ./terms { Party, Terms }

// A party's approval changes only by what that party says about that job.
pub spec fn approvals_follow(event: Event, before: Jobs, after: Jobs, terms: Terms) -> Bool {
  every party: Party, name: Text {
    was = approval_in(before, terms, party, name)
    now = approval_in(after, terms, party, name)
    now.tolerance == was.tolerance
      and cap_of(now) == cap_after(event, party, name, cap_of(was))
      and now.highest_cap.units == max(was.highest_cap.units, cap_given(event, party, name) else 0)
      and now.accepted.units == was.accepted.units + amount_accepted(event, party, name)
  }
}

// A charge is never taken back. A new one needs a cost on that job, permission for the job, and an
// approval that's still in force and has room for it.
pub spec fn charges_are_authorized(event: Event, before: Jobs, after: Jobs, terms: Terms) -> Bool {
  every party: Party, name: Text {
    was = approval_in(before, terms, party, name)
    now = approval_in(after, terms, party, name)
    now.charged == was.charged
      or (now.charged > was.charged
        and cost_incurred(event, name) > 0
        and hold_on(before, name) is none
        and was.cap is some(cap)
        and was.tolerance.permits(cap.units, now.charged.units))
  }
}

pub spec fn cost_is_counted(event: Event, before: Jobs, after: Jobs) -> Bool {
  every name: Text {
    spent_on(after, name) == spent_on(before, name) + cost_incurred(event, name)
  }
}

// With permission, the garage carries only what the approvals have no room for.
pub spec fn authorized_cost_is_billed(event: Event, before: Jobs, after: Jobs) -> Bool {
  every name, was in before {
    cost = cost_incurred(event, name)
    if cost > 0 and hold_on(before, name) is none {
      after.get(name) is some(now)
        and now.unbilled.units == was.unbilled.units + max(cost - was.room(:tolerance).units, 0)
    }
  }
}

// Before a job has an estimate, nothing is approved or owed for it.
pub spec fn approval_in(jobs: Jobs, terms: Terms, party: Party, name: Str) -> Approval {
  job = jobs.get(name) else return Approval.new(terms.tolerance(party))
  job.approval(party)
}

pub spec fn cap_of(approval: Approval) -> Int? {
  if approval.cap is some(cap) { cap.units } else { none }
}

pub spec fn spent_on(jobs: Jobs, name: Str) -> Int {
  if jobs.get(name) is some(job) { job.spent.units } else { 0 }
}

// The rest read only the log, and share nothing with the code that replays it.

// The highest cap that the party ever gave for the job.
pub spec fn highest_cap(log: [Entry], party: Party, name: Str) -> Int {
  last = log.last() else return 0
  max(highest_cap(log[..log.size - 1], party, name), cap_given(last.event, party, name) else 0)
}

// The party's latest cap for the job, unless it has since been withdrawn.
pub spec fn cap_in_force(log: [Entry], party: Party, name: Str) -> Int? {
  last = log.last() else return none
  cap_after(last.event, party, name, cap_in_force(log[..log.size - 1], party, name))
}

pub spec fn cap_after(event: Event, party: Party, name: Str, before: Int?) -> Int? {
  if event is :withdraw(who, job) and who == party and job == name { return none }
  cap_given(event, party, name) else before
}

pub spec fn cap_given(event: Event, party: Party, name: Str) -> Int? {
  if event is :approve(who, job, cap) and who == party and job == name { cap.units } else { none }
}

pub spec fn amount_accepted(event: Event, party: Party, name: Str) -> Int {
  if event is :accept(who, job, amount) and who == party and job == name { amount.units } else { 0 }
}

pub spec fn cost_incurred(event: Event, name: Str) -> Int {
  match event {
    :parts(job, cost) | :work(job, cost) if job == name => cost.units
    else => 0
  }
}
