// Whom the mechanic should phone, and what about.
import ./departure { departure_after, way_out }
import ./job { Job }
import ./money { Amount, Dollars }
import ./permission { Jobs, depends_on, prerequisites }
import ./terms { Party }

pub data Call { party: Party, about: Topic }

pub type Topic =
  | confirm(job: Text)  // The last call about this job ended without a clear answer.
  | approve(job: Text, request: Request)
  | collect

// What to ask a party for. There's a case for each kind of Gap, but the sum depends on who is
// asked.
pub type Request =
  | unapproved
  | short(sum: Dollars)  // This is the job's shortfall, or more: see `request_to`.
  | used_up

// ## The calls to make

// These are for a vehicle that's still at the garage. The customer is to be told to collect it once
// there's nothing left to ask anyone, unless the next step is the mechanic's.
pub fn to_make(jobs: Jobs, customer: Party, has_notice: Bool) -> List<Call> {
  claim every call: Call { result.has(call) == is_due(jobs, customer, has_notice, call) }

  questions = about_jobs(jobs, customer)
  if not questions.is_empty() { return questions }
  if has_notice or departure_after(jobs) is :not_yet { return [] }
  if jobs.any((_, job) => awaits_mechanic(job, customer)) { return [] }
  [Call { party: customer, about: :collect }]
}

// The customer has approved the job and its caps are used up, so it's for the mechanic to revise
// its estimate or finish it.
fn awaits_mechanic(job: Job, customer: Party) -> Bool {
  not job.is_done and job.gap() == :used_up and job.approval(customer).cap is not none
}

// The calls that would settle the open questions about the jobs, in the order of the jobs.
fn about_jobs(jobs: Jobs, customer: Party) -> List<Call> {
  claim every call: Call { result.has(call) == is_question(jobs, customer, call) }

  var calls = List<Call>()
  for name, job in jobs {
    invariant every call: Call {
      calls.has(call)
        == (is_question(jobs, customer, call)
          and call.job() is some(about)
          and not _rest.has(about))
    }

    if not job.is_done { calls.append(about_job(jobs, name, customer)) }
  }

  calls
}

fn about_job(jobs: Jobs, name: Text, customer: Party) -> List<Call> {
  proved require jobs.get(name) is some(job) and not job.is_done

  claim every call: Call {
    result.has(call) == (is_question(jobs, customer, call) and call.job() == name)
  }

  job = jobs[name]
  var calls = List<Call>()
  for position, party in Party.all {
    invariant every call: Call {
      calls.has(call)
        == (call.about == :confirm(name)
          and job.reply(call.party) == :unclear
          and Int(call.party) < position)
    }

    if job.reply(party) is :unclear { calls.push(Call { party, about: :confirm(name) }) }
  }

  party = next_to_ask(job, customer) else return calls
  request = request_to(job, customer, party) else return calls
  if job.reply(party) is :unclear { return calls }

  // There's no point in asking for a job that couldn't go ahead whatever the answer.
  if needs_a_turned_down_job(jobs, customer, name) { return calls }
  calls + [Call { party, about: :approve(name, request) }]
}

// Who to ask next for the money that a job lacks: others who have approved part of it, then the
// party that it was referred to, and last the customer. Only the customer is asked about a higher
// price than one that they refused.
fn next_to_ask(job: Job, customer: Party) -> Party? {
  claim every party: Party { (result == party) == is_next(job, customer, party) }
  claim (result is none) == every party: Party { not is_yet_to_answer(job, customer, party) }

  approvers = Party.all.filter(party => party != customer and job.approval(party).cap is not none)
  candidates = approvers + [job.referred_to else customer, customer]
  candidates.first_where(
    party => not has_answered(job, party) and (party == customer or not has_standing_no(job, party))
  )
}

// The party's last answer, yes or no, was about this very price.
fn has_answered(job: Job, party: Party) -> Bool { job.reply(party) == :answered(job.price()) }

// The party's last answer was a no, to this price or a lower one.
fn has_standing_no(job: Job, party: Party) -> Bool {
  job.approval(party).cap is none and job.reply(party) is :answered(price) and price <= job.price()
}

// Returns none if the job lacks nothing. A sum that's asked of anyone but the customer doesn't
// count on a small-job cap, which would leave the customer a share that they never agreed to.
pub fn request_to(job: Job, customer: Party, party: Party) -> Request? {
  approval = job.approval(customer)
  match try job.gap() {
    :unapproved => :unapproved
    :short(shortfall) if party != customer and approval.basis == :small_job =>
      :short(shortfall + approval.room(:cap))
    :short(shortfall) => :short(shortfall)
    :used_up => :used_up
  }
}

fn needs_a_turned_down_job(jobs: Jobs, customer: Party, name: Str) -> Bool {
  claim result == is_hopeless(jobs, customer, name)

  prerequisites(jobs, name).any(other => is_turned_down(jobs[other], customer))
}

// The job can't go ahead, and everyone who might have paid for it has had their say.
fn is_turned_down(job: Job, customer: Party) -> Bool {
  claim result == has_nobody_left_to_ask(job, customer)

  not job.is_done
    and job.gap() is not none
    and next_to_ask(job, customer) is none
    and not Party.all.any(party => job.reply(party) is :unclear)
}

// ## What sets an answer aside
// Each of these entries can make a job a new question for one party, though its price is the same.
// No other entry does.

// The job is put to the party, even if it has answered before.
pub fn record_referral(edit job: Job, party: Party) {
  job.refer_to(party)
  job.ask_again(party)
}

// What another party will pay decides what's left to the customer.
pub fn record_yes(edit job: Job, customer: Party, party: Party, cap: Amount) {
  job.approve(party, cap)
  if party != customer { job.ask_again(customer) }
}

// A customer who agreed to a share may take on more. One who said no has no reason to reconsider.
pub fn record_no(edit job: Job, customer: Party, party: Party) {
  job.withdraw(party)
  if job.approval(customer).cap is not none { job.ask_again(customer) }
}

// An accepted cost leaves less of the party's cap for the rest of the job.
pub fn record_acceptance(edit job: Job, party: Party, amount: Amount) {
  job.accept(party, amount)
  if job.approval(party).cap is not none { job.ask_again(party) }
}

// A move can leave the job short, which changes what's left to the customer.
pub fn record_move(edit job: Job, customer: Party, amount: Amount, from: Party, to: Party) {
  job.move(amount, from, to)
  job.ask_again(customer)
}

// ## The rules that the claims above are stated in

pub spec fn is_due(jobs: Jobs, customer: Party, has_notice: Bool, call: Call) -> Bool {
  if call.about is not :collect { return is_question(jobs, customer, call) }
  call.party == customer
    and way_out(jobs, none) is :by_tow | :driven
    and not has_notice
    and (every other: Call { not is_question(jobs, customer, other) })
    and every _, job in jobs {
      job.is_done or job.gap() != :used_up or job.approval(customer).cap is none
    }
}

// Whether a call would settle an open question about a job.
pub spec fn is_question(jobs: Jobs, customer: Party, call: Call) -> Bool {
  opaque
  match call.about {
    :confirm(name) =>
      jobs.get(name) is some(job) and not job.is_done and job.reply(call.party) == :unclear
    :approve(name, request) => jobs.get(name) is some(job)
      and not job.is_done
      and request_to(job, customer, call.party) == request
      and is_next(job, customer, call.party)
      and job.reply(call.party) != :unclear
      and not is_hopeless(jobs, customer, name)
    :collect => false
  }
}

spec fn Call.job(self) -> Text? {
  if @about is :confirm(job) | :approve(job, _) { job } else { none }
}

pub spec fn is_next(job: Job, customer: Party, party: Party) -> Bool {
  opaque
  is_yet_to_answer(job, customer, party) and every other: Party {
    if is_yet_to_answer(job, customer, other) {
      place_in_line(job, customer, party) <= place_in_line(job, customer, other)
    }
  }
}

// The party might pay for the job, and has no yes or no that stands at its present price.
pub spec fn is_yet_to_answer(job: Job, customer: Party, party: Party) -> Bool {
  price = max(job.estimate, job.spent)
  if party == customer or job.approval(party).cap is not none {
    job.reply(party) != :answered(price)
  } else {
    job.referred_to == party and not (job.reply(party) is :answered(refused) and refused <= price)
  }
}

// Parties are asked from the lowest place to the highest. Those who have approved part of the job
// come first, in the order that they pay. The referred party is behind them all, and the customer
// is last.
pub spec fn place_in_line(job: Job, customer: Party, party: Party) -> Int {
  behind_every_approver = Party.all.size
  if party == customer { return behind_every_approver + 1 }
  if job.approval(party).cap is not none { Int(party) } else { behind_every_approver }
}

// No answer could start the job, since it depends on one that everybody has turned down.
pub spec fn is_hopeless(jobs: Jobs, customer: Party, name: Str) -> Bool {
  any other: Text {
    depends_on(jobs, name, other)
      and jobs.get(other) is some(job)
      and has_nobody_left_to_ask(job, customer)
  }
}

// The job lacks money, and nobody is yet to answer or has left an answer unclear.
pub spec fn has_nobody_left_to_ask(job: Job, customer: Party) -> Bool {
  opaque
  not job.is_done and not job.is_funded() and every party: Party {
    not is_yet_to_answer(job, customer, party) and job.reply(party) != :unclear
  }
}
