// Whom the mechanic should phone, and what about.
import ./job { Gap, Job }
import ./permission { Jobs, prerequisites }
import ./terms { Party }

pub data Call { party: Party, about: Topic }

pub type Topic =
  | confirm(job: Text)  // The last call about this job ended without a clear answer.
  | approve(job: Text, gap: Gap)
  | collect

// Who to ask next for the money that a job lacks: those who have approved part of it, then the
// party that it was referred to, and then the customer. Nobody is asked twice about one price.
fn next_to_ask(job: Job, customer: Party) -> Party? {
  approvers = Party.all.filter(party => job.approval(party).cap is not none)
  candidates = approvers + [job.referred_to else customer, customer]
  candidates.first_where(party => not job.has_answered(party))
}

// The job can't go ahead, and everyone who might have paid for it has had their say.
fn is_turned_down(job: Job, customer: Party) -> Bool {
  not job.is_done
    and job.gap() is not none
    and next_to_ask(job, customer) is none
    and not Party.all.any(party => job.reply(party) is :unclear)
}

// The calls that would settle the open questions about the jobs, in the order of the jobs.
pub fn about_jobs(jobs: Jobs, customer: Party) -> List<Call> {
  var calls = List<Call>()
  for name, job in jobs {
    if job.is_done { continue }
    for party in Party.all {
      if job.reply(party) is :unclear { calls.push(Call { party, about: :confirm(name) }) }
    }

    gap = job.gap() else continue
    party = next_to_ask(job, customer) else continue
    if job.reply(party) is :unclear { continue }

    // There's no point in asking for a job that couldn't go ahead whatever the answer.
    if prerequisites(jobs, name).any(other => is_turned_down(jobs[other], customer)) { continue }
    calls.push(Call { party, about: :approve(name, gap) })
  }

  calls
}
