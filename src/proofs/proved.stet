// The lemmas behind the rules in proved.stet.
part of proved

proof fn totals_add_up(jobs: Jobs) {
  claim total_spent(jobs)
    == total_owed(jobs, :insurer)
      + total_owed(jobs, :rental)
      + total_owed(jobs, :owner)
      + total_carried(jobs)
}

proof fn a_no_stands(terms: Terms, log: [Entry], party: Party, name: Text, position: Int) {
  require log.get(position) is some(no) and no.event == :withdraw(party, name)
  require every later in position..log.size { not is_yes(log[later].event, party, name) }

  claim cap_in_force(terms, log, party, name) is none
  claim grounds_in(terms, log, party, name) is not :nothing

  if position < log.size - 1 {
    a_no_stands(terms, log[..log.size - 1], party, name, position)
  }
}

proof fn a_cap_has_grounds(terms: Terms, log: [Entry], party: Party, name: Text) {
  spec grounds = grounds_in(terms, log, party, name)
  claim if grounds is :nothing {
    every entry in log { not is_answer(entry.event, party, name) }
  }

  claim if cap_in_force(terms, log, party, name) is some(cap) {
    grounds is not :nothing and has_grounds(terms, log, party, name, cap, grounds)
  }

  if log.size > 0 { a_cap_has_grounds(terms, log[..log.size - 1], party, name) }
}

proof fn only_a_no_ends_a_cap(terms: Terms, log: [Entry], party: Party, name: Text) {
  require not is_logged(log, :withdraw(party, name))

  claim if cap_in_force(terms, log, party, name) is none {
    grounds_in(terms, log, party, name) is :nothing
  }

  if log.size > 0 {
    only_a_no_ends_a_cap(terms, log[..log.size - 1], party, name)
  }
}

proof fn an_open_job_has_a_question(jobs: Jobs, customer: Party, name: Text) {
  require jobs.has(name)

  claim if not is_covered(jobs, name)
      and is_yet_to_answer(jobs[name], customer, customer)
      and not is_hopeless(jobs, customer, name) {
    any call: Call { is_question(jobs, customer, call) }
  }

  if not is_covered(jobs, name) and is_yet_to_answer(jobs[name], customer, customer) {
    prove every party: Party {
      if is_next(jobs[name], customer, party) and not is_hopeless(jobs, customer, name) {
        is_question(jobs, customer, Call { party, about: :confirm(name) })
          or (request_to(jobs[name], customer, party) is some(request)
            and is_question(jobs, customer, Call { party, about: :approve(name, request) }))
      }
    }
  }
}

proof fn news_stays_unanswered(terms: Terms, log: [Entry], name: Text, position: Int) {
  require is_news_to(terms, log, name, position)

  claim last_said(terms, log, terms.customer, name) is not :answered(_)

  if position < log.size - 1 {
    news_stays_unanswered(terms, log[..log.size - 1], name, position)
  }
}

proof fn a_refusal_is_remembered(
  terms: Terms,
  log: [Entry],
  party: Party,
  name: Text,
  position: Int,
) {
  require party != terms.customer and is_latest_refusal(party, log, name, position)

  claim cap_in_force(terms, log, party, name) is none
  claim last_said(terms, log, party, name) == :answered(price_in(log[..position], name))
    or last_said(terms, log, party, name) == :unclear

  if position < log.size - 1 {
    a_refusal_is_remembered(terms, log[..log.size - 1], party, name, position)
  }
}

proof fn some_job_is_ready(jobs: Jobs, name: Text) {
  require are_in_order(jobs) and is_permitted(jobs, name) and not is_finished(jobs, name)
  decreases jobs.keys().count(other => depends_on(jobs, name, other))

  claim any first, _ in jobs { is_ready(jobs, first) }

  if jobs.keys().first_where(other => needs(jobs, name, other) and not is_finished(jobs, other))
      is some(next) {
    permission.direct_needs_are_dependencies(jobs, name)
    permission.dependencies_are_transitive(jobs, name, next)

    // There's no cycle, so each step leads to a job that depends on fewer others.
    prove jobs.keys().count(other => depends_on(jobs, next, other))
      < jobs.keys().count(other => depends_on(jobs, name, other))
    some_job_is_ready(jobs, next)
  }
}

proof fn stays_apart(log: [Entry], name: Text, position: Int) {
  require log.get(position) is some(entry) and is_work(entry.event, name)
  require every later in position..log.size {
    log[later].event != :reassembled(name) and log[later].event != :done(name)
  }

  claim facts_in(log, name).is_apart

  if position < log.size - 1 { stays_apart(log[..log.size - 1], name, position) }
}
