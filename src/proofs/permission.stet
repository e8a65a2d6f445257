// Lemmas about chains of jobs that depend on each other.
part of permission

pub proof fn direct_needs_are_dependencies(jobs: Jobs, name: Str) {
  claim every other: Text {
    if needs(jobs, name, other) { depends_on(jobs, name, other) }
  } by {
    prove Chain { names: [name, other] }.leads(jobs, name, other)
  }
}

proof fn dependencies_extend(jobs: Jobs, name: Str, via: Str) {
  require depends_on(jobs, name, via)

  claim every other: Text {
    if needs(jobs, via, other) { depends_on(jobs, name, other) }
  } by {
    prove every chain: Chain {
      if chain.leads(jobs, name, via) { depends_on(jobs, name, other) }
    } by {
      prove Chain { names: chain.names + [other] }.leads(jobs, name, other)
    }
  }
}

proof fn dependencies_stay_within(jobs: Jobs, name: Str, found: Set<Text>) {
  require is_closed(jobs, name, found)

  claim every other: Text {
    if depends_on(jobs, name, other) { found.has(other) }
  } by {
    prove every chain: Chain {
      if chain.leads(jobs, name, other) { found.has(other) }
    } by {
      chain_stays_within(jobs, found, chain.names, chain.names.size - 1)
    }
  }
}

spec fn is_closed(jobs: Jobs, name: Str, found: Set<Text>) -> Bool {
  every from: Text, to: Text {
    if (from == name or found.has(from)) and needs(jobs, from, to) { found.has(to) }
  }
}

proof fn chain_stays_within(jobs: Jobs, found: Set<Text>, names: [Text], end: Int) {
  require 1 <= end < names.size and is_closed(jobs, names[0], found)
  require every i in 1..names.size { needs(jobs, names[i - 1], names[i]) }

  claim found.has(names[end])

  if end > 1 { chain_stays_within(jobs, found, names, end - 1) }
}

pub proof fn dependencies_are_transitive(jobs: Jobs, name: Text, via: Text) {
  require depends_on(jobs, name, via)

  claim every other: Text {
    if depends_on(jobs, via, other) { depends_on(jobs, name, other) }
  } by {
    prove every chain: Chain {
      if chain.leads(jobs, via, other) { depends_on(jobs, name, other) }
    } by {
      dependencies_follow_chain(jobs, name, chain.names, chain.names.size - 1)
    }
  }
}

proof fn dependencies_follow_chain(jobs: Jobs, name: Text, names: [Text], end: Int) {
  require 0 <= end < names.size and depends_on(jobs, name, names[0])
  require every i in 1..names.size { needs(jobs, names[i - 1], names[i]) }

  claim depends_on(jobs, name, names[end])

  if end > 0 {
    dependencies_follow_chain(jobs, name, names, end - 1)
    dependencies_extend(jobs, name, names[end - 1])
  }
}

// `after` has no direct dependency that `before` lacks, except perhaps that `from` needs `to`.
pub spec fn adds_at_most(before: Jobs, after: Jobs, from: Text, to: Text) -> Bool {
  every name: Text, other: Text {
    if needs(after, name, other) { needs(before, name, other) or (name == from and other == to) }
  }
}

spec fn reaches(jobs: Jobs, name: Text, other: Text) -> Bool {
  name == other or depends_on(jobs, name, other)
}

proof fn new_chain_uses_new_link(
  before: Jobs,
  after: Jobs,
  from: Text,
  to: Text,
  names: [Text],
  end: Int,
) {
  require 1 <= end < names.size and adds_at_most(before, after, from, to)
  require every i in 1..names.size { needs(after, names[i - 1], names[i]) }

  claim depends_on(before, names[0], names[end])
    or (needs(after, from, to)
      and reaches(before, names[0], from)
      and reaches(before, to, names[end]))

  spec via = names[end - 1]
  if end > 1 {
    new_chain_uses_new_link(before, after, from, to, names, end - 1)
  }

  direct_needs_are_dependencies(before, via)
  if depends_on(before, names[0], via) { dependencies_extend(before, names[0], via) }
  if depends_on(before, to, via) { dependencies_extend(before, to, via) }
}

pub proof fn no_cycle_appears(before: Jobs, after: Jobs, from: Text, to: Text) {
  require adds_at_most(before, after, from, to)
  require every name: Text { not depends_on(before, name, name) }
  require if needs(after, from, to) { from != to and not depends_on(before, to, from) }

  claim every name: Text { not depends_on(after, name, name) } by {
    prove every chain: Chain {
      if chain.leads(after, name, name) { false }
    } by {
      new_chain_uses_new_link(before, after, from, to, chain.names, chain.names.size - 1)
      if depends_on(before, to, name) { dependencies_are_transitive(before, to, name) }
    }
  }
}

pub proof fn all_before_a_ready_job_are_finished(jobs: Jobs, name: Text) {
  require are_in_order(jobs)
  require every other: Text {
    if needs(jobs, name, other) { is_finished(jobs, other) }
  }

  claim every other: Text {
    if depends_on(jobs, name, other) { is_finished(jobs, other) }
  } by {
    prove every chain: Chain {
      if chain.leads(jobs, name, other) { is_finished(jobs, other) }
    } by {
      chain_is_finished(jobs, chain.names, chain.names.size - 1)
    }
  }
}

proof fn chain_is_finished(jobs: Jobs, names: [Text], end: Int) {
  require 1 <= end < names.size and are_in_order(jobs) and is_finished(jobs, names[1])
  require every i in 1..names.size { needs(jobs, names[i - 1], names[i]) }

  claim is_finished(jobs, names[end])

  if end > 1 { chain_is_finished(jobs, names, end - 1) }
}
