// Why a search from a job finds just the jobs that a chain leads to.
part of permission

proof fn direct_needs_are_dependencies(jobs: Jobs, name: Str) {
  claim every other: Text {
    if needs(jobs, name, other) { depends_on(jobs, name, other) }
  } by {
    prove Chain { names: [name, other] }.leads(jobs, name, other)
  }
}

proof fn dependencies_extend(jobs: Jobs, name: Str, via: Str) {
  require depends_on(jobs, name, via)

  claim every other: Text {
    if needs(jobs, via, other) { depends_on(jobs, name, other) }
  } by {
    prove every chain: Chain {
      if chain.leads(jobs, name, via) { depends_on(jobs, name, other) }
    } by {
      prove Chain { names: chain.names + [other] }.leads(jobs, name, other)
    }
  }
}

proof fn dependencies_stay_within(jobs: Jobs, name: Str, found: Set<Text>) {
  require is_closed(jobs, name, found)

  claim every other: Text {
    if depends_on(jobs, name, other) { found.has(other) }
  } by {
    prove every chain: Chain {
      if chain.leads(jobs, name, other) { found.has(other) }
    } by {
      chain_stays_within(jobs, found, chain.names, chain.names.size - 1)
    }
  }
}

spec fn is_closed(jobs: Jobs, name: Str, found: Set<Text>) -> Bool {
  every from: Text, to: Text {
    if (from == name or found.has(from)) and needs(jobs, from, to) { found.has(to) }
  }
}

proof fn chain_stays_within(jobs: Jobs, found: Set<Text>, names: [Text], end: Int) {
  require 1 <= end < names.size and is_closed(jobs, names[0], found)
  require every i in 1..names.size { needs(jobs, names[i - 1], names[i]) }

  claim found.has(names[end])

  if end > 1 { chain_stays_within(jobs, found, names, end - 1) }
  prove needs(jobs, names[end - 1], names[end])
}
