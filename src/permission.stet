// Whether a job may go ahead, given its own approvals and those of the jobs that it depends on.
part proofs/permission

import ./job { Gap, Job }

pub type Jobs = Map<Text, Job>

// Why a job may not go ahead.
pub type Hold =
  | own(Gap)
  | prerequisite(Text)  // It depends on this job, whose own approvals fall short.

pub spec fn needs(jobs: Jobs, name: Str, other: Str) -> Bool {
  jobs.get(name) is some(job) and job.needs.has(other)
}

// Two or more jobs, each of which needs the next.
pub spec data Chain { names: List<Text> }

pub spec fn Chain.leads(self, jobs: Jobs, from: Str, to: Str) -> Bool {
  @names.size > 1
    and @names[0] == from
    and @names[@names.size - 1] == to
    and every i in 1..@names.size { needs(jobs, @names[i - 1], @names[i]) }
}

pub spec fn depends_on(jobs: Jobs, name: Str, other: Str) -> Bool {
  opaque
  any chain: Chain { chain.leads(jobs, name, other) }
}

// No job depends on itself or on one that's unknown, and none is finished before one that it needs.
pub spec fn are_in_order(jobs: Jobs) -> Bool {
  opaque
  (every name: Text { not depends_on(jobs, name, name) }) and every name: Text, other: Text {
    if needs(jobs, name, other) {
      jobs.has(other) and (is_finished(jobs, other) or not is_finished(jobs, name))
    }
  }
}

// Every job that `name` depends on, directly or through others, nearest first.
pub fn prerequisites(jobs: Jobs, name: Str) -> Set<Text> {
  claim result.has_all(jobs[name].needs)
  claim every found in result { result.has_all(jobs[found].needs) }
  claim every other: Text { result.has(other) == depends_on(jobs, name, other) }

  proof direct_needs_are_dependencies(jobs, name)
  var found = copy jobs[name].needs, visited = 0
  while visited < found.size {
    invariant found.has_all(jobs[name].needs)
    invariant every i in 0..visited { found.has_all(jobs[found.key_at(i)].needs) }
    invariant every other in found { depends_on(jobs, name, other) }

    proof dependencies_extend(jobs, name, found.key_at(visited))
    found.add_all(jobs[found.key_at(visited)].needs)
    visited += 1
  }

  proof dependencies_stay_within(jobs, name, found)
  found
}

pub spec fn is_finished(jobs: Jobs, name: Str) -> Bool {
  jobs.get(name) is some(job) and job.is_done
}

pub spec fn is_covered(jobs: Jobs, name: Str) -> Bool {
  jobs.get(name) is some(job) and (job.is_done or job.is_funded())
}

pub spec fn is_permitted(jobs: Jobs, name: Str) -> Bool {
  jobs.get(name) is some(job) and job.is_funded() and every other: Text {
    if depends_on(jobs, name, other) { is_covered(jobs, other) }
  }
}

// Returns none if parts may be ordered and work done for the job.
pub fn hold_on(jobs: Jobs, name: Str) -> Hold? {
  claim (result is none) == is_permitted(jobs, name)
  claim if result is some(:own(gap)) { jobs[name].gap() == gap }
  claim if result is some(:prerequisite(other)) {
    depends_on(jobs, name, other) and not is_covered(jobs, other)
  }

  if jobs[name].gap() is some(gap) { return :own(gap) }
  for other in prerequisites(jobs, name) {
    if not jobs[other].is_done and jobs[other].gap() is not none { return :prerequisite(other) }
  }

  none
}

// The jobs that have to be done before this one can be finished. It may be started meanwhile.
pub fn waits_for(jobs: Jobs, name: Str) -> List<Text> {
  claim every other: Text {
    result.has(other) == (needs(jobs, name, other) and not is_finished(jobs, other))
  }

  jobs[name].needs.keys().filter(other => not jobs[other].is_done)
}
