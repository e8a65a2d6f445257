// Whether a job may go ahead, given its own approvals and those of the jobs that it depends on.
import ./job { Gap, Job }

pub type Jobs = Map<Text, Job>

// Why a job may not go ahead.
pub type Hold =
  | own(Gap)
  | prerequisite(Text)  // It depends on this job, whose own approvals fall short.

// Every job that `name` depends on, directly or through others, nearest first.
pub fn prerequisites(jobs: Jobs, name: Str) -> Set<Text> {
  claim result.has_all(jobs[name].needs)
  claim every found in result { result.has_all(jobs[found].needs) }

  var found = copy jobs[name].needs, visited = 0
  while visited < found.size {
    invariant found.has_all(jobs[name].needs)
    invariant every i in 0..visited { found.has_all(jobs[found.key_at(i)].needs) }

    found.add_all(jobs[found.key_at(visited)].needs)
    visited += 1
  }

  found
}

pub spec fn is_covered(jobs: Jobs, name: Str) -> Bool {
  jobs.get(name) is some(job) and (job.is_done or job.gap() is none)
}

// Returns none if parts may be ordered and work done for the job.
pub fn hold_on(jobs: Jobs, name: Str) -> Hold? {
  claim (result is none)
    == (jobs[name].gap() is none
      and every other in prerequisites(jobs, name) { is_covered(jobs, other) })

  if jobs[name].gap() is some(gap) { return :own(gap) }
  for other in prerequisites(jobs, name) {
    if not jobs[other].is_done and jobs[other].gap() is not none { return :prerequisite(other) }
  }

  none
}

// The jobs that have to be done before this one can be finished. It may be started meanwhile.
pub fn waits_for(jobs: Jobs, name: Str) -> List<Text> {
  jobs[name].needs.keys().filter(other => not jobs[other].is_done)
}
