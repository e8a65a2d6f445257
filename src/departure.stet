// Whether the vehicle can leave, and how.
import ./permission { Jobs, is_finished, needs, waits_for }

pub type Departure =
  | not_yet  // Approved work is still to be done.
  | by_tow
  | driven
  | collected(at: Moment)

// The job is approved, and nothing has to be done before it.
pub spec fn is_ready(jobs: Jobs, name: Str) -> Bool {
  jobs.get(name) is some(job) and not job.is_done and job.is_funded() and every other: Text {
    if needs(jobs, name, other) { is_finished(jobs, other) }
  }
}

pub spec fn way_out(jobs: Jobs, collected_at: Moment?) -> Departure {
  opaque
  if collected_at is some(at) { return :collected(at) }
  if any name, _ in jobs { is_ready(jobs, name) } { return :not_yet }
  if any _, job in jobs { job.is_apart or (job.is_unsafe and not job.is_done) } { return :by_tow }
  :driven
}

// A job that's refused or still unanswered doesn't hold the vehicle, though it may mean a tow.
pub fn departure_after(jobs: Jobs) -> Departure {
  claim result == way_out(jobs, none)

  // If any job may go ahead, so may one that waits for no other, so chains needn't be followed.
  if jobs.any(
    (name, job) => not job.is_done and job.gap() is none and waits_for(jobs, name).is_empty()
  ) {
    return :not_yet
  }

  if jobs.any((_, job) => job.prevents_driving()) { :by_tow } else { :driven }
}
