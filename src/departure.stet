// Whether the vehicle can leave, and how.
import ./permission { Jobs, waits_for }

pub type Departure =
  | not_yet  // Approved work is still to be done.
  | by_tow
  | driven
  | collected(at: Moment)

// A job that's refused or still unanswered doesn't hold the vehicle, though it may mean a tow.
pub fn departure_after(jobs: Jobs) -> Departure {
  claim result is not :collected(_)
  claim if result is :driven {
    every _, job in jobs { not job.is_apart and (job.is_done or not job.is_unsafe) }
  }

  // If any job may go ahead, so may one that waits for no other, so chains needn't be followed.
  if jobs.any(
    (name, job) => not job.is_done and job.gap() is none and waits_for(jobs, name).is_empty()
  ) {
    return :not_yet
  }

  if jobs.any((_, job) => job.prevents_driving()) { :by_tow } else { :driven }
}
