// Why what holds of a log still holds after one more entry.
part of repairs

proof fn storage_still_fits(before: RepairOrder, after: RepairOrder, log: [Entry], entry: Entry) {
  require promises.storage_fits(before, log)
  require promises.storage_follows(
    entry,
    after.terms.customer,
    before.way_out(),
    after.way_out(),
    before.storage,
    after.storage,
  )
  require after.as_of == entry.at and (before.as_of else entry.at) <= entry.at
  require after.collected_at
    == if entry.event is :collected { entry.at } else { before.collected_at }
  require if entry.event is :collected { before.collected_at is none }
  require if entry.event is :told(_) { after.way_out() == before.way_out() }

  claim promises.storage_fits(after, log + [entry])
}

proof fn jobs_stay_in_order(before: Jobs, after: Jobs, event: Event, spent: Int) {
  require are_in_order(before) and promises.fits_jobs(event, before, spent)
  require promises.facts_follow(event, before, after)
  require promises.dependencies_follow(event, before, after)

  claim are_in_order(after)

  if event is :depends(from, to) {
    permission.no_cycle_appears(before, after, from, to)
  } else {
    // The lemma allows for one new link, and this event adds none. So it's given a link that can't
    // exist, from a job to itself, and any name will do for that.
    spec any_job: Text = ""
    prove not needs(before, any_job, any_job) by {
      permission.direct_needs_are_dependencies(before, any_job)
    }

    permission.no_cycle_appears(before, after, any_job, any_job)
  }
}
