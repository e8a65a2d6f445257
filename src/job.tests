import ./helpers { usual_terms }

fn job_of(estimate: Amount) -> Job { Job.new(estimate, usual_terms()) }

test "a job starts only when the caps cover its estimate" {
  var job = job_of(1000)
  expect job.gap() == :unapproved
  job.approve(:insurer, 950)
  expect job.gap() == :short(50)
  job.approve(:owner, 50)
  expect job.gap() is none
}

test "a free job still needs an approval" {
  var job = job_of(0)
  expect job.gap() == :unapproved
  job.approve(:owner, 0)
  expect job.gap() is none
}

test "once a job has started, the tolerance covers a higher estimate" {
  var job = job_of(1000)
  job.approve(:owner, 1000)
  expect job.bill(300) == 0
  job.revise(1100, Terms {})
  expect job.gap() is none
  job.revise(1100.01, Terms {})
  expect job.gap() == :short(100.01)
}

test "an overrun is billed to the cent of the tolerance, and then the job stops" {
  var job = job_of(1000)
  job.approve(:owner, 1000)
  expect job.bill(1099.99) == 0
  expect job.gap() is none
  expect job.bill(0.02) == 0.01
  expect job.owed_by(:owner) == 1100 and job.unbilled == 0.01
  expect job.gap() == :used_up
}

test "the insurer pays first, and every cap is used before any tolerance" {
  var job = job_of(1000)
  job.approve(:owner, 200)
  job.approve(:rental, 300)
  job.approve(:insurer, 500)
  expect job.bill(900) == 0
  expect Party.all.map(party => job.owed_by(party)) == [500, 300, 100]
  expect job.bill(160) == 0
  expect Party.all.map(party => job.owed_by(party)) == [550, 310, 200]
}

test "another party can take over a job after a withdrawal" {
  var job = job_of(1000)
  job.approve(:insurer, 1000)
  expect job.bill(400) == 0
  job.withdraw(:insurer)
  expect job.gap() == :unapproved
  job.approve(:owner, 600)
  expect job.gap() is none
  expect job.bill(600) == 0
  expect job.owed_by(:insurer) == 400 and job.owed_by(:owner) == 600
}

test "a later approval doesn't pay for a cost that the garage carried" {
  var job = job_of(1000)
  job.carry(250)
  job.approve(:owner, 1000)
  expect job.bill(750) == 0
  expect job.owed_by(:owner) == 750 and job.unbilled == 250
}

test "an accepted cost uses up the cap, but doesn't make the tolerance count" {
  var job = job_of(1000)
  job.carry(200)
  job.accept(:owner, 200)
  job.approve(:owner, 950)
  expect job.gap() == :short(50)
}

test "an overrun whose cap has all gone on accepted costs doesn't start on the tolerance" {
  var job = job_of(100)
  job.carry(200)
  job.accept(:owner, 200)
  job.approve(:owner, 200)
  expect job.gap() == :used_up
  job.approve(:owner, 200.01)
  expect job.gap() is none
}

test "a cost can be accepted past the cap and its tolerance" {
  var job = job_of(100)
  job.approve(:owner, 100)
  expect job.bill(500) == 390
  job.accept(:owner, 390)
  expect job.owed_by(:owner) == 500 and job.room(:tolerance) == 0
}
