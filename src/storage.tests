import ./calls { Call }
import ./events { Entry, Event }
import ./helpers { after, bills_of, hour, log_of, section_of }
import ./main { report_on }
import ./repairs { replay }
import ./terms { Terms }

// These take hours 0 to 2, and leave the vehicle ready to drive away.
fn repaired() -> List<Event> {
  [:estimate("tyre", 200), :approve(:owner, "tyre", 200), :done("tyre")]
}

fn periods_after(events: List<Event>) -> List<(Moment, Moment?)> {
  after(repaired() + events).storage.periods.map(period => (period.from, period.until))
}

test "storage begins a grace period after the first notice" {
  expect periods_after([]).is_empty()
  expect periods_after([:told(:owner)]) == [(hour(5), none)]
  expect periods_after([:told(:owner), :told(:owner)]) == [(hour(5), none)]
}

test "a missed call or a word with another party isn't a notice" {
  order = after(repaired() + [:missed(:owner), :told(:insurer)])
  expect order.storage.periods.is_empty()
  expect order.calls() == [Call { party: :owner, about: :collect }]
  expect after(repaired() + [:told(:owner)]).calls().is_empty()
}

test "the customer needn't be the owner" {
  log = [Entry { at: hour(0), event: :told(:owner) }, Entry { at: hour(1), event: :told(:rental) }]
  expect replay(Terms { customer: :rental }, log).storage.periods
    == [Period { told_at: hour(1), from: hour(1), until: none }]
}

test "a notice that's given while work is going ahead doesn't count" {
  expect periods_after([
    :estimate("belt", 90),
    :approve(:owner, "belt", 90),
    :told(:owner),
    :done("belt"),
  ]).is_empty()
}

test "storage ends when the vehicle is collected" {
  expect periods_after([:told(:owner), :missed(:owner), :collected]).is_empty()
  expect periods_after([:told(:owner), :missed(:owner), :missed(:owner), :collected, :told(:owner)])
    == [(hour(5), hour(6))]
}

test "newly approved work ends storage, and it takes a new notice to start it again" {
  resumed: List<Event> = [
    :told(:owner),
    :estimate("belt", 90),
    :missed(:owner),
    :approve(:owner, "belt", 90),
    :done("belt"),
  ]

  expect periods_after(resumed) == [(hour(5), hour(6))]
  expect periods_after(resumed + [:told(:owner)]) == [(hour(5), hour(6)), (hour(10), none)]
}

test "a notice lapses if the vehicle turns out to need a tow, or is worked on" {
  expect periods_after([:estimate("hub", 90), :told(:owner), :unsafe("hub")]).is_empty()
  expect periods_after([:estimate("hub", 90), :unsafe("hub"), :told(:owner)]) == [(hour(7), none)]
  expect periods_after([:estimate("hub", 90), :unsafe("hub"), :told(:owner), :work("hub", 5)])
    .is_empty()
}

test "storage is billed to the customer by the whole days of each period, up to the ceiling" {
  log = """
    customer rental
    storage 40 a day up to 200
    2027-01-04 08:00 estimate a 100
    2027-01-04 08:00 decline rental a
    2027-01-04 08:00 told rental
    2027-01-05 20:00 approve rental a 100
    2027-01-05 20:00 work a 100
    2027-01-05 20:00 done a
    2027-01-06 08:00 told owner
    2027-01-07 08:00 told rental
    """

  (until, owed, fee) = each(
    ("", "$140.00", "$40.00 (1 day at $40.00)"),
    ("2027-01-09 20:00", "$220.00", "$120.00 (3 days at $40.00)"),
    ("2027-01-11 08:00", "$300.00", "$200.00 (5 days at $40.00)"),
    ("2027-01-12 08:00", "$300.00", "$200.00 (6 days at $40.00, limited to $200.00)"),
  )

  expect bills_of(log, until) == [
    "insurer owes $0.00",
    "rental owes {owed}",
    "a: $100.00 (cap $100.00)",
    "storage fee: {fee}",
    "owner owes $0.00",
  ]
}

test "a storage fee needs a term and a whole day, but not a rate above zero" {
  told = "2027-01-04 08:00 told owner"
  expect bills_of(told, "2027-02-01 08:00").last() == "owner owes $0.00"
  expect bills_of("storage 45 a day\n{told}", "2027-01-05 07:59").last() == "owner owes $0.00"
  expect bills_of("grace 9d\nstorage 45 a day\n{told}").last() == "owner owes $0.00"
  expect bills_of("storage 0 a day\n{told}", "2027-01-05 08:00").last()
    == "storage fee: $0.00 (1 day at $0.00)"
}

test "a notice that's logged one line before the last job is done starts no storage" {
  worked: List<Text> = ["estimate a 900", "approve owner a 900", "work a 900"]
  collected = "2027-01-20 08:00 collected"
  early = "storage 45 a day\n{log_of(worked + ["told owner", "done a"])}{collected}"
  expect section_of(report_on(early, none), "Storage") == ["none may be charged"]
  expect bills_of(early)[2..] == ["owner owes $900.00", "a: $900.00 (cap $900.00)"]

  in_time = "storage 45 a day\n{log_of(worked + ["done a", "told owner"])}{collected}"
  expect bills_of(in_time)[2..] == [
    "owner owes $1,620.00",
    "a: $900.00 (cap $900.00)",
    "storage fee: $720.00 (16 days at $45.00)",
  ]
}

test "the largest storage rate is limited to the largest amount" {
  log = "storage 1000000000000000 a day\n2027-01-04 08:00 told owner"
  most = "$1,000,000,000,000,000.00"
  (until, days) = each(("2027-12-31 08:00", "361"), ("9999-12-31 23:59", "2,912,074"))
  expect bills_of(log, until)[2..]
    == ["owner owes {most}", "storage fee: {most} ({days} days at {most}, limited to {most})"]
}
