// What the report says when a job costs more than was approved.
import ./helpers { report_after, section_of }

const revise_it = "STOP, caps are used up: revise the estimate if there's more to do"

test "an overrun that's accepted, and added to the cap too, is billed once" {
  overrun: List<Text> = ["estimate a 1000", "approve owner a 1000", "work a 1250"]
  answers: List<Text> = ["accept owner a 150", "approve owner a 1250"]
  events = overrun + each(answers, answers.reversed())
  expect section_of(report_after(events, "tolerance owner 10%"), "Jobs")
    == ["a ($1,250.00 spent of $1,000.00): GO AHEAD for up to $125.00 more"]
  expect section_of(report_after(events + ["work a 400"], "tolerance owner 10%"), "Bills") == [
    "insurer owes $0.00",
    "rental owes $0.00",
    "owner owes $1,375.00",
    "a: $1,375.00 (cap $1,250.00, $1,375.00 with tolerance, $150.00 accepted afterwards)",
    "the garage carries $275.00",
  ]
}

test "after a yes to an overrun, the next step is the mechanic's" {
  overrun: List<Text> = ["estimate a 100", "approve owner a 100", "work a 150"]
  asked = report_after(overrun)
  expect section_of(asked, "Jobs") == ["a ($150.00 spent of $100.00): {revise_it}"]
  expect section_of(asked, "Calls to make") == ["owner", "ask for more on a, which has overrun"]
  expect section_of(asked, "Spent without authority")
    == ["2027-01-04 08:00 a, $50.00: caps and tolerances are used up"]

  agreed = overrun + ["accept owner a 50", "approve owner a 150"]
  report = report_after(agreed)
  expect section_of(report, "Jobs") == section_of(asked, "Jobs")
  expect section_of(report, "Calls to make").is_empty()
  expect section_of(report, "Vehicle") == ["can leave by tow only: a is in pieces"]
  expect section_of(report_after(agreed + ["revise a 200"]), "Calls to make")
    == ["owner", "ask for $50.00 more on a, for a cap of $200.00 in all"]
  expect section_of(report_after(agreed + [each("done a", "withdraw owner a")]), "Calls to make")
    == ["owner", "tell them to collect the vehicle"]
  expect section_of(report_after(agreed + ["told owner"]), "Storage")
    == ["may be charged from 2027-01-04 08:00 (told at 2027-01-04 08:00)"]
}

test "a customer who only repeats her cap on an overrun isn't told to collect until she withdraws" {
  events: List<Text> = [
    "estimate a 100",
    "approve owner a 100",
    "work a 150",
    "approve owner a 100",
  ]
  report = report_after(events)
  expect section_of(report, "Calls to make").is_empty()
  expect section_of(report, "Bills")[2..]
    == ["owner owes $100.00", "a: $100.00 (cap $100.00)", "the garage carries $50.00"]
  expect section_of(report_after(events + ["withdraw owner a"]), "Calls to make")
    == ["owner", "tell them to collect the vehicle"]
}

test "a customer with no approval on a job that has overrun is still told to collect" {
  report = report_after([
    "estimate a 100",
    "approve insurer a 100",
    "work a 150",
    "approve insurer a 100",
    "decline owner a",
  ])

  expect section_of(report, "Jobs") == ["a ($150.00 spent of $100.00): {revise_it}"]
  expect section_of(report, "Calls to make") == ["owner", "tell them to collect the vehicle"]
}

test "accepting a cost can leave a job short, and then the party is asked again" {
  events: List<Text> = [
    "estimate a 1000",
    "approve owner a 1000",
    "work a 1200",
    "revise a 1500",
    "approve owner a 1300",
  ]

  expect section_of(report_after(events), "Jobs")
    == ["a ($1,200.00 spent of $1,500.00): GO AHEAD for up to $300.00 more"]

  report = report_after(events + ["accept owner a 200"])
  expect section_of(report, "Bills").has("owner owes $1,200.00")
  expect section_of(report, "Jobs")
    == ["a ($1,200.00 spent of $1,500.00): STOP, approvals are $200.00 short"]
  expect section_of(report, "Calls to make")
    == ["owner", "ask for $200.00 more on a, for a cap of $1,500.00 in all"]
}

test "a shortfall is what the caps lack, though the tolerance can restart the job" {
  events: List<Text> = ["estimate a 1000", "approve owner a 1000", "parts a 400", "revise a 1300"]
  report = report_after(events, "tolerance owner 10%")
  expect section_of(report, "Jobs")
    == ["a ($400.00 spent of $1,300.00): STOP, approvals are $300.00 short"]
  expect section_of(report, "Calls to make")
    == ["owner", "ask for $300.00 more on a, for a cap of $1,300.00 in all"]
  expect section_of(report_after(events + ["approve owner a 1200"], "tolerance owner 10%"), "Jobs")
    == ["a ($400.00 spent of $1,300.00): GO AHEAD for up to $920.00 more"]
  expect section_of(
    report_after(events + ["work a 10"], "tolerance owner 10%"),
    "Spent without authority",
  ) == ["2027-01-04 08:00 a, $10.00: approvals are $300.00 short"]
}

test "the garage carries all that's spent on a job that's $1 short, which then restarts" {
  report = report_after([
    "estimate a 1000",
    "approve owner a 1000",
    "parts a 400",
    "revise a 1001",
    "work a 300",
  ])

  expect section_of(report, "Jobs")
    == ["a ($700.00 spent of $1,001.00): GO AHEAD for up to $600.00 more"]
  expect section_of(report, "Calls to make").is_empty()
  expect section_of(report, "Bills")[2] == "owner owes $400.00"
  expect section_of(report, "Spent without authority")
    == ["2027-01-04 08:00 a, $300.00: approvals are $1.00 short"]
}

test "the total in a call covers what was billed to the tolerance" {
  report = report_after(
    ["estimate a 1000", "approve owner a 1000", "work a 1050", "revise a 1300"],
    "tolerance owner 10%",
  )

  expect section_of(report, "Bills").has("owner owes $1,050.00")
  expect section_of(report, "Calls to make")
    == ["owner", "ask for $250.00 more on a, for a cap of $1,300.00 in all"]
}
