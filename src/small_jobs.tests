// The term for small jobs, which gives the customer a cap without a call.
import server/scenarios { CommandResult, run_command }
import ./helpers { bills_of, report_after, section_of }
import ./logbook { BadLine }
import ./main { with_tool }

const small_jobs = "small jobs up to 150"

test "a small finding doesn't stop the job that depends on it" {
  events: List<Text> = [
    "estimate rad 1800",
    "approve owner rad 1800",
    "finding hose 38",
    "depends rad on hose",
    "parts hose 38",
  ]

  report = report_after(events, "{small_jobs}\ntolerance owner 10%")
  expect section_of(report, "Jobs") == [
    "rad ($0.00 spent of $1,800.00): GO AHEAD for up to $1,980.00 more, but finish hose first",
    "hose ($38.00 spent of $38.00): GO AHEAD for up to $127.00 more",
  ]
  expect section_of(report, "Calls to make").is_empty()
  expect section_of(report, "Bills")[2..] == [
    "owner owes $38.00",
    "rad: $0.00 (cap $1,800.00, $1,980.00 with tolerance)",
    "hose: $38.00 (small-job cap $150.00, $165.00 with tolerance)",
  ]

  unsigned = report_after(events, "tolerance owner 10%")
  expect section_of(unsigned, "Jobs") == [
    "rad ($0.00 spent of $1,800.00): STOP, depends on hose, which is stopped",
    "hose ($38.00 spent of $38.00): STOP, no approval in force",
  ]
  expect section_of(unsigned, "Bills").last() == "the garage carries $38.00"
}

test "each job up to the limit has the whole limit as its cap, which isn't a call that got through" {
  events: List<Text> = ["missed owner", "estimate a 150", "estimate b 0", "estimate c 150.01"]
  report = report_after(events, small_jobs)
  expect section_of(report, "Jobs") == [
    "a ($0.00 spent of $150.00): GO AHEAD for up to $150.00 more",
    "b ($0.00 spent of $0.00): GO AHEAD for up to $150.00 more",
    "c ($0.00 spent of $150.01): STOP, no approval in force",
  ]
  expect section_of(report, "Calls to make") == ["owner (1 missed call)", "ask them to approve c"]
}

test "a revision goes by its estimate, and not by what's been spent" {
  report = report_after(["estimate a 400", "parts a 300", "revise a 140"], small_jobs)
  expect section_of(report, "Jobs")
    == ["a ($300.00 spent of $140.00): GO AHEAD for up to $150.00 more"]
  expect section_of(report, "Bills")[2..]
    == ["owner owes $0.00", "a: $0.00 (small-job cap $150.00)", "the garage carries $300.00"]
}

test "a small-job cap pays for nothing earlier, and a call back stays due" {
  report =
    report_after(["estimate a 400", "parts a 60", "unclear owner a", "revise a 140"], small_jobs)
  expect section_of(report, "Jobs")
    == ["a ($60.00 spent of $140.00): GO AHEAD for up to $150.00 more"]
  expect section_of(report, "Bills")[2..]
    == ["owner owes $0.00", "a: $0.00 (small-job cap $150.00)", "the garage carries $60.00"]
  expect section_of(report, "Calls to make")
    == ["owner", "confirm their answer on a, which wasn't clear"]
}

test "a small-job cap stays when the estimate rises, until an approval replaces it" {
  events: List<Text> = ["finding a 100", "work a 100", "revise a 400"]
  report = report_after(events, small_jobs)
  expect section_of(report, "Jobs")
    == ["a ($100.00 spent of $400.00): STOP, approvals are $250.00 short"]
  expect section_of(report, "Bills").last() == "a: $100.00 (small-job cap $150.00)"
  expect section_of(report, "Calls to make")
    == ["owner", "ask for $250.00 more on a, for a cap of $400.00 in all"]

  (answer, grounds) = each(
    ("approve owner a 400", "cap $400.00"),
    ("approve owner a 150", "cap $150.00"),
    ("approve owner a 50", "cap $50.00, lowered from $150.00"),
    ("withdraw owner a", "$100.00 authorized before the withdrawal"),
  )

  expect section_of(report_after(events + [answer], small_jobs), "Bills").last()
    == "a: $100.00 ({grounds})"
}

test "a small revision leaves a cap that's in force as it is" {
  (cap, status) =
    each((80, "STOP, approvals are $40.00 short"), (400, "GO AHEAD for up to $400.00 more"))
  report = report_after(["estimate a 400", "approve owner a {cap}", "revise a 120"], small_jobs)
  expect section_of(report, "Jobs") == ["a ($0.00 spent of $120.00): {status}"]
  expect section_of(report, "Bills").last() == "a: $0.00 (cap ${cap}.00)"
}

test "a small-job cap is the customer's, and takes its turn on a shared job" {
  terms = "{small_jobs}\ncustomer rental"
  events: List<Text> = ["estimate a 120", "refer a to insurer"]
  report = report_after(events, terms)
  expect section_of(report, "Jobs")
    == ["a ($0.00 spent of $120.00): GO AHEAD for up to $150.00 more"]
  expect section_of(report, "Calls to make").is_empty()
  expect section_of(report_after(events + ["approve insurer a 100", "work a 300"], terms), "Bills")
    == [
      "insurer owes $100.00",
      "a: $100.00 (cap $100.00)",
      "rental owes $150.00",
      "a: $150.00 (small-job cap $150.00)",
      "owner owes $0.00",
      "the garage carries $50.00",
    ]
}

test "a small-job cap doesn't pay last, and a move puts the bill right" {
  terms = "{small_jobs}\ncustomer rental"
  grown: List<Text> = ["finding a 100", "revise a 2000", "refer a to owner"]
  expect section_of(report_after(grown, terms), "Calls to make")
    == ["owner", "ask for $2,000.00 more on a, for a cap of $2,000.00 in all"]

  repaired = grown + ["approve owner a 2000", "work a 2000"]
  expect section_of(report_after(repaired, terms), "Bills")[1..] == [
    "rental owes $150.00",
    "a: $150.00 (small-job cap $150.00)",
    "owner owes $1,850.00",
    "a: $1,850.00 (cap $2,000.00)",
  ]

  moved = report_after(repaired + ["move a 150 from rental to owner"], terms)
  expect section_of(moved, "Bills")[1..] == [
    "rental owes $0.00",
    "a: $0.00 (small-job cap $150.00)",
    "owner owes $2,000.00",
    "a: $2,000.00 (cap $2,000.00)",
  ]
}

test "a move can put earlier work on a small-job cap" {
  insured: List<Text> = ["estimate a 400", "approve insurer a 400", "work a 140", "revise a 140"]
  report = report_after(insured + ["move a 140 from insurer to owner"], small_jobs)
  expect section_of(report, "Bills").last() == "a: $140.00 (small-job cap $150.00)"
}

test "a small finding holds the vehicle, and so ends its storage" with scenarios {
  log = """
    {small_jobs}
    storage 45 a day
    2027-01-04 08:00 told owner
    2027-01-06 09:00 finding wiper 30
    """

  with_tool(() => {
    report = run_command(`--until "2027-01-10 08:00"`, input: log).stdout
    expect section_of(report, "Vehicle")
      == ["can't leave until the approved work is done or withdrawn"]
    expect section_of(report, "Storage")[0]
      == "may be charged from 2027-01-04 08:00 until 2027-01-06 09:00 (told at 2027-01-04 08:00)"
    expect section_of(report, "Bills")[2] == "owner owes $90.00"
  })
}

test "a small finding ends storage, even if the next line stops it" {
  log = """
    {small_jobs}
    storage 45 a day
    2027-01-04 08:00 estimate rad 1800
    2027-01-04 08:00 decline owner rad
    2027-01-04 08:00 told owner
    2027-01-06 08:00 finding hose 38
    2027-01-06 08:00 depends hose on rad
    """

  expect bills_of(log, "2027-01-20 08:00").last() == "storage fee: $90.00 (2 days at $45.00)"
}

test "a small finding goes ahead and is billed, despite a refused repair and an unclear call" {
  events: List<Text> = [
    "estimate rad 1800",
    "finding hose 38",
    "depends rad on hose",
    "decline owner rad",
    "unclear owner hose",
  ]

  report = report_after(events, small_jobs)
  expect section_of(report, "Jobs")[1]
    == "hose ($0.00 spent of $38.00): GO AHEAD for up to $150.00 more"
  expect section_of(report, "Vehicle")
    == ["can't leave until the approved work is done or withdrawn"]
  expect section_of(report, "Calls to make")
    == ["owner", "confirm their answer on hose, which wasn't clear"]

  finished = report_after(events + ["work hose 38", "done hose"], small_jobs)
  expect section_of(finished, "Bills")[2] == "owner owes $38.00"
  expect section_of(finished, "Calls to make") == ["owner", "tell them to collect the vehicle"]
}

test "a customer who said no isn't billed for a job that becomes small, and is asked again" {
  no = each("decline owner a", "withdraw owner a")
  report = report_after(["estimate a 400", no, "revise a 140", "work a 140"], small_jobs)
  expect section_of(report, "Jobs") == ["a ($140.00 spent of $140.00): STOP, no approval in force"]
  expect section_of(report, "Bills")[2..] == ["owner owes $0.00", "the garage carries $140.00"]
  expect section_of(report, "Calls to make") == ["owner", "ask them to approve a"]
}

test "a small revision doesn't undo a no, but a new approval does" {
  earlier: List<Text> = each(
    ["estimate a 400"],
    ["estimate a 100"],
    ["estimate a 400", "approve owner a 400"],
    ["estimate a 400", "approve owner a 0"],
  )

  // None of these is a yes from the customer, though each changes their last reply.
  between: List<Text> = each(
    [],
    ["unclear owner a"],
    ["refer a to owner"],
    ["approve insurer a 0", "withdraw insurer a"],
  )

  events = earlier + ["withdraw owner a"] + between + ["revise a 90", "work a 20"]
  report = report_after(events, small_jobs)
  expect section_of(report, "Jobs") == ["a ($20.00 spent of $90.00): STOP, no approval in force"]
  expect section_of(report, "Bills")[2..] == ["owner owes $0.00", "the garage carries $20.00"]
  expect section_of(report_after(events + ["approve owner a 80"], small_jobs), "Jobs")
    == ["a ($20.00 spent of $90.00): GO AHEAD for up to $80.00 more"]
}

test "a small revision sets aside no answer" {
  answered: List<Text> = ["estimate a 400", "approve insurer a 50", "withdraw owner a"]
  report = report_after(answered + ["revise a 140", "revise a 400"], small_jobs)
  expect section_of(report, "Jobs")
    == ["a ($0.00 spent of $400.00): STOP, approvals are $350.00 short"]
  expect section_of(report, "Calls to make") == ["owner", "tell them to collect the vehicle"]
}

test "the customer's no stands after another no, though the job has been small since" {
  resized: List<Text> = ["revise a 140", "revise a 400"]
  refusal: List<Text> = ["withdraw insurer a"]
  later = each(resized + refusal, refusal + resized)
  report = report_after(["estimate a 400", "withdraw owner a"] + later, small_jobs)
  expect section_of(report, "Jobs") == ["a ($0.00 spent of $400.00): STOP, no approval in force"]
  expect section_of(report, "Calls to make") == ["owner", "tell them to collect the vehicle"]
}

test "another party's no, or an unclear call, doesn't stop the small-jobs term" {
  calls: List<Text> = each(
    ["decline insurer a"],
    ["approve insurer a 400", "withdraw insurer a"],
    ["unclear owner a"],
  )

  events = ["estimate a 400"] + calls + ["revise a 140"]
  expect section_of(report_after(events, small_jobs), "Jobs")
    == ["a ($0.00 spent of $140.00): GO AHEAD for up to $150.00 more"]
  expect section_of(report_after(events + ["work a 140"], small_jobs), "Bills").last()
    == "a: $140.00 (small-job cap $150.00)"
}

test "a cost moves to a customer who said no only once they approve" {
  events: List<Text> = [
    "estimate a 400",
    "decline owner a",
    "approve insurer a 400",
    "work a 140",
    "revise a 140",
  ]

  move = "move a 140 from insurer to owner"
  expect report_after(events + [move], small_jobs) fails BadLine {
    number: 7,
    message: "the owner has no approval in force on a",
  }

  report = report_after(events + ["approve owner a 140", move], small_jobs)
  expect section_of(report, "Bills").last() == "a: $140.00 (cap $140.00)"
}

test "the insurer is asked for all of a small job that has grown" {
  events: List<Text> = ["finding a 100", "revise a 2000", "refer a to insurer"]
  report = report_after(events, small_jobs)
  expect section_of(report, "Jobs")
    == ["a ($0.00 spent of $2,000.00): STOP, approvals are $1,850.00 short"]
  expect section_of(report, "Calls to make")
    == ["insurer", "ask for $2,000.00 more on a, for a cap of $2,000.00 in all"]

  repaired = report_after(events + ["approve insurer a 2000", "work a 2000"], small_jobs)
  expect section_of(repaired, "Bills") == [
    "insurer owes $2,000.00",
    "a: $2,000.00 (cap $2,000.00)",
    "rental owes $0.00",
    "owner owes $0.00",
    "a: $0.00 (small-job cap $150.00)",
  ]
}

test "only another party's call leaves out what's left of a cap, and only a small-job cap" {
  begun: List<Text> = ["finding a 100", "parts a 60"]
  grown: List<Text> = ["revise a 2000", "refer a to insurer"]
  (events, party, sum, total) = each(
    (begun + grown, "insurer", "$1,940.00", "$1,940.00"),
    (begun + grown + ["decline insurer a"], "owner", "$1,850.00", "$2,000.00"),
    (begun + ["approve owner a 150"] + grown, "insurer", "$1,850.00", "$1,850.00"),
    (begun + ["parts a 100"] + grown, "insurer", "$1,840.00", "$1,840.00"),
    (begun + ["approve insurer a 500"] + grown, "insurer", "$1,440.00", "$1,940.00"),
  )

  expect section_of(report_after(events, "{small_jobs}\ntolerance owner 10%"), "Calls to make")
    == [party, "ask for {sum} more on a, for a cap of {total} in all"]
}

test "a limit for small jobs that's repeated or miswritten is refused" with scenarios {
  (terms, why) = each(
    ("{small_jobs}\nsmall jobs up to 200", "line 2: small jobs is set twice"),
    ("small jobs 150", `line 1: expected small jobs up to AMOUNT, but found "small jobs 150"`),
    ("small jobs up to 150.001", `line 1: expected an amount such as 1250.50, but found "150.001"`),
  )

  with_tool(() => {
    expect run_command("", input: terms)
      == CommandResult { exit_code: 1, stderr: "repairs: {why}\n" }
  })
}
