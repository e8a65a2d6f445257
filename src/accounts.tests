// Each party's account in the report: its balance, deposits and refunds, and the costs that move.
import server/scenarios { CommandResult, run_command }
import ./helpers { bills_of, report_after, section_of }
import ./logbook { BadLine }
import ./main { with_tool }

// The insurer agrees to pay after the parts have been billed to the owner.
const late_insurer = """
  grace 48h
  storage 45 a day
  2027-01-04 08:00 estimate rad 1800
  2027-01-04 08:00 approve owner rad 1800
  2027-01-04 08:00 paid owner 1000
  2027-01-04 08:00 parts rad 1100
  2027-01-05 09:00 approve insurer rad 1500
  2027-01-06 10:00 work rad 700
  2027-01-06 10:00 done rad
  2027-01-06 10:00 told owner
  2027-01-11 16:00 collected

  """

test "a balance counts storage until the vehicle is collected, less a deposit" {
  expect bills_of(late_insurer, each("", "2027-02-01 00:00")) == [
    "insurer owes $700.00",
    "rad: $700.00 (cap $1,500.00)",
    "rental owes $0.00",
    "owner owes $235.00",
    "rad: $1,100.00 (cap $1,800.00)",
    "storage fee: $135.00 (3 days at $45.00)",
    "less paid: $1,000.00",
  ]
}

test "a day of storage is billed from the minute that it's complete" with scenarios {
  with_tool(() => {
    before = run_command(`--until "2027-01-09 09:59"`, input: late_insurer).stdout
    expect before.starts_with("As of 2027-01-09 09:59\n")
    expect section_of(before, "Bills")[3..]
      == ["owner owes $100.00", "rad: $1,100.00 (cap $1,800.00)", "less paid: $1,000.00"]
    expect run_command(`--until "2027-01-09 10:00"`, input: late_insurer).stdout.contains("""
        owner owes $145.00
          rad: $1,100.00 (cap $1,800.00)
          storage fee: $45.00 (1 day at $45.00)
          less paid: $1,000.00
      """)
  })
}

test "a deposit isn't an approval, or a call that got through" {
  report = report_after(["estimate a 500", "missed owner", "paid owner 500", "parts a 200"])
  expect section_of(report, "Jobs") == ["a ($200.00 spent of $500.00): STOP, no approval in force"]
  expect section_of(report, "Calls to make") == ["owner (1 missed call)", "ask them to approve a"]
  expect section_of(report, "Bills")[2..]
    == ["owner is owed $500.00", "less paid: $500.00", "the garage carries $200.00"]
}

test "a refund can be what's owed at its time, counting storage, and no more" {
  log = """
    storage 45 a day
    2027-01-04 08:00 paid owner 100
    2027-01-04 08:00 told owner
    2027-01-06 08:00 refunded owner
    """

  expect bills_of("{log} 10")[2..] == [
    "owner owes $0.00",
    "storage fee: $90.00 (2 days at $45.00)",
    "less paid: $100.00",
    "plus refunded: $10.00",
  ]

  expect bills_of("{log} 10", "2027-01-07 08:00")[2] == "owner owes $45.00"
  expect bills_of("{log} 10.01", each("", "2027-01-04 08:00")) fails BadLine {
    number: 4,
    message: "the owner is owed only $10.00",
  }
}

test "a cost moves to a late insurer after pickup, and the deposit is refunded" with scenarios {
  move = "{late_insurer}2027-01-12 09:00 move rad"
  moved = "{move} 800 from owner to insurer\n"
  expect bills_of(moved) == [
    "insurer owes $1,500.00",
    "rad: $1,500.00 (cap $1,500.00)",
    "rental owes $0.00",
    "owner is owed $565.00",
    "rad: $300.00 (cap $1,800.00)",
    "storage fee: $135.00 (3 days at $45.00)",
    "less paid: $1,000.00",
  ]

  refund = "{moved}2027-01-12 09:00 refunded owner"
  settled = bills_of("{refund} 565")
  expect settled[3] == "owner owes $0.00" and settled.last() == "plus refunded: $565.00"

  with_tool(() => {
    expect run_command("", input: "{move} 800.01 from owner to insurer") == CommandResult {
      exit_code: 1,
      stderr: "repairs: line 12: only $800.00 of what was charged for rad can move\n",
    }

    expect run_command("", input: "{refund} 565.01") == CommandResult {
      exit_code: 1,
      stderr: "repairs: line 13: the owner is owed only $565.00\n",
    }
  })
}

test "a move can leave a job short, and then the customer is asked again" {
  events: List<Text> = [
    "estimate rad 1800",
    "approve owner rad 1800",
    "parts rad 1100",
    "approve insurer rad 1500",
    "withdraw owner rad",
  ]

  expect section_of(report_after(events), "Jobs")
    == ["rad ($1,100.00 spent of $1,800.00): GO AHEAD for up to $1,500.00 more"]

  report = report_after(events + ["move rad 1100 from owner to insurer"])
  expect section_of(report, "Bills") == [
    "insurer owes $1,100.00",
    "rad: $1,100.00 (cap $1,500.00)",
    "rental owes $0.00",
    "owner owes $0.00",
  ]
  expect section_of(report, "Jobs")
    == ["rad ($1,100.00 spent of $1,800.00): STOP, approvals are $300.00 short"]
  expect section_of(report, "Calls to make")
    == ["owner", "ask for $300.00 more on rad, for a cap of $300.00 in all"]
}

test "only charges move, and only within the cap that another party has in force" {
  terms = "tolerance insurer 10%"
  events: List<Text> = [
    "estimate a 500",
    "approve owner a 500",
    "work a 700",
    "accept owner a 150",
    "approve insurer a 480",
  ]

  raised = events + ["approve insurer a 900"]
  (log, move, why) = each(
    (events, "a 480.01 from owner to insurer", "only $480.00 of what was charged for a can move"),
    (events, "a 1 from owner to rental", "the rental has no approval in force on a"),
    (events, "a 1 from owner to owner", "a cost can't move from the owner to the owner"),
    (events, "b 1 from owner to insurer", "there's no estimate for b"),
    (raised, "a 500.01 from owner to insurer", "only $500.00 of what was charged for a can move"),
  )

  refused = BadLine { number: log.size + 2, message: why }
  expect report_after(log + ["move {move}"], terms) fails refused

  report = report_after(raised + ["move a 500 from owner to insurer"], terms)
  expect section_of(report, "Jobs")
    == ["a ($700.00 spent of $500.00): GO AHEAD for up to $840.00 more"]
  expect section_of(report, "Bills") == [
    "insurer owes $500.00",
    "a: $500.00 (cap $900.00, $990.00 with tolerance)",
    "rental owes $0.00",
    "owner owes $150.00",
    "a: $150.00 (cap $500.00, $150.00 accepted afterwards)",
    "the garage carries $50.00",
  ]
}
