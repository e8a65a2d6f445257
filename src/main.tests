// These tests run the real main on a simulated machine.
import server/scenarios { CommandResult, run_command }
import ./helpers { bills_of, log_of, report_after, section_of }

const stranded: [u8] = embed "../examples/stranded.txt"

// Sets up a simulated machine, on which `run_command` runs the real main.
pub fn with_tool(scene: fn()) {
  scenarios.run(main, autostart: false, files: [("stranded", stranded.utf8_lossy())], scene)
}

test "the example's whole log" with scenarios {
  expected = """
    As of 2027-01-08 08:15

    Jobs
      radiator ($1,890.00 spent of $1,800.00): done
      trailer-hitch ($350.00 spent of $350.00): done
      aircon ($240.00 spent of $600.00): STOP, no approval in force
      water-pump ($480.00 spent of $420.00): done

    Bills
      insurer owes $1,575.00
        radiator: $1,575.00 (cap $1,500.00, $1,575.00 with tolerance)
      rental owes $350.00
        trailer-hitch: $350.00 (cap $350.00)
      owner owes $1,017.00
        radiator: $315.00 (cap $300.00, $330.00 with tolerance)
        aircon: $240.00 ($240.00 authorized before the withdrawal)
        water-pump: $462.00 (cap $420.00, $462.00 with tolerance)
      the garage carries $18.00

    Spent without authority
      2027-01-07 10:00 water-pump, $18.00: caps and tolerances are used up

    Vehicle
      can be driven away

    Storage
      may be charged from 2027-01-10 08:15 (told at 2027-01-08 08:15)

    """

  with_tool(() => {
    expect run_command("stranded") == CommandResult { stdout: expected }
    expect run_command("-", input: stranded.utf8_lossy()) == CommandResult { stdout: expected }
  })
}

test "--until includes the entries of that minute, and no later ones" with scenarios {
  with_tool(() => {
    report = run_command(`stranded --until "2027-01-06 13:00"`).stdout
    expect report.starts_with("As of 2027-01-06 13:00\n")
    expect report.contains("GO AHEAD for up to $605.00 more, but finish water-pump first\n")
    expect report.contains("(2 missed calls)\n    ask them to approve trailer-hitch\n")
  })
}

test "the report is as of --until, even past the last entry, unless nothing is logged by then"
    with scenarios {
  with_tool(() => {
    expect run_command(`stranded --until "2027-03-01 00:00"`).stdout
      == run_command("stranded").stdout.replace("As of 2027-01-08 08:15", "As of 2027-03-01 00:00")

    early = run_command(`--until "2027-01-04 07:59"`, input: "2027-01-04 08:00 told owner").stdout
    expect early.starts_with("Nothing is logged yet.\n")
    expect early == run_command("", input: "").stdout
  })
}

const nothing_logged = "Nothing is logged yet.\n"

test "with no entry yet, the whole report is one line" with scenarios {
  brakes = log_of(["estimate brakes 500", "unsafe brakes"])
  with_tool(() => {
    expect run_command("", input: "") == CommandResult { stdout: nothing_logged }
    expect run_command("", input: "grace 48h") == CommandResult { stdout: nothing_logged }
    expect run_command(`--until "2027-01-04 07:59"`, input: brakes)
      == CommandResult { stdout: nothing_logged }
    expect section_of(run_command(`--until "2027-01-04 08:00"`, input: brakes).stdout, "Vehicle")
      == ["can leave by tow only: brakes is unsafe"]
  })
}

test "a report says something of the vehicle exactly when an entry has been made by its time" (
  minutes: List<u8>,
  until_minute: u8?,
  has_terms: Bool,
) {
  start = logbook.parse_time("2027-01-04", "00:00") else panic("that's a time")
  var log = if has_terms { "{small_jobs}\ncustomer rental\ncontact rental Mia\n" } else { "" }
  for n, minute in minutes.sorted() {
    event = ["estimate job{n} 500", "missed owner", "told rental", "paid owner 5"][minute % 4]
    log += "2027-01-04 {(minute / 60).zero_pad(2)}:{(minute % 60).zero_pad(2)} {event}\n"
  }

  report = report_on(log, until_minute.map(minute => start + 1m * Int(minute)))
  if minutes.any(minute => minute <= (until_minute else minute)) {
    expect report.starts_with("As of ") and section_of(report, "Vehicle").size == 1
  } else {
    expect report == nothing_logged
  }
}

test "a rented vehicle is refused its repair, stored twice and towed away" with scenarios {
  log = """
    customer rental
    grace 1d
    2027-02-01 08:00 estimate axle 900
    2027-02-01 08:00 unsafe axle
    2027-02-01 09:00 decline rental axle
    2027-02-01 09:00 told owner
    2027-02-01 10:00 told rental
    2027-02-03 07:00 work axle 40
    2027-02-04 11:00 told rental
    2027-02-07 16:00 collected
    2027-02-07 16:00 told rental
    """

  waiting = """
    As of 2027-02-01 09:59

    Jobs
      axle ($0.00 spent of $900.00): STOP, no approval in force

    Calls to make
      rental
        tell them to collect the vehicle

    Bills
      insurer owes $0.00
      rental owes $0.00
      owner owes $0.00

    Vehicle
      can leave by tow only: axle is unsafe

    Storage
      can't begin until the vehicle can leave and the rental is then told to collect it

    """

  gone = """
    As of 2027-02-07 16:00

    Jobs
      axle ($40.00 spent of $900.00): left undone

    Bills
      insurer owes $0.00
      rental owes $0.00
      owner owes $0.00
      the garage carries $40.00

    Spent without authority
      2027-02-03 07:00 axle, $40.00: no approval in force

    Vehicle
      was collected at 2027-02-07 16:00

    Storage
      may be charged from 2027-02-02 10:00 until 2027-02-03 07:00 (told at 2027-02-01 10:00)
      may be charged from 2027-02-05 11:00 until 2027-02-07 16:00 (told at 2027-02-04 11:00)

    """

  with_tool(() => {
    expect run_command(`--until "2027-02-01 09:59"`, input: log)
      == CommandResult { stdout: waiting }
    expect run_command("", input: log) == CommandResult { stdout: gone }
  })
}

test "a mistake in the log gives its line, and no report" with scenarios {
  with_tool(() => {
    expect run_command("", input: "# A ute\n2027-01-04 08:00 work tyre 5")
      == CommandResult { exit_code: 1, stderr: "repairs: line 2: there's no estimate for tyre\n" }
    expect run_command("", input: "grace") == CommandResult {
      exit_code: 1,
      stderr: "repairs: line 1: expected grace LENGTH, but found \"grace\"\n",
    }

    expect run_command(
      `--until "2027-01-05 00:00"`,
      input: "2028-01-04 08:00 missed owner\n2027-01-04 09:00 collected",
    )
      == CommandResult {
        exit_code: 1,
        stderr: "repairs: line 2: this entry is dated before the one above it\n",
      }
  })
}

test "an amount with three digits after the point is refused, not read as a small one"
    with scenarios {
  (line, amount) = each(
    ("2027-01-04 08:00 estimate a", "1.200"),
    ("2027-01-04 08:00 estimate a", "1200.000"),
    ("tolerance owner 10% up to", "1.000"),
  )

  with_tool(() => {
    expect run_command("", input: "# A ute\n{line} {amount}") == CommandResult {
      exit_code: 1,
      stderr: "repairs: line 2: expected an amount such as 1250.50, but found \"{amount}\"\n",
    }
  })
}

const small_jobs = "small jobs up to 150"

test "a small finding doesn't stop the job that depends on it" {
  events: List<Text> = [
    "estimate rad 1800",
    "approve owner rad 1800",
    "finding hose 38",
    "depends rad on hose",
    "parts hose 38",
  ]

  report = report_after(events, "{small_jobs}\ntolerance owner 10%")
  expect section_of(report, "Jobs") == [
    "rad ($0.00 spent of $1,800.00): GO AHEAD for up to $1,980.00 more, but finish hose first",
    "hose ($38.00 spent of $38.00): GO AHEAD for up to $127.00 more",
  ]
  expect section_of(report, "Calls to make").is_empty()
  expect section_of(report, "Bills")[2..] == [
    "owner owes $38.00",
    "rad: $0.00 (cap $1,800.00, $1,980.00 with tolerance)",
    "hose: $38.00 (small-job cap $150.00, $165.00 with tolerance)",
  ]

  unsigned = report_after(events, "tolerance owner 10%")
  expect section_of(unsigned, "Jobs") == [
    "rad ($0.00 spent of $1,800.00): STOP, depends on hose, which is stopped",
    "hose ($38.00 spent of $38.00): STOP, no approval in force",
  ]
  expect section_of(unsigned, "Bills").last() == "the garage carries $38.00"
}

test "a job is small up to the limit exactly, and its cap isn't a call that got through" {
  report = report_after(["missed owner", "estimate a 150", "estimate b 150.01"], small_jobs)
  expect section_of(report, "Jobs") == [
    "a ($0.00 spent of $150.00): GO AHEAD for up to $150.00 more",
    "b ($0.00 spent of $150.01): STOP, no approval in force",
  ]
  expect section_of(report, "Calls to make") == ["owner (1 missed call)", "ask them to approve b"]
}

test "a small-job cap pays for nothing earlier, and a call back stays due" {
  report =
    report_after(["estimate a 400", "parts a 60", "unclear owner a", "revise a 140"], small_jobs)
  expect section_of(report, "Jobs")
    == ["a ($60.00 spent of $140.00): GO AHEAD for up to $150.00 more"]
  expect section_of(report, "Bills")[2..]
    == ["owner owes $0.00", "a: $0.00 (small-job cap $150.00)", "the garage carries $60.00"]
  expect section_of(report, "Calls to make")
    == ["owner", "confirm their answer on a, which wasn't clear"]
}

test "a small-job cap stays when the estimate rises, until an approval replaces it" {
  events: List<Text> = ["finding a 100", "work a 100", "revise a 400"]
  report = report_after(events, small_jobs)
  expect section_of(report, "Jobs")
    == ["a ($100.00 spent of $400.00): STOP, approvals are $250.00 short"]
  expect section_of(report, "Bills").last() == "a: $100.00 (small-job cap $150.00)"
  expect section_of(report, "Calls to make")
    == ["owner", "ask for $250.00 more on a, for a cap of $400.00 in all"]

  (answer, grounds) = each(
    ("approve owner a 400", "cap $400.00"),
    ("approve owner a 150", "cap $150.00"),
    ("approve owner a 50", "cap $50.00, lowered from $150.00"),
    ("withdraw owner a", "$100.00 authorized before the withdrawal"),
  )

  expect section_of(report_after(events + [answer], small_jobs), "Bills").last()
    == "a: $100.00 ({grounds})"
}

test "a small revision leaves a cap that's in force as it is" {
  (cap, status) =
    each((80, "STOP, approvals are $40.00 short"), (400, "GO AHEAD for up to $400.00 more"))
  report = report_after(["estimate a 400", "approve owner a {cap}", "revise a 120"], small_jobs)
  expect section_of(report, "Jobs") == ["a ($0.00 spent of $120.00): {status}"]
  expect section_of(report, "Bills").last() == "a: $0.00 (cap ${cap}.00)"
}

test "a small-job cap is the customer's, and takes its turn on a shared job" {
  terms = "{small_jobs}\ncustomer rental"
  events: List<Text> = ["estimate a 120", "refer a to insurer"]
  report = report_after(events, terms)
  expect section_of(report, "Jobs")
    == ["a ($0.00 spent of $120.00): GO AHEAD for up to $150.00 more"]
  expect section_of(report, "Calls to make").is_empty()
  expect section_of(report_after(events + ["approve insurer a 100", "work a 300"], terms), "Bills")
    == [
      "insurer owes $100.00",
      "a: $100.00 (cap $100.00)",
      "rental owes $150.00",
      "a: $150.00 (small-job cap $150.00)",
      "owner owes $0.00",
      "the garage carries $50.00",
    ]
}

test "a small finding holds the vehicle, and so ends its storage" with scenarios {
  log = """
    {small_jobs}
    storage 45 a day
    2027-01-04 08:00 told owner
    2027-01-06 09:00 finding wiper 30
    """

  with_tool(() => {
    report = run_command(`--until "2027-01-10 08:00"`, input: log).stdout
    expect section_of(report, "Vehicle")
      == ["can't leave until the approved work is done or withdrawn"]
    expect section_of(report, "Storage")[0]
      == "may be charged from 2027-01-04 08:00 until 2027-01-06 09:00 (told at 2027-01-04 08:00)"
    expect section_of(report, "Bills")[2] == "owner owes $90.00"
  })
}

test "a customer who said no isn't billed for a job that becomes small, and is asked again" {
  no = each("decline owner a", "withdraw owner a")
  report = report_after(["estimate a 400", no, "revise a 140", "work a 140"], small_jobs)
  expect section_of(report, "Jobs") == ["a ($140.00 spent of $140.00): STOP, no approval in force"]
  expect section_of(report, "Bills")[2..] == ["owner owes $0.00", "the garage carries $140.00"]
  expect section_of(report, "Calls to make") == ["owner", "ask them to approve a"]
}

test "another party's no, or an unclear call, doesn't stop the small-jobs term" {
  call = each("decline insurer a", "unclear owner a")
  report = report_after(["estimate a 400", call, "revise a 140", "work a 140"], small_jobs)
  expect section_of(report, "Bills").last() == "a: $140.00 (small-job cap $150.00)"
}

test "a cost moves to a customer who said no only once they approve" {
  events: List<Text> = [
    "estimate a 400",
    "decline owner a",
    "approve insurer a 400",
    "work a 140",
    "revise a 140",
  ]

  move = "move a 140 from insurer to owner"
  expect report_after(events + [move], small_jobs) fails BadLine {
    number: 7,
    message: "the owner has no approval in force on a",
  }

  report = report_after(events + ["approve owner a 140", move], small_jobs)
  expect section_of(report, "Bills").last() == "a: $140.00 (cap $140.00)"
}

test "the insurer is asked for all of a small job that has grown" {
  events: List<Text> = ["finding a 100", "revise a 2000", "refer a to insurer"]
  report = report_after(events, small_jobs)
  expect section_of(report, "Jobs")
    == ["a ($0.00 spent of $2,000.00): STOP, approvals are $1,850.00 short"]
  expect section_of(report, "Calls to make")
    == ["insurer", "ask for $2,000.00 more on a, for a cap of $2,000.00 in all"]

  repaired = report_after(events + ["approve insurer a 2000", "work a 2000"], small_jobs)
  expect section_of(repaired, "Bills") == [
    "insurer owes $2,000.00",
    "a: $2,000.00 (cap $2,000.00)",
    "rental owes $0.00",
    "owner owes $0.00",
    "a: $0.00 (small-job cap $150.00)",
  ]
}

test "only another party's call leaves out what's left of a cap, and only a small-job cap" {
  begun: List<Text> = ["finding a 100", "parts a 60"]
  grown: List<Text> = ["revise a 2000", "refer a to insurer"]
  (events, party, sum, total) = each(
    (begun + grown, "insurer", "$1,940.00", "$1,940.00"),
    (begun + grown + ["decline insurer a"], "owner", "$1,850.00", "$2,000.00"),
    (begun + ["approve owner a 150"] + grown, "insurer", "$1,850.00", "$1,850.00"),
    (begun + ["parts a 100"] + grown, "insurer", "$1,840.00", "$1,840.00"),
    (begun + ["approve insurer a 500"] + grown, "insurer", "$1,440.00", "$1,940.00"),
  )

  expect section_of(report_after(events, "{small_jobs}\ntolerance owner 10%"), "Calls to make")
    == [party, "ask for {sum} more on a, for a cap of {total} in all"]
}

test "a limit for small jobs that's repeated or miswritten is refused" with scenarios {
  (terms, why) = each(
    ("{small_jobs}\nsmall jobs up to 200", "line 2: small jobs is set twice"),
    ("small jobs 150", `line 1: expected small jobs up to AMOUNT, but found "small jobs 150"`),
    ("small jobs up to 150.001", `line 1: expected an amount such as 1250.50, but found "150.001"`),
  )

  with_tool(() => {
    expect run_command("", input: terms)
      == CommandResult { exit_code: 1, stderr: "repairs: {why}\n" }
  })
}

test "a missing file or a wrong option exits with 2" with scenarios {
  with_tool(() => {
    expect run_command("x")
      == CommandResult { exit_code: 2, stderr: "repairs: \"x\": no such file or folder\n" }
    expect run_command("stranded --until 2027-01-06").exit_code == 2
    expect run_command("stranded --since").exit_code == 2
  })
}

test "a log whose lines end with a carriage return alone gives the same report" {
  expect report_on(stranded.replace("\n", "\r"), none) == report_on(stranded, none)
}

test "a log that isn't UTF-8 is refused" {
  expect report_on(['\n', 0xff], none) fails BadLine { number: 2, message: "this isn't UTF-8 text" }
}

test "a damaged log gives a report or one of its line numbers" (position: u16, new_byte: u8?) {
  var log = copy stranded
  index = Int(position) % log.size
  if new_byte is some(byte) { log[index] = byte } else { log.truncate(index) }
  _ = report_on(log, none) catch bad {
    expect 1 <= bad.number <= log.split('\n').count()
    return
  }
}
