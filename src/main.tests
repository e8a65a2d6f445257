// The command as a whole: its options and exit codes, whole reports, and logs that are empty or
// damaged. A test of a rule goes in the file for that rule's subject.
import server/scenarios { CommandResult, run_command }
import ./helpers { log_of, section_of }

const stranded: [u8] = embed "../examples/stranded.txt"
const radiator: [u8] = embed "../examples/radiator.txt"
const readme: [u8] = embed "../README.md"

const nothing_logged = "Nothing is logged yet.\n"

// Sets up a simulated machine, on which `run_command` runs the real main.
pub fn with_tool(scene: fn()) {
  scenarios.run(main, autostart: false, files: [("stranded", stranded.utf8_lossy())], scene)
}

// The text as README.md would show it, in an indented block of its own.
fn as_block(text: Str) -> Text {
  lines = text.trim().lines().map(line => if line.is_empty() { "" } else { "    {line}" })
  "\n\n{lines.join("\n")}\n\n"
}

test "README.md shows a whole log, and the report that it gives" {
  expect readme.contains(as_block(radiator.utf8_lossy()))
  expect readme.contains(as_block(report_on(radiator, none)))
}

test "the example's whole log" with scenarios {
  expected = """
    As of 2027-01-08 08:15

    Jobs
      radiator ($1,890.00 spent of $1,800.00): done
      trailer-hitch ($350.00 spent of $350.00): done
      aircon ($240.00 spent of $600.00): STOP, no approval in force
      water-pump ($480.00 spent of $420.00): done

    Bills
      insurer owes $1,575.00
        radiator: $1,575.00 (cap $1,500.00, $1,575.00 with tolerance)
      rental owes $350.00
        trailer-hitch: $350.00 (cap $350.00)
      owner owes $1,017.00
        radiator: $315.00 (cap $300.00, $330.00 with tolerance)
        aircon: $240.00 ($240.00 authorized before the withdrawal)
        water-pump: $462.00 (cap $420.00, $462.00 with tolerance)
      the garage carries $18.00

    Spent without authority
      2027-01-07 10:00 water-pump, $18.00: caps and tolerances are used up

    Vehicle
      can be driven away

    Storage
      may be charged from 2027-01-10 08:15 (told at 2027-01-08 08:15)

    """

  with_tool(() => {
    expect run_command("stranded") == CommandResult { stdout: expected }
    expect run_command("-", input: stranded.utf8_lossy()) == CommandResult { stdout: expected }
  })
}

test "a rented vehicle is refused its repair, stored twice and towed away" with scenarios {
  log = """
    customer rental
    grace 1d
    2027-02-01 08:00 estimate axle 900
    2027-02-01 08:00 unsafe axle
    2027-02-01 09:00 decline rental axle
    2027-02-01 09:00 told owner
    2027-02-01 10:00 told rental
    2027-02-03 07:00 work axle 40
    2027-02-04 11:00 told rental
    2027-02-07 16:00 collected
    2027-02-07 16:00 told rental
    """

  waiting = """
    As of 2027-02-01 09:59

    Jobs
      axle ($0.00 spent of $900.00): STOP, no approval in force

    Calls to make
      rental
        tell them to collect the vehicle

    Bills
      insurer owes $0.00
      rental owes $0.00
      owner owes $0.00

    Vehicle
      can leave by tow only: axle is unsafe

    Storage
      can't begin until the vehicle can leave and the rental is then told to collect it

    """

  gone = """
    As of 2027-02-07 16:00

    Jobs
      axle ($40.00 spent of $900.00): left undone

    Bills
      insurer owes $0.00
      rental owes $0.00
      owner owes $0.00
      the garage carries $40.00

    Spent without authority
      2027-02-03 07:00 axle, $40.00: no approval in force

    Vehicle
      was collected at 2027-02-07 16:00

    Storage
      may be charged from 2027-02-02 10:00 until 2027-02-03 07:00 (told at 2027-02-01 10:00)
      may be charged from 2027-02-05 11:00 until 2027-02-07 16:00 (told at 2027-02-04 11:00)

    """

  with_tool(() => {
    expect run_command(`--until "2027-02-01 09:59"`, input: log)
      == CommandResult { stdout: waiting }
    expect run_command("", input: log) == CommandResult { stdout: gone }
  })
}

test "--until includes the entries of that minute, and no later ones" with scenarios {
  with_tool(() => {
    report = run_command(`stranded --until "2027-01-06 13:00"`).stdout
    expect report.starts_with("As of 2027-01-06 13:00\n")
    expect report.contains("GO AHEAD for up to $605.00 more, but finish water-pump first\n")
    expect report.contains("(2 missed calls)\n    ask them to approve trailer-hitch\n")
  })
}

test "the report is as of --until, even past the last entry" with scenarios {
  with_tool(() => {
    expect run_command(`stranded --until "2027-03-01 00:00"`).stdout
      == run_command("stranded").stdout.replace("As of 2027-01-08 08:15", "As of 2027-03-01 00:00")
  })
}

test "until the first entry, the whole report is one line" with scenarios {
  brakes = log_of(["estimate brakes 500", "unsafe brakes"])
  too_early = `--until "2027-01-04 07:59"`
  (options, log) =
    each(("", ""), ("", "grace 48h"), (too_early, brakes), (too_early, log_of(["told owner"])))

  with_tool(() => {
    expect run_command(options, input: log) == CommandResult { stdout: nothing_logged }
    expect section_of(run_command(`--until "2027-01-04 08:00"`, input: brakes).stdout, "Vehicle")
      == ["can leave by tow only: brakes is unsafe"]
  })
}

test "a report says something of the vehicle exactly when an entry has been made by its time" (
  minutes: List<u8>,
  until_minute: u8?,
  has_terms: Bool,
) {
  start = logbook.parse_time("2027-01-04 00:00") else panic("that's a time")
  terms = "small jobs up to 150\ncustomer rental\ncontact rental Mia\n"
  var log: Text = if has_terms { terms } else { "" }
  for n, minute in minutes.sorted() {
    event = ["estimate job{n} 500", "missed owner", "told rental", "paid owner 5"][minute % 4]
    log += "2027-01-04 {(minute / 60).zero_pad(2)}:{(minute % 60).zero_pad(2)} {event}\n"
  }

  report = report_on(log, until_minute.map(minute => start + 1m * Int(minute)))
  if minutes.any(minute => minute <= (until_minute else minute)) {
    expect report.starts_with("As of ") and section_of(report, "Vehicle").size == 1
  } else {
    expect report == nothing_logged
  }
}

test "a mistake in the log gives its line, and no report" with scenarios {
  with_tool(() => {
    expect run_command("", input: "# A ute\n2027-01-04 08:00 work tyre 5")
      == CommandResult { exit_code: 1, stderr: "repairs: line 2: there's no estimate for tyre\n" }
    expect run_command("", input: "grace") == CommandResult {
      exit_code: 1,
      stderr: "repairs: line 1: expected grace LENGTH, but found \"grace\"\n",
    }

    expect run_command(
      `--until "2027-01-05 00:00"`,
      input: "2028-01-04 08:00 missed owner\n2027-01-04 09:00 collected",
    )
      == CommandResult {
        exit_code: 1,
        stderr: "repairs: line 2: this entry is dated before the one above it\n",
      }
  })
}

test "a miswritten line is refused with the form that it should have" with scenarios {
  (log, form, found) = each(
    (log_of(["depends a b"]), "depends JOB on JOB", "depends a b"),
    (log_of(["collected today"]), "collected by itself", "collected today"),
    (log_of(["fixed a"]), "an event such as estimate, approve or work", "fixed a"),
    ("tolerance owner", "tolerance PARTY PERCENT [up to AMOUNT]", "tolerance owner"),
  )

  with_tool(() => {
    expect run_command("", input: log) == CommandResult {
      exit_code: 1,
      stderr: "repairs: line 1: expected {form}, but found \"{found}\"\n",
    }
  })
}

test "each party can have one contact" with scenarios {
  with_tool(() => {
    expect run_command("", input: "contact owner Mia\ncontact owner Jo")
      == CommandResult { exit_code: 1, stderr: "repairs: line 2: contact owner is set twice\n" }
    expect run_command("", input: "contact owner Mia\ncontact rental Jo")
      == CommandResult { stdout: nothing_logged }
  })
}

test "an amount with three digits after the point is refused, not read as a small one"
    with scenarios {
  (line, amount) = each(
    ("2027-01-04 08:00 estimate a", "1.200"),
    ("2027-01-04 08:00 estimate a", "1200.000"),
    ("tolerance owner 10% up to", "1.000"),
  )

  with_tool(() => {
    expect run_command("", input: "# A ute\n{line} {amount}") == CommandResult {
      exit_code: 1,
      stderr: "repairs: line 2: expected an amount such as 1250.50, but found \"{amount}\"\n",
    }
  })
}

test "a missing file or a wrong option exits with 2" with scenarios {
  with_tool(() => {
    expect run_command("x")
      == CommandResult { exit_code: 2, stderr: "repairs: \"x\": no such file or folder\n" }
    expect run_command("stranded --until 2027-01-06").exit_code == 2
    expect run_command("stranded --since").exit_code == 2
  })
}

test "a log whose lines end with a carriage return alone gives the same report" {
  expect report_on(stranded.replace("\n", "\r"), none) == report_on(stranded, none)
}

test "a log that isn't UTF-8 is refused" {
  expect report_on(['\n', 0xff], none) fails BadLine { number: 2, message: "this isn't UTF-8 text" }
}

test "a damaged log gives a report or one of its line numbers" (position: u16, new_byte: u8?) {
  var log = copy stranded
  index = Int(position) % log.size
  if new_byte is some(byte) { log[index] = byte } else { log.truncate(index) }
  _ = report_on(log, none) catch bad {
    expect 1 <= bad.number <= log.split('\n').count()
    return
  }
}
