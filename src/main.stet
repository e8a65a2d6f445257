// repairs [LOG] [--until "DATE TIME"]
//
// Replays one vehicle's log, and prints where things stand.
import cli
import io
import system
import ./logbook { BadLine }
import ./repairs
import ./report

// Replays a vehicle's repair log, from a file or standard input. Says what work may go ahead, whom
// to call, what each party owes, when the vehicle can leave and when storage may be charged.
data Options {
  log: cli.FileOrDash?,
  until: Text?,  // report as of this time, such as "2027-01-04 08:30"
}

Options is cli.Cli { log as "LOG", until as "--until TIME" }

pub fn report_on(bytes: [u8], until: Moment?) -> Text {
  book = logbook.parse(bytes)

  // The whole log is checked even if only a part is wanted, since a wrong date could hide an entry.
  var order = repairs.replay(book.terms, book.entries) catch bad {
    fail BadLine { number: book.line_numbers[bad.position], message: "{bad.problem}" }
  }

  if until is some(end) {
    order = repairs.replay(book.terms, book.entries.filter(entry => entry.at <= end)) catch _ {
      panic("the start of a valid log is valid")
    }
  }

  report.write(order, book.contacts, until)
}

fn main() -> u8 {
  options = cli.read<Options>("repairs") catch e { return cli.report(e) }
  var until: Moment? = none
  if options.until is some(text) {
    until = logbook.parse_time(text)
    if until is none {
      return cli.report(cli.invalid("repairs", `--until needs a time such as "2027-01-04 08:30"`))
    }
  }

  bytes = io.reader_or_stdin(options.log?.path()).read_all() catch e {
    return io.report(2, "repairs: {e}")
  }

  text = report_on(bytes, until) catch bad {
    return io.report(1, "repairs: line {bad.number}: {system.unquoted_line(bad.message)}")
  }

  io.with_stdout(print => print(text)) catch e {
    return io.report(3, "repairs: output was lost: {e}")
  }

  0
}
