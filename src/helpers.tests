// What the tests share. `after` drives the library, and `report_after` goes from a log's text to
// the report's.
import ./events { Entry, Event }
import ./logbook
import ./main { report_on }
import ./money { Tolerance }
import ./repairs { RepairOrder }
import ./terms { Party, Terms }

pub fn hour(n: Int) -> Moment { Moment.epoch() + 1h * n }

// A tolerance of 10% for everyone, and 2 hours' grace.
pub fn usual_terms() -> Terms {
  Terms { tolerances: Map.of(Party.all, party => (party, Tolerance { percent: 10 })), grace: 2h }
}

// Replays one event an hour, from hour 0, on the usual terms.
pub fn after(events: List<Event>) -> RepairOrder {
  var order = RepairOrder.new(usual_terms())
  for n, event in events { order.apply(Entry { at: hour(n), event }) }
  order
}

// The text of a log that has all of these events in one minute.
pub fn log_of(events: List<Text>) -> Text {
  events.map(event => "2027-01-04 08:00 {event}\n").join("")
}

// The report on these terms and events. The line for the terms is there even if it's empty.
pub fn report_after(events: List<Text>, terms: Str = "") -> Text {
  report_on("{terms}\n{log_of(events)}", none)
}

// The lines under one of a report's headings, without their indents.
pub fn section_of(report: Str, title: Str) -> List<Text> {
  (_, rest) = report.cut_text("\n{title}\n")
  (body, _) = (rest else "").cut_text("\n\n")
  body.lines().map(line => "{line.trim()}")
}

// The bills in the report on a log, as of `until` if that's given.
pub fn bills_of(log: Str, until: Str = "") -> List<Text> {
  section_of(report_on(log, logbook.parse_time(until)), "Bills")
}
