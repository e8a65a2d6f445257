// Writes the state of a repair order for the mechanic to read.
import printf
import time
import ./approval { Approval }
import ./calls { Call }
import ./money { Dollars }
import ./permission { Hold }
import ./repairs { RepairOrder, Status }
import ./storage { Fee, Period }
import ./terms { Party }

// The report is as of `until`, if that's given, and otherwise as of the last entry.
pub fn write(order: RepairOrder, contacts: Map<Party, Text>, until: Moment? = none) -> Text {
  latest = order.as_of else return "Nothing is logged yet.\n"
  at = until else latest
  var report = "As of {when(at)}\n"
  report += section("Jobs", job_lines(order))
  report += section("Calls to make", call_lines(order, contacts))
  report += section("Bills", bill_lines(order, at))
  report += section("Spent without authority", unauthorized_lines(order))
  report += section("Vehicle", [departure_line(order)])
  report + section("Storage", storage_lines(order))
}

// A section with no lines is left out.
fn section(title: Str, lines: List<Text>) -> Text {
  if lines.is_empty() { return "" }
  "\n{title}\n" + lines.map(line => "  {printf.replace_control_chars(line)}\n").join("")
}

fn job_lines(order: RepairOrder) -> List<Text> {
  order.jobs.map((name, job) => {
    status = order.status(name) else panic("the name is one of the order's jobs")
    "{name} ({dollars(job.spent)} spent of {dollars(job.estimate)}): {describe_status(status)}"
  })
}

fn describe_status(status: Status) -> Text {
  match status {
    :go_ahead(room, waits_for) => {
      first = if waits_for.is_empty() { "" } else { ", but finish {waits_for.join(", ")} first" }
      "GO AHEAD for up to {dollars(room)} more{first}"
    }

    // A status is about now, so it gives the mechanic's next step. `describe_hold` also explains
    // past costs, where that advice would be out of date. This leaves out the tolerances, which
    // don't count until the job has a charge, and so may not be used up.
    :stop(:own(:used_up)) => "STOP, caps are used up: revise the estimate if there's more to do"
    :stop(hold) => "STOP, {describe_hold(hold)}"
    :done => "done"
    :left_undone => "left undone"
  }
}

fn describe_hold(hold: Hold) -> Text {
  match hold {
    :own(:unapproved) => "no approval in force"
    :own(:short(amount)) => "approvals are {dollars(amount)} short"
    :own(:used_up) => "caps and tolerances are used up"
    :prerequisite(other) => "depends on {other}, which is stopped"
  }
}

fn call_lines(order: RepairOrder, contacts: Map<Party, Text>) -> List<Text> {
  calls = order.calls()
  var lines = List<Text>()
  for party in Party.all {
    topics = calls.filter(call => call.party == party).map(call => "  {describe_call(order, call)}")
    if topics.is_empty() { continue }

    var heading = "{party.name}"
    if contacts.get(party) is some(contact) { heading += ": {contact}" }
    missed = order.missed_calls(party)
    if missed > 0 {
      heading += " ({missed.with_noun("missed call", "missed calls")})"
    }

    lines += [heading] + topics
  }

  lines
}

fn describe_call(order: RepairOrder, call: Call) -> Text {
  match call.about {
    :confirm(job) => "confirm their answer on {job}, which wasn't clear"
    :approve(job, :unapproved) => "ask them to approve {job}"
    :approve(job, :short(amount)) => {
      total = order.jobs[job].approval(call.party).cap_for(amount)
      "ask for {dollars(amount)} more on {job}, for a cap of {dollars(total)} in all"
    }
    :approve(job, :used_up) => "ask for more on {job}, which has overrun"
    :collect => "tell them to collect the vehicle"
  }
}

fn bill_lines(order: RepairOrder, at: Moment) -> List<Text> {
  var lines = List<Text>()
  for party in Party.all {
    balance = order.balance(party, at)
    lines.push(
      "{party.name} {if balance < 0 { "is owed" } else { "owes" }} {dollars(balance.abs())}"
    )
    for name, job in order.jobs {
      approval = job.approval(party)
      if approval.cap is none and approval.owed() == 0 { continue }
      lines.push("  {name}: {dollars(approval.owed())} ({describe_approval(approval)})")
    }

    if order.storage_fee(party, at) is some(fee) and fee.days > 0 {
      lines.push("  storage fee: {dollars(fee.amount)} ({describe_fee(fee)})")
    }

    paid = order.paid_by(party)
    if paid > 0 { lines.push("  less paid: {dollars(paid)}") }
    refunded = order.refunded_to(party)
    if refunded > 0 { lines.push("  plus refunded: {dollars(refunded)}") }
  }

  if order.unbilled() > 0 { lines.push("the garage carries {dollars(order.unbilled())}") }
  lines
}

// Says what entitles the garage to a line of a bill.
fn describe_approval(approval: Approval) -> Text {
  var grounds = List<Text>()
  if approval.cap is some(cap) {
    limit = approval.tolerance.limit(cap)
    kind = if approval.basis == :small_job { "small-job cap" } else { "cap" }
    grounds.push("{kind} {dollars(cap)}")
    if limit > cap { grounds.push("{dollars(limit)} with tolerance") }
    if approval.charged > limit { grounds.push("lowered from {dollars(approval.highest_cap)}") }
  } else if approval.charged > 0 {
    grounds.push("{dollars(approval.charged)} authorized before the withdrawal")
  }

  if approval.accepted > 0 {
    grounds.push("{dollars(approval.accepted)} accepted afterwards")
  }

  grounds.join(", ")
}

fn describe_fee(fee: Fee) -> Text {
  limit = if fee.is_limited { ", limited to {dollars(fee.amount)}" } else { "" }
  "{fee.days.with_noun("day")} at {dollars(fee.daily)}{limit}"
}

fn unauthorized_lines(order: RepairOrder) -> List<Text> {
  order.unauthorized.map(
    cost => "{when(cost.at)} {cost.job}, {dollars(cost.amount)}: {describe_hold(cost.reason)}"
  )
}

fn departure_line(order: RepairOrder) -> Text {
  match order.departure() {
    :not_yet => "can't leave until the approved work is done or withdrawn"
    :by_tow => {
      faults = order.jobs.filter_map((name, job) => {
        if not job.prevents_driving() { return none }
        if job.is_unsafe { "{name} is unsafe" } else { "{name} is in pieces" }
      })

      "can leave by tow only: {faults.join(", ")}"
    }
    :driven => "can be driven away"
    :collected(at) => "was collected at {when(at)}"
  }
}

fn storage_lines(order: RepairOrder) -> List<Text> {
  var lines = order.storage.periods.map(describe_period)
  if order.departure() is :collected(_) {
    if lines.is_empty() { lines.push("none may be charged") }
  } else if not order.storage.has_notice() {
    lines.push(
      "can't begin until the vehicle can leave and the {order.terms.customer.name} is then told to collect it"
    )
  }

  lines
}

fn describe_period(period: Period) -> Text {
  until = if period.until is some(end) { " until {when(end)}" } else { "" }
  "may be charged from {when(period.from)}{until} (told at {when(period.told_at)})"
}

fn dollars(amount: Dollars) -> Text { "${amount.text().with_commas()}" }

fn when(moment: Moment) -> Text {
  // A long grace period can end past the last date, which time.date would print instead.
  if moment.ms() > time.max_millis { return "a date after 9999" }
  clock = time.time_of_day(moment)
  "{time.date(moment)} {clock.hour.zero_pad(2)}:{clock.minute.zero_pad(2)}"
}
