import random
import ./events { Entry, Event }
import ./helpers { after, hour, report_after, section_of }
import ./money { Amount }
import ./repairs { replay }
import ./terms { Terms }

// The cap that a mechanic would log after a yes to a call for a sum, which is the call's last
// figure.
fn cap_agreed(call: Str) -> Amount {
  figures =
    call.words().filter_map(word => Dollars.read((try word.strip_prefix("$")).replace(",", "")))
  figures[figures.size - 1]
}

test "a report gives each job, call and bill" {
  order = after([
    :estimate("radiator", 1000),
    :approve(:insurer, "radiator", 1000),
    :parts("radiator", 600),
    :estimate("pump", 400),
    :depends("radiator", "pump"),
    :work("radiator", 80),
    :approve(:rental, "pump", 350),
    :missed(:owner),
  ])

  expect write(order, Map.of_pairs([(Party.owner, "Mia")])) == """
    As of 1970-01-01 07:00

    Jobs
      radiator ($680.00 spent of $1,000.00): STOP, depends on pump, which is stopped
      pump ($0.00 spent of $400.00): STOP, approvals are $50.00 short

    Calls to make
      owner: Mia (1 missed call)
        ask for $50.00 more on pump, for a cap of $50.00 in all

    Bills
      insurer owes $600.00
        radiator: $600.00 (cap $1,000.00, $1,100.00 with tolerance)
      rental owes $0.00
        pump: $0.00 (cap $350.00, $385.00 with tolerance)
      owner owes $0.00
      the garage carries $80.00

    Spent without authority
      1970-01-01 05:00 radiator, $80.00: depends on pump, which is stopped

    Vehicle
      can leave by tow only: radiator is in pieces

    Storage
      can't begin until the vehicle can leave and the owner is then told to collect it

    """
}

test "each kind of call is worded" {
  order = after([
    :estimate("tyre", 200),
    :approve(:insurer, "tyre", 200),
    :work("tyre", 250),
    :unclear(:owner, "tyre"),
  ])

  expect call_lines(order, Map()) == [
    "insurer",
    "  ask for more on tyre, which has overrun",
    "owner",
    "  confirm their answer on tyre, which wasn't clear",
  ]
}

test "a contact keeps its claim and phone numbers" {
  report = report_after(
    ["estimate rad 1800 #front", "refer rad to insurer"],
    "contact insurer Claim #88213, 1300 555 010 # weekdays",
  )

  expect section_of(report, "Calls to make")
    == ["insurer: Claim #88213, 1300 555 010", "ask them to approve rad"]
}

test "the total in a call covers what was billed under a cap that has since been lowered" {
  order = after([
    :estimate("tyre", 1000),
    :approve(:owner, "tyre", 1000),
    :parts("tyre", 600),
    :approve(:owner, "tyre", 500),
    :revise("tyre", 900),
  ])

  expect call_lines(order, Map())
    == ["owner", "  ask for $300.00 more on tyre, for a cap of $900.00 in all"]
}

test "a yes to what a call asks for lets the job go ahead, on its caps alone" (seed: u64) {
  var rng = random.new(seed)
  var order = after([:estimate("tyre", 1000)])
  for _ in 0..40 {
    party = Party.all[rng.below(Party.all.size)]
    amount: Amount = Dollars.units(rng.below(100_000))
    events: List<Event> = [
      :approve(party, "tyre", amount),
      :withdraw(party, "tyre"),
      :refer(party, "tyre"),
      :parts("tyre", amount),
      :accept(party, "tyre", min(amount, order.jobs["tyre"].unbilled)),
      :revise("tyre", order.spent + amount),
    ]

    order.apply(Entry { at: hour(1), event: events[rng.below(events.size)] })
    if order.calls() is [call] and call.about is :approve(_, :short(_)) {
      cap = cap_agreed(call_lines(order, Map())[1])
      var answered = copy order
      answered.apply(Entry { at: hour(1), event: :approve(call.party, "tyre", cap) })
      expect answered.status("tyre") is some(:go_ahead(_, _))
      job = answered.jobs["tyre"]
      expect job.room(:cap) == job.estimate - job.spent
    }
  }
}

test "a vehicle that's held isn't said to be free to go" {
  expect departure_line(after([:estimate("tyre", 200), :approve(:owner, "tyre", 200)]))
    == "can't leave until the approved work is done or withdrawn"
}

test "a tow is explained by each job that's unsafe or in pieces" {
  jobs: List<Text> = ["estimate brakes 500", "unsafe brakes", "estimate hub 90"]
  expect section_of(report_after(jobs + ["work brakes 0", "work hub 0"]), "Vehicle")
    == ["can leave by tow only: brakes is unsafe, hub is in pieces"]
}

test "the jobs to finish first are listed in the order of their `depends`" {
  names: List<Text> = ["a", "b", "c"]
  report = report_after(
    names.map(name => "estimate {name} 100")
      + ["depends a on c", "depends a on b"]
      + names.map(name => "approve owner {name} 100")
  )

  expect section_of(report, "Jobs")[0]
    == "a ($0.00 spent of $100.00): GO AHEAD for up to $100.00 more, but finish c, b first"
}

test "a bill says why a cost is still payable" {
  ordered: List<Event> = [
    :estimate("tyre", 200),
    :approve(:owner, "tyre", 200),
    :parts("tyre", 150),
  ]
  expect bill_lines(
    after(ordered + [:withdraw(:owner, "tyre"), :work("tyre", 20), :accept(:owner, "tyre", 20)]),
    hour(5),
  ).last()
    == "  tyre: $170.00 ($150.00 authorized before the withdrawal, $20.00 accepted afterwards)"
  expect bill_lines(after(ordered + [:approve(:owner, "tyre", 100)]), hour(3)).last()
    == "  tyre: $150.00 (cap $100.00, $110.00 with tolerance, lowered from $200.00)"
}

test "storage is given with the notice that allows it" {
  expect storage_lines(after([:told(:owner)]))
    == ["may be charged from 1970-01-01 02:00 (told at 1970-01-01 00:00)"]
  expect storage_lines(after([:told(:owner), :collected])) == ["none may be charged"]
}

test "a grace period that ends past the last date isn't cut short" {
  order = replay(Terms { grace: 24h * 365 * 9000 }, [Entry { at: hour(0), event: :told(:owner) }])
  expect storage_lines(order)
    == ["may be charged from a date after 9999 (told at 1970-01-01 00:00)"]
}

test "a job's name can't send control characters to the terminal" {
  expect not write(after([:estimate("\u{1b}[2J", 1)]), Map()).contains("\u{1b}")
}
