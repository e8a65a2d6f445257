import ./events { Entry, Event }
import ./helpers { after, hour, report_after, section_of }
import ./repairs { replay }
import ./terms { Terms }

fn referred() -> List<Event> { [:estimate("radiator", 1000), :refer(:insurer, "radiator")] }

fn calls_after(events: List<Event>) -> List<(Party, Topic)> {
  after(referred() + events).calls().map(call => (call.party, call.about))
}

fn declined_by_insurer() -> List<Text> {
  ["estimate rad 1800", "refer rad to insurer", "decline insurer rad"]
}

test "the party that a job was referred to is asked, and then the customer" {
  expect calls_after([]) == [(:insurer, :approve("radiator", :unapproved))]
  expect calls_after([:withdraw(:insurer, "radiator")])
    == [(:owner, :approve("radiator", :unapproved))]
  expect calls_after([:withdraw(:insurer, "radiator"), :withdraw(:owner, "radiator")])
    == [(:owner, :collect)]
  expect calls_after([:approve(:insurer, "radiator", 1000)]).is_empty()
}

test "the customer is asked for what a cap leaves uncovered" {
  expect calls_after([:approve(:insurer, "radiator", 800)])
    == [(:owner, :approve("radiator", :short(200)))]
}

test "when the price rises, whoever is paying is asked first" {
  expect calls_after([:approve(:rental, "radiator", 1000), :revise("radiator", 1300)])
    == [(:rental, :approve("radiator", :short(300)))]
  expect calls_after([:approve(:rental, "radiator", 1000), :work("radiator", 1200)])
    == [(:rental, :approve("radiator", :used_up))]
}

test "a referral comes before the customer, even one who has approved part of the job" {
  order = after([
    :estimate("radiator", 1000),
    :approve(:owner, "radiator", 1000),
    :revise("radiator", 1800),
    :refer(:insurer, "radiator"),
  ])

  expect order.calls() == [Call { party: :insurer, about: :approve("radiator", :short(800)) }]
}

test "a party that said no is asked again if the job is referred to it again" {
  expect calls_after([:withdraw(:insurer, "radiator"), :refer(:insurer, "radiator")])
    == [(:insurer, :approve("radiator", :unapproved))]
}

test "a no stands at every higher price, except the customer's" {
  refused: List<Event> = [:withdraw(:insurer, "radiator"), :withdraw(:owner, "radiator")]
  rise: List<Event> = each([Event.revise("radiator", 1000.01)], [Event.parts("radiator", 1200)])
  expect calls_after(refused + rise) == [(:owner, :approve("radiator", :unapproved))]
  expect calls_after(refused + [:revise("radiator", 900)] + rise)
    == [(:owner, :approve("radiator", :unapproved))]
}

test "a party that has refused isn't asked about a higher price, unless it's referred again" {
  events = declined_by_insurer() + ["approve owner rad 1800", "parts rad 1100", "revise rad 2000"]
  expect section_of(report_after(events), "Calls to make")
    == ["owner", "ask for $200.00 more on rad, for a cap of $2,000.00 in all"]
  expect section_of(report_after(events + ["refer rad to insurer"]), "Calls to make")
    == ["insurer", "ask for $200.00 more on rad, for a cap of $200.00 in all"]
}

test "a party that has refused is asked about a lower price" {
  expect section_of(report_after(declined_by_insurer() + ["revise rad 1200"]), "Calls to make")
    == ["insurer", "ask them to approve rad"]
}

test "a customer who agreed to a share is asked again when another party pulls out" {
  insured: List<Event> = [:approve(:insurer, "radiator", 800)]
  excess: List<Event> = [:approve(:owner, "radiator", 200)]
  expect calls_after(insured + excess + [:withdraw(:insurer, "radiator")])
    == [(:owner, :approve("radiator", :short(800)))]
  expect calls_after(excess + [:withdraw(:insurer, "radiator")])
    == [(:owner, :approve("radiator", :short(800)))]
  expect calls_after(insured + excess + [:approve(:insurer, "radiator", 700)])
    == [(:owner, :approve("radiator", :short(100)))]
}

test "a customer who refused the whole job is asked again when another party will pay for part" {
  refused: List<Event> = [:withdraw(:insurer, "radiator"), :withdraw(:owner, "radiator")]
  expect calls_after(refused + [:approve(:insurer, "radiator", 950)])
    == [(:owner, :approve("radiator", :short(50)))]
}

test "a customer who said no isn't asked again because another party says no too" {
  expect calls_after([
    :approve(:insurer, "radiator", 800),
    :withdraw(:owner, "radiator"),
    :withdraw(:insurer, "radiator"),
  ]) == [(:owner, :collect)]
}

test "accepting a cost sets aside an approval's answer, but not a no or a call back" {
  spent: List<Event> = [:parts("radiator", 300)]
  accepted: List<Event> = [:accept(:insurer, "radiator", 300)]
  approved: List<Event> = [:approve(:insurer, "radiator", 700)]
  expect calls_after(spent + approved + accepted) == [(:insurer, :approve("radiator", :short(300)))]
  expect calls_after(spent + [:withdraw(:insurer, "radiator")] + accepted)
    == [(:owner, :approve("radiator", :unapproved))]
  expect calls_after(spent + approved + [:unclear(:insurer, "radiator")] + accepted)
    == [(:insurer, :confirm("radiator"))]
}

test "an unclear answer asks for a call back, and changes no approval" {
  unclear: List<Event> = [:unclear(:insurer, "radiator")]
  expect calls_after(unclear) == [(:insurer, :confirm("radiator"))]
  expect after(referred() + unclear).status("radiator") == :stop(:own(:unapproved))

  approved: List<Event> = [:approve(:insurer, "radiator", 1000)]
  expect calls_after(approved + unclear) == [(:insurer, :confirm("radiator"))]
  expect after(referred() + approved + unclear).status("radiator") == :go_ahead(1100, [])
}

test "nobody is asked about a job whose prerequisite was turned down" {
  expect calls_after([
    :estimate("pump", 400),
    :depends("radiator", "pump"),
    :withdraw(:owner, "pump"),
  ]) == [(:owner, :collect)]
}

test "nobody is asked about a job that depends on a turned-down one through another" {
  expect calls_after([
    :estimate("pump", 400),
    :estimate("belt", 100),
    :depends("radiator", "pump"),
    :depends("pump", "belt"),
    :approve(:owner, "pump", 400),
    :withdraw(:owner, "belt"),
  ]) == [(:owner, :collect)]
}

test "a prerequisite isn't turned down while anyone's answer on it is unclear" {
  expect calls_after([
    :estimate("pump", 400),
    :depends("radiator", "pump"),
    :withdraw(:owner, "pump"),
    :unclear(:rental, "pump"),
  ]) == [(:insurer, :approve("radiator", :unapproved)), (:rental, :confirm("pump"))]
}

test "whichever party is the customer is asked about jobs, and told to collect" {
  customer = each(Party.all)
  var order = replay(Terms { customer }, [Entry { at: hour(0), event: :estimate("tyre", 200) }])
  expect order.calls() == [Call { party: customer, about: :approve("tyre", :unapproved) }]
  order.apply(Entry { at: hour(1), event: :withdraw(customer, "tyre") })
  expect order.calls() == [Call { party: customer, about: :collect }]
}

test "an answer stands for its price until the party answers about another" {
  lowered: List<Event> = [:approve(:insurer, "radiator", 900), :revise("radiator", 800)]
  expect calls_after(lowered + [:revise("radiator", 1000)])
    == [(:owner, :approve("radiator", :short(100)))]
  expect calls_after(lowered + [:approve(:insurer, "radiator", 800), :revise("radiator", 1000)])
    == [(:insurer, :approve("radiator", :short(200)))]
}

test "a customer who said yes to an overrun isn't told to collect" {
  order = after([
    :estimate("radiator", 1000),
    :work("radiator", 1100),
    :accept(:owner, "radiator", 1100),
    :approve(:owner, "radiator", 1100),
  ])

  expect order.calls().is_empty()
}

test "missed calls are counted until the party is reached" {
  missed = referred() + [:missed(:insurer), :missed(:owner), :missed(:insurer)]
  expect after(missed).missed_calls(:insurer) == 2
  order = after(missed + [:approve(:insurer, "radiator", 800)])
  expect order.missed_calls(:insurer) == 0 and order.missed_calls(:owner) == 1
}

test "a payment, a refund or a move isn't a call that got through" {
  order = after(
    referred() + [
      :approve(:owner, "radiator", 1000),
      :parts("radiator", 600),
      :approve(:insurer, "radiator", 600),
      :missed(:owner),
      :missed(:insurer),
      :paid(:owner, 500),
      :move("radiator", 600, :owner, :insurer),
      :refunded(:owner, 500),
    ]
  )

  expect Party.all.map(party => order.missed_calls(party)) == [1, 0, 1]
}

test "any move sets aside the customer's answer, but not the answer of the party that takes it" {
  refused: List<Event> = [
    :approve(:owner, "radiator", 1000),
    :parts("radiator", 600),
    :approve(:insurer, "radiator", 300),
    :withdraw(:owner, "radiator"),
  ]

  expect calls_after(refused) == [(:owner, :collect)]
  expect calls_after(refused + [:move("radiator", 0, :owner, :insurer)])
    == [(:owner, :approve("radiator", :short(100)))]
  expect calls_after(refused + [:move("radiator", 300, :owner, :insurer)])
    == [(:owner, :approve("radiator", :short(400)))]
}
