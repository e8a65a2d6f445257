import ./events { Event }
import ./helpers { after }

fn referred() -> List<Event> { [:estimate("radiator", 1000), :refer(:insurer, "radiator")] }

fn calls_after(events: List<Event>) -> List<(Party, Topic)> {
  after(referred() + events).calls().map(call => (call.party, call.about))
}

test "the party that a job was referred to is asked, and then the customer" {
  expect calls_after([]) == [(:insurer, :approve("radiator", :unapproved))]
  expect calls_after([:withdraw(:insurer, "radiator")])
    == [(:owner, :approve("radiator", :unapproved))]
  expect calls_after([:withdraw(:insurer, "radiator"), :withdraw(:owner, "radiator")])
    == [(:owner, :collect)]
  expect calls_after([:approve(:insurer, "radiator", 1000)]).is_empty()
}

test "the customer is asked for what a cap leaves uncovered" {
  expect calls_after([:approve(:insurer, "radiator", 800)])
    == [(:owner, :approve("radiator", :short(200)))]
}

test "when the price rises, whoever is paying is asked first" {
  expect calls_after([:approve(:rental, "radiator", 1000), :revise("radiator", 1300)])
    == [(:rental, :approve("radiator", :short(300)))]
  expect calls_after([:approve(:rental, "radiator", 1000), :work("radiator", 1200)])
    == [(:rental, :approve("radiator", :used_up))]
}

test "a party that said no is asked again if the job is referred to it again" {
  expect calls_after([:withdraw(:insurer, "radiator"), :refer(:insurer, "radiator")])
    == [(:insurer, :approve("radiator", :unapproved))]
}

test "an unclear answer asks for a call back, and changes no approval" {
  unclear: List<Event> = [:unclear(:insurer, "radiator")]
  expect calls_after(unclear) == [(:insurer, :confirm("radiator"))]
  expect after(referred() + unclear).status("radiator") == :stop(:own(:unapproved))

  approved: List<Event> = [:approve(:insurer, "radiator", 1000)]
  expect calls_after(approved + unclear) == [(:insurer, :confirm("radiator"))]
  expect after(referred() + approved + unclear).status("radiator") == :go_ahead(1100, [])
}

test "nobody is asked about a job whose prerequisite was turned down" {
  expect calls_after([
    :estimate("pump", 400),
    :depends("radiator", "pump"),
    :withdraw(:owner, "pump"),
  ]) == [(:owner, :collect)]
}

test "missed calls are counted until the party is reached" {
  missed = referred() + [:missed(:insurer), :missed(:owner), :missed(:insurer)]
  expect after(missed).missed_calls(:insurer) == 2
  order = after(missed + [:approve(:insurer, "radiator", 800)])
  expect order.missed_calls(:insurer) == 0 and order.missed_calls(:owner) == 1
}
