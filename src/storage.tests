import ./calls { Call }
import ./events { Entry, Event }
import ./helpers { after, hour }
import ./repairs { replay }
import ./terms { Terms }

// These take hours 0 to 2, and leave the vehicle ready to drive away.
fn repaired() -> List<Event> {
  [:estimate("tyre", 200), :approve(:owner, "tyre", 200), :done("tyre")]
}

fn periods_after(events: List<Event>) -> List<(Moment, Moment?)> {
  after(repaired() + events).storage.periods.map(period => (period.from, period.until))
}

test "storage begins a grace period after the first notice" {
  expect periods_after([]).is_empty()
  expect periods_after([:told(:owner)]) == [(hour(5), none)]
  expect periods_after([:told(:owner), :told(:owner)]) == [(hour(5), none)]
}

test "a missed call or a word with another party isn't a notice" {
  order = after(repaired() + [:missed(:owner), :told(:insurer)])
  expect order.storage.periods.is_empty()
  expect order.calls() == [Call { party: :owner, about: :collect }]
  expect after(repaired() + [:told(:owner)]).calls().is_empty()
}

test "the customer needn't be the owner" {
  log = [Entry { at: hour(0), event: :told(:owner) }, Entry { at: hour(1), event: :told(:rental) }]
  expect replay(Terms { customer: :rental }, log).storage.periods
    == [Period { told_at: hour(1), from: hour(1), until: none }]
}

test "a notice that's given while work is going ahead doesn't count" {
  expect periods_after([
    :estimate("belt", 90),
    :approve(:owner, "belt", 90),
    :told(:owner),
    :done("belt"),
  ]).is_empty()
}

test "storage ends when the vehicle is collected" {
  expect periods_after([:told(:owner), :missed(:owner), :collected]).is_empty()
  expect periods_after([:told(:owner), :missed(:owner), :missed(:owner), :collected, :told(:owner)])
    == [(hour(5), hour(6))]
}

test "newly approved work ends storage, and it takes a new notice to start it again" {
  resumed: List<Event> = [
    :told(:owner),
    :estimate("belt", 90),
    :missed(:owner),
    :approve(:owner, "belt", 90),
    :done("belt"),
  ]

  expect periods_after(resumed) == [(hour(5), hour(6))]
  expect periods_after(resumed + [:told(:owner)]) == [(hour(5), hour(6)), (hour(10), none)]
}

test "a notice lapses if the vehicle turns out to need a tow, or is worked on" {
  expect periods_after([:estimate("hub", 90), :told(:owner), :unsafe("hub")]).is_empty()
  expect periods_after([:estimate("hub", 90), :unsafe("hub"), :told(:owner)]) == [(hour(7), none)]
  expect periods_after([:estimate("hub", 90), :unsafe("hub"), :told(:owner), :work("hub", 5)])
    .is_empty()
}
