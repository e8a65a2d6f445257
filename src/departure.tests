import ./events { Event, Problem }
import ./helpers { after, hour }

fn brakes_then(events: List<Event>) -> List<Event> { [:estimate("brakes", 500)] + events }

fn departure(events: List<Event>) -> Departure { after(brakes_then(events)).departure() }

test "only approved work holds the vehicle" {
  expect after([]).departure() == :driven
  expect departure([]) == :driven
  expect departure([:approve(:owner, "brakes", 500)]) == :not_yet
  expect departure([:approve(:owner, "brakes", 500), :done("brakes")]) == :driven
  expect departure([:approve(:owner, "brakes", 500), :withdraw(:owner, "brakes")]) == :driven
}

test "an approved job that's held up by another doesn't hold the vehicle" {
  expect departure([
    :approve(:owner, "brakes", 500),
    :estimate("hub", 90),
    :depends("brakes", "hub"),
  ]) == :driven
}

test "an unsafe vehicle has to be towed until the job is done" {
  expect departure([:unsafe("brakes"), :withdraw(:owner, "brakes")]) == :by_tow
  expect departure([:unsafe("brakes"), :reassembled("brakes")]) == :by_tow
  expect departure([:unsafe("brakes"), :work("brakes", 0), :done("brakes")]) == :driven
}

test "a vehicle that's left in pieces has to be towed until it's put back together" {
  stopped: List<Event> = [
    :approve(:owner, "brakes", 500),
    :work("brakes", 80),
    :withdraw(:owner, "brakes"),
  ]
  expect departure(stopped) == :by_tow
  expect departure(stopped + [:reassembled("brakes")]) == :driven
  expect departure([:parts("brakes", 80)]) == :driven
}

test "once the vehicle is collected, work ends but costs can still be accepted" {
  gone = brakes_then([:parts("brakes", 80), :approve(:owner, "brakes", 100), :collected])
  order = after(gone + [:missed(:owner), :accept(:owner, "brakes", 80)])
  expect order.departure() == :collected(hour(3))
  expect order.status("brakes") == :left_undone and order.owed_by(:owner) == 80
  expect after(brakes_then([:collected])).calls().is_empty()
  expect after(gone + [:work("brakes", 1)]) fails Problem.already_collected
}
