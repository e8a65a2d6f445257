import ./events { Event, Problem }
import ./helpers { after }

// The radiator depends on the pump, which depends on the belt. All but the belt are approved.
fn chain() -> List<Event> {
  [
    :estimate("radiator", 1000),
    :estimate("pump", 400),
    :estimate("belt", 100),
    :depends("radiator", "pump"),
    :depends("pump", "belt"),
    :approve(:insurer, "radiator", 1000),
    :approve(:rental, "pump", 400),
  ]
}

test "an unapproved job holds up everything that depends on it, however indirectly" {
  order = after(chain() + [:parts("radiator", 600)])
  expect order.status("belt") == :stop(:own(:unapproved))
  expect order.status("pump") == :stop(:prerequisite("belt"))
  expect order.status("radiator") == :stop(:prerequisite("belt"))
  expect order.status("wipers") is none
  expect order.owed_by(:insurer) == 0 and order.unbilled() == 600
}

test "a job may start once its prerequisites are approved, but can't be finished before them" {
  events = chain() + [:approve(:owner, "belt", 100), :parts("radiator", 600)]
  expect after(events).status("radiator") == :go_ahead(500, ["pump"])
  expect after(events + [:done("radiator")]) fails Problem.done_too_soon("radiator", "pump")
}

test "withdrawing a prerequisite stops another party's job, which keeps its earlier costs" {
  order = after(
    chain() + [
      :approve(:owner, "belt", 100),
      :parts("radiator", 600),
      :withdraw(:owner, "belt"),
      :work("radiator", 50),
    ]
  )

  expect order.status("radiator") == :stop(:prerequisite("belt"))
  expect order.owed_by(:insurer) == 600 and order.unbilled() == 50
}

test "withdrawing a prerequisite that's already done stops nothing" {
  order = after(chain() + [:approve(:owner, "belt", 100), :done("belt"), :withdraw(:owner, "belt")])
  expect order.status("belt") == :done
  expect order.status("pump") == :go_ahead(440, [])
}

test "a job can't depend on itself" {
  expect after(chain() + [:depends("belt", "belt")]) fails Problem.circular("belt", "belt")
  expect after(chain() + [:depends("belt", "radiator")]) fails Problem.circular("belt", "radiator")
}

test "a job that's reached by two routes is listed once" {
  order = after(chain() + [:depends("radiator", "belt")])
  expect prerequisites(order.jobs, "radiator").keys() == ["pump", "belt"]
}
