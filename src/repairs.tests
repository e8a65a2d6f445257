import ./helpers { after, hour }
import ./money { Tolerance, max_amount }

test "each party owes for the jobs that it approved" {
  order = after([
    :estimate("radiator", 1000),
    :estimate("tyre", 200),
    :approve(:insurer, "radiator", 1000),
    :approve(:owner, "tyre", 200),
    :parts("radiator", 600),
    :work("radiator", 450),
    :work("tyre", 180),
  ])

  expect Party.all.map(party => order.owed_by(party)) == [1050, 0, 180]
  expect order.unbilled() == 0 and order.unauthorized.is_empty()
}

test "a withdrawal leaves ordered parts payable, but not the work that follows it" {
  order = after([
    :estimate("radiator", 1000),
    :approve(:owner, "radiator", 1000),
    :parts("radiator", 600),
    :withdraw(:owner, "radiator"),
    :work("radiator", 150),
  ])

  expect order.owed_by(:owner) == 600 and order.unbilled() == 150
  expect order.unauthorized
    == [Unauthorized { at: hour(4), job: "radiator", amount: 150, reason: :own(:unapproved) }]
}

test "an estimate that rises past the limit stops the job until the cap is raised" {
  order = after([
    :estimate("radiator", 1000),
    :approve(:owner, "radiator", 1000),
    :parts("radiator", 600),
    :revise("radiator", 1500),
    :work("radiator", 100),
    :approve(:owner, "radiator", 1500),
    :work("radiator", 800),
  ])

  expect order.owed_by(:owner) == 1400
  expect order.unauthorized.map(cost => (cost.amount, cost.reason)) == [(100, :own(:short(500)))]
}

test "a party can accept an unauthorized cost afterwards, but only once" {
  overrun: List<Event> = [
    :estimate("radiator", 1000),
    :approve(:insurer, "radiator", 1000),
    :work("radiator", 1250),
    :done("radiator"),
    :accept(:owner, "radiator", 100),
  ]

  order = after(overrun)
  expect order.owed_by(:insurer) == 1100 and order.owed_by(:owner) == 100
  expect order.unbilled() == 50
  expect after(overrun + [:accept(:rental, "radiator", 50.01)]) fails Problem.too_much_accepted(
    "radiator",
    50,
  )
}

test "accepting a cost doesn't approve any more work" {
  order = after([:estimate("tyre", 200), :parts("tyre", 150), :accept(:owner, "tyre", 150)])
  expect order.status("tyre") == :stop(:own(:unapproved))
}

test "entries in the same minute count in the order that they were written" {
  var order = after([:estimate("tyre", 200)])
  order.apply(Entry { at: hour(1), event: :work("tyre", 1) })
  order.apply(Entry { at: hour(1), event: :approve(:owner, "tyre", 200) })
  order.apply(Entry { at: hour(1), event: :work("tyre", 2) })
  expect order.owed_by(:owner) == 2 and order.unbilled() == 1
}

test "the largest caps and tolerances add up without overflow" {
  var order = RepairOrder.new(Terms {
    tolerances: Map.of(Party.all, party => (party, Tolerance { percent: 100 })),
  })

  order.apply(Entry { at: hour(0), event: :estimate("engine", max_amount) })
  for party in Party.all {
    order.apply(Entry { at: hour(0), event: :approve(party, "engine", max_amount) })
  }

  expect order.status("engine") == :go_ahead(6_000_000_000_000_000, [])
  order.apply(Entry { at: hour(0), event: :work("engine", max_amount) })
  expect Party.all.map(party => order.owed_by(party)) == [max_amount, 0, 0]
}
