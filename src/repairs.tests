import ./helpers { after, hour }
import ./money { Tolerance }

test "each party owes for the jobs that it approved" {
  order = after([
    :estimate("radiator", 1000),
    :estimate("tyre", 200),
    :approve(:insurer, "radiator", 1000),
    :approve(:owner, "tyre", 200),
    :parts("radiator", 600),
    :work("radiator", 450),
    :work("tyre", 180),
  ])

  expect Party.all.map(party => order.owed_by(party)) == [1050, 0, 180]
  expect order.unbilled() == 0 and order.unauthorized.is_empty()
}

test "a withdrawal leaves ordered parts payable, but not the work that follows it" {
  order = after([
    :estimate("radiator", 1000),
    :approve(:owner, "radiator", 1000),
    :parts("radiator", 600),
    :withdraw(:owner, "radiator"),
    :work("radiator", 150),
  ])

  expect order.owed_by(:owner) == 600 and order.unbilled() == 150
  expect order.unauthorized
    == [Unauthorized { at: hour(4), job: "radiator", amount: 150, reason: :own(:unapproved) }]
}

test "an estimate that rises past the limit stops the job until the cap is raised" {
  order = after([
    :estimate("radiator", 1000),
    :approve(:owner, "radiator", 1000),
    :parts("radiator", 600),
    :revise("radiator", 1500),
    :work("radiator", 100),
    :approve(:owner, "radiator", 1500),
    :work("radiator", 800),
  ])

  expect order.owed_by(:owner) == 1400
  expect order.unauthorized.map(cost => (cost.amount, cost.reason)) == [(100, :own(:short(500)))]
}

test "a party can accept an unauthorized cost afterwards, but only once" {
  overrun: List<Event> = [
    :estimate("radiator", 1000),
    :approve(:insurer, "radiator", 1000),
    :work("radiator", 1250),
    :done("radiator"),
    :accept(:owner, "radiator", 100),
  ]

  order = after(overrun)
  expect order.owed_by(:insurer) == 1100 and order.owed_by(:owner) == 100
  expect order.unbilled() == 50
  expect after(overrun + [:accept(:rental, "radiator", 50.01)]) fails Problem.too_much_accepted(
    "radiator",
    50,
  )
}

test "accepting a cost doesn't approve any more work" {
  order = after([:estimate("tyre", 200), :parts("tyre", 150), :accept(:owner, "tyre", 150)])
  expect order.status("tyre") == :stop(:own(:unapproved))
}

test "entries in the same minute count in the order that they were written" {
  var order = after([:estimate("tyre", 200)])
  order.apply(Entry { at: hour(1), event: :work("tyre", 1) })
  order.apply(Entry { at: hour(1), event: :approve(:owner, "tyre", 200) })
  order.apply(Entry { at: hour(1), event: :work("tyre", 2) })
  expect order.owed_by(:owner) == 2 and order.unbilled() == 1
}

test "the largest caps and tolerances add up without overflow" {
  var order = RepairOrder.new(Terms {
    tolerances: Map.of(Party.all, party => (party, Tolerance { percent: 100 })),
  })

  order.apply(Entry { at: hour(0), event: :estimate("engine", max_amount) })
  for party in Party.all {
    order.apply(Entry { at: hour(0), event: :approve(party, "engine", max_amount) })
  }

  expect order.status("engine") == :go_ahead(6_000_000_000_000_000, [])
  order.apply(Entry { at: hour(0), event: :work("engine", max_amount) })
  expect Party.all.map(party => order.owed_by(party)) == [max_amount, 0, 0]
}

fn with_small_jobs(limit: Amount, events: List<Event>) -> RepairOrder {
  replay(Terms { small_job_limit: limit }, events.map(event => Entry { at: hour(0), event }))
}

test "each small job has the whole limit as its cap" {
  order = with_small_jobs(150, [:estimate("a", 150), :estimate("b", 0), :estimate("c", 150.01)])
  expect order.status(each("a", "b")) == :go_ahead(150, [])
  expect order.status("c") == :stop(:own(:unapproved))
}

test "a revision goes by its estimate, and not by what's been spent" {
  order = with_small_jobs(150, [:estimate("a", 400), :parts("a", 300), :revise("a", 140)])
  expect order.status("a") == :go_ahead(150, [])
  expect order.owed_by(:owner) == 0 and order.unbilled() == 300
}

test "a small revision doesn't undo a no, but a new approval does" {
  earlier: List<Event> = each(
    [:estimate("a", 400)],
    [:estimate("a", 100)],
    [:estimate("a", 400), :approve(:owner, "a", 400)],
    [:estimate("a", 400), :approve(:owner, "a", 0)],
  )

  // None of these is a yes from the customer, though each changes their last reply.
  between: List<Event> = each(
    [],
    [:unclear(:owner, "a")],
    [:refer(:owner, "a")],
    [:approve(:insurer, "a", 0), :withdraw(:insurer, "a")],
  )

  events = earlier + [:withdraw(:owner, "a")] + between + [:revise("a", 90), :work("a", 20)]
  order = with_small_jobs(150, events)
  expect order.status("a") == :stop(:own(:unapproved))
  expect order.owed_by(:owner) == 0 and order.unbilled() == 20
  expect with_small_jobs(150, events + [:approve(:owner, "a", 80)]).status("a") == :go_ahead(80, [])
}

test "another party's withdrawal doesn't stop a small revision" {
  refused: List<Event> = [:approve(:insurer, "a", 400), :withdraw(:insurer, "a")]
  order = with_small_jobs(150, [:estimate("a", 400)] + refused + [:revise("a", 140)])
  expect order.status("a") == :go_ahead(150, [])
}

test "a small revision sets aside no answer" {
  order = with_small_jobs(150, [
    :estimate("a", 400),
    :approve(:insurer, "a", 50),
    :withdraw(:owner, "a"),
    :revise("a", 140),
    :revise("a", 400),
  ])

  expect order.status("a") == :stop(:own(:short(350)))
  expect order.calls() == [Call { party: :owner, about: :collect }]
}

test "the customer's no stands after another no, though the job has been small since" {
  resized: List<Event> = [:revise("a", 140), :revise("a", 400)]
  refusal: List<Event> = [:withdraw(:insurer, "a")]
  later = each(resized + refusal, refusal + resized)
  order = with_small_jobs(150, [:estimate("a", 400), :withdraw(:owner, "a")] + later)
  expect order.status("a") == :stop(:own(:unapproved))
  expect order.calls() == [Call { party: :owner, about: :collect }]
}
