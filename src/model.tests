// Compares the library with a slow model that's written from NOTES.md. The model counts in cents,
// hands them out one at a time, and calls nothing of the library's.
import random
import ./calls { Call, Request }
import ./departure { Departure }
import ./events { Entry, Event }
import ./helpers { hour }
import ./job { Gap }
import ./money { Amount, Dollars, Hundredths, Tolerance }
import ./repairs { RepairOrder, replay }
import ./terms { Party, StorageRate, Terms }

const names: List<Text> = ["a", "b", "c", "d"]
const payers: List<Party> = [:insurer, :rental, :owner]

type ModelJob {
  terms: Terms,
  estimate: Int = 0,
  spent: Int = 0,
  needs: List<Text> = [],
  caps: Map<Party, Int> = Map(),
  has_small_job_cap: Bool = false,
  has_customer_said_no: Bool = false,
  charged: List<Party> = [],  // Who pays for each cent.
  accepted: List<Party> = [],
  is_done: Bool = false,
  is_unsafe: Bool = false,
  is_apart: Bool = false,
  has_had_work: Bool = false,
  referred_to: Party? = none,
  answered_at: Map<Party, Int> = Map(),  // The price that each party last answered about.
  // The price that each party but the customer refused, if that's still its latest answer.
  refused_at: Map<Party, Int> = Map(),
  unclear: Set<Party> = Set(),
}

type Model {
  terms: Terms,
  now: Int = 0,  // In hours.
  latest_entry: Int? = none,
  jobs: Map<Text, ModelJob> = Map(),
  collected: Int? = none,
  told: Int? = none,
  missed: List<Party> = [],
  // Each past hour for which storage may be charged, and the hour of the notice that allows it.
  stored_hours: Map<Int, Int> = Map(),
  storage_fee: Int = 0,
  credit: List<Party> = [],  // Who paid each cent that hasn't been given back.
}

fn ModelJob.room(self, party: Party, with_tolerance: Bool) -> Int {
  cap = @caps.get(party) else return 0
  var overrun = 0
  if with_tolerance and @terms.tolerances.get(party) is some(tolerance) {
    overrun = cap * tolerance.percent.units / 10_000
    if tolerance.ceiling is some(ceiling) { overrun = min(overrun, ceiling.units) }
  }

  max(cap + overrun - (@charged + @accepted).count(p => p == party), 0)
}

fn ModelJob.unbilled(self) -> Int { @spent - @charged.size - @accepted.size }

fn ModelJob.is_funded(self) -> Bool {
  room = payers.sum(party => @room(party, @charged.size > 0))
  @caps.size > 0 and @spent + room >= @estimate and (room > 0 or @spent <= @estimate)
}

// Why a job isn't funded.
fn ModelJob.lack(self) -> Gap {
  if @caps.size == 0 { return :unapproved }
  if @spent > @estimate { return :used_up }
  :short(Dollars.units(@estimate - @spent - payers.sum(party => @room(party, false))))
}

// Only the customer is asked for a sum that counts on a small-job cap.
fn ModelJob.request(self, party: Party) -> Request {
  if @lack() == :unapproved { return :unapproved }
  if @lack() == :used_up { return :used_up }
  counted = if party != @terms.customer and @has_small_job_cap {
    payers.filter(other => other != @terms.customer)
  } else {
    payers
  }

  :short(Dollars.units(@estimate - @spent - counted.sum(other => @room(other, false))))
}

fn ModelJob.set_estimate(edit self, cents: Int) {
  @estimate = cents
  if @caps.has(@terms.customer) or @has_customer_said_no { return }
  if @terms.small_job_limit is some(limit) and cents <= limit.units {
    @caps[@terms.customer] = limit.units
    @has_small_job_cap = true
  }
}

fn ModelJob.hear_answer(edit self, party: Party) {
  if party == @terms.customer { @has_small_job_cap = false }
  if @caps.has(party) or @caps.has(@terms.customer) {
    _ = @answered_at.swap_remove(@terms.customer)
  }

  @answered_at[party] = max(@estimate, @spent)
  _ = @unclear.swap_remove(party)
  _ = @refused_at.swap_remove(party)
  if party != @terms.customer and not @caps.has(party) {
    @refused_at[party] = max(@estimate, @spent)
  }
}

// Those who might pay for the job and haven't answered at its present price, in order.
fn ModelJob.still_to_ask(self) -> List<Party> {
  var queue = payers.filter(party => @caps.has(party))
  if @referred_to is some(party) { queue.push(party) }
  queue.retain(party => party != @terms.customer)
  queue.push(@terms.customer)
  for refuser, price in @refused_at {
    if max(@estimate, @spent) >= price and not @unclear.has(refuser) {
      queue.retain(party => party != refuser)
    }
  }

  queue.filter(party => @unclear.has(party) or @answered_at.get(party) != max(@estimate, @spent))
}

fn ModelJob.is_turned_down(self) -> Bool {
  not @is_done and not @is_funded() and @still_to_ask().is_empty() and @unclear.is_empty()
}

fn Model.may_go_ahead(self, name: Str) -> Bool {
  job = @jobs[name]
  not job.is_done
    and job.is_funded()
    and job.needs.all(other => @jobs[other].is_done or @may_go_ahead(other))
}

fn Model.leads_to(self, from: Str, to: Str) -> Bool {
  from == to or @jobs[from].needs.any(other => @leads_to(other, to))
}

fn Model.departure(self) -> Departure {
  if @collected is some(n) { return :collected(hour(n)) }
  if @jobs.keys().any(name => @may_go_ahead(name)) { return :not_yet }
  is_unfit = @jobs.values().any(job => not job.is_done and (job.is_unsafe or job.is_apart))
  if is_unfit { :by_tow } else { :driven }
}

fn Model.calls(self) -> List<Call> {
  var calls = List<Call>()
  if @collected is not none { return calls }
  for name, job in @jobs {
    if job.is_done { continue }
    for party in payers {
      if job.unclear.has(party) { calls.push(Call { party, about: :confirm(name) }) }
    }

    is_hopeless = @jobs.any((other, needed) => needed.is_turned_down() and @leads_to(name, other))
    if job.is_funded() or is_hopeless { continue }
    if job.still_to_ask().first() is some(party) and not job.unclear.has(party) {
      calls.push(Call { party, about: :approve(name, job.request(party)) })
    }
  }

  is_up_to_the_mechanic = @jobs.values().any(job => {
    not job.is_done
      and not job.is_funded()
      and job.lack() == :used_up
      and job.caps.has(@terms.customer)
  })

  if calls.is_empty() and @departure() != :not_yet and @told is none and not is_up_to_the_mechanic {
    calls.push(Call { party: @terms.customer, about: :collect })
  }

  calls
}

fn Model.is_open(self, name: Str) -> Bool {
  @collected is none and @jobs.get(name) is some(job) and not job.is_done
}

fn Model.allows(self, event: Event) -> Bool {
  match event {
    :estimate(name, _) => @collected is none and not @jobs.has(name)
    :revise(name, _) | :parts(name, _) | :work(name, _) => @is_open(name)
    :unsafe(name) | :reassembled(name) => @is_open(name)
    :depends(name, other) => @is_open(name) and @jobs.has(other) and not @leads_to(other, name)
    :done(name) => @is_open(name)
      and @jobs[name].needs.all(other => @jobs[other].is_done)
      and (not @jobs[name].is_unsafe or @may_go_ahead(name) or @jobs[name].has_had_work)
    :refer(_, name) => @collected is none and @jobs.has(name)
    :unclear(_, name) | :approve(_, name, _) | :withdraw(_, name) => @jobs.has(name)
    :accept(_, name, amount) => @jobs.has(name) and amount.units <= @jobs[name].unbilled()
    :missed(_) | :told(_) | :paid(_, _) => true
    :refunded(party, amount) => amount == 0 or @balance(party) + amount.units <= 0
    :move(name, amount, from, to) => @jobs.get(name) is some(job)
      and from != to
      and job.caps.has(to)
      and amount.units <= job.charged.count(p => p == from)
      and amount.units <= job.room(to, false)
    :collected => @collected is none
  }
}

fn Model.spend(edit self, name: Str, cents: Int) {
  is_permitted = @may_go_ahead(name)
  edit job = @jobs[name]
  job.spent += cents
  if not is_permitted { return }
  for _ in 0..cents {
    under_cap = payers.filter(party => job.room(party, false) > 0)
    under_limit = payers.filter(party => job.room(party, true) > 0)
    if (under_cap + under_limit).first() is some(party) { job.charged.push(party) }
  }
}

fn Model.apply(edit self, event: Event) {
  before = @departure()
  @latest_entry = @now
  match event {
    :estimate(name, amount) => {
      @jobs[name] = ModelJob { terms: @terms }
      @jobs[name].set_estimate(amount.units)
    }
    :revise(name, amount) => @jobs[name].set_estimate(amount.units)
    :depends(name, other) => @jobs[name].needs.push(other)
    :unsafe(name) => @jobs[name].is_unsafe = true
    :refer(party, name) => {
      @jobs[name].referred_to = party
      _ = @jobs[name].answered_at.swap_remove(party)
      _ = @jobs[name].refused_at.swap_remove(party)
    }
    :missed(party) => @missed.push(party)
    :unclear(party, name) => @jobs[name].unclear.add(party)
    :approve(party, name, cap) => {
      @jobs[name].caps[party] = cap.units
      @jobs[name].hear_answer(party)
    }
    :withdraw(party, name) => {
      _ = @jobs[name].caps.swap_remove(party)
      if party == @terms.customer { @jobs[name].has_customer_said_no = true }
      @jobs[name].hear_answer(party)
    }
    :accept(party, name, amount) => {
      edit job = @jobs[name]
      job.accepted.grow_by(amount.units, party)
      if job.caps.has(party) { _ = job.answered_at.swap_remove(party) }
    }
    :parts(name, cost) => @spend(name, cost.units)
    :work(name, cost) => {
      @spend(name, cost.units)
      @jobs[name].is_apart = true
      @jobs[name].has_had_work = true
      @told = none
    }
    :reassembled(name) => @jobs[name].is_apart = false
    :done(name) => @jobs[name].is_done = true
    :told(party) => if party == @terms.customer and before is :by_tow | :driven {
      @told = @told else @now
    }
    :collected => @collected = @now
    :paid(party, amount) => @credit.grow_by(amount.units, party)
    :refunded(party, amount) => for _ in 0..amount.units {
      _ = @credit.remove(@credit.find(party) else panic("only what was paid can be owed"))
    }
    :move(name, amount, from, to) => {
      edit job = @jobs[name]
      for _ in 0..amount.units {
        cent = job.charged.find(from) else panic("only what was charged can move")
        job.charged[cent] = to
      }

      _ = job.answered_at.swap_remove(@terms.customer)
    }
  }

  if event is :unclear(party, _)
      | :approve(party, _, _)
      | :withdraw(party, _)
      | :accept(party, _, _)
      | :told(party) {
    @missed.retain(other => other != party)
  }

  if @departure() != before { @told = none }
}

fn Model.pass_an_hour(edit self) {
  if @told is some(told) and hour(@now) >= hour(told) + @terms.grace {
    @stored_hours[@now] = told

    // A day is billed as every 24th hour under one notice ends.
    if @stored_hours.count((_, notice) => notice == told) % 24 == 0
        and @terms.storage_rate is some(rate) {
      @storage_fee = min(@storage_fee + rate.daily.units, rate.ceiling.units)
    }
  }

  @now += 1
}

fn Model.repair_bill(self, party: Party) -> Int {
  @jobs.values().sum(job => (job.charged + job.accepted).count(p => p == party))
}

fn Model.balance(self, party: Party) -> Int {
  storage = if party == @terms.customer { @storage_fee } else { 0 }
  @repair_bill(party) + storage - @credit.count(p => p == party)
}

fn cents_below(edit rng: random.Rng, limit: Int) -> Amount { Dollars.units(rng.below(limit)) }

fn draw_terms(edit rng: random.Rng) -> Terms {
  var terms = Terms { customer: payers[rng.below(payers.size)], grace: 1h * rng.below(4) }
  for party in payers {
    if rng.below(4) == 0 { continue }
    percent = Hundredths.units([0, 1000, 2500, 10_000, rng.below(10_001)][rng.below(5)])
    ceiling: Amount? = if rng.below(2) == 0 { cents_below(edit rng, 10) } else { none }
    terms.tolerances[party] = Tolerance { percent, ceiling }
  }

  daily = cents_below(edit rng, 10)
  terms.storage_rate = match rng.below(4) {
    0 => none
    1 => StorageRate { daily }
    else => StorageRate { daily, ceiling: cents_below(edit rng, 30) }
  }

  // Estimates often meet a round limit exactly.
  terms.small_job_limit = match rng.below(4) {
    0 => cents_below(edit rng, 50)
    1 => Dollars.units(10 * rng.below(4))
    else => none
  }

  terms
}

// The weights keep a log busy for a good while, before its jobs are done or the vehicle is gone.
fn draw_event(edit rng: random.Rng, customer: Party) -> Event {
  name = names[rng.below(names.size)]
  party = payers[rng.below(payers.size)]
  match rng.below(100) {
    0..=14 => :estimate(name, cents_below(edit rng, 50))
    15..=19 => :revise(name, cents_below(edit rng, 70))
    20..=26 => :depends(name, names[rng.below(names.size)])
    27..=28 => :unsafe(name)
    29 => :refer(party, name)
    30 => :missed(party)
    31 => :unclear(party, name)
    32..=51 => :approve(party, name, cents_below(edit rng, 60))
    52..=59 => :withdraw(party, name)
    60..=62 => :accept(party, name, cents_below(edit rng, 10))
    63..=71 => :parts(name, cents_below(edit rng, 30))
    72..=82 => :work(name, cents_below(edit rng, 30))
    83..=85 => :reassembled(name)
    86..=89 => :done(name)
    90..=98 => :told(party)
    else => if rng.below(3) == 0 { :collected } else { :told(customer) }
  }
}

// Mostly phone calls about jobs that depend on each other, at a few prices that come round again.
fn draw_phone_event(edit rng: random.Rng, customer: Party) -> Event {
  name = names[rng.below(names.size)]
  party = payers[rng.below(payers.size)]
  price: Amount = Dollars.units(10 * rng.below(4))
  match rng.below(100) {
    0..=14 => :estimate(name, price)
    15..=22 => :revise(name, price)
    23..=37 => :depends(name, names[rng.below(names.size)])
    38..=45 => :refer(party, name)
    46..=53 => :missed(party)
    54..=59 => :unclear(party, name)
    60..=69 => :approve(party, name, price)
    70..=84 => :withdraw(party, name)
    else => :withdraw(customer, name)
  }
}

// Most of this is about one job, so that it often has charges to move and a cap to move them to.
fn draw_account_event(edit rng: random.Rng) -> Event {
  name = names[if rng.below(4) == 0 { rng.below(names.size) } else { 0 }]
  party = payers[rng.below(payers.size)]
  match rng.below(100) {
    0..=9 => :estimate(name, cents_below(edit rng, 40))
    10..=24 => :approve(party, name, cents_below(edit rng, 40))
    25..=34 => :parts(name, cents_below(edit rng, 20))
    35..=44 => :paid(party, cents_below(edit rng, 30))
    45..=59 => :refunded(party, cents_below(edit rng, 15))
    else => :move(name, cents_below(edit rng, 12), party, payers[rng.below(payers.size)])
  }
}

fn expect_same_status(order: RepairOrder, model: Model, name: Str) {
  status = order.status(name)
  job = model.jobs.get(name) else {
    expect status is none
    return
  }

  for party in payers {
    approval = order.jobs[name].approval(party)
    expect (approval.cap is not none and approval.basis == :small_job)
      == (party == model.terms.customer and job.has_small_job_cap)
  }

  if job.is_done {
    expect status == :done
  } else if model.collected is not none {
    expect status == :left_undone
  } else if model.may_go_ahead(name) {
    room = Dollars.units(payers.sum(party => job.room(party, true)))
    waits_for = Set.of(job.needs).keys().filter(other => not model.jobs[other].is_done)
    expect status == :go_ahead(room, waits_for)
  } else if job.is_funded() {
    expect status is some(:stop(:prerequisite(other)))
      and model.leads_to(name, other)
      and not model.jobs[other].is_done
      and not model.jobs[other].is_funded()
  } else {
    expect status == :stop(:own(job.lack()))
  }
}

fn expect_agreement(order: RepairOrder, model: Model) {
  for party in payers {
    expect order.owed_by(party).units == model.repair_bill(party)
    expect order.balance(party, hour(model.now)).units == model.balance(party)
    expect order.missed_calls(party) == model.missed.count(p => p == party)
  }

  expect order.unbilled().units == model.jobs.values().sum(job => job.unbilled())
  expect order.unauthorized.sum(cost => cost.amount.units)
    == model.jobs.values().sum(job => job.spent - job.charged.size)
  expect order.departure() == model.departure()
  expect order.storage.has_notice() == (model.told is not none)
  expect order.calls() == model.calls()
  for name in names { expect_same_status(order, model, name) }
}

fn expect_same_storage(order: RepairOrder, model: Model) {
  for past in 0..model.now {
    periods = order.storage.periods.filter(
      period => period.from <= hour(past) < (period.until else hour(model.now))
    )

    notices: List<Moment> = if model.stored_hours.get(past) is some(told) {
      [hour(told)]
    } else {
      []
    }

    expect periods.map(period => period.told_at) == notices
  }
}

fn compare_on_a_log(seed: u64, draw: fn(edit random.Rng, Party) -> Event) {
  var rng = random.new(seed)
  terms = draw_terms(edit rng)
  var order = RepairOrder.new(terms), model = Model { terms }, log = List<Entry>()
  for _ in 0..80 {
    // A third of the entries have the same time as the one before.
    for _ in 0..rng.below(3) { model.pass_an_hour() }

    // Now and then, a vehicle that's waiting to be collected is left for days.
    if model.told is not none and rng.below(4) == 0 {
      for _ in 0..rng.below(60) { model.pass_an_hour() }
    }

    event = draw(edit rng, terms.customer)
    if model.latest_entry is some(latest) {
      expect order.apply(Entry { at: hour(latest) - 1m, event }) fails :out_of_order
    }

    if model.allows(event) {
      order.apply(Entry { at: hour(model.now), event })
      model.apply(event)
      log.push(Entry { at: hour(model.now), event })
    } else {
      expect order.apply(Entry { at: hour(model.now), event }) fails _
    }

    expect_agreement(order, model)
  }

  expect_same_storage(order, model)
  expect replay(terms, log) == order
}

test "the library agrees with a slow model" (seed: u64) { compare_on_a_log(seed, draw_event) }

test "the library agrees with a slow model when the phone is busy" (seed: u64) {
  compare_on_a_log(seed, (edit rng, customer) => {
    if rng.below(5) == 0 {
      draw_event(edit rng, customer)
    } else {
      draw_phone_event(edit rng, customer)
    }
  })
}

test "the library agrees with a slow model while the account is settled" (seed: u64) {
  compare_on_a_log(seed, (edit rng, customer) => {
    if rng.below(2) == 0 { draw_account_event(edit rng) } else { draw_event(edit rng, customer) }
  })
}
