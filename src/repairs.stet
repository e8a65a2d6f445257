// The library's front door. A RepairOrder is all that's known about one vehicle, and it changes
// only by applying the next entry of the log.
import ./events { Entry, Event, Problem }
import ./job { Gap, Job }
import ./money { Amount, Dollars, max_amount }
import ./terms { Party, Terms }

// A cost that the garage couldn't bill when it was incurred.
pub data Unauthorized { at: Moment, job: Text, amount: Amount, reason: Gap }

pub type RepairOrder {
  pub readonly terms: Terms,
  pub readonly jobs: Map<Text, Job> = Map(),
  pub readonly unauthorized: List<Unauthorized> = [],
  pub readonly spent: Amount = 0,
  // When the latest entry was made.
  pub readonly as_of: Moment? = none,
}

pub fn RepairOrder.new(take terms: Terms) -> RepairOrder { RepairOrder { terms } }

// `position` counts the log's entries from 0.
pub data BadEntry { position: Int, problem: Problem }

pub fn replay(terms: Terms, log: [Entry]) -> RepairOrder {
  var order = RepairOrder.new(terms)
  for position, entry in log {
    order.apply(entry) catch problem { fail BadEntry { position, problem } }
  }

  order
}

// Fails with a Problem, and changes nothing, if the entry contradicts the log so far.
pub fn RepairOrder.apply(edit self, entry: Entry) {
  claim if fails { identical(self, old self) }

  if @as_of is some(latest) and entry.at < latest { fail Problem.out_of_order }
  @check(entry.event)

  match entry.event {
    :estimate(name, amount) => @jobs[name] = Job.new(amount, @terms)
    :revise(name, amount) => @jobs[name].revise(amount)
    :approve(party, name, cap) => @jobs[name].approve(party, cap)
    :withdraw(party, name) => @jobs[name].withdraw(party)
    :parts(name, cost) | :work(name, cost) => @spend(entry.at, name, cost)
    :done(name) => @jobs[name].finish()
  }

  @as_of = entry.at
}

fn RepairOrder.check(self, event: Event) {
  match event {
    :estimate(name, _) => if @jobs.has(name) { fail Problem.duplicate_job(name) }
    :revise(name, _) | :done(name) => @check_unfinished(name)
    :approve(_, name, _) | :withdraw(_, name) => @check_known(name)
    :parts(name, cost) | :work(name, cost) => {
      @check_unfinished(name)
      if @spent + cost > max_amount { fail Problem.total_too_large }
    }
  }
}

fn RepairOrder.check_known(self, name: Str) {
  if not @jobs.has(name) { fail Problem.unknown_job(name) }
}

fn RepairOrder.check_unfinished(self, name: Str) {
  @check_known(name)
  if @jobs[name].is_done { fail Problem.already_done(name) }
}

// Who pays for a cost is settled when it's incurred, so no later withdrawal can move it.
fn RepairOrder.spend(edit self, at: Moment, name: Str, cost: Amount) {
  gap = @jobs[name].gap()
  var amount = cost
  if gap is none { amount = @jobs[name].bill(cost) } else { @jobs[name].carry(cost) }

  @spent += cost
  if amount > 0 {
    @unauthorized.push(Unauthorized { at, job: name, amount, reason: gap else :used_up })
  }
}

pub fn RepairOrder.owed_by(self, party: Party) -> Dollars {
  @jobs.values().sum(job => job.owed_by(party))
}

// What the garage has spent and can't bill to anyone.
pub fn RepairOrder.unbilled(self) -> Dollars { @jobs.values().sum(job => job.unbilled) }
