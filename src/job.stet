// One repair: its estimate, each party's approval, and who pays for what's been spent on it.
import ./approval { Approval, Reach }
import ./money { Amount, Dollars, max_amount }
import ./terms { Party, Terms }

// Why a job's own approvals don't let it go on.
pub type Gap =
  | unapproved
  | short(Dollars)  // The caps alone leave this much of the estimate uncovered.
  | used_up         // The job has overrun its estimate, and nobody may be billed any more.

// What a party last said about a job.
pub type Reply =
  | unasked
  | unclear
  | answered(price: Amount)  // It said yes or no, when the job was expected to cost this much.

pub type Job {
  pub readonly estimate: Amount,
  // The jobs that this one depends on directly.
  pub readonly needs: Set<Text> = Set(),
  pub readonly is_done: Bool = false,
  // The vehicle mustn't be driven until this job is done.
  pub readonly is_unsafe: Bool = false,
  // Work has begun, and the vehicle hasn't been put back together since.
  pub readonly is_apart: Bool = false,
  // Work has been logged at some time, even for nothing. Parts don't count.
  pub readonly has_had_work: Bool = false,
  pub readonly referred_to: Party? = none,
  // These two are indexed by Party.
  approvals: [Approval; 3],
  replies: [Reply; 3] = [:unasked, :unasked, :unasked],
  pub readonly spent: Amount = 0,
  // The part of `spent` that the garage carries, because nobody authorized it.
  pub readonly unbilled: Amount = 0,
}
  // Every cent is billed to one party or carried by the garage.
  claim @spent == @owed_by(:insurer) + @owed_by(:rental) + @owed_by(:owner) + @unbilled

pub fn Job.new(estimate: Amount, terms: Terms) -> Job {
  var job = Job {
    estimate,
    approvals: [
      Approval.new(terms.tolerance(:insurer)),
      Approval.new(terms.tolerance(:rental)),
      Approval.new(terms.tolerance(:owner)),
    ],
  }

  job.approve_if_small(terms)
  job
}

pub fn Job.approval(self, party: Party) -> Approval { @approvals[Int(party)] }

pub fn Job.owed_by(self, party: Party) -> Dollars { @approval(party).owed() }

pub fn Job.reply(self, party: Party) -> Reply { @replies[Int(party)] }

// What the whole job is now expected to cost.
pub fn Job.price(self) -> Amount { max(@estimate, @spent) }

pub fn Job.prevents_driving(self) -> Bool { @is_apart or (@is_unsafe and not @is_done) }

pub fn Job.revise(edit self, estimate: Amount, terms: Terms) {
  @estimate = estimate
  @approve_if_small(terms)
}

pub fn Job.depend_on(edit self, other: Str) { @needs.add(other) }

pub fn Job.mark_unsafe(edit self) { @is_unsafe = true }

pub fn Job.note_work(edit self) {
  @has_had_work = true
  @is_apart = true
}

pub fn Job.reassemble(edit self) { @is_apart = false }

pub fn Job.finish(edit self) {
  @is_done = true
  @is_apart = false
}

pub fn Job.refer_to(edit self, party: Party) { @referred_to = party }

// Sets aside the party's last answer, but not its approval. A call back that's due stays due.
pub fn Job.ask_again(edit self, party: Party) {
  if @reply(party) is :answered(_) { @replies[Int(party)] = :unasked }
}

// An answer that couldn't be made out neither gives an approval nor takes one away.
pub fn Job.note_unclear(edit self, party: Party) { @replies[Int(party)] = :unclear }

pub fn Job.approve(edit self, party: Party, cap: Amount) {
  @approvals[Int(party)].approve(cap)
  @replies[Int(party)] = :answered(@price())
}

// Gives the customer the cap that they signed for, if the job is small. Nobody was phoned, so no
// reply changes. It's only for a customer who has never answered, so it can't undo a yes or a no.
fn Job.approve_if_small(edit self, terms: Terms) {
  limit = terms.small_job_limit else return
  edit approval = @approvals[Int(terms.customer)]
  if @estimate <= limit and approval.basis is none { approval.approve(limit, :small_job) }
}

pub fn Job.withdraw(edit self, party: Party) {
  @approvals[Int(party)].withdraw()
  @replies[Int(party)] = :answered(@price())
}

// How much more may be billed for the job, to all the parties together.
pub fn Job.room(self, reach: Reach) -> Dollars {
  claim result.units == Party.all.sum(party => @approval(party).room(reach).units)

  @approval(:insurer).room(reach) + @approval(:rental).room(reach) + @approval(:owner).room(reach)
}

// Somebody's approval is in force, the rest of the estimate fits, and an overrun has room to go on.
pub spec fn Job.is_funded(self) -> Bool {
  (any party: Party { @approval(party).cap is not none })
    and @estimate.units - @spent.units <= @funds()
    and (@spent <= @estimate or @funds() > 0)
}

// The cents that count towards the rest of the estimate.
pub spec fn Job.funds(self) -> Int {
  is_untouched = every party: Party { @approval(party).charged == 0 }
  if is_untouched { @room(:cap).units } else { @room(:tolerance).units }
}

// Returns none if the approvals cover what's left of the estimate. A tolerance is for overruns, so
// it doesn't count until something has been charged: a job has to fit within the caps to start.
// Nor does it make a shortfall any smaller.
pub fn Job.gap(self) -> Gap? {
  claim (result is none) == @is_funded()
  claim (result is some(:unapproved)) == every party: Party { @approval(party).cap is none }
  claim if result is some(:short(amount)) {
    @estimate.units - @spent.units > @funds() and 0 < amount == @estimate - @spent - @room(:cap)
  }

  claim if result is some(:used_up) { @spent > @estimate and @funds() == 0 }

  if @approvals.all(approval => approval.cap is none) { return :unapproved }

  has_started = @approvals.any(approval => approval.charged > 0)
  room = @room(if has_started { :tolerance } else { :cap })
  remaining = @estimate - @spent
  if remaining > room { return :short(remaining - @room(:cap)) }
  if remaining < 0 and room == 0 { return :used_up }
  none
}

// Bills a cost for which the job had permission, and returns what the approvals had no room for.
// Every cap is used up before anyone's tolerance is touched.
pub fn Job.bill(edit self, cost: Amount) -> Amount {
  require @spent + cost <= max_amount

  claim @spent == old @spent + cost and @unbilled == old @unbilled + result
  claim result == max(cost - (old self).room(:tolerance), 0)
  claim every party: Party {
    was = (old self).approval(party)
    now = @approval(party)
    now == was or now.is_charged_since(was)
  }

  // Nobody's tolerance is touched while a cap has room, and nobody pays out of turn.
  claim every party: Party, other: Party {
    if @approval(party).charged > (old self).approval(party).charged {
      is_past_cap = @approval(party).cap is some(cap) and @owed_by(party) > cap
      (if is_past_cap or Int(other) < Int(party) { @approval(other).room(:cap) == 0 })
        and (if is_past_cap and Int(other) < Int(party) { @approval(other).room(:tolerance) == 0 })
    }
  }

  over_caps = charge_in_turn(edit @approvals, cost, :cap)
  excess = charge_in_turn(edit @approvals, over_caps, :tolerance)
  @spent += cost
  @unbilled += excess
  excess
}

fn charge_in_turn(edit approvals: [Approval; 3], cost: Amount, reach: Reach) -> Amount {
  after_insurer = approvals[Int(Party.insurer)].charge(cost, reach)
  after_rental = approvals[Int(Party.rental)].charge(after_insurer, reach)
  approvals[Int(Party.owner)].charge(after_rental, reach)
}

// Records a cost for which the job had no permission.
pub fn Job.carry(edit self, cost: Amount) {
  require @spent + cost <= max_amount

  @spent += cost
  @unbilled += cost
}

// Moves a cost that the garage was carrying to the bill of a party that has agreed to pay it.
pub fn Job.accept(edit self, party: Party, amount: Amount) {
  require amount <= @unbilled

  @approvals[Int(party)].accept(amount)
  @unbilled -= amount
}

// The most of one party's charges that another can take on. No tolerance counts.
pub fn Job.movable(self, from: Party, to: Party) -> Amount {
  min(@approval(from).charged, @approval(to).room(:cap))
}

pub fn Job.move(edit self, amount: Amount, from: Party, to: Party) {
  require from != to and amount <= @movable(from, to)

  @approvals[Int(from)].release(amount)
  _ = @approvals[Int(to)].charge(amount, :cap)  // It all fits, so nothing is left over.
}
