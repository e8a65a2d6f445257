// What one party has agreed to pay for one job, and what it has been billed for it.
import ./money { Amount, Dollars, Tolerance, max_amount }

// How far a party's money goes: to its cap, or on into the tolerance.
pub type Reach = cap | tolerance

// What a cap, or the lack of one, rests on: the party's own yes or no, or the term for small jobs.
pub type Basis = answer | small_job

pub type Approval {
  pub readonly tolerance: Tolerance,
  // The cap in force. It's none until the party approves or gets a small-job cap, and again once it
  // withdraws.
  pub readonly cap: Amount? = none,
  // It's none until the party answers or gets a small-job cap.
  pub readonly basis: Basis? = none,
  // A cap that was lowered or withdrawn still accounts for the costs that were charged under it.
  pub readonly highest_cap: Amount = 0,
  pub readonly charged: Amount = 0,
  // Unauthorized costs that the party agreed to afterwards. They use up the cap as charges do, but
  // may also go past it.
  pub readonly accepted: Amount = 0,
}
  claim @tolerance.permits(@highest_cap.units, @charged.units)
  claim if @cap is some(cap) { cap <= @highest_cap and @basis is not none }

pub fn Approval.new(tolerance: Tolerance) -> Approval { Approval { tolerance } }

// The cap is the party's total for the job, and replaces any earlier one.
pub fn Approval.approve(edit self, cap: Amount, basis: Basis = :answer) {
  @cap = cap
  @basis = basis
  @highest_cap = max(@highest_cap, cap)
}

pub fn Approval.withdraw(edit self) {
  @cap = none
  @basis = :answer
}

pub fn Approval.accept(edit self, amount: Amount) {
  require @accepted + amount <= max_amount

  @accepted += amount
}

// Takes back a charge, for another party to pay.
pub fn Approval.release(edit self, amount: Amount) {
  require amount <= @charged

  @charged -= amount
}

pub fn Approval.owed(self) -> Dollars { @charged + @accepted }

// How much more the party may be charged.
pub fn Approval.room(self, reach: Reach) -> Dollars {
  claim result >= 0
  claim every more: Dollars {
    if more > 0 { (more <= result) == @has_room_for(more.units, reach) }
  }

  cap = @cap else return 0
  limit: Dollars = match reach {
    :cap => cap
    :tolerance => @tolerance.limit(cap)
  }

  max(limit - @owed(), 0)
}

// The total to approve, for the cap alone to have `more` extra room. It first has to cover what's
// owed already.
pub fn Approval.cap_for(self, more: Amount) -> Dollars {
  claim result - @owed() == @room(:cap) + more
  claim @tolerance.permits(result.units, @owed().units + @room(:tolerance).units + more.units)
  claim result >= (@cap else 0) + more

  max(@cap else 0, @owed()) + more
}

pub spec fn Approval.has_room_for(self, cents: Int, reach: Reach) -> Bool {
  cap = @cap else return false
  bill = @charged.units + @accepted.units + cents
  match reach {
    :cap => bill <= cap.units
    :tolerance => @tolerance.permits(cap.units, bill)
  }
}

// All that differs from `was` is a higher charge, which leaves the bill within the cap in force and
// its tolerance.
pub spec fn Approval.is_charged_since(self, was: Approval) -> Bool {
  @tolerance == was.tolerance
    and @cap == was.cap
    and @basis == was.basis
    and @highest_cap == was.highest_cap
    and @accepted == was.accepted
    and @charged > was.charged
    and @cap is some(cap)
    and @tolerance.permits(cap.units, @charged.units + @accepted.units)
}

// Charges as much of the cost as there's room for, and returns the rest.
pub fn Approval.charge(edit self, cost: Amount, reach: Reach) -> Amount {
  require @charged + cost <= max_amount

  claim self == old self or @is_charged_since(old self)
  claim @charged + result == old @charged + cost
  claim @charged == old @charged + min(cost, (old self).room(reach))

  taken = min(cost, @room(reach))
  @charged += taken
  cost - taken
}
