// Exact amounts of money, and the overrun that's tolerated on a spending cap.

pub type Dollars = Decimal(2)

// The upper limit leaves room to add up all of a job's caps and tolerances in 64 bits.
pub const max_amount: Dollars = 1_000_000_000_000_000
pub type Amount = Dollars where 0 <= it <= max_amount

pub type Hundredths = Decimal(2)
pub type Percent = Hundredths where 0 <= it <= 100

// How far past a cap a party may be billed: a percentage of the cap, up to an optional ceiling.
pub data Tolerance { percent: Percent = 0, ceiling: Amount? = none }

// Whether a bill keeps within a cap and its tolerance. Both are in cents, and nothing is rounded.
pub spec fn Tolerance.permits(self, cap: Int, billed: Int) -> Bool {
  overrun = billed - cap
  overrun * 10_000 <= cap * @percent.units
    and if @ceiling is some(ceiling) { overrun <= ceiling.units } else { true }
}

// The largest bill that's permitted.
pub spec fn Tolerance.most(self, cap: Int) -> Int {
  claim every billed: Int { @permits(cap, billed) == (billed <= result) }

  overrun = (cap * @percent.units).floor_div(10_000)
  cap + if @ceiling is some(ceiling) { min(overrun, ceiling.units) } else { overrun }
}

// The most that may be billed against a cap. A fraction of a cent goes to the payer.
pub fn Tolerance.limit(self, cap: Amount) -> Dollars {
  claim cap <= result <= cap * 2
  claim every billed: Dollars { @permits(cap.units, billed.units) == (billed <= result) }

  overrun = cap.mul_div(@percent.units, 10_000, :down) else never
  cap + if @ceiling is some(ceiling) { min(overrun, ceiling) } else { overrun }
}
