// When storage may be charged: from a grace period after a notice to collect, until it lapses.
// And the fee for that time.
import ./money { Amount, Dollars }
import ./terms { Grace, StorageRate }

// `until` is none if the notice still stands, and then `from` may be in the future.
pub data Period { told_at: Moment, from: Moment, until: Moment? }

pub spec fn Period.has_ended_by(self, at: Moment) -> Bool { @until is some(end) and end <= at }

// The most whole days that fit in the period, if it ends at `at` or has ended already.
pub spec fn Period.whole_days(self, at: Moment) -> Int {
  claim result >= 0 and (@until else at).micros() < @end_of_day(result + 1)
  claim result == 0 or @end_of_day(result) <= (@until else at).micros()

  max((@until else at).micros() - @from.micros(), 0) / 24h.micros()
}

// In microseconds, as a Moment is. The first day is day 1.
pub spec fn Period.end_of_day(self, day: Int) -> Int { @from.micros() + day * 24h.micros() }

// A period that's still open runs to `at`. A part day doesn't count.
fn Period.days(self, at: Moment) -> Size {
  claim result == @whole_days(at)

  max((@until else at) - @from, 0s) / 24h
}

pub type Storage { pub readonly grace: Grace, pub readonly periods: List<Period> = [] }
  claim every period in @periods { period.told_at <= period.from == period.told_at + @grace }
  // Only the latest notice can still stand.
  claim every i in 0..@periods.size - 1 { @periods[i].until is not none }

pub fn Storage.new(grace: Grace) -> Storage { Storage { grace } }

pub fn Storage.has_notice(self) -> Bool {
  claim result == any period in @periods { period.until is none }

  @periods.last() is some(period) and period.until is none
}

pub spec fn Storage.was_told_at(self, at: Moment) -> Bool {
  any period in @periods { period.told_at == at }
}

pub spec fn Storage.periods_with_notice(self, at: Moment) -> [Period] {
  if @has_notice() { return @periods }
  @periods + [Period { told_at: at, from: at + @grace, until: none }]
}

pub spec fn Storage.periods_ended(self, at: Moment) -> [Period] {
  if not @has_notice() { return @periods }
  earlier = @periods[..@periods.size - 1]
  last = @periods[@periods.size - 1]
  if at <= last.from { earlier } else { earlier + [Period { ..last, until: at }] }
}

// A reminder doesn't move the start, while the first notice stands.
pub fn Storage.give_notice(edit self, at: Moment) {
  claim @grace == old @grace
  claim @periods == (old self).periods_with_notice(at)

  if @has_notice() { return }
  @periods.push(Period { told_at: at, from: at + @grace, until: none })
}

// A notice that lapses within its grace period leaves nothing to charge.
pub fn Storage.end_notice(edit self, at: Moment) {
  claim @grace == old @grace
  claim @periods == (old self).periods_ended(at) and not @has_notice()

  if not @has_notice() { return }
  period = @periods.pop() else never
  if period.from < at { @periods.push(Period { ..period, until: at }) }
}

// Part days aren't added together across periods.
pub fn Storage.days(self, at: Moment) -> Size {
  claim result == @periods.sum(period => period.whole_days(at))

  @periods.sum(period => period.days(at))
}

// `is_limited` is true if the ceiling has cut the amount.
pub data Fee { days: Size, daily: Amount, amount: Amount, is_limited: Bool }

pub fn Fee.new(rate: StorageRate, days: Size) -> Fee {
  claim result.days == days and result.daily == rate.daily
  claim result.amount.units == min(rate.daily.units * days, rate.ceiling.units)
  claim result.is_limited == (result.amount.units < rate.daily.units * days)

  // Before the ceiling, the cents needn't fit in 64 bits.
  cents = i128(rate.daily.units) * days
  is_limited = cents > rate.ceiling.units
  amount: Amount = if is_limited { rate.ceiling } else { Dollars.units(Int(cents)) }
  Fee { days, daily: rate.daily, amount, is_limited }
}
