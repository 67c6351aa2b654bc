// A recovery in progress: what has happened so far, and the schedule for the rest.
pub module

part recovery_rules, recovery_terms

import time { Date }
import ./agreements { Agreement, Agreements, Terms }
import ./assessment { Assessment }
import ./changes { Changes, Timeline }
import ./deductions { Installment, Limits, Pay }
import ./findings { Party }
import ./ledger { Ledger, Settlement }
import ./money { Amount, Money, Percent }
import ./repayment { Due, PastTheCalendar, Plan, Repayment }

pub data Policy {
  limits: Limits,
  final_percent: Percent? = none,  // replaces the usual percentage on a leaver's final pay
  write_off_up_to: Money = 0,      // a leaver isn't invoiced for this much or less
  changes: Changes = [],           // each replaces some of the figures above, from its date on
}

// `final_pay` is none if there's no more to come, apart from forecast pay up to `last_day`.
pub data Leaving { last_day: Date, final_pay: Pay? }

pub type Recovery {
  pub readonly claimed_on: Date,
  pub readonly policy: Policy,
  pub readonly ledger: Ledger,
  pub readonly history: List<Installment> = [],  // the pay days that were recorded, in order
  pub readonly leaving: Leaving? = none,
  pub readonly agreed: Agreements = Agreements.new(),
  pub readonly disputed: Money = 0,     // the part of what the employee owes that awaits a ruling
  pub readonly ruled_on: Date? = none,  // the latest date that any ruling has given
  pub readonly repayment: Repayment? = none,
  timeline: Timeline,
}
  claim @timeline.changes == @policy.changes

  // What's disputed stays outstanding.
  claim @disputed <= @ledger.employee.outstanding

  // Only a ruling lessens it, so no other call can recover it or write it off.
  claim every method except [record_ruling] { @disputed >= old @disputed }

  // Only a leaver has a plan, and it counts no more as paid than has been recovered.
  claim if @repayment is some(current) {
    @leaving is not none and current.paid <= @ledger.employee.recovered
  }

  // No event changes the overpayment, the limits or the day of the claim.
  claim every method {
    @ledger.overpaid == old @ledger.overpaid
      and @policy == old @policy
      and @claimed_on == old @claimed_on
  }

  // No event brings back a day that a ruling has put in the past.
  claim every method {
    every day: Date {
      if (old self).is_before_ruling(day) { @is_before_ruling(day) }
    }
  }

  // No pay day is recorded twice, or before the claim.
  claim every at, done in @history {
    @claimed_on <= done.on and every earlier in 0..at { @history[earlier].on < done.on }
  }

pub Recovery is Equal

pub data Schedule {
  // each pay day's deduction, until all that's undisputed is taken
  installments: List<Installment>,
  remainder: Money,     // what's still owed after the last of them, and isn't disputed
  next_step: NextStep,  // what to do about the remainder
  disputed: Money = 0,
  dues: List<Due> = [],  // empty unless the next step is to collect
}

// A leaver whose pay ends longer than this after all that's known may have more pay days to come.
const max_days_between_pay = 31

pub type NextStep = nothing | await_more_pay | invoice | write_off | await_ruling | collect

pub type PayError =
  | out_of_order(on: Date)
  | before_claim(on: Date)
  | before_ruling(on: Date, ruled_on: Date)
  | after_leaving(on: Date)
  | too_much(on: Date, amount: Money, allowed: Money)

pub PayError is Shown {
  fn text(self) -> Text {
    match self {
      :out_of_order(on) => "the pay of {on} isn't later than the one before it"
      :before_claim(on) => "the pay of {on} is earlier than the claim"
      :before_ruling(on, ruled_on) => "the pay of {on} is earlier than the ruling of {ruled_on}"
      :after_leaving(on) => "the pay of {on} is later than the leaver's last"
      :too_much(on, amount, allowed) =>
        "at most {allowed} can be recovered from the pay of {on}, and not {amount}"
    }
  }
}

pub fn Recovery.new(assessed: Assessment, policy: Policy) -> Recovery {
  claim result.ledger == Ledger.new(assessed)
  claim result.claimed_on == assessed.claimed_on and result.policy == policy
  claim result.history.size == 0 and result.leaving is none and result.ruled_on is none
  claim result.agreed.given.size == 0 and result.disputed == 0 and result.repayment is none

  timeline = Timeline.new(policy.changes)
  Recovery { claimed_on: assessed.claimed_on, policy, ledger: Ledger.new(assessed), timeline }
}

// What the employee still owes.
pub fn Recovery.owed(self) -> Money { @ledger.employee.outstanding }

// The part of that which no `dispute` holds back, so it can be recovered or written off now.
pub fn Recovery.undisputed(self) -> Money {
  claim result + @disputed == @ledger.employee.outstanding

  @owed() - @disputed
}

// Plans the deductions, each as large as the limits and the agreements allow. `forecast` has to be
// in date order. Its days that have passed, or that a leaver won't be paid on, are skipped, so the
// same forecast can be used again after each event.
pub fn Recovery.schedule(self, forecast: [Pay]) -> Schedule
    fails PastTheCalendar | PayError | money.TooLarge {
  claim if succeeds {
    planned = result.installments.sum(taken => taken.recovery)
    planned + result.remainder + result.disputed == @owed() and result.disputed == @disputed
  }

  // A forecast in date order is accepted, unless the deductions of a pay to come are too large, or
  // the dues run past the calendar.
  spec is_in_order = every i in 1..forecast.size { forecast[i - 1].on < forecast[i].on }
  spec is_in_range = every pay: Pay {
    if @expects(pay, forecast) { pay.deducted() <= money.max_money }
  }

  spec could_overrun = @repayment is some(current) and not current.fits(@undisputed())

  claim if is_in_order and is_in_range { succeeds or (could_overrun and fails PastTheCalendar) }
  claim if succeeds { is_in_order }

  // Each deduction is fair to a pay that the employee will really get.
  claim if succeeds {
    every planned in result.installments {
      any pay: Pay {
        @expects(pay, forecast) and planned.is_fair(pay, @limits_for(pay.on))
      }
    }
  }

  // Apart from a final pay, none is more than was agreed for its day. So only the last can be above
  // its installment, and only if there's no remainder.
  claim if succeeds {
    every at, planned in result.installments {
      @is_as_agreed(planned, at == result.installments.size - 1 and result.remainder == 0)
    }
  }

  // Each such pay gives all that's allowed and agreed, unless only disputed money is left by then.
  claim if succeeds {
    every pay: Pay {
      if @expects(pay, forecast) {
        @takes_most(result.installments, pay)
          or (result.remainder == 0
            and every planned in result.installments { planned.on <= pay.on })
      }
    }
  }

  // Each sweeps up what the earlier ones leave if it can, and otherwise gives what it would with no
  // sweep.
  claim if succeeds {
    every at, planned in result.installments {
      earlier = result.installments[..at].sum(taken => taken.recovery)
      @takes_its_share(planned, @undisputed() - earlier, forecast)
    }
  }

  // Only a leaver's remainder is collected under a plan. With no plan, it's invoiced, or written
  // off if it's small, but never while more pay may come.
  claim if succeeds {
    has_no_plan = @repayment is none
    is_last_resort = has_no_plan and not @may_be_paid_beyond(forecast)
    is_small = result.remainder + @disputed <= @policy.write_off_up_to
    match result.next_step {
      :nothing => result.remainder == 0 and @disputed == 0
      :await_ruling => result.remainder == 0 and @disputed > 0
      :await_more_pay => result.remainder > 0 and has_no_plan and @may_be_paid_beyond(forecast)
      :collect => result.remainder > 0 and @leaving is not none and @repayment is not none
      :write_off => result.remainder > 0 and is_last_resort and is_small
      :invoice => result.remainder > 0 and is_last_resort and not is_small
    }
  }

  // A plan's dues add up to the remainder, and there are no others.
  claim if succeeds and @repayment is some(current) {
    result.dues.sum(due => due.amount) == result.remainder and current.asks_for(result.dues)
  }

  claim if succeeds { (result.dues.size > 0) == (result.next_step == :collect) }

  // No pay is deducted from twice, in this schedule or after it was recorded.
  claim if succeeds {
    every i in 1..result.installments.size {
      result.installments[i - 1].on < result.installments[i].on
    }
  }

  claim if succeeds and @history.last() is some(last) {
    every planned in result.installments { last.on < planned.on }
  }

  var installments = List<Installment>(), remainder = @undisputed()
  for at, pay in forecast {
    invariant every planned in installments { @is_usual_pay_day(planned.on) }
    invariant every planned in installments {
      any done in forecast {
        @expects(done, forecast) and planned.is_fair(done, @limits_for(done.on))
      }
    }

    invariant every planned in installments { at > 0 and planned.on <= forecast[at - 1].on }
    invariant every i in 0..at {
      if @is_usual_pay_day(forecast[i].on) and @is_still_paid_on(forecast[i].on) {
        @takes_most(installments, forecast[i])
          or (remainder == 0 and every planned in installments { planned.on <= forecast[i].on })
      }
    }

    if at > 0 and pay.on <= forecast[at - 1].on { fail PayError.out_of_order(pay.on) }
    if remainder > 0 and @is_usual_pay_day(pay.on) and @lateness(pay.on) is none {
      taken = @deduct(pay, wanted: remainder, rest: remainder)
      remainder -= taken.recovery
      installments.push(taken)
    }
  }

  if remainder > 0 and @final_pay() is some(pay) and @lateness(pay.on) is none {
    taken = @deduct(pay, wanted: remainder, rest: remainder)
    remainder -= taken.recovery
    installments.push(taken)
  }

  dues: List<Due> = if @repayment is some(current) { current.dues(remainder) } else { [] }
  next_step = @next_step(remainder, forecast.last()?.on)
  Schedule { installments, remainder, next_step, disputed: @disputed, dues }
}

// Records that the employee is leaving. A later call replaces this one.
pub fn Recovery.leave(edit self, take leaving: Leaving) fails PayError {
  spec notice = old leaving

  claim self == if succeeds { Recovery { ..old self, leaving: notice } } else { old self }
  claim fails == (notice.final_pay is some(pay) and @is_past(pay.on))

  if leaving.final_pay is some(pay) and @lateness(pay.on) is some(reason) { fail reason }
  @leaving = leaving
}

// Records that `amount` was recovered from this pay, which may differ from the forecast. The amount
// may be less than the limits and the agreements allow, but not more. One that's above the
// installment has to sweep up all that's undisputed.
pub fn Recovery.record_pay(edit self, pay: Pay, amount: Money)
    fails PayError | ledger.NotOwed | money.TooLarge {
  claim if fails { self == old self }
  claim if succeeds {
    @ledger.is_settlement_of(old @ledger, :employee, :recovered, amount)
  }

  claim self == Recovery { ..old self, ledger: @ledger, history: @history }
  claim if succeeds {
    @history.last() is some(last)
      and @history == old @history + [last]
      and last.recovery == amount
      and last.is_fair(pay, @limits_for(pay.on))
      and @is_as_agreed(last, @undisputed() == 0)
  }

  // It's accepted just when the pay is still to come, and the amount is undisputed, allowed and
  // agreed.
  claim succeeds
    == ((old self).is_still_paid_on(pay.on)
      and pay.deducted() <= money.max_money
      and (amount <= min((old self).undisputed(), @most_from(pay))
        or (amount == (old self).undisputed() and @sweeps(pay, amount))))

  if @lateness(pay.on) is some(reason) { fail reason }
  if @leaving is some(leaving) and pay.on > (leaving.final_pay?.on else leaving.last_day) {
    fail PayError.after_leaving(pay.on)
  }

  rest = @undisputed()
  taken = @deduct(pay, wanted: min(amount, rest), rest: rest)
  if taken.recovery < amount { fail PayError.too_much(pay.on, amount, taken.recovery) }
  @ledger.settle(:employee, :recovered, amount)
  @history.push(taken)
}

// Records money that came back outside payroll, or that the employer gave up.
pub fn Recovery.settle(edit self, party: Party, how: Settlement, amount: Money)
    fails DisputeError | ledger.NotOwed {
  spec held_back = if party == :employee { old @disputed } else { 0 }

  claim fails == (amount > (old @ledger).balance(party).outstanding - held_back)
  claim if fails { self == old self }
  claim if succeeds { @ledger.is_settlement_of(old @ledger, party, how, amount) }
  claim self == Recovery { ..old self, ledger: @ledger, repayment: @repayment }

  // Only what the employee pays counts toward a plan's dues.
  claim @repayment?.plan == (old @repayment)?.plan
  claim if @repayment is some(now) and old @repayment is some(before) {
    is_paid = succeeds and party == :employee and how == :recovered
    now.paid == before.paid + if is_paid { amount } else { 0 }
  }

  if party == :employee and @disputed > 0 and amount > @undisputed() {
    fail DisputeError.more_than_undisputed(amount, @undisputed())
  }

  @ledger.settle(party, how, amount)
  if party == :employee and how == :recovered and edit @repayment is some(current) {
    current.paid += amount
  }
}

// Returns why it's too late to recover anything from pay of this date, or none if it isn't.
fn Recovery.lateness(self, on: Date) -> PayError? {
  if on < @claimed_on { return :before_claim(on) }
  if @history.last() is some(last) and on <= last.on { return :out_of_order(on) }
  if @ruled_on is some(ruled) and on < ruled { return :before_ruling(on, ruled) }
  none
}

fn Recovery.final_pay(self) -> read Pay? { try (try @leaving).final_pay }

// A leaver's forecast ends with their last day, and the final pay replaces what follows it.
fn Recovery.is_usual_pay_day(self, on: Date) -> Bool {
  leaving = @leaving else return true
  if leaving.final_pay is some(pay) and on >= pay.on { return false }
  on <= leaving.last_day
}

// Recovers as much of `wanted` as the day's limits and its agreement allow. `rest` is all that's
// left to deduct, and a sweep takes the whole of it or doesn't happen.
fn Recovery.deduct(self, pay: Pay, wanted: Money, rest: Money) -> Installment fails money.TooLarge {
  claim fails == (pay.deducted() > money.max_money)
  claim if succeeds {
    result.is_fair(pay, @limits_for(pay.on)) and @is_as_agreed(result, result.recovery == rest)
  }

  claim if succeeds {
    result.recovery
      == if wanted == rest and @sweeps(pay, rest) { rest } else { min(wanted, @most_from(pay)) }
  }

  limits = @limits_on(pay.on)
  terms: Terms? = if @final_pay()?.on == pay.on { none } else { @agreed.terms_on(pay.on) }
  if wanted == rest and terms is some(agreed) and agreed.can_sweep(rest) {
    swept = deductions.deduct(pay, limits, rest)
    if swept.recovery == rest { return swept }
  }

  deductions.deduct(pay, limits, min(wanted, terms?.installment else wanted))
}

fn Recovery.limits_on(self, on: Date) -> Limits {
  claim result == @limits_for(on)

  // Leaving doesn't weaken the protected amount, or any other deduction's rank.
  claim result.priority == @policy.limits.priority
    and result.protected
      == (changes.in_force(@policy.changes, on).protected else @policy.limits.protected)

  top = @policy.limits
  changed = @timeline.on(on)
  usual_percent = changed.percent else top.percent
  final_percent = changed.final_percent else @policy.final_percent else usual_percent
  Limits {
    protected: changed.protected else top.protected,
    percent: if @final_pay()?.on == on { final_percent } else { usual_percent },
    priority: top.priority,
  }
}

fn Recovery.next_step(self, remainder: Money, forecast_end: Date?) -> NextStep {
  if remainder == 0 {
    return if @disputed > 0 { :await_ruling } else { :nothing }
  }

  leaving = @leaving else return :await_more_pay
  if @repayment is not none { return :collect }
  if @unforecast_days(leaving, forecast_end) > max_days_between_pay { return :await_more_pay }
  if remainder + @disputed <= @policy.write_off_up_to { :write_off } else { :invoice }
}

// The days from the latest date that's known to the end of the leaver's pay, which may be negative.
fn Recovery.unforecast_days(self, leaving: Leaving, forecast_end: Date?) -> Int {
  var known = @claimed_on
  for day in [@ruled_on, @history.last()?.on, forecast_end] { known = max(known, day else known) }
  end = min(leaving.last_day, leaving.final_pay?.on else leaving.last_day)
  end.day_number() - known.day_number()
}
