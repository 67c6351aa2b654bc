// What the claims of a Recovery mean. These definitions never run, and are written apart from the
// code that they check, so that one slip can't change both.
part of recovery

pub spec fn Recovery.is_before_ruling(self, day: Date) -> Bool {
  @ruled_on is some(ruled) and day < ruled
}

// Whether pay of this date is before the claim or a ruling, or isn't after a recorded pay day.
pub spec fn Recovery.is_past(self, on: Date) -> Bool {
  on < @claimed_on or @is_before_ruling(on) or any done in @history { on <= done.on }
}

// Whether pay of this date is still to come: it isn't past, and isn't after a leaver's final pay,
// or after the last day of one who has none.
pub spec fn Recovery.is_still_paid_on(self, on: Date) -> Bool {
  if @is_past(on) { return false }
  leaving = @leaving else return true
  final_pay = leaving.final_pay else return on <= leaving.last_day
  on <= final_pay.on
}

// The limits in force on this day, with the final percentage on a leaver's final pay alone.
pub spec fn Recovery.limits_for(self, on: Date) -> Limits {
  changed = changes.in_force(@policy.changes, on)
  usual = Limits {
    protected: changed.protected else @policy.limits.protected,
    percent: changed.percent else @policy.limits.percent,
    priority: @policy.limits.priority,
  }

  if @leaving is some(leaving)
      and leaving.final_pay is some(pay)
      and pay.on == on
      and (changed.final_percent else @policy.final_percent) is some(percent) {
    return Limits { ..usual, percent }
  }

  usual
}

// The agreed terms that limit this day's deduction. None do on a leaver's final pay.
pub spec fn Recovery.terms_for(self, on: Date) -> Terms? {
  is_final = @leaving is some(leaving) and leaving.final_pay is some(pay) and pay.on == on
  if is_final { none } else { agreements.agreed_for(@agreed.given, on) }
}

// The most that both the limits and the agreements let be taken from this pay, short of a sweep.
pub spec fn Recovery.most_from(self, pay: Pay) -> Amount {
  most = pay.most_recoverable(@limits_for(pay.on))
  if @terms_for(pay.on) is some(terms) { min(most, terms.installment) } else { most }
}

// Whether this pay can sweep up `rest`, which is all that's left to deduct.
pub spec fn Recovery.sweeps(self, pay: Pay, rest: Amount) -> Bool {
  @terms_for(pay.on) is some(terms)
    and 0 < terms.installment < rest <= terms.installment + terms.sweep
    and rest <= pay.most_recoverable(@limits_for(pay.on))
}

// Whether this is the leaver's final pay, or a forecast day that leaving hasn't canceled.
pub spec fn Recovery.expects(self, pay: Pay, forecast: [Pay]) -> Bool {
  if not @is_still_paid_on(pay.on) { return false }
  leaving = @leaving else return forecast.has(pay)
  if leaving.final_pay is some(last) and last.on == pay.on { return pay == last }
  pay.on <= leaving.last_day and forecast.has(pay)
}

// Whether more pay may come than is forecast. For a leaver, that's when both the last day and any
// final pay are more than 31 days after the claim, the rulings, the recorded pay and the forecast.
pub spec fn Recovery.may_be_paid_beyond(self, forecast: [Pay]) -> Bool {
  leaving = @leaving else return true
  @knows_only_long_before(leaving.last_day, forecast)
    and if leaving.final_pay is some(pay) {
      @knows_only_long_before(pay.on, forecast)
    } else {
      true
    }
}

spec fn Recovery.knows_only_long_before(self, end: Date, forecast: [Pay]) -> Bool {
  cutoff = end.day_number() - 31
  @claimed_on.day_number() < cutoff
    and not (@ruled_on is some(ruled) and ruled.day_number() >= cutoff)
    and (every done in @history { done.on.day_number() < cutoff })
    and (every pay in forecast { pay.on.day_number() < cutoff })
}

spec fn Recovery.takes_most(self, installments: [Installment], pay: Pay) -> Bool {
  any planned in installments { planned.on == pay.on and planned.recovery == @most_from(pay) }
}

spec fn Recovery.takes_its_share(
  self,
  planned: Installment,
  rest: Amount,
  forecast: [Pay],
) -> Bool {
  any pay: Pay {
    @expects(pay, forecast)
      and pay.on == planned.on
      and pay.deducted() <= money.max_money
      and planned.recovery == if @sweeps(pay, rest) { rest } else { min(rest, @most_from(pay)) }
  }
}

spec fn Recovery.is_as_agreed(self, taken: Installment, leaves_nothing: Bool) -> Bool {
  terms = @terms_for(taken.on) else return true
  extra: Money = if leaves_nothing and terms.installment > 0 { terms.sweep } else { 0 }
  taken.recovery <= terms.installment + extra
}
