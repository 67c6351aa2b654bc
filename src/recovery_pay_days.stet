// Which pay is still to come, and what can be taken from it. Planning and recording share this.
part of recovery

pub type PayError =
  | out_of_order(on: Date)
  | before_claim(on: Date)
  | before_ruling(on: Date, ruled_on: Date)
  | after_leaving(on: Date)
  | too_much(on: Date, amount: Money, allowed: Money)

pub PayError is Shown {
  fn text(self) -> Text {
    match self {
      :out_of_order(on) => "the pay of {on} isn't later than the one before it"
      :before_claim(on) => "the pay of {on} is earlier than the claim"
      :before_ruling(on, ruled_on) => "the pay of {on} is earlier than the ruling of {ruled_on}"
      :after_leaving(on) => "the pay of {on} is later than the leaver's last"
      :too_much(on, amount, allowed) =>
        "at most {allowed} can be recovered from the pay of {on}, and not {amount}"
    }
  }
}

// Returns why it's too late to recover anything from pay of this date, or none if it isn't.
fn Recovery.lateness(self, on: Date) -> PayError? {
  if on < @claimed_on { return :before_claim(on) }
  if @history.last() is some(last) and on <= last.on { return :out_of_order(on) }
  if @ruled_on is some(ruled) and on < ruled { return :before_ruling(on, ruled) }
  none
}

fn Recovery.final_pay(self) -> read Pay? { try (try @leaving).final_pay }

// A leaver's pay ends on the last day if there's no final pay. If there is one, each of the three
// functions below needs a different end.

// Recording: no pay follows the final one. Pay between the last day and a later final pay may
// really be paid, so it can be recorded.
fn Leaving.last_recordable_day(self) -> Date { @final_pay?.on else @last_day }

// Planning: the forecast isn't relied on after the last day, since the final pay may replace it.
// Nor is it on the final pay's own day, which is planned from the notice's figures.
fn Leaving.keeps_forecast_day(self, on: Date) -> Bool {
  if @final_pay is some(pay) and on >= pay.on { return false }
  on <= @last_day
}

// Judging whether a forecast stops short: it need only reach the sooner of the two dates, since
// none of its later days would be planned.
fn Leaving.forecast_needed_until(self) -> Date { min(@last_day, @final_pay?.on else @last_day) }

fn Recovery.is_usual_pay_day(self, on: Date) -> Bool {
  leaving = @leaving else return true
  leaving.keeps_forecast_day(on)
}

// Recovers as much of `wanted` as the day's limits and its agreement allow. `rest` is all that's
// left to deduct, and a sweep takes the whole of it or doesn't happen.
fn Recovery.deduct(self, pay: Pay, wanted: Money, rest: Money) -> Installment fails money.TooLarge {
  claim fails == (pay.deducted() > money.max_money)
  claim if succeeds {
    result.is_fair(pay, @limits_for(pay.on)) and @is_as_agreed(result, result.recovery == rest)
  }

  claim if succeeds {
    result.recovery
      == if wanted == rest and @sweeps(pay, rest) { rest } else { min(wanted, @most_from(pay)) }
  }

  limits = @limits_on(pay.on)
  terms: Terms? = if @final_pay()?.on == pay.on { none } else { @agreed.terms_on(pay.on) }
  if wanted == rest and terms is some(agreed) and agreed.can_sweep(rest) {
    swept = deductions.deduct(pay, limits, rest)
    if swept.recovery == rest { return swept }
  }

  deductions.deduct(pay, limits, min(wanted, terms?.installment else wanted))
}

fn Recovery.limits_on(self, on: Date) -> Limits {
  claim result == @limits_for(on)

  // Leaving doesn't weaken the protected amount, or any other deduction's rank.
  claim result.priority == @policy.limits.priority
    and result.protected
      == (changes.in_force(@policy.changes, on).protected else @policy.limits.protected)

  top = @policy.limits
  changed = @timeline.on(on)
  usual_percent = changed.percent else top.percent
  final_percent = changed.final_percent else @policy.final_percent else usual_percent
  Limits {
    protected: changed.protected else top.protected,
    percent: if @final_pay()?.on == on { final_percent } else { usual_percent },
    priority: top.priority,
  }
}
