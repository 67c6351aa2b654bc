// Which pay is still to come, and what can be taken from it. Planning and recording share this.
part of recovery

pub type PayError =
  | out_of_order(on: Date)
  | before_claim(on: Date)
  | before_ruling(on: Date, ruled_on: Date)
  | after_leaving(on: Date)
  | too_much(on: Date, amount: Money, allowed: Money)

pub PayError is Shown {
  fn text(self) -> Text {
    match self {
      :out_of_order(on) => "the pay of {on} isn't later than the one before it"
      :before_claim(on) => "the pay of {on} is earlier than the claim"
      :before_ruling(on, ruled_on) => "the pay of {on} is earlier than the ruling of {ruled_on}"
      :after_leaving(on) => "the pay of {on} is later than the leaver's last"
      :too_much(on, amount, allowed) =>
        "at most {allowed} can be recovered from the pay of {on}, and not {amount}"
    }
  }
}

// Returns why it's too late to recover anything from pay of this date, or none if it isn't.
fn Recovery.lateness(self, on: Date) -> PayError? {
  if on < @claimed_on { return :before_claim(on) }
  if @history.last() is some(last) and on <= last.on { return :out_of_order(on) }
  if @ruled_on is some(ruled) and on < ruled { return :before_ruling(on, ruled) }
  none
}

fn Recovery.final_pay(self) -> read Pay? { try (try @leaving).final_pay }

// A leaver's pay ends on the last day if there's no final pay. If there is one, each of the three
// functions below needs a different end.

// Recording: no pay follows the final one. Pay between the last day and a later final pay may
// really be paid, so it can be recorded.
fn Leaving.last_recordable_day(self) -> Date { @final_pay?.on else @last_day }

// Planning: the forecast isn't relied on after the last day, since the final pay may replace it.
// Nor is it on the final pay's own day, which is planned from the notice's figures.
fn Leaving.keeps_forecast_day(self, on: Date) -> Bool {
  if @final_pay is some(pay) and on >= pay.on { return false }
  on <= @last_day
}

// Judging whether a forecast stops short: it need only reach the sooner of the two dates, since
// none of its later days would be planned.
fn Leaving.forecast_needed_until(self) -> Date { min(@last_day, @final_pay?.on else @last_day) }

fn Recovery.is_usual_pay_day(self, on: Date) -> Bool {
  leaving = @leaving else return true
  leaving.keeps_forecast_day(on)
}

// What caps one day's deduction: the employer's limits, and the terms of any agreement.
type Caps { limits: Limits, terms: Terms? }

// A leaver's final pay has its own percentage, and no agreement limits it.
fn Recovery.caps_on(self, on: Date) -> Caps {
  claim result.limits == @limits_for(on) and result.terms == @terms_for(on)

  // Leaving doesn't weaken the protected amount, or any other deduction's rank.
  claim result.limits.priority == @policy.limits.priority
    and result.limits.protected
      == (changes.in_force(@policy.changes, on).protected else @policy.limits.protected)

  top = @policy.limits
  changed = @timeline.on(on)
  usual = Limits {
    protected: changed.protected else top.protected,
    percent: changed.percent else top.percent,
    priority: top.priority,
  }

  if @final_pay()?.on != on { return Caps { limits: usual, terms: @agreed.terms_on(on) } }
  percent = changed.final_percent else @policy.final_percent else usual.percent
  Caps { limits: Limits { ..usual, percent }, terms: none }
}

// Recovers as much of `wanted` as the limits and the agreed installment allow. It never sweeps.
fn Caps.deduct(self, pay: Pay, wanted: Money) -> Installment fails money.TooLarge {
  deductions.deduct(pay, @limits, min(wanted, @terms?.installment else wanted))
}

// Recovers as much as it can of `rest`, which is all that's left to deduct. A sweep takes the whole
// of it or doesn't happen.
fn Recovery.deduct_rest(self, pay: Pay, rest: Money) -> Installment fails money.TooLarge {
  claim fails == (pay.deducted() > money.max_money)
  claim if succeeds {
    result.is_fair(pay, @limits_for(pay.on)) and @is_as_agreed(result, result.recovery == rest)
  }

  claim if succeeds {
    result.recovery == if @sweeps(pay, rest) { rest } else { min(rest, @most_from(pay)) }
  }

  caps = @caps_on(pay.on)
  if caps.terms is some(terms) and terms.can_sweep(rest) {
    swept = deductions.deduct(pay, caps.limits, rest)
    if swept.recovery == rest { return swept }
  }

  caps.deduct(pay, rest)
}

// Recovers as much as it can of `wanted`, which leaves something to deduct, and so can't be a
// sweep.
fn Recovery.deduct_part(self, pay: Pay, wanted: Money) -> Installment fails money.TooLarge {
  claim fails == (pay.deducted() > money.max_money)
  claim if succeeds {
    result.is_fair(pay, @limits_for(pay.on)) and @is_as_agreed(result, false)
  }

  claim if succeeds { result.recovery == min(wanted, @most_from(pay)) }

  @caps_on(pay.on).deduct(pay, wanted)
}
