// The calls that record what has happened. One that's refused changes nothing.
part of recovery

// Records that `amount` was recovered from this pay, which may differ from the forecast. The amount
// may be less than the limits and the agreements allow, but not more. One that's above the
// installment has to sweep up all that's undisputed.
pub fn Recovery.record_pay(edit self, pay: Pay, amount: Money)
    fails PayError | ledger.NotOwed | money.TooLarge {
  claim if fails { self == old self }
  claim if succeeds {
    @ledger.is_settlement_of(old @ledger, :employee, :recovered, amount)
  }

  claim self == Recovery { ..old self, ledger: @ledger, history: @history }
  claim if succeeds {
    @history.last() is some(last)
      and @history == old @history + [last]
      and last.recovery == amount
      and last.is_fair(pay, @limits_for(pay.on))
      and @is_as_agreed(last, @undisputed() == 0)
  }

  // It's accepted just when the pay is still to come, and the amount is undisputed, allowed and
  // agreed.
  claim succeeds
    == ((old self).is_still_paid_on(pay.on)
      and pay.deducted() <= money.max_money
      and (amount <= min((old self).undisputed(), @most_from(pay))
        or (amount == (old self).undisputed() and @sweeps(pay, amount))))

  if @lateness(pay.on) is some(reason) { fail reason }
  if @leaving is some(leaving) and pay.on > leaving.last_recordable_day() {
    fail PayError.after_leaving(pay.on)
  }

  rest = @undisputed()
  taken = if amount < rest { @deduct_part(pay, amount) } else { @deduct_rest(pay, rest) }
  if taken.recovery < amount { fail PayError.too_much(pay.on, amount, taken.recovery) }
  @ledger.settle(:employee, :recovered, amount)
  @history.push(taken)
}

// Records money that came back outside payroll, or that the employer gave up.
pub fn Recovery.settle(edit self, party: Party, how: Settlement, amount: Money)
    fails DisputeError | ledger.NotOwed {
  spec held_back = if party == :employee { old @disputed } else { 0 }

  claim fails == (amount > (old @ledger).balance(party).outstanding - held_back)
  claim if fails { self == old self }
  claim if succeeds { @ledger.is_settlement_of(old @ledger, party, how, amount) }
  claim self == Recovery { ..old self, ledger: @ledger, repayment: @repayment }

  // Only what the employee pays counts toward a plan's dues.
  claim @repayment?.plan == (old @repayment)?.plan
  claim if @repayment is some(now) and old @repayment is some(before) {
    is_paid = succeeds and party == :employee and how == :recovered
    now.paid == before.paid + if is_paid { amount } else { 0 }
  }

  if party == :employee and @disputed > 0 and amount > @undisputed() {
    fail DisputeError.more_than_undisputed(amount, @undisputed())
  }

  @ledger.settle(party, how, amount)
  if party == :employee and how == :recovered and edit @repayment is some(current) {
    current.paid += amount
  }
}

// Records that the employee is leaving. A later call replaces this one.
pub fn Recovery.leave(edit self, take leaving: Leaving) fails PayError {
  spec notice = old leaving

  claim self == if succeeds { Recovery { ..old self, leaving: notice } } else { old self }
  claim fails == (notice.final_pay is some(pay) and @is_past(pay.on))

  if leaving.final_pay is some(pay) and @lateness(pay.on) is some(reason) { fail reason }
  @leaving = leaving
}

pub type AgreementError =
  | ends_before_start(from: Date, until: Date)
  | too_late(from: Date, last_pay: Date)

pub AgreementError is Shown {
  fn text(self) -> Text {
    match self {
      :ends_before_start(from, until) => "the agreement from {from} can't end on {until}"
      :too_late(from, last_pay) =>
        "the agreement from {from} has to start after the recorded pay of {last_pay}"
    }
  }
}

// Limits the deductions on the days that the agreement covers, in place of any earlier agreement.
pub fn Recovery.agree(edit self, agreement: Agreement) fails AgreementError {
  claim fails
    == ((agreement.until is some(until) and until < agreement.from)
      or any done in @history { agreement.from <= done.on })
  claim if fails { self == old self }
  claim if succeeds { @agreed.given == old @agreed.given + [agreement] }
  claim self == Recovery { ..old self, agreed: @agreed }

  // No agreement reaches back to a deduction that has been made.
  claim every done in @history { @terms_for(done.on) == (old self).terms_for(done.on) }

  if agreement.until is some(until) and until < agreement.from {
    fail AgreementError.ends_before_start(agreement.from, until)
  }

  if @history.last() is some(last) and agreement.from <= last.on {
    fail AgreementError.too_late(agreement.from, last.on)
  }

  @agreed.add(agreement)
}

// What's waived is written off, and what's released can be recovered again. Once a ruling has been
// recorded, pay that's dated before its `on` is past.
pub data Ruling { waived: Money = 0, released: Money = 0, on: Date? = none }

pub type DisputeError =
  | more_than_undisputed(amount: Money, undisputed: Money)
  | more_than_disputed(ruled: Amount, disputed: Money)

pub DisputeError is Shown {
  fn text(self) -> Text {
    match self {
      :more_than_undisputed(amount, undisputed) =>
        "{amount} is more than the {undisputed} that's owed and isn't disputed"
      :more_than_disputed(ruled, disputed) =>
        "a ruling on {ruled} is more than the {disputed} that's disputed"
    }
  }
}

// Holds back this much more of what the employee owes, until a ruling.
pub fn Recovery.dispute(edit self, amount: Money) fails DisputeError {
  claim fails == (old @disputed + amount > (old self).owed())
  claim @disputed == if succeeds { old @disputed + amount } else { old @disputed }
  claim self == Recovery { ..old self, disputed: @disputed }

  if amount > @undisputed() {
    fail DisputeError.more_than_undisputed(amount, @undisputed())
  }

  @disputed += amount
}

// What the ruling neither waives nor releases stays disputed.
pub fn Recovery.record_ruling(edit self, ruling: Ruling) fails DisputeError {
  claim fails == (ruling.waived + ruling.released > old @disputed)
  claim if fails { self == old self }
  claim if succeeds { @disputed == old @disputed - ruling.waived - ruling.released }
  claim if succeeds {
    @ledger.is_settlement_of(old @ledger, :employee, :written_off, ruling.waived)
  }

  claim self == Recovery { ..old self, ledger: @ledger, disputed: @disputed, ruled_on: @ruled_on }

  // The days before its date become past, and no others do.
  claim if succeeds {
    every day: Date {
      @is_before_ruling(day)
        == ((old self).is_before_ruling(day) or (ruling.on is some(on) and day < on))
    }
  }

  ruled: Amount = ruling.waived + ruling.released
  if ruled > @disputed { fail DisputeError.more_than_disputed(ruled, @disputed) }
  @ledger.settle(:employee, :written_off, ruling.waived) catch _ {
    panic("what's disputed is outstanding")
  }

  @disputed -= ruled
  if ruling.on is some(on) { @ruled_on = max(on, @ruled_on else on) }
}

pub type PlanError = not_leaving | no_installment | before_claim(first_due: Date)

pub PlanError is Shown {
  fn text(self) -> Text {
    match self {
      :not_leaving => "a repayment plan is only for someone who is leaving"
      :no_installment => "a repayment plan's installment must be above 0"
      :before_claim(first_due) => "the due of {first_due} is earlier than the claim"
    }
  }
}

// Has a leaver pay the remainder monthly. A later call replaces this one, and starts afresh.
pub fn Recovery.plan_repayment(edit self, plan: Plan) fails PlanError {
  claim succeeds
    == (@leaving is not none and plan.installment > 0 and plan.first_due >= @claimed_on)
  claim if fails { self == old self }
  claim if succeeds {
    @repayment is some(current) and current.plan == plan and current.paid == 0
  }

  claim self == Recovery { ..old self, repayment: @repayment }

  if @leaving is none { fail PlanError.not_leaving }
  if plan.installment == 0 { fail PlanError.no_installment }
  if plan.first_due < @claimed_on { fail PlanError.before_claim(plan.first_due) }
  @repayment = Repayment { plan }
}
