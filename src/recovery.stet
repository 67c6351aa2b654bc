// A recovery in progress: what has happened so far, and the schedule for the rest.
pub module

import time { Date }
import ./assessment { Assessment }
import ./deductions { Installment, Limits, Pay }
import ./findings { Party }
import ./ledger { Ledger, Settlement }
import ./money { Money }

pub type Recovery {
  pub readonly claimed_on: Date,
  pub readonly limits: Limits,
  pub readonly ledger: Ledger,
  pub readonly history: List<Installment> = [],  // the pay days that were recorded, in order
}

pub data Schedule {
  installments: List<Installment>,  // one for each pay day, until the debt is cleared
  remainder: Money,                 // what the employee still owes after the last of them
}

pub type PayError =
  | out_of_order(on: Date)
  | before_claim(on: Date)
  | too_much(on: Date, amount: Money, allowed: Money)

pub PayError is Shown {
  fn text(self) -> Text {
    match self {
      :out_of_order(on) => "the pay of {on} isn't later than the one before it"
      :before_claim(on) => "the pay of {on} is earlier than the claim"
      :too_much(on, amount, allowed) =>
        "at most {allowed} can be recovered from the pay of {on}, and not {amount}"
    }
  }
}

pub fn Recovery.new(assessed: Assessment, limits: Limits) -> Recovery {
  claim result.owed() == assessed.employee.claimable

  Recovery { claimed_on: assessed.claimed_on, limits, ledger: Ledger.new(assessed) }
}

// What the employee still owes.
pub fn Recovery.owed(self) -> Money { @ledger.employee.outstanding }

// Plans the deductions, each as large as the limits allow. `forecast` has to be in date order, and
// its days that have passed are skipped, so the same forecast can be used again after each event.
pub fn Recovery.schedule(self, forecast: [Pay]) -> Schedule fails PayError | money.TooLarge {
  claim if succeeds {
    result.installments.sum(installment => installment.recovery) + result.remainder == @owed()
  }

  claim if succeeds {
    every installment in result.installments {
      any pay in forecast { installment.is_fair(pay, @limits) }
    }
  }

  // No pay is deducted from twice.
  claim if succeeds {
    every i in 1..result.installments.size {
      result.installments[i - 1].on < result.installments[i].on
    }
  }

  claim if succeeds {
    every installment in result.installments { @refusal(installment.on) is none }
  }

  var installments = List<Installment>(), remainder = @owed()
  for at, pay in forecast {
    invariant installments.last() is none
      or (at > 0 and installments[installments.size - 1].on <= forecast[at - 1].on)

    if at > 0 and pay.on <= forecast[at - 1].on { fail PayError.out_of_order(pay.on) }
    if remainder == 0 or @refusal(pay.on) is not none { continue }
    installment = deductions.deduct(pay, @limits, remainder)
    remainder -= installment.recovery
    installments.push(installment)
  }

  Schedule { installments, remainder }
}

// Records that `amount` was recovered from this pay, which may differ from the forecast. The amount
// may be less than the limits allow, but not more.
pub fn Recovery.record_pay(edit self, pay: Pay, amount: Money)
    fails PayError | ledger.NotOwed | money.TooLarge {
  claim if fails { self == old self }
  claim if succeeds { @owed() == (old self).owed() - amount }
  claim if succeeds {
    @history.last() is some(last) and last.recovery == amount and last.is_fair(pay, @limits)
  }

  if @refusal(pay.on) is some(reason) { fail reason }
  installment = deductions.deduct(pay, @limits, min(amount, @owed()))
  if installment.recovery < amount { fail PayError.too_much(pay.on, amount, installment.recovery) }
  @ledger.settle(:employee, :recovered, amount)
  @history.push(installment)
}

// Records money that came back outside payroll, or that the employer gave up.
pub fn Recovery.settle(edit self, party: Party, how: Settlement, amount: Money)
    fails ledger.NotOwed {
  @ledger.settle(party, how, amount)
}

// Returns why nothing can be recovered from pay of this date, or none if something can.
fn Recovery.refusal(self, on: Date) -> PayError? {
  if on < @claimed_on { return :before_claim(on) }
  if @history.last() is some(last) and on <= last.on { return :out_of_order(on) }
  none
}
