// A recovery in progress: what has happened so far, and the schedule for the rest.
pub module

part recovery_events, recovery_pay_days, recovery_rules, recovery_schedule

import time { Date }
import ./agreements { Agreement, Agreements, Terms }
import ./assessment { Assessment }
import ./changes { Changes, Timeline }
import ./deductions { Installment, Limits, Pay }
import ./findings { Party }
import ./ledger { Ledger, Settlement }
import ./money { Amount, Money, Percent }
import ./repayment { Due, PastTheCalendar, Plan, Repayment }

pub data Policy {
  limits: Limits,
  final_percent: Percent? = none,  // replaces the usual percentage on a leaver's final pay
  write_off_up_to: Money = 0,      // a leaver isn't invoiced for this much or less
  changes: Changes = [],           // each replaces some of the figures above, from its date on
}

// `final_pay` is none if there's no more to come, apart from forecast pay up to `last_day`.
pub data Leaving { last_day: Date, final_pay: Pay? }

pub type Recovery {
  pub readonly claimed_on: Date,
  pub readonly policy: Policy,
  pub readonly ledger: Ledger,
  pub readonly history: List<Installment> = [],  // the pay days that were recorded, in order
  pub readonly leaving: Leaving? = none,
  pub readonly agreed: Agreements = Agreements.new(),
  pub readonly disputed: Money = 0,     // the part of what the employee owes that awaits a ruling
  pub readonly ruled_on: Date? = none,  // the latest date that any ruling has given
  pub readonly repayment: Repayment? = none,
  timeline: Timeline,
}
  claim @timeline.changes == @policy.changes

  // What's disputed stays outstanding.
  claim @disputed <= @ledger.employee.outstanding

  // Only a ruling lessens it, so no other call can recover it or write it off.
  claim every method except [record_ruling] { @disputed >= old @disputed }

  // Only a leaver has a plan, and it counts no more as paid than has been recovered.
  claim if @repayment is some(current) {
    @leaving is not none and current.paid <= @ledger.employee.recovered
  }

  // No event changes the overpayment, the limits or the day of the claim.
  claim every method {
    @ledger.overpaid == old @ledger.overpaid
      and @policy == old @policy
      and @claimed_on == old @claimed_on
  }

  // No event brings back a day that a ruling has put in the past.
  claim every method {
    every day: Date {
      if (old self).is_before_ruling(day) { @is_before_ruling(day) }
    }
  }

  // No pay day is recorded twice, or before the claim.
  claim every at, done in @history {
    @claimed_on <= done.on and every earlier in 0..at { @history[earlier].on < done.on }
  }

pub Recovery is Equal

pub fn Recovery.new(assessed: Assessment, policy: Policy) -> Recovery {
  claim result.ledger == Ledger.new(assessed)
  claim result.claimed_on == assessed.claimed_on and result.policy == policy
  claim result.history.size == 0 and result.leaving is none and result.ruled_on is none
  claim result.agreed.given.size == 0 and result.disputed == 0 and result.repayment is none

  timeline = Timeline.new(policy.changes)
  Recovery { claimed_on: assessed.claimed_on, policy, ledger: Ledger.new(assessed), timeline }
}

// What the employee still owes.
pub fn Recovery.owed(self) -> Money { @ledger.employee.outstanding }

// The part of that which no `dispute` holds back, so it can be recovered or written off now.
pub fn Recovery.undisputed(self) -> Money {
  claim result + @disputed == @ledger.employee.outstanding

  @owed() - @disputed
}
