// What the tests of a Recovery's own calls start from.
import ./assessment
import ./changes { Changes }
import ./deductions { Limits, Pay }
import ./money { Money, Percent }
import ./recovery { Leaving, Policy, Recovery, Schedule }
import ./samples { day, overpaid_slip, sample_tables }

// The employee owes 456.00, and can spare 200.00 of each 2,000.00.
pub fn sample_recovery(final_percent: Percent? = 50, changes: Changes = []) -> Recovery {
  given = ["2026-10-31", "2026-11-30", "2026-12-31"].map(date => overpaid_slip(date))
  assessed = assessment.assess(given, sample_tables(), day("2027-01-08"))
  limits = Limits { protected: 1500, percent: 10, priority: 5 }
  Recovery.new(assessed, Policy { limits, final_percent, write_off_up_to: 25, changes })
}

pub fn pay(on: Str, net: Money = 2000) -> Pay { Pay { on: day(on), net } }

pub fn four_months() -> List<Pay> {
  [pay("2027-01-31"), pay("2027-02-28"), pay("2027-03-31"), pay("2027-04-30")]
}

pub fn leaver(last_day: Str, final_pay: Pay?, final_percent: Percent? = 50) -> Recovery {
  var recovery = sample_recovery(final_percent)
  recovery.leave(Leaving { last_day: day(last_day), final_pay })
  recovery
}

pub fn planned_in(schedule: Schedule) -> List<Text> {
  schedule.installments.map(planned => "{planned.on} {planned.recovery}")
}
