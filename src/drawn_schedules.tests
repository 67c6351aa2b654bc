// Compares a Recovery's schedule with taking a cent at a time, on drawn pay and limits. The model
// shares none of the library's code.
import time { Date }
import ./assessment
import ./deductions { Deduction, Limits, Pay }
import ./money
import ./recovery { Leaving, Policy, Recovery }
import ./samples { cents, day, sample_tables }
import ./slips { Line, Slip }

type Rank = Int where 1 <= it <= 5
type WholePercent = Int where 0 <= it <= 100
type Small = Int where 0 <= it <= 40
type Wage { net: u8, others: List<(Rank, Small)> }
type Permitted { protected: Small, percent: WholePercent, final_percent: WholePercent }

const recovery_rank = 3

// Takes a cent at a time, until one more would break a rule.
fn most_allowed(wage: Wage, protected: Int, percent: Int, owed: Int) -> Int {
  senior = wage.others.filter(other => other.0 <= recovery_rank).sum(other => Int(other.1))
  var taken = 0
  while taken < owed
      and wage.net - senior - (taken + 1) >= protected
      and (taken + 1) * 100 <= wage.net * percent {
    taken += 1
  }

  taken
}

fn pay_day(week: Int) -> Date {
  day("2027-01-08").plus_days(7 * week) else panic("it's in range")
}

fn Wage.as_pay(self, week: Int) -> Pay {
  var others = List<Deduction>()
  for at, (priority, amount) in @others {
    others.push(Deduction { kind: "{at}", amount: cents(amount), priority })
  }

  Pay { on: pay_day(week), net: cents(@net), deductions: others }
}

fn recovery_of(debt: Int, permitted: Permitted) -> Recovery {
  line = Line { name: "meals", paid: cents(debt), correct: 0, treatment: :tax_free }
  slip = Slip { paid_on: day("2026-12-31"), lines: [line], tax: 0, pension: 0 }
  limits = Limits {
    protected: cents(permitted.protected),
    percent: money.Rate(permitted.percent),
    priority: recovery_rank,
  }

  Recovery.new(assessment.assess([slip], sample_tables(), day("2027-01-08")), Policy {
    limits,
    final_percent: money.Rate(permitted.final_percent),
  })
}

test "a schedule matches taking a cent at a time, and can be carried out" (
  debt: u8,
  permitted: Permitted,
  wages: List<Wage>,
  leaves: (Small, Wage)?,
) {
  var progress = recovery_of(debt, permitted), forecast = List<Pay>(), real_wages = copy wages
  for week, wage in wages { forecast.push(wage.as_pay(week)) }
  if leaves is some((weeks, final_wage)) {
    real_wages.truncate(weeks)
    week = real_wages.size
    progress.leave(Leaving { last_day: pay_day(week), final_pay: final_wage.as_pay(week) })
    real_wages.push(final_wage)
  }

  planned = progress.schedule(forecast)
  var owed = Int(debt), done = 0
  for week, wage in real_wages {
    if owed == 0 { break }
    is_final = leaves is not none and week == real_wages.size - 1
    percent = if is_final { permitted.final_percent } else { permitted.percent }
    taken = most_allowed(wage, permitted.protected, percent, owed)
    deduction = planned.installments[week]
    expect deduction.on == pay_day(week) and deduction.recovery.units == taken

    // No deduction gives up more than it has, or anything while the take-home could spare it.
    for part in deduction.displaced {
      expect wage.as_pay(week).deductions
        .any(other => other.kind == part.kind and other.amount >= part.amount)
      expect deduction.take_home.units == permitted.protected
    }

    // Carrying out one deduction leaves the rest of the plan as it was.
    progress.record_pay(wage.as_pay(week), cents(taken))
    owed -= taken
    done += 1
    expect progress.schedule(forecast).installments == planned.installments[done..]
  }

  expect planned.installments.size == done and planned.remainder.units == owed
  expect progress.ledger.overall().recovered.units == debt - owed
}
