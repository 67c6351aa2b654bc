// Uses the library directly: one overpaid slip, recovered from two pay days.
import time { Date }
import /src/assessment
import /src/deductions { Limits, Pay }
import /src/recovery { Policy, Recovery }
import /src/slips { Line, Slip }
import /src/tables { Band, Tables, TaxYear }

fn day(text: Str) -> Date { Date.read(text) else panic("that's a date") }

fn main() {
  year = TaxYear {
    from: day("2026-01-01"),
    to: day("2026-12-31"),
    open_until: day("2027-03-31"),
    tax: [Band { above: 1000, percent: 20 }],
  }

  rules = Tables { tax_years: [year], claim_months: 24, pension_refund_months: 6 }
  salary = Line { name: "salary", paid: 3000, correct: 2500 }
  slip = Slip { paid_on: day("2026-12-31"), lines: [salary], tax: 400, pension: 0 }
  assessed = assessment.assess([slip], rules, day("2027-01-08"))

  limits = Limits { protected: 1800, percent: 10, priority: 2 }
  progress = Recovery.new(assessed, Policy { limits })
  forecast = [Pay { on: day("2027-01-31"), net: 2200 }, Pay { on: day("2027-02-28"), net: 2200 }]
  for planned in progress.schedule(forecast).installments {
    Console.print("{planned.on} {planned.recovery}")  // 220.00, and then 180.00
  }
}
