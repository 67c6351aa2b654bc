import ./samples { day, overpaid_slip, sample_tables, underpaid_slip }

// One slip is too old, one is in a closed year, and one is open and half offset.
fn sample_ledger() -> Ledger {
  given = ["2024-12-31", "2025-12-31", "2026-12-31"].map(date => overpaid_slip(date))
    + [underpaid_slip("2026-11-30", 100)]
  Ledger.new(assessment.assess(given, sample_tables(), day("2027-01-08")))
}

test "a ledger opens with the offset recovered, and what can't be claimed written off" {
  ledger = sample_ledger()
  expect ledger.employee == Balance { recovered: 76, written_off: 152, outstanding: 228 }
  expect ledger.tax_office == Balance { recovered: 19, written_off: 76, outstanding: 19 }
  expect ledger.overall() == Balance { recovered: 100, written_off: 248, outstanding: 252 }
}

test "receipts and write-offs come out of what that party owes" {
  var ledger = sample_ledger()
  ledger.settle(:tax_office, :recovered, 19)
  ledger.settle(:employee, :written_off, 28)
  expect ledger.tax_office == Balance { recovered: 38, written_off: 76, outstanding: 0 }
  expect ledger.overall() == Balance { recovered: 119, written_off: 276, outstanding: 205 }
}

test "no party can settle more than it owes" {
  var ledger = sample_ledger()
  expect ledger.settle(:pension_fund, each(Settlement.all), 5.01) fails NotOwed {
    amount: 5.01,
    outstanding: 5,
  }

  expect ledger == sample_ledger()
}
