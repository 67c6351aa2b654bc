import ./samples { day, overpaid_slip, salary, sample_tables, tax_year, underpaid_slip }
import ./slips { Line }
import ./tables { TaxYear }

const empty = Account { offset: 0, too_old: 0, closed: 0, claimable: 0, arrears: 0 }

// On the day of this claim, 2026 is open, 2025 is closed, and 2024 is too old.
fn assessed(given: [Slip], rules: Tables = sample_tables()) -> Assessment {
  assess(given, rules, day("2027-01-08"))
}

test "each slip is claimed, closed or too old by its own date" {
  result = assessed(["2026-12-31", "2024-12-31", "2025-12-31"].map(date => overpaid_slip(date)))
  expect result.overpaid == 600
  expect result.employee == Account { ..empty, too_old: 152, claimable: 304 }
  expect result.tax_office == Account { ..empty, too_old: 38, closed: 38, claimable: 38 }
  expect result.pension_fund == Account { ..empty, too_old: 10, closed: 10, claimable: 10 }
  expect result.findings.map(finding => finding.paid_on.year) == [2024, 2025, 2026]
}

test "an underpayment is offset with each party" {
  result = assessed([overpaid_slip("2026-11-30"), underpaid_slip("2026-12-31", 100)])
  expect result.employee == Account { ..empty, offset: 76, claimable: 76 }
  expect result.tax_office == Account { ..empty, offset: 19, claimable: 19 }
  expect result.pension_fund == Account { ..empty, offset: 5, claimable: 5 }
}

test "an underpayment on the same slip is offset" {
  var slip = overpaid_slip("2026-11-30")
  slip.lines.push(Line { name: "overtime", paid: 0, correct: 100 })
  expect assessed([slip]).employee == Account { ..empty, offset: 76, claimable: 76 }
}

test "a larger underpayment leaves the employer owing" {
  result = assessed([overpaid_slip("2026-11-30"), underpaid_slip("2026-12-31", 300)])
  expect result.employee == Account { ..empty, offset: 152, arrears: 76 }
}

test "an overpayment that's too old can't swallow a recent underpayment" {
  result = assessed([overpaid_slip("2024-11-30"), underpaid_slip("2026-12-31", 100)])
  expect result.employee == Account { ..empty, too_old: 152, arrears: 76 }
}

test "an old underpayment isn't spent on another slip's old overpayment" {
  result = assessed([
    overpaid_slip("2024-10-31"),
    underpaid_slip("2024-11-30", 300),
    overpaid_slip("2026-11-30"),
  ])
  expect result.employee == Account { ..empty, offset: 152, too_old: 152, arrears: 76 }
}

test "the debt is the same on the day after an underpayment passes the time limit" {
  var rules = Tables { ..sample_tables(), claim_months: 12, pension_refund_months: 24 }
  rules.tax_years[1].open_until = day("2027-03-31")
  given = [
    overpaid_slip("2025-11-30"),
    underpaid_slip("2026-01-31", 100),
    overpaid_slip("2026-12-31"),
  ]
  result = assess(given, rules, day(each("2027-01-31", "2027-02-01")))
  expect result.employee == Account { ..empty, offset: 76, too_old: 152, claimable: 76 }
  expect result.tax_office == Account { ..empty, offset: 19, too_old: 38, claimable: 19 }
  expect result.pension_fund == Account { ..empty, offset: 5, too_old: 10, claimable: 5 }
}

test "an old underpayment cancels its own slip's overpayment, and the rest keeps its gross credit" {
  rules = Tables {
    ..sample_tables(),
    tax_years: [tax_year(2025), TaxYear { ..tax_year(2026), open_until: day("2026-12-31") }],
    claim_months: 12,
    closed_tax_basis: :gross,
    closed_pension_basis: :gross,
  }

  var mixed = Slip { ..underpaid_slip("2026-01-31", 100), tax: 377.60, pension: 152 }
  mixed.lines.push(Line { name: "allowance", paid: 40, correct: 0 })
  given = [overpaid_slip("2025-11-30"), mixed, overpaid_slip("2026-12-31")]
  result = assess(given, rules, day("2027-02-01"))
  expect result.employee == Account { ..empty, offset: 90.40, too_old: 152, claimable: 130 }
  expect result.tax_office == Account { ..empty, offset: 7.60, too_old: 38 }
  expect result.pension_fund == Account { ..empty, offset: 2, too_old: 10, claimable: 10 }

  // The slip's row still shows the whole underpayment, as past the time limit.
  expect result.findings[1].mistake.under.gross() == 100
  expect result.findings[1].routes.tax == Route { party: :tax_office, standing: :too_old }
}

test "on an old slip, net cancels only net, and tax only tax" {
  var slip = underpaid_slip("2024-11-30", 100)
  slip.lines.push(Line { name: "meals", paid: 100, correct: 0, treatment: :tax_free })
  result = assessed([slip, overpaid_slip("2025-11-30")])
  expect result.employee == Account { ..empty, offset: 76, too_old: 24, claimable: 152 }
  expect result.tax_office == Account { ..empty, offset: 19, closed: 19 }
  expect result.pension_fund == Account { ..empty, offset: 5, closed: 5 }
}

test "on a gross basis, a closed year's underpayment is offset gross too" {
  gross = Tables { ..sample_tables(), closed_tax_basis: :gross, closed_pension_basis: :gross }
  result = assessed([overpaid_slip("2025-10-31"), underpaid_slip("2025-11-30", 100)], gross)
  expect result.employee == Account { ..empty, offset: 100, claimable: 100 }
  expect result.tax_office == empty and result.pension_fund == empty
}

test "correct slips need no tables, and leave nothing to claim" {
  result = assessed([Slip { paid_on: day("1999-01-31"), lines: [salary()], tax: 1, pension: 2 }])
  expect result.findings.is_empty() and result.employee == empty
  expect assessed([]).overpaid == 0
}

test "a repeated slip, or one that's after the claim, is refused" {
  slip = overpaid_slip("2026-11-30")
  expect assessed([slip, overpaid_slip("2026-12-31"), slip]) fails AssessmentError.repeated_slip(_)
  expect assessed([overpaid_slip("2027-01-09")]) fails AssessmentError.future_slip(_)
}

test "slips that add up to too much are refused" {
  var untaxed = sample_tables()
  untaxed.tax_years = [tables.TaxYear { ..samples.tax_year(2026), tax: [], pension: [] }]
  huge = Line { name: "typo", paid: money.max_money, correct: 0 }
  slip = Slip { paid_on: day("2026-11-30"), lines: [huge], tax: 0, pension: 0 }
  expect assessed([slip], untaxed).employee.claimable == money.max_money
  expect assessed(
    [slip, Slip { ..slip, paid_on: day("2026-12-31") }],
    untaxed,
  ) fails money.TooLarge {}
}
