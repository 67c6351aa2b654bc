// Compares the assessment with running the payroll again, on drawn slips and the sample's tables.
// The model counts in cents, and shares none of the library's code.
import ./assessment { Account }
import ./samples { cents, day, sample_tables }
import ./slips { Line, Slip, Treatment }
import ./tables { Basis, Tables }

// Amounts are spread over all of the sample's tax bands.
type Item { paid: u16, correct: u16, is_right: Bool, treatment: Treatment }

fn Item.paid_cents(self) -> Int { Int(@paid) * 7 }

fn Item.correct_cents(self) -> Int {
  if @is_right { @paid_cents() } else { Int(@correct) * 7 }
}

type Payment { net: Int, tax: Int, pension: Int }

// The sample's tables: 5% to the pension, then 20% tax above 1,000.00 and 40% above 4,000.00.
fn run_payroll(items: [Item], amount_of: fn(Item) -> Int) -> Payment {
  pension = (items.filter(item => item.treatment == :ordinary).sum(amount_of) * 5 + 50) / 100
  taxed = items.filter(item => item.treatment != :tax_free).sum(amount_of) - pension
  tax = (max(taxed - 100_000, 0) * 20 + max(taxed - 400_000, 0) * 20 + 50) / 100
  Payment { net: items.sum(amount_of) - pension - tax, tax, pension }
}

// How old each month is on 2027-01-08, by the sample's tables.
table Period | month: Str | is_too_old: Bool | is_tax_open: Bool | is_pension_open: Bool {
  ancient    | "2024-03"  | true             | false             | false
  stale      | "2024-12"  | true             | false             | false
  closed     | "2025-06"  | false            | false             | false
  open       | "2026-02"  | false            | true              | false
  summer     | "2026-08"  | false            | true              | true
  recent     | "2026-12"  | false            | true              | true
}

// What one party was paid too much, less what it was paid too little.
type Excess { recent: Int = 0, closed: Int = 0, too_old: Int = 0 }

fn expect_account(account: Account, excess: Excess) {
  position = excess.recent + min(excess.closed, 0)
  expect account.claimable.units == max(position, 0)
  expect account.arrears.units == max(-position, 0)
  expect account.closed.units == max(excess.closed, 0)
  expect account.too_old.units == excess.too_old
}

test "an assessment matches running the payroll again with the correct pay" (
  entries: List<(Period, Item)>,
  tax_basis: Basis,
  pension_basis: Basis,
) {
  var given = List<Slip>(), employee = Excess {}, office = Excess {}, fund = Excess {}
  for period in Period.all {
    items = entries.filter(entry => entry.0 == period).map(entry => entry.1)
    paid = run_payroll(items, item => item.paid_cents())
    correct = run_payroll(items, item => item.correct_cents())
    given.push(Slip {
      paid_on: day("{period.month}-28"),
      lines: items.map(item => Line {
        name: "pay",
        paid: cents(item.paid_cents()),
        correct: cents(item.correct_cents()),
        treatment: item.treatment,
      }),
      tax: cents(paid.tax),
      pension: cents(paid.pension),
    })

    var net = paid.net - correct.net
    var tax = paid.tax - correct.tax
    var pension = paid.pension - correct.pension

    // Only what an old slip paid too much expires. What it paid too little counts like any other.
    if period.is_too_old {
      employee.too_old += max(net, 0)
      office.too_old += max(tax, 0)
      fund.too_old += max(pension, 0)
      net = min(net, 0)
      tax = min(tax, 0)
      pension = min(pension, 0)
    }

    employee.recent += net
    if period.is_tax_open {
      office.recent += tax
    } else if tax_basis == :gross {
      employee.recent += tax
    } else {
      office.closed += tax
    }

    if period.is_pension_open {
      fund.recent += pension
    } else if pension_basis == :gross {
      employee.recent += pension
    } else {
      fund.closed += pension
    }
  }

  rules = Tables {
    ..sample_tables(),
    closed_tax_basis: tax_basis,
    closed_pension_basis: pension_basis,
  }

  assessed = assessment.assess(given, rules, day("2027-01-08"))
  expect_account(assessed.employee, employee)
  expect_account(assessed.tax_office, office)
  expect_account(assessed.pension_fund, fund)
}
