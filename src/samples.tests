// Values that the tests of several modules share.
import time { Date }
import ./money { Amount, Money }
import ./slips { Line, Slip }
import ./tables { Band, Bands, Tables, TaxYear }

pub fn day(text: Str) -> Date { Date.read(text) else panic("a test's dates are valid") }

pub fn cents(count: Int) -> Money { Amount.units(count) }

pub fn tax_bands() -> Bands {
  [Band { above: 1000, percent: 20 }, Band { above: 4000, percent: 40 }]
}

// Each year stays open until the end of the next March.
pub fn tax_year(year: Int) -> TaxYear {
  TaxYear {
    from: day("{year}-01-01"),
    to: day("{year}-12-31"),
    open_until: day("{year + 1}-03-31"),
    tax: tax_bands(),
    pension: [Band { above: 0, percent: 5 }],
  }
}

pub fn sample_tables() -> Tables {
  Tables {
    tax_years: [tax_year(2024), tax_year(2025), tax_year(2026)],
    claim_months: 24,
    pension_refund_months: 6,
  }
}

pub fn salary() -> Line { Line { name: "salary", paid: 3000, correct: 3000 } }

// A slip with 200.00 too much, which is 152.00 net, 38.00 of tax and 10.00 of pension.
pub fn overpaid_slip(paid_on: Str) -> Slip {
  allowance = Line { name: "allowance", paid: 200, correct: 0 }
  Slip { paid_on: day(paid_on), lines: [salary(), allowance], tax: 408, pension: 160 }
}

// Each 100.00 that's missing is 76.00 net, 19.00 of tax and 5.00 of pension.
pub fn underpaid_slip(paid_on: Str, missing: Money) -> Slip {
  overtime = Line { name: "overtime", paid: 0, correct: missing }
  Slip { paid_on: day(paid_on), lines: [salary(), overtime], tax: 370, pension: 150 }
}

pub const allowance_json: Str = embed "../examples/allowance.json"
