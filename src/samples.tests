// Values that the tests of several modules share.
import time { Date }
import ./tables { Band, Bands, Tables, TaxYear }

pub fn day(text: Str) -> Date { Date.read(text) else panic("a test's dates are valid") }

pub fn tax_bands() -> Bands {
  [Band { above: 1000, percent: 20 }, Band { above: 4000, percent: 40 }]
}

// Each year stays open until the end of the next March.
pub fn tax_year(year: Int) -> TaxYear {
  TaxYear {
    from: day("{year}-01-01"),
    to: day("{year}-12-31"),
    open_until: day("{year + 1}-03-31"),
    tax: tax_bands(),
    pension: [Band { above: 0, percent: 5 }],
  }
}

pub fn sample_tables() -> Tables {
  Tables {
    tax_years: [tax_year(2024), tax_year(2025), tax_year(2026)],
    claim_months: 24,
    pension_refund_months: 6,
  }
}
