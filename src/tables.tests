import ./samples { day, sample_tables, tax_bands }

test "each band charges only the pay that falls in it" {
  expect charge(tax_bands(), 1000) == 0
  expect charge(tax_bands(), 3000) == 400
  expect charge(tax_bands(), 5000) == 1000
  expect charge([], 5000) == 0
}

test "a band at 0% puts a ceiling on contributions" {
  expect charge([Band { above: 500, percent: 5 }, Band { above: 4000, percent: 0 }], 9000) == 175
}

test "a charge is rounded once, with halves up" {
  expect charge([Band { above: 0, percent: 5 }], 0.09) == 0
  expect charge([Band { above: 0, percent: 5 }], 0.10) == 0.01
  expect charge([Band { above: 0, percent: 50 }, Band { above: 0.01, percent: 50 }], 0.02) == 0.01
  expect charge([Band { above: 0, percent: 100 }], money.max_money) == money.max_money
}

test "more pay is never charged less, or by more than the rise" (bands: Bands, a: Money, b: Money) {
  low = min(a, b)
  high = max(a, b)
  expect 0 <= charge(bands, high) - charge(bands, low) <= high - low
}

test "a tax year includes its first and last days" {
  tables = sample_tables()
  expect tables.year_of(day(each("2025-01-01", "2025-12-31")))?.from == day("2025-01-01")
  expect tables.year_of(day(each("2023-12-31", "2027-01-01"))) is none
}

test "a time limit includes its last day" {
  expect is_within(24, day("2025-01-08"), day("2027-01-08"))
  expect not is_within(24, day("2025-01-07"), day("2027-01-08"))
  expect is_within(6, day("2026-08-31"), day("2027-02-28"))
  expect not is_within(6, day("2026-08-31"), day("2027-03-01"))
  expect is_within(Int.max_value(), day("2026-08-31"), day("9999-12-31"))
}
