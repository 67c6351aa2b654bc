// The employer's tables for tax and pension, and the time limits on putting an overpayment right.
pub module

import time { Date }
import ./money { Amount, Money, Percent }

// The rate on the part of one period's pay that is above `above`, up to the next band.
pub data Band { above: Money, percent: Percent }

pub type Bands = List<Band>
  where (every i in 1..it.size { it[i - 1].above < it[i].above }), "must be in rising order"

// A year whose bands changed partway is listed as two, with the same `open_until`.
pub data TaxYear {
  from: Date,
  to: Date,
  open_until: Date,  // the last day on which the tax office takes a correction
  tax: Bands,
  pension: Bands = [],
}
  where from <= to, "a tax year can't end before it starts",
    to <= open_until, "open_until can't be before the tax year's end"

pub type TaxYears = List<TaxYear>
  where (every i in 1..it.size { it[i - 1].to < it[i].from }), "must be in order, with no overlap"

pub type Months = Int where it >= 0

// What the employee repays when something that was withheld can no longer be reversed. With `net`
// the employer writes that part off, and with `gross` the employee repays it too.
pub type Basis = net | gross

pub data Tables {
  tax_years: TaxYears,
  claim_months: Months,           // how long after a payment it can be claimed back
  pension_refund_months: Months,  // how long after a contribution the fund refunds it
  closed_tax_basis: Basis = :net,
  closed_pension_basis: Basis = :net,
  tolerance: Money = 0,  // how far a slip's tax or pension may be from the bands
}

pub fn Tables.year_of(self, day: Date) -> read TaxYear? {
  claim if result is some(year) { @tax_years.has(year) and year.from <= day <= year.to }
  claim every year in @tax_years {
    if year.from <= day <= year.to { result == year }
  }

  @tax_years.first_where(year => year.from <= day <= year.to)
}

// What the bands take from `cents`, in millionths of a cent. The top band takes its percentage of
// the pay above its start, and leaves the rest to the bands below it.
pub spec fn exact_charge(bands: [Band], cents: Int) -> Int {
  top = bands.last() else return 0
  max(cents - top.above.units, 0) * top.percent.units
    + exact_charge(bands[..bands.size - 1], min(cents, top.above.units))
}

pub spec fn rounded_charge(bands: [Band], cents: Int) -> Int {
  (exact_charge(bands, cents) + 500_000).floor_div(1_000_000)
}

// More pay is never charged less, or by more than the rise.
pub proof fn charge_follows_pay(bands: [Band], low: Int, high: Int) {
  require low <= high

  claim 0 <= exact_charge(bands, high) - exact_charge(bands, low) <= (high - low) * 1_000_000
  claim 0 <= rounded_charge(bands, high) - rounded_charge(bands, low) <= high - low

  if bands.last() is some(top) {
    charge_follows_pay(
      bands[..bands.size - 1],
      min(low, top.above.units),
      min(high, top.above.units),
    )
  }
}

// Returns what the bands take from `pay`. It's rounded once, to the nearest cent, with halves up.
pub fn charge(bands: Bands, pay: Money) -> Money {
  claim result <= pay
  claim result.units == rounded_charge(bands, pay.units)

  var exact = i128(0), rest = pay
  for at, band in reverse bands {
    invariant rest <= pay and 0 <= exact <= (pay - rest).units * money.whole_units
    invariant exact + exact_charge(bands[..at], rest.units) == exact_charge(bands, pay.units)

    in_band = money.excess(rest, band.above)
    exact += i128(in_band.units) * band.percent.units
    rest -= in_band
  }

  Amount.units(Int((exact + money.whole_units / 2) / money.whole_units))
}

// A period of months ends on the same day of the month, or on the last day of a shorter month.
pub fn is_within(months: Months, since: Date, today: Date) -> Bool {
  spec elapsed = (today.year - since.year) * 12 + today.month - since.month

  claim result == (elapsed < months or (elapsed == months and today.day <= since.day))

  last_day = since.plus_months(months) else return true  // It ends after the calendar does.
  today <= last_day
}
