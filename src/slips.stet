// Reworks one pay slip, to find how much of each mistake was net pay, tax and pension.
pub module

import time { Date }
import ./money { Money }
import ./tables { Tables, TaxYear }

pub table Treatment | is_taxed: Bool | is_pensionable: Bool {
  ordinary          | true           | true
  not_pensionable   | true           | false
  tax_free          | false          | false
}

// One item of gross pay. An item that was left off the slip has a `paid` of zero.
pub data Line { name: Text, paid: Money, correct: Money, treatment: Treatment = :ordinary }

// `tax` and `pension` are what was really withheld.
pub data Slip { paid_on: Date, lines: List<Line>, tax: Money, pension: Money }

// A gross amount, by where it went.
pub data Split { net: Money, tax: Money, pension: Money }

pub fn Split.gross(self) -> money.Amount { @net + @tax + @pension }

// One slip can have mistakes both ways.
pub data Mistake { over: Split, under: Split }

// What's left of the underpayment once it has canceled the same slip's overpayment, part by part.
pub fn Mistake.credit(self) -> Split {
  Split {
    net: money.excess(@under.net, @over.net),
    tax: money.excess(@under.tax, @over.tax),
    pension: money.excess(@under.pension, @over.pension),
  }
}

pub type SlipError =
  | no_tax_year(paid_on: Date)
  | tax_differs(paid_on: Date, withheld: Money, expected: Money)
  | pension_differs(paid_on: Date, withheld: Money, expected: Money)

pub SlipError is Shown {
  fn text(self) -> Text {
    match self {
      :no_tax_year(paid_on) => "no tax year covers the slip of {paid_on}"
      :tax_differs(paid_on, withheld, expected) =>
        "the slip of {paid_on} has tax of {withheld}, but the tables give {expected}"
      :pension_differs(paid_on, withheld, expected) =>
        "the slip of {paid_on} has pension of {withheld}, but the tables give {expected}"
    }
  }
}

pub spec fn Slip.overpaid(self) -> Int {
  @lines.sum(line => max(line.paid.units - line.correct.units, 0))
}

pub spec fn Slip.underpaid(self) -> Int {
  @lines.sum(line => max(line.correct.units - line.paid.units, 0))
}

// A slip's lines as they were paid, as they should have been, or as far as they were both.
pub type Version = paid | correct | paid_and_due

spec fn Line.cents(self, version: Version) -> Int {
  match version {
    :paid => @paid.units
    :correct => @correct.units
    :paid_and_due => min(@paid.units, @correct.units)
  }
}

spec fn gross_of(lines: [Line], version: Version) -> Int { lines.sum(line => line.cents(version)) }

spec fn taxed_of(lines: [Line], version: Version) -> Int {
  lines.sum(line => if line.treatment == :tax_free { 0 } else { line.cents(version) })
}

spec fn pensionable_of(lines: [Line], version: Version) -> Int {
  lines.sum(line => if line.treatment == :ordinary { line.cents(version) } else { 0 })
}

// A Split in cents, as claims count them.
pub spec data Cents { net: Int, tax: Int, pension: Int }

pub spec fn Cents.beyond(self, other: Cents) -> Cents {
  Cents {
    net: max(@net - other.net, 0),
    tax: max(@tax - other.tax, 0),
    pension: max(@pension - other.pension, 0),
  }
}

pub spec fn Split.cents(self) -> Cents {
  Cents { net: @net.units, tax: @tax.units, pension: @pension.units }
}

// What payroll makes of one version of the slip, by the year's bands.
pub spec fn Slip.by_tables(self, version: Version, year: TaxYear) -> Cents {
  pension = tables.rounded_charge(year.pension, pensionable_of(@lines, version))
  tax = tables.rounded_charge(year.tax, taxed_of(@lines, version) - pension)
  Cents { net: gross_of(@lines, version) - pension - tax, tax, pension }
}

// What was really withheld beyond the charge on what was both paid and due, as far as the
// overpayment accounts for it. The rest of the overpayment reached the employee.
pub spec fn Slip.over(self, year: TaxYear) -> Cents {
  base = @by_tables(:paid_and_due, year)
  pension = min(max(@pension.units - base.pension, 0), @overpaid())
  tax = min(max(@tax.units - base.tax, 0), @overpaid() - pension)
  Cents { net: @overpaid() - pension - tax, tax, pension }
}

// What the correct pay would have added to what was both paid and due.
pub spec fn Slip.under(self, year: TaxYear) -> Cents {
  base = @by_tables(:paid_and_due, year)
  due = @by_tables(:correct, year)
  Cents { net: due.net - base.net, tax: due.tax - base.tax, pension: due.pension - base.pension }
}

// Whether what was withheld is within `tolerance` of the bands.
pub spec fn Slip.is_explained(self, year: TaxYear, tolerance: Money) -> Bool {
  expected = @by_tables(:paid, year)
  (@tax.units - expected.tax).abs() <= tolerance.units
    and (@pension.units - expected.pension).abs() <= tolerance.units
}

pub spec fn Slip.is_too_large(self) -> Bool {
  max(gross_of(@lines, :paid), gross_of(@lines, :correct)) > money.max_money.units
}

pub fn Slip.is_correct(self) -> Bool {
  claim result == (@overpaid() == 0 and @underpaid() == 0)
  claim every year: TaxYear {
    if result {
      @by_tables(:correct, year) == @by_tables(:paid_and_due, year)
    }
  }

  @lines.all(line => line.paid == line.correct)
}

// Both mistakes are measured from the part of each line that was both paid and due. So equal
// mistakes in lines that are treated alike cancel exactly, in any band.
pub fn Slip.rework(self, year: TaxYear, tolerance: Money) -> Mistake
    fails SlipError | money.TooLarge {
  claim if succeeds { result.over.gross().units == @overpaid() }
  claim if succeeds { result.under.gross().units == @underpaid() }

  claim if succeeds {
    result.over.cents() == @over(year) and result.under.cents() == @under(year)
  }

  claim succeeds == (@is_explained(year, tolerance) and not @is_too_large())

  // On a slip that agrees with the tables, the mistakes come to just what the employee really got,
  // less what they should have. The same goes for the tax office and the fund.
  claim if succeeds and @is_explained(year, 0) {
    due = @by_tables(:correct, year)
    received = gross_of(@lines, :paid) - @tax.units - @pension.units
    (result.over.net - result.under.net).units == received - due.net
      and (result.over.tax - result.under.tax).units == @tax.units - due.tax
      and (result.over.pension - result.under.pension).units == @pension.units - due.pension
  }

  // No more is reversed than was withheld.
  claim if succeeds { result.over.tax <= @tax and result.over.pension <= @pension }

  var paid = Earnings {}, paid_and_due = Earnings {}, correct = Earnings {}
  for at, line in @lines {
    invariant paid.is_total_of(@lines[..at], :paid)
    invariant paid_and_due.is_total_of(@lines[..at], :paid_and_due)
    invariant correct.is_total_of(@lines[..at], :correct)
    invariant paid_and_due.is_part_of(paid) and paid_and_due.is_part_of(correct)

    paid.add(line.paid, line.treatment)
    paid_and_due.add(min(line.paid, line.correct), line.treatment)
    correct.add(line.correct, line.treatment)
  }

  expected = paid.withholding(year)
  if (@pension - expected.pension).abs() > tolerance {
    fail SlipError.pension_differs(@paid_on, @pension, expected.pension)
  }

  if (@tax - expected.tax).abs() > tolerance {
    fail SlipError.tax_differs(@paid_on, @tax, expected.tax)
  }

  proof withholding_follows_pay(paid_and_due, paid, year)
  proof withholding_follows_pay(paid_and_due, correct, year)
  base = paid_and_due.withholding(year)
  withheld = Withholding { tax: @tax, pension: @pension }
  Mistake {
    over: split(paid.gross - paid_and_due.gross, base, withheld),
    under: split(correct.gross - paid_and_due.gross, base, correct.withholding(year)),
  }
}

type Earnings { gross: Money = 0, taxed: Money = 0, pensionable: Money = 0 }
  where pensionable <= taxed <= gross

type Withholding { tax: Money, pension: Money }

spec fn Earnings.is_total_of(self, lines: [Line], version: Version) -> Bool {
  @gross.units == gross_of(lines, version)
    and @taxed.units == taxed_of(lines, version)
    and @pensionable.units == pensionable_of(lines, version)
}

// Whether `whole` has at least as much pay of each treatment.
spec fn Earnings.is_part_of(self, whole: Earnings) -> Bool {
  0 <= whole.pensionable - @pensionable <= whole.taxed - @taxed <= whole.gross - @gross
}

fn Earnings.add(edit self, amount: Money, treatment: Treatment) {
  gross = money.add(@gross, amount)
  self = Earnings {
    gross,
    taxed: if treatment.is_taxed { @taxed + amount } else { @taxed },
    pensionable: if treatment.is_pensionable { @pensionable + amount } else { @pensionable },
  }
}

// The pension contribution comes off before tax.
fn Earnings.withholding(self, year: TaxYear) -> Withholding {
  pension = tables.charge(year.pension, @pensionable)
  Withholding { tax: tables.charge(year.tax, @taxed - pension), pension }
}

// More pay never has less withheld, and the rise in what's withheld is no more than that in pay.
proof fn withholding_follows_pay(part: Earnings, whole: Earnings, year: TaxYear) {
  require part.is_part_of(whole)

  spec before = part.withholding(year)
  spec after = whole.withholding(year)

  claim before.tax <= after.tax and before.pension <= after.pension
  claim after.tax - before.tax + after.pension - before.pension <= whole.gross - part.gross

  tables.charge_follows_pay(year.pension, part.pensionable.units, whole.pensionable.units)
  tables.charge_follows_pay(
    year.tax,
    (part.taxed - before.pension).units,
    (whole.taxed - after.pension).units,
  )
}

// Splits the `gross` that raised the withholding from `before` to `after`. The limits matter only
// for a slip that is off the tables within the tolerance. They leave out what `gross` can't
// explain.
fn split(gross: Money, before: Withholding, after: Withholding) -> Split {
  pension = min(money.excess(after.pension, before.pension), gross)
  tax = min(money.excess(after.tax, before.tax), gross - pension)
  Split { net: gross - pension - tax, tax, pension }
}
