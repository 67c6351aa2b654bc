// Reworks one pay slip, to find how much of each mistake was net pay, tax and pension.
pub module

import time { Date }
import ./money { Money }
import ./tables { Tables, TaxYear }

pub table Treatment | is_taxed: Bool | is_pensionable: Bool {
  ordinary          | true           | true
  not_pensionable   | true           | false
  tax_free          | false          | false
}

// One item of gross pay. An item that was left off the slip has a `paid` of zero.
pub data Line { name: Text, paid: Money, correct: Money, treatment: Treatment = :ordinary }

// `tax` and `pension` are what was really withheld.
pub data Slip { paid_on: Date, lines: List<Line>, tax: Money, pension: Money }

// A gross amount, by where it went.
pub data Split { net: Money, tax: Money, pension: Money }

pub fn Split.gross(self) -> money.Amount { @net + @tax + @pension }

// One slip can have mistakes both ways.
pub data Mistake { over: Split, under: Split }

pub type SlipError =
  | no_tax_year(paid_on: Date)
  | tax_differs(paid_on: Date, withheld: Money, expected: Money)
  | pension_differs(paid_on: Date, withheld: Money, expected: Money)

pub SlipError is Shown {
  fn text(self) -> Text {
    match self {
      :no_tax_year(paid_on) => "no tax year covers the slip of {paid_on}"
      :tax_differs(paid_on, withheld, expected) =>
        "the slip of {paid_on} has tax of {withheld}, but the tables give {expected}"
      :pension_differs(paid_on, withheld, expected) =>
        "the slip of {paid_on} has pension of {withheld}, but the tables give {expected}"
    }
  }
}

pub spec fn Slip.overpaid(self) -> Int {
  @lines.sum(line => max(line.paid.units - line.correct.units, 0))
}

pub spec fn Slip.underpaid(self) -> Int {
  @lines.sum(line => max(line.correct.units - line.paid.units, 0))
}

pub fn Slip.is_correct(self) -> Bool { @lines.all(line => line.paid == line.correct) }

// Both mistakes are measured from the undisputed pay, which is the part of each line that was both
// paid and due. So equal mistakes in lines that are treated alike cancel exactly, in any band.
pub fn Slip.rework(self, year: TaxYear, tolerance: Money) -> Mistake
    fails SlipError | money.TooLarge {
  claim if succeeds { result.over.gross().units == @overpaid() }
  claim if succeeds { result.under.gross().units == @underpaid() }

  // No more is reversed than was withheld.
  claim if succeeds { result.over.tax <= @tax and result.over.pension <= @pension }

  var paid = Earnings {}, undisputed = Earnings {}, correct = Earnings {}
  for line in @lines {
    paid.add(line.paid, line.treatment)
    undisputed.add(min(line.paid, line.correct), line.treatment)
    correct.add(line.correct, line.treatment)
  }

  expected = paid.withholding(year)
  if (@pension - expected.pension).abs() > tolerance {
    fail SlipError.pension_differs(@paid_on, @pension, expected.pension)
  }

  if (@tax - expected.tax).abs() > tolerance {
    fail SlipError.tax_differs(@paid_on, @tax, expected.tax)
  }

  base = undisputed.withholding(year)
  withheld = Withholding { tax: @tax, pension: @pension }
  Mistake {
    over: split(paid.gross - undisputed.gross, base, withheld),
    under: split(correct.gross - undisputed.gross, base, correct.withholding(year)),
  }
}

type Earnings { gross: Money = 0, taxed: Money = 0, pensionable: Money = 0 }
  where pensionable <= taxed <= gross

type Withholding { tax: Money, pension: Money }

fn Earnings.add(edit self, amount: Money, treatment: Treatment) {
  gross = money.add(@gross, amount)
  self = Earnings {
    gross,
    taxed: if treatment.is_taxed { @taxed + amount } else { @taxed },
    pensionable: if treatment.is_pensionable { @pensionable + amount } else { @pensionable },
  }
}

// The pension contribution comes off before tax.
fn Earnings.withholding(self, year: TaxYear) -> Withholding {
  pension = tables.charge(year.pension, @pensionable)
  Withholding { tax: tables.charge(year.tax, @taxed - pension), pension }
}

// Splits the `gross` that raised the withholding from `before` to `after`. The limits matter only
// for a slip that is off the tables within the tolerance. They leave out what `gross` can't
// explain.
fn split(gross: Money, before: Withholding, after: Withholding) -> Split {
  pension = min(money.excess(after.pension, before.pension), gross)
  tax = min(money.excess(after.tax, before.tax), gross - pension)
  Split { net: gross - pension - tax, tax, pension }
}
