import ./samples { day, overpaid_slip, salary, tax_year, underpaid_slip }

const nothing = Split { net: 0, tax: 0, pension: 0 }

fn slip_with(extra: Line, tax: Money, pension: Money) -> Slip {
  Slip { paid_on: day("2026-05-31"), lines: [salary(), extra], tax, pension }
}

fn reworked(slip: Slip, tolerance: Money = 0) -> Mistake { slip.rework(tax_year(2026), tolerance) }

test "an overpayment is split into net, tax and pension" {
  expect reworked(overpaid_slip("2026-05-31"))
    == Mistake { over: Split { net: 152, tax: 38, pension: 10 }, under: nothing }
}

test "so is an underpayment" {
  expect reworked(underpaid_slip("2026-05-31", 100))
    == Mistake { over: nothing, under: Split { net: 76, tax: 19, pension: 5 } }
}

test "an overpayment that crossed into a higher band was taxed at both rates" {
  bonus = Line { name: "bonus", paid: 2000, correct: 0 }
  expect reworked(slip_with(bonus, 900, 250)).over == Split { net: 1370, tax: 530, pension: 100 }
}

test "a line bears only the withholding that applies to it" {
  car = Line { name: "car", paid: 200, correct: 0, treatment: :not_pensionable }
  expect reworked(slip_with(car, 410, 150)).over == Split { net: 160, tax: 40, pension: 0 }
  meals = Line { ..car, treatment: :tax_free }
  expect reworked(slip_with(meals, 370, 150)).over == Split { net: 200, tax: 0, pension: 0 }
}

test "pay under the wrong name is the same mistake both ways" {
  var slip = slip_with(Line { name: "bonus", paid: 2000, correct: 0 }, 900, 250)
  slip.lines.push(Line { name: "overtime", paid: 0, correct: 2000 })
  expect reworked(slip).over == reworked(slip).under
}

test "a slip that the tables don't explain is refused" {
  slip = overpaid_slip("2026-05-31")
  expect reworked(Slip { ..slip, tax: 408.01 }) fails SlipError.tax_differs(_, 408.01, 408)
  expect reworked(Slip { ..slip, pension: 159.98 }, 0.01) fails SlipError.pension_differs(
    _,
    159.98,
    160,
  )
}

test "within the tolerance, the net is what the employee really got" {
  slip = overpaid_slip("2026-05-31")
  expect reworked(Slip { ..slip, tax: 408.01 }, 0.01).over
    == Split { net: 151.99, tax: 38.01, pension: 10 }
  expect reworked(Slip { ..slip, tax: 0 }, 500).over == Split { net: 190, tax: 0, pension: 10 }
  expect reworked(Slip { ..slip, tax: 900 }, 500).over == Split { net: 0, tax: 190, pension: 10 }
}

test "lines that add up to too much are refused" {
  huge = Line { name: "typo", paid: money.max_money, correct: 0 }
  expect reworked(slip_with(huge, 0, 0)) fails money.TooLarge {}
}
