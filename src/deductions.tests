import ./samples { day }

const limits = Limits { protected: 1500, percent: 10, priority: 5 }

fn pay(net: Money, deductions: List<Deduction> = []) -> Pay {
  Pay { on: day("2027-01-31"), net, deductions }
}

fn support(amount: Money) -> Deduction { Deduction { kind: "support", amount, priority: 1 } }
fn savings(amount: Money) -> Deduction { Deduction { kind: "savings", amount, priority: 7 } }
fn gym(amount: Money) -> Deduction { Deduction { kind: "gym", amount, priority: 9 } }

test "the least of the debt, the percentage and the spare pay is taken" {
  expect deduct(pay(2000), limits, 50).recovery == 50
  expect deduct(pay(1999.99), limits, 900).recovery == 199.99
  expect deduct(pay(1500.01), limits, 900).recovery == 0.01
  expect deduct(pay(each(0, 1499.99, 1500)), limits, 900).recovery == 0
}

test "a deduction that ranks higher, or the same, is paid first" {
  senior = Deduction { ..support(420), priority: each(1, 5) }
  expect deduct(pay(2000, [senior]), limits, 900)
    == Installment { on: day("2027-01-31"), recovery: 80, displaced: [], take_home: 1500 }
}

test "lower deductions give way from the bottom, and only as far as they must" {
  expect deduct(pay(2000, [savings(270), gym(30)]), limits, 900).displaced == []

  result = deduct(pay(2000, [gym(30), support(200), savings(150)]), limits, 900)
  expect result.recovery == 200 and result.take_home == 1500
  expect result.displaced == [gym(30), savings(50)]
}

test "on a day with no recovery, the other deductions are left alone" {
  result = deduct(pay(1600, [support(200), gym(30)]), limits, 900)
  expect result.recovery == 0 and result.displaced == [] and result.take_home == 1370
  expect deduct(pay(100, [support(200)]), limits, 900).take_home == -100
}

test "deductions that add up to too much are refused" {
  expect deduct(pay(2000, [support(money.max_money), gym(1)]), limits, 900) fails money.TooLarge {}
}

test "of two lower deductions that tie, the last listed gives way first" {
  club = Deduction { ..gym(200), kind: "club" }
  expect deduct(pay(2000, [gym(330), club]), limits, 900).displaced == [club, gym(30)]
}
