import ./samples { day, overpaid_slip, sample_tables }

// The employee owes 456.00, and can spare 200.00 of each 2,000.00.
fn sample_recovery() -> Recovery {
  given = ["2026-10-31", "2026-11-30", "2026-12-31"].map(date => overpaid_slip(date))
  assessed = assessment.assess(given, sample_tables(), day("2027-01-08"))
  Recovery.new(assessed, Limits { protected: 1500, percent: 10, priority: 5 })
}

fn pay(on: Str, net: Money = 2000) -> Pay { Pay { on: day(on), net } }

fn forecast() -> List<Pay> {
  [pay("2027-01-31"), pay("2027-02-28"), pay("2027-03-31"), pay("2027-04-30")]
}

fn Schedule.summary(self) -> List<Text> {
  @installments.map(installment => "{installment.on} {installment.recovery}")
}

test "deductions stop when the debt is cleared" {
  schedule = sample_recovery().schedule(forecast())
  expect schedule.summary() == ["2027-01-31 200.00", "2027-02-28 200.00", "2027-03-31 56.00"]
  expect schedule.remainder == 0
}

test "a lean month is spared, and what the forecast can't cover remains" {
  schedule = sample_recovery().schedule([pay("2027-01-31", 900), pay("2027-02-28")])
  expect schedule.summary() == ["2027-01-31 0.00", "2027-02-28 200.00"]
  expect schedule.remainder == 256
  expect sample_recovery().schedule([]).remainder == 456
}

test "nothing is taken before the day of the claim" {
  schedule = sample_recovery().schedule([pay("2027-01-07"), pay("2027-01-08")])
  expect schedule.summary() == ["2027-01-08 200.00"]
}

test "a forecast that repeats a day, or goes backward, is refused" {
  expect sample_recovery()
    .schedule(forecast() + [pay(each("2027-04-30", "2027-02-01"))]) fails PayError.out_of_order(_)
}

test "the schedule follows what really happened" {
  var recovery = sample_recovery()
  recovery.record_pay(pay("2027-01-31", 1550), 50)
  recovery.settle(:employee, :recovered, 100)
  recovery.settle(:employee, :written_off, 6)
  recovery.settle(:tax_office, :recovered, 114)
  expect recovery.schedule(forecast()).summary() == ["2027-02-28 200.00", "2027-03-31 100.00"]
}

test "a deduction that breaks the limits isn't recorded" {
  var recovery = sample_recovery()
  expect recovery.record_pay(pay("2027-01-31", 1550), 50.01) fails PayError.too_much(_, 50.01, 50)
  expect recovery.record_pay(pay("2027-01-31", 9000), 500) fails PayError.too_much(_, 500, 456)
  expect recovery.record_pay(pay("2027-01-07"), 1) fails PayError.before_claim(_)
  recovery.record_pay(pay("2027-01-31"), 200)
  expect recovery.record_pay(pay("2027-01-31"), 200) fails PayError.out_of_order(_)
  expect recovery.owed() == 256
}
