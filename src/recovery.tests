// The schedule, and what's recorded. Leavers, changes of limits, agreements, sweeps, disputes and
// repayment plans each have their own tests.
import ./sample_recoveries { four_months, leaver, pay, planned_in, sample_recovery }
import ./samples { day }

test "deductions stop when the debt is cleared" {
  schedule = sample_recovery().schedule(four_months())
  expect planned_in(schedule) == ["2027-01-31 200.00", "2027-02-28 200.00", "2027-03-31 56.00"]
  expect schedule.remainder == 0 and schedule.next_step == :nothing
}

test "a lean month is spared, and what the forecast can't cover remains" {
  schedule = sample_recovery().schedule([pay("2027-01-31", 900), pay("2027-02-28")])
  expect planned_in(schedule) == ["2027-01-31 0.00", "2027-02-28 200.00"]
  expect schedule.remainder == 256 and schedule.next_step == :await_more_pay
  expect sample_recovery().schedule([]).remainder == 456
}

test "nothing is taken before the day of the claim" {
  schedule = sample_recovery().schedule([pay("2027-01-07"), pay("2027-01-08")])
  expect planned_in(schedule) == ["2027-01-08 200.00"]
}

test "a forecast that repeats a day, or goes backward, is refused" {
  forecast = four_months() + [pay(each("2027-04-30", "2027-02-01"))]
  expect sample_recovery().schedule(forecast) fails PayError.out_of_order(_)
}

test "the schedule follows what really happened" {
  var recovery = sample_recovery()
  recovery.record_pay(pay("2027-01-31", 1550), 50)
  recovery.settle(:employee, :recovered, 100)
  recovery.settle(:employee, :written_off, 6)
  recovery.settle(:tax_office, :recovered, 114)
  expect planned_in(recovery.schedule(four_months())) == ["2027-02-28 200.00", "2027-03-31 100.00"]
}

test "a deduction that breaks the limits isn't recorded" {
  var recovery = sample_recovery()
  expect recovery.record_pay(pay("2027-01-31", 1550), 50.01) fails PayError.too_much(_, 50.01, 50)
  expect recovery.record_pay(pay("2027-01-31", 9000), 500) fails PayError.too_much(_, 500, 456)
  expect recovery.record_pay(pay("2027-01-07"), 1) fails PayError.before_claim(_)
  recovery.record_pay(pay("2027-01-31"), 200)
  expect recovery.record_pay(pay("2027-01-31"), 200) fails PayError.out_of_order(_)
  expect recovery.owed() == 256
}

test "a refused agreement, dispute, ruling, receipt or plan changes nothing" {
  var recovery = leaver("2027-02-15", none)
  recovery.record_pay(pay("2027-01-31"), 200)
  recovery.dispute(56)
  recovery.plan_repayment(Plan { first_due: day("2027-03-01"), installment: 50 })
  before = recovery
  expect recovery.agree(Agreement {
    from: day("2027-01-31"),
    installment: 1,
  }) fails AgreementError.too_late(_, _)

  expect recovery.dispute(200.01) fails DisputeError.more_than_undisputed(200.01, 200)
  expect recovery.record_ruling(Ruling {
    waived: 56,
    released: 1,
    on: day("2027-06-15"),
  }) fails DisputeError.more_than_disputed(57, 56)

  expect recovery.settle(
    :employee,
    each(Settlement.all),
    201,
  ) fails DisputeError.more_than_undisputed(201, 200)
  expect recovery.plan_repayment(Plan {
    first_due: day("2027-03-01"),
    installment: 0,
  }) fails PlanError.no_installment

  expect recovery == before
}
