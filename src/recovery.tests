import ./changes { Change }
import ./samples { day, overpaid_slip, sample_tables }

// The employee owes 456.00, and can spare 200.00 of each 2,000.00.
fn sample_recovery(final_percent: Percent? = 50, changes: Changes = []) -> Recovery {
  given = ["2026-10-31", "2026-11-30", "2026-12-31"].map(date => overpaid_slip(date))
  assessed = assessment.assess(given, sample_tables(), day("2027-01-08"))
  limits = Limits { protected: 1500, percent: 10, priority: 5 }
  Recovery.new(assessed, Policy { limits, final_percent, write_off_up_to: 25, changes })
}

fn pay(on: Str, net: Money = 2000) -> Pay { Pay { on: day(on), net } }

fn forecast() -> List<Pay> {
  [pay("2027-01-31"), pay("2027-02-28"), pay("2027-03-31"), pay("2027-04-30")]
}

fn Schedule.summary(self) -> List<Text> {
  @installments.map(installment => "{installment.on} {installment.recovery}")
}

test "deductions stop when the debt is cleared" {
  schedule = sample_recovery().schedule(forecast())
  expect schedule.summary() == ["2027-01-31 200.00", "2027-02-28 200.00", "2027-03-31 56.00"]
  expect schedule.remainder == 0 and schedule.next_step == :nothing
}

test "a lean month is spared, and what the forecast can't cover remains" {
  schedule = sample_recovery().schedule([pay("2027-01-31", 900), pay("2027-02-28")])
  expect schedule.summary() == ["2027-01-31 0.00", "2027-02-28 200.00"]
  expect schedule.remainder == 256 and schedule.next_step == :await_more_pay
  expect sample_recovery().schedule([]).remainder == 456
}

test "nothing is taken before the day of the claim" {
  schedule = sample_recovery().schedule([pay("2027-01-07"), pay("2027-01-08")])
  expect schedule.summary() == ["2027-01-08 200.00"]
}

test "a forecast that repeats a day, or goes backward, is refused" {
  expect sample_recovery()
    .schedule(forecast() + [pay(each("2027-04-30", "2027-02-01"))]) fails PayError.out_of_order(_)
}

test "the schedule follows what really happened" {
  var recovery = sample_recovery()
  recovery.record_pay(pay("2027-01-31", 1550), 50)
  recovery.settle(:employee, :recovered, 100)
  recovery.settle(:employee, :written_off, 6)
  recovery.settle(:tax_office, :recovered, 114)
  expect recovery.schedule(forecast()).summary() == ["2027-02-28 200.00", "2027-03-31 100.00"]
}

test "a deduction that breaks the limits isn't recorded" {
  var recovery = sample_recovery()
  expect recovery.record_pay(pay("2027-01-31", 1550), 50.01) fails PayError.too_much(_, 50.01, 50)
  expect recovery.record_pay(pay("2027-01-31", 9000), 500) fails PayError.too_much(_, 500, 456)
  expect recovery.record_pay(pay("2027-01-07"), 1) fails PayError.before_claim(_)
  recovery.record_pay(pay("2027-01-31"), 200)
  expect recovery.record_pay(pay("2027-01-31"), 200) fails PayError.out_of_order(_)
  expect recovery.owed() == 256
}

fn leaver(last_day: Str, final_pay: Pay?, final_percent: Percent? = 50) -> Recovery {
  var recovery = sample_recovery(final_percent)
  recovery.leave(Leaving { last_day: day(last_day), final_pay })
  recovery
}

test "a leaver's final pay replaces the rest of the forecast, and has its own percentage" {
  final_pay = pay("2027-02-28")
  last_day = each("2027-02-15", "2027-02-28", "2027-03-31")
  expect leaver(last_day, final_pay).schedule(forecast()).summary()
    == ["2027-01-31 200.00", "2027-02-28 256.00"]
  expect leaver(last_day, final_pay, none).schedule(forecast()).summary()
    == ["2027-01-31 200.00", "2027-02-28 200.00"]
}

test "final pay is still protected, and the rest is invoiced unless it's small" {
  schedule = leaver("2027-02-15", pay("2027-03-05", 1730.99)).schedule(forecast())
  expect schedule.summary() == ["2027-01-31 200.00", "2027-03-05 230.99"]
  expect schedule.remainder == 25.01 and schedule.next_step == :invoice
  expect leaver("2027-02-15", pay("2027-03-05", 1731)).schedule(forecast()).next_step == :write_off
}

test "with no final pay, the schedule ends on the last day" {
  expect leaver("2027-01-31", none).schedule(forecast()).summary() == ["2027-01-31 200.00"]
  expect leaver("2026-12-31", none).schedule(forecast())
    == Schedule { installments: [], remainder: 456, next_step: :invoice }
}

test "final pay is recovered from once, and nothing after it" {
  var recovery = leaver("2027-02-15", pay("2027-02-28"))
  expect recovery.record_pay(pay("2027-01-31"), 201) fails PayError.too_much(_, 201, 200)
  recovery.record_pay(pay("2027-02-28"), 400)
  expect recovery.schedule(forecast())
    == Schedule { installments: [], remainder: 56, next_step: :invoice }
  expect recovery.record_pay(pay("2027-03-01"), 1) fails PayError.after_leaving(_)
  expect recovery.leave(Leaving {
    last_day: day("2027-02-15"),
    final_pay: pay("2027-02-28"),
  }) fails PayError.out_of_order(_)
}

test "putting off the last day brings the forecast back" {
  var recovery = leaver("2027-01-15", none)
  recovery.leave(Leaving { last_day: day("2027-06-30"), final_pay: none })
  expect recovery.schedule(forecast()) == sample_recovery().schedule(forecast())
}

test "a leaver with no final pay is recovered from up to the last day, and no later" {
  var recovery = leaver("2027-01-31", none)
  expect recovery.record_pay(pay("2027-02-01"), each(0, 1)) fails PayError.after_leaving(_)
  expect recovery == leaver("2027-01-31", none)
  recovery.record_pay(pay("2027-01-31"), 200)
  expect recovery.owed() == 256
}

test "a final pay that comes before the last day is still the last" {
  var recovery = leaver("2027-03-31", pay("2027-02-15"))
  expect recovery.record_pay(pay("2027-02-16"), 1) fails PayError.after_leaving(_)
}

test "pay between the last day and the final pay isn't planned, but can be recorded" {
  var recovery = leaver("2027-01-15", pay("2027-02-15"))
  expect recovery.schedule(forecast()).summary() == ["2027-02-15 456.00"]
  expect recovery.record_pay(pay("2027-01-31"), 201) fails PayError.too_much(_, 201, 200)
  recovery.record_pay(pay("2027-01-31"), 200)
  expect recovery.schedule(forecast()).summary() == ["2027-02-15 256.00"]
}

test "what a change leaves out carries on" {
  recovery = sample_recovery(changes: [
    Change { from: day("2027-02-01"), percent: 5 },
    Change { from: day("2027-03-01") },
    Change { from: day("2027-04-30"), protected: 0 },
  ])
  expect recovery.schedule(forecast()).installments.map(each => each.recovery)
    == [200, 100, 100, 56]
  expect recovery.schedule([pay("2027-04-29", 900), pay("2027-04-30", 900)]).summary()
    == ["2027-04-29 0.00", "2027-04-30 45.00"]
}

fn from_final_pay(final_percent: Percent?, change: Change) -> Money {
  var recovery = sample_recovery(final_percent, [change])
  recovery.leave(Leaving { last_day: day("2027-02-15"), final_pay: pay("2027-02-28") })
  recovery.schedule([]).installments[0].recovery
}

test "a final pay has the final percentage of its day, or else that day's usual one" {
  from = day("2027-02-28")
  expect from_final_pay(none, Change { from, percent: 5 }) == 100
  expect from_final_pay(15, Change { from, percent: 5 }) == 300
  expect from_final_pay(15, Change { from, final_percent: 0 }) == 0
  expect from_final_pay(15, Change { from, protected: 1950 }) == 50
  expect from_final_pay(none, Change { from: day("2027-03-01"), final_percent: 20 }) == 200
}

test "an agreement lets no more be taken than the limits allow" {
  var recovery = sample_recovery()
  recovery.agree(Agreement { from: day("2020-01-01"), installment: 400 })
  expect recovery.schedule(forecast()) == sample_recovery().schedule(forecast())
  expect recovery.record_pay(pay("2027-01-31"), 201) fails PayError.too_much(_, 201, 200)
}

test "a pause holds for all of a leaver's pay but the final one" {
  pause = Agreement { from: day("2027-01-08"), installment: 0 }
  var recovery = leaver("2027-02-28", none)
  recovery.agree(pause)
  expect recovery.schedule(forecast()).summary() == ["2027-01-31 0.00", "2027-02-28 0.00"]

  recovery.leave(Leaving { last_day: day("2027-01-15"), final_pay: pay("2027-02-28") })
  expect recovery.record_pay(pay("2027-01-31"), 0.01) fails PayError.too_much(_, 0.01, 0)
  recovery.record_pay(pay("2027-02-28"), 456)
}

test "a refused agreement, dispute, ruling, receipt or plan changes nothing" {
  var recovery = leaver("2027-02-15", none)
  recovery.record_pay(pay("2027-01-31"), 200)
  recovery.dispute(56)
  recovery.plan_repayment(Plan { first_due: day("2027-03-01"), installment: 50 })
  before = recovery
  expect recovery.agree(Agreement {
    from: day("2027-01-31"),
    installment: 1,
  }) fails AgreementError.too_late(_, _)

  expect recovery.dispute(200.01) fails DisputeError.more_than_undisputed(200.01, 200)
  expect recovery.record_ruling(Ruling {
    waived: 56,
    released: 1,
    on: day("2027-06-15"),
  }) fails DisputeError.more_than_disputed(57, 56)

  expect recovery.settle(
    :employee,
    each(Settlement.all),
    201,
  ) fails DisputeError.more_than_undisputed(201, 200)
  expect recovery.plan_repayment(Plan {
    first_due: day("2027-03-01"),
    installment: 0,
  }) fails PlanError.no_installment

  expect recovery == before
}

test "a dated ruling puts earlier pay in the past, even if it decides nothing" {
  var recovery = sample_recovery()
  recovery.record_ruling(Ruling { on: day("2026-01-01") })
  expect recovery.schedule(forecast()) == sample_recovery().schedule(forecast())

  recovery.record_ruling(Ruling { on: day("2027-03-01") })
  expect recovery.schedule(forecast()).summary() == ["2027-03-31 200.00", "2027-04-30 200.00"]
  expect recovery.record_pay(pay("2027-02-28"), 1) fails PayError.before_ruling(_, _)
}

fn after_claim(days: Int) -> Date {
  day("2027-01-08").plus_days(days) else panic("it's in range")
}

test "a leaver's remainder waits just if their pay ends over 31 days after all that's known" (
  recorded: u8?,
  ruled: i8?,
  forecast_day: i8?,
  final_pay_after: i8?,
) {
  var recovery = sample_recovery(), days = List<Pay>(), latest = 0
  if recorded is some(on) {
    recovery.record_pay(Pay { on: after_claim(on), net: 0 }, 0)
    latest = max(latest, on)
  }

  if ruled is some(on) {
    recovery.record_ruling(Ruling { on: after_claim(on) })
    latest = max(latest, on)
  }

  if forecast_day is some(on) {
    days.push(Pay { on: after_claim(on), net: 0 })
    latest = max(latest, on)
  }

  // The pay ends on the sooner of the last day and the final pay, and either may be the sooner.
  gap = each(1, 31, 32, 400)
  end = latest + gap
  recovery.leave(Leaving {
    last_day: after_claim(end + max(-Int(final_pay_after else 0), 0)),
    final_pay: final_pay_after.map(later => Pay { on: after_claim(end + max(later, 0)), net: 0 }),
  })

  expect recovery.schedule(days).next_step == if gap > 31 { :await_more_pay } else { :invoice }
}
