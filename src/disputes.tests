// What a dispute holds back, what a ruling decides, and what its date puts in the past.
import ./ledger { Balance }
import ./money
import ./recovery { PayError, Ruling, Schedule }
import ./sample_cases { expect_refused, five_slip_case, month_end_pay, summary }
import ./sample_events { dispute, leaving, paid, pay_day, received, ruling, written_off }
import ./sample_recoveries { four_months, pay, planned_in, sample_recovery }
import ./samples { day }
import ./statement

test "no receipt, write-off, deduction or second dispute can take what's disputed" {
  (too_much, all_the_rest) = each(
    (received(360.01), received(360)),
    (written_off(360.01), written_off(360)),
    (dispute(360.01), dispute(360)),
  )
  expect_refused(
    [dispute(400), too_much],
    "360.01 is more than the 360.00 that's owed and isn't disputed",
  )
  expect five_slip_case([dispute(400), all_the_rest]).work_out().schedule.next_step == :await_ruling
  expect_refused(
    [dispute(611), paid("2027-01-31", 150)],
    "at most 149.00 can be recovered from the pay of 2027-01-31, and not 150.00",
  )
}

test "a small remainder isn't written off beside a large dispute" {
  var case = five_slip_case([dispute(740), leaving("2027-01-15")])
  case.permitted_deductions.write_off_up_to = each(25, 759.99)
  expect case.work_out().schedule
    == Schedule { installments: [], remainder: 20, next_step: :invoice, disputed: 740 }
  expect statement.write(case.work_out()).ends_with("""

    20.00 is left after the leaver's last pay. Invoice it.
    A further 740.00 is disputed, and is held back until a ruling.

    """)

  case.permitted_deductions.write_off_up_to = 760
  expect case.work_out().schedule.next_step == :write_off
}

test "a debt that's all disputed has no deductions, and isn't called nothing" {
  outcome = five_slip_case([dispute(760), ruling()]).work_out()
  expect outcome.schedule
    == Schedule { installments: [], remainder: 0, next_step: :await_ruling, disputed: 760 }
  expect statement.write(outcome).ends_with("""

    Only what's disputed is left.
    760.00 is disputed, and is held back until a ruling.

    """)
}

test "a ruling writes off what's waived, frees what's released, and leaves the rest disputed" {
  outcome = five_slip_case(
    [dispute(400), paid("2027-01-31", 248), ruling(waived: 100, released: 200)],
    month_end_pay,
  ).work_out()
  expect outcome.recovery.ledger.employee
    == Balance { recovered: 248, written_off: 100, outstanding: 412 }
  expect summary(outcome.schedule.installments)
    == ["2027-02-28 takes 248.00, leaves 2232.00", "2027-03-31 takes 64.00, leaves 2416.00"]
  expect outcome.schedule.remainder == 0 and outcome.schedule.disputed == 100
  expect outcome.schedule.next_step == :await_ruling
  expect statement.write(outcome).ends_with("""

    After these deductions, only what's disputed is left.
    100.00 is disputed, and is held back until a ruling.
    The employee keeps 100.00 of the claim. Check that its tax and pension can still be reversed.

    """)
}

test "a ruling on more than is disputed is refused" {
  (event, total) = each(
    (ruling(waived: 400.01), "400.01"),
    (ruling(released: 400.01), "400.01"),
    (ruling(waived: 200, released: 200.01), "400.01"),
    (ruling(waived: money.max_money, released: money.max_money), "2000000000000.00"),
  )
  expect_refused(
    [dispute(400), event],
    "a ruling on {total} is more than the 400.00 that's disputed",
  )
}

test "a dated ruling puts earlier pay in the past, even if it decides nothing" {
  var recovery = sample_recovery()
  recovery.record_ruling(Ruling { on: day("2026-01-01") })
  expect recovery.schedule(four_months()) == sample_recovery().schedule(four_months())

  recovery.record_ruling(Ruling { on: day("2027-03-01") })
  expect planned_in(recovery.schedule(four_months())) == ["2027-03-31 200.00", "2027-04-30 200.00"]
  expect recovery.record_pay(pay("2027-02-28"), 1) fails PayError.before_ruling(_, _)
}

test "what's released after a leaver's final pay is invoiced" {
  case = five_slip_case([
    dispute(760),
    leaving("2027-02-28", pay_day("2027-02-28")),
    ruling(released: 760, on: "2027-06-15"),
  ])
  expect case.work_out().schedule
    == Schedule { installments: [], remainder: 760, next_step: :invoice }
}

test "pay on a ruling's own day is still to come, and an earlier date or none brings no day back" {
  outcome = five_slip_case([
    paid("2027-01-28", 248),
    dispute(512),
    ruling(released: 300, on: "2027-04-28"),
    each(ruling(released: 212, on: "2027-02-01"), ruling(released: 212)),
  ]).work_out()
  expect summary(outcome.recovery.history) == ["2027-01-28 takes 248.00, leaves 2232.00"]
  expect summary(outcome.schedule.installments) == [
    "2027-04-28 takes 248.00, leaves 2232.00",
    "2027-05-28 takes 248.00, leaves 2232.00",
    "2027-06-28 takes 16.00, leaves 2464.00",
  ]
  expect outcome.schedule.remainder == 0 and outcome.schedule.next_step == :nothing
}

test "a pay day that gave nothing has to be recorded before a later ruling" {
  expect_refused(
    [dispute(760), ruling(released: 760, on: "2027-03-01"), paid("2027-02-28", 0)],
    "the pay of 2027-02-28 is earlier than the ruling of 2027-03-01",
  )
}

fn events_with_pay(on: Str) -> List<Text> { [paid(on, 1), paid(on, 0), leaving(on, pay_day(on))] }

test "pay from before a ruling can't be recorded after it, or named as the final pay" {
  at = each(0..3)
  before: List<Text> = [dispute(760), ruling(released: 760, on: "2027-06-15")]
  expect_refused(
    before + [events_with_pay("2027-06-14")[at]],
    "the pay of 2027-06-14 is earlier than the ruling of 2027-06-15",
  )
  expect five_slip_case(before + [events_with_pay("2027-06-15")[at]]).work_out().schedule.disputed
    == 0
}
