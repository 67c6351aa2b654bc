// Whole cases with agreements, disputes and repayment plans.
import json
import ./case_file { Case, CaseError, Outcome }
import ./json_report
import ./ledger { Balance }
import ./money { Amount, Money }
import ./recovery { Schedule }
import ./repayment { Plan }
import ./sample_cases {
  amounts_planned, dues_after, expect_refused, five_slip_case, month_end_pay, monthly_pay, summary,
}
import ./sample_events {
  agreement, dispute, leaving, paid, pay_day, plan, received, ruling, written_off,
}
import ./statement

test "an installment stays the same as pay varies, and what the limits cut isn't caught up" {
  schedule = five_slip_case(
    [agreement("2027-01-10", 150)],
    `{"on": "2027-01-31", "net": 2480}, {"on": "2027-02-28", "net": 3100}, `
      + `{"on": "2027-03-31", "net": 1900}, `
      + `{"on": "2027-04-30", "net": 2480, "interval": "month_end", "times": 6}`,
  ).work_out().schedule
  expect summary(schedule.installments) == [
    "2027-01-31 takes 150.00, leaves 2330.00",
    "2027-02-28 takes 150.00, leaves 2950.00",
    "2027-03-31 takes 100.00, leaves 1800.00",
    "2027-04-30 takes 150.00, leaves 2330.00",
    "2027-05-31 takes 150.00, leaves 2330.00",
    "2027-06-30 takes 60.00, leaves 2420.00",
  ]
  expect schedule.remainder == 0 and schedule.next_step == :nothing
}

test "an agreement resumes after a pause, and doesn't limit the final pay" {
  outcome = five_slip_case(
    [
      agreement("2027-01-10", 150),
      paid("2027-01-31", 150),
      agreement("2027-02-28", 0, until: "2027-03-31"),
      leaving("2027-05-15", pay_day("2027-05-31", 2100)),
    ],
    month_end_pay,
  ).work_out()
  expect summary(outcome.recovery.history) == ["2027-01-31 takes 150.00, leaves 2330.00"]
  expect summary(outcome.schedule.installments) == [
    "2027-02-28 takes 0.00, leaves 2480.00",
    "2027-03-31 takes 0.00, leaves 2480.00",
    "2027-04-30 takes 150.00, leaves 2330.00",
    "2027-05-31 takes 300.00, leaves 1800.00",
  ]
  expect outcome.schedule.remainder == 160 and outcome.schedule.next_step == :invoice
}

test "a recorded deduction above the installment is refused" {
  expect_refused(
    [agreement("2027-01-31", 150), paid("2027-01-31", 150.01)],
    "at most 150.00 can be recovered from the pay of 2027-01-31, and not 150.01",
  )
}

test "an agreement that ends before it starts, or reaches back to recorded pay, is refused" {
  expect_refused(
    [agreement("2027-02-01", 1, until: "2027-01-31")],
    "the agreement from 2027-02-01 can't end on 2027-01-31",
  )
  expect_refused(
    [paid("2027-01-31", 150), agreement("2027-01-31", 150)],
    "the agreement from 2027-01-31 has to start after the recorded pay of 2027-01-31",
  )
}

test "a ruling writes off what's waived, frees what's released, and leaves the rest disputed" {
  outcome = five_slip_case(
    [dispute(400), paid("2027-01-31", 248), ruling(waived: 100, released: 200)],
    month_end_pay,
  ).work_out()
  expect outcome.recovery.ledger.employee
    == Balance { recovered: 248, written_off: 100, outstanding: 412 }
  expect summary(outcome.schedule.installments)
    == ["2027-02-28 takes 248.00, leaves 2232.00", "2027-03-31 takes 64.00, leaves 2416.00"]
  expect outcome.schedule.remainder == 0 and outcome.schedule.disputed == 100
  expect outcome.schedule.next_step == :await_ruling
  expect statement.write(outcome).ends_with("""

    After these deductions, only what's disputed is left.
    100.00 is disputed, and is held back until a ruling.
    The employee keeps 100.00 of the claim. Check that its tax and pension can still be reversed.

    """)
}

test "no receipt, write-off, deduction or second dispute can take what's disputed" {
  (too_much, all_the_rest) = each(
    (received(360.01), received(360)),
    (written_off(360.01), written_off(360)),
    (dispute(360.01), dispute(360)),
  )
  expect_refused(
    [dispute(400), too_much],
    "360.01 is more than the 360.00 that's owed and isn't disputed",
  )
  expect five_slip_case([dispute(400), all_the_rest]).work_out().schedule.next_step == :await_ruling
  expect_refused(
    [dispute(611), paid("2027-01-31", 150)],
    "at most 149.00 can be recovered from the pay of 2027-01-31, and not 150.00",
  )
}

test "a ruling on more than is disputed is refused" {
  (event, total) = each(
    (ruling(waived: 400.01), "400.01"),
    (ruling(released: 400.01), "400.01"),
    (ruling(waived: 200, released: 200.01), "400.01"),
    (ruling(waived: money.max_money, released: money.max_money), "2000000000000.00"),
  )
  expect_refused(
    [dispute(400), event],
    "a ruling on {total} is more than the 400.00 that's disputed",
  )
}

test "a small remainder isn't written off beside a large dispute" {
  var case = five_slip_case([dispute(740), leaving("2027-01-15")])
  case.permitted_deductions.write_off_up_to = each(25, 759.99)
  expect case.work_out().schedule
    == Schedule { installments: [], remainder: 20, next_step: :invoice, disputed: 740 }
  expect statement.write(case.work_out()).ends_with("""

    20.00 is left after the leaver's last pay. Invoice it.
    A further 740.00 is disputed, and is held back until a ruling.

    """)

  case.permitted_deductions.write_off_up_to = 760
  expect case.work_out().schedule.next_step == :write_off
}

test "a debt that's all disputed has no deductions, and isn't called nothing" {
  outcome = five_slip_case([dispute(760), ruling()]).work_out()
  expect outcome.schedule
    == Schedule { installments: [], remainder: 0, next_step: :await_ruling, disputed: 760 }
  expect statement.write(outcome).ends_with("""

    Only what's disputed is left.
    760.00 is disputed, and is held back until a ruling.

    """)
}

test "what's received after a plan pays its earliest dues" {
  outcome = five_slip_case([
    leaving("2027-01-15"),
    received(60),
    plan("2027-01-31", 200),
    received(250),
  ]).work_out()
  expect json.parse(json_report.write(outcome)).at("schedule").json()
    == `{"installments":[],"remainder":450.00,"next_step":"collect","disputed":0.00,"dues":[`
      + `{"on":"2027-02-28","amount":150.00},{"on":"2027-03-31","amount":200.00},`
      + `{"on":"2027-04-30","amount":100.00}]}`
  expect statement.write(outcome).ends_with("""

    Due on      Amount
    2027-02-28  150.00
    2027-03-31  200.00
    2027-04-30  100.00

    450.00 is left after the leaver's last pay. Collect it as it falls due.

    """)
}

test "a dispute shortens a plan from its end, and what's left is collected however small" {
  var case =
    five_slip_case([leaving("2027-01-15"), plan("2027-02-15", 250), received(500), dispute(240)])
  case.permitted_deductions.write_off_up_to = 300
  schedule = case.work_out().schedule
  expect schedule.remainder == 20 and schedule.disputed == 240 and schedule.next_step == :collect
  expect schedule.dues.map(due => "{due.on} {due.amount}") == ["2027-04-15 20.00"]
}

test "a later plan starts afresh, and a later notice keeps the plan" {
  first = plan("2027-01-10", 300)
  expect dues_after([leaving("2027-01-15"), first, received(360), plan("2027-06-01", 250)])
    == ["2027-06-01 250.00", "2027-07-01 150.00"]
  expect dues_after([leaving("2027-01-15"), first, received(100), leaving("2027-01-28")])
    == ["2027-01-10 200.00", "2027-02-10 212.00"]
}

test "a plan is refused for someone who stays, with no installment, or before the claim" {
  expect_refused([plan("2027-01-31", 1)], "a repayment plan is only for someone who is leaving")
  expect_refused(
    [leaving("2027-01-15"), plan("2027-01-31", 0)],
    "a repayment plan's installment must be above 0",
  )
  expect_refused(
    [leaving("2027-01-15"), plan("2027-01-09", 1)],
    "the due of 2027-01-09 is earlier than the claim",
  )
}

test "a case is refused just if a due that's left would fall after the year 9999" {
  late = plan("9999-12-31", 700)
  expect five_slip_case([leaving("2027-01-15"), plan("2027-01-31", 1), late, received(1)])
    .work_out() fails CaseError.refused_event(
      3,
      "a due of the repayment plan would fall after the year 9999",
    )
  expect dues_after([leaving("2027-01-15"), late, dispute(400)]) == ["9999-12-31 360.00"]
  expect dues_after([leaving("2027-01-15"), late, received(760)]) == []
  expect dues_after([leaving("2027-01-15"), late, plan("2027-01-31", 760)]) == ["2027-01-31 760.00"]
}

test "a case is accepted if planned deductions bring its dues within the calendar" {
  late = plan("9999-12-31", 512)
  expect dues_after([leaving("2027-01-28"), late]) == ["9999-12-31 512.00"]
  expect dues_after([leaving("2027-01-15"), late]) fails CaseError.refused_event(2, _)
}

test "a negative amount or an unknown name in a new event is refused as it's read" {
  event = each(
    agreement("2027-01-10", -150),
    `{"type": "agreement", "from": "2027-01-10", "installment": 150, "to": "2027-03-31"}`,
    agreement("2027-01-10", 150, sweep: -0.01),
    dispute(-400),
    ruling(waived: -1),
    `{"type": "ruling", "waved": 1}`,
    plan("2027-01-31", -1),
  )
  expect five_slip_case([event]) fails json.Error { path, .. } and path.starts_with("events[0]")
}

fn sweeping(sweep: Amount) -> Text { agreement("2027-01-10", 150, sweep: sweep) }

test "a rest of the sweep or less is taken with the installment before it, in one row" {
  schedule = five_slip_case([sweeping(each(10, money.max_money))]).work_out().schedule
  expect schedule.remainder == 0 and schedule.next_step == :nothing
  expect summary(schedule.installments) == [
    "2027-01-28 takes 150.00, leaves 2330.00",
    "2027-02-28 takes 150.00, leaves 2330.00",
    "2027-03-28 takes 150.00, leaves 2330.00",
    "2027-04-28 takes 150.00, leaves 2330.00",
    "2027-05-28 takes 160.00, leaves 2320.00",
  ]
}

test "a rest above the sweep has a day of its own" {
  expect amounts_planned([each(sweeping(9.99), sweeping(0), agreement("2027-01-10", 150))])
    == [150, 150, 150, 150, 150, 10]
}

test "a day whose limits can't cover all of the rest gives its installment, and no part of a sweep" {
  events = [sweeping(25), received(600)]
  expect amounts_planned(events, lean_then_usual(1960)) == [160]
  expect amounts_planned(events, lean_then_usual(1959.99)) == [150, 10]
  expect amounts_planned(events, lean_then_usual(1805)) == [5, 155]

  // 10% of the pay is 248.00.
  expect amounts_planned([sweeping(100), received(512)]) == [248]
  expect amounts_planned([sweeping(100), received(511.99)]) == [150, 98.01]
}

fn lean_then_usual(net: Amount) -> Text { pay_day("2027-01-15", net) + ", " + monthly_pay }

test "a sweep displaces a lower deduction, and never a higher one" {
  var case = five_slip_case(
    [sweeping(25), received(600)],
    pay_day("2027-01-28", deductions: `{"loan": 525}`),
  )
  case.permitted_deductions.priorities["loan"] = 3
  expect case.work_out().schedule.installments[0].displaced.map(part => part.amount) == [5]
  expect summary(case.work_out().schedule.installments)
    == ["2027-01-28 takes 160.00, leaves 1800.00"]

  case.permitted_deductions.priorities["loan"] = 2
  expect summary(case.work_out().schedule.installments)
    == ["2027-01-28 takes 150.00, leaves 1805.00"]
}

test "a pause takes nothing, whatever its sweep" {
  pause = agreement("2027-01-20", 0, until: "2027-02-28", sweep: 200)
  expect amounts_planned([sweeping(25), received(600), pause]) == [0, 0, 160]
  expect_refused(
    [sweeping(25), received(600), pause, paid("2027-01-28", 160)],
    "at most 0.00 can be recovered from the pay of 2027-01-28, and not 160.00",
  )
}

test "a later agreement doesn't inherit a sweep" {
  expect amounts_planned([sweeping(25), received(450), agreement("2027-02-01", 150)])
    == [150, 150, 10]
}

test "what's disputed is no part of the rest, and what's released can be swept in its turn" {
  var events: List<Text> = [sweeping(25), dispute(440)]
  schedule = five_slip_case(events).work_out().schedule
  expect schedule.installments.map(each => each.recovery) == [150, 170]
  expect schedule.remainder == 0 and schedule.disputed == 440
  expect schedule.next_step == :await_ruling

  events.push(paid("2027-01-28", 150))
  events.push(paid("2027-02-28", 170))
  events.push(ruling(released: 320))
  expect amounts_planned(events) == [150, 170]
}

test "a leaver's last usual pay sweeps what would be written off, collected or left to the final pay" {
  notice = each(leaving("2027-02-28"), leaving("2027-02-28", pay_day("2027-03-15")))
  var case = five_slip_case([sweeping(25), received(450), notice])
  case.permitted_deductions.write_off_up_to = 20
  if each(false, true) {
    case.events.push(:repayment_plan(Plan { first_due: case.claimed_on, installment: 5 }))
  }

  schedule = case.work_out().schedule
  expect schedule.installments.map(each => each.recovery) == [150, 160]
  expect schedule.remainder == 0 and schedule.next_step == :nothing and schedule.dues == []
}

test "a recorded deduction may sweep, and needn't" {
  before: List<Text> = [sweeping(25), received(450), paid("2027-01-28", 150)]
  outcome = five_slip_case(before + [paid("2027-02-28", 160)]).work_out()
  expect summary(outcome.recovery.history)
    == ["2027-01-28 takes 150.00, leaves 2330.00", "2027-02-28 takes 160.00, leaves 2320.00"]
  expect outcome.recovery.ledger.employee
    == Balance { recovered: 760, written_off: 0, outstanding: 0 }
  expect outcome.schedule == Schedule { installments: [], remainder: 0, next_step: :nothing }
  expect amounts_planned(before + [paid("2027-02-28", 150)]) == [10]
}

test "any other recorded deduction above the installment is refused" {
  (sweep, net, amount, allowed) = each(
    (Amount(25), Amount(2480), Amount(155), "150.00"),
    (25, 2480, 160.01, "160.00"),
    (9.99, 2480, 160, "150.00"),
    (25, 1959.99, 160, "150.00"),
  )
  expect_refused(
    [sweeping(sweep), received(600), paid("2027-01-28", amount, net)],
    "at most {allowed} can be recovered from the pay of 2027-01-28, and not {amount}",
  )
}

test "what's released after a leaver's final pay is invoiced" {
  case = five_slip_case([
    dispute(760),
    leaving("2027-02-28", pay_day("2027-02-28")),
    ruling(released: 760, on: "2027-06-15"),
  ])
  expect case.work_out().schedule
    == Schedule { installments: [], remainder: 760, next_step: :invoice }
}

test "pay on a ruling's own day is still to come, and an earlier date or none brings no day back" {
  outcome = five_slip_case([
    paid("2027-01-28", 248),
    dispute(512),
    ruling(released: 300, on: "2027-04-28"),
    each(ruling(released: 212, on: "2027-02-01"), ruling(released: 212)),
  ]).work_out()
  expect summary(outcome.recovery.history) == ["2027-01-28 takes 248.00, leaves 2232.00"]
  expect summary(outcome.schedule.installments) == [
    "2027-04-28 takes 248.00, leaves 2232.00",
    "2027-05-28 takes 248.00, leaves 2232.00",
    "2027-06-28 takes 16.00, leaves 2464.00",
  ]
  expect outcome.schedule.remainder == 0 and outcome.schedule.next_step == :nothing
}

fn events_with_pay(on: Str) -> List<Text> { [paid(on, 1), paid(on, 0), leaving(on, pay_day(on))] }

test "pay from before a ruling can't be recorded after it, or named as the final pay" {
  at = each(0..3)
  before: List<Text> = [dispute(760), ruling(released: 760, on: "2027-06-15")]
  expect_refused(
    before + [events_with_pay("2027-06-14")[at]],
    "the pay of 2027-06-14 is earlier than the ruling of 2027-06-15",
  )
  expect five_slip_case(before + [events_with_pay("2027-06-15")[at]]).work_out().schedule.disputed
    == 0
}

test "dues keep their dates after a late ruling, until there's a new plan" {
  events: List<Text> = [
    dispute(760),
    leaving("2027-01-15"),
    plan("2027-01-31", 400),
    ruling(released: 760, on: "2027-06-15"),
  ]
  expect dues_after(events) == ["2027-01-31 400.00", "2027-02-28 360.00"]
  expect dues_after(events + [plan("2027-06-30", 400)])
    == ["2027-06-30 400.00", "2027-07-30 360.00"]
}

test "a leaver with pay that isn't forecast yet is neither invoiced nor written off" {
  var case = five_slip_case([leaving("2027-12-31")], pay_day("2027-01-28"))
  case.permitted_deductions.write_off_up_to = each(0, 512)
  outcome = case.work_out()
  expect summary(outcome.schedule.installments) == ["2027-01-28 takes 248.00, leaves 2232.00"]
  expect outcome.schedule.remainder == 512 and outcome.schedule.next_step == :await_more_pay
  expect statement.write(outcome)
    .ends_with("\n512.00 is left to recover from pay that isn't forecast yet.\n")
}

test "a final pay that's 31 days after the forecast ends it, however late the last day is" {
  notice = leaving("2027-12-31", pay_day("2027-02-28", 2000))
  schedule = five_slip_case([notice], pay_day("2027-01-28")).work_out().schedule
  expect summary(schedule.installments)
    == ["2027-01-28 takes 248.00, leaves 2232.00", "2027-02-28 takes 200.00, leaves 1800.00"]
  expect schedule.remainder == 312 and schedule.next_step == :invoice
}

test "a short forecast doesn't hold up a repayment plan" {
  case = five_slip_case([leaving("2027-12-31"), plan("2028-01-31", 512)], pay_day("2027-01-28"))
  expect case.work_out().schedule.next_step == :collect
}

test "unpaid time up to the last day can be forecast with a net of 0" {
  unpaid = `{"on": "2027-02-28", "net": 0, "times": 11}`
  schedule = five_slip_case([leaving("2027-12-31")], pay_day("2027-01-28") + ", " + unpaid)
    .work_out().schedule
  expect schedule.remainder == 512 and schedule.next_step == :invoice
}
