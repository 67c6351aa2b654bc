// A small rest that's taken together with an agreed installment.
import ./ledger { Balance }
import ./money { Amount }
import ./recovery { Schedule }
import ./repayment { Plan }
import ./sample_cases { amounts_planned, expect_refused, five_slip_case, monthly_pay, summary }
import ./sample_events { agreement, dispute, leaving, paid, pay_day, received, ruling }

fn sweeping(sweep: Amount) -> Text { agreement("2027-01-10", 150, sweep: sweep) }

test "a rest of the sweep or less is taken with the installment before it, in one row" {
  schedule = five_slip_case([sweeping(each(10, money.max_money))]).work_out().schedule
  expect schedule.remainder == 0 and schedule.next_step == :nothing
  expect summary(schedule.installments) == [
    "2027-01-28 takes 150.00, leaves 2330.00",
    "2027-02-28 takes 150.00, leaves 2330.00",
    "2027-03-28 takes 150.00, leaves 2330.00",
    "2027-04-28 takes 150.00, leaves 2330.00",
    "2027-05-28 takes 160.00, leaves 2320.00",
  ]
}

test "a rest above the sweep has a day of its own" {
  expect amounts_planned([each(sweeping(9.99), sweeping(0), agreement("2027-01-10", 150))])
    == [150, 150, 150, 150, 150, 10]
}

fn lean_then_usual(net: Amount) -> Text { pay_day("2027-01-15", net) + ", " + monthly_pay }

test "a day whose limits can't cover all of the rest gives its installment, and no part of a sweep" {
  events = [sweeping(25), received(600)]
  expect amounts_planned(events, lean_then_usual(1960)) == [160]
  expect amounts_planned(events, lean_then_usual(1959.99)) == [150, 10]
  expect amounts_planned(events, lean_then_usual(1805)) == [5, 155]

  // 10% of the pay is 248.00.
  expect amounts_planned([sweeping(100), received(512)]) == [248]
  expect amounts_planned([sweeping(100), received(511.99)]) == [150, 98.01]
}

test "a sweep displaces a lower deduction, and never a higher one" {
  var case = five_slip_case(
    [sweeping(25), received(600)],
    pay_day("2027-01-28", deductions: `{"loan": 525}`),
  )
  case.permitted_deductions.priorities["loan"] = 3
  expect case.work_out().schedule.installments[0].displaced.map(part => part.amount) == [5]
  expect summary(case.work_out().schedule.installments)
    == ["2027-01-28 takes 160.00, leaves 1800.00"]

  case.permitted_deductions.priorities["loan"] = 2
  expect summary(case.work_out().schedule.installments)
    == ["2027-01-28 takes 150.00, leaves 1805.00"]
}

test "a pause takes nothing, whatever its sweep" {
  pause = agreement("2027-01-20", 0, until: "2027-02-28", sweep: 200)
  expect amounts_planned([sweeping(25), received(600), pause]) == [0, 0, 160]
  expect_refused(
    [sweeping(25), received(600), pause, paid("2027-01-28", 160)],
    "at most 0.00 can be recovered from the pay of 2027-01-28, and not 160.00",
  )
}

test "a later agreement doesn't inherit a sweep" {
  expect amounts_planned([sweeping(25), received(450), agreement("2027-02-01", 150)])
    == [150, 150, 10]
}

test "what's disputed is no part of the rest, and what's released can be swept in its turn" {
  var events: List<Text> = [sweeping(25), dispute(440)]
  schedule = five_slip_case(events).work_out().schedule
  expect schedule.installments.map(each => each.recovery) == [150, 170]
  expect schedule.remainder == 0 and schedule.disputed == 440
  expect schedule.next_step == :await_ruling

  events.push(paid("2027-01-28", 150))
  events.push(paid("2027-02-28", 170))
  events.push(ruling(released: 320))
  expect amounts_planned(events) == [150, 170]
}

test "a leaver's last usual pay sweeps what would be written off, collected or left to the final pay" {
  notice = each(leaving("2027-02-28"), leaving("2027-02-28", pay_day("2027-03-15")))
  var case = five_slip_case([sweeping(25), received(450), notice])
  case.permitted_deductions.write_off_up_to = 20
  if each(false, true) {
    case.events.push(:repayment_plan(Plan { first_due: case.claimed_on, installment: 5 }))
  }

  schedule = case.work_out().schedule
  expect schedule.installments.map(each => each.recovery) == [150, 160]
  expect schedule.remainder == 0 and schedule.next_step == :nothing and schedule.dues == []
}

test "a recorded deduction may sweep, and needn't" {
  before: List<Text> = [sweeping(25), received(450), paid("2027-01-28", 150)]
  outcome = five_slip_case(before + [paid("2027-02-28", 160)]).work_out()
  expect summary(outcome.recovery.history)
    == ["2027-01-28 takes 150.00, leaves 2330.00", "2027-02-28 takes 160.00, leaves 2320.00"]
  expect outcome.recovery.ledger.employee
    == Balance { recovered: 760, written_off: 0, outstanding: 0 }
  expect outcome.schedule == Schedule { installments: [], remainder: 0, next_step: :nothing }
  expect amounts_planned(before + [paid("2027-02-28", 150)]) == [10]
}

test "any other recorded deduction above the installment is refused" {
  (sweep, net, amount, allowed) = each(
    (Amount(25), Amount(2480), Amount(155), "150.00"),
    (25, 2480, 160.01, "160.00"),
    (9.99, 2480, 160, "150.00"),
    (25, 1959.99, 160, "150.00"),
  )
  expect_refused(
    [sweeping(sweep), received(600), paid("2027-01-28", amount, net)],
    "at most {allowed} can be recovered from the pay of 2027-01-28, and not {amount}",
  )
}
