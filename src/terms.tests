// Whole cases with agreements, disputes and repayment plans.
import json
import ./case_file { Case, CaseError, Outcome }
import ./deductions { Installment }
import ./json_report
import ./ledger { Balance }
import ./money { Money }
import ./recovery { Schedule }
import ./repayment { Plan }
import ./samples { five_slip_case }
import ./statement

const month_ends = `{"on": "2027-01-31", "net": 2480, "interval": "month_end", "times": 12}`

// The employee owes 760.00. 1,800.00 is protected, and 10% can be recovered.
fn case_with(events: [Str], future_pay: Str = month_ends) -> Case {
  Case.parse("""
    \{"claimed_on": "2027-01-08",
    "tables": \{"claim_months": 12, "pension_refund_months": 24, "tax_years": [
      \{"from": "2026-01-01", "to": "2026-12-31", "open_until": "2028-03-31",
      "tax": [\{"above": 1000, "percent": 20}], "pension": [\{"above": 0, "percent": 5}]}]},
    "permitted_deductions": \{"protected": 1800, "percent": 10, "recovery_priority": 2},
    "slips": [\{"paid_on": "2026-12-31", "tax": 560, "pension": 200, "lines": [
      \{"name": "salary", "paid": 3000, "correct": 3000},
      \{"name": "allowance", "paid": 1000, "correct": 0}]}],
    "future_pay": [{future_pay}], "events": [{events.join(", ")}]}
    """)
}

fn summary(installments: [Installment]) -> List<Text> {
  installments.map(each => "{each.on} takes {each.recovery}, leaves {each.take_home}")
}

fn expect_refused(events: [Str], reason: Str) {
  expect case_with(events).work_out() fails CaseError.refused_event(number, given)
    and number == events.size
    and given == reason
}

const agree_150 = `{"type": "agreement", "from": "2027-01-08", "installment": 150}`
const january_150 = `{"type": "pay", "on": "2027-01-31", "net": 2480, "recovered": 150}`

test "an installment stays the same as pay varies, and what the limits cut isn't caught up" {
  schedule = case_with(
    [agree_150],
    `{"on": "2027-01-31", "net": 2480}, {"on": "2027-02-28", "net": 3100}, `
      + `{"on": "2027-03-31", "net": 1900}, `
      + `{"on": "2027-04-30", "net": 2480, "interval": "month_end", "times": 6}`,
  ).work_out().schedule
  expect summary(schedule.installments) == [
    "2027-01-31 takes 150.00, leaves 2330.00",
    "2027-02-28 takes 150.00, leaves 2950.00",
    "2027-03-31 takes 100.00, leaves 1800.00",
    "2027-04-30 takes 150.00, leaves 2330.00",
    "2027-05-31 takes 150.00, leaves 2330.00",
    "2027-06-30 takes 60.00, leaves 2420.00",
  ]
  expect schedule.remainder == 0 and schedule.next_step == :nothing
}

test "an agreement resumes after a pause, and doesn't limit the final pay" {
  var case = case_with([
    agree_150,
    january_150,
    `{"type": "agreement", "from": "2027-02-28", "installment": 0, "until": "2027-03-31"}`,
    `{"type": "leaving", "last_day": "2027-05-15", "final_pay": {"on": "2027-05-31", "net": 2100}}`,
  ])
  case.permitted_deductions.final_percent = 50
  outcome = case.work_out()
  expect summary(outcome.recovery.history) == ["2027-01-31 takes 150.00, leaves 2330.00"]
  expect summary(outcome.schedule.installments) == [
    "2027-02-28 takes 0.00, leaves 2480.00",
    "2027-03-31 takes 0.00, leaves 2480.00",
    "2027-04-30 takes 150.00, leaves 2330.00",
    "2027-05-31 takes 300.00, leaves 1800.00",
  ]
  expect outcome.schedule.remainder == 160 and outcome.schedule.next_step == :invoice
}

test "a recorded deduction above the installment is refused" {
  expect_refused(
    [agree_150.replace("01-08", "01-31"), january_150.replace("150", "150.01")],
    "at most 150.00 can be recovered from the pay of 2027-01-31, and not 150.01",
  )
}

test "an agreement that ends before it starts, or reaches back to recorded pay, is refused" {
  expect_refused(
    [`{"type": "agreement", "from": "2027-02-01", "installment": 1, "until": "2027-01-31"}`],
    "the agreement from 2027-02-01 can't end on 2027-01-31",
  )
  expect_refused(
    [january_150, agree_150.replace("01-08", "01-31")],
    "the agreement from 2027-01-31 has to start after the recorded pay of 2027-01-31",
  )
}

const dispute_400 = `{"type": "dispute", "amount": 400}`
const leave = `{"type": "leaving", "last_day": "2027-01-15"}`

fn received(amount: Str) -> Text {
  `{"type": "received", "party": "employee", "amount": SUM}`.replace("SUM", amount)
}

test "a ruling writes off what's waived, frees what's released, and leaves the rest disputed" {
  outcome = case_with([
    dispute_400,
    january_150.replace("150", "248"),
    `{"type": "ruling", "waived": 100, "released": 200}`,
  ]).work_out()
  expect outcome.recovery.ledger.employee
    == Balance { recovered: 248, written_off: 100, outstanding: 412 }
  expect summary(outcome.schedule.installments)
    == ["2027-02-28 takes 248.00, leaves 2232.00", "2027-03-31 takes 64.00, leaves 2416.00"]
  expect outcome.schedule.remainder == 0 and outcome.schedule.disputed == 100
  expect outcome.schedule.next_step == :await_ruling
  expect statement.write(outcome).ends_with("""

    After these deductions, only what's disputed is left.
    100.00 is disputed, and is held back until a ruling.
    The employee keeps 100.00 of the claim. Check that its tax and pension can still be reversed.

    """)
}

test "no receipt, write-off, deduction or second dispute can take what's disputed" {
  event = each(
    received("360.01"),
    received("360.01").replace("received", "written_off"),
    dispute_400.replace("400", "360.01"),
  )
  expect_refused(
    [dispute_400, event],
    "360.01 is more than the 360.00 that's owed and isn't disputed",
  )
  expect case_with([dispute_400, event.replace(".01", "")]).work_out().schedule.next_step
    == :await_ruling
  expect_refused(
    [dispute_400.replace("400", "611"), january_150],
    "at most 149.00 can be recovered from the pay of 2027-01-31, and not 150.00",
  )
}

test "a ruling on more than is disputed is refused" {
  (figures, total) = each(
    (`"waived": 400.01`, "400.01"),
    (`"released": 400.01`, "400.01"),
    (`"waived": 200, "released": 200.01`, "400.01"),
    (`"waived": 1000000000000, "released": 1000000000000`, "2000000000000.00"),
  )
  expect_refused(
    [dispute_400, `{"type": "ruling", ` + figures + "}"],
    "a ruling on {total} is more than the 400.00 that's disputed",
  )
}

test "a small remainder isn't written off beside a large dispute" {
  var case = case_with([dispute_400.replace("400", "740"), leave])
  case.permitted_deductions.write_off_up_to = each(25, 759.99)
  expect case.work_out().schedule
    == Schedule { installments: [], remainder: 20, next_step: :invoice, disputed: 740 }
  expect statement.write(case.work_out()).ends_with("""

    20.00 is left after the leaver's last pay. Invoice it.
    A further 740.00 is disputed, and is held back until a ruling.

    """)

  case.permitted_deductions.write_off_up_to = 760
  expect case.work_out().schedule.next_step == :write_off
}

test "a debt that's all disputed has no deductions, and isn't called nothing" {
  outcome = case_with([dispute_400.replace("400", "760"), `{"type": "ruling"}`]).work_out()
  expect outcome.schedule
    == Schedule { installments: [], remainder: 0, next_step: :await_ruling, disputed: 760 }
  expect statement.write(outcome).ends_with("""

    Only what's disputed is left.
    760.00 is disputed, and is held back until a ruling.

    """)
}

fn plan(first_due: Str, installment: Str) -> Text {
  `{"type": "repayment_plan", "first_due": "DAY", "installment": SUM}`
    .replace("DAY", first_due)
    .replace("SUM", installment)
}

fn dues_after(events: [Str]) -> List<Text> {
  case_with(events).work_out().schedule.dues.map(due => "{due.on} {due.amount}")
}

test "what's received after a plan pays its earliest dues" {
  outcome =
    case_with([leave, received("60"), plan("2027-01-31", "200"), received("250")]).work_out()
  expect json.parse(json_report.write(outcome)).at("schedule").json()
    == `{"installments":[],"remainder":450.00,"next_step":"collect","disputed":0.00,"dues":[`
      + `{"on":"2027-02-28","amount":150.00},{"on":"2027-03-31","amount":200.00},`
      + `{"on":"2027-04-30","amount":100.00}]}`
  expect statement.write(outcome).ends_with("""

    Due on      Amount
    2027-02-28  150.00
    2027-03-31  200.00
    2027-04-30  100.00

    450.00 is left after the leaver's last pay. Collect it as it falls due.

    """)
}

test "a dispute shortens a plan from its end, and what's left is collected however small" {
  var case = case_with([
    leave,
    plan("2027-02-15", "250"),
    received("500"),
    dispute_400.replace("400", "240"),
  ])
  case.permitted_deductions.write_off_up_to = 300
  schedule = case.work_out().schedule
  expect schedule.remainder == 20 and schedule.disputed == 240 and schedule.next_step == :collect
  expect schedule.dues.map(due => "{due.on} {due.amount}") == ["2027-04-15 20.00"]
}

test "a later plan starts afresh, and a later notice keeps the plan" {
  first = plan("2027-01-08", "300")
  expect dues_after([leave, first, received("360"), plan("2027-06-01", "250")])
    == ["2027-06-01 250.00", "2027-07-01 150.00"]
  expect dues_after([leave, first, received("100"), leave.replace("01-15", "01-31")])
    == ["2027-01-08 200.00", "2027-02-08 212.00"]
}

test "a plan is refused for someone who stays, with no installment, or before the claim" {
  expect_refused([plan("2027-01-31", "1")], "a repayment plan is only for someone who is leaving")
  expect_refused([leave, plan("2027-01-31", "0")], "a repayment plan's installment must be above 0")
  expect_refused(
    [leave, plan("2027-01-07", "1")],
    "the due of 2027-01-07 is earlier than the claim",
  )
}

test "a case is refused just if a due that's left would fall after the year 9999" {
  late = plan("9999-12-31", "700")
  expect case_with([leave, plan("2027-01-31", "1"), late, received("1")])
    .work_out() fails CaseError.refused_event(
      3,
      "a due of the repayment plan would fall after the year 9999",
    )
  expect dues_after([leave, late, dispute_400]) == ["9999-12-31 360.00"]
  expect dues_after([leave, late, received("760")]) == []
  expect dues_after([leave, late, plan("2027-01-31", "760")]) == ["2027-01-31 760.00"]
}

test "a case is accepted if planned deductions bring its dues within the calendar" {
  late = plan("9999-12-31", "512")
  expect dues_after([leave.replace("01-15", "01-31"), late]) == ["9999-12-31 512.00"]
  expect dues_after([leave, late]) fails CaseError.refused_event(2, _)
}

test "a negative amount or an unknown name in a new event is refused as it's read" {
  event = each(
    agree_150.replace("150", "-150"),
    agree_150.replace("}", `, "to": "2027-03-31"}`),
    agree_150.replace("}", `, "sweep": -0.01}`),
    dispute_400.replace("400", "-400"),
    `{"type": "ruling", "waived": -1}`,
    `{"type": "ruling", "waved": 1}`,
    plan("2027-01-31", "-1"),
  )
  expect case_with([event]) fails json.Error { path, .. } and path.starts_with("events[0]")
}

const on_the_28th = `{"on": "2027-01-28", "net": 2480, "times": 12}`

fn sweeping(sweep: Str) -> Text { agree_150.replace("}", `, "sweep": ` + sweep + "}") }

fn paid(on: Str, recovered: Str, net: Str = "2480") -> Text {
  `{"type": "pay", "on": "DAY", "net": NET, "recovered": SUM}`
    .replace("DAY", on)
    .replace("NET", net)
    .replace("SUM", recovered)
}

fn amounts_planned(events: [Str], future_pay: Str = on_the_28th) -> List<Money> {
  case_with(events, future_pay).work_out().schedule.installments.map(each => each.recovery)
}

test "a rest of the sweep or less is taken with the installment before it, in one row" {
  schedule = case_with([sweeping(each("10", "1000000000000"))], on_the_28th).work_out().schedule
  expect schedule.remainder == 0 and schedule.next_step == :nothing
  expect summary(schedule.installments) == [
    "2027-01-28 takes 150.00, leaves 2330.00",
    "2027-02-28 takes 150.00, leaves 2330.00",
    "2027-03-28 takes 150.00, leaves 2330.00",
    "2027-04-28 takes 150.00, leaves 2330.00",
    "2027-05-28 takes 160.00, leaves 2320.00",
  ]
}

test "a rest above the sweep has a day of its own" {
  expect amounts_planned([each(sweeping("9.99"), sweeping("0"), agree_150)])
    == [150, 150, 150, 150, 150, 10]
}

test "a day whose limits can't cover all of the rest gives its installment, and no part of a sweep" {
  events = [sweeping("25"), received("600")]
  lean_then_usual = `{"on": "2027-01-15", "net": NET}, ` + on_the_28th
  expect amounts_planned(events, lean_then_usual.replace("NET", "1960")) == [160]
  expect amounts_planned(events, lean_then_usual.replace("NET", "1959.99")) == [150, 10]
  expect amounts_planned(events, lean_then_usual.replace("NET", "1805")) == [5, 155]

  // 10% of the pay is 248.00.
  expect amounts_planned([sweeping("100"), received("512")]) == [248]
  expect amounts_planned([sweeping("100"), received("511.99")]) == [150, 98.01]
}

test "a sweep displaces a lower deduction, and never a higher one" {
  var case = case_with(
    [sweeping("25"), received("600")],
    `{"on": "2027-01-28", "net": 2480, "deductions": {"loan": 525}}`,
  )
  case.permitted_deductions.priorities["loan"] = 3
  expect case.work_out().schedule.installments[0].displaced.map(part => part.amount) == [5]
  expect summary(case.work_out().schedule.installments)
    == ["2027-01-28 takes 160.00, leaves 1800.00"]

  case.permitted_deductions.priorities["loan"] = 2
  expect summary(case.work_out().schedule.installments)
    == ["2027-01-28 takes 150.00, leaves 1805.00"]
}

test "a pause takes nothing, whatever its sweep" {
  pause = `{"type": "agreement", "from": "2027-01-20", "installment": 0, "until": "2027-02-28", "sweep": 200}`
  expect amounts_planned([sweeping("25"), received("600"), pause]) == [0, 0, 160]
  expect_refused(
    [sweeping("25"), received("600"), pause, paid("2027-01-28", "160")],
    "at most 0.00 can be recovered from the pay of 2027-01-28, and not 160.00",
  )
}

test "a later agreement doesn't inherit a sweep" {
  expect amounts_planned([sweeping("25"), received("450"), agree_150.replace("01-08", "02-01")])
    == [150, 150, 10]
}

test "what's disputed is no part of the rest, and what's released can be swept in its turn" {
  var events: List<Text> = [sweeping("25"), dispute_400.replace("400", "440")]
  schedule = case_with(events, on_the_28th).work_out().schedule
  expect schedule.installments.map(each => each.recovery) == [150, 170]
  expect schedule.remainder == 0 and schedule.disputed == 440
  expect schedule.next_step == :await_ruling

  events.push(paid("2027-01-28", "150"))
  events.push(paid("2027-02-28", "170"))
  events.push(`{"type": "ruling", "released": 320}`)
  expect amounts_planned(events) == [150, 170]
}

test "a leaver's last usual pay sweeps what would be written off, collected or left to the final pay" {
  last_day = leave.replace("01-15", "02-28")
  notice =
    each(last_day, last_day.replace("}", `, "final_pay": {"on": "2027-03-15", "net": 2480}}`))
  var case = case_with([sweeping("25"), received("450"), notice], on_the_28th)
  case.permitted_deductions.write_off_up_to = 20
  if each(false, true) {
    case.events.push(:repayment_plan(Plan { first_due: case.claimed_on, installment: 5 }))
  }

  schedule = case.work_out().schedule
  expect schedule.installments.map(each => each.recovery) == [150, 160]
  expect schedule.remainder == 0 and schedule.next_step == :nothing and schedule.dues == []
}

test "a recorded deduction may sweep, and needn't" {
  before: List<Text> = [sweeping("25"), received("450"), paid("2027-01-28", "150")]
  outcome = case_with(before + [paid("2027-02-28", "160")], on_the_28th).work_out()
  expect summary(outcome.recovery.history)
    == ["2027-01-28 takes 150.00, leaves 2330.00", "2027-02-28 takes 160.00, leaves 2320.00"]
  expect outcome.recovery.ledger.employee
    == Balance { recovered: 760, written_off: 0, outstanding: 0 }
  expect outcome.schedule == Schedule { installments: [], remainder: 0, next_step: :nothing }
  expect amounts_planned(before + [paid("2027-02-28", "150")]) == [10]
}

test "any other recorded deduction above the installment is refused" {
  (sweep, net, amount, allowed) = each(
    ("25", "2480", "155.00", "150.00"),
    ("25", "2480", "160.01", "160.00"),
    ("9.99", "2480", "160.00", "150.00"),
    ("25", "1959.99", "160.00", "150.00"),
  )
  expect_refused(
    [sweeping(sweep), received("600"), paid("2027-01-28", amount, net)],
    "at most {allowed} can be recovered from the pay of 2027-01-28, and not {amount}",
  )
}

const dispute_760 = `{"type": "dispute", "amount": 760}`

fn release(on: Str, amount: Str) -> Text {
  `{"type": "ruling", "on": "DAY", "released": SUM}`.replace("DAY", on).replace("SUM", amount)
}

fn leave_with_pay(on: Str) -> Text {
  `{"type": "leaving", "last_day": "DAY", "final_pay": {"on": "DAY", "net": 2480}}`.replace(
    "DAY",
    on,
  )
}

test "what's released after a leaver's final pay is invoiced" {
  case = five_slip_case([dispute_760, leave_with_pay("2027-02-28"), release("2027-06-15", "760")])
  expect case.work_out().schedule
    == Schedule { installments: [], remainder: 760, next_step: :invoice }
}

test "pay on a ruling's own day is still to come, and an earlier date or none brings no day back" {
  outcome = five_slip_case([
    paid("2027-01-28", "248"),
    dispute_760.replace("760", "512"),
    release("2027-04-28", "300"),
    each(release("2027-02-01", "212"), `{"type": "ruling", "released": 212}`),
  ]).work_out()
  expect summary(outcome.recovery.history) == ["2027-01-28 takes 248.00, leaves 2232.00"]
  expect summary(outcome.schedule.installments) == [
    "2027-04-28 takes 248.00, leaves 2232.00",
    "2027-05-28 takes 248.00, leaves 2232.00",
    "2027-06-28 takes 16.00, leaves 2464.00",
  ]
  expect outcome.schedule.remainder == 0 and outcome.schedule.next_step == :nothing
}

test "pay from before a ruling can't be recorded after it, or named as the final pay" {
  event = each(paid("2027-06-14", "1"), paid("2027-06-14", "0"), leave_with_pay("2027-06-14"))
  before: List<Text> = [dispute_760, release("2027-06-15", "760")]
  expect_refused(before + [event], "the pay of 2027-06-14 is earlier than the ruling of 2027-06-15")
  expect case_with(before + [event.replace("06-14", "06-15")]).work_out().schedule.disputed == 0
}

test "dues keep their dates after a late ruling, until there's a new plan" {
  events: List<Text> = [dispute_760, leave, plan("2027-01-31", "400"), release("2027-06-15", "760")]
  expect dues_after(events) == ["2027-01-31 400.00", "2027-02-28 360.00"]
  expect dues_after(events + [plan("2027-06-30", "400")])
    == ["2027-06-30 400.00", "2027-07-30 360.00"]
}

const january_only = `{"on": "2027-01-28", "net": 2480}`
const leave_in_december = `{"type": "leaving", "last_day": "2027-12-31"}`

test "a leaver with pay that isn't forecast yet is neither invoiced nor written off" {
  var case = five_slip_case([leave_in_december], january_only)
  case.permitted_deductions.write_off_up_to = each(0, 512)
  outcome = case.work_out()
  expect summary(outcome.schedule.installments) == ["2027-01-28 takes 248.00, leaves 2232.00"]
  expect outcome.schedule.remainder == 512 and outcome.schedule.next_step == :await_more_pay
  expect statement.write(outcome)
    .ends_with("\n512.00 is left to recover from pay that isn't forecast yet.\n")
}

test "a final pay that's 31 days after the forecast ends it, however late the last day is" {
  notice = leave_in_december.replace("}", `, "final_pay": {"on": "2027-02-28", "net": 2000}}`)
  schedule = five_slip_case([notice], january_only).work_out().schedule
  expect summary(schedule.installments)
    == ["2027-01-28 takes 248.00, leaves 2232.00", "2027-02-28 takes 200.00, leaves 1800.00"]
  expect schedule.remainder == 312 and schedule.next_step == :invoice
}

test "a short forecast doesn't hold up a repayment plan" {
  case = five_slip_case([leave_in_december, plan("2028-01-31", "512")], january_only)
  expect case.work_out().schedule.next_step == :collect
}

test "unpaid time up to the last day can be forecast with a net of 0" {
  unpaid = `{"on": "2027-02-28", "net": 0, "times": 11}`
  schedule = five_slip_case([leave_in_december], "{january_only}, {unpaid}").work_out().schedule
  expect schedule.remainder == 512 and schedule.next_step == :invoice
}
