// Whole cases with agreements, disputes and repayment plans.
import ./case_file { Case, CaseError, Outcome }
import ./deductions { Installment }

const month_ends = `{"on": "2027-01-31", "net": 2480, "interval": "month_end", "times": 12}`

// The employee owes 760.00. 1,800.00 is protected, and 10% can be recovered.
fn case_with(events: [Str], future_pay: Str = month_ends) -> Case {
  Case.parse("""
    \{"claimed_on": "2027-01-08",
    "tables": \{"claim_months": 12, "pension_refund_months": 24, "tax_years": [
      \{"from": "2026-01-01", "to": "2026-12-31", "open_until": "2028-03-31",
      "tax": [\{"above": 1000, "percent": 20}], "pension": [\{"above": 0, "percent": 5}]}]},
    "permitted_deductions": \{"protected": 1800, "percent": 10, "recovery_priority": 2},
    "slips": [\{"paid_on": "2026-12-31", "tax": 560, "pension": 200, "lines": [
      \{"name": "salary", "paid": 3000, "correct": 3000},
      \{"name": "allowance", "paid": 1000, "correct": 0}]}],
    "future_pay": [{future_pay}], "events": [{events.join(", ")}]}
    """)
}

fn summary(installments: [Installment]) -> List<Text> {
  installments.map(each => "{each.on} takes {each.recovery}, leaves {each.take_home}")
}

fn expect_refused(events: [Str], reason: Str) {
  expect case_with(events).work_out() fails CaseError.refused_event(number, given)
    and number == events.size
    and given == reason
}

const agree_150 = `{"type": "agreement", "from": "2027-01-08", "installment": 150}`
const january_150 = `{"type": "pay", "on": "2027-01-31", "net": 2480, "recovered": 150}`

test "an installment stays the same as pay varies, and what the limits cut isn't caught up" {
  schedule = case_with(
    [agree_150],
    `{"on": "2027-01-31", "net": 2480}, {"on": "2027-02-28", "net": 3100}, `
      + `{"on": "2027-03-31", "net": 1900}, `
      + `{"on": "2027-04-30", "net": 2480, "interval": "month_end", "times": 6}`,
  ).work_out().schedule
  expect summary(schedule.installments) == [
    "2027-01-31 takes 150.00, leaves 2330.00",
    "2027-02-28 takes 150.00, leaves 2950.00",
    "2027-03-31 takes 100.00, leaves 1800.00",
    "2027-04-30 takes 150.00, leaves 2330.00",
    "2027-05-31 takes 150.00, leaves 2330.00",
    "2027-06-30 takes 60.00, leaves 2420.00",
  ]
  expect schedule.remainder == 0 and schedule.next_step == :nothing
}

test "an agreement resumes after a pause, and doesn't limit the final pay" {
  var case = case_with([
    agree_150,
    january_150,
    `{"type": "agreement", "from": "2027-02-28", "installment": 0, "until": "2027-03-31"}`,
    `{"type": "leaving", "last_day": "2027-05-15", "final_pay": {"on": "2027-05-31", "net": 2100}}`,
  ])
  case.permitted_deductions.final_percent = 50
  outcome = case.work_out()
  expect summary(outcome.recovery.history) == ["2027-01-31 takes 150.00, leaves 2330.00"]
  expect summary(outcome.schedule.installments) == [
    "2027-02-28 takes 0.00, leaves 2480.00",
    "2027-03-31 takes 0.00, leaves 2480.00",
    "2027-04-30 takes 150.00, leaves 2330.00",
    "2027-05-31 takes 300.00, leaves 1800.00",
  ]
  expect outcome.schedule.remainder == 160 and outcome.schedule.next_step == :invoice
}

test "a recorded deduction above the installment is refused" {
  expect_refused(
    [agree_150.replace("01-08", "01-31"), january_150.replace("150", "150.01")],
    "at most 150.00 can be recovered from the pay of 2027-01-31, and not 150.01",
  )
}

test "an agreement that ends before it starts, or reaches back to recorded pay, is refused" {
  expect_refused(
    [`{"type": "agreement", "from": "2027-02-01", "installment": 1, "until": "2027-01-31"}`],
    "the agreement from 2027-02-01 can't end on 2027-01-31",
  )
  expect_refused(
    [january_150, agree_150.replace("01-08", "01-31")],
    "the agreement from 2027-01-31 has to start after the recorded pay of 2027-01-31",
  )
}
