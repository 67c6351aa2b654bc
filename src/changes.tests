// Limits that change from a date on.
import json
import ./case_file { Case, CaseError }
import ./recovery { Leaving }
import ./sample_cases { five_slip_case, overpaid_months, summary }
import ./sample_events { leaving, paid, pay_day }
import ./sample_recoveries { four_months, pay, planned_in, sample_recovery }
import ./samples { day }

test "what a change leaves out carries on" {
  recovery = sample_recovery(changes: [
    Change { from: day("2027-02-01"), percent: 5 },
    Change { from: day("2027-03-01") },
    Change { from: day("2027-04-30"), protected: 0 },
  ])
  expect recovery.schedule(four_months()).installments.map(each => each.recovery)
    == [200, 100, 100, 56]
  expect planned_in(recovery.schedule([pay("2027-04-29", 900), pay("2027-04-30", 900)]))
    == ["2027-04-29 0.00", "2027-04-30 45.00"]
}

fn from_final_pay(final_percent: Percent?, change: Change) -> Money {
  var recovery = sample_recovery(final_percent, [change])
  recovery.leave(Leaving { last_day: day("2027-02-15"), final_pay: pay("2027-02-28") })
  recovery.schedule([]).installments[0].recovery
}

test "a final pay has the final percentage of its day, or else that day's usual one" {
  from = day("2027-02-28")
  expect from_final_pay(none, Change { from, percent: 5 }) == 100
  expect from_final_pay(15, Change { from, percent: 5 }) == 300
  expect from_final_pay(15, Change { from, final_percent: 0 }) == 0
  expect from_final_pay(15, Change { from, protected: 1950 }) == 50
  expect from_final_pay(none, Change { from: day("2027-03-01"), final_percent: 20 }) == 200
}

// The employee owes 1,520.00, and there's no final percentage until a change gives one.
fn with_twice_the_debt(take case: Case) -> Case {
  case.slips = overpaid_months(10)
  case.permitted_deductions.final_percent = none
  case
}

test "a rise in the protected amount spares later pay, and lets an earlier deduction stand" {
  case = five_slip_case(
    [paid("2027-01-31", 205, net: 2050)],
    `{"on": "2027-01-31", "times": 4, "net": 2050}`,
    changes: `{"from": "2027-02-28", "protected": 1900}, {"from": "2027-04-01", "percent": 5}`,
  )
  outcome = with_twice_the_debt(case).work_out()
  expect summary(outcome.recovery.history) == ["2027-01-31 takes 205.00, leaves 1845.00"]
  expect summary(outcome.schedule.installments) == [
    "2027-02-28 takes 150.00, leaves 1900.00",
    "2027-03-31 takes 150.00, leaves 1900.00",
    "2027-04-30 takes 102.50, leaves 1947.50",
  ]
  expect outcome.schedule.remainder == 912.50
}

test "a recorded deduction that breaks its own day's limits is refused" {
  change =
    each(`{"from": "2027-01-31", "protected": 1900}`, `{"from": "2020-01-01", "protected": 1900}`)
  case = five_slip_case([paid("2027-01-31", 205, net: 2050)], changes: change)
  expect case.work_out() fails CaseError.refused_event(
    1,
    "at most 150.00 can be recovered from the pay of 2027-01-31, and not 205.00",
  )
}

test "a leaver's month-end pay meets several changes of limits" {
  case = five_slip_case(
    [leaving("2027-04-30", pay_day("2027-04-30", deductions: `{"savings": 150}`))],
    `{"on": "2027-02-28", "times": 12, "interval": "month_end", "net": 2480, `
      + `"deductions": {"savings": 150}}`,
    changes: `{"from": "2027-03-01", "percent": 20}, {"from": "2027-04-01", "protected": 1900}, `
      + `{"from": "2027-05-01", "final_percent": 50}`,
  )
  schedule = with_twice_the_debt(case).work_out().schedule
  expect summary(schedule.installments) == [
    "2027-02-28 takes 248.00, leaves 2082.00",
    "2027-03-31 takes 496.00, leaves 1834.00",
    "2027-04-30 takes 496.00, leaves 1900.00",
  ]
  expect schedule.remainder == 280 and schedule.next_step == :invoice
}

test "changes whose dates don't rise, or whose figures are out of range, are refused" {
  second = each(
    `{"from": "2027-04-01", "percent": 5}`,
    `{"from": "2027-03-31"}`,
    `{"percent": 5}`,
    `{"from": "2027-05-01", "protected": -1}`,
    `{"from": "2027-05-01", "percent": 101}`,
    `{"from": "2027-05-01", "final_percent": 101}`,
    `{"from": "2027-05-01", "recovery_priority": 1}`,
  )
  both = `{"from": "2027-04-01", "protected": 1900}, ` + second
  expect five_slip_case([], changes: both) fails json.Error { path, .. }
    and path.starts_with("permitted_deductions.changes")
}
