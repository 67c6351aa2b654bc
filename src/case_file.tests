import ./ledger { Balance }
import ./sample_cases { five_slip_case, overpaid_months, summary }
import ./sample_events { leaving, paid, pay_day }
import ./samples { allowance_json, day }

fn sample_case() -> Case { Case.parse(allowance_json) }

fn edited(from: Str, to: Str) -> Outcome { Case.parse(allowance_json.replace(from, to)).work_out() }

test "fourteen months of an ended allowance" {
  outcome = sample_case().work_out()
  expect outcome.assessment.overpaid == 2800

  // Of 14 slips, 1 is too old, 12 are in the open year, and 6 can be refunded by the fund.
  expect outcome.assessment.employee.claimable == 13 * 152 - 76
  expect outcome.assessment.tax_office.claimable == 12 * 38 - 19
  expect outcome.assessment.pension_fund.claimable == 6 * 10 - 5
  expect outcome.recovery.ledger.overall()
    == Balance { recovered: 100 + 248 + 437, written_off: 200 + 38 + 70, outstanding: 1652 + 55 }
  expect outcome.schedule.installments.map(each => each.recovery) == [248, 248, 700]
  expect outcome.schedule.remainder == 456 and outcome.schedule.next_step == :invoice
}

test "a write-off is an event" {
  var case = sample_case()
  case.events.push(:written_off(Settled { party: :employee, amount: 456 }))
  outcome = case.work_out()
  expect outcome.recovery.ledger.employee.written_off == 152 + 456
  expect outcome.schedule.next_step == :nothing
}

test "a write-off is booked to the party that it names" {
  var case = sample_case()
  before = case.work_out()
  case.events.push(:written_off(Settled { party: :pension_fund, amount: 55 }))
  outcome = case.work_out()
  expect outcome.recovery.ledger.pension_fund
    == Balance { recovered: 5, written_off: 80 + 55, outstanding: 0 }
  expect outcome.recovery.ledger.employee == before.recovery.ledger.employee
  expect outcome.schedule == before.schedule
}

test "the recovery loses a tie with a deduction in the table" {
  var case = sample_case()
  case.permitted_deductions.priorities["savings"] = case.permitted_deductions.recovery_priority
  expect case.work_out() fails CaseError.refused_event(
    1,
    "at most 230.00 can be recovered from the pay of 2027-01-31, and not 248.00",
  )

  case.events = []
  first = case.work_out().schedule.installments[0]
  expect first.recovery == 230 and first.displaced == [] and first.take_home == 1800
}

fn pay_days(interval: Interval, first: Str = "2027-01-31") -> List<Text> {
  run = PayRun { on: day(first), net: 1, interval, times: 3 }
  forecast([run], sample_case().permitted_deductions).map(pay => "{pay.on}")
}

test "future pay repeats at its interval" {
  expect pay_days(:month) == ["2027-01-31", "2027-02-28", "2027-03-31"]
  expect pay_days(:month, "2027-02-28") == ["2027-02-28", "2027-03-28", "2027-04-28"]
  expect pay_days(:month_end, "2028-02-29") == ["2028-02-29", "2028-03-31", "2028-04-30"]
  expect pay_days(:week) == ["2027-01-31", "2027-02-07", "2027-02-14"]
  expect pay_days(:two_weeks) == ["2027-01-31", "2027-02-14", "2027-02-28"]
  expect pay_days(:four_weeks) == ["2027-01-31", "2027-02-28", "2027-03-28"]
}

test "future pay may have a gap, such as a year of unpaid leave" {
  var case = Case { ..sample_case(), events: [] }
  case.future_pay = ["2027-01-31", "2028-02-29"].map(on => PayRun { on: day(on), net: 2480 })
  expect case.work_out().schedule.installments.map(each => "{each.on} {each.recovery}")
    == ["2027-01-31 248.00", "2028-02-29 248.00"]
}

test "future pay that overlaps, or never ends, is refused" {
  var case = sample_case()
  case.future_pay.push(PayRun { on: day("2027-12-31"), net: 1 })
  expect case.work_out() fails PayError.out_of_order(_)
  expect edited(`"times": 12`, `"times": 9223372036854775807`) fails CaseError.past_the_calendar(_)
}

test "a deduction with no priority is refused" {
  var case = sample_case()
  case.future_pay[0].deductions["fine"] = 5
  expect case.work_out() fails CaseError.unranked("fine")
}

test "a refused event is named by its number" {
  expect edited(`"amount": 437`, `"amount": 438`) fails CaseError.refused_event(
    2,
    "438.00 is more than the 437.00 that's outstanding",
  )
}

test "values that make no sense are refused as they're read" {
  (from, to) = each(
    (`"deductions"`, `"deduction"`),
    (`{"child support": 400}`, "null"),
    (`{"child support": 400, "savings": 50}},`, "null},"),
    (`"paid": 200`, `"paid": -200`),
    (`"paid": 200`, `"paid": 200.001`),
    (`"percent": 10,`, `"percent": 101,`),
    (`"above": 4000`, `"above": 1000`),
    (`"from": "2026-01-01"`, `"from": "2025-12-31"`),
    (`"to": "2026-12-31"`, `"to": "2025-12-31"`),
    (`"savings": 50`, `"child support": 50`),
    (`"times": 12`, `"times": 0`),
  )
  expect edited(from, to) fails json.Error { .. }
}

// The employee owes 1,520.00, and there's no final percentage until a change gives one.
fn with_twice_the_debt(take case: Case) -> Case {
  case.slips = overpaid_months(10)
  case.permitted_deductions.final_percent = none
  case
}

test "a rise in the protected amount spares later pay, and lets an earlier deduction stand" {
  case = five_slip_case(
    [paid("2027-01-31", 205, net: 2050)],
    `{"on": "2027-01-31", "times": 4, "net": 2050}`,
    changes: `{"from": "2027-02-28", "protected": 1900}, {"from": "2027-04-01", "percent": 5}`,
  )
  outcome = with_twice_the_debt(case).work_out()
  expect summary(outcome.recovery.history) == ["2027-01-31 takes 205.00, leaves 1845.00"]
  expect summary(outcome.schedule.installments) == [
    "2027-02-28 takes 150.00, leaves 1900.00",
    "2027-03-31 takes 150.00, leaves 1900.00",
    "2027-04-30 takes 102.50, leaves 1947.50",
  ]
  expect outcome.schedule.remainder == 912.50
}

test "a recorded deduction that breaks its own day's limits is refused" {
  change =
    each(`{"from": "2027-01-31", "protected": 1900}`, `{"from": "2020-01-01", "protected": 1900}`)
  case = five_slip_case([paid("2027-01-31", 205, net: 2050)], changes: change)
  expect case.work_out() fails CaseError.refused_event(
    1,
    "at most 150.00 can be recovered from the pay of 2027-01-31, and not 205.00",
  )
}

test "changes whose dates don't rise, or whose figures are out of range, are refused" {
  second = each(
    `{"from": "2027-04-01", "percent": 5}`,
    `{"from": "2027-03-31"}`,
    `{"percent": 5}`,
    `{"from": "2027-05-01", "protected": -1}`,
    `{"from": "2027-05-01", "percent": 101}`,
    `{"from": "2027-05-01", "final_percent": 101}`,
    `{"from": "2027-05-01", "recovery_priority": 1}`,
  )
  both = `{"from": "2027-04-01", "protected": 1900}, ` + second
  expect five_slip_case([], changes: both) fails json.Error { path, .. }
    and path.starts_with("permitted_deductions.changes")
}

test "month-end pay from February isn't planned again beside the final pay" {
  case = five_slip_case(
    [leaving("2027-03-31", pay_day("2027-03-31"))],
    `{"on": "2027-02-28", "times": 12, "interval": "month_end", "net": 2480}`,
  )
  expect case.work_out().schedule.installments.map(each => "{each.on}")
    == ["2027-02-28", "2027-03-31"]
}

test "a leaver's month-end pay meets several changes of limits" {
  case = five_slip_case(
    [leaving("2027-04-30", pay_day("2027-04-30", deductions: `{"savings": 150}`))],
    `{"on": "2027-02-28", "times": 12, "interval": "month_end", "net": 2480, `
      + `"deductions": {"savings": 150}}`,
    changes: `{"from": "2027-03-01", "percent": 20}, {"from": "2027-04-01", "protected": 1900}, `
      + `{"from": "2027-05-01", "final_percent": 50}`,
  )
  schedule = with_twice_the_debt(case).work_out().schedule
  expect summary(schedule.installments) == [
    "2027-02-28 takes 248.00, leaves 2082.00",
    "2027-03-31 takes 496.00, leaves 1834.00",
    "2027-04-30 takes 496.00, leaves 1900.00",
  ]
  expect schedule.remainder == 280 and schedule.next_step == :invoice
}

type LateDay = Int where 27 <= it <= 31
type FewMonths = Int where 1 <= it <= 15

test "month-end pay is planned once a month up to the final pay, wherever it starts" (
  months_ahead: u8,
  day_of_month: LateDay,
  months_worked: FewMonths,
) {
  month = day("2027-01-01").plus_months(months_ahead) else panic("it's in range")
  first = month.with_day(day_of_month)
  days = first.through(first.plus_days(500) else panic("it's in range"))
  month_ends = days.filter(on => on.plus_days(1)?.day == 1)
  run = `{"on": "DAY", "times": 15, "interval": "month_end", "net": 1801}`.replace("DAY", "{first}")
  if first != month_ends[0] {
    expect five_slip_case([], run) fails json.Error { reason, .. } and reason.contains("month_end")
    return
  }

  last_day = "{month_ends[months_worked - 1]}"
  notice = leaving(last_day, pay_day(last_day, 1801))
  planned = five_slip_case([notice], run).work_out().schedule.installments
  expect planned.map(each => each.on) == month_ends[..months_worked]
}

test "a tax year, used or not, is refused just if it closes before its last day" (days_after: i16) {
  year = each(2025, 2026, 2027)
  unused = `{"from": "2027-01-01", "to": "2027-12-31", "open_until": "2028-03-31", "tax": []}`
  open_until = day("{year}-12-31").plus_days(days_after) else panic("it's in range")
  source = allowance_json
    .replace("5}]}\n", "5}]}, {unused}\n")
    .replace(`"open_until": "` + "{year + 1}-03-31", `"open_until": "` + "{open_until}")
  if days_after < 0 {
    expect Case.parse(source) fails json.Error { reason, .. } and reason.contains("open_until")
  } else {
    expect Case.parse(source).tables.tax_years[year - 2025].open_until == open_until
  }
}

const pay_with_support =
  `{"on": "2027-01-28", "net": 2480, "times": 12, "deductions": {"child_support": 600}}`

test "pay that leaves out its deductions is refused if the forecast has some" {
  event = each(leaving("2027-01-28", pay_day("2027-01-28")), paid("2027-01-28", 248))
  expect five_slip_case([event], pay_with_support).work_out() fails CaseError.refused_event(
    1,
    "`deductions` has to be given, since the forecast has some. Write \{} if there are none",
  )
}

test "empty deductions mean that there are none" {
  outcome = five_slip_case(
    [
      paid("2027-01-28", 248, deductions: `{}`),
      leaving("2027-02-28", pay_day("2027-02-28", deductions: `{"child_support": 600}`)),
    ],
    pay_with_support,
  ).work_out()
  expect summary(outcome.recovery.history) == ["2027-01-28 takes 248.00, leaves 2232.00"]
  expect summary(outcome.schedule.installments) == ["2027-02-28 takes 80.00, leaves 1800.00"]
  expect outcome.schedule.remainder == 432 and outcome.schedule.next_step == :invoice
}
