// How a case is read, and how its events and its forecast reach the library.
import ./ledger { Balance }
import ./sample_cases { five_slip_case, summary }
import ./sample_events { agreement, dispute, leaving, paid, pay_day, plan, ruling }
import ./samples { allowance_json, day, salary }
import ./slips { Line, Split }

fn allowance_case() -> Case { Case.parse(allowance_json) }

fn edited(from: Str, to: Str) -> Outcome { Case.parse(allowance_json.replace(from, to)).work_out() }

test "fourteen months of an ended allowance" {
  outcome = allowance_case().work_out()
  expect outcome.assessment.overpaid == 2800

  // Of 14 slips, 1 is too old, 12 are in the open year, and 6 can be refunded by the fund.
  expect outcome.assessment.employee.claimable == 13 * 152 - 76
  expect outcome.assessment.tax_office.claimable == 12 * 38 - 19
  expect outcome.assessment.pension_fund.claimable == 6 * 10 - 5
  expect outcome.recovery.ledger.overall()
    == Balance { recovered: 100 + 248 + 437, written_off: 200 + 38 + 70, outstanding: 1652 + 55 }
  expect outcome.schedule.installments.map(each => each.recovery) == [248, 248, 700]
  expect outcome.schedule.remainder == 456 and outcome.schedule.next_step == :invoice
}

test "lines of each treatment, on a slip that's a cent off the bands" {
  car = Line { name: "car", paid: 200, correct: 0, treatment: :not_pensionable }
  meals = Line { name: "meals", paid: 0, correct: 50, treatment: :tax_free }
  slip = Slip {
    paid_on: day("2026-12-28"),
    lines: [salary(), car, meals],
    tax: 410.01,
    pension: 150,
  }

  var case = Case { ..five_slip_case([]), slips: [slip] }
  case.tables.tolerance = 0.01
  outcome = case.work_out()
  mistake = outcome.assessment.findings[0].mistake
  expect mistake.over == Split { net: 159.99, tax: 40.01, pension: 0 }
  expect mistake.under == Split { net: 50, tax: 0, pension: 0 }
  expect outcome.recovery.ledger.overall()
    == Balance { recovered: 50, written_off: 0, outstanding: 150 }
  expect summary(outcome.schedule.installments) == ["2027-01-28 takes 109.99, leaves 2370.01"]
  expect outcome.schedule.next_step == :nothing
}

test "a write-off is an event" {
  var case = allowance_case()
  case.events.push(:written_off(Settled { party: :employee, amount: 456 }))
  outcome = case.work_out()
  expect outcome.recovery.ledger.employee.written_off == 152 + 456
  expect outcome.schedule.next_step == :nothing
}

test "a write-off is booked to the party that it names" {
  var case = allowance_case()
  before = case.work_out()
  case.events.push(:written_off(Settled { party: :pension_fund, amount: 55 }))
  outcome = case.work_out()
  expect outcome.recovery.ledger.pension_fund
    == Balance { recovered: 5, written_off: 80 + 55, outstanding: 0 }
  expect outcome.recovery.ledger.employee == before.recovery.ledger.employee
  expect outcome.schedule == before.schedule
}

test "the recovery loses a tie with a deduction in the table" {
  var case = allowance_case()
  case.permitted_deductions.priorities["savings"] = case.permitted_deductions.recovery_priority
  expect case.work_out() fails CaseError.refused_event(
    1,
    "at most 230.00 can be recovered from the pay of 2027-01-31, and not 248.00",
  )

  case.events = []
  first = case.work_out().schedule.installments[0]
  expect first.recovery == 230 and first.displaced == [] and first.take_home == 1800
}

test "lower deductions that tie give way in the reverse of the case's order" {
  var case = five_slip_case(
    [],
    `{"on": "2027-01-15", "net": 2480, "times": 2, "interval": "four_weeks", `
      + `"deductions": {"loan": 400, "savings": 100, "gym": 30}}`,
  )
  case.permitted_deductions.priorities = Map.of_pairs([("loan", 2), ("savings", 3), ("gym", 3)])
  schedule = case.work_out().schedule
  expect summary(schedule.installments)
    == ["2027-01-15 takes 248.00, leaves 1800.00", "2027-02-12 takes 248.00, leaves 1800.00"]
  expect schedule.installments[each(0, 1)].displaced.map(part => "{part.amount} of {part.kind}")
    == ["30.00 of gym", "68.00 of savings"]
  expect schedule.remainder == 264 and schedule.next_step == :await_more_pay
}

fn pay_days(interval: Interval, first: Str = "2027-01-31") -> List<Text> {
  run = PayRun { on: day(first), net: 1, interval, times: 3 }
  forecast([run], allowance_case().permitted_deductions).map(pay => "{pay.on}")
}

test "future pay repeats at its interval" {
  expect pay_days(:month) == ["2027-01-31", "2027-02-28", "2027-03-31"]
  expect pay_days(:month, "2027-02-28") == ["2027-02-28", "2027-03-28", "2027-04-28"]
  expect pay_days(:month_end, "2028-02-29") == ["2028-02-29", "2028-03-31", "2028-04-30"]
  expect pay_days(:week) == ["2027-01-31", "2027-02-07", "2027-02-14"]
  expect pay_days(:two_weeks) == ["2027-01-31", "2027-02-14", "2027-02-28"]
  expect pay_days(:four_weeks) == ["2027-01-31", "2027-02-28", "2027-03-28"]
}

test "future pay may have a gap, such as a year of unpaid leave" {
  var case = Case { ..allowance_case(), events: [] }
  case.future_pay = ["2027-01-31", "2028-02-29"].map(on => PayRun { on: day(on), net: 2480 })
  expect case.work_out().schedule.installments.map(each => "{each.on} {each.recovery}")
    == ["2027-01-31 248.00", "2028-02-29 248.00"]
}

test "future pay that overlaps, or never ends, is refused" {
  var case = allowance_case()
  case.future_pay.push(PayRun { on: day("2027-12-31"), net: 1 })
  expect case.work_out() fails PayError.out_of_order(_)
  expect edited(`"times": 12`, `"times": 9223372036854775807`) fails CaseError.past_the_calendar(_)
}

test "a deduction with no priority is refused" {
  var case = allowance_case()
  case.future_pay[0].deductions["fine"] = 5
  expect case.work_out() fails CaseError.unranked("fine")
}

test "a refused event is named by its number" {
  expect edited(`"amount": 437`, `"amount": 438`) fails CaseError.refused_event(
    2,
    "438.00 is more than the 437.00 that's outstanding",
  )
}

test "values that make no sense are refused as they're read" {
  (from, to) = each(
    (`"deductions"`, `"deduction"`),
    (`{"child support": 400}`, "null"),
    (`{"child support": 400, "savings": 50}},`, "null},"),
    (`"paid": 200`, `"paid": -200`),
    (`"paid": 200`, `"paid": 200.001`),
    (`"percent": 10,`, `"percent": 101,`),
    (`"above": 4000`, `"above": 1000`),
    (`"from": "2026-01-01"`, `"from": "2025-12-31"`),
    (`"to": "2026-12-31"`, `"to": "2025-12-31"`),
    (`"savings": 50`, `"child support": 50`),
    (`"times": 12`, `"times": 0`),
  )
  expect edited(from, to) fails json.Error { .. }
}

test "a negative amount or an unknown name in a new event is refused as it's read" {
  event = each(
    agreement("2027-01-10", -150),
    `{"type": "agreement", "from": "2027-01-10", "installment": 150, "to": "2027-03-31"}`,
    agreement("2027-01-10", 150, sweep: -0.01),
    dispute(-400),
    ruling(waived: -1),
    `{"type": "ruling", "waved": 1}`,
    plan("2027-01-31", -1),
  )
  expect five_slip_case([event]) fails json.Error { path, .. } and path.starts_with("events[0]")
}

test "a tax year, used or not, is refused just if it closes before its last day" (days_after: i16) {
  year = each(2025, 2026, 2027)
  unused = `{"from": "2027-01-01", "to": "2027-12-31", "open_until": "2028-03-31", "tax": []}`
  open_until = day("{year}-12-31").plus_days(days_after) else panic("it's in range")
  source = allowance_json
    .replace("5}]}\n", "5}]}, {unused}\n")
    .replace(`"open_until": "` + "{year + 1}-03-31", `"open_until": "` + "{open_until}")
  if days_after < 0 {
    expect Case.parse(source) fails json.Error { reason, .. } and reason.contains("open_until")
  } else {
    expect Case.parse(source).tables.tax_years[year - 2025].open_until == open_until
  }
}

const pay_with_support =
  `{"on": "2027-01-28", "net": 2480, "times": 12, "deductions": {"child_support": 600}}`

test "pay that leaves out its deductions is refused if the forecast has some" {
  event = each(leaving("2027-01-28", pay_day("2027-01-28")), paid("2027-01-28", 248))
  expect five_slip_case([event], pay_with_support).work_out() fails CaseError.refused_event(
    1,
    "`deductions` has to be given, since the forecast has some. Write \{} if there are none",
  )
}

test "empty deductions mean that there are none" {
  outcome = five_slip_case(
    [
      paid("2027-01-28", 248, deductions: `{}`),
      leaving("2027-02-28", pay_day("2027-02-28", deductions: `{"child_support": 600}`)),
    ],
    pay_with_support,
  ).work_out()
  expect summary(outcome.recovery.history) == ["2027-01-28 takes 248.00, leaves 2232.00"]
  expect summary(outcome.schedule.installments) == ["2027-02-28 takes 80.00, leaves 1800.00"]
  expect outcome.schedule.remainder == 432 and outcome.schedule.next_step == :invoice
}
