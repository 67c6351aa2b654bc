// Where a leaver's pay ends, and what becomes of the remainder.
import json
import ./sample_cases { five_slip_case, summary }
import ./sample_events { leaving, pay_day }
import ./samples { day }
import ./statement

test "month-end pay from February isn't planned again beside the final pay" {
  case = five_slip_case(
    [leaving("2027-03-31", pay_day("2027-03-31"))],
    `{"on": "2027-02-28", "times": 12, "interval": "month_end", "net": 2480}`,
  )
  expect case.work_out().schedule.installments.map(each => "{each.on}")
    == ["2027-02-28", "2027-03-31"]
}

type LateDay = Int where 27 <= it <= 31
type FewMonths = Int where 1 <= it <= 15

test "month-end pay is planned once a month up to the final pay, wherever it starts" (
  months_ahead: u8,
  day_of_month: LateDay,
  months_worked: FewMonths,
) {
  month = day("2027-01-01").plus_months(months_ahead) else panic("it's in range")
  first = month.with_day(day_of_month)
  days = first.through(first.plus_days(500) else panic("it's in range"))
  month_ends = days.filter(on => on.plus_days(1)?.day == 1)
  run = `{"on": "DAY", "times": 15, "interval": "month_end", "net": 1801}`.replace("DAY", "{first}")
  if first != month_ends[0] {
    expect five_slip_case([], run) fails json.Error { reason, .. } and reason.contains("month_end")
    return
  }

  last_day = "{month_ends[months_worked - 1]}"
  notice = leaving(last_day, pay_day(last_day, 1801))
  planned = five_slip_case([notice], run).work_out().schedule.installments
  expect planned.map(each => each.on) == month_ends[..months_worked]
}

test "a leaver with pay that isn't forecast yet is neither invoiced nor written off" {
  var case = five_slip_case([leaving("2027-12-31")], pay_day("2027-01-28"))
  case.permitted_deductions.write_off_up_to = each(0, 512)
  outcome = case.work_out()
  expect summary(outcome.schedule.installments) == ["2027-01-28 takes 248.00, leaves 2232.00"]
  expect outcome.schedule.remainder == 512 and outcome.schedule.next_step == :await_more_pay
  expect statement.write(outcome)
    .ends_with("\n512.00 is left to recover from pay that isn't forecast yet.\n")
}

test "a final pay that's 31 days after the forecast ends it, however late the last day is" {
  notice = leaving("2027-12-31", pay_day("2027-02-28", 2000))
  schedule = five_slip_case([notice], pay_day("2027-01-28")).work_out().schedule
  expect summary(schedule.installments)
    == ["2027-01-28 takes 248.00, leaves 2232.00", "2027-02-28 takes 200.00, leaves 1800.00"]
  expect schedule.remainder == 312 and schedule.next_step == :invoice
}

test "unpaid time up to the last day can be forecast with a net of 0" {
  unpaid = `{"on": "2027-02-28", "net": 0, "times": 11}`
  schedule = five_slip_case([leaving("2027-12-31")], pay_day("2027-01-28") + ", " + unpaid)
    .work_out().schedule
  expect schedule.remainder == 512 and schedule.next_step == :invoice
}
