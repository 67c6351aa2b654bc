// Where a leaver's pay ends, and what becomes of the remainder.
import json
import time { Date }
import ./deductions { Pay }
import ./recovery { Leaving, PayError, Ruling, Schedule }
import ./sample_cases { five_slip_case, summary }
import ./sample_events { agreement, leaving, paid, pay_day }
import ./sample_recoveries { four_months, leaver, pay, planned_in, sample_recovery }
import ./samples { day }
import ./statement

test "a leaver's final pay replaces the rest of the forecast, and has its own percentage" {
  final_pay = pay("2027-02-28")
  last_day = each("2027-02-15", "2027-02-28", "2027-03-31")
  expect planned_in(leaver(last_day, final_pay).schedule(four_months()))
    == ["2027-01-31 200.00", "2027-02-28 256.00"]
  expect planned_in(leaver(last_day, final_pay, none).schedule(four_months()))
    == ["2027-01-31 200.00", "2027-02-28 200.00"]
}

test "final pay is still protected, and the rest is invoiced unless it's small" {
  schedule = leaver("2027-02-15", pay("2027-03-05", 1730.99)).schedule(four_months())
  expect planned_in(schedule) == ["2027-01-31 200.00", "2027-03-05 230.99"]
  expect schedule.remainder == 25.01 and schedule.next_step == :invoice
  expect leaver("2027-02-15", pay("2027-03-05", 1731)).schedule(four_months()).next_step
    == :write_off
}

test "with no final pay, the schedule ends on the last day" {
  expect planned_in(leaver("2027-01-31", none).schedule(four_months())) == ["2027-01-31 200.00"]
  expect leaver("2026-12-31", none).schedule(four_months())
    == Schedule { installments: [], remainder: 456, next_step: :invoice }
}

test "final pay is recovered from once, and nothing after it" {
  var recovery = leaver("2027-02-15", pay("2027-02-28"))
  expect recovery.record_pay(pay("2027-01-31"), 201) fails PayError.too_much(_, 201, 200)
  recovery.record_pay(pay("2027-02-28"), 400)
  expect recovery.schedule(four_months())
    == Schedule { installments: [], remainder: 56, next_step: :invoice }
  expect recovery.record_pay(pay("2027-03-01"), 1) fails PayError.after_leaving(_)
  expect recovery.leave(Leaving {
    last_day: day("2027-02-15"),
    final_pay: pay("2027-02-28"),
  }) fails PayError.out_of_order(_)
}

test "putting off the last day brings the forecast back" {
  var recovery = leaver("2027-01-15", none)
  recovery.leave(Leaving { last_day: day("2027-06-30"), final_pay: none })
  expect recovery.schedule(four_months()) == sample_recovery().schedule(four_months())
}

test "a leaver with no final pay is recovered from up to the last day, and no later" {
  var recovery = leaver("2027-01-31", none)
  expect recovery.record_pay(pay("2027-02-01"), each(0, 1)) fails PayError.after_leaving(_)
  expect recovery == leaver("2027-01-31", none)
  recovery.record_pay(pay("2027-01-31"), 200)
  expect recovery.owed() == 256
}

test "a final pay that comes before the last day is still the last" {
  var recovery = leaver("2027-03-31", pay("2027-02-15"))
  expect recovery.record_pay(pay("2027-02-16"), 1) fails PayError.after_leaving(_)
}

test "pay between the last day and the final pay isn't planned, but can be recorded" {
  var recovery = leaver("2027-01-15", pay("2027-02-15"))
  expect planned_in(recovery.schedule(four_months())) == ["2027-02-15 456.00"]
  expect recovery.record_pay(pay("2027-01-31"), 201) fails PayError.too_much(_, 201, 200)
  recovery.record_pay(pay("2027-01-31"), 200)
  expect planned_in(recovery.schedule(four_months())) == ["2027-02-15 256.00"]
}

test "a forecast is cut at both the claim and the last day, and a small remainder is written off" {
  var case = five_slip_case(
    [leaving("2027-02-12")],
    `{"on": "2027-01-08", "net": 2480, "times": 3, "interval": "week"}, `
      + `{"on": "2027-02-05", "net": 2480, "times": 3, "interval": "two_weeks"}`,
  )
  case.permitted_deductions.write_off_up_to = 16
  schedule = case.work_out().schedule
  expect summary(schedule.installments) == [
    "2027-01-15 takes 248.00, leaves 2232.00",
    "2027-01-22 takes 248.00, leaves 2232.00",
    "2027-02-05 takes 248.00, leaves 2232.00",
  ]
  expect schedule.remainder == 16 and schedule.next_step == :write_off
}

test "pay that's recorded after the last day keeps to an agreement, and the final pay needn't" {
  outcome = five_slip_case([
    agreement("2027-01-10", 100),
    leaving("2027-01-15", pay_day("2027-02-15", 2400)),
    paid("2027-01-28", 100),
  ]).work_out()
  expect summary(outcome.recovery.history) == ["2027-01-28 takes 100.00, leaves 2380.00"]
  expect summary(outcome.schedule.installments) == ["2027-02-15 takes 600.00, leaves 1800.00"]
  expect outcome.schedule.remainder == 60 and outcome.schedule.next_step == :invoice
}

test "month-end pay from February isn't planned again beside the final pay" {
  case = five_slip_case(
    [leaving("2027-03-31", pay_day("2027-03-31"))],
    `{"on": "2027-02-28", "times": 12, "interval": "month_end", "net": 2480}`,
  )
  expect case.work_out().schedule.installments.map(each => "{each.on}")
    == ["2027-02-28", "2027-03-31"]
}

type LateDay = Int where 27 <= it <= 31
type FewMonths = Int where 1 <= it <= 15

test "month-end pay is planned once a month up to the final pay, wherever it starts" (
  months_ahead: u8,
  day_of_month: LateDay,
  months_worked: FewMonths,
) {
  month = day("2027-01-01").plus_months(months_ahead) else panic("it's in range")
  first = month.with_day(day_of_month)
  days = first.through(first.plus_days(500) else panic("it's in range"))
  month_ends = days.filter(on => on.plus_days(1)?.day == 1)
  run = `{"on": "DAY", "times": 15, "interval": "month_end", "net": 1801}`.replace("DAY", "{first}")
  if first != month_ends[0] {
    expect five_slip_case([], run) fails json.Error { reason, .. } and reason.contains("month_end")
    return
  }

  last_day = "{month_ends[months_worked - 1]}"
  notice = leaving(last_day, pay_day(last_day, 1801))
  planned = five_slip_case([notice], run).work_out().schedule.installments
  expect planned.map(each => each.on) == month_ends[..months_worked]
}

test "a leaver with pay that isn't forecast yet is neither invoiced nor written off" {
  var case = five_slip_case([leaving("2027-12-31")], pay_day("2027-01-28"))
  case.permitted_deductions.write_off_up_to = each(0, 512)
  outcome = case.work_out()
  expect summary(outcome.schedule.installments) == ["2027-01-28 takes 248.00, leaves 2232.00"]
  expect outcome.schedule.remainder == 512 and outcome.schedule.next_step == :await_more_pay
  expect statement.write(outcome)
    .ends_with("\n512.00 is left to recover from pay that isn't forecast yet.\n")
}

test "a final pay that's 31 days after the forecast ends it, however late the last day is" {
  notice = leaving("2027-12-31", pay_day("2027-02-28", 2000))
  schedule = five_slip_case([notice], pay_day("2027-01-28")).work_out().schedule
  expect summary(schedule.installments)
    == ["2027-01-28 takes 248.00, leaves 2232.00", "2027-02-28 takes 200.00, leaves 1800.00"]
  expect schedule.remainder == 312 and schedule.next_step == :invoice
}

test "unpaid time up to the last day can be forecast with a net of 0" {
  unpaid = `{"on": "2027-02-28", "net": 0, "times": 11}`
  schedule = five_slip_case([leaving("2027-12-31")], pay_day("2027-01-28") + ", " + unpaid)
    .work_out().schedule
  expect schedule.remainder == 512 and schedule.next_step == :invoice
}

fn after_claim(days: Int) -> Date {
  day("2027-01-08").plus_days(days) else panic("it's in range")
}

test "a leaver's remainder waits just if their pay ends over 31 days after all that's known" (
  recorded: u8?,
  ruled: i8?,
  forecast_day: i8?,
  final_pay_after: i8?,
) {
  var recovery = sample_recovery(), days = List<Pay>(), latest = 0
  if recorded is some(on) {
    recovery.record_pay(Pay { on: after_claim(on), net: 0 }, 0)
    latest = max(latest, on)
  }

  if ruled is some(on) {
    recovery.record_ruling(Ruling { on: after_claim(on) })
    latest = max(latest, on)
  }

  if forecast_day is some(on) {
    days.push(Pay { on: after_claim(on), net: 0 })
    latest = max(latest, on)
  }

  // The pay ends on the sooner of the last day and the final pay, and either may be the sooner.
  gap = each(1, 31, 32, 400)
  end = latest + gap
  recovery.leave(Leaving {
    last_day: after_claim(end + max(-Int(final_pay_after else 0), 0)),
    final_pay: final_pay_after.map(later => Pay { on: after_claim(end + max(later, 0)), net: 0 }),
  })

  expect recovery.schedule(days).next_step == if gap > 31 { :await_more_pay } else { :invoice }
}
