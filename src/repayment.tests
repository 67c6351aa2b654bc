// A leaver's repayment plan, and its dues.
import json
import ./case_file { CaseError }
import ./json_report
import ./sample_cases { dues_after, expect_refused, five_slip_case }
import ./sample_events { dispute, leaving, pay_day, plan, received, ruling }
import ./samples { day }
import ./statement

fn dues_of(first_due: Str, installment: Money, paid: Money, remainder: Money) -> List<Text> {
  repayment = Repayment { plan: Plan { first_due: day(first_due), installment }, paid }
  repayment.dues(remainder).map(due => "{due.on} {due.amount}")
}

test "dues keep the day of the first, and the last may be less" {
  expect dues_of("2028-01-31", 200, 0, 400.01)
    == ["2028-01-31 200.00", "2028-02-29 200.00", "2028-03-31 0.01"]
  expect dues_of("2027-02-28", 200, 0, 400) == ["2027-02-28 200.00", "2027-03-28 200.00"]
}

test "a paid due isn't listed, and a part-paid one shows what's left" {
  expect dues_of("2027-01-31", 200, 200, 250) == ["2027-02-28 200.00", "2027-03-31 50.00"]
  expect dues_of("2027-01-31", 200, 399.99, 50) == ["2027-02-28 0.01", "2027-03-31 49.99"]
  expect dues_of("2027-01-31", 200, 250, 20) == ["2027-02-28 20.00"]
}

test "no due falls after the year 9999" {
  expect dues_of("9999-11-30", 1, 0, 2) == ["9999-11-30 1.00", "9999-12-30 1.00"]
  expect dues_of("9999-11-30", 1, 0, 2.01) fails PastTheCalendar {}
  expect dues_of("2027-01-31", 0.01, 0, money.max_money) fails PastTheCalendar {}
  expect dues_of("2027-01-31", 0.01, money.max_money, 0.01) fails PastTheCalendar {}
  expect dues_of("2027-01-31", 0.01, money.max_money, 0) == []
}

test "what's received after a plan pays its earliest dues" {
  outcome = five_slip_case([
    leaving("2027-01-15"),
    received(60),
    plan("2027-01-31", 200),
    received(250),
  ]).work_out()
  expect json.parse(json_report.write(outcome)).at("schedule").json()
    == `{"installments":[],"remainder":450.00,"next_step":"collect","disputed":0.00,"dues":[`
      + `{"on":"2027-02-28","amount":150.00},{"on":"2027-03-31","amount":200.00},`
      + `{"on":"2027-04-30","amount":100.00}]}`
  expect statement.write(outcome).ends_with("""

    Due on      Amount
    2027-02-28  150.00
    2027-03-31  200.00
    2027-04-30  100.00

    450.00 is left after the leaver's last pay. Collect it as it falls due.

    """)
}

test "a dispute shortens a plan from its end, and what's left is collected however small" {
  var case =
    five_slip_case([leaving("2027-01-15"), plan("2027-02-15", 250), received(500), dispute(240)])
  case.permitted_deductions.write_off_up_to = 300
  schedule = case.work_out().schedule
  expect schedule.remainder == 20 and schedule.disputed == 240 and schedule.next_step == :collect
  expect schedule.dues.map(due => "{due.on} {due.amount}") == ["2027-04-15 20.00"]
}

test "a later plan starts afresh, and a later notice keeps the plan" {
  first = plan("2027-01-10", 300)
  expect dues_after([leaving("2027-01-15"), first, received(360), plan("2027-06-01", 250)])
    == ["2027-06-01 250.00", "2027-07-01 150.00"]
  expect dues_after([leaving("2027-01-15"), first, received(100), leaving("2027-01-28")])
    == ["2027-01-10 200.00", "2027-02-10 212.00"]
}

test "dues keep their dates after a late ruling, until there's a new plan" {
  events: List<Text> = [
    dispute(760),
    leaving("2027-01-15"),
    plan("2027-01-31", 400),
    ruling(released: 760, on: "2027-06-15"),
  ]
  expect dues_after(events) == ["2027-01-31 400.00", "2027-02-28 360.00"]
  expect dues_after(events + [plan("2027-06-30", 400)])
    == ["2027-06-30 400.00", "2027-07-30 360.00"]
}

test "a short forecast doesn't hold up a repayment plan" {
  case = five_slip_case([leaving("2027-12-31"), plan("2028-01-31", 512)], pay_day("2027-01-28"))
  expect case.work_out().schedule.next_step == :collect
}

test "a plan is refused for someone who stays, with no installment, or before the claim" {
  expect_refused([plan("2027-01-31", 1)], "a repayment plan is only for someone who is leaving")
  expect_refused(
    [leaving("2027-01-15"), plan("2027-01-31", 0)],
    "a repayment plan's installment must be above 0",
  )
  expect_refused(
    [leaving("2027-01-15"), plan("2027-01-09", 1)],
    "the due of 2027-01-09 is earlier than the claim",
  )
}

test "a case is refused just if a due that's left would fall after the year 9999" {
  late = plan("9999-12-31", 700)
  replaced = plan("2027-01-31", each(1, 100))
  case = five_slip_case([leaving("2027-01-15"), replaced, late, received(1)])
  expect case.work_out() fails CaseError.refused_event(
    3,
    "a due of the repayment plan would fall after the year 9999",
  )
  expect dues_after([leaving("2027-01-15"), late, dispute(400)]) == ["9999-12-31 360.00"]
  expect dues_after([leaving("2027-01-15"), late, received(760)]) == []
  expect dues_after([leaving("2027-01-15"), late, plan("2027-01-31", 760)]) == ["2027-01-31 760.00"]
}

test "a case is accepted if planned deductions bring its dues within the calendar" {
  late = plan("9999-12-31", 512)
  expect dues_after([leaving("2027-01-28"), late]) == ["9999-12-31 512.00"]
  expect dues_after([leaving("2027-01-15"), late]) fails CaseError.refused_event(2, _)
}
