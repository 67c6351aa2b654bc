// Agreed installments and pauses. Sweeps are in sweeps.tests.
import ./recovery { Leaving, PayError }
import ./sample_cases { expect_refused, five_slip_case, month_end_pay, summary }
import ./sample_events { agreement, leaving, paid, pay_day }
import ./sample_recoveries { four_months, leaver, pay, planned_in, sample_recovery }
import ./samples { day }

test "an earlier agreement resumes after a pause" {
  var agreed = Agreements.new()
  agreed.add(Agreement { from: day("2027-01-08"), installment: 150 })
  agreed.add(Agreement { from: day("2027-02-28"), installment: 0, until: day("2027-03-31") })
  expect agreed.terms_on(day("2027-01-07")) is none
  expect agreed.terms_on(day(each("2027-01-08", "2027-02-27", "2027-04-01", "9999-12-31")))
    == Terms { installment: 150, sweep: 0 }
  expect agreed.terms_on(day(each("2027-02-28", "2027-03-31")))
    == Terms { installment: 0, sweep: 0 }
}

test "agreements reach both ends of the calendar" {
  first = day("0000-01-01")
  last = day("9999-12-31")
  var agreed = Agreements.new()
  agreed.add(Agreement { from: first, installment: 1 })
  agreed.add(Agreement { from: last, installment: 2 })
  agreed.add(Agreement { from: first, installment: 3, until: first })
  days = [first, day("0000-01-02"), day("9999-12-30"), last]
  expect days.map(on => agreed.terms_on(on)?.installment else 0) == [3, 1, 1, 2]
}

type Offset = Int where 0 <= it <= 20

test "each day has the installment and the sweep of the last agreement that covers it" (
  start: u16,
  drawn: List<(Offset, Offset?, Money, Money)>,
) {
  days = List.filled_by(21, offset => Date.from_day_number(Int(start) + offset))
  var agreed = Agreements.new(), expected = List<Terms?>.filled(days.size, none)
  for (from, until, installment, sweep) in drawn {
    agreed.add(Agreement { from: days[from], installment, until: until.map(at => days[at]), sweep })
    for at in from..=(until else 20) { expected[at] = Terms { installment, sweep } }
  }

  expect days.map(on => agreed.terms_on(on)) == expected
}

test "an agreement lets no more be taken than the limits allow" {
  var recovery = sample_recovery()
  recovery.agree(Agreement { from: day("2020-01-01"), installment: 400 })
  expect recovery.schedule(four_months()) == sample_recovery().schedule(four_months())
  expect recovery.record_pay(pay("2027-01-31"), 201) fails PayError.too_much(_, 201, 200)
}

test "a pause holds for all of a leaver's pay but the final one" {
  pause = Agreement { from: day("2027-01-08"), installment: 0 }
  var recovery = leaver("2027-02-28", none)
  recovery.agree(pause)
  expect planned_in(recovery.schedule(four_months())) == ["2027-01-31 0.00", "2027-02-28 0.00"]

  recovery.leave(Leaving { last_day: day("2027-01-15"), final_pay: pay("2027-02-28") })
  expect recovery.record_pay(pay("2027-01-31"), 0.01) fails PayError.too_much(_, 0.01, 0)
  recovery.record_pay(pay("2027-02-28"), 456)
}

test "an installment stays the same as pay varies, and what the limits cut isn't caught up" {
  schedule = five_slip_case(
    [agreement("2027-01-10", 150)],
    `{"on": "2027-01-31", "net": 2480}, {"on": "2027-02-28", "net": 3100}, `
      + `{"on": "2027-03-31", "net": 1900}, `
      + `{"on": "2027-04-30", "net": 2480, "interval": "month_end", "times": 6}`,
  ).work_out().schedule
  expect summary(schedule.installments) == [
    "2027-01-31 takes 150.00, leaves 2330.00",
    "2027-02-28 takes 150.00, leaves 2950.00",
    "2027-03-31 takes 100.00, leaves 1800.00",
    "2027-04-30 takes 150.00, leaves 2330.00",
    "2027-05-31 takes 150.00, leaves 2330.00",
    "2027-06-30 takes 60.00, leaves 2420.00",
  ]
  expect schedule.remainder == 0 and schedule.next_step == :nothing
}

test "an agreement resumes after a pause, and doesn't limit the final pay" {
  outcome = five_slip_case(
    [
      agreement("2027-01-10", 150),
      paid("2027-01-31", 150),
      agreement("2027-02-28", 0, until: "2027-03-31"),
      leaving("2027-05-15", pay_day("2027-05-31", 2100)),
    ],
    month_end_pay,
  ).work_out()
  expect summary(outcome.recovery.history) == ["2027-01-31 takes 150.00, leaves 2330.00"]
  expect summary(outcome.schedule.installments) == [
    "2027-02-28 takes 0.00, leaves 2480.00",
    "2027-03-31 takes 0.00, leaves 2480.00",
    "2027-04-30 takes 150.00, leaves 2330.00",
    "2027-05-31 takes 300.00, leaves 1800.00",
  ]
  expect outcome.schedule.remainder == 160 and outcome.schedule.next_step == :invoice
}

test "a recorded deduction above the installment is refused" {
  expect_refused(
    [agreement("2027-01-31", 150), paid("2027-01-31", 150.01)],
    "at most 150.00 can be recovered from the pay of 2027-01-31, and not 150.01",
  )
}

test "an agreement that ends before it starts, or reaches back to recorded pay, is refused" {
  expect_refused(
    [agreement("2027-02-01", 1, until: "2027-01-31")],
    "the agreement from 2027-02-01 can't end on 2027-01-31",
  )
  expect_refused(
    [paid("2027-01-31", 150), agreement("2027-01-31", 150)],
    "the agreement from 2027-01-31 has to start after the recorded pay of 2027-01-31",
  )
}
