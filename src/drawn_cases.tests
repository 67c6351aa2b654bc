// Compares drawn cases, read from JSON, with the model in drawn_case_model.tests, and with what
// they give after a small change.
import json
import ./case_file { Case, CaseError, Deductions, Event, FinalPay, LeavingEvent, PayEvent }
import ./deductions { Installment }
import ./drawn_case_inputs {
  Deal, Notice, Permitted, Revision, Small, Step, Steps, Wage, Wages, Week, date_of, kinds,
}
import ./drawn_case_model { Model, Payday, played }
import ./findings { Party }
import ./json_report
import ./money { Money }
import ./recovery { Schedule }
import ./samples { cents }

fn payday_of(taken: Installment) -> Payday {
  Payday {
    on: taken.on,
    recovery: taken.recovery.units,
    take_home: taken.take_home.units,
    given_up: kinds.map(kind => {
      taken.displaced.filter(part => part.kind == kind).sum(part => part.amount.units)
    }),
  }
}

fn expect_like_model(permitted: Permitted, wages: [Wage], steps: [Step]) {
  (case, model) = played(permitted, wages, steps)
  outcome = Case.parse(json.encode(case)).work_out()
  balances = Party.all.map(party => outcome.recovery.ledger.balance(party))
  expect balances.map(balance => balance.outstanding.units) == model.owed
  expect balances.map(balance => balance.recovered.units) == model.recovered
  expect balances.map(balance => balance.written_off.units) == model.written_off
  expect outcome.recovery.history.map(payday_of) == model.history

  remainder = model.remainder(wages)
  expect outcome.schedule.installments.map(payday_of) == model.plan(wages)
  expect outcome.schedule.dues == model.dues(wages)
  expect outcome.schedule.remainder.units == remainder
  expect outcome.schedule.disputed.units == model.disputed
  expect outcome.schedule.next_step == model.next_step(wages)
}

test "a case matches a plain model, after any events" (
  permitted: Permitted,
  wages: Wages,
  steps: Steps,
) {
  expect_like_model(permitted, wages, steps)
}

// Drawn steps seldom give a leaver a plan early enough for much to follow it.
test "a case matches the model, after any events that follow a plan" (
  permitted: Permitted,
  wages: Wages,
  last_week: Week,
  first_week: Week,
  installment: Small,
  steps: Steps,
) {
  opening: List<Step> = [
    :leave(Notice { last_week, final_pay: none }),
    :repay(first_week, installment),
  ]
  expect_like_model(permitted, wages, opening + steps)
}

// Drawn steps seldom dispute enough for a ruling to be accepted.
fn ruled_in(week: Week) -> List<Step> { [:dispute(152), :rule(0, 40, week)] }

test "a case matches the model, after any events that follow a dated ruling" (
  permitted: Permitted,
  wages: Wages,
  week: Week,
  steps: Steps,
) {
  expect_like_model(permitted, wages, ruled_in(week) + steps)
}

// Drawn steps seldom leave so little that it can be swept. These leave 0.40 undisputed.
fn near_the_end(installment: Small, sweep: Small) -> List<Step> {
  [
    :agree(Deal { from: 0, until: none, installment, sweep }),
    :receive(:employee, 40),
    :write_off(:employee, 40),
    :dispute(32),
  ]
}

test "a case matches the model, after any events that follow an agreement to sweep" (
  permitted: Permitted,
  wages: Wages,
  installment: Small,
  sweep: Small,
  steps: Steps,
) {
  expect_like_model(permitted, wages, near_the_end(installment, sweep) + steps)
}

test "a recorded deduction of about all that's left is accepted just if the model accepts it" (
  permitted: Permitted,
  wage: Wage,
  installment: Small,
  sweep: Small,
) {
  expect_like_model(permitted, [], near_the_end(installment, sweep) + [:pay(0, wage, each(39, 40))])
}

test "if pay is as forecast, each planned deduction can be recorded in turn, just as planned" (
  permitted: Permitted,
  wages: Wages,
  installment: Small,
  sweep: Small,
  ruling_week: Week,
  steps: Steps,
) {
  opening: List<Step> = each([], near_the_end(installment, sweep), ruled_in(ruling_week))
  (start, model) = played(permitted, wages, opening + steps)
  var case = start
  first = case.work_out()
  planned = first.schedule.installments
  for at, next in planned {
    week = (next.on.day_number() - date_of(0).day_number()) / 7
    var next_step = first.schedule.next_step
    wage = if model.final_pay() is some((final_week, last)) and final_week == week {
      // Once the final pay is recorded, there's no more to wait for.
      next_step = Model { ..model, known_weeks: [week] }.next_step(wages)
      last
    } else {
      wages[week + 1]
    }

    case.events.push(:pay(PayEvent {
      on: next.on,
      net: cents(wage.net),
      deductions: wage.deductions(),
      recovered: next.recovery,
    }))

    outcome = case.work_out()
    expect outcome.recovery.history == first.recovery.history + planned[..at + 1]
    expect outcome.schedule
      == Schedule { ..first.schedule, installments: planned[at + 1..], next_step }
  }
}

test "a change of limits never alters or refuses a deduction from before it" (
  permitted: Permitted,
  wages: Wages,
  steps: Steps,
  added: Revision,
) {
  earlier_steps = steps.filter(step => not (step is :pay(week, _, _) and week >= added.week))
  (case, _) = played(permitted, wages, earlier_steps)
  revised = Permitted { ..permitted, revisions: [added] + permitted.revisions }
  before = case.work_out()
  after = Case { ..case, permitted_deductions: revised.as_table() }.work_out()
  from = date_of(added.week)
  expect after.recovery.history == before.recovery.history
  expect after.schedule.installments.filter(planned => planned.on < from)
    == before.schedule.installments.filter(planned => planned.on < from)
}

// Returns none if the event has no pay.
fn with_deductions(event: Event, deductions: Deductions?) -> Event? {
  match event {
    :pay(paid) => :pay(PayEvent { ..paid, deductions })
    :leaving(notice) => :leaving(LeavingEvent {
      ..notice,
      final_pay: FinalPay { ..try notice.final_pay, deductions },
    })
    else => none
  }
}

test "deductions that are left out count as none just if no forecast day lists any" (
  permitted: Permitted,
  wages: Wages,
  steps: Steps,
  listed: Week,
) {
  var case = played(permitted, wages, steps).0
  for edit run in case.future_pay {
    if run.on != date_of(listed) { run.deductions = Map() }
  }

  for at, event in case.events {
    var emptied = copy case, omitted = copy case
    emptied.events[at] = with_deductions(event, Map<Text, Money>()) else continue
    omitted.events[at] = with_deductions(event, none) else continue
    expected = Case.parse(json.encode(emptied)).work_out()
    given = Case.parse(json.encode(omitted))
    if listed + 1 < wages.size {
      expect given.work_out() fails CaseError.refused_event(number, reason)
        and number == at + 1
        and reason.contains("deductions")
    } else {
      expect json_report.write(given.work_out()) == json_report.write(expected)
    }
  }
}
