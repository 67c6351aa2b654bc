// Compares whole cases, read from JSON, with a slow, plain model. The model counts in cents and in
// weeks from the claim, and shares none of the library's code.
import json
import time { Date }
import ./agreements { Agreement }
import ./case_file {
  Case, CaseError, DeductionTable, Deductions, Disputed, Event, FinalPay, LeavingEvent, PayEvent,
  PayRun, Settled,
}
import ./changes { Change }
import ./deductions { Installment }
import ./findings { Party }
import ./json_report
import ./money { Amount, Money, Rate }
import ./recovery { NextStep, Ruling, Schedule }
import ./repayment { Due, Plan }
import ./samples { cents, day, sample_tables }
import ./slips { Line, Slip }
import ./statement

type Week = Int where -1 <= it <= 8

fn date_of(week: Int) -> Date {
  day("2027-01-08").plus_days(7 * week) else panic("it's in range")
}

type Small = Int where 0 <= it <= 40
type Rank = Int where -1 <= it <= 2
type WholePercent = Int where 0 <= it <= 100

const kinds: List<Text> = ["support", "loan", "savings"]

type Revision {
  week: Week,
  protected: Small?,
  percent: WholePercent?,
  final_percent: WholePercent?,
}

// `ranks` has one for each of the kinds. Of the revisions in one week, only the first is made.
type Terms {
  protected: Small,
  percent: WholePercent,
  final_percent: WholePercent?,
  write_off_up_to: u8,
  rank: Rank,
  ranks: [Rank; 3],
  revisions: List<Revision>,
}

fn Terms.revisions_until(self, last_week: Int) -> List<Revision> {
  var made = List<Revision>()
  for week in -1..=last_week {
    if @revisions.first_where(each => each.week == week) is some(revision) { made.push(revision) }
  }

  made
}

fn Terms.in_week(self, week: Int) -> Terms {
  var terms = self
  for revision in @revisions_until(week) {
    if revision.protected is some(protected) { terms.protected = protected }
    if revision.percent is some(percent) { terms.percent = percent }
    if revision.final_percent is some(percent) { terms.final_percent = percent }
  }

  terms
}

fn Terms.as_table(self) -> DeductionTable {
  var priorities = Map<Text, Int>()
  for at, kind in kinds { priorities[kind] = @ranks[at] }
  DeductionTable {
    protected: cents(@protected),
    percent: Rate(@percent),
    final_percent: @final_percent.map(percent => Rate(percent)),
    write_off_up_to: cents(@write_off_up_to),
    recovery_priority: @rank,
    priorities,
    changes: @revisions_until(8).map(revision => Change {
      from: date_of(revision.week),
      protected: revision.protected.map(count => cents(count)),
      percent: revision.percent.map(percent => Rate(percent)),
      final_percent: revision.final_percent.map(percent => Rate(percent)),
    }),
  }
}

// `others` has the amount of each kind of deduction.
type Wage { net: u8, others: [Small; 3] }

fn Wage.deductions(self) -> Deductions {
  var amounts = Map<Text, Money>()
  for at, kind in kinds { amounts[kind] = cents(@others[at]) }
  amounts
}

type Notice { last_week: Week, final_pay: (Week, Wage)? }

type Deal { from: Week, until: Week?, installment: Small, sweep: Small }

type Step =
  | pay(week: Week, wage: Wage, amount: Small)
  | receive(party: Party, amount: Small)
  | write_off(party: Party, amount: Small)
  | leave(Notice)
  | agree(Deal)
  | dispute(amount: u8)
  | rule(waived: Small, released: Small, week: Week?)
  | repay(first_week: Week, installment: Small)

type Steps = List<Step> where it.size <= 12
type Wages = List<Wage> where it.size <= 9

fn Step.as_event(self) -> Event {
  match self {
    :pay(week, wage, amount) => :pay(PayEvent {
      on: date_of(week),
      net: cents(wage.net),
      deductions: wage.deductions(),
      recovered: cents(amount),
    })
    :receive(party, amount) => :received(Settled { party, amount: cents(amount) })
    :write_off(party, amount) => :written_off(Settled { party, amount: cents(amount) })
    :leave(notice) => :leaving(LeavingEvent {
      last_day: date_of(notice.last_week),
      final_pay: notice.final_pay.map(((week, wage)) => {
        FinalPay { on: date_of(week), net: cents(wage.net), deductions: wage.deductions() }
      }),
    })
    :agree(deal) => :agreement(Agreement {
      from: date_of(deal.from),
      installment: cents(deal.installment),
      until: deal.until.map(week => date_of(week)),
      sweep: cents(deal.sweep),
    })
    :dispute(amount) => :dispute(Disputed { amount: cents(amount) })
    :rule(waived, released, week) => :ruling(Ruling {
      waived: cents(waived),
      released: cents(released),
      on: week.map(each => date_of(each)),
    })
    :repay(first_week, installment) =>
      :repayment_plan(Plan { first_due: date_of(first_week), installment: cents(installment) })
  }
}

// `given_up` has what each kind of deduction lost.
type Payday { on: Date, recovery: Int, take_home: Int, given_up: List<Int> }

fn payday_of(installment: Installment) -> Payday {
  Payday {
    on: installment.on,
    recovery: installment.recovery.units,
    take_home: installment.take_home.units,
    given_up: kinds.map(kind => {
      installment.displaced.filter(part => part.kind == kind).sum(part => part.amount.units)
    }),
  }
}

// The lists of amounts are in the order of the parties. The one slip overpaid 2.00 gross.
type Model {
  terms: Terms,
  owed: List<Int> = [152, 38, 10],
  recovered: List<Int> = [0, 0, 0],
  written_off: List<Int> = [0, 0, 0],
  first_open_week: Int = 0,
  known_weeks: List<Int> = [0],  // those of the claim, the dated rulings and the recorded pay
  notice: Notice? = none,
  history: List<Payday> = [],
  agreed: Map<Int, Deal> = Map(),  // the agreement of each week that has one
  disputed: Int = 0,
  unpaid_cents: List<Date> = [],  // the day on which each is due, for as many as could be owed
}

fn Model.final_pay(self) -> (Week, Wage)? { try (try @notice).final_pay }

fn Model.has_plan(self) -> Bool { not @unpaid_cents.is_empty() }

// Takes a cent at a time, until one more would break a rule. Then the lower deductions give up a
// cent at a time, until the protected amount is left. `left` is all that there is to deduct.
fn Model.deduct(self, week: Int, wage: Wage, wanted: Int, left: Int) -> Payday {
  terms = @terms.in_week(week)
  is_final = @final_pay() is some((final_week, _)) and final_week == week
  percent = if is_final { terms.final_percent else terms.percent } else { terms.percent }
  var spare = Int(wage.net) - terms.protected, recovery = 0
  for at, amount in wage.others {
    if terms.ranks[at] <= terms.rank { spare -= amount }
  }

  while recovery < wanted and recovery < spare and (recovery + 1) * 100 <= wage.net * percent {
    recovery += 1
  }

  // What's above the installment is given back, unless it's a sweep.
  if not is_final and @agreed.get(week) is some(deal) and recovery > deal.installment {
    is_swept = deal.installment > 0 and left - deal.installment <= deal.sweep and recovery == left
    if not is_swept { recovery = deal.installment }
  }

  var take_home = Int(wage.net) - recovery - wage.others.sum(amount => Int(amount))
  var given_up: List<Int> = [0, 0, 0]
  while recovery > 0 and take_home < terms.protected {
    lowest = [0, 1, 2]
        .filter(at => given_up[at] < wage.others[at])
        .max_by(at => (terms.ranks[at], at))
      else panic("there was pay to spare")
    given_up[lowest] += 1
    take_home += 1
  }

  Payday { on: date_of(week), recovery, take_home, given_up }
}

// Returns false, and changes nothing, if the step has to be refused.
fn Model.accepts(edit self, step: Step) -> Bool {
  match step {
    :pay(week, wage, amount) => {
      last_week = @final_pay()?.0 else @notice?.last_week else week
      left = @owed[0] - @disputed
      payday = @deduct(week, wage, min(amount, left), left)
      if week < @first_open_week or week > last_week or payday.recovery < amount { return false }
      @owed[0] -= amount
      @recovered[0] += amount
      @first_open_week = week + 1
      @known_weeks.push(week)
      @history.push(payday)
    }
    :receive(party, amount) | :write_off(party, amount) => {
      at = Int(party)
      if amount > @owed[at] or (at == 0 and @owed[0] - amount < @disputed) { return false }
      @owed[at] -= amount
      if step is :receive(_, _) { @recovered[at] += amount } else { @written_off[at] += amount }
      if step is :receive(:employee, _) and @has_plan() { @unpaid_cents.remove_range(0, amount) }
    }
    :leave(notice) => {
      if notice.final_pay is some((week, _)) and week < @first_open_week { return false }
      @notice = notice
    }
    :agree(deal) => {
      until = deal.until else 8
      if until < deal.from or @history.any(paid => paid.on >= date_of(deal.from)) { return false }
      for week in deal.from..=until { @agreed[week] = deal }
    }
    :dispute(amount) => {
      if @disputed + amount > @owed[0] { return false }
      @disputed += amount
    }
    :rule(waived, released, week) => {
      if waived + released > @disputed { return false }
      @disputed -= waived + released
      @owed[0] -= waived
      @written_off[0] += waived
      if week is some(ruled) {
        @first_open_week = max(@first_open_week, ruled)
        @known_weeks.push(ruled)
      }
    }
    :repay(first_week, installment) => {
      if @notice is none or installment == 0 or first_week < 0 { return false }
      @unpaid_cents = List.filled_by(200, cent => {
        date_of(first_week).plus_months(cent / installment) else panic("it's in range")
      })
    }
  }

  true
}

// Walks the calendar. The forecast has a wage for each week, from the one before the claim.
fn Model.plan(self, wages: [Wage]) -> List<Payday> {
  var plan = List<Payday>(), left = @owed[0] - @disputed
  for week in @first_open_week..=8 {
    if left == 0 { break }
    if @final_pay() is some((final_week, wage)) and final_week <= week {
      if final_week == week { plan.push(@deduct(week, wage, left, left)) }
      break
    }

    if @notice is some(notice) and week > notice.last_week { continue }
    payday = @deduct(week, wages.get(week + 1) else continue, left, left)
    left -= payday.recovery
    plan.push(payday)
  }

  plan
}

fn Model.remainder(self, wages: [Wage]) -> Int {
  @owed[0] - @disputed - @plan(wages).sum(payday => payday.recovery)
}

fn Model.dues(self, wages: [Wage]) -> List<Due> {
  var by_day = Map<Date, Int>()
  for on in @unpaid_cents.first_items(@remainder(wages)) { by_day.increment(on) }
  by_day.map((on, count) => Due { on, amount: cents(count) })
}

fn Model.next_step(self, wages: [Wage]) -> NextStep {
  remainder = @remainder(wages)
  if remainder == 0 and @disputed > 0 { return :await_ruling }
  if remainder == 0 { return :nothing }
  notice = @notice else return :await_more_pay
  if @has_plan() { return :collect }

  end = min(notice.last_week, notice.final_pay?.0 else notice.last_week)
  last_forecast_week = wages.size - 2
  if (@known_weeks + [last_forecast_week]).all(week => 7 * (end - week) > 31) {
    return :await_more_pay
  }

  if remainder + @disputed > @terms.write_off_up_to { :invoice } else { :write_off }
}

// A step that has to be refused is tried and then left out, so that the later ones still count.
fn played(terms: Terms, wages: [Wage], steps: [Step]) -> (Case, Model) {
  var rules = sample_tables()
  rules.tax_years[2].tax[0].above = 0
  line = Line { name: "allowance", paid: 2, correct: 0 }
  var case = Case {
    claimed_on: date_of(0),
    tables: rules,
    permitted_deductions: terms.as_table(),
    slips: [Slip { paid_on: day("2026-12-31"), lines: [line], tax: 0.38, pension: 0.10 }],
  }

  for at, wage in wages {
    case.future_pay.push(PayRun {
      on: date_of(at - 1),
      net: cents(wage.net),
      deductions: wage.deductions(),
    })
  }

  var model = Model { terms }
  for step in steps {
    case.events.push(step.as_event())
    if model.accepts(step) { continue }
    expect case.work_out() fails CaseError.refused_event(number, _) and number == case.events.size
    _ = case.events.pop()
  }

  (case, model)
}

test "a case matches a plain model, after any events" (terms: Terms, wages: Wages, steps: Steps) {
  expect_like_model(terms, wages, steps)
}

// Drawn steps seldom give a leaver a plan early enough for much to follow it.
test "a case matches the model, after any events that follow a plan" (
  terms: Terms,
  wages: Wages,
  last_week: Week,
  first_week: Week,
  installment: Small,
  steps: Steps,
) {
  opening: List<Step> = [
    :leave(Notice { last_week, final_pay: none }),
    :repay(first_week, installment),
  ]
  expect_like_model(terms, wages, opening + steps)
}

// Drawn steps seldom dispute enough for a ruling to be accepted.
fn ruled_in(week: Week) -> List<Step> { [:dispute(152), :rule(0, 40, week)] }

test "a case matches the model, after any events that follow a dated ruling" (
  terms: Terms,
  wages: Wages,
  week: Week,
  steps: Steps,
) {
  expect_like_model(terms, wages, ruled_in(week) + steps)
}

// Drawn steps seldom leave so little that it can be swept. These leave 0.40 undisputed.
fn near_the_end(installment: Small, sweep: Small) -> List<Step> {
  [
    :agree(Deal { from: 0, until: none, installment, sweep }),
    :receive(:employee, 40),
    :write_off(:employee, 40),
    :dispute(32),
  ]
}

test "a case matches the model, after any events that follow an agreement to sweep" (
  terms: Terms,
  wages: Wages,
  installment: Small,
  sweep: Small,
  steps: Steps,
) {
  expect_like_model(terms, wages, near_the_end(installment, sweep) + steps)
}

test "a recorded deduction of about all that's left is accepted just if the model accepts it" (
  terms: Terms,
  wage: Wage,
  installment: Small,
  sweep: Small,
) {
  expect_like_model(terms, [], near_the_end(installment, sweep) + [:pay(0, wage, each(39, 40))])
}

test "if pay is as forecast, each planned deduction can be recorded in turn, just as planned" (
  terms: Terms,
  wages: Wages,
  installment: Small,
  sweep: Small,
  ruling_week: Week,
  steps: Steps,
) {
  opening: List<Step> = each([], near_the_end(installment, sweep), ruled_in(ruling_week))
  (start, model) = played(terms, wages, opening + steps)
  var case = start
  first = case.work_out()
  planned = first.schedule.installments
  for at, next in planned {
    week = (next.on.day_number() - date_of(0).day_number()) / 7
    var next_step = first.schedule.next_step
    wage = if model.final_pay() is some((final_week, last)) and final_week == week {
      // Once the final pay is recorded, there's no more to wait for.
      next_step = Model { ..model, known_weeks: [week] }.next_step(wages)
      last
    } else {
      wages[week + 1]
    }

    case.events.push(:pay(PayEvent {
      on: next.on,
      net: cents(wage.net),
      deductions: wage.deductions(),
      recovered: next.recovery,
    }))

    outcome = case.work_out()
    expect outcome.recovery.history == first.recovery.history + planned[..at + 1]
    expect outcome.schedule
      == Schedule { ..first.schedule, installments: planned[at + 1..], next_step }
  }
}

fn expect_like_model(terms: Terms, wages: [Wage], steps: [Step]) {
  (case, model) = played(terms, wages, steps)
  outcome = Case.parse(json.encode(case)).work_out()
  balances = Party.all.map(party => outcome.recovery.ledger.balance(party))
  expect balances.map(balance => balance.outstanding.units) == model.owed
  expect balances.map(balance => balance.recovered.units) == model.recovered
  expect balances.map(balance => balance.written_off.units) == model.written_off
  expect outcome.recovery.history.map(payday_of) == model.history

  remainder = model.remainder(wages)
  expect outcome.schedule.installments.map(payday_of) == model.plan(wages)
  expect outcome.schedule.dues == model.dues(wages)
  expect outcome.schedule.remainder.units == remainder
  expect outcome.schedule.disputed.units == model.disputed
  expect outcome.schedule.next_step == model.next_step(wages)
}

test "a change of limits never alters or refuses a deduction from before it" (
  terms: Terms,
  wages: Wages,
  steps: Steps,
  added: Revision,
) {
  earlier_steps = steps.filter(step => not (step is :pay(week, _, _) and week >= added.week))
  (case, _) = played(terms, wages, earlier_steps)
  revised = Terms { ..terms, revisions: [added] + terms.revisions }
  before = case.work_out()
  after = Case { ..case, permitted_deductions: revised.as_table() }.work_out()
  from = date_of(added.week)
  expect after.recovery.history == before.recovery.history
  expect after.schedule.installments.filter(planned => planned.on < from)
    == before.schedule.installments.filter(planned => planned.on < from)
}

// Returns none if the event has no pay.
fn with_deductions(event: Event, deductions: Deductions?) -> Event? {
  match event {
    :pay(paid) => :pay(PayEvent { ..paid, deductions })
    :leaving(notice) => :leaving(LeavingEvent {
      ..notice,
      final_pay: FinalPay { ..try notice.final_pay, deductions },
    })
    else => none
  }
}

test "deductions that are left out count as none just if no forecast day lists any" (
  terms: Terms,
  wages: Wages,
  steps: Steps,
  listed: Week,
) {
  var case = played(terms, wages, steps).0
  for edit run in case.future_pay {
    if run.on != date_of(listed) { run.deductions = Map() }
  }

  for at, event in case.events {
    var emptied = copy case, omitted = copy case
    emptied.events[at] = with_deductions(event, Map<Text, Money>()) else continue
    omitted.events[at] = with_deductions(event, none) else continue
    expected = Case.parse(json.encode(emptied)).work_out()
    given = Case.parse(json.encode(omitted))
    if listed + 1 < wages.size {
      expect given.work_out() fails CaseError.refused_event(number, reason)
        and number == at + 1
        and reason.contains("deductions")
    } else {
      expect json_report.write(given.work_out()) == json_report.write(expected)
    }
  }
}

// The words after `label`, on each line of the statement that starts with it.
fn rows_of(text: Str, label: Str) -> List<List<Text>> {
  text.lines().filter_map(line => line.strip_prefix(label)).map(rest => words_of(rest))
}

fn words_of(text: Str) -> List<Text> { text.words().map(word => "{word}") }

fn with_total(amounts: [Int]) -> List<Text> {
  ([amounts.sum()] + amounts).map(amount => "{cents(amount)}")
}

fn expect_paydays(text: Str, paydays: [Payday]) {
  lines = text.lines().filter(line => line.starts_with("2027-"))
  expect lines.size == paydays.size
  for at, payday in paydays {
    (figures, displaced) = lines[at].cut_text("displaces ")
    expect words_of(figures).join(" ")
      == "{payday.on} {cents(payday.recovery)} {Amount.units(payday.take_home)}"
    for kind, amount in payday.given_up {
      expect (displaced else "").contains("{cents(amount)} of {kinds[kind]}") == (amount > 0)
    }
  }
}

const warning_start = "The employee keeps "

test "a statement shows the model's balances and deductions" (
  terms: Terms,
  wages: Wages,
  steps: Steps,
) {
  (case, model) = played(terms, wages, steps)
  written = statement.write(case.work_out())
  (text, _) = written.cut_text(warning_start)
  expect rows_of(text, "Recovered, with the offset") == [with_total(model.recovered)]
  expect rows_of(text, "Written off") == [with_total(model.written_off)]
  expect rows_of(text, "Outstanding") == [with_total(model.owed)]

  (paydays, dues) = text.cut_text("Due on")
  due_lines = (dues else "").lines().filter(line => line.contains("-"))
  expect due_lines.map(line => words_of(line).join(" "))
    == model.dues(wages).map(due => "{due.on} {due.amount}")

  (past, future) = paydays.cut_text("Planned for")
  expect_paydays(past, model.history)
  expect_paydays(future else "", model.plan(wages))

  expect text.contains("disputed") == (model.disputed > 0)
  if model.disputed > 0 {
    expect text.ends_with("{cents(model.disputed)} is disputed, and is held back until a ruling.\n")
    expect not text.contains("nothing") and not text.contains("clear")
  }
}

test "a statement warns just while tax or pension is claimed on pay that the employee was let keep" (
  terms: Terms,
  wages: Wages,
  steps: Steps,
) {
  // Drawn steps seldom settle all that the tax office or the fund owes.
  opening: List<Step> = [
    :dispute(40),
    :receive(:tax_office, each(0, 38)),
    :write_off(:pension_fund, each(0, 10)),
  ]
  (case, model) = played(terms, wages, opening + steps)
  text = statement.write(case.work_out())
  (_, warning) = text.cut_text(warning_start)
  kept = model.written_off[0]
  if kept > 0 and model.owed[1] + model.owed[2] > 0 {
    expect warning
      == "{cents(kept)} of the claim. Check that its tax and pension can still be reversed.\n"
  } else {
    expect warning is none
  }
}
