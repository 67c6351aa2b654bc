// A slow, plain model of a whole case. It counts in cents and in weeks from the claim, and shares
// none of the library's code.
import time { Date }
import ./case_file { Case, CaseError, PayRun }
import ./drawn_case_inputs { Deal, Notice, Permitted, Step, Wage, Week, date_of }
import ./recovery { NextStep }
import ./repayment { Due }
import ./samples { cents, day, sample_tables }
import ./slips { Line, Slip }

// `given_up` has what each kind of deduction lost.
pub data Payday { on: Date, recovery: Int, take_home: Int, given_up: List<Int> }

// The lists of amounts are in the order of the parties. The one slip overpaid 2.00 gross.
pub data Model {
  permitted: Permitted,
  owed: List<Int> = [152, 38, 10],
  recovered: List<Int> = [0, 0, 0],
  written_off: List<Int> = [0, 0, 0],
  first_open_week: Int = 0,
  known_weeks: List<Int> = [0],  // those of the claim, the dated rulings and the recorded pay
  notice: Notice? = none,
  history: List<Payday> = [],
  agreed: Map<Int, Deal> = Map(),  // the agreement of each week that has one
  disputed: Int = 0,
  unpaid_cents: List<Date> = [],  // the day on which each is due, for as many as could be owed
}

pub fn Model.final_pay(self) -> (Week, Wage)? { try (try @notice).final_pay }

fn Model.has_plan(self) -> Bool { not @unpaid_cents.is_empty() }

// Takes a cent at a time, until one more would break a rule. Then the lower deductions give up a
// cent at a time, until the protected amount is left. `left` is all that there is to deduct.
fn Model.deduct(self, week: Int, wage: Wage, wanted: Int, left: Int) -> Payday {
  permitted = @permitted.in_week(week)
  is_final = @final_pay() is some((final_week, _)) and final_week == week
  percent = if is_final {
    permitted.final_percent else permitted.percent
  } else {
    permitted.percent
  }

  var spare = Int(wage.net) - permitted.protected, recovery = 0
  for at, amount in wage.others {
    if permitted.ranks[at] <= permitted.rank { spare -= amount }
  }

  while recovery < wanted and recovery < spare and (recovery + 1) * 100 <= wage.net * percent {
    recovery += 1
  }

  // What's above the installment is given back, unless it's a sweep.
  if not is_final and @agreed.get(week) is some(deal) and recovery > deal.installment {
    is_swept = deal.installment > 0 and left - deal.installment <= deal.sweep and recovery == left
    if not is_swept { recovery = deal.installment }
  }

  var take_home = Int(wage.net) - recovery - wage.others.sum(amount => Int(amount))
  var given_up: List<Int> = [0, 0, 0]
  while recovery > 0 and take_home < permitted.protected {
    lowest = [0, 1, 2]
        .filter(at => given_up[at] < wage.others[at])
        .max_by(at => (permitted.ranks[at], at))
      else panic("there was pay to spare")
    given_up[lowest] += 1
    take_home += 1
  }

  Payday { on: date_of(week), recovery, take_home, given_up }
}

// Returns false, and changes nothing, if the step has to be refused.
fn Model.accepts(edit self, step: Step) -> Bool {
  match step {
    :pay(week, wage, amount) => {
      last_week = @final_pay()?.0 else @notice?.last_week else week
      left = @owed[0] - @disputed
      payday = @deduct(week, wage, min(amount, left), left)
      if week < @first_open_week or week > last_week or payday.recovery < amount { return false }
      @owed[0] -= amount
      @recovered[0] += amount
      @first_open_week = week + 1
      @known_weeks.push(week)
      @history.push(payday)
    }
    :receive(party, amount) | :write_off(party, amount) => {
      at = Int(party)
      if amount > @owed[at] or (at == 0 and @owed[0] - amount < @disputed) { return false }
      @owed[at] -= amount
      if step is :receive(_, _) { @recovered[at] += amount } else { @written_off[at] += amount }
      if step is :receive(:employee, _) and @has_plan() { @unpaid_cents.remove_range(0, amount) }
    }
    :leave(notice) => {
      if notice.final_pay is some((week, _)) and week < @first_open_week { return false }
      @notice = notice
    }
    :agree(deal) => {
      until = deal.until else 8
      if until < deal.from or @history.any(paid => paid.on >= date_of(deal.from)) { return false }
      for week in deal.from..=until { @agreed[week] = deal }
    }
    :dispute(amount) => {
      if @disputed + amount > @owed[0] { return false }
      @disputed += amount
    }
    :rule(waived, released, week) => {
      if waived + released > @disputed { return false }
      @disputed -= waived + released
      @owed[0] -= waived
      @written_off[0] += waived
      if week is some(ruled) {
        @first_open_week = max(@first_open_week, ruled)
        @known_weeks.push(ruled)
      }
    }
    :repay(first_week, installment) => {
      if @notice is none or installment == 0 or first_week < 0 { return false }
      @unpaid_cents = List.filled_by(200, cent => {
        date_of(first_week).plus_months(cent / installment) else panic("it's in range")
      })
    }
  }

  true
}

// Walks the calendar. The forecast has a wage for each week, from the one before the claim.
pub fn Model.plan(self, wages: [Wage]) -> List<Payday> {
  var plan = List<Payday>(), left = @owed[0] - @disputed
  for week in @first_open_week..=8 {
    if left == 0 { break }
    if @final_pay() is some((final_week, wage)) and final_week <= week {
      if final_week == week { plan.push(@deduct(week, wage, left, left)) }
      break
    }

    if @notice is some(notice) and week > notice.last_week { continue }
    payday = @deduct(week, wages.get(week + 1) else continue, left, left)
    left -= payday.recovery
    plan.push(payday)
  }

  plan
}

pub fn Model.remainder(self, wages: [Wage]) -> Int {
  @owed[0] - @disputed - @plan(wages).sum(payday => payday.recovery)
}

pub fn Model.dues(self, wages: [Wage]) -> List<Due> {
  var by_day = Map<Date, Int>()
  for on in @unpaid_cents.first_items(@remainder(wages)) { by_day.increment(on) }
  by_day.map((on, count) => Due { on, amount: cents(count) })
}

pub fn Model.next_step(self, wages: [Wage]) -> NextStep {
  remainder = @remainder(wages)
  if remainder == 0 and @disputed > 0 { return :await_ruling }
  if remainder == 0 { return :nothing }
  notice = @notice else return :await_more_pay
  if @has_plan() { return :collect }

  end = min(notice.last_week, notice.final_pay?.0 else notice.last_week)
  last_forecast_week = wages.size - 2
  if (@known_weeks + [last_forecast_week]).all(week => 7 * (end - week) > 31) {
    return :await_more_pay
  }

  if remainder + @disputed > @permitted.write_off_up_to { :invoice } else { :write_off }
}

// A step that has to be refused is tried and then left out, so that the later ones still count.
pub fn played(permitted: Permitted, wages: [Wage], steps: [Step]) -> (Case, Model) {
  var rules = sample_tables()
  rules.tax_years[2].tax[0].above = 0
  line = Line { name: "allowance", paid: 2, correct: 0 }
  var case = Case {
    claimed_on: date_of(0),
    tables: rules,
    permitted_deductions: permitted.as_table(),
    slips: [Slip { paid_on: day("2026-12-31"), lines: [line], tax: 0.38, pension: 0.10 }],
  }

  for at, wage in wages {
    case.future_pay.push(PayRun {
      on: date_of(at - 1),
      net: cents(wage.net),
      deductions: wage.deductions(),
    })
  }

  var model = Model { permitted }
  for step in steps {
    case.events.push(step.as_event())
    if model.accepts(step) { continue }
    expect case.work_out() fails CaseError.refused_event(number, _) and number == case.events.size
    _ = case.events.pop()
  }

  (case, model)
}
