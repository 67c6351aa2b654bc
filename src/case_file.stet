// One employee's whole case, as JSON, and how it's put through the rest of the library.
pub module

part case_rules, case_proofs

import json { Json }
import time { Date }
import ./agreements { Agreement }
import ./assessment { Assessment }
import ./changes { Changes }
import ./deductions { Deduction, Installment, Limits, Pay }
import ./findings { Party }
import ./ledger { Ledger }
import ./money { Money, Percent }
import ./recovery { Leaving, PayError, Policy, Recovery, Ruling, Schedule }
import ./repayment { PastTheCalendar, Plan, Repayment }
import ./slips { Slip }
import ./tables { Tables }

pub data Case {
  claimed_on: Date,
  tables: Tables,
  permitted_deductions: DeductionTable,
  slips: List<Slip>,
  future_pay: List<PayRun> = [],
  events: List<Event> = [],  // what has happened since the claim, in order
}

pub Case is Json

pub data DeductionTable {
  protected: Money,
  percent: Percent,
  final_percent: Percent? = none,
  write_off_up_to: Money = 0,
  recovery_priority: Int,
  priorities: Map<Text, Int> = Map(),  // by kind of deduction
  changes: Changes = [],
}

// Amounts by kind of deduction.
pub type Deductions = Map<Text, Money>

pub type Interval = week | two_weeks | four_weeks | month | month_end
pub type Times = Int where it >= 1

// The same pay on `times` pay days, of which `on` is the first.
pub data PayRun {
  on: Date,
  net: Money,
  deductions: Deductions = Map(),
  interval: Interval = :month,
  times: Times = 1,
}
  where interval != :month_end or on == on.with_day(31),
    "month_end must start on a month's last day"

pub type Event =
  | pay(PayEvent)
  | received(Settled)
  | written_off(Settled)
  | leaving(LeavingEvent)
  | agreement(Agreement)
  | dispute(Disputed)
  | ruling(Ruling)
  | repayment_plan(Plan)

pub Event is Json { tag = :member("type") }

pub data PayEvent { on: Date, net: Money, deductions: Deductions? = none, recovered: Money }
pub data Settled { party: Party, amount: Money }
pub data Disputed { amount: Money }
pub data LeavingEvent { last_day: Date, final_pay: FinalPay? }
pub data FinalPay { on: Date, net: Money, deductions: Deductions? = none }

// A pay's `deductions` are none if they were left out, and a null is refused.
PayEvent is Json { null_is_none = false }
FinalPay is Json { null_is_none = false }

pub data Outcome { assessment: Assessment, recovery: Recovery, schedule: Schedule }

pub type CaseError =
  | unranked(kind: Text)
  | past_the_calendar(first: Date)
  | refused_event(number: Int, reason: Text)

pub CaseError is Shown {
  fn text(self) -> Text {
    match self {
      :unranked(kind) => "the deduction {json.quote(kind)} has no priority in the table"
      :past_the_calendar(first) => "the pay that starts on {first} runs past the year 9999"
      :refused_event(number, reason) => "event {number}: {reason}"
    }
  }
}

const deductions_left_out =
  "`deductions` has to be given, since the forecast has some. Write \{} if there are none"

// An unknown name is refused, since a misspelled `deductions` would hide pay that's spoken for.
pub fn Case.parse(source: [u8]) -> Case fails json.Error { json.decode_strict<Case>(source) }

// Assesses the slips, replays the events, and plans the rest over the forecast. Its claims follow
// those three steps, and case_rules.stet defines their words.
pub fn Case.work_out(self) -> Outcome
    fails CaseError | PayError | assessment.AssessmentError | money.TooLarge | slips.SlipError {
  // The recovery starts from the case's own slips, tables and limits, to the cent and to the rank.
  claim if succeeds {
    result.assessment == assessment.assess(@slips, @tables, @claimed_on)
      and result.recovery.ledger.overpaid == result.assessment.overpaid
      and result.recovery.claimed_on == @claimed_on
      and @permitted_deductions.gives(result.recovery.policy)
  }

  // It's just what the events make it, and each of them kept the rules.
  claim if succeeds {
    is_replay_of(result.recovery, @events, @permitted_deductions, result.assessment)
  }

  // No pay is taken to be free of deductions by default, unless all of the forecast is.
  claim if succeeds { @forgets_no_deductions() }

  // The schedule is that of the recovery after all the events, so `schedule`'s claims hold of it
  // too.
  claim if succeeds {
    result.schedule == result.recovery.schedule(forecast(@future_pay, @permitted_deductions))
  }

  // What's planned, what remains and what's disputed come to just what the employee still owes. So
  // all that's disputed is held back until a ruling.
  claim if succeeds {
    planned = result.schedule.installments.sum(taken => taken.recovery)
    result.schedule.disputed.units == disputed_after(@events)
      and planned + result.schedule.remainder + result.schedule.disputed
        == result.recovery.ledger.employee.outstanding
  }

  // Each planned deduction is one that the table permits, from pay that the case says is to come.
  claim if succeeds {
    every planned in result.schedule.installments { @allows(planned) }
  }

  // Apart from a final pay, none is more than the case's agreements give for its day.
  claim if succeeds {
    every at, planned in result.schedule.installments {
      is_last = at == result.schedule.installments.size - 1
      is_as_agreed(planned, @events, is_last and result.schedule.remainder == 0)
    }
  }

  // None is from pay dated before a ruling, so nothing that the ruling releases is taken from it.
  claim if succeeds {
    every planned in result.schedule.installments { not precedes_a_ruling(planned.on, @events) }
  }

  assessed = assessment.assess(@slips, @tables, @claimed_on)
  progress = @replay(assessed)
  days = forecast(@future_pay, @permitted_deductions)
  schedule = progress.schedule(days) catch PastTheCalendar(e) { fail @refusal_of_plan(e) }

  prove every planned in schedule.installments { @allows(planned) } by {
    expected_pay_is_allowed(self, progress, days, planned)
  }

  Outcome { assessment: assessed, recovery: progress, schedule }
}

// A plan's dues are only known once the rest is scheduled. They're those of the latest plan.
fn Case.refusal_of_plan(self, reason: PastTheCalendar) -> CaseError {
  index =
    @events.find_last_where(event => event is :repayment_plan(_)) else panic("only a plan has dues")
  :refused_event(index + 1, "{reason}")
}

// Starts a recovery, and records each event in turn. The first that's refused refuses the case.
fn Case.replay(self, assessed: Assessment) -> Recovery fails CaseError {
  claim if succeeds {
    result.ledger.overpaid == assessed.overpaid
      and result.claimed_on == assessed.claimed_on
      and @permitted_deductions.gives(result.policy)
  }

  claim if succeeds {
    is_replay_of(result, @events, @permitted_deductions, assessed)
  }

  claim if succeeds { @forgets_no_deductions() }

  permitted = @permitted_deductions
  expects_deductions = @future_pay.any(run => not run.deductions.is_empty())
  var progress = Recovery.new(assessed, permitted.policy())
  for index, event in @events {
    invariant progress.ledger.overpaid == assessed.overpaid
    invariant is_booked(progress.ledger, assessed, @events[..index])
    invariant records(progress.history, @events[..index], permitted, assessed)
    invariant is_read_from(progress.leaving, last_notice(@events[..index]), permitted)
    invariant progress.agreed.given == agreements_in(@events[..index])
    invariant follows_last_plan(progress.repayment, @events[..index])
    invariant progress.disputed.units == disputed_after(@events[..index])
    invariant every count in 0..=index { spares_disputed(assessed, @events[..count]) }
    invariant has_ruling_dates(progress, @events[..index]) and follows_rulings(@events[..index])
    invariant if expects_deductions {
      every done in @events[..index] { done.states_deductions() }
    }

    // Counting a forgotten deduction as none would recover pay that's spoken for.
    if expects_deductions and event.leaves_out_deductions() {
      fail CaseError.refused_event(index + 1, deductions_left_out)
    }

    apply(edit progress, event, permitted) catch e {
      fail CaseError.refused_event(index + 1, "{e}")
    }
  }

  progress
}

fn Event.leaves_out_deductions(self) -> Bool {
  if self is :pay(paid) { return paid.deductions is none }
  self is :leaving(notice) and notice.final_pay is some(pay) and pay.deductions is none
}

fn apply(edit progress: Recovery, event: Event, permitted: DeductionTable) {
  claim if succeeds and permitted.gives(progress.policy) and event is :pay(paid) {
    percent = (old progress).limits_for(paid.on).percent
    progress.history.last() is some(done)
      and permitted.permits(done, paid.net, listed(paid.deductions), percent)
  }

  match event {
    :pay(paid) => {
      pay = permitted.ranked(paid.on, paid.net, paid.deductions else Map())
      progress.record_pay(pay, paid.recovered)
      proof fair_is_permitted(permitted, progress, pay, progress.history[progress.history.size - 1])
    }
    :received(settled) => progress.settle(settled.party, :recovered, settled.amount)
    :written_off(settled) => progress.settle(settled.party, :written_off, settled.amount)
    :leaving(notice) => {
      final_pay =
        notice.final_pay.map(pay => permitted.ranked(pay.on, pay.net, pay.deductions else Map()))
      progress.leave(Leaving { last_day: notice.last_day, final_pay })
    }
    :agreement(agreement) => progress.agree(agreement)
    :dispute(disputed) => progress.dispute(disputed.amount)
    :ruling(ruling) => progress.record_ruling(ruling)
    :repayment_plan(plan) => progress.plan_repayment(plan)
  }
}

fn forecast(runs: [PayRun], permitted: DeductionTable) -> List<Pay> {
  claim if succeeds { result.size == runs.sum(run => run.times) }
  claim if succeeds {
    every pay in result {
      any run in runs { run.pays(pay, permitted) }
    }
  }

  var days = List<Pay>()
  for run in runs {
    // This is caught before the run is expanded, so that the calendar bounds the list's size.
    if days.last() is some(last) and run.on <= last.on { fail PayError.out_of_order(run.on) }
    for count in 0..run.times {
      on = run.pay_day(count) else fail CaseError.past_the_calendar(run.on)
      days.push(permitted.ranked(on, run.net, run.deductions))
    }
  }

  days
}

// Counting from the first day brings the 31st back after a shorter month.
fn PayRun.pay_day(self, count: Int) -> Date? {
  claim if result is some(on) { @is_pay_day(count, on) }

  match @interval {
    :week => @on.plus_days(7 * count)
    :two_weeks => @on.plus_days(14 * count)
    :four_weeks => @on.plus_days(28 * count)
    :month => @on.plus_months(count)
    :month_end => @on.plus_months(count)?.with_day(31)
  }
}

fn DeductionTable.policy(self) -> Policy {
  Policy {
    limits: Limits { protected: @protected, percent: @percent, priority: @recovery_priority },
    final_percent: @final_percent,
    write_off_up_to: @write_off_up_to,
    changes: @changes,
  }
}

fn DeductionTable.ranked(self, on: Date, net: Money, amounts: Deductions) -> Pay {
  claim if succeeds { result.on == on and @is_ranking(result, net, amounts) }

  var ranked = List<Deduction>()
  for kind, amount in amounts {
    priority = @priorities.get(kind) else fail CaseError.unranked(kind)
    ranked.push(Deduction { kind, amount, priority })
  }

  Pay { on, net, deductions: ranked }
}
