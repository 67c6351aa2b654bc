// What's drawn for a whole case, in cents and in weeks from the claim, and how a case spells it.
import time { Date }
import ./agreements { Agreement }
import ./case_file {
  DeductionTable, Deductions, Disputed, Event, FinalPay, LeavingEvent, PayEvent, Settled,
}
import ./changes { Change }
import ./findings { Party }
import ./money { Money, Rate }
import ./recovery { Ruling }
import ./repayment { Plan }
import ./samples { cents, day }

pub type Week = Int where -1 <= it <= 8

pub fn date_of(week: Int) -> Date {
  day("2027-01-08").plus_days(7 * week) else panic("it's in range")
}

pub type Small = Int where 0 <= it <= 40
pub type Rank = Int where -1 <= it <= 2
pub type WholePercent = Int where 0 <= it <= 100

pub const kinds: List<Text> = ["support", "loan", "savings"]

pub data Revision {
  week: Week,
  protected: Small?,
  percent: WholePercent?,
  final_percent: WholePercent?,
}

// The employer's limits on deductions. `ranks` has one for each of the kinds. Of the revisions in
// one week, only the first is made.
pub data Permitted {
  protected: Small,
  percent: WholePercent,
  final_percent: WholePercent?,
  write_off_up_to: u8,
  rank: Rank,
  ranks: [Rank; 3],
  revisions: List<Revision>,
}

fn Permitted.revisions_until(self, last_week: Int) -> List<Revision> {
  var made = List<Revision>()
  for week in -1..=last_week {
    if @revisions.first_where(each => each.week == week) is some(revision) { made.push(revision) }
  }

  made
}

pub fn Permitted.in_week(self, week: Int) -> Permitted {
  var permitted = self
  for revision in @revisions_until(week) {
    if revision.protected is some(protected) { permitted.protected = protected }
    if revision.percent is some(percent) { permitted.percent = percent }
    if revision.final_percent is some(percent) { permitted.final_percent = percent }
  }

  permitted
}

pub fn Permitted.as_table(self) -> DeductionTable {
  var priorities = Map<Text, Int>()
  for at, kind in kinds { priorities[kind] = @ranks[at] }
  DeductionTable {
    protected: cents(@protected),
    percent: Rate(@percent),
    final_percent: @final_percent.map(percent => Rate(percent)),
    write_off_up_to: cents(@write_off_up_to),
    recovery_priority: @rank,
    priorities,
    changes: @revisions_until(8).map(revision => Change {
      from: date_of(revision.week),
      protected: revision.protected.map(count => cents(count)),
      percent: revision.percent.map(percent => Rate(percent)),
      final_percent: revision.final_percent.map(percent => Rate(percent)),
    }),
  }
}

// `others` has the amount of each kind of deduction.
pub data Wage { net: u8, others: [Small; 3] }

pub fn Wage.deductions(self) -> Deductions {
  var amounts = Map<Text, Money>()
  for at, kind in kinds { amounts[kind] = cents(@others[at]) }
  amounts
}

pub data Notice { last_week: Week, final_pay: (Week, Wage)? }

pub data Deal { from: Week, until: Week?, installment: Small, sweep: Small }

pub type Step =
  | pay(week: Week, wage: Wage, amount: Small)
  | receive(party: Party, amount: Small)
  | write_off(party: Party, amount: Small)
  | leave(Notice)
  | agree(Deal)
  | dispute(amount: u8)
  | rule(waived: Small, released: Small, week: Week?)
  | repay(first_week: Week, installment: Small)

pub type Steps = List<Step> where it.size <= 12
pub type Wages = List<Wage> where it.size <= 9

pub fn Step.as_event(self) -> Event {
  match self {
    :pay(week, wage, amount) => :pay(PayEvent {
      on: date_of(week),
      net: cents(wage.net),
      deductions: wage.deductions(),
      recovered: cents(amount),
    })
    :receive(party, amount) => :received(Settled { party, amount: cents(amount) })
    :write_off(party, amount) => :written_off(Settled { party, amount: cents(amount) })
    :leave(notice) => :leaving(LeavingEvent {
      last_day: date_of(notice.last_week),
      final_pay: notice.final_pay.map(((week, wage)) => {
        FinalPay { on: date_of(week), net: cents(wage.net), deductions: wage.deductions() }
      }),
    })
    :agree(deal) => :agreement(Agreement {
      from: date_of(deal.from),
      installment: cents(deal.installment),
      until: deal.until.map(week => date_of(week)),
      sweep: cents(deal.sweep),
    })
    :dispute(amount) => :dispute(Disputed { amount: cents(amount) })
    :rule(waived, released, week) => :ruling(Ruling {
      waived: cents(waived),
      released: cents(released),
      on: week.map(each => date_of(each)),
    })
    :repay(first_week, installment) =>
      :repayment_plan(Plan { first_due: date_of(first_week), installment: cents(installment) })
  }
}
