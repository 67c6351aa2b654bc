// What the employee has agreed to repay from each pay, and which agreement applies on a day.
pub module

import time { Date, DayNumber }
import ./money { Money }

// It covers pay that's dated `from` to `until`, both included. `installment` is the agreed most for
// each of those days, and 0 is a pause. What a day really gives is a `deductions.Installment`. A
// deduction that leaves nothing more to deduct may be up to `sweep` above the installment.
pub data Agreement { from: Date, installment: Money, until: Date? = none, sweep: Money = 0 }

// What an agreement says of each day that it covers. The employer's limits hold as well.
pub data Terms { installment: Money, sweep: Money }

// Whether all of `rest` may be taken at once, though it's above the installment. A pause never
// sweeps.
pub fn Terms.can_sweep(self, rest: Money) -> Bool {
  @installment > 0 and 0 < rest - @installment <= @sweep
}

pub spec fn Agreement.covers(self, day: Date) -> Bool {
  @from <= day and not (@until is some(last) and last < day)
}

// The terms of the last agreement that covers this day, or none if none does.
pub spec fn agreed_for(given: [Agreement], day: Date) -> Terms? {
  latest = given.last() else return none
  if not latest.covers(day) { return agreed_for(given[..given.size - 1], day) }
  Terms { installment: latest.installment, sweep: latest.sweep }
}

// Keeps each day's terms, so that a long schedule needn't read every agreement on every day.
pub type Agreements { pub readonly given: List<Agreement>, calendar: Span }
  claim every day: Date {
    @calendar.holds(first_day, last_day, day.day_number()) == agreed_for(@given, day)
  }

pub Agreements is Equal

// The first and last days of the calendar, in the years 0 and 9999.
const first_day: DayNumber = -719_528
const last_day: DayNumber = 2_932_896

pub fn Agreements.new() -> Agreements {
  claim result.given.size == 0

  Agreements { given: [], calendar: :whole(none) }
}

pub fn Agreements.add(edit self, agreement: Agreement) {
  claim @given == old @given + [agreement]

  from = agreement.from.day_number()
  until = agreement.until?.day_number() else last_day
  terms = Terms { installment: agreement.installment, sweep: agreement.sweep }
  @calendar.cover(first_day, last_day, from, until, terms)
  @given.push(agreement)
}

pub fn Agreements.terms_on(self, day: Date) -> Terms? {
  claim result == agreed_for(@given, day)

  @calendar.look_up(first_day, last_day, day.day_number())
}

// The days from some `low` to some `high`. Either they all have the same terms, or they're
// split in the middle. So a Span is at most 22 levels deep, whatever order the agreements come in.
type Span = whole(Terms?) | halves(early: Span, late: Span)

spec fn Span.holds(self, low: Int, high: Int, day: Int) -> Terms? {
  middle = low + (high - low) / 2
  match self {
    :whole(terms) => terms
    :halves(early, _) if day <= middle => early.holds(low, middle, day)
    :halves(_, late) => late.holds(middle + 1, high, day)
  }
}

fn Span.look_up(self, low: Int, high: Int, day: Int) -> Terms? {
  claim result == @holds(low, high, day)

  middle = low + (high - low) / 2
  match self {
    :whole(terms) => terms
    :halves(early, _) if day <= middle => early.look_up(low, middle, day)
    :halves(_, late) => late.look_up(middle + 1, high, day)
  }
}

fn Span.cover(edit self, low: Int, high: Int, from: Int, until: Int, terms: Terms) {
  claim every day in low..=high {
    @holds(low, high, day)
      == if from <= day <= until { terms } else { (old self).holds(low, high, day) }
  }

  if until < low or high < from { return }
  if from <= low and high <= until {
    self = :whole(terms)
    return
  }

  if self is :whole(before) { self = :halves(:whole(before), :whole(before)) }
  :halves(early, late) = edit self else panic("it has been split")
  middle = low + (high - low) / 2
  early.cover(low, middle, from, until, terms)
  late.cover(middle + 1, high, from, until, terms)
}
