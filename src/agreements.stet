// What the employee has agreed to repay from each pay, and which agreement applies on a day.
pub module

import time { Date, DayNumber }
import ./money { Money }

// It covers pay that's dated `from` to `until`, both included. An installment of 0 is a pause.
pub data Agreement { from: Date, installment: Money, until: Date? = none }

pub spec fn Agreement.covers(self, day: Date) -> Bool {
  @from <= day and not (@until is some(last) and last < day)
}

// The installment of the last agreement that covers this day, or none if none does.
pub spec fn agreed_for(given: [Agreement], day: Date) -> Money? {
  latest = given.last() else return none
  if latest.covers(day) { latest.installment } else { agreed_for(given[..given.size - 1], day) }
}

// Keeps each day's installment, so that a long schedule needn't read every agreement on every day.
pub type Agreements { pub readonly given: List<Agreement>, calendar: Span }
  claim every day: Date {
    @calendar.holds(first_day, last_day, day.day_number()) == agreed_for(@given, day)
  }

pub Agreements is Equal

// The first and last days of the calendar, in the years 0 and 9999.
const first_day: DayNumber = -719_528
const last_day: DayNumber = 2_932_896

pub fn Agreements.new() -> Agreements {
  claim result.given.size == 0

  Agreements { given: [], calendar: :whole(none) }
}

pub fn Agreements.add(edit self, agreement: Agreement) {
  claim @given == old @given + [agreement]

  from = agreement.from.day_number()
  until = agreement.until?.day_number() else last_day
  @calendar.cover(first_day, last_day, from, until, agreement.installment)
  @given.push(agreement)
}

pub fn Agreements.on(self, day: Date) -> Money? {
  claim result == agreed_for(@given, day)

  @calendar.look_up(first_day, last_day, day.day_number())
}

// The days from some `low` to some `high`. Either they all have the same installment, or they're
// split in the middle. So a Span is at most 22 levels deep, whatever order the agreements come in.
type Span = whole(Money?) | halves(early: Span, late: Span)

spec fn Span.holds(self, low: Int, high: Int, day: Int) -> Money? {
  middle = low + (high - low) / 2
  match self {
    :whole(installment) => installment
    :halves(early, _) if day <= middle => early.holds(low, middle, day)
    :halves(_, late) => late.holds(middle + 1, high, day)
  }
}

fn Span.look_up(self, low: Int, high: Int, day: Int) -> Money? {
  claim result == @holds(low, high, day)

  middle = low + (high - low) / 2
  match self {
    :whole(installment) => installment
    :halves(early, _) if day <= middle => early.look_up(low, middle, day)
    :halves(_, late) => late.look_up(middle + 1, high, day)
  }
}

fn Span.cover(edit self, low: Int, high: Int, from: Int, until: Int, installment: Money) {
  claim every day in low..=high {
    @holds(low, high, day)
      == if from <= day <= until { installment } else { (old self).holds(low, high, day) }
  }

  if until < low or high < from { return }
  if from <= low and high <= until {
    self = :whole(installment)
    return
  }

  if self is :whole(before) { self = :halves(:whole(before), :whole(before)) }
  :halves(early, late) = edit self else panic("it has been split")
  middle = low + (high - low) / 2
  early.cover(low, middle, from, until, installment)
  late.cover(middle + 1, high, from, until, installment)
}
