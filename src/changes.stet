// Changes to the limits on deductions, and which of their figures are in force on a day.
pub module

import time { Date }
import ./money { Money, Percent }

// It applies to pay that's dated on or after `from`. What it leaves out carries on as it was.
pub data Change {
  from: Date,
  protected: Money? = none,
  percent: Percent? = none,
  final_percent: Percent? = none,
}

pub type Changes = List<Change>
  where (every i in 1..it.size { it[i - 1].from < it[i].from }), "must have strictly rising dates"

// A figure is none until some change sets it.
pub data Figures {
  protected: Money? = none,
  percent: Percent? = none,
  final_percent: Percent? = none,
}

pub spec fn in_force(changes: [Change], day: Date) -> Figures {
  latest(changes.filter(change => change.from <= day))
}

spec fn latest(changes: [Change]) -> Figures {
  Figures {
    protected: changes.filter_map(change => change.protected).last(),
    percent: changes.filter_map(change => change.percent).last(),
    final_percent: changes.filter_map(change => change.final_percent).last(),
  }
}

// Wherever a change is listed, the days before it have the same figures as they would without it.
pub proof fn never_reaches_back(before: [Change], change: Change, after: [Change], day: Date) {
  require day < change.from

  claim in_force(before + [change] + after, day) == in_force(before + after, day)
}
