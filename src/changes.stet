// Changes to the limits on deductions, and which of their figures are in force on a day.
pub module

import time { Date }
import ./money { Money, Percent }

// It applies to pay that's dated on or after `from`. What it leaves out carries on as it was.
pub data Change {
  from: Date,
  protected: Money? = none,
  percent: Percent? = none,
  final_percent: Percent? = none,
}

pub type Changes = List<Change>
  where (every i in 1..it.size { it[i - 1].from < it[i].from }), "must have strictly rising dates"

// A figure is none until some change sets it.
pub data Figures {
  protected: Money? = none,
  percent: Percent? = none,
  final_percent: Percent? = none,
}

pub spec fn in_force(changes: [Change], day: Date) -> Figures {
  latest(changes.filter(change => change.from <= day))
}

spec fn latest(changes: [Change]) -> Figures {
  Figures {
    protected: changes.filter_map(change => change.protected).last(),
    percent: changes.filter_map(change => change.percent).last(),
    final_percent: changes.filter_map(change => change.final_percent).last(),
  }
}

// Wherever a change is listed, the days before it have the same figures as they would without it.
pub proof fn never_reaches_back(before: [Change], change: Change, after: [Change], day: Date) {
  require day < change.from

  claim in_force(before + [change] + after, day) == in_force(before + after, day)
}

// Carries the figures forward once, so that a long schedule needn't read every change on every day.
pub type Timeline { pub readonly changes: Changes, figures: List<Figures> }
  claim @figures.size == @changes.size + 1
    and every count, figures in @figures { figures == latest(@changes[..count]) }

pub Timeline is Equal

pub fn Timeline.new(changes: Changes) -> Timeline {
  claim result.changes == changes

  var figures: List<Figures> = [Figures {}]
  for at, change in changes {
    invariant figures.size == at + 1
    invariant every count in 0..=at { figures[count] == latest(changes[..count]) }

    before = figures[at]
    figures.push(Figures {
      protected: change.protected else before.protected,
      percent: change.percent else before.percent,
      final_percent: change.final_percent else before.final_percent,
    })
  }

  Timeline { changes, figures }
}

pub fn Timeline.on(self, day: Date) -> Figures {
  claim result == in_force(@changes, day)

  begun = @changes.partition_point(change => change.from <= day)
  prove @changes.filter(change => change.from <= day) == @changes[..begun] by {
    filter_all(@changes[..begun], change => change.from <= day)
    filter_none(@changes[begun..], change => change.from <= day)
  }

  @figures[begun]
}
