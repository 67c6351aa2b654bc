// How much can be recovered from one day's pay.
pub module

import time { Date }
import ./money { Amount, Money, Percent }

// Another deduction, such as child support or a savings plan. A smaller `priority` ranks higher.
pub data Deduction { kind: Text, amount: Money, priority: Int }

// `net` is the pay after tax and pension, and before any of the deductions.
pub data Pay { on: Date, net: Money, deductions: List<Deduction> = [] }

pub data Limits {
  protected: Money,  // the least that the employee takes home when anything is recovered
  percent: Percent,  // the most that's recovered, as a share of net pay
  priority: Int,     // the recovery's own rank, which loses a tie
}

// One day's recovery deduction, planned or recorded, and what it leaves of that pay. It isn't the
// `installment` of an agreement or a repayment plan, which is only an amount.
pub data Installment {
  on: Date,
  recovery: Money,
  displaced: List<Deduction>,  // the parts of other deductions that have to wait
  take_home: Amount,           // negative only if the other deductions alone are more than the pay
}

pub spec fn Pay.deducted(self) -> Amount { @deductions.sum(deduction => deduction.amount) }

// The total of the deductions that rank with the recovery or above it.
pub spec fn Pay.senior(self, limits: Limits) -> Amount {
  @deductions.sum(deduction => if deduction.priority <= limits.priority {
    deduction.amount
  } else {
    0
  })
}

// The most that the limits let a recovery take from this pay.
pub spec fn Pay.most_recoverable(self, limits: Limits) -> Amount {
  spare = max(@net - @senior(limits) - limits.protected, 0)
  min(spare, money.share(@net, limits.percent))
}

pub spec fn Deduction.is_part_of(self, whole: Deduction) -> Bool {
  @kind == whole.kind and @priority == whole.priority and @amount <= whole.amount
}

pub spec fn Installment.is_fair(self, pay: Pay, limits: Limits) -> Bool {
  @on == pay.on
    and @take_home == pay.net - @recovery - pay.deducted() + @displaced.sum(part => part.amount)
    and (every part in @displaced { part.priority > limits.priority })
    and (every part in @displaced {
      any whole in pay.deductions { part.is_part_of(whole) }
    })
    and gives_way_in_order(@displaced, pay.deductions)
    and (@displaced.size == 0 or @take_home == limits.protected)
    and @recovery.units * 1_000_000 <= pay.net.units * limits.percent.units
    and if @recovery == 0 {
      @displaced.size == 0
    } else {
      @take_home >= limits.protected
        and pay.net - pay.senior(limits) - @recovery >= limits.protected
    }
}

// Whether no deduction gives anything up until all those that rank below it are used up.
spec fn gives_way_in_order(displaced: [Deduction], others: [Deduction]) -> Bool {
  every part in displaced {
    every other in others {
      if other.priority > part.priority and other.amount > 0 { displaced.has(other) }
    }
  }
}

// Recovers as much of `wanted` as the limits allow.
pub fn deduct(pay: Pay, limits: Limits, wanted: Money) -> Installment fails money.TooLarge {
  claim fails == (pay.deducted() > money.max_money)
  claim if succeeds { result.is_fair(pay, limits) }
  claim if succeeds { result.recovery == min(wanted, pay.most_recoverable(limits)) }

  var senior: Money = 0, total: Money = 0
  for deduction in pay.deductions {
    total = money.add(total, deduction.amount)
    if deduction.priority <= limits.priority { senior += deduction.amount }
  }

  spare = money.excess(money.excess(pay.net, senior), limits.protected)
  recovery = min(wanted, min(spare, money.share(pay.net, limits.percent)))

  // On a day when nothing is recovered, the other deductions are none of our business.
  shortfall: Money = if recovery == 0 { 0 } else { money.excess(total - senior, spare - recovery) }
  juniors = pay.deductions.filter(deduction => deduction.priority > limits.priority)
  Installment {
    on: pay.on,
    recovery,
    displaced: displace(juniors, shortfall),
    take_home: pay.net - recovery - total + shortfall,
  }
}

// Takes `shortfall` out of the deductions, from the lowest rank up. In a tie, the last one listed
// gives way first.
fn displace(take juniors: List<Deduction>, shortfall: Money) -> List<Deduction> {
  claim result.sum(part => part.amount)
    == min(shortfall, (old juniors).sum(junior => junior.amount))
  claim every part in result {
    any junior in old juniors { part.is_part_of(junior) }
  }

  claim if shortfall == 0 { result.size == 0 }
  claim gives_way_in_order(result, old juniors)

  juniors.sort_by(junior => junior.priority)
  var displaced = List<Deduction>(), left = shortfall
  for at, junior in reverse juniors {
    invariant left == max(shortfall - juniors[at..].sum(done => done.amount), 0)
    invariant displaced.sum(part => part.amount) == shortfall - left
    invariant left == 0 or every done in juniors[at..] { done.amount == 0 or displaced.has(done) }

    amount = min(junior.amount, left)
    if amount > 0 { displaced.push(Deduction { ..junior, amount }) }
    left -= amount
  }

  displaced
}
