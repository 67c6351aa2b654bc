// A leaver's plan for paying the remainder month by month.
pub module

import time { Date }
import ./money { Amount, Money }

// `installment` is the amount of each monthly due. The leaver pays it, and it isn't deducted.
pub data Plan { first_due: Date, installment: Money }

pub data Due { on: Date, amount: Money }

// A plan that's in force, and what has been received from the employee since it was made.
pub data Repayment { plan: Plan, paid: Money = 0 } where plan.installment > 0

pub data PastTheCalendar {}

pub PastTheCalendar is Shown {
  fn text(self) -> LogLine { "a due of the repayment plan would fall after the year 9999" }
}

// Counts from January of the year 0.
spec fn month_number(day: Date) -> Int { day.year * 12 + day.month - 1 }

// Whether the last cent of the remainder falls due by the end of the year 9999.
pub spec fn Repayment.fits(self, remainder: Money) -> Bool {
  months = (@paid.units + remainder.units - 1) / @plan.installment.units
  remainder == 0 or month_number(@plan.first_due) + months < 10_000 * 12
}

// Whether the dues start at the first that isn't paid, and follow monthly. Each is the unpaid part
// of an installment, but the last may be less.
pub spec fn Repayment.asks_for(self, dues: [Due]) -> Bool {
  first_month = month_number(@plan.first_due) + @paid.units / @plan.installment.units
  every at, due in dues {
    month_number(due.on) == first_month + at
      and due.on == due.on.with_day(@plan.first_due.day)
      and 0 < due.amount.units <= @unpaid_cents(at)
      and (due.amount.units == @unpaid_cents(at) or at == dues.size - 1)
  }
}

// Only the first due that's listed can have been paid in part.
spec fn Repayment.unpaid_cents(self, at: Int) -> Int {
  installment = @plan.installment.units
  if at == 0 { installment - @paid.units % installment } else { installment }
}

// Splits the remainder into the dues that are still to be paid.
pub fn Repayment.dues(self, remainder: Money) -> List<Due> fails PastTheCalendar {
  claim succeeds == @fits(remainder)
  claim if succeeds {
    result.sum(due => due.amount) == remainder and @asks_for(result)
  }

  installment = @plan.installment
  paid_dues = @paid.units / installment.units
  var dues = List<Due>(), left = remainder
  var unpaid: Money = installment - Amount.units(@paid.units % installment.units)
  while left > 0 {
    decreases left.units
    invariant dues.sum(due => due.amount) + left == remainder and @asks_for(dues)
    invariant unpaid.units == @unpaid_cents(dues.size)
    invariant if left > 0 {
      (@paid + remainder - left + unpaid).units == (paid_dues + dues.size + 1) * installment.units
        and every at, due in dues { due.amount.units == @unpaid_cents(at) }
    }

    invariant left > 0 or @fits(remainder)

    // Counting from the first due brings the 31st back after a shorter month.
    on = @plan.first_due.plus_months(paid_dues + dues.size) else fail PastTheCalendar {}
    amount = min(unpaid, left)
    dues.push(Due { on, amount })
    left -= amount
    unpaid = installment
  }

  dues
}
