// Plans the deductions that are still to come, and says what to do about the remainder.
part of recovery

pub data Schedule {
  // each pay day's deduction, until all that's undisputed is taken
  installments: List<Installment>,
  remainder: Money,     // what's still owed after the last of them, and isn't disputed
  next_step: NextStep,  // what to do about the remainder
  disputed: Money = 0,
  dues: List<Due> = [],  // empty unless the next step is to collect
}

pub type NextStep = nothing | await_more_pay | invoice | write_off | await_ruling | collect

// Plans the deductions, each as large as the limits and the agreements allow. `forecast` has to be
// in date order. Its days that have passed, or that a leaver won't be paid on, are skipped, so the
// same forecast can be used again after each event.
pub fn Recovery.schedule(self, forecast: [Pay]) -> Schedule
    fails PastTheCalendar | PayError | money.TooLarge {
  claim if succeeds {
    planned = result.installments.sum(taken => taken.recovery)
    planned + result.remainder + result.disputed == @owed() and result.disputed == @disputed
  }

  // A forecast in date order is accepted, unless the deductions of a pay to come are too large, or
  // the dues run past the calendar.
  spec is_in_order = every i in 1..forecast.size { forecast[i - 1].on < forecast[i].on }
  spec is_in_range = every pay: Pay {
    if @expects(pay, forecast) { pay.deducted() <= money.max_money }
  }

  spec could_overrun = @repayment is some(current) and not current.fits(@undisputed())

  claim if is_in_order and is_in_range { succeeds or (could_overrun and fails PastTheCalendar) }
  claim if succeeds { is_in_order }

  // Each deduction is fair to a pay that the employee will really get.
  claim if succeeds {
    every planned in result.installments {
      any pay: Pay {
        @expects(pay, forecast) and planned.is_fair(pay, @limits_for(pay.on))
      }
    }
  }

  // Apart from a final pay, none is more than was agreed for its day. So only the last can be above
  // its installment, and only if there's no remainder.
  claim if succeeds {
    every at, planned in result.installments {
      @is_as_agreed(planned, at == result.installments.size - 1 and result.remainder == 0)
    }
  }

  // Each such pay gives all that's allowed and agreed, unless only disputed money is left by then.
  claim if succeeds {
    every pay: Pay {
      if @expects(pay, forecast) {
        @takes_most(result.installments, pay)
          or (result.remainder == 0
            and every planned in result.installments { planned.on <= pay.on })
      }
    }
  }

  // Each sweeps up what the earlier ones leave if it can, and otherwise gives what it would with no
  // sweep.
  claim if succeeds {
    every at, planned in result.installments {
      earlier = result.installments[..at].sum(taken => taken.recovery)
      @takes_its_share(planned, @undisputed() - earlier, forecast)
    }
  }

  // Only a leaver's remainder is collected under a plan. With no plan, it's invoiced, or written
  // off if it's small, but never while more pay may come.
  claim if succeeds {
    has_no_plan = @repayment is none
    is_last_resort = has_no_plan and not @may_be_paid_beyond(forecast)
    is_small = result.remainder + @disputed <= @policy.write_off_up_to
    match result.next_step {
      :nothing => result.remainder == 0 and @disputed == 0
      :await_ruling => result.remainder == 0 and @disputed > 0
      :await_more_pay => result.remainder > 0 and has_no_plan and @may_be_paid_beyond(forecast)
      :collect => result.remainder > 0 and @leaving is not none and @repayment is not none
      :write_off => result.remainder > 0 and is_last_resort and is_small
      :invoice => result.remainder > 0 and is_last_resort and not is_small
    }
  }

  // A plan's dues add up to the remainder, and there are no others.
  claim if succeeds and @repayment is some(current) {
    result.dues.sum(due => due.amount) == result.remainder and current.asks_for(result.dues)
  }

  claim if succeeds { (result.dues.size > 0) == (result.next_step == :collect) }

  // No pay is deducted from twice, in this schedule or after it was recorded.
  claim if succeeds {
    every i in 1..result.installments.size {
      result.installments[i - 1].on < result.installments[i].on
    }
  }

  claim if succeeds and @history.last() is some(last) {
    every planned in result.installments { last.on < planned.on }
  }

  var installments = List<Installment>(), remainder = @undisputed()
  for at, pay in forecast {
    invariant every planned in installments { @is_usual_pay_day(planned.on) }
    invariant every planned in installments {
      any done in forecast {
        @expects(done, forecast) and planned.is_fair(done, @limits_for(done.on))
      }
    }

    invariant every planned in installments { at > 0 and planned.on <= forecast[at - 1].on }
    invariant every i in 0..at {
      if @is_usual_pay_day(forecast[i].on) and @is_still_paid_on(forecast[i].on) {
        @takes_most(installments, forecast[i])
          or (remainder == 0 and every planned in installments { planned.on <= forecast[i].on })
      }
    }

    if at > 0 and pay.on <= forecast[at - 1].on { fail PayError.out_of_order(pay.on) }
    if remainder > 0 and @is_usual_pay_day(pay.on) and @lateness(pay.on) is none {
      taken = @deduct_rest(pay, remainder)
      remainder -= taken.recovery
      installments.push(taken)
    }
  }

  if remainder > 0 and @final_pay() is some(pay) and @lateness(pay.on) is none {
    taken = @deduct_rest(pay, remainder)
    remainder -= taken.recovery
    installments.push(taken)
  }

  dues: List<Due> = if @repayment is some(current) { current.dues(remainder) } else { [] }
  next_step = @next_step(remainder, forecast.last()?.on)
  Schedule { installments, remainder, next_step, disputed: @disputed, dues }
}

// A leaver whose pay ends longer than this after all that's known may have more pay days to come.
const max_days_between_pay = 31

fn Recovery.next_step(self, remainder: Money, forecast_end: Date?) -> NextStep {
  if remainder == 0 {
    return if @disputed > 0 { :await_ruling } else { :nothing }
  }

  leaving = @leaving else return :await_more_pay
  if @repayment is not none { return :collect }
  if @unforecast_days(leaving, forecast_end) > max_days_between_pay { return :await_more_pay }
  if remainder + @disputed <= @policy.write_off_up_to { :write_off } else { :invoice }
}

// The days from the latest date that's known to the end of the leaver's pay, which may be negative.
fn Recovery.unforecast_days(self, leaving: Leaving, forecast_end: Date?) -> Int {
  var known = @claimed_on
  for day in [@ruled_on, @history.last()?.on, forecast_end] { known = max(known, day else known) }
  leaving.forecast_needed_until().day_number() - known.day_number()
}
