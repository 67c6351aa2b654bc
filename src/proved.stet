// Rules about several calls. Nothing runs this code, which is here to be proved.
import ./deductions { Pay }
import ./recovery { Recovery }

// If the pay of the planned days is as forecast, each planned deduction can be recorded in turn,
// and they leave the schedule's remainder.
pub fn can_record_as_planned(start: Recovery, forecast: [Pay], paid: [Pay]) -> Bool {
  proved require every pay in paid { start.expects(pay, forecast) }

  claim result

  // The rule says nothing of a refused forecast, or of pay on other days than the planned ones.
  plan = start.schedule(forecast) catch _ { return true }
  if paid.map(pay => pay.on) != plan.installments.map(planned => planned.on) { return true }

  var progress = start
  for at, planned in plan.installments {
    invariant progress.undisputed()
      == start.undisputed() - plan.installments[..at].sum(done => done.recovery)
    invariant if at == 0 {
      progress.history == start.history
    } else {
      progress.history.last()?.on == plan.installments[at - 1].on
    }

    // Only one pay is expected on a day, so this is the one that the deduction was planned from.
    spec pay = paid[at]
    prove pay.on == planned.on and start.expects(pay, forecast)
    prove every i in 0..forecast.size {
      every j in 0..i { forecast[j].on < forecast[i].on }
    }

    prove every other: Pay {
      if start.expects(other, forecast) and other.on == pay.on { other == pay }
    }

    prove progress.is_still_paid_on(pay.on)
    progress.record_pay(paid[at], planned.recovery) catch _ { return false }
  }

  progress.undisputed() == plan.remainder
}
