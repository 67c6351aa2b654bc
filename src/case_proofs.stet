// Carries what's proved of a Recovery over to the case that it was made from.
part of case_file

// Whether `pay` is this net and these deductions, each with the rank that the table gives it.
spec fn DeductionTable.is_ranking(self, pay: Pay, net: Money, amounts: Deductions) -> Bool {
  pay.net == net and pay.deductions.size == amounts.size and every at, deduction in pay.deductions {
    entry = amounts.entry_list()[at]
    deduction.kind == entry.key
      and deduction.amount == entry.value
      and @priorities.get(entry.key) == deduction.priority
  }
}

spec fn PayRun.pays(self, pay: Pay, permitted: DeductionTable) -> Bool {
  @includes(pay.on) and permitted.is_ranking(pay, @net, @deductions)
}

spec fn is_read_from(leaving: Leaving?, notice: LeavingEvent?, permitted: DeductionTable) -> Bool {
  given = notice else return leaving is none
  kept = leaving else return false
  if kept.last_day != given.last_day { return false }
  final_pay = given.final_pay else return kept.final_pay is none
  kept.final_pay is some(pay)
    and pay.on == final_pay.on
    and permitted.is_ranking(pay, final_pay.net, final_pay.deductions)
}

// What's fair to a pay that the recovery expects is permitted by the table that ranked that pay.
proof fn expected_pay_is_allowed(
  case: Case,
  progress: Recovery,
  days: [Pay],
  planned: Installment,
) {
  require case.permitted_deductions.gives(progress.policy)
    and progress.claimed_on == case.claimed_on
  require is_read_from(progress.leaving, last_notice(case.events), case.permitted_deductions)
  require every pay in days {
    any run in case.future_pay { run.pays(pay, case.permitted_deductions) }
  }

  claim every pay: Pay {
    if progress.expects(pay, days) and planned.is_fair(pay, progress.limits_for(pay.on)) {
      case.allows(planned)
    }
  } by {
    limits = progress.limits_for(pay.on)
    prove every amounts: Deductions {
      if case.permitted_deductions.is_ranking(pay, pay.net, amounts) {
        case.permitted_deductions.permits(planned, pay.net, amounts, limits.percent)
      }
    }
  }
}
