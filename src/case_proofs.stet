// Carries what's proved of a Recovery over to the case that it was made from.
part of case_file

// What's fair to a pay that the recovery expects is permitted by the table that ranked that pay.
proof fn expected_pay_is_allowed(
  case: Case,
  progress: Recovery,
  days: [Pay],
  planned: Installment,
) {
  require case.permitted_deductions.gives(progress.policy)
    and progress.claimed_on == case.claimed_on
  require is_read_from(progress.leaving, last_notice(case.events), case.permitted_deductions)
  require every pay in days {
    any run in case.future_pay { run.pays(pay, case.permitted_deductions) }
  }

  claim every pay: Pay {
    if progress.expects(pay, days) and planned.is_fair(pay, progress.limits_for(pay.on)) {
      case.allows(planned)
    }
  } by {
    fair_is_permitted(case.permitted_deductions, progress, pay, planned)
  }
}

proof fn fair_is_permitted(
  permitted: DeductionTable,
  progress: Recovery,
  pay: Pay,
  taken: Installment,
) {
  spec limits = progress.limits_for(pay.on)

  claim if permitted.gives(progress.policy) and taken.is_fair(pay, limits) {
    every amounts: Deductions {
      if permitted.is_ranking(pay, pay.net, amounts) {
        permitted.permits(taken, pay.net, amounts, limits.percent)
      }
    }
  }
}
