// What the claims of `Case.work_out` mean. These definitions read the case as it was written, and
// call none of the code that turns it into a policy, a forecast or a ledger.
part of case_file

// Whether the recovery is just what these events make it, and each of them kept the rules.
spec fn is_replay_of(
  progress: Recovery,
  events: [Event],
  permitted: DeductionTable,
  assessed: Assessment,
) -> Bool {
  // Each receipt, write-off, waiver and deduction is booked once, as what it is, to the party that
  // it names.
  is_booked(progress.ledger, assessed, events)
    // The recorded deductions are those of the pay events, and each was permitted and agreed.
    and records(progress.history, events, permitted, assessed)
    // The notice, the agreements and the plan are those that the events gave.
    and is_read_from(progress.leaving, last_notice(events), permitted)
    and progress.agreed.given == agreements_in(events)
    and follows_last_plan(progress.repayment, events)
    // What's disputed is held back until a ruling, and no event on the way took any of it.
    and progress.disputed.units == disputed_after(events)
    and (every count in 0..=events.size { spares_disputed(assessed, events[..count]) })
    // Pay dated before a ruling is past, and is in no later event.
    and has_ruling_dates(progress, events)
    and follows_rulings(events)
}

spec fn Event.recovered_from(self, party: Party) -> Int {
  match self {
    :pay(paid) if party == :employee => paid.recovered.units
    :received(settled) if settled.party == party => settled.amount.units
    else => 0
  }
}

spec fn Event.written_off_for(self, party: Party) -> Int {
  match self {
    :written_off(settled) if settled.party == party => settled.amount.units
    :ruling(ruling) if party == :employee => ruling.waived.units
    else => 0
  }
}

// Whether any pay in this event says what else is deducted from it, even if that's nothing.
spec fn Event.states_deductions(self) -> Bool {
  match self {
    :pay(paid) => paid.deductions is not none
    :leaving(notice) if notice.final_pay is some(pay) => pay.deductions is not none
    else => true
  }
}

spec fn Case.forgets_no_deductions(self) -> Bool {
  (every event in @events { event.states_deductions() })
    or every run in @future_pay { run.deductions.size == 0 }
}

// Deductions that are left out count as none. `work_out` claims that they're only left out if the
// forecast has none either.
spec fn listed(deductions: Deductions?) -> Deductions { deductions else Map() }

spec fn disputed_after(events: [Event]) -> Int {
  events.sum(event => match event {
    :dispute(disputed) => disputed.amount.units
    :ruling(ruling) => -ruling.waived.units - ruling.released.units
    else => 0
  })
}

spec fn owed_after(assessed: Assessment, events: [Event]) -> Int {
  recovered = events.sum(event => event.recovered_from(:employee))
  written_off = events.sum(event => event.written_off_for(:employee))
  assessed.employee.claimable.units - recovered - written_off
}

// Whether all that's disputed after these events is still outstanding.
spec fn spares_disputed(assessed: Assessment, events: [Event]) -> Bool {
  0 <= disputed_after(events) <= owed_after(assessed, events)
}

spec fn precedes_a_ruling(day: Date, events: [Event]) -> Bool {
  any event in events {
    event is :ruling(ruling) and ruling.on is some(on) and day < on
  }
}

spec fn has_ruling_dates(progress: Recovery, events: [Event]) -> Bool {
  every day: Date {
    progress.is_before_ruling(day) == precedes_a_ruling(day, events)
  }
}

// Whether no event records pay, or names a final pay, that's dated before an earlier event's
// ruling.
spec fn follows_rulings(events: [Event]) -> Bool {
  every at, event in events {
    match event {
      :pay(paid) => not precedes_a_ruling(paid.on, events[..at])
      :leaving(notice) if notice.final_pay is some(pay) =>
        not precedes_a_ruling(pay.on, events[..at])
      else => true
    }
  }
}

spec fn is_booked(books: Ledger, assessed: Assessment, events: [Event]) -> Bool {
  every party: Party {
    account = assessed.account(party)
    balance = books.balance(party)
    recovered = events.sum(event => event.recovered_from(party))
    written_off = events.sum(event => event.written_off_for(party))
    balance.recovered.units == account.offset.units + recovered
      and balance.written_off.units == (account.too_old + account.closed).units + written_off
      and balance.outstanding.units == account.claimable.units - recovered - written_off
  }
}

// A kind that the table doesn't rank counts as higher than the recovery.
spec fn DeductionTable.is_below_recovery(self, kind: Text) -> Bool {
  @priorities.get(kind) is some(rank) and rank > @recovery_priority
}

// The rules for one deduction, by the table's own figures.
spec fn DeductionTable.permits(
  self,
  taken: Installment,
  net: Money,
  amounts: Deductions,
  percent: Percent,
) -> Bool {
  protected = changes.in_force(@changes, taken.on).protected else @protected
  others = amounts.entry_list()
  all = others.sum(other => other.value)
  senior = others.sum(other => if @is_below_recovery(other.key) { 0 } else { other.value })
  taken.take_home == net - taken.recovery - all + taken.displaced.sum(part => part.amount)
    and taken.recovery.units * 1_000_000 <= net.units * percent.units
    and (taken.recovery == 0 or min(taken.take_home, net - senior - taken.recovery) >= protected)
    and (taken.displaced.size == 0 or (taken.recovery > 0 and taken.take_home == protected))
    and @is_from_the_bottom(taken.displaced, amounts)
    and every part in taken.displaced {
      @is_below_recovery(part.kind)
        and amounts.get(part.kind) is some(whole)
        and part.amount <= whole
    }
}

// Whether each kind that ranks below a displaced one is displaced in full.
spec fn DeductionTable.is_from_the_bottom(
  self,
  displaced: [Deduction],
  amounts: Deductions,
) -> Bool {
  every part in displaced {
    @priorities.get(part.kind) == part.priority and every other in amounts.entry_list() {
      if @priorities.get(other.key) is some(priority)
          and priority > part.priority
          and other.value > 0 {
        displaced.has(Deduction { kind: other.key, amount: other.value, priority })
      }
    }
  }
}

spec fn DeductionTable.percent_on(self, on: Date, notice: LeavingEvent?) -> Percent {
  is_final = notice is some(leaving) and leaving.final_pay is some(pay) and pay.on == on
  changed = changes.in_force(@changes, on)
  usual = changed.percent else @percent
  if is_final { changed.final_percent else @final_percent else usual } else { usual }
}

spec fn DeductionTable.gives(self, policy: Policy) -> Bool {
  policy.limits.protected == @protected
    and policy.limits.percent == @percent
    and policy.limits.priority == @recovery_priority
    and policy.final_percent == @final_percent
    and policy.write_off_up_to == @write_off_up_to
    and policy.changes == @changes
}

spec fn last_notice(events: [Event]) -> LeavingEvent? {
  event = events.last() else return none
  if event is :leaving(notice) { notice } else { last_notice(events[..events.size - 1]) }
}

spec fn agreements_in(events: [Event]) -> [Agreement] {
  events.filter_map(event => if event is :agreement(agreement) { agreement } else { none })
}

// Whether this is from the final pay, or else keeps to the agreement that applies on its day.
spec fn is_as_agreed(taken: Installment, events: [Event], leaves_nothing: Bool) -> Bool {
  if last_notice(events) is some(notice) and notice.final_pay is some(pay) and pay.on == taken.on {
    return true
  }

  terms = agreements.agreed_for(agreements_in(events), taken.on) else return true
  taken.recovery <= terms.installment
    or (leaves_nothing
      and terms.installment > 0
      and taken.recovery - terms.installment <= terms.sweep)
}

spec fn last_plan(events: [Event]) -> Plan? {
  event = events.last() else return none
  if event is :repayment_plan(plan) { plan } else { last_plan(events[..events.size - 1]) }
}

spec fn received_since_last_plan(events: [Event]) -> Int {
  event = events.last() else return 0
  before = received_since_last_plan(events[..events.size - 1])
  match event {
    :repayment_plan(_) => 0
    :received(settled) if settled.party == :employee => before + settled.amount.units
    else => before
  }
}

spec fn follows_last_plan(kept: Repayment?, events: [Event]) -> Bool {
  current = kept else return last_plan(events) is none
  last_plan(events) == current.plan and current.paid.units == received_since_last_plan(events)
}

// A leaver's pay ends with the final pay, or on the last day if there's none.
spec fn is_payable(on: Date, notice: LeavingEvent?) -> Bool {
  leaving = notice else return true
  if leaving.final_pay is some(pay) { on <= pay.on } else { on <= leaving.last_day }
}

spec fn Case.allows(self, planned: Installment) -> Bool {
  table = @permitted_deductions
  notice = last_notice(@events)
  percent = table.percent_on(planned.on, notice)
  if planned.on < @claimed_on or not is_payable(planned.on, notice) { return false }
  if notice is some(leaving) {
    if leaving.final_pay is some(pay) and pay.on == planned.on {
      return table.permits(planned, pay.net, listed(pay.deductions), percent)
    }

    if planned.on > leaving.last_day { return false }
  }

  any run in @future_pay {
    run.includes(planned.on) and table.permits(planned, run.net, run.deductions, percent)
  }
}

spec fn PayRun.includes(self, on: Date) -> Bool {
  any count in 0..@times { @is_pay_day(count, on) }
}

spec fn PayRun.is_pay_day(self, count: Int, on: Date) -> Bool {
  days = on.day_number() - @on.day_number()
  months = (on.year - @on.year) * 12 + on.month - @on.month
  match @interval {
    :week => days == 7 * count
    :two_weeks => days == 14 * count
    :four_weeks => days == 28 * count
    :month => months == count and on == on.with_day(@on.day)
    :month_end => months == count and Date.of(on.year, on.month, on.day + 1) is none
  }
}

// Whether `history` has one deduction for each pay event, in order, under the notice and the
// agreements of the time, and no later agreement covers it.
spec fn records(
  history: [Installment],
  events: [Event],
  permitted: DeductionTable,
  assessed: Assessment,
) -> Bool {
  event = events.last() else return history.size == 0
  earlier = events[..events.size - 1]
  if event is :agreement(agreement) and any done in history { agreement.covers(done.on) } {
    return false
  }

  :pay(paid) = event else return records(history, earlier, permitted, assessed)
  done = history.last() else return false
  notice = last_notice(earlier)
  percent = permitted.percent_on(paid.on, notice)
  rest = owed_after(assessed, earlier) - disputed_after(earlier)
  done.on == paid.on
    and done.recovery == paid.recovered
    and is_payable(paid.on, notice)
    and is_as_agreed(done, earlier, done.recovery.units == rest)
    and permitted.permits(done, paid.net, listed(paid.deductions), percent)
    and records(history[..history.size - 1], earlier, permitted, assessed)
}

// Whether `pay` is this net and these deductions, each with the rank that the table gives it.
spec fn DeductionTable.is_ranking(self, pay: Pay, net: Money, amounts: Deductions) -> Bool {
  pay.net == net and pay.deductions.size == amounts.size and every at, deduction in pay.deductions {
    entry = amounts.entry_list()[at]
    deduction.kind == entry.key
      and deduction.amount == entry.value
      and @priorities.get(entry.key) == deduction.priority
  }
}

spec fn PayRun.pays(self, pay: Pay, permitted: DeductionTable) -> Bool {
  @includes(pay.on) and permitted.is_ranking(pay, @net, @deductions)
}

spec fn is_read_from(leaving: Leaving?, notice: LeavingEvent?, permitted: DeductionTable) -> Bool {
  given = notice else return leaving is none
  kept = leaving else return false
  if kept.last_day != given.last_day { return false }
  final_pay = given.final_pay else return kept.final_pay is none
  kept.final_pay is some(pay)
    and pay.on == final_pay.on
    and permitted.is_ranking(pay, final_pay.net, listed(final_pay.deductions))
}
