// Adds up the slips' mistakes, offsets the underpayments, and says what can be claimed from whom.
pub module

import time { Date }
import ./findings { Finding, Party, Route, Routes, Standing }
import ./money { Amount, Money }
import ./slips { Slip }
import ./tables { Tables }

// The part of the overpayment that went to one party, and what becomes of it.
pub data Account {
  offset: Money,  // canceled by underpayments
  too_old: Money,
  closed: Money,  // withheld, and no longer reversible
  claimable: Money,
  arrears: Money,  // underpayments that were left over, which the employer owes this party
}

pub fn Account.overpaid(self) -> Amount { @offset + @too_old + @closed + @claimable }

pub type Assessment {
  pub readonly claimed_on: Date,
  pub readonly findings: List<Finding>,  // one for each wrong slip, oldest first
  pub readonly overpaid: Money,          // gross
  pub readonly underpaid: Money,         // gross
  pub readonly employee: Account,
  pub readonly tax_office: Account,
  pub readonly pension_fund: Account,
}
  // Every cent that was overpaid is in one account.
  claim @overpaid == @employee.overpaid() + @tax_office.overpaid() + @pension_fund.overpaid()

  // Every cent that was underpaid is offset or still owed.
  claim @underpaid
    == [@employee, @tax_office, @pension_fund].sum(account => account.offset + account.arrears)

  // Nobody is asked for money while the employer owes them some.
  claim every account in [@employee, @tax_office, @pension_fund] {
    account.claimable == 0 or account.arrears == 0
  }

pub fn Assessment.account(self, party: Party) -> Account {
  match party {
    :employee => @employee
    :tax_office => @tax_office
    :pension_fund => @pension_fund
  }
}

pub type AssessmentError = repeated_slip(paid_on: Date) | future_slip(paid_on: Date)

pub AssessmentError is Shown {
  fn text(self) -> Text {
    match self {
      :repeated_slip(paid_on) => "there are two slips of {paid_on}"
      :future_slip(paid_on) => "the slip of {paid_on} is later than the claim"
    }
  }
}

// The slips may be in any order. Those that were correct are skipped, and need no tax year.
pub fn assess(all_slips: [Slip], rules: Tables, claimed_on: Date) -> Assessment
    fails AssessmentError | money.TooLarge | slips.SlipError {
  claim if succeeds {
    result.overpaid.units == all_slips.sum(slip => slip.overpaid())
  }

  claim if succeeds {
    result.underpaid.units == all_slips.sum(slip => slip.underpaid())
  }

  // No more is claimed than was overpaid on the slips that are recent enough.
  claim if succeeds {
    (result.employee.claimable + result.tax_office.claimable + result.pension_fund.claimable).units
      <= all_slips.sum(slip => overpaid_in_time(slip, rules, claimed_on))
  }

  // Recent underpayments come off that bound in full, so none is spent on pay that's too old.
  claim if succeeds {
    (result.employee.position() + result.tax_office.position() + result.pension_fund.position())
      <= all_slips.sum(slip => surplus_in_time(slip, rules, claimed_on))
  }

  // The employee isn't asked for pay that's too old, or for tax or pension that can be reversed.
  claim if succeeds {
    result.employee.position()
      <= all_slips.sum(slip => findings.most_repayable(slip, rules, claimed_on))
  }

  // Each party's account is just what the slips and the tables' dates make it.
  claim if succeeds {
    every party: Party {
      result.account(party).follows_from(all_slips, party, rules, claimed_on)
    }
  }

  // The findings are just those of the wrong slips, one for each, oldest first.
  claim if succeeds {
    result.findings.size == all_slips.count(slip => not slip.is_correct())
  }

  claim if succeeds {
    every finding in result.findings {
      any slip in all_slips { finding.is_about(slip, rules, claimed_on) }
    }
  }

  claim if succeeds {
    every slip in all_slips {
      slip.is_correct() or any finding in result.findings { finding.paid_on == slip.paid_on }
    }
  }

  claim if succeeds {
    every i in 1..result.findings.size {
      result.findings[i - 1].paid_on <= result.findings[i].paid_on
    }
  }

  claim if succeeds { result.claimed_on == claimed_on }

  // No slip is counted twice, before it was paid, or on a guess. Nothing else is refused, unless
  // it's too large.
  claim succeeds
    == (has_usable_dates(all_slips, claimed_on)
      and (every slip in all_slips { slip.is_correct() or findings.can_be_examined(slip, rules) })
      and all_slips.sum(slip => slip.overpaid()) <= money.max_money.units
      and all_slips.sum(slip => slip.underpaid()) <= money.max_money.units)

  check_dates(all_slips, claimed_on)
  var found = List<Finding>(), overpaid: Money = 0, underpaid: Money = 0
  var employee = Pots {}, tax_office = Pots {}, pension_fund = Pots {}
  for at, slip in all_slips {
    invariant overpaid.units == all_slips[..at].sum(done => done.overpaid())
    invariant underpaid.units == all_slips[..at].sum(done => done.underpaid())
    invariant overpaid == employee.over() + tax_office.over() + pension_fund.over()
    invariant underpaid == employee.under() + tax_office.under() + pension_fund.under()
    invariant (
      employee.claimable.over + tax_office.claimable.over + pension_fund.claimable.over
    ).units <= all_slips[..at].sum(done => overpaid_in_time(done, rules, claimed_on))

    invariant employee.in_time() + tax_office.in_time() + pension_fund.in_time()
      <= all_slips[..at].sum(done => surplus_in_time(done, rules, claimed_on))
    invariant employee.claimable.surplus()
      <= all_slips[..at].sum(done => findings.most_repayable(done, rules, claimed_on))
    invariant every pots in [employee, tax_office, pension_fund] { pots.too_old.surplus() >= 0 }
    invariant employee.is_total_of(all_slips[..at], :employee, rules, claimed_on)
    invariant tax_office.is_total_of(all_slips[..at], :tax_office, rules, claimed_on)
    invariant pension_fund.is_total_of(all_slips[..at], :pension_fund, rules, claimed_on)

    if slip.is_correct() { continue }
    finding = findings.examine(slip, rules, claimed_on)
    overpaid = money.add(overpaid, finding.mistake.over.gross())
    underpaid = money.add(underpaid, finding.mistake.under.gross())
    credit_routes = finding.credit_routes(rules, claimed_on)
    employee.add(finding, credit_routes, :employee)
    tax_office.add(finding, credit_routes, :tax_office)
    pension_fund.add(finding, credit_routes, :pension_fund)
    found.push(finding)
  }

  found.sort_by(finding => finding.paid_on)
  Assessment {
    claimed_on,
    findings: found,
    overpaid,
    underpaid,
    employee: employee.offset(),
    tax_office: tax_office.offset(),
    pension_fund: pension_fund.offset(),
  }
}

// Pay passing the time limit never raises what anyone is asked for, or lowers their arrears.
pub proof fn shorter_limit_never_asks_more(
  all_slips: [Slip],
  rules: Tables,
  claimed_on: Date,
  claim_months: tables.Months,
  party: Party,
) {
  require claim_months <= rules.claim_months

  spec shorter = Tables { ..rules, claim_months }

  claim if assess(all_slips, rules, claimed_on) returns before {
    if assess(all_slips, shorter, claimed_on) returns after {
      after.account(party).asks_no_more_than(before.account(party))
    }
  }

  prove every standing in [Standing.claimable, :closed] {
    total_surplus(all_slips, party, standing, shorter, claimed_on)
      <= total_surplus(all_slips, party, standing, rules, claimed_on)
  } by {
    sum_le(
      all_slips,
      slip => findings.surplus(slip, Route { party, standing }, shorter, claimed_on),
      slip => findings.surplus(slip, Route { party, standing }, rules, claimed_on),
    )
  }
}

spec fn Account.asks_no_more_than(self, other: Account) -> Bool {
  @claimable <= other.claimable and @arrears >= other.arrears
}

spec fn overpaid_in_time(slip: Slip, rules: Tables, claimed_on: Date) -> Int {
  if tables.is_within(rules.claim_months, slip.paid_on, claimed_on) { slip.overpaid() } else { 0 }
}

spec fn surplus_in_time(slip: Slip, rules: Tables, claimed_on: Date) -> Int {
  is_in_time = tables.is_within(rules.claim_months, slip.paid_on, claimed_on)
  if is_in_time { slip.overpaid() - slip.underpaid() } else { 0 }
}

spec fn total_surplus(
  all_slips: [Slip],
  party: Party,
  standing: Standing,
  rules: Tables,
  claimed_on: Date,
) -> Int {
  all_slips.sum(slip => findings.surplus(slip, Route { party, standing }, rules, claimed_on))
}

// What the party is asked for, in cents. It's negative if the employer owes arrears.
spec fn Account.position(self) -> Int { (@claimable - @arrears).units }

// A surplus that's closed or too old is never claimed, but a closed shortfall reduces the claim.
spec fn Account.follows_from(
  self,
  all_slips: [Slip],
  party: Party,
  rules: Tables,
  claimed_on: Date,
) -> Bool {
  claimable = total_surplus(all_slips, party, :claimable, rules, claimed_on)
  closed = total_surplus(all_slips, party, :closed, rules, claimed_on)
  too_old = total_surplus(all_slips, party, :too_old, rules, claimed_on)
  @position() == claimable + min(closed, 0)
    and @closed.units == max(closed, 0)
    and @too_old.units == too_old
}

spec fn has_usable_dates(all_slips: [Slip], claimed_on: Date) -> Bool {
  every at, slip in all_slips {
    slip.paid_on <= claimed_on
      and every earlier in 0..at { all_slips[earlier].paid_on != slip.paid_on }
  }
}

// A slip that was handed in twice would be claimed twice.
fn check_dates(all_slips: [Slip], claimed_on: Date) {
  claim succeeds == has_usable_dates(all_slips, claimed_on)

  var seen = Set<Date>()
  for at, slip in all_slips {
    invariant every date: Date {
      seen.has(date) == any done in 0..at { all_slips[done].paid_on == date }
    }

    if slip.paid_on > claimed_on { fail AssessmentError.future_slip(slip.paid_on) }
    if seen.has(slip.paid_on) { fail AssessmentError.repeated_slip(slip.paid_on) }
    seen.add(slip.paid_on)
  }
}

type Pot { over: Money = 0, under: Money = 0 }

fn Pot.add(edit self, finding: Finding, credit_routes: Routes, route: Route) {
  @over += finding.routes.portion(finding.mistake.over, route)
  @under += finding.underpaid(credit_routes, route)
}

spec fn Pot.surplus(self) -> Int { (@over - @under).units }

fn Pot.overpayment_left(self) -> Money { money.excess(@over, @under) }
fn Pot.underpayment_left(self) -> Money { money.excess(@under, @over) }

// One party's share of the mistakes, by standing. `too_old` has only the underpayments that cancel
// their own slip's overpayment, so none is ever left over there.
type Pots { claimable: Pot = Pot {}, closed: Pot = Pot {}, too_old: Pot = Pot {} }

fn Pots.over(self) -> Amount { @claimable.over + @closed.over + @too_old.over }
fn Pots.under(self) -> Amount { @claimable.under + @closed.under + @too_old.under }

spec fn Pots.in_time(self) -> Int { @claimable.surplus() + @closed.surplus() }

spec fn Pots.is_total_of(
  self,
  all_slips: [Slip],
  party: Party,
  rules: Tables,
  claimed_on: Date,
) -> Bool {
  @claimable.surplus() == total_surplus(all_slips, party, :claimable, rules, claimed_on)
    and @closed.surplus() == total_surplus(all_slips, party, :closed, rules, claimed_on)
    and @too_old.surplus() == total_surplus(all_slips, party, :too_old, rules, claimed_on)
}

fn Pots.add(edit self, finding: Finding, credit_routes: Routes, party: Party) {
  @claimable.add(finding, credit_routes, Route { party, standing: :claimable })
  @closed.add(finding, credit_routes, Route { party, standing: :closed })
  @too_old.add(finding, credit_routes, Route { party, standing: :too_old })
}

// An underpayment first cancels overpayments of its own standing, and what's left of it reduces the
// claim. It never goes the other way, since setting a recent underpayment against an overpayment
// that's too old would collect that overpayment after all.
fn Pots.offset(self) -> Account {
  claim result.claimable <= money.excess(@claimable.over, @claimable.under)
  claim result.arrears >= money.excess(@claimable.under, @claimable.over)

  credit: Money = @claimable.under + @closed.underpayment_left()
  arrears = money.excess(credit, @claimable.over)
  Account {
    offset: @under() - arrears,
    too_old: @too_old.overpayment_left(),
    closed: @closed.overpayment_left(),
    claimable: money.excess(@claimable.over, credit),
    arrears,
  }
}
