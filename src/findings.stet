// Decides who each part of a slip's mistake is settled with, and whether it still can be.
pub module

import time { Date }
import ./money { Amount }
import ./slips { Cents, Mistake, Slip, SlipError, Split }
import ./tables { Basis, Tables, TaxYear }

pub type Party = employee | tax_office | pension_fund

// A `closed` amount is recent enough to claim, but the tax office or the fund won't reverse it.
pub type Standing = claimable | closed | too_old

pub data Route { party: Party, standing: Standing }
pub data Routes { net: Route, tax: Route, pension: Route }

// What was wrong with one slip. An underpayment takes the same route as the overpayment that it
// cancels there, and the rest of it takes `credit_routes`.
pub data Finding { paid_on: Date, mistake: Mistake, routes: Routes }

pub spec fn Finding.surplus(self, credit_routes: Routes, route: Route) -> Int {
  (@routes.portion(@mistake.over, route) - @underpaid(credit_routes, route)).units
}

// How much of one mistake takes this route, going by the dates in the tables.
pub spec fn routed(
  mistake: Cents,
  route: Route,
  paid_on: Date,
  year: TaxYear,
  rules: Tables,
  claimed_on: Date,
) -> Int {
  if tables.is_within(rules.claim_months, paid_on, claimed_on) {
    return routed_in_time(mistake, route, paid_on, year, rules, claimed_on)
  }

  match (route.party, route.standing) {
    (:employee, :too_old) => mistake.net
    (:tax_office, :too_old) => mistake.tax
    (:pension_fund, :too_old) => mistake.pension
    else => 0
  }
}

// The same, as if the slip were in time.
spec fn routed_in_time(
  mistake: Cents,
  route: Route,
  paid_on: Date,
  year: TaxYear,
  rules: Tables,
  claimed_on: Date,
) -> Int {
  is_tax_closed = claimed_on > year.open_until
  is_pension_closed = not tables.is_within(rules.pension_refund_months, paid_on, claimed_on)
  repays_tax = is_tax_closed and rules.closed_tax_basis == :gross
  repays_pension = is_pension_closed and rules.closed_pension_basis == :gross
  match (route.party, route.standing) {
    (:employee, :claimable) => mistake.net
      + (if repays_tax { mistake.tax } else { 0 })
      + (if repays_pension { mistake.pension } else { 0 })
    (:tax_office, :claimable) if not is_tax_closed => mistake.tax
    (:pension_fund, :claimable) if not is_pension_closed => mistake.pension
    (:tax_office, :closed) if is_tax_closed and not repays_tax => mistake.tax
    (:pension_fund, :closed) if is_pension_closed and not repays_pension => mistake.pension
    else => 0
  }
}

// How much more a slip paid along this route than it should have, in cents. It may be negative. Of
// its net, tax and pension, those that were too much can become too old, and the others can't.
pub spec fn surplus(slip: Slip, route: Route, rules: Tables, claimed_on: Date) -> Int {
  year = rules.year_of(slip.paid_on) else return 0
  over = slip.over(year)
  under = slip.under(year)
  routed(over.beyond(under), route, slip.paid_on, year, rules, claimed_on)
    - routed_in_time(under.beyond(over), route, slip.paid_on, year, rules, claimed_on)
}

// Whether this has the slip's date and mistakes, routed as the tables' dates say.
pub spec fn Finding.is_about(self, slip: Slip, rules: Tables, claimed_on: Date) -> Bool {
  year = rules.year_of(slip.paid_on) else return false
  over = slip.over(year)
  under = slip.under(year)
  @paid_on == slip.paid_on
    and @mistake.over.cents() == over
    and @mistake.under.cents() == under
    and every route: Route {
      @routes.portion(@mistake.over, route).units
          == routed(over, route, @paid_on, year, rules, claimed_on)
        and @routes.portion(@mistake.under, route).units
          == routed(under, route, @paid_on, year, rules, claimed_on)
    }
}

// The most that a slip may add to the employee's debt, in cents: nothing if it's too old, and
// otherwise what it overpaid, less what can be reversed and the net pay that it left out.
pub spec fn most_repayable(slip: Slip, rules: Tables, claimed_on: Date) -> Int {
  year = rules.year_of(slip.paid_on) else return 0
  if not tables.is_within(rules.claim_months, slip.paid_on, claimed_on) { return 0 }

  is_refundable = tables.is_within(rules.pension_refund_months, slip.paid_on, claimed_on)
  slip.overpaid()
    - slip.under(year).net
    - (if claimed_on <= year.open_until { slip.over(year).tax } else { 0 })
    - (if is_refundable { slip.over(year).pension } else { 0 })
}

pub spec fn can_be_examined(slip: Slip, rules: Tables) -> Bool {
  rules.year_of(slip.paid_on) is some(year)
    and slip.is_explained(year, rules.tolerance)
    and not slip.is_too_large()
}

pub fn examine(slip: Slip, rules: Tables, claimed_on: Date) -> Finding
    fails SlipError | money.TooLarge {
  claim succeeds == can_be_examined(slip, rules)
  claim if succeeds { result.mistake.over.gross().units == slip.overpaid() }
  claim if succeeds { result.mistake.under.gross().units == slip.underpaid() }
  claim if succeeds and not tables.is_within(rules.claim_months, slip.paid_on, claimed_on) {
    every route in [result.routes.net, result.routes.tax, result.routes.pension] {
      route.standing == :too_old
    }
  }

  claim if succeeds { result.is_about(slip, rules, claimed_on) }
  claim if succeeds {
    credit_routes = result.credit_routes(rules, claimed_on)
    every route: Route {
      result.surplus(credit_routes, route) == surplus(slip, route, rules, claimed_on)
    }
  }

  claim if succeeds {
    credit_routes = result.credit_routes(rules, claimed_on)
    result.surplus(credit_routes, Route { party: :employee, standing: :claimable })
      <= most_repayable(slip, rules, claimed_on)
  }

  year = rules.year_of(slip.paid_on) else fail SlipError.no_tax_year(slip.paid_on)
  age = Age(slip.paid_on, year, rules, claimed_on)
  Finding {
    paid_on: slip.paid_on,
    mistake: slip.rework(year, rules.tolerance),
    routes: routes_for(age, rules.closed_tax_basis, rules.closed_pension_basis),
  }
}

// A credit never expires, so it takes the routes that its slip would have if it were in time.
pub fn Finding.credit_routes(self, rules: Tables, claimed_on: Date) -> Routes fails SlipError {
  // Most slips have no credit, and this spares them a second search for their year.
  if @mistake.credit().gross() == 0 { return @routes }

  year = rules.year_of(@paid_on) else fail SlipError.no_tax_year(@paid_on)
  age = Age { ..Age(@paid_on, year, rules, claimed_on), is_in_time: true }
  routes_for(age, rules.closed_tax_basis, rules.closed_pension_basis)
}

// Returns how much of the underpayment takes this route, when its credit takes `credit_routes`.
pub fn Finding.underpaid(self, credit_routes: Routes, route: Route) -> Amount {
  credit = @mistake.credit()
  canceled = @routes.portion(@mistake.under, route) - @routes.portion(credit, route)
  canceled + credit_routes.portion(credit, route)
}

// Returns how much of `split` takes this route.
pub fn Routes.portion(self, split: Split, route: Route) -> Amount {
  net: Amount = if @net == route { split.net } else { 0 }
  tax: Amount = if @tax == route { split.tax } else { 0 }
  pension: Amount = if @pension == route { split.pension } else { 0 }
  net + tax + pension
}

type Age { is_in_time: Bool, is_tax_year_open: Bool, is_pension_refundable: Bool }

fn Age.new(paid_on: Date, year: TaxYear, rules: Tables, claimed_on: Date) -> Age {
  Age {
    is_in_time: tables.is_within(rules.claim_months, paid_on, claimed_on),
    is_tax_year_open: claimed_on <= year.open_until,
    is_pension_refundable: tables.is_within(rules.pension_refund_months, paid_on, claimed_on),
  }
}

fn routes_for(age: Age, tax_basis: Basis, pension_basis: Basis) -> Routes {
  // Nothing that's too old is claimed from anyone.
  claim age.is_in_time
    or every route in [result.net, result.tax, result.pension] { route.standing == :too_old }

  // The employee is asked for tax or pension only if it can't be reversed and the tables say so.
  claim if result.tax.party == :employee { not age.is_tax_year_open and tax_basis == :gross }
  claim if result.pension.party == :employee {
    not age.is_pension_refundable and pension_basis == :gross
  }

  Routes {
    net: Route { party: :employee, standing: if age.is_in_time { :claimable } else { :too_old } },
    tax: withheld_route(:tax_office, age.is_in_time, age.is_tax_year_open, tax_basis),
    pension: withheld_route(
      :pension_fund, age.is_in_time, age.is_pension_refundable, pension_basis,
    ),
  }
}

// The employee keeps pay that's too old to claim, so what was withheld from it isn't reversed.
table withheld_route(holder: Party, is_in_time: Bool, is_open: Bool, basis: Basis) -> Route {
  _ | false | _     | _      => Route { party: holder, standing: :too_old }
  _ | true  | true  | _      => Route { party: holder, standing: :claimable }
  _ | true  | false | :net   => Route { party: holder, standing: :closed }
  _ | true  | false | :gross => Route { party: :employee, standing: :claimable }
}
