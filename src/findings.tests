import ./samples { day, overpaid_slip, sample_tables }

fn routes_on(claimed_on: Str, rules: Tables = sample_tables()) -> Routes {
  examine(overpaid_slip("2025-11-30"), rules, day(claimed_on)).routes
}

const from_employee = Route { party: :employee, standing: :claimable }

test "tax is reversed until the year closes" {
  expect routes_on("2026-03-31").tax == Route { party: :tax_office, standing: :claimable }
  expect routes_on("2026-04-01").tax == Route { party: :tax_office, standing: :closed }
}

test "a contribution is refunded until the fund's limit" {
  expect routes_on("2026-05-30").pension == Route { party: :pension_fund, standing: :claimable }
  expect routes_on("2026-05-31").pension == Route { party: :pension_fund, standing: :closed }
}

test "net pay is claimed until it's too old" {
  expect routes_on("2027-11-30").net == from_employee
  expect routes_on("2027-12-01").net == Route { party: :employee, standing: :too_old }
}

test "on a gross basis the employee repays what is closed, until that's too old as well" {
  gross_tax = Tables { ..sample_tables(), closed_tax_basis: :gross }
  expect routes_on("2026-03-31", gross_tax).tax.party == :tax_office
  expect routes_on("2026-06-01", gross_tax).tax == from_employee
  expect routes_on("2026-06-01", gross_tax).pension.standing == :closed
  expect routes_on("2027-12-01", gross_tax).tax == Route { party: :tax_office, standing: :too_old }

  gross_pension = Tables { ..sample_tables(), closed_pension_basis: :gross }
  expect routes_on("2026-06-01", gross_pension).pension == from_employee
  expect routes_on("2026-06-01", gross_pension).tax.standing == :closed
}

test "tax on pay that's too old stays paid, even in an open year" {
  short_limit = Tables { ..sample_tables(), claim_months: 1 }
  expect routes_on("2026-01-31", short_limit).tax.standing == :too_old
}

test "a slip outside every tax year is refused" {
  expect examine(
    overpaid_slip("2023-12-31"),
    sample_tables(),
    day("2026-01-01"),
  ) fails SlipError.no_tax_year(_)
}
