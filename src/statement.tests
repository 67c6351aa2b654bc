import time { Date }
import ./case_file { Case, Settled }
import ./money { Money }
import ./sample_cases { five_slip_case }
import ./sample_events { dispute, leaving, paid, pay_day, plan, received, ruling }
import ./samples { allowance_json, day, overpaid_slip, salary, underpaid_slip }
import ./slips { Line, Slip }

// The example before any event, with these slips in place of its own.
fn example_with_slips(take given: List<Slip>) -> Case {
  Case { ..Case.parse(allowance_json), slips: given, events: [] }
}

test "a statement with every section" {
  case = five_slip_case(
    [
      paid("2027-01-28", 248, deductions: `{"savings": 450}`),
      dispute(100),
      ruling(waived: 40, on: "2027-02-10"),
      leaving("2027-02-28", pay_day("2027-02-28", 1900, `{}`)),
      plan("2027-03-31", 150),
      received(190, "tax_office"),
    ],
    `{"on": "2027-01-28", "net": 2480, "times": 12, "deductions": {"savings": 450}}`,
  )
  expect write(case.work_out()) == """
    Claim of 2027-01-10: 1,000.00 overpaid, 0.00 underpaid (gross)

    Slip                  Gross     Net    Tax  Pension
    2026-08-28 overpaid  200.00  152.00  38.00    10.00
    2026-09-28 overpaid  200.00  152.00  38.00    10.00
    2026-10-28 overpaid  200.00  152.00  38.00    10.00
    2026-11-28 overpaid  200.00  152.00  38.00    10.00
    2026-12-28 overpaid  200.00  152.00  38.00    10.00

    Assessment                    Total  Employee  Tax office  Pension fund
    Overpaid                   1,000.00    760.00      190.00         50.00
    - offset by underpayments      0.00      0.00        0.00          0.00
    - too old to claim             0.00      0.00        0.00          0.00
    - closed to reversal           0.00      0.00        0.00          0.00
    = claimed                  1,000.00    760.00      190.00         50.00

    So far                       Total  Employee  Tax office  Pension fund
    Recovered, with the offset  438.00    248.00      190.00          0.00
    Written off                  40.00     40.00        0.00          0.00
    Outstanding                 522.00    472.00        0.00         50.00

    Deducted on  Recovery  Take-home
    2027-01-28     248.00   1,800.00  displaces 18.00 of savings

    Planned for  Recovery  Take-home
    2027-02-28     100.00   1,800.00

    Due on      Amount
    2027-03-31  150.00
    2027-04-30  150.00
    2027-05-31   12.00

    312.00 is left after the leaver's last pay. Collect it as it falls due.
    A further 60.00 is disputed, and is held back until a ruling.
    The employee keeps 40.00 of the claim. Check that its tax and pension can still be reversed.

    """
}

test "a case with no mistakes says so" {
  expect write(example_with_slips([]).work_out()) == "No slip was overpaid or underpaid.\n"
}

test "arrears are listed for each party" {
  expect write(example_with_slips([underpaid_slip("2026-12-31", 100)]).work_out()).ends_with("""
    The employee owes nothing.
    The employer owes the employee 76.00 in arrears.
    The employer owes the tax office 19.00 in arrears.
    The employer owes the pension fund 5.00 in arrears.

    """)
}

test "arrears aren't shown as part of the overpayment" {
  given = [
    overpaid_slip("2024-12-31"),
    overpaid_slip("2026-11-30"),
    underpaid_slip("2026-12-31", 300),
  ]
  case = Case { ..example_with_slips(given), tables: samples.sample_tables() }
  expect write(case.work_out()).contains("""
    Assessment                  Total  Employee  Tax office  Pension fund
    Overpaid                   400.00    304.00       76.00         20.00
    - offset by underpayments  200.00    152.00       38.00         10.00
    - too old to claim         200.00    152.00       38.00         10.00
    - closed to reversal         0.00      0.00        0.00          0.00
    = claimed                    0.00      0.00        0.00          0.00
    """)
}

test "the last line says what becomes of the employee's debt" {
  var case = example_with_slips([overpaid_slip("2026-12-31")])
  expect write(case.work_out()).ends_with("\nThese deductions clear what the employee owes.\n")

  case.future_pay = []
  expect write(case.work_out())
    .ends_with("\n152.00 is left to recover from pay that isn't forecast yet.\n")

  case.permitted_deductions.write_off_up_to = 152
  case.events = [:leaving(case_file.LeavingEvent { last_day: case.claimed_on, final_pay: none })]
  expect write(case.work_out())
    .ends_with("\n152.00 is left after the leaver's last pay. It's small, so write it off.\n")
}

test "tax that the employee is asked for is marked" {
  var case = example_with_slips([overpaid_slip("2025-12-31")])
  case.tables.closed_tax_basis = :gross
  expect write(case.work_out()).contains("tax closed (gross basis), pension closed\n")
}

test "a row remarks on tax or pension only if it has some" {
  car = Line { name: "car", paid: 200, correct: 0, treatment: :not_pensionable }
  taxed = Slip { paid_on: day("2025-12-30"), lines: [salary(), car], tax: 410, pension: 150 }
  small = Line { name: "bonus", paid: 200, correct: 0 }
  untaxed = Slip { paid_on: day("2025-12-31"), lines: [small], tax: 0, pension: 10 }
  expect write(example_with_slips([taxed, untaxed]).work_out()).contains("""
    2025-12-30 overpaid  200.00  160.00  40.00     0.00  tax closed
    2025-12-31 overpaid  200.00  190.00   0.00    10.00  pension closed
    """)
}

test "a cent of arrears is listed" {
  expect write(example_with_slips([underpaid_slip("2026-12-31", 0.01)]).work_out())
    .ends_with("The employee owes nothing.\nThe employer owes the employee 0.01 in arrears.\n")
}

// Each 100.00 of the salary is 76.00 net, 19.00 of tax and 5.00 of pension.
fn salary_slip(paid_on: Date, paid: Money, correct: Money = 3000) -> Slip {
  lines: List<Line> = [Line { name: "salary", paid, correct }]
  Slip { paid_on, lines, tax: money.share(paid, 19) - 200, pension: money.share(paid, 5) }
}

test "arrears that an old slip may have put right come with a warning" {
  given = [salary_slip(day("2025-11-28"), 2800), salary_slip(day("2025-12-28"), 3200)]
  expect statement_of(given).ends_with("""

    The employee owes nothing.
    The employer owes the employee 152.00 in arrears.
    The employer owes the tax office 38.00 in arrears.
    The employer owes the pension fund 10.00 in arrears.
    Before paying arrears, check that no slip already put another right.

    """)
}

const arrears_warning = "\nBefore paying arrears, check that no slip already put another right.\n"

// The slips of the first three months are past the time limit.
fn slip_day(month: Int) -> Date {
  day("2025-10-28").plus_months(month) else panic("it's in range")
}

fn statement_of(take given: List<Slip>) -> Text {
  write(Case { ..five_slip_case([]), slips: given }.work_out())
}

test "a mistake that a later slip put right never becomes arrears without a warning" (excess: i8) {
  first = each(0..5)
  second = each(first + 1..6)
  text = statement_of([
    salary_slip(slip_day(first), Amount(3000 + Int(excess))),
    salary_slip(slip_day(second), Amount(3000 - Int(excess))),
  ])
  expect text.contains("owes the employee") == text.ends_with(arrears_warning)
}

test "the warning comes just when the employee has arrears and pay that's too old" (
  excesses: [i8; 6],
) {
  var given = List<Slip>(), is_any_too_old = false, position = 0
  for month, excess in excesses {
    given.push(salary_slip(slip_day(month), Amount(3000 + Int(excess))))
    if month < 3 and excess > 0 { is_any_too_old = true } else { position += excess }
  }

  text = statement_of(given)
  expect text.ends_with(arrears_warning) == (position < 0 and is_any_too_old)
  expect text.contains("Before paying") == text.ends_with(arrears_warning)
}

test "a correction that's moved between the slips' correct pay leaves only what wasn't put right" {
  november = salary_slip(day("2025-11-28"), 2800, correct: 2800)
  december = salary_slip(day("2025-12-28"), 3200, correct: 3200)
  expect statement_of([november, december]) == "No slip was overpaid or underpaid.\n"

  // December made up only 100.00 of the 200.00.
  expect statement_of([
    salary_slip(day("2025-11-28"), 2800, correct: 2900),
    salary_slip(day("2025-12-28"), 3100, correct: 3100),
  ])
    .ends_with("""
      The employer owes the employee 76.00 in arrears.
      The employer owes the tax office 19.00 in arrears.
      The employer owes the pension fund 5.00 in arrears.

      """)
}

test "tax and pension that are claimed on waived pay come with a warning" {
  events = [dispute(760), ruling(waived: 760)]
  expect write(five_slip_case(events).work_out()).ends_with("""
    Outstanding                 240.00      0.00      190.00         50.00

    The employee owes nothing.
    The employee keeps 760.00 of the claim. Check that its tax and pension can still be reversed.

    """)
}

test "what the employee keeps of the claim leaves out pay that was too old to claim" {
  var case = Case.parse(allowance_json)
  case.events.push(:written_off(Settled { party: :employee, amount: 1200 }))
  expect write(case.work_out()).ends_with(
    "\nThe employee keeps 1,200.00 of the claim. Check that its tax and pension can still be reversed.\n"
  )

  case.events.push(:written_off(Settled { party: :pension_fund, amount: 55 }))
  expect write(case.work_out()).ends_with("\nThese deductions clear what the employee owes.\n")
}
