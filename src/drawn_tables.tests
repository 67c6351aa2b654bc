// Compares the assessment with a slow, plain model, on drawn bands, dates, limits and tolerances.
// The model counts in cents, and shares none of the library's code.
import time { Date }
import ./assessment { Account, AssessmentError }
import ./findings { Party, Standing }
import ./money { Money, Rate }
import ./samples { cents }
import ./slips { Line, Slip, SlipError, Split, Treatment }
import ./tables { Band, Bands, Basis, Tables, TaxYear }

// There are few dates, so that slips often fall on a limit's last day or the one after it. They run
// from November 2027, over a new year and a leap day.
type Month = Int where 0 <= it <= 7
type DayOfMonth = Int where 27 <= it <= 31
type When { month: Month, day: DayOfMonth }

const month_lengths = [30, 31, 31, 29, 31, 30, 31, 30]

// Returns a month and a day that exists in it. Tuples compare in date order.
fn When.place(self) -> (Int, Int) { (@month, min(@day, month_lengths[@month])) }

fn date_at(place: (Int, Int)) -> Date {
  (month, day) = place
  Date.of(2027 + (month + 10) / 12, (month + 10) % 12 + 1, day) else panic("it's in the month")
}

fn is_in_limit(months: Int, since: (Int, Int), today: (Int, Int)) -> Bool {
  today <= (since.0 + months, since.1)
}

// Each step starts a band, some cents above the one before it.
type Step { rise: Small, rate: PerMille }
type Small = Int where 0 <= it <= 60
type PerMille = Int where 0 <= it <= 1000
type Steps = List<Step> where it.size <= 4

fn bands_of(steps: [Step]) -> Bands {
  var bands = List<Band>(), above = -1
  for step in steps {
    above += step.rise + 1
    bands.push(Band { above: cents(above), percent: Rate.units(step.rate * 1000) })
  }

  bands
}

// Charges each cent at the rate of the highest band that starts below it.
fn charge_by_cent(steps: [Step], pay: Int) -> Int {
  bands = bands_of(steps)
  var millionths = 0
  for cent in 1..=pay {
    if bands.last_where(band => band.above.units < cent) is some(band) {
      millionths += band.percent.units
    }
  }

  (millionths + 500_000) / 1_000_000
}

// A "year" is two months long, and the last two months have none.
type Year { open_until: When, tax: Steps, pension: Steps }

type Law {
  years: (Year, Year, Year),
  claim_months: Month,
  refund_months: Month,
  tax_basis: Basis,
  pension_basis: Basis,
  tolerance: Tolerance,
}

type Tolerance = Int where 0 <= it <= 6
type Drift = Int where -4 <= it <= 4

// A year that closes before it ends would be refused, so it stays open until its last day.
fn Law.year_list(self) -> List<Year> {
  var years: List<Year> = [@years.0, @years.1, @years.2]
  for at, edit year in years {
    end = When { month: 2 * at + 1, day: 31 }
    if year.open_until.place() < end.place() { year.open_until = end }
  }

  years
}

fn Law.as_tables(self) -> Tables {
  var tax_years = List<TaxYear>()
  for at, year in @year_list() {
    tax_years.push(TaxYear {
      from: date_at((2 * at, 27)),
      to: date_at((2 * at + 1, month_lengths[2 * at + 1])),
      open_until: date_at(year.open_until.place()),
      tax: bands_of(year.tax),
      pension: bands_of(year.pension),
    })
  }

  Tables {
    tax_years,
    claim_months: @claim_months,
    pension_refund_months: @refund_months,
    closed_tax_basis: @tax_basis,
    closed_pension_basis: @pension_basis,
    tolerance: cents(@tolerance),
  }
}

type Item { paid: Small, correct: Small, treatment: Treatment }
type Items = List<Item> where it.size <= 4

// The drifts are how far payroll was from the bands.
type Payday { when: When, items: Items, tax_drift: Drift, pension_drift: Drift }
type Paydays = List<Payday> where it.size <= 12

type Payment { gross: Int, tax: Int, pension: Int }

fn run_payroll(year: Year, items: [Item], amount_of: fn(Item) -> Int) -> Payment {
  pensionable = items.filter(item => item.treatment == :ordinary).sum(amount_of)
  pension = charge_by_cent(year.pension, pensionable)
  taxed = items.filter(item => item.treatment != :tax_free).sum(amount_of) - pension
  Payment { gross: items.sum(amount_of), tax: charge_by_cent(year.tax, taxed), pension }
}

// Hands out the gross between two payments a cent at a time: to the fund, the tax office, and then
// the employee.
fn difference(low: Payment, high: Payment) -> Split {
  var net = 0, tax = 0, pension = 0
  for _ in low.gross..high.gross {
    if low.pension + pension < high.pension {
      pension += 1
    } else if low.tax + tax < high.tax {
      tax += 1
    } else {
      net += 1
    }
  }

  Split { net: cents(net), tax: cents(tax), pension: cents(pension) }
}

type Entry { party: Party, standing: Standing, over: Int, under: Int }

fn Entry.new(party: Party, standing: Standing, over: Money, under: Money) -> Entry {
  Entry { party, standing, over: over.units, under: under.units }
}

fn withheld_entry(holder: Party, is_open: Bool, basis: Basis, over: Money, under: Money) -> Entry {
  if is_open { return Entry(holder, :claimable, over, under) }
  match basis {
    :net => Entry(holder, :closed, over, under)
    :gross => Entry(:employee, :claimable, over, under)
  }
}

fn Law.entries(
  self,
  year: Year,
  place: (Int, Int),
  today: (Int, Int),
  over: Split,
  under: Split,
) -> List<Entry> {
  is_refundable = is_in_limit(@refund_months, place, today)
  var entries: List<Entry> = [
    Entry(:employee, :claimable, over.net, under.net),
    withheld_entry(:tax_office, today <= year.open_until.place(), @tax_basis, over.tax, under.tax),
    withheld_entry(:pension_fund, is_refundable, @pension_basis, over.pension, under.pension),
  ]
  if is_in_limit(@claim_months, place, today) { return entries }

  // Each overpayment becomes too old, and takes along as much of the underpayment as it cancels.
  for at, party in [Party.employee, :tax_office, :pension_fund] {
    expired = replace(edit entries[at].over, 0)
    canceled = min(expired, entries[at].under)
    entries[at].under -= canceled
    entries.push(Entry { party, standing: :too_old, over: expired, under: canceled })
  }

  entries
}

// Each cent that was underpaid cancels one of its own standing, or else a claimable one.
fn account_of(party: Party, entries: [Entry]) -> Account {
  own = entries.filter(entry => entry.party == party)
  var left = Map<Standing, Int>(), offset = 0, arrears = 0
  for standing in Standing.all {
    left[standing] = own.filter(entry => entry.standing == standing).sum(entry => entry.over)
  }

  for entry in own {
    for _ in 0..entry.under {
      from = if left[entry.standing] > 0 { entry.standing } else { Standing.claimable }
      if left[from] == 0 {
        arrears += 1
      } else {
        left[from] = left[from] - 1
        offset += 1
      }
    }
  }

  Account {
    offset: cents(offset),
    too_old: cents(left[:too_old]),
    closed: cents(left[:closed]),
    claimable: cents(left[:claimable]),
    arrears: cents(arrears),
  }
}

// A slip that has to be refused is tried and then left out, so that the others are still compared.
test "an assessment matches a plain model, whatever the tables" (
  law: Law,
  paydays: Paydays,
  claim_day: When,
) {
  rules = law.as_tables()
  today = When { ..claim_day, month: 7 - claim_day.month / 2 }.place()
  claimed_on = date_at(today)
  var given = List<Slip>(), rows = List<(Date, Split, Split)>(), entries = List<Entry>()
  for payday in paydays {
    place = payday.when.place()
    known_year = law.year_list().get(place.0 / 2)
    year = known_year else law.years.0
    expected = run_payroll(year, payday.items, item => item.paid)
    paid = Payment {
      gross: expected.gross,
      tax: max(expected.tax + payday.tax_drift, 0),
      pension: max(expected.pension + payday.pension_drift, 0),
    }

    slip = Slip {
      paid_on: date_at(place),
      lines: payday.items.map(item => Line {
        name: "pay",
        paid: cents(item.paid),
        correct: cents(item.correct),
        treatment: item.treatment,
      }),
      tax: cents(paid.tax),
      pension: cents(paid.pension),
    }

    tried = given + [slip]
    if place > today {
      expect assessment.assess(tried, rules, claimed_on) fails AssessmentError.future_slip(_)
    } else if given.any(earlier => earlier.paid_on == slip.paid_on) {
      expect assessment.assess(tried, rules, claimed_on) fails AssessmentError.repeated_slip(_)
    } else if payday.items.all(item => item.paid == item.correct) {
      given.push(slip)
    } else if known_year is none {
      expect assessment.assess(tried, rules, claimed_on) fails SlipError.no_tax_year(_)
    } else if (paid.pension - expected.pension).abs() > law.tolerance {
      expect assessment.assess(tried, rules, claimed_on) fails SlipError.pension_differs(_, _, _)
    } else if (paid.tax - expected.tax).abs() > law.tolerance {
      expect assessment.assess(tried, rules, claimed_on) fails SlipError.tax_differs(_, _, _)
    } else {
      paid_and_due = run_payroll(year, payday.items, item => min(item.paid, item.correct))
      over = difference(paid_and_due, paid)
      under = difference(paid_and_due, run_payroll(year, payday.items, item => item.correct))
      given.push(slip)
      rows.push((slip.paid_on, over, under))
      entries.append(law.entries(year, place, today, over, under))
    }
  }

  assessed = assessment.assess(given, rules, claimed_on)
  expect assessed.findings.map(found => (found.paid_on, found.mistake.over, found.mistake.under))
    == rows.sorted_by(row => row.0)
  expect assessed.employee == account_of(:employee, entries)
  expect assessed.tax_office == account_of(:tax_office, entries)
  expect assessed.pension_fund == account_of(:pension_fund, entries)
}
