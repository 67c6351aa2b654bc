// The small whole case that most tests start from, and ways to look at what comes of it.
import ./case_file { Case, CaseError }
import ./deductions { Installment }
import ./money { Money }
import ./samples { overpaid_slip }
import ./slips { Slip }

pub const monthly_pay = `{"on": "2027-01-28", "net": 2480, "times": 12}`
pub const month_end_pay = `{"on": "2027-01-31", "net": 2480, "interval": "month_end", "times": 12}`

// The last months of 2026 each paid 200.00 too much, of which 152.00 reached the employee.
pub fn overpaid_months(count: Int) -> List<Slip> {
  List.filled_by(count, at => overpaid_slip("2026-{(13 - count + at).zero_pad(2)}-28"))
}

// On 10 January 2027, the employee owes 760.00, the tax office 190.00 and the fund 50.00. Until a
// change, 1,800.00 is protected, and 10% can be recovered, or 50% of a final pay.
pub fn five_slip_case(events: [Str], future_pay: Str = monthly_pay, changes: Str = "") -> Case {
  bands = `"tax": [{"above": 1000, "percent": 20}], "pension": [{"above": 0, "percent": 5}]`
  var case = Case.parse("""
    \{"claimed_on": "2027-01-10",
    "tables": \{"claim_months": 12, "pension_refund_months": 24, "tax_years": [
      \{"from": "2025-01-01", "to": "2025-12-31", "open_until": "2027-03-31", {bands}},
      \{"from": "2026-01-01", "to": "2026-12-31", "open_until": "2028-03-31", {bands}}]},
    "permitted_deductions": \{"protected": 1800, "percent": 10, "final_percent": 50,
      "recovery_priority": 2, "priorities": \{"child_support": 1, "savings": 3},
      "changes": [{changes}]},
    "slips": [], "future_pay": [{future_pay}], "events": [{events.join(", ")}]}
    """)
  case.slips = overpaid_months(5)
  case
}

pub fn summary(installments: [Installment]) -> List<Text> {
  installments.map(each => "{each.on} takes {each.recovery}, leaves {each.take_home}")
}

pub fn amounts_planned(events: [Str], future_pay: Str = monthly_pay) -> List<Money> {
  five_slip_case(events, future_pay).work_out().schedule.installments.map(each => each.recovery)
}

pub fn dues_after(events: [Str]) -> List<Text> {
  five_slip_case(events).work_out().schedule.dues.map(due => "{due.on} {due.amount}")
}

// It has to be the last event that's refused.
pub fn expect_refused(events: [Str], reason: Str) {
  expect five_slip_case(events).work_out() fails CaseError.refused_event(number, given)
    and number == events.size
    and given == reason
}
