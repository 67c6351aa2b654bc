// Writes the outcome of a case as a statement, for payroll and the employee to read.
pub module

import unicode { Align }
import ./assessment { Assessment }
import ./case_file { Outcome }
import ./deductions { Installment }
import ./findings { Finding, Party, Route, Routes }
import ./ledger { Ledger }
import ./money { Amount }
import ./recovery { Schedule }
import ./repayment { Due }
import ./slips { Split }

pub fn write(outcome: Outcome) -> Text {
  assessed = outcome.assessment
  if assessed.findings.is_empty() { return "No slip was overpaid or underpaid.\n" }

  var sections: List<Text> = [
    "Claim of {assessed.claimed_on}: {shown(assessed.overpaid)} overpaid, {shown(assessed.underpaid)} underpaid (gross)\n",
    slips_section(assessed.findings),
    assessment_section(assessed),
    ledger_section(outcome.recovery.ledger),
  ]
  if not outcome.recovery.history.is_empty() {
    sections.push(pay_section("Deducted on", outcome.recovery.history))
  }

  if not outcome.schedule.installments.is_empty() {
    sections.push(pay_section("Planned for", outcome.schedule.installments))
  }

  if not outcome.schedule.dues.is_empty() { sections.push(dues_section(outcome.schedule.dues)) }
  sections.push(
    conclusion(outcome.schedule, assessed) + warnings(assessed, outcome.recovery.ledger)
  )
  sections.join("\n")
}

fn shown(amount: Amount) -> Text { amount.text().with_commas() }

// A table of amounts, with a label on the left of each row and perhaps a remark on the right.
fn amounts_table(rows: [List<Text>]) -> Text {
  unicode.format_table(rows, [Align.left, :right, :right, :right, :right, :left])
}

fn slips_section(found: [Finding]) -> Text {
  var rows: List<List<Text>> = [["Slip", "Gross", "Net", "Tax", "Pension"]]
  for finding in found {
    mistake = finding.mistake
    if mistake.over.gross() > 0 { rows.push(slip_row(finding, "overpaid", mistake.over)) }
    if mistake.under.gross() > 0 { rows.push(slip_row(finding, "underpaid", mistake.under)) }
  }

  amounts_table(rows)
}

fn slip_row(finding: Finding, direction: Str, split: Split) -> List<Text> {
  var row: List<Text> = ["{finding.paid_on} {direction}"]
  for amount in [split.gross(), split.net, split.tax, split.pension] { row.push(shown(amount)) }
  remarks = slip_remarks(finding.routes, split)
  if not remarks.is_empty() { row.push(remarks.join(", ")) }
  row
}

fn slip_remarks(routes: Routes, split: Split) -> List<Text> {
  if routes.net.standing == :too_old { return ["past the time limit"] }

  var remarks = List<Text>()
  if split.tax > 0 and closure(routes.tax) is some(how) { remarks.push("tax {how}") }
  if split.pension > 0 and closure(routes.pension) is some(how) { remarks.push("pension {how}") }
  remarks
}

fn closure(route: Route) -> Text? {
  if route.party == :employee { return "closed (gross basis)" }
  if route.standing == :closed { "closed" } else { none }
}

fn party_heading(title: Str) -> List<Text> {
  [title, "Total", "Employee", "Tax office", "Pension fund"]
}

fn party_row(label: Str, amount_of: fn(Party) -> Amount) -> List<Text> {
  amounts = Party.all.map(party => amount_of(party))
  var row: List<Text> = [label, shown(amounts.sum())]
  for amount in amounts { row.push(shown(amount)) }
  row
}

fn assessment_section(assessed: Assessment) -> Text {
  amounts_table([
    party_heading("Assessment"),
    party_row("Overpaid", party => assessed.account(party).overpaid()),
    party_row("- offset by underpayments", party => assessed.account(party).offset),
    party_row("- too old to claim", party => assessed.account(party).too_old),
    party_row("- closed to reversal", party => assessed.account(party).closed),
    party_row("= claimed", party => assessed.account(party).claimable),
  ])
}

fn ledger_section(books: Ledger) -> Text {
  amounts_table([
    party_heading("So far"),
    party_row("Recovered, with the offset", party => books.balance(party).recovered),
    party_row("Written off", party => books.balance(party).written_off),
    party_row("Outstanding", party => books.balance(party).outstanding),
  ])
}

fn pay_section(title: Str, installments: [Installment]) -> Text {
  var rows: List<List<Text>> = [[title, "Recovery", "Take-home"]]
  for taken in installments {
    var row: List<Text> = ["{taken.on}", shown(taken.recovery), shown(taken.take_home)]
    waiting = taken.displaced.map(part => "{shown(part.amount)} of {part.kind}")
    if not waiting.is_empty() { row.push("displaces " + waiting.join(", ")) }
    rows.push(row)
  }

  unicode.format_table(rows, [Align.left, :right, :right, :left])
}

fn dues_section(dues: [Due]) -> Text {
  var rows: List<List<Text>> = [["Due on", "Amount"]]
  for due in dues { rows.push(["{due.on}", shown(due.amount)]) }
  amounts_table(rows)
}

table party_name(party: Party) -> Str {
  :employee     => "the employee"
  :tax_office   => "the tax office"
  :pension_fund => "the pension fund"
}

fn conclusion(schedule: Schedule, assessed: Assessment) -> Text {
  remainder = shown(schedule.remainder)
  var text: Text = match schedule.next_step {
    :nothing if schedule.installments.is_empty() => "The employee owes nothing.\n"
    :nothing => "These deductions clear what the employee owes.\n"
    :await_more_pay => "{remainder} is left to recover from pay that isn't forecast yet.\n"
    :collect => "{remainder} is left after the leaver's last pay. Collect it as it falls due.\n"
    :invoice => "{remainder} is left after the leaver's last pay. Invoice it.\n"
    :write_off => "{remainder} is left after the leaver's last pay. It's small, so write it off.\n"
    :await_ruling if schedule.installments.is_empty() => "Only what's disputed is left.\n"
    :await_ruling => "After these deductions, only what's disputed is left.\n"
  }

  if schedule.disputed > 0 {
    further = if schedule.remainder > 0 { "A further " } else { "" }
    text.add("{further}{shown(schedule.disputed)} is disputed, and is held back until a ruling.\n")
  }

  for party in Party.all {
    arrears = assessed.account(party).arrears
    if arrears > 0 {
      text.add("The employer owes {party_name(party)} {shown(arrears)} in arrears.\n")
    }
  }

  text
}

// What the figures can't settle, and payroll has to check.
fn warnings(assessed: Assessment, books: Ledger) -> Text {
  var text = ""

  // Pay that's too old offsets no other slip, though it may have been paid to put one right.
  if assessed.employee.arrears > 0 and assessed.employee.too_old > 0 {
    text.add("Before paying arrears, check that no slip already put another right.\n")
  }

  // What was written off from the start was never part of the claim.
  kept = books.employee.written_off - Ledger.new(assessed).employee.written_off
  if kept > 0 and (books.tax_office.outstanding > 0 or books.pension_fund.outstanding > 0) {
    text.add("The employee keeps {shown(kept)} of the claim. ")
    text.add("Check that its tax and pension can still be reversed.\n")
  }

  text
}
