// Reads the statements of drawn cases, and compares them with the model in drawn_case_model.tests.
import ./drawn_case_inputs { Permitted, Step, Steps, Wages, kinds }
import ./drawn_case_model { Payday, played }
import ./money { Amount }
import ./samples { cents }
import ./statement

// The words after `label`, on each line of the statement that starts with it.
fn rows_of(text: Str, label: Str) -> List<List<Text>> {
  text.lines().filter_map(line => line.strip_prefix(label)).map(rest => words_of(rest))
}

fn words_of(text: Str) -> List<Text> { text.words().map(word => "{word}") }

fn with_total(amounts: [Int]) -> List<Text> {
  ([amounts.sum()] + amounts).map(amount => "{cents(amount)}")
}

fn expect_paydays(text: Str, paydays: [Payday]) {
  lines = text.lines().filter(line => line.starts_with("2027-"))
  expect lines.size == paydays.size
  for at, payday in paydays {
    (figures, displaced) = lines[at].cut_text("displaces ")
    expect words_of(figures).join(" ")
      == "{payday.on} {cents(payday.recovery)} {Amount.units(payday.take_home)}"
    for kind, amount in payday.given_up {
      expect (displaced else "").contains("{cents(amount)} of {kinds[kind]}") == (amount > 0)
    }
  }
}

const warning_start = "The employee keeps "

test "a statement shows the model's balances and deductions" (
  permitted: Permitted,
  wages: Wages,
  steps: Steps,
) {
  (case, model) = played(permitted, wages, steps)
  written = statement.write(case.work_out())
  (text, _) = written.cut_text(warning_start)
  expect rows_of(text, "Recovered, with the offset") == [with_total(model.recovered)]
  expect rows_of(text, "Written off") == [with_total(model.written_off)]
  expect rows_of(text, "Outstanding") == [with_total(model.owed)]

  (paydays, dues) = text.cut_text("Due on")
  due_lines = (dues else "").lines().filter(line => line.contains("-"))
  expect due_lines.map(line => words_of(line).join(" "))
    == model.dues(wages).map(due => "{due.on} {due.amount}")

  (past, future) = paydays.cut_text("Planned for")
  expect_paydays(past, model.history)
  expect_paydays(future else "", model.plan(wages))

  expect text.contains("disputed") == (model.disputed > 0)
  if model.disputed > 0 {
    expect text.ends_with("{cents(model.disputed)} is disputed, and is held back until a ruling.\n")
    expect not text.contains("nothing") and not text.contains("clear")
  }
}

test "a statement warns just while tax or pension is claimed on pay that the employee was let keep" (
  permitted: Permitted,
  wages: Wages,
  steps: Steps,
) {
  // Drawn steps seldom settle all that the tax office or the fund owes.
  opening: List<Step> = [
    :dispute(40),
    :receive(:tax_office, each(0, 38)),
    :write_off(:pension_fund, each(0, 10)),
  ]
  (case, model) = played(permitted, wages, opening + steps)
  text = statement.write(case.work_out())
  (_, warning) = text.cut_text(warning_start)
  kept = model.written_off[0]
  if kept > 0 and model.owed[1] + model.owed[2] > 0 {
    expect warning
      == "{cents(kept)} of the claim. Check that its tax and pension can still be reversed.\n"
  } else {
    expect warning is none
  }
}
