// Events and pay days as a case file spells them, so that the tests read their names too. An amount
// may be negative, and an argument that's none is left out.
import json
import ./money { Amount }

// An entry of `future_pay`, or a notice's `final_pay`.
pub fn pay_day(on: Str, net: Amount = 2480, deductions: Str? = none) -> Text {
  object([quoted("on", on), number("net", net), nested("deductions", deductions)])
}

pub fn paid(on: Str, recovered: Amount, net: Amount = 2480, deductions: Str? = none) -> Text {
  object([
    quoted("type", "pay"),
    quoted("on", on),
    number("net", net),
    nested("deductions", deductions),
    number("recovered", recovered),
  ])
}

pub fn received(amount: Amount, party: Str = "employee") -> Text {
  object([quoted("type", "received"), quoted("party", party), number("amount", amount)])
}

pub fn written_off(amount: Amount) -> Text {
  object([quoted("type", "written_off"), quoted("party", "employee"), number("amount", amount)])
}

pub fn leaving(last_day: Str, final_pay: Str? = none) -> Text {
  object([quoted("type", "leaving"), quoted("last_day", last_day), nested("final_pay", final_pay)])
}

pub fn agreement(
  from: Str,
  installment: Amount,
  until: Str? = none,
  sweep: Amount? = none,
) -> Text {
  object([
    quoted("type", "agreement"),
    quoted("from", from),
    number("installment", installment),
    quoted("until", until),
    number("sweep", sweep),
  ])
}

pub fn dispute(amount: Amount) -> Text {
  object([quoted("type", "dispute"), number("amount", amount)])
}

pub fn ruling(waived: Amount? = none, released: Amount? = none, on: Str? = none) -> Text {
  object([
    quoted("type", "ruling"),
    number("waived", waived),
    number("released", released),
    quoted("on", on),
  ])
}

pub fn plan(first_due: Str, installment: Amount) -> Text {
  object([
    quoted("type", "repayment_plan"),
    quoted("first_due", first_due),
    number("installment", installment),
  ])
}

fn object(members: [Text?]) -> Text { "\{" + members.filter_map(member => member).join(", ") + "}" }

fn nested(name: Str, value: Str?) -> Text? { "{json.quote(name)}: {try value}" }
fn quoted(name: Str, value: Str?) -> Text? { nested(name, json.quote(try value)) }
fn number(name: Str, value: Amount?) -> Text? { nested(name, "{try value}") }
