// Writes the outcome of a case as JSON, for other programs.
pub module

import json { Json }
import time { Date }
import ./assessment { Account }
import ./case_file { Outcome }
import ./deductions { Installment }
import ./findings { Finding, Party }
import ./ledger { Balance }
import ./money { Money }
import ./recovery { Schedule }

data Report {
  claimed_on: Date,
  overpaid: Money,
  underpaid: Money,
  findings: List<Finding>,
  parties: List<PartyReport>,
  balance: Balance,
  history: List<Installment>,
  schedule: Schedule,
}

data PartyReport { party: Party, account: Account, balance: Balance }

Report is Json

pub fn write(outcome: Outcome) -> Text {
  assessed = outcome.assessment
  books = outcome.recovery.ledger
  report = Report {
    claimed_on: assessed.claimed_on,
    overpaid: assessed.overpaid,
    underpaid: assessed.underpaid,
    findings: assessed.findings,
    parties: Party.all.map(party => {
      PartyReport { party, account: assessed.account(party), balance: books.balance(party) }
    }),
    balance: books.overall(),
    history: outcome.recovery.history,
    schedule: outcome.schedule,
  }

  json.pretty(json.encode(report)) + "\n"
}
