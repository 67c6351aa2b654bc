// Writes the outcome of a case as JSON, for other programs.
pub module

import json { Json }
import time { Date }
import ./assessment { Account }
import ./case_file { Outcome }
import ./deductions { Installment }
import ./findings { Finding, Party }
import ./ledger { Balance }
import ./money { Money }
import ./recovery { Schedule }

data Report {
  claimed_on: Date,
  overpaid: Money,
  underpaid: Money,
  findings: List<Finding>,
  parties: List<PartyReport>,
  balance: Balance,
  history: List<Installment>,
  schedule: Schedule,
}

data PartyReport { party: Party, account: Account, balance: Balance }

Report is Json

// Whether the report has the outcome's own figures, with each party's under its own name.
spec fn Report.shows(self, outcome: Outcome) -> Bool {
  assessed = outcome.assessment
  books = outcome.recovery.ledger
  @claimed_on == assessed.claimed_on
    and @overpaid == assessed.overpaid
    and @underpaid == assessed.underpaid
    and @findings == assessed.findings
    and @parties == [
      PartyReport { party: :employee, account: assessed.employee, balance: books.employee },
      PartyReport { party: :tax_office, account: assessed.tax_office, balance: books.tax_office },
      PartyReport {
        party: :pension_fund,
        account: assessed.pension_fund,
        balance: books.pension_fund,
      },
    ]
    and @balance == books.overall()
    and @history == outcome.recovery.history
    and @schedule == outcome.schedule
}

// Whether the overall balance adds up to the overpayment, and so do the parties'.
spec fn Report.adds_up(self) -> Bool {
  @overpaid == @balance.total() and @overpaid == @parties.sum(each => each.balance.total())
}

pub fn write(outcome: Outcome) -> Text {
  claim any report: Report { json.means(result, report) and report.shows(outcome) }

  // `Case.work_out` claims this condition of every outcome that it returns.
  claim if outcome.recovery.ledger.overpaid == outcome.assessment.overpaid {
    any report: Report { json.means(result, report) and report.adds_up() }
  }

  assessed = outcome.assessment
  books = outcome.recovery.ledger
  report = Report {
    claimed_on: assessed.claimed_on,
    overpaid: assessed.overpaid,
    underpaid: assessed.underpaid,
    findings: assessed.findings,
    parties: Party.all.map(party => {
      PartyReport { party, account: assessed.account(party), balance: books.balance(party) }
    }),
    balance: books.overall(),
    history: outcome.recovery.history,
    schedule: outcome.schedule,
  }

  json.pretty(json.encode(report)) + "\n"
}
