// Tracks how much of an overpayment is recovered, written off and outstanding.
pub module

import ./assessment { Account, Assessment }
import ./findings { Party }
import ./money { Amount, Money }

// What was offset counts as recovered.
pub data Balance { recovered: Money, written_off: Money, outstanding: Money }

pub spec fn Balance.total(self) -> Amount { @recovered + @written_off + @outstanding }

pub type Ledger {
  pub readonly overpaid: Money,
  pub readonly employee: Balance,
  pub readonly tax_office: Balance,
  pub readonly pension_fund: Balance,
}
  claim @overpaid == [@employee, @tax_office, @pension_fund].sum(balance => {
    balance.recovered + balance.written_off + balance.outstanding
  })

// An attempt to recover or write off more than a party owes.
pub data NotOwed { amount: Money, outstanding: Money }

pub NotOwed is Shown {
  fn text(self) -> Text {
    "{@amount} is more than the {@outstanding} that's outstanding"
  }
}

// What's too old or closed is written off from the start.
pub fn Ledger.new(assessed: Assessment) -> Ledger {
  claim result.overpaid == assessed.overpaid
  claim every party: Party {
    account = assessed.account(party)
    balance = result.balance(party)
    balance.outstanding == account.claimable
      and balance.recovered == account.offset
      and balance.written_off == account.too_old + account.closed
  }

  Ledger {
    overpaid: assessed.overpaid,
    employee: opening_balance(assessed.employee),
    tax_office: opening_balance(assessed.tax_office),
    pension_fund: opening_balance(assessed.pension_fund),
  }
}

fn opening_balance(account: Account) -> Balance {
  Balance {
    recovered: account.offset,
    written_off: account.too_old + account.closed,
    outstanding: account.claimable,
  }
}

pub fn Ledger.balance(self, party: Party) -> Balance {
  match party {
    :employee => @employee
    :tax_office => @tax_office
    :pension_fund => @pension_fund
  }
}

// The three parties' balances together.
pub fn Ledger.overall(self) -> Balance {
  claim result.recovered + result.written_off + result.outstanding == @overpaid
  claim result.recovered == [@employee, @tax_office, @pension_fund].sum(each => each.recovered)
  claim result.outstanding == [@employee, @tax_office, @pension_fund].sum(each => each.outstanding)

  Balance {
    recovered: @employee.recovered + @tax_office.recovered + @pension_fund.recovered,
    written_off: @employee.written_off + @tax_office.written_off + @pension_fund.written_off,
    outstanding: @employee.outstanding + @tax_office.outstanding + @pension_fund.outstanding,
  }
}

pub type Settlement = recovered | written_off

// Whether this is `before`, with `amount` moved out of what that party alone has outstanding.
pub spec fn Ledger.is_settlement_of(
  self,
  before: Ledger,
  party: Party,
  how: Settlement,
  amount: Money,
) -> Bool {
  every each: Party {
    was = before.balance(each)
    now = @balance(each)
    moved: Money = if each == party { amount } else { 0 }
    now.outstanding == was.outstanding - moved
      and now.recovered == was.recovered + (if how == :recovered { moved } else { 0 })
      and now.written_off == was.written_off + (if how == :written_off { moved } else { 0 })
  }
}

pub fn Ledger.settle(edit self, party: Party, how: Settlement, amount: Money) fails NotOwed {
  spec before = (old self).balance(party)

  claim fails == (amount > before.outstanding)
  claim if fails { self == old self }
  claim @overpaid == old @overpaid
  claim if succeeds { @is_settlement_of(old self, party, how, amount) }

  edit balance = match party {
    :employee => @employee
    :tax_office => @tax_office
    :pension_fund => @pension_fund
  }

  if amount > balance.outstanding { fail NotOwed { amount, outstanding: balance.outstanding } }
  balance.outstanding -= amount
  match how {
    :recovered => balance.recovered += amount
    :written_off => balance.written_off += amount
  }
}
