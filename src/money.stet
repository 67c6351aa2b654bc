// Amounts of money, and percentages of them.
pub module

pub type Amount = Decimal(2)

// The ceiling applies to totals too. It's far above any payroll, and keeps all arithmetic exact.
pub const max_money: Amount = 1_000_000_000_000

pub type Money = Amount where 0 <= it <= max_money

pub type Rate = Decimal(4)
pub type Percent = Rate where 0 <= it <= 100

// The number of a Percent's units in 100%.
pub const whole_units = 1_000_000

// Some amounts add up to more than `max_money`.
pub data TooLarge {}

pub TooLarge is Shown {
  fn text(self) -> LogLine { "the amounts add up to more than 1,000,000,000,000" }
}

pub fn add(a: Money, b: Money) -> Money fails TooLarge {
  claim fails == (a + b > max_money)
  claim if succeeds { result == a + b }

  Money.of(a + b) else fail TooLarge {}
}

// Returns how far `amount` is above `level`, or zero if it isn't.
pub fn excess(amount: Money, level: Money) -> Money {
  if amount > level { amount - level } else { 0 }
}

// Rounds down, so that a limit given as a percentage is never passed.
pub fn share(amount: Money, percent: Percent) -> Money {
  claim result.units == amount.units * percent.units / 1_000_000

  Amount.units(Int(i128(amount.units) * percent.units / whole_units))
}

expect share(1999.99, 10) == 199.99
expect share(max_money, 100) == max_money
expect add(max_money, 0.01) fails TooLarge {}
expect excess(5, 7) == 0 and excess(7, 5) == 2
