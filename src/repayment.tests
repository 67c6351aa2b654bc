import ./samples { day }

fn dues_of(first_due: Str, installment: Money, paid: Money, remainder: Money) -> List<Text> {
  repayment = Repayment { plan: Plan { first_due: day(first_due), installment }, paid }
  repayment.dues(remainder).map(due => "{due.on} {due.amount}")
}

test "dues keep the day of the first, and the last may be less" {
  expect dues_of("2028-01-31", 200, 0, 400.01)
    == ["2028-01-31 200.00", "2028-02-29 200.00", "2028-03-31 0.01"]
  expect dues_of("2027-02-28", 200, 0, 400) == ["2027-02-28 200.00", "2027-03-28 200.00"]
}

test "a paid due isn't listed, and a part-paid one shows what's left" {
  expect dues_of("2027-01-31", 200, 200, 250) == ["2027-02-28 200.00", "2027-03-31 50.00"]
  expect dues_of("2027-01-31", 200, 399.99, 50) == ["2027-02-28 0.01", "2027-03-31 49.99"]
  expect dues_of("2027-01-31", 200, 250, 20) == ["2027-02-28 20.00"]
}

test "no due falls after the year 9999" {
  expect dues_of("9999-11-30", 1, 0, 2) == ["9999-11-30 1.00", "9999-12-30 1.00"]
  expect dues_of("9999-11-30", 1, 0, 2.01) fails PastTheCalendar {}
  expect dues_of("2027-01-31", 0.01, 0, money.max_money) fails PastTheCalendar {}
  expect dues_of("2027-01-31", 0.01, money.max_money, 0.01) fails PastTheCalendar {}
  expect dues_of("2027-01-31", 0.01, money.max_money, 0) == []
}
