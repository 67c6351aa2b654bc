import ./samples { day }

test "an earlier agreement resumes after a pause" {
  var agreed = Agreements.new()
  agreed.add(Agreement { from: day("2027-01-08"), installment: 150 })
  agreed.add(Agreement { from: day("2027-02-28"), installment: 0, until: day("2027-03-31") })
  expect agreed.on(day("2027-01-07")) is none
  expect agreed.on(day(each("2027-01-08", "2027-02-27", "2027-04-01", "9999-12-31"))) == 150
  expect agreed.on(day(each("2027-02-28", "2027-03-31"))) == 0
}

test "agreements reach both ends of the calendar" {
  first = day("0000-01-01")
  last = day("9999-12-31")
  var agreed = Agreements.new()
  agreed.add(Agreement { from: first, installment: 1 })
  agreed.add(Agreement { from: last, installment: 2 })
  agreed.add(Agreement { from: first, installment: 3, until: first })
  expect [first, day("0000-01-02"), day("9999-12-30"), last].map(on => agreed.on(on) else 0)
    == [3, 1, 1, 2]
}

type Offset = Int where 0 <= it <= 20

test "each day has the installment and the sweep of the last agreement that covers it" (
  start: u16,
  drawn: List<(Offset, Offset?, Money, Money)>,
) {
  days = List.filled_by(21, offset => Date.from_day_number(Int(start) + offset))
  var agreed = Agreements.new(), expected = List<Terms?>.filled(days.size, none)
  for (from, until, installment, sweep) in drawn {
    agreed.add(Agreement { from: days[from], installment, until: until.map(at => days[at]), sweep })
    for at in from..=(until else 20) { expected[at] = Terms { installment, sweep } }
  }

  expect days.map(on => agreed.terms_on(on)) == expected
  expect days.map(on => agreed.on(on)) == expected.map(terms => terms?.installment)
}
