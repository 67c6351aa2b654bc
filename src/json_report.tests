import ./case_file { Case }
import ./samples { allowance_json }

test "each party is printed with its own account and balance" {
  doc = json.parse(write(Case.parse(allowance_json).work_out()))
  expect doc.at("parties").items().map(party => party.json()) == [
    `{"party":"employee",`
      + `"account":{"offset":76.00,"too_old":152.00,"closed":0.00,"claimable":1900.00,"arrears":0.00},`
      + `"balance":{"recovered":324.00,"written_off":152.00,"outstanding":1652.00}}`,
    `{"party":"tax_office",`
      + `"account":{"offset":19.00,"too_old":38.00,"closed":38.00,"claimable":437.00,"arrears":0.00},`
      + `"balance":{"recovered":456.00,"written_off":76.00,"outstanding":0.00}}`,
    `{"party":"pension_fund",`
      + `"account":{"offset":5.00,"too_old":10.00,"closed":70.00,"claimable":55.00,"arrears":0.00},`
      + `"balance":{"recovered":5.00,"written_off":80.00,"outstanding":55.00}}`,
  ]
}

// The names come from the library's own fields, so renaming one would break the report's readers.
test "a slip's row and a deduction keep their names" {
  doc = json.parse(write(Case.parse(allowance_json).work_out()))
  expect doc.at("claimed_on").text() == "2027-01-08"
  expect doc.at("overpaid").json() == "2800.00" and doc.at("underpaid").json() == "100.00"
  expect doc.at("findings").item(1).json()
    == `{"paid_on":"2025-12-31","mistake":{"over":{"net":152.00,"tax":38.00,"pension":10.00},`
      + `"under":{"net":0.00,"tax":0.00,"pension":0.00}},`
      + `"routes":{"net":{"party":"employee","standing":"claimable"},`
      + `"tax":{"party":"tax_office","standing":"closed"},`
      + `"pension":{"party":"pension_fund","standing":"closed"}}}`
  expect doc.at("schedule").at("installments").item(0).json()
    == `{"on":"2027-02-28","recovery":248.00,`
      + `"displaced":[{"kind":"savings","amount":18.00,"priority":3}],"take_home":1800.00}`
}

test "the schedule says what's disputed and due, even if nothing is" {
  schedule = json.parse(write(Case.parse(allowance_json).work_out())).at("schedule").json()
  expect schedule.ends_with(`"remainder":456.00,"next_step":"invoice","disputed":0.00,"dues":[]}`)
}
