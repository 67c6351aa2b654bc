import ./case_file { Case }
import ./samples { allowance_json }

test "each party is printed with its own account and balance" {
  doc = json.parse(write(Case.parse(allowance_json).work_out()))
  expect doc.at("parties").items().map(party => party.json()) == [
    `{"party":"employee",`
      + `"account":{"offset":76.00,"too_old":152.00,"closed":0.00,"claimable":1900.00,"arrears":0.00},`
      + `"balance":{"recovered":324.00,"written_off":152.00,"outstanding":1652.00}}`,
    `{"party":"tax_office",`
      + `"account":{"offset":19.00,"too_old":38.00,"closed":38.00,"claimable":437.00,"arrears":0.00},`
      + `"balance":{"recovered":456.00,"written_off":76.00,"outstanding":0.00}}`,
    `{"party":"pension_fund",`
      + `"account":{"offset":5.00,"too_old":10.00,"closed":70.00,"claimable":55.00,"arrears":0.00},`
      + `"balance":{"recovered":5.00,"written_off":80.00,"outstanding":55.00}}`,
  ]
}
