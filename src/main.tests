// These tests run the real main on a simulated machine.
import json
import server/scenarios { CommandResult, run_command, start_command }
import ./sample_cases { five_slip_case }
import ./samples { allowance_json }

fn with_tool(scene: fn()) {
  scenarios.run(main, autostart: false, files: [("case.json", allowance_json)], scene)
}

test "a case is read from a file or from standard input" with scenarios {
  with_tool(() => {
    result = run_command("--json case.json")
    expect result == run_command("--json", input: allowance_json)
    doc = json.parse(result.stdout)
    expect doc.at("balance").json()
      == `{"recovered":785.00,"written_off":308.00,"outstanding":1707.00}`
    expect doc.at("findings").items().count() == 14
    expect doc.at("parties").item(1).at("party").text() == "tax_office"
    expect doc.at("parties").item(1).at("account").at("claimable").json() == "437.00"
    expect doc.at("history").item(0).at("take_home").json() == "1800.00"
    expect doc.at("schedule").at("next_step").text() == "invoice"
  })
}

const allowance_statement: Str = embed "../examples/allowance.txt"

test "the example's statement" with scenarios {
  with_tool(() => {
    expect run_command("case.json") == CommandResult { stdout: allowance_statement }
  })
}

test "a case that's refused exits with 1, and says why" with scenarios {
  (from, to, message) = each(
    (
      `"tax": 408`,
      `"tax": 400`,
      "the slip of 2025-11-30 has tax of 400.00, but the tables give 408.00",
    ),
    (
      `"pension": 160`,
      `"pension": 1`,
      "the slip of 2025-11-30 has pension of 1.00, but the tables give 160.00",
    ),
    ("2025-11-30", "2024-11-30", "no tax year covers the slip of 2024-11-30"),
    ("2025-11-30", "2025-12-31", "there are two slips of 2025-12-31"),
    ("2025-11-30", "2027-11-30", "the slip of 2027-11-30 is later than the claim"),
    (
      `"recovered": 248`,
      `"recovered": 249`,
      "event 1: at most 248.00 can be recovered from the pay of 2027-01-31, and not 249.00",
    ),
    (
      `"type": "pay", "on": "2027-01-31"`,
      `"type": "pay", "on": "2027-01-07"`,
      "event 1: the pay of 2027-01-07 is earlier than the claim",
    ),
    (
      `"on": "2027-04-30"`,
      `"on": "2027-01-31"`,
      "event 3: the pay of 2027-01-31 isn't later than the one before it",
    ),
    (
      `"events": [`,
      `"events": [{"type": "leaving", "last_day": "2027-01-30"},`,
      "event 2: the pay of 2027-01-31 is later than the leaver's last",
    ),
    (`"times": 12`, `"times": 100000`, "the pay that starts on 2027-01-31 runs past the year 9999"),
    (
      `"future_pay": [`,
      `"future_pay": [{"on": "2028-02-28", "times": 2, "interval": "month_end", "net": 2480},`,
      `"future_pay[0]": month_end must start on a month's last day`,
    ),
    (`"paid": 200`, `"paid": 1000000000000`, "the amounts add up to more than 1,000,000,000,000"),
    (`"savings": 3`, `"gym": 3`, `event 1: the deduction "savings" has no priority in the table`),
    (`"percent": 10,`, `"percent": 101,`, `"permitted_deductions.percent": must be 0 to 100`),
    (
      `"percent": 10,`,
      `"percent": 10, "changes": [{"from": "2027-04-01"}, {"from": "2027-04-01"}],`,
      `"permitted_deductions.changes": must have strictly rising dates`,
    ),
  )
  with_tool(() => {
    expect run_command("", input: allowance_json.replace(from, to))
      == CommandResult { exit_code: 1, stderr: "overpaid: {message}\n" }
  })
}

test "a missing file exits with 2" with scenarios {
  with_tool(() => {
    expect run_command("x")
      == CommandResult { exit_code: 2, stderr: "overpaid: \"x\": no such file or folder\n" }
  })
}

test "a reader that goes away ends the tool with 141" with scenarios {
  with_tool(() => {
    process = start_command("case.json")
    process.close_output()
    expect process.wait_for_exit(1m) == 141
  })
}

test "a tax year that closes before it ends is refused" with scenarios {
  var case = five_slip_case([])
  case.tables.closed_tax_basis = :gross
  mistyped = json.encode(case).replace("2028-03-31", "2026-03-31")
  message = `"tables.tax_years[1]": open_until can't be before the tax year's end`
  with_tool(() => {
    expect run_command("--json", input: mistyped)
      == CommandResult { exit_code: 1, stderr: "overpaid: {message}\n" }
  })
}
