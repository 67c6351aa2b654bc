#!/usr/bin/env python3
"""Runs the built program on 100,000 slips, and on pay, changes and terms to the calendar's end."""
import datetime
import json
import os
import subprocess
from decimal import Decimal

SLIPS = 100_000
claimed_on = datetime.date(2027, 1, 8)
weeks = (datetime.date.max - claimed_on).days // 7 + 1
lines = [
    {"name": "salary", "paid": 3000, "correct": 3000},
    {"name": "allowance", "paid": 200, "correct": 0},
]
days = [claimed_on - datetime.timedelta(n) for n in range(SLIPS)]
case = {
    "claimed_on": str(claimed_on),
    "tables": {
        "claim_months": 12_000,
        "pension_refund_months": 6,
        "tax_years": [
            {
                "from": f"{year}-01-01",
                "to": f"{year}-12-31",
                "open_until": f"{year + 1}-03-31",
                "tax": [{"above": 1000, "percent": 20}],
                "pension": [{"above": 0, "percent": 5}],
            }
            for year in range(days[-1].year, claimed_on.year + 1)
        ],
    },
    "permitted_deductions": {
        "protected": 500,
        "percent": 10,
        "recovery_priority": 2,
        "priorities": {"support": 1, "savings": 3},
    },
    "slips": [{"paid_on": str(day), "tax": 408, "pension": 160, "lines": lines} for day in days],
    "future_pay": [{
        "on": str(claimed_on),
        "interval": "week",
        "times": weeks,
        "net": 610,
        "deductions": {"support": 100, "savings": 5},
    }],
}


def run(*options):
    command = [os.environ["PROGRAM"], *options]
    return subprocess.check_output(command, input=json.dumps(case), text=True)


remainder = SLIPS * 152 - weeks * 10
report = json.loads(run("--json"), parse_float=Decimal)
assert report["overpaid"] == sum(report["balance"].values()) == SLIPS * 200
assert len(report["schedule"]["installments"]) == weeks
assert report["schedule"]["remainder"] == remainder
assert run().endswith(f"{remainder:,}.00 is left to recover from pay that isn't forecast yet.\n")

# The limits change on every pay day, and the first change's protected amount carries on to the last.
changes = [{"from": str(claimed_on + datetime.timedelta(weeks=n))} for n in range(weeks)]
changes[0]["protected"] = 503
case["permitted_deductions"]["changes"] = changes
assert json.loads(run("--json"))["schedule"]["remainder"] == SLIPS * 152 - weeks * 7

months = (9999 - 2026) * 12
case["future_pay"][0].update(on="2027-01-31", interval="month_end", times=months)
schedule = json.loads(run("--json"))["schedule"]
assert schedule["installments"][-1]["on"] == "9999-12-31"
assert schedule["remainder"] == SLIPS * 152 - months * 7

# Each week has its own agreement, and they're given from the last week back. The first half of the
# weeks are recorded, and the rest planned.
del case["permitted_deductions"]["changes"]
case["future_pay"][0].update(on=str(claimed_on), interval="week", times=weeks)
pay_days = [change["from"] for change in changes]
case["events"] = [
    {"type": "agreement", "from": day, "until": day, "installment": 3} for day in reversed(pay_days)
] + [
    {"type": "pay", "on": day, "net": 610, "deductions": {}, "recovered": 3}
    for day in pay_days[: weeks // 2]
]
assert json.loads(run("--json"))["schedule"]["remainder"] == SLIPS * 152 - weeks * 3

# Every week may sweep, but the limits allow 10.00 at most, so only the calendar's last week does.
for agreement in case["events"][:weeks]:
    agreement["sweep"] = 1_000_000_000_000
case["events"].append({"type": "dispute", "amount": SLIPS * 152 - weeks * 3 - 7})
schedule = json.loads(run("--json"))["schedule"]
assert schedule["remainder"] == 0
assert [row["recovery"] for row in schedule["installments"]] == [3] * (weeks - weeks // 2 - 1) + [10]

# A leaver pays 1.00 a month up to the calendar's last, and disputes the rest.
disputed = SLIPS * 152 - months
case["events"] = [
    {"type": "leaving", "last_day": "2027-01-01"},
    {"type": "repayment_plan", "first_due": "2027-01-31", "installment": 1},
    {"type": "dispute", "amount": disputed},
]
schedule = json.loads(run("--json"))["schedule"]
assert len(schedule["dues"]) == months and schedule["dues"][-1] == {"on": "9999-12-31", "amount": 1}
assert run().endswith(f"{disputed:,}.00 is disputed, and is held back until a ruling.\n")

# Each week has a ruling that releases 1.00, and they're given from the last week back. So only the
# calendar's last pay is still to come.
case["events"] = [{"type": "dispute", "amount": SLIPS * 152}] + [
    {"type": "ruling", "on": day, "released": 1} for day in reversed(pay_days)
]
schedule = json.loads(run("--json"))["schedule"]
assert [row["on"] for row in schedule["installments"]] == pay_days[-1:]
assert schedule["remainder"] == weeks - 10

# Someone leaves on the calendar's last day, and the forecast stops a few weeks short of it.
case["events"] = [{"type": "leaving", "last_day": "9999-12-31"}]
for weeks_short, next_step in [(4, "invoice"), (5, "await_more_pay")]:
    case["future_pay"][0]["times"] = weeks - weeks_short
    assert json.loads(run("--json"))["schedule"]["next_step"] == next_step
