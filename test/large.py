#!/usr/bin/env python3
"""Runs the built program on 100,000 slips, and on pay, changes and events to the calendar's end.

Each check builds its own case, and edits nothing that another uses.
"""
import datetime
import json
import os
import subprocess
from decimal import Decimal

SLIPS = 100_000
OWED = SLIPS * 152
CLAIMED_ON = datetime.date(2027, 1, 8)
WEEKS = (datetime.date.max - CLAIMED_ON).days // 7 + 1
MONTHS = (9999 - 2026) * 12
PAY_DAYS = [str(CLAIMED_ON + datetime.timedelta(weeks=n)) for n in range(WEEKS)]


def large_case(events=(), changes=(), on=str(CLAIMED_ON), interval="week", times=WEEKS):
    """Returns a case as JSON. Until a change, each pay can spare 10.00."""
    days = [CLAIMED_ON - datetime.timedelta(n) for n in range(SLIPS)]
    lines = [
        {"name": "salary", "paid": 3000, "correct": 3000},
        {"name": "allowance", "paid": 200, "correct": 0},
    ]
    return json.dumps({
        "claimed_on": str(CLAIMED_ON),
        "tables": {
            "claim_months": 12_000,
            "pension_refund_months": 6,
            "tax_years": [
                {
                    "from": f"{year}-01-01",
                    "to": f"{year}-12-31",
                    "open_until": f"{year + 1}-03-31",
                    "tax": [{"above": 1000, "percent": 20}],
                    "pension": [{"above": 0, "percent": 5}],
                }
                for year in range(days[-1].year, CLAIMED_ON.year + 1)
            ],
        },
        "permitted_deductions": {
            "protected": 500,
            "percent": 10,
            "recovery_priority": 2,
            "priorities": {"support": 1, "savings": 3},
            "changes": changes,
        },
        "slips": [{"paid_on": str(day), "tax": 408, "pension": 160, "lines": lines} for day in days],
        "future_pay": [{
            "on": on,
            "interval": interval,
            "times": times,
            "net": 610,
            "deductions": {"support": 100, "savings": 5},
        }],
        "events": events,
    })


def run(case, *options):
    return subprocess.check_output([os.environ["PROGRAM"], *options], input=case, text=True)


def schedule_of(case):
    return json.loads(run(case, "--json"))["schedule"]


def check_weekly_pay():
    case = large_case()
    remainder = OWED - WEEKS * 10
    report = json.loads(run(case, "--json"), parse_float=Decimal)
    assert report["overpaid"] == sum(report["balance"].values()) == SLIPS * 200
    assert len(report["schedule"]["installments"]) == WEEKS
    assert report["schedule"]["remainder"] == remainder
    ending = f"{remainder:,}.00 is left to recover from pay that isn't forecast yet.\n"
    assert run(case).endswith(ending)


def weekly_changes():
    """The limits change every week, and the first change's protected amount carries on to the last."""
    return [{"from": PAY_DAYS[0], "protected": 503}] + [{"from": day} for day in PAY_DAYS[1:]]


def check_changes():
    assert schedule_of(large_case(changes=weekly_changes()))["remainder"] == OWED - WEEKS * 7


def check_month_end_pay():
    case = large_case(changes=weekly_changes(), on="2027-01-31", interval="month_end", times=MONTHS)
    schedule = schedule_of(case)
    assert schedule["installments"][-1]["on"] == "9999-12-31"
    assert schedule["remainder"] == OWED - MONTHS * 7


def weekly_agreements(**more):
    """Each week has its own agreement, from the last back. Then the first half are recorded."""
    return [
        {"type": "agreement", "from": day, "until": day, "installment": 3, **more}
        for day in reversed(PAY_DAYS)
    ] + [
        {"type": "pay", "on": day, "net": 610, "deductions": {}, "recovered": 3}
        for day in PAY_DAYS[: WEEKS // 2]
    ]


def check_agreements():
    assert schedule_of(large_case(weekly_agreements()))["remainder"] == OWED - WEEKS * 3


def check_sweeps():
    """Every week may sweep, but the limits allow 10.00 at most, so only the calendar's last does."""
    dispute = {"type": "dispute", "amount": OWED - WEEKS * 3 - 7}
    schedule = schedule_of(large_case(weekly_agreements(sweep=1_000_000_000_000) + [dispute]))
    assert schedule["remainder"] == 0
    planned = [row["recovery"] for row in schedule["installments"]]
    assert planned == [3] * (WEEKS - WEEKS // 2 - 1) + [10]


def check_repayment_plan():
    """A leaver pays 1.00 a month up to the calendar's last, and disputes the rest."""
    disputed = OWED - MONTHS
    case = large_case([
        {"type": "leaving", "last_day": "2027-01-01"},
        {"type": "repayment_plan", "first_due": "2027-01-31", "installment": 1},
        {"type": "dispute", "amount": disputed},
    ])
    dues = schedule_of(case)["dues"]
    assert len(dues) == MONTHS and dues[-1] == {"on": "9999-12-31", "amount": 1}
    assert run(case).endswith(f"{disputed:,}.00 is disputed, and is held back until a ruling.\n")


def check_dated_rulings():
    """Each week has a ruling that releases 1.00, from the last back. So only the last pay is to come."""
    rulings = [{"type": "ruling", "on": day, "released": 1} for day in reversed(PAY_DAYS)]
    schedule = schedule_of(large_case([{"type": "dispute", "amount": OWED}] + rulings))
    assert [row["on"] for row in schedule["installments"]] == PAY_DAYS[-1:]
    assert schedule["remainder"] == WEEKS - 10


def check_short_forecast():
    """Someone leaves on the calendar's last day, and the forecast stops a few weeks short of it."""
    notice = {"type": "leaving", "last_day": "9999-12-31"}
    for weeks_short, next_step in [(4, "invoice"), (5, "await_more_pay")]:
        assert schedule_of(large_case([notice], times=WEEKS - weeks_short))["next_step"] == next_step


check_weekly_pay()
check_changes()
check_month_end_pay()
check_agreements()
check_sweeps()
check_repayment_plan()
check_dated_rulings()
check_short_forecast()
