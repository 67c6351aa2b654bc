#!/usr/bin/env python3
"""Runs README.md's first case, before and after its event, and tries the limits that it warns of."""
import json
import os
import pathlib
import re
import subprocess

readme = (pathlib.Path(__file__).parent.parent / "README.md").read_text()
first_case, events_line = re.findall(r"```json\n(.*?)```", readme, re.S)
before, after = re.findall(r"```console\n\$ tmp/main case.json\n(.*?)```", readme, re.S)


def run(case, *options):
    pathlib.Path("case.json").write_text(case)
    command = [os.environ["PROGRAM"], *options, "case.json"]
    return subprocess.run(command, capture_output=True, text=True)


def with_events(*events):
    return {**json.loads(first_case), "events": events}


def schedule_of(case):
    return json.loads(run(json.dumps(case), "--json").stdout)["schedule"]


def paid(on, recovered):
    return {"type": "pay", "on": on, "net": 2480, "recovered": recovered}


def check_first_case():
    assert run(first_case).stdout == before
    assert run(first_case.replace('  "events": []\n', events_line)).stdout == after


def check_deduction_that_broke_the_limits():
    assert "at most 248.00" in run(json.dumps(with_events(paid("2027-01-28", 300)))).stderr
    receipt = {"type": "received", "party": "employee", "amount": 300}
    assert schedule_of(with_events(receipt))["installments"][0]["on"] == "2027-01-28"
    planned = schedule_of(with_events(receipt, paid("2027-01-28", 0)))["installments"]
    assert [(row["on"], row["recovery"]) for row in planned] == [("2027-02-28", 248), ("2027-03-28", 212)]


def check_late_underpayment():
    case = with_events(*[paid(f"2027-0{month}-28", 248) for month in (1, 2, 3)])
    assert schedule_of(case)["next_step"] == "nothing"
    case["slips"][0]["lines"].append({"name": "overtime", "paid": 0, "correct": 100})
    assert "event 3: at most 188.00" in run(json.dumps(case)).stderr


def check_notice_that_is_put_off():
    notice = {"type": "leaving", "last_day": "2027-01-15"}
    put_off = {"type": "leaving", "last_day": "9999-12-31"}
    assert schedule_of(with_events(notice, put_off)) == schedule_of(with_events())
    plan = {"type": "repayment_plan", "first_due": "2027-01-31", "installment": 100}
    unforecast = {**with_events(notice, plan, put_off), "future_pay": []}
    assert schedule_of(unforecast)["next_step"] == "collect"


def check_decimal_point():
    lean = first_case.replace('"net": 2480', '"net": 1900')
    for spelling in ["1.800", '"1.800"']:
        assert "190.00   1,710.00" in run(lean.replace("1800", spelling)).stdout
    assert run(lean.replace("1800", '"1,800"')).returncode == 1


check_first_case()
check_deduction_that_broke_the_limits()
check_late_underpayment()
check_notice_that_is_put_off()
check_decimal_point()
