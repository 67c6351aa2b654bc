{
  "claimed_on": "2027-01-08",
  "tables": {
    "claim_months": 13,
    "pension_refund_months": 6,
    "tax_years": [
      {"from": "2025-01-01", "to": "2025-12-31", "open_until": "2026-03-31",
       "tax": [{"above": 1000, "percent": 20}, {"above": 4000, "percent": 40}],
       "pension": [{"above": 0, "percent": 5}]},
      {"from": "2026-01-01", "to": "2026-12-31", "open_until": "2027-03-31",
       "tax": [{"above": 1000, "percent": 20}, {"above": 4000, "percent": 40}],
       "pension": [{"above": 0, "percent": 5}]}
    ]
  },
  "permitted_deductions": {
    "protected": 1800,
    "percent": 10,
    "final_percent": 50,
    "write_off_up_to": 25,
    "recovery_priority": 2,
    "priorities": {"child support": 1, "savings": 3}
  },
  "slips": [
    {"paid_on": "2025-11-30", "tax": 408, "pension": 160, "lines": [
      {"name": "salary", "paid": 3000, "correct": 3000},
      {"name": "allowance", "paid": 200, "correct": 0}]},
    {"paid_on": "2025-12-31", "tax": 408, "pension": 160, "lines": [
      {"name": "salary", "paid": 3000, "correct": 3000},
      {"name": "allowance", "paid": 200, "correct": 0}]},
    {"paid_on": "2026-01-31", "tax": 408, "pension": 160, "lines": [
      {"name": "salary", "paid": 3000, "correct": 3000},
      {"name": "allowance", "paid": 200, "correct": 0}]},
    {"paid_on": "2026-02-28", "tax": 408, "pension": 160, "lines": [
      {"name": "salary", "paid": 3000, "correct": 3000},
      {"name": "allowance", "paid": 200, "correct": 0}]},
    {"paid_on": "2026-03-31", "tax": 408, "pension": 160, "lines": [
      {"name": "salary", "paid": 3000, "correct": 3000},
      {"name": "allowance", "paid": 200, "correct": 0}]},
    {"paid_on": "2026-04-30", "tax": 408, "pension": 160, "lines": [
      {"name": "salary", "paid": 3000, "correct": 3000},
      {"name": "allowance", "paid": 200, "correct": 0}]},
    {"paid_on": "2026-05-31", "tax": 408, "pension": 160, "lines": [
      {"name": "salary", "paid": 3000, "correct": 3000},
      {"name": "allowance", "paid": 200, "correct": 0}]},
    {"paid_on": "2026-06-30", "tax": 408, "pension": 160, "lines": [
      {"name": "salary", "paid": 3000, "correct": 3000},
      {"name": "allowance", "paid": 200, "correct": 0}]},
    {"paid_on": "2026-07-31", "tax": 408, "pension": 160, "lines": [
      {"name": "salary", "paid": 3000, "correct": 3000},
      {"name": "allowance", "paid": 200, "correct": 0}]},
    {"paid_on": "2026-08-31", "tax": 408, "pension": 160, "lines": [
      {"name": "salary", "paid": 3000, "correct": 3000},
      {"name": "allowance", "paid": 200, "correct": 0}]},
    {"paid_on": "2026-09-30", "tax": 408, "pension": 160, "lines": [
      {"name": "salary", "paid": 3000, "correct": 3000},
      {"name": "allowance", "paid": 200, "correct": 0},
      {"name": "overtime", "paid": 0, "correct": 100}]},
    {"paid_on": "2026-10-31", "tax": 408, "pension": 160, "lines": [
      {"name": "salary", "paid": 3000, "correct": 3000},
      {"name": "allowance", "paid": 200, "correct": 0}]},
    {"paid_on": "2026-11-30", "tax": 408, "pension": 160, "lines": [
      {"name": "salary", "paid": 3000, "correct": 3000},
      {"name": "allowance", "paid": 200, "correct": 0}]},
    {"paid_on": "2026-12-31", "tax": 408, "pension": 160, "lines": [
      {"name": "salary", "paid": 3000, "correct": 3000},
      {"name": "allowance", "paid": 200, "correct": 0}]}
  ],
  "future_pay": [
    {"on": "2027-01-31", "times": 12, "net": 2480,
     "deductions": {"child support": 400, "savings": 50}}
  ],
  "events": [
    {"type": "pay", "on": "2027-01-31", "net": 2480, "recovered": 248,
     "deductions": {"child support": 400, "savings": 50}},
    {"type": "received", "party": "tax_office", "amount": 437},
    {"type": "leaving", "last_day": "2027-04-16",
     "final_pay": {"on": "2027-04-30", "net": 2900, "deductions": {"child support": 400}}}
  ]
}
