Claim of 2027-01-08: 2,800.00 overpaid, 100.00 underpaid (gross)

Slip                   Gross     Net    Tax  Pension
2025-11-30 overpaid   200.00  152.00  38.00    10.00  past the time limit
2025-12-31 overpaid   200.00  152.00  38.00    10.00  tax closed, pension closed
2026-01-31 overpaid   200.00  152.00  38.00    10.00  pension closed
2026-02-28 overpaid   200.00  152.00  38.00    10.00  pension closed
2026-03-31 overpaid   200.00  152.00  38.00    10.00  pension closed
2026-04-30 overpaid   200.00  152.00  38.00    10.00  pension closed
2026-05-31 overpaid   200.00  152.00  38.00    10.00  pension closed
2026-06-30 overpaid   200.00  152.00  38.00    10.00  pension closed
2026-07-31 overpaid   200.00  152.00  38.00    10.00
2026-08-31 overpaid   200.00  152.00  38.00    10.00
2026-09-30 overpaid   200.00  152.00  38.00    10.00
2026-09-30 underpaid  100.00   76.00  19.00     5.00
2026-10-31 overpaid   200.00  152.00  38.00    10.00
2026-11-30 overpaid   200.00  152.00  38.00    10.00
2026-12-31 overpaid   200.00  152.00  38.00    10.00

Assessment                    Total  Employee  Tax office  Pension fund
Overpaid                   2,800.00  2,128.00      532.00        140.00
- offset by underpayments    100.00     76.00       19.00          5.00
- too old to claim           200.00    152.00       38.00         10.00
- closed to reversal         108.00      0.00       38.00         70.00
= claimed                  2,392.00  1,900.00      437.00         55.00

So far                         Total  Employee  Tax office  Pension fund
Recovered, with the offset    785.00    324.00      456.00          5.00
Written off                   308.00    152.00       76.00         80.00
Outstanding                 1,707.00  1,652.00        0.00         55.00

Deducted on  Recovery  Take-home
2027-01-31     248.00   1,800.00  displaces 18.00 of savings

Planned for  Recovery  Take-home
2027-02-28     248.00   1,800.00  displaces 18.00 of savings
2027-03-31     248.00   1,800.00  displaces 18.00 of savings
2027-04-30     700.00   1,800.00

456.00 is left after the leaver's last pay. Invoice it.
