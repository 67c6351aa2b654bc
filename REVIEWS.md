# Reviews

## 2027-01-09, at a4c9757: no bug found

**What was tried**
- 40,000 drawn cases against a new model, written apart from the project's own. They had drawn bands,
  dates at the time limits, ranks with ties, changes of limits and every kind of event, with amounts a
  cent either side of what's allowed. About 3,100 were refused, at the right event. The others matched,
  with 436 planned sweeps and 187 recorded ones, and again with their planned deductions recorded.
- 10,000 of those, with no `sweep`, against the build from before the sweep. Both reports were the same.
- Odd files: repeated and misspelled names, nulls, exponents, a third decimal place, huge numbers, bad
  dates, control characters in a deduction's kind, deep nesting, a file cut short, doubled or reached
  through a link, the program's own output, and a full disk.
- The edges of the tolerance, the largest amounts, the years 0 and 9999, and a negative take-home.
- 100,000 tied deductions, 500,000 lines, 2,027 tax years and 350,000 mixed events. Each took under a
  second. So did another project's caller that planned and recorded 200,000 deductions, ending in a sweep.

**Gaps for the owner to decide**

Each of these keeps to README.md and NOTES.md, so none is a bug, but each could hurt someone without a
warning. Unless it says otherwise, 760.00 is owed, and pay is 2,480.00 net on the 28th of each month,
with 1,800.00 protected and a limit of 10%.

1. **A pause or an installment gives way to any pay that a notice calls final.** With a pause, a
   `final_percent` of 50, a last day of 31 December and a final pay dated 28 January of the same year,
   680.00 is planned for January and 80.00 is invoiced. Should a final pay so long before the last day
   be refused, as a likely typing error?
2. **A deduction that broke the limits can't be recorded, and the way round it deducts again.** If
   payroll took 300.00 on 28 January, where 248.00 was allowed, the case is refused. Booked as
   `received`, as NOTES.md advises, it leaves another 248.00 planned for that same day. A further `pay`
   event with 0 `recovered` takes that day off the plan, but no page says so.
3. **A leaver's short forecast leads to an invoice.** With a last day of 31 December and only January
   forecast, the statement says "512.00 is left after the leaver's last pay. Invoice it." Eleven more
   pay days are still to come.
4. **A dispute can bring a sweep forward.** At 150.00 a month with a `sweep` of 10.00, disputing 600.00
   makes January's deduction 160.00. It stands when the 600.00 is released. With a large `sweep`, that
   can happen again after each partial release.
5. **A sweep takes what would have been written off.** A leaver owes 160.00, with one pay to come, an
   installment of 150.00 and a `write_off_up_to` of 25.00. With a `sweep` of 10.00 they pay it all, and
   with none the last 10.00 is proposed as a write-off. The sweep's ticket asks for this.
6. **Dues can fall beside deductions.** With 2,380.00 protected, a last day of 28 February and a plan of
   200.00 from 28 January, that day has a deduction of 100.00 and a due of 200.00. Paying both leaves
   2,180.00.
7. **An event that's entered twice counts twice.** Two receipts of 300.00 leave 160.00 owed. A plan that's
   entered again after its first due was paid lists that date as due again, though the total is right.
8. **A tolerance can ask for money when the gross was right.** A slip pays 200.00 under the wrong name,
   and withholds 399.00 of tax where the bands give 400.00, which is within the tolerance. The employee
   is asked for 1.00, and the tax office is owed it. Under the right name, the slip asks for nothing.
9. **A small file can take much memory.** A case of 1 KB, with 400,000 weeks of 20 deductions, takes
   677 MB, though its debt is cleared in five. That matters only if strangers can hand in cases.

The owner has already settled these four, and they behave as described:
- Pay that's recorded on 27 January leaves the 28th planned too, so one pay gives two installments.
- Pay between the last day and the final pay isn't planned, so 22.00 that it would cover is proposed as
  a write-off (270.00 owed, last day 20 January, final pay 28 February).
- A second final pay has the final percentage again: 680.00 twice, during a pause (2,000.00 owed).
- Recovering 0.01 displaces 320.01 of savings, if 1,000.00 of savings is due.
