# Reviews

## 2027-01-09, at a4c9757: no bug found

**What was tried**
- 40,000 drawn cases against a new model, written apart from the project's own. They had drawn bands,
  dates at the time limits, ranks with ties, changes of limits and every kind of event, with amounts a
  cent either side of what's allowed. About 3,100 were refused, at the right event. The others matched,
  with 436 planned sweeps and 187 recorded ones, and again with their planned deductions recorded.
- 10,000 of those, with no `sweep`, against the build from before the sweep. Both reports were the same.
- Odd files: repeated and misspelled names, nulls, exponents, a third decimal place, huge numbers, bad
  dates, control characters in a deduction's kind, deep nesting, a file cut short, doubled or reached
  through a link, the program's own output, and a full disk.
- The edges of the tolerance, the largest amounts, the years 0 and 9999, and a negative take-home.
- 100,000 tied deductions, 500,000 lines, 2,027 tax years and 350,000 mixed events. Each took under a
  second. So did another project's caller that planned and recorded 200,000 deductions, ending in a sweep.

**Gaps for the owner to decide**

Each of these keeps to README.md and NOTES.md, so none is a bug, but each could hurt someone without a
warning. Unless it says otherwise, 760.00 is owed, and pay is 2,480.00 net on the 28th of each month,
with 1,800.00 protected and a limit of 10%.

1. **A pause or an installment gives way to any pay that a notice calls final.** With a pause, a
   `final_percent` of 50, a last day of 31 December and a final pay dated 28 January of the same year,
   680.00 is planned for January and 80.00 is invoiced. Should a final pay so long before the last day
   be refused, as a likely typing error?
2. **A deduction that broke the limits can't be recorded, and the way round it deducts again.** If
   payroll took 300.00 on 28 January, where 248.00 was allowed, the case is refused. Booked as
   `received`, as NOTES.md advises, it leaves another 248.00 planned for that same day. A further `pay`
   event with 0 `recovered` takes that day off the plan, but no page says so.
3. **A leaver's short forecast leads to an invoice.** With a last day of 31 December and only January
   forecast, the statement says "512.00 is left after the leaver's last pay. Invoice it." Eleven more
   pay days are still to come.
4. **A dispute can bring a sweep forward.** At 150.00 a month with a `sweep` of 10.00, disputing 600.00
   makes January's deduction 160.00. It stands when the 600.00 is released. With a large `sweep`, that
   can happen again after each partial release.
5. **A sweep takes what would have been written off.** A leaver owes 160.00, with one pay to come, an
   installment of 150.00 and a `write_off_up_to` of 25.00. With a `sweep` of 10.00 they pay it all, and
   with none the last 10.00 is proposed as a write-off. The sweep's ticket asks for this.
6. **Dues can fall beside deductions.** With 2,380.00 protected, a last day of 28 February and a plan of
   200.00 from 28 January, that day has a deduction of 100.00 and a due of 200.00. Paying both leaves
   2,180.00.
7. **An event that's entered twice counts twice.** Two receipts of 300.00 leave 160.00 owed. A plan that's
   entered again after its first due was paid lists that date as due again, though the total is right.
8. **A tolerance can ask for money when the gross was right.** A slip pays 200.00 under the wrong name,
   and withholds 399.00 of tax where the bands give 400.00, which is within the tolerance. The employee
   is asked for 1.00, and the tax office is owed it. Under the right name, the slip asks for nothing.
9. **A small file can take much memory.** A case of 1 KB, with 400,000 weeks of 20 deductions, takes
   677 MB, though its debt is cleared in five. That matters only if strangers can hand in cases.

The owner has already settled these four, and they behave as described:
- Pay that's recorded on 27 January leaves the 28th planned too, so one pay gives two installments.
- Pay between the last day and the final pay isn't planned, so 22.00 that it would cover is proposed as
  a write-off (270.00 owed, last day 20 January, final pay 28 February).
- A second final pay has the final percentage again: 680.00 twice, during a pause (2,000.00 owed).
- Recovering 0.01 displaces 320.01 of savings, if 1,000.00 of savings is due.

## 2027-01-09, at b6d4661: no bug found

This review looked where the one above didn't.

**What was tried**
- 3,142 single changes to a case that has every field and event: each value replaced, and each name
  dropped, repeated or put in capitals. None panicked, and no unknown or repeated field was accepted.
- 10,000 drawn cases, of which 2,148 had an event refused. The rest gave the same answer with slips
  shuffled, lines and tax years split, pay listed day by day, and all dates moved by up to 7,600 years.
  Each amount in their statements matched the JSON's. The 24 given cases match too.
- Another project's caller wrote 303 cases as JSON, read them back, and changed a copy of each recovery,
  with the command's answers. `stet prove deps` and `stet release` pass in such a project.
- Pipes that stall for 75 seconds or don't block, a byte order mark, other encodings, odd file names,
  amounts in quotes, and line breaks or right-to-left marks in a deduction's kind.
- 50,000 each of changes, ranks and notices together, 300,000 runs of pay, 5,000 bands on 20,000 slips,
  and a file of 300 MB. Each took under a second.

**More gaps for the owner to decide**

These keep to README.md and NOTES.md too. The figures are as above, and the 760.00 is the net of five
overpayments of 200.00.

10. **A final pay that leaves out `deductions` loses those of the forecast day that it replaces.** The
    forecast has 600.00 of child support, which ranks higher, and `final_percent` is 50. With a final pay
    of only `on` and `net`, 680.00 is planned and the take-home is shown as 1,800.00. If the support is
    still due, it's really 1,200.00, and only 80.00 is allowed. A `pay` event without `deductions`
    likewise accepts 248.00. Should `deductions` be required where the forecast has some for that day?
11. **A ruling has no date, so what it releases is planned on days that have passed.** All 760.00 is
    disputed, and the employee leaves with a final pay on 28 February. No pay day is listed, so payroll
    records none. Released in June, it's planned for January and February, with "These deductions clear
    what the employee owes", and is never invoiced. Recording the final pay with 0 `recovered` cures that,
    but no page says so. Under a repayment plan, released money gets past dues in the same way.
12. **A waiver leaves the tax and pension to be reversed.** With all 760.00 disputed and waived, 190.00
    is still claimed from the tax office and 50.00 from the fund. The employee keeps the pay, but loses
    the contributions on it. For pay that's kept because it's too old, neither is reversed.
13. **An old mistake that payroll already put right becomes arrears.** With `claim_months` of 12,
    November 2025 paid 2,800.00 for a correct 3,000.00, and December made it up with 3,200.00. The
    statement says "The employer owes the employee 152.00 in arrears", so it would be paid twice. So it
    does if December overpaid and January took it back. No page says how to enter such a correction.
14. **An underpayment that's found later refuses deductions that were lawful when made.** After 248.00
    three times and 16.00, adding 100.00 of missed overtime to a slip gives "event 3: at most 188.00 can
    be recovered". NOTES.md says that there are no refunds, but nothing reports the 76.00 that the
    employee is now owed, and the case can't be run with its true history.
15. **A notice can't be withdrawn.** The nearest thing is a last day of 9999-12-31. With two months
    forecast, someone who is staying then gets "264.00 is left after the leaver's last pay. Invoice it."
16. **A point between thousands is read as a decimal point.** A `protected` of `"1.800"` is accepted as
    1.80, so a net of 1,900.00 is left with 1,710.00. `"1,800"` is refused.
