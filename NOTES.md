# Notes

## Open questions
None.

## Rules that must always hold
1. Every deduction, planned or recorded, keeps to the percentage in force on its own day, and never
   takes my pay below that day's protected amount. No agreement loosens either, and a change of limits
   never alters or refuses a deduction from before it.
2. A recovery deduction never displaces a deduction with higher priority.
3. What I was underpaid is offset before I'm asked for anything.
4. Recovered, written-off and outstanding amounts add up to the overpayment, to the cent.
5. I'm never asked for pay that's too old to claim, or for tax or pension that can be reversed.
6. Pay passing the time limit never raises what I owe or lowers my arrears: the same slips and tables
   with a smaller `claim_months` never ask more of me.
7. No more is taken from me than I owe. The planned deductions, the remainder and what's disputed add
   up to what I owe, and any dues add up to the remainder.
8. Nothing is taken from pay that I won't get once I leave.
9. Apart from my final pay, a deduction is above my installment for its day only if it leaves nothing
   more to deduct, and then by no more than my `sweep`. A pause takes nothing.
10. What I dispute is never deducted, invoiced, collected or written off before a ruling, and nothing
    that a dated ruling releases is taken from pay dated before it.
11. If my pay is as forecast, each planned deduction can be recorded in turn, just as it was planned.

## Other rules
These are the rules that neither SPEC.md nor README.md gives.

### The claim
- "The same period" for an underpayment is all the slips that are handed in, and not only the slip
  with the overpayment.
- An underpayment is offset party by party: net against net, tax against tax, pension against
  pension. Paying any arrears is up to payroll. On a gross basis, an underpayment's closed tax or
  pension is credited to the employee.
- An underpayment never expires. Past the time limit, it first cancels what its own slip overpaid, party
  by party. The rest counts as if the slip were in time, for the same party and with the same standing,
  though the slip's row says that it's past the limit.
- The tax office's and the fund's amounts are net positions over all years. The slips' rows give the
  figures for each period's correction.
- Tax and pension on pay that's too old aren't reversed, since the employee keeps that pay.
- A time limit includes its last day. In a shorter month, that's the month's last day. What was claimed
  in time stays owed, however long the schedule runs.
- Tax is worked out on pay after the pension contribution. Cumulative tax isn't modelled, and nor are
  the employer's own contributions.
- Tax and pension are rounded to the nearest cent, with halves up. The percentage limit rounds down.
- Slips may be in any order, and a correct slip isn't checked against the tables.

### Deductions
- Deductions come out of net pay, so they don't change future tax. There's no interest, and no notice
  period: the first is taken from the first pay on or after the claim.
- Of two lower deductions that tie, the last listed gives way first. What they give up is reported, and
  isn't carried forward.
- A recovery displaces more than it takes if lower deductions already take the pay below the protected
  amount. With 2,480 net, 1,000 of savings and 1,800 protected, recovering 0.01 displaces 320.01.
- Recording a pay day drops the forecast up to that date.
- The refusal of a recorded deduction names the most that could be recorded below it. With an
  installment of 150 and a rest of 160 that can be swept, that's 150 for 155, and 160 for 161.

### Agreements
- An agreement may start before the claim, if no pay is recorded yet. What the limits cut from an
  installment isn't caught up later, except by a sweep, and a paused day is listed with 0.00.
- Like any deduction, a sweep may displace lower ones, and it takes a rest that would otherwise be
  written off or fall due under a plan.
- A later ruling doesn't undo a sweep. What it releases is deducted in installments again, with another
  sweep if one fits.

### Leavers
- A notice is refused if its final pay is before the claim, or isn't after the last recorded pay. For
  someone who has had their final pay, give the last day alone. No notice undoes recorded pay.
- Pay between a leaver's last day and the final pay isn't planned, since the final pay may replace it.
  If it's really paid, it can be recorded under the usual percentage. Until then, what it would cover
  is part of the remainder.
- If a later notice names another final pay after the first was recorded, no agreement limits that one
  either. With no `final_pay`, agreements hold up to the last day.
- Only the gap after the latest known day can make a leaver's remainder wait for more pay. A gap inside
  the forecast doesn't, and a forecast day counts even if it's skipped or after the last day. A final pay
  counts as known only once it's recorded.
- A leaver's small remainder is only proposed as a write-off. It's outstanding until one is recorded.

### Disputes and rulings
- The schedule stops once all that's undisputed is planned, so no pay day is listed for disputed money.
- A dispute of 0 and a ruling that decides nothing are accepted, and change no amount. A dispute doesn't
  hold back what the tax office or the pension fund owes.
- A ruling's date puts earlier pay in the past for all of the debt, even if the ruling releases nothing.
  Any date is accepted, even one before the claim or a recorded pay. An agreement or a plan may still
  start before it.
- What the statement says that the employee keeps is the waivers and the employee's `written_off` events.
  It leaves out pay that was too old to claim, and a write-off that's only proposed.

### Repayment plans
- A due stays listed until it's paid, whatever its date. Dues may fall before a leaver's last pay.
- Only a due that would be listed can be past the year 9999, so a plan that was replaced, or that has
  no remainder to collect, refuses no case. The refusal names the latest plan's event.

### Reading a case
- No amount may be above 1,000,000,000,000. Nor may a slip's gross, a day's deductions, or the total
  overpaid or underpaid.
- A negative amount in an event is refused as the file is read, so the message gives its path, such as
  `events[0].amount`, in place of the event's number.
- A forecast lists a deduction even if its amount is 0, or its days have passed. A `final_pay` needs its
  `deductions` then even if a later notice replaces it.
- A deduction with no priority is refused, and so is a name in the case file that isn't known.
