# Notes

## Open questions
The brief names no country, so the law comes in through the employer's tables. Where it can be read
in more than one way, this is the reading that was taken.

1. **What is "the same period" for an underpayment?** All the slips that are handed in, and not
   only the slip with the overpayment. That reading asks less of the employee.
2. **Who bears the tax of a closed year?** The employer writes it off, and the employee repays only
   the net. The tables can choose the gross instead, for countries where the employee gets that tax
   back in person. The same goes for contributions that the pension fund no longer refunds.
3. **How is tax worked out?** For each pay period alone, in bands, on pay after the pension
   contribution. Cumulative tax isn't modelled, and nor are the employer's own contributions. A wrong
   slip that the tables don't explain is refused, since its net would be a guess.
4. **When does a payment become too old?** It's judged once, on the day of the claim. What was
   claimed in time stays owed, however long the schedule runs.

## Rules that must always hold
1. A recovery deduction never takes my pay below the protected amount.
2. A recovery deduction never displaces a deduction with higher priority.
3. What I was underpaid is offset before I'm asked for anything.
4. Recovered, written-off and outstanding amounts add up to the overpayment, to the cent.
5. I'm never asked for pay that's too old to claim, or for tax or pension that can be reversed.
6. No more is taken from me than I owe, and nothing is taken from pay that I won't get once I leave.
