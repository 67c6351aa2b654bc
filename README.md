# Overpaid Wages Recovered

This is a library, with a small command, for a payroll office that has paid someone too much. You give
it the pay slips, the correct pay and the employer's tables. It works out what the employee really
received in excess, what the tax office and the pension fund can give back, and what is too old to
claim. It offsets any underpayments, and then plans fair deductions from future pay. It revises that
plan if the employee agrees an installment, disputes a part, or leaves.

It's written for no one country, so the law comes in through the employer's tables. The main rules are
[proved](#whats-proved), and the rest are [only tested](#whats-only-tested).

## A first case
Build the command by running `stet build` in this folder, which writes tmp/main.

One employee's facts go in one JSON file, which is called a case. In this one, December's pay included
an allowance of 1,000.00 that had ended. The employer may recover 10% of each month's net pay, so long
as the employee takes home 1,800.00. Save it as case.json.

```json
{
  "claimed_on": "2027-01-10",
  "tables": {
    "claim_months": 12,
    "pension_refund_months": 24,
    "tax_years": [
      {"from": "2026-01-01", "to": "2026-12-31", "open_until": "2027-03-31",
       "tax": [{"above": 1000, "percent": 20}], "pension": [{"above": 0, "percent": 5}]}
    ]
  },
  "permitted_deductions": {"protected": 1800, "percent": 10, "recovery_priority": 2},
  "slips": [
    {"paid_on": "2026-12-28", "tax": 560, "pension": 200, "lines": [
      {"name": "salary", "paid": 3000, "correct": 3000},
      {"name": "allowance", "paid": 1000, "correct": 0}]}
  ],
  "future_pay": [{"on": "2027-01-28", "net": 2480, "times": 12}],
  "events": []
}
```

Run the command on that file, and it prints a statement.

```console
$ tmp/main case.json
Claim of 2027-01-10: 1,000.00 overpaid, 0.00 underpaid (gross)

Slip                    Gross     Net     Tax  Pension
2026-12-28 overpaid  1,000.00  760.00  190.00    50.00

Assessment                    Total  Employee  Tax office  Pension fund
Overpaid                   1,000.00    760.00      190.00         50.00
- offset by underpayments      0.00      0.00        0.00          0.00
- too old to claim             0.00      0.00        0.00          0.00
- closed to reversal           0.00      0.00        0.00          0.00
= claimed                  1,000.00    760.00      190.00         50.00

So far                         Total  Employee  Tax office  Pension fund
Recovered, with the offset      0.00      0.00        0.00          0.00
Written off                     0.00      0.00        0.00          0.00
Outstanding                 1,000.00    760.00      190.00         50.00

Planned for  Recovery  Take-home
2027-01-28     248.00   2,232.00
2027-02-28     248.00   2,232.00
2027-03-28     248.00   2,232.00
2027-04-28      16.00   2,464.00

These deductions clear what the employee owes.
```

The employee repays only the 760.00 that reached them. The other 240.00 is claimed back from the tax
office and the pension fund.

### Adding an event
The command saves nothing. When something happens, add it to the end of `events`, and run the case
again. Suppose that January's net pay was only 1,900.00, so payroll could recover just 100.00. Replace
the `events` line with this one.

```json
  "events": [{"type": "pay", "on": "2027-01-28", "net": 1900, "recovered": 100}]
```

The statement now shows January's deduction as made, and plans the rest again.

```console
$ tmp/main case.json
Claim of 2027-01-10: 1,000.00 overpaid, 0.00 underpaid (gross)

Slip                    Gross     Net     Tax  Pension
2026-12-28 overpaid  1,000.00  760.00  190.00    50.00

Assessment                    Total  Employee  Tax office  Pension fund
Overpaid                   1,000.00    760.00      190.00         50.00
- offset by underpayments      0.00      0.00        0.00          0.00
- too old to claim             0.00      0.00        0.00          0.00
- closed to reversal           0.00      0.00        0.00          0.00
= claimed                  1,000.00    760.00      190.00         50.00

So far                       Total  Employee  Tax office  Pension fund
Recovered, with the offset  100.00    100.00        0.00          0.00
Written off                   0.00      0.00        0.00          0.00
Outstanding                 900.00    660.00      190.00         50.00

Deducted on  Recovery  Take-home
2027-01-28     100.00   1,800.00

Planned for  Recovery  Take-home
2027-02-28     248.00   2,232.00
2027-03-28     248.00   2,232.00
2027-04-28     164.00   2,316.00

These deductions clear what the employee owes.
```

### Other ways to run it
With `--json`, the command prints the same outcome for programs to read. If you name no file, it reads
the case from standard input. It exits with 1 if the case is refused, with 2 for a wrong option or an
unreadable file, and with 3 if the outcome can't be written.

[A larger example](examples/allowance.json) has an allowance that was paid for fourteen months, a closed
tax year and a leaver. [This is its statement](examples/allowance.txt).

## A case file
Amounts have two decimal places, and percentages four. A name in *italics* may be left out.

- `claimed_on`: the day of the claim, on which every time limit is judged.
- `tables`
  - `tax_years`: each has `from`, `to`, `open_until` (the last day for a correction), and bands for
    `tax` and *`pension`*. A band takes `percent` of one period's pay from `above` up to the next band.
    If the bands changed in a year, list each part. A year whose `open_until` is before its `to` is
    refused, even if no slip uses it.
  - `claim_months`, `pension_refund_months`: how long pay can be claimed back, and a contribution
    refunded.
  - *`closed_tax_basis`*, *`closed_pension_basis`*: what can't be reversed is written off (`net`, the
    default), or repaid by the employee (`gross`). Choose `gross` where the employee gets that tax or
    contribution back in person.
  - *`tolerance`*: how far a wrong slip's tax or pension may be from the bands. The default is 0.
- `permitted_deductions`
  - `protected`: the least take-home on a day when anything is recovered.
  - `percent`, *`final_percent`*: the most that's recovered from net pay, and from a leaver's final pay.
  - `recovery_priority`, *`priorities`*: the recovery's rank, and that of each other kind of deduction.
    A smaller number ranks higher, and the recovery loses a tie.
  - *`write_off_up_to`*: the most that's written off, and not invoiced, when someone leaves.
  - *`changes`*, with strictly rising dates: each has `from`, and any of *`protected`*, *`percent`* and
    *`final_percent`*. It applies to recorded, forecast and final pay that's dated on or after `from`,
    which may be before the claim. What it leaves out carries on as it was. If no `final_percent` is in
    force on the day of a final pay, that day's `percent` applies.
- `slips`: each has `paid_on`, the `tax` and `pension` that were withheld, and `lines`. A line has a
  `name`, the gross that was `paid`, the `correct` gross, and a *`treatment`* of `ordinary`,
  `not_pensionable` or `tax_free`.
- *`future_pay`*, in date order: each has `on`, `net` (after tax and pension) and *`deductions`* by kind.
  It repeats *`times`* times, at an *`interval`* of `week`, `two_weeks`, `four_weeks`, `month` (the
  default) or `month_end`. `month` keeps the day of `on`. `month_end` falls on each month's last day,
  and is refused unless `on` is one.
  Days before the claim are skipped. For a leaver, forecast all pay up to the last day, since only
  [a forecast that stops well short](#the-schedule) is noticed. Unpaid time can be forecast with a `net`
  of 0.
- *`events`*: what has happened since the claim, in order.

## Events
Each event has a `type`, and the fields below.

| `type` | Fields | What it records |
|-|-|-|
| `pay` | `on`, `net`, *`deductions`*, `recovered` | A pay day has passed. |
| `received` | `party`, `amount` | Money came back outside payroll. |
| `written_off` | `party`, `amount` | The employer gave up an amount. |
| `leaving` | `last_day`, *`final_pay`* | The employee is leaving. |
| `agreement` | `from`, `installment`, *`until`*, *`sweep`* | Deductions are limited or paused. |
| `dispute` | `amount` | The employee disputes a part of the debt. |
| `ruling` | *`waived`*, *`released`*, *`on`* | A dispute was decided. |
| `repayment_plan` | `first_due`, `installment` | A leaver will pay the remainder monthly. |

A `party` is `employee`, `tax_office` or `pension_fund`.

### Pay
A `pay` event's `deductions` are those that were due, before any gave way. If the pay went out on another
day, give the date that it has in the forecast or the notice, so that it takes that day's place.

If any entry of `future_pay` lists a deduction, every `pay` event and `final_pay` has to give its own
`deductions`, or the case is refused. Write `{}` for none.

### Leaving
A `leaving` event is called a *notice*, and a later one replaces an earlier one. Its `final_pay` has `on`,
`net` and *`deductions`*. The *final pay* is the one that the latest notice at the time names. A leaver's
forecast stops at the last day, or just before the final pay if that's sooner.

### Agreements and sweeps
No pay dated `from` to `until`, both included, gives more than the agreement's `installment`, apart from
a leaver's final pay and a sweep. An installment of 0 is a pause. Where several agreements cover a day,
the last one given applies, with its own `sweep`. An agreement is refused if `until` is before `from`, or
if `from` isn't after the last recorded pay.

A *sweep* saves a small last deduction. Where a day's installment would leave the agreement's `sweep` or
less to deduct, that day takes the rest too, if its limits allow all of it. So 760.00 at 150.00 a month,
with a `sweep` of 10.00, ends with a fifth deduction of 160.00. If the limits don't allow it all, the day
gives no more than its installment, and a later day may sweep.

The `sweep` is 0 by default, and a pause never sweeps. What's disputed at the time is no part of the
rest. A recorded deduction may sweep on the same conditions, and needn't.

### Disputes and rulings
A dispute's `amount` adds to what's disputed, up to what the employee owes. That stays outstanding, and no
deduction, receipt or write-off can take it.

A ruling writes off what's `waived`, and lets what's `released` be recovered again. Together they can't be
more than is disputed, and the rest stays disputed.

A ruling's `on` is its date. From that event onward, pay dated before `on` is past: it isn't planned, and
recording it or naming it as the final pay is refused. So record such pay first. Pay dated `on` itself is
still to come. A later ruling with an earlier date, or with none, never brings a day back. Dues keep
their dates, so add a new `repayment_plan` after a late ruling.

### Repayment plans
A plan needs an earlier `leaving`, a `first_due` on or after the claim, and an `installment` above 0. The
remainder then falls due monthly, as the interval `month` does. What's `received` from the employee after
that pays the earliest dues, and any other change moves the plan's end. A later plan replaces an earlier
one, and starts afresh. The case is refused if a due would fall after the year 9999.

## The schedule
The outcome's `schedule` has the planned deductions, which it calls `installments` whether or not there's
an agreement. It also has the `remainder` that they leave, what's `disputed`, and a plan's unpaid `dues`,
each with `on` and `amount`. The remainder leaves out what's disputed. `next_step` is the first of these
that fits:

| `next_step` | When |
|-|-|
| `await_ruling` | there's no remainder, and something is disputed |
| `nothing` | there's no remainder |
| `await_more_pay` | the employee isn't leaving |
| `collect` | there's a repayment plan. No other step has dues |
| `await_more_pay` | the leaver's last day, or the final pay's date if that's sooner, is more than 31 days after the latest of the claim, any ruling's date, any recorded pay and any forecast day |
| `write_off` | the remainder and what's disputed are together at most `write_off_up_to` |
| `invoice` | otherwise |

## Warnings in the statement
A warning is the statement's last line. It changes no figure, and isn't in the JSON.

**"Before paying arrears, check that no slip already put another right."** The employee has both arrears
and an amount that's too old, and the slips can't show whether one made up for the other. If it did, move
the amount of the correction between the two slips' `correct`: lower it on the line that paid too little,
and raise it on the line that paid too much. Leave `paid`, `tax` and `pension` as they really were. So if
November paid 2,800.00 of 3,000.00 and December made it up with 3,200.00, give a `correct` of 2,800.00
and 3,200.00. Neither slip then counts as wrong by that amount.

**"The employee keeps 760.00 of the claim. Check that its tax and pension can still be reversed."** Events
have waived or written off that much of the employee's debt, and the tax office or the fund still has
something outstanding. The law on this varies. Where the tax or the pension can't be reversed, record
`written_off` for `tax_office` or `pension_fund`. The line stays until neither has anything outstanding.

## Limits to know about
**It trusts the dates and figures that you give.** Nothing checks that two dates aren't really the same
pay, or that an event wasn't entered twice. Nor does anything check that a forecast is complete, except
that a leaver's remainder waits if their pay ends more than 31 days after the latest known day.

**A deduction that broke the limits can't be recorded as one.** If payroll took 300.00 where 248.00 was
allowed, a `pay` event for it is refused. Book the 300.00 as `received` from the employee, and also add a
`pay` event for that day with a `recovered` of 0. Without that second event, the day is planned again.

**An underpayment that's found later can refuse recorded deductions.** Adding it to a slip lowers the
debt, and nothing can be booked beyond what's owed. So if more has already been recovered than the new
debt, the case is refused at the event that goes over, though it was lawful when it was made. The library
works out no refunds, so payroll has to work out and repay the difference itself.

**A notice can't be withdrawn.** No event says that a leaver is staying after all. The nearest thing is a
new notice with a `last_day` of 9999-12-31 and no `final_pay`. That brings the forecast back, but any
repayment plan stays in force.

**A point is always a decimal point.** `1.800` is read as 1.80, with or without quotes, so a `protected`
that's written that way protects almost nothing. `"1,800"` is refused. Write `1800`.

## The library
To use it in another Stet project, add this project's src folder, and not its top:

    stet add PATH/src payroll/recovery

[examples/one_slip.stet](examples/one_slip.stet) is a whole program to start from. In your project, its
`import /src/recovery` becomes `import payroll/recovery`, and any other, such as `import /src/slips`,
becomes `import payroll/recovery/slips`. The library reads no files and no clock.

| Call | To |
|-|-|
| `assessment.assess(slips, tables, claimed_on)` | find what can be claimed from each party |
| `Recovery.new(assessment, policy)` | start a recovery, whose `ledger` has the balances. The policy has the limits and their `changes` |
| `recovery.schedule(forecast)` | plan the deductions that are still to come |
| `recovery.record_pay(pay, amount)` | record a deduction that was made |
| `recovery.settle(party, how, amount)` | record a repayment, a reversal or a write-off |
| `recovery.leave(leaving)` | record a last day and a final pay |
| `recovery.agree(agreement)` | limit deductions to an installment, with a sweep of a small rest, or pause them |
| `recovery.dispute(amount)` | hold back a part of what the employee owes |
| `recovery.record_ruling(ruling)` | waive or release what's disputed, and put pay from before the ruling's date in the past |
| `recovery.plan_repayment(plan)` | have a leaver pay the remainder monthly |
| `Case.parse(json).work_out()` | do all of that from a case file |

The rules on the dates of tax years, changes and month-end runs are in their types. `Case.parse` refuses
a file that breaks one, and building such a value in code panics. A `Recovery` doesn't keep the
forecast, so its own calls take a `Pay` just as it's given, and can't tell that its deductions were
forgotten.

## What's proved
`stet prove` proves the rules below for every input that the library accepts, both for its calls and for
a whole case. A rule that's about a particular call is proved of that call alone. None covers a call that
panics or never ends.

The rules go by the dates and figures that are handed in, so [the limits above](#limits-to-know-about)
still apply. A *notice* is a `leaving` event, and the *final pay* is the one that the latest notice at the
time names.

**The claim**
- The overpayment is the sum of what each line was paid too much. Its tax and pension are what the
  slip really withheld, less what the year's bands would take without the overpayment. They're never
  negative, or more than the overpayment. So a slip that's off the bands, within the tolerance, can
  change what the employee is asked for.
- On a slip that agrees with the bands exactly, the net overpaid less the net underpaid is just what
  the employee got beyond the correct net pay.
- What each party is asked for or owed, and what's closed or too old, is just what the slips and the
  tables' dates and bases give. That includes counting the months of a time limit.
- The assessment lists each wrong slip once, oldest first, with that slip's own figures.
- The employee is never asked for pay that's too old, or for tax or pension that can be reversed.
- The same slips and tables with a smaller `claim_months` never ask more of any party, or lower its
  arrears.
- Every cent of underpayment is offset or reported as arrears, and no party is claimed from while the
  employer owes it arrears. Pay that's too old cancels no underpayment but that of its own slip.
- Slips are refused just when a date is repeated or after the claim, a wrong slip has no tax year or
  is off the bands by more than the tolerance, or the amounts are too large.

**The deductions**
- A deduction, planned or recorded, keeps within the percentage in force on its own day. If it takes
  anything, it leaves at least that day's protected amount. The final percentage applies only to the
  final pay, but a new notice can name a second one.
- Other deductions give way to it only if they rank strictly lower, from the lowest up, and no further
  than the protected amount needs. For recorded pay, the displaced amounts and the take-home are what
  payroll should have made them. The library isn't told whether it did.
- A whole case whose forecast lists a deduction is accepted only if each `pay` event and `final_pay`
  gives its own `deductions`.
- Apart from the final pay, a deduction keeps to the last agreement that covers its day. It's above the
  installment only if it clears all that's undisputed, and then by no more than the `sweep`. A pause
  takes nothing.
- No agreement loosens the percentage, the protected amount or the ranks, or covers pay that was already
  recorded.
- A change of limits leaves those of every earlier day as they were.
- Nothing is planned or recorded before the claim, or twice for one date. Once there's a notice, nothing
  more is planned or recorded after the final pay, or after the last day if there's no final pay.
- Each forecast pay that's still to come gives all that the limits and the agreements allow, until
  all that's undisputed is taken. For a leaver, that means the forecast up to the last day, and the
  final pay.
- A planned deduction sweeps whenever an installment above 0 would leave the `sweep` or less, and the
  day's limits allow both together. Otherwise it's the least of what's left to deduct, what the limits
  allow and any installment.
- If pay is as forecast, `record_pay` accepts each planned amount in turn, and they leave the
  schedule's remainder.
- `schedule` accepts every forecast that's in date order, unless a day's deductions are too large, or
  a plan couldn't collect all that's undisputed by the end of the year 9999.

**Disputes and dues**
- What's disputed is the disputes less the rulings, and is still outstanding after every event. So
  nothing but a ruling lets it be deducted, received or written off.
- Once there's a dated ruling, no pay from before that date is planned, recorded or named as the final
  pay, whatever events follow. So nothing that it releases is deducted from such pay.
- The planned deductions, the remainder and what's disputed add up to what the employee owes, and
  `next_step` follows [its table](#the-schedule). So nothing that's disputed is planned, invoiced or
  collected. No invoice or write-off is proposed while a leaver's last day and any final pay are both
  more than 31 days after the claim, the rulings, the recorded pay and the forecast.
- Dues add up to the remainder. They fall monthly under the latest plan, from the first that the
  employee's receipts since then haven't paid. Each is a whole installment, except that the first may
  be partly paid, and the last may be less.

**The books**
- Recovered (which includes the offset), written-off and outstanding amounts add up to the overpayment
  exactly, after any events. Each event is booked once, as what it is, to the party that it names.
- Each call that records an event accepts it just if it keeps the rules, and one that's refused changes
  nothing.
- The JSON report reads back as the outcome's own figures, with each party's under its name, and its
  balances add up to the overpayment.

## What's only tested
The proofs start from a case that has been read, and stop at the outcome and the text of its JSON.
`stet test --scripts` runs the tests, which also cover these:
- Reading case files, the names in the JSON, the statement and its warnings, the messages and the
  command itself.
- That `work_out` accepts every valid case, such as one whose dues end by the year 9999 only because
  deductions are planned, or one that leaves out `deductions` when its forecast has none.
- That a whole case, run again with a change of limits, has the same deductions before that change.
- That a whole case, run again with each planned deduction as a `pay` event, is accepted, shows the
  same take-home and displaced amounts as were planned, and keeps the rest of its schedule, except that
  recording the final pay ends a wait for more pay.
- How the offset is divided among the parties.
- Which of two lower deductions gives way first in a tie, and that none is listed as displaced twice.
- That nothing panics. Sums and ranges that the compiler can't prove are checked at run time.
- Speed. A case with 100,000 slips and 400,000 pay days takes about a second, even if the limits
  or the agreement change on each. Memory grows with the number of forecast days times their
  deductions, even after the debt is cleared.

Slow, plain models check the assessment on drawn bands, dates and tolerances, and whole cases and their
statements on drawn ranks, changes of limits, pay and events. Those tests are the files src/drawn_*.tests.
The others are named for their subject, such as src/sweeps.tests, and share the samples in src/sample*.tests.

[NOTES.md](NOTES.md) has the rules that must always hold, and the smaller ones.
