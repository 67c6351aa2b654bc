# Overpaid Wages Recovered

A library, with a small command, that turns a payroll overpayment into a fair recovery schedule. From
the pay slips, the correct pay and the employer's tables, it works out what the employee really
received in excess, what the tax office and the pension fund can give back, and what is too old to
claim. It offsets underpayments, schedules deductions from future pay, and revises them if the
employee leaves.

    stet build                                 # writes tmp/main
    tmp/main examples/allowance.json           # a statement for people
    tmp/main --json < examples/allowance.json  # the same outcome for programs

[That example](examples/allowance.json) is an ended allowance that was paid for fourteen months, and
[this is its statement](examples/allowance.txt). The command exits with 1 if the case is refused, with
2 for a wrong option or an unreadable file, and with 3 if its output is lost.

## The library
[examples/one_slip.stet](examples/one_slip.stet) is a whole program to start from. The library reads
no files and no clock.

| Call | To |
|-|-|
| `assessment.assess(slips, tables, claimed_on)` | find what can be claimed from each party |
| `Recovery.new(assessment, policy)` | start a recovery, whose `ledger` has the balances |
| `recovery.schedule(forecast)` | plan the deductions that are still to come |
| `recovery.record_pay(pay, amount)` | record a deduction that was made |
| `recovery.settle(party, how, amount)` | record a repayment, a reversal or a write-off |
| `recovery.leave(leaving)` | record a last day and a final pay |
| `Case.parse(json).work_out()` | do all of that from a case file |

## A case file
Amounts have two decimal places, and percentages four. A name in *italics* may be left out.

- `claimed_on`: the day of the claim, on which every time limit is judged.
- `tables`
  - `tax_years`: each has `from`, `to`, `open_until` (the last day for a correction), and bands for
    `tax` and *`pension`*. A band takes `percent` of one period's pay from `above` up to the next band.
    If the bands changed in a year, list each part.
  - `claim_months`, `pension_refund_months`: how long pay can be claimed back, and a contribution
    refunded.
  - *`closed_tax_basis`*, *`closed_pension_basis`*: what can't be reversed is written off (`net`, the
    default), or repaid by the employee (`gross`).
  - *`tolerance`*: how far a wrong slip's tax or pension may be from the bands. The default is 0.
- `permitted_deductions`
  - `protected`: the least take-home on a day when anything is recovered.
  - `percent`, *`final_percent`*: the most that's recovered from net pay, and from a leaver's final pay.
  - `recovery_priority`, *`priorities`*: the recovery's rank, and that of each other kind of deduction.
    A smaller number ranks higher, and the recovery loses a tie.
  - *`write_off_up_to`*: the most that's written off, and not invoiced, when someone leaves.
- `slips`: each has `paid_on`, the `tax` and `pension` that were withheld, and `lines`. A line has a
  `name`, the gross that was `paid`, the `correct` gross, and a *`treatment`* of `ordinary`,
  `not_pensionable` or `tax_free`.
- *`future_pay`*, in date order: each has `on`, `net` (after tax and pension) and *`deductions`* by kind.
  It repeats *`times`* times, at an *`interval`* of `week`, `two_weeks`, `four_weeks` or `month` (the
  default).
- *`events`*, in the order that they happened. Add one and run the case again to revise the schedule.

  | `type` | Fields |
  |-|-|
  | `pay` | `on`, `net`, *`deductions`*, `recovered`. If the pay went out early, give its forecast date, so that it takes that day's place |
  | `received`, `written_off` | `party` (`employee`, `tax_office` or `pension_fund`), `amount` |
  | `leaving` | `last_day`, and *`final_pay`* with `on`, `net` and *`deductions`* |

## What's proved
These hold for every input that the library accepts.
- A deduction, planned or recorded, leaves at least the protected amount, keeps within the
  percentage, and displaces only deductions of lower priority.
- The overpayment is the sum of what each line was paid too much. Recovered (which includes the
  offset), written-off and outstanding amounts add up to it exactly, after any events.
- Every cent of underpayment is offset or reported as arrears, and no party is claimed from while the
  employer owes it arrears.
- No more is claimed than was overpaid on the slips that are within the time limit. Counting that
  limit's months is only tested.
- The planned deductions and the remainder add up to what the employee owes. No date is planned twice,
  or on or before a recorded one.

## What's only tested
- The tax and pension figures, and how the claim is shared among the three parties, against a model
  that runs the payroll again with the correct pay.
- That a schedule takes as much as is allowed, which pay days a leaver still has, and how much each
  lower deduction gives up, against a model that takes a cent at a time.
- Reading case files, which inputs are refused, and both kinds of output. A case with 100,000 slips and
  400,000 pay days takes about a second.

[NOTES.md](NOTES.md) has the open questions and the smaller rules.
