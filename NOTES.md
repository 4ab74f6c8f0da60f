# Notes

## Open questions about the spec
None.

## Rules that must always hold
1. A component earns its agreed value only once, however many institutes share its stages.
2. Moving unfinished work, replacing it with cash or correcting an entry never changes the project's
   total. An approved cancellation lowers it by exactly its value, and changes no other agency's
   commitment.
3. Nobody loses credit for work that was accepted, except by a correction that the board has approved.
4. Spares earn nothing without an amendment that the board has approved.
5. Credit comes only from units that the laboratory accepted, stage by stage, in order.
6. No shipment, report, amendment or payment counts twice, even if it's sent twice or at once, or its
   reference is retyped in another case or with a hidden character. So no amendment is approved with
   an approved one's terms, unless it said that it's in addition.
7. An agency owes exactly what it committed to, less its institutes' credit and the cash it has paid.
   Its replacements always agree with the hold-ups, and never change what's owed or credited.
8. After any corrections, even ones approved while other entries arrive, credit, stock, balances and
   hold-ups are what the right entries would have given.
9. An institute's statement always adds up to its credit.
10. Nothing is erased, and a statement's old lines never change. What was first entered, and who
    changed it and why, can always be read.
11. No stage's agreed number ever falls below the component's quantity, even if cancellations are
    approved at once.
12. No amendment takes away a delivery that's on its way and would earn credit by passing.
13. No filter that a caller sends is silently ignored.

## Other rules
README.md has the main ones, and these aren't in it.

### Credit
- A stage's value is rounded for each unit. A million at 0.05, split 33/33/34, earn 10,000, 20,000
  and 20,000.
- If an institute has good units beyond its promise, a transfer or spares that raise the promise credit
  them at once.
- Work that cash has replaced earns no credit, whoever does it, and can't be turned back into work or
  cancelled.
- Units have no serial numbers. If several institutes tested a batch, its units are taken to be
  installed in the order that they were tested, and in each report those that pass come first.
- A replacement is awaited from whoever was credited, even if the unit's later stages have moved.
  Anyone's good unit fills the gap.

### Entries
- An institute may only record its own shipments, and only of a component with a stage that it has
  promised. A repaired unit is shipped again in a new batch.
- A delivery is the shipper's work. A test or an installation has to name the laboratory, or an
  institute that has promised units of that stage.
- A payment can't exceed what the agency owes in cash.
- A shipment's reference is unique for its institute and component, a report's for its batch and
  stage, and a payment's for its agency.
- A hidden character is a control character (even a tab), a line or paragraph separator, one that
  Unicode calls default-ignorable, or one of a few others that draw nothing, such as the blank Braille
  pattern. A space of any width, even a no-break one, isn't hidden.

### Amendments
- An institute may only propose an amendment that it's a party to.
- Approved spares earn only the stages that their amendment lists, so they needn't be installed.
- Spares that have earned credit can't be cancelled, even if they were rejected later.
- Spares that were cancelled still count as approved terms, so asking for them again is a second lot.
- Every amendment shows its `in_addition_to`, or null.
- Of the repeats that an earlier release approved, the latest is the one with the highest id. One that
  it left open can't be approved once another with its terms is. That gets 409 with no `code`, after
  `too_large` and before `units_in_transit`, and it has to be closed before a second lot is proposed.

### Corrections
- A correction is worked out from the component's reports and approvals of amendments, in the order
  that they were saved. Those from a release before corrections go by their times, with a report
  before an approval at the same time, but a batch's own reports keep the order of their ids.
- An approved amendment only has to fit where it was approved, and not where it was proposed. An open
  one never blocks a correction.
- A correction that names the wrong institute for a report's work, or an unknown one, gets 409
  `does_not_fit`. One that would leave a report with no units gets 400, so void the report instead.
- In a correction's `to`, a null figure gets 400. `"void": false` is the same as leaving it out.
- A payment's date is only checked as it's sent. So one that's stored with a future date counts, and can
  be voided or corrected in its amount alone, and a stored correction to such a date can be approved.
  But a new `to` that repeats that date gets 400.
- If the laboratory's work is corrected away, its component still lists it, with an empty share.

### Access and requests
- One board member's approval is enough. The admin is trusted with every token.
- Gaps in the ids of payments and corrections may show that other agencies have some.
- Proposing a correction gets 403 if the caller's role can't record that kind of entry, whether or not
  the entry exists.
- A GET's unknown parameter or empty filter gets 400 even if the caller's role may not use the route,
  or the row doesn't exist. Writes and `/healthz` ignore their query.
- `/healthz` takes a database that hasn't answered in three seconds to be unreachable.
