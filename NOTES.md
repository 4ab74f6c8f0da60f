# Notes

## Open questions about the spec
None.

## Rules that must always hold
1. A component earns its agreed value only once, however many institutes share its stages.
2. Moving unfinished work, replacing it with cash or correcting an entry never changes the project's
   total. An approved cancellation lowers it by exactly its value, and changes no other agency's
   commitment.
3. Nobody loses credit for work that was accepted, except by a correction that the board has approved.
4. Spares earn nothing without an amendment that the board has approved.
5. Credit comes only from units that the laboratory accepted, stage by stage, in order.
6. No shipment, report, amendment or payment counts twice, even if it's sent twice or at once, or its
   reference is retyped in another case or with a hidden character. So no amendment is approved with
   an approved one's terms, unless it said that it's in addition.
7. An agency owes exactly what it committed to, less its institutes' credit and the cash it has paid.
   Its replacements always agree with the hold-ups, and never change what's owed or credited.
8. After any corrections, even ones approved while other entries arrive, credit, stock, balances and
   hold-ups are what the right entries would have given.
9. An institute's statement always adds up to its credit.
10. Nothing is erased, and a statement's old lines never change. What was first entered, and who
    changed it and why, can always be read.
11. No stage's agreed number ever falls below the component's quantity, even if cancellations are
    approved at once.
12. No amendment takes away a delivery that's on its way and would earn credit by passing.
13. No filter that a caller sends is silently ignored.

## Other rules
- An agency's commitment follows the work. Work that moves to an institute of another agency lowers
  one agency's commitment and raises the other's.
- A unit that's rejected later keeps its earlier credit, and its replacement earns only the stages
  that were left. Replacing it is the duty of whoever was credited, and no amendment moves that duty
  or turns it into cash.
- A stage's value is rounded for each unit. A million at 0.05, split 33/33/34, earn 10,000, 20,000
  and 20,000.
- One board member's approval is enough. The admin is trusted with every token.
- An agency's cash pledge, its payments and their corrections are shown only to the board, the
  coordinator and its own institutes. Gaps in the ids of payments and corrections may show that other
  agencies have some.
- An institute's credit at a stage is the most good units that it has had there at once, up to what it
  promised at that time. A good unit has passed that stage, and hasn't been rejected since.
- If an institute has good units beyond its promise, an amendment that raises the promise credits
  them at once. That holds for a transfer as well as for spares.
- Approved spares earn only the stages that their amendment lists, so they needn't be installed.
  They don't raise what the assembly needs.
- A cancellation with too few spares at any stage gets `too_few_spares`, even if the institute also
  has too few unfinished units.
- Spares that have earned credit can't be cancelled, even if they were rejected later.
- Spares that were cancelled still count as approved terms, so asking for them again is a second lot.
- Work that cash has replaced earns no credit, whoever does it, and can't be turned back into work or
  cancelled.
- An amendment is checked when it's proposed and again when it's approved. If the work has overtaken
  it, none of it applies, and it stays proposed.
- An institute may only propose an amendment that it's a party to, and only record its own
  shipments. It may ship a component if it has a pledge for any of its stages.
- A delivery is the shipper's work. A test or an installation has to name the laboratory, or an
  institute with a pledge for that stage.
- A unit that never arrives is rejected at delivery. A repaired one is shipped again in a new batch.
- Units have no serial numbers. If several institutes tested a batch, its units are taken to be
  installed in the order that they were tested, and in each report those that pass come first.
- A rejected unit's replacement is shown as awaited from whoever was credited for it, even if its
  later stages have moved. Anyone's good unit fills the gap.
- Hold-ups are listed by due date. One is overdue from the day after that, in UTC, while deliveries
  are missing.
- A shipment's reference is unique for its institute and component, a report's for its batch and
  stage, and a payment's for its agency. Void entries don't count for that. If an earlier build stored
  one in two cases, both count.
- A hidden character is a control character (even a tab), a line or paragraph separator, one that
  Unicode calls default-ignorable, or one of a few others that draw nothing, such as the blank Braille
  pattern. A space of any width, even a no-break one, isn't hidden.
- Terms may be proposed again once their amendment is rejected or withdrawn.
- Repeats that an earlier build approved stand, and the latest of them is the one with the highest id.
- A repeat that an earlier build left open can't be approved once another with its terms is. It has
  to be rejected or withdrawn before a second lot can be proposed.
- A payment can't exceed what the agency owes in cash.
- A payment's date is only checked as it's sent. So an open correction that an earlier build stored with
  a future date can still be approved, but a new `to` that repeats a stored future date gets 400.
- A correction is worked out from the component's reports and approvals of amendments, in the order
  that they were saved. An entry that's voided and entered again takes a new place at the end.
- Those that an earlier build stored go by their times, and a report comes before an approval with
  the same time. A batch's own reports keep the order of their ids, even if the clock went back.
- An approved amendment only has to fit where it was approved, and not where it was proposed. An open
  one never blocks a correction.
- A correction that names the wrong institute for a report's work, or an unknown one, gets 409
  `does_not_fit`. One that would leave a report with no units gets 400, so void the report instead.
- In a correction's `to`, a null figure gets 400. `"void": false` is the same as leaving it out.
- If the laboratory's work is corrected away, its component still lists it, with an empty share.
- Someone whose role can't record that kind of entry gets 403, whether or not the entry exists.
- A GET's unknown parameter or empty filter gets 400 even if the caller's role may not use the route,
  or the row doesn't exist. A write has no filters, and ignores its query.
- `/healthz` takes a database that hasn't answered in three seconds to be unreachable.
- There's one currency, with two decimal places. No amount, and no component with its spares, is
  worth more than 100,000,000,000. No batch or stage has more than 100,000,000 units.
