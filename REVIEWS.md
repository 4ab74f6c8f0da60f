# Reviews

## 2027-01-09, at f5665a9
One small bug, and none in credit, cancellations, corrections or access.

Unless it says otherwise, each case starts afresh with ten modules worth 100.00 each, split 30/50/20.
Pisa, under INFN, pledges the deliveries. Bonn, under BMBF, pledges the tests and installations.

### Bug: a control character at either end of a reference makes it count twice
**Input.** INFN has a cash pledge of 500.00. The coordinator sends this to `POST /agencies/1/payments`,
then again with the reference `"INV-1\u001d"`, and again with `"\u0002INV-1"`. Barcode scanners can add
those characters.

    {"reference": "INV-1", "amount": 100, "paid_on": "2027-01-01"}

**Right answer.** The last two get 400, as `"INV-1\u200b"` does, and INFN has paid 100.00. NOTES.md
says that a name or a reference "is refused if it begins or ends with a space or an invisible
character", and these show nothing.

**What it did.** All three got 201, and INFN has paid 300.00. U+001A, U+007F and U+0096 get through
too. So do shipments, reports and names: the delivery reports `"R1"` and `"R1\u001d"`, each passing
three of a batch of ten, gave Pisa 180.00 where 90.00 is right.

### For the owner to decide
I saw each of these. The first five follow from README.md or NOTES.md, but could cost someone.

1. **Spares that are on their way can be cancelled.** With two spares approved, Pisa ships twelve. The
   two are cancelled, and then all twelve pass. Pisa gets 300.00, not 360.00, and the amendment doesn't
   show the board that they had been shipped. Likewise, once all of Bonn's tests are transferred, a
   report of tests that it had already done gets 409 `no_pledge`.
2. **Spares that were turned into cash can't be cancelled.** Pisa delivers ten, and its two spares are
   replaced with cash. Cancelling them gets 409 `not_unfinished`, so INFN owes 60.00 for good, for
   units that nobody wants.
3. **Cancelling a spare's delivery leaves its later stages owed.** Two spares are approved at every
   stage, and only their deliveries are cancelled. With all ten modules installed, BMBF owes 140.00 for
   units that nobody will deliver, and no hold-up says why. A second cancellation clears it.
4. **An invisible character inside a reference makes it another one.** `"INV-\u200b1"` counts beside
   `"INV-1"`, and so does one with the hyphen U+2010. They look the same in a list.
5. **Spares that have earned credit can't be cancelled,** even once they've failed their tests. This is
   the open question in NOTES.md.
6. **A mistyped filter is ignored.** `GET /credits?institute=1` gets 200 with every institute's lines,
   which could be taken for one institute's statement. A mistyped field in a body gets 400.

The tickets have settled these, and they work as written:
- Pisa can cancel its whole first pledge against ten spares of Bonn's. INFN then owes 0.00, and Bonn's
  own cancellation gets `too_few_spares`.
- An approved cancellation can block a correction for good, such as ten passed that should be twelve.
- An approval can take credit from an institute that the proposed correction didn't list.

### What I tried
- 150 random histories of 120 steps, against a model of my own that follows each unit. They had every
  kind of amendment, and corrections of shipments and reports. Statuses, values, credit changes,
  balances, hold-ups, statements and stock all agreed.
- On two copies, 40 races each of two cancellations, a cancellation against a report and against a
  correction, the same proposal twice, a void against a report, and two payments. Then 900 reports from
  24 callers, retried with an `Idempotency-Key` while one copy was killed and restarted. Each counted once.
- No token, a wrong token, other roles and another agency on payments and their corrections, and
  someone else's `Idempotency-Key`.
- Odd dates, amounts, text, ids and cursors, and the largest quantity and value. Nothing got a 500.
- 700 pledges on one component, 400 approved amendments on one with 200, 2,000 components in one
  assembly, and corrections behind 3,000 reports while more arrived. The slowest request that I timed
  took 1.1 s.

I didn't try upgrading an earlier release's database, or restarting Postgres.
