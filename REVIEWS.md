# Reviews

## 2027-01-09, at f5665a9
One small bug, and none in credit, cancellations, corrections or access.

Unless it says otherwise, each case starts afresh with ten modules worth 100.00 each, split 30/50/20.
Pisa, under INFN, pledges the deliveries. Bonn, under BMBF, pledges the tests and installations.

### Bug: a control character at either end of a reference makes it count twice
**Input.** INFN has a cash pledge of 500.00. The coordinator sends this to `POST /agencies/1/payments`,
then again with the reference `"INV-1\u001d"`, and again with `"\u0002INV-1"`. Barcode scanners can add
those characters.

    {"reference": "INV-1", "amount": 100, "paid_on": "2027-01-01"}

**Right answer.** The last two get 400, as `"INV-1\u200b"` does, and INFN has paid 100.00. NOTES.md
says that a name or a reference "is refused if it begins or ends with a space or an invisible
character", and these show nothing.

**What it did.** All three got 201, and INFN has paid 300.00. U+001A, U+007F and U+0096 get through
too. So do shipments, reports and names: the delivery reports `"R1"` and `"R1\u001d"`, each passing
three of a batch of ten, gave Pisa 180.00 where 90.00 is right.

### For the owner to decide
I saw each of these. The first five follow from README.md or NOTES.md, but could cost someone.

1. **Spares that are on their way can be cancelled.** With two spares approved, Pisa ships twelve. The
   two are cancelled, and then all twelve pass. Pisa gets 300.00, not 360.00, and the amendment doesn't
   show the board that they had been shipped. Likewise, once all of Bonn's tests are transferred, a
   report of tests that it had already done gets 409 `no_pledge`.
2. **Spares that were turned into cash can't be cancelled.** Pisa delivers ten, and its two spares are
   replaced with cash. Cancelling them gets 409 `not_unfinished`, so INFN owes 60.00 for good, for
   units that nobody wants.
3. **Cancelling a spare's delivery leaves its later stages owed.** Two spares are approved at every
   stage, and only their deliveries are cancelled. With all ten modules installed, BMBF owes 140.00 for
   units that nobody will deliver, and no hold-up says why. A second cancellation clears it.
4. **An invisible character inside a reference makes it another one.** `"INV-\u200b1"` counts beside
   `"INV-1"`, and so does one with the hyphen U+2010. They look the same in a list.
5. **Spares that have earned credit can't be cancelled,** even once they've failed their tests. This is
   the open question in NOTES.md.
6. **A mistyped filter is ignored.** `GET /credits?institute=1` gets 200 with every institute's lines,
   which could be taken for one institute's statement. A mistyped field in a body gets 400.

The tickets have settled these, and they work as written:
- Pisa can cancel its whole first pledge against ten spares of Bonn's. INFN then owes 0.00, and Bonn's
  own cancellation gets `too_few_spares`.
- An approved cancellation can block a correction for good, such as ten passed that should be twelve.
- An approval can take credit from an institute that the proposed correction didn't list.

### What I tried
- 150 random histories of 120 steps, against a model of my own that follows each unit. They had every
  kind of amendment, and corrections of shipments and reports. Statuses, values, credit changes,
  balances, hold-ups, statements and stock all agreed.
- On two copies, 40 races each of two cancellations, a cancellation against a report and against a
  correction, the same proposal twice, a void against a report, and two payments. Then 900 reports from
  24 callers, retried with an `Idempotency-Key` while one copy was killed and restarted. Each counted once.
- No token, a wrong token, other roles and another agency on payments and their corrections, and
  someone else's `Idempotency-Key`.
- Odd dates, amounts, text, ids and cursors, and the largest quantity and value. Nothing got a 500.
- 700 pledges on one component, 400 approved amendments on one with 200, 2,000 components in one
  assembly, and corrections behind 3,000 reports while more arrived. The slowest request that I timed
  took 1.1 s.

I didn't try upgrading an earlier release's database, or restarting Postgres.

## 2027-01-09, at 37a62ce
A second look at the same code, where the first didn't go. I found no new bug in the program, and one
wrong line in NOTES.md. The bug above is still open. Cases start as they do above.

### A rule in NOTES.md promises more credit than is given
**Input.** Pisa delivers twelve, Bonn's test rejects four, and the board approves two spares from Pisa,
for delivery only.

**What NOTES.md says.** Credit is "the most good units that it has had there at once, up to its
promise". Pisa has had twelve and promises twelve, so that's 360.00.

**What it did.** Pisa has 300.00, since the two extra units were rejected before they were promised.
Case 8 of the corrections ticket asks for 300.00, so the program is right and the line is wrong.

### For the owner to decide
I saw each of these. None breaks a stated rule, but each could cost someone.

1. **Putting a report's reference right can lower credit.** Pisa delivers six and then four, and Bonn's
   test rejects two of the six. The second delivery's report is voided and entered again with the same
   figures, as README.md advises. Pisa had 300.00, and now has 240.00 until it replaces the two.
2. **An agency's cash pledge can't be put right, nor an institute's agency.** If BMBF is entered without
   its `cash_pledge`, that's 0.00 for good. A payment gets 409 `overpaid`, and entering BMBF again gets
   409 `name_taken`. "What stays final" in README.md doesn't plainly name either.
3. **Cash can replace units that are on their way.** Pisa ships ten, the board replaces them with cash,
   and then all ten pass. The laboratory has the modules, Pisa earns nothing, and INFN owes 300.00 in
   cash, which no amendment can undo. It's the first review's point 1, but the agency pays twice.
4. **The board can't see who proposed an amendment.** Pisa proposes taking over all of Bonn's work, worth
   700.00. It shows `"proposed_by": 5`, and only the admin can look up account 5. Nothing says whether
   Bonn agreed, and Bonn gets 403 for withdrawing it. Corrections show only an account's id too.
5. **`/healthz` says `ok` while Postgres is down,** though `/balances` gets 503. README.md has it saying
   "whether the server is ready", so someone may rely on it for alerts.
6. **A payment dated in the future counts today.** One with `paid_on` 2072-01-01 lowers what's owed at once.

### What I tried
- Upgrades from each of the five earlier releases, alone and in chains, with 15 random histories that
  those builds wrote. Balances, shares, hold-ups, statements and stock were unchanged. Correcting an old
  report and then correcting it back restored the balances, hold-ups and stock. The release that was
  upgraded from never started again.
- Ten upgrades that were each killed six times on the way, and then finished by two copies at once. Nothing
  was lost, and no index was left invalid. An `Idempotency-Key` and a cursor from the first release still
  worked after an upgrade. So did the service after `pg_dump` and `pg_restore`.
- Postgres cut its connections three times, crashed three times and was restarted once, while eight
  callers retried on two copies. All 10,968 writes counted once, and the balances were exact.
- 180 components, each written by twelve callers at once on two copies, by two earlier releases and this
  one. Working each out afresh for a correction gave just the credit that was stored.
- 18,000 reports on one batch, where a correction took 0.15 s at most. Also 2,000 components among 200
  institutes from 24 callers, with no 503 and an exact total. The slowest request there took 2.8 s.
- Stages worth 0.00, a payment corrected to the extreme amounts and dates, paging through hold-ups with
  the same due date, a key used on another route or with a revoked token, and misspelt nested fields.

I didn't try a pooler, a failover, or any Postgres but 15.
