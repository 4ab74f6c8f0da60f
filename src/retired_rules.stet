// Rules that are no longer in force. They're still steps of the migrations in database.stet, which
// add each and later drop it, so never edit one.
import server/db_rules

// Replaced by credit_names_its_correction, and the constraint only_a_correction_takes_credit.
pub const credit_never_falls =
  db_rules.on_update("credit_never_falls", "share", "new.credited >= old.credited")

// Replaced by report_changes_as_corrected.
pub const acceptance_is_final = db_rules.on_update("acceptance_is_final", "acceptance", "false")

// Replaced by agreed_follows_amendments.
pub const spares_are_approved = db_rules.always(
  "spares_are_approved",
  "work",
  """
    agreed = (select quantity from component where component.id = work.component_id) + (
      select coalesce(sum(case work.stage
        when 'delivery' then delivery when 'testing' then testing else installation end), 0)
      from amendment
      where amendment.component_id = work.component_id and kind = 'spares' and status = 'approved')
    """,
)

// Replaced by repeat_is_in_addition.
pub const amendment_counts_once = db_rules.on_update(
  "amendment_counts_once",
  "amendment",
  """
    new.status <> 'approved' or not exists (select 1 from amendment twin
      where twin.component_id = new.component_id and twin.id <> new.id
        and twin.status = 'approved' and twin.kind = new.kind
        and twin.institute_id = new.institute_id
        and twin.to_institute_id is not distinct from new.to_institute_id
        and twin.delivery = new.delivery and twin.testing = new.testing
        and twin.installation = new.installation and twin.reason = new.reason)
    """,
  message: "That repeats an amendment that's already approved.",
)

// Replaced by shipment_changes_as_corrected.
pub const shipment_is_final = db_rules.on_update(
  "shipment_is_final",
  "batch",
  """
    (new.id, new.component_id, new.institute_id, new.reference, new.units)
      = (old.id, old.component_id, old.institute_id, old.reference, old.units)
    """,
)

// Replaced by stock_follows_reports.
pub const stock_follows_acceptances = db_rules.always(
  "stock_follows_acceptances",
  "batch",
  """
    (select batch.in_transit
        = batch.units - coalesce(sum(case stage when 'delivery' then passed + rejected end), 0)
      and batch.awaiting_test = coalesce(sum(case stage
        when 'delivery' then passed when 'testing' then -passed - rejected end), 0)
      and batch.awaiting_installation = coalesce(sum(case stage
        when 'testing' then passed when 'installation' then -passed - rejected end), 0)
      and batch.installed = coalesce(sum(case stage when 'installation' then passed end), 0)
    from acceptance where acceptance.batch_id = batch.id)
    """,
)

// Replaced by movement_follows_acceptance, and then by movement_follows_its_cause.
pub const movement_matches_acceptance = db_rules.on_insert(
  "movement_matches_acceptance",
  "movement",
  """
    exists (select 1 from acceptance cause, batch
      where cause.id = new.acceptance_id and cause.batch_id = new.batch_id
        and batch.id = new.batch_id and batch.component_id = new.component_id
        and (new.stage <> 'delivery' or new.institute_id = batch.institute_id)
        and case
          when new.stage = cause.stage
            then new.institute_id = cause.institute_id and new.units = cause.passed
          when new.stage = 'delivery' then new.units = -cause.rejected
          when new.stage = 'testing' and cause.stage = 'installation' then new.units = (
            select -sum(greatest(0, least(lot.last_unit, judged.last_unit)
              - greatest(lot.last_unit - lot.passed, judged.last_unit - cause.rejected)))
            from (select institute_id, passed, sum(passed) over (order by id) as last_unit
                from acceptance where batch_id = new.batch_id and stage = 'testing') lot,
              (select sum(passed + rejected) as last_unit from acceptance
                where batch_id = new.batch_id and stage = 'installation' and id <= cause.id) judged
            where lot.institute_id = new.institute_id)
        end)
    """,
)

// Replaced by credit_is_earned.
pub const credit_rises_as_earned = db_rules.on_update(
  "credit_rises_as_earned",
  "share",
  "new.credited <= greatest(old.credited, least(new.promised, new.good))",
)

// Replaced by credit_follows_its_amendment.
pub const credit_names_its_amendment = db_rules.on_insert(
  "credit_names_its_amendment",
  "credit",
  """
    new.amendment_id is null or exists (select 1 from amendment
      where amendment.id = new.amendment_id and status = 'approved' and kind <> 'cash'
        and amendment.component_id = new.component_id
        and coalesce(to_institute_id, amendment.institute_id) = new.institute_id)
    """,
)

// Replaced by payment_changes_as_corrected.
pub const payment_is_final = db_rules.on_update("payment_is_final", "payment", "false")

// Replaced by new_payment_is_owed and corrected_payment_is_owed.
pub const payment_is_owed = db_rules.on_insert(
  "payment_is_owed",
  "payment",
  """
    (select sum(amount) from payment where payment.agency_id = new.agency_id)
      <= (select cash_pledge from agency where agency.id = new.agency_id) + (
        select coalesce(sum(share.in_cash * work.unit_value), 0) from institute
        join share on share.institute_id = institute.id
        join work on work.component_id = share.component_id and work.stage = share.stage
        where institute.agency_id = new.agency_id)
    """,
)

// Replaced by movement_follows_its_cause.
pub const movement_follows_acceptance = db_rules.on_insert(
  "movement_follows_acceptance",
  "movement",
  """
    exists (select 1 from acceptance cause, batch
      where cause.id = new.acceptance_id and cause.batch_id = new.batch_id
        and batch.id = new.batch_id and batch.component_id = new.component_id
        and (new.stage <> 'delivery' or new.institute_id = batch.institute_id)
        and case
          when new.stage = cause.stage
            then new.institute_id = cause.institute_id and new.units = cause.passed
          when new.stage = 'delivery' then new.units = -cause.rejected
          when new.stage = 'testing' and cause.stage = 'installation' then new.units = (
            select -sum(greatest(0, least(lot.last_tested, lot.last_judged)
              - greatest(lot.last_tested - lot.passed, lot.last_judged - cause.rejected)))
            from (select stage, institute_id, passed,
                sum(case stage when 'testing' then passed end) over (order by id) as last_tested,
                sum(case when stage = 'installation' and id <= cause.id then passed + rejected end)
                  over () as last_judged
              from acceptance where batch_id = new.batch_id) lot
            where lot.stage = 'testing' and lot.institute_id = new.institute_id)
        end)
    """,
).ignorable()

// Replaced by credit_is_earned.
pub const credit_has_its_good_units = db_rules.on_insert(
  "credit_has_its_good_units",
  "credit",
  """
    (select credited <= good from share
      where share.component_id = new.component_id and share.stage = new.stage
        and share.institute_id = new.institute_id)
    """,
).ignorable()

// Replaced by shipment_reference_is_free.
pub const shipment_counts_once = db_rules.on_insert(
  "shipment_counts_once",
  "batch",
  """
    not exists (select 1 from batch twin
      where twin.component_id = new.component_id and twin.institute_id = new.institute_id
        and lower(twin.reference collate "C") = lower(new.reference collate "C")
        and twin.id <> new.id)
    """,
)

// Replaced by report_reference_is_free.
pub const report_counts_once = db_rules.on_insert(
  "report_counts_once",
  "acceptance",
  """
    not exists (select 1 from acceptance twin
      where twin.batch_id = new.batch_id and twin.stage = new.stage
        and lower(twin.reference collate "C") = lower(new.reference collate "C")
        and twin.id <> new.id)
    """,
)

// Replaced by payment_reference_is_free.
pub const payment_counts_once = db_rules.on_insert(
  "payment_counts_once",
  "payment",
  """
    not exists (select 1 from payment twin
      where twin.agency_id = new.agency_id
        and lower(twin.reference collate "C") = lower(new.reference collate "C")
        and twin.id <> new.id)
    """,
)
