// The tables, and the rules that the database enforces. `stet test` checks every statement in the
// program against them. Each rule that's written out here is in force. One that a later step drops
// is in retired_rules.stet, which says what replaced it.
import server/db
import server/db_rules
import server/idempotency_sql
import ./retired_rules

pub type Migrations {}

// At startup the server runs any of these that it hasn't run before. To change a table, add a step
// at the end, and never edit one that has run. For a rule that spans rows, such as a total, add a
// step from server/db_rules (`stet doc SQL-RULES.checked`). When you drop a rule, move its step to
// retired_rules.stet unchanged, and leave its name in the same place here.
pub Migrations is db.Schema {
  steps = [
    // Another app has another id, so neither starts on the other's database. Only change it if you
    // copy this project to begin a new app.
    db.app_id("2342f96ea51900f0"),
    idempotency_sql.create_table,
    db.step(
      "create_account",
      """
        create table account (
          id bigserial primary key,
          name text not null,
          role text not null,
          token_hash bytea unique);
        insert into account (name, role) values ('admin', 'staff')
        """,
    ),
    db.step(
      "create_agency",
      """
        create table agency (
          id bigserial primary key,
          name text not null unique,
          cash_pledge numeric(14, 2) not null check (cash_pledge >= 0))
        """,
    ),
    db.step(
      "create_institute",
      """
        create table institute (
          id bigserial primary key,
          name text not null unique,
          agency_id bigint references agency,
          constraint only_laboratory_has_no_agency check ((agency_id is null) = (id = 0)));
        create index institute_by_agency on institute (agency_id);
        insert into institute (id, name) values (0, 'Host laboratory');
        update account set role = 'admin' where id = 1;
        alter table account
          add institute_id bigint references institute,
          add check ((role = 'institute') = (institute_id is not null))
        """,
    ),
    db.step(
      "create_component",
      """
        create table assembly (id bigserial primary key, name text not null unique);
        create table component (
          id bigserial primary key,
          assembly_id bigint not null references assembly,
          name text not null,
          unit_value numeric(14, 2) not null,
          quantity bigint not null check (quantity > 0),
          due_on date not null,
          unique (assembly_id, name));
        create table work (
          component_id bigint not null references component,
          stage text not null check (stage in ('delivery', 'testing', 'installation')),
          unit_value numeric(14, 2) not null check (unit_value >= 0),
          agreed bigint not null,
          primary key (component_id, stage));
        create table share (
          component_id bigint not null,
          stage text not null,
          institute_id bigint not null references institute,
          promised bigint not null check (promised >= 0),
          in_cash bigint not null check (in_cash >= 0),
          good bigint not null check (good >= 0),
          credited bigint not null,
          primary key (component_id, stage, institute_id),
          foreign key (component_id, stage) references work,
          constraint credit_is_settled check (credited between least(promised, good) and promised),
          constraint laboratory_owes_nothing check (institute_id <> 0 or promised + in_cash = 0));
        create index share_by_institute on share (institute_id)
        """,
    ),
    db_rules.always(
      "stages_add_up",
      "component",
      "unit_value = (select sum(work.unit_value) from work where work.component_id = component.id)",
    ),
    db_rules.always(
      "shares_add_up",
      "work",
      """
        agreed = (select sum(promised + in_cash) from share
          where share.component_id = work.component_id and share.stage = work.stage)
        """,
    ),
    db_rules.on_update("value_is_final", "work", "new.unit_value = old.unit_value"),
    retired_rules.credit_never_falls,
    // add_batch_is_void replaces its unique key and every_unit_is_somewhere.
    db.step(
      "create_batch",
      """
        create table batch (
          id bigserial primary key,
          component_id bigint not null references component,
          institute_id bigint not null references institute,
          reference text not null,
          units bigint not null check (units > 0),
          in_transit bigint not null check (in_transit >= 0),
          awaiting_test bigint not null default 0 check (awaiting_test >= 0),
          awaiting_installation bigint not null default 0 check (awaiting_installation >= 0),
          installed bigint not null default 0 check (installed >= 0),
          rejected bigint not null default 0 check (rejected >= 0),
          recorded_at timestamptz not null default now(),
          unique (component_id, institute_id, reference),
          constraint every_unit_is_somewhere
            check (units = in_transit + awaiting_test + awaiting_installation + installed + rejected));
        create index batch_by_component on batch (component_id, id);
        create index batch_by_institute on batch (institute_id, id)
        """,
    ),
    // free_void_report_references replaces its unique key.
    db.step(
      "create_acceptance",
      """
        create table acceptance (
          id bigserial primary key,
          batch_id bigint not null references batch,
          stage text not null,
          institute_id bigint not null references institute,
          reference text not null,
          passed bigint not null check (passed >= 0),
          rejected bigint not null check (rejected >= 0),
          inspector_id bigint not null references account,
          recorded_at timestamptz not null default now(),
          unique (batch_id, stage, reference))
        """,
    ),
    retired_rules.acceptance_is_final,
    db_rules.on_delete("acceptance_is_kept", "acceptance", "false"),
    db.step(
      "create_amendment",
      """
        create table amendment (
          id bigserial primary key,
          component_id bigint not null references component,
          kind text not null,
          institute_id bigint not null references institute,
          to_institute_id bigint references institute,
          delivery bigint not null,
          testing bigint not null,
          installation bigint not null,
          value numeric(14, 2) not null,
          reason text not null,
          status text not null default 'proposed',
          proposed_by bigint not null references account,
          proposed_at timestamptz not null default now(),
          closed_by bigint references account,
          closed_at timestamptz,
          check ((kind = 'transfer') = (to_institute_id is not null)),
          check ((status = 'proposed') = (closed_by is null)));
        create index amendment_by_component on amendment (component_id, id)
        """,
    ),
    db_rules.on_update("decision_is_final", "amendment", "old.status = 'proposed'"),
    retired_rules.spares_are_approved,
    // add_payment_is_void replaces its unique key.
    db.step(
      "create_payment",
      """
        create table payment (
          id bigserial primary key,
          agency_id bigint not null references agency,
          reference text not null,
          amount numeric(14, 2) not null check (amount > 0),
          paid_on date not null,
          recorded_by bigint not null references account,
          unique (agency_id, reference))
        """,
    ),
    // add_report_corrections replaces has_one_cause and the check on `units`.
    db.step(
      "create_credit",
      """
        create table credit (
          id bigserial primary key,
          component_id bigint not null,
          stage text not null,
          institute_id bigint not null,
          units bigint not null check (units > 0),
          amount numeric(14, 2) not null,
          acceptance_id bigint unique references acceptance,
          amendment_id bigint references amendment,
          granted_at timestamptz not null default now(),
          foreign key (component_id, stage, institute_id) references share,
          constraint has_one_cause check ((acceptance_id is null) <> (amendment_id is null)));
        create index credit_by_share on credit (component_id, stage, institute_id);
        create index credit_by_institute on credit (institute_id, id)
        """,
    ),
    db_rules.always(
      "credit_is_on_the_statement",
      "share",
      """
        credited = (select coalesce(sum(units), 0) from credit
          where credit.component_id = share.component_id and credit.stage = share.stage
            and credit.institute_id = share.institute_id)
        """,
    ),
    db_rules.on_update("credit_is_final", "credit", "false"),
    db_rules.on_delete("credit_is_kept", "credit", "false"),
    retired_rules.amendment_counts_once,
    db.step(
      "check_acceptance",
      """
        alter table acceptance
          add constraint acceptance_has_a_stage check (stage in ('delivery', 'testing', 'installation'))
        """,
    ),
    retired_rules.shipment_is_final,
    db_rules.on_delete("shipment_is_kept", "batch", "false"),
    retired_rules.stock_follows_acceptances,
    // A movement is what one acceptance did to one share's good units: it adds those that passed,
    // and takes those that it rejected from whoever did their earlier stages. With these rows, a
    // commit only has to add up the shares that it changed. add_report_corrections replaces the
    // primary key, so that a correction can have movements too.
    db.step(
      "create_movement",
      """
        create table movement (
          acceptance_id bigint not null references acceptance,
          batch_id bigint not null,
          component_id bigint not null,
          stage text not null,
          institute_id bigint not null,
          units bigint not null check (units <> 0),
          primary key (acceptance_id, component_id, stage, institute_id),
          foreign key (component_id, stage, institute_id) references share);
        create index movement_by_share on movement (component_id, stage, institute_id) include (units);
        with numbered as (
          select acceptance.*, batch.component_id, batch.institute_id as shipper_id,
            sum(passed) over in_order as last_passed,
            sum(passed + acceptance.rejected) over in_order as last_judged
          from acceptance join batch on batch.id = batch_id
          window in_order as (partition by batch_id, stage order by acceptance.id))
        insert into movement (acceptance_id, batch_id, component_id, stage, institute_id, units)
        select id, batch_id, component_id, stage, institute_id, passed from numbered where passed > 0
        union all
        select id, batch_id, component_id, 'delivery', shipper_id, -rejected from numbered
        where rejected > 0 and stage <> 'delivery'
        union all
        select lost.id, lost.batch_id, lost.component_id, 'testing', lot.institute_id,
          -sum(least(lot.last_passed, lost.last_judged)
            - greatest(lot.last_passed - lot.passed, lost.last_judged - lost.rejected))
        from numbered lost join numbered lot on lot.batch_id = lost.batch_id
        where lost.stage = 'installation' and lost.rejected > 0
          and lot.stage = 'testing' and lot.passed > 0
          and lot.last_passed > lost.last_judged - lost.rejected
          and lot.last_passed - lot.passed < lost.last_judged
        group by lost.id, lost.batch_id, lost.component_id, lot.institute_id
        """,
    )
      .block_rollback(),  // An older build records no movements, so its acceptances are refused.
    db_rules.on_update("movement_is_final", "movement", "false"),
    db_rules.on_delete("movement_is_kept", "movement", "false"),
    db_rules.always(
      "good_follows_movements",
      "share",
      """
        good = (select coalesce(sum(units), 0) from movement
          where movement.component_id = share.component_id and movement.stage = share.stage
            and movement.institute_id = share.institute_id)
        """,
    ),
    retired_rules.movement_matches_acceptance,
    db_rules.on_insert(
      "acceptance_has_its_movements",
      "acceptance",
      """
        new.passed + new.rejected * case new.stage when 'delivery' then 0 when 'testing' then 1 else 2 end
          = (select coalesce(sum(abs(units)), 0) from movement where movement.acceptance_id = new.id)
        """,
    ),
    // `pledged` is what the institute promised when the component was added.
    db.step(
      "add_share_pledged",
      """
        alter table share add pledged bigint not null default 0 check (pledged >= 0);
        update share set pledged = promised - (
          select coalesce(sum(
            case share.stage
              when 'delivery' then delivery when 'testing' then testing else installation end
            * case when kind = 'spares' or to_institute_id = share.institute_id then 1 else -1 end), 0)
          from amendment
          where amendment.component_id = share.component_id and status = 'approved'
            and share.institute_id in (amendment.institute_id, to_institute_id))
        """,
    )
      .block_rollback(),  // An older build records no pledges, so its components are refused.
    db_rules.on_update(
      "pledge_is_final",
      "share",
      """
        (new.component_id, new.stage, new.institute_id, new.pledged)
          = (old.component_id, old.stage, old.institute_id, old.pledged)
        """,
    ),
    db_rules.on_delete("share_is_kept", "share", "false"),
    db_rules.always(
      "pledges_add_up",
      "work",
      """
        (select quantity from component where component.id = work.component_id)
          = (select sum(pledged) from share
            where share.component_id = work.component_id and share.stage = work.stage)
        """,
    ),
    db_rules.always(
      "promise_follows_amendments",
      "share",
      """
        (select share.in_cash = coalesce(sum(case moved.kind when 'cash' then moved.units end), 0)
          and share.promised = share.pledged + coalesce(sum(moved.sign * moved.units), 0)
        from (
          select kind,
            case when kind = 'spares' or to_institute_id = share.institute_id then 1 else -1 end as sign,
            case share.stage
              when 'delivery' then delivery when 'testing' then testing else installation end as units
          from amendment
          where amendment.component_id = share.component_id and status = 'approved'
            and share.institute_id in (amendment.institute_id, amendment.to_institute_id)) moved)
        """,
    ),
    // allow_cancellations replaces this constraint.
    db.step(
      "check_amendment",
      """
        alter table amendment
          add constraint amendment_makes_sense check (
            kind in ('transfer', 'cash', 'spares')
            and status in ('proposed', 'approved', 'rejected', 'withdrawn')
            and to_institute_id <> institute_id and least(delivery, testing, installation) >= 0)
        """,
    ),
    db_rules.on_insert("amendment_starts_proposed", "amendment", "new.status = 'proposed'"),
    db_rules.on_update(
      "terms_are_final",
      "amendment",
      """
        (new.id, new.component_id, new.kind, new.institute_id, new.to_institute_id, new.delivery,
          new.testing, new.installation, new.value, new.reason, new.proposed_by)
        is not distinct from
        (old.id, old.component_id, old.kind, old.institute_id, old.to_institute_id, old.delivery,
          old.testing, old.installation, old.value, old.reason, old.proposed_by)
        """,
    ),
    db_rules.on_delete("amendment_is_kept", "amendment", "false"),
    db_rules.on_update(
      "only_the_board_decides",
      "amendment",
      """
        new.status not in ('approved', 'rejected')
          or (select role from account where account.id = new.closed_by) = 'board'
        """,
    ),
    db_rules.on_insert(
      "credit_starts_as_earned",
      "share",
      "new.credited = least(new.promised, new.good)",
    ),
    retired_rules.credit_rises_as_earned,
    db_rules.always(
      "credit_has_its_stages_value",
      "credit",
      """
        amount = units * (select unit_value from work
          where work.component_id = credit.component_id and work.stage = credit.stage)
        """,
    ),
    // add_report_corrections replaces this constraint.
    db.step(
      "check_credit",
      """
        alter table credit add constraint credit_names_its_acceptance
          foreign key (acceptance_id, component_id, stage, institute_id) references movement
        """,
    ),
    retired_rules.credit_names_its_amendment,
    retired_rules.payment_is_final,
    db_rules.on_delete("payment_is_kept", "payment", "false"),
    retired_rules.payment_is_owed,
    db_rules.on_update("cash_pledge_is_final", "agency", "new.cash_pledge = old.cash_pledge"),
    db_rules.on_delete("agency_is_kept", "agency", "false"),
    db_rules.on_update(
      "funder_is_final",
      "institute",
      "new.agency_id is not distinct from old.agency_id",
    ),
    db_rules.on_update("quantity_is_final", "component", "new.quantity = old.quantity"),
    retired_rules.movement_follows_acceptance,
    db_rules.drop("movement_matches_acceptance").ignorable(),
    // promise_follows_amendments reads these for each of a component's shares.
    db.step(
      "index_approved_amendments",
      """
        create index concurrently if not exists approved_by_component on amendment (component_id)
        where status = 'approved'
        """,
    ),
    retired_rules.credit_has_its_good_units,
    db.step(
      "add_amendment_in_addition_to",
      "alter table amendment add in_addition_to bigint references amendment",
    ),
    db_rules.on_update(
      "addition_is_final",
      "amendment",
      "new.in_addition_to is not distinct from old.in_addition_to",
    ),
    // Earlier builds stored repeats, so a unique index might fail to build. This rule leaves those
    // that were approved alone, and holds the open ones to the same test as a new one.
    db_rules.on_update(
      "repeat_is_in_addition",
      "amendment",
      """
        new.status <> 'approved' or new.in_addition_to is not distinct from (
          select max(twin.id) from amendment twin
          where twin.component_id = new.component_id and twin.id <> new.id
            and twin.status = 'approved' and twin.kind = new.kind
            and twin.institute_id = new.institute_id
            and twin.to_institute_id is not distinct from new.to_institute_id
            and twin.delivery = new.delivery and twin.testing = new.testing
            and twin.installation = new.installation)
        """,
      message: "That repeats an amendment that's already approved.",
    ),
    db_rules.drop("amendment_counts_once"),
    // References that differ only in the case of A to Z are the same. Earlier builds stored such
    // pairs, and both still count, so these three indexes can't be unique. The rules whose names
    // end in _reference_is_free use them, and test only new rows.
    db.step(
      "index_shipment_references",
      """
        create index concurrently if not exists batch_by_reference
        on batch (component_id, institute_id, lower(reference collate "C"))
        """,
    ),
    retired_rules.shipment_counts_once,
    db.step(
      "index_report_references",
      """
        create index concurrently if not exists acceptance_by_reference
        on acceptance (batch_id, stage, lower(reference collate "C"))
        """,
    ),
    retired_rules.report_counts_once,
    db.step(
      "index_payment_references",
      """
        create index concurrently if not exists payment_by_reference
        on payment (agency_id, lower(reference collate "C"))
        """,
    ),
    retired_rules.payment_counts_once,
    // `before` and `after` are the entry's figures, by the names of their columns.
    db.step(
      "create_correction",
      """
        create table correction (
          id bigserial primary key,
          kind text not null check (kind in ('shipment', 'report', 'payment')),
          entry_id bigint not null,
          reason text not null,
          void boolean not null,
          before jsonb not null,
          after jsonb,
          status text not null default 'proposed'
            check (status in ('proposed', 'approved', 'rejected', 'withdrawn')),
          proposed_by bigint not null references account,
          proposed_at timestamptz not null default now(),
          closed_by bigint references account,
          closed_at timestamptz,
          check (void = (after is null)),
          check ((status = 'proposed') = (closed_by is null)));
        create index correction_by_entry on correction (kind, entry_id, id);
        create unique index one_open_correction on correction (kind, entry_id)
          where status = 'proposed'
        """,
    ),
    db_rules.on_insert("correction_starts_proposed", "correction", "new.status = 'proposed'"),
    db_rules.on_update(
      "correction_is_final",
      "correction",
      """
        old.status = 'proposed'
          and (new.id, new.kind, new.entry_id, new.reason, new.before, new.after, new.proposed_by,
            new.proposed_at)
          is not distinct from
          (old.id, old.kind, old.entry_id, old.reason, old.before, old.after, old.proposed_by,
            old.proposed_at)
        """,
    ),
    db_rules.on_delete("correction_is_kept", "correction", "false"),
    db_rules.on_update(
      "only_the_board_corrects",
      "correction",
      """
        new.status not in ('approved', 'rejected')
          or (select role from account where account.id = new.closed_by) = 'board'
        """,
    ),
    db.step(
      "add_payment_is_void",
      """
        alter table payment
          add is_void boolean not null default false,
          drop constraint payment_agency_id_reference_key;
        create unique index payment_reference_is_unique on payment (agency_id, reference)
          where not is_void
        """,
    )
      .block_rollback(),  // An older build would count void payments.
    // An entry has one open correction at a time, so its latest approved one has the highest id.
    db_rules.on_update(
      "payment_changes_as_corrected",
      "payment",
      """
        not old.is_void
          and (new.id, new.agency_id, new.reference, new.recorded_by)
            = (old.id, old.agency_id, old.reference, old.recorded_by)
          and (select new.is_void = void
              and before = jsonb_build_object('amount', old.amount, 'paid_on', old.paid_on)
              and coalesce(after, before)
                = jsonb_build_object('amount', new.amount, 'paid_on', new.paid_on)
            from correction where kind = 'payment' and entry_id = new.id and status = 'approved'
            order by id desc limit 1)
        """,
    ),
    db_rules.drop("payment_is_final"),
    // What an agency has to pay never falls, so only a new or a corrected payment could take it
    // past that.
    db_rules.on_insert("new_payment_is_owed", "payment", agency_is_not_overpaid),
    db_rules.on_update("corrected_payment_is_owed", "payment", agency_is_not_overpaid),
    db_rules.drop("payment_is_owed"),
    db_rules.on_insert(
      "payment_reference_is_free",
      "payment",
      """
        not exists (select 1 from payment twin
          where twin.agency_id = new.agency_id
            and lower(twin.reference collate "C") = lower(new.reference collate "C")
            and twin.id <> new.id and not twin.is_void)
        """,
    ),
    db_rules.drop("payment_counts_once"),
    // Reports and approvals of amendments are numbered from one series, since the clock may not
    // give their order. Those that are already stored get 0.
    db.step(
      "add_turns",
      """
        create sequence turns;
        alter table acceptance add turn bigint not null default 0;
        alter table acceptance alter turn set default nextval('turns');
        alter table amendment add turn bigint not null default 0
        """,
    )
      .block_rollback(),  // An older build gives its approvals no turn, so they're refused.
    db_rules.on_update(
      "approval_has_its_turn",
      "amendment",
      "new.status <> 'approved' or new.turn > 0",
    ),
    db.step(
      "add_batch_is_void",
      """
        alter table batch
          add is_void boolean not null default false,
          drop constraint batch_component_id_institute_id_reference_key,
          drop constraint every_unit_is_somewhere,
          add constraint every_unit_is_somewhere check (case when is_void then 0 else units end
            = in_transit + awaiting_test + awaiting_installation + installed + rejected);
        create unique index batch_reference_is_unique on batch (component_id, institute_id, reference)
          where not is_void
        """,
    )
      .block_rollback(),  // An older build would take a void batch's reference to be in use.
    db.step(
      "add_report_is_void",
      "alter table acceptance add is_void boolean not null default false",
    )
      .block_rollback(),  // An older build would count void reports.
    db_rules.on_update(
      "shipment_changes_as_corrected",
      "batch",
      """
        (new.id, new.component_id, new.institute_id, new.reference)
            = (old.id, old.component_id, old.institute_id, old.reference)
          and ((new.units, new.is_void) = (old.units, old.is_void)
            or (select new.is_void = void and not old.is_void
                and before = jsonb_build_object('units', old.units)
                and coalesce(after, before) = jsonb_build_object('units', new.units)
              from correction where kind = 'shipment' and entry_id = new.id and status = 'approved'
              order by id desc limit 1))
        """,
    ),
    db_rules.drop("shipment_is_final"),
    // None of a batch's counts can be negative, so this also keeps the stages in order. `rejected`
    // follows from the other four.
    db_rules.always(
      "stock_follows_reports",
      "batch",
      """
        (select batch.in_transit = case when batch.is_void then 0 else batch.units end
            - coalesce(sum(case stage when 'delivery' then passed + rejected end), 0)
          and batch.awaiting_test = coalesce(sum(case stage
            when 'delivery' then passed when 'testing' then -passed - rejected end), 0)
          and batch.awaiting_installation = coalesce(sum(case stage
            when 'testing' then passed when 'installation' then -passed - rejected end), 0)
          and batch.installed = coalesce(sum(case stage when 'installation' then passed end), 0)
        from acceptance where acceptance.batch_id = batch.id and not acceptance.is_void)
        """,
    ),
    db_rules.drop("stock_follows_acceptances"),
    db_rules.on_insert(
      "shipment_reference_is_free",
      "batch",
      """
        not exists (select 1 from batch twin
          where twin.component_id = new.component_id and twin.institute_id = new.institute_id
            and lower(twin.reference collate "C") = lower(new.reference collate "C")
            and twin.id <> new.id and not twin.is_void)
        """,
    ),
    db_rules.drop("shipment_counts_once"),
    db.step(
      "free_void_report_references",
      """
        alter table acceptance drop constraint acceptance_batch_id_stage_reference_key;
        create unique index acceptance_reference_is_unique on acceptance (batch_id, stage, reference)
          where not is_void
        """,
    ),
    db_rules.on_insert(
      "report_reference_is_free",
      "acceptance",
      """
        not exists (select 1 from acceptance twin
          where twin.batch_id = new.batch_id and twin.stage = new.stage
            and lower(twin.reference collate "C") = lower(new.reference collate "C")
            and twin.id <> new.id and not twin.is_void)
        """,
    ),
    db_rules.drop("report_counts_once"),
    // A report's correction names its batch, so that a rule can tie all of its tables to that.
    db.step(
      "add_report_corrections",
      """
        alter table correction
          add batch_id bigint references batch,
          add credit_changes jsonb not null default '[]',
          add check ((kind = 'report') = (batch_id is not null)),
          add check (kind = 'report' or credit_changes = '[]');
        alter table credit
          add correction_id bigint references correction,
          drop constraint credit_names_its_acceptance,
          drop constraint has_one_cause,
          add constraint has_one_cause
            check (num_nonnulls(acceptance_id, amendment_id, correction_id) = 1),
          drop constraint credit_units_check,
          add constraint only_a_correction_takes_credit
            check (units > 0 or (units < 0 and correction_id is not null));
        create unique index credit_is_corrected_once on credit (correction_id, stage, institute_id)
          where correction_id is not null;
        alter table movement drop constraint movement_pkey;
        alter table movement
          alter acceptance_id drop not null,
          add correction_id bigint references correction,
          add constraint movement_has_one_cause check (num_nonnulls(acceptance_id, correction_id) = 1),
          add constraint movement_counts_once unique (acceptance_id, component_id, stage, institute_id);
        alter table credit add constraint credit_names_its_acceptance
          foreign key (acceptance_id, component_id, stage, institute_id)
          references movement (acceptance_id, component_id, stage, institute_id)
        """,
    ),
    db_rules.on_update(
      "report_changes_as_corrected",
      "acceptance",
      """
        not old.is_void
          and (new.id, new.batch_id, new.stage, new.reference, new.inspector_id, new.recorded_at, new.turn)
            = (old.id, old.batch_id, old.stage, old.reference, old.inspector_id, old.recorded_at, old.turn)
          and (select new.is_void = void
              and before = jsonb_build_object(
                'passed', old.passed, 'rejected', old.rejected, 'institute_id', old.institute_id)
              and coalesce(after, before) = jsonb_build_object(
                'passed', new.passed, 'rejected', new.rejected, 'institute_id', new.institute_id)
            from correction
            where kind = 'report' and entry_id = new.id and batch_id = new.batch_id and status = 'approved'
            order by id desc limit 1)
        """,
    ),
    db_rules.drop("acceptance_is_final"),
    // A correction leaves the old movements alone, and adds the difference for each share. A
    // movement has to be saved along with its cause, which is what `now()` tests.
    //
    // Units are installed in the order that they were tested. So a tester loses the units where its
    // own positions in that order overlap those of the rejected ones. Each table is tied to
    // `new.batch_id`, or all writers would take turns. The positions come from one pass over the
    // batch's reports, since Postgres may repeat one side of a join for each row of the other.
    db_rules.on_insert(
      "movement_follows_its_cause",
      "movement",
      """
        exists (select 1 from batch
          where batch.id = new.batch_id and batch.component_id = new.component_id
            and (new.stage <> 'delivery' or new.institute_id = batch.institute_id))
        and (exists (select 1 from acceptance cause
          where cause.id = new.acceptance_id and cause.batch_id = new.batch_id
            and cause.recorded_at = now() and not cause.is_void
            and case
              when new.stage = cause.stage
                then new.institute_id = cause.institute_id and new.units = cause.passed
              when new.stage = 'delivery' then new.units = -cause.rejected
              when new.stage = 'testing' and cause.stage = 'installation' then new.units = (
                select -sum(greatest(0, least(lot.last_tested, lot.last_judged)
                  - greatest(lot.last_tested - lot.passed, lot.last_judged - cause.rejected)))
                from (select stage, institute_id, passed,
                    sum(case stage when 'testing' then passed end) over (order by id) as last_tested,
                    sum(case when stage = 'installation' and id <= cause.id then passed + rejected end)
                      over () as last_judged
                  from acceptance where batch_id = new.batch_id and not is_void) lot
                where lot.stage = 'testing' and lot.institute_id = new.institute_id)
            end)
          or exists (select 1 from correction
            where correction.id = new.correction_id and correction.batch_id = new.batch_id
              and status = 'approved' and closed_at = now()))
        """,
    ),
    db_rules.drop("movement_follows_acceptance"),
    // A share's credit is the sum of its lines, so this rule and the next say how it may rise and
    // fall. This one sees the share at the commit, when its good units have to match the
    // acceptances.
    db_rules.on_insert(
      "credit_is_earned",
      "credit",
      """
        new.correction_id is not null or (select credited <= good from share
          where share.component_id = new.component_id and share.stage = new.stage
            and share.institute_id = new.institute_id)
        """,
    ),
    db_rules.on_insert(
      "credit_names_its_correction",
      "credit",
      """
        new.correction_id is null or exists (select 1 from correction
          where correction.id = new.correction_id and status = 'approved'
            and credit_changes @> jsonb_build_array(jsonb_build_object(
              'institute_id', new.institute_id, 'stage', new.stage,
              'units', new.units, 'amount', new.amount)))
        """,
    ),
    db_rules.drop("credit_has_its_good_units"),
    db_rules.drop("credit_never_falls"),
    db_rules.drop("credit_rises_as_earned"),
    db.step(
      "index_movements_by_batch",
      "create index concurrently if not exists movement_by_batch on movement (batch_id)",
    ),
    // Once a report is corrected, the batch's movements, less what its reports now say, come to 0
    // for each share. Only the shipper's can be at delivery. To find the testers' losses in one
    // pass, each tested lot and each rejection at installation marks where it starts and ends in
    // the order of testing. Running sums then say who tested the units between two marks, and if
    // they're lost.
    db_rules.on_update(
      "correction_has_its_movements",
      "correction",
      """
        new.status <> 'approved' or not exists (
          select 1 from (
            select stage, institute_id, units from movement where movement.batch_id = new.batch_id
            union all
            select case when part.is_loss then 'delivery' else report.stage end, report.institute_id,
              case when part.is_loss then report.rejected else -report.passed end
            from acceptance report, (values (false), (true)) part (is_loss)
            where report.batch_id = new.batch_id and not report.is_void
              and not (part.is_loss and report.stage = 'delivery')
            union all
            select 'testing', sum(mark.tester) over (order by mark.place rows unbounded preceding),
              sum(mark.loss) over (order by mark.place rows unbounded preceding)
                * (lead(mark.place, 1, mark.place) over (order by mark.place rows unbounded preceding)
                  - mark.place)
            from (
              select lot.last_unit - case side.step when 1 then lot.span else 0 end as place,
                case lot.stage when 'testing' then side.step * lot.institute_id else 0 end as tester,
                case lot.stage when 'testing' then 0 else side.step end as loss
              from (
                select stage, institute_id, case stage when 'testing' then passed else rejected end as span,
                  sum(passed + case stage when 'testing' then 0 else rejected end)
                    over (partition by stage order by id) as last_unit
                from acceptance
                where acceptance.batch_id = new.batch_id and not is_void and stage <> 'delivery') lot,
                (values (1), (-1)) side (step)) mark) change
          group by change.stage, case when change.stage <> 'delivery' then change.institute_id end
          having sum(change.units) <> 0)
        """,
    ),
    // promise_follows_amendments already takes a cancellation's units off its institute's promise.
    db.step(
      "allow_cancellations",
      """
        alter table amendment
          drop constraint amendment_makes_sense,
          add constraint amendment_makes_sense check (
            kind in ('transfer', 'cash', 'spares', 'cancel_spares')
            and status in ('proposed', 'approved', 'rejected', 'withdrawn')
            and to_institute_id <> institute_id and least(delivery, testing, installation) >= 0)
        """,
    )
      .block_rollback(),  // An older build can't read a cancellation.
    db_rules.always(
      "agreed_follows_amendments",
      "work",
      """
        agreed = (select quantity from component where component.id = work.component_id) + (
          select coalesce(sum(case kind when 'spares' then 1 else -1 end * case work.stage
            when 'delivery' then delivery when 'testing' then testing else installation end), 0)
          from amendment
          where amendment.component_id = work.component_id
            and kind in ('spares', 'cancel_spares') and status = 'approved')
        """,
    ),
    db_rules.drop("spares_are_approved"),
    db_rules.always(
      "agreed_covers_quantity",
      "work",
      "agreed >= (select quantity from component where component.id = work.component_id)",
    ),
    db_rules.on_insert(
      "credit_follows_its_amendment",
      "credit",
      """
        new.amendment_id is null or exists (select 1 from amendment
          where amendment.id = new.amendment_id and status = 'approved'
            and kind in ('transfer', 'spares') and amendment.component_id = new.component_id
            and coalesce(to_institute_id, amendment.institute_id) = new.institute_id)
        """,
    ),
    db_rules.drop("credit_names_its_amendment"),
  ]
}

// This is part of two steps, so never edit it.
const agency_is_not_overpaid: Literal = """
  (select coalesce(sum(amount), 0) from payment
      where payment.agency_id = new.agency_id and not payment.is_void)
    <= (select cash_pledge from agency where agency.id = new.agency_id) + (
      select coalesce(sum(share.in_cash * work.unit_value), 0) from institute
      join share on share.institute_id = institute.id
      join work on work.component_id = share.component_id and work.stage = share.stage
      where institute.agency_id = new.agency_id)
  """
