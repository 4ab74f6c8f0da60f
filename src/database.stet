// The tables. `stet test` checks every statement in the program against them.
import server/db
import server/idempotency_sql

pub type Migrations {}

// At startup the server runs any of these that it hasn't run before. To change a table, add a step
// at the end, and never edit one that has run. For a rule that spans rows, such as a total, add a
// step from server/db_rules (`stet doc SQL-RULES.checked`).
pub Migrations is db.Schema {
  steps = [
    // Another app has another id, so neither starts on the other's database. Only change it if you
    // copy this project to begin a new app.
    db.app_id("2342f96ea51900f0"),
    idempotency_sql.create_table,
    db.step(
      "create_account",
      """
        create table account (
          id bigserial primary key,
          name text not null,
          role text not null,
          token_hash bytea unique);
        insert into account (name, role) values ('admin', 'staff')
        """,
    ),
    db.step(
      "create_agency",
      """
        create table agency (
          id bigserial primary key,
          name text not null unique,
          cash_pledge numeric(14, 2) not null check (cash_pledge >= 0))
        """,
    ),
    db.step(
      "create_institute",
      """
        create table institute (
          id bigserial primary key,
          name text not null unique,
          agency_id bigint references agency,
          constraint only_laboratory_has_no_agency check ((agency_id is null) = (id = 0)));
        create index institute_by_agency on institute (agency_id);
        insert into institute (id, name) values (0, 'Host laboratory');
        update account set role = 'admin' where id = 1;
        alter table account
          add institute_id bigint references institute,
          add check ((role = 'institute') = (institute_id is not null))
        """,
    ),
  ]
}
