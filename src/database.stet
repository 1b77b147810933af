// The tables.
import server/db
import server/idempotency_sql

// The longest that a request waits for the database, even one that has longer for calculating.
pub const max_wait = 30s

pub type Migrations {}

// At startup the server runs any of these that it hasn't run before. To change a table, add a step
// at the end, and never edit one that has run.
pub Migrations is db.Schema {
  steps = [
    db.app_id("997517f15d743464"),
    idempotency_sql.create_table,
    db.step(
      "create_center",
      // Codes sort by their bytes, so that a report doesn't depend on the database's locale.
      `create table center (code text collate "C" primary key, name text not null)`,
    ),
    db.step(
      "create_account",
      """
        create table account (
          id bigserial primary key,
          name text not null,
          role text not null,
          center text collate "C" references center on delete cascade,
          token_hash bytea unique,
          constraint manager_has_center check ((role = 'manager') = (center is not null)));
        create index account_by_center on account (center)
        """,
    ),
    db.step(
      "add_plans",
      """
        alter table center
          add submitted_at timestamptz,
          add capacity integer not null default 0 check (capacity >= 0),
          add ring_seconds integer not null default 15 check (ring_seconds > 0);
        create table backup (
          center text collate "C" not null references center on delete cascade,
          position integer not null,
          backup text collate "C" not null references center,
          primary key (center, position),
          unique (backup, center),
          check (backup <> center));
        create table coverage (
          center text collate "C" not null references center on delete cascade,
          area text collate "C" not null references center on delete cascade,
          primary key (center, area));
        create index coverage_by_area on coverage (area)
        """,
    ),
    db.step(
      "create_storm",
      """
        create table storm (
          code text collate "C" primary key,
          name text not null,
          max_ring_seconds integer check (max_ring_seconds > 0));
        create table impact (
          storm text collate "C" not null references storm on delete cascade,
          center text collate "C" not null references center,
          calls integer not null check (calls >= 0),
          is_closed boolean not null,
          primary key (storm, center));
        create index impact_by_center on impact (center)
        """,
    ),
    db.step(
      "add_reductions",
      """
        alter table impact
          add reduced_to integer check (reduced_to >= 0),
          alter calls drop not null
        """,
    ),
    db.step(
      "add_plan_edition",
      // Adding it with this default would rewrite the table under any copy that's still serving.
      """
        alter table center add edition uuid;
        update center set edition = gen_random_uuid();
        alter table center alter edition set default gen_random_uuid(), alter edition set not null
        """,
    ),
    db.step(
      "add_token_issuer",
      // The issuer isn't a foreign key, since it outlasts their account. `issued_hash` says which
      // token they issued, because an older copy of the server replaces one without a record.
      "alter table account add issuer text, add issued_hash bytea",
    ),
  ]
}
