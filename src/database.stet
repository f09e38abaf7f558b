// The tables. `stet test` checks every statement in the program against them.
import server/db
import server/db_rules
import server/idempotency_sql

pub type Migrations {}

// This is part of a migration that has run, so it can't be reworded.
pub const forbidden_soil_message: Literal = "A fill would then hold a type of soil that it forbids."

// At startup the server runs any of these that it hasn't run before. To change a table, add a step
// at the end, and never edit one that has run. For a rule that spans rows, such as a total, add a
// step from server/db_rules (`stet doc SQL-RULES.checked`).
pub Migrations is db.Schema {
  steps = [
    // Another app has another id, so neither starts on the other's database. Only change it if you
    // copy this project to begin a new app.
    db.app_id("8426e144297ab989"),
    idempotency_sql.create_table,
    db.step(
      "create_account",
      """
        create table account (
          id bigserial primary key,
          name text not null,
          role text not null,
          token_hash bytea unique);
        insert into account (name, role) values ('admin', 'staff')
        """,
    ),
    db.step("create_site", "create table site (id bigserial primary key, name text not null)"),
    db.step(
      "create_member",
      """
        create table member (
          site_id bigint not null references site,
          account_id bigint not null references account,
          job text not null check (job in ('engineer', 'hauler', 'surveyor')),
          primary key (site_id, account_id));
        create index member_by_account on member (account_id)
        """,
    ),
    db.step(
      "create_material",
      """
        create table material (
          id bigserial primary key,
          site_id bigint not null references site,
          name text not null,
          soil_type text not null,
          swell numeric(5, 4) not null,
          compaction numeric(5, 4) not null,
          unique (site_id, id),
          unique (site_id, name))
        """,
    ),
    db.step(
      "create_area",
      """
        create table area (
          id bigserial primary key,
          site_id bigint not null references site,
          name text not null,
          kind text not null check (kind in ('excavation', 'stockpile', 'fill', 'supplier', 'tip')),
          x bigint not null,
          y bigint not null,
          material_id bigint,
          design_m3 numeric(11, 2) check (design_m3 >= 0),
          forbids text[],
          check ((material_id is not null) = (kind in ('excavation', 'stockpile', 'supplier'))),
          check ((design_m3 is not null) = (kind in ('excavation', 'fill'))),
          check ((forbids is not null) = (kind = 'fill')),
          foreign key (site_id, material_id) references material (site_id, id),
          unique (site_id, id),
          unique (site_id, name));
        create index area_by_material on area (material_id)
        """,
    ),
    db.step(
      "create_load",
      """
        create table load (
          id bigserial primary key,
          site_id bigint not null references site,
          hauler_id bigint not null references account,
          ticket text not null,
          from_area_id bigint not null,
          to_area_id bigint not null,
          loose_m3 numeric(6, 2) not null check (loose_m3 > 0),
          left_at timestamptz not null,
          arrived_at timestamptz not null check (arrived_at >= left_at),
          voided_at timestamptz,
          foreign key (site_id, from_area_id) references area (site_id, id),
          foreign key (site_id, to_area_id) references area (site_id, id));
        create unique index ticket_counts_once on load (site_id, hauler_id, lower(ticket))
          where voided_at is null;
        create index load_by_site on load (site_id, id);
        create index load_by_source on load (from_area_id);
        create index load_by_destination on load (to_area_id);
        alter table site add column load_count bigint not null default 0
        """,
    ),
    // This also refuses a revision of a fill or a material that a recorded load contradicts.
    db_rules.always(
      "no_forbidden_soil",
      "load",
      """
        voided_at is not null or not exists (
          select 1 from area source, material, area fill
          where source.id = load.from_area_id and material.id = source.material_id
            and fill.id = load.to_area_id and material.soil_type = any(fill.forbids))
        """,
      message: forbidden_soil_message,
    ),
    db.step(
      "create_survey",
      """
        create table survey (
          id bigserial primary key,
          site_id bigint not null references site,
          surveyor_id bigint not null references account,
          area_id bigint not null,
          flown_at timestamptz not null,
          volume_m3 numeric(11, 2) not null check (volume_m3 >= 0),
          voided_at timestamptz,
          foreign key (site_id, area_id) references area (site_id, id));
        create unique index one_survey_at_a_time on survey (site_id, area_id, flown_at)
          where voided_at is null;
        create index survey_by_site on survey (site_id, id);
        create index survey_by_area on survey (area_id)
        """,
    ),
    // The trips that layout.trip_refusal refuses, other than for a forbidden type. A mixed
    // stockpile would get soil past no_forbidden_soil, and any of the others would stop its site's
    // reports.
    db_rules.always(
      "trip_is_possible",
      "load",
      """
        voided_at is not null or exists (
          select 1 from area source, area destination
          where source.id = load.from_area_id and destination.id = load.to_area_id
            and source.id <> destination.id
            and source.kind in ('excavation', 'stockpile', 'supplier')
            and (destination.kind in ('fill', 'tip')
              or (destination.kind = 'stockpile' and destination.material_id = source.material_id)))
        """,
    ),
    // no_forbidden_soil goes by any destination's `forbids`, so it covers a tip's too. area_check2
    // is Postgres's name for create_area's check of that column.
    db.step(
      "tips_forbid",
      """
        alter table area drop constraint area_check2,
          add constraint forbids_fits_kind check (kind = 'tip' or (forbids is not null) = (kind = 'fill'))
        """,
    ),
    db.step(
      "add_area_prices",
      """
        alter table area
          add column fees jsonb,
          add column price numeric(7, 2) check (price between 0 and 10000),
          add column stock_m3 numeric(11, 2) check (stock_m3 between 0 and 100000000),
          add constraint only_tips_have_fees check (fees is null or kind = 'tip'),
          add constraint no_fee_for_forbidden_soil check (not fees ?| forbids),
          add constraint only_suppliers_sell check ((price is null and stock_m3 is null) or kind = 'supplier')
        """,
    ),
    db.step(
      "add_haul_rate",
      "alter table site add column haul_rate numeric(5, 2) check (haul_rate between 0.01 and 100)",
    ),
  ]
}
