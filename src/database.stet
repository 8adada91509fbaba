// The tables, and the rules that the database itself keeps.
import server/db
import server/db_rules
import server/idempotency_sql

pub type Migrations {}

// At startup the server runs any of these that it hasn't run before. To change a table, add a step
// at the end, and never edit one that has run.
pub Migrations is db.Schema {
  steps = [
    // Another app has another id, so neither starts on the other's database. Only change it if you
    // copy this project to begin a new app.
    db.app_id("610fee582e83f88b"),
    idempotency_sql.create_table,
    db.step(
      "create_account",
      """
        create table account (
          id bigserial primary key,
          name text not null,
          role text not null,
          token_hash bytea unique);
        insert into account (name, role) values ('farmer', 'farmer')
        """,
    ),
    db.step(
      "create_place",
      """
        create table place (
          id bigserial primary key,
          name text not null unique,
          cover text not null check (cover in ('shed', 'tarp', 'open')))
        """,
    ),
    db.step(
      "create_cutting",
      """
        create table cutting (
          id bigserial primary key,
          name text not null unique,
          baled_on date not null,
          bale_lb integer not null check (bale_lb > 0))
        """,
    ),
    db.step(
      "create_feed_test",
      """
        create table feed_test (
          id bigserial primary key,
          cutting_id bigint not null references cutting,
          sampled_on date not null,
          dry_matter_percent numeric(4, 1) not null check (dry_matter_percent between 0 and 100),
          tdn_percent numeric(4, 1) not null check (tdn_percent between 0 and 100),
          protein_percent numeric(4, 1) not null check (protein_percent between 0 and 100));
        create index feed_test_by_cutting on feed_test (cutting_id, sampled_on, id)
        """,
    ),
    db.step(
      "create_herd",
      """
        create table herd (
          id bigserial primary key,
          name text not null,
          is_gone boolean not null default false);
        create unique index herd_by_name on herd (name) where not is_gone;
        create table need (
          herd_id bigint not null references herd,
          month text not null,
          stage text not null check (stage in ('maintenance', 'growing', 'nursing', 'near_calving')),
          head integer not null check (head >= 0),
          daily_lb_per_head numeric(4, 1) not null check (daily_lb_per_head > 0),
          min_tdn_percent numeric(4, 1) not null check (min_tdn_percent between 0 and 100),
          min_protein_percent numeric(4, 1) not null check (min_protein_percent between 0 and 100),
          primary key (herd_id, month))
        """,
    ),
    db.step(
      "create_stack",
      """
        create table stack (
          id bigserial primary key,
          cutting_id bigint not null references cutting,
          place_id bigint not null references place,
          row_number integer not null check (row_number >= 1),
          cover text not null check (cover in ('shed', 'tarp', 'open')),
          since date not null,
          spoiled_before integer not null check (spoiled_before between 0 and 100000),
          bales integer not null check (bales >= 0));
        create index stack_with_hay on stack (id) where bales > 0;
        create table entry (
          id bigserial primary key,
          kind text not null check (kind in ('stacked', 'moved', 'fed', 'sold', 'discarded')),
          day date not null,
          bales integer not null check (bales > 0),
          from_stack bigint references stack check ((from_stack is null) = (kind = 'stacked')),
          to_stack bigint unique references stack
            check ((to_stack is not null) = (kind in ('stacked', 'moved'))),
          herd_id bigint references herd check ((herd_id is not null) = (kind = 'fed')),
          recorded_by bigint not null references account,
          undone_by bigint references account);
        create index entry_by_source on entry (from_stack)
        """,
    ),
    db_rules.always(
      "stack_agrees_with_entries",
      "stack",
      """
        bales =
          (select coalesce(sum(bales), 0) from entry where to_stack = stack.id and undone_by is null)
          - (select coalesce(sum(bales), 0) from entry where from_stack = stack.id and undone_by is null)
        """,
    ),
    db_rules.on_update(
      "stack_keeps_its_weathering",
      "stack",
      "new.cover = old.cover and new.since = old.since and new.spoiled_before = old.spoiled_before",
    ),

    // These two repeat the rates in src/weathering.stet. To change a rate, replace them too.
    db_rules.on_insert(
      "stacking_keeps_the_loss",
      "entry",
      """
        new.kind <> 'stacked' or exists (
          select 1 from stack made join cutting on cutting.id = made.cutting_id
          where made.id = new.to_stack and made.since = new.day and new.day >= cutting.baled_on
            and made.spoiled_before = least(100000, 100 * (new.day - cutting.baled_on)))
        """,
    ),
    db_rules.on_insert(
      "moving_keeps_the_loss",
      "entry",
      """
        new.kind <> 'moved' or exists (
          select 1 from stack made join stack source on source.cutting_id = made.cutting_id
          where made.id = new.to_stack and source.id = new.from_stack
            and made.since = new.day and new.day >= source.since
            and made.spoiled_before = least(100000, source.spoiled_before + (new.day - source.since)
              * case source.cover when 'shed' then 15 when 'tarp' then 40 when 'open' then 100 end))
        """,
    ),
  ]
}
