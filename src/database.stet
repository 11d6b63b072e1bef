// The tables. `stet test` checks every statement in the program against them.
import server/db
import server/db_rules
import server/idempotency_sql

pub type Migrations {}

// At startup the server runs any of these that it hasn't run before. To change a table, add a step
// at the end, and never edit one that has run. For a rule that spans rows, such as a total, add a
// step from server/db_rules (`stet doc SQL-RULES.checked`).
pub Migrations is db.Schema {
  steps = [
    // Another app has another id, so neither starts on the other's database. Only change it if you
    // copy this project to begin a new app.
    db.app_id("de326d5d01aaaf04"),
    idempotency_sql.create_table,
    db.step(
      "create_account",
      """
        create table account (
          id bigserial primary key,
          name text not null,
          role text not null,
          token_hash bytea unique);
        insert into account (name, role) values ('admin', 'staff')
        """,
    ),
    db.step("create_show", "create table show (id bigserial primary key, title text not null)"),
    db.step(
      "create_revision",
      """
        alter table show add column revision bigint not null;
        create table revision (
          show_id bigint not null references show,
          number bigint not null,
          kind text not null,
          made_by bigint not null references account,
          made_at timestamptz not null default now(),
          drill jsonb not null,
          primary key (show_id, number))
        """,
    ),
    db.step(
      "create_reserve",
      """
        create table reserve (
          show_id bigint not null references show,
          student_id bigint not null references account,
          primary key (show_id, student_id))
        """,
    ),
    db.step(
      "create_sheet",
      """
        create table sheet (
          show_id bigint not null,
          student_id bigint not null references account,
          revision bigint not null,
          positions jsonb not null,
          primary key (show_id, student_id, revision),
          foreign key (show_id, revision) references revision);
        create index sheet_by_student on sheet (student_id, show_id)
        """,
    ),
    // The handlers keep these rules themselves. An older build does too, so it can ignore them.
    db_rules.always(
      "no_reserve_is_marching",
      "show",
      """
        not exists (select 1 from reserve where reserve.show_id = show.id and reserve.student_id in (
          select jsonb_array_elements_text(revision.drill -> 'marchers')::bigint from revision
          where revision.show_id = show.id and revision.number = show.revision))
        """,
    ).ignorable(),
    db_rules.always(
      "show_is_at_latest_revision",
      "show",
      "show.revision = (select max(number) from revision where revision.show_id = show.id)",
    ).ignorable(),
    db_rules.on_update("revision_is_never_altered", "revision", "false").ignorable(),
    db_rules.on_delete("revision_is_never_deleted", "revision", "false").ignorable(),
    db_rules.on_update("sheet_is_never_altered", "sheet", "false").ignorable(),
    db_rules.on_delete("sheet_is_never_deleted", "sheet", "false").ignorable(),
    // The admin's token is a setting. A stored one would outlast a change of that.
    db.step(
      "admin_has_no_stored_token",
      """
        update account set token_hash = null where id = 1;
        alter table account add constraint admin_has_no_stored_token
          check (id <> 1 or token_hash is null)
        """,
    ).ignorable(),
    // The revision that a student has learned. It's 0 if they've learned none.
    db.step(
      "create_seen",
      """
        create table seen (
          show_id bigint not null references show,
          student_id bigint not null references account,
          revision bigint not null check (revision >= 0),
          primary key (student_id, show_id))
        """,
    ),
    db.step(
      "index_account_by_name",
      "create index concurrently if not exists account_by_name on account (name)",
    ),
    // With this as a choice, Postgres would sort all of a student's sheets to find the latest.
    db.step("drop_sheet_by_student", "drop index concurrently if exists sheet_by_student")
      .ignorable(),
    // This replaces no_reserve_is_marching. It's stated on the show, with the marchers in an array,
    // so that a write reads the drill once and not for each reserve, whatever the plan.
    db_rules.always(
      "no_reserve_is_marching_2",
      "show",
      """
        not exists (select 1 from reserve where reserve.show_id = show.id and reserve.student_id = any(array(
          select jsonb_array_elements_text(revision.drill -> 'marchers')::bigint from revision
          where revision.show_id = show.id and revision.number = show.revision)))
        """,
    ).ignorable(),
    db_rules.drop("no_reserve_is_marching").ignorable(),
  ]
}
