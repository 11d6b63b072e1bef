// Scenes of the migrations, and of the rules that the database keeps by itself.
import sql
import server/db { Schema }
import server/scenarios
import server/test_db
import ./helpers { add_reserve, redraw, server_settings, with_parade }
import ./main
import ./samples { ann, ed, parade }

with scenarios

// Sends a statement straight to the database, and returns why it was refused.
fn refusal_of(statement: sql.Statement) -> Text {
  with db.Pool = db.new_pool(), db.Db = test_db.of_scene() {
    db.transaction(tx => tx.execute(statement)) catch refusal { return "{refusal}" }
  }

  "it was saved"
}

// Returns the migrations that come before the first whose SQL has `text` in it.
fn steps_before(text: Str) -> List<db.Step> {
  index = Migrations.steps.find_where(
    step => step.statement().text_if_constant() is some(sql_text) and sql_text.contains(text)
  ) else panic("no migration has that text")
  Migrations.steps[..index]
}

test "an upgrade ends a token that was stored for the admin, and no other" {
  earlier = steps_before("add constraint admin_has_no_stored_token")
  inserts: [Sql] = [
    "update account set token_hash = 'one'",
    "insert into account (name, role, token_hash) values ('Max', 'staff', 'two')",
  ]
  test_db.run(main.main, earlier, settings: server_settings, inserts: inserts, () => {
    expect test_db.rows("select name from account where token_hash is not null") == [["Max"]]
    expect refusal_of("update account set token_hash = 'one' where id = 1") == "a value is invalid"
    expect refusal_of("update account set token_hash = 'one' where id = 2") == "it was saved"
  })
}

test "the database refuses a marching reserve, half a change, and any rewriting of the past" {
  with_parade(() => {
    expect add_reserve(ed).status() == 204 and redraw(1, parade()).status() == 200
    expect refusal_of("insert into reserve values (1, {ann})").contains("no_reserve_is_marching")
    expect refusal_of("""
      with moved as (update show set revision = 3)
      insert into revision (show_id, number, kind, made_by, drill)
      values (1, 3, 'drawn', 1, jsonb_build_object('marchers', array[{ed}::bigint]))
      """)
      .contains("no_reserve_is_marching")
    expect refusal_of("update show set revision = 1").contains("show_is_at_latest_revision")
    expect refusal_of("update revision set made_by = 2").contains("revision_is_never_altered")
    expect refusal_of("update sheet set positions = '[]'").contains("sheet_is_never_altered")
    expect refusal_of("delete from sheet").contains("sheet_is_never_deleted")
    expect redraw(2, parade()).status() == 200
    expect refusal_of("delete from revision where number = 2").contains("revision_is_never_deleted")
  })
}
