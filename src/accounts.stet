// Staff add accounts, and hand out their tokens.
import error
import json { Json }
import sql { Row }
import server/auth
import server/db { Page, Tx }
import server/http { Created, MaybeStaff, Staff }
import server/owned
import server/row
import server/verbs { Verbs }
import ./access { Role }

pub fn add_routes(edit router: http.Router<Text>) {
  router.read("GET /accounts", list_accounts)
  router.change("POST /accounts", add_account)

  // A token is never stored, so a retry can't be sent the same one. It gets a new one.
  router.change("POST /accounts/:id/token", replace_token, key: :ignored)
}

type Name = Text where 1 <= it.char_count() <= 100

data Account is Json, Row { id: Int, name: Text, role: Role }

// A student gets just their own, which is how they learn their id.
fn list_accounts(user: MaybeStaff<Text>, paging: owned.Wanted<100>) -> Page<Account> {
  db.page<Account>(access.visible_accounts(user), "id", paging.page())
}

data NewAccount is Json { name: Name, role: Role }
data Added is Json, Row { id: Int }

fn add_account(staff: Staff<Text>, edit tx: Tx, new: NewAccount) -> Created<Added> {
  Created(row.required(tx.execute_one<Added>("""
    insert into {access.accounts(staff)} (name, role) values ({new.name}, {new.role})
    returning *
    """)))
}

// The account's last token stops working. `must_change` fails with 404 if no row matches.
fn replace_token(staff: Staff<Text>, edit tx: Tx, id: Int) -> http.Response {
  if id == access.admin_id {
    fail error.conflict("change ADMIN_TOKEN to replace the admin's", code: "token_is_a_setting")
  }

  token = auth.new_token()
  tx.must_change("update {access.accounts(staff)} set token_hash = {token.hash} where id = {id}")
  http.json_with_token(201, "token", token)
}

pub fn require_students(edit tx: Tx, staff: Staff<Text>, ids: [Int]) {
  students = Set.of(tx.all<Int>("""
    select id from {access.accounts(staff)} where id = any({ids}) and role = {Role.student}
    """))
  if ids.first_where(id => not students.has(id)) is some(id) {
    fail error.new(422, "account {id} isn't a student's", code: "not_a_student")
  }
}
