// Who is calling, and which rows they may reach. A statement takes each table from one of these
// functions, and the library adds the owner's condition, so a handler can't forget it.

import json { Json }
import keys
import sql { Row }
import server/auth
import server/db { Tx }
import server/http { MaybeStaff, SignedIn, Staff }
import server/tables

// ## Callers

// In order of rank, since the library knows a role by its number.
pub type Role = student | staff
pub Role is Json
pub Role is Row

// The first migration adds this account, which is staff.
pub const admin_id = 1

data TokenOwner is Row { id: Int, role: Role }

// The admin's token is a setting. Every other is stored, as its hash.
pub fn sign_in(request: http.SignInRequest, admin_token: keys.Key) -> auth.SignIn<Text> {
  proof = auth.verify_key("ADMIN_TOKEN", request.bearer(), admin_token) catch e {
    return auth.key_unavailable(e)
  }

  if proof is not none {
    return auth.by_proof_lookup(proof, _ => :found("{admin_id}", Int(Role.staff)))
  }

  auth.by_hash(request.bearer(), hash => {
    owner = Accounts.whole().find_by_token<TokenOwner>("token_hash", hash) else return :unknown
    :found("{owner.id}", Int(owner.role))
  })
}

pub fn account_id(caller_id: Str) -> Int {
  caller_id.to_int() else panic("sign_in gives an account's number as the id")
}

// ## Tables

pub type Accounts {}

Accounts is tables.OfMember {
  name = "account"
  member_column = "id"
}

pub type Shows {}
Shows is tables.Shared { name = "show" }

pub type Revisions {}
Revisions is tables.Shared { name = "revision" }

pub type Reserves {}
Reserves is tables.Shared { name = "reserve" }

// Look for one student's sheet in one show at a time, with `order by revision` and `limit 1`, which
// takes one step through the primary key. Postgres plans an `in`, an `exists` or a `max` by its
// statistics, and those know nothing of a new show, so it may go through whole histories.
pub type Sheets {}

Sheets is tables.OfMember {
  name = "sheet"
  member_column = "student_id"
}

// The table is named after the route that makes a record.
pub type Records {}
Records is tables.Shared { name = "seen" }

// ## What only staff can reach

pub fn accounts(staff: Staff<Text>) -> sql.Writable<Accounts, sql.Everyone> {
  Accounts.whole().for_staff(staff)
}

pub fn shows(_: Staff<Text>) -> sql.Writable<Shows, sql.Everyone> { Shows.rows() }

pub fn revisions(_: Staff<Text>) -> sql.Writable<Revisions, sql.Everyone> { Revisions.rows() }

pub fn reserves(_: Staff<Text>) -> sql.Writable<Reserves, sql.Everyone> { Reserves.rows() }

pub fn sheets(staff: Staff<Text>) -> sql.Writable<Sheets, sql.Everyone> {
  Sheets.whole().for_staff(staff)
}

// ## What students can read and write of their own, and staff of everyone's

pub fn records(user: MaybeStaff<Text>) -> sql.Writable<Records, sql.Everyone> {
  if user.staff is not none { return Records.rows() }
  Records.rows().restrict_to("student_id = {account_id(user.caller.id)}")
}

// ## What students can read of their own, and staff of everyone's

pub fn visible_accounts(user: MaybeStaff<Text>) -> sql.Rows<Accounts> {
  if user.staff is some(staff) { return accounts(staff).read_only() }
  Accounts.readable(user.caller.owner())
}

pub fn visible_sheets(user: MaybeStaff<Text>) -> sql.Rows<Sheets> {
  if user.staff is some(staff) { return sheets(staff).read_only() }
  Sheets.readable(user.caller.owner())
}

// A student's shows are those in which they have a sheet.
pub fn visible_shows(user: MaybeStaff<Text>) -> sql.Rows<Shows> {
  if user.staff is some(staff) { return shows(staff).read_only() }
  Shows.rows().read_only().where("""
    (select sheet.revision from {visible_sheets(user)} where sheet.show_id = show.id
     order by sheet.revision limit 1) is not null
    """)
}

data Named is Row { id: Int, name: Text, has_namesake: Bool }

// A printed sheet names whom its student follows. A name that another student has too is given with
// its account's id. package.stet lets only sheet_routes.stet call this.
pub fn names_of(edit tx: Tx, ids: [Int]) -> Map<Int, Text> {
  everyone = Accounts.whole().shared()
  found = tx.all<Named>("""
    select id, name, exists (
      select 1 from {everyone} other
      where other.name = account.name and other.id <> account.id and other.role = {Role.student}
    ) as has_namesake
    from {everyone} where id = any({ids})
    """)
  Map.of(found, account => {
    (account.id, if account.has_namesake { "{account.name} #{account.id}" } else { account.name })
  })
}
