// Issues students' sheets, and finds them again. A sheet is stored when a revision changes it, so
// reading one never touches the drill.
import json
import sql { Row }
import server/db { Tx }
import server/http { MaybeStaff, Staff }
import server/row
import ./access
import ./drill { Student }
import ./rules { Sound }
import ./sheet { Position }

// Someone who no longer marches has no positions.
pub data Issued is Row {
  show_id: Int,
  student_id: Student,
  revision: Int,
  positions: json.AsText<List<Position>>,
}

// Stores a sheet for each student whose positions differ from their last, and returns who they are.
pub fn issue(
  edit tx: Tx,
  staff: Staff<Text>,
  show_id: Int,
  revision: Int,
  sound: Sound,
) -> List<Student> {
  revised = sheet.revised(sound, latest_sheets(edit tx, staff, show_id))
  _ = tx.insert_all(
    access.sheets(staff),
    revised.map((student_id, positions) => {
      Issued { show_id, student_id, revision, positions: json.AsText(positions) }
    }),
  )
  revised.keys().sorted()
}

fn latest_sheets(edit tx: Tx, staff: Staff<Text>, show_id: Int) -> Map<Student, List<Position>> {
  rows = tx.all<Issued>("""
    select latest.* from {access.accounts(staff)}, lateral (
      select * from {access.sheets(staff)} where show_id = {show_id} and student_id = account.id
      order by revision desc limit 1) latest
    """)
  var latest = Map<Student, List<Position>>()
  for issued in take rows { latest[issued.student_id] = take issued.positions.value }
  latest
}

// Returns the student's sheet as it was at `revision`, if they had one and the caller may read it.
pub fn as_of(
  edit tx: Tx,
  user: MaybeStaff<Text>,
  show_id: Int,
  student: Student,
  revision: Int,
) -> Issued? {
  tx.one<Issued>("""
    select * from {access.visible_sheets(user)}
    where show_id = {show_id} and student_id = {student} and revision <= {revision}
    order by revision desc limit 1
    """)
}

// Returns the revision in which the student who has this sheet got their first.
pub fn first_revision(edit tx: Tx, user: MaybeStaff<Text>, current: Issued) -> Int {
  row.required(tx.one<Int>("""
    select revision from {access.visible_sheets(user)}
    where show_id = {current.show_id} and student_id = {current.student_id}
    order by revision limit 1
    """))
}
