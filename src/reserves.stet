// A show's reserves are the students who can be substituted for a marcher.
import error
import json { Json }
import server/db { Tx }
import server/http { Staff }
import server/verbs { Verbs }
import ./access
import ./accounts
import ./drill { Student }
import ./revisions

pub fn add_routes(edit router: http.Router<Text>) {
  router.query("GET /shows/:id/reserves", list_reserves)
  router.change("PUT /shows/:id/reserves/:student", add_reserve)
  router.change("DELETE /shows/:id/reserves/:student", drop_reserve)
}

pub fn of_show(edit tx: Tx, staff: Staff<Text>, show_id: Int) -> List<Student> {
  tx.all<Int>("""
    select student_id from {access.reserves(staff)} where show_id = {show_id} order by student_id
    """)
}

data Reserves is Json { reserves: List<Student> }

fn list_reserves(staff: Staff<Text>, edit tx: Tx, id: Int) -> Reserves {
  show = revisions.find_show(edit tx, staff, id)
  Reserves { reserves: of_show(edit tx, staff, show.id) }
}

fn add_reserve(staff: Staff<Text>, edit tx: Tx, id: Int, student: Student) {
  claim before access.reserves(_) { revisions.lock_show(_, _, id) returned _ }

  show = revisions.lock_show(edit tx, staff, id)
  accounts.require_students(edit tx, staff, [student])
  if revisions.load(edit tx, staff, show.id, show.revision).marchers.has(student) {
    fail error.conflict("student {student} is marching in this show", code: "already_marching")
  }

  tx.execute("""
    insert into {access.reserves(staff)} (show_id, student_id) values ({show.id}, {student})
    on conflict do nothing
    """)
}

fn drop_reserve(staff: Staff<Text>, edit tx: Tx, id: Int, student: Student) {
  claim before access.reserves(_) { revisions.lock_show(_, _, id) returned _ }

  show = revisions.lock_show(edit tx, staff, id)
  tx.must_change(
    "delete from {access.reserves(staff)} where show_id = {show.id} and student_id = {student}"
  )
}
