// A student's record says which revision of a show they've learned.
import error
import json { Json }
import server/db { Tx }
import server/http { MaybeStaff }
import server/verbs { Verbs }
import ./access
import ./drill { Student }
import ./revisions { RevisionNumber }
import ./stored_sheets

pub fn add_routes(edit router: http.Router<Text>) {
  router.change("PUT /shows/:id/sheets/:student/seen", put_record)
}

pub fn find(edit tx: Tx, user: MaybeStaff<Text>, show_id: Int, student: Student) -> Int? {
  tx.one<Int>("""
    select revision from {access.records(user)} where show_id = {show_id} and student_id = {student}
    """)
}

data Record is Json { revision: RevisionNumber }

// The body is read second, so that a sheet that can't be read gets 404 whatever is sent.
fn put_record(
  user: MaybeStaff<Text>,
  edit tx: Tx,
  id: Int,
  student: Student,
  body: http.Later<Record>,
) {
  show = revisions.find_visible_show(edit tx, user, id)
  _ = error.found(stored_sheets.as_of(edit tx, user, show.id, student, show.revision))
  revision = body.read().revision
  show.require_revision(revision)
  tx.execute("""
    insert into {access.records(user)} (show_id, student_id, revision)
    values ({show.id}, {student}, {revision})
    on conflict (student_id, show_id) do update set revision = excluded.revision
    """)
}
