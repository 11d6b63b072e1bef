// Serves a student's sheet, with its marks.
import error
import server/db { Tx }
import server/http { MaybeStaff }
import server/verbs { Verbs }
import ./access
import ./drill { Student }
import ./printing
import ./records
import ./revisions { RevisionNumber }
import ./sheet { Sheet }
import ./stored_sheets { Issued }

pub fn add_routes(edit router: http.Router<Text>) {
  router.query("GET /shows/:id/sheets/:student", get_sheet)
  router.query("GET /shows/:id/sheets/:student/text", print_sheet)
}

// `since` is the revision to compare with. Left out, it's the `default_since`.
pub data Comparison is http.Query { since: RevisionNumber? = none }

pub fn get_sheet(
  user: MaybeStaff<Text>,
  edit tx: Tx,
  id: Int,
  student: Student,
  comparison: Comparison,
) -> Sheet {
  claim if succeeds and comparison.since is some(asked) { result.since == asked }

  show = revisions.find_visible_show(edit tx, user, id)
  current = error.found(stored_sheets.as_of(edit tx, user, show.id, student, show.revision))
  since = comparison.since else default_since(edit tx, user, current)
  show.require_revision(since)

  earlier = if stored_sheets.as_of(edit tx, user, show.id, student, since) is some(issued) {
    issued.positions.value
  } else {
    []
  }

  Sheet {
    title: show.title,
    student,
    revision: current.revision,
    since,
    positions: sheet.mark(earlier, current.positions.value),
    dropped: sheet.dropped(earlier, current.positions.value),
  }
}

fn print_sheet(
  user: MaybeStaff<Text>,
  edit tx: Tx,
  id: Int,
  student: Student,
  comparison: Comparison,
) -> http.Response {
  marked = get_sheet(user, edit tx, id, student, comparison)
  names = access.names_of(edit tx, printing.people_on(marked))
  http.text(200, printing.print(marked, names))
}

// A sheet is compared with the revision in the student's record. With no record, it's compared with
// their first sheet, unless that's still their only one.
fn default_since(edit tx: Tx, user: MaybeStaff<Text>, current: Issued) -> Int {
  if records.find(edit tx, user, current.show_id, current.student_id) is some(revision) {
    return revision
  }

  first = stored_sheets.first_revision(edit tx, user, current)
  if first == current.revision { first - 1 } else { first }
}
