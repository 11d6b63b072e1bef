// Issues students' sheets, and serves them. A sheet is stored when a revision changes it, so
// reading one never touches the drill.
import error
import json { Json }
import sql { Row }
import server/db { Tx }
import server/http { MaybeStaff, Staff }
import server/row
import server/verbs { Verbs }
import ./access
import ./drill { Student }
import ./printing
import ./revisions { Show }
import ./rules { Sound }
import ./sheet { Position, Sheet }

pub fn add_routes(edit router: http.Router<Text>) {
  router.query("GET /shows/:id/sheets/:student", get_sheet)
  router.query("GET /shows/:id/sheets/:student/text", print_sheet)
  router.change("PUT /shows/:id/sheets/:student/seen", record_seen)

  // Staff's list reads every marcher's sheet, which takes seconds at the largest size.
  router.with(http.Options { cpu: 20s, time_limit: 2m }, group => {
    group.query("GET /shows/:id/behind", list_behind)
  })
}

// Someone who no longer marches has no positions.
data Issued is Row {
  show_id: Int,
  student_id: Student,
  revision: Int,
  positions: json.AsText<List<Position>>,
}

// Stores a sheet for each student whose positions differ from their last, and returns who they are.
pub fn issue(
  edit tx: Tx,
  staff: Staff<Text>,
  show_id: Int,
  revision: Int,
  sound: Sound,
) -> List<Student> {
  revised = sheet.revised(sound, latest_sheets(edit tx, staff, show_id))
  _ = tx.insert_all(
    access.sheets(staff),
    revised.map((student_id, positions) => {
      Issued { show_id, student_id, revision, positions: json.AsText(positions) }
    }),
  )
  revised.keys().sorted()
}

fn latest_sheets(edit tx: Tx, staff: Staff<Text>, show_id: Int) -> Map<Student, List<Position>> {
  rows = tx.all<Issued>("""
    select latest.* from {access.accounts(staff)}, lateral (
      select * from {access.sheets(staff)} where show_id = {show_id} and student_id = account.id
      order by revision desc limit 1) latest
    """)
  var latest = Map<Student, List<Position>>()
  for issued in take rows { latest[issued.student_id] = take issued.positions.value }
  latest
}

type RevisionNumber = Int where it >= 0

// `since` is the revision to compare with. Left out, it's the one that the student knows.
data Comparison is http.Query { since: RevisionNumber? = none }

fn get_sheet(
  user: MaybeStaff<Text>,
  edit tx: Tx,
  id: Int,
  student: Student,
  comparison: Comparison,
) -> Sheet {
  claim if succeeds and comparison.since is some(asked) { result.since == asked }

  (show, current) = find_sheet(edit tx, user, id, student)
  since = comparison.since else known_revision(edit tx, user, current)
  require_revision(show, since)

  earlier = if as_of(edit tx, user, show, student, since) is some(issued) {
    issued.positions.value
  } else {
    []
  }

  Sheet {
    title: show.title,
    student,
    revision: current.revision,
    since,
    positions: sheet.mark(earlier, current.positions.value),
    dropped: sheet.dropped(earlier, current.positions.value),
  }
}

fn print_sheet(
  user: MaybeStaff<Text>,
  edit tx: Tx,
  id: Int,
  student: Student,
  comparison: Comparison,
) -> http.Response {
  marked = get_sheet(user, edit tx, id, student, comparison)
  names = access.names_of(edit tx, printing.people_on(marked))
  http.text(200, printing.print(marked, names))
}

data Holder is Row { id: Student, name: Text }
data Behind is Json { student: Student, name: Text, since: Int, formations: Int }
data BehindList is Json { revision: Int, behind: List<Behind> }

// An entry tells of a student's sheet and record, so the list has only those that the caller may
// read. It takes one sheet at a time, since a large show's come to hundreds of megabytes.
fn list_behind(user: MaybeStaff<Text>, edit tx: Tx, id: Int) -> BehindList {
  // Each entry is that of a marcher's sheet, as it's served with the entry's `since`.
  claim if succeeds {
    every entry in result.behind {
      any get_sheet(_, _, show_id, student, asked) returned page {
        show_id == id
          and student == entry.student
          and asked.since == some(entry.since)
          and entry.since == page.since
          and entry.formations == page.marked_count()
          and entry.formations > 0
          and not page.positions.is_empty()
      }
    }
  }

  // Nobody is taken to know anything that wasn't recorded for them.
  claim before get_sheet(_, _, _, student, asked) {
    last recorded(_, _, id, student) returned record and asked.since == some(record else 0)
  }

  // No marcher whose sheet is read, and has a mark, is left out.
  claim if succeeds {
    every get_sheet(_, _, _, student, _) returned page {
      page.positions.is_empty()
        or page.marked_count() == 0
        or result.behind.any(entry => entry.student == student)
    }
  }

  show = error.found(tx.find<Show>(access.visible_shows(user), id))
  holders = tx.all<Holder>("""
    select id, name from {access.visible_accounts(user)}, lateral (
      select from {access.visible_sheets(user)} where show_id = {show.id} and student_id = account.id
      order by revision limit 1) first_sheet
    order by id
    """)

  var behind = List<Behind>()
  for holder in holders {
    since = recorded(edit tx, user, id, holder.id) else 0
    page = get_sheet(user, edit tx, id, holder.id, Comparison { since })
    is_marching = not page.positions.is_empty()
    formations = page.marked_count()
    if is_marching and formations > 0 {
      behind.push(Behind { student: holder.id, name: holder.name, since: page.since, formations })
    }
  }

  BehindList { revision: show.revision, behind }
}

data Learned is Json { revision: RevisionNumber }

// The body is read second, so that a sheet that can't be read gets 404 whatever is sent.
fn record_seen(
  user: MaybeStaff<Text>,
  edit tx: Tx,
  id: Int,
  student: Student,
  body: http.Later<Learned>,
) {
  (show, _) = find_sheet(edit tx, user, id, student)
  revision = body.read().revision
  require_revision(show, revision)
  tx.execute("""
    insert into {access.seen(user)} (show_id, student_id, revision)
    values ({show.id}, {student}, {revision})
    on conflict (student_id, show_id) do update set revision = excluded.revision
    """)
}

// Returns the student's current sheet, with its show. It's 404 unless the caller may read it.
fn find_sheet(edit tx: Tx, user: MaybeStaff<Text>, id: Int, student: Student) -> (Show, Issued) {
  show = error.found(tx.find<Show>(access.visible_shows(user), id))
  current = error.found(as_of(edit tx, user, show, student, show.revision))
  (show, current)
}

fn require_revision(show: Show, revision: Int) {
  if revision > show.revision {
    fail error.bad_request("the show is only at revision {show.revision}")
  }
}

fn recorded(edit tx: Tx, user: MaybeStaff<Text>, show_id: Int, student: Student) -> Int? {
  tx.one<Int>("""
    select revision from {access.seen(user)} where show_id = {show_id} and student_id = {student}
    """)
}

// With no record, a sheet is compared with the student's first, unless that's still their only one.
fn known_revision(edit tx: Tx, user: MaybeStaff<Text>, current: Issued) -> Int {
  if recorded(edit tx, user, current.show_id, current.student_id) is some(revision) {
    return revision
  }

  first = row.required(tx.one<Int>("""
    select revision from {access.visible_sheets(user)}
    where show_id = {current.show_id} and student_id = {current.student_id}
    order by revision limit 1
    """))
  if first == current.revision { first - 1 } else { first }
}

fn as_of(
  edit tx: Tx,
  user: MaybeStaff<Text>,
  show: Show,
  student: Student,
  revision: Int,
) -> Issued? {
  tx.one<Issued>("""
    select * from {access.visible_sheets(user)}
    where show_id = {show.id} and student_id = {student} and revision <= {revision}
    order by revision desc limit 1
    """)
}
