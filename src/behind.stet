// Lists the marchers who have something left to learn.
import json { Json }
import sql { Row }
import server/db { Tx }
import server/http { MaybeStaff }
import server/verbs { Verbs }
import ./access
import ./drill { Student }
import ./records
import ./revisions
import ./sheet_routes { Comparison, get_sheet }

pub fn add_routes(edit router: http.Router<Text>) {
  // Staff's list reads every marcher's sheet, which takes seconds at the largest size.
  router.with(http.Options { cpu: 20s, time_limit: 2m }, group => {
    group.query("GET /shows/:id/behind", list_behind)
  })
}

data Holder is Row { id: Student, name: Text }
data Behind is Json { student: Student, name: Text, since: Int, formations: Int }
data BehindList is Json { revision: Int, behind: List<Behind> }

// An entry tells of a student's sheet and record, so the list has only those that the caller may
// read. It takes one sheet at a time, since a large show's come to hundreds of megabytes.
fn list_behind(user: MaybeStaff<Text>, edit tx: Tx, id: Int) -> BehindList {
  // Each entry is that of a marcher's sheet, as it's served with the entry's `since`.
  claim if succeeds {
    every entry in result.behind {
      any get_sheet(_, _, show_id, student, asked) returned page {
        show_id == id
          and student == entry.student
          and asked.since == some(entry.since)
          and entry.since == page.since
          and entry.formations == page.marked_count()
          and entry.formations > 0
          and not page.positions.is_empty()
      }
    }
  }

  // Nobody is taken to have learned anything that isn't in their record.
  claim before get_sheet(_, _, _, student, asked) {
    last records.find(_, _, id, student) returned record and asked.since == some(record else 0)
  }

  // No marcher whose sheet is read, and has a mark, is left out.
  claim if succeeds {
    every get_sheet(_, _, _, student, _) returned page {
      page.positions.is_empty()
        or page.marked_count() == 0
        or result.behind.any(entry => entry.student == student)
    }
  }

  show = revisions.find_visible_show(edit tx, user, id)
  holders = tx.all<Holder>("""
    select id, name from {access.visible_accounts(user)}, lateral (
      select from {access.visible_sheets(user)} where show_id = {show.id} and student_id = account.id
      order by revision limit 1) first_sheet
    order by id
    """)

  var behind = List<Behind>()
  for holder in holders {
    since = records.find(edit tx, user, id, holder.id) else 0
    page = get_sheet(user, edit tx, id, holder.id, Comparison { since })
    is_marching = not page.positions.is_empty()
    formations = page.marked_count()
    if is_marching and formations > 0 {
      behind.push(Behind { student: holder.id, name: holder.name, since: page.since, formations })
    }
  }

  BehindList { revision: show.revision, behind }
}
