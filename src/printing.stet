// Lays a sheet out as plain text, to hand out at rehearsal.
import unicode
import ./drill { Student }
import ./field { Steps }
import ./sheet { Change, Marked, Position, Sheet }

// Returns everyone whose name `print` needs.
pub fn people_on(page: Sheet) -> List<Student> {
  [page.student]
    + page.positions.filter_map(marked => marked.now.follows)
    + page.positions.filter_map(marked => marked.was?.follows)
}

pub fn print(page: Sheet, names: Map<Student, Text>) -> Text {
  // This is a table too, since that keeps a name's control characters off the page.
  heading: List<List<Text>> = [
    ["{page.title}: {name_of(page.student, names)}, revision {page.revision}"],
    [
      if page.positions.is_empty() {
        "No longer marching in this show."
      } else {
        legend(page.since)
      },
    ],
  ]

  var rows: List<List<Text>> = [
    ["", "Set", "Formation", "Spot (x, y)", "Counts", "Steps", "Follows"],
  ]
  rows += page.positions.map(marked => row(marked, names))
  rows += page.dropped.map(was => ["-", "{was.number}", was.formation, "dropped"])
  unicode.format_table(heading, []) + "\n" + unicode.format_table(rows, [])
}

fn legend(since: Int) -> Text { "Since revision {since}: * changed, + new, - dropped" }

fn row(marked: Marked, names: Map<Student, Text>) -> List<Text> {
  sign: Text = if marked.changes.has(:new) {
    "+"
  } else if marked.changes.is_empty() {
    ""
  } else {
    "*"
  }

  [
    sign,
    cell(marked, :number, position => "{position.number}"),
    marked.now.formation,
    cell(marked, :at, position => "{length(position.at.x)}, {length(position.at.y)}"),
    cell(marked, :counts, position => "{position.counts}"),
    cell(marked, :steps, position => length(position.steps)),
    cell(marked, :follows, position => if position.follows is some(id) {
      name_of(id, names)
    } else {
      "nobody"
    }),
  ]
}

fn cell(marked: Marked, column: Change, show: fn(Position) -> Text) -> Text {
  if marked.changes.has(column) and marked.was is some(was) {
    return "{show(marked.now)} (was {show(was)})"
  }

  show(marked.now)
}

fn length(steps: Steps) -> Text { steps.text().without_trailing_zeros() }

fn name_of(student: Student, names: Map<Student, Text>) -> Text {
  names.get(student) else panic("accounts are never deleted")
}
