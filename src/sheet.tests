import ./changes
import ./drill { Drill }
import ./samples { ann, at, bo, cy, di, parade }

fn sheet_of(student: Student, draft: Drill) -> List<Position> {
  positions(rules.approve(draft)).get(student) else []
}

fn changes_for(student: Student, draft: Drill) -> List<List<Change>> {
  mark(sheet_of(student, parade()), sheet_of(student, draft)).map(marked => marked.changes)
}

test "a sheet has a position for each formation" {
  expect sheet_of(bo, parade()) == [
    Position { number: 1, formation: "Opener", at: at(2, 0), counts: 0, steps: 0, follows: none },
    Position { number: 2, formation: "Ballad", at: at(2, 4), counts: 8, steps: 4, follows: ann },
    Position { number: 3, formation: "Closer", at: at(2, 8), counts: 8, steps: 4, follows: none },
  ]
}

test "a respaced spot is marked, and so is the longer move that leaves it" {
  var draft = parade()
  changes.remove(edit draft, bo, [:leave_gap, :respace, :leave_gap])
  expect changes_for(cy, draft) == [[], [:at, :steps, :follows], [:steps]]
  expect changes_for(di, draft) == [[], [], []]
  expect mark(sheet_of(cy, parade()), sheet_of(cy, draft)).map(marked => marked.was?.at)
    == [none, at(4, 4), at(4, 8)]
  expect dropped(sheet_of(bo, parade()), sheet_of(bo, draft)).size == 3
}

test "formations are matched by name" {
  var draft = parade()
  draft.formations.remove(0)
  draft.formations[0].counts = 0
  draft.formations[1].name = "Finale"
  expect changes_for(ann, draft) == [[:number, :counts, :steps], [:new]]
  expect dropped(sheet_of(ann, parade()), sheet_of(ann, draft)).map(was => was.formation)
    == ["Opener", "Closer"]
}
