import ./samples { ann, at, bo, cy, names }

fn ballad() -> Position {
  Position { number: 2, formation: "Ballad", at: at(2, 4), counts: 8, steps: 4, follows: ann }
}

// Returns the lines below the headings of Cy's sheet, with one space between words.
fn printed_rows(earlier: [Position], current: [Position]) -> List<Text> {
  page = Sheet {
    title: "Fall",
    student: cy,
    revision: 2,
    since: 1,
    positions: sheet.mark(earlier, current),
    dropped: sheet.dropped(earlier, current),
  }

  // The server only looks up these names.
  known = Map.of(people_on(page), id => (id, names[id]))
  print(page, known).lines()[4..].map(line => line.words().list().join(" "))
}

fn either<T: Copy>(same: (T, Text), changed: (T, Text)) -> (T, Text) {
  if each(false, true) { changed } else { same }
}

test "a printed row shows what each changed entry was, whichever of them change" {
  (number, set) = either((2, "2"), (3, "3 (was 2)"))
  (point, spot) = either((at(2, 4), "2, 4"), (at(-0.25, 10), "-0.25, 10 (was 2, 4)"))
  (counts, music) = either<drill.Counts>((8, "8"), (16, "16 (was 8)"))
  (steps, travel) = either<Steps>((4, "4"), (0, "0 (was 4)"))
  (follows, leader) =
    each<(Student?, Text)>((ann, "Ann"), (bo, "Bo (was Ann)"), (none, "nobody (was Ann)"))
  now = Position { number, formation: "Ballad", at: point, counts, steps, follows }
  sign: Text = if now == ballad() { "" } else { "* " }
  expect printed_rows([ballad()], [now]) == ["{sign}{set} Ballad {spot} {music} {travel} {leader}"]
}

test "a renamed formation is printed as new and as dropped" {
  expect printed_rows([ballad()], [Position { ..ballad(), formation: "Waltz" }])
    == ["+ 2 Waltz 2, 4 8 4 Ann", "- 2 Ballad dropped"]
}

test "a formation's name can't start a row of its own" {
  expect printed_rows([], [Position { ..ballad(), formation: "A\n*\rB" }]).size == 1
}
