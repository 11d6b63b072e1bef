// The band that the tests use, and short ways to write its drills.
import ./drill { Counts, Drill, Follow, Formation, Line, Student }
import ./field { Coordinate, Point }

// ## The band

// The admin's account is 1, and `helpers.add_band` adds these next.
pub const ann = 2
pub const bo = 3
pub const cy = 4
pub const di = 5
pub const ed = 6
pub const flo = 7

pub const band: List<Student> = [ann, bo, cy, di, ed, flo]

pub const names: Map<Student, Text> =
  Map.of_pairs([(ann, "Ann"), (bo, "Bo"), (cy, "Cy"), (di, "Di"), (ed, "Ed"), (flo, "Flo")])

// Puts a student's id in place of each `$Ann`, `$Bo` and so on, as raw JSON has no interpolation.
pub fn with_ids(json: Str) -> Text {
  var text: Text = json
  for id, name in names { text = text.replace("$" + name, "{id}") }
  text
}

// ## Drills

pub const gap = 0

pub fn at(x: Coordinate, y: Coordinate) -> Point { Point { x, y } }

// A line from x = 0 to x = `length`. Each of its places is a student or `gap`.
pub fn rank(y: Coordinate, length: Coordinate, places: [Student]) -> Line {
  Line {
    from: at(0, y),
    to: at(length, y),
    places: places.map(id => if id == gap { none } else { some(id) }),
  }
}

// Each pair is a follower and a leader.
pub fn notes(pairs: [(Student, Student)]) -> List<Follow> {
  pairs.map(((follower, leader)) => Follow { follower, leader })
}

pub fn formation(name: Str, counts: Counts, lines: [Line]) -> Formation {
  Formation { name, counts, lines }
}

// Ann, Bo, Cy and Di step forward by 4 in each 8 counts, and may go as far as 8.
pub fn parade() -> Drill {
  Drill {
    max_stride: 1,
    marchers: [ann, bo, cy, di],
    formations: [
      formation("Opener", 0, [rank(0, 6, [ann, bo, cy, di])]),
      Formation {
        ..formation("Ballad", 8, [rank(4, 6, [ann, bo, cy, di])]),
        follows: notes([(bo, ann), (cy, bo), (di, cy)]),
      },
      formation("Closer", 8, [rank(8, 6, [ann, bo, cy, di])]),
    ],
  }
}

pub fn rank_at(name: Str, counts: Counts, y: Coordinate) -> Formation {
  formation(name, counts, [rank(y, 6, [2, 3, 4, 5])])
}

pub fn pairs_at(name: Str, counts: Counts, y: Coordinate) -> Formation {
  formation(name, counts, [rank(y, 2, [2, 3]), Line { ..rank(y, 6, [4, 5]), from: at(4, y) }])
}

// Bo's line can be respaced in A and B, but only in both at once, and not in C.
pub fn ranks_then_pairs(last_counts: Counts = 8) -> List<Formation> {
  [rank_at("A", 0, 0), rank_at("B", 4, 4), pairs_at("C", last_counts, 8)]
}
