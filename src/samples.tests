// Short ways to write a drill in a test.
import ./drill { Counts, Drill, Follow, Formation, Line, Student }
import ./field { Coordinate, Point }

pub fn at(x: Coordinate, y: Coordinate) -> Point { Point { x, y } }

// A line from x = 0 to x = `length`. A 0 among the places stands for a gap.
pub fn rank(y: Coordinate, length: Coordinate, places: [Student]) -> Line {
  Line {
    from: at(0, y),
    to: at(length, y),
    places: places.map(id => if id == 0 { none } else { some(id) }),
  }
}

// Each pair is a follower and a leader.
pub fn notes(pairs: [(Student, Student)]) -> List<Follow> {
  pairs.map(((follower, leader)) => Follow { follower, leader })
}

pub fn formation(name: Str, counts: Counts, lines: [Line]) -> Formation {
  Formation { name, counts, lines }
}

// Marchers 1 to 4 step forward by 4 in each 8 counts, and may go as far as 8.
pub fn parade() -> Drill {
  Drill {
    max_stride: 1,
    marchers: [1, 2, 3, 4],
    formations: [
      formation("Opener", 0, [rank(0, 6, [1, 2, 3, 4])]),
      Formation {
        ..formation("Ballad", 8, [rank(4, 6, [1, 2, 3, 4])]),
        follows: notes([(2, 1), (3, 2), (4, 3)]),
      },
      formation("Closer", 8, [rank(8, 6, [1, 2, 3, 4])]),
    ],
  }
}

pub fn rank_at(name: Str, counts: Counts, y: Coordinate) -> Formation {
  formation(name, counts, [rank(y, 6, [2, 3, 4, 5])])
}

pub fn pairs_at(name: Str, counts: Counts, y: Coordinate) -> Formation {
  formation(name, counts, [rank(y, 2, [2, 3]), Line { ..rank(y, 6, [4, 5]), from: at(4, y) }])
}

pub fn ranks_then_pairs(last_counts: Counts = 8) -> List<Formation> {
  [rank_at("A", 0, 0), rank_at("B", 4, 4), pairs_at("C", last_counts, 8)]
}
