// A student's sheet lists their positions, and marks how those differ from an earlier sheet's.
import json { Json }
import ./drill { Counts, Name, Student }
import ./field { Point, Steps }
import ./rules { Sound }

// `counts`, `steps` and `follows` describe the move into the formation, whose `number` is from 1.
pub data Position {
  number: Int,
  formation: Name,
  at: Point,
  counts: Counts,
  steps: Steps,
  follows: Student?,
}

pub Position is Json { is_saved = true }

// Returns each marcher's positions, in the order of the show.
pub fn positions(sound: Sound) -> Map<Student, List<Position>> {
  var sheets = Map<Student, List<Position>>()
  for index, formation in sound.drill.formations {
    leaders = Map.of(formation.follows, note => (note.follower, note.leader))
    for spot in formation.spots() {
      edit sheet = sheets.get_or_insert(spot.student, [])
      steps = if sheet.last() is some(last) { field.distance(last.at, spot.at) } else { 0 }
      sheet.push(Position {
        number: index + 1,
        formation: formation.name,
        at: spot.at,
        counts: formation.counts,
        steps,
        follows: leaders.get(spot.student),
      })
    }
  }

  sheets
}

// Each but `new` names a field of Position that has changed.
pub type Change = new | number | at | counts | steps | follows
pub Change is Json

// `was` is none if the position is new or hasn't changed.
pub data Marked is Json { now: Position, changes: List<Change>, was: Position? }

// `revision` is the one in which this student's sheet last changed.
pub data Sheet is Json {
  title: Text,
  student: Student,
  revision: Int,
  since: Int,
  positions: List<Marked>,
  dropped: List<Position>,
}

// Formations are matched by name.
pub fn mark(earlier: [Position], current: [Position]) -> List<Marked> {
  claim result.size == current.size and every i, marked in result { marked.now == current[i] }

  // Nothing that a student would have to learn goes unmarked, and nothing is marked for no reason.
  claim every marked in result {
    if marked.changes.is_empty() { earlier.has(marked.now) }
  }

  claim if earlier.all_distinct(position => position.formation) {
    every marked in result {
      if earlier.has(marked.now) { marked.changes.is_empty() }
    }
  }

  claim every marked in result { is_marked_against(earlier, marked) }

  current.map(now => mark_one(earlier, now))
}

// A position is new if its formation wasn't on the earlier sheet. Otherwise it's compared with the
// position in that formation.
spec fn is_marked_against(earlier: [Position], marked: Marked) -> Bool {
  if earlier.any(was => was.formation == marked.now.formation) {
    any was in earlier {
      was.formation == marked.now.formation and names_changes(was, marked)
    }
  } else {
    marked.changes == [:new] and marked.was is none
  }
}

// The mark names just the fields that differ, once each, and holds the old position if any do.
spec fn names_changes(was: Position, marked: Marked) -> Bool {
  // A new field won't compile until it's listed here. Decide how it's marked then.
  Position { number, formation: _, at, counts, steps, follows } = marked.now
  marked.changes.all_distinct(change => change)
    and not marked.changes.has(:new)
    and marked.changes.has(:number) == (number != was.number)
    and marked.changes.has(:at) == (at != was.at)
    and marked.changes.has(:counts) == (counts != was.counts)
    and marked.changes.has(:steps) == (steps != was.steps)
    and marked.changes.has(:follows) == (follows != was.follows)
    and if was == marked.now { marked.was is none } else { marked.was == was }
}

fn mark_one(earlier: [Position], now: Position) -> Marked {
  was = earlier.first_where(position => position.formation == now.formation)
    else return Marked { now, changes: [:new], was: none }

  var changes = List<Change>()
  if was.number != now.number { changes.push(:number) }
  if was.at != now.at { changes.push(:at) }
  if was.counts != now.counts { changes.push(:counts) }
  if was.steps != now.steps { changes.push(:steps) }
  if was.follows != now.follows { changes.push(:follows) }
  Marked { now, was: if changes.is_empty() { none } else { was }, changes }
}

// Returns the earlier positions in formations that the student is no longer in.
pub fn dropped(earlier: [Position], current: [Position]) -> List<Position> {
  claim every was in earlier {
    result.has(was) or any now in current { now.formation == was.formation }
  }

  // Nobody is told to skip a formation that they're still in, or one that they never were in.
  claim every was in result {
    earlier.has(was) and every now in current { now.formation != was.formation }
  }

  claim if earlier.all_distinct(was => was.formation) { result.all_distinct(was => was.formation) }

  earlier.filter(was => not current.any(now => now.formation == was.formation))
}
