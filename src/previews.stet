// Works out what only a preview's reply tells, which is who would have to move.
import json { Json }
import ./drill { Drill, Student }

// `formations` is the number in which the student has a new or different spot.
pub data Moved is Json { student: Student, formations: Int }

// Returns those who have any spot to relearn, in order of id. Formations are matched by name.
pub fn moved(before: Drill, after: Drill) -> List<Moved> {
  var counts = Map<Student, Int>()
  for formation in after.formations {
    was = before.formations.first_where(earlier => earlier.name == formation.name)
    known = Set.of(if was is some(earlier) { earlier.spots() } else { [] })
    for spot in formation.spots() {
      if not known.has(spot) { counts.increment(spot.student) }
    }
  }

  counts
    .map((student, formations) => Moved { student, formations })
    .sorted_by(entry => entry.student)
}
